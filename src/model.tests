// A slow, plain model that lists every timetable, straight from the office's file, and small random
// files to try it on. It calls none of the program's rules.

import random
import ./entries {
  ChangeEntry, ComponentEntry, CourseEntry, File, MeetingEntry, MoveEntry, ProgramEntry,
  SectionEntry, SlotEntry, WalkEntry,
}
import ./meetings { Day, Weeks }

pub data Pick { course: Text, component: Text, section: SectionEntry }

pub fn timetables(file: File, program: ProgramEntry) -> List<List<Pick>> {
  timetables_from(file, required(file, program).map(component => component.picks))
}

// Lists the valid ways to pick one section from each list.
pub fn timetables_from(file: File, lists: [List<Pick>]) -> List<List<Pick>> {
  var found: List<List<Pick>> = [[]]
  for picks in lists {
    found = found
      .flat_map(start => picks.map(pick => start + [pick]))
      .filter(timetable => missed_walks(file, timetable).is_empty())
  }

  found.filter(timetable => timetable.all(pick => has_its_links(file, timetable, pick)))
}

// A component that a program requires, with the sections to pick from.
pub data Required { label: Text, picks: List<Pick> }

pub fn required(file: File, program: ProgramEntry) -> List<Required> {
  file.courses.filter(course => program.courses.has(course.name)).flat_map(course => {
    course.components.map(component => Required {
      label: "{course.name} {component.name}",
      picks: component.sections.map(section => {
        Pick { course: course.name, component: component.name, section }
      }),
    })
  })
}

pub fn Pick.label(self) -> Text { "{@course} {@component} {@section.name}" }

pub fn has_section(timetable: [Pick], course: Str, name: Str) -> Bool {
  timetable.any(pick => pick.course == course and pick.section.name == name)
}

pub fn is_free(timetable: [Pick], day: Day) -> Bool {
  timetable.all(pick => pick.section.meetings.all(meeting => not meeting.days.has(day)))
}

// Whether some class meets at both ends of every walk. Any section counts, and so does any move.
pub fn has_classes_for_its_walks(file: File) -> Bool {
  sections = file.courses.flat_map(it => it.components).flat_map(it => it.sections)
  changes = file.moves.flat_map(it => it.changes)
  meetings = sections.flat_map(it => it.meetings) + changes.flat_map(it => it.meetings)
  used = meetings.map(it => it.building)
  file.walks.all(walk => used.has(walk.from) and used.has(walk.to))
}

// The file as the office would write it once the move was made.
pub fn after_move(file: File, move: MoveEntry) -> File {
  var moved = copy file
  for change in move.changes {
    for edit course in moved.courses {
      for edit component in course.components {
        for edit section in component.sections {
          if course.name == change.course and section.name == change.section {
            section.meetings = change.meetings
          }
        }
      }
    }
  }

  moved
}

// Every section in the university, in the file's order.
fn all_picks(file: File) -> List<Pick> {
  everyone = ProgramEntry { name: "All", courses: file.courses.map(course => course.name) }
  required(file, everyone).flat_map(component => component.picks)
}

pub fn totals(file: File) -> List<Int> {
  file.programs.map(program => Int(timetables(file, program).size))
}

// The first of these moves that does most for the program at `named`, if there's one, and then for
// the worst served, and no harm.
pub fn best_move(file: File, moves: [MoveEntry], named: Size?) -> MoveEntry? {
  today = totals(file)
  var best: MoveEntry? = none, to_beat = score(today, named)
  for move in moves {
    after = totals(after_move(file, move))
    if named is some(at) and after[at] <= today[at] { continue }
    strands = any at in 0..today.size { today[at] > 0 and after[at] == 0 }
    if score(after, named) > to_beat
        and not strands
        and new_double_bookings(file, move).is_empty()
        and self_clashes(file, move).is_empty() {
      best = move
      to_beat = score(after, named)
    }
  }

  best
}

fn score(counts: [Int], named: Size?) -> List<Int> {
  if named is some(at) { [counts[at]] + counts.sorted() } else { counts.sorted() }
}

pub fn plan(file: File, named: Size?, limit: Int) -> List<MoveEntry> {
  var now = copy file, steps = List<MoveEntry>()
  for _ in 0..limit {
    changed = steps.flat_map(step => step.changes).map(it => (it.course, it.section))
    open = candidates(now)
      .filter(move => move.changes.all(it => not changed.has((it.course, it.section))))
    step = best_move(now, open, named) else break
    now = after_move(now, step)
    steps.push(step)
  }

  steps
}

// The moves that a plan may make, as the office would write them.
pub fn candidates(file: File) -> List<MoveEntry> {
  file.moves + all_picks(file).flat_map(pick => file.slots.flat_map(slot => moves_into(slot, pick)))
}

fn moves_into(slot: SlotEntry, pick: Pick) -> List<MoveEntry> {
  [now] = pick.section.meetings else return []
  days = Day.all.filter(day => slot.days.has(day))
  moved = MeetingEntry { ..now, days, time: slot.time }
  is_as_long = minute(moved, 6) - minute(moved, 0) == minute(now, 6) - minute(now, 0)
  if pick.section.fixed or days.size != now.days.size or not is_as_long { return [] }
  others = [Weeks.odd, :even].filter(it => now.weeks != :weekly and it != now.weeks)
  ([now.weeks] + others).map(weeks => {
    ending = if weeks == :weekly { "" } else { ", {weeks} weeks" }
    meetings: List<MeetingEntry> = [MeetingEntry { ..moved, weeks }]
    MoveEntry {
      name: "{pick.label()} to {days.map(day => day.label).join(" ")} {slot.time}{ending}",
      changes: [ChangeEntry { course: pick.course, section: pick.section.name, meetings }],
    }
  })
}

// Names each two sections that are double-booked, in the file's order.
pub fn double_bookings(file: File) -> List<Text> {
  picks = all_picks(file)
  var pairs = List<Text>()
  for at, a in picks {
    for b in picks[at + 1..] {
      if need_one_room(a, b) or need_one_teacher(file, a, b) {
        pairs.push("{a.label()} and {b.label()}")
      }
    }
  }

  pairs
}

pub fn new_double_bookings(file: File, move: MoveEntry) -> List<Text> {
  before = double_bookings(file)
  double_bookings(after_move(file, move)).filter(pair => not before.has(pair))
}

// Names each section that the move changes and that nobody could then attend, in the file's order.
pub fn self_clashes(file: File, move: MoveEntry) -> List<Text> {
  all_picks(after_move(file, move))
    .filter(pick => move.changes.any(it => has_section([pick], it.course, it.section)))
    .filter(pick => not missed_walks(file, [pick]).is_empty())
    .map(pick => pick.label())
}

// Pairs each class of one section with each of the other's that's in the same week.
fn class_pairs(a: Pick, b: Pick) -> List<(Class, Class)> {
  [Weeks.odd, :even].flat_map(week => {
    classes_in(week, [a]).flat_map(x => classes_in(week, [b]).map(y => (x, y)))
  })
}

fn need_one_room(a: Pick, b: Pick) -> Bool {
  class_pairs(a, b).any(((x, y)) => {
    is_one_room = x.room is some(room) and y.room == room and x.building == y.building
    is_one_room and max(x.start, y.start) < min(x.end, y.end)
  })
}

fn need_one_teacher(file: File, a: Pick, b: Pick) -> Bool {
  Set.of(a.section.teachers).has_any(Set.of(b.section.teachers))
    and class_pairs(a, b).any(((x, y)) => {
      (from, to) = if x.start <= y.start { (x, y) } else { (y, x) }
      from.end + walk_minutes(file, from.building, to.building) > to.start
    })
}

// Where a pick links to a component that the timetable has, it has one of the linked sections.
fn has_its_links(file: File, timetable: [Pick], pick: Pick) -> Bool {
  course = file.courses.first_where(course => course.name == pick.course) else panic("no course")
  links = pick.section.linked_to
  course.components.all(component => {
    not component.sections.any(section => links.has(section.name)) or timetable.all(other => {
      other.course != course.name
        or other.component != component.name
        or links.has(other.section.name)
    })
  })
}

// Times count from the start of Monday.
data Class { start: Int, end: Int, building: Text, room: Text? }
data MissedWalk { from: Class, to: Class, is_next_class: Bool }

// Lays out each week of a fortnight, and tries the walk from every class to every later one.
fn missed_walks(file: File, timetable: [Pick]) -> List<MissedWalk> {
  var missed = List<MissedWalk>()
  for week in [Weeks.odd, :even] {
    classes = classes_in(week, timetable)
    for at, from in classes {
      for skipped, to in classes[at + 1..] {
        if from.end + walk_minutes(file, from.building, to.building) > to.start {
          missed.push(MissedWalk { from, to, is_next_class: skipped == 0 })
        }
      }
    }
  }

  missed
}

fn classes_in(week: Weeks, timetable: [Pick]) -> List<Class> {
  var classes = List<Class>()
  for pick in timetable {
    for meeting in pick.section.meetings {
      if meeting.weeks != :weekly and meeting.weeks != week { continue }
      for day in meeting.days {
        midnight = Int(day) * 1440
        classes.push(Class {
          start: midnight + minute(meeting, 0),
          end: midnight + minute(meeting, 6),
          building: meeting.building,
          room: meeting.room.map(name => "{name}"),
        })
      }
    }
  }

  classes.sorted_by(class => class.start)
}

// Reads the HH:MM at this offset of the meeting's time.
fn minute(meeting: MeetingEntry, offset: Size) -> Int {
  digit = [0, 1, 3, 4].map(at => Int(meeting.time[offset + at]) - 48)
  digit[0] * 600 + digit[1] * 60 + digit[2] * 10 + digit[3]
}

fn walk_minutes(file: File, from: Str, to: Str) -> Int {
  if file.walks.first_where(it => it.from == from and it.to == to) is some(it) { return it.minutes }
  if file.walks.first_where(it => it.from == to and it.to == from) is some(it) { return it.minutes }
  if from == to { 0 } else { file.default_walk_minutes else panic("no walk") }
}

// A file's classes are crowded into a few hours, so that they compete.
type Hours = mornings | around_midnight | one_morning

const buildings: List<Text> = ["A", "B", "C"]

// Times are multiples of 10 minutes, so gaps often equal a walk exactly.
fn random_meeting(edit rng: random.Rng, hours: Hours) -> MeetingEntry {
  length = if hours == :mornings { 30 + 10 * rng.below(4) } else { 10 }
  (day, start) = match hours {
    :mornings => (rng.below(7), 480 + 10 * rng.below(18))
    :one_morning => (2, 480 + 10 * rng.below(24))
    // Sunday night is among these, since no walk goes on from it.
    :around_midnight => {
      (night, minute) = ([0, 4, 6][rng.below(3)], 1420 + 10 * rng.below(4))
      ((night + minute / 1440) % 7, minute % 1440)
    }
  }

  MeetingEntry {
    days: if rng.below(4) == 0 { [Day.all[day], Day.all[(day + 2) % 7]] } else { [Day.all[day]] },
    time: "{clock(start)}-{clock(start + length)}",
    building: buildings[rng.below(3)],
    weeks: Weeks.all[rng.below(3)],
  }
}

// A walk may be listed one way, both ways or not at all, and from a building to itself. A long one
// may be slower than going by way of a third building.
fn random_walks(edit rng: random.Rng, hours: Hours) -> List<WalkEntry> {
  lengths = if hours == :one_morning { [0, 0, 0, 120] } else { [0, 10, 10, 30] }
  var walks = List<WalkEntry>()
  for from in buildings {
    for to in buildings {
      if rng.below(3) == 0 { continue }
      walks.push(WalkEntry { from, to, minutes: lengths[rng.below(4)] })
    }
  }

  walks
}

fn clock(minute: Int) -> Text { "{(minute / 60).zero_pad(2)}:{(minute % 60).zero_pad(2)}" }

fn random_course(edit rng: random.Rng, name: Str, hours: Hours) -> CourseEntry {
  var components = List<ComponentEntry>()
  for part in 0..1 + rng.below(3) {
    var sections = List<SectionEntry>()
    for at in 0..if rng.below(50) == 0 { 0 } else { 1 + rng.below(3) } {
      var section = SectionEntry { name: "s{part}{at}", meetings: [] }
      for _ in 0..[0, 1, 1, 1, 1, 1, 2, 2][rng.below(8)] {
        section.meetings.push(random_meeting(edit rng, hours))
      }

      sections.push(section)
    }

    components.push(ComponentEntry { name: "part{part}", sections })
  }

  add_random_links(edit rng, edit components)
  CourseEntry { name, components }
}

// A section may link to earlier components and to later ones.
fn add_random_links(edit rng: random.Rng, edit components: List<ComponentEntry>) {
  names = components.map(component => component.sections.map(section => section.name))
  for part, edit component in components {
    others = (names[..part] + names[part + 1..]).flat_map(it => it)
    for edit section in component.sections {
      for other in others {
        if rng.below(12) == 0 { section.linked_to.push(other) }
      }
    }
  }
}

fn random_move(
  edit rng: random.Rng,
  courses: [CourseEntry],
  name: Str,
  hours: Hours,
) -> MoveEntry? {
  var changes = List<ChangeEntry>()
  for course in courses {
    sections = course.components.flat_map(component => component.sections)
    if sections.is_empty() or rng.below(3) > 0 { continue }
    section = sections[rng.below(sections.size)].name
    changes.push(ChangeEntry {
      course: course.name,
      section,
      meetings: [random_meeting(edit rng, hours)],
    })
  }

  if changes.is_empty() { none } else { MoveEntry { name, changes } }
}

pub fn random_file(seed: u64) -> File {
  var rng = random.new(seed), courses = List<CourseEntry>()
  hours = Hours.all[rng.below(3)]
  for name in ["W", "X", "Y", "Z"] { courses.push(random_course(edit rng, name, hours)) }
  var moves = List<MoveEntry>()
  for at in 0..5 {
    if random_move(edit rng, courses, "m{at}", hours) is some(move) { moves.push(move) }
  }

  var file = File {
    buildings: some(some(["C", "Unused", "A", "B"])),
    walks: random_walks(edit rng, hours),
    default_walk_minutes: 20,
    courses,
    moves,
    programs: [
      ProgramEntry { name: "First", courses: ["Y", "W", "X"] },
      ProgramEntry { name: "Second", courses: ["X", "Y"] },
      ProgramEntry { name: "Third", courses: ["W"] },
    ],
  }

  add_rooms_and_teachers(edit rng, edit file)
  add_slots_and_fix_sections(edit rng, edit file, hours)
  add_moves_that_meet_twice(edit rng, edit file, hours)
  file
}

// Each is a drawn move that also gives some other sections two classes on one day. They come
// first, so they win if they tie with it.
fn add_moves_that_meet_twice(edit rng: random.Rng, edit file: File, hours: Hours) {
  for move in copy file.moves.first_items(2) {
    var changes = copy move.changes
    for pick in all_picks(file).reversed() {
      is_changed = changes.any(it => has_section([pick], it.course, it.section))
      if is_changed or rng.below(if pick.course == "Z" { 2 } else { 20 }) > 0 { continue }
      first = random_meeting(edit rng, hours)
      second = MeetingEntry { ..random_meeting(edit rng, hours), days: first.days }
      changes.push(ChangeEntry {
        course: pick.course,
        section: pick.section.name,
        meetings: [first, second],
      })
    }

    file.moves.insert(0, MoveEntry { name: "{move.name} and more", changes })
  }
}

fn add_slots_and_fix_sections(edit rng: random.Rng, edit file: File, hours: Hours) {
  for _ in 0..4 {
    meeting = random_meeting(edit rng, hours)
    if file.slots.any(it => it.time == meeting.time and Set.of(it.days) == Set.of(meeting.days)) {
      continue
    }

    file.slots.push(SlotEntry { days: meeting.days, time: meeting.time })
  }

  for edit course in file.courses {
    for edit component in course.components {
      for edit section in component.sections { section.fixed = rng.below(4) == 0 }
    }
  }
}

// Each building has rooms of the same two names.
fn add_random_rooms(edit rng: random.Rng, edit meetings: List<MeetingEntry>) {
  for edit meeting in meetings {
    if rng.below(4) > 0 { meeting.room = "r{rng.below(2)}" }
  }
}

fn add_rooms_and_teachers(edit rng: random.Rng, edit file: File) {
  for edit course in file.courses {
    for edit component in course.components {
      for edit section in component.sections {
        add_random_rooms(edit rng, edit section.meetings)
        for teacher in 0..3 {
          if rng.below(4) == 0 { section.teachers.push("t{teacher}") }
        }
      }
    }
  }

  for edit move in file.moves {
    for edit change in move.changes { add_random_rooms(edit rng, edit change.meetings) }
  }
}

// The rest of this file checks that the drawn files reach the rules that seldom decide anything.

// Returns what's missed in each combination of sections that only a walk rules out.
fn near_misses(file: File, program: ProgramEntry) -> List<List<MissedWalk>> {
  var found: List<List<Pick>> = [[]]
  for component in required(file, program) {
    found = found.flat_map(start => component.picks.map(pick => start + [pick]))
  }

  found
    .filter(timetable => timetable.all(pick => has_its_links(file, timetable, pick)))
    .map(timetable => missed_walks(file, timetable))
    .filter(missed => not missed.is_empty() and missed.all(it => it.from.end <= it.to.start))
}

// The seeds that every run of the tests tries, beside those that it draws.
pub const fixed_seeds: List<u64> = List.filled_by(100, seed => u64(seed))

fn files_where(is_wanted: fn(File) -> Bool) -> Int {
  fixed_seeds.count(seed => is_wanted(random_file(seed)))
}

fn files_decided_by(is_of_kind: fn(MissedWalk) -> Bool) -> Int {
  files_where(
    file => near_misses(file, file.programs[0]).any(missed => missed.all(it => is_of_kind(it)))
  )
}

test "the drawn files have timetables that only one kind of walk rules out" {
  expect files_decided_by(walk => not walk.is_next_class) >= 5
  expect files_decided_by(walk => walk.from.start / 1440 != walk.to.start / 1440) >= 5
  expect files_decided_by(walk => walk.from.building == walk.to.building) >= 5
}

fn without_links_to_later_components(file: File) -> File {
  var changed = copy file
  for edit course in changed.courses {
    var earlier = List<Text>()
    for edit component in course.components {
      for edit section in component.sections { section.linked_to.retain(name => earlier.has(name)) }
      earlier.extend(component.sections.map(section => section.name))
    }
  }

  changed
}

test "the drawn files have timetables, and links to later components that rule some out" {
  expect files_where(file => timetables(file, file.programs[0]).size > 1) >= 40
  expect files_where(file => {
    program = file.programs[1]
    unlinked = without_links_to_later_components(file)
    timetables(file, program).size < timetables(unlinked, program).size
  }) >= 10
}

fn without_teachers(file: File) -> File {
  var changed = copy file
  for edit course in changed.courses {
    for edit component in course.components {
      for edit section in component.sections { section.teachers = [] }
    }
  }

  changed
}

fn files_with_a_move(is_wanted: fn(File, MoveEntry) -> Bool) -> Int {
  files_where(file => file.moves.any(move => is_wanted(file, move)))
}

test "the drawn moves double-book rooms, teachers only by a walk, and several pairs at once" {
  expect files_with_a_move((file, move) => {
    not new_double_bookings(without_teachers(file), move).is_empty()
  }) >= 10

  expect files_with_a_move((file, move) => {
    no_walks = File { ..file, walks: [], default_walk_minutes: 0 }
    new_double_bookings(no_walks, move).is_empty()
      and not new_double_bookings(file, move).is_empty()
  }) >= 10

  expect files_with_a_move((file, move) => new_double_bookings(file, move).size > 2) >= 10
}

test "the drawn moves make sections clash with themselves, only by a walk, and several at once" {
  expect files_with_a_move((file, move) => {
    no_walks = File { ..file, walks: [], default_walk_minutes: 0 }
    self_clashes(no_walks, move).is_empty() and not self_clashes(file, move).is_empty()
  }) >= 10

  expect files_with_a_move((file, move) => self_clashes(file, move).size > 1) >= 10
}
