// A slow, plain model that lists every timetable, straight from the office's file. It calls none of
// the program's rules.

import ./entries {
  ChangeEntry, File, MeetingEntry, MoveEntry, ProgramEntry, SectionEntry, SlotEntry,
}
import ./meetings { Day, Weeks }

pub data Pick { course: Text, component: Text, section: SectionEntry }

pub fn timetables(file: File, program: ProgramEntry) -> List<List<Pick>> {
  timetables_from(file, required(file, program).map(component => component.picks))
}

// Lists the valid ways to pick one section from each list.
pub fn timetables_from(file: File, lists: [List<Pick>]) -> List<List<Pick>> {
  var found: List<List<Pick>> = [[]]
  for picks in lists {
    found = found
      .flat_map(start => picks.map(pick => start + [pick]))
      .filter(timetable => missed_walks(file, timetable).is_empty())
  }

  found.filter(timetable => timetable.all(pick => has_its_links(file, timetable, pick)))
}

// A component that a program requires, with the sections to pick from.
pub data Required { label: Text, picks: List<Pick> }

pub fn required(file: File, program: ProgramEntry) -> List<Required> {
  file.courses.filter(course => program.courses.has(course.name)).flat_map(course => {
    course.components.map(component => Required {
      label: "{course.name} {component.name}",
      picks: component.sections.map(section => {
        Pick { course: course.name, component: component.name, section }
      }),
    })
  })
}

pub fn Pick.label(self) -> Text { "{@course} {@component} {@section.name}" }

pub fn has_section(timetable: [Pick], course: Str, name: Str) -> Bool {
  timetable.any(pick => pick.course == course and pick.section.name == name)
}

pub fn is_free(timetable: [Pick], day: Day) -> Bool {
  timetable.all(pick => pick.section.meetings.all(meeting => not meeting.days.has(day)))
}

// Whether some class meets at both ends of every walk. Any section counts, and so does any move.
pub fn has_classes_for_its_walks(file: File) -> Bool {
  sections = file.courses.flat_map(it => it.components).flat_map(it => it.sections)
  changes = file.moves.flat_map(it => it.changes)
  meetings = sections.flat_map(it => it.meetings) + changes.flat_map(it => it.meetings)
  used = meetings.map(it => it.building)
  file.walks.all(walk => used.has(walk.from) and used.has(walk.to))
}

// The file as the office would write it once the move was made.
pub fn after_move(file: File, move: MoveEntry) -> File {
  var moved = copy file
  for change in move.changes {
    for edit course in moved.courses {
      for edit component in course.components {
        for edit section in component.sections {
          if course.name == change.course and section.name == change.section {
            section.meetings = change.meetings
          }
        }
      }
    }
  }

  moved
}

// Every section in the university, in the file's order.
pub fn all_picks(file: File) -> List<Pick> {
  everyone = ProgramEntry { name: "All", courses: file.courses.map(course => course.name) }
  required(file, everyone).flat_map(component => component.picks)
}

pub fn totals(file: File) -> List<Int> {
  file.programs.map(program => Int(timetables(file, program).size))
}

// The first of these moves that does most for the program at `named`, if there's one, and then for
// the worst served, and no harm.
pub fn best_move(file: File, moves: [MoveEntry], named: Size?) -> MoveEntry? {
  today = totals(file)
  var best: MoveEntry? = none, to_beat = score(today, named)
  for move in moves {
    after = totals(after_move(file, move))
    if named is some(at) and after[at] <= today[at] { continue }
    strands = any at in 0..today.size { today[at] > 0 and after[at] == 0 }
    if score(after, named) > to_beat
        and not strands
        and new_double_bookings(file, move).is_empty()
        and self_clashes(file, move).is_empty() {
      best = move
      to_beat = score(after, named)
    }
  }

  best
}

fn score(counts: [Int], named: Size?) -> List<Int> {
  if named is some(at) { [counts[at]] + counts.sorted() } else { counts.sorted() }
}

pub fn plan(file: File, named: Size?, limit: Int) -> List<MoveEntry> {
  var now = copy file, steps = List<MoveEntry>()
  for _ in 0..limit {
    changed = steps.flat_map(step => step.changes).map(it => (it.course, it.section))
    open = candidates(now)
      .filter(move => move.changes.all(it => not changed.has((it.course, it.section))))
    step = best_move(now, open, named) else break
    now = after_move(now, step)
    steps.push(step)
  }

  steps
}

// The moves that a plan may make, as the office would write them.
pub fn candidates(file: File) -> List<MoveEntry> {
  file.moves + all_picks(file).flat_map(pick => file.slots.flat_map(slot => moves_into(slot, pick)))
}

fn moves_into(slot: SlotEntry, pick: Pick) -> List<MoveEntry> {
  [now] = pick.section.meetings else return []
  days = Day.all.filter(day => slot.days.has(day))
  moved = MeetingEntry { ..now, days, time: slot.time }
  is_as_long = minute(moved, 6) - minute(moved, 0) == minute(now, 6) - minute(now, 0)
  if pick.section.fixed or days.size != now.days.size or not is_as_long { return [] }
  others = [Weeks.odd, :even].filter(it => now.weeks != :weekly and it != now.weeks)
  ([now.weeks] + others).map(weeks => {
    ending = if weeks == :weekly { "" } else { ", {weeks} weeks" }
    meetings: List<MeetingEntry> = [MeetingEntry { ..moved, weeks }]
    MoveEntry {
      name: "{pick.label()} to {days.map(day => day.label).join(" ")} {slot.time}{ending}",
      changes: [ChangeEntry { course: pick.course, section: pick.section.name, meetings }],
    }
  })
}

// Names each two sections that are double-booked, in the file's order.
pub fn double_bookings(file: File) -> List<Text> {
  picks = all_picks(file)
  var pairs = List<Text>()
  for at, a in picks {
    for b in picks[at + 1..] {
      if need_one_room(a, b) or need_one_teacher(file, a, b) {
        pairs.push("{a.label()} and {b.label()}")
      }
    }
  }

  pairs
}

pub fn new_double_bookings(file: File, move: MoveEntry) -> List<Text> {
  before = double_bookings(file)
  double_bookings(after_move(file, move)).filter(pair => not before.has(pair))
}

// Names each section that the move changes and that nobody could then attend, in the file's order.
pub fn self_clashes(file: File, move: MoveEntry) -> List<Text> {
  all_picks(after_move(file, move))
    .filter(pick => move.changes.any(it => has_section([pick], it.course, it.section)))
    .filter(pick => not missed_walks(file, [pick]).is_empty())
    .map(pick => pick.label())
}

// Pairs each class of one section with each of the other's that's in the same week.
fn class_pairs(a: Pick, b: Pick) -> List<(Class, Class)> {
  [Weeks.odd, :even].flat_map(week => {
    classes_in(week, [a]).flat_map(x => classes_in(week, [b]).map(y => (x, y)))
  })
}

fn need_one_room(a: Pick, b: Pick) -> Bool {
  class_pairs(a, b).any(((x, y)) => {
    is_one_room = x.room is some(room) and y.room == room and x.building == y.building
    is_one_room and max(x.start, y.start) < min(x.end, y.end)
  })
}

fn need_one_teacher(file: File, a: Pick, b: Pick) -> Bool {
  Set.of(a.section.teachers).has_any(Set.of(b.section.teachers))
    and class_pairs(a, b).any(((x, y)) => {
      (from, to) = if x.start <= y.start { (x, y) } else { (y, x) }
      from.end + walk_minutes(file, from.building, to.building) > to.start
    })
}

// Where a pick links to a component that the timetable has, it has one of the linked sections.
pub fn has_its_links(file: File, timetable: [Pick], pick: Pick) -> Bool {
  course = file.courses.first_where(course => course.name == pick.course) else panic("no course")
  links = pick.section.linked_to
  course.components.all(component => {
    not component.sections.any(section => links.has(section.name)) or timetable.all(other => {
      other.course != course.name
        or other.component != component.name
        or links.has(other.section.name)
    })
  })
}

// Times count from the start of Monday.
pub data Class { start: Int, end: Int, building: Text, room: Text? }
pub data MissedWalk { from: Class, to: Class, is_next_class: Bool }

// Lays out each week of a fortnight, and tries the walk from every class to every later one.
pub fn missed_walks(file: File, timetable: [Pick]) -> List<MissedWalk> {
  var missed = List<MissedWalk>()
  for week in [Weeks.odd, :even] {
    classes = classes_in(week, timetable)
    for at, from in classes {
      for skipped, to in classes[at + 1..] {
        if from.end + walk_minutes(file, from.building, to.building) > to.start {
          missed.push(MissedWalk { from, to, is_next_class: skipped == 0 })
        }
      }
    }
  }

  missed
}

fn classes_in(week: Weeks, timetable: [Pick]) -> List<Class> {
  var classes = List<Class>()
  for pick in timetable {
    for meeting in pick.section.meetings {
      if meeting.weeks != :weekly and meeting.weeks != week { continue }
      for day in meeting.days {
        midnight = Int(day) * 1440
        classes.push(Class {
          start: midnight + minute(meeting, 0),
          end: midnight + minute(meeting, 6),
          building: meeting.building,
          room: meeting.room.map(name => "{name}"),
        })
      }
    }
  }

  classes.sorted_by(class => class.start)
}

// Reads the HH:MM at this offset of the meeting's time.
fn minute(meeting: MeetingEntry, offset: Size) -> Int {
  digit = [0, 1, 3, 4].map(at => Int(meeting.time[offset + at]) - 48)
  digit[0] * 600 + digit[1] * 60 + digit[2] * 10 + digit[3]
}

fn walk_minutes(file: File, from: Str, to: Str) -> Int {
  if file.walks.first_where(it => it.from == from and it.to == to) is some(it) { return it.minutes }
  if file.walks.first_where(it => it.from == to and it.to == from) is some(it) { return it.minutes }
  if from == to { 0 } else { file.default_walk_minutes else panic("no walk") }
}
