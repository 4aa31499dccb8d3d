// A slow, plain model that lists every timetable, straight from the office's file, and small random
// files to try it on. It calls none of the program's rules.

import random
import ./meetings { Day, Weeks }
import ./office {
  ChangeEntry, ComponentEntry, CourseEntry, File, MeetingEntry, MoveEntry, ProgramEntry,
  SectionEntry, WalkEntry,
}

pub data Pick { course: Text, component: Text, section: SectionEntry }

pub fn timetables(file: File, program: ProgramEntry) -> List<List<Pick>> {
  var found: List<List<Pick>> = [[]]
  for course in file.courses.filter(course => program.courses.has(course.name)) {
    for component in course.components {
      picks = component.sections.map(section => {
        Pick { course: course.name, component: component.name, section }
      })

      found = found
        .flat_map(start => picks.map(pick => start + [pick]))
        .filter(timetable => is_walkable(file, timetable))
    }
  }

  found.filter(timetable => timetable.all(pick => has_its_links(file, timetable, pick)))
}

pub fn has_section(timetable: [Pick], course: Str, name: Str) -> Bool {
  timetable.any(pick => pick.course == course and pick.section.name == name)
}

pub fn is_free(timetable: [Pick], day: Day) -> Bool {
  timetable.all(pick => pick.section.meetings.all(meeting => not meeting.days.has(day)))
}

// The file as the office would write it once the move was made.
pub fn after_move(file: File, move: MoveEntry) -> File {
  var moved = copy file
  for change in move.changes {
    for edit course in moved.courses {
      for edit component in course.components {
        for edit section in component.sections {
          if course.name == change.course and section.name == change.section {
            section.meetings = change.meetings
          }
        }
      }
    }
  }

  moved
}

// For each section that a pick links to, the timetable has a linked one of that same component.
fn has_its_links(file: File, timetable: [Pick], pick: Pick) -> Bool {
  course = file.courses.first_where(course => course.name == pick.course) else panic("no course")
  links = pick.section.linked_to
  course.components.all(component => {
    not component.sections.any(section => links.has(section.name)) or timetable.any(other => {
      other.course == course.name
        and other.component == component.name
        and links.has(other.section.name)
    })
  })
}

// Lives through each day of a fortnight, going from one class to the next.
fn is_walkable(file: File, timetable: [Pick]) -> Bool {
  meetings = timetable.flat_map(pick => pick.section.meetings).sorted_by(it => minute(it, 0))
  for week in [Weeks.odd, :even] {
    for day in Day.all {
      classes =
        meetings.filter(it => it.days.has(day) and (it.weeks == :weekly or it.weeks == week))
      for at in 1..classes.size {
        walk = walk_minutes(file, classes[at - 1].building, classes[at].building)
        if minute(classes[at - 1], 6) + walk > minute(classes[at], 0) { return false }
      }
    }
  }

  true
}

// Reads the HH:MM at this offset of the meeting's time.
fn minute(meeting: MeetingEntry, offset: Size) -> Int {
  digit = [0, 1, 3, 4].map(at => Int(meeting.time[offset + at]) - 48)
  digit[0] * 600 + digit[1] * 60 + digit[2] * 10 + digit[3]
}

fn walk_minutes(file: File, from: Str, to: Str) -> Int {
  if file.walks.first_where(it => it.from == from and it.to == to) is some(it) { return it.minutes }
  if file.walks.first_where(it => it.from == to and it.to == from) is some(it) { return it.minutes }
  if from == to { 0 } else { file.default_walk_minutes else panic("no walk") }
}

// Times are multiples of 10 minutes within a morning, so gaps often equal a walk exactly.
pub fn random_meeting(edit rng: random.Rng) -> MeetingEntry {
  start = 480 + 10 * rng.below(18)
  end = start + 30 + 10 * rng.below(4)
  day = rng.below(6)
  MeetingEntry {
    days: if rng.below(4) == 0 { [Day.all[day], Day.all[(day + 2) % 7]] } else { [Day.all[day]] },
    time: "{clock(start)}-{clock(end)}",
    building: ["A", "B", "C"][rng.below(3)],
    weeks: Weeks.all[rng.below(3)],
  }
}

fn clock(minute: Int) -> Text { "{(minute / 60).zero_pad(2)}:{(minute % 60).zero_pad(2)}" }

fn random_course(edit rng: random.Rng, name: Str) -> CourseEntry {
  var components = List<ComponentEntry>()
  for part in 0..1 + rng.below(3) {
    var sections = List<SectionEntry>()
    earlier = components.flat_map(component => component.sections.map(section => section.name))
    for at in 0..if rng.below(50) == 0 { 0 } else { 1 + rng.below(3) } {
      var section = SectionEntry { name: "s{part}{at}", meetings: [] }
      for _ in 0..[0, 1, 1, 1, 1, 1, 2, 2][rng.below(8)] {
        section.meetings.push(random_meeting(edit rng))
      }

      for other in earlier {
        if rng.below(5) == 0 { section.linked_to.push(other) }
      }

      sections.push(section)
    }

    components.push(ComponentEntry { name: "part{part}", sections })
  }

  CourseEntry { name, components }
}

fn random_move(edit rng: random.Rng, courses: [CourseEntry], name: Str) -> MoveEntry? {
  var changes = List<ChangeEntry>()
  for course in courses {
    sections = course.components.flat_map(component => component.sections)
    if sections.is_empty() or rng.below(3) > 0 { continue }
    section = sections[rng.below(sections.size)].name
    changes.push(ChangeEntry { course: course.name, section, meetings: [random_meeting(edit rng)] })
  }

  if changes.is_empty() { none } else { MoveEntry { name, changes } }
}

pub fn random_file(seed: u64) -> File {
  var rng = random.new(seed), courses = List<CourseEntry>()
  for name in ["W", "X", "Y", "Z"] { courses.push(random_course(edit rng, name)) }
  var moves = List<MoveEntry>()
  for at in 0..5 {
    if random_move(edit rng, courses, "m{at}") is some(move) { moves.push(move) }
  }

  File {
    walks: [
      WalkEntry { from: "A", to: "B", minutes: 10 },
      WalkEntry { from: "B", to: "C", minutes: 30 },
      WalkEntry { from: "C", to: "B", minutes: 0 },
    ],
    default_walk_minutes: 20,
    courses,
    moves,
    programs: [
      ProgramEntry { name: "First", courses: ["Y", "W", "X"] },
      ProgramEntry { name: "Second", courses: ["X", "Y"] },
      ProgramEntry { name: "Third", courses: ["W"] },
    ],
  }
}
