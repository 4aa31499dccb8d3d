// Draws small random files, to try the program and the model on.

import random
import ./entries {
  ChangeEntry, ComponentEntry, CourseEntry, File, MeetingEntry, MoveEntry, ProgramEntry,
  SectionEntry, SlotEntry, WalkEntry,
}
import ./meetings { Day, Weeks }
import ./model { all_picks, has_section }

// The seeds that every run of the tests tries, beside those that it draws.
pub const fixed_seeds: List<u64> = List.filled_by(100, seed => u64(seed))

// A file's classes are crowded into a few hours, so that they compete.
type Hours = mornings | around_midnight | one_morning

const buildings: List<Text> = ["A", "B", "C"]

// Times are multiples of 10 minutes, so gaps often equal a walk exactly.
fn random_meeting(edit rng: random.Rng, hours: Hours) -> MeetingEntry {
  length = if hours == :mornings { 30 + 10 * rng.below(4) } else { 10 }
  (day, start) = match hours {
    :mornings => (rng.below(7), 480 + 10 * rng.below(18))
    :one_morning => (2, 480 + 10 * rng.below(24))
    // Sunday night is among these, since no walk goes on from it.
    :around_midnight => {
      (night, minute) = ([0, 4, 6][rng.below(3)], 1420 + 10 * rng.below(4))
      ((night + minute / 1440) % 7, minute % 1440)
    }
  }

  MeetingEntry {
    days: if rng.below(4) == 0 { [Day.all[day], Day.all[(day + 2) % 7]] } else { [Day.all[day]] },
    time: "{clock(start)}-{clock(start + length)}",
    building: buildings[rng.below(3)],
    weeks: Weeks.all[rng.below(3)],
  }
}

// A walk may be listed one way, both ways or not at all, and from a building to itself. A long one
// may be slower than going by way of a third building.
fn random_walks(edit rng: random.Rng, hours: Hours) -> List<WalkEntry> {
  lengths = if hours == :one_morning { [0, 0, 0, 120] } else { [0, 10, 10, 30] }
  var walks = List<WalkEntry>()
  for from in buildings {
    for to in buildings {
      if rng.below(3) == 0 { continue }
      walks.push(WalkEntry { from, to, minutes: lengths[rng.below(4)] })
    }
  }

  walks
}

fn clock(minute: Int) -> Text { "{(minute / 60).zero_pad(2)}:{(minute % 60).zero_pad(2)}" }

fn random_course(edit rng: random.Rng, name: Str, hours: Hours) -> CourseEntry {
  var components = List<ComponentEntry>()
  for part in 0..1 + rng.below(3) {
    var sections = List<SectionEntry>()
    for at in 0..if rng.below(50) == 0 { 0 } else { 1 + rng.below(3) } {
      var section = SectionEntry { name: "s{part}{at}", meetings: [] }
      for _ in 0..[0, 1, 1, 1, 1, 1, 2, 2][rng.below(8)] {
        section.meetings.push(random_meeting(edit rng, hours))
      }

      sections.push(section)
    }

    components.push(ComponentEntry { name: "part{part}", sections })
  }

  add_random_links(edit rng, edit components)
  CourseEntry { name, components }
}

// A section may link to earlier components and to later ones.
fn add_random_links(edit rng: random.Rng, edit components: List<ComponentEntry>) {
  names = components.map(component => component.sections.map(section => section.name))
  for part, edit component in components {
    others = (names[..part] + names[part + 1..]).flat_map(it => it)
    for edit section in component.sections {
      for other in others {
        if rng.below(12) == 0 { section.linked_to.push(other) }
      }
    }
  }
}

fn random_move(
  edit rng: random.Rng,
  courses: [CourseEntry],
  name: Str,
  hours: Hours,
) -> MoveEntry? {
  var changes = List<ChangeEntry>()
  for course in courses {
    sections = course.components.flat_map(component => component.sections)
    if sections.is_empty() or rng.below(3) > 0 { continue }
    section = sections[rng.below(sections.size)].name
    changes.push(ChangeEntry {
      course: course.name,
      section,
      meetings: [random_meeting(edit rng, hours)],
    })
  }

  if changes.is_empty() { none } else { MoveEntry { name, changes } }
}

pub fn random_file(seed: u64) -> File {
  var rng = random.new(seed), courses = List<CourseEntry>()
  hours = Hours.all[rng.below(3)]
  for name in ["W", "X", "Y", "Z"] { courses.push(random_course(edit rng, name, hours)) }
  var moves = List<MoveEntry>()
  for at in 0..5 {
    if random_move(edit rng, courses, "m{at}", hours) is some(move) { moves.push(move) }
  }

  var file = File {
    buildings: some(some(["C", "Unused", "A", "B"])),
    walks: random_walks(edit rng, hours),
    default_walk_minutes: 20,
    courses,
    moves,
    programs: [
      ProgramEntry { name: "First", courses: ["Y", "W", "X"] },
      ProgramEntry { name: "Second", courses: ["X", "Y"] },
      ProgramEntry { name: "Third", courses: ["W"] },
    ],
  }

  add_rooms_and_teachers(edit rng, edit file)
  add_slots_and_fix_sections(edit rng, edit file, hours)
  add_moves_that_meet_twice(edit rng, edit file, hours)
  file
}

// Each is a drawn move that also gives some other sections two classes on one day. They come
// first, so they win if they tie with it.
fn add_moves_that_meet_twice(edit rng: random.Rng, edit file: File, hours: Hours) {
  for move in copy file.moves.first_items(2) {
    var changes = copy move.changes
    for pick in all_picks(file).reversed() {
      is_changed = changes.any(it => has_section([pick], it.course, it.section))
      if is_changed or rng.below(if pick.course == "Z" { 2 } else { 20 }) > 0 { continue }
      first = random_meeting(edit rng, hours)
      second = MeetingEntry { ..random_meeting(edit rng, hours), days: first.days }
      changes.push(ChangeEntry {
        course: pick.course,
        section: pick.section.name,
        meetings: [first, second],
      })
    }

    file.moves.insert(0, MoveEntry { name: "{move.name} and more", changes })
  }
}

fn add_slots_and_fix_sections(edit rng: random.Rng, edit file: File, hours: Hours) {
  for _ in 0..4 {
    meeting = random_meeting(edit rng, hours)
    if file.slots.any(it => it.time == meeting.time and Set.of(it.days) == Set.of(meeting.days)) {
      continue
    }

    file.slots.push(SlotEntry { days: meeting.days, time: meeting.time })
  }

  for edit course in file.courses {
    for edit component in course.components {
      for edit section in component.sections { section.fixed = rng.below(4) == 0 }
    }
  }
}

// Each building has rooms of the same two names.
fn add_random_rooms(edit rng: random.Rng, edit meetings: List<MeetingEntry>) {
  for edit meeting in meetings {
    if rng.below(4) > 0 { meeting.room = "r{rng.below(2)}" }
  }
}

fn add_rooms_and_teachers(edit rng: random.Rng, edit file: File) {
  for edit course in file.courses {
    for edit component in course.components {
      for edit section in component.sections {
        add_random_rooms(edit rng, edit section.meetings)
        for teacher in 0..3 {
          if rng.below(4) == 0 { section.teachers.push("t{teacher}") }
        }
      }
    }
  }

  for edit move in file.moves {
    for edit change in move.changes { add_random_rooms(edit rng, edit change.meetings) }
  }
}
