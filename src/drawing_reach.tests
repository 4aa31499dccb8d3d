// Checks that the drawn files reach the rules that seldom decide anything.

import ./drawing { fixed_seeds, random_file }
import ./entries { File, MoveEntry, ProgramEntry }
import ./model {
  MissedWalk, Pick, has_its_links, missed_walks, new_double_bookings, required, self_clashes,
  timetables,
}

// Returns what's missed in each combination of sections that only a walk rules out.
fn near_misses(file: File, program: ProgramEntry) -> List<List<MissedWalk>> {
  var found: List<List<Pick>> = [[]]
  for component in required(file, program) {
    found = found.flat_map(start => component.picks.map(pick => start + [pick]))
  }

  found
    .filter(timetable => timetable.all(pick => has_its_links(file, timetable, pick)))
    .map(timetable => missed_walks(file, timetable))
    .filter(missed => not missed.is_empty() and missed.all(it => it.from.end <= it.to.start))
}

fn files_where(is_wanted: fn(File) -> Bool) -> Int {
  fixed_seeds.count(seed => is_wanted(random_file(seed)))
}

fn files_decided_by(is_of_kind: fn(MissedWalk) -> Bool) -> Int {
  files_where(
    file => near_misses(file, file.programs[0]).any(missed => missed.all(it => is_of_kind(it)))
  )
}

test "the drawn files have timetables that only one kind of walk rules out" {
  expect files_decided_by(walk => not walk.is_next_class) >= 5
  expect files_decided_by(walk => walk.from.start / 1440 != walk.to.start / 1440) >= 5
  expect files_decided_by(walk => walk.from.building == walk.to.building) >= 5
}

fn without_links_to_later_components(file: File) -> File {
  var changed = copy file
  for edit course in changed.courses {
    var earlier = List<Text>()
    for edit component in course.components {
      for edit section in component.sections { section.linked_to.retain(name => earlier.has(name)) }
      earlier.extend(component.sections.map(section => section.name))
    }
  }

  changed
}

test "the drawn files have timetables, and links to later components that rule some out" {
  expect files_where(file => timetables(file, file.programs[0]).size > 1) >= 40
  expect files_where(file => {
    program = file.programs[1]
    unlinked = without_links_to_later_components(file)
    timetables(file, program).size < timetables(unlinked, program).size
  }) >= 10
}

fn without_teachers(file: File) -> File {
  var changed = copy file
  for edit course in changed.courses {
    for edit component in course.components {
      for edit section in component.sections { section.teachers = [] }
    }
  }

  changed
}

fn files_with_a_move(is_wanted: fn(File, MoveEntry) -> Bool) -> Int {
  files_where(file => file.moves.any(move => is_wanted(file, move)))
}

test "the drawn moves double-book rooms, teachers only by a walk, and several pairs at once" {
  expect files_with_a_move((file, move) => {
    not new_double_bookings(without_teachers(file), move).is_empty()
  }) >= 10

  expect files_with_a_move((file, move) => {
    no_walks = File { ..file, walks: [], default_walk_minutes: 0 }
    new_double_bookings(no_walks, move).is_empty()
      and not new_double_bookings(file, move).is_empty()
  }) >= 10

  expect files_with_a_move((file, move) => new_double_bookings(file, move).size > 2) >= 10
}

test "the drawn moves make sections clash with themselves, only by a walk, and several at once" {
  expect files_with_a_move((file, move) => {
    no_walks = File { ..file, walks: [], default_walk_minutes: 0 }
    self_clashes(no_walks, move).is_empty() and not self_clashes(file, move).is_empty()
  }) >= 10

  expect files_with_a_move((file, move) => self_clashes(file, move).size > 1) >= 10
}

test "the drawn moves may both double-book sections and make one clash with itself" {
  expect files_with_a_move((file, move) => {
    not new_double_bookings(file, move).is_empty() and not self_clashes(file, move).is_empty()
  }) >= 10
}
