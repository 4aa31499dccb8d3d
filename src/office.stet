// Reads the office's JSON file into a catalog, and refuses it at its first mistake.

import json
import scan
import ./buildings { names_only }
import ./catalog {
  Catalog, Change, Component, ComponentId, Link, Move, Program, Section, SectionId, are_grouped,
  has_no_repeats,
}
import ./entries {
  ComponentEntry, CourseEntry, File, MeetingEntry, Mistake, MoveEntry, ProgramEntry, SectionEntry,
  SlotEntry, distinct,
}
import ./meetings { Day, Meeting, Minutes, Slot, Walks, minutes_per_day }

// Where a course's parts are in the catalog.
data Course { components: List<ComponentId> = [], sections: Map<Text, SectionId> = Map() }

// Its components are in the catalog, under its title, so no other course has them.
spec fn Course.is_among(self, components: [Component], title: Str) -> Bool {
  has_no_repeats(@components) and every id in @components {
    Int(id) < components.size and components[Int(id)].course == title
  }
}

// Whether a start or an end, as in "11:00-1:00", has an hour that's one digit from 1 to 7.
fn may_mean_afternoon(time: Str) -> Bool {
  time.split('-').any(clock => clock.bytes is ['1'..='7', ':', ..])
}

spec fn are_plainly_timed(meetings: [MeetingEntry]) -> Bool {
  every meeting in meetings { not may_mean_afternoon(meeting.time) }
}

pub fn read_catalog(text: Str) -> Catalog {
  claim if succeeds { result.is_consistent() }

  file = json.decode_strict<File>(text) catch e { fail Mistake { message: with_line(e, text) } }
  build_catalog(file)
}

// Some of the library's messages give their line, and the rest only have an offset.
fn with_line(problem: json.Error, text: Str) -> Text {
  message = "{problem}"
  offset = problem.offset else return message
  line = "line {scan.position(text, offset).line}"
  if message.contains(line) { message } else { "{line}: {message}" }
}

pub fn build_catalog(file: File) -> Catalog {
  claim if succeeds { result.is_consistent() }

  // No count or advice rests on a time that may have been meant for the afternoon.
  claim if succeeds {
    (every course in file.courses, part in course.components, section in part.sections {
      are_plainly_timed(section.meetings)
    })
      and (every move in file.moves, change in move.changes { are_plainly_timed(change.meetings) })
      and every slot in file.slots { not may_mean_afternoon(slot.time) }
  }

  // If the office lists its buildings, no count rests on any other, today or after a move.
  claim if succeeds and file.buildings is some(some(listed)) {
    names_only(listed, file.walks, result)
  }

  // Otherwise, the default never stands in for a walk to a building that only the walks name.
  claim if succeeds and file.buildings is none and file.default_walk_minutes is not none {
    every walk in file.walks {
      result.has_class_in(walk.from) and result.has_class_in(walk.to)
    }
  }

  // This order decides which of several mistakes the office is told of.
  var catalog = Catalog { walks: read_walks(file), slots: read_slots(file.slots) }
  courses = add_courses(edit catalog, file.courses)
  catalog.programs = read_programs(catalog, file.programs, courses)
  catalog.moves = read_moves(file.moves, courses)
  buildings.check(file, catalog)
  catalog
}

// A walk takes as long on the way back, unless that's listed too.
fn read_walks(file: File) -> Walks {
  var walks = Walks { unlisted: file.default_walk_minutes }
  for walk in file.walks {
    edit routes = walks.listed.get_or_insert(walk.from, Map())
    if routes.has(walk.to) {
      fail Mistake { message: "the walk from {walk.from} to {walk.to} is listed twice" }
    }

    routes[walk.to] = walk.minutes
  }

  for walk in file.walks {
    _ = walks.listed.get_or_insert(walk.to, Map()).get_or_insert(walk.from, walk.minutes)
  }

  walks
}

// Adds the courses' components and sections, and returns where each course's are, by its name.
fn add_courses(edit catalog: Catalog, entries: [CourseEntry]) -> Map<Text, Course> {
  proved require are_grouped(catalog.sections, catalog.components)
  claim if succeeds {
    are_grouped(catalog.sections, catalog.components)
      and (every title, course in result { course.is_among(catalog.components, title) })
      and every entry in entries, part in entry.components, section in part.sections {
        are_plainly_timed(section.meetings)
      }
  }

  var courses = Map<Text, Course>()
  for entry in entries {
    if courses.has(entry.name) {
      fail Mistake { message: "course {entry.name} is listed twice" }
    }

    courses[entry.name] = add_course(edit catalog, entry)
  }

  courses
}

fn add_course(edit catalog: Catalog, entry: CourseEntry) -> Course {
  proved require are_grouped(catalog.sections, catalog.components)
  claim if succeeds {
    are_grouped(catalog.sections, catalog.components)
      and (old catalog.components).is_prefix_of(catalog.components)
      and result.is_among(catalog.components, entry.name)
      and every part in entry.components, it in part.sections { are_plainly_timed(it.meetings) }
  }

  if entry.components.is_empty() {
    fail Mistake { message: "course {entry.name} has no components" }
  }

  var course = Course {}
  for at, part in entry.components {
    if entry.components[..at].any(earlier => earlier.name == part.name) {
      fail Mistake { message: "component {entry.name} {part.name} is listed twice" }
    }

    add_component(edit catalog, edit course, entry.name, part)
  }

  // Links come last, since one may name a section that's further down.
  for part in entry.components {
    for section in part.sections { add_links(edit catalog, course, entry.name, section) }
  }

  course
}

fn add_component(edit catalog: Catalog, edit course: Course, title: Str, entry: ComponentEntry) {
  proved require are_grouped(catalog.sections, catalog.components)
  proved require course.is_among(catalog.components, title)
  claim if succeeds {
    are_grouped(catalog.sections, catalog.components)
      and (old catalog.components).is_prefix_of(catalog.components)
      and course.is_among(catalog.components, title)
      and every section in entry.sections { are_plainly_timed(section.meetings) }
  }

  component = ComponentId(catalog.components.size)
  catalog.components.push(Component { course: title, name: entry.name })
  course.components.push(component)
  for section in entry.sections {
    label = "section {title} {section.name}"
    if course.sections.has(section.name) { fail Mistake { message: "{label} is listed twice" } }
    id = SectionId(catalog.sections.size)
    meetings = read_meetings(section.meetings, label)
    teachers = distinct<Text>(section.teachers, name => "{label}: teacher {name}").keys()
    is_movable = not section.fixed and section.meetings.size == 1
    catalog.sections.push(Section {
      id,
      component,
      name: section.name,
      meetings,
      teachers,
      is_movable,
    })

    catalog.components[component].sections.push(id)
    course.sections[section.name] = id
  }
}

fn add_links(edit catalog: Catalog, course: Course, title: Str, entry: SectionEntry) {
  proved require are_grouped(catalog.sections, catalog.components)
  claim are_grouped(catalog.sections, catalog.components)

  id = course.sections.get(entry.name) else panic("the course's sections were all added")
  var targets = Map<ComponentId, List<SectionId>>()
  for at, name in entry.linked_to {
    label = "section {title} {entry.name} is linked to {name}"
    if entry.linked_to[..at].has(name) { fail Mistake { message: "{label} twice" } }
    target = course.sections.get(name)
      else fail Mistake { message: "{label}, which isn't a section of that course" }
    component = catalog.sections[target].component
    if component == catalog.sections[id].component {
      fail Mistake { message: "{label}, which is in the same component" }
    }

    targets.get_or_insert(component, []).push(target)
  }

  catalog.sections[id].links = targets.map((component, sections) => Link { component, sections })
}

fn read_meetings(entries: [MeetingEntry], label: Str) -> List<Meeting> {
  claim if succeeds { are_plainly_timed(entries) }

  var meetings = List<Meeting>()
  for entry in entries {
    (start, end) = read_when(entry.days, entry.time, label, () => "{label}: a meeting")
    for day in entry.days {
      meetings.push(Meeting {
        day,
        weeks: entry.weeks,
        start,
        end,
        building: entry.building,
        room: entry.room,
      })
    }
  }

  meetings
}

fn read_slots(entries: [SlotEntry]) -> List<Slot> {
  claim if succeeds {
    every entry in entries { not may_mean_afternoon(entry.time) }
  }

  var slots = Set<Slot>()
  for at, entry in entries {
    label = "slot {at + 1}"
    (start, end) = read_when(entry.days, entry.time, label, () => label)
    slot = Slot { days: entry.days.sorted_by(day => Int(day)), start, end }
    if not slots.add(slot) {
      fail Mistake { message: "slot {slot.label()} is listed twice" }
    }
  }

  slots.keys()
}

// Checks the days and the time of a meeting or a slot, which `name` names, and returns its times.
fn read_when(days: [Day], time: Str, label: Str, name: fn() -> Text) -> (Minutes, Minutes) {
  times = read_times(time, label)
  if days.is_empty() { fail Mistake { message: "{name()} has no days" } }
  _ = distinct(days, day => "{label}: {day}")
  times
}

fn read_times(text: Str, label: Str) -> (Minutes, Minutes) {
  (start, end) = parse_times(text)
    else fail Mistake { message: "{label}: {text} isn't a time such as 09:00-09:50" }
  if may_mean_afternoon(text) {
    fail Mistake {
      message: "{label}: {text} could be by day or at night. "
        + "Use the 24-hour clock with two digits, such as 14:00 or 02:00",
    }
  }

  if start >= end {
    fail Mistake { message: "{label}: {text} has to end after it starts" }
  }

  (start, end)
}

fn parse_times(text: Str) -> (Minutes, Minutes)? {
  (start, end) = text.cut('-')
  (try parse_time(start), try parse_time(try end))
}

fn parse_time(text: Str) -> Minutes? {
  (hour_digits, some(minute_digits)) = text.cut(':') else return none
  if hour_digits.size > 2 or minute_digits.size != 2 { return none }
  hour = try hour_digits.parse_digits(10)
  minute = try minute_digits.parse_digits(10)
  if minute >= 60 { none } else { Minutes.of(hour * 60 + minute) }
}

// Only the claims of these two read `catalog`.
fn read_programs(
  catalog: Catalog,
  entries: [ProgramEntry],
  courses: Map<Text, Course>,
) -> List<Program> {
  proved require every title, course in courses { course.is_among(catalog.components, title) }
  claim if succeeds {
    every program in result { catalog.offers(program) }
  }

  if entries.is_empty() { fail Mistake { message: "there are no programs" } }
  var programs = List<Program>()
  for entry in entries {
    if programs.any(program => program.name == entry.name) {
      fail Mistake { message: "program {entry.name} is listed twice" }
    }

    programs.push(read_program(catalog, entry, courses))
  }

  programs
}

fn read_program(catalog: Catalog, entry: ProgramEntry, courses: Map<Text, Course>) -> Program {
  proved require every title, course in courses { course.is_among(catalog.components, title) }
  claim if succeeds { catalog.offers(result) }

  if entry.courses.is_empty() {
    fail Mistake { message: "program {entry.name} requires no courses" }
  }

  var components = List<ComponentId>()
  for at, name in entry.courses {
    // Those so far are of earlier courses, so this course's can't repeat them.
    invariant every id in components {
      Int(id) < catalog.components.size and entry.courses[..at].has(catalog.components[id].course)
    }

    label = "program {entry.name} requires {name}"
    course = courses.get(name) else fail Mistake { message: "{label}, which isn't a course" }
    if entry.courses[..at].has(name) { fail Mistake { message: "{label} twice" } }
    components.extend(course.components)
  }

  Program { name: entry.name, components }
}

fn read_moves(entries: [MoveEntry], courses: Map<Text, Course>) -> List<Move> {
  claim if succeeds {
    every entry in entries, change in entry.changes { are_plainly_timed(change.meetings) }
  }

  var moves = List<Move>()
  for entry in entries {
    if moves.any(move => move.name == entry.name) {
      fail Mistake { message: "move {entry.name} is listed twice" }
    }

    moves.push(read_move(entry, courses))
  }

  moves
}

fn read_move(entry: MoveEntry, courses: Map<Text, Course>) -> Move {
  claim if succeeds {
    every change in entry.changes { are_plainly_timed(change.meetings) }
  }

  if entry.changes.is_empty() { fail Mistake { message: "move {entry.name} has no changes" } }
  var changes = List<Change>()
  for change in entry.changes {
    label = "move {entry.name} changes {change.course} {change.section}"
    course = courses.get(change.course)
      else fail Mistake { message: "{label}, which isn't a section" }
    section = course.sections.get(change.section)
      else fail Mistake { message: "{label}, which isn't a section" }
    if changes.any(earlier => earlier.section == section) {
      fail Mistake { message: "{label} twice" }
    }

    meetings = read_meetings(change.meetings, label)
    if meetings.is_empty() {
      fail Mistake { message: "{label} to have no meetings, but a move can't cancel a section" }
    }

    changes.push(Change { section, meetings })
  }

  Move { name: entry.name, changes }
}
