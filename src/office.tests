import ./drawing { random_file }
import ./entries { ChangeEntry, WalkEntry }
import ./model

const sample = """
  \{
    "walks": [\{"from": "Town", "to": "Hill", "minutes": 15}],
    "courses": [\{"name": "CHEM", "components": [
      \{"name": "lab", "sections": [\{"name": "L1", "linked_to": ["A"], "meetings": [
        \{"days": ["tue"], "time": "14:00-17:00", "building": "Hill", "weeks": "odd"}]}]},
      \{"name": "lecture", "sections": [\{"name": "A", "meetings": [
        \{"days": ["mon", "wed"], "time": "9:00-09:50", "building": "Town"}]}]}]}],
    "programs": [\{"name": "Chemistry", "courses": ["CHEM"]}]
  }
  """

// Returns what's wrong with the sample, once a part of it is replaced.
fn mistake(part: Str, replacement: Str) -> Text {
  expect sample.count(part) == 1
  mistake_in(sample.replace(part, replacement))
}

fn mistake_in(text: Str) -> Text {
  _ = read_catalog(text) catch e { return e.message }
  "nothing"
}

test "reads sections, with a meeting for each day, and their links" {
  catalog = read_catalog(sample)
  [lab, lecture] = catalog.sections else panic("there are two sections")
  expect lab.meetings
    == [Meeting { day: :tue, weeks: :odd, start: 840, end: 1020, building: "Hill" }]
  monday = Meeting { day: :mon, weeks: :weekly, start: 540, end: 590, building: "Town" }
  expect lecture.meetings == [monday, Meeting { ..monday, day: :wed }]
  expect lab.links == [Link { component: lecture.component, sections: [lecture.id] }]
  expect catalog.programs[0].components == [lab.component, lecture.component]
}

test "reads a meeting's room and a section's teachers" {
  staffed = sample
    .replace(`"building": "Town"`, `"building": "Town", "room": "2"`)
    .replace(`"weeks": "odd"`, `"weeks": "odd", "room": null`)
    .replace(`"name": "A"`, `"name": "A", "teachers": ["Roe", "Doe"]`)
  [lab, lecture] = read_catalog(staffed).sections else panic("there are two sections")
  expect lecture.teachers == ["Roe", "Doe"] and lecture.meetings.all(it => it.room == "2")
  expect lab.teachers.is_empty() and lab.meetings[0].room is none
}

test "rooms and teachers are names, and no section has a teacher twice" {
  expect mistake(`"name": "A"`, `"name": "A", "teachers": ["Roe", "Doe", "Roe"]`)
    == "section CHEM A: teacher Roe is listed twice"
  expect mistake(
    `"name": "A"`,
    each(`"teachers": [" "], "name": "A"`, `"teachers": ["a\nb"], "name": "A"`),
  ).ends_with(`teachers[0]": can't be blank or have control characters`)
  expect mistake(`"weeks": "odd"`, `"room": ""`)
    .ends_with(`room": can't be blank or have control characters`)
}

test "a walk is as long on the way back, unless that's listed too" {
  expect read_catalog(sample).walks.minutes("Hill", "Town") == 15
  both_ways = sample.replace(`15}`, `15}, {"from": "Hill", "to": "Town", "minutes": 9}`)
  walks = read_catalog(both_ways).walks
  expect walks.minutes("Town", "Hill") == 15 and walks.minutes("Hill", "Town") == 9
}

test "a missing walk is refused, unless there's a default" {
  expect mistake(`"to": "Hill"`, `"to": "Hil"`)
    == "no walk is listed between Hill and Town, and there's no default_walk_minutes"
  expect mistake(`{"from": "Town", "to": "Hill", "minutes": 15}]`, `], "default_walk_minutes": 5`)
    == "nothing"
}

test "with a default, a walk has to end where a class meets" {
  expect mistake(`"Hill", "minutes": 15}]`, `"Hil", "minutes": 15}], "default_walk_minutes": 5`)
    == "the walk from Town to Hil: no class meets in Hil. "
      + "If it's spelled right, listing buildings allows such a walk"
}

test "with no default and no list, a walk may end where no class meets" {
  expect mistake(`15}`, `15}, {"from": "Town", "to": "Library", "minutes": 5}`) == "nothing"
}

test parse_times {
  "00:00-24:00" => (0, 1440)
  "9:05-23:59"  => (545, 1439)
  "09:00-24:01" => none
  "09:60-10:00" => none
  "9:5-10:00"   => none
  "+9:00-10:00" => none
  ":00-10:00"   => none
  "09:00"       => none
}

test "a mistake in a meeting names its section" {
  expect mistake("14:00-17:00", "2pm") == "section CHEM L1: 2pm isn't a time such as 09:00-09:50"
  expect mistake("14:00-17:00", "14:00-14:00")
    == "section CHEM L1: 14:00-14:00 has to end after it starts"
  expect mistake(`["tue"]`, "[]") == "section CHEM L1: a meeting has no days"
  expect mistake(`"wed"`, `"mon"`) == "section CHEM A: mon is listed twice"
}

test "a class that runs past noon is told about its hour, and not that it ends too soon" {
  expect mistake("14:00-17:00", "11:00-1:00").starts_with("section CHEM L1: 11:00-1:00 could be by")
}

test "a name has to stand for something" {
  expect mistake(`["A"]`, `["B"]`)
    == "section CHEM L1 is linked to B, which isn't a section of that course"
  expect mistake(`["A"]`, `["L1"]`)
    == "section CHEM L1 is linked to L1, which is in the same component"
  expect mistake(`["CHEM"]`, `["BIO"]`) == "program Chemistry requires BIO, which isn't a course"
}

test "nothing may be listed twice" {
  expect mistake(`"name": "A"`, `"name": "L1"`) == "section CHEM L1 is listed twice"
  expect mistake(`"lecture"`, `"lab"`) == "component CHEM lab is listed twice"
  expect mistake(`["CHEM"]`, `["CHEM", "CHEM"]`) == "program Chemistry requires CHEM twice"
  expect mistake(`]}]}]}]`, `]}]}]}, {"name": "CHEM", "components": []}]`)
    == "course CHEM is listed twice"
  expect mistake(`["CHEM"]}`, `["CHEM"]}, {"name": "Chemistry", "courses": []}`)
    == "program Chemistry is listed twice"
  expect mistake(`15}`, `15}, {"from": "Town", "to": "Hill", "minutes": 9}`)
    == "the walk from Town to Hill is listed twice"
}

test "a link can't name a section twice" {
  expect mistake(`["A"]`, `["A", "A"]`) == "section CHEM L1 is linked to A twice"
}

// For each list within the tree, returns a copy of the tree that has that list's first item twice.
// Meetings have no names, and one that's repeated just clashes with itself.
fn with_one_repeat(tree: json.Tree) -> List<json.Tree> {
  var copies = List<json.Tree>()
  match tree {
    :list(items) => for at, item in items {
      if at == 0 and item.get("building") is none { copies.push(:list(items + [item])) }
      for changed in with_one_repeat(item) {
        copies.push(:list(items[..at] + [changed] + items[at + 1..]))
      }
    }
    :object(fields) => for at, name in fields.names {
      for changed in with_one_repeat(fields.values[at]) {
        var object = copy tree
        _ = object.put(name, changed)
        copies.push(object)
      }
    }
    else => {}
  }

  copies
}

test "a repeat in any of a drawn file's lists is refused" (seed: u64) {
  text = json.encode(random_file(seed))
  expect read_catalog(text) succeeds
  for tree in with_one_repeat(json.Tree.read_json(text) else panic("it's JSON")) {
    expect read_catalog(tree.json()) fails Mistake { .. }
  }
}

test "an empty course, program or file is refused" {
  expect mistake(`]}]}]}]`, `]}]}]}, {"name": "BIO", "components": []}]`)
    == "course BIO has no components"
  expect mistake(`["CHEM"]`, "[]") == "program Chemistry requires no courses"
  expect mistake(`{"name": "Chemistry", "courses": ["CHEM"]}`, "") == "there are no programs"
}

test "a misspelled field or a number out of range is refused, with its line" {
  expect mistake(`"weeks"`, `"week"`)
    == `"courses[0].components[0].sections[0].meetings[0]": `
      + "line 5: week isn't allowed here. Did you mean weeks?"
  expect mistake(`15}`, `-1}`) == `line 2: "walks[0].minutes": must be 0 to 1440`
}

test "a name can't be blank, or garble a report" {
  expect mistake(`"Chemistry"`, each(`" "`, `"a\nb"`, `"\u001b[2J"`))
    == `line 8: "programs[0].name": can't be blank or have control characters`
}

const to_friday = """
  \{"course": "CHEM", "section": "A",
    "meetings": [\{"days": ["fri"], "time": "09:00-10:00", "building": "Town"}]}
  """

fn mistake_in_moves(moves: Str) -> Text {
  mistake(`"programs"`, `"moves": [` + moves + `], "programs"`)
}

fn move_of(changes: Str) -> Text { `{"name": "M", "changes": [` + changes + "]}" }

test "a move has to change sections that exist, once each" {
  expect mistake_in_moves(move_of(to_friday)) == "nothing"
  expect mistake_in_moves(move_of("")) == "move M has no changes"
  expect mistake_in_moves("{move_of(to_friday)}, {move_of(to_friday)}") == "move M is listed twice"
  expect mistake_in_moves(move_of("{to_friday}, {to_friday}")) == "move M changes CHEM A twice"
  expect mistake_in_moves(move_of(to_friday.replace(`"A"`, `"B"`)))
    == "move M changes CHEM B, which isn't a section"
  expect mistake_in_moves(move_of(to_friday.replace("CHEM", "BIO")))
    == "move M changes BIO A, which isn't a section"
}

test "a move's building needs its walks too" {
  expect mistake_in_moves(move_of(to_friday.replace("Town", "Farm")))
    == "no walk is listed between Hill and Farm, and there's no default_walk_minutes"
}

fn with_slots(slots: [(Str, Str)]) -> Text {
  entries = slots.map(((days, time)) => `{"days": [` + days + `], "time": "` + time + `"}`)
  sample.replace(`"walks"`, `"slots": [` + entries.join(", ") + `], "walks"`)
}

test "slots stay in the file's order, each with its days in the week's" {
  slots = read_catalog(with_slots([(`"sun", "tue"`, "14:00-17:00"), (`"mon"`, "9:00-9:50")])).slots
  expect slots.map(slot => slot.label()) == ["Tue Sun 14:00-17:00", "Mon 09:00-09:50"]
}

test "a slot can't be listed twice, however it's written" {
  again = each((`"fri", "thu"`, "09:00-09:50"), (`"thu", "fri"`, "9:00-9:50"))
  expect mistake_in(with_slots([(`"thu", "fri"`, "09:00-09:50"), again]))
    == "slot Thu Fri 09:00-09:50 is listed twice"
}

fn mistake_in_slot(days: Str, time: Str) -> Text {
  mistake_in(with_slots([(`"thu"`, "09:00-09:50"), (days, time)]))
}

test "a slot's days and time follow the rules of a meeting's" {
  expect mistake_in_slot(`"thu"`, "09:00-10:20") == "nothing"
  expect mistake_in_slot(`"thu"`, "2pm") == "slot 2: 2pm isn't a time such as 09:00-09:50"
  expect mistake_in_slot(`"thu"`, "9:00-9:00") == "slot 2: 9:00-9:00 has to end after it starts"
  expect mistake_in_slot("", "09:00-09:50") == "slot 2 has no days"
  expect mistake_in_slot(`"fri", "fri"`, "09:00-09:50") == "slot 2: fri is listed twice"
}

test "a section is movable unless it's fixed, or doesn't have exactly one entry in its meetings" {
  monday = `{"days": ["mon"], "time": "9:00-09:50", "building": "Town"}`
  expect read_catalog(sample).sections[1].is_movable
  expect not read_catalog(
    each(
      sample.replace(`"name": "A"`, `"name": "A", "fixed": true`),
      sample.replace(`{"days": ["mon", `, monday + `, {"days": [`),
      sample.replace(monday.replace(`"mon"`, `"mon", "wed"`), ""),
    )
  ).sections[1].is_movable
}

fn mistake_with_buildings(buildings: Str) -> Text {
  mistake(`"walks"`, `"buildings": ` + buildings + `, "walks"`)
}

test "a listed building needs no class and no walk" {
  expect mistake_with_buildings(`["Hill", "Gym", "Town"]`) == "nothing"
}

test "the list of buildings is checked even if it's empty, or there's no default walk" {
  expect mistake_with_buildings("[]")
    == "the walk from Town to Hill: Town isn't listed in buildings"
  expect mistake_with_buildings(`["Town", "hill"]`)
    == "the walk from Town to Hill: Hill isn't listed in buildings"
  expect mistake(`"walks": [{"from": "Town", "to": "Hill", "minutes": 15}]`, `"buildings": []`)
    == "section CHEM L1: Hill isn't listed in buildings"
}

test "the buildings are a list of names, with none twice" {
  expect mistake_with_buildings(`["Town", "Hill", "Town"]`) == "building Town is listed twice"
  expect mistake_with_buildings(`["Town", "Hill", " "]`)
    == `line 2: "buildings[2]": can't be blank or have control characters`
  expect mistake_with_buildings("null") == "buildings has to be a list, and not null"
}

// For each of these fields in the file, returns the file's JSON with that one value misspelled.
fn with_one_typo(file: File, fields: [Str]) -> List<Text> {
  text = json.encode(file)
  var copies = List<Text>()
  for field in fields {
    start = "\"{field}\":\""
    parts = text.split_text(start).list()
    for at in 1..parts.size {
      copies.push("{parts[..at].join(start)}{start}typo{parts[at..].join(start)}")
    }
  }

  copies
}

test "a typo in any building of a drawn file that lists them is refused by name" (seed: u64) {
  default_walk_minutes: Minutes? = each(some(20), none)
  file = File { ..random_file(seed), default_walk_minutes }
  for text in with_one_typo(file, ["from", "to", "building"]) {
    expect mistake_in(text).contains(": typo")
  }
}

test "a file that can do without its list of buildings is read the same without it" (seed: u64) {
  var file = random_file(seed)
  if each(false, true) {
    file.walks.push(WalkEntry { from: "Unused", to: "A", minutes: 5 })
  }

  unlisted = File { ..file, buildings: none }
  if model.has_classes_for_its_walks(file) {
    expect build_catalog(unlisted) == build_catalog(file)
  } else {
    expect build_catalog(unlisted) fails Mistake { .. }
  }
}

test "with a default and no list, a drawn file is read just if its walks all have classes" (
  seed: u64,
) {
  var file = File { ..random_file(seed), buildings: none }
  in_walks = with_one_typo(file, ["from", "to"])

  // A typo in one meeting, of any section or move, can be what gives this walk its class.
  file.walks.push(WalkEntry { from: "B", to: "typoA", minutes: 40 })
  for text in in_walks + with_one_typo(file, ["building"]) {
    if model.has_classes_for_its_walks(json.decode<File>(text)) {
      expect mistake_in(text) == "nothing"
    } else {
      expect mistake_in(text).contains("listing buildings")
    }
  }
}

test "any change of a drawn file is refused by name, once its meetings are taken away" (seed: u64) {
  file = random_file(seed)
  for move_at, move in file.moves {
    for change_at, change in move.changes {
      var emptied = copy file
      emptied.moves[move_at].changes[change_at].meetings = []
      expect mistake_in(json.encode(emptied))
        == "move {move.name} changes {change.course} {change.section} to have no meetings, "
          + "but a move can't cancel a section"
    }
  }
}

type Hour = Int where 0 <= it <= 9

test "any start or end in a drawn file is refused if its hour is one digit from 1 to 7" (
  seed: u64,
  hour: Hour,
) {
  start = `"time":"`
  parts = json.encode(random_file(seed)).split_text(start).list()
  for at in 1..parts.size {
    before = parts[..at].join(start) + start
    after = parts[at..].join(start)["09:00-09:50".size..]
    for time in ["{hour}:01-23:00", "00:00-{hour}:01", "{hour}:01-{hour}:02"] {
      message = mistake_in(before + time + after)
      if 1 <= hour <= 7 {
        expect message.contains(": {time} ") and message.ends_with("such as 14:00 or 02:00")
      } else {
        expect message == "nothing"
      }
    }

    expect mistake_in("{before}0{hour}:01-0{hour}:02{after}") == "nothing"
  }
}

test "a file with several mistakes is told of them in a fixed order, as each is mended" {
  walk = WalkEntry { from: "Town", to: "Shed", minutes: 5 }
  class = MeetingEntry { days: [:mon], time: "09:00-09:50", building: "Hill" }
  section = SectionEntry {
    name: "A",
    meetings: [MeetingEntry { ..class, days: [:mon, :tue, :tue, :mon], time: "9-10" }],
    linked_to: ["B"],
    teachers: ["Roe", "Doe", "Doe", "Roe"],
  }

  lab = ComponentEntry { name: "lab", sections: [section] }
  change = ChangeEntry {
    course: "CHEM",
    section: "A",
    meetings: [MeetingEntry { ..class, building: "Farm" }],
  }

  var file = File {
    buildings: some(some(["Town", "Town"])),
    walks: [walk, walk],
    courses: [CourseEntry { name: "CHEM", components: [lab, lab] }],
    programs: [],
    moves: [MoveEntry { name: "M", changes: [change, change] }],
    slots: [SlotEntry { days: [], time: "10:00-09:00" }],
  }

  expect_mistake(file, "the walk from Town to Shed is listed twice")
  file.walks = [walk]
  expect_mistake(file, "slot 1: 10:00-09:00 has to end after it starts")
  file.slots[0].time = class.time
  expect_mistake(file, "slot 1 has no days")
  file.slots = []
  expect_mistake(file, "section CHEM A: 9-10 isn't a time such as 09:00-09:50")
  file.courses[0].components[0].sections[0].meetings[0].time = class.time
  expect_mistake(file, "section CHEM A: tue is listed twice")
  file.courses[0].components[0].sections[0].meetings = [class]
  expect_mistake(file, "section CHEM A: teacher Doe is listed twice")
  file.courses[0].components[0].sections[0].teachers = []
  expect_mistake(file, "component CHEM lab is listed twice")
  file.courses[0].components.truncate(1)
  expect_mistake(file, "section CHEM A is linked to B, which isn't a section of that course")
  file.courses[0].components[0].sections[0].linked_to = []
  expect_mistake(file, "there are no programs")
  file.programs = [ProgramEntry { name: "Chemistry", courses: ["CHEM", "BIO"] }]
  expect_mistake(file, "program Chemistry requires BIO, which isn't a course")
  file.programs[0].courses = ["CHEM"]
  expect_mistake(file, "move M changes CHEM A twice")
  file.moves[0].changes = [change]
  expect_mistake(file, "building Town is listed twice")
  file.buildings = some(some(["Town"]))
  expect_mistake(file, "the walk from Town to Shed: Shed isn't listed in buildings")
  file.walks = []
  expect_mistake(file, "section CHEM A: Hill isn't listed in buildings")
  file.buildings = some(some(["Hill"]))
  expect_mistake(file, "move M changes CHEM A: Farm isn't listed in buildings")
  file.buildings = some(some(["Hill", "Farm"]))
  expect_mistake(
    file,
    "no walk is listed between Hill and Farm, and there's no default_walk_minutes",
  )
}

fn expect_mistake(file: File, message: Str) { expect mistake_in(json.encode(file)) == message }
