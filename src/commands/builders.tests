// Builds the files that the commands are tested on.

import ../entries {
  ChangeEntry, ComponentEntry, CourseEntry, File, MeetingEntry, MoveEntry, ProgramEntry,
  SectionEntry, SlotEntry, WalkEntry,
}
import ../meetings { Day, Minutes, Weeks }

// A class is in Main from 09:00 to 09:50 every week, unless it says otherwise.
pub fn class(
  days: [Day],
  room: Text? = none,
  time: Str = "09:00-09:50",
  building: Str = "Main",
  weeks: Weeks = :weekly,
) -> MeetingEntry {
  MeetingEntry { days, time, building, room, weeks }
}

pub fn at_eleven(day: Day) -> MeetingEntry { class([day], time: "11:00-11:50") }

pub fn at_the_farm(day: Day, time: Str) -> MeetingEntry {
  class([day], time: time, building: "Farm")
}

pub fn afternoon_lab(days: [Day], room: Str, weeks: Weeks) -> MeetingEntry {
  class(days, room, "14:00-17:00", weeks: weeks)
}

pub fn section(name: Str, only: MeetingEntry, teachers: [Text] = []) -> SectionEntry {
  SectionEntry { name, meetings: [only], teachers: teachers.map(it => it) }
}

pub fn fixed(section: SectionEntry) -> SectionEntry { SectionEntry { ..section, fixed: true } }

pub fn component(name: Str, sections: [SectionEntry]) -> ComponentEntry {
  ComponentEntry { name, sections }
}

pub fn course_of(name: Str, components: [ComponentEntry]) -> CourseEntry {
  CourseEntry { name, components }
}

// A course with one component.
pub fn course(name: Str, kind: Str, sections: [SectionEntry]) -> CourseEntry {
  course_of(name, [component(kind, sections)])
}

// A course with one section, which is lecture A.
pub fn lecture(name: Str, day: Day, is_fixed: Bool = false) -> CourseEntry {
  course(name, "lecture", [SectionEntry { ..section("A", class([day])), fixed: is_fixed }])
}

pub fn program(name: Str, courses: [Text]) -> ProgramEntry {
  ProgramEntry { name, courses: courses.map(it => it) }
}

pub fn change(course: Str, section: Str, meetings: List<MeetingEntry>) -> ChangeEntry {
  ChangeEntry { course, section, meetings }
}

pub fn move(name: Str, changes: List<ChangeEntry>) -> MoveEntry { MoveEntry { name, changes } }
pub fn slot(days: [Day], time: Str = "09:00-09:50") -> SlotEntry { SlotEntry { days, time } }
pub fn walk(from: Str, to: Str, minutes: Minutes) -> WalkEntry { WalkEntry { from, to, minutes } }

// The rest of these are shared by the tests of several commands.

pub const agriculture_program = program("Agriculture", ["CHEM", "SOIL"])
pub const chemistry_program = program("Chemistry", ["CHEM", "MATH"])

// Unless it's given other meetings, soil section A starts at the farm ten minutes after chemistry
// ends in Main. That's the default walk, but the one that's listed takes 40.
pub fn agriculture(soil_a: [MeetingEntry] = [at_the_farm(:mon, "10:00-12:00")]) -> File {
  File {
    walks: [walk("Main", "Farm", 40)],
    default_walk_minutes: 10,
    courses: [
      lecture("CHEM", :mon),
      course("SOIL", "lecture", [
        SectionEntry { name: "A", meetings: soil_a },
        section("B", at_the_farm(:tue, "10:00-12:00")),
      ]),
    ],
    programs: [agriculture_program],
  }
}

// Chemistry's two lectures are both on Monday at 09:00, and only CHEM's can be moved.
pub const clashing_lectures = File {
  courses: [lecture("CHEM", :mon), lecture("MATH", :mon, is_fixed: true)],
  programs: [chemistry_program],
}

// Biology has 2 timetables and Physics 4, and they share the mathematics tutorial.
pub fn two_programs(moves: [MoveEntry], slots: [SlotEntry] = []) -> File {
  File {
    slots,
    courses: [
      lecture("BIO", :mon),
      course("CHEM", "lab", [section("L1", class([:mon])), section("L2", class([:tue]))]),
      course("PHYS", "lab", [
        section("P1", class([:wed])),
        section("P2", class([:thu])),
        section("P3", class([:fri])),
      ]),
      course("MATH", "tutorial", [section("T1", class([:wed])), section("T2", class([:thu]))]),
    ],
    programs: [program("Biology", ["BIO", "CHEM", "MATH"]), program("Physics", ["PHYS", "MATH"])],
    moves,
  }
}

pub const p3_on_wednesday = move("P3 on Wednesday", [change("PHYS", "P3", [class([:wed])])])
pub const biology_at_eleven = move("Biology lecture at 11", [change("BIO", "A", [at_eleven(:mon)])])
pub const t1_on_tuesday = move("T1 on Tuesday", [change("MATH", "T1", [class([:tue])])])

pub fn with_an_own_move() -> File {
  File {
    slots: [slot([:fri])],
    courses: [
      lecture("CHEM", :mon, is_fixed: true),
      course("SOIL", "lecture", [section("A", class([:mon])), section("B", class([:tue]))]),
      lecture("MATH", :wed, is_fixed: true),
      course("PHYS", "lecture", [
        section("A", class([:wed])),
        section("B", class([:thu])),
        section("C", class([:thu], time: "11:00-11:50")),
      ]),
    ],
    programs: [agriculture_program, program("Physics", ["MATH", "PHYS"])],
    moves: [move("Chemistry at noon", [change("CHEM", "A", [class([:mon], time: "12:00-12:50")])])],
  }
}

pub fn with_two_entries(slots: [SlotEntry]) -> File {
  twice_a_week = SectionEntry { name: "A", meetings: [class([:mon]), class([:tue])] }
  File {
    slots,
    courses: [lecture("CHEM", :mon, is_fixed: true), course("SOIL", "lecture", [twice_a_week])],
    programs: [agriculture_program],
  }
}

// Biology's two lectures clash, and Geology needs a lab that has no sections.
pub const two_dead_ends = File {
  courses: [
    lecture("BIO", :mon),
    course_of("MATH", [
      component("lecture", [section("A", class([:mon]))]),
      component("tutorial", [section("T1", class([:wed])), section("T2", class([:thu]))]),
    ]),
    course("GEO", "lab", []),
    course("CHEM", "lab", [
      section("L1", class([:tue])),
      section("L2", class([:tue])),
      section("L3", class([:sat])),
    ]),
    course("ART", "studio", [section("A", class([:fri]))]),
  ],
  programs: [
    program("Chemistry", ["CHEM"]),
    program("Biology", ["BIO", "MATH"]),
    program("Geology", ["GEO", "CHEM"]),
  ],
}

// SOIL and GEO are taught together, and neither is fixed. No moves are proposed.
pub const joint_class = File {
  slots: [slot([:tue])],
  courses: [
    course("SOIL", "lecture", [section("A", class([:mon], "1"), ["T1"])]),
    course("GEO", "lecture", [section("A", class([:mon], "1"), ["T1"])]),
    course("MATH", "lecture", [fixed(section("A", class([:mon], "2")))]),
  ],
  programs: [program("Agriculture", ["SOIL", "MATH"]), program("Geology", ["GEO"])],
}
