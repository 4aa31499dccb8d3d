// What `summary` prints.

import server/scenarios { CommandResult, run_command }
import ../entries { File, MeetingEntry, SectionEntry }
import ../main { expect_report, science, with_example }
import ../meetings { Day }
import ./builders {
  agriculture, agriculture_program, at_the_farm, change, class, component, course, course_of, move,
  program, section, two_dead_ends, walk,
}

const summary = """
  Program    Timetables  With a free weekday
  Chemistry           1                    0
  Biology             3                    1
  Physics             6                    6

  Sections that no program can use:
    CHEM101 lab L1

  """

test "summary lists the worst-served program first" with scenarios {
  with_example(() => {
    expect run_command("summary science.json") == CommandResult { stdout: summary }
    expect run_command("summary -", input: science) == CommandResult { stdout: summary }
  })
}

const only_soil_b = """
  Program      Timetables  With a free weekday
  Agriculture           1                    1

  Sections that no program can use:
    SOIL lecture A

  """

test "an office that lists its buildings can keep the walks of the whole campus" with scenarios {
  file = File {
    ..agriculture(),
    buildings: some(some(["Main", "Farm", "Library", "Gym"])),
    walks: [walk("Main", "Farm", 40), walk("Main", "Library", 5)],
  }

  expect_report("summary", file, only_soil_b)
}

test "the direct walk has to fit past a class in between, but not into Monday" with scenarios {
  meetings: List<MeetingEntry> = [
    class([:mon]),
    class([:mon], time: "10:00-10:50", building: "Hall"),
    class([:sun], time: "23:00-24:00"),
  ]

  file = File {
    walks: [walk("Main", "Farm", 90)],
    default_walk_minutes: 10,
    courses: [
      course("CHEM", "lecture", [SectionEntry { name: "A", meetings }]),
      course("SOIL", "lecture", [
        section("A", at_the_farm(:mon, "11:00-12:00")),
        section("B", at_the_farm(:mon, "00:00-01:00")),
      ]),
    ],
    programs: [agriculture_program],
  }

  expect_report("summary", file, only_soil_b)
}

test "a section may have no meetings, and a move may give it some" with scenarios {
  in_person = change("SOIL", "A", [at_the_farm(:wed, "10:00-12:00")])
  file = File {
    ..agriculture(soil_a: []),
    walks: [walk("Main", "Farm", 40), walk("Main", "Library", 5)],
    default_walk_minutes: none,
    moves: [move("Teach soil in person", [in_person])],
  }

  expect_report("summary", file, """
    Program      Timetables  With a free weekday
    Agriculture           2                    2

    Some program can use each section of the required courses.

    """)
}

test "02:00 and 0:00 are at night, and 8:00 and 9:00 in the morning" with scenarios {
  times = ["02:00-04:50", "0:00-0:50", "07:00-8:10", "9:00-9:50"]
  labs = List.filled_by(4, at => section("L{at + 1}", class([:mon], time: times[at])))
  meetings = ["8:00-8:50", "14:00-14:50"].map(time => class([:mon], time: time))
  file = File {
    courses: [
      course("ASTRO", "lab", labs),
      course("MATH", "lecture", [SectionEntry { name: "A", meetings }]),
    ],
    programs: [program("Astronomy", ["ASTRO", "MATH"])],
  }

  expect_report("summary", file, """
    Program    Timetables  With a free weekday
    Astronomy           3                    3

    Sections that no program can use:
      ASTRO lab L3

    """)
}

test "a section is unusable if only programs with no timetable require it" with scenarios {
  expect_report("summary", two_dead_ends, """
    Program    Timetables  With a free weekday
    Biology             0                    0
    Geology             0                    0
    Chemistry           3                    3

    Sections that no program can use:
      BIO lecture A
      MATH lecture A
      MATH tutorial T1
      MATH tutorial T2

    Not checked, since no program requires them: ART

    """)
}

test "a walk has to fit in its own direction, within a building and past midnight" with scenarios {
  meetings: List<MeetingEntry> = [
    class([:mon], time: "10:00-10:50", building: "Town"),
    class([:tue], time: "23:00-23:55", building: "Town"),
  ]

  labs = component("lab", [
    section("Up", class([:mon], time: "11:00-11:50", building: "Hill")),
    section("Down", class([:mon], time: "09:00-09:50", building: "Hill")),
    section("Next", class([:mon], time: "10:50-11:40", building: "Town")),
    section("Later", class([:mon], time: "10:55-11:45", building: "Town")),
    section("Night", class([:wed], time: "00:05-01:00", building: "Hill")),
    section("Dark", class([:wed], time: "00:10-01:00", building: "Hill")),
  ])

  file = File {
    walks: [walk("Town", "Hill", 15), walk("Hill", "Town", 10), walk("Town", "Town", 5)],
    courses: [
      course_of("ASTRO", [component("lecture", [SectionEntry { name: "A", meetings }]), labs]),
    ],
    programs: [program("Astronomy", ["ASTRO"])],
  }

  expect_report("summary", file, """
    Program    Timetables  With a free weekday
    Astronomy           3                    3

    Sections that no program can use:
      ASTRO lab Up
      ASTRO lab Next
      ASTRO lab Night

    """)
}

test "a crowded group's count is multiplied by the rest, beyond 64 bits" with scenarios {
  tutorials = Day.all[..5].flat_map(day => {
    [10, 11].map(hour => section("{day}{hour}", class([day], time: "{hour}:00-{hour}:50")))
  })

  units = List.filled_by(45, at => {
    component("unit{at}", ["A", "B"].map(name => SectionEntry { name: "{name}{at}", meetings: [] }))
  })

  on_campus = List.filled_by(8, at => "C{at}")
  file = File {
    courses: on_campus.map(name => course(name, "tutorial", tutorials))
      + [course_of("ONLINE", units)],
    programs: [program("Blended", on_campus + ["ONLINE"]), program("Campus", on_campus)],
  }

  expect_report("summary", file, """
    Program                  Timetables        With a free weekday
    Campus                    1,814,400                    201,600
    Blended  63,838,524,717,976,780,800  7,093,169,413,108,531,200

    Some program can use each section of the required courses.

    """)
}
