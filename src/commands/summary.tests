// What `summary` prints.

import server/scenarios { CommandResult, run_command }
import ../entries { File, MeetingEntry, SectionEntry }
import ../main { expect_report, science, with_example }
import ./builders {
  agriculture, agriculture_program, at_the_farm, change, class, course, move, program, section,
  walk,
}

const summary = """
  Program    Timetables  With a free weekday
  Chemistry           1                    0
  Biology             3                    1
  Physics             6                    6

  Sections that no program can use:
    CHEM101 lab L1

  """

test "summary lists the worst-served program first" with scenarios {
  with_example(() => {
    expect run_command("summary science.json") == CommandResult { stdout: summary }
    expect run_command("summary -", input: science) == CommandResult { stdout: summary }
  })
}

const only_soil_b = """
  Program      Timetables  With a free weekday
  Agriculture           1                    1

  Sections that no program can use:
    SOIL lecture A

  """

test "an office that lists its buildings can keep the walks of the whole campus" with scenarios {
  file = File {
    ..agriculture(),
    buildings: some(some(["Main", "Farm", "Library", "Gym"])),
    walks: [walk("Main", "Farm", 40), walk("Main", "Library", 5)],
  }

  expect_report("summary", file, only_soil_b)
}

test "the direct walk has to fit past a class in between, but not into Monday" with scenarios {
  meetings: List<MeetingEntry> = [
    class([:mon]),
    class([:mon], time: "10:00-10:50", building: "Hall"),
    class([:sun], time: "23:00-24:00"),
  ]

  file = File {
    walks: [walk("Main", "Farm", 90)],
    default_walk_minutes: 10,
    courses: [
      course("CHEM", "lecture", [SectionEntry { name: "A", meetings }]),
      course("SOIL", "lecture", [
        section("A", at_the_farm(:mon, "11:00-12:00")),
        section("B", at_the_farm(:mon, "00:00-01:00")),
      ]),
    ],
    programs: [agriculture_program],
  }

  expect_report("summary", file, only_soil_b)
}

test "a section may have no meetings, and a move may give it some" with scenarios {
  in_person = change("SOIL", "A", [at_the_farm(:wed, "10:00-12:00")])
  file = File {
    ..agriculture(soil_a: []),
    walks: [walk("Main", "Farm", 40), walk("Main", "Library", 5)],
    default_walk_minutes: none,
    moves: [move("Teach soil in person", [in_person])],
  }

  expect_report("summary", file, """
    Program      Timetables  With a free weekday
    Agriculture           2                    2

    Some program can use each section of the required courses.

    """)
}

test "02:00 and 0:00 are at night, and 8:00 and 9:00 in the morning" with scenarios {
  times = ["02:00-04:50", "0:00-0:50", "07:00-8:10", "9:00-9:50"]
  labs = List.filled_by(4, at => section("L{at + 1}", class([:mon], time: times[at])))
  meetings = ["8:00-8:50", "14:00-14:50"].map(time => class([:mon], time: time))
  file = File {
    courses: [
      course("ASTRO", "lab", labs),
      course("MATH", "lecture", [SectionEntry { name: "A", meetings }]),
    ],
    programs: [program("Astronomy", ["ASTRO", "MATH"])],
  }

  expect_report("summary", file, """
    Program    Timetables  With a free weekday
    Astronomy           3                    3

    Sections that no program can use:
      ASTRO lab L3

    """)
}
