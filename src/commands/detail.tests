// What `detail` prints.

import server/scenarios { CommandResult, run_command }
import ../entries { File, SectionEntry }
import ../main { expect_report, with_example }
import ./builders {
  agriculture_program, at_the_farm, class, component, course_of, section, two_dead_ends, walk,
}

const chemistry = """
  Chemistry has 1 timetable.

  Section              Timetables  Share
  CHEM101 lecture A             0     0%  ruled out by PHYS101 lecture
  CHEM101 lecture B             1   100%
  CHEM101 lab L1                0     0%  ruled out by CHEM101 lecture and PHYS101 lecture
  CHEM101 lab L2                0     0%  ruled out by CHEM101 lecture and PHYS101 lecture
  CHEM101 lab L3                1   100%
  PHYS101 lecture A             1   100%
  PHYS101 lab P1                1   100%
  PHYS101 lab P2                0     0%  ruled out by CHEM101 lecture, CHEM101 lab and PHYS101 lecture
  PHYS101 lab P3                0     0%  ruled out by CHEM101 lecture and PHYS101 lecture
  PHYS101 lab P4                0     0%  ruled out by CHEM101 lecture and PHYS101 lecture
  MATH101 lecture A             1   100%
  MATH101 tutorial T1           0     0%  ruled out by CHEM101 lecture, PHYS101 lecture and PHYS101 lab
  MATH101 tutorial T2           1   100%

  Free for work  Timetables  Share
  Mon                     0     0%
  Tue                     0     0%
  Wed                     0     0%
  Thu                     0     0%
  Fri                     0     0%
  Any weekday             0     0%

  The only timetable:
  Mon  10:00-10:50  PHYS101 lecture A    Observatory
  Mon  12:00-12:50  MATH101 lecture A    Main
  Tue  09:00-09:50  CHEM101 lecture B    Science
  Wed  10:00-10:50  PHYS101 lecture A    Observatory
  Wed  12:00-12:50  MATH101 lecture A    Main
  Wed  14:00-17:00  CHEM101 lab L3       Science      odd weeks
  Wed  14:00-17:00  PHYS101 lab P1       Science      even weeks
  Thu  09:00-09:50  CHEM101 lecture B    Science
  Fri  10:00-10:50  MATH101 tutorial T2  Main

  """

test "detail describes one program, or all of them" with scenarios {
  with_example(() => {
    expect run_command("detail science.json --program Chemistry")
      == CommandResult { stdout: chemistry }
    all = run_command("detail science.json").stdout
    expect all.starts_with("Biology has 3 timetables.\n")
    expect all.contains("\n\n{chemistry}\nPhysics has 6 timetables.\n")
    expect all.contains("Fri                     2  33.3%\nAny weekday             6   100%\n")
    expect run_command("detail science.json --program Art")
      == CommandResult { exit_code: 2, stderr: "timetables: there's no program called Art\n" }
  })
}

test "detail blames a walk, a link or a section's own meetings, and shows one with none"
    with scenarios {
  odd_friday = class([:fri], time: "14:00-17:00", weeks: :odd)
  even_friday = class([:fri], time: "14:00-17:00", building: "Farm", weeks: :even)
  overlapping = ["09:00-11:00", "10:00-12:00"].map(time => class([:fri], time: time))
  file = File {
    walks: [walk("Main", "Farm", 20)],
    courses: [
      course_of("CHEM", [
        component("lecture", [
          section("A", class([:mon, :wed])),
          section("B", class([:tue, :thu])),
        ]),
        component("lab", [
          SectionEntry { ..section("L1", odd_friday), linked_to: ["A"] },
          SectionEntry { ..section("L2", odd_friday), linked_to: ["B"] },
          SectionEntry { name: "L3", meetings: overlapping },
        ]),
      ]),
      course_of("SOIL", [
        component("lecture", [section("A", at_the_farm(:mon, "10:00-10:50"))]),
        component("lab", [section("S1", even_friday)]),
        component("essay", [SectionEntry { name: "E", meetings: [] }]),
      ]),
    ],
    programs: [agriculture_program],
  }

  expect_report("detail", file, """
    Agriculture has 1 timetable.

    Section         Timetables  Share
    CHEM lecture A           0     0%  ruled out by SOIL lecture
    CHEM lecture B           1   100%
    CHEM lab L1              0     0%  ruled out by CHEM lecture and SOIL lecture
    CHEM lab L2              1   100%
    CHEM lab L3              0     0%  its own meetings clash
    SOIL lecture A           1   100%
    SOIL lab S1              1   100%
    SOIL essay E             1   100%

    Free for work  Timetables  Share
    Mon                     0     0%
    Tue                     0     0%
    Wed                     1   100%
    Thu                     0     0%
    Fri                     0     0%
    Any weekday             1   100%

    The only timetable:
    Mon  10:00-10:50  SOIL lecture A  Farm
    Tue  09:00-09:50  CHEM lecture B  Main
    Thu  09:00-09:50  CHEM lecture B  Main
    Fri  14:00-17:00  CHEM lab L2     Main  odd weeks
    Fri  14:00-17:00  SOIL lab S1     Farm  even weeks
         no meetings  SOIL essay E

    """)
}

test "detail gives the cause for each program that has no timetable" with scenarios {
  expect_report("detail", two_dead_ends, """
    Chemistry has 3 timetables.

    Section      Timetables  Share
    CHEM lab L1           1  33.3%
    CHEM lab L2           1  33.3%
    CHEM lab L3           1  33.3%

    Free for work  Timetables  Share
    Mon                     3   100%
    Tue                     1  33.3%
    Wed                     3   100%
    Thu                     3   100%
    Fri                     3   100%
    Any weekday             3   100%

    One of them:
    Tue  09:00-09:50  CHEM lab L1  Main

    Biology has no timetable: BIO lecture and MATH lecture can't be taken together.

    Geology has no timetable: GEO lab has no section that can be attended.

    """)
}
