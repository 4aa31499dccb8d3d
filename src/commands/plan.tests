// What `plan` prints.

import json
import server/scenarios { run_command }
import ../entries { File }
import ../main { expect_report, with_example }
import ./builders {
  afternoon_lab, agriculture_program, at_the_farm, biology_at_eleven, class, course, fixed,
  joint_class, lecture, program, section, slot, t1_on_tuesday, two_programs, walk, with_an_own_move,
  with_two_entries,
}

test "a plan makes three steps unless it's told otherwise" with scenarios {
  names = ["A", "B", "C", "D", "E"]
  file = File {
    slots: [slot([:tue])],
    courses: [
      lecture("CHEM", :mon, is_fixed: true),
      course("SOIL", "lecture", names.map(name => section(name, class([:mon])))),
    ],
    programs: [agriculture_program],
  }

  with_example(() => {
    expect run_command("plan -", input: json.encode(file)).stdout
      .ends_with("   Agriculture  2  ->  3\n\nStopped after step 3.\n")
  })
}

test "a step doesn't take away the timetable that an earlier one gave" with scenarios {
  file = File {
    slots: [slot([:wed]), slot([:thu])],
    courses: [
      lecture("CHEM", :mon, is_fixed: true),
      lecture("SOIL", :mon),
      lecture("MATH", :tue),
      lecture("PHYS", :tue, is_fixed: true),
    ],
    programs: [
      program("Agriculture", ["CHEM", "SOIL", "MATH"]),
      program("Physics", ["MATH", "PHYS"]),
    ],
  }

  steps = """
    Worst served today: Agriculture and Physics, with 0 timetables

    Step 1: SOIL lecture A to Wed 09:00-09:50
       Worst served: Physics, with 0 timetables
       Agriculture  0  ->  1

    Step 2: MATH lecture A to Thu 09:00-09:50
       Worst served: Agriculture and Physics, with 1 timetable
       Physics  0  ->  1


    """

  expect_report("plan", file, steps + "No further move helps.\n")
  expect_report("plan --steps {Int.max_value()}", file, steps + "No further move helps.\n")
  expect_report("plan --steps 2", file, steps + "Stopped after step 2.\n")
}

// The candidates, and their order.

test "plan passes over slots of another shape, a taken room and a teacher's walk" with scenarios {
  file = File {
    walks: [walk("Main", "Farm", 30)],
    slots: [
      slot([:fri], "09:00-10:20"),
      slot([:thu, :fri]),
      slot([:tue]),
      slot([:wed]),
      slot([:thu]),
      slot([:fri]),
    ],
    courses: [
      course("CHEM", "lecture", [fixed(section("A", class([:mon], "2")))]),
      course("SOIL", "lecture", [section("A", class([:mon], "1"), ["T1"])]),
      course("ART", "lecture", [
        section("A", class([:tue], "1", "09:30-10:20")),
        section("B", at_the_farm(:wed, "10:10-11:00"), ["T2", "T1"]),
        section("C", class([:thu], "1", building: "Farm")),
        section("D", class([:thu], "1", "09:50-10:40")),
      ]),
    ],
    programs: [agriculture_program],
  }

  expect_report("plan", file, """
    Worst served today: Agriculture, with 0 timetables

    Step 1: SOIL lecture A to Thu 09:00-09:50
       Worst served: Agriculture, with 1 timetable
       Agriculture  0  ->  1

    No further move helps.

    """)
}

test "a lab in odd weeks may keep its slot, and go to the even ones" with scenarios {
  file = File {
    slots: [slot([:thu, :tue], "14:00-17:00")],
    courses: [
      course("CHEM", "lab", [
        section("L1", afternoon_lab([:tue, :thu], "Wet", :odd)),
        fixed(section("L2", afternoon_lab([:mon, :wed], "Wet", :weekly))),
      ]),
      course("SOIL", "lab", [fixed(section("S1", afternoon_lab([:tue, :thu], "Dry", :odd)))]),
      course("ART", "studio", [fixed(section("A", afternoon_lab([:tue], "Wet", :odd)))]),
    ],
    programs: [program("Chemistry", ["CHEM", "SOIL"])],
  }

  expect_report("plan", file, """
    Worst served today: Chemistry, with 1 timetable

    Step 1: CHEM lab L1 to Tue Thu 14:00-17:00, even weeks
       Worst served: Chemistry, with 2 timetables
       Chemistry  1  ->  2

    No further move helps.

    """)
}

test "the first slot in the other weeks wins a tie with the second slot" with scenarios {
  odd_monday = class([:mon], weeks: :odd)
  file = File {
    slots: [slot([:mon]), slot([:tue])],
    courses: [
      course("BIO", "lab", [fixed(section("F1", odd_monday))]),
      course("CHEM", "lab", [section("L1", odd_monday)]),
    ],
    programs: [program("Biology", ["BIO", "CHEM"])],
  }

  expect_report("plan", file, """
    Worst served today: Biology, with 0 timetables

    Step 1: CHEM lab L1 to Mon 09:00-09:50, even weeks
       Worst served: Biology, with 1 timetable
       Biology  0  ->  1

    No further move helps.

    """)
}

test "the office's own move may change a fixed section, and wins a tie" with scenarios {
  expect_report("plan --steps 1", with_an_own_move(), """
    Worst served today: Agriculture, with 1 timetable

    Step 1: Chemistry at noon
       Worst served: Agriculture and Physics, with 2 timetables
       Agriculture  1  ->  2

    Stopped after step 1.

    """)
}

test "a section with two entries in its meetings isn't put into a slot" with scenarios {
  expect_report(
    "plan",
    with_two_entries([slot([:fri]), slot([:thu, :fri])]),
    "Worst served today: Agriculture, with 0 timetables\n\nNo further move helps.\n",
  )
}

test "a plan may split a joint class that isn't fixed" with scenarios {
  expect_report("plan", joint_class, """
    Worst served today: Agriculture, with 0 timetables

    Step 1: SOIL lecture A to Tue 09:00-09:50
       Worst served: Agriculture and Geology, with 1 timetable
       Agriculture  0  ->  1

    No further move helps.

    """)
}

// Plans for a named program.

test "a plan for a named program stops when only the others could be helped" with scenarios {
  file = two_programs([biology_at_eleven, t1_on_tuesday], [slot([:mon], "11:00-11:50")])
  expect_report("plan --program Physics", file, """
    Advice for Physics, with 4 timetables today

    Step 1: PHYS lab P1 to Mon 11:00-11:50
       Worst served: Biology, with 2 timetables
       Physics  4  ->  5

    Step 2: PHYS lab P2 to Mon 11:00-11:50
       Worst served: Biology, with 2 timetables
       Physics  5  ->  6

    No further move helps.

    """)
}

test "of two programs with no timetable, a plan rescues the named one" with scenarios {
  file = File {
    slots: [slot([:fri], "11:00-11:50")],
    courses: [
      lecture("BIO", :mon),
      lecture("CHEM", :mon),
      lecture("PHYS", :wed, is_fixed: true),
      lecture("MATH", :wed),
    ],
    programs: [program("Biology", ["BIO", "CHEM"]), program("Applied Physics", ["PHYS", "MATH"])],
  }

  expect_report(`plan --program "Applied Physics" --steps 1`, file, """
    Advice for Applied Physics, with 0 timetables today

    Step 1: MATH lecture A to Fri 11:00-11:50
       Worst served: Biology, with 0 timetables
       Applied Physics  0  ->  1

    Stopped after step 1.

    """)
}
