// What `moves` prints.

import server/scenarios { CommandResult, run_command }
import ../entries { ChangeEntry, File, SectionEntry }
import ../main { expect_report, with_example }
import ./builders {
  agriculture, agriculture_program, at_eleven, at_the_farm, biology_at_eleven, change,
  chemistry_program, clashing_lectures, class, course, joint_class, lecture, move, p3_on_wednesday,
  section, slot, t1_on_tuesday, two_programs, walk,
}

const ranked = """
  Worst served today: Chemistry, with 1 timetable

  1. Start the physics lecture at 10:30: better than today
     Worst served: Biology, with 3 timetables
     Chemistry  1  ->  13

  2. Hold the biology lab on Monday: better than today
     Worst served: Chemistry, with 1 timetable
     Biology  3  ->  5

  3. Hold both chemistry lectures at 11:30: ruled out, since it takes away a program's last timetable
     Worst served: Biology, with 0 timetables
     Biology    3  ->   0
     Chemistry  1  ->  15

  Recommended: Start the physics lecture at 10:30

  """

test "moves ranks the tempting move last, since it strands Biology" with scenarios {
  with_example(() => expect run_command("moves science.json") == CommandResult { stdout: ranked })
}

test "a walk may end where only a move would put a class" with scenarios {
  in_the_annex = class([:mon], time: "09:55-11:55", building: "Annex")
  file = File {
    ..agriculture(),
    walks: [walk("Main", "Farm", 40), walk("Main", "Annex", 5)],
    moves: [move("Bring soil closer", [change("SOIL", "A", [in_the_annex])])],
  }

  expect_report("moves", file, """
    Worst served today: Agriculture, with 1 timetable

    1. Bring soil closer: better than today
       Worst served: Agriculture, with 2 timetables
       Agriculture  1  ->  2

    Recommended: Bring soil closer

    """)
}

test "moves doesn't try the slots, even if one would help" with scenarios {
  expect_report("moves", joint_class, """
    Worst served today: Agriculture, with 0 timetables

    No moves are proposed.

    """)
}

// Moves that are ruled out.

test "a move is ruled out for a new double-booking, but a swap or a joint class isn't"
    with scenarios {
  file = File {
    courses: [
      course("CHEM", "lab", [section("L1", class([:mon], "1"), ["T1"])]),
      course("SOIL", "lab", [section("S1", class([:tue], "1")), section("S2", class([:mon], "2"))]),
      course("GEO", "lab", [section("G1", class([:mon], "1"), ["T1"])]),
      course("ART", "lecture", [section("A", class([:wed], "3"), ["T1"])]),
    ],
    programs: [agriculture_program],
    moves: [
      move("Chemistry on Wednesday", [change("CHEM", "L1", [class([:wed], "1")])]),
      move("Soil into the joint class's room", [change("SOIL", "S1", [class([:mon], "1")])]),
      move("Swap the soil labs", [
        change("SOIL", "S1", [class([:mon], "2")]),
        change("SOIL", "S2", [class([:tue], "1")]),
      ]),
      move("Joint class on Thursday", [
        change("CHEM", "L1", [class([:thu], "1")]),
        change("GEO", "G1", [class([:thu], "1")]),
      ]),
    ],
  }

  expect_report("moves", file, """
    Worst served today: Agriculture, with 1 timetable

    1. Joint class on Thursday: better than today
       Worst served: Agriculture, with 2 timetables
       Agriculture  1  ->  2

    2. Swap the soil labs: no better than today
       Worst served: Agriculture, with 1 timetable
       No program's count changes.

    3. Chemistry on Wednesday: ruled out, since it double-books CHEM lab L1 and ART lecture A
       Worst served: Agriculture, with 2 timetables
       Agriculture  1  ->  2

    4. Soil into the joint class's room: ruled out, since it takes away a program's last timetable
       Worst served: Agriculture, with 0 timetables
       Agriculture  1  ->  0

    Recommended: Joint class on Thursday

    """)
}

test "a move that makes a section clash with itself is neither recommended nor planned"
    with scenarios {
  soil = course("SOIL", "lab", [section("S1", class([:wed], "1"), ["Dr Okafor"])])
  changes: List<ChangeEntry> = [
    change("CHEM", "A", [class([:tue])]),
    change("SOIL", "S1", [class([:thu], "1"), class([:thu], "2")]),
  ]

  file = File {
    ..clashing_lectures,
    courses: clashing_lectures.courses + [soil],
    moves: [move("Move chemistry and soil", changes)],
    slots: [slot([:fri])],
  }

  expect_report("moves", file, """
    Worst served today: Chemistry, with 0 timetables

    1. Move chemistry and soil: ruled out, since SOIL lab S1 would clash with itself
       Worst served: Chemistry, with 1 timetable
       Chemistry  0  ->  1

    No move is recommended.

    """)

  expect_report("plan", file, """
    Worst served today: Chemistry, with 0 timetables

    Step 1: CHEM lecture A to Fri 09:00-09:50
       Worst served: Chemistry, with 1 timetable
       Chemistry  0  ->  1

    No further move helps.

    """)
}

test "a section's own walk and weeks count, and the first such section in the file is named"
    with scenarios {
  too_far: List<ChangeEntry> = [
    change("SOIL", "S2", [class([:thu]), at_the_farm(:thu, "10:09-11:00")]),
    change("SOIL", "S1", [class([:fri]), at_the_farm(:fri, "10:00-11:00")]),
    change("CHEM", "A", [class([:tue])]),
    change("CHEM", "B", [class([:wed])]),
  ]

  just_in_time = change("CHEM", "A", [class([:tue]), at_the_farm(:tue, "10:10-11:00")])
  alternating =
    change("CHEM", "B", [class([:tue], weeks: :odd), class([:tue], building: "Farm", weeks: :even)])

  file = File {
    walks: [walk("Main", "Farm", 20)],
    courses: [
      course("CHEM", "lecture", [section("A", class([:mon])), section("B", class([:mon]))]),
      lecture("MATH", :mon, is_fixed: true),
      course("SOIL", "lab", [section("S1", class([:wed])), section("S2", at_eleven(:wed))]),
    ],
    programs: [chemistry_program],
    moves: [
      move("Too far to walk", too_far),
      move("Just time to walk", [just_in_time]),
      move("Alternate weeks", [alternating]),
    ],
  }

  expect_report("moves --program Chemistry", file, """
    Advice for Chemistry, with 0 timetables today

    1. Just time to walk: better than today
       Worst served: Chemistry, with 1 timetable
       Chemistry  0  ->  1

    2. Alternate weeks: better than today
       Worst served: Chemistry, with 1 timetable
       Chemistry  0  ->  1

    3. Too far to walk: ruled out, since SOIL lab S1 would clash with itself
       Worst served: Chemistry, with 2 timetables
       Chemistry  0  ->  2

    Recommended: Just time to walk

    """)
}

test "a clash that a section has today still rules out a move, unless something else does"
    with scenarios {
  late = "09:30-10:20"
  clashing = SectionEntry { name: "S1", meetings: [class([:wed]), class([:wed], time: late)] }
  moves: List<(Text, ChangeEntry)> = [
    ("Chemistry twice at once", change("CHEM", "A", [class([:thu]), class([:thu])])),
    ("Soil into room 101", change("SOIL", "S1", [class([:tue], "101"), class([:tue], time: late)])),
    ("Soil to Friday", change("SOIL", "S1", [class([:fri]), class([:fri], time: late)])),
    ("Maths to Friday", change("MATH", "A", [class([:fri], "101")])),
  ]

  file = File {
    courses: [
      lecture("CHEM", :mon),
      course("MATH", "lecture", [section("A", class([:tue], "101"))]),
      course("SOIL", "lab", [clashing]),
    ],
    programs: [chemistry_program],
    moves: moves.map(((name, only)) => move(name, [only])),
  }

  expect_report("moves", file, """
    Worst served today: Chemistry, with 1 timetable

    1. Maths to Friday: no better than today
       Worst served: Chemistry, with 1 timetable
       No program's count changes.

    2. Soil into room 101: ruled out, since it double-books MATH lecture A and SOIL lab S1
       Worst served: Chemistry, with 1 timetable
       No program's count changes.

    3. Soil to Friday: ruled out, since SOIL lab S1 would clash with itself
       Worst served: Chemistry, with 1 timetable
       No program's count changes.

    4. Chemistry twice at once: ruled out, since it takes away a program's last timetable
       Worst served: Chemistry, with 0 timetables
       Chemistry  1  ->  0

    No move is recommended.

    """)
}

// Advice for a named program.

test "moves judges by the named program, even at the worst served's cost" with scenarios {
  file = two_programs([p3_on_wednesday, biology_at_eleven, t1_on_tuesday])
  expect_report("moves --program Physics", file, """
    Advice for Physics, with 4 timetables today

    1. T1 on Tuesday: better than today
       Worst served: Biology, with 1 timetable
       Biology  2  ->  1
       Physics  4  ->  5

    2. Biology lecture at 11: no better than today
       Worst served: Biology and Physics, with 4 timetables
       Biology  2  ->  4

    3. P3 on Wednesday: worse than today
       Worst served: Biology, with 2 timetables
       Physics  4  ->  3

    Recommended: T1 on Tuesday

    """)
}

test "moves that give the named program as many go in their usual order" with scenarios {
  file = two_programs([
    t1_on_tuesday,
    move("T2 at 11", [change("MATH", "T2", [at_eleven(:thu)])]),
    move("T1 at 11", [change("MATH", "T1", [at_eleven(:wed)])]),
  ])

  expect_report("moves --program Physics", file, """
    Advice for Physics, with 4 timetables today

    1. T2 at 11: better than today
       Worst served: Biology, with 2 timetables
       Physics  4  ->  5

    2. T1 at 11: better than today
       Worst served: Biology, with 2 timetables
       Physics  4  ->  5

    3. T1 on Tuesday: better than today
       Worst served: Biology, with 1 timetable
       Biology  2  ->  1
       Physics  4  ->  5

    Recommended: T2 at 11

    """)
}

test "a move that only helps another program isn't recommended" with scenarios {
  expect_report("moves --program Physics", two_programs([p3_on_wednesday, biology_at_eleven]), """
    Advice for Physics, with 4 timetables today

    1. Biology lecture at 11: no better than today
       Worst served: Biology and Physics, with 4 timetables
       Biology  2  ->  4

    2. P3 on Wednesday: worse than today
       Worst served: Biology, with 2 timetables
       Physics  4  ->  3

    No move is recommended.

    """)
}

test "the move that gives the named program most is still ruled out if it strands another"
    with scenarios {
  with_example(() => {
    advice = ranked
      .replace(
        "Worst served today: Chemistry, with 1 timetable",
        "Advice for Chemistry, with 1 timetable today",
      )
      .replace("Monday: better", "Monday: no better")
    expect run_command("moves science.json --program Chemistry") == CommandResult { stdout: advice }
  })
}
