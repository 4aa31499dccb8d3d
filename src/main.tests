import json
import server/scenarios { CommandResult, run_command }
import ./commands/builders {
  afternoon_lab, agriculture, agriculture_program, at_eleven, at_the_farm, biology_at_eleven,
  change, chemistry_program, clashing_lectures, class, course, fixed, lecture, move,
  p3_on_wednesday, program, section, slot, t1_on_tuesday, two_programs, walk,
}
import ./entries { ChangeEntry, File, MeetingEntry, SectionEntry, SlotEntry }

const science: [u8] = embed "../examples/science.json"

fn with_example(scene: fn()) {
  files: [(Str, [u8])] = [("science.json", science)]
  scenarios.run(main, autostart: false, files: files, scene)
}

// Every command refuses the file with this message.
fn expect_refusal(file: File, message: Str) {
  with_example(() => {
    for command in ["summary", "detail", "moves", "plan"] {
      expect run_command("{command} -", input: json.encode(file))
        == CommandResult { exit_code: 1, stderr: "timetables: {message}\n" }
    }
  })
}

fn expect_report(command: Str, file: File, report: Str) {
  with_example(() => {
    expect run_command("{command} -", input: json.encode(file)) == CommandResult { stdout: report }
  })
}

const summary = """
  Program    Timetables  With a free weekday
  Chemistry           1                    0
  Biology             3                    1
  Physics             6                    6

  Sections that no program can use:
    CHEM101 lab L1

  """

test "summary lists the worst-served program first" with scenarios {
  with_example(() => {
    expect run_command("summary science.json") == CommandResult { stdout: summary }
    expect run_command("summary -", input: science) == CommandResult { stdout: summary }
  })
}

test "a mistake in the file exits with 1, and a wrong command with 2" with scenarios {
  with_example(() => {
    expect run_command("summary -", input: `{"courses": [], "programs": []}`)
      == CommandResult { exit_code: 1, stderr: "timetables: there are no programs\n" }
    expect run_command("summary -", input: [255])
      == CommandResult { exit_code: 1, stderr: "timetables: the file isn't UTF-8\n" }
    expect run_command("summary none")
      == CommandResult { exit_code: 2, stderr: "timetables: \"none\": no such file or folder\n" }
    expect run_command("summary").exit_code == 2
  })
}

const chemistry = """
  Chemistry has 1 timetable.

  Section              Timetables  Share
  CHEM101 lecture A             0     0%  ruled out by PHYS101 lecture
  CHEM101 lecture B             1   100%
  CHEM101 lab L1                0     0%  ruled out by CHEM101 lecture and PHYS101 lecture
  CHEM101 lab L2                0     0%  ruled out by CHEM101 lecture and PHYS101 lecture
  CHEM101 lab L3                1   100%
  PHYS101 lecture A             1   100%
  PHYS101 lab P1                1   100%
  PHYS101 lab P2                0     0%  ruled out by CHEM101 lecture, CHEM101 lab and PHYS101 lecture
  PHYS101 lab P3                0     0%  ruled out by CHEM101 lecture and PHYS101 lecture
  PHYS101 lab P4                0     0%  ruled out by CHEM101 lecture and PHYS101 lecture
  MATH101 lecture A             1   100%
  MATH101 tutorial T1           0     0%  ruled out by CHEM101 lecture, PHYS101 lecture and PHYS101 lab
  MATH101 tutorial T2           1   100%

  Free for work  Timetables  Share
  Mon                     0     0%
  Tue                     0     0%
  Wed                     0     0%
  Thu                     0     0%
  Fri                     0     0%
  Any weekday             0     0%

  The only timetable:
  Mon  10:00-10:50  PHYS101 lecture A    Observatory
  Mon  12:00-12:50  MATH101 lecture A    Main
  Tue  09:00-09:50  CHEM101 lecture B    Science
  Wed  10:00-10:50  PHYS101 lecture A    Observatory
  Wed  12:00-12:50  MATH101 lecture A    Main
  Wed  14:00-17:00  CHEM101 lab L3       Science      odd weeks
  Wed  14:00-17:00  PHYS101 lab P1       Science      even weeks
  Thu  09:00-09:50  CHEM101 lecture B    Science
  Fri  10:00-10:50  MATH101 tutorial T2  Main

  """

test "detail describes one program, or all of them" with scenarios {
  with_example(() => {
    expect run_command("detail science.json --program Chemistry")
      == CommandResult { stdout: chemistry }
    all = run_command("detail science.json").stdout
    expect all.starts_with("Biology has 3 timetables.\n")
    expect all.contains("\n\n{chemistry}\nPhysics has 6 timetables.\n")
    expect all.contains("Fri                     2  33.3%\nAny weekday             6   100%\n")
    expect run_command("detail science.json --program Art")
      == CommandResult { exit_code: 2, stderr: "timetables: there's no program called Art\n" }
  })
}

const ranked = """
  Worst served today: Chemistry, with 1 timetable

  1. Start the physics lecture at 10:30: better than today
     Worst served: Biology, with 3 timetables
     Chemistry  1  ->  13

  2. Hold the biology lab on Monday: better than today
     Worst served: Chemistry, with 1 timetable
     Biology  3  ->  5

  3. Hold both chemistry lectures at 11:30: ruled out, since it takes away a program's last timetable
     Worst served: Biology, with 0 timetables
     Biology    3  ->   0
     Chemistry  1  ->  15

  Recommended: Start the physics lecture at 10:30

  """

test "moves ranks the tempting move last, since it strands Biology" with scenarios {
  with_example(() => expect run_command("moves science.json") == CommandResult { stdout: ranked })
}

const only_soil_b = """
  Program      Timetables  With a free weekday
  Agriculture           1                    1

  Sections that no program can use:
    SOIL lecture A

  """

test "a section can't meet in a building that isn't on the list" with scenarios {
  misspelled = agriculture([class([:mon], time: "10:00-12:00", building: "Fram")])
  expect_refusal(
    File { ..misspelled, buildings: some(some(["Main", "Farm"])) },
    "section SOIL A: Fram isn't listed in buildings",
  )
}

test "a move can't use a building that isn't on the list" with scenarios {
  in_the_annex = class([:mon], time: "10:00-12:00", building: "Annex")
  file = File {
    ..agriculture(),
    buildings: some(some(["Main", "Farm"])),
    moves: [move("Bring soil closer", [change("SOIL", "A", [in_the_annex])])],
  }

  expect_refusal(file, "move Bring soil closer changes SOIL A: Annex isn't listed in buildings")
}

test "an office that lists its buildings can keep the walks of the whole campus" with scenarios {
  file = File {
    ..agriculture(),
    buildings: some(some(["Main", "Farm", "Library", "Gym"])),
    walks: [walk("Main", "Farm", 40), walk("Main", "Library", 5)],
  }

  expect_report("summary", file, only_soil_b)
}

test "the direct walk has to fit past a class in between, but not into Monday" with scenarios {
  meetings: List<MeetingEntry> = [
    class([:mon]),
    class([:mon], time: "10:00-10:50", building: "Hall"),
    class([:sun], time: "23:00-24:00"),
  ]

  file = File {
    walks: [walk("Main", "Farm", 90)],
    default_walk_minutes: 10,
    courses: [
      course("CHEM", "lecture", [SectionEntry { name: "A", meetings }]),
      course("SOIL", "lecture", [
        section("A", at_the_farm(:mon, "11:00-12:00")),
        section("B", at_the_farm(:mon, "00:00-01:00")),
      ]),
    ],
    programs: [agriculture_program],
  }

  expect_report("summary", file, only_soil_b)
}

test "a walk to a misspelled building isn't passed over for the default" with scenarios {
  expect_refusal(
    File { ..agriculture(), walks: [walk("Main", "farm", 40)] },
    "the walk from Main to farm: no class meets in farm. "
      + "If it's spelled right, listing buildings allows such a walk",
  )
}

test "a walk may end where only a move would put a class" with scenarios {
  in_the_annex = class([:mon], time: "09:55-11:55", building: "Annex")
  file = File {
    ..agriculture(),
    walks: [walk("Main", "Farm", 40), walk("Main", "Annex", 5)],
    moves: [move("Bring soil closer", [change("SOIL", "A", [in_the_annex])])],
  }

  expect_report("moves", file, """
    Worst served today: Agriculture, with 1 timetable

    1. Bring soil closer: better than today
       Worst served: Agriculture, with 2 timetables
       Agriculture  1  ->  2

    Recommended: Bring soil closer

    """)
}

test "cancelling a section is refused, and not recommended as a gain" with scenarios {
  clashing = agriculture([at_the_farm(:mon, "09:00-12:00")])
  expect_refusal(
    File { ..clashing, walks: [], moves: [move("Cancel SOIL A", [change("SOIL", "A", [])])] },
    "move Cancel SOIL A changes SOIL A to have no meetings, but a move can't cancel a section",
  )
}

test "a section may have no meetings, and a move may give it some" with scenarios {
  in_person = change("SOIL", "A", [at_the_farm(:wed, "10:00-12:00")])
  file = File {
    ..agriculture(soil_a: []),
    walks: [walk("Main", "Farm", 40), walk("Main", "Library", 5)],
    default_walk_minutes: none,
    moves: [move("Teach soil in person", [in_person])],
  }

  expect_report("summary", file, """
    Program      Timetables  With a free weekday
    Agriculture           2                    2

    Some program can use each section of the required courses.

    """)
}

test "a move is ruled out for a new double-booking, but a swap or a joint class isn't"
    with scenarios {
  file = File {
    courses: [
      course("CHEM", "lab", [section("L1", class([:mon], "1"), ["T1"])]),
      course("SOIL", "lab", [section("S1", class([:tue], "1")), section("S2", class([:mon], "2"))]),
      course("GEO", "lab", [section("G1", class([:mon], "1"), ["T1"])]),
      course("ART", "lecture", [section("A", class([:wed], "3"), ["T1"])]),
    ],
    programs: [agriculture_program],
    moves: [
      move("Chemistry on Wednesday", [change("CHEM", "L1", [class([:wed], "1")])]),
      move("Soil into the joint class's room", [change("SOIL", "S1", [class([:mon], "1")])]),
      move("Swap the soil labs", [
        change("SOIL", "S1", [class([:mon], "2")]),
        change("SOIL", "S2", [class([:tue], "1")]),
      ]),
      move("Joint class on Thursday", [
        change("CHEM", "L1", [class([:thu], "1")]),
        change("GEO", "G1", [class([:thu], "1")]),
      ]),
    ],
  }

  expect_report("moves", file, """
    Worst served today: Agriculture, with 1 timetable

    1. Joint class on Thursday: better than today
       Worst served: Agriculture, with 2 timetables
       Agriculture  1  ->  2

    2. Swap the soil labs: no better than today
       Worst served: Agriculture, with 1 timetable
       No program's count changes.

    3. Chemistry on Wednesday: ruled out, since it double-books CHEM lab L1 and ART lecture A
       Worst served: Agriculture, with 2 timetables
       Agriculture  1  ->  2

    4. Soil into the joint class's room: ruled out, since it takes away a program's last timetable
       Worst served: Agriculture, with 0 timetables
       Agriculture  1  ->  0

    Recommended: Joint class on Thursday

    """)
}

test "plan passes over slots of another shape, a taken room and a teacher's walk" with scenarios {
  file = File {
    walks: [walk("Main", "Farm", 30)],
    slots: [
      slot([:fri], "09:00-10:20"),
      slot([:thu, :fri]),
      slot([:tue]),
      slot([:wed]),
      slot([:thu]),
      slot([:fri]),
    ],
    courses: [
      course("CHEM", "lecture", [fixed(section("A", class([:mon], "2")))]),
      course("SOIL", "lecture", [section("A", class([:mon], "1"), ["T1"])]),
      course("ART", "lecture", [
        section("A", class([:tue], "1", "09:30-10:20")),
        section("B", at_the_farm(:wed, "10:10-11:00"), ["T2", "T1"]),
        section("C", class([:thu], "1", building: "Farm")),
        section("D", class([:thu], "1", "09:50-10:40")),
      ]),
    ],
    programs: [agriculture_program],
  }

  expect_report("plan", file, """
    Worst served today: Agriculture, with 0 timetables

    Step 1: SOIL lecture A to Thu 09:00-09:50
       Worst served: Agriculture, with 1 timetable
       Agriculture  0  ->  1

    No further move helps.

    """)
}

test "a step doesn't take away the timetable that an earlier one gave" with scenarios {
  file = File {
    slots: [slot([:wed]), slot([:thu])],
    courses: [
      lecture("CHEM", :mon, is_fixed: true),
      lecture("SOIL", :mon),
      lecture("MATH", :tue),
      lecture("PHYS", :tue, is_fixed: true),
    ],
    programs: [
      program("Agriculture", ["CHEM", "SOIL", "MATH"]),
      program("Physics", ["MATH", "PHYS"]),
    ],
  }

  steps = """
    Worst served today: Agriculture and Physics, with 0 timetables

    Step 1: SOIL lecture A to Wed 09:00-09:50
       Worst served: Physics, with 0 timetables
       Agriculture  0  ->  1

    Step 2: MATH lecture A to Thu 09:00-09:50
       Worst served: Agriculture and Physics, with 1 timetable
       Physics  0  ->  1


    """

  expect_report("plan", file, steps + "No further move helps.\n")
  expect_report("plan --steps {Int.max_value()}", file, steps + "No further move helps.\n")
  expect_report("plan --steps 2", file, steps + "Stopped after step 2.\n")
}

test "a lab in odd weeks may keep its slot, and go to the even ones" with scenarios {
  file = File {
    slots: [slot([:thu, :tue], "14:00-17:00")],
    courses: [
      course("CHEM", "lab", [
        section("L1", afternoon_lab([:tue, :thu], "Wet", :odd)),
        fixed(section("L2", afternoon_lab([:mon, :wed], "Wet", :weekly))),
      ]),
      course("SOIL", "lab", [fixed(section("S1", afternoon_lab([:tue, :thu], "Dry", :odd)))]),
      course("ART", "studio", [fixed(section("A", afternoon_lab([:tue], "Wet", :odd)))]),
    ],
    programs: [program("Chemistry", ["CHEM", "SOIL"])],
  }

  expect_report("plan", file, """
    Worst served today: Chemistry, with 1 timetable

    Step 1: CHEM lab L1 to Tue Thu 14:00-17:00, even weeks
       Worst served: Chemistry, with 2 timetables
       Chemistry  1  ->  2

    No further move helps.

    """)
}

fn with_an_own_move() -> File {
  File {
    slots: [slot([:fri])],
    courses: [
      lecture("CHEM", :mon, is_fixed: true),
      course("SOIL", "lecture", [section("A", class([:mon])), section("B", class([:tue]))]),
      lecture("MATH", :wed, is_fixed: true),
      course("PHYS", "lecture", [
        section("A", class([:wed])),
        section("B", class([:thu])),
        section("C", class([:thu], time: "11:00-11:50")),
      ]),
    ],
    programs: [agriculture_program, program("Physics", ["MATH", "PHYS"])],
    moves: [move("Chemistry at noon", [change("CHEM", "A", [class([:mon], time: "12:00-12:50")])])],
  }
}

test "the office's own move may change a fixed section, and wins a tie" with scenarios {
  expect_report("plan --steps 1", with_an_own_move(), """
    Worst served today: Agriculture, with 1 timetable

    Step 1: Chemistry at noon
       Worst served: Agriculture and Physics, with 2 timetables
       Agriculture  1  ->  2

    Stopped after step 1.

    """)
}

test "the number of steps has to be whole, and at least 1" with scenarios {
  with_example(() => {
    for steps in ["0", "-1", "1.5", "two"] {
      ran = run_command("plan - --steps {steps}", input: json.encode(with_an_own_move()))
      expect ran.exit_code == 2 and ran.stdout == "" and ran.stderr.contains("--steps")
    }
  })
}

fn with_two_entries(slots: [SlotEntry]) -> File {
  twice_a_week = SectionEntry { name: "A", meetings: [class([:mon]), class([:tue])] }
  File {
    slots,
    courses: [lecture("CHEM", :mon, is_fixed: true), course("SOIL", "lecture", [twice_a_week])],
    programs: [agriculture_program],
  }
}

test "a section with two entries in its meetings isn't put into a slot" with scenarios {
  expect_report(
    "plan",
    with_two_entries([slot([:fri]), slot([:thu, :fri])]),
    "Worst served today: Agriculture, with 0 timetables\n\nNo further move helps.\n",
  )
}

test "every command refuses a slot that's listed twice" with scenarios {
  expect_refusal(
    with_two_entries([slot([:thu, :fri]), slot([:fri, :thu])]),
    "slot Thu Fri 09:00-09:50 is listed twice",
  )
}

test "a plan makes three steps unless it's told otherwise" with scenarios {
  names = ["A", "B", "C", "D", "E"]
  file = File {
    slots: [slot([:tue])],
    courses: [
      lecture("CHEM", :mon, is_fixed: true),
      course("SOIL", "lecture", names.map(name => section(name, class([:mon])))),
    ],
    programs: [agriculture_program],
  }

  with_example(() => {
    expect run_command("plan -", input: json.encode(file)).stdout
      .ends_with("   Agriculture  2  ->  3\n\nStopped after step 3.\n")
  })
}

test "moves judges by the named program, even at the worst served's cost" with scenarios {
  file = two_programs([p3_on_wednesday, biology_at_eleven, t1_on_tuesday])
  expect_report("moves --program Physics", file, """
    Advice for Physics, with 4 timetables today

    1. T1 on Tuesday: better than today
       Worst served: Biology, with 1 timetable
       Biology  2  ->  1
       Physics  4  ->  5

    2. Biology lecture at 11: no better than today
       Worst served: Biology and Physics, with 4 timetables
       Biology  2  ->  4

    3. P3 on Wednesday: worse than today
       Worst served: Biology, with 2 timetables
       Physics  4  ->  3

    Recommended: T1 on Tuesday

    """)
}

test "moves that give the named program as many go in their usual order" with scenarios {
  file = two_programs([
    t1_on_tuesday,
    move("T2 at 11", [change("MATH", "T2", [at_eleven(:thu)])]),
    move("T1 at 11", [change("MATH", "T1", [at_eleven(:wed)])]),
  ])

  expect_report("moves --program Physics", file, """
    Advice for Physics, with 4 timetables today

    1. T2 at 11: better than today
       Worst served: Biology, with 2 timetables
       Physics  4  ->  5

    2. T1 at 11: better than today
       Worst served: Biology, with 2 timetables
       Physics  4  ->  5

    3. T1 on Tuesday: better than today
       Worst served: Biology, with 1 timetable
       Biology  2  ->  1
       Physics  4  ->  5

    Recommended: T2 at 11

    """)
}

test "a move that only helps another program isn't recommended" with scenarios {
  expect_report("moves --program Physics", two_programs([p3_on_wednesday, biology_at_eleven]), """
    Advice for Physics, with 4 timetables today

    1. Biology lecture at 11: no better than today
       Worst served: Biology and Physics, with 4 timetables
       Biology  2  ->  4

    2. P3 on Wednesday: worse than today
       Worst served: Biology, with 2 timetables
       Physics  4  ->  3

    No move is recommended.

    """)
}

test "the move that gives the named program most is still ruled out if it strands another"
    with scenarios {
  with_example(() => {
    advice = ranked
      .replace(
        "Worst served today: Chemistry, with 1 timetable",
        "Advice for Chemistry, with 1 timetable today",
      )
      .replace("Monday: better", "Monday: no better")
    expect run_command("moves science.json --program Chemistry") == CommandResult { stdout: advice }
  })
}

test "an unknown program is refused as it is by detail" with scenarios {
  file = two_programs([p3_on_wednesday, biology_at_eleven, t1_on_tuesday])
  with_example(() => {
    for command in ["detail", "moves", "plan"] {
      expect run_command("{command} - --program physics", input: json.encode(file))
        == CommandResult { exit_code: 2, stderr: "timetables: there's no program called physics\n" }
    }
  })
}

test "a plan for a named program stops when only the others could be helped" with scenarios {
  file = two_programs([biology_at_eleven, t1_on_tuesday], [slot([:mon], "11:00-11:50")])
  expect_report("plan --program Physics", file, """
    Advice for Physics, with 4 timetables today

    Step 1: PHYS lab P1 to Mon 11:00-11:50
       Worst served: Biology, with 2 timetables
       Physics  4  ->  5

    Step 2: PHYS lab P2 to Mon 11:00-11:50
       Worst served: Biology, with 2 timetables
       Physics  5  ->  6

    No further move helps.

    """)
}

test "of two programs with no timetable, a plan rescues the named one" with scenarios {
  file = File {
    slots: [slot([:fri], "11:00-11:50")],
    courses: [
      lecture("BIO", :mon),
      lecture("CHEM", :mon),
      lecture("PHYS", :wed, is_fixed: true),
      lecture("MATH", :wed),
    ],
    programs: [program("Biology", ["BIO", "CHEM"]), program("Applied Physics", ["PHYS", "MATH"])],
  }

  expect_report(`plan --program "Applied Physics" --steps 1`, file, """
    Advice for Applied Physics, with 0 timetables today

    Step 1: MATH lecture A to Fri 11:00-11:50
       Worst served: Biology, with 0 timetables
       Applied Physics  0  ->  1

    Stopped after step 1.

    """)
}

test "the first slot in the other weeks wins a tie with the second slot" with scenarios {
  odd_monday = class([:mon], weeks: :odd)
  file = File {
    slots: [slot([:mon]), slot([:tue])],
    courses: [
      course("BIO", "lab", [fixed(section("F1", odd_monday))]),
      course("CHEM", "lab", [section("L1", odd_monday)]),
    ],
    programs: [program("Biology", ["BIO", "CHEM"])],
  }

  expect_report("plan", file, """
    Worst served today: Biology, with 0 timetables

    Step 1: CHEM lab L1 to Mon 09:00-09:50, even weeks
       Worst served: Biology, with 1 timetable
       Biology  0  ->  1

    No further move helps.

    """)
}

const use_two_digits =
  "could be by day or at night. Use the 24-hour clock with two digits, such as 14:00 or 02:00"

test "an hour from 1 to 7 needs two digits, in a section, a slot or a move" with scenarios {
  afternoon = File {
    courses: [
      course("CHEM", "lab", [section("L1", class([:mon], time: "2:00-4:50"))]),
      course("MATH", "lecture", [section("A", class([:mon], time: "14:00-14:50"))]),
    ],
    programs: [chemistry_program],
  }

  expect_refusal(afternoon, "section CHEM L1: 2:00-4:50 {use_two_digits}")
  expect_refusal(
    File { ..clashing_lectures, slots: [slot([:mon], "7:00-7:50")] },
    "slot 1: 7:00-7:50 {use_two_digits}",
  )

  after_lunch =
    move("Chemistry after lunch", [change("CHEM", "A", [class([:mon], time: "1:00-1:50")])])
  expect_refusal(
    File { ..clashing_lectures, moves: [after_lunch] },
    "move Chemistry after lunch changes CHEM A: 1:00-1:50 {use_two_digits}",
  )
}

test "02:00 and 0:00 are at night, and 8:00 and 9:00 in the morning" with scenarios {
  times = ["02:00-04:50", "0:00-0:50", "07:00-8:10", "9:00-9:50"]
  labs = List.filled_by(4, at => section("L{at + 1}", class([:mon], time: times[at])))
  meetings = ["8:00-8:50", "14:00-14:50"].map(time => class([:mon], time: time))
  file = File {
    courses: [
      course("ASTRO", "lab", labs),
      course("MATH", "lecture", [SectionEntry { name: "A", meetings }]),
    ],
    programs: [program("Astronomy", ["ASTRO", "MATH"])],
  }

  expect_report("summary", file, """
    Program    Timetables  With a free weekday
    Astronomy           3                    3

    Sections that no program can use:
      ASTRO lab L3

    """)
}

test "a move that makes a section clash with itself is neither recommended nor planned"
    with scenarios {
  soil = course("SOIL", "lab", [section("S1", class([:wed], "1"), ["Dr Okafor"])])
  changes: List<ChangeEntry> = [
    change("CHEM", "A", [class([:tue])]),
    change("SOIL", "S1", [class([:thu], "1"), class([:thu], "2")]),
  ]

  file = File {
    ..clashing_lectures,
    courses: clashing_lectures.courses + [soil],
    moves: [move("Move chemistry and soil", changes)],
    slots: [slot([:fri])],
  }

  expect_report("moves", file, """
    Worst served today: Chemistry, with 0 timetables

    1. Move chemistry and soil: ruled out, since SOIL lab S1 would clash with itself
       Worst served: Chemistry, with 1 timetable
       Chemistry  0  ->  1

    No move is recommended.

    """)

  expect_report("plan", file, """
    Worst served today: Chemistry, with 0 timetables

    Step 1: CHEM lecture A to Fri 09:00-09:50
       Worst served: Chemistry, with 1 timetable
       Chemistry  0  ->  1

    No further move helps.

    """)
}

test "a section's own walk and weeks count, and the first such section in the file is named"
    with scenarios {
  too_far: List<ChangeEntry> = [
    change("SOIL", "S2", [class([:thu]), at_the_farm(:thu, "10:09-11:00")]),
    change("SOIL", "S1", [class([:fri]), at_the_farm(:fri, "10:00-11:00")]),
    change("CHEM", "A", [class([:tue])]),
    change("CHEM", "B", [class([:wed])]),
  ]

  just_in_time = change("CHEM", "A", [class([:tue]), at_the_farm(:tue, "10:10-11:00")])
  alternating =
    change("CHEM", "B", [class([:tue], weeks: :odd), class([:tue], building: "Farm", weeks: :even)])

  file = File {
    walks: [walk("Main", "Farm", 20)],
    courses: [
      course("CHEM", "lecture", [section("A", class([:mon])), section("B", class([:mon]))]),
      lecture("MATH", :mon, is_fixed: true),
      course("SOIL", "lab", [section("S1", class([:wed])), section("S2", at_eleven(:wed))]),
    ],
    programs: [chemistry_program],
    moves: [
      move("Too far to walk", too_far),
      move("Just time to walk", [just_in_time]),
      move("Alternate weeks", [alternating]),
    ],
  }

  expect_report("moves --program Chemistry", file, """
    Advice for Chemistry, with 0 timetables today

    1. Just time to walk: better than today
       Worst served: Chemistry, with 1 timetable
       Chemistry  0  ->  1

    2. Alternate weeks: better than today
       Worst served: Chemistry, with 1 timetable
       Chemistry  0  ->  1

    3. Too far to walk: ruled out, since SOIL lab S1 would clash with itself
       Worst served: Chemistry, with 2 timetables
       Chemistry  0  ->  2

    Recommended: Just time to walk

    """)
}

test "a clash that a section has today still rules out a move, unless something else does"
    with scenarios {
  late = "09:30-10:20"
  clashing = SectionEntry { name: "S1", meetings: [class([:wed]), class([:wed], time: late)] }
  moves: List<(Text, ChangeEntry)> = [
    ("Chemistry twice at once", change("CHEM", "A", [class([:thu]), class([:thu])])),
    ("Soil into room 101", change("SOIL", "S1", [class([:tue], "101"), class([:tue], time: late)])),
    ("Soil to Friday", change("SOIL", "S1", [class([:fri]), class([:fri], time: late)])),
    ("Maths to Friday", change("MATH", "A", [class([:fri], "101")])),
  ]

  file = File {
    courses: [
      lecture("CHEM", :mon),
      course("MATH", "lecture", [section("A", class([:tue], "101"))]),
      course("SOIL", "lab", [clashing]),
    ],
    programs: [chemistry_program],
    moves: moves.map(((name, only)) => move(name, [only])),
  }

  expect_report("moves", file, """
    Worst served today: Chemistry, with 1 timetable

    1. Maths to Friday: no better than today
       Worst served: Chemistry, with 1 timetable
       No program's count changes.

    2. Soil into room 101: ruled out, since it double-books MATH lecture A and SOIL lab S1
       Worst served: Chemistry, with 1 timetable
       No program's count changes.

    3. Soil to Friday: ruled out, since SOIL lab S1 would clash with itself
       Worst served: Chemistry, with 1 timetable
       No program's count changes.

    4. Chemistry twice at once: ruled out, since it takes away a program's last timetable
       Worst served: Chemistry, with 0 timetables
       Chemistry  1  ->  0

    No move is recommended.

    """)
}
