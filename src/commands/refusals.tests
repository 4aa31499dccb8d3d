// Files that every command refuses. office.tests has the rest of the messages.

import server/scenarios
import ../entries { File }
import ../main { expect_refusal }
import ./builders {
  agriculture, at_the_farm, change, chemistry_program, clashing_lectures, class, course, move,
  program, section, slot, walk, with_two_entries,
}

test "a section can't meet in a building that isn't on the list" with scenarios {
  misspelled = agriculture([class([:mon], time: "10:00-12:00", building: "Fram")])
  expect_refusal(
    File { ..misspelled, buildings: some(some(["Main", "Farm"])) },
    "section SOIL A: Fram isn't listed in buildings",
  )
}

test "a move can't use a building that isn't on the list" with scenarios {
  in_the_annex = class([:mon], time: "10:00-12:00", building: "Annex")
  file = File {
    ..agriculture(),
    buildings: some(some(["Main", "Farm"])),
    moves: [move("Bring soil closer", [change("SOIL", "A", [in_the_annex])])],
  }

  expect_refusal(file, "move Bring soil closer changes SOIL A: Annex isn't listed in buildings")
}

test "a walk to a misspelled building isn't passed over for the default" with scenarios {
  expect_refusal(
    File { ..agriculture(), walks: [walk("Main", "farm", 40)] },
    "the walk from Main to farm: no class meets in farm. "
      + "If it's spelled right, listing buildings allows such a walk",
  )
}

test "cancelling a section is refused, and not recommended as a gain" with scenarios {
  clashing = agriculture([at_the_farm(:mon, "09:00-12:00")])
  expect_refusal(
    File { ..clashing, walks: [], moves: [move("Cancel SOIL A", [change("SOIL", "A", [])])] },
    "move Cancel SOIL A changes SOIL A to have no meetings, but a move can't cancel a section",
  )
}

test "every command refuses a slot that's listed twice" with scenarios {
  expect_refusal(
    with_two_entries([slot([:thu, :fri]), slot([:fri, :thu])]),
    "slot Thu Fri 09:00-09:50 is listed twice",
  )
}

const use_two_digits =
  "could be by day or at night. Use the 24-hour clock with two digits, such as 14:00 or 02:00"

test "an hour from 1 to 7 needs two digits, in a section, a slot or a move" with scenarios {
  afternoon = File {
    courses: [
      course("CHEM", "lab", [section("L1", class([:mon], time: "2:00-4:50"))]),
      course("MATH", "lecture", [section("A", class([:mon], time: "14:00-14:50"))]),
    ],
    programs: [chemistry_program],
  }

  expect_refusal(afternoon, "section CHEM L1: 2:00-4:50 {use_two_digits}")
  expect_refusal(
    File { ..clashing_lectures, slots: [slot([:mon], "7:00-7:50")] },
    "slot 1: 7:00-7:50 {use_two_digits}",
  )

  after_lunch =
    move("Chemistry after lunch", [change("CHEM", "A", [class([:mon], time: "1:00-1:50")])])
  expect_refusal(
    File { ..clashing_lectures, moves: [after_lunch] },
    "move Chemistry after lunch changes CHEM A: 1:00-1:50 {use_two_digits}",
  )
}

test "a repeated teacher is reported before an unknown course or an unlisted building"
    with scenarios {
  file = File {
    buildings: some(some(["Main"])),
    walks: [walk("Main", "Farm", 20)],
    courses: [course("CHEM", "lecture", [section("A", class([:mon]), ["T1", "T1"])])],
    programs: [program("Chemistry", ["CHEM", "BIO"])],
  }

  expect_refusal(file, "section CHEM A: teacher T1 is listed twice")
}
