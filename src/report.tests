import ./office

fn percent_of(part: u64, whole: u64) -> Text { percent(Nat.from_u64(part), Nat.from_u64(whole)) }

test percent_of {
  0, 7         => "0%"
  7, 7         => "100%"
  1, 3         => "33.3%"
  2, 3         => "66.7%"
  1, 2000      => "0.1%"
  1, 2001      => "<0.1%"
  9999, 10_000 => ">99.9%"
}

expect number(Nat.from_u64(10).pow(21)) == "1,000,000,000,000,000,000,000"

const science: Str = embed "../examples/science.json"

// The example, with one part of it replaced.
fn edited(part: Str, replacement: Str) -> Catalog {
  expect science.count(part) == 1
  office.read_catalog(science.replace(part, replacement))
}

test "a program with no timetable is told which components are to blame" {
  catalog = edited("12:00-12:50", "11:00-11:50")
  expect program_detail(catalog, catalog.programs[2])
    == "Physics has no timetable: PHYS101 lecture and MATH101 lecture can't be taken together.\n"
}

const twice_on_tuesday = `{"days": ["tue"], "time": "15:00-16:00", "building": "Main"}, {"days": `

test "a section that clashes with itself is named as the cause" {
  lab = `["tue"], "time": "13:00`
  catalog = edited(`{"days": ` + lab, twice_on_tuesday + lab)
  expect program_detail(catalog, catalog.programs[0])
    == "Biology has no timetable: BIO101 lab has no section that can be attended.\n"

  other_lab = `["tue"], "time": "14:00`
  other = edited(`{"days": ` + other_lab, twice_on_tuesday + other_lab)
  expect program_detail(other, other.programs[0]).contains("0%  its own meetings clash\n")
}

test "a course that no program requires isn't called unusable" {
  expect summary(edited(`"BIO101", "CHEM101"`, `"CHEM101"`)).ends_with("""

    Some program can use each section of the required courses.

    Not checked, since no program requires them: BIO101

    """)
}

test "with no move that helps, none is recommended" {
  var catalog = edited("10:30-11:20", "10:00-10:50")
  catalog.moves.remove(1)
  expect ranked_moves(catalog).starts_with("""
    Worst served today: Chemistry, with 1 timetable

    1. Start the physics lecture at 10:30: no better than today
       Worst served: Chemistry, with 1 timetable
       No program's count changes.
    """)

  expect ranked_moves(catalog).ends_with("\nNo move is recommended.\n")
  expect ranked_moves(Catalog { ..catalog, moves: [] })
    == "Worst served today: Chemistry, with 1 timetable\n\nNo moves are proposed.\n"
}
