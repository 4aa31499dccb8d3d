import ./drawing { fixed_seeds, random_file }
import ./entries { File, ProgramEntry }
import ./meetings { Day }
import ./model { Pick, Required }
import ./office

fn percent_of(part: u64, whole: u64) -> Text { percent(Nat.from_u64(part), Nat.from_u64(whole)) }

test percent_of {
  0, 7         => "0%"
  7, 7         => "100%"
  1, 3         => "33.3%"
  2, 3         => "66.7%"
  1, 2000      => "0.1%"
  1, 2001      => "<0.1%"
  9999, 10_000 => ">99.9%"
}

expect number(Nat.from_u64(10).pow(21)) == "1,000,000,000,000,000,000,000"

const science: Str = embed "../examples/science.json"

// The example, with one part of it replaced.
fn edited(part: Str, replacement: Str) -> Catalog {
  expect science.count(part) == 1
  office.read_catalog(science.replace(part, replacement))
}

test "a program with no timetable is told which components are to blame" {
  catalog = edited("12:00-12:50", "11:00-11:50")
  expect program_detail(catalog, catalog.programs[2])
    == "Physics has no timetable: PHYS101 lecture and MATH101 lecture can't be taken together.\n"
}

const twice_on_tuesday = `{"days": ["tue"], "time": "15:00-16:00", "building": "Main"}, {"days": `

test "a section that clashes with itself is named as the cause" {
  lab = `["tue"], "time": "13:00`
  catalog = edited(`{"days": ` + lab, twice_on_tuesday + lab)
  expect program_detail(catalog, catalog.programs[0])
    == "Biology has no timetable: BIO101 lab has no section that can be attended.\n"

  other_lab = `["tue"], "time": "14:00`
  other = edited(`{"days": ` + other_lab, twice_on_tuesday + other_lab)
  expect program_detail(other, other.programs[0]).contains("0%  its own meetings clash\n")
}

test "a course that no program requires isn't called unusable" {
  expect summary(edited(`"BIO101", "CHEM101"`, `"CHEM101"`)).ends_with("""

    Some program can use each section of the required courses.

    Not checked, since no program requires them: BIO101

    """)
}

test "with no move that helps, none is recommended" {
  var catalog = edited("10:30-11:20", "10:00-10:50")
  catalog.moves.remove(1)
  expect ranked_moves(catalog, :worst_served).starts_with("""
    Worst served today: Chemistry, with 1 timetable

    1. Start the physics lecture at 10:30: no better than today
       Worst served: Chemistry, with 1 timetable
       No program's count changes.
    """)

  expect ranked_moves(catalog, :worst_served).ends_with("\nNo move is recommended.\n")
  expect ranked_moves(Catalog { ..catalog, moves: [] }, :worst_served)
    == "Worst served today: Chemistry, with 1 timetable\n\nNo moves are proposed.\n"
}

// The rest of these tests read the printed reports of drawn files, and ask the model about them.

fn squeezed_lines(text: Str) -> List<Text> {
  text.lines().map(line => line.words().list().join(" "))
}

fn uses(timetable: [Pick], pick: Pick) -> Bool {
  model.has_section(timetable, pick.course, pick.section.name)
}

fn expected_summary(file: File) -> List<Text> {
  listed = file.programs.map(program => (program.name, model.timetables(file, program)))
  var lines: List<Text> = ["Program Timetables With a free weekday"]
  for (name, found) in listed.sorted_by(((_, found)) => found.size) {
    with_free_day = found.count(it => Day.all[..5].any(day => model.is_free(it, day)))
    lines.push("{name} {found.size.with_commas()} {with_free_day.with_commas()}")
  }

  everyone = ProgramEntry { name: "All", courses: file.programs.flat_map(it => it.courses) }
  all_found = listed.flat_map(((_, found)) => found)
  unusable = model.required(file, everyone)
    .flat_map(component => component.picks)
    .filter(pick => not all_found.any(timetable => uses(timetable, pick)))
  lines.push("")
  lines.push(
    if unusable.is_empty() {
      "Some program can use each section of the required courses."
    } else {
      "Sections that no program can use:"
    }
  )

  lines
    + unusable.map(pick => pick.label())
    + ["", "Not checked, since no program requires them: Z"]
}

test "the summary has the model's counts, and just the sections that it finds no use for" (
  seed: u64,
) {
  file = random_file(seed)
  expect squeezed_lines(summary(office.build_catalog(file))) == expected_summary(file)
}

// The components that the reason names can't all be filled beside what's taken, but can without
// any one of them.
fn expect_fair_blame(file: File, taken: [List<Pick>], components: [Required], reason: Str) {
  blamed = components.filter(it => reason.contains(it.label)).map(it => it.picks)
  expect reason.count(" part") == blamed.size
  expect model.timetables_from(file, taken + blamed).is_empty()
  for spared in 0..blamed.size {
    others = blamed[..spared] + blamed[spared + 1..]
    expect not model.timetables_from(file, taken + others).is_empty()
  }
}

fn expect_detail_as_listed(file: File, program: ProgramEntry, lines: [Text]) {
  components = model.required(file, program)
  found = model.timetables(file, program)
  if found.is_empty() {
    reason = lines[0].strip_prefix("{program.name} has no timetable: ") else panic("{lines[0]}")
    expect_fair_blame(file, [], components, reason)
    return
  }

  expect lines[0].starts_with("{program.name} has {found.size.with_commas()} timetable")
  for component in components {
    for pick in component.picks {
      count = found.count(timetable => uses(timetable, pick))
      row = lines.first_where(line => line.starts_with(pick.label())) else panic("no row")
      rest = row.strip_prefix("{pick.label()} {count.with_commas()} ") else panic("{row}")
      if count > 0 {
        expect rest.ends_with("%")
      } else if model.timetables_from(file, [[pick]]).is_empty() {
        expect rest == "0% its own meetings clash"
      } else {
        expect rest.starts_with("0% ruled out by ")
        expect_fair_blame(file, [[pick]], components.filter(it => it != component), rest)
      }
    }
  }

  for day in Day.all[..5] {
    count = found.count(timetable => model.is_free(timetable, day))
    expect lines.any(line => line.starts_with("{day.label} {count.with_commas()} "))
  }

  heading = lines.find_last_where(line => line.ends_with(":")) else panic("no timetable is shown")
  shown = lines[heading + 1..].sorted()
  expect found.any(timetable => timetable.flat_map(pick => rows_of(pick)).sorted() == shown)
}

fn rows_of(pick: Pick) -> List<Text> {
  if pick.section.meetings.is_empty() { return ["no meetings {pick.label()}"] }
  pick.section.meetings.flat_map(meeting => {
    weeks = if meeting.weeks == :weekly { "" } else { " {meeting.weeks} weeks" }
    meeting.days.map(day => "{day.label} {meeting.time} {pick.label()} {meeting.building}{weeks}")
  })
}

test "detail has the model's counts and one of its timetables, and blames just enough components" (
  seed: u64,
) {
  file = random_file(seed)
  catalog = office.build_catalog(file)
  for at, program in catalog.programs {
    expect_detail_as_listed(file, file.programs[at], squeezed_lines(detail(catalog, [program])))
  }
}

test "the move that's named is the one that the model's counts favor" (seed: u64) {
  file = random_file(seed)
  advice: Text = match model.best_move(file, file.moves, none) {
    some(best) => "Recommended: {best.name}"
    none if file.moves.is_empty() => "No moves are proposed."
    none => "No move is recommended."
  }

  expect ranked_moves(office.build_catalog(file), :worst_served).lines().last() == advice
}

fn expected_worst_served(file: File) -> Text {
  counts = file.programs.map(program => (program.name, model.timetables(file, program).size))
  fewest = counts.map(it => it.1).sorted()[0]
  names = match counts.filter(it => it.1 == fewest).map(it => it.0) {
    [a, b, c] => "{a}, {b} and {c}"
    fewer => fewer.join(" and ")
  }

  "{names}, with {fewest.with_noun("timetable", "timetables")}"
}

test "each move is printed with the programs that the model finds worst served after it" (
  seed: u64,
) {
  file = random_file(seed)
  lines = squeezed_lines(ranked_moves(office.build_catalog(file), :worst_served))
  expect lines[0] == "Worst served today: {expected_worst_served(file)}"
  for move in file.moves {
    at = lines.find_where(line => line.contains(". {move.name}: ")) else panic("it isn't listed")
    expect lines[at + 1] == "Worst served: {expected_worst_served(model.after_move(file, move))}"
  }
}

test "advice for a named program has the model's count, and the move that it favors" (seed: u64) {
  file = random_file(seed)
  for at, total in model.totals(file) {
    lines = ranked_moves(office.build_catalog(file), :program(at)).lines().map(line => "{line}")
    count = total.with_noun("timetable", "timetables")
    expect lines[0] == "Advice for {file.programs[at].name}, with {count} today"
    expect lines.last()?.strip_prefix("Recommended: ").map(name => "{name}")
      == model.best_move(file, file.moves, at)?.name
  }
}

test "a move that's otherwise safe is ruled out by the first section that would clash with itself" {
  for seed in fixed_seeds {
    file = random_file(seed)
    lines = ranked_moves(office.build_catalog(file), :worst_served).lines()
    for move in file.moves {
      line = lines.first_where(it => it.contains(". {move.name}: ")) else panic("it isn't listed")
      if line.contains("last timetable") or line.contains("double-books") { continue }
      if model.self_clashes(file, move).first() is some(first) {
        expect line.ends_with(": ruled out, since {first} would clash with itself")
      } else {
        expect line.ends_with(" than today")
      }
    }
  }
}
