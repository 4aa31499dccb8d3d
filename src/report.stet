// What the commands print.

import big { Nat }
import parallel
import unicode
import ./catalog { Catalog, ComponentId, Move, Program, Section, SectionId }
import ./moves { helps_the_named }
import ./objections { adds_no_double_booking, leaves_no_self_clash }
import ./planner { StepLimit }
import ./ranking { Aim, Verdict }
import ./meetings { Meeting, time_range, weekdays }
import ./choices { Choices }

data Row { program: Text, total: Nat, with_free_day: Nat, usable: List<SectionId> }

// Lists the programs, with the worst served first, and then the sections that none of them can use.
pub fn summary(catalog: Catalog) -> Text {
  proved require catalog.is_consistent()

  var rows = parallel.map(catalog.programs, program => {
    var choices = Choices(catalog, program)
    usable = choices.shares().filter(it => not it.count.is_zero()).map(it => it.section.id)
    Row {
      program: program.name,
      total: choices.total(),
      with_free_day: choices.leaving_a_weekday_free(),
      usable,
    }
  })

  rows.sort_with((a, b) => a.total.compare(b.total) < 0)
  var cells: List<List<Text>> = [["Program", "Timetables", "With a free weekday"]]
  for row in rows {
    cells.push([row.program, number(row.total), number(row.with_free_day)])
  }

  usable = Set.of(rows.flat_map(row => row.usable))
  "{unicode.format_table(cells, [:left, :right, :right])}\n{unusable_sections(catalog, usable)}"
}

// A course that no program requires may be someone's elective, so its sections aren't judged.
fn unusable_sections(catalog: Catalog, usable: Set<SectionId>) -> Text {
  required = Set.of(catalog.programs.flat_map(program => program.components))
  unusable = catalog.sections.filter(it => required.has(it.component) and not usable.has(it.id))
  var text = if unusable.is_empty() {
    "Some program can use each section of the required courses.\n"
  } else {
    "Sections that no program can use:\n"
  }

  for section in unusable { text.add("  {catalog.label(section)}\n") }
  var electives = List<Text>()
  for id: ComponentId, component in catalog.components {
    if not required.has(id) { electives.push(component.course) }
  }

  electives.dedup()
  if not electives.is_empty() {
    text.add("\nNot checked, since no program requires them: {electives.join(", ")}\n")
  }

  text
}

// Describes each of these programs in full.
pub fn detail(catalog: Catalog, programs: [Program]) -> Text {
  proved require catalog.is_consistent() and every program in programs { catalog.offers(program) }

  parallel.map(programs, program => program_detail(catalog, program)).join("\n")
}

fn program_detail(catalog: Catalog, program: Program) -> Text {
  proved require catalog.is_consistent() and catalog.offers(program)

  var choices = Choices(catalog, program)
  total = choices.total()
  example = choices.example() else return no_timetable(catalog, program, choices.obstacle())
  is_only = total == Nat.from_u64(1)
  [
    "{program.name} has {timetables(total)}.\n",
    shares_table(catalog, edit choices),
    free_days_table(edit choices),
    "{if is_only { "The only timetable" } else { "One of them" }}:\n{week_table(catalog, example)}",
  ].join("\n")
}

fn no_timetable(catalog: Catalog, program: Program, obstacle: [ComponentId]) -> Text {
  reason = match obstacle {
    [only] => "{catalog.component_label(only)} has no section that can be attended"
    else => "{name_components(catalog, obstacle)} can't be taken together"
  }

  "{program.name} has no timetable: {reason}.\n"
}

fn why_unused(catalog: Catalog, edit choices: Choices, section: Section) -> Text {
  if not section.is_attendable(catalog.walks) { return "its own meetings clash" }
  "ruled out by {name_components(catalog, choices.obstacle_to(section))}"
}

fn name_components(catalog: Catalog, components: [ComponentId]) -> Text {
  listing(components.map(id => catalog.component_label(id)))
}

fn listing(names: [Text]) -> Text {
  require not names.is_empty()

  last = names.size - 1
  if last == 0 { names[0] } else { "{names[..last].join(", ")} and {names[last]}" }
}

fn shares_table(catalog: Catalog, edit choices: Choices) -> Text {
  total = choices.total()
  var cells: List<List<Text>> = [["Section", "Timetables", "Share"]]
  for share in choices.shares() {
    var row = share_row(catalog.label(share.section), share.count, total)
    if share.count.is_zero() { row.push(why_unused(catalog, edit choices, share.section)) }
    cells.push(row)
  }

  unicode.format_table(cells, [:left, :right, :right])
}

fn free_days_table(edit choices: Choices) -> Text {
  total = choices.total()
  var cells: List<List<Text>> = [["Free for work", "Timetables", "Share"]]
  for day in weekdays {
    cells.push(share_row(day.label, choices.leaving_free(day), total))
  }

  cells.push(share_row("Any weekday", choices.leaving_a_weekday_free(), total))
  unicode.format_table(cells, [:left, :right, :right])
}

fn share_row(label: Str, count: Nat, total: Nat) -> List<Text> {
  [label, number(count), percent(count, total)]
}

fn week_table(catalog: Catalog, timetable: [Section]) -> Text {
  var classes = timetable.flat_map(section => {
    section.meetings.map(meeting => (meeting, catalog.label(section)))
  })

  classes.sort_by(((meeting, _)) => (Int(meeting.day), meeting.start, Int(meeting.weeks)))
  var cells = classes.map(((meeting, label)) => class_row(meeting, label))
  for section in timetable.filter(section => section.meetings.is_empty()) {
    cells.push(["", "no meetings", catalog.label(section)])
  }

  unicode.format_table(cells, [])
}

fn class_row(meeting: Meeting, label: Str) -> List<Text> {
  time = time_range(meeting.start, meeting.end)
  var row: List<Text> = [meeting.day.label, time, label, meeting.building]
  if meeting.weeks != :weekly { row.push("{meeting.weeks} weeks") }
  row
}

// Lists the proposed moves, best first, and ends with the one to make.
pub fn ranked_moves(catalog: Catalog, aim: Aim) -> Text {
  proved require catalog.is_consistent()

  moves.Forecast { today, outcomes } = moves.forecast(catalog)
  var text = heading(catalog, aim, today)
  for place, at in ranking.rank(aim, today, outcomes) {
    verdict = ranking.verdict(aim, today, outcomes[at])
    text.add("{place + 1}. {catalog.moves[at].name}: {verdict_text(catalog, verdict)}\n")
    text.add(effects(catalog, today, outcomes[at].counts))
  }

  text + match ranking.recommend(aim, today, outcomes) {
    some(best) => recommendation(catalog, aim, catalog.moves[best])
    none if outcomes.is_empty() => "No moves are proposed.\n"
    none => "No move is recommended.\n"
  }
}

fn verdict_text(catalog: Catalog, verdict: Verdict) -> Text {
  match verdict {
    :better => "better than today"
    :even => "no better than today"
    :worse => "worse than today"
    :strands => "ruled out, since it takes away a program's last timetable"
    :refused(:double_booking((a, b))) => {
      labels = [a, b].map(id => catalog.label(catalog.sections[id]))
      "ruled out, since it double-books {listing(labels)}"
    }
    :refused(:self_clash(id)) => {
      "ruled out, since {catalog.label(catalog.sections[id])} would clash with itself"
    }
  }
}

fn recommendation(catalog: Catalog, aim: Aim, move: Move) -> Text {
  // Whatever chose the move, every program that has a valid timetable still has one after it.
  proved require every program in catalog.programs {
    if catalog.timetable_count(program, []) > 0 {
      catalog.timetable_count(program, move.changes) > 0
    }
  }

  // No two sections are double-booked after it, unless they are today.
  proved require adds_no_double_booking(catalog, move.changes)

  // No section that it changes clashes with itself.
  proved require leaves_no_self_clash(catalog, move.changes)

  // Some program has more timetables.
  proved require any program in catalog.programs {
    catalog.timetable_count(program, move.changes) > catalog.timetable_count(program, [])
  }

  // So has the program that was named.
  proved require helps_the_named(catalog, aim, [], move.changes)

  "Recommended: {move.name}\n"
}

// Lists the steps of a plan, each compared with the one before.
pub fn plan(catalog: Catalog, aim: Aim, limit: StepLimit) -> Text {
  proved require catalog.is_consistent()

  planner.Plan { today, steps } = planner.plan(catalog, aim, limit)
  var text = heading(catalog, aim, today)
  for at, step in steps {
    text.add("Step {at + 1}: {step.move.name}\n")
    text.add(effects(catalog, if at == 0 { today } else { steps[at - 1].counts }, step.counts))
  }

  text
    + if steps.size == limit { "Stopped after step {limit}.\n" } else { "No further move helps.\n" }
}

fn heading(catalog: Catalog, aim: Aim, today: [Nat]) -> Text {
  match aim {
    :worst_served => "Worst served today: {worst_served(catalog, today)}\n\n"
    :program(named) => {
      "Advice for {catalog.programs[named].name}, with {timetables(today[named])} today\n\n"
    }
  }
}

fn effects(catalog: Catalog, before: [Nat], after: [Nat]) -> Text {
  "   Worst served: {worst_served(catalog, after)}\n{changed_counts(catalog, before, after)}\n"
}

fn worst_served(catalog: Catalog, outcome: [Nat]) -> Text {
  fewest = ranking.ascending(outcome)[0]
  var names = List<Text>()
  for at, program in catalog.programs {
    if outcome[at] == fewest { names.push(program.name) }
  }

  "{listing(names)}, with {timetables(fewest)}"
}

fn changed_counts(catalog: Catalog, today: [Nat], after: [Nat]) -> Text {
  var cells = List<List<Text>>()
  for at, program in catalog.programs {
    if after[at] == today[at] { continue }
    cells.push(["   {program.name}", number(today[at]), "->", number(after[at])])
  }

  if cells.is_empty() { return "   No program's count changes.\n" }
  unicode.format_table(cells, [:left, :right, :left, :right])
}

fn timetables(count: Nat) -> Text {
  "{number(count)} {if count == Nat.from_u64(1) { "timetable" } else { "timetables" }}"
}

// Only none and all are shown as 0% and 100%, since the office may close a section for that.
fn percent(part: Nat, whole: Nat) -> Text {
  require not whole.is_zero(), part.compare(whole) <= 0

  if part.is_zero() { return "0%" }
  if part == whole { return "100%" }
  halves = part.mul(Nat.from_u64(2000)).div_rem(whole) else panic("the whole isn't zero")
  tenths = ((halves.quotient.to_u64() else panic("the part is below the whole")) + 1) / 2
  match tenths {
    0 => "<0.1%"
    1000 => ">99.9%"
    else => "{tenths / 10}.{tenths % 10}%"
  }
}

fn number(count: Nat) -> Text { count.decimal().with_commas() }
