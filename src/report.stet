// What the commands print.

import big { Nat }
import parallel
import unicode
import ./catalog { Catalog, Program, Section }
import ./meetings { Meeting, Minutes }
import ./choices { Choices, Share }

data Row { program: Text, total: Nat }

// Lists the programs, with the worst served first.
pub fn summary(catalog: Catalog) -> Text {
  var rows = parallel.map(catalog.programs, program => {
    var choices = Choices(catalog, program)
    Row { program: program.name, total: choices.total() }
  })

  rows.sort_with((a, b) => a.total.compare(b.total) < 0)
  var cells: List<List<Text>> = [["Program", "Timetables"]]
  for row in rows { cells.push([row.program, number(row.total)]) }
  unicode.format_table(cells, [:left, :right])
}

// Describes each of these programs in full.
pub fn detail(catalog: Catalog, programs: [Program]) -> Text {
  parallel.map(programs, program => program_detail(catalog, program)).join("\n")
}

fn program_detail(catalog: Catalog, program: Program) -> Text {
  var choices = Choices(catalog, program)
  total = choices.total()
  example = choices.example() else return "{program.name} has no timetable.\n"
  is_only = total == Nat.from_u64(1)
  [
    "{program.name} has {number(total)} {if is_only { "timetable" } else { "timetables" }}.\n",
    shares_table(catalog, choices.shares(), total),
    "{if is_only { "The only timetable" } else { "One of them" }}:\n{week_table(catalog, example)}",
  ].join("\n")
}

fn shares_table(catalog: Catalog, shares: [Share], total: Nat) -> Text {
  var cells: List<List<Text>> = [["Section", "Timetables", "Share"]]
  for share in shares {
    cells.push([catalog.label(share.section), number(share.count), percent(share.count, total)])
  }

  unicode.format_table(cells, [:left, :right, :right])
}

fn week_table(catalog: Catalog, timetable: [Section]) -> Text {
  var classes = timetable.flat_map(section => {
    section.meetings.map(meeting => (meeting, catalog.label(section)))
  })

  classes.sort_by(((meeting, _)) => (Int(meeting.day), meeting.start, Int(meeting.weeks)))
  var cells = classes.map(((meeting, label)) => class_row(meeting, label))
  for section in timetable.filter(section => section.meetings.is_empty()) {
    cells.push(["", "no meetings", catalog.label(section)])
  }

  unicode.format_table(cells, [])
}

fn class_row(meeting: Meeting, label: Str) -> List<Text> {
  time = "{clock(meeting.start)}-{clock(meeting.end)}"
  var row: List<Text> = [meeting.day.label, time, label, meeting.building]
  if meeting.weeks != :weekly { row.push("{meeting.weeks} weeks") }
  row
}

fn clock(time: Minutes) -> Text { "{(time / 60).zero_pad(2)}:{(time % 60).zero_pad(2)}" }

// Only none and all are shown as 0% and 100%, since the office may close a section for that.
fn percent(part: Nat, whole: Nat) -> Text {
  require not whole.is_zero(), part.compare(whole) <= 0

  if part.is_zero() { return "0%" }
  if part == whole { return "100%" }
  halves = part.mul(Nat.from_u64(2000)).div_rem(whole) else panic("the whole isn't zero")
  tenths = ((halves.quotient.to_u64() else panic("the part is below the whole")) + 1) / 2
  match tenths {
    0 => "<0.1%"
    1000 => ">99.9%"
    else => "{tenths / 10}.{tenths % 10}%"
  }
}

fn number(count: Nat) -> Text { count.decimal().with_commas() }
