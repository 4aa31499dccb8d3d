// What the commands print.

import big { Nat }
import parallel
import unicode
import ./catalog { Catalog }
import ./choices { Choices }

data Row { program: Text, total: Nat }

// Lists the programs, with the worst served first.
pub fn summary(catalog: Catalog) -> Text {
  var rows = parallel.map(catalog.programs, program => {
    var choices = Choices(catalog, program)
    Row { program: program.name, total: choices.total() }
  })

  rows.sort_with((a, b) => a.total.compare(b.total) < 0)
  var cells: List<List<Text>> = [["Program", "Timetables"]]
  for row in rows { cells.push([row.program, number(row.total)]) }
  unicode.format_table(cells, [:left, :right])
}

fn number(count: Nat) -> Text { count.decimal().with_commas() }
