// Works out what each proposed move would do, if it were the only one made.

import big { Nat }
import parallel
import ./catalog { Catalog, Change, Program }
import ./choices { Choices }

// Each program's number of timetables, today and after each move.
pub data Forecast { today: List<Nat>, outcomes: List<List<Nat>> }

pub fn forecast(catalog: Catalog) -> Forecast {
  proved require catalog.is_consistent()

  today = parallel.map(catalog.programs, program => total(catalog, program, []))

  // Only a program that requires a changed section is counted again.
  var recounts = List<(Size, Size)>()
  for move_at, move in catalog.moves {
    changed = move.changes.map(change => catalog.sections[change.section].component)
    for program_at, program in catalog.programs {
      if changed.any(id => program.components.has(id)) { recounts.push((move_at, program_at)) }
    }
  }

  totals = parallel.map(recounts, ((move_at, program_at)) => {
    total(catalog, catalog.programs[program_at], catalog.moves[move_at].changes)
  })

  var outcomes = List.filled(catalog.moves.size, today)
  for at, (move_at, program_at) in recounts { outcomes[move_at][program_at] = totals[at] }
  Forecast { today, outcomes }
}

fn total(catalog: Catalog, program: Program, changes: [Change]) -> Nat {
  proved require catalog.is_consistent() and catalog.offers(program)

  var choices = Choices(catalog, program, changes)
  choices.total()
}
