// Makes one recommended move after another.

import big { Nat }
import ./candidates { candidates }
import ./catalog { Catalog, Move }
import ./moves
import ./ranking

// A move, and each program's number of timetables once it and the earlier steps are made.
pub data Step { move: Move, counts: List<Nat> }
pub data Plan { today: List<Nat>, steps: List<Step> }

pub type StepLimit = Int where it >= 1

pub fn plan(catalog: Catalog, limit: StepLimit) -> Plan {
  proved require catalog.is_consistent()

  var now = Catalog { ..catalog, moves: candidates(catalog) }
  var forecast = moves.forecast(now)
  var found = Plan { today: forecast.today, steps: [] }
  while ranking.recommend(forecast.today, forecast.outcomes) is some(best) {
    move = now.moves[best]
    found.steps.push(Step { move, counts: forecast.outcomes[best].counts })
    if found.steps.size == limit { break }
    for change in move.changes { now.sections[change.section].meetings = change.meetings }
    now.moves.retain(other => not share_a_section(move, other))
    forecast = moves.forecast(now)
  }

  found
}

fn share_a_section(a: Move, b: Move) -> Bool {
  a.changes.any(x => b.changes.any(y => x.section == y.section))
}
