// Makes one recommended move after another.

import big { Nat }
import ./candidates { candidates }
import ./catalog { Catalog, Move }
import ./moves
import ./search { Step }

// Each program's number of timetables today, and then after each step.
pub data Plan { today: List<Nat>, steps: List<Step> }

pub type StepLimit = Int where it >= 1

pub fn plan(catalog: Catalog, limit: StepLimit) -> Plan {
  proved require catalog.is_consistent()

  today = moves.counts_today(catalog)
  var now = Catalog { ..catalog, moves: candidates(catalog) }, counts = today, steps = List<Step>()
  while steps.size < limit and search.best_step(now, counts) is some(step) {
    for change in step.move.changes { now.sections[change.section].meetings = change.meetings }
    now.moves.retain(other => not share_a_section(step.move, other))
    counts = step.counts
    steps.push(step)
  }

  Plan { today, steps }
}

fn share_a_section(a: Move, b: Move) -> Bool {
  a.changes.any(x => b.changes.any(y => x.section == y.section))
}
