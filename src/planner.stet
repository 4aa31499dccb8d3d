// Makes one recommended move after another.

part proofs/planner

import big { Nat }
import ./candidates { candidates }
import ./catalog { Catalog, Change, Move }
import ./moves { are_counts, helps_the_named }
import ./objections { adds_no_double_booking, leaves_no_self_clash }
import ./ranking { Aim }
import ./search

// A move, and each program's number of timetables once it and the earlier steps are made.
pub data Step { move: Move, counts: List<Nat> }
pub data Plan { today: List<Nat>, steps: List<Step> }

pub type StepLimit = Int where it >= 1

// All that these steps change, with the latest first.
pub spec fn changes_in(steps: [Step]) -> [Change] {
  last = steps.last() else return []
  last.move.changes + changes_in(steps[..steps.size - 1])
}

// What the office can count on, if it makes this step after the earlier ones.
pub spec fn is_sound(catalog: Catalog, aim: Aim, earlier: [Step], step: Step) -> Bool {
  before = changes_in(earlier)
  after = step.move.changes + before
  strands_nobody = every program in catalog.programs {
    if catalog.timetable_count(program, before) > 0 { catalog.timetable_count(program, after) > 0 }
  }

  changes_nothing_twice = every a in step.move.changes, b in before { a.section != b.section }
  are_counts(step.counts, catalog, after)
    and helps_the_named(catalog, aim, before, after)
    and strands_nobody
    and adds_no_double_booking(catalog, after)
    and leaves_no_self_clash(catalog, step.move.changes)
    and changes_nothing_twice
}

pub fn plan(catalog: Catalog, aim: Aim, limit: StepLimit) -> Plan {
  proved require catalog.is_consistent()
  claim are_counts(result.today, catalog, []) and result.steps.size <= limit
  claim every at, step in result.steps { is_sound(catalog, aim, result.steps[..at], step) }

  today = moves.counts_today(catalog)
  var now = Catalog { ..catalog, moves: candidates(catalog) }, counts = today, steps = List<Step>()
  while steps.size < limit {
    invariant is_after(now, catalog, changes_in(steps)) and now.is_consistent()
    invariant are_counts(counts, now, []) and adds_no_double_booking(catalog, changes_in(steps))
    invariant steps.size <= limit
      and every at, step in steps { is_sound(catalog, aim, steps[..at], step) }

    best = search.best_move(now, aim, counts) else break
    step = Step { move: now.moves[best.at], counts: best.counts }
    proof step_is_sound(catalog, aim, now, steps, counts, step)
    make(edit now, step.move)
    counts = step.counts
    spec earlier = steps
    steps.push(step)
    prove changes_in(steps) == steps[earlier.size].move.changes + changes_in(earlier)
  }

  Plan { today, steps }
}

// Changes the move's sections, and drops every move that would change one of them again.
fn make(edit catalog: Catalog, move: Move) {
  proved require catalog.is_consistent()
  claim catalog.is_consistent() and catalog.sections == (old catalog).sections_after(move.changes)
  claim identical(catalog.walks, old catalog.walks) and catalog.programs == old catalog.programs
  claim catalog.moves == (old catalog.moves).filter(other => not share_a_section(move, other))

  for at, change in move.changes {
    invariant catalog.sections == (old catalog).sections_after(move.changes[..at])

    catalog.sections[change.section].meetings = change.meetings
  }

  catalog.moves.retain(other => not share_a_section(move, other))
}

fn share_a_section(a: Move, b: Move) -> Bool {
  a.changes.any(x => b.changes.any(y => x.section == y.section))
}
