// Finds the move that `moves` would recommend, without counting every move for every program.
//
// Until a move has been counted for a program that it touches, it's given as many timetables as the
// program could possibly have. So no move looks worse than it is, and the one that looks best is
// the best as soon as all its counts are exact. The named program, if there's one, settles most
// moves, so it's counted first. The worst served come next, and are usually the quickest to count.

part proofs/search

import big { Nat }
import parallel
import ./catalog { Catalog, Program, count_is_at_most }
import ./moves { are_counts, are_outcomes }
import ./objections { adds_no_double_booking, is_first_objection, leaves_no_self_clash }
import ./ranking {
  Aim, Outcome, advice_survives_hope, does_more_for, is_at_most, is_better, is_first_best, is_gain,
  is_ruled_out, keeps_all_workable,
}

// A batch's graph of conflicts grows with the square of its size.
const batch_size = 256

// A move's position, and each program's number of timetables once it's made.
pub data Best { at: Size, counts: List<Nat> }

data Estimates {
  outcomes: List<Outcome>,      // for each move, the best that it could do
  uncounted: List<List<Size>>,  // for each move, the programs that aren't exact, in counting order
}

spec fn Estimates.are_fair(self, catalog: Catalog) -> Bool {
  @outcomes.size == catalog.moves.size
    and @uncounted.size == catalog.moves.size
    and (every m, move in catalog.moves {
      @outcomes[m].counts.size == catalog.programs.size
        and is_first_objection(catalog, move.changes, @outcomes[m].objection)
    })
    and every m, move in catalog.moves, p, program in catalog.programs {
      (estimate, exact) =
        (@outcomes[m].counts[p].value(), catalog.timetable_count(program, move.changes))
      estimate == exact or (estimate > exact and @uncounted[m].has(p))
    }
}

pub fn best_move(catalog: Catalog, aim: Aim, today: [Nat]) -> Best? {
  proved require catalog.is_consistent() and are_counts(today, catalog, [])

  // The move is safe and an improvement, and its counts are exact.
  claim if result is some(best) {
    best.at < catalog.moves.size
      and are_counts(best.counts, catalog, catalog.moves[best.at].changes)
      and adds_no_double_booking(catalog, catalog.moves[best.at].changes)
      and leaves_no_self_clash(catalog, catalog.moves[best.at].changes)
      and keeps_all_workable(today, best.counts)
      and does_more_for(aim, best.counts, today)
  }

  // It's the advice that a full forecast would give.
  claim every outcomes: List<Outcome> {
    if are_outcomes(outcomes, catalog) { is_first_best(aim, today, outcomes, result?.at) }
  }

  var estimates = Estimates(catalog, aim, today), to_beat = copy today
  loop {
    // No estimate is too low, and only an uncounted one is too high.
    invariant estimates.are_fair(catalog)

    advice = ranking.recommend(aim, today, estimates.outcomes)
    proof exact_advice_is_right(catalog, aim, today, estimates, advice)
    leader = try advice
    next = estimates.uncounted[leader].first()
      else return Best { at: leader, counts: estimates.outcomes[leader].counts }

    // Once the leader is exact, no move that looks worse than it has to be counted at all.
    estimates.count_move(catalog, leader)
    outcome = estimates.outcomes[leader]
    if not is_ruled_out(today, outcome) and is_better(aim, outcome.counts, to_beat) {
      to_beat = outcome.counts
    }

    estimates.count_program(catalog, today, next, estimates.rivals(aim, next, today, to_beat))
  }
}

fn Estimates.new(catalog: Catalog, aim: Aim, today: [Nat]) -> Estimates {
  proved require catalog.is_consistent() and are_counts(today, catalog, [])
  claim result.are_fair(catalog)

  ceilings = catalog.programs.map(program => ceiling(catalog, program))
  uncounted = catalog.moves.map(move => {
    var touched = moves.programs_touched_by(catalog, move)
    touched.sort_with((a, b) => today[a].compare(today[b]) < 0)
    touched.sort_by(at => aim != :program(at))
    touched
  })

  prove every m, move in catalog.moves, p, program in catalog.programs {
    uncounted[m].has(p) or moves.is_untouched(catalog, program, move)
  }

  counts = uncounted.map(touched => {
    List.filled_by(today.size, at => if touched.has(at) { ceilings[at] } else { today[at] })
  })

  prove every move in catalog.moves, p, program in catalog.programs {
    catalog.timetable_count(program, move.changes) <= ceilings[p].value()
  }

  Estimates { outcomes: moves.outcomes_with(catalog, counts), uncounted }
}

// Each of a program's timetables is a different subset of its sections, wherever those meet.
fn ceiling(catalog: Catalog, program: Program) -> Nat {
  claim every move in catalog.moves {
    catalog.timetable_count(program, move.changes) <= result.value()
  }

  required = catalog.sections.count(section => program.components.has(section.component))
  prove every move in catalog.moves {
    catalog.timetable_count(program, move.changes) <= Int(2).power(required)
  } by {
    count_is_at_most(catalog, program, move.changes)
  }

  var subsets = Nat.from_u64(1)
  for done in 0..required {
    invariant subsets.value() == Int(2).power(done)

    subsets = subsets.add(subsets)
  }

  subsets
}

// Lists the moves that aren't yet counted for this program, and could help as much as `to_beat`.
fn Estimates.rivals(self, aim: Aim, program_at: Size, today: [Nat], to_beat: [Nat]) -> List<Size> {
  parallel.filter(List.filled_by(@outcomes.size, at => Size(at)), at => {
    @uncounted[at].has(program_at)
      and not is_ruled_out(today, @outcomes[at])
      and not is_better(aim, to_beat, @outcomes[at].counts)
      and is_gain(aim, @outcomes[at].counts, today)
  })
}

fn Estimates.count_move(edit self, catalog: Catalog, move_at: Size) {
  proved require catalog.is_consistent() and @are_fair(catalog)
  claim @are_fair(catalog)

  pairs = @uncounted[move_at].map(program_at => (move_at, program_at))
  totals = moves.count_pairs_from_scratch(catalog, pairs)
  for at, (m, p) in pairs { @record(catalog, m, p, totals[at]) }
}

fn Estimates.count_program(
  edit self,
  catalog: Catalog,
  today: [Nat],
  program_at: Size,
  rivals: [Size],
) {
  proved require catalog.is_consistent() and are_counts(today, catalog, []) and @are_fair(catalog)
  require program_at < catalog.programs.size
  claim @are_fair(catalog)

  batches = in_batches(catalog, rivals)
  var totals = List.filled(batches.size, List<Nat>())
  totals.parallel_each((at, edit counts) => {
    counts = moves.count_batch(catalog, program_at, today[program_at], batches[at])
  })

  for batch_at, batch in batches {
    for at, move_at in batch { @record(catalog, move_at, program_at, totals[batch_at][at]) }
  }
}

// Puts together the moves that change the same components.
fn in_batches(catalog: Catalog, positions: [Size]) -> List<List<Size>> {
  alike = positions.group_by(at => moves.components_of(catalog, catalog.moves[at])).values()
  alike.flat_map(group => group.chunks(batch_size).map(batch => copy batch))
}

// Only the claims read `catalog`.
fn Estimates.record(edit self, catalog: Catalog, move_at: Size, program_at: Size, count: Nat) {
  proved require @are_fair(catalog)
    and move_at < catalog.moves.size
    and program_at < catalog.programs.size
  proved require count.value()
    == catalog.timetable_count(catalog.programs[program_at], catalog.moves[move_at].changes)
  claim @are_fair(catalog)

  @outcomes[move_at].counts[program_at] = count
  @uncounted[move_at].retain(at => at != program_at)
}
