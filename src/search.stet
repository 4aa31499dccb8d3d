// Finds the move that `moves` would recommend, without counting every move for every program.
//
// Until a move has been counted for a program that it touches, it's given as many timetables as the
// program could possibly have. So no move looks worse than it is, and the one that looks best is
// the best as soon as all its counts are exact. The worst-served programs settle most moves, and
// those are usually the quickest to count.

import big { Nat }
import parallel
import ./catalog { Catalog, Move, Program }
import ./moves
import ./ranking { Outcome, is_better, is_ruled_out }

// A batch's graph of conflicts grows with the square of its size.
const batch_size = 256

// A move, and each program's number of timetables once it's made.
pub data Step { move: Move, counts: List<Nat> }

data Estimates {
  outcomes: List<Outcome>,      // for each move, the best that it could do
  uncounted: List<List<Size>>,  // for each move, the programs that aren't exact, worst served first
}

pub fn best_step(catalog: Catalog, today: [Nat]) -> Step? {
  proved require catalog.is_consistent()

  var estimates = Estimates(catalog, today), to_beat = copy today
  loop {
    leader = try ranking.recommend(today, estimates.outcomes)
    worst = estimates.uncounted[leader].first()
      else return Step { move: catalog.moves[leader], counts: estimates.outcomes[leader].counts }

    // Once the leader is exact, no move that looks worse than it has to be counted at all.
    estimates.count_move(catalog, leader)
    outcome = estimates.outcomes[leader]
    if not is_ruled_out(today, outcome) and is_better(outcome.counts, to_beat) {
      to_beat = outcome.counts
    }

    estimates.count_program(catalog, today, worst, estimates.rivals(worst, today, to_beat))
  }
}

fn Estimates.new(catalog: Catalog, today: [Nat]) -> Estimates {
  proved require catalog.is_consistent()

  ceilings = catalog.programs.map(program => ceiling(catalog, program))
  uncounted = parallel.map(catalog.moves, move => {
    var touched = moves.programs_touched_by(catalog, move)
    touched.sort_with((a, b) => today[a].compare(today[b]) < 0)
    touched
  })

  counts = uncounted.map(touched => {
    List.filled_by(today.size, at => if touched.has(at) { ceilings[at] } else { today[at] })
  })

  Estimates { outcomes: moves.outcomes_with(catalog, counts), uncounted }
}

// Each of a program's timetables is a different subset of its sections, wherever those meet.
fn ceiling(catalog: Catalog, program: Program) -> Nat {
  Nat.from_u64(1).shl(catalog.sections.count(section => program.components.has(section.component)))
}

// Lists the moves that aren't yet counted for this program, and could do as well as `to_beat`.
fn Estimates.rivals(self, program_at: Size, today: [Nat], to_beat: [Nat]) -> List<Size> {
  parallel.filter(List.filled_by(@outcomes.size, at => Size(at)), at => {
    @uncounted[at].has(program_at)
      and not is_ruled_out(today, @outcomes[at])
      and not is_better(to_beat, @outcomes[at].counts)
  })
}

fn Estimates.count_move(edit self, catalog: Catalog, move_at: Size) {
  proved require catalog.is_consistent()

  programs = copy @uncounted[move_at]
  totals = moves.recount(catalog, programs.map(program_at => (move_at, program_at)))
  for at, program_at in programs { @record(move_at, program_at, totals[at]) }
}

fn Estimates.count_program(
  edit self,
  catalog: Catalog,
  today: [Nat],
  program_at: Size,
  rivals: [Size],
) {
  proved require catalog.is_consistent()

  alike = rivals.group_by(at => moves.components_of(catalog, catalog.moves[at])).values()
  batches = alike.flat_map(group => group.chunks(batch_size).map(batch => copy batch))
  totals = parallel.map(batches, batch => {
    moves.totals(
      catalog,
      catalog.programs[program_at],
      today[program_at],
      batch.map(at => catalog.moves[at]),
    )
  })

  for batch_at, batch in batches {
    for at, move_at in batch { @record(move_at, program_at, totals[batch_at][at]) }
  }
}

fn Estimates.record(edit self, move_at: Size, program_at: Size, count: Nat) {
  @outcomes[move_at].counts[program_at] = count
  @uncounted[move_at].retain(at => at != program_at)
}
