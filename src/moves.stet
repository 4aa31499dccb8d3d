// Works out what each proposed move would do, if it were the only one made.
//
// `forecast` counts every move for every program. A caller that wants fewer can use:
// - `counts_today`, for every program with no move made,
// - `count_batch`, for one program after each of several moves, which may share one pass, and
// - `count_pairs_from_scratch`, for any pairs of a move and a program, which share no work.

import big { Nat }
import parallel
import ./catalog { Catalog, Change, ComponentId, Move, Program, other_changes_leave_the_count }
import ./choices { Choices, count_in_one_pass }
import ./objections { first_objection, is_first_objection }
import ./ranking { Aim, Outcome }

// Each program's number of timetables today, and each move's outcome.
pub data Forecast { today: List<Nat>, outcomes: List<Outcome> }

pub spec fn are_counts(counts: [Nat], catalog: Catalog, changes: [Change]) -> Bool {
  counts.size == catalog.programs.size and every at, program in catalog.programs {
    counts[at].value() == catalog.timetable_count(program, changes)
  }
}

// These are the outcomes of the catalog's moves.
pub spec fn are_outcomes(outcomes: [Outcome], catalog: Catalog) -> Bool {
  outcomes.size == catalog.moves.size and every at, move in catalog.moves {
    are_counts(outcomes[at].counts, catalog, move.changes)
      and is_first_objection(catalog, move.changes, outcomes[at].objection)
  }
}

pub spec fn is_untouched(catalog: Catalog, program: Program, move: Move) -> Bool {
  catalog.timetable_count(program, move.changes) == catalog.timetable_count(program, [])
}

// If a program is named, it has more timetables with the changes in `after` than those in `before`.
pub spec fn helps_the_named(catalog: Catalog, aim: Aim, before: [Change], after: [Change]) -> Bool {
  :program(named) = aim else return true
  catalog.programs.get(named) is some(program)
    and catalog.timetable_count(program, after) > catalog.timetable_count(program, before)
}

pub fn counts_today(catalog: Catalog) -> List<Nat> {
  proved require catalog.is_consistent()
  claim are_counts(result, catalog, [])

  parallel.map(catalog.programs, program => count_from_scratch(catalog, program, []))
}

pub fn forecast(catalog: Catalog) -> Forecast {
  proved require catalog.is_consistent()
  claim are_counts(result.today, catalog, [])
  claim are_outcomes(result.outcomes, catalog)

  today = counts_today(catalog)
  Forecast { today, outcomes: outcomes_with(catalog, count_all_moves(catalog, today)) }
}

// Puts each move's first objection beside its counts.
pub fn outcomes_with(catalog: Catalog, take counts: List<List<Nat>>) -> List<Outcome> {
  proved require catalog.is_consistent() and counts.size == catalog.moves.size
  claim result.size == catalog.moves.size and every at, move in catalog.moves {
    result[at].counts == (old counts)[at]
      and is_first_objection(catalog, move.changes, result[at].objection)
  }

  found = parallel.map(catalog.moves, move => first_objection(catalog, move))
  var outcomes = List<Outcome>()
  for at, move_counts in take counts {
    outcomes.push(Outcome { counts: move_counts, objection: found[at] })
  }

  outcomes
}

// Returns each move's counts. Only the programs that it touches are counted again.
fn count_all_moves(catalog: Catalog, today: List<Nat>) -> List<List<Nat>> {
  proved require catalog.is_consistent() and are_counts(today, catalog, [])
  claim result.size == catalog.moves.size
    and every at, move in catalog.moves { are_counts(result[at], catalog, move.changes) }

  pairs = touched_pairs(catalog)
  filled_in(catalog.moves.size, today, pairs, count_pairs_from_scratch(catalog, pairs))
}

// Counts the timetables for each pair of a move's position and a program's.
pub fn count_pairs_from_scratch(catalog: Catalog, pairs: [(Size, Size)]) -> List<Nat> {
  proved require catalog.is_consistent()
  claim result.size == pairs.size and every at, (m, p) in pairs {
    m < catalog.moves.size
      and p < catalog.programs.size
      and result[at].value()
        == catalog.timetable_count(catalog.programs[p], catalog.moves[m].changes)
  }

  // The prover can't follow parallel.map here.
  var counts = List.filled(pairs.size, Nat.zero())
  counts.parallel_each((at, edit count) => {
    (move_at, program_at) = pairs[at]
    count =
      count_from_scratch(catalog, catalog.programs[program_at], catalog.moves[move_at].changes)
  })

  counts
}

// Gives each move today's counts, apart from those that were counted again.
fn filled_in(
  move_count: Size,
  today: List<Nat>,
  pairs: [(Size, Size)],
  totals: [Nat],
) -> List<List<Nat>> {
  claim result.size == move_count and every outcome in result { outcome.size == today.size }
  claim every m in 0..move_count, p in 0..today.size {
    if pairs.has((m, p)) {
      any at in 0..pairs.size { pairs[at] == (m, p) and result[m][p] == totals[at] }
    } else {
      result[m][p] == today[p]
    }
  }

  var outcomes = List.filled(move_count, today)
  for at, (move_at, program_at) in pairs { outcomes[move_at][program_at] = totals[at] }
  outcomes
}

// Pairs each move's position with that of each program that requires a section that it changes.
fn touched_pairs(catalog: Catalog) -> List<(Size, Size)> {
  proved require catalog.is_consistent()
  claim every m, move in catalog.moves, p, program in catalog.programs {
    result.has((m, p)) or is_untouched(catalog, program, move)
  }

  var pairs = List<(Size, Size)>()
  for move_at, move in catalog.moves {
    for program_at in programs_touched_by(catalog, move) { pairs.push((move_at, program_at)) }
  }

  pairs
}

// Returns the position of each program that requires a section that the move changes.
pub fn programs_touched_by(catalog: Catalog, move: Move) -> List<Size> {
  proved require catalog.is_consistent()
  claim every at, program in catalog.programs {
    result.has(at) or is_untouched(catalog, program, move)
  }

  var touched = List<Size>()
  changed = components_of(catalog, move)
  for at, program in catalog.programs {
    if changed.any(id => program.components.has(id)) {
      touched.push(at)
    } else {
      proof other_changes_leave_the_count(catalog, program, move.changes)
    }
  }

  touched
}

// Lists the component of each section that the move changes.
pub fn components_of(catalog: Catalog, move: Move) -> List<ComponentId> {
  move.changes.map(change => catalog.sections[change.section].component)
}

// Returns a program's total after each of the moves at these positions, given its total today. It's
// much quicker if each changes one section, and those are of one component.
pub fn count_batch(catalog: Catalog, program_at: Size, today: Nat, batch: [Size]) -> List<Nat> {
  proved require catalog.is_consistent() and program_at < catalog.programs.size
  proved require today.value() == catalog.timetable_count(catalog.programs[program_at], [])
  claim result.size == batch.size and every at, move_at in batch {
    move_at < catalog.moves.size
      and result[at].value()
        == catalog.timetable_count(catalog.programs[program_at], catalog.moves[move_at].changes)
  }

  program = catalog.programs[program_at]
  changed = batch.map(at => components_of(catalog, catalog.moves[at]))
  if changed is [[component], _, ..]
      and changed.all(it => it == [component])
      and program.components.has(component) {
    changes = batch.map(at => catalog.moves[at].changes[0])
    count_in_one_pass(catalog, program, today, changes)
  } else {
    count_pairs_from_scratch(catalog, batch.map(move_at => (move_at, program_at)))
  }
}

fn count_from_scratch(catalog: Catalog, program: Program, changes: [Change]) -> Nat {
  proved require catalog.is_consistent() and catalog.offers(program)
  claim result.value() == catalog.timetable_count(program, changes)

  var choices = Choices(catalog, program, changes)
  choices.total()
}
