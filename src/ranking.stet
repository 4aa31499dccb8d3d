// Judges proposed moves by their outcomes.

part proofs/ranking

import big { Nat }
import ./objections { Objection }

pub data Outcome {
  counts: List<Nat>,             // each program's number of timetables, in the file's order
  objection: Objection? = none,  // what rules the move out, whatever its counts are
}

// Whom the advice is for: whichever program is worst served, or the one at this position.
pub type Aim = worst_served | program(Size)

pub type Verdict = better | even | worse | strands | refused(Objection)

// Whether a program that has a timetable today would be left with none.
fn is_stranded(today: Nat, after: Nat) -> Bool { not today.is_zero() and after.is_zero() }

fn strands_anyone(today: [Nat], after: [Nat]) -> Bool {
  require after.size == today.size
  claim result == not keeps_all_workable(today, after)

  any at in 0..today.size { is_stranded(today[at], after[at]) }
}

pub fn is_ruled_out(today: [Nat], outcome: Outcome) -> Bool {
  require outcome.counts.size == today.size
  claim result == not is_safe(today, outcome)

  outcome.objection is not none or strands_anyone(today, outcome.counts)
}

pub fn ascending(outcome: [Nat]) -> List<Nat> {
  claim is_permutation(result, outcome)
  claim every count in outcome { result[0].value() <= count.value() }
  claim is_ascending(result)

  var counts = copy outcome
  counts.sort_with((a, b) => a.compare(b) < 0)
  counts
}

// Compares the worst-served program in each outcome, then the next worst if those tie, and so on.
fn is_fairer(a: [Nat], b: [Nat]) -> Bool {
  require a.size == b.size
  claim result == improves_on(a, b)
  claim if result { serves_worst_as_well(a, b) } else { serves_worst_as_well(b, a) }

  left = ascending(a)
  right = ascending(b)
  for at in 0..left.size {
    order = left[at].compare(right[at])
    proof if order > 0 { first_difference(a, b, left, right, at) }
    proof if order < 0 { first_difference(b, a, right, left, at) }
    if order != 0 { return order > 0 }
  }

  prove every level: Nat { held_to(a, level) == held_to(b, level) } by {
    same_start(a, b, left, right, left.size, level)
  }

  false
}

// Whether going from `before` to `after` helps whomever the advice is for.
pub fn is_gain(aim: Aim, after: [Nat], before: [Nat]) -> Bool {
  require after.size == before.size, aim.is_among(before.size)
  claim result == does_more_for(aim, after, before)

  match aim {
    :worst_served => is_fairer(after, before)
    :program(named) => after[named].compare(before[named]) > 0
  }
}

// The named program's count decides, if there's one and it differs. Otherwise the worst served do.
pub fn is_better(aim: Aim, a: [Nat], b: [Nat]) -> Bool {
  require a.size == b.size, aim.is_among(a.size)
  claim result == outranks(aim, a, b)

  order = if aim is :program(named) { a[named].compare(b[named]) } else { 0 }
  if order == 0 { is_fairer(a, b) } else { order > 0 }
}

pub fn verdict(aim: Aim, today: [Nat], outcome: Outcome) -> Verdict {
  require outcome.counts.size == today.size, aim.is_among(today.size)
  claim (result == :strands) == not keeps_all_workable(today, outcome.counts)
  claim (result == :better)
    == (is_safe(today, outcome) and does_more_for(aim, outcome.counts, today))
  claim (result == :worse)
    == (is_safe(today, outcome) and does_more_for(aim, today, outcome.counts))
  claim if keeps_all_workable(today, outcome.counts) {
    if result is :refused(it) { outcome.objection == it } else { outcome.objection is none }
  }

  after = outcome.counts
  if strands_anyone(today, after) { return :strands }
  if outcome.objection is some(objection) { return :refused(objection) }
  if is_gain(aim, after, today) {
    :better
  } else if is_gain(aim, today, after) {
    :worse
  } else {
    :even
  }
}

// Returns the outcomes' positions, best first. Those that are ruled out come last.
pub fn rank(aim: Aim, today: [Nat], outcomes: [Outcome]) -> List<Size> {
  require outcomes.all(outcome => outcome.counts.size == today.size), aim.is_among(today.size)
  claim result.size == outcomes.size and every at in 0..outcomes.size { result.has(at) }
  claim every j in 0..result.size, i in 0..j {
    higher = outcomes[result[i]]
    lower = outcomes[result[j]]
    if is_safe(today, lower) {
      is_safe(today, higher) and not outranks(aim, lower.counts, higher.counts)
    }
  }

  is_unsafe = outcomes.map(outcome => is_ruled_out(today, outcome))
  counts = outcomes.map(outcome => outcome.counts)
  var order = List.filled_by(outcomes.size, at => Size(at))
  prove every a in counts, b in counts, c in counts {
    if outranks(aim, a, c) { outranks(aim, a, b) or outranks(aim, b, c) }
  } by {
    outranks_by_way_of(aim, a, b, c)
  }

  prove every at in 0..outcomes.size { is_unsafe[at] == not is_safe(today, outcomes[at]) }

  prove every a in counts, b in counts { is_better(aim, a, b) == outranks(aim, a, b) }
  prove is_strict_weak_order(order, (a, b) => {
    if is_unsafe[a] == is_unsafe[b] { is_better(aim, counts[a], counts[b]) } else { is_unsafe[b] }
  })

  order.sort_with((a, b) => {
    if is_unsafe[a] == is_unsafe[b] { is_better(aim, counts[a], counts[b]) } else { is_unsafe[b] }
  })

  order
}

// Returns the position of the best safe outcome, or none if no safe one is better than today.
pub fn recommend(aim: Aim, today: [Nat], outcomes: [Outcome]) -> Size? {
  require every outcome in outcomes { outcome.counts.size == today.size }
  require aim.is_among(today.size)

  // No program that has a timetable is left with none, there's no objection to the move, and
  // whoever the advice is for is no worse off.
  claim if result is some(at) {
    at < outcomes.size
      and keeps_all_workable(today, outcomes[at].counts)
      and outcomes[at].objection is none
      and serves_as_well(aim, outcomes[at].counts, today)
  }

  // No safe move does more for them than following this advice does.
  claim every other in outcomes {
    if is_safe(today, other) {
      if result is some(at) {
        serves_as_well(aim, outcomes[at].counts, other.counts)
      } else {
        serves_as_well(aim, today, other.counts)
      }
    }
  }

  // A move is recommended exactly when a safe one improves on today, and it's the first of the
  // best.
  claim if result is some(at) { does_more_for(aim, outcomes[at].counts, today) }
  claim is_first_best(aim, today, outcomes, result)

  // The office is never sent to make a move that helps nobody.
  claim if result is some(at) {
    any program in 0..today.size {
      outcomes[at].counts[program].value() > today[program].value()
    }
  }

  var best: Size? = none
  for at, outcome in outcomes {
    // The best so far is the advice for the outcomes that have been seen.
    invariant is_first_best(aim, today, outcomes[..at], best)

    if is_ruled_out(today, outcome) { continue }
    to_beat = if best is some(earlier) { outcomes[earlier].counts[..] } else { today }
    prove every other in outcomes {
      if outranks(aim, outcome.counts, to_beat) and not outranks(aim, other.counts, to_beat) {
        outranks(aim, outcome.counts, other.counts)
      }
    } by {
      outranks_by_way_of(aim, outcome.counts, other.counts, to_beat)
    }

    // A move can outrank today on a tie for the named program, without helping it.
    if is_better(aim, outcome.counts, to_beat) and is_gain(aim, outcome.counts, today) { best = at }
  }

  best
}

pub spec fn is_safe(today: [Nat], outcome: Outcome) -> Bool {
  keeps_all_workable(today, outcome.counts) and outcome.objection is none
}

pub spec fn keeps_all_workable(today: [Nat], after: [Nat]) -> Bool {
  after.size == today.size and every at in 0..today.size {
    if today[at].value() > 0 { after[at].value() > 0 }
  }
}

// No safe outcome outranks the chosen one, and no earlier one ties. If none is chosen, none helps.
pub spec fn is_first_best(aim: Aim, today: [Nat], outcomes: [Outcome], chosen: Size?) -> Bool {
  every at, other in outcomes {
    if is_safe(today, other) {
      if chosen is some(best) {
        best < outcomes.size
          and not outranks(aim, other.counts, outcomes[best].counts)
          and (best <= at or outranks(aim, outcomes[best].counts, other.counts))
      } else {
        not does_more_for(aim, other.counts, today)
      }
    }
  }
}

pub fn Aim.is_among(self, program_count: Size) -> Bool {
  self is not :program(named) or named < program_count
}

pub spec fn does_more_for(aim: Aim, a: [Nat], b: [Nat]) -> Bool {
  :program(named) = aim else return improves_on(a, b)
  named < a.size and named < b.size and a[named].value() > b[named].value()
}

// Where neither does more for whomever the advice is for, they go by the worst served.
pub spec fn outranks(aim: Aim, a: [Nat], b: [Nat]) -> Bool {
  does_more_for(aim, a, b) or (not does_more_for(aim, b, a) and improves_on(a, b))
}

// Whoever the advice is for has at least as many timetables in `a` as in `b`.
pub spec fn serves_as_well(aim: Aim, a: [Nat], b: [Nat]) -> Bool {
  :program(named) = aim else return serves_worst_as_well(a, b)
  named < a.size and named < b.size and a[named].value() >= b[named].value()
}

// Every program in `a` has at least as many timetables as the worst served in `b`.
pub spec fn serves_worst_as_well(a: [Nat], b: [Nat]) -> Bool {
  every count in a {
    any other in b { other.value() <= count.value() }
  }
}

pub spec fn is_ascending(counts: [Nat]) -> Bool {
  every j in 0..counts.size, i in 0..j { counts[i].value() <= counts[j].value() }
}

// The number of programs that have no more than this many timetables.
pub spec fn held_to(outcome: [Nat], level: Nat) -> Int {
  outcome.count(count => count.value() <= level.value())
}

// At the lowest level where the outcomes differ, `a` leaves fewer programs.
pub spec fn improves_on(a: [Nat], b: [Nat]) -> Bool {
  opaque
  any level: Nat { improves_at(a, b, level) }
}

pub spec fn improves_at(a: [Nat], b: [Nat], level: Nat) -> Bool {
  held_to(a, level) < held_to(b, level) and every lower: Nat {
    if lower.value() < level.value() { held_to(a, lower) == held_to(b, lower) }
  }
}
