// Judges proposed moves. An outcome is each program's number of timetables, in the file's order.

import big { Nat }

pub table Verdict | label: Str {
  better          | "better than today"
  even            | "no better than today"
  worse           | "worse than today"
  strands         | "ruled out, since it takes away a program's last timetable"
}

// Whether a program that has a timetable today would be left with none.
fn is_stranded(today: Nat, after: Nat) -> Bool { not today.is_zero() and after.is_zero() }

fn strands_anyone(today: [Nat], after: [Nat]) -> Bool {
  require after.size == today.size
  claim result == not keeps_all_workable(today, after)

  any at in 0..today.size { is_stranded(today[at], after[at]) }
}

pub fn ascending(outcome: [Nat]) -> List<Nat> {
  claim is_permutation(result, outcome)
  claim every count in outcome { result[0].value() <= count.value() }

  var counts = copy outcome
  counts.sort_with((a, b) => a.compare(b) < 0)
  counts
}

// Compares the worst-served program in each outcome, then the next worst if those tie, and so on.
fn is_better(a: [Nat], b: [Nat]) -> Bool {
  require a.size == b.size
  claim if result { serves_worst_as_well(a, b) } else { serves_worst_as_well(b, a) }

  left = ascending(a)
  right = ascending(b)
  for at in 0..left.size {
    invariant at == 0 or left[0].value() == right[0].value()

    order = left[at].compare(right[at])
    if order != 0 { return order > 0 }
  }

  false
}

pub fn verdict(today: [Nat], after: [Nat]) -> Verdict {
  require after.size == today.size
  claim (result == :strands) == not keeps_all_workable(today, after)

  if strands_anyone(today, after) { return :strands }
  if is_better(after, today) { :better } else if is_better(today, after) { :worse } else { :even }
}

// Returns the outcomes' positions, best first. Those that strand a program come last.
pub fn rank(today: [Nat], outcomes: [List<Nat>]) -> List<Size> {
  require outcomes.all(outcome => outcome.size == today.size)

  is_unsafe = outcomes.map(outcome => strands_anyone(today, outcome))
  var order = List.filled_by(outcomes.size, at => Size(at))
  order.sort_with((a, b) => {
    if is_unsafe[a] == is_unsafe[b] { is_better(outcomes[a], outcomes[b]) } else { is_unsafe[b] }
  })

  order
}

// Returns the position of the best safe outcome, or none if no safe one is better than today.
pub fn recommend(today: [Nat], outcomes: [List<Nat>]) -> Size? {
  require every outcome in outcomes { outcome.size == today.size }

  // No program that has a timetable is left with none, and the worst served is no worse off.
  claim if result is some(at) {
    at < outcomes.size
      and keeps_all_workable(today, outcomes[at])
      and serves_worst_as_well(outcomes[at], today)
  }

  // No safe move does more for the worst served than following this advice does.
  claim every other in outcomes {
    if keeps_all_workable(today, other) {
      if result is some(at) {
        serves_worst_as_well(outcomes[at], other)
      } else {
        serves_worst_as_well(today, other)
      }
    }
  }

  var best: Size? = none
  for at, outcome in outcomes {
    if strands_anyone(today, outcome) { continue }
    to_beat = if best is some(earlier) { outcomes[earlier][..] } else { today }
    if is_better(outcome, to_beat) { best = at }
  }

  best
}

pub spec fn keeps_all_workable(today: [Nat], after: [Nat]) -> Bool {
  after.size == today.size and every at in 0..today.size {
    if today[at].value() > 0 { after[at].value() > 0 }
  }
}

// Every program in `a` has at least as many timetables as the worst served in `b`.
pub spec fn serves_worst_as_well(a: [Nat], b: [Nat]) -> Bool {
  every count in a {
    any other in b { other.value() <= count.value() }
  }
}
