// Why comparing sorted counts tells which outcome improves on the other.

part of ranking

proof fn same_start(a: [Nat], b: [Nat], left: [Nat], right: [Nat], size: Int, level: Nat) {
  require is_permutation(left, a), is_permutation(right, b)
  require 0 <= size <= left.size, left.size == right.size
  require every at in 0..size { left[at].value() == right[at].value() }
  claim held_to(a, level) - held_to(left[size..], level)
    == held_to(b, level) - held_to(right[size..], level)
}

proof fn first_difference(a: [Nat], b: [Nat], left: [Nat], right: [Nat], at: Int) {
  require is_permutation(left, a), is_permutation(right, b), is_ascending(left), is_ascending(right)
  require 0 <= at < left.size, left.size == right.size, left[at].value() > right[at].value()
  require every earlier in 0..at { left[earlier].value() == right[earlier].value() }
  claim improves_on(a, b) and not improves_on(b, a)

  prove every level: Nat {
    if level.value() < right[at].value() { held_to(a, level) == held_to(b, level) }
  } by {
    same_start(a, b, left, right, at, level)
  }

  same_start(a, b, left, right, at, right[at])
  prove held_to(left[at..], right[at]) == 0 and held_to(right[at..], right[at]) > 0
}

// If two outcomes differ at some level, there's a lowest one where they do.
proof fn one_improves(a: [Nat], b: [Nat], level: Nat) {
  decreases level.value()
  require held_to(a, level) != held_to(b, level)
  claim improves_on(a, b) or improves_on(b, a)

  prove every lower: Nat {
    if lower.value() < level.value() and held_to(a, lower) != held_to(b, lower) {
      improves_on(a, b) or improves_on(b, a)
    }
  } by {
    one_improves(a, b, lower)
  }
}

// These two say that improving is an order, in which outcomes may tie.
proof fn only_one_improves(a: [Nat], b: [Nat]) {
  about improves_on(a, b)
  claim not (improves_on(a, b) and improves_on(b, a))
}

proof fn improves_by_way_of(a: [Nat], b: [Nat], c: [Nat]) {
  claim if improves_on(a, c) { improves_on(a, b) or improves_on(b, c) }

  if improves_on(a, c) and not improves_on(a, b) {
    prove every x: Nat {
      if improves_at(a, c, x) { improves_on(b, c) }
    } by {
      if improves_on(b, a) {
        prove every y: Nat {
          if improves_at(b, a, y) { improves_at(b, c, x) or improves_at(b, c, y) }
        }
      } else {
        prove every y: Nat { held_to(a, y) == held_to(b, y) } by {
          if held_to(a, y) != held_to(b, y) { one_improves(a, b, y) }
        }
      }
    }
  }
}

proof fn outranks_by_way_of(aim: Aim, a: [Nat], b: [Nat], c: [Nat]) {
  require a.size == b.size, b.size == c.size
  claim if outranks(aim, a, c) { outranks(aim, a, b) or outranks(aim, b, c) }

  improves_by_way_of(a, b, c)
}

// No program has more timetables in `a` than in `b`.
pub spec fn is_at_most(a: [Nat], b: [Nat]) -> Bool {
  a.size == b.size and every at in 0..a.size { a[at].value() <= b[at].value() }
}

proof fn more_is_no_worse(a: [Nat], b: [Nat]) {
  require is_at_most(a, b)
  claim not improves_on(a, b)
}

// A lead is kept if the leader gains timetables, or the other loses some.
proof fn lead_is_kept(aim: Aim, a: [Nat], b: [Nat], more: [Nat], less: [Nat]) {
  require is_at_most(a, more), is_at_most(less, b)
  claim if outranks(aim, a, b) { outranks(aim, more, less) }

  // The leader's gain keeps it ahead of `b`.
  more_is_no_worse(a, more)
  improves_by_way_of(a, more, b)

  // The same goes for the other side.
  more_is_no_worse(less, b)
  improves_by_way_of(more, less, b)  // So `more` is ahead of `less` too.
}

// The advice is the same if the outcomes that aren't chosen are made to look better than they are.
pub proof fn advice_survives_hope(
  aim: Aim,
  today: [Nat],
  hopes: [Outcome],
  outcomes: [Outcome],
  chosen: Size?,
) {
  require hopes.size == outcomes.size, is_first_best(aim, today, hopes, chosen)
  require every at, outcome in outcomes {
    is_at_most(outcome.counts, hopes[at].counts)
      and (outcome.objection is none) == (hopes[at].objection is none)
  }

  require if chosen is some(best) {
    best < hopes.size and is_at_most(hopes[best].counts, outcomes[best].counts)
  }

  claim is_first_best(aim, today, outcomes, chosen)

  if chosen is some(best) {
    prove every at, outcome in outcomes {
      (if outranks(aim, outcome.counts, outcomes[best].counts) {
        outranks(aim, hopes[at].counts, hopes[best].counts)
      })
        and if outranks(aim, hopes[best].counts, hopes[at].counts) {
          outranks(aim, outcomes[best].counts, outcome.counts)
        }
    } by {
      lead_is_kept(aim, outcome.counts, outcomes[best].counts, hopes[at].counts, hopes[best].counts)
    }
  }
}
