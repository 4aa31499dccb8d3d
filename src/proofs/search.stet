// Why the best-looking move is the best, once its own counts are exact.

part of search

proof fn exact_advice_is_right(
  catalog: Catalog,
  today: [Nat],
  estimates: Estimates,
  advice: Size?,
) {
  require estimates.are_fair(catalog), is_first_best(today, estimates.outcomes, advice)
  require if advice is some(at) { at < catalog.moves.size }

  spec is_exact = if advice is some(at) { estimates.uncounted[at].is_empty() } else { true }
  claim every outcomes: List<Outcome> {
    if is_exact and are_outcomes(outcomes, catalog) { is_first_best(today, outcomes, advice) }
  } by {
    prove every at, outcome in outcomes {
      is_at_most(outcome.counts, estimates.outcomes[at].counts)
    }

    prove every at, outcome in outcomes {
      (outcome.double_booking is none) == (estimates.outcomes[at].double_booking is none)
    }

    advice_survives_hope(today, estimates.outcomes, outcomes, advice)
  }
}
