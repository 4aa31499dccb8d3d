// Why the best-looking move is the best, once its own counts are exact.

part of search

proof fn exact_advice_is_right(
  catalog: Catalog,
  aim: Aim,
  today: [Nat],
  estimates: Estimates,
  advice: Size?,
) {
  require estimates.are_fair(catalog), is_first_best(aim, today, estimates.outcomes, advice)
  require if advice is some(at) { at < catalog.moves.size }

  spec is_exact = if advice is some(at) { estimates.uncounted[at].is_empty() } else { true }
  claim every outcomes: List<Outcome> {
    if is_exact and are_outcomes(outcomes, catalog) { is_first_best(aim, today, outcomes, advice) }
  } by {
    advice_survives_hope(aim, today, estimates.outcomes, outcomes, advice)
  }
}
