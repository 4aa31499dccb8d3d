import ./candidates { candidates }
import ./drawing { random_file }
import ./office

test "the best move is the one that's recommended when every candidate is counted in full" (
  seed: u64,
) {
  aim = each(Aim.worst_served, :program(0), :program(1), :program(2))
  read = office.build_catalog(random_file(seed))
  catalog = Catalog { ..read, moves: candidates(read) }
  moves.Forecast { today, outcomes } = moves.forecast(catalog)
  expected = ranking.recommend(aim, today, outcomes)
    .map(best => Best { at: best, counts: outcomes[best].counts })
  expect best_move(catalog, aim, today) == expected
}
