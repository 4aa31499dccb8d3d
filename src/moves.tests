import ./drawing { random_file }
import ./model
import ./office
import ./ranking

fn as_nats(counts: [Int]) -> List<Nat> { counts.map(count => Nat.from_u64(u64(count))) }

test "each outcome is what the model counts in a file that has the move made" (seed: u64) {
  file = random_file(seed)
  found = forecast(office.build_catalog(file))
  today = as_nats(model.totals(file))
  outcomes = file.moves.map(move => as_nats(model.totals(model.after_move(file, move))))
  expect found.today == today and found.outcomes.map(outcome => outcome.counts) == outcomes

  if ranking.recommend(:worst_served, found.today, found.outcomes) is some(best) {
    for at, count in today { expect count.is_zero() or not outcomes[best][at].is_zero() }
  }
}
