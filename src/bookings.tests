import ./model
import ./office

fn expect_pairs_as_listed(file: office.File) {
  catalog = office.build_catalog(file)
  for at, move in catalog.moves {
    found = first_new_double_booking(catalog, move).map(((a, b)) => {
      "{catalog.label(catalog.sections[a])} and {catalog.label(catalog.sections[b])}"
    })

    expect found == model.new_double_bookings(file, file.moves[at]).first()
  }
}

test "the pair is the first that the model finds after the move, and not before" (seed: u64) {
  expect_pairs_as_listed(model.random_file(seed))
}

test "so it is in the files that are known to reach the rarer rules" {
  for seed in model.fixed_seeds { expect_pairs_as_listed(model.random_file(seed)) }
}
