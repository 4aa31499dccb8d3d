import ./drawing { fixed_seeds, random_file }
import ./entries { File }
import ./model
import ./office

// The model's double-bookings come before its sections that clash with themselves.
fn expect_objections_as_listed(file: File) {
  catalog = office.build_catalog(file)
  for at, move in catalog.moves {
    found = first_objection(catalog, move).map(objection => match objection {
      :double_booking((a, b)) => {
        "{catalog.label(catalog.sections[a])} and {catalog.label(catalog.sections[b])}"
      }
      :self_clash(id) => catalog.label(catalog.sections[id])
    })

    entry = file.moves[at]
    listed = model.new_double_bookings(file, entry) + model.self_clashes(file, entry)
    expect found == listed.first()
  }
}

test "a move's objection is the first that the model finds" (seed: u64) {
  expect_objections_as_listed(random_file(seed))
}

test "a move's objection is the model's first in the files that reach the rarer rules" {
  for seed in fixed_seeds { expect_objections_as_listed(random_file(seed)) }
}
