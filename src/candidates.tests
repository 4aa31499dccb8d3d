import ./drawing { random_file }
import ./entries { File }
import ./model
import ./office

test "the candidates are the moves that the model writes out, in its order" (seed: u64) {
  file = random_file(seed)
  written_out = File { ..file, moves: model.candidates(file) }
  expect candidates(office.build_catalog(file)) == office.build_catalog(written_out).moves
}

const labs = """
  \{"slots": [
     \{"days": ["fri"], "time": "14:00-17:00"}, \{"days": ["mon"], "time": "14:00-16:00"},
     \{"days": ["thu", "tue"], "time": "14:00-17:00"}, \{"days": ["mon"], "time": "9:00-12:00"}],
   "courses": [\{"name": "CHEM", "components": [\{"name": "lab", "sections": [
     \{"name": "L1", "meetings": [
       \{"days": ["wed"], "time": "09:00-12:00", "building": "Main", "weeks": "even"}]},
     \{"name": "L2", "meetings": [
       \{"days": ["mon", "wed"], "time": "09:00-12:00", "building": "Main"}]}]}]}],
   "programs": [\{"name": "Chemistry", "courses": ["CHEM"]}]}
  """

test "a section tries each slot of its shape, in its own weeks and then in the others" {
  expect candidates(office.read_catalog(labs)).map(move => move.name) == [
    "CHEM lab L1 to Fri 14:00-17:00, even weeks",
    "CHEM lab L1 to Fri 14:00-17:00, odd weeks",
    "CHEM lab L1 to Mon 09:00-12:00, even weeks",
    "CHEM lab L1 to Mon 09:00-12:00, odd weeks",
    "CHEM lab L2 to Tue Thu 14:00-17:00",
  ]
}
