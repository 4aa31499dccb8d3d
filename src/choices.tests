import ./model
import ./office

test "the total is the number of timetables that the model lists" (seed: u64) {
  file = model.random_file(seed)
  catalog = office.build_catalog(file)
  for at, program in catalog.programs {
    var choices = Choices(catalog, program)
    expect "{choices.total()}" == "{model.timetables(file, file.programs[at]).size}"
  }
}
