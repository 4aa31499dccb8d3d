import ./candidates { candidates }
import ./drawing { fixed_seeds, random_file }
import ./entries { File }
import ./model
import ./office

test "the total is the number of timetables that the model lists" (seed: u64) {
  expect_totals_as_listed(random_file(seed))
}

test "the total is the model's in the files that reach the rarer rules" {
  for seed in fixed_seeds { expect_totals_as_listed(random_file(seed)) }
}

fn expect_totals_as_listed(file: File) {
  catalog = office.build_catalog(file)
  for at, program in catalog.programs {
    var choices = Choices(catalog, program)
    expect "{choices.total()}" == "{model.timetables(file, file.programs[at]).size}"
  }
}

test "the shares and the example agree with the model's timetables" (seed: u64) {
  file = random_file(seed)
  catalog = office.build_catalog(file)
  for at, program in catalog.programs {
    timetables = model.timetables(file, file.programs[at])
    var choices = Choices(catalog, program)
    shares = choices.shares()
    expect shares.map(share => share.section)
      == catalog.sections.filter(section => program.components.has(section.component))
    for share in shares {
      expect "{share.count}" == "{timetables.count(it => holds(it, catalog, share.section))}"
    }

    if choices.example() is some(example) {
      expect timetables.any(it => example.all(section => holds(it, catalog, section)))
    } else {
      expect timetables.is_empty()
    }
  }
}

fn holds(timetable: [model.Pick], catalog: Catalog, section: Section) -> Bool {
  model.has_section(timetable, catalog.components[section.component].course, section.name)
}

test "the free days agree with the model's timetables" (seed: u64) {
  file = random_file(seed)
  catalog = office.build_catalog(file)
  for at, program in catalog.programs {
    timetables = model.timetables(file, file.programs[at])
    var choices = Choices(catalog, program)
    for day in Day.all {
      expect "{choices.leaving_free(day)}" == "{timetables.count(it => model.is_free(it, day))}"
    }

    with_free_day = timetables.count(it => Day.all[..5].any(day => model.is_free(it, day)))
    expect "{choices.leaving_a_weekday_free()}" == "{with_free_day}"
  }
}

test "changes that are counted together get the totals that they get alone" (seed: u64) {
  catalog = office.build_catalog(random_file(seed))

  // Each change comes twice, and some leave their sections as they are.
  drawn = candidates(catalog).flat_map(move => move.changes)
  idle = catalog.sections
    .filter(it => not it.meetings.is_empty())
    .map(it => Change { section: it.id, meetings: it.meetings })
  all = drawn + idle + drawn
  for program in catalog.programs {
    for component in program.components {
      changes = all.filter(change => catalog.changed(change).component == component)
      expect count_in_one_pass(catalog, program, total_after(catalog, program, []), changes)
        == changes.map(change => total_after(catalog, program, [change]))
    }
  }
}

fn total_after(catalog: Catalog, program: Program, changes: [Change]) -> Nat {
  var choices = Choices(catalog, program, changes)
  choices.total()
}
