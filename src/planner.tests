import ./drawing { fixed_seeds, random_file }
import ./entries { File }
import ./model
import ./office

fn expect_plan_as_listed(file: File, named: Size?, limit: StepLimit) {
  aim: Aim = if named is some(at) { :program(at) } else { :worst_served }
  found = plan(office.build_catalog(file), aim, limit)
  expected = model.plan(file, named, limit)
  expect found.steps.map(step => step.move.name) == expected.map(move => move.name)
  expect found.today.map(count => "{count}") == model.totals(file).map(count => "{count}")

  // Wherever the office stops, the counts are exact, and no harm has been done on the way.
  var now = copy file
  for at, step in found.steps {
    before = model.totals(now)
    now = model.after_move(now, expected[at])
    after = model.totals(now)
    expect step.counts.map(count => "{count}") == after.map(count => "{count}")
    if named is some(program) { expect after[program] > before[program] }
    expect every program in 0..after.size { before[program] == 0 or after[program] > 0 }
    expect Set.of(model.double_bookings(file)).has_all(Set.of(model.double_bookings(now)))
  }
}

type FewSteps = Int where 1 <= it <= 6

test "a plan has the model's steps and counts" (seed: u64, limit: FewSteps) {
  expect_plan_as_listed(random_file(seed), none, limit)
}

test "a plan is the model's in the fixed files, which reach long plans and both kinds of candidate" {
  var long_plans = 0, own_moves = 0
  for seed in fixed_seeds {
    file = random_file(seed)
    expect_plan_as_listed(file, none, 4)
    steps = plan(office.build_catalog(file), :worst_served, 4).steps
    if steps.size >= 3 { long_plans += 1 }
    own_moves += steps[min(1, steps.size)..].count(step => step.move.name.starts_with("m"))
  }

  expect long_plans >= 20 and own_moves >= 10
}

type ProgramPosition = Int where 0 <= it <= 2

test "a plan for a named program has the model's steps and counts" (
  seed: u64,
  named: ProgramPosition,
  limit: FewSteps,
) {
  expect_plan_as_listed(random_file(seed), named, limit)
}

test "a plan for a named program is the model's in the fixed files, where the name often matters" {
  set_time_limit(120s)
  var changed_plans = 0
  for seed in fixed_seeds {
    file = random_file(seed)
    catalog = office.build_catalog(file)
    usual = plan(catalog, :worst_served, 4).steps
    for named in 0..file.programs.size {
      expect_plan_as_listed(file, named, 4)
      steps = plan(catalog, :program(named), 4).steps
      if steps.size >= 2 and steps[..] != usual.first_items(steps.size) { changed_plans += 1 }
    }
  }

  expect changed_plans >= 10
}
