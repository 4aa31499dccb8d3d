// Why a step that's sound after the earlier ones is sound from today.

part of planner

// `now` is the catalog with these changes made, and has no move that touches their sections.
spec fn is_after(now: Catalog, catalog: Catalog, changes: [Change]) -> Bool {
  now.sections == catalog.sections_after(changes)
    and identical(now.walks, catalog.walks)
    and now.programs == catalog.programs
    and every move in now.moves, a in move.changes, b in changes { a.section != b.section }
}

proof fn step_is_sound(
  catalog: Catalog,
  aim: Aim,
  now: Catalog,
  earlier: [Step],
  counts: [Nat],
  step: Step,
) {
  spec before = changes_in(earlier)

  require is_after(now, catalog, before),
    adds_no_double_booking(catalog, before),
    now.moves.has(step.move)
  require are_counts(counts, now, []), are_counts(step.counts, now, step.move.changes)
  require ranking.keeps_all_workable(counts, step.counts),
    ranking.does_more_for(aim, step.counts, counts),
    adds_no_double_booking(now, step.move.changes),
    leaves_no_self_clash(now, step.move.changes)

  claim now.sections_after(step.move.changes) == catalog.sections_after(step.move.changes + before)
  claim is_sound(catalog, aim, earlier, step)

  prove now.sections_after([]) == catalog.sections_after(before)
}
