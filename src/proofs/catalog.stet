// Why a program's sections are each listed once, and why no others affect its timetables.

part of catalog

proof fn each_is_listed_once(catalog: Catalog, components: [ComponentId]) {
  require are_grouped(catalog.sections, catalog.components), has_no_repeats(components)
  require every id in components { Int(id) < catalog.components.size }

  spec ids = components.flat_map(component => catalog.components[component].sections)
  claim has_no_repeats(ids)
  claim every id in ids {
    Int(id) < catalog.sections.size and components.has(catalog.sections[id].component)
  }

  claim every section in catalog.sections {
    if components.has(section.component) { ids.has(section.id) }
  }

  if components.size > 0 {
    each_is_listed_once(catalog, components[..components.size - 1])
  }
}

proof fn none_with_an_extra(
  offered: [Section],
  components: [ComponentId],
  walks: Walks,
  taken: [Section],
) {
  decreases offered.size
  require any section in taken { not components.has(section.component) }
  claim valid_timetables(offered, components, walks, taken).size == 0

  if offered.size > 0 {
    others = offered[..offered.size - 1]
    none_with_an_extra(others, components, walks, taken)
    none_with_an_extra(others, components, walks, taken + [offered[offered.size - 1]])
  }
}

proof fn only_required_sections_matter(
  a: [Section],
  b: [Section],
  components: [ComponentId],
  walks: Walks,
  taken: [Section],
) {
  decreases a.size
  require a.size == b.size
  require every at in 0..a.size {
    a[at] == b[at] or not (components.has(a[at].component) or components.has(b[at].component))
  }

  claim valid_timetables(a, components, walks, taken).size
    == valid_timetables(b, components, walks, taken).size

  if a.size > 0 {
    last = a.size - 1
    only_required_sections_matter(a[..last], b[..last], components, walks, taken)
    if a[last] == b[last] {
      only_required_sections_matter(a[..last], b[..last], components, walks, taken + [a[last]])
    } else {
      none_with_an_extra(a[..last], components, walks, taken + [a[last]])
    }
  }
}

// Changes to sections that a program doesn't require leave it as many timetables as it had.
pub proof fn other_changes_leave_the_count(catalog: Catalog, program: Program, changes: [Change]) {
  require catalog.is_consistent()
  require every change in changes {
    Int(change.section) < catalog.sections.size
      and not program.components.has(catalog.sections[change.section].component)
  }

  claim catalog.timetable_count(program, changes) == catalog.timetable_count(program, [])

  only_required_sections_matter(
    catalog.sections_after(changes),
    catalog.sections_after([]),
    program.components,
    catalog.walks,
    [],
  )
}

// Each required section is either in a timetable or not.
proof fn at_most_every_subset(
  offered: [Section],
  components: [ComponentId],
  walks: Walks,
  taken: [Section],
) {
  decreases offered.size
  claim valid_timetables(offered, components, walks, taken).size
    <= Int(2).power(offered.count(section => components.has(section.component)))

  if offered.size > 0 {
    (others, last) = (offered[..offered.size - 1], offered[offered.size - 1])
    at_most_every_subset(others, components, walks, taken)
    if components.has(last.component) {
      at_most_every_subset(others, components, walks, taken + [last])
    } else {
      none_with_an_extra(others, components, walks, taken + [last])
    }
  }
}

pub proof fn count_is_at_most(catalog: Catalog, program: Program, changes: [Change]) {
  spec required = catalog.sections.count(section => program.components.has(section.component))
  claim catalog.timetable_count(program, changes) <= Int(2).power(required)

  after = catalog.sections_after(changes)
  at_most_every_subset(after, program.components, catalog.walks, [])
}
