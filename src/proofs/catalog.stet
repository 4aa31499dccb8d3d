part of catalog

proof fn each_is_listed_once(catalog: Catalog, components: [ComponentId]) {
  require are_grouped(catalog.sections, catalog.components), has_no_repeats(components)
  require every id in components { Int(id) < catalog.components.size }

  spec ids = components.flat_map(component => catalog.components[component].sections)
  claim has_no_repeats(ids)
  claim every id in ids {
    Int(id) < catalog.sections.size and components.has(catalog.sections[id].component)
  }

  claim every section in catalog.sections {
    if components.has(section.component) { ids.has(section.id) }
  }

  if components.size > 0 {
    each_is_listed_once(catalog, components[..components.size - 1])
  }
}
