// Refuses a file whose buildings and walks don't agree, since a misspelled building would otherwise
// change the counts unnoticed.

import ./catalog { Catalog, SectionId }
import ./entries { File, Mistake, Name, WalkEntry, distinct }

// No walk, section or move has a building that isn't listed.
pub spec fn names_only(listed: [Name], walks: [WalkEntry], catalog: Catalog) -> Bool {
  are_walks_known = every walk in walks { listed.has(walk.from) and listed.has(walk.to) }
  are_walks_known and every building: Text {
    if catalog.has_class_in(building) {
      any name in listed { name == building }
    }
  }
}

// `catalog` is what was read from the file.
pub fn check(file: File, catalog: Catalog) {
  match file.buildings {
    some(some(listed)) => {
      known = distinct<Text>(listed, name => "building {name}")
      refuse_unlisted_buildings(known, file.walks, catalog)
    }
    some(none) => fail Mistake { message: "buildings has to be a list, and not null" }
    none => if file.default_walk_minutes is not none {
      refuse_walks_to_no_class(file.walks, catalog)
    }
  }

  refuse_missing_walks(catalog)
}

fn refuse_unlisted_buildings(known: Set<Text>, walks: [WalkEntry], catalog: Catalog) {
  spec are_walks_known = every walk in walks { known.has(walk.from) and known.has(walk.to) }
  spec are_classes_known = every building: Text {
    if catalog.has_class_in(building) { known.has(building) }
  }

  claim succeeds == (are_walks_known and are_classes_known)

  for walk in walks {
    refuse_first_unlisted(known, [walk.from, walk.to], "the walk from {walk.from} to {walk.to}")
  }

  for section in catalog.sections {
    label = "section {section_name(catalog, section.id)}"
    refuse_first_unlisted(known, section.meetings.map(it => it.building), label)
  }

  for move in catalog.moves {
    for change in move.changes {
      label = "move {move.name} changes {section_name(catalog, change.section)}"
      refuse_first_unlisted(known, change.meetings.map(it => it.building), label)
    }
  }
}

fn refuse_first_unlisted(known: Set<Text>, buildings: [Text], label: Str) {
  if buildings.first_where(it => not known.has(it)) is some(unknown) {
    fail Mistake { message: "{label}: {unknown} isn't listed in buildings" }
  }
}

// Names a section as the file does, without its component.
fn section_name(catalog: Catalog, id: SectionId) -> Text {
  section = catalog.sections[id]
  "{catalog.components[section.component].course} {section.name}"
}

// A walk to a building with no class may be misspelled, and the default would then take its place.
fn refuse_walks_to_no_class(walks: [WalkEntry], catalog: Catalog) {
  claim succeeds == every walk in walks {
    catalog.has_class_in(walk.from) and catalog.has_class_in(walk.to)
  }

  in_use = buildings_in_use(catalog)
  for walk in walks {
    if [walk.from, walk.to].first_where(it => not in_use.has(it)) is some(unknown) {
      fail Mistake {
        message: "the walk from {walk.from} to {walk.to}: no class meets in {unknown}. "
          + "If it's spelled right, listing buildings allows such a walk",
      }
    }
  }
}

fn buildings_in_use(catalog: Catalog) -> Set<Text> {
  claim every building: Text { result.has(building) == catalog.has_class_in(building) }

  var buildings = Set<Text>()
  for section in catalog.sections { buildings.extend(section.meetings.map(it => it.building)) }
  for change in catalog.moves.flat_map(move => move.changes) {
    buildings.extend(change.meetings.map(it => it.building))
  }

  buildings
}

// A guess at a missing walk would change the counts unnoticed, as would a misspelled building.
fn refuse_missing_walks(catalog: Catalog) {
  if catalog.walks.unlisted is not none { return }
  buildings = buildings_in_use(catalog)
  for from in buildings {
    for to in buildings {
      if catalog.walks.minutes(from, to) is none {
        fail Mistake {
          message: "no walk is listed between {from} and {to}, and there's no default_walk_minutes",
        }
      }
    }
  }
}
