// Small graphs of conflicts, and a plain way to list their timetables.

import bitset { BitSet }
import random
import ./graph { Census, Graph }

pub type Component = Int where 0 <= it < 5
pub type Position = Int where 0 <= it < 14
pub type Components = List<Component> where it.size <= 14

pub fn graph_of(component_count: Size, component_of: [Size], edges: [(Size, Size)]) -> Graph {
  var members = List.filled(component_count, BitSet.new())
  for section, component in component_of { members[component].add(section) }
  var conflicts = component_of.map(component => members[component])
  for (a, b) in edges {
    conflicts[a].add(b)
    conflicts[b].add(a)
  }

  Graph { component_of, members, conflicts }
}

pub fn all_sections(graph: Graph) -> BitSet { BitSet.new().complement(graph.component_of.size) }

// Lists every timetable, by trying each section of each component in turn.
pub fn listed(graph: Graph, open: BitSet) -> List<List<Size>> {
  var timetables: List<List<Size>> = [[]]
  for members in graph.members {
    var longer = List<List<Size>>()
    for timetable in timetables {
      for section in members.list() {
        if open.has(section) and timetable.all(other => not graph.conflicts[other].has(section)) {
          longer.push(timetable + [section])
        }
      }
    }

    timetables = longer
  }

  timetables
}

// Each component gets one section, and then those in `extra`.
pub fn drawn_graph(extra: Components, edges: [(Position, Position)]) -> Graph {
  var component_of: List<Size> = extra.map(component => Size(component))
  component_of.extend([0, 1, 2, 3, 4])
  size = component_of.size
  graph_of(5, component_of, edges.map(((a, b)) => (Size(a % size), Size(b % size))))
}

// Has up to six components of up to five sections, in any order, and a few that are closed.
pub fn random_problem(seed: u64) -> (Graph, BitSet) {
  var rng = random.new(seed), component_of = List<Size>(), edges = List<(Size, Size)>()
  component_count = rng.below(7)
  for component in 0..component_count { component_of.grow_by(1 + rng.below(5), component) }
  rng.shuffle(edit component_of)

  // Neighbors conflict more often, as classes at one hour do.
  var open = BitSet.new()
  rarity = 4 + rng.below(20)
  for a in 0..component_of.size {
    if rng.below(10) > 0 { open.add(a) }
    for b in 0..a {
      if rng.below(if a - b < 3 { 2 } else { rarity }) == 0 { edges.push((a, b)) }
    }
  }

  (graph_of(component_count, component_of, edges), open)
}

// Counts the ways to fill each component that has an open section.
pub fn listed_census(graph: Graph, open: BitSet) -> Census {
  timetables =
    listed(Graph { ..graph, members: graph.members.filter(it => open.has_any(it)) }, open)
  Census {
    total: timetables.size,
    uses: List.filled_by(graph.component_of.size, at => Int(timetables.count(it => it.has(at)))),
  }
}
