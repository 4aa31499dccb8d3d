// Chooses how to count a group of components that has many sections and seldom falls apart. The
// choice only affects the speed, and its numbers come from timing made-up programs.

import bitset { BitSet }
import ./counter { Census, Graph }
import ./sweep

// Beyond this, a week is so tight that it pays more to take each last option at once.
const most_components = 20

// Returns none if the group is better left to the counter.
pub fn count(graph: Graph, open: BitSet) -> Census? {
  proved require graph.is_well_formed() and graph.covers(open)
  claim if result is some(census) { graph.is_census_of(graph.subproblem(open), census) }

  if not is_crowded(graph, options_in(graph, open)) { return none }
  sweep.count(graph, open) catch :too_many_timetables { return none }
}

// Lists the open sections of each component that has any, with the fewest first.
fn options_in(graph: Graph, open: BitSet) -> List<BitSet> {
  var options = copy graph.members
  for edit members in options { members.retain_all(open) }
  options.retain(members => not members.is_empty())
  options.sort_by(members => members.count())
  options
}

// The components have many sections each, and most of them compete with most others.
fn is_crowded(graph: Graph, options: [BitSet]) -> Bool {
  sections = options.sum(members => members.count())
  if options.size > most_components or 3 * sections < options.size * options.size { return false }
  var pairs = 0, competing = 0
  for at, a in options {
    for b in options[..at] {
      pairs += a.count() * b.count()
      if conflicts_between(graph, a, b) > 0 { competing += a.count() * b.count() }
    }
  }

  3 * competing > 2 * pairs
}

fn conflicts_between(graph: Graph, a: BitSet, b: BitSet) -> Int {
  a.list().sum(section => graph.conflicts[section].count_shared(b))
}
