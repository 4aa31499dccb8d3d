// Counts the ways to pick one section of each component, with no two in conflict.
//
// A subproblem is a set of open sections. It asks for one section of each component that has any in
// the set. The counter takes the first open section or skips it, and adds up the two counts. If the
// set falls into groups with no conflict between them, it counts each alone and multiplies. Every
// subproblem is remembered, so a repeated one is counted once.

import big { Nat }
import bitset { BitSet }

// Sections and components are numbered from 0. The sections' order only affects the speed.
pub data Graph {
  component_of: List<Size>,
  members: List<BitSet>,  // each component's sections
  // for each section, those it can't be taken with, and its own component's
  conflicts: List<BitSet>,
}

pub type Counter { pub readonly graph: Graph, known: Map<List<u64>, Nat> }

pub fn Counter.new(take graph: Graph) -> Counter { Counter { graph, known: Map() } }

// Counts the timetables that have one of these sections for every component.
pub fn Counter.count(edit self, open: BitSet) -> Nat {
  if @graph.members.all(members => open.has_any(members)) { @solve(open) } else { Nat.zero() }
}

fn Counter.solve(edit self, open: BitSet) -> Nat {
  first = open.first_from(0) else return Nat.from_u64(1)
  if @known.get(open.key()) is some(count) { return count }
  group = @graph.group_of(first, open)
  count = if group.has_all(open) {
    @choose(@graph.only_option(open) else first, open)
  } else {
    @split(group, open)
  }

  @known.put(copy open.key(), count)
  count
}

fn Counter.split(edit self, group: BitSet, open: BitSet) -> Nat {
  count = @solve(group)
  if count.is_zero() { count } else { count.mul(@solve(without(open, group))) }
}

fn Counter.choose(edit self, section: Size, open: BitSet) -> Nat {
  taken = if @graph.after_taking(section, open) is some(rest) { @solve(rest) } else { Nat.zero() }
  if @graph.after_skipping(section, open) is some(rest) { taken.add(@solve(rest)) } else { taken }
}

// Returns the open sections that a chain of conflicts connects to this one.
fn Graph.group_of(self, section: Size, open: BitSet) -> BitSet {
  var unreached = without(open, @conflicts[section]), unvisited = without(open, unreached)
  while not unreached.is_empty() and unvisited.first_from(0) is some(next) {
    unvisited.remove(next)
    if not unreached.has_any(@conflicts[next]) { continue }
    unvisited.add_all(unreached)
    unreached.remove_all(@conflicts[next])
    unvisited.remove_all(unreached)
  }

  without(open, unreached)
}

// Finds a section that's the last one open in its component. Taking it at once ends dead ends
// early.
fn Graph.only_option(self, open: BitSet) -> Size? {
  members = try @members.first_where(members => open.count_shared(members) == 1)
  members.iter().first_where(section => open.has(section))
}

// These return none if a component would be left with no section, and so drop out of the set.
fn Graph.after_taking(self, section: Size, open: BitSet) -> BitSet? {
  rest = without(open, @conflicts[section])
  for component, members in @members {
    if component == @component_of[section] { continue }
    if not rest.has_any(members) and open.has_any(members) { return none }
  }

  rest
}

fn Graph.after_skipping(self, section: Size, open: BitSet) -> BitSet? {
  var rest = copy open
  rest.remove(section)
  if rest.has_any(@members[@component_of[section]]) { rest } else { none }
}

pub fn without(set: BitSet, removed: BitSet) -> BitSet {
  var rest = copy set
  rest.remove_all(removed)
  rest
}
