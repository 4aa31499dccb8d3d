// A program's sections as a graph of conflicts, and the steps that every search of it takes.
//
// A subproblem is a set of open sections. It asks for one section of each component that has any in
// the set, with no two in conflict.

part proofs/graph

import bitset { BitSet }

// Sections and components are numbered from 0. The sections' order only affects the speed.
pub data Graph {
  component_of: List<Size>,
  members: List<BitSet>,  // each component's sections
  // for each section, those it can't be taken with, and its own component's
  conflicts: List<BitSet>,
}

// The three lists agree, conflicts are mutual, and a component's sections conflict with each other.
pub spec fn Graph.is_well_formed(self) -> Bool {
  size = @component_of.size
  @conflicts.size == size
    and (every component in @component_of { component < @members.size })
    and (every component in 0..@members.size, section: Int {
      @members[component].has(section)
        == (0 <= section < size and @component_of[section] == component)
    })
    and every a in 0..size, b in 0..size {
      @conflicts[a].has(b) == @conflicts[b].has(a)
        and (@component_of[a] != @component_of[b] or @conflicts[a].has(b))
    }
}

// A subproblem's number of timetables, and how many of them use each section.
pub data Census { total: Int, uses: List<Int> }

// Returns a component's open sections.
pub fn Graph.options_of(self, component: Size, open: BitSet) -> BitSet {
  require component < @members.size
  claim every at: Int {
    result.has(at) == (@members[component].has(at) and open.has(at))
  }

  var options = copy @members[component]
  options.retain_all(open)
  options
}

// Returns the open sections that a chain of conflicts connects to this one.
pub fn Graph.group_of(self, section: Size, open: BitSet) -> BitSet {
  claim @is_group(result, open)

  var unreached = without(open, @conflicts[section]), unvisited = without(open, unreached)
  while not unreached.is_empty() and unvisited.first_from(0) is some(next) {
    // Nothing that's unreached conflicts with a section that has been visited.
    invariant every a in 0..@conflicts.size, b: Int {
      if open.has(a) and not unreached.has(a) and not unvisited.has(a) and unreached.has(b) {
        not @conflicts[a].has(b)
      }
    }

    unvisited.remove(next)
    if not unreached.has_any(@conflicts[next]) { continue }
    unvisited.add_all(unreached)
    unreached.remove_all(@conflicts[next])
    unvisited.remove_all(unreached)
  }

  without(open, unreached)
}

// Finds a section that's the last one open in its component. Taking it at once ends dead ends
// early.
pub fn Graph.only_option(self, open: BitSet) -> Size? {
  claim if result is some(section) { open.has(section) }

  members = try @members.first_where(members => open.count_shared(members) == 1)
  members.iter().first_where(section => open.has(section))
}

// Returns an open section of the component that has the fewest, where a dead end shows soonest.
pub fn Graph.scarcest_option(self, open: BitSet) -> Size {
  claim open.has(result)

  members = @members.min_by(members => (not open.has_any(members), open.count_shared(members)))
    else panic("there's a component")
  members.iter().first_where(section => open.has(section)) else panic("a section is open")
}

// These return none if a component would be left with no section, and so drop out of the set.
pub fn Graph.after_taking(self, section: Size, open: BitSet) -> BitSet? {
  proved require @is_well_formed() and @covers(open) and open.has(section)
  spec problem = @taking(@subproblem(open), section)
  claim if result is some(rest) {
    @covers(rest) and @subproblem(rest) == problem
  } else {
    @is_dead_end(problem)
  }

  rest = without(open, @conflicts[section])
  if @emptied(section, open, rest) is none { rest } else { none }
}

pub fn Graph.after_skipping(self, section: Size, open: BitSet) -> BitSet? {
  proved require @is_well_formed() and @covers(open) and open.has(section)
  spec problem = @subproblem(open).skipping(section)
  claim if result is some(rest) {
    @covers(rest) and @subproblem(rest) == problem
  } else {
    @is_dead_end(problem)
  }

  rest = without_one(open, section)
  if rest.has_any(@members[@component_of[section]]) { rest } else { none }
}

// Finds another component that taking this section leaves with none in `rest`.
pub fn Graph.emptied(self, section: Size, open: BitSet, rest: BitSet) -> Size? {
  for component, members in @members {
    if component == @component_of[section] { continue }
    if not rest.has_any(members) and open.has_any(members) { return component }
  }

  none
}

pub fn without(set: BitSet, removed: BitSet) -> BitSet {
  claim every at: Int { result.has(at) == (set.has(at) and not removed.has(at)) }

  var rest = copy set
  rest.remove_all(removed)
  rest
}

pub fn without_one(set: BitSet, removed: Int) -> BitSet {
  claim every at: Int { result.has(at) == (set.has(at) and at != removed) }

  var rest = copy set
  rest.remove(removed)
  rest
}
