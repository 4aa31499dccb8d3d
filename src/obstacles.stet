// Finds the components that are to blame where there's no timetable. It counts nothing, and only
// uses the counter to remember dead ends.

import bitset { BitSet }
import ./counter { Counter }
import ./graph {
  Graph, fewer_are_no_harder, groups_multiply, nothing_open, taken_or_skipped, without,
}

// Given sections that make no timetable, returns some components that can't all be filled from
// them, but could be without any one.
pub fn obstacle(edit counter: Counter, open: BitSet) -> List<Size> {
  proved require counter.graph.covers(open)
  claim identical(counter.graph, old counter.graph)

  if counter.graph.members.find_where(members => not open.has_any(members)) is some(empty) {
    return [empty]
  }

  var kept = copy open, components = List<Size>()
  for component in 0..counter.graph.members.size {
    fewer = without(kept, counter.graph.members[component])
    if is_solvable(edit counter, fewer) { components.push(component) } else { kept = fewer }
  }

  components
}

// Solves just the components that have proved hard to fill, and fills the rest as they come. One
// that can't be filled that way is hard too. Solving them all would meet the same dead end again
// for every choice that has nothing to do with it.
fn is_solvable(edit counter: Counter, open: BitSet) -> Bool {
  proved require counter.graph.covers(open)
  spec graph = (old counter).graph
  claim result == (graph.ways(graph.subproblem(open)) > 0)
  claim identical(counter.graph, old counter.graph)

  var hard = BitSet.new()
  while first_solution(edit counter, hard) is some(sections) {
    invariant graph.are_some_components(hard, open)

    stuck = stuck_after(counter.graph, sections, open) else return true
    hard.add_all(counter.graph.options_of(stuck, open))
  }

  proof fewer_are_no_harder(graph, graph.subproblem(open), graph.subproblem(hard), graph.size())
  false
}

// Returns the sections of one way to solve the subproblem. Leaving out one component can open so
// many ways that counting them would take minutes, even where the program is quick to count.
fn first_solution(edit counter: Counter, open: BitSet) -> List<Size>? {
  proved require counter.graph.covers(open)
  spec graph = (old counter).graph
  claim (result is not none) == (graph.ways(graph.subproblem(open)) > 0)
  claim identical(counter.graph, old counter.graph)

  proof nothing_open(graph, graph.subproblem(open), graph.size())
  first = open.first_from(0) else return []
  if counter.knows_impossible(open) { return none }
  group = counter.graph.group_of(first, open)
  if group.has_all(open) {
    section = counter.graph.scarcest_option(open)
    proof taken_or_skipped(graph, graph.subproblem(open), section, graph.size())
    if counter.graph.after_taking(section, open) is some(rest)
        and first_solution(edit counter, rest) is some(found) {
      return found + [section]
    }

    if counter.graph.after_skipping(section, open) is some(rest)
        and first_solution(edit counter, rest) is some(found) {
      return found
    }
  } else {
    proof groups_multiply(graph, group, without(open, group), open)
    if first_solution(edit counter, group) is some(found)
        and first_solution(edit counter, without(open, group)) is some(others) {
      return found + others
    }
  }

  counter.remember_impossible(open)
  none
}

// Takes these sections and then any others, without going back on one. Returns a component that's
// left with no section, or none if they're all filled.
fn stuck_after(graph: Graph, start: [Size], open: BitSet) -> Size? {
  proved require graph.is_well_formed() and graph.covers(open)
  claim if result is none { graph.ways(graph.subproblem(open)) > 0 }

  var left = copy open
  while left.first_from(0) is not none {
    invariant graph.covers(left)
      and graph.ways(graph.subproblem(left)) <= graph.ways(graph.subproblem(open))

    section = start.first_where(it => left.has(it)) else graph.scarcest_option(left)
    proof taken_or_skipped(graph, graph.subproblem(left), section, graph.size())
    left = graph.after_taking(section, left) else {
      rest = without(left, graph.conflicts[section])
      return graph.emptied(section, left, rest) else panic("taking it was a dead end")
    }
  }

  proof nothing_open(graph, graph.subproblem(left), graph.size())
  none
}
