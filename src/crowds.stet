// Chooses how to count a group of components that has many sections and seldom falls apart. The
// choice only affects the speed, and its numbers come from timing made-up programs.

import bitset { BitSet }
import ./backtrack
import ./graph { Census, Graph }
import ./sweep

// A smaller group is counted before it could be looked over.
const fewest_sections = 50

// Nor is there anything to gain with fewer timetables than this, finished or not.
const fewest_starts = 100_000.0

// Returns none if the group is better left to the counter.
pub fn count(graph: Graph, open: BitSet) -> Census? {
  proved require graph.is_well_formed() and graph.covers(open)
  claim if result is some(census) { graph.is_census_of(graph.subproblem(open), census) }

  if open.count() < fewest_sections { return none }
  options = options_in(graph, open)
  if not is_crowded(graph, options) { return none }
  starts = expected_starts(graph, options)
  if starts.sum() < fewest_starts { return none }

  // Only trying a sweep shows whether its states repeat.
  sweep.count(graph, open, states_worth_trying(starts)) catch e {
    match e {
      :too_many_states => backtrack.count(graph, open)
      :too_many_timetables => return none
    }
  }
}

// A sweep may cost about as much as a short backtracking would, and a smaller share of a long one,
// so that it stays within memory.
fn states_worth_trying(starts: [F64]) -> Int {
  // Backtracking takes no step for the last component, and quick ones for the one before it.
  steps = 10.0 * starts[..starts.size - 2].sum() + starts[starts.size - 2]
  min(steps / 1000.0, 10.0 * steps.sqrt()).to_int_clamped(0, Int.max_value())
}

// Lists the open sections of each component that has any, with the fewest first.
fn options_in(graph: Graph, open: BitSet) -> List<BitSet> {
  var options = List.filled_by(graph.members.size, component => graph.options_of(component, open))
  options.retain(members => not members.is_empty())
  options.sort_by(members => members.count())
  options
}

// The components have many sections each, and most of them compete with most others. The more there
// are, the more sections it takes, such as 6 each for 15 and 10 each for 20. With fewer, it pays to
// take each last option at once, as the counter does.
fn is_crowded(graph: Graph, options: [BitSet]) -> Bool {
  sections = options.sum(members => members.count())
  if 40 * sections < options.size.pow(3) { return false }
  var pairs = 0, competing = 0
  for at, a in options {
    for b in options[..at] {
      pairs += a.count() * b.count()
      if conflicts_between(graph, a, b) > 0 { competing += a.count() * b.count() }
    }
  }

  3 * competing > 2 * pairs
}

// Estimates the ways to fill the first component, the first two and so on, as if conflicts were
// spread evenly.
fn expected_starts(graph: Graph, options: [BitSet]) -> List<F64> {
  var starts = List<F64>(), ways = 1.0
  for at, own in options {
    ways *= F64(own.count())
    for earlier in options[..at] {
      ways *= 1.0 - F64(conflicts_between(graph, own, earlier)) / F64(own.count() * earlier.count())
    }

    starts.push(ways)
  }

  starts
}

fn conflicts_between(graph: Graph, a: BitSet, b: BitSet) -> Int {
  a.list().sum(section => graph.conflicts[section].count_shared(b))
}
