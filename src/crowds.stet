// Chooses how to count a group of components that has many sections and seldom falls apart.
//
// The choice only affects the speed. Its numbers were fitted by timing made-up programs, and don't
// follow from any theory. After changing one, compare the times that test/size.py prints.
//
// A start is a partial timetable: a section for each of the first few components, with no conflict.
// Backtracking goes through the starts one by one, so their number measures the work.

import bitset { BitSet }
import ./backtrack
import ./graph { Census, Graph }
import ./sweep

// The counter finishes a smaller group in less time than it would take to choose another way.
const fewest_sections = 50

// Nor is there anything to gain with fewer starts than this, of all lengths together.
const fewest_starts = 100_000.0

// Backtracking's time is reckoned in its quick steps, which each count the last component's
// sections in one word. A step at an earlier component narrows every later one, and costs more.
const quick_steps_per_full_step = 10.0

// Letting a sweep's layers have one more state costs about this many quick steps. There are many
// layers, and in each the state is copied, looked up and given a row of counts.
const quick_steps_per_state = 1000.0

// A sweep keeps its states in memory, and backtracking keeps nothing. So past this many, the limit
// on a layer only grows with the square root of backtracking's time.
const cheap_states = 100_000.0

// n components need n * n / 40 sections each to be crowded, which is about 6 each for 15 and 10
// each for 20. With fewer, choices soon leave last options, and it pays to take each of those at
// once, as the counter does. The curve is just one that parted the files that were timed.
const crowding_divisor = 40

// Returns none if the group is better left to the counter.
pub fn count(graph: Graph, open: BitSet) -> Census? {
  proved require graph.is_well_formed() and graph.covers(open)
  claim if result is some(census) { graph.is_census_of(graph.subproblem(open), census) }

  if open.count() < fewest_sections { return none }
  options = options_in(graph, open)
  if not is_crowded(graph, options) { return none }
  starts = expected_starts(graph, options)
  if starts.sum() < fewest_starts { return none }

  // Only trying a sweep shows whether its states repeat.
  sweep.count(graph, open, states_worth_trying(starts)) catch e {
    match e {
      :too_many_states => backtrack.count(graph, open)
      :too_many_timetables => return none
    }
  }
}

// Limits a sweep's layers, so that trying it costs no more than about what backtracking would.
fn states_worth_trying(starts: [F64]) -> Int {
  // Backtracking takes no step for the last component, and quick ones for the one before it.
  steps = quick_steps_per_full_step * starts[..starts.size - 2].sum() + starts[starts.size - 2]
  as_costly = steps / quick_steps_per_state
  min(as_costly, (cheap_states * as_costly).sqrt()).to_int_clamped(0, Int.max_value())
}

// Lists the open sections of each component that has any, with the fewest first.
fn options_in(graph: Graph, open: BitSet) -> List<BitSet> {
  var options = List.filled_by(graph.members.size, component => graph.options_of(component, open))
  options.retain(members => not members.is_empty())
  options.sort_by(members => members.count())
  options
}

fn is_crowded(graph: Graph, options: [BitSet]) -> Bool {
  has_sections_enough(options) and mostly_compete(graph, options)
}

// Both sides are multiplied by the number of components and the divisor, so nothing is rounded.
fn has_sections_enough(options: [BitSet]) -> Bool {
  crowding_divisor * options.sum(members => members.count()) >= options.size.pow(3)
}

// Whether over two thirds of the pairs of sections are of two components that have some conflict.
// A looser group soon falls apart, and the counter then multiplies its parts.
fn mostly_compete(graph: Graph, options: [BitSet]) -> Bool {
  var pairs = 0, competing = 0
  for at, a in options {
    for b in options[..at] {
      pairs += a.count() * b.count()
      if conflicts_between(graph, a, b) > 0 { competing += a.count() * b.count() }
    }
  }

  3 * competing > 2 * pairs
}

// Estimates how many starts fill the first component, the first two and so on, as if conflicts were
// spread evenly.
fn expected_starts(graph: Graph, options: [BitSet]) -> List<F64> {
  var starts = List<F64>(), ways = 1.0
  for at, own in options {
    ways *= F64(own.count())
    for earlier in options[..at] {
      ways *= 1.0 - F64(conflicts_between(graph, own, earlier)) / F64(own.count() * earlier.count())
    }

    starts.push(ways)
  }

  starts
}

fn conflicts_between(graph: Graph, a: BitSet, b: BitSet) -> Int {
  a.list().sum(section => graph.conflicts[section].count_shared(b))
}
