// Why a sweep's rows hold numbers of timetables, and why their products add up to the uses.

part of sweep

// The set has the section's conflicts and its component's flag. If that component is tracked, it
// has no flag, and may lack any of the component's own sections.
spec fn is_closed_by(graph: Graph, section: Int, is_tracked: Bool, closed: BitSet) -> Bool {
  require graph.is_well_formed(), 0 <= section < graph.size()

  own = graph.component_of[section]
  (every other in 0..graph.size() {
    closed.has(other) == graph.conflicts[section].has(other)
      or (is_tracked and graph.component_of[other] == own)
  })
    and every at: Int {
      if at >= graph.size() {
        closed.has(at) == (at == graph.size() + own and not is_tracked)
      }
    }
}

// Which sections and flags a state has.
spec fn Sweep.view(self, open: BitSet) -> [Bool] {
  opaque

  claim result.size == @graph.size() + @bit_of.size
  claim every at in 0..result.size { result[at] == open.has(at) }

  range_list(0, @graph.size() + @bit_of.size).map(at => open.has(at))
}

spec fn has(view: [Bool], at: Int) -> Bool { 0 <= at < view.size and view[at] }

spec fn holds(mask: Int, bit: Int) -> Bool {
  0 <= mask < longest_row and 0 <= bit < longest_row and mask & bit == bit
}

spec fn Sweep.problem(self, view: [Bool], mask: Int) -> Problem {
  opaque

  claim @graph.fits(result)
  claim every section in 0..@graph.size() { result.open[section] == has(view, section) }
  claim every component in 0..@bit_of.size {
    result.needed[component]
      == (has(view, @graph.size() + component) and holds(mask, @bit_of[component]))
  }

  Problem {
    open: range_list(0, @graph.size()).map(section => has(view, section)),
    needed: range_list(0, @bit_of.size)
      .map(component => has(view, @graph.size() + component) and holds(mask, @bit_of[component])),
  }
}

// The ways to finish from `mask`, by filling the component that has this bit and then the state.
spec fn Sweep.ways(self, view: [Bool], bit: Int, mask: Int) -> Int {
  if holds(mask, bit) { @graph.ways(@problem(view, mask - bit)) } else { 0 }
}

spec fn Sweep.uses(self, view: [Bool], bit: Int, mask: Int, section: Int) -> Int {
  if holds(mask, bit) { @graph.uses(@problem(view, mask - bit), section) } else { 0 }
}

// These two add up the ways and the uses of the masks below `end`, once for each start.
spec fn Sweep.row_ways(self, starts: [Int], view: [Bool], bit: Int, end: Int) -> Int {
  decreases end

  if end <= 0 or end > starts.size { return 0 }
  @row_ways(starts, view, bit, end - 1) + starts[end - 1] * @ways(view, bit, end - 1)
}

spec fn Sweep.row_uses(self, starts: [Int], view: [Bool], bit: Int, section: Int, end: Int) -> Int {
  decreases end

  if end <= 0 or end > starts.size { return 0 }
  @row_uses(starts, view, bit, section, end - 1)
    + starts[end - 1] * @uses(view, bit, end - 1, section)
}

// The uses of a section that are yet to be found, in the timetables that go through these states.
spec fn Sweep.pending(self, states: [State], section: Int) -> Int {
  states.sum(state => @row_uses(state.starts, @view(state.open), 0, section, @full + 1))
}

// The uses that the way back will find on these edges.
spec fn Sweep.owed(self, starts: [Int], edges: [Edge], section: Int) -> Int {
  edges.sum(edge => {
    if edge.taken is some(it) and it == section {
      @row_ways(starts, edge.view, edge.bit, @full + 1)
    } else {
      0
    }
  })
}

spec fn Sweep.ways_along(self, edges: [Edge], mask: Int) -> Int {
  edges.sum(edge => @ways(edge.view, edge.bit, mask))
}

spec fn Sweep.is_row_of(self, finishes: [Int], view: [Bool]) -> Bool {
  finishes.size == @full + 1
    and every mask in 0..@full + 1 { finishes[mask] == @ways(view, 0, mask) }
}

spec fn Sweep.views(self, states: [State]) -> [List<Bool>] {
  states.map(state => @view(state.open))
}

spec fn Sweep.have_rows(self, states: [State]) -> Bool {
  every state in states { state.starts.size == @full + 1 }
}

spec fn Sweep.is_layer(self, layer: Layer) -> Bool {
  @have_rows(layer.states) and every key, at in layer.known {
    at < layer.states.size and @view(layer.states[at].open) == @view(BitSet.of_words(key))
  }
}

spec fn Sweep.leads_into(self, origin: Origin, views: [List<Bool>]) -> Bool {
  origin.starts.size == @full + 1
    and every edge in origin.edges { edge.to < views.size and views[edge.to] == edge.view }
}

proof fn one_bit_less(mask: Mask, bit: Mask, other: Mask) {
  require holds(mask, bit)
  claim mask >= bit and holds(mask - bit, bit) == (bit == 0)
  claim if bit & other == 0 { holds(mask - bit, other) == holds(mask, other) }
}

// `left` is `before` without the section, and `rest` is what taking it would leave.
spec fn Sweep.decides(self, section: Int, before: BitSet, left: BitSet, rest: BitSet) -> Bool {
  0 <= section < @graph.size() and before.has(section) and every at: Int {
    left.has(at) == (before.has(at) and at != section)
      and rest.has(at) == (left.has(at) and not @closes[section].has(at))
  }
}

proof fn one_decision(
  sweep: Sweep,
  section: Int,
  before: BitSet,
  left: BitSet,
  rest: BitSet,
  mask: Int,
) {
  require sweep.decides(section, before, left, rest), 0 <= mask <= sweep.full

  spec component = sweep.graph.component_of[section]
  spec bit = sweep.bit_of[component]
  spec can_take = before.has(sweep.graph.size() + component)
  spec taken = if can_take { sweep.ways(sweep.view(rest), bit, mask) } else { 0 }
  claim sweep.ways(sweep.view(before), 0, mask) == sweep.ways(sweep.view(left), 0, mask) + taken
  claim every it in 0..sweep.graph.size() {
    sweep.uses(sweep.view(before), 0, mask, it)
      == sweep.uses(sweep.view(left), 0, mask, it)
        + (if can_take { sweep.uses(sweep.view(rest), bit, mask, it) } else { 0 })
        + if it == section { taken } else { 0 }
  }

  graph = sweep.graph
  problem = sweep.problem(sweep.view(before), mask)
  prove sweep.problem(sweep.view(left), mask) == problem.skipping(section)
  if problem.needed[component] {
    one_bit_less(mask, bit, 0)
    uses_after_choosing(graph, problem, section)
    prove every other in 0..sweep.bit_of.size {
      sweep.problem(sweep.view(rest), mask - bit).needed[other]
        == (problem.needed[other] and other != component)
    } by {
      prove sweep.closes[section].has(graph.size() + other) == (other == component and bit == 0)
    }

    only_needed_matter(
      graph,
      graph.taking(problem, section),
      sweep.problem(sweep.view(rest), mask - bit),
    )
  } else {
    only_needed_matter(graph, problem, problem.skipping(section))
  }
}

proof fn one_decision_in_a_row(
  sweep: Sweep,
  section: Int,
  before: BitSet,
  left: BitSet,
  rest: BitSet,
  starts: [Int],
  end: Int,
) {
  decreases end
  require sweep.decides(section, before, left, rest),
    0 <= end <= starts.size,
    starts.size == sweep.full + 1

  spec component = sweep.graph.component_of[section]
  spec bit = sweep.bit_of[component]
  spec can_take = before.has(sweep.graph.size() + component)
  claim every mask in 0..end {
    sweep.ways(sweep.view(before), 0, mask)
      == sweep.ways(sweep.view(left), 0, mask)
        + if can_take { sweep.ways(sweep.view(rest), bit, mask) } else { 0 }
  }

  claim every it in 0..sweep.graph.size() {
    own = if it == section { sweep.row_ways(starts, sweep.view(rest), bit, end) } else { 0 }
    sweep.row_uses(starts, sweep.view(before), 0, it, end)
      == sweep.row_uses(starts, sweep.view(left), 0, it, end)
        + if can_take { own + sweep.row_uses(starts, sweep.view(rest), bit, it, end) } else { 0 }
  }

  if end > 0 {
    one_decision_in_a_row(sweep, section, before, left, rest, starts, end - 1)
    one_decision(sweep, section, before, left, rest, end - 1)
  }
}

// A mask adds nothing to a row's sums if it has no starts, or no ways to finish.
proof fn idle_row(sweep: Sweep, starts: [Int], view: [Bool], bit: Int, end: Int) {
  decreases end
  require 0 <= end <= starts.size
  require every mask in 0..end { starts[mask] == 0 or sweep.ways(view, bit, mask) == 0 }
  claim sweep.row_ways(starts, view, bit, end) == 0
  claim every section in 0..sweep.graph.size() {
    sweep.row_uses(starts, view, bit, section, end) == 0
  }

  if end > 0 { idle_row(sweep, starts, view, bit, end - 1) }
}

// `after` is `before` with the starts that come in by filling the component that has this bit.
spec fn is_passed_forward(starts: [Int], bit: Int, before: [Int], after: [Int], end: Int) -> Bool {
  before.size == starts.size and after.size == starts.size and every mask in 0..starts.size {
    after[mask]
      == before[mask]
        + if mask + bit < min(end, starts.size) and bit >= 0 and holds(mask + bit, bit) {
          starts[mask + bit]
        } else {
          0
        }
  }
}

proof fn uses_pass_forward(
  sweep: Sweep,
  starts: [Int],
  bit: Mask,
  before: [Int],
  after: [Int],
  view: [Bool],
  end: Int,
) {
  decreases end
  require starts.size == sweep.full + 1, 0 <= end <= starts.size
  require is_passed_forward(starts, bit, before, after, starts.size)
  claim every section in 0..sweep.graph.size() {
    sweep.row_uses(after, view, 0, section, end)
      == sweep.row_uses(before, view, 0, section, end)
        + sweep.row_uses(starts, view, bit, section, min(end + bit, starts.size))
  }

  if end > 0 {
    uses_pass_forward(sweep, starts, bit, before, after, view, end - 1)
  } else {
    idle_row(sweep, starts, view, bit, min(bit, starts.size))
  }
}

// Once no section is open, none is used.
proof fn last_layer(sweep: Sweep, states: [State]) {
  decreases states.size
  require sweep.have_rows(states)
  require every state in states, section in 0..sweep.graph.size() { not state.open.has(section) }
  claim every section in 0..sweep.graph.size() { sweep.pending(states, section) == 0 }

  if states.last() is some(last) {
    last_layer(sweep, states[..states.size - 1])
    prove every section in 0..sweep.graph.size(), end in 0..=sweep.full + 1 {
      sweep.row_uses(last.starts, sweep.view(last.open), 0, section, end) == 0
    }
  }
}
