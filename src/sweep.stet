// Counts a crowded group of components by going through the week once, a few sections at a time.
//
// A state is what's left to decide after some start, and starts that leave the same share a state.
// Most subproblems differ only in which tutorials and labs have been filled already. So a state
// doesn't say that of a few tracked components, and has a row with a count for each subset of them.
// One lookup then does the work of dozens.
//
// On the way forward, a row holds the number of starts that lead to it. On the way back, it holds
// the number of ways to finish. A section's uses are the products of those on either side of it.

import bitset { BitSet }
import ./counter { Census, Graph, without }

pub type GaveUp = too_many_timetables

// With more than this, most of a row's counts are of subsets that no start leaves.
const most_tracked = 6

// A set of tracked components that are still to be filled, with one bit for each.
type Mask = Int where 0 <= it < 1 << most_tracked
type Row = List<Int>

data Sweep {
  graph: Graph,
  bit_of: List<Mask>,  // for each component, which is 0 unless it's tracked
  full: Mask,
  run_ends: List<Size>,  // for each section, the end of the run that's decided along with it
  closes: List<BitSet>,  // for each section, what taking it removes from a state
}

// `open` has the sections that may still be taken, and the flag of each component that's tracked or
// still to be filled.
data State { open: BitSet, starts: Row }
data Layer { states: List<State> = [], known: Map<List<u64>, Size> = Map() }

// Leads to a state of the next layer, by taking one section of the run or none.
data Edge { to: Size, taken: Size? }

// What the way back needs of a state.
data Origin { starts: Row, edges: List<Edge> }

pub fn count(graph: Graph, open: BitSet) -> Census {
  count_tracking(graph, open, components_to_track(graph, open))
}

fn count_tracking(graph: Graph, open: BitSet, tracked: [Size]) -> Census {
  sweep = Sweep(graph, tracked)
  var first = State { open, starts: sweep.zeros() }, uses = List.filled(graph.conflicts.size, 0)
  first.starts[sweep.full] = 1
  for component, members in graph.members {
    if open.has_any(members) { first.open.add(sweep.flag(component)) }
  }

  finishes = sweep.count_layer([first], edit uses)
  Census { total: finishes[0][sweep.full], uses }
}

// A tracked component's sections stay in a state after it's filled. So it only pays to track one
// whose sections have few conflicts far ahead, unlike a lecture that meets again or is linked.
fn components_to_track(graph: Graph, open: BitSet) -> List<Size> {
  var found = List<(Int, Size)>()
  for component, members in graph.members {
    others = without(open, members)
    reaches = members.list().filter(section => open.has(section)).map(section => {
      var conflicts = copy graph.conflicts[section]
      conflicts.retain_all(others)
      max((conflicts.last() else section) - section, 0)
    })

    if reaches.is_empty() { continue }
    reach = reaches.sum() / reaches.size
    if reach < graph.conflicts.size / 8 { found.push((reach, component)) }
  }

  found.sorted().first_items(most_tracked).map(((_, component)) => component)
}

fn Sweep.new(graph: Graph, tracked: [Size]) -> Sweep {
  require tracked.size <= most_tracked

  size = graph.conflicts.size
  bit_of = List.filled_by(graph.members.size, component => {
    Mask(if tracked.find(component) is some(at) { 1 << at } else { 0 })
  })

  run_ends = ends_of_runs(graph)
  closes = List.filled_by(size, section => {
    component = graph.component_of[section]
    var closed = copy graph.conflicts[section]
    if bit_of[component] == 0 {
      closed.add(size + component)
    } else {
      for other in run_ends[section]..size {
        if graph.component_of[other] == component { closed.remove(other) }
      }
    }

    closed
  })

  Sweep { graph, bit_of, full: (1 << tracked.size) - 1, run_ends, closes }
}

// A run is some neighboring sections that all conflict, such as those at one hour.
fn ends_of_runs(graph: Graph) -> List<Size> {
  var ends = List<Size>(), run = BitSet.new()
  for section, conflicts in graph.conflicts {
    if not conflicts.has_all(run) {
      ends.grow_to(section, section)
      run.clear()
    }

    run.add(section)
  }

  ends.grow_to(graph.conflicts.size, graph.conflicts.size)
  ends
}

fn Sweep.flag(self, component: Size) -> Size { @graph.conflicts.size + component }
fn Sweep.zeros(self) -> Row { List.filled(@full + 1, 0) }

fn Sweep.bit(self, taken: Size?) -> Mask {
  if taken is some(section) { @bit_of[@graph.component_of[section]] } else { 0 }
}

fn Sweep.needs(self, open: BitSet, mask: Mask, component: Size) -> Bool {
  open.has(@flag(component)) and holds(mask, @bit_of[component])
}

fn holds(mask: Mask, bit: Mask) -> Bool { mask & bit == bit }

// Returns each state's ways to finish, and adds the uses of the sections that are open in them.
fn Sweep.count_layer(self, take states: List<State>, edit uses: List<Int>) -> List<Row> {
  first = @first_section(states) else return states.map(state => @last_row(state.open))
  var next = Layer {}, origins = List<Origin>()
  for state in take states { origins.push(@expand(state, @run_ends[first], edit next)) }
  next.known = Map()
  below = @count_layer(take next.states, edit uses)
  var finishes = List<Row>()
  for origin in origins { finishes.push(@gather(origin, below, edit uses)) }
  finishes
}

fn Sweep.first_section(self, states: [State]) -> Size? {
  first = try states.filter_map(state => state.open.first_from(0)).min()
  if first < @graph.conflicts.size { first } else { none }
}

// With no section left, there's one way to finish if nothing is needed.
fn Sweep.last_row(self, open: BitSet) -> Row {
  List.filled_by(@full + 1, mask => {
    if any component in 0..@bit_of.size { @needs(open, mask, component) } { 0 } else { 1 }
  })
}

// Decides the state's sections below `end`, in each way that might lead to a timetable.
fn Sweep.expand(self, take state: State, end: Size, edit next: Layer) -> Origin {
  var left = take state.open, origin = Origin { starts: take state.starts, edges: [] }
  while left.first_from(0) is some(section) and section < end {
    left.remove(section)
    if left.has(@flag(@graph.component_of[section])) {
      @follow(edit origin, section, without(left, @closes[section]), edit next)
    }
  }

  @follow(edit origin, none, left, edit next)
  origin
}

fn Sweep.follow(self, edit origin: Origin, taken: Size?, take rest: BitSet, edit next: Layer) {
  if @is_dead_end(rest) { return }
  to = @position_of(rest, edit next)
  pass_forward(origin.starts, @bit(taken), edit next.states[to].starts)
  origin.edges.push(Edge { to, taken })
}

fn Sweep.is_dead_end(self, open: BitSet) -> Bool {
  any component, members in @graph.members {
    @bit_of[component] == 0 and open.has(@flag(component)) and not open.has_any(members)
  }
}

fn Sweep.position_of(self, take open: BitSet, edit layer: Layer) -> Size {
  if layer.known.get(open.key()) is some(at) { return at }
  layer.known.put(copy open.key(), layer.states.size)
  layer.states.push(State { open, starts: @zeros() })
  layer.states.size - 1
}

fn pass_forward(starts: [Int], bit: Mask, edit later: [Int]) {
  for mask in bit..starts.size {
    if holds(mask, bit) { later[mask - bit] = sum(later[mask - bit], starts[mask]) }
  }
}

// Returns a state's ways to finish, from those of the next layer's states.
fn Sweep.gather(self, origin: Origin, below: [Row], edit uses: List<Int>) -> Row {
  var finishes = @zeros()
  for edge in origin.edges {
    through = pass_back(origin.starts, @bit(edge.taken), below[edge.to], edit finishes)
    if edge.taken is some(section) { uses[section] = sum(uses[section], through) }
  }

  finishes
}

// Returns the number of timetables that go through the edge.
fn pass_back(starts: [Int], bit: Mask, later: [Int], edit finishes: [Int]) -> Int {
  var through = 0
  for mask in bit..starts.size {
    if not holds(mask, bit) { continue }
    finishes[mask] = sum(finishes[mask], later[mask - bit])
    through = sum(through, product(starts[mask], later[mask - bit]))
  }

  through
}

fn sum(a: Int, b: Int) -> Int { a.checked_add(b) else fail GaveUp.too_many_timetables }
fn product(a: Int, b: Int) -> Int { a.checked_mul(b) else fail GaveUp.too_many_timetables }
