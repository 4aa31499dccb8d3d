// Counts a crowded group of components by going through the week once, a few sections at a time.
//
// A start is a partial timetable, of the sections that the sweep has passed. A state is what's left
// to decide after some start, and starts that leave the same share a state.
//
// Most subproblems differ only in which tutorials and labs have been filled already. So a state
// doesn't say that of a few tracked components, and has a row with a count for each subset of them.
// One lookup then does the work of dozens.
//
// On the way forward, a row holds the number of starts that lead to it. On the way back, it holds
// the number of ways to finish. A section's uses are the products of those on either side of it.

part proofs/sweep

import bitset { BitSet }
import ./graph {
  Census, Graph, Problem, dead_end, no_ways_no_uses, nothing_open, only_needed_matter,
  taken_or_skipped, uses_after_choosing, without,
}

pub type GaveUp = too_many_timetables | too_many_states

// With more than this, most of a row's counts are of subsets that no start leaves.
const most_tracked = 6
const longest_row = 1 << most_tracked

// A set of tracked components that are still to be filled, with one bit for each.
type Mask = Int where 0 <= it < longest_row
type Row = List<Int>

type Sweep {
  graph: Graph,
  bit_of: List<Mask>,  // for each component, which is 0 unless it's tracked
  full: Mask,
  run_ends: List<Size>,  // for each section, the end of the run that's decided along with it
  closes: List<BitSet>,  // for each section, what taking it removes from a state
  most_states: Int,
}
  claim @graph.is_well_formed() and @bit_of.size == @graph.members.size
  claim every a in 0..@bit_of.size, b in 0..@bit_of.size { a == b or @bit_of[a] & @bit_of[b] == 0 }
  claim every bit in @bit_of { holds(@full, bit) }
  claim @closes.size == @graph.size() and every section, closed in @closes {
    is_closed_by(@graph, section, @bit_of[@graph.component_of[section]] != 0, closed)
  }

// `open` has the sections that may still be taken, and the flag of each component that's tracked or
// still to be filled.
data State { open: BitSet, starts: Row }
data Layer { states: List<State> = [], known: Map<List<u64>, Size> = Map() }

// Leads to a state of the next layer, by taking one section of the run or none. `bit` is that of
// the component that it fills.
data Edge { to: Size, taken: Size?, bit: Mask, view: ProofOnly<List<Bool>> }

// What the way back needs of a state.
data Origin { starts: Row, edges: List<Edge> }

// Gives up if a layer has more than `most_states`, or a number outgrows an Int.
pub fn count(graph: Graph, open: BitSet, most_states: Int) -> Census {
  proved require graph.is_well_formed() and graph.covers(open)
  claim if succeeds { graph.is_census_of(graph.subproblem(open), result) }

  count_tracking(graph, open, components_to_track(graph, open), most_states)
}

fn count_tracking(graph: Graph, open: BitSet, tracked: [Size], most_states: Int) -> Census {
  proved require graph.is_well_formed() and graph.covers(open)
  claim if succeeds { graph.is_census_of(graph.subproblem(open), result) }

  sweep = Sweep(graph, tracked, most_states)
  var first = State { open, starts: sweep.zeros() }, uses = List.filled(graph.conflicts.size, 0)
  first.starts[sweep.full] = 1
  spec start = first.starts
  for component, members in graph.members {
    invariant first.starts == start and every at: Int {
      flagged = at - graph.size()
      first.open.has(at)
        == (open.has(at) or (0 <= flagged < component and open.has_any(graph.members[flagged])))
    }

    if open.has_any(members) { first.open.add(flag(graph, component)) }
  }

  prove sweep.problem(sweep.view(first.open), sweep.full) == graph.subproblem(open)
  proof idle_row(sweep, first.starts, sweep.view(first.open), 0, sweep.full)
  finishes = sweep.count_layer([first], edit uses)
  Census { total: finishes[0][sweep.full], uses }
}

// A tracked component's sections stay in a state after it's filled. So it only pays to track one
// whose sections have few conflicts far ahead, unlike a lecture that meets again or is linked. A
// section's reach is how many places ahead its last conflict with another component is.
fn components_to_track(graph: Graph, open: BitSet) -> List<Size> {
  // The sections are in order of time, so an eighth of them is a little over half of a weekday.
  // That's further than a class that meets once usually reaches, and short of another day. The
  // exact share only affects the speed.
  far = graph.conflicts.size / 8
  var found = List<(Int, Size)>()
  for component, members in graph.members {
    others = without(open, members)
    reaches = graph.options_of(component, open).list().map(section => {
      var conflicts = copy graph.conflicts[section]
      conflicts.retain_all(others)
      max((conflicts.last() else section) - section, 0)
    })

    if reaches.is_empty() { continue }
    reach = reaches.sum() / reaches.size
    if reach < far { found.push((reach, component)) }
  }

  found.sorted().first_items(most_tracked).map(((_, component)) => component)
}

fn Sweep.new(graph: Graph, tracked: [Size], most_states: Int) -> Sweep {
  require tracked.size <= most_tracked
  proved require graph.is_well_formed()
  claim identical(result.graph, graph)

  bit_of = List.filled_by(graph.members.size, component => {
    Mask(if tracked.find(component) is some(at) { 1 << at } else { 0 })
  })

  run_ends = ends_of_runs(graph)
  closes = List.filled_by(graph.conflicts.size, section => {
    closed_by(graph, section, bit_of[graph.component_of[section]] != 0, run_ends[section])
  })

  Sweep { graph, bit_of, full: (1 << tracked.size) - 1, run_ends, closes, most_states }
}

// A tracked component's sections in later runs stay open, so that states don't differ by them.
fn closed_by(graph: Graph, section: Size, is_tracked: Bool, run_end: Size) -> BitSet {
  proved require graph.is_well_formed() and section < graph.size()
  claim is_closed_by(graph, section, is_tracked, result)

  own = graph.component_of[section]
  var closed = BitSet.new()
  for other, component in graph.component_of {
    invariant every at: Int {
      closed.has(at)
        == (0 <= at < other
          and graph.conflicts[section].has(at)
          and not (is_tracked and graph.component_of[at] == own and at >= run_end))
    }

    stays_open = is_tracked and component == own and other >= run_end
    if graph.conflicts[section].has(other) and not stays_open { closed.add(other) }
  }

  if not is_tracked { closed.add(flag(graph, own)) }
  closed
}

// A run is some neighboring sections that all conflict, such as those at one hour.
fn ends_of_runs(graph: Graph) -> List<Size> {
  var ends = List<Size>(), run = BitSet.new()
  for section, conflicts in graph.conflicts {
    if not conflicts.has_all(run) {
      ends.grow_to(section, section)
      run.clear()
    }

    run.add(section)
  }

  ends.grow_to(graph.conflicts.size, graph.conflicts.size)
  ends
}

// In a state, the components' flags are numbered after the sections.
fn flag(graph: Graph, component: Size) -> Size { graph.conflicts.size + component }

fn Sweep.zeros(self) -> Row { List.filled(@full + 1, 0) }

// Returns each state's ways to finish, and adds the uses of the sections that are open in them.
fn Sweep.count_layer(self, take states: List<State>, edit uses: List<Int>) -> List<Row> {
  proved require @have_rows(states) and uses.size == @graph.size()
  claim if succeeds {
    result.size == (old states).size
      and uses.size == @graph.size()
      and (every at, state in old states { @is_row_of(result[at], @view(state.open)) })
      and every it in 0..uses.size { uses[it] == (old uses)[it] + @pending(old states, it) }
  }

  first = @first_section(states) else {
    proof last_layer(self, states)
    return states.map(state => @last_row(state.open))
  }

  var next = Layer {}, origins = List<Origin>()
  for done, state in take states {
    invariant @is_layer(next) and origins.size == done
    invariant every origin in origins { @leads_into(origin, @views(next.states)) }
    invariant every at in 0..done, mask in 0..@full + 1 {
      @ways_along(origins[at].edges, mask) == @ways(@view((old states)[at].open), 0, mask)
    }

    invariant every it in 0..@graph.size() {
      @pending(next.states, it) + origins.sum(origin => @owed(origin.starts, origin.edges, it))
        == @pending((old states)[..done], it)
    }

    origins.push(@expand(state, @run_ends[first], edit next))
    if next.states.size > @most_states { fail GaveUp.too_many_states }
  }

  next.known = Map()
  below = @count_layer(take next.states, edit uses)
  var finishes = List<Row>()
  spec found = uses
  for done, origin in origins {
    invariant finishes.size == done and uses.size == @graph.size()
    invariant every at in 0..done { @is_row_of(finishes[at], @view((old states)[at].open)) }
    invariant every it in 0..uses.size {
      uses[it] == found[it] + origins[..done].sum(other => @owed(other.starts, other.edges, it))
    }

    finishes.push(@gather(origin, below, edit uses))
  }

  finishes
}

fn Sweep.first_section(self, states: [State]) -> Size? {
  claim if result is none {
    every state in states, section in 0..@graph.size() { not state.open.has(section) }
  }

  first = try states.filter_map(state => state.open.first_from(0)).min()
  if first < @graph.conflicts.size { first } else { none }
}

// With no section left, there's one way to finish if nothing is needed.
fn Sweep.last_row(self, open: BitSet) -> Row {
  proved require every section in 0..@graph.size() { not open.has(section) }
  claim @is_row_of(result, @view(open))

  prove every mask in 0..@full + 1 {
    problem = @problem(@view(open), mask)
    @graph.ways(problem) == if problem.needed.has(true) { 0 } else { 1 }
  } by {
    nothing_open(@graph, @problem(@view(open), mask), @graph.size())
  }

  List.filled_by(@full + 1, mask => if @needs_any(open, mask) { 0 } else { 1 })
}

fn Sweep.needs_any(self, open: BitSet, mask: Mask) -> Bool {
  claim result == @problem(@view(open), mask).needed.has(true)

  any component, bit in @bit_of { open.has(flag(@graph, component)) and mask & bit == bit }
}

// Decides the state's sections below `end`, in each way that might lead to a timetable.
fn Sweep.expand(self, take state: State, end: Size, edit next: Layer) -> Origin {
  require end <= @graph.conflicts.size
  proved require @is_layer(next) and state.starts.size == @full + 1
  claim if succeeds {
    @is_layer(next)
      and @views(old next.states).is_prefix_of(@views(next.states))
      and @leads_into(result, @views(next.states))
      and (every mask in 0..@full + 1 {
        @ways_along(result.edges, mask) == @ways(@view((old state).open), 0, mask)
      })
      and every it in 0..@graph.size() {
        @pending(next.states, it) + @owed(result.starts, result.edges, it)
          == @pending(old next.states, it) + @pending([old state], it)
      }
  }

  var left = take state.open, origin = Origin { starts: take state.starts, edges: [] }
  while left.first_from(0) is some(section) and section < end {
    invariant every mask in 0..@full + 1 {
      @ways_along(origin.edges, mask) + @ways(@view(left), 0, mask)
        == @ways(@view((old state).open), 0, mask)
    }

    invariant every it in 0..@graph.size() {
      @pending(next.states, it)
          + @owed(origin.starts, origin.edges, it)
          + @row_uses(origin.starts, @view(left), 0, it, @full + 1)
        == @pending(old next.states, it) + @pending([old state], it)
    }

    spec before = left
    left.remove(section)
    rest = without(left, @closes[section])
    component = @graph.component_of[section]
    proof one_decision_in_a_row(self, section, before, left, rest, origin.starts, @full + 1)
    if left.has(flag(@graph, component)) {
      @follow(edit origin, section, @bit_of[component], rest, edit next)
    }
  }

  @follow(edit origin, none, 0, left, edit next)
  origin
}

fn Sweep.follow(
  self,
  edit origin: Origin,
  taken: Size?,
  bit: Mask,
  take rest: BitSet,
  edit next: Layer,
) {
  proved require @is_layer(next) and @leads_into(origin, @views(next.states))
  spec view = @view(old rest)
  claim if succeeds {
    @is_layer(next)
      and @views(old next.states).is_prefix_of(@views(next.states))
      and @leads_into(origin, @views(next.states))
      and origin.starts == old origin.starts
      and (every mask in 0..@full + 1 {
        @ways_along(origin.edges, mask)
          == @ways_along(old origin.edges, mask) + @ways(view, bit, mask)
      })
      and (every it in 0..@graph.size() {
        @pending(next.states, it)
          == @pending(old next.states, it) + @row_uses(origin.starts, view, bit, it, @full + 1)
      })
      and every it in 0..@graph.size() {
        own = if taken is some(section) and section == it {
          @row_ways(origin.starts, view, bit, @full + 1)
        } else {
          0
        }

        @owed(origin.starts, origin.edges, it) == @owed(origin.starts, old origin.edges, it) + own
      }
  }

  if @is_dead_end(rest) {
    proof idle_row(self, origin.starts, view, bit, @full + 1)
    return
  }

  to = @position_of(rest, edit next)
  spec before = next.states[to].starts
  pass_forward(origin.starts, bit, edit next.states[to].starts)
  proof uses_pass_forward(self, origin.starts, bit, before, next.states[to].starts, view, @full + 1)
  origin.edges.push(Edge { to, taken, bit, view: proof_only(view) })
}

fn Sweep.is_dead_end(self, open: BitSet) -> Bool {
  claim every mask in 0..@full + 1 {
    if result { @graph.ways(@problem(@view(open), mask)) == 0 }
  } by {
    dead_end(@graph, @problem(@view(open), mask))
  }

  any component, members in @graph.members {
    @bit_of[component] == 0 and open.has(flag(@graph, component)) and not open.has_any(members)
  }
}

fn Sweep.position_of(self, take open: BitSet, edit layer: Layer) -> Size {
  proved require @is_layer(layer)
  claim @is_layer(layer) and @views(old layer.states).is_prefix_of(@views(layer.states))
  claim result < layer.states.size and @view(layer.states[result].open) == @view(old open)
  claim every it in 0..@graph.size() {
    @pending(layer.states, it) == @pending(old layer.states, it)
  }

  proof idle_row(self, @zeros(), @view(open), 0, @full + 1)
  if layer.known.get(open.key()) is some(at) { return at }
  layer.known.put(copy open.key(), layer.states.size)
  layer.states.push(State { open, starts: @zeros() })
  layer.states.size - 1
}

fn pass_forward(starts: [Int], bit: Mask, edit later: [Int]) {
  proved require later.size == starts.size <= longest_row
  claim if succeeds {
    is_passed_forward(starts, bit, old later, later, starts.size)
  }

  for mask in bit..starts.size {
    if mask & bit == bit { later[mask - bit] = sum(later[mask - bit], starts[mask]) }
  }
}

// Returns a state's ways to finish, from those of the next layer's states.
fn Sweep.gather(self, origin: Origin, below: [Row], edit uses: List<Int>) -> Row {
  proved require origin.starts.size == @full + 1 and uses.size == @graph.size()
  proved require every edge in origin.edges {
    edge.to < below.size and @is_row_of(below[edge.to], edge.view)
  }

  claim if succeeds {
    result.size == @full + 1
      and uses.size == @graph.size()
      and (every mask in 0..@full + 1 { result[mask] == @ways_along(origin.edges, mask) })
      and every it in 0..uses.size {
        uses[it] == (old uses)[it] + @owed(origin.starts, origin.edges, it)
      }
  }

  var finishes = @zeros()
  for done, edge in origin.edges {
    // The uses that were owed on the edges so far have been added.
    invariant every it in 0..uses.size {
      uses[it] == (old uses)[it] + @owed(origin.starts, origin.edges[..done], it)
    }

    through = @pass_back(origin.starts, edge, below[edge.to], edit finishes)
    if edge.taken is some(section) { uses[section] = sum(uses[section], through) }
  }

  finishes
}

// Returns the number of timetables that go through the edge.
fn Sweep.pass_back(self, starts: [Int], edge: Edge, later: [Int], edit finishes: [Int]) -> Int {
  proved require starts.size == @full + 1
    and finishes.size == @full + 1
    and @is_row_of(later, edge.view)
  claim if succeeds {
    result == @row_ways(starts, edge.view, edge.bit, @full + 1) and every mask in 0..@full + 1 {
      finishes[mask] == (old finishes)[mask] + @ways(edge.view, edge.bit, mask)
    }
  }

  bit = edge.bit
  var through = 0
  for mask in 0..starts.size {
    invariant through == @row_ways(starts, edge.view, bit, mask)

    if mask & bit != bit { continue }
    finishes[mask] = sum(finishes[mask], later[mask - bit])
    through = sum(through, product(starts[mask], later[mask - bit]))
  }

  through
}

fn sum(a: Int, b: Int) -> Int { a.checked_add(b) else fail GaveUp.too_many_timetables }
fn product(a: Int, b: Int) -> Int { a.checked_mul(b) else fail GaveUp.too_many_timetables }
