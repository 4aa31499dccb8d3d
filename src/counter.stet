// Counts the ways to pick one section of each component, with no two in conflict.
//
// A subproblem is a set of open sections. It asks for one section of each component that has any in
// the set. The counter takes the first open section or skips it, and adds up the two counts. If the
// set falls into groups with no conflict between them, it counts each alone and multiplies. Every
// subproblem is remembered, so a repeated one is counted once. A crowded group has too many
// subproblems for that, and is counted whole by crowds.stet.

part proofs/counter, proofs/uses

import big { Nat }
import bitset { BitSet }
import ./crowds

// Sections and components are numbered from 0. The sections' order only affects the speed.
pub data Graph {
  component_of: List<Size>,
  members: List<BitSet>,  // each component's sections
  // for each section, those it can't be taken with, and its own component's
  conflicts: List<BitSet>,
}

// The three lists agree, conflicts are mutual, and a component's sections conflict with each other.
pub spec fn Graph.is_well_formed(self) -> Bool {
  size = @component_of.size
  @conflicts.size == size
    and (every component in @component_of { component < @members.size })
    and (every component in 0..@members.size, section: Int {
      @members[component].has(section)
        == (0 <= section < size and @component_of[section] == component)
    })
    and every a in 0..size, b in 0..size {
      @conflicts[a].has(b) == @conflicts[b].has(a)
        and (@component_of[a] != @component_of[b] or @conflicts[a].has(b))
    }
}

// A subproblem's number of timetables, and how many of them use each section.
pub data Census { total: Int, uses: List<Int> }

// A solved subproblem. A step only leads to earlier nodes.
data Node { count: Nat, step: Step, tally: ProofOnly<Tally> = proof_only(Tally { uses: [] }) }
type NodeId = index of Counter.nodes

type Step =
  | end
  | choice(section: Size, taken: NodeId, skipped: NodeId)
  | split(NodeId, NodeId)
  | whole(uses: List<Nat>)

const impossible = NodeId(0)
const complete = NodeId(1)

pub type Counter { pub readonly graph: Graph, nodes: List<Node>, known: Map<List<u64>, NodeId> }
  claim @graph.is_well_formed()
  claim @nodes.size >= 2 and @nodes[1].count.value() == 1
  claim every at, node in @nodes { (node.count.value() == 0) == (at == 0) }
  claim are_tallied(@nodes, @graph.size())

  // A remembered subproblem has its own answer.
  claim every key, id in @known {
    answers(@graph, @nodes, id, @graph.subproblem(BitSet.of_words(key)))
  }

pub fn Counter.new(take graph: Graph) -> Counter {
  proved require graph.is_well_formed()
  claim identical(result.graph, graph)

  nodes: List<Node> = [
    Node { count: Nat.zero(), step: :end },
    Node { count: Nat.from_u64(1), step: :end },
  ]

  Counter { graph, nodes, known: Map() }
}

// Counts the timetables that have one of these sections for every component.
pub fn Counter.count(edit self, open: BitSet) -> Nat {
  proved require @graph.covers(open)
  claim result.value() == @graph.ways(@graph.whole_problem(open))

  root = @root(open)
  @nodes[root].count
}

// Returns how many of those timetables use each section, from one pass back over the subproblems.
pub fn Counter.uses_by_section(edit self, open: BitSet) -> List<Nat> {
  proved require @graph.covers(open)
  claim result.size == @graph.size() and every section, count in result {
    count.value() == @graph.uses(@graph.whole_problem(open), section)
  }

  root = Int(@root(open))
  var usage = List.filled(@graph.component_of.size, Nat.zero())

  // For each node, the number of ways to fill all the components outside its subproblem.
  var outside = List.filled(root + 1, Nat.zero())
  outside[root] = Nat.from_u64(1)
  prove every section in 0..usage.size, end in 0..=root {
    pending_uses(@nodes, outside, section, end) == 0
  }

  for at in reverse 0..root + 1 {
    invariant usage.size == @graph.size() and outside.size == root + 1

    // What's been found and what's still in the nodes below add up to the root's uses.
    invariant every section, count in usage {
      count.value() + pending_uses(@nodes, outside, section, at) == @nodes[root].uses(section)
    }

    spec before = outside
    spec found = usage
    ways = replace(edit outside[at], Nat.zero())
    proof one_weight_changes(@nodes, before, outside, at, at)
    if ways.is_zero() { continue }
    match @nodes[at].step {
      :end => {}
      :choice(section, taken, skipped) => {
        increase(edit usage[section], ways.mul(taken.count))
        @pass_down(edit outside, taken, ways)
        @pass_down(edit outside, skipped, ways)
      }
      :split(group, rest) => {
        @pass_down(edit outside, group, ways.mul(rest.count))
        @pass_down(edit outside, rest, ways.mul(group.count))
      }
      :whole(uses) => add_multiple(edit usage, ways, uses)
    }

    prove every section, count in usage {
      count.value() + pending_uses(@nodes, outside, section, at)
        == found[section].value()
          + pending_uses(@nodes, before, section, at)
          + ways.value() * @nodes[at].step.uses(@nodes, section)
    }
  }

  usage
}

// Adds to the ways of filling the components outside a node's subproblem.
fn Counter.pass_down(self, edit outside: List<Nat>, to: NodeId, ways: Nat) {
  proved require Int(to) < outside.size <= @nodes.size
  claim outside.size == old outside.size
  claim every section in 0..@graph.size(), end in Int(to) + 1..=outside.size {
    pending_uses(@nodes, outside, section, end)
      == pending_uses(@nodes, old outside, section, end) + ways.value() * @nodes[to].uses(section)
  } by {
    one_weight_changes(@nodes, old outside, outside, Int(to), end)
  }

  increase(edit outside[Int(to)], ways)
}

fn increase(edit total: Nat, amount: Nat) { total = total.add(amount) }

fn add_multiple(edit totals: List<Nat>, times: Nat, amounts: [Nat]) {
  claim totals.size == old totals.size
  claim every at, total in totals {
    total.value()
      == (old totals)[at].value()
        + if at < amounts.size { times.value() * amounts[at].value() } else { 0 }
  }

  for at, amount in amounts { increase(edit totals[at], times.mul(amount)) }
}

// Returns the sections of one of those timetables, if there are any.
pub fn Counter.example(edit self, open: BitSet) -> List<Size>? {
  proved require @graph.covers(open)
  claim (result is none) == (@graph.ways(@graph.whole_problem(open)) == 0)

  root = @root(open)
  if root == impossible { return none }
  var sections = List<Size>(), pending: List<NodeId> = [root]
  while pending.pop() is some(node) {
    match copy node.step {
      :end => {}
      :choice(section, taken, skipped) => if taken == impossible {
        pending.push(skipped)
      } else {
        sections.push(section)
        pending.push(taken)
      }
      :split(group, rest) => pending.extend([group, rest])
      :whole(uses) => {
        var used = BitSet.new()
        for at in 0..@graph.conflicts.size {
          if not uses[at].is_zero() { used.add(at) }
        }

        section = @graph.scarcest_option(used)
        sections.push(section)
        pending.push(@solve(without(used, @graph.conflicts[section]), true))
      }
    }
  }

  sections
}

// Given sections that make no timetable, returns some components that can't all be filled from
// them, but could be without any one.
pub fn Counter.obstacle(edit self, open: BitSet) -> List<Size> {
  proved require @graph.covers(open)

  if @graph.members.find_where(members => not open.has_any(members)) is some(empty) {
    return [empty]
  }

  var kept = copy open, components = List<Size>()
  for component in 0..@graph.members.size {
    fewer = without(kept, @graph.members[component])
    if @is_solvable(fewer) { components.push(component) } else { kept = fewer }
  }

  components
}

// Searches just the components that have proved hard to fill, and fills the rest as they come. One
// that can't be filled that way is hard too. A search of them all would meet the same dead end
// again for every choice that has nothing to do with it.
fn Counter.is_solvable(edit self, open: BitSet) -> Bool {
  proved require @graph.covers(open)
  claim result == (@graph.ways(@graph.subproblem(open)) > 0)
  claim identical(@nodes, old @nodes) and identical(@graph, old @graph)

  var hard = BitSet.new()
  while @search(hard) is some(sections) {
    invariant @graph.are_some_components(hard, open)

    stuck = @graph.stuck_after(sections, open) else return true
    hard.add_all(@graph.members[stuck])
    hard.retain_all(open)
  }

  proof fewer_are_no_harder(@graph, @graph.subproblem(open), @graph.subproblem(hard), @graph.size())
  false
}

// Stops at the first way that it finds. Leaving out one component can open so many that counting
// them would take minutes, even where the whole program is counted at once.
fn Counter.search(edit self, open: BitSet) -> List<Size>? {
  proved require @graph.covers(open)
  claim (result is not none) == (@graph.ways(@graph.subproblem(open)) > 0)
  claim identical(@nodes, old @nodes) and identical(@graph, old @graph)

  proof nothing_open(@graph, @graph.subproblem(open), @graph.size())
  proof key_stands_for(@graph, open)
  first = open.first_from(0) else return []
  if @known.get(open.key()) == impossible { return none }
  group = @graph.group_of(first, open)
  if group.has_all(open) {
    section = @graph.scarcest_option(open)
    proof taken_or_skipped(@graph, @graph.subproblem(open), section, @graph.size())
    if @graph.after_taking(section, open) is some(rest) and @search(rest) is some(found) {
      return found + [section]
    }

    if @graph.after_skipping(section, open) is some(rest) and @search(rest) is some(found) {
      return found
    }
  } else {
    proof groups_multiply(@graph, group, without(open, group), open)
    if @search(group) is some(found) and @search(without(open, group)) is some(others) {
      return found + others
    }
  }

  @known.put(copy open.key(), impossible)
  none
}

// Takes these sections and then any others, without going back on one. Returns a component that's
// left with no section, or none if they're all filled.
fn Graph.stuck_after(self, start: [Size], open: BitSet) -> Size? {
  proved require @is_well_formed() and @covers(open)
  claim if result is none { @ways(@subproblem(open)) > 0 }

  var left = copy open
  while left.first_from(0) is not none {
    invariant @covers(left) and @ways(@subproblem(left)) <= @ways(@subproblem(open))

    section = start.first_where(it => left.has(it)) else @scarcest_option(left)
    proof taken_or_skipped(self, @subproblem(left), section, @size())
    left = @after_taking(section, left) else {
      rest = without(left, @conflicts[section])
      return @emptied(section, left, rest) else panic("taking it was a dead end")
    }
  }

  proof nothing_open(self, @subproblem(left), @size())
  none
}

fn Counter.root(edit self, open: BitSet) -> NodeId {
  proved require @graph.covers(open)
  claim answers(@graph, @nodes, result, @graph.whole_problem(open))

  proof root_is_whole(@graph, open)
  if @graph.members.all(members => open.has_any(members)) { @solve(open, true) } else { impossible }
}

// A subproblem is outermost until there's been a choice of sections. Only those are counted whole,
// since the later ones are many and have much in common.
fn Counter.solve(edit self, open: BitSet, is_outermost: Bool) -> NodeId {
  proved require @graph.covers(open)
  claim answers(@graph, @nodes, result, @graph.subproblem(open))
  claim (old @nodes).is_prefix_of(@nodes) and identical(@graph, old @graph)

  proof nothing_open(@graph, @graph.subproblem(open), @graph.size())
  proof key_stands_for(@graph, open)
  first = open.first_from(0) else return complete
  if @known.get(open.key()) is some(node) { return node }
  group = @graph.group_of(first, open)
  node = if not group.has_all(open) {
    @split(group, open, is_outermost)
  } else if @graph.only_option(open) is some(section) {
    @choose(section, open, is_outermost)
  } else if is_outermost and crowds.count(@graph, open) is some(census) {
    @add_node(natural(census.total), :whole(census.uses.map(count => natural(count))))
  } else {
    @choose(first, open, false)
  }

  @known.put(copy open.key(), node)
  node
}

fn natural(count: Int) -> Nat { Nat.from_u64(u64(count)) }

fn Counter.split(edit self, group: BitSet, open: BitSet, is_outermost: Bool) -> NodeId {
  proved require @graph.covers(open) and @graph.is_group(group, open)
  claim answers(@graph, @nodes, result, @graph.subproblem(open))
  claim (old @nodes).is_prefix_of(@nodes) and identical(@graph, old @graph)

  proof groups_multiply(@graph, group, without(open, group), open)
  first = @solve(group, is_outermost)
  if first == impossible { return impossible }
  rest = @solve(without(open, group), is_outermost)
  @add_node(first.count.mul(rest.count), :split(first, rest))
}

fn Counter.choose(edit self, section: Size, open: BitSet, is_outermost: Bool) -> NodeId {
  proved require @graph.covers(open) and open.has(section)
  claim answers(@graph, @nodes, result, @graph.subproblem(open))
  claim (old @nodes).is_prefix_of(@nodes) and identical(@graph, old @graph)

  proof taken_or_skipped(@graph, @graph.subproblem(open), section, @graph.size())
  proof uses_after_choosing(@graph, @graph.subproblem(open), section)
  taken = if @graph.after_taking(section, open) is some(rest) {
    @solve(rest, is_outermost)
  } else {
    impossible
  }

  skipped = if @graph.after_skipping(section, open) is some(rest) {
    @solve(rest, is_outermost)
  } else {
    impossible
  }

  @add_node(taken.count.add(skipped.count), :choice(section, taken, skipped))
}

fn Counter.add_node(edit self, take count: Nat, take step: Step) -> NodeId {
  proved require step.leads_below(@nodes.size)
  claim Int(result) < @nodes.size and @nodes[result].count.value() == count.value()
  claim every section in 0..@graph.size() {
    @nodes[result].uses(section)
      == if count.value() == 0 { 0 } else { step.uses(old @nodes, section) }
  }

  claim (old @nodes).is_prefix_of(@nodes)

  if count.is_zero() { return impossible }
  @nodes.push(Node { count, step, tally: proof_only(step.tally(@nodes, @graph.size())) })
  NodeId(@nodes.size - 1)
}

// Returns the open sections that a chain of conflicts connects to this one.
fn Graph.group_of(self, section: Size, open: BitSet) -> BitSet {
  claim @is_group(result, open)

  var unreached = without(open, @conflicts[section]), unvisited = without(open, unreached)
  while not unreached.is_empty() and unvisited.first_from(0) is some(next) {
    // Nothing that's unreached conflicts with a section that has been visited.
    invariant every a in 0..@conflicts.size, b: Int {
      if open.has(a) and not unreached.has(a) and not unvisited.has(a) and unreached.has(b) {
        not @conflicts[a].has(b)
      }
    }

    unvisited.remove(next)
    if not unreached.has_any(@conflicts[next]) { continue }
    unvisited.add_all(unreached)
    unreached.remove_all(@conflicts[next])
    unvisited.remove_all(unreached)
  }

  without(open, unreached)
}

// Finds a section that's the last one open in its component. Taking it at once ends dead ends
// early.
fn Graph.only_option(self, open: BitSet) -> Size? {
  claim if result is some(section) { open.has(section) }

  members = try @members.first_where(members => open.count_shared(members) == 1)
  members.iter().first_where(section => open.has(section))
}

// Returns an open section of the component that has the fewest, where a dead end shows soonest.
fn Graph.scarcest_option(self, open: BitSet) -> Size {
  claim open.has(result)

  members = @members.min_by(members => (not open.has_any(members), open.count_shared(members)))
    else panic("there's a component")
  members.iter().first_where(section => open.has(section)) else panic("a section is open")
}

// These return none if a component would be left with no section, and so drop out of the set.
fn Graph.after_taking(self, section: Size, open: BitSet) -> BitSet? {
  proved require @is_well_formed() and @covers(open) and open.has(section)
  spec problem = @taking(@subproblem(open), section)
  claim if result is some(rest) {
    @covers(rest) and @subproblem(rest) == problem
  } else {
    @is_dead_end(problem)
  }

  rest = without(open, @conflicts[section])
  if @emptied(section, open, rest) is none { rest } else { none }
}

fn Graph.after_skipping(self, section: Size, open: BitSet) -> BitSet? {
  proved require @is_well_formed() and @covers(open) and open.has(section)
  spec problem = @subproblem(open).skipping(section)
  claim if result is some(rest) {
    @covers(rest) and @subproblem(rest) == problem
  } else {
    @is_dead_end(problem)
  }

  rest = without_one(open, section)
  if rest.has_any(@members[@component_of[section]]) { rest } else { none }
}

// Finds another component that taking this section leaves with none in `rest`.
fn Graph.emptied(self, section: Size, open: BitSet, rest: BitSet) -> Size? {
  for component, members in @members {
    if component == @component_of[section] { continue }
    if not rest.has_any(members) and open.has_any(members) { return component }
  }

  none
}

pub fn without(set: BitSet, removed: BitSet) -> BitSet {
  claim every at: Int { result.has(at) == (set.has(at) and not removed.has(at)) }

  var rest = copy set
  rest.remove_all(removed)
  rest
}

pub fn without_one(set: BitSet, removed: Int) -> BitSet {
  claim every at: Int { result.has(at) == (set.has(at) and at != removed) }

  var rest = copy set
  rest.remove(removed)
  rest
}
