// Counts the ways to pick one section of each component, with no two in conflict.
//
// The counter takes a subproblem's first open section or skips it, and adds up the two counts. If
// the sections fall into groups with no conflict between them, it counts each alone and multiplies.
// Every subproblem is remembered, so a repeated one is counted once. A crowded group has too many
// subproblems for that, and is handed to crowds.stet.

part proofs/counter

import big { Nat }
import bitset { BitSet }
import ./crowds
import ./graph {
  Graph, Problem, groups_multiply, key_stands_for, nothing_open, root_is_whole, taken_or_skipped,
  uses_after_choosing, without,
}

// A solved subproblem. A step only leads to earlier nodes.
data Node { count: Nat, step: Step, tally: ProofOnly<Tally> = proof_only(Tally { uses: [] }) }
type NodeId = index of Counter.nodes

type Step =
  | end
  | choice(section: Size, taken: NodeId, skipped: NodeId)
  | split(NodeId, NodeId)
  | crowd(uses: List<Nat>)  // counted by crowds.stet, which gives no steps

// A subproblem is outermost until there's been a real choice of sections. Only those are handed to
// crowds.stet, since the inner ones are many and have much in common.
type Depth = outermost | inner

const impossible = NodeId(0)
const complete = NodeId(1)

pub type Counter { pub readonly graph: Graph, nodes: List<Node>, known: Map<List<u64>, NodeId> }
  claim @graph.is_well_formed()
  claim @nodes.size >= 2 and @nodes[1].count.value() == 1
  claim every at, node in @nodes { (node.count.value() == 0) == (at == 0) }
  claim are_tallied(@nodes, @graph.size())

  // A remembered subproblem has its own answer.
  claim every key, id in @known {
    answers(@graph, @nodes, id, @graph.subproblem(BitSet.of_words(key)))
  }

pub fn Counter.new(take graph: Graph) -> Counter {
  proved require graph.is_well_formed()
  claim identical(result.graph, graph)

  nodes: List<Node> = [
    Node { count: Nat.zero(), step: :end },
    Node { count: Nat.from_u64(1), step: :end },
  ]

  Counter { graph, nodes, known: Map() }
}

// Counts the timetables that have one of these sections for every component.
pub fn Counter.count(edit self, open: BitSet) -> Nat {
  proved require @graph.covers(open)
  claim result.value() == @graph.ways(@graph.whole_problem(open))

  root = @root(open)
  @nodes[root].count
}

// Returns how many of those timetables use each section, from one pass back over the subproblems.
pub fn Counter.uses_by_section(edit self, open: BitSet) -> List<Nat> {
  proved require @graph.covers(open)
  claim result.size == @graph.size() and every section, count in result {
    count.value() == @graph.uses(@graph.whole_problem(open), section)
  }

  root = Int(@root(open))
  var usage = List.filled(@graph.component_of.size, Nat.zero())

  // For each node, the number of ways to fill all the components outside its subproblem.
  var outside = List.filled(root + 1, Nat.zero())
  outside[root] = Nat.from_u64(1)
  prove every section in 0..usage.size, end in 0..=root {
    pending_uses(@nodes, outside, section, end) == 0
  }

  for at in reverse 0..root + 1 {
    invariant usage.size == @graph.size() and outside.size == root + 1

    // What's been found and what's still in the nodes below add up to the root's uses.
    invariant every section, count in usage {
      count.value() + pending_uses(@nodes, outside, section, at) == @nodes[root].uses(section)
    }

    spec before = outside
    spec found = usage
    ways = replace(edit outside[at], Nat.zero())
    proof one_weight_changes(@nodes, before, outside, at, at)
    if ways.is_zero() { continue }
    match @nodes[at].step {
      :end => {}
      :choice(section, taken, skipped) => {
        increase(edit usage[section], ways.mul(taken.count))
        @pass_down(edit outside, taken, ways)
        @pass_down(edit outside, skipped, ways)
      }
      :split(group, rest) => {
        @pass_down(edit outside, group, ways.mul(rest.count))
        @pass_down(edit outside, rest, ways.mul(group.count))
      }
      :crowd(uses) => add_multiple(edit usage, ways, uses)
    }

    prove every section, count in usage {
      count.value() + pending_uses(@nodes, outside, section, at)
        == found[section].value()
          + pending_uses(@nodes, before, section, at)
          + ways.value() * @nodes[at].step.uses(@nodes, section)
    }
  }

  usage
}

// Adds to the ways of filling the components outside a node's subproblem.
fn Counter.pass_down(self, edit outside: List<Nat>, to: NodeId, ways: Nat) {
  proved require Int(to) < outside.size <= @nodes.size
  claim outside.size == old outside.size
  claim every section in 0..@graph.size(), end in Int(to) + 1..=outside.size {
    pending_uses(@nodes, outside, section, end)
      == pending_uses(@nodes, old outside, section, end) + ways.value() * @nodes[to].uses(section)
  } by {
    one_weight_changes(@nodes, old outside, outside, Int(to), end)
  }

  increase(edit outside[Int(to)], ways)
}

fn increase(edit total: Nat, amount: Nat) { total = total.add(amount) }

fn add_multiple(edit totals: List<Nat>, times: Nat, amounts: [Nat]) {
  claim totals.size == old totals.size
  claim every at, total in totals {
    total.value()
      == (old totals)[at].value()
        + if at < amounts.size { times.value() * amounts[at].value() } else { 0 }
  }

  for at, amount in amounts { increase(edit totals[at], times.mul(amount)) }
}

// Returns the sections of one of those timetables, if there are any.
pub fn Counter.example(edit self, open: BitSet) -> List<Size>? {
  proved require @graph.covers(open)
  claim (result is none) == (@graph.ways(@graph.whole_problem(open)) == 0)

  root = @root(open)
  if root == impossible { return none }
  var sections = List<Size>(), pending: List<NodeId> = [root]
  while pending.pop() is some(node) {
    match copy node.step {
      :end => {}
      :choice(section, taken, skipped) => if taken == impossible {
        pending.push(skipped)
      } else {
        sections.push(section)
        pending.push(taken)
      }
      :split(group, rest) => pending.extend([group, rest])
      // A crowd has no steps to follow. So take a section that some timetable uses, and solve
      // what that leaves, which has to have a timetable too.
      :crowd(uses) => {
        var used = BitSet.new()
        for at in 0..@graph.conflicts.size {
          if not uses[at].is_zero() { used.add(at) }
        }

        section = @graph.scarcest_option(used)
        sections.push(section)
        pending.push(@solve(without(used, @graph.conflicts[section]), :outermost))
      }
    }
  }

  sections
}

// These two let a search that doesn't count share the dead ends that have been found.
pub fn Counter.knows_impossible(self, open: BitSet) -> Bool {
  claim if result { @graph.ways(@graph.subproblem(open)) == 0 }

  proof key_stands_for(@graph, open)
  @known.get(open.key()) == impossible
}

pub fn Counter.remember_impossible(edit self, open: BitSet) {
  proved require @graph.ways(@graph.subproblem(open)) == 0
  claim identical(@nodes, old @nodes) and identical(@graph, old @graph)

  proof key_stands_for(@graph, open)
  @known.put(copy open.key(), impossible)
}

fn Counter.root(edit self, open: BitSet) -> NodeId {
  proved require @graph.covers(open)
  claim answers(@graph, @nodes, result, @graph.whole_problem(open))

  proof root_is_whole(@graph, open)
  if @graph.members.all(members => open.has_any(members)) {
    @solve(open, :outermost)
  } else {
    impossible
  }
}

fn Counter.solve(edit self, open: BitSet, depth: Depth) -> NodeId {
  proved require @graph.covers(open)
  claim answers(@graph, @nodes, result, @graph.subproblem(open))
  claim (old @nodes).is_prefix_of(@nodes) and identical(@graph, old @graph)

  proof nothing_open(@graph, @graph.subproblem(open), @graph.size())
  proof key_stands_for(@graph, open)
  first = open.first_from(0) else return complete
  if @known.get(open.key()) is some(node) { return node }
  group = @graph.group_of(first, open)
  node = if not group.has_all(open) {
    @split(group, open, depth)
  } else if @graph.only_option(open) is some(section) {
    @choose(section, open, depth)
  } else if depth == :outermost and crowds.count(@graph, open) is some(census) {
    @add_node(natural(census.total), :crowd(census.uses.map(count => natural(count))))
  } else {
    @choose(first, open, :inner)
  }

  @known.put(copy open.key(), node)
  node
}

fn natural(count: Int) -> Nat { Nat.from_u64(u64(count)) }

fn Counter.split(edit self, group: BitSet, open: BitSet, depth: Depth) -> NodeId {
  proved require @graph.covers(open) and @graph.is_group(group, open)
  claim answers(@graph, @nodes, result, @graph.subproblem(open))
  claim (old @nodes).is_prefix_of(@nodes) and identical(@graph, old @graph)

  proof groups_multiply(@graph, group, without(open, group), open)
  first = @solve(group, depth)
  if first == impossible { return impossible }
  rest = @solve(without(open, group), depth)
  @add_node(first.count.mul(rest.count), :split(first, rest))
}

fn Counter.choose(edit self, section: Size, open: BitSet, depth: Depth) -> NodeId {
  proved require @graph.covers(open) and open.has(section)
  claim answers(@graph, @nodes, result, @graph.subproblem(open))
  claim (old @nodes).is_prefix_of(@nodes) and identical(@graph, old @graph)

  proof taken_or_skipped(@graph, @graph.subproblem(open), section, @graph.size())
  proof uses_after_choosing(@graph, @graph.subproblem(open), section)
  taken = if @graph.after_taking(section, open) is some(rest) {
    @solve(rest, depth)
  } else {
    impossible
  }

  skipped = if @graph.after_skipping(section, open) is some(rest) {
    @solve(rest, depth)
  } else {
    impossible
  }

  @add_node(taken.count.add(skipped.count), :choice(section, taken, skipped))
}

fn Counter.add_node(edit self, take count: Nat, take step: Step) -> NodeId {
  proved require step.leads_below(@nodes.size)
  claim Int(result) < @nodes.size and @nodes[result].count.value() == count.value()
  claim every section in 0..@graph.size() {
    @nodes[result].uses(section)
      == if count.value() == 0 { 0 } else { step.uses(old @nodes, section) }
  }

  claim (old @nodes).is_prefix_of(@nodes)

  if count.is_zero() { return impossible }
  @nodes.push(Node { count, step, tally: proof_only(step.tally(@nodes, @graph.size())) })
  NodeId(@nodes.size - 1)
}
