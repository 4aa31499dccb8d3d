// Why one pass back over the nodes finds how many timetables use each section.

part of counter

// How many of a node's timetables use each section. Only proofs work it out.
spec data Tally { uses: List<Int> }

spec fn Node.uses(self, section: Int) -> Int { @tally.uses.get(section) else 0 }

// The node has the problem's count, and its uses of each section.
spec fn answers(graph: Graph, nodes: [Node], id: NodeId, problem: Problem) -> Bool {
  require graph.is_well_formed(), graph.fits(problem)

  Int(id) < nodes.size
    and nodes[Int(id)].count.value() == graph.ways(problem)
    and every section in 0..graph.size() {
      nodes[Int(id)].uses(section) == graph.uses(problem, section)
    }
}

spec fn Step.leads_below(self, end: Int) -> Bool {
  match self {
    :end | :crowd(_) => true
    :choice(_, a, b) | :split(a, b) => Int(a) < end and Int(b) < end
  }
}

spec fn Step.uses(self, nodes: [Node], section: Int) -> Int {
  require @leads_below(nodes.size)

  match self {
    :end => 0
    :crowd(uses) => if uses.get(section) is some(count) { count.value() } else { 0 }
    :choice(chosen, taken, skipped) => {
      own = if section == chosen { nodes[Int(taken)].count.value() } else { 0 }
      own + nodes[Int(taken)].uses(section) + nodes[Int(skipped)].uses(section)
    }
    :split(group, rest) => {
      (a, b) = (nodes[Int(group)], nodes[Int(rest)])
      a.uses(section) * b.count.value() + b.uses(section) * a.count.value()
    }
  }
}

spec fn Step.tally(self, nodes: [Node], size: Int) -> Tally {
  require @leads_below(nodes.size)

  Tally { uses: range_list(0, size).map(section => @uses(nodes, section)) }
}

// Each node's tally follows from those of the earlier nodes that its step leads to.
spec fn are_tallied(nodes: [Node], size: Int) -> Bool {
  every at, node in nodes {
    node.step.leads_below(at)
      and (at >= 2 or node.step is :end)
      and every section in 0..size { node.uses(section) == node.step.uses(nodes, section) }
  }
}

// The uses that the pass has yet to find, in the nodes below `end`.
spec fn pending_uses(nodes: [Node], outside: [Nat], section: Int, end: Int) -> Int {
  decreases end
  require 0 <= end <= outside.size <= nodes.size

  if end == 0 { return 0 }
  pending_uses(nodes, outside, section, end - 1)
    + outside[end - 1].value() * nodes[end - 1].uses(section)
}

proof fn one_weight_changes(nodes: [Node], before: [Nat], after: [Nat], at: Int, end: Int) {
  decreases end
  require 0 <= end <= before.size <= nodes.size, after.size == before.size, 0 <= at < before.size
  require every other in 0..before.size { other == at or after[other] == before[other] }

  spec gain = if at < end { after[at].value() - before[at].value() } else { 0 }
  claim every section: Int {
    pending_uses(nodes, after, section, end)
      == pending_uses(nodes, before, section, end) + gain * nodes[at].uses(section)
  }

  if end > 0 { one_weight_changes(nodes, before, after, at, end - 1) }
}
