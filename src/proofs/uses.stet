// Why one pass back over the nodes finds how many timetables use each section.

part of counter

// How many of a node's timetables use each section. Only proofs work it out.
spec data Tally { uses: List<Int> }

spec fn Node.uses(self, section: Int) -> Int { @tally.uses.get(section) else 0 }

spec fn Step.leads_below(self, end: Int) -> Bool {
  match self {
    :end | :whole(_) => true
    :choice(_, a, b) | :split(a, b) => Int(a) < end and Int(b) < end
  }
}

spec fn Step.uses(self, nodes: [Node], section: Int) -> Int {
  require @leads_below(nodes.size)

  match self {
    :end => 0
    :whole(uses) => if uses.get(section) is some(count) { count.value() } else { 0 }
    :choice(chosen, taken, skipped) => {
      own = if section == chosen { nodes[Int(taken)].count.value() } else { 0 }
      own + nodes[Int(taken)].uses(section) + nodes[Int(skipped)].uses(section)
    }
    :split(group, rest) => {
      (a, b) = (nodes[Int(group)], nodes[Int(rest)])
      a.uses(section) * b.count.value() + b.uses(section) * a.count.value()
    }
  }
}

spec fn Step.tally(self, nodes: [Node], size: Int) -> Tally {
  require @leads_below(nodes.size)

  Tally { uses: range_list(0, size).map(section => @uses(nodes, section)) }
}

// Each node's tally follows from those of the earlier nodes that its step leads to.
spec fn are_tallied(nodes: [Node], size: Int) -> Bool {
  every at, node in nodes {
    node.step.leads_below(at)
      and (at >= 2 or node.step is :end)
      and every section in 0..size { node.uses(section) == node.step.uses(nodes, section) }
  }
}

// The uses that the pass has yet to find, in the nodes below `end`.
spec fn pending_uses(nodes: [Node], outside: [Nat], section: Int, end: Int) -> Int {
  decreases end
  require 0 <= end <= outside.size <= nodes.size

  if end == 0 { return 0 }
  pending_uses(nodes, outside, section, end - 1)
    + outside[end - 1].value() * nodes[end - 1].uses(section)
}

proof fn one_weight_changes(nodes: [Node], before: [Nat], after: [Nat], at: Int, end: Int) {
  decreases end
  require 0 <= end <= before.size <= nodes.size, after.size == before.size, 0 <= at < before.size
  require every other in 0..before.size { other == at or after[other] == before[other] }

  spec gain = if at < end { after[at].value() - before[at].value() } else { 0 }
  claim every section: Int {
    pending_uses(nodes, after, section, end)
      == pending_uses(nodes, before, section, end) + gain * nodes[at].uses(section)
  }

  if end > 0 { one_weight_changes(nodes, before, after, at, end - 1) }
}

pub proof fn no_ways_no_uses(graph: Graph, problem: Problem, section: Int) {
  about graph.uses(problem, section)

  require graph.is_well_formed(), graph.fits(problem), 0 <= section < graph.size()

  claim if graph.ways(problem) == 0 or not problem.open[section] {
    graph.uses(problem, section) == 0
  }

  taken_or_skipped(graph, problem, section, graph.size())
}

pub proof fn uses_after_choosing(graph: Graph, problem: Problem, chosen: Int) {
  require graph.is_well_formed(), graph.fits(problem), 0 <= chosen < graph.size()
  require problem.open[chosen], problem.needed[graph.component_of[chosen]]

  spec taken = graph.taking(problem, chosen)
  spec skipped = problem.skipping(chosen)
  claim every section in 0..graph.size() {
    own = if section == chosen { graph.ways(taken) } else { 0 }
    graph.uses(problem, section) == own + graph.uses(taken, section) + graph.uses(skipped, section)
  } by {
    others = problem.skipping(section)
    taken_or_skipped(graph, problem, chosen, graph.size())
    taken_or_skipped(graph, others, chosen, graph.size())
    same_below(graph, others.skipping(chosen), skipped.skipping(section), graph.size())
    same_below(graph, graph.taking(others, chosen), taken.skipping(section), graph.size())
  }
}

proof fn uses_after_splitting(graph: Graph, whole: Problem, a: Problem, b: Problem, section: Int) {
  require graph.divides(whole, a, b),
    0 <= section < graph.size(),
    not (a.open[section] and b.open[section])
  claim graph.uses(whole, section)
    == graph.uses(a, section) * graph.ways(b) + graph.uses(b, section) * graph.ways(a)

  parts_multiply(
    graph,
    whole.skipping(section),
    a.skipping(section),
    b.skipping(section),
    graph.size(),
  )
}

// A section's uses don't depend on which others of its component are open.
pub proof fn same_uses(graph: Graph, a: Problem, b: Problem, section: Int) {
  require graph.is_well_formed(), graph.fits(a), graph.fits(b), 0 <= section < graph.size()
  require every component in 0..graph.members.size { a.needed[component] == b.needed[component] }
  require every at in 0..graph.size() {
    a.open[at] == b.open[at]
      or (at != section and graph.component_of[at] == graph.component_of[section])
  }

  claim graph.uses(a, section) == graph.uses(b, section)

  taken_or_skipped(graph, a, section, graph.size())
  taken_or_skipped(graph, b, section, graph.size())
  same_below(graph, graph.taking(a, section), graph.taking(b, section), graph.size())
}
