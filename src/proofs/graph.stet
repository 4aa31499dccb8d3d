// What's counted in a graph, and why a count may choose, split and remember.

part of graph

// Which sections may still be taken, and which components still need one.
pub spec data Problem { open: List<Bool>, needed: List<Bool> }

pub spec fn Graph.size(self) -> Int { @component_of.size }

pub spec fn Graph.covers(self, open: BitSet) -> Bool {
  every section: Int {
    if open.has(section) { section < @size() }
  }
}

pub spec fn Graph.fits(self, problem: Problem) -> Bool {
  problem.open.size == @size() and problem.needed.size == @members.size
}

// What a caller asks: one open section for every component.
pub spec fn Graph.whole_problem(self, open: BitSet) -> Problem {
  opaque

  claim @fits(result)
  claim every section in 0..@size() { result.open[section] == open.has(section) }
  claim every component in 0..@members.size { result.needed[component] }

  Problem {
    open: range_list(0, @size()).map(section => open.has(section)),
    needed: @members.map(_ => true),
  }
}

// What the counter solves: one open section for each component that has any.
pub spec fn Graph.subproblem(self, open: BitSet) -> Problem {
  opaque

  claim @fits(result)
  claim every section in 0..@size() { result.open[section] == open.has(section) }
  claim every component in 0..@members.size {
    result.needed[component] == @has_option(result.open, component)
  }

  flags = range_list(0, @size()).map(section => open.has(section))
  Problem {
    open: flags,
    needed: range_list(0, @members.size).map(component => @has_option(flags, component)),
  }
}

pub spec fn Graph.has_option(self, open: [Bool], component: Int) -> Bool {
  any section in 0..min(open.size, @size()) {
    open[section] and @component_of[section] == component
  }
}

pub spec fn Problem.skipping(self, section: Int) -> Problem {
  opaque

  claim result.open.size == @open.size and result.needed == @needed
  claim every other in 0..@open.size { result.open[other] == (@open[other] and other != section) }

  Problem {
    ..self,
    open: range_list(0, @open.size).map(other => @open[other] and other != section),
  }
}

pub spec fn Graph.taking(self, problem: Problem, section: Int) -> Problem {
  opaque

  require @is_well_formed(), @fits(problem), 0 <= section < @size()
  claim @fits(result)
  claim every other in 0..@size() {
    result.open[other] == (problem.open[other] and not @conflicts[section].has(other))
  }

  claim every component in 0..@members.size {
    result.needed[component] == (problem.needed[component] and component != @component_of[section])
  }

  Problem {
    open: range_list(0, @size())
      .map(other => problem.open[other] and not @conflicts[section].has(other)),
    needed: problem.needed.with_item_at(@component_of[section], false),
  }
}

// The number of ways to solve the problem with just the sections below `end`. This is the plain
// count, which skips or takes each section in turn, and splits and remembers nothing.
pub spec fn Graph.ways_below(self, problem: Problem, end: Int) -> Int {
  decreases end
  require @is_well_formed(), @fits(problem), 0 <= end <= @size()
  claim result >= 0

  if end == 0 {
    return if problem.needed.has(true) { 0 } else { 1 }
  }

  last = end - 1
  can_take = problem.open[last] and problem.needed[@component_of[last]]
  @ways_below(problem, last) + if can_take { @ways_below(@taking(problem, last), last) } else { 0 }
}

pub spec fn Graph.ways(self, problem: Problem) -> Int {
  require @is_well_formed(), @fits(problem)

  @ways_below(problem, @size())
}

// The number of those ways that would be lost without this section.
pub spec fn Graph.uses(self, problem: Problem, section: Int) -> Int {
  require @is_well_formed(), @fits(problem)

  @ways(problem) - @ways(problem.skipping(section))
}

pub spec fn Graph.is_census_of(self, problem: Problem, census: Census) -> Bool {
  require @is_well_formed(), @fits(problem)

  census.total == @ways(problem)
    and census.uses.size == @size()
    and every section in 0..@size() { census.uses[section] == @uses(problem, section) }
}

pub spec fn Graph.is_dead_end(self, problem: Problem) -> Bool {
  any component in 0..problem.needed.size {
    problem.needed[component] and not @has_option(problem.open, component)
  }
}

// No section in the group conflicts with an open one outside it.
pub spec fn Graph.is_group(self, group: BitSet, open: BitSet) -> Bool {
  (every at: Int {
    if group.has(at) { open.has(at) }
  })
    and every a in 0..@conflicts.size, b: Int {
      if group.has(a) and open.has(b) and not group.has(b) { not @conflicts[a].has(b) }
    }
}

// Two sets with one key are the same subproblem, so they may share an answer.
pub proof fn key_stands_for(graph: Graph, open: BitSet) {
  claim graph.subproblem(BitSet.of_words(open.key())) == graph.subproblem(open)
}

pub proof fn nothing_open(graph: Graph, problem: Problem, end: Int) {
  decreases end
  require graph.is_well_formed(), graph.fits(problem), 0 <= end <= graph.size()
  claim if every section in 0..end { not problem.open[section] } {
    graph.ways_below(problem, end) == if problem.needed.has(true) { 0 } else { 1 }
  }

  if end > 0 { nothing_open(graph, problem, end - 1) }
}

proof fn no_option(graph: Graph, problem: Problem, component: Int, end: Int) {
  decreases end
  require graph.is_well_formed(), graph.fits(problem), 0 <= end <= graph.size()
  require 0 <= component < graph.members.size, problem.needed[component]
  require not graph.has_option(problem.open, component)
  claim graph.ways_below(problem, end) == 0

  if end > 0 {
    no_option(graph, problem, component, end - 1)
    if problem.open[end - 1] {
      no_option(graph, graph.taking(problem, end - 1), component, end - 1)
    }
  }
}

pub proof fn dead_end(graph: Graph, problem: Problem) {
  about graph.is_dead_end(problem)

  require graph.is_well_formed(), graph.fits(problem), graph.is_dead_end(problem)

  claim graph.ways(problem) == 0

  prove every component in 0..graph.members.size {
    if problem.needed[component] and not graph.has_option(problem.open, component) {
      graph.ways(problem) == 0
    }
  } by {
    no_option(graph, problem, component, graph.size())
  }
}

pub proof fn root_is_whole(graph: Graph, open: BitSet) {
  require graph.is_well_formed()
  claim if every members in graph.members { open.has_any(members) } {
    graph.subproblem(open) == graph.whole_problem(open)
  } else {
    graph.is_dead_end(graph.whole_problem(open))
  }
}

// Sections from `end` on make no difference, and nor do those whose components aren't needed.
pub proof fn same_below(graph: Graph, a: Problem, b: Problem, end: Int) {
  decreases end
  require graph.is_well_formed(), graph.fits(a), graph.fits(b), 0 <= end <= graph.size()
  require every component in 0..graph.members.size { a.needed[component] == b.needed[component] }
  require every section in 0..end {
    a.open[section] == b.open[section] or not a.needed[graph.component_of[section]]
  }

  claim graph.ways_below(a, end) == graph.ways_below(b, end)

  if end > 0 {
    same_below(graph, a, b, end - 1)
    same_below(graph, graph.taking(a, end - 1), graph.taking(b, end - 1), end - 1)
  }
}

pub proof fn only_needed_matter(graph: Graph, a: Problem, b: Problem) {
  require graph.is_well_formed(), graph.fits(a), graph.fits(b)
  require every component in 0..graph.members.size { a.needed[component] == b.needed[component] }
  require every section in 0..graph.size() {
    a.open[section] == b.open[section] or not a.needed[graph.component_of[section]]
  }

  claim graph.ways(a) == graph.ways(b)
  claim every section in 0..graph.size() { graph.uses(a, section) == graph.uses(b, section) } by {
    same_below(graph, a.skipping(section), b.skipping(section), graph.size())
  }
}

// Any open section can be decided first.
pub proof fn taken_or_skipped(graph: Graph, problem: Problem, section: Int, end: Int) {
  decreases end
  require graph.is_well_formed(), graph.fits(problem), 0 <= section < end <= graph.size()

  spec taken = graph.taking(problem, section)
  spec skipped = problem.skipping(section)
  spec can_take = problem.open[section] and problem.needed[graph.component_of[section]]
  claim graph.ways_below(problem, end)
    == graph.ways_below(skipped, end) + if can_take { graph.ways_below(taken, end) } else { 0 }

  last = end - 1
  if section < last {
    after_last = graph.taking(problem, last)
    taken_or_skipped(graph, problem, section, last)
    taken_or_skipped(graph, after_last, section, last)
    same_below(graph, after_last.skipping(section), graph.taking(skipped, last), last)
    same_below(graph, graph.taking(after_last, section), graph.taking(taken, last), last)
  }
}

// `part` has all the open sections of some components, and no others.
pub spec fn Graph.are_some_components(self, part: BitSet, open: BitSet) -> Bool {
  (every at: Int {
    if part.has(at) { open.has(at) }
  })
    and every a in 0..@size(), b in 0..@size() {
      if part.has(a) and open.has(b) and @component_of[a] == @component_of[b] { part.has(b) }
    }
}

// A way to fill all the components is a way to fill some of them.
pub proof fn fewer_are_no_harder(graph: Graph, whole: Problem, part: Problem, end: Int) {
  decreases end
  require graph.is_well_formed(), graph.fits(whole), graph.fits(part), 0 <= end <= graph.size()
  require every at in 0..graph.members.size { whole.needed[at] or not part.needed[at] }
  require every at in 0..end {
    if whole.open[at] and part.needed[graph.component_of[at]] { part.open[at] }
  }

  claim if graph.ways_below(whole, end) > 0 { graph.ways_below(part, end) > 0 }

  if end > 0 {
    last = end - 1
    fewer_are_no_harder(graph, whole, part, last)
    if part.needed[graph.component_of[last]] {
      fewer_are_no_harder(graph, graph.taking(whole, last), graph.taking(part, last), last)
    } else {
      fewer_are_no_harder(graph, graph.taking(whole, last), part, last)
    }
  }
}

// `a` and `b` share out the whole's sections and components, with no conflict between them.
spec fn Graph.divides(self, whole: Problem, a: Problem, b: Problem) -> Bool {
  @is_well_formed()
    and @fits(whole)
    and @fits(a)
    and @fits(b)
    and (every at in 0..@size() {
      whole.open[at] == (a.open[at] or b.open[at])
        and not (a.open[at] and b.needed[@component_of[at]])
        and not (b.open[at] and a.needed[@component_of[at]])
    })
    and (every at in 0..@members.size { whole.needed[at] == (a.needed[at] or b.needed[at]) })
    and every x in 0..@size(), y in 0..@size() {
      if a.open[x] and b.open[y] { not @conflicts[x].has(y) }
    }
}

proof fn parts_multiply(graph: Graph, whole: Problem, a: Problem, b: Problem, end: Int) {
  decreases end
  require graph.divides(whole, a, b), 0 <= end <= graph.size()
  claim graph.ways_below(whole, end) == graph.ways_below(a, end) * graph.ways_below(b, end)

  if end > 0 {
    last = end - 1
    parts_multiply(graph, whole, a, b, last)
    if a.open[last] {
      parts_multiply(graph, graph.taking(whole, last), graph.taking(a, last), b, last)
    } else if b.open[last] {
      parts_multiply(graph, graph.taking(whole, last), a, graph.taking(b, last), last)
    }
  }
}

// A component's sections all conflict, so a group never has just some of them.
pub proof fn groups_multiply(graph: Graph, group: BitSet, rest: BitSet, open: BitSet) {
  require graph.is_well_formed(), graph.is_group(group, open)
  require every at: Int { rest.has(at) == (open.has(at) and not group.has(at)) }
  claim graph.ways(graph.subproblem(open))
    == graph.ways(graph.subproblem(group)) * graph.ways(graph.subproblem(rest))
  claim every section in 0..graph.size() {
    graph.uses(graph.subproblem(open), section)
      == graph.uses(graph.subproblem(group), section) * graph.ways(graph.subproblem(rest))
        + graph.uses(graph.subproblem(rest), section) * graph.ways(graph.subproblem(group))
  } by {
    uses_after_splitting(
      graph,
      graph.subproblem(open),
      graph.subproblem(group),
      graph.subproblem(rest),
      section,
    )
  }

  parts_multiply(
    graph,
    graph.subproblem(open),
    graph.subproblem(group),
    graph.subproblem(rest),
    graph.size(),
  )
}

pub proof fn no_ways_no_uses(graph: Graph, problem: Problem, section: Int) {
  about graph.uses(problem, section)

  require graph.is_well_formed(), graph.fits(problem), 0 <= section < graph.size()

  claim if graph.ways(problem) == 0 or not problem.open[section] {
    graph.uses(problem, section) == 0
  }

  taken_or_skipped(graph, problem, section, graph.size())
}

pub proof fn uses_after_choosing(graph: Graph, problem: Problem, chosen: Int) {
  require graph.is_well_formed(), graph.fits(problem), 0 <= chosen < graph.size()
  require problem.open[chosen], problem.needed[graph.component_of[chosen]]

  spec taken = graph.taking(problem, chosen)
  spec skipped = problem.skipping(chosen)
  claim every section in 0..graph.size() {
    own = if section == chosen { graph.ways(taken) } else { 0 }
    graph.uses(problem, section) == own + graph.uses(taken, section) + graph.uses(skipped, section)
  } by {
    others = problem.skipping(section)
    taken_or_skipped(graph, problem, chosen, graph.size())
    taken_or_skipped(graph, others, chosen, graph.size())
    same_below(graph, others.skipping(chosen), skipped.skipping(section), graph.size())
    same_below(graph, graph.taking(others, chosen), taken.skipping(section), graph.size())
  }
}

proof fn uses_after_splitting(graph: Graph, whole: Problem, a: Problem, b: Problem, section: Int) {
  require graph.divides(whole, a, b),
    0 <= section < graph.size(),
    not (a.open[section] and b.open[section])
  claim graph.uses(whole, section)
    == graph.uses(a, section) * graph.ways(b) + graph.uses(b, section) * graph.ways(a)

  parts_multiply(
    graph,
    whole.skipping(section),
    a.skipping(section),
    b.skipping(section),
    graph.size(),
  )
}

// A section's uses don't depend on which others of its component are open.
pub proof fn same_uses(graph: Graph, a: Problem, b: Problem, section: Int) {
  require graph.is_well_formed(), graph.fits(a), graph.fits(b), 0 <= section < graph.size()
  require every component in 0..graph.members.size { a.needed[component] == b.needed[component] }
  require every at in 0..graph.size() {
    a.open[at] == b.open[at]
      or (at != section and graph.component_of[at] == graph.component_of[section])
  }

  claim graph.uses(a, section) == graph.uses(b, section)

  taken_or_skipped(graph, a, section, graph.size())
  taken_or_skipped(graph, b, section, graph.size())
  same_below(graph, graph.taking(a, section), graph.taking(b, section), graph.size())
}
