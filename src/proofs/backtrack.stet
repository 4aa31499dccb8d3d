// Why a word of bits can stand for a component's open sections, and why halves add up.

part of backtrack

spec fn is_level(graph: Graph, level: Level) -> Bool {
  graph.is_well_formed()
    and level.component < graph.members.size
    and (every j in 0..level.sections.size, i in 0..j { level.sections[i] < level.sections[j] })
    and every section in level.sections {
      section < graph.size() and graph.component_of[section] == level.component
    }
}

// The level has each open section of its component, and no other.
spec fn is_level_of(graph: Graph, open: BitSet, level: Level) -> Bool {
  is_level(graph, level)
    and level.sections.size > 0
    and (every section in level.sections { open.has(section) })
    and every section in 0..graph.size() {
      if open.has(section) and graph.component_of[section] == level.component {
        level.sections.has(section)
      }
    }
}

spec fn are_levels_of(graph: Graph, open: BitSet, levels: [Level]) -> Bool {
  (every level in levels { is_level_of(graph, open, level) })
    and levels.all_distinct(level => level.component)
    and every section in 0..graph.size() {
      if open.has(section) {
        any level in levels { level.component == graph.component_of[section] }
      }
    }
}

spec fn are_fits(graph: Graph, own: Level, other: Level, fits: Fits) -> Bool {
  require is_level(graph, own), own.sections.size <= 64

  every a in 0..own.sections.size, b in 0..64 {
    has_bit(fits[a], b)
      == (b < other.sections.size and not graph.conflicts[own.sections[a]].has(other.sections[b]))
  }
}

// The mask has a bit for each section of the level's component that's open in the problem.
spec fn Table.is_mask(self, problem: Problem, depth: Int, mask: u64) -> Bool {
  require @graph.fits(problem), 0 <= depth < @levels.size

  level = @levels[depth]
  (every at in 0..64 {
    has_bit(mask, at) == (at < level.sections.size and problem.open[level.sections[at]])
  })
    and every section in 0..@graph.size() {
      if problem.open[section] and @graph.component_of[section] == level.component {
        level.sections.has(section)
      }
    }
}

// The problem needs just the components of the levels from `start` to `end`.
spec fn Table.needs(self, problem: Problem, start: Int, end: Int) -> Bool {
  @graph.fits(problem)
    and 0 <= start <= end <= @levels.size
    and every component in 0..@graph.members.size {
      problem.needed[component] == any depth in start..end { @levels[depth].component == component }
    }
}

spec fn Table.stands_for(self, problem: Problem, masks: [u64]) -> Bool {
  @needs(problem, 0, masks.size) and every depth, mask in masks { @is_mask(problem, depth, mask) }
}

// `after` has the uses that `before` had, and the problem's.
spec fn Table.adds_uses(self, problem: Problem, before: [Uses], after: [Uses]) -> Bool {
  require @graph.fits(problem)

  before.size == @levels.size
    and after.size == @levels.size
    and every depth, level in @levels, at, section in level.sections {
      after[depth][at] == before[depth][at] + @graph.uses(problem, section)
    }
}

spec fn pairs(own: u64, others: u64, fits: Fits) -> Int {
  decreases Int(own)

  if own == 0 { return 0 }
  (others & fits[own.trailing_zeros()]).count_ones() + pairs(own & (own - 1), others, fits)
}

proof fn lowest_bit(mask: u64) {
  require mask != 0

  spec lowest = mask.trailing_zeros()
  claim lowest < 64 and has_bit(mask, lowest) and (mask & (mask - 1)) < mask
  claim (mask & (mask - 1)).count_ones() == mask.count_ones() - 1
  claim every at in 0..64 {
    has_bit(mask & (mask - 1), at) == (has_bit(mask, at) and at != lowest)
  }
}

proof fn empty_mask(table: Table, problem: Problem, depth: Int) {
  require table.graph.fits(problem), 0 <= depth < table.levels.size
  require problem.needed[table.levels[depth].component], table.is_mask(problem, depth, 0)
  claim table.graph.ways(problem) == 0
  claim every section in 0..table.graph.size() { table.graph.uses(problem, section) == 0 }

  dead_end(table.graph, problem)
}

proof fn nothing_needed(graph: Graph, problem: Problem) {
  require graph.is_well_formed(), graph.fits(problem), not problem.needed.has(true)
  claim graph.ways(problem) == 1
  claim every section in 0..graph.size() { graph.uses(problem, section) == 0 }

  closed = Problem { ..problem, open: problem.open.map(_ => false) }
  only_needed_matter(graph, problem, closed)  // So every section might as well be closed.
  nothing_open(graph, closed, graph.size())
}

proof fn mask_after_taking(
  table: Table,
  problem: Problem,
  own: Int,
  at: Int,
  depth: Int,
  mask: u64,
) {
  require table.graph.fits(problem), 0 <= own < table.levels.size, 0 <= depth < table.levels.size
  require 0 <= at < table.levels[own].sections.size, table.is_mask(problem, depth, mask)

  spec taken = table.graph.taking(problem, table.levels[own].sections[at])
  claim table.is_mask(taken, depth, mask & table.fits[own][depth][at])
}

proof fn mask_after_skipping(table: Table, problem: Problem, depth: Int, mask: u64) {
  require table.graph.fits(problem), 0 <= depth < table.levels.size
  require mask != 0, table.is_mask(problem, depth, mask)

  spec sections = table.levels[depth].sections
  spec at = mask.trailing_zeros()
  claim at < sections.size
    and problem.open[sections[at]]
    and table.is_mask(problem.skipping(sections[at]), depth, mask & (mask - 1))
}

proof fn one_level(table: Table, problem: Problem, depth: Int, mask: u64) {
  decreases Int(mask)
  require table.needs(problem, depth, depth + 1), table.is_mask(problem, depth, mask)
  claim table.graph.ways(problem) == mask.count_ones()

  if mask == 0 {
    empty_mask(table, problem, depth)
  } else {
    lowest_bit(mask)
    mask_after_skipping(table, problem, depth, mask)
    section = table.levels[depth].sections[mask.trailing_zeros()]
    taken_or_skipped(table.graph, problem, section, table.graph.size())
    nothing_needed(table.graph, table.graph.taking(problem, section))
    one_level(table, problem.skipping(section), depth, mask & (mask - 1))
  }
}

// With just the first two levels left, a section is used once for each partner.
proof fn uses_of_a_pair(table: Table, problem: Problem, masks: [u64], own: Int, at: Int) {
  require masks.size == 2, table.stands_for(problem, masks), 0 <= own < table.levels.size
  require 0 <= at < table.levels[own].sections.size

  spec section = table.levels[own].sections[at]
  claim table.graph.uses(problem, section)
    == if own < 2 and has_bit(masks[own], at) {
      (masks[1 - own] & table.fits[own][1 - own][at]).count_ones()
    } else {
      0
    }

  taken_or_skipped(table.graph, problem, section, table.graph.size())
  if own < 2 {
    other = 1 - own
    one_level(
      table,
      table.graph.taking(problem, section),
      other,
      masks[other] & table.fits[own][other][at],
    )
  }
}

proof fn ways_are_pairs(table: Table, problem: Problem, first: u64, second: u64) {
  decreases Int(second)
  require table.stands_for(problem, [first, second])
  claim table.graph.ways(problem) == pairs(second, first, table.fits[1][0])

  if second == 0 {
    empty_mask(table, problem, 1)
  } else {
    one_decision(table, problem, [first, second])
    at = second.trailing_zeros()
    uses_of_a_pair(table, problem, [first, second], 1, at)
    ways_are_pairs(
      table,
      problem.skipping(table.levels[1].sections[at]),
      first,
      second & (second - 1),
    )
  }
}

// The last level's lowest section is taken or skipped.
proof fn one_decision(table: Table, problem: Problem, masks: [u64]) {
  require masks.size > 0, table.stands_for(problem, masks), masks[masks.size - 1] != 0

  spec last = masks.size - 1
  spec left = masks[last]
  spec at = left.trailing_zeros()
  spec sections = table.levels[last].sections
  claim at < sections.size and problem.open[sections[at]]
  claim at < sections.size
    and table.stands_for(problem.skipping(sections[at]), masks[..last] + [left & (left - 1)])
  claim at < sections.size and table.needs(table.graph.taking(problem, sections[at]), 0, last)
  claim every depth in 0..last {
    at < sections.size
      and table.is_mask(
        table.graph.taking(problem, sections[at]),
        depth,
        masks[depth] & table.fits[last][depth][at],
      )
  } by {
    mask_after_taking(table, problem, last, at, depth, masks[depth])
  }

  mask_after_skipping(table, problem, last, left)
  prove every depth in 0..last {
    table.is_mask(problem.skipping(sections[at]), depth, masks[depth])
  }
}

// `a` and `b` share out one component's open sections, and are like the whole in all else.
spec fn are_halves(graph: Graph, component: Int, whole: Problem, a: Problem, b: Problem) -> Bool {
  graph.is_well_formed()
    and graph.fits(whole)
    and graph.fits(a)
    and graph.fits(b)
    and 0 <= component < graph.members.size
    and whole.needed[component]
    and (every it in 0..graph.members.size {
      a.needed[it] == whole.needed[it] and b.needed[it] == whole.needed[it]
    })
    and every at in 0..graph.size() {
      whole.open[at] == (a.open[at] or b.open[at])
        and if graph.component_of[at] == component {
          not (a.open[at] and b.open[at])
        } else {
          a.open[at] == b.open[at]
        }
    }
}

proof fn ways_of_halves(
  graph: Graph,
  component: Int,
  whole: Problem,
  a: Problem,
  b: Problem,
  end: Int,
) {
  decreases end
  require are_halves(graph, component, whole, a, b), 0 <= end <= graph.size()
  claim graph.ways_below(whole, end) == graph.ways_below(a, end) + graph.ways_below(b, end)

  if end > 0 {
    last = end - 1
    ways_of_halves(graph, component, whole, a, b, last)
    if graph.component_of[last] == component {
      same_below(graph, graph.taking(whole, last), graph.taking(a, last), last)
      same_below(graph, graph.taking(whole, last), graph.taking(b, last), last)
    } else {
      ways_of_halves(
        graph,
        component,
        graph.taking(whole, last),
        graph.taking(a, last),
        graph.taking(b, last),
        last,
      )
    }
  }
}

proof fn halves_add_up(graph: Graph, component: Int, whole: Problem, a: Problem, b: Problem) {
  require are_halves(graph, component, whole, a, b)
  claim graph.ways(whole) == graph.ways(a) + graph.ways(b)
  claim every it in 0..graph.size() {
    graph.uses(whole, it) == graph.uses(a, it) + graph.uses(b, it)
  } by {
    ways_of_halves(
      graph,
      component,
      whole.skipping(it),
      a.skipping(it),
      b.skipping(it),
      graph.size(),
    )
  }

  ways_of_halves(graph, component, whole, a, b, graph.size())
}

spec fn total_ways(graph: Graph, pieces: [BitSet]) -> Int {
  require graph.is_well_formed()

  pieces.sum(piece => graph.ways(graph.subproblem(piece)))
}

spec fn total_uses(graph: Graph, pieces: [BitSet], section: Int) -> Int {
  require graph.is_well_formed()

  pieces.sum(piece => graph.uses(graph.subproblem(piece), section))
}
