// Counts a crowded group of components by trying each section in turn, and remembers nothing.
// That's quickest where few subproblems repeat, as when sections meet twice at unrelated times.
//
// Each component is a level, whose open sections are the bits of one word. The last level is chosen
// first, and the first two are counted a word at a time.

part proofs/backtrack

import bitset { BitSet }
import parallel
import ./graph {
  Census, Graph, Problem, dead_end, no_ways_no_uses, nothing_open, only_needed_matter, same_below,
  taken_or_skipped, uses_after_choosing, without,
}

// This makes 32 pieces for the cores to share.
const halvings_for_cores = 5

// A component, and its open sections.
data Level { component: Size, sections: List<Size> }

// For each section of one level, those of another that it can be taken with.
type Fits = [u64; 64]
type Uses = [Int; 64]

type Table { graph: read Graph, levels: List<Level>, fits: List<List<Fits>> }
  claim @graph.is_well_formed() and @fits.size == @levels.size
  claim every level in @levels { is_level(@graph, level) and level.sections.size <= 64 }
  claim every j in 0..@levels.size, i in 0..j { @levels[i].component != @levels[j].component }
  claim every a, own in @levels, b, other in @levels {
    @fits[a].size == @levels.size and are_fits(@graph, own, other, @fits[a][b])
  }

// No sum can outgrow an Int in any run that's waited for, since it grows by at most 64 at a time.
pub fn count(graph: Graph, open: BitSet) -> Census {
  proved require graph.is_well_formed()
  claim graph.is_census_of(graph.subproblem(open), result)

  add_up(graph, pieces_of(graph, open, halvings_for_cores))
}

fn add_up(graph: Graph, pieces: [BitSet]) -> Census {
  proved require graph.is_well_formed()
  claim result.total == total_ways(graph, pieces) and result.uses.size == graph.size()
  claim every section in 0..graph.size() {
    result.uses[section] == total_uses(graph, pieces, section)
  }

  var sum = Census { total: 0, uses: List.filled(graph.conflicts.size, 0) }
  censuses = count_each(graph, pieces)
  for done, census in censuses {
    // The sum has the total of the pieces so far.
    invariant sum.total == total_ways(graph, pieces[..done])

    // It has their uses too.
    invariant every section in 0..graph.size() {
      sum.uses[section] == total_uses(graph, pieces[..done], section)
    }

    sum = Census {
      total: sum.total + census.total,
      uses: List.filled_by(sum.uses.size, at => sum.uses[at] + census.uses[at]),
    }
  }

  sum
}

fn count_each(graph: Graph, pieces: [BitSet]) -> List<Census> {
  proved require graph.is_well_formed()
  claim result.size == pieces.size
  claim every at, piece in pieces { graph.is_census_of(graph.subproblem(piece), result[at]) }

  parallel.map(pieces, piece => count_piece(graph, piece))
}

// Halves a component's sections this many times, and as many more as it takes to fit them in words.
fn pieces_of(graph: Graph, open: BitSet, halvings: Int) -> List<BitSet> {
  proved require graph.is_well_formed()
  spec whole = graph.subproblem(open)
  claim total_ways(graph, result) == graph.ways(whole)
  claim every section in 0..graph.size() {
    total_uses(graph, result, section) == graph.uses(whole, section)
  }

  levels = levels_of(graph, open)
  halved = levels.first_where(level => level.sections.size > 64)
    else levels.last_where(level => halvings > 0 and level.sections.size > 1)
    else return [open]
  (a, b) = halves(graph, open, halved)
  proof halves_add_up(graph, halved.component, whole, graph.subproblem(a), graph.subproblem(b))
  pieces_of(graph, a, halvings - 1) + pieces_of(graph, b, halvings - 1)
}

// Lists the components that have open sections, with the most first.
fn levels_of(graph: Graph, open: BitSet) -> List<Level> {
  proved require graph.is_well_formed()
  claim are_levels_of(graph, open, result)

  var levels = List<Level>()
  for component in 0..graph.members.size {
    invariant every level in levels {
      is_level_of(graph, open, level) and level.component < component
    }

    invariant levels.all_distinct(level => level.component)
    invariant every section in 0..graph.size() {
      if open.has(section) and graph.component_of[section] < component {
        any level in levels { level.component == graph.component_of[section] }
      }
    }

    sections = graph.options_of(component, open).list()
    if not sections.is_empty() { levels.push(Level { component, sections }) }
  }

  levels.sorted_by(level => -level.sections.size)
}

// Returns the open sections without one half of the level's, and without the other.
fn halves(graph: Graph, open: BitSet, level: Level) -> (BitSet, BitSet) {
  proved require is_level_of(graph, open, level) and level.sections.size > 1
  claim are_halves(
    graph,
    level.component,
    graph.subproblem(open),
    graph.subproblem(result.0),
    graph.subproblem(result.1),
  )

  half = level.sections.size / 2
  (a, b) = (
    without(open, BitSet.of(level.sections[half..])),
    without(open, BitSet.of(level.sections[..half])),
  )
  prove a.has(level.sections[0]) and b.has(level.sections[half])
  (a, b)
}

fn count_piece(graph: Graph, open: BitSet) -> Census {
  proved require graph.is_well_formed()
  spec problem = graph.subproblem(open)
  claim graph.is_census_of(problem, result)

  levels = levels_of(graph, open)
  table = Table(graph, levels)
  masks = levels.map(level => mask_where(level, _ => true))
  prove every depth, mask in masks { table.is_mask(problem, depth, mask) }
  prove table.needs(problem, 0, levels.size)
  var found = List.filled(levels.size, [0; 64]), uses = List.filled(graph.conflicts.size, 0)
  total = table.descend(masks, edit found, proof_only(problem))

  for depth, level in levels {
    invariant uses.size == graph.size() and every section in 0..uses.size {
      uses[section] == graph.uses(problem, section)
        or any later in depth..levels.size { levels[later].sections.has(section) }
    }

    for at, section in level.sections {
      invariant uses.size == graph.size() and every it in 0..uses.size {
        uses[it] == graph.uses(problem, it)
          or level.sections[at..].has(it)
          or any later in depth + 1..levels.size { levels[later].sections.has(it) }
      }

      uses[section] = found[depth][at]
    }
  }

  Census { total, uses }
}

fn Table.new(graph: Graph, levels: List<Level>) -> Table {
  proved require graph.is_well_formed() and levels.all_distinct(level => level.component)
  proved require every level in levels { is_level(graph, level) }
  require every level in levels { level.sections.size <= 64 }
  claim identical(result.graph, graph) and result.levels == levels

  fits = levels.map(own => levels.map(other => fits_between(graph, own, other)))
  Table { graph, levels, fits }
}

fn fits_between(graph: Graph, own: Level, other: Level) -> Fits {
  proved require is_level(graph, own) and own.sections.size <= 64 and other.sections.size <= 64
  claim are_fits(graph, own, other, result)

  var fits = [u64(0); 64]
  for at, section in own.sections {
    fits[at] = mask_where(other, it => not graph.conflicts[section].has(it))
  }

  fits
}

fn mask_where(level: Level, is_wanted: fn(Size) -> Bool) -> u64 {
  proved require level.sections.size <= 64
  claim every at in 0..64 {
    has_bit(result, at) == (at < level.sections.size and is_wanted(level.sections[at]))
  }

  var mask = u64(0)
  for at, section in level.sections {
    if is_wanted(section) { mask |= u64(1) << at }
  }

  mask
}

// Counts the ways to fill the levels that have masks, and adds up their sections' uses.
fn Table.descend(self, masks: [u64], edit uses: List<Uses>, problem: ProofOnly<Problem>) -> Int {
  proved require @stands_for(problem, masks) and uses.size == @levels.size
  claim result == @graph.ways(problem) and @adds_uses(problem, old uses, uses)

  if masks.is_empty() {
    proof nothing_needed(@graph, problem)
    return 1
  }

  if masks.find(0) is some(depth) {
    proof empty_mask(self, problem, depth)
    return 0
  }

  last = masks.size - 1
  var total = 0, left = masks[last], rest = copy masks[..last]
  spec var undecided: Problem = problem
  while left != 0 {
    // `undecided` is the problem without the last level's sections that have been tried.
    invariant @stands_for(undecided, masks[..last] + [left])
    invariant total + @graph.ways(undecided) == @graph.ways(problem) and uses.size == @levels.size
    invariant every depth, level in @levels, at, section in level.sections {
      uses[depth][at] + @graph.uses(undecided, section)
        == (old uses)[depth][at] + @graph.uses(problem, section)
    }

    at = left.trailing_zeros()
    proof one_decision(self, undecided, masks[..last] + [left])
    spec chosen = @levels[last].sections[at]
    proof taken_or_skipped(@graph, undecided, chosen, @graph.size())
    proof uses_after_choosing(@graph, undecided, chosen)
    taken: ProofOnly<Problem> = proof_only(@graph.taking(undecided, chosen))
    for depth in 0..last { rest[depth] = masks[depth] & @fits[last][depth][at] }
    ways = if rest is [a, b] {
      @count_pairs(a, b, edit uses, taken)
    } else {
      @descend(rest, edit uses, taken)
    }

    uses[last][at] += ways
    total += ways
    left &= left - 1
    spec undecided = undecided.skipping(chosen)
  }

  proof empty_mask(self, undecided, last)
  total
}

// Does the same for the first two levels, where nearly all the time goes.
inline fn Table.count_pairs(
  self,
  a: u64,
  b: u64,
  edit uses: List<Uses>,
  problem: ProofOnly<Problem>,
) -> Int {
  proved require @stands_for(problem, [a, b]) and uses.size == @levels.size
  claim result == @graph.ways(problem) and @adds_uses(problem, old uses, uses)

  proof ways_are_pairs(self, problem, a, b)
  _ = add_partners(a, b, @fits[0][1], edit uses[0])
  total = add_partners(b, a, @fits[1][0], edit uses[1])
  prove every depth, level in @levels, at, section in level.sections {
    uses[depth][at] == (old uses)[depth][at] + @graph.uses(problem, section)
  } by {
    uses_of_a_pair(self, problem, [a, b], depth, at)
  }

  total
}

// Adds to each section in `own` the number in `others` that it fits, and returns the sum of those.
inline fn add_partners(own: u64, others: u64, fits: Fits, edit uses: Uses) -> Int {
  claim result == pairs(own, others, fits)
  claim every at in 0..64 {
    uses[at] == (old uses)[at] + if has_bit(own, at) { (others & fits[at]).count_ones() } else { 0 }
  }

  var total = 0, left = own
  while left != 0 {
    invariant total + pairs(left, others, fits) == pairs(own, others, fits)
    invariant every at in 0..64 {
      is_done = has_bit(own, at) and not has_bit(left, at)
      uses[at] == (old uses)[at] + (if is_done { (others & fits[at]).count_ones() } else { 0 })
        and (has_bit(own, at) or not has_bit(left, at))
    }

    proof lowest_bit(left)
    at = left.trailing_zeros()
    left &= left - 1
    partners = (others & fits[at]).count_ones()
    uses[at] += partners
    total += partners
  }

  total
}
