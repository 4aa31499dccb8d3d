// Counts a crowded group of components by trying each section in turn, and remembers nothing.
// That's quickest where few subproblems repeat, as when sections meet twice a week at unrelated
// times.
//
// Each component is a level, whose open sections are the bits of one word. The last level is chosen
// first, and the first two are counted a word at a time.

import bitset { BitSet }
import parallel
import ./counter { Census, Graph, without }

// This makes 32 pieces for the cores to share.
const halvings_for_cores = 5

// A component, and its open sections.
data Level { component: Size, sections: List<Size> }

// For each section of one level, those of another that it can be taken with.
type Fits = [u64; 64]
type Uses = [Int; 64]

pub fn count(graph: Graph, open: BitSet, halvings: Int = halvings_for_cores) -> Census {
  levels = levels_of(graph, open)
  halved = levels.first_where(level => level.sections.size > 64)
    else levels.last_where(level => halvings > 0 and level.sections.size > 1)
    else return count_levels(graph, levels)
  half = halved.sections.size / 2
  (a, b) = (
    without(open, BitSet.of(halved.sections[..half])),
    without(open, BitSet.of(halved.sections[half..])),
  )
  (one, other) =
    parallel.both_complete(() => count(graph, a, halvings - 1), () => count(graph, b, halvings - 1))

  Census {
    total: one.total + other.total,
    uses: List.filled_by(one.uses.size, at => one.uses[at] + other.uses[at]),
  }
}

// Lists the components that have open sections, with the most first.
fn levels_of(graph: Graph, open: BitSet) -> List<Level> {
  var levels = List<Level>()
  for component, members in graph.members {
    var options = copy members
    options.retain_all(open)
    if not options.is_empty() { levels.push(Level { component, sections: options.list() }) }
  }

  levels.sorted_by(level => -level.sections.size)
}

// Counting stays far from the limit of an Int, since it finds at most 64 timetables at a time.
fn count_levels(graph: Graph, levels: [Level]) -> Census {
  fits = levels.map(own => levels.map(other => fits_between(graph, own, other)))
  masks = levels.map(level => mask_where(level, _ => true))
  var found = List.filled(levels.size, [0; 64]), uses = List.filled(graph.conflicts.size, 0)
  total = descend(fits, masks, edit found)
  for depth, level in levels {
    for at, section in level.sections { uses[section] = found[depth][at] }
  }

  Census { total, uses }
}

fn fits_between(graph: Graph, own: Level, other: Level) -> Fits {
  var fits = [u64(0); 64]
  for at, section in own.sections {
    fits[at] = mask_where(other, it => not graph.conflicts[section].has(it))
  }

  fits
}

fn mask_where(level: Level, is_wanted: fn(Size) -> Bool) -> u64 {
  var mask = u64(0)
  for at, section in level.sections {
    if is_wanted(section) { mask |= u64(1) << at }
  }

  mask
}

// Counts the ways to fill the levels that have masks, and adds up their sections' uses.
fn descend(fits: [List<Fits>], masks: [u64], edit uses: List<Uses>) -> Int {
  if masks.is_empty() { return 1 }
  if masks.has(0) { return 0 }
  last = masks.size - 1
  var total = 0, left = masks[last], rest = copy masks[..last]
  while left != 0 {
    at = left.trailing_zeros()
    left &= left - 1
    for depth in 0..last { rest[depth] = masks[depth] & fits[last][depth][at] }
    ways = if rest is [a, b] {
      _ = count_pairs(a, b, fits[0][1], edit uses[0])
      count_pairs(b, a, fits[1][0], edit uses[1])
    } else {
      descend(fits, rest, edit uses)
    }

    uses[last][at] += ways
    total += ways
  }

  total
}

// Counts the pairs of a section in `own` and one in `others`, and adds up the former's uses.
inline fn count_pairs(own: u64, others: u64, fits: Fits, edit uses: Uses) -> Int {
  var total = 0, left = own
  while left != 0 {
    at = left.trailing_zeros()
    left &= left - 1
    ways = (others & fits[at]).count_ones()
    uses[at] += ways
    total += ways
  }

  total
}
