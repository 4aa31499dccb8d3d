import random
import ./graphs { Components, Position, all_sections, drawn_graph, graph_of, listed }
import ./obstacles

test "the counts agree with a list of every timetable, as sections are closed" (
  extra: Components,
  edges: List<(Position, Position)>,
  closed: List<Position>,
) {
  graph = drawn_graph(extra, edges)
  var counter = Counter(graph), open = all_sections(graph)
  expect_as_listed(edit counter, open)
  for section in closed {
    open.remove(section)
    expect_as_listed(edit counter, open)
  }
}

fn expect_as_listed(edit counter: Counter, open: BitSet) {
  timetables = listed(counter.graph, open)
  expect "{counter.count(open)}" == "{timetables.size}"
  for section, count in counter.uses_by_section(open) {
    expect "{count}" == "{timetables.count(timetable => timetable.has(section))}"
  }

  if counter.example(open) is some(example) {
    expect timetables.any(timetable => timetable.sorted() == example.sorted())
  } else {
    expect timetables.is_empty()
    obstacle = obstacles.obstacle(edit counter, open)
    expect not can_fill(counter.graph, open, obstacle)
    for spared in obstacle {
      expect can_fill(counter.graph, open, obstacle.filter(component => component != spared))
    }
  }
}

fn can_fill(graph: Graph, open: BitSet, components: [Size]) -> Bool {
  not listed(Graph { ..graph, members: components.map(at => graph.members[at]) }, open).is_empty()
}

test "a component with no sections leaves no timetable" {
  graph = graph_of(2, [0, 0], [])
  var counter = Counter(graph)
  expect counter.count(all_sections(graph)).is_zero()
}

test "unrelated components are counted apart, exactly, beyond 64 bits" {
  graph = graph_of(30, List.filled_by(300, section => Size(section % 30)), [])
  var counter = Counter(graph)
  expect "{counter.count(all_sections(graph))}" == "1{"0".repeat(30)}"
  expect counter.uses_by_section(all_sections(graph)).all(count => "{count}" == "1{"0".repeat(29)}")
  expect counter.known.size < 400
}

// Each of n components has a section in each of n slots, so there are n! timetables.
fn shared_slots(n: Size) -> Graph {
  var edges = List<(Size, Size)>()
  for a in 0..n * n {
    for b in a - a % n..a { edges.push((a, b)) }
  }

  graph_of(n, List.filled_by(n * n, section => Size(section % n)), edges)
}

test "repeated subproblems are counted once" {
  graph = shared_slots(9)
  var counter = Counter(graph)
  node = counter.solve(all_sections(graph), :inner)
  expect "{counter.nodes[node].count}" == "362880"
  expect counter.known.size < 25_000
}

test "a crowded group is counted as one subproblem, and still gives an example" {
  graph = shared_slots(9)
  var counter = Counter(graph)
  expect "{counter.count(all_sections(graph))}" == "362880" and counter.known.size == 1
  expect counter.uses_by_section(all_sections(graph)).all(count => "{count}" == "40320")
  example = counter.example(all_sections(graph)) else panic("there are some")
  expect Set.of(example.map(it => it % 9)).size == 9 and Set.of(example.map(it => it / 9)).size == 9
}

test "a crowded group is counted exactly beyond 64 bits" {
  // Of twelve components with 50 sections each, the first sections are all at one time.
  var edges = List<(Size, Size)>()
  for a in 0..12 {
    for b in 0..a { edges.push((50 * a, 50 * b)) }
  }

  graph = graph_of(12, List.filled_by(600, section => Size(section / 50)), edges)
  var counter = Counter(graph)
  expect counter.count(all_sections(graph)) == Nat.from_u64(49).pow(11).mul(Nat.from_u64(49 + 12))
}

// Has nine components of ten sections in 20 slots, one with a single section, and one apart.
fn crowded_graph(seed: u64) -> Graph {
  var rng = random.new(seed), edges = List<(Size, Size)>()
  var sections = List.filled_by(91, at => (rng.below(20), Size(at / 10)))
  sections.extend([(20, 10), (21, 10)])
  sections.sort()
  for a, (slot, _) in sections {
    for b in 0..a {
      if sections[b].0 == slot { edges.push((a, b)) }
    }
  }

  graph_of(11, sections.map(((_, component)) => component), edges)
}

test "a crowded group among others gets the counts that taking and skipping would give it" {
  graph = crowded_graph(u64(each(0..4)))
  open = all_sections(graph)
  var usual = Counter(graph), stepwise = Counter(graph)
  _ = stepwise.solve(open, :inner)
  expect usual.count(open) == stepwise.count(open) and usual.nodes.any(it => it.step is :crowd(_))
  expect usual.uses_by_section(open) == stepwise.uses_by_section(open)
  example = usual.example(open) else panic("there are some")
  expect example.size == 11 and listed(graph, BitSet.of(example)).size == 1
}
