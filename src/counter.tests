type Component = Int where 0 <= it < 5
type Position = Int where 0 <= it < 14
type Components = List<Component> where it.size <= 14

fn graph_of(component_count: Size, component_of: [Size], edges: [(Size, Size)]) -> Graph {
  var members = List.filled(component_count, BitSet.new())
  for section, component in component_of { members[component].add(section) }
  var conflicts = component_of.map(component => members[component])
  for (a, b) in edges {
    conflicts[a].add(b)
    conflicts[b].add(a)
  }

  Graph { component_of, members, conflicts }
}

fn all_sections(graph: Graph) -> BitSet { BitSet.new().complement(graph.component_of.size) }

// Lists every timetable, by trying each section of each component in turn.
fn listed(graph: Graph, open: BitSet) -> List<List<Size>> {
  var timetables: List<List<Size>> = [[]]
  for members in graph.members {
    var longer = List<List<Size>>()
    for timetable in timetables {
      for section in members.list() {
        if open.has(section) and timetable.all(other => not graph.conflicts[other].has(section)) {
          longer.push(timetable + [section])
        }
      }
    }

    timetables = longer
  }

  timetables
}

// Each component gets one section, and then those in `extra`.
fn drawn_graph(extra: Components, edges: [(Position, Position)]) -> Graph {
  var component_of: List<Size> = extra.map(component => Size(component))
  component_of.extend([0, 1, 2, 3, 4])
  size = component_of.size
  graph_of(5, component_of, edges.map(((a, b)) => (Size(a % size), Size(b % size))))
}

test "the counts agree with a list of every timetable, as sections are closed" (
  extra: Components,
  edges: List<(Position, Position)>,
  closed: List<Position>,
) {
  graph = drawn_graph(extra, edges)
  var counter = Counter(graph), open = all_sections(graph)
  expect_as_listed(edit counter, open)
  for section in closed {
    open.remove(section)
    expect_as_listed(edit counter, open)
  }
}

fn expect_as_listed(edit counter: Counter, open: BitSet) {
  timetables = listed(counter.graph, open)
  expect "{counter.count(open)}" == "{timetables.size}"
  for section, count in counter.uses_by_section(open) {
    expect "{count}" == "{timetables.count(timetable => timetable.has(section))}"
  }

  if counter.example(open) is some(example) {
    expect timetables.any(timetable => timetable.sorted() == example.sorted())
  } else {
    expect timetables.is_empty()
    obstacle = counter.obstacle(open)
    expect not can_fill(counter.graph, open, obstacle)
    for spared in obstacle {
      expect can_fill(counter.graph, open, obstacle.filter(component => component != spared))
    }
  }
}

fn can_fill(graph: Graph, open: BitSet, components: [Size]) -> Bool {
  not listed(Graph { ..graph, members: components.map(at => graph.members[at]) }, open).is_empty()
}

test "a component with no sections leaves no timetable" {
  graph = graph_of(2, [0, 0], [])
  var counter = Counter(graph)
  expect counter.count(all_sections(graph)).is_zero()
}

test "unrelated components are counted apart, exactly, beyond 64 bits" {
  graph = graph_of(30, List.filled_by(300, section => Size(section % 30)), [])
  var counter = Counter(graph)
  expect "{counter.count(all_sections(graph))}" == "1{"0".repeat(30)}"
  expect counter.uses_by_section(all_sections(graph)).all(count => "{count}" == "1{"0".repeat(29)}")
  expect counter.known.size < 400
}

// Each of n components has a section in each of n slots, so there are n! timetables.
fn shared_slots(n: Size) -> Graph {
  var edges = List<(Size, Size)>()
  for a in 0..n * n {
    for b in a - a % n..a { edges.push((a, b)) }
  }

  graph_of(n, List.filled_by(n * n, section => Size(section % n)), edges)
}

test "repeated subproblems are counted once" {
  graph = shared_slots(9)
  var counter = Counter(graph)
  expect "{counter.count(all_sections(graph))}" == "362880"
  expect counter.known.size < 25_000
}
