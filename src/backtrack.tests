import ./graphs

test "the counts agree with a list of every timetable, however the work is shared" (seed: u64) {
  (graph, open) = graphs.random_problem(seed)
  expect add_up(graph, pieces_of(graph, open, each(0, 1, halvings_for_cores)))
    == graphs.listed_census(graph, open)
}

test "a component may fill a word, or have more sections than fit in one" {
  size: Size = each(63, 64, 65, 130)
  component_of = List.filled(size, Size(0)) + [1, 1, 1, 2, 2]
  edges = List.filled_by(size, at => (Size(at), Size(size + at * at % 5)))
  graph = graphs.graph_of(3, component_of, edges)
  open = graphs.all_sections(graph)
  expect add_up(graph, pieces_of(graph, open, 0)) == graphs.listed_census(graph, open)
}
