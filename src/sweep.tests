import ./graphs

test "the counts agree with a list of every timetable, whichever components are tracked" (
  seed: u64,
  is_tracked: [Bool; 6],
) {
  (graph, open) = graphs.random_problem(seed)
  tracked = List.filled_by(graph.members.size, at => Size(at)).filter(at => is_tracked[at])
  expected = graphs.listed_census(graph, open)
  expect count_tracking(graph, open, tracked) == expected
  expect count(graph, open) == expected
}
