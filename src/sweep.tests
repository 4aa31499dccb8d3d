import ./graphs

test "the counts agree with a list of every timetable, whichever components are tracked" (
  seed: u64,
  is_tracked: [Bool; 6],
) {
  (graph, open) = graphs.random_problem(seed)
  tracked = List.filled_by(graph.members.size, at => Size(at)).filter(at => is_tracked[at])
  expected = graphs.listed_census(graph, open)
  expect count_tracking(graph, open, tracked, Int.max_value()) == expected
  expect count(graph, open, Int.max_value()) == expected
}

test "a sweep that gives up never gives a part of the count" (seed: u64, most_states: u8) {
  (graph, open) = graphs.random_problem(seed)
  census = count(graph, open, most_states % 8) catch :too_many_states { return }
  expect census == graphs.listed_census(graph, open)
}
