// Why the counter's numbers are numbers of valid timetables.

part of choices

// Each of the timetable's sections is at one of the open positions.
spec fn is_within(timetable: [Section], sections: [Section], open: BitSet) -> Bool {
  every section in timetable {
    any at in 0..sections.size { open.has(at) and sections[at] == section }
  }
}

spec fn Choices.are_attendable(self, open: BitSet) -> Bool {
  every at: Int {
    if open.has(at) { @attendable.has(at) }
  }
}

// The timetables within `open` that add some of the first `end` offered sections to `taken`.
spec fn Choices.completions(self, open: BitSet, taken: [Section], end: Int) -> Int {
  require 0 <= end <= @offered.size

  valid_timetables(@offered[..end], @components, @walks, taken)
    .count(it => is_within(it, @sections, open))
}

// Nothing that has been taken so far stops these from being part of a timetable within `open`.
spec fn Choices.is_fair_start(self, open: BitSet, taken: [Section]) -> Bool {
  is_within(taken, @sections, open)
    and every j in 0..taken.size, i in 0..j { fit_together(taken[i], taken[j], @walks) }
}

// The problem is what's left for the counter, once the offered sections from `end` on are decided.
spec fn Choices.is_left(self, problem: Problem, open: BitSet, taken: [Section], end: Int) -> Bool {
  @counter.graph.fits(problem)
    and (every at, section in @sections {
      problem.open[at]
        == (Int(section.id) < end
          and open.has(at)
          and every other in taken { fit_together(other, section, @walks) })
    })
    and every at, component in @components {
      problem.needed[at] == every other in taken { other.component != component }
    }
}

proof fn bad_start(choices: Choices, open: BitSet, taken: [Section], end: Int) {
  decreases end
  require 0 <= end <= choices.offered.size, not choices.is_fair_start(open, taken)
  claim choices.completions(open, taken, end) == 0

  if end > 0 {
    bad_start(choices, open, taken, end - 1)
    bad_start(choices, open, taken + [choices.offered[end - 1]], end - 1)
  }
}

proof fn at_most_one_of(taken: [Section], component: ComponentId) {
  require every j in 0..taken.size, i in 0..j { taken[i].component != taken[j].component }
  claim taken.count(it => it.component == component) <= 1

  if taken.size > 0 { at_most_one_of(taken[..taken.size - 1], component) }
}

proof fn all_decided(choices: Choices, problem: Problem, open: BitSet, taken: [Section]) {
  require choices.are_attendable(open),
    choices.is_fair_start(open, taken),
    choices.is_left(problem, open, taken, 0)
  claim choices.counter.graph.ways(problem) == choices.completions(open, taken, 0)

  nothing_open(choices.counter.graph, problem, choices.counter.graph.size())
  prove every id in choices.components { taken.count(it => it.component == id) <= 1 } by {
    at_most_one_of(taken, id)
  }
}

// Goes through the offered sections as valid_timetables does. The counter's order may differ, since
// any of its sections can be decided first.
proof fn ways_are_completions(
  choices: Choices,
  problem: Problem,
  open: BitSet,
  taken: [Section],
  end: Int,
) {
  decreases end
  require 0 <= end <= choices.offered.size, choices.are_attendable(open)
  require choices.is_fair_start(open, taken), choices.is_left(problem, open, taken, end)
  claim choices.counter.graph.ways(problem) == choices.completions(open, taken, end)

  graph = choices.counter.graph
  if end == 0 {
    all_decided(choices, problem, open, taken)
  } else {
    next = choices.offered[end - 1]
    if range_list(0, choices.sections.size)
          .find_where(at => problem.open[at] and choices.sections[at].id == next.id)
        is some(at) {
      prove choices.sections[at] == next
      taken_or_skipped(graph, problem, at, graph.size())
      prove problem.needed[graph.component_of[at]]
      ways_are_completions(choices, problem.skipping(at), open, taken, end - 1)
      ways_are_completions(choices, graph.taking(problem, at), open, taken + [next], end - 1)
    } else {
      bad_start(choices, open, taken + [next], end - 1)
      ways_are_completions(choices, problem, open, taken, end - 1)
    }
  }
}

spec fn Choices.count_within(self, open: BitSet) -> Int {
  @timetables().count(it => is_within(it, @sections, open))
}

proof fn counts_those_within(choices: Choices, open: BitSet) {
  require choices.are_attendable(open)

  spec graph = choices.counter.graph
  claim graph.ways(graph.whole_problem(open)) == choices.count_within(open)

  ways_are_completions(choices, graph.whole_problem(open), open, [], choices.offered.size)
}

proof fn only_offered(
  offered: [Section],
  components: [ComponentId],
  walks: Walks,
  taken: [Section],
) {
  decreases offered.size
  claim every timetable in valid_timetables(
    offered, components, walks, taken,
  ), section in timetable { offered.has(section) or taken.has(section) }

  if offered.size > 0 {
    others = offered[..offered.size - 1]
    only_offered(others, components, walks, taken)
    only_offered(others, components, walks, taken + [offered[offered.size - 1]])
  }
}

proof fn counts_every_timetable(choices: Choices) {
  spec graph = choices.counter.graph
  claim every timetable in choices.timetables() {
    is_within(timetable, choices.sections, choices.attendable)
  }

  claim graph.ways(graph.whole_problem(choices.attendable)) == choices.timetables().size

  only_offered(choices.offered, choices.components, choices.walks, [])
  prove every timetable in choices.timetables() {
    is_within(timetable, choices.sections, choices.attendable)
  }

  counts_those_within(choices, choices.attendable)
}

spec fn Choices.count_with_free_day(self, days: [Day], open: BitSet) -> Int {
  @timetables().count(it => is_within(it, @sections, open) and has_free_day(it, days))
}

proof fn first_day_or_later(choices: Choices, days: [Day], open: BitSet, other_days: BitSet) {
  require days.size > 0
  require every it in choices.timetables() {
    is_within(it, choices.sections, other_days)
      == (is_within(it, choices.sections, open) and is_free(it, days[0]))
  }

  spec first = choices.count_within(other_days)
  spec later = choices.count_with_free_day(days[1..], open)
  spec both = choices.count_with_free_day(days[1..], other_days)
  claim choices.count_with_free_day(days, open) == first + later - both and 0 <= both <= first

  prove every it in choices.timetables() {
    has_free_day(it, days) == (is_free(it, days[0]) or has_free_day(it, days[1..]))
  }
}

// Closing a section loses exactly the timetables that have it.
proof fn uses_are_timetables(choices: Choices, at: Int) {
  require 0 <= at < choices.sections.size

  spec graph = choices.counter.graph
  claim graph.uses(graph.whole_problem(choices.attendable), at)
    == choices.timetables().count(timetable => timetable.has(choices.sections[at]))

  others = without_one(choices.attendable, at)
  counts_every_timetable(choices)
  counts_those_within(choices, others)
  prove graph.whole_problem(others) == graph.whole_problem(choices.attendable).skipping(at)
  prove every it in choices.timetables() {
    is_within(it, choices.sections, others) != it.has(choices.sections[at])
  }
}
