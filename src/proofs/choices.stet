// Why the counter's numbers are numbers of valid timetables.

part of choices

// Each of the timetable's sections is at one of the open positions.
spec fn is_within(timetable: [Section], sections: [Section], open: BitSet) -> Bool {
  every section in timetable {
    any at in 0..sections.size { open.has(at) and sections[at] == section }
  }
}

spec fn Choices.are_attendable(self, open: BitSet) -> Bool {
  every at: Int {
    if open.has(at) { @attendable.has(at) }
  }
}

// A graph of some sections, and the university's sections that timetables are to be made of. The
// graph may have others too, such as a section at a time that it might be moved to.
data Setting {
  graph: Graph,
  components: List<ComponentId>,
  sections: List<Section>,
  walks: Walks,
  offered: List<Section>,
}

// The open sections are offered, can be attended, and are all different.
spec fn Setting.may_open(self, open: BitSet) -> Bool {
  is_graph_of(@graph, @components, @sections, @walks)
    and has_no_repeats(@sections)
    and (every at, section in @offered { Int(section.id) == at })
    and every at, section in @sections {
      if open.has(at) {
        is_offered(section, @offered) and section.is_clash_free(@walks)
      }
    }
}

spec fn is_offered(section: Section, offered: [Section]) -> Bool {
  Int(section.id) < offered.size and section == offered[Int(section.id)]
}

// The timetables within `open` that add some of the first `end` offered sections to `taken`.
spec fn Setting.completions(self, open: BitSet, taken: [Section], end: Int) -> Int {
  require 0 <= end <= @offered.size

  valid_timetables(@offered[..end], @components, @walks, taken)
    .count(it => is_within(it, @sections, open))
}

// Nothing that has been taken so far stops these from being part of a timetable within `open`.
spec fn Setting.is_fair_start(self, open: BitSet, taken: [Section]) -> Bool {
  is_within(taken, @sections, open)
    and every j in 0..taken.size, i in 0..j { fit_together(taken[i], taken[j], @walks) }
}

// The problem is what's left for the counter, once the offered sections from `end` on are decided.
spec fn Setting.is_left(self, problem: Problem, open: BitSet, taken: [Section], end: Int) -> Bool {
  @graph.fits(problem)
    and (every at, section in @sections {
      problem.open[at]
        == (Int(section.id) < end
          and open.has(at)
          and every other in taken { fit_together(other, section, @walks) })
    })
    and every at, component in @components {
      problem.needed[at] == every other in taken { other.component != component }
    }
}

proof fn bad_start(setting: Setting, open: BitSet, taken: [Section], end: Int) {
  decreases end
  require 0 <= end <= setting.offered.size, not setting.is_fair_start(open, taken)
  claim setting.completions(open, taken, end) == 0

  if end > 0 {
    bad_start(setting, open, taken, end - 1)
    bad_start(setting, open, taken + [setting.offered[end - 1]], end - 1)
  }
}

proof fn all_decided(setting: Setting, problem: Problem, open: BitSet, taken: [Section]) {
  require setting.may_open(open),
    setting.is_fair_start(open, taken),
    setting.is_left(problem, open, taken, 0)
  claim setting.graph.ways(problem) == setting.completions(open, taken, 0)

  nothing_open(setting.graph, problem, setting.graph.size())
}

// Goes through the offered sections as valid_timetables does. The counter's order may differ, since
// any of its sections can be decided first.
proof fn ways_are_completions(
  setting: Setting,
  problem: Problem,
  open: BitSet,
  taken: [Section],
  end: Int,
) {
  decreases end
  require 0 <= end <= setting.offered.size, setting.may_open(open)
  require setting.is_fair_start(open, taken), setting.is_left(problem, open, taken, end)
  claim setting.graph.ways(problem) == setting.completions(open, taken, end)

  graph = setting.graph
  if end == 0 {
    all_decided(setting, problem, open, taken)
  } else {
    next = setting.offered[end - 1]
    if range_list(0, setting.sections.size)
          .find_where(at => problem.open[at] and setting.sections[at].id == next.id)
        is some(at) {
      prove setting.sections[at] == next
      taken_or_skipped(graph, problem, at, graph.size())
      prove problem.needed[graph.component_of[at]]
      ways_are_completions(setting, problem.skipping(at), open, taken, end - 1)
      ways_are_completions(setting, graph.taking(problem, at), open, taken + [next], end - 1)
    } else {
      bad_start(setting, open, taken + [next], end - 1)
      ways_are_completions(setting, problem, open, taken, end - 1)
    }
  }
}

spec fn Choices.count_within(self, open: BitSet) -> Int {
  @timetables().count(it => is_within(it, @sections, open))
}

proof fn counts_those_within(choices: Choices, open: BitSet) {
  require choices.are_attendable(open)

  spec graph = choices.counter.graph
  claim graph.ways(graph.whole_problem(open)) == choices.count_within(open)

  setting = Setting {
    graph,
    components: choices.components,
    sections: choices.sections,
    walks: choices.walks,
    offered: choices.offered,
  }

  ways_are_completions(setting, graph.whole_problem(open), open, [], choices.offered.size)
}

proof fn only_offered(
  offered: [Section],
  components: [ComponentId],
  walks: Walks,
  taken: [Section],
) {
  decreases offered.size
  claim every timetable in valid_timetables(
    offered, components, walks, taken,
  ), section in timetable { offered.has(section) or taken.has(section) }

  if offered.size > 0 {
    others = offered[..offered.size - 1]
    only_offered(others, components, walks, taken)
    only_offered(others, components, walks, taken + [offered[offered.size - 1]])
  }
}

proof fn counts_every_timetable(choices: Choices) {
  spec graph = choices.counter.graph
  claim every timetable in choices.timetables() {
    is_within(timetable, choices.sections, choices.attendable)
  }

  claim graph.ways(graph.whole_problem(choices.attendable)) == choices.timetables().size

  only_offered(choices.offered, choices.components, choices.walks, [])
  prove every timetable in choices.timetables() {
    is_within(timetable, choices.sections, choices.attendable)
  }

  counts_those_within(choices, choices.attendable)
}

spec fn Choices.count_with_free_day(self, days: [Day], open: BitSet) -> Int {
  @timetables().count(it => is_within(it, @sections, open) and has_free_day(it, days))
}

proof fn first_day_or_later(choices: Choices, days: [Day], open: BitSet, other_days: BitSet) {
  require days.size > 0
  require every it in choices.timetables() {
    is_within(it, choices.sections, other_days)
      == (is_within(it, choices.sections, open) and is_free(it, days[0]))
  }

  spec first = choices.count_within(other_days)
  spec later = choices.count_with_free_day(days[1..], open)
  spec both = choices.count_with_free_day(days[1..], other_days)
  claim choices.count_with_free_day(days, open) == first + later - both and 0 <= both <= first

  prove every it in choices.timetables() {
    has_free_day(it, days) == (is_free(it, days[0]) or has_free_day(it, days[1..]))
  }
}

// Closing a section loses exactly the timetables that have it.
proof fn uses_are_timetables(choices: Choices, at: Int) {
  require 0 <= at < choices.sections.size

  spec graph = choices.counter.graph
  claim graph.uses(graph.whole_problem(choices.attendable), at)
    == choices.timetables().count(timetable => timetable.has(choices.sections[at]))

  others = without_one(choices.attendable, at)
  counts_every_timetable(choices)
  counts_those_within(choices, others)
  prove graph.whole_problem(others) == graph.whole_problem(choices.attendable).skipping(at)
  prove every it in choices.timetables() {
    is_within(it, choices.sections, others) != it.has(choices.sections[at])
  }
}

// The graph has each required section that's offered, and those that can be attended are open.
spec fn Setting.opens_all(self, open: BitSet) -> Bool {
  (every section in @offered {
    if @components.has(section.component) { @sections.has(section) }
  })
    and every at, section in @sections {
      open.has(at) == (is_offered(section, @offered) and section.is_clash_free(@walks))
    }
}

proof fn counts_those_offered(setting: Setting, open: BitSet) {
  require setting.may_open(open), setting.opens_all(open)

  spec timetables = valid_timetables(setting.offered, setting.components, setting.walks, [])
  claim setting.graph.ways(setting.graph.whole_problem(open)) == timetables.size

  only_offered(setting.offered, setting.components, setting.walks, [])
  prove every timetable in timetables { is_within(timetable, setting.sections, open) }
  ways_are_completions(setting, setting.graph.whole_problem(open), open, [], setting.offered.size)
}

// These are today's sections of the program's courses, and some other versions of one component's.
spec fn are_versions(
  sections: [Section],
  catalog: Catalog,
  program: Program,
  component: ComponentId,
) -> Bool {
  has_no_repeats(sections)
    and (every section in catalog.sections {
      if program.components.has(section.component) { sections.has(section) }
    })
    and every section in sections {
      is_offered(section, catalog.sections) or section.component == component
    }
}

// A change loses the timetables that have the section as it was, and gains those that have it as it
// will be.
proof fn one_share_for_another(
  catalog: Catalog,
  program: Program,
  change: Change,
  sections: List<Section>,
  graph: Graph,
  attendable: BitSet,
  lost: Size,
  gained: Size,
) {
  require catalog.is_consistent(), is_graph_of(graph, program.components, sections, catalog.walks)
  require Int(change.section) < catalog.sections.size, lost < sections.size, gained < sections.size
  require sections[lost] == catalog.sections[change.section],
    sections[gained] == sections[lost].after([change])
  require are_versions(sections, catalog, program, sections[lost].component)
  require every at, section in sections {
    attendable.has(at) == section.is_clash_free(catalog.walks)
  }

  spec whole = graph.whole_problem(attendable)
  claim catalog.timetable_count(program, [change])
    == catalog.timetable_count(program, []) + graph.uses(whole, gained) - graph.uses(whole, lost)

  today = Setting {
    graph,
    components: program.components,
    sections,
    walks: catalog.walks,
    offered: catalog.sections,
  }

  moved = Setting {
    ..today,
    offered: catalog.sections.with_item_at(Int(change.section), sections[gained]),
  }

  prove today.offered == catalog.sections_after([])
    and moved.offered == catalog.sections_after([change])
  before = offered_among(sections, attendable, today.offered)
  after = offered_among(sections, attendable, moved.offered)
  counts_those_offered(today, before)
  counts_those_offered(moved, after)
  prove graph.whole_problem(before).skipping(lost) == graph.whole_problem(after).skipping(gained)
  same_uses(graph, whole, graph.whole_problem(before), lost)
  same_uses(graph, whole, graph.whole_problem(after), gained)
}

fn offered_among(sections: [Section], open: BitSet, offered: [Section]) -> BitSet {
  claim every at, section in sections {
    result.has(at) == (open.has(at) and is_offered(section, offered))
  }

  without(open, positions_where(sections, section => offered.get(Int(section.id)) != section))
}
