// The timetables that are open to one program's students.

part proofs/choices

import big { Nat }
import bitset { BitSet }
import ./catalog {
  Catalog, Change, ComponentId, Program, Section, can_combine, fit_together, has_no_repeats,
  is_selection, is_timetable, valid_timetables,
}
import ./counter { Counter }
import ./graph { Graph, Problem, nothing_open, same_uses, taken_or_skipped, without, without_one }
import ./meetings { Day, Walks, weekdays }
import ./obstacles

// The counter knows a section by its position in `sections`.
pub type Choices {
  components: List<ComponentId>,
  sections: List<Section>,
  walks: Walks,
  attendable: BitSet,
  counter: Counter,
  offered: ProofOnly<List<Section>>,  // all of the university's sections
}
  claim is_selection(@sections, @offered, @components)
  claim is_graph_of(@counter.graph, @components, @sections, @walks)
  claim every at: Int {
    @attendable.has(at) == (0 <= at < @sections.size and @sections[at].is_clash_free(@walks))
  }

  // Asking a question changes nothing but what the counter remembers.
  claim every method { identical(self, Choices { ..old self, counter: @counter }) }

// How many of a program's timetables use a section.
pub data Share { section: Section, count: Nat }

pub fn Choices.new(catalog: Catalog, program: Program, changes: [Change] = []) -> Choices {
  proved require catalog.is_consistent() and catalog.offers(program)
  claim result.offered == catalog.sections_after(changes)
  claim result.components == program.components and identical(result.walks, catalog.walks)

  sections = in_counting_order(catalog.sections_of(program, changes))
  attendable = positions_where(sections, section => section.is_attendable(catalog.walks))
  graph = graph_of(program.components, sections, catalog.walks)
  Choices {
    components: program.components,
    sections,
    walks: catalog.walks,
    attendable,
    counter: Counter(graph),
    offered: proof_only(catalog.sections_after(changes)),
  }
}

pub spec fn Choices.timetables(self) -> [List<Section>] {
  valid_timetables(@offered, @components, @walks, [])
}

pub fn Choices.total(edit self) -> Nat {
  claim result.value() == @timetables().size

  proof counts_every_timetable(self)
  @counter.count(@attendable)
}

pub spec fn is_free(timetable: [Section], day: Day) -> Bool {
  every section in timetable, meeting in section.meetings { meeting.day != day }
}

pub spec fn has_free_day(timetable: [Section], days: [Day]) -> Bool {
  any day in days { is_free(timetable, day) }
}

// Counts the timetables with no class on this day, in any week.
pub fn Choices.leaving_free(edit self, day: Day) -> Nat {
  claim result.value() == @timetables().count(timetable => is_free(timetable, day))

  open = @avoiding(day, @attendable)
  proof counts_every_timetable(self)
  proof counts_those_within(self, open)
  @counter.count(open)
}

// Counts the timetables that leave at least one weekday free.
pub fn Choices.leaving_a_weekday_free(edit self) -> Nat {
  claim result.value()
    == @timetables().count(it => has_free_day(it, [:mon, :tue, :wed, :thu, :fri]))

  proof counts_every_timetable(self)
  @leaving_any_free(weekdays, @attendable)
}

// Adds those that leave the first day free to those that leave a later one, less those that do
// both.
fn Choices.leaving_any_free(edit self, days: [Day], open: BitSet) -> Nat {
  proved require @are_attendable(open)
  claim result.value() == @count_with_free_day(days, open)
  claim identical(self, Choices { ..old self, counter: @counter })

  day = days.first() else return Nat.zero()
  later = @leaving_any_free(days[1..], open)
  other_days = @avoiding(day, open)
  proof counts_those_within(self, other_days)
  proof first_day_or_later(self, days, open, other_days)
  first = @counter.count(other_days)
  if first.is_zero() { return later }
  both = @leaving_any_free(days[1..], other_days)
  first.add(later).checked_sub(both) else panic("those that do both were counted twice")
}

fn Choices.avoiding(self, day: Day, open: BitSet) -> BitSet {
  claim every at: Int {
    if result.has(at) { open.has(at) }
  }

  claim every timetable in @timetables() {
    is_within(timetable, @sections, result)
      == (is_within(timetable, @sections, open) and is_free(timetable, day))
  }

  without(open, positions_where(@sections, section => section.meets_on(day)))
}

// Lists every section of the program's courses, in the file's order.
pub fn Choices.shares(edit self) -> List<Share> {
  claim is_selection(result.map(share => share.section), @offered, @components)
  claim every share in result {
    share.count.value() == @timetables().count(timetable => timetable.has(share.section))
  }

  counts = @counter.uses_by_section(@attendable)
  prove every at, section in @sections {
    counts[at].value() == @timetables().count(timetable => timetable.has(section))
  } by {
    uses_are_timetables(self, at)
  }

  shares = List.filled_by(counts.size, at => Share { section: @sections[at], count: counts[at] })
  shares.sorted_by(share => Int(share.section.id))
}

// Returns one of the timetables, if there are any.
pub fn Choices.example(edit self) -> List<Section>? {
  claim if result is some(timetable) { is_timetable(timetable, @components, @walks) }
  claim if result is some(timetable) {
    every section in timetable { @offered.has(section) }
  }

  claim (result is none) == (@timetables().size == 0)

  proof counts_every_timetable(self)
  positions = try @counter.example(@attendable)
  timetable = positions.map(at => @sections[at])
  if not is_timetable(timetable, @components, @walks) { panic("counted an invalid timetable") }
  timetable
}

// For a program with no timetable, returns components that can't all be taken.
pub fn Choices.obstacle(edit self) -> List<ComponentId> {
  obstacles.obstacle(edit @counter, @attendable).map(at => @components[at])
}

// For an attendable section that no timetable uses, returns the other components that rule it out.
pub fn Choices.obstacle_to(edit self, section: Section) -> List<ComponentId> {
  at = @sections.find_where(it => it.id == section.id) else panic("it's one of the program's")
  var open = without(@attendable, @counter.graph.conflicts[at])
  open.add(at)
  obstacles.obstacle(edit @counter, open)
    .map(it => @components[it])
    .filter(id => id != section.component)
}

// Returns what the program's total would be after each of these changes alone. They're all to one
// of its components, and `today` is its total now.
//
// The changed sections are offered beside today's, and counted in one pass. No timetable has two
// sections of one component, so a section's share is the same whichever others are offered.
pub fn count_in_one_pass(
  catalog: Catalog,
  program: Program,
  today: Nat,
  changes: [Change],
) -> List<Nat> {
  proved require catalog.is_consistent() and catalog.offers(program)
  proved require today.value() == catalog.timetable_count(program, [])
  proved require every change in changes { Int(change.section) < catalog.sections.size }
  proved require every a in changes, b in changes {
    catalog.sections[a.section].component == catalog.sections[b.section].component
  }

  claim result.size == changes.size and every at, change in changes {
    result[at].value() == catalog.timetable_count(program, [change])
  }

  var versions = catalog.sections_of(program, [])
  for change in changes {
    invariant every it in changes {
      are_versions(versions, catalog, program, catalog.sections[it.section].component)
    }

    versions.push_unique(catalog.changed(change))
  }

  sections = in_counting_order(versions)
  prove every it in changes {
    are_versions(sections, catalog, program, catalog.sections[it.section].component)
  }

  attendable = positions_where(sections, section => section.is_attendable(catalog.walks))
  var counter = Counter(graph_of(program.components, sections, catalog.walks))
  shares = counter.uses_by_section(attendable)
  changes.map(change => {
    lost = sections.find(catalog.sections[change.section]) else panic("the program requires it")
    gained = sections.find(catalog.changed(change)) else panic("it was added")
    proof one_share_for_another(
      catalog, program, change, sections, counter.graph, attendable, lost, gained,
    )
    today.add(shares[gained]).checked_sub(shares[lost]) else panic("a share is part of the total")
  })
}

// The graph has these components and sections, in this order, with every conflict and no other.
spec fn is_graph_of(
  graph: Graph,
  components: [ComponentId],
  sections: [Section],
  walks: Walks,
) -> Bool {
  graph.is_well_formed()
    and has_no_repeats(components)
    and graph.members.size == components.size
    and graph.component_of.size == sections.size
    and (every at, section in sections { components[graph.component_of[at]] == section.component })
    and every a in 0..sections.size, b in 0..sections.size {
      graph.conflicts[a].has(b) == not fit_together(sections[a], sections[b], walks)
    }
}

fn graph_of(components: [ComponentId], sections: [Section], walks: Walks) -> Graph {
  proved require has_no_repeats(components)
  claim is_graph_of(result, components, sections, walks)

  Graph {
    component_of: sections.map(section => {
      components.find(section.component) else panic("the sections are of these components")
    }),
    members: components.map(id => positions_where(sections, section => section.component == id)),
    conflicts: sections.map(a => positions_where(sections, b => not can_combine(a, b, walks))),
  }
}

fn positions_where(sections: [Section], is_wanted: fn(Section) -> Bool) -> BitSet {
  claim every at: Int {
    result.has(at) == (0 <= at < sections.size and is_wanted(sections[at]))
  }

  var positions = BitSet.new()
  for at, section in sections {
    if is_wanted(section) { positions.add(at) }
  }

  positions
}

// The counter sweeps through the week. Once it's past a class, it only matters which component that
// filled and not when, so many different starts lead to the same subproblem.
fn in_counting_order(sections: [Section]) -> List<Section> {
  claim is_permutation(result, sections)

  days = days_in_counting_order(sections)
  sections.sorted_by(section => {
    starts = section.meetings.map(meeting => {
      (days.find(meeting.day) else panic("every day is listed"), meeting.start, meeting.end)
    })

    starts.min() else (0, 0, 0)
  })
}

// Keeps days that share lectures together, as in Mon, Wed, Fri, Tue, Thu, so that the choice of a
// lecture stops mattering sooner.
fn days_in_counting_order(sections: [Section]) -> List<Day> {
  var done = List<Day>(), left = copy Day.all[..]
  loop {
    begun = sections.filter(section => done.any(day => section.meets_on(day)))
    next = left.find_min_by(day => -begun.count(section => section.meets_on(day))) else return done
    done.push(left.remove(next))
  }
}
