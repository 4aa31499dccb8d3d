// What the university offers and requires, and which sections one student can combine.

part proofs/catalog

import ./meetings {
  Day, Meeting, Minutes, Slot, Walks, arrives_on_time, clash, is_in_class, runs_in_week,
}

pub type SectionId = index of Catalog.sections
pub type ComponentId = index of Catalog.components

// A part of a course, such as its lecture or its lab. A student takes one of its sections.
pub data Component { course: Text, name: Text, sections: List<SectionId> = [] }

// Limits a section's students to these sections of another component of the course.
pub data Link { component: ComponentId, sections: List<SectionId> }

pub data Section {
  id: SectionId,
  component: ComponentId,
  name: Text,
  meetings: List<Meeting>,
  links: List<Link> = [],
  teachers: List<Text> = [],
  is_movable: Bool = false,  // it isn't fixed, and the file gives its meetings as one entry
}

pub data Program { name: Text, components: List<ComponentId> }

// Replaces all of a section's meetings. With none, the section would fit any timetable, so
// cancelling it would look like a gain.
pub data Change { section: SectionId, meetings: List<Meeting> } where not meetings.is_empty()

// Changes that would be made together, such as the two halves of a swap.
pub data Move { name: Text, changes: List<Change> }
  where every j in 0..changes.size, i in 0..j { changes[i].section != changes[j].section }

pub data Catalog {
  walks: Walks = Walks {},
  components: List<Component> = [],
  sections: List<Section> = [],
  programs: List<Program> = [],
  moves: List<Move> = [],
  slots: List<Slot> = [],
}

// The ids in the catalog agree with each other, and no list has one twice.
pub spec fn Catalog.is_consistent(self) -> Bool {
  are_grouped(@sections, @components) and every program in @programs { @offers(program) }
}

pub spec fn Catalog.offers(self, program: Program) -> Bool {
  has_no_repeats(program.components)
    and every id in program.components { Int(id) < @components.size }
}

// Some class meets there, today or after one of the moves.
pub spec fn Catalog.has_class_in(self, building: Str) -> Bool {
  is_used_today = any section in @sections, meeting in section.meetings {
    meeting.building == building
  }

  is_proposed = any move in @moves, change in move.changes, meeting in change.meetings {
    meeting.building == building
  }

  is_used_today or is_proposed
}

// Each section is listed once, under its own component.
pub spec fn are_grouped(sections: [Section], components: [Component]) -> Bool {
  are_listed = every at, section in sections {
    Int(section.id) == at
      and Int(section.component) < components.size
      and components[Int(section.component)].sections.has(section.id)
  }

  are_their_own = every at, component in components {
    has_no_repeats(component.sections) and every id in component.sections {
      Int(id) < sections.size and Int(sections[Int(id)].component) == at
    }
  }

  are_listed and are_their_own
}

pub spec fn has_no_repeats<T: Exact>(items: [T]) -> Bool {
  every j in 0..items.size, i in 0..j { not identical(items[i], items[j]) }
}

pub spec fn Section.after(self, changes: [Change]) -> Section {
  at = changes.find_where(change => change.section == @id) else return self
  Section { ..self, meetings: changes[at].meetings }
}

// Every section in the university, as it would be after these changes.
pub spec fn Catalog.sections_after(self, changes: [Change]) -> [Section] {
  @sections.map(section => section.after(changes))
}

// `chosen` has each of the offered sections of these components once, and no others.
pub spec fn is_selection(chosen: [Section], offered: [Section], components: [ComponentId]) -> Bool {
  are_required = every section in chosen {
    Int(section.id) < offered.size
      and section == offered[Int(section.id)]
      and components.has(section.component)
  }

  are_complete = every at, section in offered {
    Int(section.id) == at
      and if components.has(section.component) {
        any other in chosen { other.id == section.id }
      }
  }

  chosen.all_distinct(section => section.id) and are_required and are_complete
}

// Returns the sections of a program's courses, as they'd be after these changes.
pub fn Catalog.sections_of(self, program: Program, changes: [Change]) -> List<Section> {
  proved require @is_consistent() and @offers(program)
  claim is_selection(result, @sections_after(changes), program.components)

  proof each_is_listed_once(self, program.components)
  program.components.flat_map(component => @components[component].sections).map(id => {
    change = changes.first_where(it => it.section == id) else return @sections[id]
    Section { ..@sections[id], meetings: change.meetings }
  })
}

// The section that a change is about, as it would be afterward.
pub fn Catalog.changed(self, change: Change) -> Section {
  Section { ..@sections[change.section], meetings: change.meetings }
}

pub fn Catalog.label(self, section: Section) -> Text {
  "{@component_label(section.component)} {section.name}"
}

pub fn Catalog.component_label(self, id: ComponentId) -> Text { "{id.course} {id.name}" }

pub fn Section.meets_on(self, day: Day) -> Bool { @meetings.any(meeting => meeting.day == day) }

pub spec fn Section.is_clash_free(self, walks: Walks) -> Bool {
  every j in 0..@meetings.size, i in 0..j { not clash(@meetings[i], @meetings[j], walks) }
}

// Whether a student can attend all of this section's own meetings.
pub fn Section.is_attendable(self, walks: Walks) -> Bool {
  claim result == @is_clash_free(walks)

  for j, meeting in @meetings {
    if @meetings[..j].any(earlier => clash(earlier, meeting, walks)) { return false }
  }

  true
}

fn Section.rules_out(self, other: Section) -> Bool {
  @links.any(link => link.component == other.component and not link.sections.has(other.id))
}

pub spec fn Section.follows_links_of(self, other: Section) -> Bool {
  every link in other.links {
    if link.component == @component { link.sections.has(@id) }
  }
}

pub spec fn fit_together(a: Section, b: Section, walks: Walks) -> Bool {
  is_linked = a.follows_links_of(b) and b.follows_links_of(a)
  is_clash_free = every x in a.meetings, y in b.meetings { not clash(x, y, walks) }
  a.component != b.component and is_linked and is_clash_free
}

// Whether one timetable can hold both sections.
pub fn can_combine(a: Section, b: Section, walks: Walks) -> Bool {
  claim result == fit_together(a, b, walks)

  if a.component == b.component or a.rules_out(b) or b.rules_out(a) { return false }
  not a.meetings.any(x => b.meetings.any(y => clash(x, y, walks)))
}

// What a valid timetable is, for a student who needs these components.
pub spec fn is_valid_timetable(
  sections: [Section],
  components: [ComponentId],
  walks: Walks,
) -> Bool {
  has_one_of_each = every id in components { sections.count(it => it.component == id) == 1 }
  has_no_others = every section in sections { components.has(section.component) }
  are_attendable = every section in sections { section.is_clash_free(walks) }
  go_together = every j in 0..sections.size, i in 0..j {
    fit_together(sections[i], sections[j], walks)
  }

  has_one_of_each and has_no_others and are_attendable and go_together
}

// What's counted: each subset of the offered sections that's a valid timetable, listed once. Those
// in `taken` are in every subset.
pub spec fn valid_timetables(
  offered: [Section],
  components: [ComponentId],
  walks: Walks,
  taken: [Section],
) -> [List<Section>] {
  decreases offered.size
  claim every timetable in result { is_valid_timetable(timetable, components, walks) }

  if offered.size == 0 {
    return if is_valid_timetable(taken, components, walks) { [taken] } else { [] }
  }

  others = offered[..offered.size - 1]
  valid_timetables(others, components, walks, taken)
    + valid_timetables(others, components, walks, taken + [offered[offered.size - 1]])
}

pub spec fn Catalog.timetable_count(self, program: Program, changes: [Change]) -> Int {
  valid_timetables(@sections_after(changes), program.components, @walks, []).size
}

pub fn is_timetable(sections: [Section], components: [ComponentId], walks: Walks) -> Bool {
  claim result == is_valid_timetable(sections, components, walks)

  claim if result {
    every id in components { sections.count(section => section.component == id) == 1 }
  }

  // No section comes with one that it isn't linked to, whichever of them is listed first.
  claim if result {
    every a in sections, link in a.links, b in sections {
      if b.component == link.component and b.component != a.component { link.sections.has(b.id) }
    }
  }

  // No two of its classes clash, whether they're of one section or of two.
  claim if result {
    every j in 0..sections.size, i in 0..j, x in sections[i].meetings, y in sections[j].meetings {
      not clash(x, y, walks)
    }
  }

  claim if result {
    every section in sections { section.is_attendable(walks) }
  }

  components.all(id => sections.count(section => section.component == id) == 1)
    and sections.all(section => components.has(section.component) and section.is_attendable(walks))
    and every j in 0..sections.size, i in 0..j { can_combine(sections[i], sections[j], walks) }
}

// What a student can count on, of any two classes in a counted timetable. Each class is given as
// its section's position and then its own.
pub proof fn counted_timetables_can_be_lived(
  catalog: Catalog,
  program: Program,
  changes: [Change],
  timetable: [Section],
  a: (Size, Size),
  b: (Size, Size),
) {
  require valid_timetables(catalog.sections_after(changes), program.components, catalog.walks, [])
    .has(timetable)
  require a != b,
    timetable.get(a.0) is some(x) and a.1 < x.meetings.size,
    timetable.get(b.0) is some(y) and b.1 < y.meetings.size

  spec first = timetable[a.0].meetings[a.1]
  spec second = timetable[b.0].meetings[b.1]

  // I'm never due in both at once.
  claim every week: u8, day: Day, minute: Minutes {
    not (is_in_class(first, week, day, minute) and is_in_class(second, week, day, minute))
  }

  // In a week that has both, I can walk from the earlier one to the later.
  claim every week: u8 {
    if runs_in_week(first, week)
        and runs_in_week(second, week)
        and (Int(first.day), first.start) <= (Int(second.day), second.start) {
      arrives_on_time(first, second, catalog.walks)
    }
  }
}
