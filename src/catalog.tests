// Two lectures, then two labs and a tutorial, each alone on its own day.
fn chemistry() -> Catalog {
  var catalog = Catalog {}
  for name in ["lecture", "lab", "tutorial"] {
    catalog.components.push(Component { course: "CHEM", name })
  }

  for at, component in [0, 0, 1, 1, 2] {
    catalog.sections.push(Section {
      id: SectionId(at),
      component: ComponentId.at(catalog.components, component),
      name: "{at}",
      meetings: [morning(Day.all[at])],
    })
  }

  catalog
}

fn morning(day: Day) -> Meeting {
  Meeting { day, weeks: :weekly, start: 540, end: 600, building: "Main" }
}

test "two sections combine only if they're of different components" {
  sections = chemistry().sections
  expect can_combine(sections[0], sections[2], Walks {})
  expect not can_combine(sections[0], sections[1], Walks {})
}

test "one clashing meeting is enough to keep two sections apart" {
  sections = chemistry().sections
  lab = Section { ..sections[2], meetings: [morning(:wed), morning(:mon)] }
  expect not can_combine(sections[0], lab, Walks {})
  expect can_combine(sections[1], lab, Walks {})
}

test "a linked lab goes with its own lecture, and with any tutorial" {
  sections = chemistry().sections
  link = Link { component: sections[0].component, sections: [sections[0].id] }
  lab = Section { ..sections[2], links: [link] }
  expect can_combine(sections[0], lab, Walks {}) and can_combine(lab, sections[4], Walks {})
  expect not can_combine(sections[1], lab, Walks {}) and not can_combine(lab, sections[1], Walks {})
}

test "a section can clash with itself" {
  lecture = chemistry().sections[0]
  expect Section { ..lecture, meetings: [morning(:mon), morning(:tue)] }.is_attendable(Walks {})
  expect not Section { ..lecture, meetings: [morning(:mon), morning(:mon)] }.is_attendable(Walks {})
}

test "a timetable has one section of each component, and they all go together" {
  [a, b, lab, _, tutorial] = chemistry().sections else panic("there are five sections")
  needed = [a.component, lab.component]
  expect is_timetable([lab, a], needed, Walks {})
  expect not is_timetable([a], needed, Walks {})
  expect not is_timetable([a, lab, each(b, tutorial)], needed, Walks {})
  for meetings in [[morning(:mon), morning(:fri)], [morning(:fri), morning(:fri)]] {
    expect not is_timetable([a, Section { ..lab, meetings }], needed, Walks {})
  }
}

test "a timetable follows its links, in whichever order it's listed" {
  [a, b, unlinked, _, _] = chemistry().sections else panic("there are five sections")
  lab = Section { ..unlinked, links: [Link { component: a.component, sections: [a.id] }] }
  needed = [a.component, lab.component]
  expect is_timetable([a, lab], needed, Walks {})
  expect not is_timetable([b, lab], needed, Walks {})
    and not is_timetable([lab, b], needed, Walks {})
}
