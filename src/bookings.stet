// Finds the sections that a move would double-book, by their rooms or by their teachers.

import ./catalog { Catalog, Change, Section, SectionId }
import ./meetings { Walks, clash, compete_for_a_room }

// Two sections, in the file's order.
pub type Pair = (SectionId, SectionId)

pub spec fn are_double_booked(a: Section, b: Section, walks: Walks) -> Bool {
  have_one_teacher = any teacher in a.teachers { b.teachers.has(teacher) }
  any x in a.meetings, y in b.meetings {
    compete_for_a_room(x, y) or (have_one_teacher and clash(x, y, walks))
  }
}

fn double_booked(a: Section, b: Section, walks: Walks) -> Bool {
  claim result == are_double_booked(a, b, walks) and result == are_double_booked(b, a, walks)

  have_one_teacher = a.teachers.any(teacher => b.teachers.has(teacher))
  a.meetings.any(x => {
    b.meetings.any(y => compete_for_a_room(x, y) or (have_one_teacher and clash(x, y, walks)))
  })
}

fn books_anything(section: Section) -> Bool {
  not section.teachers.is_empty() or section.meetings.any(meeting => meeting.room is not none)
}

// Returns the earliest two sections that are double-booked after these changes, but not before.
pub fn first_new_double_booking(catalog: Catalog, changes: [Change]) -> Pair? {
  moved = changes.map(change => catalog.changed(change))
  if not moved.any(section => books_anything(section)) { return none }
  var first: Pair? = none
  for before in catalog.sections {
    after = moved.first_where(it => it.id == before.id) else before
    for other in moved {
      is_new = other.id != before.id
        and double_booked(after, other, catalog.walks)
        and not double_booked(before, catalog.sections[other.id], catalog.walks)
      if not is_new { continue }
      pair = if before.id < other.id { (before.id, other.id) } else { (other.id, before.id) }
      if first is not some(earlier) or pair < earlier { first = pair }
    }
  }

  first
}
