// Finds what rules out a move whatever its counts are: that it would double-book two sections, by
// their rooms or by their teachers, or leave one clashing with itself.
//
// To add a reason, give Objection a case, and add it to first_objection and is_first_objection. The
// compiler then asks report.stet for its wording, and all the advice respects it.

import ./catalog { Catalog, Change, Move, Section, SectionId }
import ./meetings { Walks, clash, compete_for_a_room }

// Two sections, in the file's order.
pub type Pair = (SectionId, SectionId)

pub type Objection = double_booking(Pair) | self_clash(SectionId)

// If there are several, a double-booking comes before a self-clash.
pub fn first_objection(catalog: Catalog, move: Move) -> Objection? {
  proved require catalog.is_consistent()
  claim is_first_objection(catalog, move.changes, result)

  if first_new_double_booking(catalog, move) is some(pair) { return :double_booking(pair) }
  if first_self_clash(catalog, move) is some(id) { return :self_clash(id) }
  none
}

pub spec fn is_first_objection(catalog: Catalog, changes: [Change], found: Objection?) -> Bool {
  opaque

  claim if result {
    (found is none)
      == (adds_no_double_booking(catalog, changes) and leaves_no_self_clash(catalog, changes))
  }

  match found {
    some(:double_booking(pair)) => is_first_double_booking(catalog, changes, pair)
    some(:self_clash(id)) => {
      adds_no_double_booking(catalog, changes) and is_first_self_clash(catalog, changes, id)
    }
    none => adds_no_double_booking(catalog, changes) and leaves_no_self_clash(catalog, changes)
  }
}

pub spec fn are_double_booked(a: Section, b: Section, walks: Walks) -> Bool {
  have_one_teacher = any teacher in a.teachers { b.teachers.has(teacher) }
  any x in a.meetings, y in b.meetings {
    compete_for_a_room(x, y) or (have_one_teacher and clash(x, y, walks))
  }
}

// Whether the changes double-book the sections at these positions, which weren't before.
pub spec fn is_new_double_booking(catalog: Catalog, changes: [Change], i: Int, j: Int) -> Bool {
  (before, after) = (catalog.sections, catalog.sections_after(changes))
  0 <= i < j < before.size
    and are_double_booked(after[i], after[j], catalog.walks)
    and not are_double_booked(before[i], before[j], catalog.walks)
}

pub spec fn adds_no_double_booking(catalog: Catalog, changes: [Change]) -> Bool {
  every j in 0..catalog.sections.size, i in 0..j {
    not is_new_double_booking(catalog, changes, i, j)
  }
}

spec fn is_first_double_booking(catalog: Catalog, changes: [Change], found: Pair?) -> Bool {
  opaque
  (first, second) = found else return adds_no_double_booking(catalog, changes)
  is_new_double_booking(catalog, changes, Int(first), Int(second))
    and every j in 0..catalog.sections.size, i in 0..j {
      if is_new_double_booking(catalog, changes, i, j) { (Int(first), Int(second)) <= (i, j) }
    }
}

fn double_booked(a: Section, b: Section, walks: Walks) -> Bool {
  claim result == are_double_booked(a, b, walks) and result == are_double_booked(b, a, walks)

  have_one_teacher = a.teachers.any(teacher => b.teachers.has(teacher))
  a.meetings.any(x => {
    b.meetings.any(y => compete_for_a_room(x, y) or (have_one_teacher and clash(x, y, walks)))
  })
}

fn books_anything(section: Section) -> Bool {
  not section.teachers.is_empty() or section.meetings.any(meeting => meeting.room is not none)
}

// Returns the earliest two sections that are double-booked after this move, but not before.
fn first_new_double_booking(catalog: Catalog, move: Move) -> Pair? {
  proved require catalog.is_consistent()
  claim is_first_double_booking(catalog, move.changes, result)

  moved = move.changes.map(change => catalog.changed(change))
  if not moved.any(section => books_anything(section)) { return none }
  prove every at, section in catalog.sections {
    catalog.sections_after(move.changes)[at]
      == (moved.first_where(it => it.id == section.id) else section)
  }

  var first: Pair? = none
  for at, before in catalog.sections {
    invariant if first is some((a, b)) {
      is_new_double_booking(catalog, move.changes, Int(a), Int(b))
    }

    invariant every done in 0..at, other in moved {
      is_no_earlier(catalog, move.changes, done, Int(other.id), first)
    }

    after = moved.first_where(it => it.id == before.id) else before
    prove after == catalog.sections_after(move.changes)[at]
    for other_at, other in moved {
      invariant if first is some((a, b)) {
        is_new_double_booking(catalog, move.changes, Int(a), Int(b))
      }

      invariant every done in 0..at, it in moved {
        is_no_earlier(catalog, move.changes, done, Int(it.id), first)
      }

      invariant every it in moved[..other_at] {
        is_no_earlier(catalog, move.changes, at, Int(it.id), first)
      }

      prove other == catalog.sections_after(move.changes)[Int(other.id)]
      is_new = other.id != before.id
        and double_booked(after, other, catalog.walks)
        and not double_booked(before, catalog.sections[other.id], catalog.walks)
      prove is_new == is_new_double_booking(
        catalog,
        move.changes,
        min(at, Int(other.id)),
        max(at, Int(other.id)),
      )
      if not is_new { continue }
      pair = if before.id < other.id { (before.id, other.id) } else { (other.id, before.id) }
      if first is not some(earlier) or pair < earlier { first = pair }
    }
  }

  prove every j in 0..catalog.sections.size, i in 0..j {
    if is_new_double_booking(catalog, move.changes, i, j) {
      any it in moved { Int(it.id) == i or Int(it.id) == j }
    }
  }

  first
}

// If these two sections, in either order, are newly double-booked, `first` isn't a later pair.
spec fn is_no_earlier(catalog: Catalog, changes: [Change], x: Int, y: Int, first: Pair?) -> Bool {
  (i, j) = (min(x, y), max(x, y))
  not is_new_double_booking(catalog, changes, i, j)
    or (first is some((a, b)) and (Int(a), Int(b)) <= (i, j))
}

// Each section that these changes are about could be taught and taken afterward.
pub spec fn leaves_no_self_clash(catalog: Catalog, changes: [Change]) -> Bool {
  every section in catalog.sections, change in changes {
    if change.section == section.id { section.after(changes).is_clash_free(catalog.walks) }
  }
}

spec fn is_first_self_clash(catalog: Catalog, changes: [Change], found: SectionId?) -> Bool {
  opaque

  claim if result { (found is none) == leaves_no_self_clash(catalog, changes) }

  first = found else return leaves_no_self_clash(catalog, changes)
  clashes_with_itself(catalog, changes, first) and every change in changes {
    if clashes_with_itself(catalog, changes, change.section) { Int(first) <= Int(change.section) }
  }
}

spec fn clashes_with_itself(catalog: Catalog, changes: [Change], id: SectionId) -> Bool {
  (any change in changes { change.section == id }) and any section in catalog.sections {
    section.id == id and not section.after(changes).is_clash_free(catalog.walks)
  }
}

// Returns the earliest section that this move changes, and whose own meetings would then clash.
fn first_self_clash(catalog: Catalog, move: Move) -> SectionId? {
  proved require catalog.is_consistent()
  claim is_first_self_clash(catalog, move.changes, result)

  var first: SectionId? = none
  for change in move.changes {
    if catalog.changed(change).is_attendable(catalog.walks) { continue }
    if first is not some(earlier) or change.section < earlier { first = change.section }
  }

  first
}
