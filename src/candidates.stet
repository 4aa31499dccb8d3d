// The moves that a plan chooses from.

import ./catalog { Catalog, Change, Move, Section }
import ./meetings { Meeting, Slot, Weeks }

// Lists the office's own moves, and then each movable section in each slot that fits it. The
// earliest wins a tie, so the order matters.
pub fn candidates(catalog: Catalog) -> List<Move> {
  proved require catalog.is_consistent()
  claim catalog.moves.is_prefix_of(result)
  claim every move in result[catalog.moves.size..] { only_reschedules(catalog, move) }

  var moves = copy catalog.moves
  for section in catalog.sections {
    if not section.is_movable { continue }
    for slot in catalog.slots {
      if not fits(section, slot) { continue }
      for weeks in weeks_to_try(section.meetings[0].weeks) {
        moves.push(move_into(catalog, section, slot, weeks))
      }
    }
  }

  moves
}

// The move changes one section, which is movable, and leaves it in its building and its room.
pub spec fn only_reschedules(catalog: Catalog, move: Move) -> Bool {
  [change] = move.changes else return false
  section = catalog.sections.get(Int(change.section)) else return false
  section.is_movable
    and section.meetings.first() is some(today)
    and every meeting in change.meetings {
      meeting.building == today.building and meeting.room == today.room
    }
}

// A movable section has a meeting for each of its days, and they differ in nothing else.
fn fits(section: Section, slot: Slot) -> Bool {
  meeting = section.meetings[0]
  slot.days.size == section.meetings.size and slot.end - slot.start == meeting.end - meeting.start
}

fn weeks_to_try(own: Weeks) -> List<Weeks> {
  match own {
    :weekly => [:weekly]
    :odd => [:odd, :even]
    :even => [:even, :odd]
  }
}

fn move_into(catalog: Catalog, section: Section, slot: Slot, weeks: Weeks) -> Move {
  meetings = slot.days.map(day => {
    Meeting { ..section.meetings[0], day, weeks, start: slot.start, end: slot.end }
  })

  var name = "{catalog.label(section)} to {slot.label()}"
  if weeks != :weekly { name.add(", {weeks} weeks") }
  Move { name, changes: [Change { section: section.id, meetings }] }
}
