// The office's JSON file as it's written, and a mistake in it.

import json { Json }
import ./meetings { Day, Minutes, Weeks }

pub data Mistake { message: Text }

// Names are printed in reports as they are.
pub type Name = Text where is_printable(it), "can't be blank or have control characters"

fn is_printable(name: Str) -> Bool {
  not name.is_blank() and not name.char_list().any(char => char.is_unsafe_to_print())
}

pub data File {
  buildings: List<Name>?? = none,  // tells a null, which is refused, from a missing list
  walks: List<WalkEntry> = [],
  default_walk_minutes: Minutes? = none,
  courses: List<CourseEntry>,
  programs: List<ProgramEntry>,
  moves: List<MoveEntry> = [],
  slots: List<SlotEntry> = [],
}

File is Json

pub data WalkEntry { from: Name, to: Name, minutes: Minutes }
pub data ProgramEntry { name: Name, courses: List<Name> }
pub data CourseEntry { name: Name, components: List<ComponentEntry> }
pub data ComponentEntry { name: Name, sections: List<SectionEntry> }
pub data MoveEntry { name: Name, changes: List<ChangeEntry> }
pub data ChangeEntry { course: Name, section: Name, meetings: List<MeetingEntry> }
pub data SlotEntry { days: List<Day>, time: Text }

pub data SectionEntry {
  name: Name,
  meetings: List<MeetingEntry>,
  linked_to: List<Name> = [],
  teachers: List<Name> = [],
  fixed: Bool = false,
}

// The same class on each of several days. `time` is written as "09:00-09:50".
pub data MeetingEntry {
  days: List<Day>,
  time: Text,
  building: Name,
  room: Name? = none,
  weeks: Weeks = :weekly,
}

// Returns the items in their order, and refuses the first that's a repeat. `name` says what it is.
pub fn distinct<T: Key + Copy>(items: [T], name: fn(T) -> Text) -> Set<T> {
  claim if succeeds {
    every item: T { result.has(item) == items.has(item) }
  }

  var seen = Set<T>()
  for item in items {
    if not seen.add(item) { fail Mistake { message: "{name(item)} is listed twice" } }
  }

  seen
}
