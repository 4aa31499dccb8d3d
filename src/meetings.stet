// When and where classes meet, and whether one student can attend two of them.

pub const minutes_per_day = 24 * 60

// A time of day, counted from midnight, or the length of a walk.
pub type Minutes = Int where 0 <= it <= minutes_per_day

pub table Day | label: Str {
  mon         | "Mon"
  tue         | "Tue"
  wed         | "Wed"
  thu         | "Thu"
  fri         | "Fri"
  sat         | "Sat"
  sun         | "Sun"
}

pub const weekdays: List<Day> = [:mon, :tue, :wed, :thu, :fri]

pub type Weeks = weekly | odd | even

pub data Meeting {
  day: Day,
  weeks: Weeks,
  start: Minutes,
  end: Minutes,
  building: Text,
  room: Text? = none,
} where start < end

// A place in the grid of teaching times. Its days are in the week's order.
pub data Slot { days: List<Day>, start: Minutes, end: Minutes }
  where start < end and not days.is_empty()

pub fn Slot.label(self) -> Text {
  "{@days.map(day => day.label).join(" ")} {time_range(@start, @end)}"
}

pub fn time_range(start: Minutes, end: Minutes) -> Text { "{clock(start)}-{clock(end)}" }

fn clock(time: Minutes) -> Text { "{(time / 60).zero_pad(2)}:{(time % 60).zero_pad(2)}" }

// Walking times, by the building that's left and then the one that's reached.
pub data Walks {
  listed: Map<Text, Map<Text, Minutes>> = Map(),
  unlisted: Minutes? = none,  // the time between two different buildings that aren't listed
}

// Returns none if the office hasn't said how long the walk takes.
pub fn Walks.minutes(self, from: Str, to: Str) -> Minutes? {
  if @listed.get(from) is some(routes) and routes.get(to) is some(minutes) { return minutes }
  if from == to { 0 } else { @unlisted }
}

// These count from the start of Monday, so that a walk can go on past midnight.
fn Meeting.start_in_week(self) -> Int { Int(@day) * minutes_per_day + @start }
fn Meeting.end_in_week(self) -> Int { Int(@day) * minutes_per_day + @end }

table share_a_week(a: Weeks, b: Weeks) -> Bool {
  :odd  | :even => false
  :even | :odd  => false
  _     | _     => true
}

fn can_follow(first: Meeting, second: Meeting, walks: Walks) -> Bool {
  gap = second.start_in_week() - first.end_in_week()
  gap >= 0 and walks.minutes(first.building, second.building) is some(walk) and walk <= gap
}

pub spec fn runs_in_week(meeting: Meeting, week: u8) -> Bool {
  match meeting.weeks {
    :weekly => true
    :odd => week % 2 == 1
    :even => week % 2 == 0
  }
}

// Whether a student who leaves `first` as it ends is at `second` by the time that it starts.
pub spec fn arrives_on_time(first: Meeting, second: Meeting, walks: Walks) -> Bool {
  walks.minutes(first.building, second.building) is some(walk)
    and first.end + walk <= (Int(second.day) - Int(first.day)) * 24 * 60 + second.start
}

// Whether a student can't attend both meetings.
pub fn clash(a: Meeting, b: Meeting, walks: Walks) -> Bool {
  spec meet_in_one_week = any week: u8 { runs_in_week(a, week) and runs_in_week(b, week) }
  spec is_walkable = arrives_on_time(a, b, walks) or arrives_on_time(b, a, walks)
  claim result == (meet_in_one_week and not is_walkable)

  // Classes in different weeks never clash.
  claim if (a.weeks, b.weeks) is (:odd, :even) | (:even, :odd) { not result }

  // Nobody is in two places at once, whatever the walking times say.
  claim every week: u8, minute: Minutes {
    if is_in_class(a, week, a.day, minute) and is_in_class(b, week, a.day, minute) { result }
  }

  share_a_week(a.weeks, b.weeks) and not can_follow(a, b, walks) and not can_follow(b, a, walks)
}

// Whether both meetings need one room at once. A room is known by its building and its name.
pub fn compete_for_a_room(a: Meeting, b: Meeting) -> Bool {
  spec are_in_one_room = a.building == b.building and a.room is some(room) and b.room == room
  claim result
    == (are_in_one_room and any week: u8, day: Day, minute: Minutes {
      is_in_class(a, week, day, minute) and is_in_class(b, week, day, minute)
    })

  overlap =
    a.day == b.day and a.start < b.end and b.start < a.end and share_a_week(a.weeks, b.weeks)
  overlap and a.room is not none and a.room == b.room and a.building == b.building
}

pub spec fn is_in_class(meeting: Meeting, week: u8, day: Day, minute: Int) -> Bool {
  runs_in_week(meeting, week) and meeting.day == day and meeting.start <= minute < meeting.end
}
