fn monday(start: Minutes, end: Minutes, building: Str, weeks: Weeks = :weekly) -> Meeting {
  Meeting { day: :mon, weeks, start, end, building }
}

// The climb takes 15 minutes, and the way down takes 10.
fn hillside() -> Walks {
  var walks = Walks {}
  walks.listed.get_or_insert("Town", Map()).put("Hill", 15)
  walks.listed.get_or_insert("Hill", Map()).put("Town", 10)
  walks
}

test "classes may touch in one building, but not overlap" {
  expect not clash(monday(540, 600, "Town"), monday(600, 660, "Town"), hillside())
  expect clash(monday(540, 601, "Town"), monday(600, 660, "Town"), hillside())
  expect clash(monday(540, 720, "Town"), monday(600, 660, "Town"), hillside())
}

test "the gap has to cover the walk, in the direction that it's walked" {
  expect not clash(monday(540, 600, "Town"), monday(615, 660, "Hill"), hillside())
  expect clash(monday(540, 600, "Town"), monday(614, 660, "Hill"), hillside())
  expect not clash(monday(610, 660, "Town"), monday(540, 600, "Hill"), hillside())
  expect clash(monday(609, 660, "Town"), monday(540, 600, "Hill"), hillside())
}

test "odd and even weeks share a slot, but a weekly class clashes with either" {
  odd = monday(540, 600, "Town", :odd)
  even = monday(540, 600, "Hill", :even)
  expect not clash(odd, even, hillside())
  expect clash(odd, odd, hillside())
  expect clash(monday(540, 600, "Town"), each(odd, even), hillside())
}

test "a walk that isn't listed takes the office's default, and is never guessed" {
  first = monday(540, 600, "Town")
  second = monday(630, 660, "Farm")
  expect not clash(first, second, Walks { unlisted: 30 })
  expect clash(first, second, Walks { unlisted: 31 })
  expect clash(first, second, Walks {})
}

test "a walk can go on past midnight" {
  early = Meeting { ..monday(0, 60, "Hill"), day: :tue }
  expect clash(monday(1380, 1430, "Town"), early, hillside())
  expect not clash(monday(1380, 1425, "Town"), early, hillside())
}

test "a room is wanted twice only at overlapping times in one week, and in one building" {
  first = Meeting { ..monday(540, 600, "Town", :odd), room: "1" }
  expect compete_for_a_room(first, Meeting { ..first, start: 599, end: 660, weeks: :weekly })
  expect not compete_for_a_room(
    first,
    each(
      Meeting { ..first, start: 600, end: 660 },
      Meeting { ..first, day: :tue },
      Meeting { ..first, weeks: :even },
      Meeting { ..first, building: "Hill" },
      Meeting { ..first, room: "2" },
    ),
  )
  expect not compete_for_a_room(monday(540, 600, "Town"), monday(540, 600, "Town"))
}
