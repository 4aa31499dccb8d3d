import ./catalog { SectionId }

fn counts(numbers: [Int]) -> List<Nat> { numbers.map(n => Nat.from_u64(u64(n))) }

fn advice(today: [Int], outcomes: [List<Int>], aim: Aim = :worst_served) -> Size? {
  recommend(aim, counts(today), outcomes.map(outcome => Outcome { counts: counts(outcome) }))
}

test "the worst served comes before the total" {
  expect advice([1, 50], [[1, 900], [3, 20], [2, 60]]) == 1
}

test "a move that rescues one program at the cost of another's last timetable is refused" {
  expect advice([0, 0, 1], [[80, 80, 0]]) is none
  expect advice([0, 5], [[80, 0], [1, 1]]) == 1
}

test "a program that no move rescues doesn't hide the gains of the next" {
  expect advice([0, 2, 9], [[0, 2, 90], [0, 4, 9]]) == 1
}

test "the first of two equal moves wins, and trading places isn't a gain" {
  expect advice([1, 5], [[2, 5], [5, 2]]) == 0
  expect advice([1, 5], [[5, 1], [1, 5], [1, 4]]) is none
  expect advice([1, 5], []) is none
}

test "a named program comes before the worst served, but can't have its last timetable" {
  expect advice([2, 4], [[9, 5], [1, 6], [0, 7]], :program(1)) == 1
}

test "a move that only helps the others isn't recommended for a named program" {
  expect advice([2, 4], [[4, 4], [9, 3]], :program(1)) is none
  expect advice([2, 4], [], :program(1)) is none
}

test "moves that tie for a named program go by the worst served, the next worst, and their order" {
  expect advice([2, 3, 4], [[1, 9, 5], [2, 3, 5], [2, 4, 5], [4, 2, 5]], :program(2)) == 2
}

type Few = Int where 0 <= it <= 3

const some_objections: List<Objection?> = [
  none,
  :double_booking((SectionId(0), SectionId(1))),
  :self_clash(SectionId(1)),
  :self_clash(SectionId(0)),
]

fn merit(aim: Aim, totals: [Int]) -> List<Int> {
  if aim is :program(named) { [totals[named]] } else { totals.sorted() }
}

test "the ranking, the verdicts and the advice agree with sorted lists of Ints" (
  today: [Few; 3],
  drawn: List<([Few; 3], Few)>,
) {
  aim = each(Aim.worst_served, :program(0), :program(1), :program(2))
  before = today.map(n => Int(n))
  afters = drawn.map(((after, _)) => after.map(n => Int(n)))
  outcomes = drawn.map(((after, objection_at)) => Outcome {
    counts: counts(after.map(n => Int(n))),
    objection: some_objections[objection_at],
  })

  strands = afters.map(after => any at in 0..3 { before[at] > 0 and after[at] == 0 })
  is_safe = List.filled_by(drawn.size, at => not strands[at] and outcomes[at].objection is none)
  expected = List
    .filled_by(afters.size, at => Size(at))
    .sorted_by(at => (not is_safe[at], (merit(aim, afters[at]) + afters[at].sorted()).map(n => -n)))
  expect rank(aim, counts(before), outcomes) == expected

  for at, after in afters {
    judged = verdict(aim, counts(before), outcomes[at])
    expect (judged == :strands) == strands[at]
    given: Objection? = if judged is :refused(objection) { objection } else { none }
    expect given == if strands[at] { none } else { outcomes[at].objection }
    expect (judged == :better) == (is_safe[at] and merit(aim, after) > merit(aim, before))
    expect (judged == :worse) == (is_safe[at] and merit(aim, after) < merit(aim, before))
  }

  gains = expected.filter(at => is_safe[at] and merit(aim, afters[at]) > merit(aim, before))
  expect recommend(aim, counts(before), outcomes) == gains.first()
}
