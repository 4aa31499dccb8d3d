import ./catalog { SectionId }

fn counts(numbers: [Int]) -> List<Nat> { numbers.map(n => Nat.from_u64(u64(n))) }

fn advice(today: [Int], outcomes: [List<Int>]) -> Size? {
  recommend(counts(today), outcomes.map(outcome => Outcome { counts: counts(outcome) }))
}

test "the worst served comes before the total" {
  expect advice([1, 50], [[1, 900], [3, 20], [2, 60]]) == 1
}

test "a move that rescues one program at the cost of another's last timetable is refused" {
  expect advice([0, 0, 1], [[80, 80, 0]]) is none
  expect advice([0, 5], [[80, 0], [1, 1]]) == 1
}

test "a program that no move rescues doesn't hide the gains of the next" {
  expect advice([0, 2, 9], [[0, 2, 90], [0, 4, 9]]) == 1
}

test "the first of two equal moves wins, and trading places isn't a gain" {
  expect advice([1, 5], [[2, 5], [5, 2]]) == 0
  expect advice([1, 5], [[5, 1], [1, 5], [1, 4]]) is none
  expect advice([1, 5], []) is none
}

type Few = Int where 0 <= it <= 3

test "the ranking, the verdicts and the advice agree with sorted lists of Ints" (
  today: [Few; 3],
  drawn: List<([Few; 3], Bool)>,
) {
  before = today.map(n => Int(n))
  afters = drawn.map(((after, _)) => after.map(n => Int(n)))
  pair = (SectionId(0), SectionId(1))
  outcomes = drawn.map(((after, is_double_booked)) => Outcome {
    counts: counts(after.map(n => Int(n))),
    double_booking: if is_double_booked { pair } else { none },
  })

  strands = afters.map(after => any at in 0..3 { before[at] > 0 and after[at] == 0 })
  is_safe = List.filled_by(drawn.size, at => not strands[at] and not drawn[at].1)
  expected = List
    .filled_by(afters.size, at => Size(at))
    .sorted_by(at => (not is_safe[at], afters[at].sorted().map(n => -n)))
  expect rank(counts(before), outcomes) == expected

  for at, after in afters {
    judged = verdict(counts(before), outcomes[at])
    expect (judged == :strands) == strands[at]
    expect (judged == :double_books(pair)) == (drawn[at].1 and not strands[at])
    expect (judged == :better) == (is_safe[at] and after.sorted() > before.sorted())
    expect (judged == :worse) == (is_safe[at] and after.sorted() < before.sorted())
  }

  gains = expected.filter(at => is_safe[at] and afters[at].sorted() > before.sorted())
  expect recommend(counts(before), outcomes) == gains.first()
}
