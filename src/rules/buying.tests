fn march(day: Int) -> Date { Date.of(2027, 3, day) else panic("that's a date") }

test "a shortage is covered on the first day that enough is due" {
  arrivals =
    [(1, 2), (5, 1), (5, 3), (9, 1)].map(((day, blanks)) => Arrival { due_on: march(day), blanks })
  for (missing, day) in [(1, 1), (2, 1), (3, 5), (6, 5), (7, 9)] {
    expect covered_on(missing, arrivals) == march(day)
  }

  expect covered_on(8, arrivals) is none and covered_on(1, []) is none
}
