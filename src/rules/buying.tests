fn march(day: Int) -> Date { Date.of(2027, 3, day) else panic("that's a date") }

test "a shortage is covered on the first day that enough is due" {
  arrivals =
    [(1, 2), (5, 1), (5, 3), (9, 1)].map(((day, blanks)) => Arrival { due_on: march(day), blanks })
  for (missing, day) in [(1, 1), (2, 1), (3, 5), (6, 5), (7, 9)] {
    expect covered_on(missing, arrivals) == march(day)
  }

  expect covered_on(8, arrivals) is none and covered_on(1, []) is none
}

fn selling(sold: Weekly, lead_days: LeadDays = 7, case_size: CaseSize = 1) -> Outlook {
  supply = Supply { on_hand: 0, needed: 0, reserve: 0 }
  Outlook { sold, supply, incoming: 0, lead_days, case_size }
}

test "two bulk weeks aren't copied, but three alike are" {
  expect advise(selling([0, 0, 500, 0, 0, 0, 0, 0])).buy == 0
  expect advise(selling([1, 3, 500, 2, 0, 0, 0, 0])).weekly == 2
  expect advise(selling([500, 0, 0, 0, 0, 0, 1, 500])).weekly == 1
  expect advise(selling([500, 0, 0, 500, 0, 0, 1, 500])).weekly == 500
}

test "the target and the cases are rounded up, and no further" {
  expect advise(selling([7; 8], lead_days: 0, case_size: 7))
    == Advice { weekly: 7, target: 7, buy: 7 }
  expect advise(selling([1; 8], lead_days: 1, case_size: 7))
    == Advice { weekly: 1, target: 2, buy: 7 }
  expect advise(selling([200; 8], lead_days: 365, case_size: 10_000))
    == Advice { weekly: 200, target: 10_629, buy: 20_000 }
  expect advise(Outlook { ..selling([7; 8], case_size: 3), incoming: 99 }).buy == 0
}
