// Of ten blanks, four are for orders and three are the reserve, so three are spare.
const supply = Supply { on_hand: 10, needed: 4, reserve: 3 }

fn print(good: Count, misprints: Count, waiting: Size) -> Printed {
  supply.after(Report { good, misprints }, waiting)
}

test "extra copies and their misprints share the spare blanks" {
  expect print(good: 5, misprints: 0, waiting: 2).ahead == 3
  expect print(good: 4, misprints: 1, waiting: 2).left.on_hand == 5
  expect print(good: 6, misprints: 0, waiting: 2) fails :not_spare
  expect print(good: 5, misprints: 1, waiting: 2) fails :not_spare
  expect print(good: 0, misprints: 4, waiting: 0) fails :not_spare
}

test "an order's misprints may use the reserve, but not a blank that isn't there" {
  expect print(good: 2, misprints: 8, waiting: 2).left.on_hand == 0
  expect print(good: 2, misprints: 9, waiting: 2) fails :out_of_blanks
}

test "a late report may take any blank that's there" {
  late = Report { good: 9, misprints: 1, is_late: true }
  expect supply.after(late, waiting: 2)
    == Printed { left: Supply { on_hand: 0, needed: 2, reserve: 3 }, ahead: 7 }
  expect supply.after(Report { ..late, misprints: 2 }, waiting: 2) fails :out_of_blanks
}
