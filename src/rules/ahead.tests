// A shirt costs $6 to make.
fn selling(weekly: Weekly, saving_cents: Cents = 2500, stocked: Size = 0) -> Candidate {
  Candidate { weekly, stocked, saving_cents, blank_cents: 400, print_cents: 200 }
}

fn extras(candidate: Candidate) -> Size { share_out(1000, [candidate])[0] }

test "the dearer the setup, the less sure a copy has to be" {
  weekly: Weekly = [1, 2, 3, 4, 5, 6, 7, 8]
  expect [0, 75, 76, 600, 2500].map(saving => extras(selling(weekly, saving))) == [0, 0, 1, 4, 7]
}

test "only a steady seller is printed ahead" {
  expect extras(selling([0, 3, 0, 3, 0, 3, 0, 3])) == 3
  expect extras(selling([9, 9, 9, 0, 0, 0, 0, 0])) == 0
  expect extras(selling([0, 0, 9, 9, 9, 9, 9, 9])) == 0
  expect extras(selling([0; 8])) == 0
}

test "one bulk order isn't copied, even if shirts cost nothing" {
  free = Candidate { ..selling([500, 1, 1, 1, 0, 0, 0, 0]), blank_cents: 0, print_cents: 0 }
  expect extras(free) == 1
}

test "what's in stock counts toward the copies" {
  expect [2, 3, 4].map(stocked => extras(selling([3; 8], stocked: stocked))) == [1, 0, 0]
}

test "scarce blanks go to the surest copies, and a tie to the earlier run" {
  (patchy, regular) = (selling([5, 5, 5, 5, 1, 1, 1, 1]), selling([2; 8]))
  expect share_out(1, [patchy, regular]) == [1, 0]
  expect share_out(3, [patchy, regular]) == [1, 2]
  expect share_out(5, [patchy, regular]) == [3, 2]
  expect share_out(5, []) == []
}

expect saving_per_shirt(2500, selling_days: 8, shirts: 24) == 833
