test "returned shirts go first, to the oldest order" {
  filled = fill(Shirts { returned: 3, new: 2 }, [2, 2, 2, 1])
  expect filled.given.map(shirts => (shirts.returned, shirts.new))
    == [(2, 0), (1, 1), (0, 1), (0, 0)]
  expect filled.left == Shirts {}
}

expect fill(Shirts { returned: 2, new: 2 }, [1]).left == Shirts { returned: 1, new: 2 }
expect fill(Shirts { returned: 2, new: 2 }, []).left == Shirts { returned: 2, new: 2 }

test "one kind of shirt can't be written off in place of the other" {
  held = Shirts { returned: 1, new: 3 }
  expect held.without(Shirts { returned: 1, new: 2 }) == Shirts { new: 1 }
  expect held.without(Shirts { returned: 2 }) is none
  expect held.without(Shirts { new: 4 }) is none
}

test "an order that's cut gives up only its surplus, and new shirts first" {
  held = Shirts { returned: 2, new: 2 }
  expect held.split(each(4, 5)) == (held, Shirts {})
  expect held.split(3) == (Shirts { returned: 2, new: 1 }, Shirts { new: 1 })
  expect held.split(1) == (Shirts { returned: 1 }, Shirts { returned: 1, new: 2 })
  expect held.split(0) == (Shirts {}, held)
}
