test "returned shirts go first, to the oldest order" {
  filled = fill(Shirts { returned: 3, new: 2 }, [2, 2, 2, 1])
  expect filled.given.map(shirts => (shirts.returned, shirts.new))
    == [(2, 0), (1, 1), (0, 1), (0, 0)]
  expect filled.left == Shirts {}
}

expect fill(Shirts { returned: 2, new: 2 }, [1]).left == Shirts { returned: 1, new: 2 }
expect fill(Shirts { returned: 2, new: 2 }, []).left == Shirts { returned: 2, new: 2 }
