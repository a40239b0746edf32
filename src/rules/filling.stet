// How the printed shirts of one design on one blank are handed to the orders that wait for them.
import sql { Row }

pub data Shirts is Row { returned: Size = 0, new: Size = 0 }

pub fn Shirts.total(self) -> Int { @returned + @new }

pub fn Shirts.plus(self, more: Shirts) -> Shirts {
  Shirts { returned: @returned + more.returned, new: @new + more.new }
}

// Returns what's left after a write-off, or none if there are too few of either kind.
pub fn Shirts.without(self, lost: Shirts) -> Shirts? {
  claim (result is none) == (lost.returned > @returned or lost.new > @new)
  claim if result is some(left) {
    left.returned + lost.returned == @returned and left.new + lost.new == @new
  }

  Shirts { returned: try Size.of(@returned - lost.returned), new: try Size.of(@new - lost.new) }
}

// Divides an order's shirts into those that it keeps, now that it can use only `most`, and those
// that it gives up. Returned shirts go out first, so it keeps those first.
pub fn Shirts.split(self, most: Size) -> (Shirts, Shirts) {
  // No shirt is lost, or changes its kind.
  claim result.0.returned + result.1.returned == @returned and result.0.new + result.1.new == @new

  // It keeps all that it can use, and never a new shirt in place of a returned one.
  claim result.0.returned + result.0.new == min(@returned + @new, most)
  claim result.0.new == 0 or result.1.returned == 0

  returned = min(@returned, most)
  new = min(@new, most - returned)
  (Shirts { returned, new }, Shirts { returned: @returned - returned, new: @new - new })
}

pub data Filled {
  given: List<Shirts>,  // to each order
  left: Shirts,         // on the shelf
}

// `waiting` has how many shirts each order still lacks, with the oldest order first.
pub fn fill(shelf: Shirts, waiting: [Size]) -> Filled {
  claim result.given.size == waiting.size

  // No shirt is lost, or given to two orders.
  claim result.given.sum(shirts => shirts.returned) + result.left.returned == shelf.returned
  claim result.given.sum(shirts => shirts.new) + result.left.new == shelf.new

  // No order gets more than it lacks.
  claim every at, shirts in result.given { shirts.returned + shirts.new <= waiting[at] }

  // An order that's left waiting has no shirt on the shelf, and none went to a newer order.
  claim every at, shirts in result.given {
    if shirts.returned + shirts.new < waiting[at] {
      result.left == Shirts {}
        and every later in at + 1..waiting.size { result.given[later] == Shirts {} }
    }
  }

  // A new shirt only goes out once the returned ones are gone.
  claim if result.left.new < shelf.new { result.left.returned == 0 }

  // The oldest orders get the returned shirts: each has as many as it lacks, of those that the
  // older ones didn't need.
  claim every at, shirts in result.given {
    shirts.returned == min(waiting[at], max(shelf.returned - waiting[..at].sum(), 0))
  }

  // So none goes to a newer order while an older one has to wait, or to take a new shirt.
  claim every at, shirts in result.given {
    if shirts.returned < waiting[at] {
      every later in at + 1..waiting.size { result.given[later].returned == 0 }
    }
  }

  var left = shelf, given = List<Shirts>()
  for lacking in waiting {
    returned = min(lacking, left.returned)
    new = min(lacking - returned, left.new)
    left = Shirts { returned: left.returned - returned, new: left.new - new }
    given.push(Shirts { returned, new })
  }

  Filled { given, left }
}
