// A plain model of the shop, written from SPEC.md, README.md and the tickets. It follows each
// shirt by itself, and calls nothing of the server's. Designs and blanks are numbered 0 and 1.

pub type Stage = open | shipped | canceled

pub data Order { design: Int, blank: Int, quantity: Int, hour: Int, stage: Stage = :open }

// `order` is the position of the order that has it, if it isn't on the shelf.
pub data Shirt { design: Int, blank: Int, was_returned: Bool, order: Int? = none }

pub data Return { order: Int, is_inspected: Bool = false }

// The model can't foresee a run's id, so it's told that once the run has started.
pub data Run { design: Int, id: Int? = none, is_open: Bool = true }

pub data WriteOff { design: Int, blank: Int, order: Int?, returned: Int, new: Int }

pub type Fate = outstanding | good | damaged | canceled

// One blank that was bought.
pub data Bought { purchase: Int, blank: Int, fate: Fate = :outstanding }

pub data Model {
  setup_cents: List<Int>,
  print_cents: List<Int>,
  blank_cents: List<Int>,
  hour: Int = 9,  // since a midnight in UTC
  on_hand: [Int; 2] = [0, 0],
  reserve: [Int; 2] = [0, 0],
  orders: List<Order> = [],
  shirts: List<Shirt> = [],
  returns: List<Return> = [],
  runs: List<Run> = [],
  write_offs: List<WriteOff> = [],
  lead_days: [Int; 2] = [7, 7],
  case_size: [Int; 2] = [1, 1],
  due_days: List<Int> = [],  // of each purchase, since the same midnight
  bought: List<Bought> = [],
}

// What a request should get: 200, 201, 400 for having no shirts or blanks, or 409 with this code.
// A method that returns one of the last two has changed nothing.
pub type Answer = ok | created | empty | conflict(Text)

const hours_in_week = 168

pub fn Model.held(self, order: Int, was_returned: Bool) -> Int {
  @shirts.count(shirt => shirt.order == some(order) and shirt.was_returned == was_returned)
}

pub fn Model.waiting(self, order: Int) -> Int {
  if @orders[order].stage is not :open { return 0 }
  @orders[order].quantity - @held(order, true) - @held(order, false)
}

pub fn Model.on_shelf(self, design: Int, blank: Int, was_returned: Bool) -> Int {
  @shirts.count(shirt => shirt == Shirt { design, blank, was_returned })
}

// Returns the design of each shirt that has yet to be printed on a blank, oldest first.
fn Model.queue(self, blank: Int) -> List<Int> {
  var designs = List<Int>()
  for at, order in @orders {
    if order.blank == blank { designs.grow_by(@waiting(at), order.design) }
  }

  designs
}

pub fn Model.needed(self, blank: Int) -> Int { @queue(blank).size }

pub fn Model.spare(self, blank: Int) -> Int {
  max(@on_hand[blank] - @needed(blank) - @reserve[blank], 0)
}

// Returns the id of the design's run, if it's on the press.
pub fn Model.open_run(self, design: Int) -> Int? {
  @runs.first_where(run => run.design == design and run.is_open)?.id
}

pub fn Model.adjust(edit self, blank: Int, change: Int) -> Answer {
  if @on_hand[blank] + change < 0 { return :conflict("out_of_blanks") }

  @on_hand[blank] += change
  :ok
}

pub fn Model.start_run(edit self, design: Int) -> Answer {
  if not (@queue(0) + @queue(1)).has(design) { return :conflict("nothing_to_print") }
  if @open_run(design) is not none { return :conflict("already_running") }

  @runs.push(Run { design })
  :created
}

pub fn Model.finish_run(edit self, design: Int) -> Answer {
  edit run = @runs.first_where(run => run.design == design and run.is_open)
    else return :conflict("run_finished")
  run.is_open = false
  :ok
}

pub fn Model.hand_out(edit self) {
  for at, order in copy @orders {
    for was_returned in [true, false] {
      wanted = Shirt { design: order.design, blank: order.blank, was_returned }
      while @waiting(at) > 0 and @shirts.find(wanted) is some(found) { @shirts[found].order = at }
    }
  }
}

// Takes the blanks one by one, misprints first. Each has to be for an order, or else spare.
pub fn Model.print(edit self, design: Int, blank: Int, good: Int, misprints: Int) -> Answer {
  if good + misprints == 0 { return :empty }
  if @open_run(design) is none { return :conflict("run_finished") }
  if good + misprints > @on_hand[blank] { return :conflict("out_of_blanks") }

  var next = copy self
  for made in 0..misprints + good {
    queue = next.queue(blank)
    is_spare = next.on_hand[blank] > queue.size + next.reserve[blank]
    if not (queue.has(design) or is_spare) { return :conflict("not_spare") }

    next.on_hand[blank] -= 1
    if made >= misprints {
      next.shirts.push(Shirt { design, blank, was_returned: false })
    }

    next.hand_out()
  }

  self = next
  :created
}

// The shirts are already printed, so all that can be wrong is that there weren't that many blanks.
pub fn Model.print_late(edit self, design: Int, blank: Int, good: Int, misprints: Int) -> Answer {
  if good + misprints == 0 { return :empty }
  if good + misprints > @on_hand[blank] { return :conflict("out_of_blanks") }

  @on_hand[blank] -= good + misprints
  @shirts.grow_by(good, Shirt { design, blank, was_returned: false })
  :created
}

// Throws shirts away one by one, from an order or else the shelf.
pub fn Model.write_off(edit self, lost: WriteOff) -> Answer {
  WriteOff { design, blank, order, returned, new } = lost
  if returned + new == 0 { return :empty }
  if order is some(at) and @orders[at].stage is not :open { return :conflict("order_closed") }

  var shirts = copy @shirts
  for taken in 0..returned + new {
    shirt = Shirt { design, blank, was_returned: taken < returned, order }
    _ = shirts.remove(shirts.find(shirt) else return :conflict("too_few_shirts"))
  }

  @shirts = shirts
  @write_offs.push(lost)
  :created
}

// The order stays where it is in the list, with its hour. It puts back each shirt of the wrong
// size, and then one at a time while it has too many, new ones first.
pub fn Model.change_order(edit self, order: Int, blank: Int?, quantity: Int?) -> Answer {
  if @orders[order].stage is not :open { return :conflict("order_closed") }

  if blank is some(wanted) { @orders[order].blank = wanted }
  if quantity is some(wanted) { @orders[order].quantity = wanted }

  for edit shirt in @shirts {
    if shirt.order == some(order) and shirt.blank != @orders[order].blank { shirt.order = none }
  }

  for was_returned in [false, true] {
    held = Shirt { design: @orders[order].design, blank: @orders[order].blank, was_returned, order }
    while @waiting(order) < 0 and @shirts.find(held) is some(found) { @shirts[found].order = none }
  }

  :ok
}

pub fn Model.cancel(edit self, order: Int) -> Answer {
  if @orders[order].stage is not :open { return :conflict("order_closed") }

  @orders[order].stage = :canceled
  for edit shirt in @shirts {
    if shirt.order == some(order) { shirt.order = none }
  }

  :ok
}

pub fn Model.ship(edit self, order: Int, blank: Int?, quantity: Int?) -> Answer {
  wanted = copy @orders[order]
  packed = Order {
    ..wanted,
    blank: blank else wanted.blank,
    quantity: quantity else wanted.quantity,
  }

  if wanted.stage is not :open { return :conflict("order_closed") }
  if packed != wanted { return :conflict("not_as_packed") }
  if @waiting(order) > 0 { return :conflict("not_ready") }

  @orders[order].stage = :shipped
  :ok
}

pub fn Model.send_back(edit self, order: Int) -> Answer {
  if @orders[order].stage is not :shipped { return :conflict("not_shipped") }
  if @returns.count(back => back.order == order) >= @orders[order].quantity {
    return :conflict("all_returned")
  }

  @returns.push(Return { order })
  :created
}

pub fn Model.inspect(edit self, back: Int, passed: Bool) -> Answer {
  if @returns[back].is_inspected { return :conflict("already_inspected") }

  @returns[back].is_inspected = true
  sold = @orders[@returns[back].order]
  if passed {
    @shirts.push(Shirt { design: sold.design, blank: sold.blank, was_returned: true })
  }

  :ok
}

pub fn Model.for_orders(self, design: Int, blank: Int) -> Int {
  @queue(blank).first_items(@on_hand[blank]).count(each => each == design)
}

// Returns the hour of sale of each shirt that was sold in the last eight weeks, and not sent back.
fn Model.sales(self, design: Int, blanks: [Int]) -> List<Int> {
  var hours = List<Int>()
  for at, order in @orders {
    if order.design == design
        and blanks.has(order.blank)
        and order.stage is not :canceled
        and @hour - order.hour < 8 * hours_in_week {
      hours.grow_by(order.quantity - @returns.count(back => back.order == at), order.hour)
    }
  }

  hours
}

// Returns in how many weeks one more copy would have sold, or 0 if it isn't worth printing.
fn Model.merit(self, design: Int, blank: Int, planned: Int) -> Int {
  ages = @sales(design, [blank]).map(sold_at => (@hour - sold_at) / hours_in_week)
  weekly = List.filled_by(8, week => ages.count(age => age == week))
  if weekly.count(sold => sold > 0) < 4 or ages.all(age => age >= 2) { return 0 }

  uninspected = @returns.count(back => {
    order = @orders[back.order]
    not back.is_inspected and order.design == design and order.blank == blank
  })

  unsold = @on_shelf(design, blank, true) + @on_shelf(design, blank, false) + uninspected + planned
  hits = weekly.count(sold => sold > unsold)
  all_sales = @sales(design, [0, 1])
  days = Set.of(all_sales.map(sold_at => sold_at / 24))
  saving = @setup_cents[design] * days.size / all_sales.size
  risk = @blank_cents[blank] + @print_cents[design]
  if hits >= 2 and hits * saving > (9 - hits) * risk { hits } else { 0 }
}

// Returns the designs that the plan has runs for. Those on the press come first, as they were
// started, and then the others, by the oldest order that there's a blank for.
pub fn Model.planned_designs(self) -> List<Int> {
  var designs = @runs.filter(run => run.is_open).map(run => run.design), left = @on_hand
  for at, order in @orders {
    if @waiting(at) > 0 and left[order.blank] > 0 { designs.push_unique(order.design) }
    left[order.blank] -= @waiting(at)
  }

  designs
}

// Returns each design's extra copies. Each spare blank in turn goes to the likeliest copy, and of
// those to the first in the plan.
pub fn Model.ahead(self, blank: Int) -> [Int; 2] {
  var copies = [0, 0]
  for _ in 0..@spare(blank) {
    var best: Int? = none, best_merit = 0
    for design in @planned_designs() {
      merit = @merit(design, blank, copies[design])
      if merit > best_merit {
        best = design
        best_merit = merit
      }
    }

    if best is some(design) { copies[design] += 1 }
  }

  copies
}

pub fn Model.buy(edit self, quantities: [Int; 2], due_day: Int) -> Answer {
  if quantities == [0, 0] { return :empty }

  for blank, quantity in quantities {
    @bought.grow_by(quantity, Bought { purchase: @due_days.size, blank })
  }

  @due_days.push(due_day)
  :created
}

pub fn Model.purchase_status(self, purchase: Int) -> Text {
  fates = @bought.filter(each => each.purchase == purchase).map(each => each.fate)
  if fates.has(:canceled) {
    "canceled"
  } else if fates.has(:outstanding) {
    "open"
  } else {
    "complete"
  }
}

// Unpacks the blanks one by one. Each has to be expected.
pub fn Model.deliver(edit self, purchase: Int, good: [Int; 2], damaged: [Int; 2]) -> Answer {
  if good == [0, 0] and damaged == [0, 0] { return :empty }
  if @purchase_status(purchase) != "open" { return :conflict("purchase_closed") }

  var next = copy self
  for blank in 0..2 {
    for unpacked in 0..good[blank] + damaged[blank] {
      at = next.bought.find(Bought { purchase, blank }) else return :conflict("not_outstanding")
      next.bought[at].fate = if unpacked < good[blank] { :good } else { :damaged }
      if unpacked < good[blank] { next.on_hand[blank] += 1 }
    }
  }

  self = next
  :created
}

pub fn Model.move_due_date(edit self, purchase: Int, due_day: Int) -> Answer {
  if @purchase_status(purchase) != "open" { return :conflict("purchase_closed") }

  @due_days[purchase] = due_day
  :ok
}

pub fn Model.cancel_purchase(edit self, purchase: Int) -> Answer {
  if @purchase_status(purchase) != "open" { return :conflict("purchase_closed") }

  for edit each in @bought {
    if each.purchase == purchase and each.fate is :outstanding { each.fate = :canceled }
  }

  :ok
}

// Returns the day on which each outstanding blank is due, soonest first.
pub fn Model.incoming(self, blank: Int) -> List<Int> {
  outstanding = @bought.filter(each => each.blank == blank and each.fate is :outstanding)
  outstanding.map(each => @due_days[each.purchase]).sorted()
}

// Returns a blank's `weekly`, `target` and `buy`, each by counting up to it.
pub fn Model.advice(self, blank: Int) -> (Int, Int, Int) {
  ages = (@sales(0, [blank]) + @sales(1, [blank])).map(sold_at => (@hour - sold_at) / hours_in_week)
  totals = List.filled_by(8, week => ages.count(age => age == week))

  var weekly = 0, to_sell = 0, buy = 0
  while totals.count(sold => sold > weekly) >= 3 { weekly += 1 }
  while to_sell * 7 < weekly * (@lead_days[blank] + 7) { to_sell += 1 }
  target = @needed(blank) + @reserve[blank] + to_sell
  while @on_hand[blank] + @incoming(blank).size + buy < target { buy += @case_size[blank] }
  (weekly, target, buy)
}
