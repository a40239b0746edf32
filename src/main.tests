// Runs generated steps on both the server and the model, and compares them after each.
import arrays
import json
import keys
import server/scenarios { day, kill, move_clock, start }
import ./model { Model, Order, Return, Shirt }
import ./shop { admin, created, test_keys, with_server }

with scenarios, Keys, keys.KeyChecks = test_keys()

// The model counts from 0, and the server's ids from 1. Each design's run has the design's id.
type Which = Int where 0 <= it <= 1
type Few = Int where 0 <= it <= 4
type Days = Int where 1 <= it <= 20
type Hours = Int where 1 <= it <= 23
type Some = Int where 1 <= it <= 4

// A Few that picks an order or a return counts back from the latest one.
type Step =
  | adjust(Which, Few, Few)
  | set_reserve(Which, Few)
  | set_blank_cost(Which, Few)
  | set_print_cost(Which, Few)
  | set_setup_cost(Which, Few)
  | order(Which, Which, Some)
  | cancel(Few)
  | ship(Few)
  | print(Which, Which, Few, Few)
  | send_back(Few)
  | inspect(Few, Bool)
  | skip_days(Days)
  | skip_hours(Hours)
  | crash

type Steps = List<Step> where it.size <= 24

// What a Few picks from. Some of these make every copy worthwhile, and some make none.
const blank_costs = [400, 150, 650, 0, 1100]
const print_costs = [200, 500, 50, 900, 0]
const setup_costs = [2500, 4000, 1700, 0, 9000]

fn take_step(edit expected: Model, step: Step) {
  match step {
    :adjust(blank, delivered, lost) => {
      change = delivered * 2 - lost
      is_allowed = expected.on_hand[blank] + change >= 0
      expect shop.adjust(blank + 1, change).status() == if is_allowed { 200 } else { 409 }
      if is_allowed { expected.on_hand[blank] += change }
    }
    :set_reserve(blank, reserve) => {
      shop.set("/blanks/{blank + 1}", "reserve", reserve)
      expected.reserve[blank] = reserve
    }
    :set_blank_cost(blank, cost) => {
      shop.set("/blanks/{blank + 1}", "cost_cents", blank_costs[cost])
      expected.blank_cents[blank] = blank_costs[cost]
    }
    :set_print_cost(design, cost) => {
      shop.set("/designs/{design + 1}", "print_cents", print_costs[cost])
      expected.print_cents[design] = print_costs[cost]
    }
    :set_setup_cost(design, cost) => {
      shop.set("/designs/{design + 1}", "setup_cents", setup_costs[cost])
      expected.setup_cents[design] = setup_costs[cost]
    }
    :order(design, blank, quantity) => {
      expected.orders.push(Order { design, blank, quantity, hour: expected.hour })
      expect shop.order(design + 1, blank + 1, quantity) == expected.orders.size
    }
    :cancel(back) => {
      at = expected.orders.size - 1 - back
      is_allowed = expected.orders[at].stage is :open
      expect shop.cancel(at + 1).status() == if is_allowed { 200 } else { 409 }
      if not is_allowed { return }
      expected.orders[at].stage = :canceled
      for edit shirt in expected.shirts {
        if shirt.order == some(at) { shirt.order = none }
      }
    }
    :ship(back) => {
      at = expected.orders.size - 1 - back
      is_allowed = expected.orders[at].stage is :open and expected.waiting(at) == 0
      expect shop.ship(at + 1).status() == if is_allowed { 200 } else { 409 }
      if is_allowed { expected.orders[at].stage = :shipped }
    }
    :print(design, blank, good, misprints) => {
      status = shop.print(design + 1, blank + 1, good, misprints).status()
      if good + misprints == 0 {
        expect status == 400
        return
      }

      expect status == if expected.print(design, blank, good, misprints) { 201 } else { 409 }
    }
    :send_back(back) => {
      at = expected.orders.size - 1 - back
      is_allowed = expected.orders[at].stage is :shipped
        and expected.returns.count(each => each.order == at) < expected.orders[at].quantity
      expect shop.send_back(at + 1).status() == if is_allowed { 201 } else { 409 }
      if is_allowed { expected.returns.push(Return { order: at }) }
    }
    :inspect(back, passed) => {
      at = (expected.returns.size - 1 - back).floor_mod(expected.returns.size)
      Return { order, is_inspected } = copy expected.returns[at]
      expect shop.inspect(at + 1, passed).status() == if is_inspected { 409 } else { 200 }
      expected.returns[at].is_inspected = true
      if passed and not is_inspected {
        sold = expected.orders[order]
        expected.shirts.push(Shirt { design: sold.design, blank: sold.blank, was_returned: true })
      }
    }
    :skip_days(days) => {
      move_clock(day * days)
      expected.hour += 24 * days
    }
    :skip_hours(hours) => {
      move_clock(1h * hours)
      expected.hour += hours
    }
    :crash => {
      kill()
      start([])
    }
  }

  expected.hand_out()
}

fn compare(expected: Model) {
  orders = admin().get("/orders")
  for at in 0..expected.orders.size {
    expect orders.int_at("items.{at}.returned_shirts") == expected.held(at, true)
    expect orders.int_at("items.{at}.new_shirts") == expected.held(at, false)
    expect orders.int_at("items.{at}.waiting") == expected.waiting(at)
  }

  plan = json.parse(admin().get("/plan").body)
  for blank in 0..2 {
    expect shop.on_hand(blank + 1) == expected.on_hand[blank]

    for design in 0..2 {
      shelf = (expected.on_shelf(design, blank, true), expected.on_shelf(design, blank, false))
      expect shop.shelf(design + 1, blank + 1) == shelf

      var planned = (0, 0)
      for line in plan.at("runs").item(design).at("lines").items() {
        if line.at("blank_id").int() == blank + 1 {
          planned = (line.at("for_orders").int(), line.at("ahead").int())
        }
      }

      expect planned == (expected.for_orders(design, blank), expected.ahead(blank)[design])
    }
  }
}

// How the shop starts out. Each array has an item for each design, or for each blank.
data Opening {
  setup_costs: [Few; 2],
  print_costs: [Few; 2],
  blank_costs: [Few; 2],
  blanks_used_up: [Few; 2],
}

// The shirts that were sold in each of four weeks, by design and then by blank.
const history = [[[3, 1], [3, 2]], [[1, 2], [1, 2]], [[2, 2], [2, 2]], [[3, 1], [3, 1]]]

// Leaves both designs on the press, as steady sellers on both blanks, with a return to inspect and
// up to eight of each blank.
fn open_shop(opening: Opening) -> Model {
  var expected = Model {
    setup_cents: arrays.map(opening.setup_costs, cost => setup_costs[cost]),
    print_cents: arrays.map(opening.print_costs, cost => print_costs[cost]),
    blank_cents: arrays.map(opening.blank_costs, cost => blank_costs[cost]),
  }

  ann = shop.hire("ann", "designer")
  for design, name in ["Fox", "Owl"] {
    _ = shop.add_design(name, ann, expected.setup_cents[design], expected.print_cents[design])
  }

  for blank, size in ["M", "L"] {
    sold = history.sum(week => week[0][blank] + week[1][blank])
    expected.on_hand[blank] = sold + 8 - 2 * opening.blanks_used_up[blank]
    _ = shop.add_blank(size, expected.on_hand[blank], cost_cents: expected.blank_cents[blank])
  }

  for week, sales in history {
    take_step(edit expected, :skip_days(7))
    for design in [0, 1] {
      for blank in [1, 0] {
        take_step(edit expected, :order(design, blank, sales[design][blank]))
        if week == 0 and blank == 1 { _ = shop.start_run(design + 1) }
        take_step(edit expected, :print(design, blank, sales[design][blank], 0))
        take_step(edit expected, :ship(0))
      }
    }
  }

  take_step(edit expected, :send_back(0))
  expected
}

test "the server agrees with a model that follows each shirt" (opening: Opening, steps: Steps) {
  set_time_limit(5m)
  with_server(() => {
    var expected = open_shop(opening)
    compare(expected)
    for step in steps {
      take_step(edit expected, step)
      compare(expected)
    }
  })
}
