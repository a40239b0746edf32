// Runs generated steps on both the server and the model, and compares them after each.
import json
import keys
import server/scenarios { day, kill, move_clock, start }
import ./model { Model, Order, Return, Shirt }
import ./shop { admin, created, test_keys, with_server }

with scenarios, Keys, keys.KeyChecks = test_keys()

// The model counts from 0, and the server's ids from 1. Each design's run has the design's id.
type Which = Int where 0 <= it <= 1
type Few = Int where 0 <= it <= 4
type Days = Int where 1 <= it <= 20
type Some = Int where 1 <= it <= 4

// A Few that picks an order or a return counts back from the latest one.
type Step =
  | adjust(Which, Few, Few)
  | set_reserve(Which, Few)
  | order(Which, Which, Some)
  | cancel(Few)
  | ship(Few)
  | print(Which, Which, Few, Few)
  | send_back(Few)
  | inspect(Few, Bool)
  | skip_days(Days)
  | crash

type Steps = List<Step> where it.size <= 24

fn take_step(edit expected: Model, step: Step) {
  match step {
    :adjust(blank, delivered, lost) => {
      change = delivered * 2 - lost
      is_allowed = expected.on_hand[blank] + change >= 0
      expect shop.adjust(blank + 1, change).status() == if is_allowed { 200 } else { 409 }
      if is_allowed { expected.on_hand[blank] += change }
    }
    :set_reserve(blank, reserve) => {
      _ = admin().patch("/blanks/{blank + 1}", json.object().put("reserve", reserve).finish())
      expected.reserve[blank] = reserve
    }
    :order(design, blank, quantity) => {
      expected.orders.push(Order { design, blank, quantity, day: expected.today })
      expect shop.order(design + 1, blank + 1, quantity) == expected.orders.size
    }
    :cancel(back) => {
      at = expected.orders.size - 1 - back
      is_allowed = expected.orders[at].stage is :open
      expect shop.cancel(at + 1).status() == if is_allowed { 200 } else { 409 }
      if not is_allowed { return }
      expected.orders[at].stage = :canceled
      for edit shirt in expected.shirts {
        if shirt.order == some(at) { shirt.order = none }
      }
    }
    :ship(back) => {
      at = expected.orders.size - 1 - back
      is_allowed = expected.orders[at].stage is :open and expected.waiting(at) == 0
      expect shop.ship(at + 1).status() == if is_allowed { 200 } else { 409 }
      if is_allowed { expected.orders[at].stage = :shipped }
    }
    :print(design, blank, good, misprints) => {
      status = shop.print(design + 1, blank + 1, good, misprints).status()
      if good + misprints == 0 {
        expect status == 400
        return
      }

      expect status == if expected.print(design, blank, good, misprints) { 201 } else { 409 }
    }
    :send_back(back) => {
      at = expected.orders.size - 1 - back
      is_allowed = expected.orders[at].stage is :shipped
        and expected.returns.count(each => each.order == at) < expected.orders[at].quantity
      expect shop.send_back(at + 1).status() == if is_allowed { 201 } else { 409 }
      if is_allowed { expected.returns.push(Return { order: at }) }
    }
    :inspect(back, passed) => {
      at = (expected.returns.size - 1 - back).floor_mod(expected.returns.size)
      Return { order, is_inspected } = copy expected.returns[at]
      expect shop.inspect(at + 1, passed).status() == if is_inspected { 409 } else { 200 }
      expected.returns[at].is_inspected = true
      if passed and not is_inspected {
        sold = expected.orders[order]
        expected.shirts.push(Shirt { design: sold.design, blank: sold.blank, was_returned: true })
      }
    }
    :skip_days(days) => {
      move_clock(day * days)
      expected.today += days
    }
    :crash => {
      kill()
      start([])
    }
  }

  expected.hand_out()
}

fn compare(expected: Model) {
  orders = admin().get("/orders")
  for at in 0..expected.orders.size {
    expect orders.int_at("items.{at}.returned_shirts") == expected.held(at, true)
    expect orders.int_at("items.{at}.new_shirts") == expected.held(at, false)
    expect orders.int_at("items.{at}.waiting") == expected.waiting(at)
  }

  plan = json.parse(admin().get("/plan").body)
  for blank in 0..2 {
    expect shop.on_hand(blank + 1) == expected.on_hand[blank]

    for design in 0..2 {
      shelf = (expected.on_shelf(design, blank, true), expected.on_shelf(design, blank, false))
      expect shop.shelf(design + 1, blank + 1) == shelf

      var planned = (0, 0)
      for line in plan.at("runs").item(design).at("lines").items() {
        if line.at("blank_id").int() == blank + 1 {
          planned = (line.at("for_orders").int(), line.at("ahead").int())
        }
      }

      expect planned == (expected.for_orders(design, blank), expected.ahead(blank)[design])
    }
  }
}

// Leaves both designs on the press, as steady sellers on blank 0, with a return to inspect.
fn open_shop() -> Model {
  var expected = Model { setup_cents: [2500, 2500], on_hand: [26, 3] }
  _ = shop.two_designs()
  _ = (shop.add_blank("M", 26), shop.add_blank("L", 3))

  for week, quantity in [3, 1, 2, 3] {
    take_step(edit expected, :skip_days(7))
    for design in [0, 1] {
      take_step(edit expected, :order(design, 0, quantity))
      if week == 0 { _ = shop.start_run(design + 1) }
      take_step(edit expected, :print(design, 0, quantity, 0))
      take_step(edit expected, :ship(0))
    }
  }

  take_step(edit expected, :send_back(0))
  expected
}

test "the server agrees with a model that follows each shirt" (steps: Steps) {
  set_time_limit(5m)
  with_server(() => {
    var expected = open_shop()
    compare(expected)
    for step in steps {
      take_step(edit expected, step)
      compare(expected)
    }
  })
}
