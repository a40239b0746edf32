// Runs generated steps on both the server and the model, and compares them after each.
import json { Json }
import keys
import time { Date }
import server/scenarios { Reply, kill, move_clock, start }
import ./model { Answer, Bought, Model, Order, WriteOff }
import ./shop { admin, created, test_keys, with_server }

with scenarios, Keys, keys.KeyChecks = test_keys()

// The model counts from 0, and the server's ids from 1. But a start that's refused can use up an
// id, so the model is told each run's.
type Which = Int where 0 <= it <= 1
type Few = Int where 0 <= it <= 4
type Days = Int where 1 <= it <= 20
type Hours = Int where 1 <= it <= 23
type Some = Int where 1 <= it <= 4
type Lost = Int where 0 <= it <= 2

// A Few that picks an order, a return or a purchase counts back from the latest one. A report or a
// finish is for the design's latest run, which may be over.
type Step =
  | adjust(Which, Few, Few)
  | set_reserve(Which, Few)
  | set_blank_cost(Which, Few)
  | set_print_cost(Which, Few)
  | set_setup_cost(Which, Few)
  | order(Which, Which, Some)
  | change_order(Few, Which?, Some?)
  | cancel(Few)
  | ship(Few)
  | ship_packed(Few, Which?, Some?)
  | start_run(Which)
  | finish_run(Which)
  | print(Which, Which, Few, Few)
  | print_late(Which, Which, Few, Few)
  | write_off_shelf(Which, Which, Lost, Lost)
  | write_off_order(Few, Lost, Lost)
  | send_back(Few)
  | inspect(Few, Bool)
  | set_buying_terms(Which, Few, Some)
  | buy(Few, Few, Few)
  | buy_as_advised(Few)
  | deliver(Few, [Lost; 2], [Which; 2])
  | move_due_date(Few, Few)
  | cancel_purchase(Few)
  | skip_days(Days)
  | skip_hours(Hours)
  | crash

type Steps = List<Step> where it.size <= 24

// What a Few picks from. Some of these make every copy worthwhile, and some make none.
const blank_costs = [400, 150, 650, 0, 1100]
const print_costs = [200, 500, 50, 900, 0]
const setup_costs = [2500, 4000, 1700, 0, 9000]
const lead_days = [0, 3, 7, 10, 30]
const days_until_due = [0, 1, 9, -1, 30]

// A scene begins on the model's day 0.
fn date_of(day_number: Int) -> Text {
  "{Date.of(2027, 3, 1)?.plus_days(day_number) else panic("that's a date")}"
}

fn due_day(expected: Model, due: Few) -> Int { expected.hour / 24 + days_until_due[due] }

fn pick_order(expected: Model, back: Few) -> Int { expected.orders.size - 1 - back }

fn pick_return(expected: Model, back: Few) -> Int {
  (expected.returns.size - 1 - back).floor_mod(expected.returns.size)
}

fn pick_purchase(expected: Model, back: Few) -> Int {
  (expected.due_days.size - 1 - back).floor_mod(expected.due_days.size)
}

// Returns the id of the design's latest run.
fn latest_run(expected: Model, design: Which) -> Int {
  expected.runs.last_where(run => run.design == design)?.id else panic("each design has had a run")
}

fn agree(reply: Reply, answer: Answer) {
  match answer {
    :ok => expect reply.status() == 200
    :created => expect reply.status() == 201
    :empty => expect reply.status() == 400
    :conflict(code) => expect shop.conflict(reply) == code
  }
}

// Sends a step to the server, and has the model take it too. The rules are all the model's.
fn take_step(edit expected: Model, step: Step) {
  match step {
    :adjust(blank, found, lost) => adjust(edit expected, blank, found * 2 - lost)
    :set_reserve(blank, reserve) => set_blank(edit expected.reserve, blank, "reserve", reserve)
    :set_blank_cost(blank, cost) =>
      set_blank(edit expected.blank_cents, blank, "cost_cents", blank_costs[cost])
    :set_print_cost(design, cost) =>
      set_design(edit expected.print_cents, design, "print_cents", print_costs[cost])
    :set_setup_cost(design, cost) =>
      set_design(edit expected.setup_cents, design, "setup_cents", setup_costs[cost])
    :order(design, blank, quantity) => place(edit expected, design, blank, quantity)
    :change_order(back, blank, quantity) => change_order(edit expected, back, blank, quantity)
    :cancel(back) => cancel(edit expected, back)
    :ship(back) => ship(edit expected, back, none, none)
    :ship_packed(back, blank, quantity) => ship(edit expected, back, blank, quantity)
    :start_run(design) => start_run(edit expected, design)
    :finish_run(design) =>
      agree(shop.finish_run(latest_run(expected, design)), expected.finish_run(design))
    :print(design, blank, good, misprints) => agree(
      shop.print(latest_run(expected, design), blank + 1, good, misprints),
      expected.print(design, blank, good, misprints),
    )
    :print_late(design, blank, good, misprints) => agree(
      shop.print_late(latest_run(expected, design), blank + 1, good, misprints),
      expected.print_late(design, blank, good, misprints),
    )
    :write_off_shelf(design, blank, returned, new) => agree(
      shop.write_off_shelf(design + 1, blank + 1, returned, new),
      expected.write_off(WriteOff { design, blank, order: none, returned, new }),
    )
    :write_off_order(back, returned, new) => write_off_order(edit expected, back, returned, new)
    :send_back(back) => send_back(edit expected, back)
    :inspect(back, passed) => inspect(edit expected, back, passed)
    :set_buying_terms(blank, lead, case_size) => {
      set_blank(edit expected.lead_days, blank, "lead_days", lead_days[lead])
      set_blank(edit expected.case_size, blank, "case_size", case_size)
    }
    :buy(medium, large, due) => buy(edit expected, [medium, large], due)
    :buy_as_advised(due) => buy_as_advised(edit expected, due)
    :deliver(back, good, damaged) =>
      deliver(edit expected, back, [good[0], good[1]], [damaged[0], damaged[1]])
    :move_due_date(back, due) => move_due_date(edit expected, back, due)
    :cancel_purchase(back) => cancel_purchase(edit expected, back)
    :skip_days(days) => skip(edit expected, hours: 24 * days)
    :skip_hours(hours) => skip(edit expected, hours)
    :crash => {
      kill()
      start([])
    }
  }

  expected.hand_out()
}

// `values` is the model's copy of that field, for each blank.
fn set_blank(edit values: [Int], blank: Which, field: Str, value: Int) {
  shop.set("/blanks/{blank + 1}", field, value)
  values[blank] = value
}

fn set_design(edit values: [Int], design: Which, field: Str, value: Int) {
  shop.set("/designs/{design + 1}", field, value)
  values[design] = value
}

fn adjust(edit expected: Model, blank: Which, change: Int) {
  agree(shop.adjust(blank + 1, change), expected.adjust(blank, change))
}

fn place(edit expected: Model, design: Which, blank: Which, quantity: Int) {
  expected.orders.push(Order { design, blank, quantity, hour: expected.hour })
  expect shop.order(design + 1, blank + 1, quantity) == expected.orders.size
}

fn change_order(edit expected: Model, back: Few, blank: Which?, quantity: Some?) {
  at = pick_order(expected, back)
  reply = shop.change_order(at + 1, blank.map(each => each + 1), quantity)
  agree(reply, expected.change_order(at, blank, quantity))
}

fn cancel(edit expected: Model, back: Few) {
  at = pick_order(expected, back)
  agree(shop.cancel(at + 1), expected.cancel(at))
}

fn ship(edit expected: Model, back: Few, blank: Which?, quantity: Some?) {
  at = pick_order(expected, back)
  reply = shop.ship(at + 1, blank.map(each => each + 1), quantity)
  agree(reply, expected.ship(at, blank, quantity))
}

fn start_run(edit expected: Model, design: Which) {
  (reply, answer) = (shop.try_start(design + 1), expected.start_run(design))
  agree(reply, answer)
  if answer is :created { expected.runs[expected.runs.size - 1].id = created(reply) }
}

fn write_off_order(edit expected: Model, back: Few, returned: Lost, new: Lost) {
  at = pick_order(expected, back)
  (design, blank) = (expected.orders[at].design, expected.orders[at].blank)
  lost = WriteOff { design, blank, order: at, returned, new }
  agree(shop.write_off_order(at + 1, returned, new), expected.write_off(lost))
}

fn send_back(edit expected: Model, back: Few) {
  at = pick_order(expected, back)
  agree(shop.send_back(at + 1), expected.send_back(at))
}

fn inspect(edit expected: Model, back: Few, passed: Bool) {
  at = pick_return(expected, back)
  agree(shop.inspect(at + 1, passed), expected.inspect(at, passed))
}

fn buy(edit expected: Model, quantities: [Int; 2], due: Few) {
  lines = [(1, quantities[0]), (2, quantities[1])].filter(line => line.1 > 0)
  due_on = due_day(expected, due)
  agree(shop.try_buy(lines, date_of(due_on)), expected.buy(quantities, due_on))
}

fn buy_as_advised(edit expected: Model, due: Few) {
  advised = [expected.advice(0).2, expected.advice(1).2]
  buy(edit expected, advised, due)
  expect admin().get("/to-buy").int_at("items.size") == 0
}

fn deliver(edit expected: Model, back: Few, good: [Int; 2], damaged: [Int; 2]) {
  at = pick_purchase(expected, back)
  lines = [(2, good[1], damaged[1]), (1, good[0], damaged[0])].filter(line => line.1 + line.2 > 0)
  agree(shop.deliver(at + 1, lines), expected.deliver(at, good, damaged))
}

fn move_due_date(edit expected: Model, back: Few, due: Few) {
  (at, due_on) = (pick_purchase(expected, back), due_day(expected, due))
  agree(shop.move_due_date(at + 1, date_of(due_on)), expected.move_due_date(at, due_on))
}

fn cancel_purchase(edit expected: Model, back: Few) {
  at = pick_purchase(expected, back)
  agree(shop.cancel_purchase(at + 1), expected.cancel_purchase(at))
}

fn skip(edit expected: Model, hours: Int) {
  move_clock(1h * hours)
  expected.hour += hours
}

fn compare(expected: Model) {
  orders = admin().get("/orders")
  for at in 0..expected.orders.size {
    expect orders.int_at("items.{at}.blank_id") == expected.orders[at].blank + 1
    expect orders.int_at("items.{at}.quantity") == expected.orders[at].quantity
    expect orders.int_at("items.{at}.returned_shirts") == expected.held(at, true)
    expect orders.int_at("items.{at}.new_shirts") == expected.held(at, false)
    expect orders.int_at("items.{at}.waiting") == expected.waiting(at)
    expect (orders.text_at("items.{at}.status") == "shipped")
      == (expected.orders[at].stage is :shipped)
  }

  blanks = admin().get("/blanks")
  for blank in 0..2 {
    expect blanks.int_at("items.{blank}.on_hand") == expected.on_hand[blank]
    expect blanks.int_at("items.{blank}.needed") == expected.needed(blank)
    expect blanks.int_at("items.{blank}.spare") == expected.spare(blank)
    expect blanks.int_at("items.{blank}.incoming") == expected.incoming(blank).size

    for design in 0..2 {
      shelf = (expected.on_shelf(design, blank, true), expected.on_shelf(design, blank, false))
      expect shop.shelf(design + 1, blank + 1) == shelf
    }
  }

  compare_write_offs(expected)
  compare_purchases(expected)
  compare_advice(expected)
  compare_plan(expected)
}

data PurchaseLine is Json {
  blank_id: Int,
  quantity: Int,
  good: Int,
  damaged: Int,
  outstanding: Int,
}

data Purchase is Json { due_on: Text, status: Text, overdue: Bool, lines: List<PurchaseLine> }

fn compare_purchases(expected: Model) {
  listed = json.decode<List<Purchase>>(admin().get("/purchases").json_at("items"))
  expect listed.size == expected.due_days.size
  for purchase, due in expected.due_days {
    lines = List.filled_by(2, blank => PurchaseLine {
      blank_id: blank + 1,
      quantity: expected.bought.count(each => each.purchase == purchase and each.blank == blank),
      good: expected.bought.count(each => each == Bought { purchase, blank, fate: :good }),
      damaged: expected.bought.count(each => each == Bought { purchase, blank, fate: :damaged }),
      outstanding: expected.bought.count(each => each == Bought { purchase, blank }),
    })

    status = expected.purchase_status(purchase)
    expect listed[purchase] == Purchase {
      due_on: date_of(due),
      status,
      overdue: status == "open" and due < expected.hour / 24,
      lines: lines.filter(line => line.quantity > 0),
    }
  }
}

data Advice is Json { blank_id: Int, weekly: Int, target: Int, buy: Int }

fn compare_advice(expected: Model) {
  advice = List.filled_by(2, blank => {
    (weekly, target, to_buy) = expected.advice(blank)
    Advice { blank_id: blank + 1, weekly, target, buy: to_buy }
  })

  listed = json.decode<List<Advice>>(admin().get("/to-buy").json_at("items"))
  expect listed == advice.filter(item => item.buy > 0)
}

fn compare_write_offs(expected: Model) {
  listed = json.parse(admin().get("/write-offs").body)
  expect expected.write_offs == listed.at("items").items().map(item => WriteOff {
    design: item.at("design_id").int() - 1,
    blank: item.at("blank_id").int() - 1,
    order: item.at("order_id").opt_int().map(id => id - 1),
    returned: item.at("returned_shirts").int(),
    new: item.at("new_shirts").int(),
  })
}

data Line is Json { blank_id: Int, size: Text, for_orders: Int, ahead: Int }
data PlannedRun is Json { design_id: Int, run_id: Int?, lines: List<Line> }
data Shortage is Json { blank_id: Int, size: Text, missing: Int, incoming: Int, covered_on: Text? }
data Plan is Json { runs: List<PlannedRun>, shortages: List<Shortage> }
data Sheet is Json { to_print: List<Line> }

const sizes: List<Text> = ["M", "L"]

fn lines_of(expected: Model, design: Int) -> List<Line> {
  lines = List.filled_by(2, blank => Line {
    blank_id: blank + 1,
    size: sizes[blank],
    for_orders: expected.for_orders(design, blank),
    ahead: expected.ahead(blank)[design],
  })

  lines.filter(line => line.for_orders + line.ahead > 0)
}

// Nothing is promised about the order of a run's lines.
fn by_blank(lines: [Line]) -> List<Line> { lines.sorted_by(line => line.blank_id) }

fn compare_plan(expected: Model) {
  plan = json.decode<Plan>(admin().get("/plan").body)
  expect plan.runs.map(run => run.design_id - 1) == expected.planned_designs()
  for run in plan.runs {
    design = run.design_id - 1
    expect run.run_id == expected.open_run(design)
    expect by_blank(run.lines) == lines_of(expected, design)
  }

  shortages = List.filled_by(2, blank => {
    (missing, incoming) =
      (expected.needed(blank) - expected.on_hand[blank], expected.incoming(blank))
    Shortage {
      blank_id: blank + 1,
      size: sizes[blank],
      missing,
      incoming: incoming.size,
      covered_on: incoming.get(missing - 1).map(due => date_of(due)),
    }
  })

  expect plan.shortages == shortages.filter(shortage => shortage.missing > 0)

  for design in 0..2 {
    sheet = json.decode<Sheet>(admin().get("/runs/{latest_run(expected, design)}").body)
    is_open = expected.open_run(design) is not none
    expect by_blank(sheet.to_print) == if is_open { lines_of(expected, design) } else { [] }
  }
}

// How the shop starts out. Each array has an item for each design, or for each blank.
data Opening {
  setup_costs: [Few; 2],
  print_costs: [Few; 2],
  blank_costs: [Few; 2],
  blanks_used_up: [Few; 2],
  first_ordered: Which,
  blanks_ordered: [Which; 2],
  started: Started,
}

type Started = List<Which> where it.size <= 2

// The shirts that were sold in each of four weeks, by design and then by blank.
const history = [[[3, 1], [3, 2]], [[1, 2], [1, 2]], [[2, 2], [2, 2]], [[3, 1], [3, 1]]]

// Leaves both designs as steady sellers on both blanks, with an order each, a return to inspect,
// up to eight of each blank, and a purchase of more. Neither, one or both are on the press, in
// either order.
fn open_shop(opening: Opening) -> Model {
  var expected = Model {
    setup_cents: opening.setup_costs.map(cost => setup_costs[cost]),
    print_cents: opening.print_costs.map(cost => print_costs[cost]),
    blank_cents: opening.blank_costs.map(cost => blank_costs[cost]),
  }

  ann = shop.hire("ann", "designer")
  for design, name in ["Fox", "Owl"] {
    _ = shop.add_design(name, ann, expected.setup_cents[design], expected.print_cents[design])
  }

  for blank, size in ["M", "L"] {
    sold = history.sum(week => week[0][blank] + week[1][blank])
    expected.on_hand[blank] = sold + 8 - 2 * opening.blanks_used_up[blank]
    _ = shop.add_blank(size, expected.on_hand[blank], cost_cents: expected.blank_cents[blank])
  }

  for week, sales in history {
    take_step(edit expected, :skip_days(7))
    for design in [0, 1] {
      for blank in [1, 0] {
        take_step(edit expected, :order(design, blank, sales[design][blank]))
        if week == 0 and blank == 1 { take_step(edit expected, :start_run(design)) }
        take_step(edit expected, :print(design, blank, sales[design][blank], 0))
        take_step(edit expected, :ship(0))
      }
    }
  }

  take_step(edit expected, :send_back(0))
  take_step(edit expected, :buy(3, 2, 2))
  for design in [opening.first_ordered, 1 - opening.first_ordered] {
    take_step(edit expected, :finish_run(design))
    take_step(edit expected, :order(design, opening.blanks_ordered[design], 1))
  }

  for design in opening.started { take_step(edit expected, :start_run(design)) }
  expected
}

fn follow(opening: Opening, steps: [Step]) {
  with_server(() => {
    var expected = open_shop(opening)
    compare(expected)
    for step in steps {
      take_step(edit expected, step)
      compare(expected)
    }
  })
}

test "the server agrees with a model that follows each shirt" (opening: Opening, steps: Steps) {
  set_time_limit(5m)
  follow(opening, steps)
}

// The shop opens with nothing printed, so few of those steps find a shirt to write off. These leave
// shirts on three shelves, and shirts of both kinds in an order and on the shelf behind it.
const stocking: List<Step> = [
  :adjust(0, 4, 0),
  :adjust(1, 4, 0),
  :print_late(0, 0, 4, 0),
  :print_late(0, 1, 4, 0),
  :print_late(1, 0, 4, 0),
  :send_back(2),
  :send_back(2),
  :inspect(0, true),
  :order(1, 0, 2),
  :inspect(1, true),
]

test "the server agrees with the model in a shop that has shirts to write off" (
  opening: Opening,
  steps: Steps,
) {
  set_time_limit(5m)
  follow(opening, stocking + steps)
}

// A plain `stet test` draws only a few steps, so these are written out. The designs tie for the one
// spare M, which changes hands as they go on and off the press. Then both blanks run short.
test "the server agrees with the model as runs overtake each other" {
  opening = Opening {
    setup_costs: [4, 1],
    print_costs: [1, 0],
    blank_costs: [0, 2],
    blanks_used_up: [2, 3],
    first_ordered: 0,
    blanks_ordered: [0, 0],
    started: [],
  }

  follow(opening, [
    :inspect(0, false),
    :set_reserve(0, 1),
    :start_run(1),
    :start_run(1),
    :start_run(0),
    :finish_run(1),
    :start_run(1),
    :finish_run(0),
    :finish_run(1),
    :print(0, 0, 1, 0),
    :order(1, 1, 4),
    :order(0, 1, 1),
    :adjust(0, 0, 4),
    :adjust(1, 2, 0),
    :adjust(0, 1, 0),
  ])
}

// Fox and Owl are steady sellers on the press, so the sheets replace what's written off the
// shelves. Then late reports take the reserve, and the blanks of the orders that lost shirts.
test "the server agrees with the model as the books are put right" {
  opening = Opening {
    setup_costs: [4, 4],
    print_costs: [0, 0],
    blank_costs: [0, 0],
    blanks_used_up: [2, 2],
    first_ordered: 0,
    blanks_ordered: [0, 1],
    started: [0, 1],
  }

  follow(
    opening,
    stocking + [
      :write_off_shelf(0, 1, 0, 2),
      :write_off_shelf(0, 1, 0, 2),
      :write_off_shelf(1, 0, 2, 0),
      :write_off_order(0, 0, 1),
      :write_off_order(0, 2, 0),
      :write_off_shelf(1, 0, 0, 1),
      :order(1, 0, 1),
      :write_off_order(1, 0, 2),
      :write_off_order(4, 0, 1),
      :set_reserve(0, 2),
      :finish_run(0),
      :print_late(0, 0, 2, 1),
      :print_late(0, 0, 1, 1),
      :print_late(1, 0, 1, 0),
      :cancel(0),
    ],
  )
}

// Both blanks run short, with the steady sellers on the press. Purchases cover that, slip, arrive
// in part and are dropped, and the sheets only grow as blanks arrive.
test "the server agrees with the model as blanks are bought and delivered" {
  opening = Opening {
    setup_costs: [4, 4],
    print_costs: [0, 0],
    blank_costs: [0, 0],
    blanks_used_up: [4, 4],
    first_ordered: 0,
    blanks_ordered: [0, 1],
    started: [0, 1],
  }

  follow(opening, [
    :order(1, 0, 3),
    :set_buying_terms(0, 3, 4),
    :buy(1, 0, 0),
    :move_due_date(0, 4),
    :buy_as_advised(1),
    :buy_as_advised(1),
    :print(0, 0, 1, 0),
    :print_late(0, 0, 1, 0),
    :skip_days(2),
    :deliver(1, [1, 1], [0, 0]),
    :deliver(1, [0, 0], [1, 0]),
    :deliver(1, [1, 0], [0, 0]),
    :deliver(2, [2, 2], [1, 0]),
    :print(0, 0, 1, 0),
    :deliver(0, [2, 2], [1, 1]),
    :deliver(0, [2, 0], [0, 0]),
    :cancel_purchase(0),
    :move_due_date(0, 0),
    :cancel_purchase(2),
    :skip_days(20),
    :skip_days(20),
    :buy_as_advised(3),
  ])
}

// Orders that hold both kinds of shirt grow, shrink and change size, before and after a write-off.
// The steady sellers are on the press, and the last changes come weeks after their orders.
test "the server agrees with the model as orders are changed" {
  opening = Opening {
    setup_costs: [4, 4],
    print_costs: [0, 0],
    blank_costs: [0, 0],
    blanks_used_up: [2, 4],
    first_ordered: 0,
    blanks_ordered: [0, 1],
    started: [0, 1],
  }

  follow(
    opening,
    stocking + [
      :change_order(0, none, 4),
      :change_order(0, none, none),
      :change_order(0, 0, 3),
      :change_order(1, 0, 4),
      :write_off_order(0, 0, 1),
      :change_order(0, none, 1),
      :change_order(0, 1, 4),
      :change_order(2, 1, 4),
      :change_order(4, 0, 1),
      :skip_days(9),
      :order(1, 1, 3),
      :change_order(2, 1, none),
      :print(1, 1, 3, 0),
      :skip_days(9),
      :change_order(3, 0, 2),
      :ship_packed(3, 1, 2),
      :ship_packed(3, 0, 1),
      :ship(3),
      :ship_packed(3, 1, none),
      :ship_packed(0, 1, 3),
      :change_order(3, 1, none),
      :cancel(2),
      :change_order(2, none, 1),
    ],
  )
}
