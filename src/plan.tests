import keys
import server/scenarios { day, move_clock }
import ./shop { admin, order, planned, test_keys, with_server }

with scenarios, Keys, keys.KeyChecks = test_keys()

test "a design's orders make one run, and the oldest order's run comes first" {
  with_server(() => {
    (fox, owl) = shop.two_designs()
    (medium, large) = (shop.add_blank("M", 20), shop.add_blank("L", 20))
    expect planned() == []

    _ = order(owl, medium, 1)
    _ = order(fox, medium, 2)
    _ = order(owl, large, 3)
    _ = order(owl, medium, 4)
    expect planned() == ["Owl: 5 M, 3 L", "Fox: 2 M"]
    expect admin().get("/plan").int_at("shortages.size") == 0
  })
}

test "scarce blanks go to the oldest orders, even from the reserve, and the rest is a shortage" {
  with_server(() => {
    ((fox, owl), medium) = (shop.two_designs(), shop.add_blank("M", 2, reserve: 2))
    _ = order(fox, medium, 2)
    _ = order(owl, medium, 3)
    _ = order(fox, medium, 4)
    expect planned() == ["Fox: 2 M"]
    expect admin().get("/plan").int_at("shortages.0.missing") == 7

    _ = shop.adjust(medium, 2)
    expect planned() == ["Fox: 2 M", "Owl: 2 M"]
    _ = shop.adjust(medium, 2)
    expect planned() == ["Fox: 3 M", "Owl: 3 M"]
  })
}

// Sells the same shirts in each of four weeks, the last of which ended a day ago.
fn sell_for_four_weeks(sales: [(Int, Int, Int)]) -> List<Int> {
  var sold = List<Int>()
  for _ in 0..4 {
    move_clock(day * 6)
    for (design, blank, quantity) in sales { sold.push(shop.sell(design, blank, quantity)) }
    move_clock(day)
  }

  sold
}

test "a steady seller's run gets extra copies, in any size that sells" {
  with_server(() => {
    (fox, owl) = shop.two_designs()
    (medium, large) = (shop.add_blank("M", 50), shop.add_blank("L", 50))
    _ = admin().patch("/designs/{fox}", `{"setup_cents":9000}`)
    _ = sell_for_four_weeks([(fox, medium, 3), (fox, large, 2)])
    expect planned() == []  // No setup is made just for extra copies.

    _ = order(fox, medium, 1)
    _ = order(owl, medium, 9)
    expect planned() == ["Fox: 1+3 M, 0+2 L", "Owl: 9 M"]

    run = shop.start_run(fox)
    _ = shop.print(run, medium, 3)
    expect shop.sheet(run) == "0+1 M, 0+2 L"
    _ = shop.finish_run(run)
    expect planned() == ["Owl: 9 M"]
  })
}

test "extra copies give way to a new order and to the reserve, even on the press" {
  with_server(() => {
    ((fox, owl), medium) = (shop.two_designs(), shop.add_blank("M", 18, reserve: 2))
    _ = sell_for_four_weeks([(fox, medium, 3)])
    _ = order(fox, medium, 1)
    run = shop.start_run(fox)
    expect shop.sheet(run) == "1+3 M"

    _ = order(owl, medium, 2)
    expect shop.sheet(run) == "1+1 M"
    expect shop.conflict(shop.print(run, medium, 4)) == "not_spare"
    _ = admin().patch("/blanks/{medium}", `{"reserve":9}`)
    expect shop.sheet(run) == "1 M"
  })
}

test "two runs never count on the same spare blank" {
  with_server(() => {
    ((fox, owl), medium) = (shop.two_designs(), shop.add_blank("M", 30))
    _ = sell_for_four_weeks([(fox, medium, 3), (owl, medium, 3)])
    _ = order(owl, medium, 1)
    _ = order(fox, medium, 1)
    expect planned() == ["Owl: 1+3 M", "Fox: 1+1 M"]
  })
}

test "nothing is printed ahead when the setup is too cheap, or the sales too old" {
  with_server(() => {
    ((fox, _), medium) = (shop.two_designs(), shop.add_blank("M", 50))
    _ = sell_for_four_weeks([(fox, medium, 3)])
    _ = order(fox, medium, 1)

    // 13 shirts on 5 days bear $7.50 each of a $19.52 setup. At 4 chances in 9, that just equals
    // the risk to a $6 shirt.
    _ = admin().patch("/designs/{fox}", `{"setup_cents":1952}`)
    expect planned() == ["Fox: 1 M"]
    _ = admin().patch("/designs/{fox}", `{"setup_cents":1953}`)
    expect planned() == ["Fox: 1+3 M"]

    move_clock(day * 14)
    expect planned() == ["Fox: 1 M"]

    // It's selling again, and the first of its weeks is about to be forgotten.
    _ = admin().patch("/designs/{fox}", `{"setup_cents":9000}`)
    move_clock(day * 19)
    _ = order(fox, medium, 1)
    expect planned() == ["Fox: 2+3 M"]
    move_clock(day * 15)
    _ = order(fox, medium, 1)
    expect planned() == ["Fox: 3+1 M"]
  })
}

test "a return takes an extra copy's place, and neither it nor a canceled order is a sale" {
  with_server(() => {
    ((fox, _), medium) = (shop.two_designs(), shop.add_blank("M", 50))
    _ = admin().patch("/designs/{fox}", `{"setup_cents":9000}`)
    sold = sell_for_four_weeks([(fox, medium, 2)])
    _ = order(fox, medium, 1)
    expect planned() == ["Fox: 1+2 M"]

    first = shop.created(shop.send_back(sold[0]))
    expect planned() == ["Fox: 1+1 M"]
    _ = shop.inspect(first, false)
    expect planned() == ["Fox: 1+2 M"]

    // That leaves three weeks with sales, which isn't steady.
    _ = shop.inspect(shop.created(shop.send_back(sold[0])), false)
    expect planned() == ["Fox: 1 M"]
    move_clock(day * 8)
    whim = order(fox, medium, 2)
    expect planned() == ["Fox: 3+2 M"]
    _ = shop.cancel(whim)
    expect planned() == ["Fox: 1 M"]
  })
}

test "each copy is weighed by its own blank's and design's costs, as they are now" {
  with_server(() => {
    ann = shop.hire("ann", "designer")
    fox = shop.add_design("Fox", ann, setup_cents: 1800, print_cents: 299)
    owl = shop.add_design("Owl", ann, setup_cents: 2700, print_cents: 499)
    medium = shop.add_blank("M", 50, cost_cents: 500)
    large = shop.add_blank("L", 50, cost_cents: 700)
    _ = sell_for_four_weeks([(fox, medium, 1), (fox, large, 1), (owl, medium, 1), (owl, large, 1)])
    _ = order(fox, medium, 1)
    _ = order(owl, medium, 1)

    // Each design has sold 9 shirts on 5 days, so a Fox saves $10 and an Owl $15. At 4 chances in
    // 9, a Fox has to cost less than $8 to make, and an Owl less than $12.
    expect planned() == ["Fox: 1+1 M", "Owl: 1+1 M, 0+1 L"]

    shop.set("/blanks/{large}", "cost_cents", 701)
    expect planned() == ["Fox: 1+1 M", "Owl: 1+1 M"]
    shop.set("/blanks/{large}", "cost_cents", 500)
    expect planned() == ["Fox: 1+1 M, 0+1 L", "Owl: 1+1 M, 0+1 L"]
    shop.set("/designs/{fox}", "print_cents", 300)
    expect planned() == ["Fox: 1 M", "Owl: 1+1 M, 0+1 L"]
    shop.set("/designs/{owl}", "print_cents", 700)
    expect planned() == ["Fox: 1 M", "Owl: 1 M"]
    shop.set("/blanks/{medium}", "cost_cents", 499)
    expect planned() == ["Fox: 1+1 M", "Owl: 1+1 M"]
    shop.set("/designs/{owl}", "setup_cents", 2698)
    expect planned() == ["Fox: 1+1 M", "Owl: 1 M"]
  })
}

// Returns the first shortage's `missing`, `incoming` and `covered_on`.
fn first_shortage() -> (Int, Int, Text?) {
  shortage = json.parse(admin().get("/plan").json_at("shortages.0"))
  (
    shortage.at("missing").int(),
    shortage.at("incoming").int(),
    shortage.at("covered_on").opt_text(),
  )
}

test "a shortage says when it will be covered, and the run only counts blanks that have arrived" {
  with_server(() => {
    ((fox, _), medium) = (shop.two_designs(), shop.add_blank("M", 4))
    _ = order(fox, medium, 10)
    expect first_shortage() == (6, 0, none)

    first = shop.buy([(medium, 4)], due_on: "2099-03-01")
    expect first_shortage() == (6, 4, none) and not admin().get("/plan").contains("covered_on")

    second = shop.buy([(medium, 5)], due_on: "2099-02-01")
    expect first_shortage() == (6, 9, "2099-03-01") and planned() == ["Fox: 4 M"]

    _ = shop.created(shop.deliver(first, [(medium, 1, 0)]))
    expect first_shortage() == (5, 8, "2099-02-01") and planned() == ["Fox: 5 M"]

    expect shop.move_due_date(second, "2099-04-01").status() == 200
    expect first_shortage() == (5, 8, "2099-04-01")

    expect shop.cancel_purchase(second).status() == 200
    expect first_shortage() == (5, 3, none)
  })
}

test "a shortage is covered by its own blank's lines, even overdue ones" {
  with_server(() => {
    ((fox, _), medium, large) = (shop.two_designs(), shop.add_blank("M", 0), shop.add_blank("L", 0))
    _ = (order(fox, medium, 3), order(fox, large, 3))
    _ = shop.buy([(large, 9), (medium, 1)], due_on: "2020-01-01")
    expect first_shortage() == (3, 1, none)

    _ = shop.buy([(medium, 2)], due_on: "2020-01-01")
    expect first_shortage() == (3, 3, "2020-01-01") and planned().is_empty()
  })
}
