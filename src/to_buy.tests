import json
import keys
import server/scenarios { day, move_clock }
import ./shop { admin, advice, buy, created, listed_ids, order, sell, test_keys, with_server }

with scenarios, Keys, keys.KeyChecks = test_keys()

test "the advice follows all designs' sales, less returns, and comes in whole cases" {
  with_server(() => {
    ((fox, owl), medium) = (shop.two_designs(), shop.add_blank("M", 79, reserve: 5))
    expect admin().patch("/blanks/{medium}", `{"lead_days":10,"case_size":12}`).status() == 200
    expect shop.cancel(order(fox, medium, 30)).status() == 200
    move_clock(day * 7)
    _ = sell(fox, medium, 9)
    move_clock(day * 7)
    (_, owls) = (sell(fox, medium, 6), sell(owl, medium, 4))
    move_clock(day * 9)
    _ = sell(fox, medium, 40)
    move_clock(day)
    _ = order(fox, medium, 3)
    expect shop.on_hand(medium) == 20 and advice(medium) == (9, 30, 12)

    _ = created(shop.send_back(owls))
    expect advice(medium) == (9, 30, 12)
    _ = created(shop.send_back(owls))
    expect advice(medium) == (8, 28, 12)
    _ = buy([(medium, 7)])
    expect advice(medium) == (8, 28, 12)
    _ = buy([(medium, 1)])
    expect advice(medium) is none
  })
}

test "an overdue purchase holds back the advice, and its damaged blanks are advised again" {
  with_server(() => {
    ((fox, _), medium) = (shop.two_designs(), shop.add_blank("M", 0, reserve: 5))
    blank = admin().get("/blanks/{medium}")
    expect (blank.int_at("lead_days"), blank.int_at("case_size")) == (7, 1)
    _ = order(fox, medium, 3)
    expect admin().get("/to-buy").json_at("items")
      == `[{"blank_id":1,"color":"black","size":"M","weekly":0,"target":8,"buy":8}]`

    purchase = buy([(medium, 8)], due_on: "2020-01-01")
    expect admin().get("/purchases/{purchase}").json_at("overdue") == "true"
    expect advice(medium) is none

    _ = created(shop.deliver(purchase, [(medium, 6, 2)]))
    delivered = admin().get("/purchases/{purchase}")
    expect delivered.text_at("status") == "complete" and delivered.json_at("overdue") == "false"
    expect advice(medium) == (0, 8, 2)
  })
}

test "a blank's sales are totaled by week, until they're eight weeks old" {
  with_server(() => {
    ((fox, owl), medium, large) =
      (shop.two_designs(), shop.add_blank("M", 0), shop.add_blank("L", 0))
    _ = order(fox, medium, 2)
    move_clock(day * 7 - 1m)
    _ = (order(owl, medium, 3), order(owl, large, 4))
    move_clock(day * 7)
    _ = order(fox, medium, 5)
    expect advice(medium) == (0, 10, 10)
    move_clock(2m)
    expect advice(medium) == (2, 14, 14) and advice(large) == (0, 4, 4)

    // The orders are then 55, 48 and 41 days old.
    move_clock(day * 41)
    expect advice(medium) == (2, 14, 14)
    move_clock(day)
    expect advice(medium) == (0, 10, 10)
  })
}

test "one job that was entered over two days isn't bought again, at any age" {
  with_server(() => {
    ((fox, _), medium) = (shop.two_designs(), shop.add_blank("M", 1000))
    _ = sell(fox, medium, 500)
    move_clock(day)
    _ = sell(fox, medium, 500)
    expect shop.on_hand(medium) == 0

    // Once a week they fall in different weeks, first when they're 6½ and 7½ days old.
    move_clock(12h)
    for _ in 0..57 {
      expect advice(medium) is none
      move_clock(day)
    }
  })
}

test "beside a job that falls in two weeks, the advice follows the ordinary sales" {
  with_server(() => {
    ((fox, _), medium) = (shop.two_designs(), shop.add_blank("M", 1041, reserve: 5))
    expect admin().patch("/blanks/{medium}", `{"lead_days":10,"case_size":12}`).status() == 200
    _ = sell(fox, medium, 9)
    move_clock(day * 7)
    dozen = sell(fox, medium, 12)
    move_clock(day * 9)
    _ = sell(fox, medium, 500)
    move_clock(day * 2)
    _ = sell(fox, medium, 500)
    move_clock(day * 6)
    expect shop.on_hand(medium) == 20 and advice(medium) == (12, 35, 24)

    _ = created(shop.send_back(dozen))
    expect advice(medium) == (11, 32, 12)
  })
}

test "the advice is paged by blank, and those that need nothing take no room" {
  with_server(() => {
    expect listed_ids(admin().get("/to-buy"), "blank_id").is_empty()
    for at, reserve in [0, 1, 0, 0, 1, 1, 1, 0] { _ = shop.add_blank("size {at}", 0, reserve) }
    shop.set("/blanks/2", "reserve", 2)

    first = admin().get("/to-buy?limit=2")
    expect listed_ids(first, "blank_id") == [2, 5]
    _ = buy([(2, 2), (5, 1)])  // Buying from one page doesn't shift the next.
    second = admin().get("/to-buy?limit=2&after={first.text_at("next")}")
    expect listed_ids(second, "blank_id") == [6, 7]
      and json.parse(second.body).at("next").opt_text() is none
  })
}
