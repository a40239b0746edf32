import keys
import tasks
import server/scenarios
import ./shop { admin, created, holds, order, send_back, shelf, test_keys, with_server }

with scenarios, Keys, keys.KeyChecks = test_keys()

test "a returned shirt fills a waiting order, but only once it has passed inspection" {
  with_server(() => {
    ((fox, _), medium) = (shop.two_designs(), shop.add_blank("M", 9))
    sold = shop.sell(fox, medium, 2)
    (stained, clean) = (created(send_back(sold)), created(send_back(sold)))
    next = order(fox, medium, 1)
    expect holds(next) == (0, 0, 1) and shelf(fox, medium) == (0, 0)

    expect shop.inspect(stained, false).text_at("status") == "failed"
    expect shop.conflict(shop.inspect(stained, true)) == "already_inspected"
    expect holds(next) == (0, 0, 1)
    expect shop.listed_ids(admin().get("/returns?status=uninspected")) == [clean]

    expect shop.inspect(clean, true).text_at("status") == "passed"
    expect holds(next) == (1, 0, 0) and shop.planned() == []
    expect shop.on_hand(medium) == 7
  })
}

test "a shirt that fails inspection has still come back, and is neither stock nor written off" {
  with_server(() => {
    ((fox, _), medium) = (shop.two_designs(), shop.add_blank("M", 1))
    sold = shop.sell(fox, medium, 1)
    stained = created(send_back(sold))
    expect shop.inspect(stained, false).status() == 200

    expect shop.listed_ids(admin().get("/returns?status=failed")) == [stained]
    expect shop.conflict(send_back(sold)) == "all_returned"
    for path in ["/returns?status=passed", "/stock", "/write-offs"] {
      expect admin().get(path).int_at("items.size") == 0
    }
  })
}

test "returned shirts are used before new ones, even after a cancellation" {
  with_server(() => {
    ((fox, _), medium) = (shop.two_designs(), shop.add_blank("M", 9))
    sold = order(fox, medium, 1)
    _ = shop.print(shop.start_run(fox), medium, 3)
    _ = shop.ship(sold)
    _ = shop.inspect(created(send_back(sold)), true)
    expect shelf(fox, medium) == (1, 2)

    next = order(fox, medium, 1)
    expect holds(next) == (1, 0, 0)
    _ = shop.cancel(next)
    expect holds(order(fox, medium, 2)) == (1, 1, 0)
  })
}

test "only a shirt that was shipped comes back, and once, even if two packers try" {
  with_server(() => {
    ((fox, _), medium) = (shop.two_designs(), shop.add_blank("M", 9))
    sold = shop.sell(fox, medium, 1)
    expect tasks.map_index(2, _ => send_back(sold).status()).sorted() == [201, 409]
    expect tasks.map_index(2, _ => shop.inspect(1, true).status()).sorted() == [200, 409]
    expect shelf(fox, medium) == (1, 0)
    expect shop.conflict(send_back(order(fox, medium, 1))) == "not_shipped"
  })
}
