import json
import keys
import tasks
import server/scenarios
import ./shop { admin, created, holds, on_hand, order, shelf, status, test_keys, with_server }

with scenarios, Keys, keys.KeyChecks = test_keys()

fn write_off_count() -> Int { admin().get("/write-offs").int_at("items.size") }

test "a write-off takes each kind of shirt from its own shelf, and is listed as it was answered" {
  with_server(() => {
    ((fox, owl), medium) = (shop.two_designs(), shop.add_blank("M", 20))
    (sold, _) = (order(fox, medium, 2), order(owl, medium, 1))
    for design in [fox, owl] { _ = created(shop.print(shop.start_run(design), medium, 5)) }
    _ = shop.ship(sold)
    for _ in 0..2 { _ = shop.inspect(created(shop.send_back(sold)), true) }

    boss = shop.hire("max", "manager")
    body = json.object().put("design_id", fox).put("blank_id", medium).put("returned_shirts", 1)
    first = boss.client.post("/stock/write-offs", body.finish())
    expect first.status() == 201 and first.int_at("recorded_by") == boss.id
    expect (first.int_at("design_id"), first.int_at("blank_id")) == (fox, medium)
    expect (first.int_at("returned_shirts"), first.int_at("new_shirts")) == (1, 0)
    expect first.contains("recorded_at") and not first.contains("order_id")
    expect shelf(fox, medium) == (1, 3) and shelf(owl, medium) == (0, 4)

    second = shop.write_off_shelf(fox, medium, returned: 1, new: 2)
    expect shelf(fox, medium) == (0, 1) and on_hand(medium) == 10
    expect admin().get("/returns?status=passed").int_at("items.size") == 2
    expect holds(order(fox, medium, 2)) == (0, 1, 1)

    page = admin().get("/write-offs?limit=1")
    expect page.json_at("items") == "[{first.body}]"
    expect admin().get("/write-offs?after={page.text_at("next")}").json_at("items")
      == "[{second.body}]"
  })
}

test "a write-off that's refused changes nothing" {
  with_server(() => {
    ((fox, owl), medium) = (shop.two_designs(), shop.add_blank("M", 20))
    sold = order(fox, medium, 1)
    _ = shop.print(shop.start_run(fox), medium, 3)
    _ = shop.ship(sold)

    for (returned, new) in [(0, 3), (1, 1), (10_000, 10_000)] {
      expect shop.conflict(shop.write_off_shelf(fox, medium, returned, new)) == "too_few_shirts"
    }

    for (returned, new) in [(0, 0), (-1, 2), (2, -1), (10_001, 0), (0, 10_001)] {
      expect shop.write_off_shelf(fox, medium, returned, new).status() == 400
    }

    // Nobody has ordered an Owl, so it has no shelf yet.
    expect shop.conflict(shop.write_off_shelf(owl, medium, new: 1)) == "too_few_shirts"
    expect shop.write_off_shelf(99, medium, new: 1).status() == 404
    expect shop.write_off_shelf(fox, 99, new: 1).status() == 404

    body = json.object().put("design_id", fox).put("blank_id", medium).put("new_shirts", 1).finish()
    expect shop.hire("pat", "packer").client.post("/stock/write-offs", body).status() == 403
    expect shop.hire("bo", "designer").client.get("/write-offs").status() == 403

    expect shop.conflict(shop.write_off_order(sold, new: 1)) == "order_closed"
    expect shelf(fox, medium) == (0, 2) and write_off_count() == 0
  })
}

test "the last shirt on a shelf goes to one write-off or to one order" {
  with_server(() => {
    ((fox, _), medium) = (shop.two_designs(), shop.add_blank("M", 20))
    _ = order(fox, medium, 1)
    _ = shop.print(shop.start_run(fox), medium, 2)

    taken = tasks.map_index(3, i => {
      if i == 2 { return holds(order(fox, medium, 1)).1 }
      reply = shop.write_off_shelf(fox, medium, new: 1)
      expect reply.status() is 201 | 409
      Int(reply.status() == 201)
    })

    expect taken.sum() == 1 and write_off_count() == 1 - taken[2] and shelf(fox, medium) == (0, 0)
  })
}

test "100 typed for 10 is undone at the shelf, then the orders, then the blanks" {
  with_server(() => {
    ((fox, _), medium) = (shop.two_designs(), shop.add_blank("M", 200, reserve: 5))
    first = order(fox, medium, 10)
    run = shop.start_run(fox)
    _ = created(shop.print(run, medium, 100))
    second = order(fox, medium, 3)
    expect status(second) == "ready"

    of_shelf = shop.write_off_shelf(fox, medium, new: 87)
    of_order = shop.write_off_order(second, new: 3)
    expect of_order.status() == 201 and on_hand(medium) == 100
    expect shop.adjust(medium, 90).status() == 200

    expect status(first) == "ready" and status(second) == "waiting" and holds(second) == (0, 0, 3)
    expect admin().get("/stock?design_id={fox}").int_at("items.size") == 0
    expect shop.supply(medium) == (190, 3, 182) and shop.sheet(run) == "3 M"
    expect admin().get("/write-offs").json_at("items") == "[{of_shelf.body},{of_order.body}]"
    expect not of_shelf.contains("order_id") and of_order.int_at("order_id") == second
    expect (of_order.int_at("design_id"), of_order.int_at("blank_id")) == (fox, medium)
    expect admin().get("/runs/{run}/prints").int_at("items.0.good") == 100
  })
}

test "an order is refilled from the shelf at once, returned shirts first" {
  with_server(() => {
    ((fox, _), medium) = (shop.two_designs(), shop.add_blank("M", 20))
    (sold, kept) = (order(fox, medium, 1), order(fox, medium, 2))
    _ = shop.print(shop.start_run(fox), medium, 4)
    _ = shop.ship(sold)
    _ = shop.inspect(created(shop.send_back(sold)), true)

    _ = created(shop.write_off_order(kept, new: 1))
    expect status(kept) == "ready" and holds(kept) == (1, 1, 0)
    expect shelf(fox, medium) == (0, 1) and on_hand(medium) == 16

    _ = created(shop.write_off_order(kept, returned: 1, new: 1))
    expect holds(kept) == (0, 1, 1) and shelf(fox, medium) == (0, 0)
  })
}

test "an order that loses a shirt keeps its place, but takes none from another" {
  with_server(() => {
    ((fox, _), medium) = (shop.two_designs(), shop.add_blank("M", 20))
    placed = List.filled_by(3, _ => order(fox, medium, 1))
    run = shop.start_run(fox)
    _ = shop.print(run, medium, 2)

    _ = created(shop.write_off_order(placed[0], new: 1))
    expect placed.map(id => status(id)) == ["waiting", "ready", "waiting"]
    expect shop.supply(medium) == (18, 2, 16)

    _ = shop.print(run, medium, 1)
    expect placed.map(id => status(id)) == ["ready", "ready", "waiting"]
  })
}

test "an order can't lose more than it holds, whatever is on the shelf" {
  with_server(() => {
    ((fox, _), medium) = (shop.two_designs(), shop.add_blank("M", 20))
    (kept, canceled) = (order(fox, medium, 1), order(fox, medium, 1))
    _ = shop.print(shop.start_run(fox), medium, 4)
    _ = shop.cancel(canceled)

    for (returned, new) in [(0, 2), (1, 0), (1, 1), (10_000, 10_000)] {
      expect shop.conflict(shop.write_off_order(kept, returned, new)) == "too_few_shirts"
    }

    for (returned, new) in [(0, 0), (-1, 2), (2, -1), (10_001, 0), (0, 10_001)] {
      expect shop.write_off_order(kept, returned, new).status() == 400
    }

    expect admin().post("/orders/{kept}/write-offs", `{}`).status() == 400
    expect shop.conflict(shop.write_off_order(canceled, new: 1)) == "order_closed"
    expect shop.write_off_order(99, new: 1).status() == 404
    expect holds(kept) == (0, 1, 0) and shelf(fox, medium) == (0, 3) and write_off_count() == 0
  })
}

test "an order's shirt is shipped or written off, and never both" {
  with_server(() => {
    ((fox, _), medium) = (shop.two_designs(), shop.add_blank("M", 20))
    ready = order(fox, medium, 1)
    _ = shop.print(shop.start_run(fox), medium, 1)

    statuses = tasks.map_index(2, i => {
      (if i == 0 { shop.ship(ready) } else { shop.write_off_order(ready, new: 1) }).status()
    })

    expect (statuses, status(ready), write_off_count()) is ([200, 409], "shipped", 0)
      | ([409, 201], "waiting", 1)
  })
}

// The order is refilled each time, so a repeat would find another shirt to take.
test "a write-off that's sent again takes its shirts once, even if a reply was lost" {
  with_server(() => {
    ((fox, _), medium) = (shop.two_designs(), shop.add_blank("M", 20))
    ready = order(fox, medium, 1)
    _ = shop.print(shop.start_run(fox), medium, 4)

    (manager, path) = (admin().with_header("idempotency-key", "k"), "/orders/{ready}/write-offs")
    _ = simulate(only: [:lost_reply], () => manager.post(path, `{"new_shirts":1}`))
    expect manager.post(path, `{"new_shirts":1}`).status() == 201
    expect shelf(fox, medium) == (0, 2) and write_off_count() == 1
  })
}
