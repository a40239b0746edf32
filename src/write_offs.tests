import json
import keys
import tasks
import server/scenarios
import ./shop { admin, created, holds, on_hand, order, shelf, test_keys, with_server }

with scenarios, Keys, keys.KeyChecks = test_keys()

fn write_off_count() -> Int { admin().get("/write-offs").int_at("items.size") }

test "a write-off takes each kind of shirt from its own shelf, and is listed as it was answered" {
  with_server(() => {
    ((fox, owl), medium) = (shop.two_designs(), shop.add_blank("M", 20))
    (sold, _) = (order(fox, medium, 2), order(owl, medium, 1))
    for design in [fox, owl] { _ = created(shop.print(shop.start_run(design), medium, 5)) }
    _ = shop.ship(sold)
    for _ in 0..2 { _ = shop.inspect(created(shop.send_back(sold)), true) }

    boss = shop.hire("max", "manager")
    body = json.object().put("design_id", fox).put("blank_id", medium).put("returned_shirts", 1)
    first = boss.client.post("/stock/write-offs", body.finish())
    expect first.status() == 201 and first.int_at("recorded_by") == boss.id
    expect (first.int_at("design_id"), first.int_at("blank_id")) == (fox, medium)
    expect (first.int_at("returned_shirts"), first.int_at("new_shirts")) == (1, 0)
    expect first.contains("recorded_at") and not first.contains("order_id")
    expect shelf(fox, medium) == (1, 3) and shelf(owl, medium) == (0, 4)

    second = shop.write_off_shelf(fox, medium, returned: 1, new: 2)
    expect shelf(fox, medium) == (0, 1) and on_hand(medium) == 10
    expect admin().get("/returns?status=passed").int_at("items.size") == 2
    expect holds(order(fox, medium, 2)) == (0, 1, 1)

    page = admin().get("/write-offs?limit=1")
    expect page.json_at("items") == "[{first.body}]"
    expect admin().get("/write-offs?after={page.text_at("next")}").json_at("items")
      == "[{second.body}]"
  })
}

test "a shelf's write-off that's refused changes nothing" {
  with_server(() => {
    ((fox, owl), medium) = (shop.two_designs(), shop.add_blank("M", 20))
    sold = order(fox, medium, 1)
    _ = shop.print(shop.start_run(fox), medium, 3)
    _ = shop.ship(sold)

    for (returned, new) in [(0, 3), (1, 1), (10_000, 10_000)] {
      refused = shop.write_off_shelf(fox, medium, returned, new)
      expect refused.status() == 409 and refused.text_at("code") == "too_few_shirts"
    }

    for (returned, new) in [(0, 0), (-1, 2), (2, -1), (10_001, 0), (0, 10_001)] {
      expect shop.write_off_shelf(fox, medium, returned, new).status() == 400
    }

    // Nobody has ordered an Owl, so it has no shelf yet.
    expect shop.write_off_shelf(owl, medium, new: 1).text_at("code") == "too_few_shirts"
    expect shop.write_off_shelf(99, medium, new: 1).status() == 404
    expect shop.write_off_shelf(fox, 99, new: 1).status() == 404

    body = json.object().put("design_id", fox).put("blank_id", medium).put("new_shirts", 1).finish()
    expect shop.hire("pat", "packer").client.post("/stock/write-offs", body).status() == 403
    expect shop.hire("bo", "designer").client.get("/write-offs").status() == 403
    expect shelf(fox, medium) == (0, 2) and write_off_count() == 0
  })
}

test "the last shirt on a shelf goes to one write-off or to one order" {
  with_server(() => {
    ((fox, _), medium) = (shop.two_designs(), shop.add_blank("M", 20))
    _ = order(fox, medium, 1)
    _ = shop.print(shop.start_run(fox), medium, 2)

    taken = tasks.map_index(3, i => {
      if i == 2 { return holds(order(fox, medium, 1)).1 }
      status = shop.write_off_shelf(fox, medium, new: 1).status()
      expect status is 201 | 409
      Int(status == 201)
    })

    expect taken.sum() == 1 and write_off_count() == 1 - taken[2] and shelf(fox, medium) == (0, 0)
  })
}
