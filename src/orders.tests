import json
import keys
import tasks
import server/scenarios { day, move_clock }
import ./shop { admin, change_order, created, hire, holds, order, shelf, test_keys, with_server }

with scenarios, Keys, keys.KeyChecks = test_keys()

test "every design's orders need the same blanks, and what's left over the reserve is spare" {
  with_server(() => {
    (fox, owl) = shop.two_designs()
    medium = shop.add_blank("M", 10, reserve: 3)
    _ = order(fox, medium, 2)
    _ = order(owl, medium, 4)
    _ = order(owl, shop.add_blank("L", 10), 5)

    blank = admin().get("/blanks/{medium}")
    expect blank.int_at("needed") == 6 and blank.int_at("spare") == 1

    // There aren't blanks enough for this one, so it waits.
    expect shop.holds(order(fox, medium, 9)) == (0, 0, 9)
    expect admin().get("/blanks/{medium}").int_at("spare") == 0
  })
}

test "an order names a design, a blank and at least one shirt" {
  with_server(() => {
    ((fox, _), medium) = (shop.two_designs(), shop.add_blank("M", 10))
    expect shop.place(99, medium, 1).status() == 404
    expect shop.place(fox, 99, 1).status() == 404
    expect shop.place(fox, medium, 0).status() == 400
    expect shop.place(fox, medium, 10_001).status() == 400
    expect admin().get("/orders").int_at("items.size") == 0
  })
}

test "a designer sees only the orders for their designs" {
  with_server(() => {
    (ann, bo, medium) = (hire("ann", "designer"), hire("bo", "designer"), shop.add_blank("M", 9))
    (fox, owl) = (shop.add_design("Fox", ann), shop.add_design("Owl", bo))
    (anns, bos) = (order(fox, medium, 1), order(owl, medium, 1))

    expect shop.listed_ids(ann.client.get("/orders")) == [anns]
    expect ann.client.get("/orders?design_id={owl}").int_at("items.size") == 0
    expect ann.client.get("/orders/{anns}").text_at("status") == "waiting"
    expect ann.client.get("/orders/{bos}").status() == 404
    expect admin().get("/orders?status=waiting").int_at("items.size") == 2
    expect admin().get("/orders?status=ready").int_at("items.size") == 0
  })
}

test "an order is found by its reference" {
  with_server(() => {
    ((fox, _), medium) = (shop.two_designs(), shop.add_blank("M", 9))
    _ = order(fox, medium, 1)
    id = created(shop.place(fox, medium, 1, "W-1042", hire("cy", "clerk").client))
    expect shop.listed_ids(admin().get("/orders?reference=W-1042")) == [id]
  })
}

test "an order ships once, and only when it has all its shirts" {
  with_server(() => {
    ((fox, _), medium) = (shop.two_designs(), shop.add_blank("M", 9))
    id = order(fox, medium, 2)
    run = shop.start_run(fox)
    _ = shop.print(run, medium, 1)
    expect shop.conflict(shop.ship(id)) == "not_ready"

    _ = shop.print(run, medium, 1)
    expect shop.ship(id).text_at("status") == "shipped"
    expect shop.conflict(shop.ship(id)) == "order_closed"
    expect shop.conflict(shop.cancel(id)) == "order_closed"
  })
}

test "a canceled order gives up its shirts and its blanks" {
  with_server(() => {
    ((fox, _), medium) = (shop.two_designs(), shop.add_blank("M", 9))
    (first, second) = (order(fox, medium, 5), order(fox, medium, 2))
    _ = shop.print(shop.start_run(fox), medium, 3)

    expect shop.cancel(first).text_at("status") == "canceled"
    expect shop.conflict(shop.cancel(first)) == "order_closed"
    expect shop.holds(first) == (0, 0, 0) and shop.holds(second) == (0, 2, 0)
    expect shop.shelf(fox, medium) == (0, 1)
    expect admin().get("/blanks/{medium}").int_at("spare") == 6
  })
}

// ## Changing an order

// Returns each short blank, and how many of it are missing.
fn shortages() -> List<(Int, Int)> {
  plan = json.parse(admin().get("/plan").body)
  plan.at("shortages").items().map(item => (item.at("blank_id").int(), item.at("missing").int()))
}

test "an order that's changed to another size is the same order, and needs the other blank" {
  with_server(() => {
    ((fox, _), medium, large) =
      (shop.two_designs(), shop.add_blank("M", 10), shop.add_blank("L", 10))
    clerk = hire("cy", "clerk").client
    placed = shop.place(fox, medium, 3, "web-17", clerk)
    id = created(placed)
    move_clock(1h)

    changed = change_order(id, blank: large, client: clerk)
    expect changed.status() == 200 and changed.int_at("blank_id") == large
    expect (changed.int_at("quantity"), changed.int_at("waiting")) == (3, 3)
    for field in ["id", "reference", "design_id", "placed_at"] {
      expect changed.json_at(field) == placed.json_at(field)
    }

    expect admin().get("/orders/{id}").body == changed.body
    expect shop.supply(medium) == (10, 0, 10) and shop.supply(large) == (10, 3, 7)
    expect shop.planned() == ["Fox: 3 L"]
  })
}

test "the plan and the advice follow an order's quantity, even past the blanks on hand" {
  with_server(() => {
    ((fox, _), medium) = (shop.two_designs(), shop.add_blank("M", 4))
    id = order(fox, medium, 2)

    expect change_order(id, quantity: 6).status() == 200
    expect shop.planned() == ["Fox: 4 M"] and shortages() == [(medium, 2)]
    expect shop.advice(medium) == (0, 6, 2)

    expect change_order(id, quantity: 1).status() == 200
    expect shop.supply(medium) == (4, 1, 3)
    expect shortages().is_empty() and shop.advice(medium) is none
  })
}

test "a changed order comes before newer ones for scarce blanks" {
  with_server(() => {
    ((fox, owl), medium, large) =
      (shop.two_designs(), shop.add_blank("M", 0), shop.add_blank("L", 2))
    (first, _) = (order(fox, medium, 2), order(owl, large, 2))
    expect shop.planned() == ["Owl: 2 L"]

    expect change_order(first, blank: large).status() == 200
    expect shop.planned() == ["Fox: 2 L"] and shortages() == [(large, 2)]
  })
}

test "a changed order joins an open run's sheet, and is filled before newer ones" {
  with_server(() => {
    ((fox, _), medium, large) =
      (shop.two_designs(), shop.add_blank("M", 0), shop.add_blank("L", 10))
    (first, second) = (order(fox, medium, 2), order(fox, large, 2))
    run = shop.start_run(fox)

    expect change_order(first, blank: large, quantity: 1).status() == 200
    expect shop.sheet(run) == "3 L"
    _ = created(shop.print(run, large, 2))
    expect shop.status(first) == "ready" and holds(second) == (0, 1, 1)
  })
}

test "a changed order is a sale of its new blank, from when it was first placed" {
  with_server(() => {
    ((fox, _), medium, large) = (shop.two_designs(), shop.add_blank("M", 0), shop.add_blank("L", 0))
    first = order(fox, medium, 4)
    move_clock(day * 10)
    _ = order(fox, large, 7)
    move_clock(day * 10)
    _ = order(fox, large, 5)
    expect shop.advice(medium) == (0, 4, 4) and shop.advice(large) == (0, 12, 12)

    expect change_order(first, blank: large).status() == 200
    expect shop.advice(medium) is none and shop.advice(large) == (4, 24, 24)
  })
}

test "a change that's refused changes nothing" {
  with_server(() => {
    (ann, medium) = (hire("ann", "designer"), shop.add_blank("M", 9))
    fox = shop.add_design("Fox", ann)
    (shipped, canceled) = (shop.sell(fox, medium, 1), order(fox, medium, 1))
    _ = shop.cancel(canceled)
    placed = shop.place(fox, medium, 2)
    (id, before) = (created(placed), admin().get("/orders").body)

    for closed in [shipped, canceled] {
      for body in [`{"quantity":2}`, `{}`, `{"blank_id":99}`] {
        expect shop.conflict(admin().patch("/orders/{closed}", body)) == "order_closed"
      }
    }

    malformed = [
      `{"quantity":0}`,
      `{"quantity":10001}`,
      `{"quantity":null}`,
      `{"blank_id":null}`,
      `{"design_id":1}`,
      `{"quantity":5,"reference":"web-17"}`,
      `{"new_shirts":2}`,
      `null`,
    ]

    for body in malformed { expect admin().patch("/orders/{id}", body).status() == 400 }
    expect change_order(id, blank: 99, quantity: 5).status() == 404
    expect change_order(99, quantity: 5).status() == 404
    for person in [hire("olly", "operator"), hire("pat", "packer"), ann] {
      expect change_order(id, quantity: 5, client: person.client).status() == 403
    }

    unchanged = admin().patch("/orders/{id}", `{}`)
    expect unchanged.status() == 200 and unchanged.body == placed.body
    expect admin().get("/orders").body == before and shop.supply(medium) == (8, 2, 6)
  })
}

// Returns an order for three that's ready, with one returned shirt and two new. Run 2 is left open.
fn ready_with_both_kinds(design: Int, blank: Int) -> Int {
  _ = shop.inspect(created(shop.send_back(shop.sell(design, blank, 1))), true)
  id = order(design, blank, 3)
  _ = created(shop.print(shop.start_run(design), blank, 2))
  id
}

test "an order that changes size leaves its shirts to the next order, and takes the other shelf's" {
  with_server(() => {
    ((fox, _), medium, large) = (shop.two_designs(), shop.add_blank("M", 9), shop.add_blank("L", 9))
    (id, next) = (ready_with_both_kinds(fox, medium), order(fox, medium, 2))
    _ = created(shop.print(2, large, 2))

    changed = change_order(id, blank: large)
    expect changed.text_at("status") == "waiting" and changed.int_at("new_shirts") == 2
    expect holds(id) == (0, 2, 1) and shelf(fox, large) == (0, 0)
    expect holds(next) == (1, 1, 0) and shelf(fox, medium) == (0, 1)

    // It's the older order, but it doesn't get those shirts back.
    expect change_order(id, blank: medium).status() == 200
    expect holds(id) == (0, 1, 2) and holds(next) == (1, 1, 0) and shelf(fox, large) == (0, 2)
    expect (shop.on_hand(medium), shop.on_hand(large)) == (6, 7)
  })
}

test "an order that's cut gives up its surplus, and one that grows is filled from the shelf" {
  with_server(() => {
    ((fox, _), medium) = (shop.two_designs(), shop.add_blank("M", 9))
    (id, next) = (ready_with_both_kinds(fox, medium), order(fox, medium, 1))

    expect change_order(id, quantity: 1).text_at("status") == "ready"
    expect holds(id) == (1, 0, 0) and holds(next) == (0, 1, 0) and shelf(fox, medium) == (0, 1)

    expect change_order(id, quantity: 3).text_at("status") == "waiting"
    expect holds(id) == (1, 1, 1) and holds(next) == (0, 1, 0) and shelf(fox, medium) == (0, 0)
    expect change_order(id, quantity: 2).text_at("status") == "ready"
    expect shop.ship(id).status() == 200
  })
}

test "an order keeps the shirts that still fit, though an older one waits or a return is shelved" {
  with_server(() => {
    ((fox, _), medium) = (shop.two_designs(), shop.add_blank("M", 9))
    sold = shop.sell(fox, medium, 1)
    (older, id) = (order(fox, medium, 1), order(fox, medium, 2))
    _ = created(shop.print(shop.start_run(fox), medium, 3))
    _ = created(shop.write_off_order(older, new: 1))

    before = admin().get("/orders").body
    expect change_order(id).status() == 200 and change_order(id, medium, 2).status() == 200
    expect admin().get("/orders").body == before
    expect change_order(id, quantity: 3).status() == 200 and holds(id) == (0, 2, 1)
    expect change_order(id, quantity: 1).status() == 200 and holds(older) == (0, 1, 0)

    _ = shop.inspect(created(shop.send_back(sold)), true)
    expect change_order(id, medium, 1).status() == 200
    expect holds(id) == (0, 1, 0) and shelf(fox, medium) == (1, 0)
  })
}

test "an order that has a write-off can change size, and the write-off stays as it was" {
  with_server(() => {
    ((fox, _), medium, large) = (shop.two_designs(), shop.add_blank("M", 9), shop.add_blank("L", 9))
    id = ready_with_both_kinds(fox, medium)
    first = shop.write_off_order(id, new: 1)

    expect change_order(id, blank: large).status() == 200
    expect holds(id) == (0, 0, 3) and shelf(fox, medium) == (1, 1)
    _ = created(shop.print(2, large, 1))
    second = shop.write_off_order(id, new: 1)
    expect (first.int_at("blank_id"), second.int_at("blank_id")) == (medium, large)
    expect admin().get("/write-offs").json_at("items") == "[{first.body},{second.body}]"
  })
}

test "two clerks who change different fields at once both have their way" {
  with_server(() => {
    ((fox, _), medium, large) = (shop.two_designs(), shop.add_blank("M", 9), shop.add_blank("L", 9))
    id = ready_with_both_kinds(fox, medium)

    statuses = tasks.map_index(2, i => {
      (if i == 0 { change_order(id, blank: large) } else { change_order(id, quantity: 2) }).status()
    })

    expect statuses == [200, 200] and holds(id) == (0, 0, 2)
    expect shop.supply(large) == (9, 2, 7) and shelf(fox, medium) == (1, 2)
  })
}

test "an order ships as it was or is changed, and never both" {
  with_server(() => {
    ((fox, _), medium, large) = (shop.two_designs(), shop.add_blank("M", 9), shop.add_blank("L", 9))
    id = ready_with_both_kinds(fox, medium)

    statuses = tasks.map_index(2, i => {
      (if i == 0 { shop.ship(id) } else { change_order(id, blank: large) }).status()
    })

    expect (statuses, shop.status(id), shelf(fox, medium)) is ([200, 409], "shipped", (0, 0))
      | ([409, 200], "waiting", (1, 2))
  })
}

// ## Saying what was packed

test "an order that changes size while it's being packed doesn't ship in the old size" {
  with_server(() => {
    ((fox, _), medium, large) = (shop.two_designs(), shop.add_blank("M", 5), shop.add_blank("L", 5))
    (id, packer) = (order(fox, medium, 1), hire("pat", "packer").client)
    run = shop.start_run(fox)
    for blank in [medium, large] { _ = created(shop.print(run, blank, 1)) }
    changed = change_order(id, blank: large, client: hire("cy", "clerk").client)

    expect shop.conflict(shop.ship(id, medium, 1, packer)) == "not_as_packed"
    expect admin().get("/orders/{id}").body == changed.body
    expect shop.status(id) == "ready" and shelf(fox, medium) == (0, 1)

    shipped = shop.ship(id, large, 1, packer)
    expect shipped.status() == 200 and shipped.text_at("status") == "shipped"
    expect shop.conflict(shop.ship(id, medium, 1, packer)) == "order_closed"
  })
}

test "what was packed is checked before whether the order is ready, and needn't be said" {
  with_server(() => {
    ((fox, _), medium) = (shop.two_designs(), shop.add_blank("M", 5))
    id = order(fox, medium, 5)
    expect shop.conflict(shop.ship(id, quantity: 1)) == "not_as_packed"
    expect shop.conflict(shop.ship(id, quantity: 5)) == "not_ready"

    _ = created(shop.print(shop.start_run(fox), medium, 5))
    for unknown in [99, 0, -1] {
      expect shop.conflict(shop.ship(id, unknown, 5)) == "not_as_packed"
    }

    expect shop.ship(id).status() == 200
  })
}

test "a refused shipment doesn't use up its key, and one that's saved is only repeated as it was" {
  with_server(() => {
    ((fox, _), medium) = (shop.two_designs(), shop.add_blank("M", 5))
    (id, packer) = (order(fox, medium, 5), hire("pat", "packer").client)
    _ = created(shop.print(shop.start_run(fox), medium, 5))
    keyed = packer.with_header("idempotency-key", "k")

    expect shop.conflict(shop.ship(id, quantity: 4, client: keyed)) == "not_as_packed"
    shipped = shop.ship(id, quantity: 5, client: keyed)
    repeated = shop.ship(id, quantity: 5, client: keyed)
    expect shipped.status() == 200 and repeated.status() == 200 and repeated.body == shipped.body
    expect shop.conflict(shop.ship(id, quantity: 4, client: keyed)) == "key_reused"
    expect shop.conflict(shop.ship(id, quantity: 5, client: packer)) == "order_closed"
  })
}

test "a malformed shipment gets 400, whether its order is waiting, ready or shipped" {
  malformed = [
    `{"quantity":0}`,
    `{"quantity":10001}`,
    `{"quantity":null}`,
    `{"blank_id":null}`,
    `{"design_id":1}`,
    `{"blank_id":1,"quantity":5,"reference":"web-17"}`,
    `null`,
    `one`,
    ` `,
  ]

  with_server(() => {
    ((fox, _), medium) = (shop.two_designs(), shop.add_blank("M", 15))
    (shipped, ready, waiting) =
      (shop.sell(fox, medium, 5), order(fox, medium, 5), order(fox, medium, 5))
    _ = created(shop.print(shop.start_run(fox), medium, 5))

    before = admin().get("/orders").body
    for id in [waiting, ready, shipped] {
      for body in malformed {
        expect admin().post("/orders/{id}/ship", body).status() == 400
      }
    }

    expect admin().get("/orders").body == before
    expect admin().post("/orders/{ready}/ship", `{}`).status() == 200
  })
}

test "an order that's changed as it's shipped only ships as what was packed" {
  (blank, quantity): (Int?, Int?) = each((some(2), none), (none, some(1)))
  head_start = each(0ms, 2ms, 5ms, 10ms, 50ms)
  with_server(() => {
    ((fox, _), medium, large) = (shop.two_designs(), shop.add_blank("M", 9), shop.add_blank("L", 9))
    id = ready_with_both_kinds(fox, medium)
    _ = created(shop.print(2, large, 3))  // So it's still ready after either change.

    statuses = tasks.map_index(2, i => {
      if i == 0 { return change_order(id, blank, quantity).status() }
      _ = tasks.sleep(head_start)
      shop.ship(id, medium, 3).status()
    })

    expect (statuses, shop.status(id)) is ([409, 200], "shipped") | ([200, 409], "ready")
  })
}
