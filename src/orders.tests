import keys
import server/scenarios
import ./shop { admin, created, hire, order, test_keys, with_server }

with scenarios, Keys, keys.KeyChecks = test_keys()

test "every design's orders need the same blanks, and what's left over the reserve is spare" {
  with_server(() => {
    (fox, owl) = shop.two_designs()
    medium = shop.add_blank("M", 10, reserve: 3)
    _ = order(fox, medium, 2)
    _ = order(owl, medium, 4)
    _ = order(owl, shop.add_blank("L", 10), 5)

    blank = admin().get("/blanks/{medium}")
    expect blank.int_at("needed") == 6 and blank.int_at("spare") == 1

    // There aren't blanks enough for this one, so it waits.
    expect shop.holds(order(fox, medium, 9)) == (0, 0, 9)
    expect admin().get("/blanks/{medium}").int_at("spare") == 0
  })
}

test "an order names a design, a blank and at least one shirt" {
  with_server(() => {
    ((fox, _), medium) = (shop.two_designs(), shop.add_blank("M", 10))
    expect shop.place(admin(), 99, medium, 1).status() == 404
    expect shop.place(admin(), fox, 99, 1).status() == 404
    expect shop.place(admin(), fox, medium, 0).status() == 400
    expect shop.place(admin(), fox, medium, 10_001).status() == 400
    expect admin().get("/orders").int_at("items.size") == 0
  })
}

test "a designer sees only the orders for their designs" {
  with_server(() => {
    (ann, bo, medium) = (hire("ann", "designer"), hire("bo", "designer"), shop.add_blank("M", 9))
    (fox, owl) = (shop.add_design("Fox", ann), shop.add_design("Owl", bo))
    (anns, bos) = (order(fox, medium, 1), order(owl, medium, 1))

    listed = ann.client.get("/orders")
    expect listed.int_at("items.size") == 1 and listed.int_at("items.0.id") == anns
    expect ann.client.get("/orders?design_id={owl}").int_at("items.size") == 0
    expect ann.client.get("/orders/{anns}").text_at("status") == "waiting"
    expect ann.client.get("/orders/{bos}").status() == 404
    expect admin().get("/orders?status=waiting").int_at("items.size") == 2
    expect admin().get("/orders?status=ready").int_at("items.size") == 0
  })
}

test "an order is found by its reference" {
  with_server(() => {
    _ = order(shop.two_designs().0, shop.add_blank("M", 9), 1)
    body = `{"design_id":1,"blank_id":1,"quantity":1,"reference":"W-1042"}`
    id = created(hire("cy", "clerk").client.post("/orders", body))
    listed = admin().get("/orders?reference=W-1042")
    expect listed.int_at("items.size") == 1 and listed.int_at("items.0.id") == id
  })
}

test "an order ships once, and only when it has all its shirts" {
  with_server(() => {
    ((fox, _), medium) = (shop.two_designs(), shop.add_blank("M", 9))
    id = order(fox, medium, 2)
    run = shop.start_run(fox)
    _ = shop.print(run, medium, 1)
    expect shop.ship(id).text_at("code") == "not_ready"

    _ = shop.print(run, medium, 1)
    expect shop.ship(id).text_at("status") == "shipped"
    expect shop.ship(id).text_at("code") == "order_closed"
    expect shop.cancel(id).text_at("code") == "order_closed"
  })
}

test "a canceled order gives up its shirts and its blanks" {
  with_server(() => {
    ((fox, _), medium) = (shop.two_designs(), shop.add_blank("M", 9))
    (first, second) = (order(fox, medium, 5), order(fox, medium, 2))
    _ = shop.print(shop.start_run(fox), medium, 3)

    expect shop.cancel(first).text_at("status") == "canceled"
    expect shop.cancel(first).text_at("code") == "order_closed"
    expect shop.holds(first) == (0, 0, 0) and shop.holds(second) == (0, 2, 0)
    expect shop.shelf(fox, medium) == (0, 1)
    expect admin().get("/blanks/{medium}").int_at("spare") == 6
  })
}
