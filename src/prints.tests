import keys
import tasks
import server/scenarios
import ./shop { admin, holds, on_hand, order, print, shelf, sheet, test_keys, with_server }

with scenarios, Keys, keys.KeyChecks = test_keys()

test "prints fill the oldest orders, and each print or misprint uses one blank of its size" {
  with_server(() => {
    (fox, _) = shop.two_designs()
    (medium, large) = (shop.add_blank("M", 10), shop.add_blank("L", 10))
    (in_large, first, second) = (order(fox, large, 1), order(fox, medium, 2), order(fox, medium, 2))
    run = shop.start_run(fox)

    expect print(run, medium, 3, misprints: 2).int_at("ahead") == 0
    expect on_hand(medium) == 5 and on_hand(large) == 10
    expect [in_large, first, second].map(id => holds(id)) == [(0, 0, 1), (0, 2, 0), (0, 1, 1)]
    expect admin().get("/orders/{first}").text_at("status") == "ready"
    expect sheet(run) == "1 L, 1 M"
    expect admin().get("/runs/{run}/prints").int_at("items.0.misprints") == 2

    expect print(run, medium, 0).status() == 400
    expect shop.conflict(print(run, medium, 1, misprints: 5)) == "out_of_blanks"
    _ = shop.finish_run(run)
    expect shop.conflict(print(run, medium, 1)) == "run_finished"
    expect on_hand(medium) == 5
  })
}

test "extra copies leave the blanks that another design and the reserve need" {
  with_server(() => {
    ((fox, owl), medium) = (shop.two_designs(), shop.add_blank("M", 10, reserve: 3))
    _ = order(fox, medium, 1)
    run = shop.start_run(fox)
    _ = order(owl, medium, 4)

    expect shop.conflict(print(run, medium, 4)) == "not_spare"
    expect print(run, medium, 3).int_at("ahead") == 2
    expect shop.conflict(print(run, medium, 0, misprints: 1)) == "not_spare"
    expect on_hand(medium) == 7 and shelf(fox, medium) == (0, 2)
  })
}

test "an order is filled from the shelf, if the design and the blank are both its own" {
  with_server(() => {
    (fox, owl) = shop.two_designs()
    (medium, large) = (shop.add_blank("M", 10), shop.add_blank("L", 10))
    _ = order(fox, medium, 1)
    _ = print(shop.start_run(fox), medium, 4)

    expect holds(order(owl, medium, 1)) == (0, 0, 1)
    expect holds(order(fox, large, 1)) == (0, 0, 1)
    expect holds(order(fox, medium, 2)) == (0, 2, 0)
    expect holds(order(fox, medium, 2)) == (0, 1, 1)
    expect admin().get("/stock").int_at("items.size") == 0
  })
}

test "two presses can't share the last spare blank, nor two orders the last shirt" {
  with_server(() => {
    ((fox, owl), medium) = (shop.two_designs(), shop.add_blank("M", 4, reserve: 1))
    designs = [fox, owl]
    for design in designs { _ = order(design, medium, 1) }
    started = designs.map(design => shop.start_run(design))

    statuses = tasks.map_index(2, i => print(started[i], medium, 2).status())
    expect statuses.sorted() == [201, 409] and on_hand(medium) == 2

    winner = if statuses[0] == 201 { fox } else { owl }
    placed = tasks.map_index(2, _ => order(winner, medium, 1))
    expect placed.map(id => holds(id)).sorted() == [(0, 0, 1), (0, 1, 0)]
  })
}

test "a report that's sent again uses its blanks once, even if a reply was lost" {
  with_server(() => {
    ((fox, _), medium) = (shop.two_designs(), shop.add_blank("M", 10))
    _ = order(fox, medium, 2)
    run = shop.start_run(fox)
    operator = admin().with_header("idempotency-key", "k")
    _ = simulate(only: [:lost_reply], () => print(run, medium, 2, 1, operator))
    expect print(run, medium, 2, 1, operator).status() == 201
    expect on_hand(medium) == 7
  })
}

test "a manager records shirts that were printed for a canceled order, and the shortage shows" {
  with_server(() => {
    ((fox, owl), medium) = (shop.two_designs(), shop.add_blank("M", 6))
    (canceled, kept, _) = (order(fox, medium, 2), order(fox, medium, 2), order(owl, medium, 4))
    run = shop.start_run(fox)
    _ = shop.cancel(canceled)

    refused = print(run, medium, 4)
    expect shop.conflict(refused) == "not_spare"
    expect refused.contains("need. A manager can record shirts that are already printed")
    _ = shop.finish_run(run)

    late = shop.print_late(run, medium, 4)
    expect late.status() == 201 and late.int_at("ahead") == 2 and late.json_at("late") == "true"
    expect shop.status(kept) == "ready" and shelf(fox, medium) == (0, 2)
    expect shop.supply(medium) == (2, 4, 0) and shop.planned() == ["Owl: 2 M"]
    expect admin().get("/plan").int_at("shortages.0.missing") == 2
    expect admin().get("/runs/{run}/prints").json_at("items") == "[{late.body}]"
  })
}

test "a manager's late misprint may use the reserve, but not a blank that isn't there" {
  with_server(() => {
    (fox, _) = shop.two_designs()
    (medium, large) = (shop.add_blank("M", 1), shop.add_blank("L", 3, reserve: 3))
    _ = order(fox, medium, 1)
    run = shop.start_run(fox)

    expect shop.conflict(print(run, large, 0, misprints: 1)) == "not_spare"
    expect shop.print_late(run, large, 0, 1, shop.hire("olly", "operator").client).status() == 403
    expect shop.print_late(run, large, 0, 1, shop.hire("max", "manager").client).status() == 201
    expect on_hand(large) == 2 and admin().get("/stock").int_at("items.size") == 0

    expect shop.conflict(shop.print_late(run, large, 2, misprints: 1)) == "out_of_blanks"
    expect on_hand(large) == 2 and on_hand(medium) == 1
  })
}

test "a late report has an ordinary one's limits, and only its own route makes one" {
  with_server(() => {
    ((fox, _), medium) = (shop.two_designs(), shop.add_blank("M", 9))
    _ = order(fox, medium, 2)
    run = shop.start_run(fox)

    for (good, misprints) in [(0, 0), (-1, 2), (10_001, 0), (0, 10_001)] {
      expect shop.print_late(run, medium, good, misprints).status() == 400
    }

    expect shop.print_late(99, medium, 1).status() == 404
    expect shop.print_late(run, 99, 1).status() == 404
    marked = `{"blank_id":1,"good":1,"late":true}`
    expect admin().post("/runs/{run}/prints", marked).status() == 400

    expect print(run, medium, 1).json_at("late") == "false"
    expect shop.print_late(run, medium, 1).json_at("late") == "true" and on_hand(medium) == 7
  })
}

test "a late report and an ordinary one can't share the last blank" {
  with_server(() => {
    ((fox, owl), medium) = (shop.two_designs(), shop.add_blank("M", 1))
    for design in [fox, owl] { _ = order(design, medium, 1) }
    (first, second) = (shop.start_run(fox), shop.start_run(owl))

    statuses = tasks.map_index(2, i => {
      (if i == 0 { shop.print_late(first, medium, 1) } else { print(second, medium, 1) }).status()
    })

    expect statuses.sorted() == [201, 409] and shop.supply(medium) == (0, 1, 0)
  })
}
