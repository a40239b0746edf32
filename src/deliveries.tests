import keys
import tasks
import server/scenarios
import ./shop {
  admin, bought, buy, created, deliver, incoming, on_hand, supply, test_keys, with_server,
}

with scenarios, Keys, keys.KeyChecks = test_keys()

fn delivery_count(purchase: Int) -> Int {
  admin().get("/purchases/{purchase}/deliveries").int_at("items.size")
}

test "good blanks go on hand, and both kinds come off what's outstanding" {
  with_server(() => {
    (medium, packer) = (shop.add_blank("M", 10, reserve: 2), shop.hire("pat", "packer").client)
    purchase = buy([(medium, 100)])
    expect supply(medium) == (10, 0, 8) and incoming(medium) == 100

    _ = created(deliver(purchase, [(medium, 60, 4)], packer))
    expect supply(medium) == (70, 0, 68) and incoming(medium) == 36
    expect bought(purchase) == ("open", [(100, 60, 4, 36)])
    expect shop.conflict(deliver(purchase, [(medium, 36, 1)], packer)) == "not_outstanding"

    _ = created(deliver(purchase, [(medium, 36, 0)], packer))
    expect bought(purchase) == ("complete", [(100, 96, 4, 0)]) and on_hand(medium) == 106
    expect shop.conflict(deliver(purchase, [(medium, 1, 0)], packer)) == "purchase_closed"
    expect shop.conflict(shop.cancel_purchase(purchase)) == "purchase_closed"
    expect shop.conflict(shop.move_due_date(purchase, "2099-02-01")) == "purchase_closed"
  })
}

test "a delivery keeps its lines in order, and is listed as it was answered" {
  with_server(() => {
    (medium, large, pat) =
      (shop.add_blank("M", 0), shop.add_blank("L", 0), shop.hire("pat", "packer"))
    (other, purchase) = (buy([(medium, 5)]), buy([(medium, 5), (large, 3)]))
    _ = created(deliver(other, [(medium, 1, 0)]))

    path = "/purchases/{purchase}/deliveries"
    first = pat.client.post(path, `{"lines":[{"blank_id":2,"damaged":3},{"blank_id":1,"good":2}]}`)
    expect first.status() == 201 and first.int_at("recorded_by") == pat.id
    expect first.int_at("purchase_id") == purchase and first.contains("recorded_at")
    expect first.json_at("lines")
      == `[{"blank_id":2,"good":0,"damaged":3},{"blank_id":1,"good":2,"damaged":0}]`
    expect bought(purchase) == ("open", [(5, 2, 0, 3), (3, 0, 3, 0)])
    expect (on_hand(medium), on_hand(large)) == (3, 0)

    second = deliver(purchase, [(medium, 3, 0)])
    expect bought(purchase).0 == "complete" and bought(other) == ("open", [(5, 1, 0, 4)])
    page = admin().get("{path}?limit=1")
    expect page.json_at("items") == "[{first.body}]"
    expect admin().get("{path}?after={page.text_at("next")}").json_at("items") == "[{second.body}]"
    expect admin().get("/purchases/99/deliveries").status() == 404
  })
}

test "a delivery that's refused changes nothing" {
  with_server(() => {
    (medium, large) = (shop.add_blank("M", 0), shop.add_blank("L", 0))
    (purchase, _) = (buy([(medium, 10)]), buy([(medium, 10), (large, 10)]))

    for (good, damaged) in [(0, 0), (-1, 2), (2, -1), (1_000_001, 0), (0, 1_000_001)] {
      expect deliver(purchase, [(medium, good, damaged)]).status() == 400
    }

    expect deliver(purchase, []).status() == 400
    expect deliver(purchase, [(medium, 1, 0), (medium, 0, 1)]).status() == 400
    expect deliver(purchase, List.filled_by(101, at => (at + 1, 1, 0))).status() == 400
    expect deliver(99, [(medium, 1, 0)]).status() == 404
    expect deliver(purchase, [(medium, 1, 0), (99, 1, 0)]).status() == 404

    // The other purchase has these outstanding, but that doesn't count.
    expect shop.conflict(deliver(purchase, [(medium, 0, 11)])) == "not_outstanding"
    expect shop.conflict(deliver(purchase, [(medium, 9, 0), (large, 1, 0)])) == "not_outstanding"
    expect bought(purchase) == ("open", [(10, 0, 0, 10)])
    expect on_hand(medium) == 0 and delivery_count(purchase) == 0
  })
}

test "an adjustment corrects a miscounted delivery's blanks, and leaves its purchase as it was" {
  with_server(() => {
    medium = shop.add_blank("M", 0)
    purchase = buy([(medium, 5)])
    _ = created(deliver(purchase, [(medium, 5, 0)]))

    expect shop.adjust(medium, -4).status() == 200
    expect on_hand(medium) == 1 and incoming(medium) == 0
    expect bought(purchase) == ("complete", [(5, 5, 0, 0)])
  })
}

test "a cancellation drops what's outstanding, and keeps what arrived" {
  with_server(() => {
    (x, y, z) = (shop.add_blank("X", 0), shop.add_blank("Y", 0), shop.add_blank("Z", 0))
    purchase = buy([(x, 10), (y, 10)])
    expect shop.conflict(deliver(purchase, [(x, 10, 0), (y, 11, 0)])) == "not_outstanding"
    expect shop.conflict(deliver(purchase, [(x, 10, 0), (z, 1, 0)])) == "not_outstanding"
    expect on_hand(x) == 0

    _ = created(deliver(purchase, [(x, 10, 0), (y, 3, 0)]))
    canceled = shop.cancel_purchase(purchase)
    expect canceled.status() == 200 and canceled.body == admin().get("/purchases/{purchase}").body
    expect bought(purchase) == ("canceled", [(10, 10, 0, 0), (10, 3, 0, 0)])
    expect on_hand(y) == 3 and incoming(y) == 0
    expect shop.conflict(deliver(purchase, [(y, 1, 0)])) == "purchase_closed"
    expect delivery_count(purchase) == 1
  })
}

test "when a delivery and a cancellation come at once, its blanks arrive or are dropped" {
  (good, cancels_first) = (each(3, 5), each(true, false))
  with_server(() => {
    medium = shop.add_blank("M", 0)
    purchase = buy([(medium, 5)])
    statuses = tasks.map([cancels_first, not cancels_first], cancels => {
      reply = if cancels {
        shop.cancel_purchase(purchase)
      } else {
        deliver(purchase, [(medium, good, 0)])
      }

      reply.status()
    })

    arrived = if statuses.has(201) { good } else { 0 }
    expect statuses.sorted()
      == if arrived == 5 { [201, 409] } else if arrived == 0 { [200, 409] } else { [200, 201] }
    expect bought(purchase)
      == (if arrived == 5 { "complete" } else { "canceled" }, [(5, arrived, 0, 0)])
    expect on_hand(medium) == arrived
  })
}

test "nothing is printed on a blank that hasn't arrived" {
  with_server(() => {
    ((fox, _), medium) = (shop.two_designs(), shop.add_blank("M", 5, reserve: 3))
    _ = shop.order(fox, medium, 2)
    (run, purchase) = (shop.start_run(fox), buy([(medium, 50)]))
    expect shop.conflict(shop.print(run, medium, 3)) == "not_spare"
    expect shop.conflict(shop.print_late(run, medium, 6)) == "out_of_blanks"

    _ = created(deliver(purchase, [(medium, 1, 0)]))
    report = shop.print(run, medium, 3)
    expect report.status() == 201 and report.int_at("ahead") == 1
    expect on_hand(medium) == 3 and incoming(medium) == 49
  })
}

test "when packers record the same delivery at once, no more arrives than was bought" {
  with_server(() => {
    (medium, large) = (shop.add_blank("M", 0), shop.add_blank("L", 0))
    purchase = buy([(medium, 5), (large, 5)])
    lines: List<(Int, Int, Int)> = [(medium, 2, 0), (large, 1, 1)]
    statuses = tasks.map([lines.reversed(), lines, lines], sent => deliver(purchase, sent).status())
    expect statuses.sorted() == [201, 201, 409]
    expect bought(purchase) == ("open", [(5, 4, 0, 1), (5, 2, 2, 1)])
    expect (on_hand(medium), on_hand(large)) == (4, 2)
  })
}

test "a purchase or a delivery that's retried under its key is saved once" {
  with_server(() => {
    medium = shop.add_blank("M", 0)
    (buyer, packer) =
      (admin().with_header("idempotency-key", "a"), admin().with_header("idempotency-key", "b"))
    purchase = shop.try_buy([(medium, 9)], client: buyer)
    delivery = deliver(created(purchase), [(medium, 2, 1)], packer)
    expect shop.try_buy([(medium, 9)], client: buyer).body == purchase.body
    expect deliver(created(purchase), [(medium, 2, 1)], packer).body == delivery.body
    expect on_hand(medium) == 2 and incoming(medium) == 6
  })
}
