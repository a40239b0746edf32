import keys
import time
import server/scenarios { checkpoint, move_clock }
import ./shop { admin, buy, created, incoming, listed_ids, supply, test_keys, try_buy, with_server }

with scenarios, Keys, keys.KeyChecks = test_keys()

test "a purchase keeps its lines in order, and is read as it was answered" {
  with_server(() => {
    (medium, large, boss) =
      (shop.add_blank("M", 0), shop.add_blank("L", 0), shop.hire("max", "manager"))
    first = try_buy([(large, 7), (medium, 1_000_000)], client: boss.client)
    expect first.status() == 201 and first.int_at("recorded_by") == boss.id
    expect first.text_at("supplier") == "Acme" and first.text_at("due_on") == "2099-01-10"
    expect first.text_at("status") == "open" and first.json_at("overdue") == "false"
    expect first.contains("recorded_at") and first.int_at("lines.1.outstanding") == 1_000_000
    expect first.json_at("lines.0")
      == `{"blank_id":2,"quantity":7,"good":0,"damaged":0,"outstanding":7}`
    expect admin().get("/purchases/{first.int_at("id")}").body == first.body
    expect admin().get("/purchases/99").status() == 404

    second = try_buy([(large, 2)], due_on: "2020-01-01")
    expect admin().get("/purchases").json_at("items") == "[{first.body},{second.body}]"
    next = admin().get("/purchases?limit=1").text_at("next")
    expect listed_ids(admin().get("/purchases?after={next}")) == [2]
    expect listed_ids(admin().get("/purchases?status=open")) == [1, 2]
      and listed_ids(admin().get("/purchases?status=complete")).is_empty()
  })
}

test "what's bought is incoming, overdue or not, and isn't spare" {
  with_server(() => {
    (medium, large) = (shop.add_blank("M", 10, reserve: 2), shop.add_blank("L", 0))
    _ = (buy([(medium, 100)]), buy([(medium, 5)], due_on: "2020-01-01"))
    expect supply(medium) == (10, 0, 8) and incoming(medium) == 105 and incoming(large) == 0
    expect admin().get("/blanks").int_at("items.0.incoming") == 105
    expect shop.adjust(medium, -10).int_at("incoming") == 105
    expect shop.conflict(shop.adjust(medium, -1)) == "out_of_blanks"
  })
}

test "a purchase that's refused isn't saved" {
  with_server(() => {
    medium = shop.add_blank("M", 0)
    for due_on in ["2027-02-30", "2027-3-1", "2027-03-01T00:00:00Z", "0000-01-01", ""] {
      expect try_buy([(medium, 1)], due_on).status() == 400
    }

    for quantity in [0, -1, 1_000_001] { expect try_buy([(medium, quantity)]).status() == 400 }
    expect try_buy([]).status() == 400 and try_buy([(medium, 1), (medium, 2)]).status() == 400
    expect try_buy(List.filled_by(101, at => (at + 1, 1))).status() == 400
    expect try_buy(List.filled_by(100, at => (at + 1, 1))).status() == 404
    expect try_buy([(medium, 1), (99, 1)]).status() == 404

    nameless = `{"supplier":"","due_on":"2099-01-10","lines":[{"blank_id":1,"quantity":1}]}`
    expect admin().post("/purchases", nameless).status() == 400
    expect listed_ids(admin().get("/purchases")).is_empty() and incoming(medium) == 0
  })
}

test "a purchase may be due on the calendar's first day or its last" {
  with_server(() => {
    medium = shop.add_blank("M", 0)
    for due_on in ["0001-01-01", "9999-12-31"] {
      expect try_buy([(medium, 1)], due_on).text_at("due_on") == due_on
    }
  })
}

test "a purchase is overdue once its day has ended in UTC" {
  with_server(() => {
    path = "/purchases/{buy([(shop.add_blank("M", 0), 1)], due_on: "2027-06-01")}"
    midnight = time.parse("2027-06-02T00:00:00Z") else panic("that's a time")
    move_clock(midnight - 1s - Moment.from_ms(checkpoint().at))
    expect admin().get(path).json_at("overdue") == "false"
    move_clock(2s)
    expect admin().get(path).json_at("overdue") == "true"
  })
}

test "an open purchase's due date can be moved, and nothing else of it" {
  with_server(() => {
    medium = shop.add_blank("M", 0)
    (purchase, other) = (buy([(medium, 5)]), buy([(medium, 5)]))
    moved = shop.move_due_date(purchase, "2020-01-01")
    expect moved.text_at("due_on") == "2020-01-01" and moved.json_at("overdue") == "true"

    for body in [
      `{"due_on":"2027-02-30"}`,
      `{"due_on":"0000-01-01"}`,
      `{"due_on":null}`,
      `{"supplier":"Bolt"}`,
      `{"status":"complete"}`,
    ] {
      expect admin().patch("/purchases/{purchase}", body).status() == 400
    }

    expect admin().patch("/purchases/{purchase}", `{}`).body == moved.body
    expect admin().get("/purchases/{other}").text_at("due_on") == "2099-01-10"
    expect shop.move_due_date(99, "2020-01-01").status() == 404
  })
}

test "a canceled purchase is closed, isn't overdue, and leaves the others alone" {
  with_server(() => {
    medium = shop.add_blank("M", 0)
    (late, done, open) =
      (buy([(medium, 1)], due_on: "2020-01-01"), buy([(medium, 2)]), buy([(medium, 4)]))
    _ = created(shop.deliver(done, [(medium, 2, 0)]))
    expect shop.cancel_purchase(late).json_at("overdue") == "false" and incoming(medium) == 4

    expect shop.conflict(shop.cancel_purchase(late)) == "purchase_closed"
    expect shop.conflict(shop.move_due_date(late, "2099-01-10")) == "purchase_closed"
    expect shop.cancel_purchase(99).status() == 404
    expect listed_ids(admin().get("/purchases?status=canceled")) == [late]
      and listed_ids(admin().get("/purchases?status=complete")) == [done]
    expect listed_ids(admin().get("/purchases?status=open")) == [open]
      and listed_ids(admin().get("/purchases")) == [late, done, open]
    expect shop.bad_field(admin().get("/purchases?status=")) == "status"
  })
}
