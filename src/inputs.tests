import keys
import server/scenarios { anonymous }
import ./shop { admin, hire, listed_ids, order, test_keys, with_server }

with scenarios, Keys, keys.KeyChecks = test_keys()

test "a cancellation, a finish and a request for a token take no body but an empty one" {
  empty = each("", `{}`, " \{ }\n")
  with_server(() => {
    ((fox, _), medium, large) = (shop.two_designs(), shop.add_blank("M", 5), shop.add_blank("L", 5))
    (id, purchase) = (order(fox, medium, 5), shop.buy([(medium, 5), (large, 5)]))
    (run, clerk) = (shop.start_run(fox), hire("cy", "clerk"))

    for (path, body) in [
      ("/orders/{id}/cancel", `{"quantity":1}`),
      ("/orders/{id}/cancel", `one`),
      ("/runs/{run}/finish", `{"blank_id":1,"good":2}`),
      ("/purchases/{purchase}/cancel", `{"lines":[{"blank_id":1,"quantity":5}]}`),
      ("/accounts/{clerk.id}/token", `{"expires":"2099-01-10"}`),
    ] {
      expect admin().post(path, body).status() == 400
    }

    expect shop.status(id) == "waiting" and shop.holds(id) == (0, 0, 5)
    expect admin().get("/runs?open=true").int_at("items.size") == 1
    expect shop.incoming(medium) == 5 and shop.incoming(large) == 5
    expect clerk.client.get("/orders").status() == 200

    expect admin().post("/orders/{id}/cancel", empty).text_at("status") == "canceled"
    expect admin().post("/runs/{run}/finish", empty).status() == 200
    expect admin().post("/purchases/{purchase}/cancel", empty).text_at("status") == "canceled"
    expect admin().post("/accounts/{clerk.id}/token", empty).status() == 201
  })
}

test "a write's caller is checked first, then its body, and then what its path names" {
  with_server(() => {
    designer = hire("ann", "designer").client
    for path in [
      "/orders/99/cancel",
      "/orders/99/ship",
      "/runs/99/finish",
      "/purchases/99/cancel",
      "/accounts/99/token",
    ] {
      statuses =
        [anonymous(), designer, admin()].map(client => client.post(path, `{"x":1}`).status())
      expect statuses == [401, 403, 400] and admin().post(path, `{}`).status() == 404
    }

    expect admin().post("/accounts/1/token", `{"x":1}`).status() == 400
    expect shop.conflict(admin().post("/accounts/1/token", `{}`)) == "admin_token"
  })
}

test "a used key is refused ahead of a malformed body, if the body could be left out" {
  path = each("/orders/1/ship", "/orders/1/cancel", "/runs/1/finish", "/purchases/1/cancel")
  with_server(() => {
    ((fox, _), medium) = (shop.two_designs(), shop.add_blank("M", 5))
    _ = (order(fox, medium, 1), shop.buy([(medium, 5)]))
    _ = shop.created(shop.print(shop.start_run(fox), medium, 1))

    keyed = admin().with_header("idempotency-key", "k")
    expect keyed.post(path, "").status() == 200
    expect shop.conflict(keyed.post(path, `{"x":1}`)) == "key_reused"
  })
}

test "a route that isn't a list or the plan ignores a query" {
  with_server(() => {
    ((fox, _), medium) = (shop.two_designs(), shop.add_blank("M", 5))
    path = "/orders/{order(fox, medium, 5)}"
    queried = admin().get("{path}?x=1")
    expect queried.status() == 200 and queried.body == admin().get(path).body
    expect anonymous().get("/healthz?x=1").status() == 200

    canceled = admin().post("{path}/cancel?quantity=1", "")
    expect canceled.status() == 200 and canceled.text_at("status") == "canceled"
    expect shop.supply(medium) == (5, 0, 5)
  })
}

test "a lookup by an unknown or empty filter is refused, and doesn't find every order" {
  with_server(() => {
    (ann, medium) = (hire("ann", "designer"), shop.add_blank("M", 5))
    fox = shop.add_design("Fox", ann)
    for reference in ["web-17", "web-18"] { _ = order(fox, medium, 1, reference) }

    for query in ["reference=web-17", "reference=web-17&limit=1&after=", "&%72eference=web%2D17&"] {
      listed = admin().get("/orders?{query}")
      expect listed.int_at("items.size") == 1 and listed.text_at("items.0.reference") == "web-17"
    }

    for (target, field) in [
      ("/orders?ref=web-17", "ref"),
      ("/orders?reference=", "reference"),
      ("/orders?status=", "status"),
      ("/orders?status=waiting&blank_id=1", "blank_id"),
      ("/stock?blank_id=1", "blank_id"),
      ("/blanks?color=black", "color"),
      ("/runs?open=", "open"),
      ("/plan?design_id=1", "design_id"),
    ] {
      expect shop.bad_field(admin().get(target)) == field
    }

    expect shop.bad_field(ann.client.get("/orders?ref=web-17")) == "ref"
    expect ann.client.get("/stock?blank_id=1").status() == 403
  })
}

test "a list has just the rows that match all of its filters" {
  with_server(() => {
    ((fox, owl), medium) = (shop.two_designs(), shop.add_blank("M", 5))
    for (design, reference) in [
      (fox, "web-17"),
      (fox, "web-17"),
      (owl, "web-17"),
      (fox, "web-178"),
    ] {
      _ = order(design, medium, 1, reference)
    }

    expect shop.cancel(1).status() == 200
    expect listed_ids(admin().get("/orders?reference=web-17")) == [1, 2, 3]
    expect listed_ids(admin().get("/orders?reference=web-17&design_id={fox}")) == [1, 2]
    expect listed_ids(admin().get("/orders?reference=web-17&design_id={fox}&status=waiting")) == [2]

    finished = shop.start_run(fox)
    expect shop.finish_run(finished).status() == 200
    open = shop.start_run(owl)
    expect listed_ids(admin().get("/runs?open=false")) == [finished]
      and listed_ids(admin().get("/runs?open=true")) == [open]
  })
}
