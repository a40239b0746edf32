import json
import keys
import server/scenarios
import ./shop { admin, hire, order, test_keys, with_server }

with scenarios, Keys, keys.KeyChecks = test_keys()

test "a cancellation, a finish and a request for a token take no body but an empty one" {
  empty = each("", `{}`, " \{ }\n")
  with_server(() => {
    ((fox, _), medium, large) = (shop.two_designs(), shop.add_blank("M", 5), shop.add_blank("L", 5))
    (id, purchase) = (order(fox, medium, 5), shop.buy([(medium, 5), (large, 5)]))
    (run, clerk) = (shop.start_run(fox), hire("cy", "clerk"))

    for (path, body) in [
      ("/orders/{id}/cancel", `{"quantity":1}`),
      ("/orders/{id}/cancel", `one`),
      ("/runs/{run}/finish", `{"blank_id":1,"good":2}`),
      ("/purchases/{purchase}/cancel", `{"lines":[{"blank_id":1,"quantity":5}]}`),
      ("/accounts/{clerk.id}/token", `{"expires":"2099-01-10"}`),
    ] {
      expect admin().post(path, body).status() == 400
    }

    expect shop.status(id) == "waiting" and shop.holds(id) == (0, 0, 5)
    expect admin().get("/runs?open=true").int_at("items.size") == 1
    expect shop.incoming(medium) == 5 and shop.incoming(large) == 5
    expect clerk.client.get("/orders").status() == 200

    expect admin().post("/orders/{id}/cancel", empty).text_at("status") == "canceled"
    expect admin().post("/runs/{run}/finish", empty).status() == 200
    expect admin().post("/purchases/{purchase}/cancel", empty).text_at("status") == "canceled"
    expect admin().post("/accounts/{clerk.id}/token", empty).status() == 201
  })
}

test "a lookup by an unknown or empty filter is refused, and doesn't find every order" {
  with_server(() => {
    (ann, medium) = (hire("ann", "designer"), shop.add_blank("M", 5))
    fox = shop.add_design("Fox", ann)
    for reference in ["web-17", "web-18"] {
      body = json.object().put("design_id", fox).put("blank_id", medium).put("quantity", 1)
      _ = shop.created(admin().post("/orders", body.put("reference", reference).finish()))
    }

    for query in ["reference=web-17", "reference=web-17&limit=1&after=", "&%72eference=web%2D17&"] {
      listed = admin().get("/orders?{query}")
      expect listed.int_at("items.size") == 1 and listed.text_at("items.0.reference") == "web-17"
    }

    for (target, field) in [
      ("/orders?ref=web-17", "ref"),
      ("/orders?reference=", "reference"),
      ("/orders?status=", "status"),
      ("/orders?status=waiting&blank_id=1", "blank_id"),
      ("/stock?blank_id=1", "blank_id"),
      ("/blanks?color=black", "color"),
      ("/runs?open=", "open"),
      ("/plan?design_id=1", "design_id"),
    ] {
      expect shop.bad_field(admin().get(target)) == field
    }

    expect shop.bad_field(ann.client.get("/orders?ref=web-17")) == "ref"
    expect ann.client.get("/stock?blank_id=1").status() == 403
  })
}
