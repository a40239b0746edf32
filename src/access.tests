import json
import keys
import server/access_test { Customer }
import server/request_search
import server/scenarios { anonymous }
import server/two_worlds
import ./shop { created, hire, test_keys, with_server }

with scenarios, Keys, keys.KeyChecks = test_keys()

const workers: Str = "clerk operator packer"

// Each route, and who may call it besides a manager.
const routes: List<(Str, Str, Str)> = [
  ("GET", "/accounts", ""),
  ("POST", "/accounts", ""),
  ("POST", "/accounts/99/token", ""),
  ("GET", "/blanks", workers),
  ("GET", "/blanks/99", workers),
  ("POST", "/blanks", ""),
  ("PATCH", "/blanks/99", ""),
  ("POST", "/blanks/99/adjustments", ""),
  ("GET", "/designs", "designer clerk operator packer"),
  ("POST", "/designs", ""),
  ("PATCH", "/designs/99", ""),
  ("GET", "/orders", "designer clerk operator packer"),
  ("GET", "/orders/99", "designer clerk operator packer"),
  ("POST", "/orders", "clerk"),
  ("PATCH", "/orders/99", "clerk"),
  ("POST", "/orders/99/cancel", "clerk"),
  ("POST", "/orders/99/ship", "packer"),
  ("GET", "/plan", workers),
  ("GET", "/stock", workers),
  ("GET", "/runs", workers),
  ("GET", "/runs/99", workers),
  ("POST", "/runs", "operator"),
  ("POST", "/runs/99/finish", "operator"),
  ("GET", "/runs/99/prints", workers),
  ("POST", "/runs/99/prints", "operator"),
  ("POST", "/runs/99/late-prints", ""),
  ("GET", "/returns", workers),
  ("POST", "/returns", "packer"),
  ("POST", "/returns/99/inspection", "packer"),
  ("GET", "/write-offs", workers),
  ("POST", "/stock/write-offs", ""),
  ("POST", "/orders/99/write-offs", ""),
  ("GET", "/purchases", workers),
  ("GET", "/purchases/99", workers),
  ("POST", "/purchases", ""),
  ("PATCH", "/purchases/99", ""),
  ("POST", "/purchases/99/cancel", ""),
  ("GET", "/purchases/99/deliveries", workers),
  ("POST", "/purchases/99/deliveries", "packer"),
  ("GET", "/to-buy", workers),
]

test "each role is let into its own routes, and no others" {
  with_server(() => {
    people = Role.all.map(role => (role.name, hire(role.name, role.name).client))
    for (method, path, allowed) in routes {
      body = if method == "GET" { "" } else { `{}` }
      expect anonymous().call(method, path, body).status() == 401

      for (role, client) in people {
        status = client.call(method, path, body).status()
        if role == "manager" or allowed.words().has(role) {
          expect status is 200 | 400 | 404
        } else {
          expect status == 403
        }
      }
    }
  })
}

// Leaves an account, a blank, a design, and an open order, run and purchase, each with the id 2.
fn set_up_twos() -> shop.Person {
  designer = hire("ann", "designer")
  for name in ["Fox", "Owl"] {
    (design, blank) = (shop.add_design(name, designer), shop.add_blank(name, 5))
    _ = (shop.order(design, blank, 2), shop.buy([(blank, 5)]))
    _ = created(shop.print(shop.start_run(design), blank, 1))
  }

  designer
}

// Returns the paths of the routes that only read, or else the others, with those ids.
fn routes_on_twos(reads: Bool) -> List<(Text, Text)> {
  routes
    .filter(route => (route.0 == "GET") == reads)
    .map(((method, path, _)) => (method, path.replace("99", "2")))
}

fn read_everything() -> List<Text> {
  routes_on_twos(reads: true).map(((_, path)) => shop.admin().get(path).body)
}

test "every write refuses a body that it doesn't understand, and changes nothing" {
  with_server(() => {
    designer = set_up_twos()
    before = read_everything()
    var ignored = List<Text>()
    for (method, path) in routes_on_twos(reads: false) {
      for body in [`{"only":1}`, `{"only":null}`, `{}{}`, `[]`, `null`, `1`, `one`, ` `] {
        if shop.admin().call(method, path, body).status() != 400 { ignored.push_unique(path) }
      }
    }

    expect ignored == []
    expect read_everything() == before and designer.client.get("/orders").status() == 200
  })
}

// Each filter in README.md, with a value that it takes.
const filters: List<(Str, Str, Str)> = [
  ("/orders", "status", "waiting"),
  ("/orders", "design_id", "2"),
  ("/orders", "reference", "web-17"),
  ("/purchases", "status", "open"),
  ("/returns", "status", "passed"),
  ("/runs", "open", "true"),
  ("/stock", "design_id", "2"),
]

test "every list, and the plan, takes its own names in a query and refuses any other" {
  names: List<Str> = filters.map(filter => filter.1) + ["after", "limit", "Limit", "ref", "id"]
  with_server(() => {
    _ = set_up_twos()
    var ignored = List<Text>()
    for (_, path) in routes_on_twos(reads: true) {
      is_list = shop.admin().get(path).body.starts_with(`{"items":`)
      if not is_list and path != "/plan" { continue }

      var own = filters.filter(filter => filter.0 == path).map(filter => (filter.1, filter.2))
      if is_list { own += [("after", ""), ("limit", "1")] }
      valid = own.map(((name, value)) => "{name}={value}").join("&")
      expect shop.admin().get("{path}?{valid}").status() == 200

      for name in Set.of(names) {
        if is_list and name == "after" { continue }  // An empty one asks for the first page.
        var queries: List<Text> = ["{name}=", "{name}"]
        if own.all(each => each.0 != name) { queries += ["{name}=1", "{valid}&{name}=1"] }
        for query in queries {
          reply = shop.admin().get("{path}?{query}")
          if reply.status() != 400 or reply.text_at("field") != name { ignored.push_unique(path) }
        }
      }
    }

    expect ignored == []
  })
}

// A designer with two designs, whose orders are at each stage.
fn set_up_designer(name: Str) -> Customer {
  (designer, manager) = (hire(name, "designer"), hire("manager", "manager").client)
  blank = shop.add_blank(name, 14, reserve: 1)
  (design, other) = (shop.add_design(name, designer), shop.add_design("{name} 2", designer))
  sold = shop.sell(design, blank, 3)
  _ = shop.inspect(created(shop.send_back(sold)), true)
  _ = created(manager.post("/returns", json.object().put("order_id", sold).finish()))

  open = created(shop.place(design, blank, 3, reference: name, client: manager))
  _ = created(shop.print(shop.start_run(design), blank, 1, 1, manager))
  expect shop.change_order(open, blank, 3, manager).status() == 200

  // The other design has shirts to write off.
  ready = shop.order(other, blank, 1)
  run = shop.start_run(other)
  _ = created(shop.print(run, blank, 6, client: manager))
  product = json.object().put("design_id", other).put("blank_id", blank)
  _ = created(manager.post("/stock/write-offs", product.put("new_shirts", 1).finish()))
  _ = created(manager.post("/orders/{ready}/write-offs", `{"returned_shirts":0,"new_shirts":1}`))

  expect shop.ship(shop.order(other, blank, 1), blank, 1, manager).status() == 200

  // A search may change or cancel the order that's ready, so here's another to ship.
  _ = shop.order(other, blank, 1)

  // It's left with an order that needs a new run.
  _ = shop.finish_run(run)
  _ = created(shop.print_late(run, blank, 1, client: manager))
  _ = shop.order(other, shop.add_blank("{name} 2", 1), 1)

  // One purchase has room for any count that a test makes up, and the other is nearly complete.
  for quantity in [1_000_000, 3] {
    purchase = created(shop.try_buy([(blank, quantity)], client: manager))
    _ = created(shop.deliver(purchase, [(blank, 1, 1)], manager))
  }

  _ = designer.client.get("/orders/{open}")
  for list in ["/orders", "/designs"] {
    _ = designer.client.get("{list}?after={designer.client.get("{list}?limit=1").text_at("next")}")
  }

  Customer {
    people: [designer.client],
    staff: [manager],
    staff_only: [
      "/accounts/*", "/blanks/*", "/plan", "/stock/*", "/runs/*", "/returns/*", "/write-offs",
      "/purchases/*", "/to-buy", "POST /designs", "PATCH /designs/:id", "POST /orders/*",
      "PATCH /orders/:id",
    ],
  }
}

// This finds each route by itself, so it covers any that are added.
test "each route keeps designers apart" {
  set_time_limit(5m)
  access_test.run(with_server, set_up_designer)
}

test "no request panics, or gets as far as breaking one of the database's rules" (
  seed: request_search.Seed,
) {
  set_time_limit(5m)
  request_search.run(with_server, seed, set_up_designer)
}

// Ids are counted across the shop, so a gap in Bo's would show that there was another order or
// design (NOTES.md). So Ann has as many in both worlds, and the secret is what they are.
test "a designer can't tell what another's design is, or how it sells" {
  set_time_limit(5m)
  two_worlds.run(with_server, worlds => {
    (ann, bo) = (hire("ann", "designer"), hire("bo", "designer"))
    (medium, large) = (shop.add_blank("M", 3), shop.add_blank("L", 3))
    (fox, owl) = (shop.add_design("Fox", ann), shop.add_design("Owl", bo))
    _ = shop.order(owl, medium, 1)

    _ = worlds.secretly_either(
      owner: ann.client,
      outsiders: [bo.client, anonymous()],
      () => {
        _ = shop.add_design("Hare", ann, setup_cents: 900)
        shop.place(fox, medium, 9)  // That's more than there are blanks for.
      },
      () => {
        _ = shop.add_design("Wren", ann)
        shop.send_back(shop.sell(fox, large, 1))
      },
    )

    _ = shop.order(owl, medium, 2)
    worlds.also_get([
      "/orders?design_id={fox}",
      "/orders?status=waiting",
      "/orders?status=shipped",
      "/orders?limit=1",
      "/designs?limit=1",
    ])
  })
}

test "a designer can't tell another's order from one that doesn't exist" {
  set_time_limit(5m)
  two_worlds.run(with_server, worlds => {
    (ann, bo, medium) = (hire("ann", "designer"), hire("bo", "designer"), shop.add_blank("M", 3))
    (fox, owl) = (shop.add_design("Fox", ann), shop.add_design("Owl", bo))
    _ = shop.order(owl, medium, 1)
    _ = worlds.secretly(
      owner: ann.client,
      outsiders: [bo.client, anonymous()],
      () => shop.place(fox, medium, 1),
    )
    worlds.also_get(["/orders?design_id={fox}", "/orders?limit=1"])
  })
}
