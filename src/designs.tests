import json
import keys
import tasks
import server/scenarios { Reply, TestClient }
import ./shop { admin, hire, listed_ids, test_keys, with_server }

with scenarios, Keys, keys.KeyChecks = test_keys()

test "a designer sees only their own designs, and the shop sees all" {
  with_server(() => {
    (ann, bo) = (hire("ann", "designer"), hire("bo", "designer"))
    _ = shop.add_design("Fox", ann)
    _ = shop.add_design("Owl", bo)

    listed = bo.client.get("/designs")
    expect listed.int_at("items.size") == 1 and listed.text_at("items.0.name") == "Owl"
    expect hire("pat", "packer").client.get("/designs").int_at("items.size") == 2
  })
}

test "a design belongs to a designer, and only a manager sets its costs" {
  with_server(() => {
    (ann, pat) = (hire("ann", "designer"), hire("pat", "packer"))
    body = json.object().put("name", "Fox").put("setup_cents", 1).put("print_cents", 1)
    expect admin().post("/designs", body.put("designer_id", pat.id).finish()).status() == 404

    path = "/designs/{shop.add_design("Fox", ann)}"
    expect ann.client.patch(path, `{"setup_cents":900}`).status() == 403
    expect admin().patch(path, `{"setup_cents":900}`).status() == 200
    listed = admin().get("/designs")
    expect listed.int_at("items.0.setup_cents") == 900
    expect listed.int_at("items.0.print_cents") == 200
  })
}

fn give(design: Int, designer: Int, client: TestClient = admin()) -> Reply {
  client.patch("/designs/{design}", json.object().put("designer_id", designer).finish())
}

fn read_books() -> List<Text> {
  ["/orders", "/stock", "/runs", "/blanks", "/plan", "/to-buy"].map(path => admin().get(path).body)
}

test "a design that was given to the wrong designer can be moved, with all its orders" {
  with_server(() => {
    (ann, bea, clerk) = (hire("ann", "designer"), hire("bea", "designer"), hire("cy", "clerk"))
    (medium, large) = (shop.add_blank("M", 5), shop.add_blank("L", 5))
    (fox, owl) = (shop.add_design("Fox", ann, setup_cents: 2500), shop.add_design("Owl", ann))
    (shipped, waiting, owls) =
      (shop.sell(fox, medium, 1), shop.order(fox, medium, 1), shop.order(owl, medium, 1))
    _ = shop.created(shop.print(shop.start_run(fox), large, 1))
    (designs, books) = (admin().get("/designs").body, read_books())

    for id in [clerk.id, 1, 99] {
      body = json.object().put("designer_id", id).put("setup_cents", 900).finish()
      expect admin().patch("/designs/{fox}", body).status() == 404
    }

    expect admin().patch("/designs/{fox}", `{"designer_id":null}`).status() == 400
    expect give(99, bea.id).status() == 404
    for person in [ann, bea, clerk] { expect give(fox, bea.id, person.client).status() == 403 }
    expect admin().get("/designs").body == designs

    moved = give(fox, bea.id)
    expect moved.status() == 200 and moved.int_at("designer_id") == bea.id
    expect moved.int_at("setup_cents") == 2500
    expect listed_ids(bea.client.get("/designs")) == [fox]
      and listed_ids(bea.client.get("/orders")) == [shipped, waiting]
    expect listed_ids(ann.client.get("/designs")) == [owl]
      and listed_ids(ann.client.get("/orders")) == [owls]
    for id in [shipped, waiting] { expect ann.client.get("/orders/{id}").status() == 404 }
    expect read_books() == books

    both = json.object().put("designer_id", ann.id).put("setup_cents", 900).finish()
    expect admin().patch("/designs/{fox}", both).status() == 200
    expect ann.client.get("/designs").int_at("items.0.setup_cents") == 900
  })
}

// There are three designers and two designs, which are counted from 0.
type Designer = Int where 0 <= it <= 2
type Which = Int where 0 <= it <= 1
type Step = give(Which, Designer) | set_cost(Which) | order(Which) | sell(Which) | cancel(Which)
type Steps = List<Step> where it.size <= 8

test "each designer sees just the designs that are theirs now, and their orders" (steps: Steps) {
  set_time_limit(2m)
  with_server(() => {
    designers = ["ann", "bea", "cy"].map(name => hire(name, "designer"))
    designs = ["Fox", "Owl"].map(name => shop.add_design(name, designers[0]))
    (printed, unprinted) = (shop.add_blank("M", 99), shop.add_blank("L", 0))
    var owners = [0, 0], orders = List<(Int, Which)>()

    opening: List<Step> = [:sell(0), :order(1), :give(0, 1)]
    for step in opening + steps {
      match step {
        :give(which, to) => {
          expect give(designs[which], designers[to].id).status() == 200
          owners[which] = to
        }
        :set_cost(which) => shop.set("/designs/{designs[which]}", "print_cents", 300)
        :order(which) => orders.push((shop.order(designs[which], unprinted, 1), which))
        :sell(which) => orders.push((shop.sell(designs[which], printed, 1), which))
        :cancel(which) => {
          id = shop.order(designs[which], unprinted, 1)
          expect shop.cancel(id).status() == 200
          orders.push((id, which))
        }
      }

      for at, designer in designers {
        own = [0, 1].filter(which => owners[which] == at)
        expect listed_ids(designer.client.get("/designs")) == own.map(which => designs[which])
        expect listed_ids(designer.client.get("/orders"))
          == orders.filter(order => own.has(order.1)).map(order => order.0)
        for (id, which) in orders {
          expect designer.client.get("/orders/{id}").status()
            == if own.has(which) { 200 } else { 404 }
        }
      }
    }
  })
}

test "a change of costs doesn't undo a move that's made at the same time" {
  with_server(() => {
    (fox, bea) = (shop.two_designs().0, hire("bea", "designer"))
    statuses = tasks.map_index(2, i => {
      (if i == 0 {
        give(fox, bea.id)
      } else {
        admin().patch("/designs/{fox}", `{"setup_cents":900}`)
      }).status()
    })

    expect statuses == [200, 200]
      and bea.client.get("/designs").int_at("items.0.setup_cents") == 900
  })
}
