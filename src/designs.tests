import json
import keys
import server/scenarios
import ./shop { admin, hire, test_keys, with_server }

with scenarios, Keys, keys.KeyChecks = test_keys()

test "a designer sees only their own designs, and the shop sees all" {
  with_server(() => {
    (ann, bo) = (hire("ann", "designer"), hire("bo", "designer"))
    _ = shop.add_design("Fox", ann)
    _ = shop.add_design("Owl", bo)

    listed = bo.client.get("/designs")
    expect listed.int_at("items.size") == 1 and listed.text_at("items.0.name") == "Owl"
    expect hire("pat", "packer").client.get("/designs").int_at("items.size") == 2
  })
}

test "a design belongs to a designer, and only a manager sets its costs" {
  with_server(() => {
    (ann, pat) = (hire("ann", "designer"), hire("pat", "packer"))
    body = json.object().put("name", "Fox").put("setup_cents", 1).put("print_cents", 1)
    expect admin().post("/designs", body.put("designer_id", pat.id).finish()).status() == 404

    path = "/designs/{shop.add_design("Fox", ann)}"
    expect ann.client.patch(path, `{"setup_cents":900}`).status() == 403
    expect admin().patch(path, `{"setup_cents":900}`).status() == 200
    listed = admin().get("/designs")
    expect listed.int_at("items.0.setup_cents") == 900
    expect listed.int_at("items.0.print_cents") == 200
  })
}
