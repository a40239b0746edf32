import keys
import server/scenarios { anonymous }
import ./shop { admin, hire, test_keys, with_server }

with scenarios, Keys, keys.KeyChecks = test_keys()

test "only managers hand out tokens, and a new token ends the last one" {
  with_server(() => {
    ann = hire("ann", "designer")
    path = "/accounts/{ann.id}/token"
    expect anonymous().post(path, "").status() == 401
    expect ann.client.post(path, "").status() == 403
    expect admin().post(path, "").status() == 201
    expect ann.client.post(path, "").status() == 401
  })
}

test "a manager who was hired can list the accounts, and no other role can" {
  with_server(() => {
    expect hire("max", "manager").client.get("/accounts").text_at("items.1.name") == "max"

    for role in ["designer", "clerk", "operator", "packer"] {
      expect hire("ann", role).client.get("/accounts").status() == 403
    }
  })
}
