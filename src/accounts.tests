import keys
import server/scenarios { anonymous }
import server/test_db
import ./database
import ./main
import ./shop { admin, hire, test_keys, with_server, with_token }

with scenarios, Keys, keys.KeyChecks = test_keys()

test "only managers hand out tokens, and a new token ends the last one" {
  with_server(() => {
    ann = hire("ann", "designer")
    path = "/accounts/{ann.id}/token"
    expect anonymous().post(path, "").status() == 401
    expect ann.client.post(path, "").status() == 403
    expect admin().post(path, "").status() == 201
    expect ann.client.post(path, "").status() == 401
  })
}

test "the admin is issued no token, since that wouldn't end ADMIN_TOKEN" {
  with_server(() => {
    for manager in [admin(), hire("max", "manager").client] {
      refused = manager.post("/accounts/1/token", "")
      expect refused.status() == 409 and refused.text_at("code") == "admin_token"
    }
  })
}

test "an upgrade ends a token that was issued to the admin, and no other" {
  inserts: List<Sql> = [
    "update account set token_hash = sha256('second') where id = 1",
    "insert into account (name, role, token_hash) values ('max', 'manager', sha256('maxs'))",
  ]

  test_db.run(main.main, database.Migrations.steps[..26], inserts: inserts, () => {
    expect with_token("max", "maxs").get("/accounts").status() == 200
    expect with_token("second", "second").get("/accounts").status() == 401
    expect admin().get("/accounts").status() == 200
  })
}

test "a manager who was hired can list the accounts, and no other role can" {
  with_server(() => {
    expect hire("max", "manager").client.get("/accounts").text_at("items.1.name") == "max"

    for role in ["designer", "clerk", "operator", "packer"] {
      expect hire("ann", role).client.get("/accounts").status() == 403
    }
  })
}
