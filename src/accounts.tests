import keys
import server/scenarios { anonymous, start }
import server/test_db
import ./database
import ./main
import ./shop { admin, admin_token, hire, test_keys, with_server, with_token }

with scenarios, Keys, keys.KeyChecks = test_keys()

test "only managers hand out tokens, and a new token ends the last one" {
  with_server(() => {
    ann = hire("ann", "designer")
    path = "/accounts/{ann.id}/token"
    expect anonymous().post(path, "").status() == 401
    expect ann.client.post(path, "").status() == 403
    expect admin().post(path, "").status() == 201
    expect ann.client.post(path, "").status() == 401
  })
}

test "a retry gets a new token, which outlasts the token of the manager who asked for it" {
  with_server(() => {
    boss = hire("max", "manager")
    clerk = shop.created(boss.client.post("/accounts", `{"name":"cy","role":"clerk"}`))
    keyed = boss.client.with_header("idempotency-key", "k")
    tokens = List.filled_by(2, _ => keyed.post("/accounts/{clerk}/token", "").text_at("token"))
    expect admin().post("/accounts/{boss.id}/token", "").status() == 201

    expect boss.client.get("/orders").status() == 401
    expect tokens.map(token => with_token("cy", token).get("/orders").status()) == [401, 200]
  })
}

test "the admin is issued no token, since that wouldn't end ADMIN_TOKEN" {
  with_server(() => {
    for manager in [admin(), hire("max", "manager").client] {
      expect shop.conflict(manager.post("/accounts/1/token", "")) == "admin_token"
    }
  })
}

test "an upgrade ends a token that was issued to the admin, and no other" {
  inserts: List<Sql> = [
    "update account set token_hash = sha256('second') where id = 1",
    "insert into account (name, role, token_hash) values ('max', 'manager', sha256('maxs'))",
  ]

  test_db.run(main.main, database.before_admin_token_rule, inserts: inserts, () => {
    expect with_token("max", "maxs").get("/accounts").status() == 200
    expect with_token("second", "second").get("/accounts").status() == 401
    expect admin().get("/accounts").status() == 200
  })
}

test "a manager who was hired can list the accounts, and no other role can" {
  with_server(() => {
    expect hire("max", "manager").client.get("/accounts").text_at("items.1.name") == "max"

    for role in ["designer", "clerk", "operator", "packer"] {
      expect hire("ann", role).client.get("/accounts").status() == 403
    }
  })
}

// The admin is account 1, and the others have no token at first.
type AccountId = Int where 1 <= it <= 3
type TokenStep = issue(AccountId) | change_setting
type TokenSteps = List<TokenStep> where it.size <= 8

test "only the latest token of each account works, however it was replaced" (steps: TokenSteps) {
  with_server(() => {
    for body in [`{"name":"max","role":"manager"}`, `{"name":"ann","role":"designer"}`] {
      _ = shop.created(admin().post("/accounts", body))
    }

    var setting: Text = admin_token, issued: List<(Int, Text)> = [(1, admin_token)]
    for at, step in steps {
      match step {
        :issue(id) => {
          reply = with_token("admin", setting).post("/accounts/{id}/token", "")
          if id != 1 or reply.status() != 409 { issued.push((id, reply.text_at("token"))) }
        }
        :change_setting => {
          setting = "{admin_token}, after step {at}"
          Keys.put("ADMIN_TOKEN", setting.bytes)
          start([])
          issued.push((1, setting))
        }
      }

      for place, (id, token) in issued {
        is_latest = issued[place + 1..].all(later => later.0 != id)
        expect with_token("holder", token).get("/designs").status()
          == if is_latest { 200 } else { 401 }
      }
    }
  })
}
