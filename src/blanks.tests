import keys
import server/scenarios
import ./shop { admin, test_keys, with_server }

with scenarios, Keys, keys.KeyChecks = test_keys()

test "a color and size is listed once, however it's spelled" {
  with_server(() => {
    added = admin().post("/blanks", `{"color":"Black","size":"M","cost_cents":400,"reserve":5}`)
    expect added.status() == 201 and added.int_at("on_hand") == 0

    for (body, status) in [
      (`{"color":"black","size":"m","cost_cents":400,"reserve":5}`, 409),
      (`{"color":"Black ","size":"M","cost_cents":400,"reserve":5}`, 400),
      (`{"color":"Black","size":"L","cost_cents":400,"reserve":-1}`, 400),
      (`{"color":"Black","size":"L","cost_cents":400,"reserve":0}`, 201),
    ] {
      expect admin().post("/blanks", body).status() == status
    }
  })
}
