import json
import keys
import tasks
import server/scenarios { Reply }
import ./shop { admin, on_hand, test_keys, with_server }

with scenarios, Keys, keys.KeyChecks = test_keys()

test "a color and size is listed once, however it's spelled" {
  with_server(() => {
    added = admin().post("/blanks", `{"color":"Black","size":"M","cost_cents":400,"reserve":5}`)
    expect added.status() == 201 and added.int_at("on_hand") == 0

    for (body, status) in [
      (`{"color":"black","size":"m","cost_cents":400,"reserve":5}`, 409),
      (`{"color":"Black ","size":"M","cost_cents":400,"reserve":5}`, 400),
      (`{"color":"Black","size":"L","cost_cents":400,"reserve":-1}`, 400),
      (`{"color":"Black","size":"L","cost_cents":400,"reserve":0}`, 201),
    ] {
      expect admin().post("/blanks", body).status() == status
    }
  })
}

fn list_blank(color: Str, size: Str) -> Reply {
  body = json.object().put("color", color).put("size", size)
  admin().post("/blanks", body.put("cost_cents", 400).put("reserve", 0).finish())
}

// Each pair differs in case, or in whether an accent was typed as a character of its own.
const spellings: List<(Str, Str)> = [
  ("\u{e9}cru", "e\u{301}cru"),
  ("Weiß", "WEISS"),
  ("καφές", "ΚΑΦΈΣ"),
]

test "a color or a size in any alphabet is listed once" {
  with_server(() => {
    for (first, second) in spellings {
      expect list_blank(first, "M").status() == 201 and list_blank("black", first).status() == 201
      expect list_blank(second, "M").status() == 409 and list_blank("black", second).status() == 409
      expect list_blank(second, "L").text_at("color") == second
    }

    expect list_blank("ecru", "M").status() == 201  // An accent still counts.
  })
}

test "when two managers list the same blank at once, it's listed once" {
  with_server(() => {
    for (first, second) in spellings {
      statuses = tasks.map([first, second], color => list_blank(color, "M").status())
      expect statuses.sorted() == [201, 409]
    }
  })
}

test "adjustments move the count, but never below zero" {
  with_server(() => {
    (medium, large) = (shop.add_blank("M", 10), shop.add_blank("L", 3))
    expect shop.conflict(shop.adjust(medium, -11)) == "out_of_blanks"
    expect shop.adjust(medium, -10).int_at("on_hand") == 0
    expect shop.adjust(medium, 4).int_at("on_hand") == 4
    expect shop.adjust(99, 4).status() == 404
    expect on_hand(large) == 3
    expect admin().get("/blanks").int_at("items.0.on_hand") == 4
  })
}

test "a blank's cost and reserve can be changed, and its count can't be set" {
  with_server(() => {
    path = "/blanks/{shop.add_blank("M", 10, reserve: 2)}"
    changed = admin().patch(path, `{"reserve":7}`)
    expect changed.int_at("reserve") == 7 and changed.int_at("cost_cents") == 400
    expect admin().patch(path, `{"cost_cents":450}`).int_at("cost_cents") == 450
    expect admin().patch(path, `{"on_hand":99}`).status() == 400
  })
}

fn buying_terms(blank: Reply) -> (Int, Int) {
  (blank.int_at("lead_days"), blank.int_at("case_size"))
}

test "a blank's lead time and case size have defaults, and can be set and changed" {
  with_server(() => {
    expect buying_terms(list_blank("black", "M")) == (7, 1)

    body = `{"color":"red","size":"M","cost_cents":400,"reserve":0,"lead_days":0,"case_size":12}`
    added = admin().post("/blanks", body)
    path = "/blanks/{shop.created(added)}"
    expect buying_terms(added) == (0, 12)
    expect buying_terms(admin().patch(path, `{"reserve":1}`)) == (0, 12)
    expect buying_terms(admin().patch(path, `{"lead_days":365}`)) == (365, 12)
    expect buying_terms(admin().patch(path, `{"case_size":10000}`)) == (365, 10_000)

    for (field, value) in [
      ("lead_days", -1),
      ("lead_days", 366),
      ("case_size", 0),
      ("case_size", 10_001),
    ] {
      expect admin().patch(path, json.object().put(field, value).finish()).status() == 400
      blank = json.object().put("color", "blue").put("size", "M").put("cost_cents", 400)
      expect admin().post("/blanks", blank.put("reserve", 0).put(field, value).finish()).status()
        == 400
    }

    expect buying_terms(admin().get(path)) == (365, 10_000)
  })
}
