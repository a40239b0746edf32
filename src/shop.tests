// Helpers for scenes, which run the real server beside an empty database, on a simulated network
// and clock.
import json { Json }
import keys { FakeKeys }
import server/db { Schema }
import server/scenarios { Reply, TestClient, as_user }
import server/test_db
import ./database
import ./main

pub const admin_token: Str = "the admin's token for tests"

// The test database accepts any client, so its password is empty.
pub fn test_keys() -> FakeKeys {
  FakeKeys.with_keys([("DATABASE_URL", "".bytes), ("ADMIN_TOKEN", admin_token.bytes)])
}

pub fn with_server(scene: fn()) { test_db.run(main.main, database.Migrations.steps, scene) }

pub fn with_token(name: Str, token: Str) -> TestClient {
  as_user(name).with_header("authorization", "Bearer {token}")
}

pub fn admin() -> TestClient { with_token("admin", admin_token) }

// Returns the id of what a request has created.
pub fn created(reply: Reply) -> Int {
  expect reply.status() == 201
  reply.int_at("id")
}

// Returns the code of a refusal with 409.
pub fn conflict(reply: Reply) -> Text {
  expect reply.status() == 409
  reply.text_at("code")
}

// Returns the field that's named by a refusal with 400.
pub fn bad_field(reply: Reply) -> Text {
  expect reply.status() == 400
  reply.text_at("field")
}

// Returns the id of each item on a page.
pub fn listed_ids(page: Reply, field: Str = "id") -> List<Int> {
  json.parse(page.body).at("items").items().map(item => item.at(field).int())
}

pub data Person { id: Int, client: TestClient }

pub fn hire(name: Str, role: Str) -> Person {
  id = created(
    admin().post("/accounts", json.object().put("name", name).put("role", role).finish())
  )
  Person { id, client: with_token(name, admin().post("/accounts/{id}/token", "").text_at("token")) }
}

pub fn adjust(blank: Int, change: Int) -> Reply {
  admin().post("/blanks/{blank}/adjustments", json.object().put("change", change).finish())
}

// Sets one of the numbers of a blank or a design.
pub fn set(path: Str, field: Str, value: Int) {
  expect admin().patch(path, json.object().put(field, value).finish()).status() == 200
}

pub fn add_blank(size: Str, on_hand: Int, reserve: Int = 0, cost_cents: Int = 400) -> Int {
  body = json.object().put("color", "black").put("size", size).put("cost_cents", cost_cents)
  id = created(admin().post("/blanks", body.put("reserve", reserve).finish()))
  expect adjust(id, on_hand).status() == 200
  id
}

pub fn on_hand(blank: Int) -> Int { admin().get("/blanks/{blank}").int_at("on_hand") }

// Returns how many of a blank are on hand, needed and spare.
pub fn supply(blank: Int) -> (Int, Int, Int) {
  found = admin().get("/blanks/{blank}")
  (found.int_at("on_hand"), found.int_at("needed"), found.int_at("spare"))
}

pub fn add_design(
  name: Str,
  designer: Person,
  setup_cents: Int = 2500,
  print_cents: Int = 200,
) -> Int {
  body = json.object().put("name", name).put("designer_id", designer.id)
  costed = body.put("setup_cents", setup_cents).put("print_cents", print_cents)
  created(admin().post("/designs", costed.finish()))
}

pub fn two_designs() -> (Int, Int) {
  designer = hire("ann", "designer")
  (add_design("Fox", designer), add_design("Owl", designer))
}

data NewOrder is Json { design_id: Int, blank_id: Int, quantity: Int, reference: Text? }

pub fn place(
  design: Int,
  blank: Int,
  quantity: Int,
  reference: Str? = none,
  client: TestClient = admin(),
) -> Reply {
  sent = NewOrder { design_id: design, blank_id: blank, quantity, reference }
  client.post("/orders", json.encode(sent))
}

pub fn order(design: Int, blank: Int, quantity: Int, reference: Str? = none) -> Int {
  created(place(design, blank, quantity, reference))
}

data BlankAndQuantity is Json { blank_id: Int?, quantity: Int? }

// Sends only the fields that are given.
pub fn change_order(
  order_id: Int,
  blank: Int? = none,
  quantity: Int? = none,
  client: TestClient = admin(),
) -> Reply {
  client.patch("/orders/{order_id}", json.encode(BlankAndQuantity { blank_id: blank, quantity }))
}

// Returns how many returned and new shirts an order holds, and how many it's waiting for.
pub fn holds(order_id: Int) -> (Int, Int, Int) {
  found = admin().get("/orders/{order_id}")
  (found.int_at("returned_shirts"), found.int_at("new_shirts"), found.int_at("waiting"))
}

pub fn status(order_id: Int) -> Text { admin().get("/orders/{order_id}").text_at("status") }

// Describes the lines at a path in a reply, as in "5+2 M, 3 L", where 2 are extra copies.
fn describe_lines(reply: Reply, path: Str) -> Text {
  var parts = List<Text>()
  for at in 0..reply.int_at("{path}.size") {
    line = json.parse(reply.json_at("{path}.{at}"))
    ahead = line.at("ahead").int()
    extras = if ahead > 0 { "+{ahead}" } else { "" }
    parts.push("{line.at("for_orders").int()}{extras} {line.at("size").text()}")
  }

  parts.join(", ")
}

// Describes each run in the plan, as in "Owl: 5 M, 3 L".
pub fn planned() -> List<Text> {
  plan = admin().get("/plan")
  var runs = List<Text>()
  for at in 0..plan.int_at("runs.size") {
    runs.push("{plan.text_at("runs.{at}.name")}: {describe_lines(plan, "runs.{at}.lines")}")
  }

  runs
}

pub fn try_start(design: Int) -> Reply {
  admin().post("/runs", json.object().put("design_id", design).finish())
}

pub fn start_run(design: Int) -> Int { created(try_start(design)) }
pub fn finish_run(run: Int) -> Reply { admin().post("/runs/{run}/finish", "") }
pub fn sheet(run: Int) -> Text { describe_lines(admin().get("/runs/{run}"), "to_print") }

fn report_body(blank: Int, good: Int, misprints: Int) -> Text {
  json.object().put("blank_id", blank).put("good", good).put("misprints", misprints).finish()
}

pub fn print(
  run: Int,
  blank: Int,
  good: Int,
  misprints: Int = 0,
  client: TestClient = admin(),
) -> Reply {
  client.post("/runs/{run}/prints", report_body(blank, good, misprints))
}

pub fn print_late(
  run: Int,
  blank: Int,
  good: Int,
  misprints: Int = 0,
  client: TestClient = admin(),
) -> Reply {
  client.post("/runs/{run}/late-prints", report_body(blank, good, misprints))
}

// Returns how many returned and new shirts are on the shelf.
pub fn shelf(design: Int, blank: Int) -> (Int, Int) {
  listed = json.parse(admin().get("/stock?design_id={design}").body)
  for item in listed.at("items").items() {
    if item.at("blank_id").int() == blank {
      return (item.at("returned_shirts").int(), item.at("new_shirts").int())
    }
  }

  (0, 0)
}

// Says what was packed, by only the fields that are given. If neither is, it sends no body.
pub fn ship(
  order_id: Int,
  blank: Int? = none,
  quantity: Int? = none,
  client: TestClient = admin(),
) -> Reply {
  packed = json.encode(BlankAndQuantity { blank_id: blank, quantity })
  client.post("/orders/{order_id}/ship", if packed == `{}` { "" } else { packed })
}

pub fn cancel(order_id: Int) -> Reply { admin().post("/orders/{order_id}/cancel", "") }

// Takes an order that the shelf can't fill through a run of its own, and ships it.
pub fn sell(design: Int, blank: Int, quantity: Int) -> Int {
  id = order(design, blank, quantity)
  run = start_run(design)
  _ = created(print(run, blank, quantity))
  expect finish_run(run).status() == 200 and ship(id).status() == 200
  id
}

pub fn send_back(order_id: Int) -> Reply {
  admin().post("/returns", json.object().put("order_id", order_id).finish())
}

pub fn inspect(return_id: Int, passed: Bool) -> Reply {
  admin().post("/returns/{return_id}/inspection", json.object().put("passed", passed).finish())
}

pub fn write_off_shelf(design: Int, blank: Int, returned: Int = 0, new: Int = 0) -> Reply {
  body = json.object().put("design_id", design).put("blank_id", blank)
  counted = body.put("returned_shirts", returned).put("new_shirts", new)
  admin().post("/stock/write-offs", counted.finish())
}

pub fn write_off_order(order_id: Int, returned: Int = 0, new: Int = 0) -> Reply {
  body = json.object().put("returned_shirts", returned).put("new_shirts", new)
  admin().post("/orders/{order_id}/write-offs", body.finish())
}

// Returns a blank's `weekly`, `target` and `buy`, if it's listed.
pub fn advice(blank: Int) -> (Int, Int, Int)? {
  listed = json.parse(admin().get("/to-buy").body)
  for item in listed.at("items").items() {
    if item.at("blank_id").int() == blank {
      return (item.at("weekly").int(), item.at("target").int(), item.at("buy").int())
    }
  }

  none
}

data BoughtLine is Json { blank_id: Int, quantity: Int }

// Each line is a blank and a quantity.
pub fn try_buy(
  lines: [(Int, Int)],
  due_on: Str = "2099-01-10",
  client: TestClient = admin(),
) -> Reply {
  sent = lines.map(((blank_id, quantity)) => BoughtLine { blank_id, quantity })
  body = json.object().put("supplier", "Acme").put("due_on", due_on).put("lines", sent)
  client.post("/purchases", body.finish())
}

pub fn buy(lines: [(Int, Int)], due_on: Str = "2099-01-10") -> Int {
  created(try_buy(lines, due_on))
}

pub fn incoming(blank: Int) -> Int { admin().get("/blanks/{blank}").int_at("incoming") }

// Returns a purchase's status, and each line's quantity, good, damaged and outstanding.
pub fn bought(purchase: Int) -> (Text, List<(Int, Int, Int, Int)>) {
  found = json.parse(admin().get("/purchases/{purchase}").body)
  lines = found.at("lines").items().map(line => {
    (
      line.at("quantity").int(),
      line.at("good").int(),
      line.at("damaged").int(),
      line.at("outstanding").int(),
    )
  })

  (found.at("status").text(), lines)
}

data DeliveredLine is Json { blank_id: Int, good: Int, damaged: Int }

// Each line is a blank, and how many were good and damaged.
pub fn deliver(purchase: Int, lines: [(Int, Int, Int)], client: TestClient = admin()) -> Reply {
  sent = lines.map(((blank_id, good, damaged)) => DeliveredLine { blank_id, good, damaged })
  client.post("/purchases/{purchase}/deliveries", json.object().put("lines", sent).finish())
}

pub fn move_due_date(purchase: Int, due_on: Str) -> Reply {
  admin().patch("/purchases/{purchase}", json.object().put("due_on", due_on).finish())
}

pub fn cancel_purchase(purchase: Int) -> Reply { admin().post("/purchases/{purchase}/cancel", "") }
