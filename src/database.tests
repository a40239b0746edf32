// The database has to refuse these writes by itself, since no route sends them.
import keys
import sql
import server/db { Db }
import server/scenarios
import server/test_db
import ./database
import ./main
import ./shop { admin, created, order, test_keys, with_server }

with scenarios, Keys, keys.KeyChecks = test_keys()

fn expect_broken(rule: Str, statements: [Sql]) {
  with db.Pool = db.new_pool(), Db = test_db.of_scene() {
    db.transaction(
      tx => for statement in statements { tx.execute(db.unchecked(statement)) }
    ) catch e {
      expect "{e.detail()}".contains(rule)
      return
    }
  }

  panic("the database accepted the write")
}

fn print_row(good: Int, misprints: Int) -> Sql {
  """
    insert into print (run_id, design_id, blank_id, good, misprints, ahead, recorded_by)
    values (1, 1, 1, {good}, {misprints}, 0, 1)
    """
}

test "the database refuses a write that breaks a rule" {
  with_server(() => {
    // This leaves three blanks: two for an order, and one in reserve.
    ((fox, owl), medium) = (shop.two_designs(), shop.add_blank("M", 4, reserve: 1))
    _ = created(shop.send_back(shop.sell(fox, medium, 1)))
    _ = order(owl, medium, 2)
    take_blank: Sql = "update blank set on_hand = on_hand - 1"
    shelve_new: Sql = "update shelf set new_shirts = 1 where design_id = 1"
    shelve_return: Sql = "update shelf set returned_shirts = 1 where design_id = 1"

    expect_broken("blanks_are_accounted_for", [take_blank])
    expect_broken("only_spare_blanks_go_ahead_unless_late", [
      take_blank,
      print_row(1, 0),
      shelve_new,
    ])
    expect_broken("only_spare_blanks_go_ahead_unless_late", [take_blank, print_row(0, 1)])
    expect_broken("new_shirts_are_accounted_for", [shelve_new])
    expect_broken("new_shirts_are_accounted_for", [
      "update orders set new_shirts = 1 where design_id = 2",
    ])
    expect_broken("passed_returns_are_accounted_for", [shelve_return])
    expect_broken("no_order_waits_beside_stock", [
      "update returns set status = 'passed', inspected_by = 1",
      shelve_return,
      "insert into orders (design_id, blank_id, quantity) values (1, 1, 1)",
    ])
  })
}

fn late_misprint_row(recorded_by: Int) -> Sql {
  """
    insert into print (run_id, design_id, blank_id, good, misprints, ahead, late, recorded_by)
    values (1, 1, 1, 0, 1, 0, true, {recorded_by})
    """
}

test "the database refuses a late report that takes no blank, or the reserve without a manager" {
  with_server(() => {
    ((fox, _), medium) = (shop.two_designs(), shop.add_blank("M", 2, reserve: 1))
    _ = shop.sell(fox, medium, 1)

    expect_broken("blanks_are_accounted_for", [late_misprint_row(1)])
    expect_broken("only_spare_blanks_go_ahead_unless_late", [
      "update blank set on_hand = 0",
      late_misprint_row(shop.hire("olly", "operator").id),
    ])
  })
}

test "the database refuses to store a token for the admin" {
  with_server(() => {
    expect_broken("admin_has_no_stored_token", ["update account set token_hash = sha256('second')"])
  })
}

fn return_row(order_id: Int, status: Str, inspected_by: Int?) -> Sql {
  """
    insert into returns (order_id, design_id, blank_id, recorded_by, status, inspected_by)
    select id, design_id, blank_id, 1, {status}, {inspected_by} from orders where id = {order_id}
    """
}

// Each of these leaves the totals right.
test "the database refuses to rewrite a report, or to get around an inspection" {
  with_server(() => {
    // Only the reserve is left. Order 1's shirt came back and failed, order 2's is with its buyer,
    // and order 3 is waiting.
    ((fox, owl), medium) = (shop.two_designs(), shop.add_blank("M", 3, reserve: 1))
    _ = shop.inspect(created(shop.send_back(shop.sell(fox, medium, 1))), false)
    _ = shop.sell(fox, medium, 1)
    _ = order(owl, medium, 1)
    shelve_new: Sql = "update shelf set new_shirts = 1 where design_id = 1"
    shelve_return: Sql = "update shelf set returned_shirts = 1 where design_id = 1"

    expect_broken("print_is_final", [
      "update print set good = 2 where id = 1",
      "update blank set on_hand = 0",
      shelve_new,
    ])
    expect_broken("closed_order_is_final", [
      "update orders set closed_as = 'canceled', new_shirts = 0 where id = 2",
      shelve_new,
    ])
    expect_broken("order_is_kept", ["delete from orders where id = 2", shelve_new])
    expect_broken("return_awaits_inspection", [return_row(2, "passed", 1), shelve_return])
    expect_broken("inspection_is_final", ["update returns set status = 'passed'", shelve_return])
    expect_broken("return_is_kept", ["delete from returns"])
    expect_broken("only_shipped_shirts_come_back", [return_row(1, "uninspected", none)])
    expect_broken("only_shipped_shirts_come_back", [return_row(3, "uninspected", none)])

    _ = created(shop.send_back(2))
    expect_broken("inspection_is_final", ["update returns set order_id = 1 where order_id = 2"])
    misprint = created(shop.print(shop.start_run(owl), medium, 0, misprints: 1))
    expect_broken("print_is_kept", [
      "delete from print where id = {misprint}",
      "update blank set on_hand = 1",
    ])
  })
}

fn write_off_row(returned: Int, new: Int) -> Sql {
  """
    insert into write_off (design_id, blank_id, returned_shirts, new_shirts, recorded_by)
    values (1, 1, {returned}, {new}, 1)
    """
}

test "the database refuses to lose a shirt with no write-off, or to count or undo one wrongly" {
  with_server(() => {
    // One new shirt is written off, which leaves one of each kind on the shelf.
    ((fox, _), medium) = (shop.two_designs(), shop.add_blank("M", 3))
    sold = order(fox, medium, 1)
    _ = shop.print(shop.start_run(fox), medium, 3)
    _ = shop.ship(sold)
    _ = shop.inspect(created(shop.send_back(sold)), true)
    _ = created(shop.write_off_shelf(fox, medium, new: 1))

    expect_broken("new_shirts_are_accounted_for", ["update shelf set new_shirts = 0"])
    expect_broken("new_shirts_are_accounted_for", [write_off_row(0, 1)])
    expect_broken("passed_returns_are_accounted_for", ["update shelf set returned_shirts = 0"])
    expect_broken("passed_returns_are_accounted_for", [write_off_row(1, 0)])
    expect_broken("write_off_is_final", [
      "update write_off set new_shirts = 2",
      "update shelf set new_shirts = 0",
    ])
    expect_broken("write_off_is_kept", ["delete from write_off", "update shelf set new_shirts = 2"])
  })
}

test "books from before write-offs and late reports can be put right after an upgrade" {
  // 100 good prints were typed for 10. The rows only add up together, so they are one statement.
  inserts: List<Sql> = [
    """
      do $$ begin
      insert into account (name, role) values ('ann', 'designer');
      insert into design (name, designer_id, setup_cents, print_cents) values ('Fox', 2, 2500, 200);
      insert into blank (color, size, cost_cents, reserve, on_hand) values ('black', 'M', 400, 5, 100);
      insert into adjustment (blank_id, change, recorded_by) values (1, 200, 1);
      insert into shelf values (1, 1, 0, 90);
      insert into orders (design_id, blank_id, quantity, new_shirts) values (1, 1, 10, 10);
      insert into run (design_id, started_by, finished_at) values (1, 1, now());
      insert into print (run_id, design_id, blank_id, good, misprints, ahead, recorded_by)
        values (1, 1, 1, 100, 0, 90, 1);
      end $$
      """,
  ]

  test_db.run(main.main, database.before_write_offs, inserts: inserts, () => {
    _ = created(shop.write_off_shelf(1, 1, new: 90))
    _ = created(shop.print_late(1, 1, 0, misprints: 100))
    reports = admin().get("/runs/1/prints")
    expect reports.json_at("items.0.late") == "false" and reports.json_at("items.1.late") == "true"
    expect shop.shelf(1, 1) == (0, 0) and shop.on_hand(1) == 0
  })
}

test "a blank from before purchases has the default terms, and can be bought, after an upgrade" {
  inserts: List<Sql> = [
    """
      do $$ begin
      insert into blank (color, size, cost_cents, reserve, on_hand) values ('black', 'M', 400, 5, 2);
      insert into adjustment (blank_id, change, recorded_by) values (1, 2, 1);
      end $$
      """,
  ]

  test_db.run(main.main, database.before_purchases, inserts: inserts, () => {
    blank = admin().get("/blanks/1")
    expect (blank.int_at("lead_days"), blank.int_at("case_size")) == (7, 1)
    _ = created(shop.deliver(shop.buy([(1, 9)]), [(1, 4, 1)]))
    expect shop.on_hand(1) == 6 and shop.incoming(1) == 4
  })
}

test "the database refuses to lose a bought blank, or to put any but a good one on hand" {
  with_server(() => {
    // Of ten, three came good and two damaged.
    medium = shop.add_blank("M", 0)
    _ = created(shop.deliver(shop.buy([(medium, 10)]), [(medium, 3, 2)]))

    expect_broken("blanks_are_accounted_for", ["update blank set on_hand = 5"])
    expect_broken("blanks_are_accounted_for", [
      "insert into delivery_line values (1, 1, 1, 1, 1, 0)",
      "update purchase_line set good = 4",
    ])
    expect_broken("deliveries_add_up", ["update purchase_line set good = 4"])
    expect_broken("deliveries_add_up", ["insert into delivery_line values (1, 1, 1, 1, 0, 1)"])
    expect_broken("no_more_than_was_bought", [
      "insert into delivery_line values (1, 1, 1, 1, 0, 6)",
      "update purchase_line set damaged = 8",
    ])
    expect_broken("purchase_status_follows_lines", ["update purchase set status = 'complete'"])
    expect_broken("purchase_status_follows_lines", ["update purchase_line set canceled = 1"])
    expect_broken("delivery_is_final", [
      "update delivery_line set damaged = 0",
      "update purchase_line set damaged = 0",
    ])
    expect_broken("delivery_is_kept", [
      "delete from delivery_line",
      "update purchase_line set good = 0, damaged = 0",
      "update blank set on_hand = 0",
    ])
  })
}

test "the database refuses to reopen a purchase, or to change what was bought" {
  with_server(() => {
    (medium, large) = (shop.add_blank("M", 0), shop.add_blank("L", 0))
    _ = shop.cancel_purchase(shop.buy([(medium, 10)]))
    _ = shop.buy([(medium, 10), (large, 10)])

    expect_broken("closed_purchase_is_final", ["update purchase set due_on = due_on + 1"])
    expect_broken("purchase_line_is_final", [
      "insert into delivery (purchase_id, recorded_by) values (1, 1)",
      "insert into delivery_line select id, 0, 1, 1, 0, 1 from delivery",
      "update purchase_line set damaged = 1, canceled = 9 where purchase_id = 1",
    ])
    expect_broken("purchase_line_is_final", [
      "update purchase_line set quantity = 9 where purchase_id = 2",
    ])
    expect_broken("purchase_line_is_kept", ["delete from purchase_line where blank_id = 2"])
  })
}

test "the database refuses to make an order into another, or to change its age" {
  with_server(() => {
    ((fox, owl), medium) = (shop.two_designs(), shop.add_blank("M", 0))
    _ = (order(fox, medium, 1), order(owl, medium, 1))

    changes: List<Sql> = [
      "update orders set id = 9 where id = 1",
      "update orders set design_id = 2 where id = 1",
      "update orders set reference = 'web-17' where id = 1",
      "update orders set placed_at = placed_at + interval '1 second' where id = 1",
    ]

    for change in changes { expect_broken("order_stays_the_same_order", [change]) }
  })
}

test "the database refuses a write-off from an order that isn't for those shirts" {
  with_server(() => {
    // Order 1 has a Fox on M, and another is on the shelf. Order 4 doesn't exist.
    ((fox, owl), medium, large) =
      (shop.two_designs(), shop.add_blank("M", 3), shop.add_blank("L", 0))
    _ = (order(fox, medium, 1), order(fox, large, 1), order(owl, medium, 1))
    _ = created(shop.print(shop.start_run(fox), medium, 2))

    for order_id in [2, 3, 4] {
      expect_broken("write_off_matches_its_order", [
        """
          insert into write_off
            (design_id, blank_id, order_id, returned_shirts, new_shirts, recorded_by)
          values (1, 1, {order_id}, 0, 1, 1)
          """,
        "update shelf set new_shirts = 0",
      ])
    }
  })
}
