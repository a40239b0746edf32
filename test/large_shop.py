#!/usr/bin/env python3
"""Sends the largest requests to a shop that's far larger than a small one, and prints their times."""
from harness import load, serving

# 1,000 designs on 60 blanks: 50,000 orders were shipped in the last
# ten weeks, and every design has one waiting. Another 10,000 wait for design 1 on blank 1.
HISTORY = """
set client_min_messages = error;
select setseed(0);
begin;
insert into account (name, role) values ('ann', 'designer');
insert into blank (color, size, cost_cents, reserve, on_hand)
  select 'color ' || n, 'M', 400, 10, 30000 from generate_series(1, 60) n;
insert into design (name, designer_id, setup_cents, print_cents)
  select 'design ' || n, 2, 2500, 200 from generate_series(1, 1000) n;
insert into shelf select design.id, blank.id, 0, 0 from design, blank;
insert into orders (design_id, blank_id, quantity, new_shirts, closed_as, placed_at)
  select 1 + floor(1000 * random() ^ 2), 1 + n % 60, 1, 1, 'shipped',
    now() - random() * interval '70 days'
  from generate_series(1, 50000) n;
insert into run (design_id, started_by, finished_at) select id, 1, now() from design order by id;
insert into print (run_id, design_id, blank_id, good, misprints, ahead, recorded_by)
  select design_id, design_id, blank_id, count(*), 0, 0, 1 from orders group by design_id, blank_id;
insert into adjustment (blank_id, change, recorded_by)
  select blank_id, 30000 + sum(good), 1 from print group by blank_id;
analyze;
commit;
insert into orders (design_id, blank_id, quantity) select id, 2, 1 from design;
insert into orders (design_id, blank_id, quantity) select 1, 1, 1 from generate_series(1, 10000);
analyze;
"""

# Later, 10,000 orders wait for design 1 on blank 3.
WAITING = """
insert into orders (design_id, blank_id, quantity) select 1, 3, 1 from generate_series(1, 10000);
"""

# Once they're filled, they all ship, come back and pass.
RETURNED = """
begin;
with shipped as (
  update orders set closed_as = 'shipped' where blank_id = 3 and status = 'ready' returning id)
insert into returns (order_id, design_id, blank_id, recorded_by) select id, 1, 3, 1 from shipped;
commit;
begin;
update returns set status = 'passed', inspected_by = 1 where blank_id = 3;
update shelf set returned_shirts = 10000 where design_id = 1 and blank_id = 3;
commit;
"""

with serving() as server:
    load(HISTORY)
    timed = server.timed

    plan = timed("GET", "/plan")
    assert len(plan["runs"]) == 1000
    lines = [line for run in plan["runs"] for line in run["lines"]]
    assert sum(line["for_orders"] for line in lines) == 11000
    for blank in timed("GET", "/blanks")["items"]:
        ahead = sum(line["ahead"] for line in lines if line["blank_id"] == blank["id"])
        assert 0 < ahead <= blank["spare"], (blank, ahead)

    assert timed("GET", "/to-buy")["items"] == []

    run = timed("POST", "/runs", {"design_id": 1})["id"]
    timed("GET", f"/runs/{run}")
    most = {"blank_id": 1, "good": 10000, "misprints": 10000}
    assert timed("POST", f"/runs/{run}/prints", most)["ahead"] == 0
    assert timed("POST", f"/runs/{run}/prints", {"blank_id": 1, "good": 9990})["ahead"] == 9990

    order = timed("POST", "/orders", {"design_id": 1, "blank_id": 1, "quantity": 10000})
    assert order["waiting"] == 10
    timed("POST", f"/orders/{order['id']}/cancel")
    order = timed("POST", "/orders", {"design_id": 1, "blank_id": 1, "quantity": 1})
    timed("POST", f"/orders/{order['id']}/ship")
    shirt = timed("POST", "/returns", {"order_id": order["id"]})
    timed("POST", f"/returns/{shirt['id']}/inspection", {"passed": True})
    timed("POST", "/blanks/1/adjustments", {"change": 1000000})
    for path in ("/orders?status=ready", "/designs", "/stock", "/runs?open=true", "/returns"):
        assert timed("GET", path)["items"]

    load(WAITING)
    late = f"/runs/{run}/late-prints"
    assert timed("POST", late, {**most, "blank_id": 3})["ahead"] == 0
    assert timed("POST", late, {"blank_id": 3, "good": 10000})["ahead"] == 10000

    load(RETURNED)
    shelf = {"design_id": 1, "blank_id": 3, "returned_shirts": 10000, "new_shirts": 10000}
    timed("POST", "/stock/write-offs", shelf)

    # The order loses all of its shirts twice, and the shelf can only refill it once.
    timed("POST", "/blanks/3/adjustments", {"change": 20000})
    for _ in range(2):
        timed("POST", late, {"blank_id": 3, "good": 10000})
    order = timed("POST", "/orders", {"design_id": 1, "blank_id": 3, "quantity": 10000})
    for waiting in (0, 10000):
        timed("POST", f"/orders/{order['id']}/write-offs", {"new_shirts": 10000})
        assert timed("GET", f"/orders/{order['id']}")["waiting"] == waiting
    assert len(timed("GET", "/write-offs")["items"]) == 3

    # It's filled again, and then changes size. It leaves its shirts to 10,000 other orders, and
    # takes all that the other shelf has.
    timed("POST", "/blanks/3/adjustments", {"change": 10000})
    timed("POST", late, {"blank_id": 3, "good": 10000})
    load(WAITING)
    changed = timed("PATCH", f"/orders/{order['id']}", {"blank_id": 1})
    assert (changed["returned_shirts"], changed["new_shirts"], changed["waiting"]) == (1, 9989, 10)
    assert timed("GET", "/blanks/3")["needed"] == 0
    assert timed("PATCH", f"/orders/{order['id']}", {"quantity": 1})["status"] == "ready"

    # The largest order ships as it was packed, and the design with the most orders changes hands.
    packed = {"blank_id": 1, "quantity": 10000}
    timed("POST", late, {"blank_id": 1, "good": 10})
    timed("PATCH", f"/orders/{order['id']}", packed)
    assert timed("POST", f"/orders/{order['id']}/ship", packed)["status"] == "shipped"
    timed("POST", f"/runs/{run}/finish", {})
    bea = timed("POST", "/accounts", {"name": "bea", "role": "designer"})["id"]
    timed("POST", f"/accounts/{bea}/token", {})
    assert timed("PATCH", "/designs/1", {"designer_id": bea})["designer_id"] == bea
