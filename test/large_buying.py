#!/usr/bin/env python3
"""Sends the largest purchases and deliveries to a shop with 1,000 blanks, and prints their times."""
from harness import load, serving

MOST = 1_000_000

# 50,000 orders from the last eight weeks wait for 1,000 blanks, of which there are none. Each blank
# is on 20 open purchases of one, due on different days.
HISTORY = """
set client_min_messages = error;
select setseed(0);
begin;
insert into account (name, role) values ('ann', 'designer');
insert into blank (color, size, cost_cents, reserve, lead_days, case_size)
  select 'color ' || n, 'M', 400, 10, 365, 10000 from generate_series(1, 1000) n;
insert into design (name, designer_id, setup_cents, print_cents) values ('Fox', 2, 2500, 200);
insert into shelf select 1, id, 0, 0 from blank;
insert into orders (design_id, blank_id, quantity, placed_at)
  select 1, 1 + n % 1000, 1, now() - random() * interval '55 days' from generate_series(1, 50000) n;
insert into purchase (supplier, due_on, recorded_by)
  select 'Acme', date '2099-01-01' + n, 1 from generate_series(1, 200) n;
insert into purchase_line (purchase_id, position, blank_id, quantity)
  select id, n, 1 + id % 10 * 100 + n, 1 from purchase, generate_series(0, 99) n;
analyze;
commit;
"""

with serving() as server:
    load(HISTORY)
    timed = server.timed

    def lines(**counts):
        return [{"blank_id": blank, **counts} for blank in range(100, 0, -1)]

    assert [item["buy"] for item in timed("GET", "/to-buy")["items"]] == [10000] * 100
    assert len(server.every("/to-buy")) == 1000
    assert [len(each["lines"]) for each in timed("GET", "/purchases")["items"]] == [100] * 100
    assert [blank["incoming"] for blank in timed("GET", "/blanks")["items"]] == [20] * 100

    largest = {"supplier": "\U0001f455" * 100, "due_on": "9999-12-31", "lines": lines(quantity=MOST)}
    path, other = (f"/purchases/{timed('POST', '/purchases', largest)['id']}" for _ in range(2))
    assert timed("GET", "/to-buy")["items"][0]["blank_id"] == 101
    shortages = timed("GET", "/plan")["shortages"]
    assert [each.get("covered_on") for each in shortages] == ["9999-12-31"] * 100 + [None] * 900

    timed("POST", f"{path}/deliveries", {"lines": lines(good=MOST - 1, damaged=1)})
    assert timed("GET", path)["status"] == "complete"
    assert server.must("GET", "/blanks/1")["on_hand"] == MOST - 1

    for _ in range(100):
        server.must("POST", f"{other}/deliveries", {"lines": lines(good=1)})
    assert [len(each["lines"]) for each in timed("GET", f"{other}/deliveries")["items"]] == [100] * 100
    timed("PATCH", other, {"due_on": "2020-01-01"})
    timed("POST", f"{other}/cancel")
    assert len(timed("GET", "/purchases?status=canceled")["items"]) == 1
