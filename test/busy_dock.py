#!/usr/bin/env python3
"""Eight workers buy, deliver, cancel and print on two copies at once. No blank may go astray."""
import random
from collections import Counter

from harness import crowd, open_shop, serving, start_run

TURNS, BLANKS = 30, (1, 2, 3, 4)


def work(server, seed, purchases):
    """Returns a count, by blank, of what the server agreed to."""
    pick, done = random.Random(seed), Counter()

    def count(lines, *fields):
        for line in lines:
            done.update({(field, line["blank_id"]): line[field] for field in fields})

    for turn in range(TURNS):
        # Each request lists its blanks in another order, which mustn't deadlock.
        if turn % 4 == 0:
            lines = [{"blank_id": blank, "quantity": 6} for blank in pick.sample(BLANKS, 4)]
            body = {"supplier": "Acme", "due_on": "2099-01-10", "lines": lines}
            purchases.append(server.must("POST", "/purchases", body)["id"])
            count(lines, "quantity")

        path = f"/purchases/{pick.choice(purchases[-3:])}"
        lines = [
            {"blank_id": blank, "good": pick.randint(1, 2), "damaged": pick.randint(0, 1)}
            for blank in pick.sample(BLANKS, 3)
        ]
        if server.attempt("POST", f"{path}/deliveries", {"lines": lines}):
            count(lines, "good", "damaged")
        if pick.random() < 0.1:
            server.attempt("PATCH", path, {"due_on": "2099-02-01"})
        if pick.random() < 0.1:
            server.attempt("POST", f"{path}/cancel")

        blank = pick.choice(BLANKS)
        server.attempt("POST", "/orders", {"design_id": 1, "blank_id": blank, "quantity": 1})
        if server.attempt("POST", "/runs/1/prints", {"blank_id": blank, "good": 1}):
            done.update({("printed", blank): 1})
    return done


with serving(0) as first, serving(1) as second:
    open_shop(first, ["S", "M", "L", "XL"], reserve=2)
    start_run(first, 1)
    ids = []
    done = crowd([first, second], work, ids)

    purchases = first.every("/purchases")
    assert sorted(ids) == [purchase["id"] for purchase in purchases]
    deliveries = [each for id in ids for each in first.every(f"/purchases/{id}/deliveries")]
    canceled = [purchase for purchase in purchases if purchase["status"] == "canceled"]
    assert canceled and len(deliveries) > 20, (len(canceled), len(deliveries))

    for blank in first.every("/blanks"):
        id = blank["id"]

        def total(holders, field):
            lines = [line for holder in holders for line in holder["lines"]]
            return sum(line[field] for line in lines if line["blank_id"] == id)

        for field in ("good", "damaged"):
            assert total(purchases, field) == total(deliveries, field) == done[field, id], (field, done)
        assert blank["on_hand"] == done["good", id] - done["printed", id], (blank, done)
        dropped = total(canceled, "quantity") - total(canceled, "good") - total(canceled, "damaged")
        arrived = done["good", id] + done["damaged", id]
        assert blank["incoming"] + arrived + dropped == done["quantity", id], (blank, done)
