#!/usr/bin/env python3
"""Eight workers buy, deliver, cancel and print on two copies at once. No blank may go astray."""
import random
from collections import Counter
from concurrent.futures import ThreadPoolExecutor
from contextlib import ExitStack

from harness import serving

WORKERS, TURNS, BLANKS = 8, 30, (1, 2, 3, 4)


def work(server, seed, purchases):
    """Returns a count, by blank, of what the server agreed to."""
    pick, done = random.Random(seed), Counter()

    def attempt(path, body=None, method="POST"):
        status, reply = server.call(method, path, body)
        assert status in (200, 201, 409), (path, status, reply)
        return None if status == 409 else reply

    def count(lines, *fields):
        for line in lines:
            done.update({(field, line["blank_id"]): line[field] for field in fields})

    for turn in range(TURNS):
        # Each request lists its blanks in another order, which mustn't deadlock.
        if turn % 4 == 0:
            lines = [{"blank_id": blank, "quantity": 6} for blank in pick.sample(BLANKS, 4)]
            body = {"supplier": "Acme", "due_on": "2099-01-10", "lines": lines}
            purchases.append(server.must("POST", "/purchases", body)["id"])
            count(lines, "quantity")

        path = f"/purchases/{pick.choice(purchases[-3:])}"
        lines = [
            {"blank_id": blank, "good": pick.randint(1, 2), "damaged": pick.randint(0, 1)}
            for blank in pick.sample(BLANKS, 3)
        ]
        if attempt(f"{path}/deliveries", {"lines": lines}):
            count(lines, "good", "damaged")
        if pick.random() < 0.1:
            attempt(path, {"due_on": "2099-02-01"}, "PATCH")
        if pick.random() < 0.1:
            attempt(f"{path}/cancel")

        blank = pick.choice(BLANKS)
        attempt("/orders", {"design_id": 1, "blank_id": blank, "quantity": 1})
        if attempt("/runs/1/prints", {"blank_id": blank, "good": 1}):
            done.update({("printed", blank): 1})
    return done


with ExitStack() as stack:
    servers = [stack.enter_context(serving(copy)) for copy in range(2)]
    first = servers[0]
    designer = first.must("POST", "/accounts", {"name": "ann", "role": "designer"})["id"]
    for size in ("S", "M", "L", "XL"):
        first.must("POST", "/blanks", {"color": "black", "size": size, "cost_cents": 400, "reserve": 2})
    design = {"name": "Fox", "designer_id": designer, "setup_cents": 2500, "print_cents": 200}
    first.must("POST", "/designs", design)
    first.must("POST", "/orders", {"design_id": 1, "blank_id": 1, "quantity": 1})
    first.must("POST", "/runs", {"design_id": 1})

    ids = []
    with ThreadPoolExecutor(WORKERS) as pool:
        counts = pool.map(lambda seed: work(servers[seed % 2], seed, ids), range(WORKERS))
        done = sum(counts, Counter())

    purchases = first.every("/purchases")
    assert sorted(ids) == [purchase["id"] for purchase in purchases]
    deliveries = [each for id in ids for each in first.every(f"/purchases/{id}/deliveries")]
    canceled = [purchase for purchase in purchases if purchase["status"] == "canceled"]
    assert canceled and len(deliveries) > 20, (len(canceled), len(deliveries))

    for blank in first.every("/blanks"):
        id = blank["id"]

        def total(holders, field):
            lines = [line for holder in holders for line in holder["lines"]]
            return sum(line[field] for line in lines if line["blank_id"] == id)

        for field in ("good", "damaged"):
            assert total(purchases, field) == total(deliveries, field) == done[field, id], (field, done)
        assert blank["on_hand"] == done["good", id] - done["printed", id], (blank, done)
        dropped = total(canceled, "quantity") - total(canceled, "good") - total(canceled, "damaged")
        arrived = done["good", id] + done["damaged", id]
        assert blank["incoming"] + arrived + dropped == done["quantity", id], (blank, done)
