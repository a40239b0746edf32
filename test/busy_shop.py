#!/usr/bin/env python3
"""Eight workers use two copies of the server at once, and the books have to balance afterward."""
import random
from collections import Counter
from concurrent.futures import ThreadPoolExecutor
from contextlib import ExitStack

from harness import serving

WORKERS, TURNS, DELIVERED = 8, 40, 400


def work(server, seed):
    """Returns a count of what the server agreed to."""
    pick, done = random.Random(seed), Counter()

    def attempt(path, body=None):
        status, reply = server.call("POST", path, body)
        assert status in (200, 201, 409), (path, status, reply)
        return None if status == 409 else reply

    for _ in range(TURNS):
        design, good, misprints = pick.randint(1, 2), pick.randint(1, 3), pick.randint(0, 1)
        order = attempt("/orders", {"design_id": design, "blank_id": 1, "quantity": 2})
        # Each design's run has the design's id.
        path = f"/runs/{design}/{'late-prints' if pick.random() < 0.15 else 'prints'}"
        if report := attempt(path, {"blank_id": 1, "good": good, "misprints": misprints}):
            done.update(good=good, misprints=misprints, late=int(report["late"]))
        if pick.random() < 0.3:
            kind = pick.choice(["returned_shirts", "new_shirts"])
            if attempt("/stock/write-offs", {"design_id": design, "blank_id": 1, kind: 1}):
                done.update(write_offs=1)
            if attempt(f"/orders/{order['id']}/write-offs", {kind: 1}):
                done.update(write_offs=1)
        if not attempt(f"/orders/{order['id']}/ship"):
            attempt(f"/orders/{order['id']}/cancel")
        elif pick.random() < 0.3:
            shirt, passed = attempt("/returns", {"order_id": order["id"]}), pick.random() < 0.7
            attempt(f"/returns/{shirt['id']}/inspection", {"passed": passed})
            done.update(passed=int(passed))
    return done


with ExitStack() as stack:
    servers = [stack.enter_context(serving(copy)) for copy in range(2)]
    first = servers[0]
    designer = first.must("POST", "/accounts", {"name": "ann", "role": "designer"})["id"]
    first.must("POST", "/blanks", {"color": "black", "size": "M", "cost_cents": 400, "reserve": 50})
    first.must("POST", "/blanks/1/adjustments", {"change": DELIVERED})
    for name in ("Fox", "Owl"):
        design = {"name": name, "designer_id": designer, "setup_cents": 2500, "print_cents": 200}
        design_id = first.must("POST", "/designs", design)["id"]
        first.must("POST", "/orders", {"design_id": design_id, "blank_id": 1, "quantity": 1})
        first.must("POST", "/runs", {"design_id": design_id})

    with ThreadPoolExecutor(WORKERS) as pool:
        done = sum(pool.map(lambda seed: work(servers[seed % 2], seed), range(WORKERS)), Counter())

    assert done["good"] > 100 and done["late"] > 0 and done["write_offs"] > 0, done
    on_hand = first.must("GET", "/blanks/1")["on_hand"]
    assert on_hand == DELIVERED - done["good"] - done["misprints"], (on_hand, done)
    write_offs = first.every("/write-offs")
    assert len(write_offs) == done["write_offs"], (len(write_offs), done)
    holders = first.every("/orders") + first.every("/stock") + write_offs
    assert sum(each["new_shirts"] for each in holders) == done["good"]
    assert sum(each["returned_shirts"] for each in holders) == done["passed"]
