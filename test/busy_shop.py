#!/usr/bin/env python3
"""Eight workers use two copies of the server at once, and the books have to balance afterward."""
import random
from collections import Counter

from harness import crowd, open_shop, serving, start_run

TURNS, ON_HAND = 40, 400


def work(server, seed):
    """Returns a count of what the server agreed to."""
    pick, done = random.Random(seed), Counter()

    for _ in range(TURNS):
        design, good, misprints = pick.randint(1, 2), pick.randint(1, 3), pick.randint(0, 1)
        order = server.attempt("POST", "/orders", {"design_id": design, "blank_id": 1, "quantity": 2})
        # Each design's run has the design's id.
        path = f"/runs/{design}/{'late-prints' if pick.random() < 0.15 else 'prints'}"
        printed = {"blank_id": 1, "good": good, "misprints": misprints}
        if report := server.attempt("POST", path, printed):
            done.update(good=good, misprints=misprints, late=int(report["late"]))
        if pick.random() < 0.3:
            kind = pick.choice(["returned_shirts", "new_shirts"])
            from_shelf = {"design_id": design, "blank_id": 1, kind: 1}
            if server.attempt("POST", "/stock/write-offs", from_shelf):
                done.update(write_offs=1)
            if server.attempt("POST", f"/orders/{order['id']}/write-offs", {kind: 1}):
                done.update(write_offs=1)
        if not server.attempt("POST", f"/orders/{order['id']}/ship"):
            server.attempt("POST", f"/orders/{order['id']}/cancel")
        elif pick.random() < 0.3:
            shirt = server.attempt("POST", "/returns", {"order_id": order["id"]})
            passed = pick.random() < 0.7
            server.attempt("POST", f"/returns/{shirt['id']}/inspection", {"passed": passed})
            done.update(passed=int(passed))
    return done


with serving(0) as first, serving(1) as second:
    open_shop(first, ["M"], on_hand=ON_HAND, reserve=50, designs=["Fox", "Owl"])
    for design_id in (1, 2):
        start_run(first, design_id)
    done = crowd([first, second], work)

    assert done["good"] > 100 and done["late"] > 0 and done["write_offs"] > 0, done
    on_hand = first.must("GET", "/blanks/1")["on_hand"]
    assert on_hand == ON_HAND - done["good"] - done["misprints"], (on_hand, done)
    write_offs = first.every("/write-offs")
    assert len(write_offs) == done["write_offs"], (len(write_offs), done)
    holders = first.every("/orders") + first.every("/stock") + write_offs
    assert sum(each["new_shirts"] for each in holders) == done["good"]
    assert sum(each["returned_shirts"] for each in holders) == done["passed"]
