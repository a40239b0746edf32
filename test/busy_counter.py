#!/usr/bin/env python3
"""Eight workers change the same orders on two copies at once. No shirt may go astray."""
import random
from collections import Counter
from concurrent.futures import ThreadPoolExecutor
from contextlib import ExitStack

from harness import serving

WORKERS, TURNS, BLANKS = 8, 30, (1, 2, 3)


def work(server, seed, placed):
    """Returns a count, by blank, of what the server agreed to."""
    pick, done = random.Random(seed), Counter()

    def attempt(path, body=None, method="POST"):
        status, reply = server.call(method, path, body)
        assert status in (200, 201, 409), (path, status, reply)
        return None if status == 409 else reply

    def recent_order():
        return f"/orders/{pick.choice(placed[-10:])['id']}"

    for turn in range(TURNS):
        if turn % 4 == 0:
            body = {"design_id": 1, "blank_id": pick.choice(BLANKS), "quantity": 2}
            placed.append(server.must("POST", "/orders", {**body, "reference": f"{seed}-{turn}"}))

        fields = [("blank_id", pick.choice(BLANKS)), ("quantity", pick.randint(1, 4))]
        change = dict(pick.sample(fields, pick.randint(1, 2)))
        if changed := attempt(recent_order(), change, "PATCH"):
            assert change.items() <= changed.items(), (change, changed)
            done.update(changes=1)

        blank = pick.choice(BLANKS)
        if pick.random() < 0.7 and attempt("/runs/1/prints", {"blank_id": blank, "good": 1}):
            done.update({("printed", blank): 1})
        if pick.random() < 0.2:
            attempt(f"{recent_order()}/write-offs", {"new_shirts": 1})
        if pick.random() < 0.1:
            attempt(f"{recent_order()}/{pick.choice(['ship', 'cancel'])}")

        # A packer packs what an order was for when they read it.
        if pick.random() < 0.1:
            path = recent_order()
            read = server.must("GET", path)
            packed = {field: read[field] for field in ("blank_id", "quantity")}
            if attempt(f"{path}/ship", packed):
                assert packed.items() <= server.must("GET", path).items(), packed
    return done


with ExitStack() as stack:
    servers = [stack.enter_context(serving(copy)) for copy in range(2)]
    first = servers[0]
    designer = first.must("POST", "/accounts", {"name": "ann", "role": "designer"})["id"]
    for size in ("S", "M", "L"):
        body = {"color": "black", "size": size, "cost_cents": 400, "reserve": 0}
        blank_id = first.must("POST", "/blanks", body)["id"]
        first.must("POST", f"/blanks/{blank_id}/adjustments", {"change": 1000})
    design = {"name": "Fox", "designer_id": designer, "setup_cents": 2500, "print_cents": 200}
    first.must("POST", "/designs", design)
    body = {"design_id": 1, "blank_id": 1, "quantity": 1, "reference": "first"}
    placed = [first.must("POST", "/orders", body)]
    first.must("POST", "/runs", {"design_id": 1})

    with ThreadPoolExecutor(WORKERS) as pool:
        counts = pool.map(lambda seed: work(servers[seed % 2], seed, placed), range(WORKERS))
        done = sum(counts, Counter())

    def identity(order):
        return [order[field] for field in ("id", "reference", "design_id", "placed_at")]

    assert done["changes"] > 100, done
    orders, shelves = first.every("/orders"), first.every("/stock")
    assert sorted(map(identity, placed)) == list(map(identity, orders))

    holders = orders + shelves + first.every("/write-offs")
    for blank in first.every("/blanks"):

        def total(rows, field):
            return sum(row[field] for row in rows if row["blank_id"] == blank["id"])

        printed = done["printed", blank["id"]]
        assert total(holders, "new_shirts") == printed == 1000 - blank["on_hand"], (blank, done)
        assert blank["needed"] == total(orders, "waiting"), blank
        assert blank["needed"] == 0 or total(shelves, "new_shirts") == 0, blank
