#!/usr/bin/env python3
"""Eight workers change the same orders on two copies at once. No shirt may go astray."""
import random
from collections import Counter

from harness import crowd, open_shop, serving, start_run

TURNS, BLANKS = 30, (1, 2, 3)


def work(server, seed, placed):
    """Returns a count, by blank, of what the server agreed to."""
    pick, done = random.Random(seed), Counter()

    def recent_order():
        return f"/orders/{pick.choice(placed[-10:])['id']}"

    for turn in range(TURNS):
        if turn % 4 == 0:
            body = {"design_id": 1, "blank_id": pick.choice(BLANKS), "quantity": 2}
            placed.append(server.must("POST", "/orders", {**body, "reference": f"{seed}-{turn}"}))

        fields = [("blank_id", pick.choice(BLANKS)), ("quantity", pick.randint(1, 4))]
        change = dict(pick.sample(fields, pick.randint(1, 2)))
        if changed := server.attempt("PATCH", recent_order(), change):
            assert change.items() <= changed.items(), (change, changed)
            done.update(changes=1)

        blank = pick.choice(BLANKS)
        report = {"blank_id": blank, "good": 1}
        if pick.random() < 0.7 and server.attempt("POST", "/runs/1/prints", report):
            done.update({("printed", blank): 1})
        if pick.random() < 0.2:
            server.attempt("POST", f"{recent_order()}/write-offs", {"new_shirts": 1})
        if pick.random() < 0.1:
            server.attempt("POST", f"{recent_order()}/{pick.choice(['ship', 'cancel'])}")

        # A packer packs what an order was for when they read it.
        if pick.random() < 0.1:
            path = recent_order()
            read = server.must("GET", path)
            packed = {field: read[field] for field in ("blank_id", "quantity")}
            if server.attempt("POST", f"{path}/ship", packed):
                assert packed.items() <= server.must("GET", path).items(), packed
    return done


with serving(0) as first, serving(1) as second:
    open_shop(first, ["S", "M", "L"], on_hand=1000)
    placed = [start_run(first, 1, reference="first")]
    done = crowd([first, second], work, placed)

    def identity(order):
        return [order[field] for field in ("id", "reference", "design_id", "placed_at")]

    assert done["changes"] > 100, done
    orders, shelves = first.every("/orders"), first.every("/stock")
    assert sorted(map(identity, placed)) == list(map(identity, orders))

    holders = orders + shelves + first.every("/write-offs")
    for blank in first.every("/blanks"):

        def total(rows, field):
            return sum(row[field] for row in rows if row["blank_id"] == blank["id"])

        printed = done["printed", blank["id"]]
        assert total(holders, "new_shirts") == printed == 1000 - blank["on_hand"], (blank, done)
        assert blank["needed"] == total(orders, "waiting"), blank
        assert blank["needed"] == 0 or total(shelves, "new_shirts") == 0, blank
