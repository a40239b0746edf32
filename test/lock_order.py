#!/usr/bin/env python3
"""A request has to lock orders oldest first, and then shelves by blank, or two can deadlock."""
import subprocess
import time
from concurrent.futures import ThreadPoolExecutor

from harness import PSQL, open_shop, serving, start_run


def order(id):
    return f"select 'locked' from orders where id = {id} for no key update"


def shelf(blank_id):
    return f"select 'locked' from shelf where blank_id = {blank_id} for no key update"


def race(first, second, *request):
    """Stands in for a request that has locked `first`, and is about to lock `second`."""
    with subprocess.Popen(PSQL, stdin=subprocess.PIPE, stdout=subprocess.PIPE, text=True) as other:

        def ask(statement):
            print(statement, file=other.stdin, flush=True)
            return other.stdout.readline().strip()

        assert ask(f"begin; {first};") == "locked"
        sent = pool.submit(server.must, *request)
        blocked = "select count(*) from pg_locks where pg_backend_pid() = any(pg_blocking_pids(pid));"
        while ask(blocked) == "0":
            assert not sent.done(), ("it didn't wait", first, request)
            time.sleep(0.01)
        assert ask(f"{second} nowait;") == "locked", (second, request)

    return sent.result()


def place(blank_id, quantity):
    body = {"design_id": 1, "blank_id": blank_id, "quantity": quantity}
    return server.must("POST", "/orders", body)["id"]


def report(blank_id, good):
    server.must("POST", "/runs/1/prints", {"blank_id": blank_id, "good": good})


with serving() as server, ThreadPoolExecutor(1) as pool:
    open_shop(server, ["M", "L"], on_hand=20)
    start_run(server, 1)
    place(1, 2)
    report(1, 2)

    # Both orders now wait, and the newer one has a shirt that would go to the older.
    server.must("POST", "/orders/1/write-offs", {"new_shirts": 1})
    assert race(order(1), order(2), "POST", "/orders/2/cancel")["status"] == "canceled"
    assert server.must("GET", "/orders/1")["status"] == "ready"

    # So does an order that's cut.
    cut = place(1, 2)
    report(1, 2)
    server.must("POST", "/orders/1/write-offs", {"new_shirts": 1})
    assert race(order(1), order(cut), "PATCH", f"/orders/{cut}", {"quantity": 1})["new_shirts"] == 1
    assert server.must("GET", "/orders/1")["status"] == "ready"

    # An order that changes size takes from one shelf, and leaves its shirt to a newer order.
    report(1, 3)
    moved, newer = place(2, 1), place(2, 1)
    report(2, 1)
    path = f"/orders/{moved}"
    assert race(order(newer), shelf(1), "PATCH", path, {"blank_id": 1})["status"] == "ready"
    assert server.must("GET", f"/orders/{newer}")["status"] == "ready"

    # Now it changes both shelves, whichever way it goes.
    report(2, 3)
    for blank_id in (2, 1):
        assert race(shelf(1), shelf(2), "PATCH", path, {"blank_id": blank_id})["status"] == "ready"
