#!/usr/bin/env python3
"""A cancellation has to lock orders oldest first, as a report does, or the two can deadlock."""
import os
import subprocess
import time
from concurrent.futures import ThreadPoolExecutor

from harness import serving

PSQL = ["psql", "-qAt", "-v", "ON_ERROR_STOP=1", os.environ["DATABASE_URL"]]

with serving() as server, ThreadPoolExecutor(1) as pool:
    designer = server.must("POST", "/accounts", {"name": "ann", "role": "designer"})["id"]
    server.must("POST", "/blanks", {"color": "black", "size": "M", "cost_cents": 400, "reserve": 0})
    server.must("POST", "/blanks/1/adjustments", {"change": 9})
    design = {"name": "Fox", "designer_id": designer, "setup_cents": 2500, "print_cents": 200}
    server.must("POST", "/designs", design)
    for quantity in (1, 2):
        server.must("POST", "/orders", {"design_id": 1, "blank_id": 1, "quantity": quantity})
    server.must("POST", "/runs", {"design_id": 1})
    server.must("POST", "/runs/1/prints", {"blank_id": 1, "good": 2})

    # Both orders now wait, and the newer one has a shirt that would go to the older.
    server.must("POST", "/orders/1/write-offs", {"new_shirts": 1})

    # This stands in for a report that has filled order 1, and is about to fill order 2.
    with subprocess.Popen(PSQL, stdin=subprocess.PIPE, stdout=subprocess.PIPE, text=True) as report:

        def ask(statement):
            print(statement, file=report.stdin, flush=True)
            return report.stdout.readline().strip()

        assert ask("begin; select id from orders where id = 1 for no key update;") == "1"
        canceled = pool.submit(server.must, "POST", "/orders/2/cancel")
        blocked = "select count(*) from pg_locks where pg_backend_pid() = any(pg_blocking_pids(pid));"
        while ask(blocked) == "0":
            assert not canceled.done(), "the cancellation didn't wait for order 1"
            time.sleep(0.01)
        assert ask("select id from orders where id = 2 for no key update nowait;") == "2"

    assert canceled.result()["status"] == "canceled"
    assert server.must("GET", "/orders/1")["status"] == "ready"
