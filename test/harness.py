"""What the scripts share: the built program, called as the admin, its database and a small shop."""
import contextlib
import json
import os
import subprocess
import time
import urllib.error
import urllib.request
from collections import Counter
from concurrent.futures import ThreadPoolExecutor

TOKEN = "the-admin-token-for-scripts"
WORKERS = 8
PSQL = ["psql", "-qAt", "-v", "ON_ERROR_STOP=1", os.environ["DATABASE_URL"]]
opener = urllib.request.build_opener(urllib.request.ProxyHandler({}))


class Server:
    def __init__(self, port):
        self.port = port

    def call(self, method, path, body=None):
        request = urllib.request.Request(
            f"http://127.0.0.1:{self.port}{path}",
            method=method,
            data=None if body is None else json.dumps(body).encode(),
            headers={"authorization": f"Bearer {TOKEN}", "content-type": "application/json"},
        )
        try:
            with opener.open(request, timeout=60) as reply:
                return reply.status, json.load(reply)
        except urllib.error.HTTPError as refusal:
            return refusal.code, json.load(refusal)

    def must(self, method, path, body=None):
        status, reply = self.call(method, path, body)
        assert status in (200, 201), (method, path, status, reply)
        return reply

    def attempt(self, method, path, body=None):
        """Like `must`, but returns None for a 409, which another worker may have caused."""
        status, reply = self.call(method, path, body)
        assert status in (200, 201, 409), (method, path, status, reply)
        return None if status == 409 else reply

    def timed(self, method, path, body=None):
        """Like `must`, and prints how long it took."""
        began = time.monotonic()
        reply = self.must(method, path, body)
        print(f"{time.monotonic() - began:6.2f} s  {method} {path}")
        return reply

    def every(self, path):
        page = self.must("GET", path)
        items = page["items"]
        while page.get("next"):
            page = self.must("GET", f"{path}?after={page['next']}")
            items += page["items"]
        return items


@contextlib.contextmanager
def serving(copy=0):
    server = Server(int(os.environ["PORT"]) + copy)
    env = {**os.environ, "PORT": str(server.port), "ADMIN_TOKEN": TOKEN}
    with open(f"server-{copy}.log", "w+") as log:
        process = subprocess.Popen([os.environ["PROGRAM"]], env=env, stderr=log)
        try:
            wait_until_up(server)
            yield server
        except BaseException:
            log.seek(0)
            print("".join([line for line in log if "audit" not in line][-20:]))
            raise
        finally:
            process.terminate()
            process.wait()


def wait_until_up(server):
    for _ in range(600):
        with contextlib.suppress(OSError):
            opener.open(f"http://127.0.0.1:{server.port}/healthz", timeout=5).close()
            return
        time.sleep(0.1)
    raise AssertionError("the server didn't start")


def load(statements):
    """Writes straight to the database."""
    subprocess.run(PSQL, input=statements, stdout=subprocess.DEVNULL, text=True, check=True)


def open_shop(server, sizes, on_hand=0, reserve=0, designs=("Fox",)):
    """Adds a black blank in each size, and the designs. Each kind gets the ids from 1 up."""
    for size in sizes:
        blank = {"color": "black", "size": size, "cost_cents": 400, "reserve": reserve}
        blank_id = server.must("POST", "/blanks", blank)["id"]
        if on_hand:
            server.must("POST", f"/blanks/{blank_id}/adjustments", {"change": on_hand})

    designer = server.must("POST", "/accounts", {"name": "ann", "role": "designer"})["id"]
    for name in designs:
        design = {"name": name, "designer_id": designer, "setup_cents": 2500, "print_cents": 200}
        server.must("POST", "/designs", design)


def start_run(server, design_id, **more):
    """Places the order that it takes to start a design's run, for one shirt on blank 1. Returns it."""
    order = {"design_id": design_id, "blank_id": 1, "quantity": 1, **more}
    placed = server.must("POST", "/orders", order)
    server.must("POST", "/runs", {"design_id": design_id})
    return placed


def crowd(servers, work, *shared):
    """Has WORKERS call `work(server, seed, *shared)` at once, and adds up the Counters they return."""

    def worker(seed):
        return work(servers[seed % len(servers)], seed, *shared)

    with ThreadPoolExecutor(WORKERS) as pool:
        return sum(pool.map(worker, range(WORKERS)), Counter())
