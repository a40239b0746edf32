"""Starts the built program, and calls it as the admin."""
import contextlib
import json
import os
import subprocess
import time
import urllib.error
import urllib.request

TOKEN = "the-admin-token-for-scripts"
opener = urllib.request.build_opener(urllib.request.ProxyHandler({}))


class Server:
    def __init__(self, port):
        self.port = port

    def call(self, method, path, body=None):
        request = urllib.request.Request(
            f"http://127.0.0.1:{self.port}{path}",
            method=method,
            data=None if body is None else json.dumps(body).encode(),
            headers={"authorization": f"Bearer {TOKEN}", "content-type": "application/json"},
        )
        try:
            with opener.open(request, timeout=60) as reply:
                return reply.status, json.load(reply)
        except urllib.error.HTTPError as refusal:
            return refusal.code, json.load(refusal)

    def must(self, method, path, body=None):
        status, reply = self.call(method, path, body)
        assert status in (200, 201), (method, path, status, reply)
        return reply

    def every(self, path):
        page = self.must("GET", path)
        items = page["items"]
        while page.get("next"):
            page = self.must("GET", f"{path}?after={page['next']}")
            items += page["items"]
        return items


@contextlib.contextmanager
def serving(copy=0):
    server = Server(int(os.environ["PORT"]) + copy)
    env = {**os.environ, "PORT": str(server.port), "ADMIN_TOKEN": TOKEN}
    with open(f"server-{copy}.log", "w+") as log:
        process = subprocess.Popen([os.environ["PROGRAM"]], env=env, stderr=log)
        try:
            wait_until_up(server)
            yield server
        except BaseException:
            log.seek(0)
            print("".join([line for line in log if "audit" not in line][-20:]))
            raise
        finally:
            process.terminate()
            process.wait()


def wait_until_up(server):
    for _ in range(600):
        with contextlib.suppress(OSError):
            opener.open(f"http://127.0.0.1:{server.port}/healthz", timeout=5).close()
            return
        time.sleep(0.1)
    raise AssertionError("the server didn't start")
