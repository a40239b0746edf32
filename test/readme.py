#!/usr/bin/env python3
"""Runs README.md's examples in order. A reply has to have its line's comment in it, and may only be
a refusal if that comment is its code."""
import os
import subprocess
from pathlib import Path

from harness import TOKEN, serving

readme = (Path(__file__).resolve().parent.parent / "README.md").read_text()
examples = [line.strip() for line in readme.splitlines() if line.startswith("    ")]

# The lines before this one build the server and start it.
at = next(at for at, line in enumerate(examples) if line.startswith("api()"))
define_api, commands = examples[at], examples[at + 1 :]
assert commands

with serving() as server:
    for command in commands:
        script = define_api.replace(":8080", f":{server.port}") + "\n" + command
        env = {**os.environ, "ADMIN_TOKEN": TOKEN, "no_proxy": "127.0.0.1"}
        reply = subprocess.check_output(["bash", "-c", script], env=env, text=True)
        shown = command.partition("  # ")[2]
        assert reply.strip() and shown in reply, (command, reply)
        assert ('"error":' in reply) == shown.startswith('"code":'), (command, reply)
