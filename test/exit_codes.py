#!/usr/bin/env python3
"""Starts the server with bad settings, and on data that another server is using."""
import subprocess
from support.client import ENVIRONMENT, PORT, Client, command, server


def exit_code(arguments, environment=ENVIRONMENT):
    return subprocess.run(arguments, env=environment, timeout=60).returncode


no_planners = {name: value for name, value in ENVIRONMENT.items() if name != "PLANNERS"}
assert exit_code(command() + ["--zone", "Mars/Olympus"]) == 2
assert exit_code(command(), no_planners) == 2

with server():
    assert exit_code(command(PORT + 1)) == 3
    assert Client().ask("DESK z") == "OK"
