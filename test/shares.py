#!/usr/bin/env python3
"""Checks that each caller has an equal share of the built server's connections, and no more."""
import contextlib
import pathlib
import shutil
import time

from harness import Connection, environment, running_server, sign_in

# This much memory has room for 256 connections, which North, East and the desk share.
ENV = environment(["north", "east"], memory="64M")
SHARE = 85


def greeting_for(caller):
    with Connection(caller) as connection:
        return connection.reply()


shutil.copy(pathlib.Path(__file__).parent / "../examples/central.depot", "depot")
with running_server(ENV, max_files=1_000), contextlib.ExitStack() as left_open:
    with sign_in("north") as north:
        assert north.ask("PROPOSE morning window t101 2027-03-01T09:00Z 2027-03-01T09:30Z")[0] == "OK 3"

    easts = [left_open.enter_context(sign_in("east")) for _ in range(SHARE)]
    with Connection("east") as one_too_many:
        assert one_too_many.received.read() == b"ERR busy\n"

    with sign_in("north") as north, sign_in("desk") as desk:
        assert north.ask("SHOW")[0] == "OK 3"
        assert desk.ask("STANDING")[0] == "OK 1"

    # The server may take a moment to see the hang-up.
    easts[0].close()
    deadline = time.monotonic() + 10
    while (greeting := greeting_for("east")) == ["ERR busy"] and time.monotonic() < deadline:
        time.sleep(0.05)
    assert greeting == ["OK 0"]
