#!/usr/bin/env python3
"""Times the built server's start on a large depot that has one event tied to every crew, once none
of a neighbor's proposals fits."""
import contextlib
import subprocess
import time

from harness import command, environment, running_server, sign_in, write_depot

PROPOSALS = 1_000
MAX_SECONDS = 10
JUNE = "2027-06-01T00:00Z"
ENV = environment(["n0"])


def depot_with(handovers):
    lines = ["period 2027-01-01T00:00Z 2028-01-01T00:00Z", "event close"]
    return lines + [f"handover t{n} n{n % 8}" for n in handovers]


def crew(n):
    return f"""crew d{n} on rest off
        gap t{n - 1} d{n}.on 2 5
        gap d{n}.on d{n}.rest 3 5
        gap d{n}.rest d{n}.off 3 5
        gap d{n}.off t{n} 2 5
        gap d{n}.off close 0 43200"""


@contextlib.contextmanager
def timed_start(caller, options=()):
    """Starts the server, which has to be quick, and signs the caller in."""
    began = time.monotonic()
    with running_server(ENV, options):
        assert time.monotonic() - began < MAX_SECONDS
        with sign_in(caller) as connection:
            yield connection


# Offers are quicker to make while the depot has only n0's handovers.
write_depot(depot_with(range(0, 2_000, 8)))
with timed_start("n0") as n0:
    for i in range(PROPOSALS):
        assert n0.ask(f"PROPOSE p{i} window t{8 * (i % 250)} {JUNE} *")[0] == "OK 250"

large = depot_with(range(2_000)) + [crew(n) for n in range(1, 2_000)]
write_depot(large)
with timed_start("desk") as desk:
    assert desk.ask("STANDING")[0] == f"OK {PROPOSALS}"

write_depot(large + [f"window t1999 * {JUNE}"])
refusal = subprocess.run(command(), env=ENV, capture_output=True, text=True, timeout=MAX_SECONDS)
assert refusal.returncode == 2
assert all(f"proposal p{i} from n0 no longer fits" in refusal.stderr for i in range(PROPOSALS))

with timed_start("desk", ["--drop-misfits"]) as desk:
    assert desk.ask("STANDING") == ["OK 0"]
