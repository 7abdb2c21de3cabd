#!/usr/bin/env python3
"""Times the built server's start on a large depot that has one event tied to every crew, once none
of a neighbor's proposals fits."""
import contextlib
import os
import socket
import subprocess
import time

PROPOSALS = 1_000
MAX_SECONDS = 10
JUNE = "2027-06-01T00:00Z"
PORT = int(os.environ["PORT"])
COMMAND = [os.environ["PROGRAM"], "--depot", "depot", "--listen", f"127.0.0.1:{PORT}"]
ENV = {**os.environ, "TOKENS": "n0:n0-0123456789abcdef", "DESK_TOKENS": "desk:desk-0123456789abcdef"}


def write_depot(handovers, limits):
    lines = ["period 2027-01-01T00:00Z 2028-01-01T00:00Z", "event close"]
    lines += [f"handover t{n} n{n % 8}" for n in handovers]
    with open("depot", "w") as file:
        file.write("\n".join(lines + limits + ["end"]))


def crew(n):
    return f"""crew d{n} on rest off
        gap t{n - 1} d{n}.on 2 5
        gap d{n}.on d{n}.rest 3 5
        gap d{n}.rest d{n}.off 3 5
        gap d{n}.off t{n} 2 5
        gap d{n}.off close 0 43200"""


@contextlib.contextmanager
def session(caller, options):
    """Starts the server, and gives a function that returns the first line of a request's reply."""
    began = time.monotonic()
    with subprocess.Popen(COMMAND + options, env=ENV, stdout=subprocess.PIPE) as server:
        try:
            assert server.stdout.readline().startswith(b"listening")
            assert time.monotonic() - began < MAX_SECONDS
            with socket.create_connection(("127.0.0.1", PORT), timeout=60) as connection:
                replies = connection.makefile()

                def ask(request):
                    connection.sendall(f"{request}\n".encode())
                    header = replies.readline().strip()
                    for _ in range(int(header.split()[1])):
                        replies.readline()
                    return header

                assert ask(f"HELLO {caller}-0123456789abcdef") == "OK 0"
                yield ask
        finally:
            server.kill()


# Offers are quicker to make while the depot has only n0's handovers.
write_depot(range(0, 2_000, 8), [])
with session("n0", []) as ask:
    for i in range(PROPOSALS):
        assert ask(f"PROPOSE p{i} window t{8 * (i % 250)} {JUNE} *") == "OK 250"

crews = [crew(n) for n in range(1, 2_000)]
write_depot(range(2_000), crews)
with session("desk", []) as ask:
    assert ask("STANDING") == f"OK {PROPOSALS}"

write_depot(range(2_000), crews + [f"window t1999 * {JUNE}"])
refusal = subprocess.run(COMMAND, env=ENV, capture_output=True, text=True, timeout=MAX_SECONDS)
assert refusal.returncode == 2
assert all(f"proposal p{i} from n0 no longer fits" in refusal.stderr for i in range(PROPOSALS))

with session("desk", ["--drop-misfits"]) as ask:
    assert ask("STANDING") == "OK 0"
