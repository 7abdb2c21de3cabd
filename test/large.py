#!/usr/bin/env python3
"""Runs the built server on a large depot, with every neighbor at its quota and calling at once."""
import datetime
import os
import random
import socket
import subprocess
import time
from concurrent.futures import ThreadPoolExecutor

NEIGHBORS = [f"n{i}" for i in range(8)]
HANDOVERS_EACH = 250
MAX_TERMS = 5_000
MAX_LINE = 1 << 20
MINUTES = 14 * 24 * 60
PORT = int(os.environ["PORT"])

rng = random.Random(1)

# A schedule that every limit and proposal below allows, so every reply has to allow it too.
planned = {}
shared = {}
for neighbor in NEIGHBORS:
    shared[neighbor] = [f"{neighbor}-{i}-".ljust(64, "x") for i in range(HANDOVERS_EACH)]
    planned.update({name: rng.randrange(1_000, MINUTES - 1_000) for name in shared[neighbor]})


def at(minute):
    moment = datetime.datetime(2027, 3, 1) + datetime.timedelta(minutes=minute)
    return moment.strftime("%Y-%m-%dT%H:%MZ")


def gap_near(first, second, slack):
    gap = planned[second] - planned[first]
    return f"gap {first} {second} {gap - rng.randrange(slack)} {gap + rng.randrange(slack)}"


def depot_file():
    lines = [f"period {at(0)} {at(MINUTES)}"]
    lines += [f"handover {name} {neighbor}" for neighbor in NEIGHBORS for name in shared[neighbor]]

    # Each crew links two handovers, so that all of them form one long chain, in a shuffled order.
    chain = sorted(planned, key=planned.get)
    limits = []
    for i, (first, second) in enumerate(zip(chain, chain[1:])):
        on, rest, off = (f"driver{i}.{event}" for event in ["on", "rest", "off"])
        planned.update({on: planned[first] - 60, rest: planned[first], off: planned[second] + 60})
        lines.append(f"crew driver{i} on rest off")
        pairs = [(on, first), (first, rest), (rest, second), (second, off), (on, off)]
        limits += [gap_near(a, b, 20) for a, b in pairs]
    rng.shuffle(limits)
    return "\n".join(lines + limits + ["end"])


def start():
    tokens = ",".join(f"{neighbor}:{neighbor}-0123456789abcdef" for neighbor in NEIGHBORS)
    command = [os.environ["PROGRAM"], "--depot", "depot", "--listen", f"127.0.0.1:{PORT}"]
    server = subprocess.Popen(command, env={**os.environ, "TOKENS": tokens}, stdout=subprocess.PIPE)
    assert server.stdout.readline().startswith(b"listening")
    return server


def ask(neighbor, request):
    """Returns the reply's lines."""
    with socket.create_connection(("127.0.0.1", PORT), timeout=120) as connection:
        connection.sendall(f"HELLO {neighbor}-0123456789abcdef\n{request}\n".encode())
        replies = connection.makefile()
        assert replies.readline() == "OK 0\n"
        header = replies.readline().strip()
        count = 0 if header.startswith("ERR") else int(header.split()[1])
        return [header] + [replies.readline().strip() for _ in range(count)]


def timed(neighbor, request):
    began = time.monotonic()
    reply = ask(neighbor, request)
    print(f"{request[:14]}: {reply[0]} in {time.monotonic() - began:.2f} s")
    return reply


def check_offer(neighbor, reply):
    assert reply[0].startswith("OK"), reply[0]
    own = set(shared[neighbor])
    for line in reply[1:]:
        kind, *names, low, high = line.split()
        assert own.issuperset(names), line
        if kind == "window":
            assert low <= at(planned[names[0]]) <= high, line
        else:
            assert int(low) <= planned[names[1]] - planned[names[0]] <= int(high), line


def negotiate():
    before = timed("n0", "SHOW")
    check_offer("n0", before)

    bulk = {
        neighbor: "; ".join(gap_near(*rng.sample(names, 2), 200) for _ in range(MAX_TERMS - 1))
        for neighbor, names in shared.items()
    }
    with ThreadPoolExecutor(len(NEIGHBORS)) as pool:
        replies = pool.map(lambda n: timed(n, f"PROPOSE bulk {bulk[n]}".ljust(MAX_LINE)), NEIGHBORS)
        for neighbor, reply in zip(NEIGHBORS, replies):
            check_offer(neighbor, reply)

    assert timed("n0", "LIST") == ["OK 1", f"bulk {bulk['n0']}"]
    assert ask("n0", "SHOW".ljust(MAX_LINE + 1)) == ["ERR long"]

    # The end of a gap is workable, and a minute more isn't.
    narrowed = timed("n0", "SHOW")
    _, first, second, _, high = narrowed[-1].split()
    refusal = timed("n0", f"PROPOSE edge gap {first} {second} {int(high) + 1} *")
    assert refusal[0].startswith("IMPOSSIBLE") and refusal[0].endswith(" 1"), refusal
    assert not any("driver" in line for line in refusal)
    assert timed("n0", f"PROPOSE edge gap {first} {second} {high} *")[0].startswith("OK")
    assert ask("n0", f"PROPOSE over window {first} * *") == ["ERR quota"]
    assert timed("n0", "WITHDRAW edge") == narrowed
    return before, narrowed


with open("depot", "w") as file:
    file.write(depot_file())

server = start()
try:
    before, narrowed = negotiate()
    server.kill()
    server.wait()

    server = start()
    assert ask("n0", "SHOW") == narrowed
    for neighbor in NEIGHBORS:
        check_offer(neighbor, ask(neighbor, "WITHDRAW bulk"))
    assert ask("n0", "SHOW") == before

    server.terminate()
    assert server.wait(timeout=10) == 0
finally:
    server.kill()
