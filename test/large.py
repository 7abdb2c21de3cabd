#!/usr/bin/env python3
"""Runs the built server on a large depot, with every neighbor at its quota and calling at once,
and then has the desk reload it."""
import datetime
import random
import time
from concurrent.futures import ThreadPoolExecutor

from harness import MAX_LINE, Connection, environment, running_server, write_depot

NEIGHBORS = [f"n{i}" for i in range(8)]
HANDOVERS_EACH = 250
MAX_TERMS = 5_000
MAX_REASON = 200
MINUTES = 14 * 24 * 60
ENV = environment(NEIGHBORS)

rng = random.Random(1)
dropped = {}  # each neighbor's notices

# A schedule that every limit and proposal below allows, so every reply has to allow it too.
planned = {}
shared = {}
for neighbor in NEIGHBORS:
    shared[neighbor] = [f"{neighbor}-{i}-".ljust(64, "x") for i in range(HANDOVERS_EACH)]
    planned.update({name: rng.randrange(1_000, MINUTES - 1_000) for name in shared[neighbor]})


def at(minute):
    moment = datetime.datetime(2027, 3, 1) + datetime.timedelta(minutes=minute)
    return moment.strftime("%Y-%m-%dT%H:%MZ")


def gap_near(first, second, slack):
    gap = planned[second] - planned[first]
    return f"gap {first} {second} {gap - rng.randrange(slack)} {gap + rng.randrange(slack)}"


def depot_lines():
    lines = [f"period {at(0)} {at(MINUTES)}"]
    lines += [f"handover {name} {neighbor}" for neighbor in NEIGHBORS for name in shared[neighbor]]

    # Each crew links two handovers, so that all of them form one long chain, in a shuffled order.
    chain = sorted(planned, key=planned.get)
    limits = []
    for i, (first, second) in enumerate(zip(chain, chain[1:])):
        on, rest, off = (f"driver{i}.{event}" for event in ["on", "rest", "off"])
        planned.update({on: planned[first] - 60, rest: planned[first], off: planned[second] + 60})
        lines.append(f"crew driver{i} on rest off")
        pairs = [(on, first), (first, rest), (rest, second), (second, off), (on, off)]
        limits += [gap_near(a, b, 20) for a, b in pairs]
    rng.shuffle(limits)
    return lines + limits


def ask(caller, request):
    """Returns the reply's lines."""
    with Connection(caller, request, timeout=120) as connection:
        notices = [f"dropped {id}" for id in dropped.get(caller, [])]
        assert connection.reply() == [f"OK {len(notices)}"] + notices
        return connection.reply()


def timed(neighbor, request):
    began = time.monotonic()
    reply = ask(neighbor, request)
    print(f"{request[:14]}: {reply[0]} in {time.monotonic() - began:.2f} s")
    return reply


def check_offer(neighbor, reply):
    assert reply[0].startswith("OK"), reply[0]
    own = set(shared[neighbor])
    for line in reply[1:]:
        kind, *names, low, high = line.split()
        assert own.issuperset(names), line
        if kind == "window":
            assert low <= at(planned[names[0]]) <= high, line
        else:
            assert int(low) <= planned[names[1]] - planned[names[0]] <= int(high), line


def negotiate():
    before = timed("n0", "SHOW")
    check_offer("n0", before)

    bulk = {
        neighbor: "; ".join(gap_near(*rng.sample(names, 2), 200) for _ in range(MAX_TERMS - 1))
        for neighbor, names in shared.items()
    }
    with ThreadPoolExecutor(len(NEIGHBORS)) as pool:
        replies = pool.map(lambda n: timed(n, f"PROPOSE bulk {bulk[n]}".ljust(MAX_LINE)), NEIGHBORS)
        for neighbor, reply in zip(NEIGHBORS, replies):
            check_offer(neighbor, reply)

    assert timed("n0", "LIST") == ["OK 1", f"bulk {bulk['n0']}"]
    assert ask("n0", "SHOW".ljust(MAX_LINE + 1)) == ["ERR long"]

    # The end of a gap is workable, and a minute more isn't.
    narrowed = timed("n0", "SHOW")
    _, first, second, _, high = narrowed[-1].split()
    refusal = timed("n0", f"PROPOSE edge gap {first} {second} {int(high) + 1} *")
    assert refusal[0].startswith("IMPOSSIBLE") and refusal[0].endswith(" 1"), refusal
    assert not any("driver" in line for line in refusal)
    assert timed("n0", f"PROPOSE edge gap {first} {second} {high} *")[0].startswith("OK")
    assert ask("n0", f"PROPOSE over window {first} * *") == ["ERR quota"]
    assert timed("n0", "WITHDRAW edge") == narrowed
    return before, narrowed


def reload(before, narrowed):
    """Leaves the depot as it was, and n6's and n7's proposals dropped."""
    standing = timed("desk", "STANDING")
    assert [line.split()[:2] for line in standing[1:]] == [[n, "bulk"] for n in NEIGHBORS]
    assert timed("desk", "OFFER n0") == narrowed

    # The crews could manage this, but the proposals leave it a minute too little.
    gaps = (line.split() for line in narrowed if line.startswith("gap"))
    was = {tuple(line.split()[1:3]): line.split()[-1] for line in before}
    _, first, second, _, high = next(gap for gap in gaps if was.get((gap[1], gap[2]), gap[4]) != gap[4])
    write_depot(depot + [f"gap {first} {second} {int(high) + 1} *"])
    refusal = timed("desk", "CHECK")
    assert refusal[0].startswith("IMPOSSIBLE") and refusal[0].endswith(" 1"), refusal
    assert f"line {len(depot) + 1} min" in refusal
    assert not any("driver" in line for line in refusal)
    assert timed("desk", "RELOAD") == refusal

    # Every event gets another number, while the neighbors go on asking.
    write_depot(depot[:1] + ["event spare"] + depot[1:])
    with ThreadPoolExecutor(2) as pool:
        shown = pool.map(lambda _: ask("n0", "SHOW"), range(2))
        assert timed("desk", "RELOAD") == ["OK 0"]
        assert all(reply == narrowed for reply in shown)

    write_depot([line[:-2] + "gone" if line.endswith(" n7") else line for line in depot])
    assert timed("desk", "RELOAD") == ["UNSHARED 1", "n7 bulk"]
    write_depot(depot)
    assert timed("desk", "RELOAD" + " n7/bulk" * (MAX_LINE // 8 - 1)) == ["OK 0"]
    dropped["n7"] = ["bulk"]

    # No reason has more stretches between its dashes to look up than this one.
    reason = "-" * MAX_REASON
    for command in ["CHECK", "RELOAD"]:
        request = f"{command} n6/bulk BECAUSE"
        assert timed("desk", (request + " x" * MAX_LINE)[:MAX_LINE]) == ["ERR bad"]
        assert timed("desk", request + reason.rjust(MAX_LINE - len(request))) == ["OK 0"]
    dropped["n6"] = [f"bulk {reason}"]


depot = depot_lines()
write_depot(depot)

with running_server(ENV):
    before, narrowed = negotiate()

# That server was killed, so this one starts as it would after a crash.
with running_server(ENV) as server:
    assert ask("n0", "SHOW") == narrowed
    reload(before, narrowed)
    for neighbor in NEIGHBORS:
        check_offer(neighbor, ask(neighbor, "WITHDRAW bulk"))
    assert ask("n0", "SHOW") == before

    server.terminate()
    assert server.wait(timeout=10) == 0
