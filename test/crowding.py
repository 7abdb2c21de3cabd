#!/usr/bin/env python3
"""Runs the built server with little memory, and checks that East gets its offer while North leaves
its own replies unread, whatever else North sends and however many connections it opens."""
import contextlib
import resource
import select
import socket

from harness import MAX_LINE, Connection, environment, running_server, sign_in, write_depot

HANDOVERS = 2_000
OFFER_LINES = HANDOVERS * (HANDOVERS + 1) // 2
ENV = environment(["north", "east"], has_desk=False, memory="1G")


def chain_of_handovers():
    lines = ["period 2027-01-01T00:00Z 2028-01-01T00:00Z"]
    lines += [f"handover t{n} north east" for n in range(HANDOVERS)]
    return lines + [f"gap t{n - 1} t{n} 10 20" for n in range(1, HANDOVERS)]


def expect_whole_offer(neighbor):
    with sign_in(neighbor) as connection:
        connection.send("SHOW")
        connection.socket.shutdown(socket.SHUT_WR)
        assert connection.header_only() == f"OK {OFFER_LINES}"
        assert connection.received.read().count(b"\n") == OFFER_LINES


def leave_offers_unread():
    with running_server(ENV, max_files=1_000):
        with contextlib.ExitStack() as left_open:
            for _ in range(7):
                connection = left_open.enter_context(sign_in("north"))
                connection.send("SHOW")

                # A request may wait for its turn, and then North moves on.
                if select.select([connection.socket], [], [], 2)[0]:
                    assert connection.header_only() in [f"OK {OFFER_LINES}", "ERR busy"]
                expect_whole_offer("east")
        expect_whole_offer("north")


def flood(sent, max_files):
    """Leaves an offer unread, and then sends these bytes on every connection that North can open."""
    with running_server(ENV, max_files=max_files), contextlib.ExitStack() as left_open:
        unread = left_open.enter_context(sign_in("north"))
        unread.send("SHOW")
        assert unread.header_only().startswith("OK")

        for _ in range(max_files):
            connection = left_open.enter_context(Connection("north"))
            greeting = connection.reply()
            if greeting == ["ERR busy"]:
                break
            assert greeting == ["OK 0"]

            # The server needn't take it all at once.
            connection.socket.setsockopt(socket.SOL_SOCKET, socket.SO_SNDBUF, len(sent))
            connection.socket.settimeout(0.005)
            with contextlib.suppress(TimeoutError):
                connection.socket.sendall(sent)

        expect_whole_offer("east")


_, most_files = resource.getrlimit(resource.RLIMIT_NOFILE)
resource.setrlimit(resource.RLIMIT_NOFILE, (min(most_files, 4_096), most_files))
write_depot(chain_of_handovers())
leave_offers_unread()
flood(b"", max_files=256)
flood(b"SHOW\n" * 100, max_files=256)
flood(b"SHOW".ljust(MAX_LINE) + b"\n", max_files=min(most_files - 50, 2_000))
