#!/usr/bin/env python3
"""Runs the built server with little memory, and checks that East gets its offer while North leaves
its own replies unread, whatever else North sends and however many connections it opens."""
import contextlib
import os
import resource
import select
import socket
import subprocess

HANDOVERS = 2_000
OFFER_LINES = HANDOVERS * (HANDOVERS + 1) // 2
MAX_LINE = 1 << 20
PORT = int(os.environ["PORT"])


def write_depot():
    lines = ["period 2027-01-01T00:00Z 2028-01-01T00:00Z"]
    lines += [f"handover t{n} north east" for n in range(HANDOVERS)]
    lines += [f"gap t{n - 1} t{n} 10 20" for n in range(1, HANDOVERS)]
    with open("depot", "w") as file:
        file.write("\n".join(lines + ["end"]))


@contextlib.contextmanager
def running_server(max_files=1_000):
    command = ["sh", "-c", f'ulimit -n {max_files} && exec "$@"', "sh", os.environ["PROGRAM"]]
    command += ["--depot", "depot", "--listen", f"127.0.0.1:{PORT}"]
    tokens = "north:north-0123456789abcdef,east:east-0123456789abcdef"
    env = {**os.environ, "TOKENS": tokens, "STET_MEMORY": "1G"}
    with subprocess.Popen(command, env=env, stdout=subprocess.PIPE) as server:
        try:
            assert server.stdout.readline().startswith(b"listening")
            yield
        finally:
            server.kill()


def first_line(connection):
    """Reads nothing after it."""
    with connection.makefile("rb", buffering=0) as reply:
        return reply.readline()


def say_hello(neighbor):
    connection = socket.create_connection(("127.0.0.1", PORT), timeout=60)
    connection.sendall(f"HELLO {neighbor}-0123456789abcdef\n".encode())
    return connection


def sign_in(neighbor):
    connection = say_hello(neighbor)
    assert first_line(connection) == b"OK 0\n"
    return connection


def expect_whole_offer(neighbor):
    with sign_in(neighbor) as connection, connection.makefile("rb") as reply:
        connection.sendall(b"SHOW\n")
        connection.shutdown(socket.SHUT_WR)
        assert reply.readline() == f"OK {OFFER_LINES}\n".encode()
        assert reply.read().count(b"\n") == OFFER_LINES


def leave_offers_unread():
    with running_server():
        with contextlib.ExitStack() as left_open:
            for _ in range(7):
                connection = left_open.enter_context(sign_in("north"))
                connection.sendall(b"SHOW\n")

                # A request may wait for its turn, and then North moves on.
                if select.select([connection], [], [], 2)[0]:
                    assert first_line(connection) in [f"OK {OFFER_LINES}\n".encode(), b"ERR busy\n"]
                expect_whole_offer("east")
        expect_whole_offer("north")


def flood(sent, max_files):
    """Leaves an offer unread, and then sends these bytes on every connection that North can open."""
    with running_server(max_files), contextlib.ExitStack() as left_open:
        unread = left_open.enter_context(sign_in("north"))
        unread.sendall(b"SHOW\n")
        assert first_line(unread).startswith(b"OK")

        for _ in range(max_files):
            connection = left_open.enter_context(say_hello("north"))
            greeting = first_line(connection)
            if greeting == b"ERR busy\n":
                break
            assert greeting == b"OK 0\n"

            # The server needn't take it all at once.
            connection.setsockopt(socket.SOL_SOCKET, socket.SO_SNDBUF, len(sent))
            connection.settimeout(0.005)
            with contextlib.suppress(TimeoutError):
                connection.sendall(sent)

        expect_whole_offer("east")


_, most_files = resource.getrlimit(resource.RLIMIT_NOFILE)
resource.setrlimit(resource.RLIMIT_NOFILE, (min(most_files, 4_096), most_files))
write_depot()
leave_offers_unread()
flood(b"", max_files=256)
flood(b"SHOW\n" * 100, max_files=256)
flood(b"SHOW".ljust(MAX_LINE) + b"\n", max_files=min(most_files - 50, 2_000))
