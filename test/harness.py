"""What the scripts share: writing a depot's file, starting the built server and talking to it. This
has no #! line, so `stet test --scripts` doesn't run it as a script."""
import contextlib
import os
import socket
import subprocess

PORT = int(os.environ["PORT"])
MAX_LINE = 1 << 20


def write_depot(lines):
    with open("depot", "w") as file:
        file.write("\n".join(lines + ["end"]))


def token(caller):
    return f"{caller}-0123456789abcdef"


def command(options=()):
    return [os.environ["PROGRAM"], "--depot", "depot", "--listen", f"127.0.0.1:{PORT}", *options]


def environment(neighbors, has_desk=True, memory=None):
    env = {**os.environ, "TOKENS": ",".join(f"{name}:{token(name)}" for name in neighbors)}
    if has_desk:
        env["DESK_TOKENS"] = f"desk:{token('desk')}"
    if memory:
        env["STET_MEMORY"] = memory
    return env


@contextlib.contextmanager
def running_server(env, options=(), max_files=None):
    """Gives the server's process once it's listening, and kills it afterward."""
    limit = ["sh", "-c", f'ulimit -n {max_files} && exec "$@"', "sh"] if max_files else []
    with subprocess.Popen(limit + command(options), env=env, stdout=subprocess.PIPE) as server:
        try:
            assert server.stdout.readline().startswith(b"listening")
            yield server
        finally:
            server.kill()


class Connection(contextlib.AbstractContextManager):
    def __init__(self, caller, *requests, timeout=60):
        """Sends HELLO and then these requests, and reads nothing."""
        self.socket = socket.create_connection(("127.0.0.1", PORT), timeout)
        self.received = self.socket.makefile("rb")
        self.send(f"HELLO {token(caller)}", *requests)

    def __exit__(self, *_):
        self.close()

    def close(self):
        self.received.close()
        self.socket.close()

    def send(self, *lines):
        self.socket.sendall("".join(f"{line}\n" for line in lines).encode())

    def reply(self):
        """Returns the next reply's lines."""
        header = read_line(self.received)
        count = 0 if header.startswith("ERR") else int(header.split()[1])
        return [header] + [read_line(self.received) for _ in range(count)]

    def header_only(self):
        """Returns the next reply's first line, and leaves all of the rest unread."""
        with self.socket.makefile("rb", buffering=0) as unbuffered:
            return read_line(unbuffered)

    def ask(self, request):
        self.send(request)
        return self.reply()


def read_line(file):
    line = file.readline()
    assert line.endswith(b"\n"), f"the connection was closed after {line}"
    return line[:-1].decode()


def sign_in(caller):
    """The caller has to have no notices."""
    connection = Connection(caller)
    assert connection.reply() == ["OK 0"]
    return connection
