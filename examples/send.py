"""python3 examples/send.py PORT

Sends the lines of standard input to the local server at that port, and prints its replies."""
import socket
import sys

with socket.create_connection(("127.0.0.1", int(sys.argv[1]))) as server:
    server.sendall(sys.stdin.buffer.read())
    server.shutdown(socket.SHUT_WR)
    print(server.makefile().read(), end="")
