#!/bin/sh
# Talks to the built server over TLS, and checks that it doesn't answer in plain text.
set -e
if ! command -v openssl >/dev/null; then
  echo "openssl isn't installed" >"$SKIP_FILE"
  exit 0
fi

openssl req -x509 -newkey rsa:2048 -nodes -subj /CN=localhost -keyout key.pem -out cert.pem 2>/dev/null
printf 'period 2027-03-01T00:00Z 2027-03-02T00:00Z\nhandover t1 north\nend\n' >depot
TOKENS=north:north-0123456789abcdef timeout 60 "$PROGRAM" --depot depot --listen "127.0.0.1:$PORT" \
  --cert cert.pem --key key.pem >out &
server=$!
trap 'kill $server' EXIT
until grep -q listening out; do
  kill -0 $server
  sleep 0.1
done

# BYE isn't a command, so it ends the connection.
printf 'HELLO north-0123456789abcdef\nSHOW\nBYE\n' >requests
timeout 30 openssl s_client -quiet -CAfile cert.pem -connect "127.0.0.1:$PORT" <requests >replies 2>/dev/null
printf 'OK 0\nOK 1\nwindow t1 2027-03-01T00:00Z 2027-03-02T00:00Z\nERR unknown\n' | diff - replies

python3 - <<'END'
import os, socket
with socket.create_connection(("127.0.0.1", int(os.environ["PORT"])), timeout=30) as plain:
    plain.sendall(open("requests", "rb").read())
    try:
        assert b"OK" not in plain.makefile("rb").read()
    except ConnectionResetError:
        pass
END
