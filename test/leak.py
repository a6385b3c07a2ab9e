#!/usr/bin/env python3
"""One customer leaks more connections than the built server has room for."""
import os
import resource
import socket
import subprocess

PORT = int(os.environ["PORT"])
OPEN_FILES = 512

with open("accounts", "w") as accounts_file:
    for name, role in [("ann", 0), ("bob", 0), ("ops", 1)]:
        print(name, role, f"token-that-is-for-{name}", file=accounts_file)

connections = []


def sign_in(name):
    """Returns the reply, and leaves the connection open."""
    connection = socket.create_connection(("127.0.0.1", PORT), timeout=60)
    connections.append(connection)
    connection.sendall(f"AUTH token-that-is-for-{name}\n".encode())
    return connection.makefile().readline()


server = subprocess.Popen(
    [os.environ["PROGRAM"], "--intake", f"127.0.0.1:{PORT + 1}", "--listen", f"127.0.0.1:{PORT}",
     "--data", "data", "--accounts", "accounts", "--budget", "2000"],
    stdout=subprocess.PIPE,
    preexec_fn=lambda: resource.setrlimit(resource.RLIMIT_NOFILE, (OPEN_FILES, OPEN_FILES)))
try:
    assert server.stdout.readline().startswith(b"listening")
    leaked = [sign_in("ann") for _ in range(OPEN_FILES + 100)]
    for name in ["bob", "ops"]:
        reply = sign_in(name)
        assert reply == "OK 0\n", (name, reply)
    assert leaked == ["OK 0\n"] * 64 + ["ERR full\n"] * (len(leaked) - 64)
finally:
    server.kill()
    server.wait()
