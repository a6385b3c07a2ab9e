#!/usr/bin/env python3
"""Reloads 20,000 customers into the built server, from files that are replaced or slow to read."""
import os
import select
import socket
import subprocess
import time

READERS = ("127.0.0.1", int(os.environ["PORT"]))
INTAKE = ("127.0.0.1", READERS[1] + 1)
CUSTOMERS = 20_000


def replace_file(name, lines):
    with open("new", "w") as file:
        file.writelines(f"{line}\n" for line in lines)
    os.rename("new", name)


def list_accounts(first, operator="ops"):
    numbers = range(first, first + CUSTOMERS)
    customers = [f"c{i} 0 token-that-is-for-c{i}" for i in numbers]
    replace_file("accounts", customers + [f"ops 1 token-that-is-for-{operator}"])
    replace_file("plans", [f"c{i} {i % 1_000 + 1}" for i in numbers])


class Reader:
    def __init__(self, name):
        self.socket = socket.create_connection(READERS, timeout=60)
        self.replies = self.socket.makefile()
        self.ask(f"AUTH token-that-is-for-{name}")

    def send(self, command):
        self.socket.sendall(f"{command}\n".encode())

    def reply(self):
        status, count = self.replies.readline().split()
        assert status == "OK", count
        return [self.replies.readline().rstrip("\n") for _ in range(int(count))]

    def ask(self, command):
        self.send(command)
        return self.reply()

    def is_hung_up_on(self):
        """Waits for the server to close the connection, without reading from it."""
        watcher = select.poll()
        watcher.register(self.socket, select.POLLRDHUP)
        return bool(watcher.poll(10_000))

    def ask_until(self, command, field):
        deadline = time.monotonic() + 60
        while f" {field} " not in "".join(self.ask(command)):
            assert time.monotonic() < deadline, "a line was lost"
            time.sleep(0.02)


list_accounts(0)
server = subprocess.Popen(
    [os.environ["PROGRAM"], "--intake", "%s:%d" % INTAKE, "--listen", "%s:%d" % READERS,
     "--data", "data", "--accounts", "accounts", "--plans", "plans",
     "--budget", "10000000000", "--burst", "1h"],
    stdout=subprocess.PIPE)
try:
    assert server.stdout.readline().startswith(b"listening")
    host = socket.socket(socket.AF_INET, socket.SOCK_DGRAM)
    operator, leaving, staying = Reader("ops"), Reader("c0"), Reader("c19999")

    # This page fits in the system's buffers, so the server has finished sending it.
    for count in range(1, 6):
        host.sendto(b"c1 shop info " + b"x" * 60_000, INTAKE)
        operator.ask_until("SITES c1", f"stored={count}")
    stalled = Reader("c1")
    stalled.send("READ shop")

    list_accounts(CUSTOMERS // 2)
    host.sendto(b"c0 shop info last", INTAKE)
    operator.ask_until("STATUS", "datagrams=6")
    assert operator.ask("RELOAD") == ["RELOADED customers=20000 added=10000 removed=10000"]
    assert leaving.replies.read() == "" and stalled.is_hung_up_on()
    assert staying.ask("SHARES") == ["SHARE c19999 weight=1000 share=999000 burst=3596400000"]
    assert len(operator.ask("SHARES")) == CUSTOMERS
    operator.ask_until("SITES c0", "stored=1")

    list_accounts(CUSTOMERS // 2, operator="successor")
    operator.send("RELOAD\nSTATUS")
    assert operator.reply() == ["RELOADED customers=20000 added=0 removed=0"]
    assert operator.replies.read() == ""

    # Nothing has been written to this pipe yet, so reading it stalls.
    os.remove("plans")
    os.mkfifo("plans")
    operator = Reader("successor")
    operator.send("RELOAD")
    with open("plans", "w"):
        host.sendto(b"c19999 shop info meanwhile", INTAKE)
        Reader("successor").ask_until("SITES c19999", "stored=1")
    assert operator.reply() == ["RELOADED customers=20000 added=0 removed=0"]
    assert staying.ask("SHARES") == ["SHARE c19999 weight=1 share=500000 burst=1800000000"]
finally:
    server.kill()
    server.wait()
