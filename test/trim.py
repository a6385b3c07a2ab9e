#!/usr/bin/env python3
"""Trims a log of 2,000,000 lines on the built server, while a neighbor sends and reads."""
import os
import select
import socket
import subprocess
import time

READERS = ("127.0.0.1", int(os.environ["PORT"]))
INTAKE = ("127.0.0.1", READERS[1] + 1)
LINES = 2_000_000


def start_server():
    server = subprocess.Popen(
        [os.environ["PROGRAM"], "--intake", "%s:%d" % INTAKE, "--listen", "%s:%d" % READERS,
         "--data", "data", "--accounts", "accounts", "--budget", "100000000"],
        stdout=subprocess.PIPE)
    assert server.stdout.readline().startswith(b"listening")
    return server


class Reader:
    def __init__(self, name):
        self.socket = socket.create_connection(READERS, timeout=60)
        self.replies = self.socket.makefile()
        self.ask(f"AUTH token-that-is-for-{name}")

    def send(self, command):
        self.socket.sendall(f"{command}\n".encode())

    def reply(self):
        status, count = self.replies.readline().split()
        assert status == "OK", count
        return [self.replies.readline().rstrip("\n") for _ in range(int(count))]

    def ask(self, command):
        self.send(command)
        return self.reply()

    def has_reply(self):
        return bool(select.select([self.socket], [], [], 0)[0])

    def wait_for_count(self, command, name, count):
        deadline = time.monotonic() + 60
        while True:
            words = " ".join(self.ask(command)).split()
            if sum(int(it.split("=")[1]) for it in words if it.startswith(f"{name}=")) >= count:
                return
            assert time.monotonic() < deadline, "a line was lost"


def fill_shop(host):
    """Stays close behind the socket and the disk, so that every line is stored on any machine."""
    operator = Reader("ops")
    for sent in range(100, LINES + 1, 100):
        for _ in range(100):
            host.sendto(b"ann shop info " + b"x" * 150, INTAKE)
        operator.wait_for_count("STATUS", "datagrams", sent)
        if sent % 10_000 == 0:
            operator.wait_for_count("SITES ann", "stored", sent - 100_000)
    operator.wait_for_count("SITES ann", "stored", LINES)


def follow_blog(host, is_done):
    """Sends 100 lines a second and reads each back. Returns how long each one took."""
    bob, sent_at, delays = Reader("bob"), [], []
    started = time.monotonic()
    while not is_done() or len(delays) < len(sent_at):
        while not is_done() and len(sent_at) < (time.monotonic() - started) * 100:
            sent_at.append(time.monotonic())
            host.sendto(b"bob blog info %d" % len(sent_at), INTAKE)
        for row in bob.ask(f"READ blog {len(delays)}"):
            kind, number, _, _, message = row.split()
            assert (kind, int(number), message) == ("LINE", len(delays) + 1, number), row
            delays.append(time.monotonic() - sent_at[len(delays)])
        assert all(time.monotonic() - at < 60 for at in sent_at[len(delays):]), "a line was lost"
        time.sleep(0.01)
    return delays


def check_shop():
    ann = Reader("ann")
    marker, last = ann.ask("READ shop")
    assert marker.startswith(f"GAP {LINES - 1} count={LINES - 1} reason=expired worst=info ")
    assert last.startswith(f"LINE {LINES} ")
    assert ann.ask("SITES") == [
        f"SITE shop received={LINES} stored=1 shed=0 expired={LINES - 1} limited=no"]


with open("accounts", "w") as accounts_file:
    for name, role in [("ann", 0), ("bob", 0), ("ops", 1)]:
        print(name, role, f"token-that-is-for-{name}", file=accounts_file)

server = start_server()
try:
    host = socket.socket(socket.AF_INET, socket.SOCK_DGRAM)
    fill_shop(host)
    ann = Reader("ann")
    began = time.monotonic()
    ann.send(f"TRIM shop {LINES - 1}")
    delays = follow_blog(host, ann.has_reply)
    print(f"The trim took {time.monotonic() - began:.1f} s. "
          f"The slowest of bob's {len(delays)} lines took {max(delays):.2f} s.")
    assert ann.reply() == [f"TRIMMED shop expired={LINES - 1}"]
    assert max(delays) < 2  # It should be under a second, but other scripts share this machine.
    check_shop()

    server.kill()
    server.wait()
    server = start_server()
    check_shop()
finally:
    server.kill()
    server.wait()
