#!/usr/bin/env python3
"""Flips a bit in one of bob's stored lines, and checks what the built server can still do."""
import base64
import glob
import shutil
import signal
from harness import *

LONG = os.urandom(30_000).hex()


def store_and_damage():
    texts = [base64.b64encode(os.urandom(60)).decode() for _ in range(10)]  # These don't compress.
    with running("--budget 100000000"):
        store("ann", "shop", 100_000, 150)
        for text in texts:
            new_host().send(f"bob blog info {text}".encode())
        store("ann", "shop", 400_000, 150)

    for name in glob.glob("data/store/*.table"):
        contents = bytearray(open(name, "rb").read())
        if (at := contents.find(texts[9][30:50].encode())) >= 0:
            contents[at] ^= 1
            open(name, "wb").write(contents)
            return os.rename("data", "damaged")
    assert False, "bob's line isn't in a table"


def running_on_damage(options):
    shutil.rmtree("data", ignore_errors=True)
    shutil.copytree("damaged", "data", ignore=shutil.ignore_patterns("room"))
    return running(options)


def say_hello(customer):
    new_host().send(f"{customer} blog info hello".encode())
    reader = Reader(customer)
    reader.wait_for("received", 1)
    [row] = reader.ask("READ blog")
    assert row.startswith("LINE 1 ") and row.endswith(" info hello"), row


def read_and_trim():
    with running_on_damage("--budget 100000000"):
        bob = Reader("bob")
        for command in ["READ blog", "TRIM blog 10", "TRIM blog 10"]:
            assert bob.first_line(command) == "ERR down", command
        assert bob.ask("SITES") == ["SITE blog received=10 stored=10 shed=0 expired=0 limited=no"]


def shed_a_line():
    with running_on_damage("--budget 4000") as server:
        host, bob = new_host(), Reader("bob")
        server.send_signal(signal.SIGSTOP)  # so that the lines are all in one round
        for severity in ["debug", "err", "err", "err"]:
            host.send(f"bob blog {severity} {LONG}".encode())
        server.send_signal(signal.SIGCONT)
        say_hello("cy")
        bob.wait_for("received", 14)
        assert bob.ask("SITES")[0].startswith("SITE blog received=14 stored=12 shed=2 ")


def expire():
    with running_on_damage("--budget 100000000 --keep 2s"):
        say_hello("cy")
        cy = Reader("cy")
        cy.wait_for("expired", 1)
        assert cy.ask("READ blog")[0].startswith("GAP 1 count=1 reason=expired worst=info from=")
        assert "damaged" in open("errors").read()


def carry_on_until_nothing_can_be_saved():
    """The store can't merge the damaged file, so sooner or later it takes no more."""
    with running_on_damage("--budget 1000000000") as server:
        ann, operator = Reader("ann"), Reader("ops")
        say_hello("ax")  # Its name, and the end of ann's log, fall within the damaged block.
        store("ann", "shop", 20_000, 150)
        assert [row.split()[1] for row in ann.ask("READ shop 499500")] == [
            str(number) for number in range(499_501, 500_501)]

        host, deadline = new_host(), time.monotonic() + 120
        while "disk=failing" not in operator.ask("STATUS")[0]:
            assert time.monotonic() < deadline, "it's still saving"
            for customer in ["ann", "cy"]:
                host.send(f"{customer} shop info {'x' * 60_000}".encode())
            time.sleep(0.001)
        assert len(Reader("ax").ask("READ blog")) == 1
        server.kill()
        assert server.wait() == -signal.SIGKILL


list_accounts(["ann", "ax", "bob", "cy"])
store_and_damage()
for check in [read_and_trim, shed_a_line, expire, carry_on_until_nothing_can_be_saved]:
    check()
