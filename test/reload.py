#!/usr/bin/env python3
"""Reloads 20,000 customers into the built server, from files that are replaced or slow to read."""
from harness import *

CUSTOMERS = 20_000


def list_customers(first, operator="ops"):
    numbers = range(first, first + CUSTOMERS)
    list_accounts([f"c{i}" for i in numbers], operator)
    replace_file("plans", [f"c{i} {i % 1_000 + 1}" for i in numbers])


list_customers(0)
with running("--plans plans --budget 10000000000 --burst 1h"):
    host = new_host()
    operator, leaving, staying = Reader("ops"), Reader("c0"), Reader("c19999")

    # This page fits in the system's buffers, so the server has finished sending it.
    for count in range(1, 6):
        host.send(b"c1 shop info " + b"x" * 60_000)
        operator.wait_for("stored", count, "SITES c1")
    stalled = Reader("c1")
    stalled.send("READ shop")

    list_customers(CUSTOMERS // 2)
    host.send(b"c0 shop info last")
    operator.wait_for("datagrams", 6, "STATUS")
    assert operator.ask("RELOAD") == ["RELOADED customers=20000 added=10000 removed=10000"]
    assert leaving.replies.read() == "" and stalled.is_hung_up_on()
    assert staying.ask("SHARES") == ["SHARE c19999 weight=1000 share=999000 burst=3596400000"]
    assert len(operator.ask("SHARES")) == CUSTOMERS
    operator.wait_for("stored", 1, "SITES c0")

    list_customers(CUSTOMERS // 2, operator="successor")
    operator.send("RELOAD\nSTATUS")
    assert operator.reply() == ["RELOADED customers=20000 added=0 removed=0"]
    assert operator.replies.read() == ""

    # Nothing has been written to this pipe yet, so reading it stalls.
    os.remove("plans")
    os.mkfifo("plans")
    operator = Reader("successor")
    operator.send("RELOAD")
    with open("plans", "w"):
        host.send(b"c19999 shop info meanwhile")
        Reader("successor").wait_for("stored", 1, "SITES c19999")
    assert operator.reply() == ["RELOADED customers=20000 added=0 removed=0"]
    assert staying.ask("SHARES") == ["SHARE c19999 weight=1 share=500000 burst=1800000000"]
