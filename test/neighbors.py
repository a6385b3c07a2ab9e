#!/usr/bin/env python3
"""Whatever some customers ask for, another's lines are all stored, and can soon be read."""
from harness import *

SECONDS, RATE = 4, 1_000
CROWD = [f"c{i}" for i in range(8)]
LOADS = [
    (["ann"], "READ escaped"),  # the costliest page
    (["ann"], "SITES"),
    (["ann"], "SHARES"),  # This one never has to wait for the store.
    (CROWD, "READ shop"),
]


def fill_logs():
    host, ann = new_host(), Reader("ann")
    datagrams = [b"ann escaped info " + b"\0" * 60_000] * 5
    datagrams += [b"ann %0253d info" % i for i in range(990)]
    for count, datagram in enumerate(datagrams, 1):
        host.send(datagram)
        if count <= 5 or count % 99 == 5:
            ann.wait_for("stored", count)
    for name in CROWD:
        store(name, "shop", 1_000, 200)


list_accounts(["ann", "bob", "cy"] + CROWD)
with running("--budget 100000000"):
    fill_logs()

for i, (customers, command) in enumerate(LOADS):
    with running("--budget 100000000 --backlog 1000000"):
        replies, _, delay = at_once(
            (ask_without_waiting, customers, command, SECONDS),
            (send_steadily, [f"bob site{i}"], 136, RATE, SECONDS),
            (longest_delay, "cy", SECONDS, f"site{i}"))
        print(f"{command}: {replies} replies or more each, and the slowest line took {delay:.2f} s.")
        expect_all_stored("bob", RATE * SECONDS, f"site{i}")
        assert delay < 2 and replies > 0
