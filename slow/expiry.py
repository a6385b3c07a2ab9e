#!/usr/bin/env python3
"""Expires 2.4 GB of long lines beside a neighbor within its share, and then keeps up with intake."""
import os
import shutil
import sys

sys.path.insert(0, os.path.join(os.path.dirname(__file__), "..", "test"))
from harness import *

LIMITS = "--budget 10000000 --backlog 2000000"


def trim_shop():
    ann = Reader("ann")
    ann.socket.settimeout(180)
    assert ann.ask("TRIM shop 40000") == ["TRIMMED shop expired=40000"]


def remove_long_lines(options, *calls):
    """Returns the most memory that the server took."""
    shutil.copytree("full", "data")
    os.sync()
    with running(options) as server:
        began, ann = time.monotonic(), Reader("ann")
        *_, delay = at_once(
            *calls, (send_steadily, ["bob blog"], 336, 10_000, 25), (longest_delay, "bob", 25))
        print(f"{options}: the slowest line took {delay:.2f} s.")
        expect_all_stored("bob", 250_000)
        ann.wait_for("expired", 40_000, seconds=180 - (time.monotonic() - began))
        assert ann.ask("SITES") == [
            "SITE shop received=40000 stored=0 shed=0 expired=40000 limited=no"]
        assert delay < 2
        megabytes = peak_megabytes(server)
        print(f"They were gone after {time.monotonic() - began:.0f} s, in {megabytes} MB.")
    shutil.rmtree("data")
    return megabytes


def keep_up(rate, size):
    """After 80 s, most of what was stored should have expired."""
    with running("--budget 100000000 --burst 1s --keep 5s --plans plans"):
        *_, delay = at_once(
            *[(send_steadily, ["ann shop"], size, rate // 2, 80)] * 2, (longest_delay, "bob", 80))
        stored, expired, shed = [Reader("ann").total(it) for it in ["stored", "expired", "shed"]]
        print(f"At {rate} a second, {stored} are stored, {expired} expired and {shed} shed.")
        assert expired > stored and delay < 2
    shutil.rmtree("data")


list_accounts(["ann", "bob"])
with running("--budget 10000000000"):
    store("ann", "shop", 40_000, 60_000)
os.rename("data", "full")
time.sleep(60)
expiring = remove_long_lines(f"{LIMITS} --keep 60s")
assert expiring < 1.3 * remove_long_lines(LIMITS, (trim_shop,))
shutil.rmtree("full")

# ann's own share pays for 20,000 lines of 40 bytes a second.
replace_file("plans", ["bob 47"])
for rate, size in [(1_000, 60_000), (50_000, 40), (250_000, 40)]:
    keep_up(rate, size)
