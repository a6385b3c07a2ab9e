#!/usr/bin/env python3
"""Trims a log of 2,000,000 lines on the built server, while a neighbor sends and reads."""
from harness import *

LINES = 2_000_000
OPTIONS = "--budget 100000000"


def follow_blog(is_done):
    """Sends 100 lines a second and reads each back. Returns how long each one took."""
    host, bob, sent_at, delays = new_host(), Reader("bob"), [], []
    started = time.monotonic()
    while not is_done() or len(delays) < len(sent_at):
        while not is_done() and len(sent_at) < (time.monotonic() - started) * 100:
            sent_at.append(time.monotonic())
            host.send(b"bob blog info %d" % len(sent_at))
        for row in bob.ask(f"READ blog {len(delays)}"):
            kind, number, _, _, message = row.split()
            assert (kind, int(number), message) == ("LINE", len(delays) + 1, number), row
            delays.append(time.monotonic() - sent_at[len(delays)])
        assert all(time.monotonic() - at < 60 for at in sent_at[len(delays):]), "a line was lost"
        time.sleep(0.01)
    return delays


def check_shop():
    ann = Reader("ann")
    marker, last = ann.ask("READ shop")
    assert marker.startswith(f"GAP {LINES - 1} count={LINES - 1} reason=expired worst=info ")
    assert last.startswith(f"LINE {LINES} ")
    assert ann.ask("SITES") == [
        f"SITE shop received={LINES} stored=1 shed=0 expired={LINES - 1} limited=no"]


list_accounts(["ann", "bob"])
with running(OPTIONS) as server:
    store("ann", "shop", LINES, 150, lambda size: "x" * size)
    ann = Reader("ann")
    began = time.monotonic()
    ann.send(f"TRIM shop {LINES - 1}")
    delays = follow_blog(ann.has_reply)
    print(f"The trim took {time.monotonic() - began:.1f} s. "
          f"The slowest of bob's {len(delays)} lines took {max(delays):.2f} s.")
    assert ann.reply() == [f"TRIMMED shop expired={LINES - 1}"]
    assert max(delays) < 2  # It should be under a second, but other scripts share this machine.
    check_shop()
    server.kill()
    server.wait()

with running(OPTIONS):
    check_shop()
