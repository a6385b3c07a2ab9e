#!/usr/bin/env python3
"""One customer asks for pages on 64 connections without waiting, while its neighbors send."""
import os
import sys

sys.path.insert(0, os.path.join(os.path.dirname(__file__), "..", "test"))
from harness import *

list_accounts(["ann", "bob", "cy"])
with running("--budget 20000000"):
    store("ann", "shop", 2_000, 200)
    rows = Reader("ann").ask("READ shop")
    assert [row.split()[:2] for row in rows] == [["LINE", str(i + 1)] for i in range(1_000)]
    replies, _, delay = at_once(
        (ask_without_waiting, ["ann"], "READ shop", 60),
        (send_steadily, ["bob blog"], 136, 20_000, 60),
        (longest_delay, "cy", 60))
    print(f"Each connection got {replies} pages or more, and cy's slowest line took {delay:.2f} s.")
    expect_all_stored("bob", 1_200_000)
    assert delay < 2 and replies >= 60
