#!/usr/bin/env python3
"""One of 1,000 customers floods with more lines than can be saved, beside one within its share."""
import os
import shutil
import sys

sys.path.insert(0, os.path.join(os.path.dirname(__file__), "..", "test"))
from harness import *

SITES = [f"{i:020}" for i in range(100)]
SHARE, SECONDS = 20_000, 60


def check_flood(sent, size):
    ann = Reader("ann")
    ann.wait_for("received", sent)
    print(f"ann has {ann.total('stored')} of {sent} lines stored.")
    assert ann.total("stored") * (size + 64) > 100 * SHARE * SECONDS
    for row in ann.ask("SITES")[::10]:
        counts = [int(fields(it).get("count", 1)) for it in ann.whole_log(row.split()[1])]
        assert sum(counts) == int(fields(row)["received"]) == sent // len(SITES), row


list_accounts(["ann", "bob", "cy"] + [f"c{i}" for i in range(997)])
for rate, size in [(250_000, 40), (20_000, 2_000)]:
    with running("--budget 20000000") as server:
        *_, delay = at_once(
            *[(send_steadily, [f"ann {site}" for site in SITES], size, rate // 2, SECONDS)] * 2,
            (send_steadily, ["bob blog"], 136, 80, SECONDS),
            (longest_delay, "cy", SECONDS))
        print(f"cy's slowest line took {delay:.2f} s, and the server {peak_megabytes(server)} MB.")
        expect_all_stored("bob", 4_800)
        check_flood(rate * SECONDS, size)
        assert delay < 2
    shutil.rmtree("data")
