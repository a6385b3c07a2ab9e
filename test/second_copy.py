#!/usr/bin/env python3
"""A second server on the same data exits with 3, and leaves the first one working."""
from harness import *

OPTIONS = "--budget 1000"

list_accounts(["ann"])
with running(OPTIONS):
    other_intake, other_readers = [("127.0.0.1", READERS[1] + offset) for offset in (2, 3)]
    second = subprocess.run(command_line(OPTIONS, other_intake, other_readers), timeout=60)
    assert second.returncode == 3, second.returncode

    new_host().send(b"ann shop info one")
    ann = Reader("ann")
    ann.wait_for("stored", 1)
    [row] = ann.ask("READ shop")
    assert row.startswith("LINE 1 ") and row.endswith(" info one"), row
