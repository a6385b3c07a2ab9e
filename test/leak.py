#!/usr/bin/env python3
"""One customer leaks more connections than the built server has room for."""
from harness import *

OPEN_FILES = 512

list_accounts(["ann", "bob"])
with running("--budget 2000", open_files=OPEN_FILES):
    leaked, replies = [], []
    for _ in range(OPEN_FILES + 100):
        leaked.append(Connection())
        replies.append(leaked[-1].sign_in("ann"))
    bob, operator = Reader("bob"), Reader("ops")  # Both can still sign in.
    assert replies == ["OK 0"] * 64 + ["ERR full"] * (len(replies) - 64)
