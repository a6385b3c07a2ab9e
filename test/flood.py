#!/usr/bin/env python3
"""Floods the built server over real sockets, and checks every log against what was sent."""
import collections
from harness import *

CUSTOMERS = ["broken", "sprawl", "quiet"]
BUDGET, BURST_SECONDS, LINE_OVERHEAD = 300_000, 1, 64
LARGEST_DATAGRAM = 65_507
OPTIONS = f"--budget {BUDGET} --burst {BURST_SECONDS}s"


class Host:
    """Remembers the messages that each log should account for."""

    def __init__(self):
        self.socket = new_host()
        self.operator = Reader("ops")
        self.sent = collections.defaultdict(list)
        self.count = 0

    def send(self, customer, site, size, is_over_site_limit=False):
        messages = self.sent[customer, "*" if is_over_site_limit else site]
        message = str(len(messages)).ljust(size, "x")
        messages.append(f"{site} {message}" if is_over_site_limit else message)
        self.socket.send(f"{customer} {site} info {message}".encode())
        self.count += 1

    def wait_for_server(self):
        """Keeps the socket's buffer from overflowing, so that the counts are exact anywhere."""
        self.operator.wait_for("datagrams", self.count, "STATUS")


def flood(host):
    host.send("quiet", "big", LARGEST_DATAGRAM - len("quiet big info "))
    host.wait_for_server()
    started = time.monotonic()
    for turn in range(4_000):
        for i in range(turn * 40, turn * 40 + 40):
            host.send("broken", "shop", 100)
            host.send("sprawl", f"site{i % 1_500}", 100, is_over_site_limit=i % 1_500 >= 1_000)

        # These stay at a tenth of a share, however fast this machine is.
        if len(host.sent["quiet", "shop"]) <= (time.monotonic() - started) * 60:
            host.send("quiet", "shop", 100)
            host.send("broken", "blog", 100)
        host.wait_for_server()


def check_logs(sent):
    """Returns the cost of each customer's stored lines, and how many lines each site had shed."""
    costs, shed = collections.Counter(), collections.Counter()
    for customer in CUSTOMERS:
        reader = Reader(customer)
        accounts = {row.split()[1]: fields(row) for row in reader.ask("SITES")}
        assert set(accounts) == {site for owner, site in sent if owner == customer}
        for site, account in accounts.items():
            messages, seen = sent[customer, site], 0
            for row in reader.whole_log(site):
                if row.startswith("GAP"):
                    seen += int(fields(row)["count"])
                    shed[customer, site] += int(fields(row)["count"])
                else:
                    assert row.split(" ", 4)[4] == messages[seen], row
                    costs[customer] += LINE_OVERHEAD + len(row.split()[-1])
                    seen += 1
                assert int(row.split()[1]) == seen, row
            assert seen == len(messages) == int(account["received"]), (customer, site)
            assert shed[customer, site] == int(account["shed"]), (customer, site)
    return costs, shed


list_accounts(CUSTOMERS)
began = time.monotonic()
with running(OPTIONS):
    host = Host()
    flood(host)
seconds = time.monotonic() - began

with running(OPTIONS):
    costs, shed = check_logs(host.sent)
    print(f"{host.count} lines in {seconds:.1f} s, and these bytes were stored: {dict(costs)}")
    assert shed["quiet", "shop"] == shed["quiet", "big"] == shed["broken", "blog"] == 0
    assert sum(costs.values()) <= BUDGET * (seconds + 2 * BURST_SECONDS)
    # The blog hasn't spent its half of its customer's burst, and a part of a line may be left.
    unspent = BUDGET // len(CUSTOMERS) * BURST_SECONDS // 2 + 1_000
    assert costs["sprawl"] <= costs["broken"] + unspent
    assert sorted(row.split()[1] for row in Reader("ops").ask("LIMITED")) == ["broken", "sprawl"]
