"""What the scripts that load or damage the built server have in common."""
import concurrent.futures
import contextlib
import os
import selectors
import socket
import subprocess
import time

READERS = ("127.0.0.1", int(os.environ["PORT"]))
INTAKE = ("127.0.0.1", READERS[1] + 1)


def list_accounts(customers):
    with open("accounts", "w") as file:
        for name, role in [(name, 0) for name in customers] + [("ops", 1)]:
            print(name, role, f"token-that-is-for-{name}", file=file)


@contextlib.contextmanager
def running(options):
    """Runs the server on the folder data, with its standard error in the file errors."""
    with open("errors", "w") as errors:
        server = subprocess.Popen(
            [os.environ["PROGRAM"], "--intake", "%s:%d" % INTAKE, "--listen", "%s:%d" % READERS,
             "--data", "data", "--accounts", "accounts", *options.split()],
            stdout=subprocess.PIPE, stderr=errors)
    try:
        assert server.stdout.readline().startswith(b"listening")
        yield server
        if server.returncode is None:
            server.terminate()
            assert server.wait(120) == 0
    except BaseException:
        print(open("errors").read())
        raise
    finally:
        server.kill()
        server.wait()


def peak_megabytes(server):
    status = open(f"/proc/{server.pid}/status").read()
    return int(status.split("VmHWM:")[1].split()[0]) // 1024


def wait_until(is_done, seconds=60):
    deadline = time.monotonic() + seconds
    while not is_done():
        assert time.monotonic() < deadline, "it took too long"
        time.sleep(0.001)


def fields(row):
    return dict(word.split("=") for word in row.split() if "=" in word)


class Reader:
    def __init__(self, name):
        self.socket = socket.create_connection(READERS, timeout=60)
        self.replies = self.socket.makefile()
        assert self.ask(f"AUTH token-that-is-for-{name}") == []

    def ask(self, command):
        """Returns the rows of an OK, or else the reply's one line."""
        self.socket.sendall(f"{command}\n".encode())
        first = self.replies.readline().rstrip("\n")
        if not first.startswith("OK "):
            return first
        return [self.replies.readline().rstrip("\n") for _ in range(int(first[3:]))]

    def total(self, count, command="SITES"):
        return sum(int(fields(row)[count]) for row in self.ask(command))

    def whole_log(self, site):
        after = 0
        while page := self.ask(f"READ {site} {after}"):
            assert isinstance(page, list), (site, after, page)
            yield from page
            after = page[-1].split()[1]


def new_host():
    host = socket.socket(socket.AF_INET, socket.SOCK_DGRAM)
    host.connect(INTAKE)
    return host


def store(customer, site, count, size):
    """Stores lines of random hex. It stays close behind the server, so none is dropped or shed."""
    host, operator, sites = new_host(), Reader("ops"), f"SITES {customer}"
    datagrams, stored = operator.total("datagrams", "STATUS"), operator.total("stored", sites)
    step = min(100, 150_000 // size)
    for start in range(0, count, step):
        end = min(start + step, count)
        for _ in range(start, end):
            host.send(f"{customer} {site} info {os.urandom(size // 2).hex()}".encode())
        while operator.total("datagrams", "STATUS") < datagrams + end:
            assert operator.total("dropped", "STATUS") == 0
        if start // step % 100 == 0:
            wait_until(lambda: operator.total("stored", sites) >= stored + end - 300 * step)
    wait_until(lambda: operator.total("stored", sites) == stored + count)


def send_steadily(tags, size, rate, seconds):
    """Sends `rate` messages a second, under each of the tags in turn."""
    host, began, sent = new_host(), time.monotonic(), 0
    datagrams = [f"{it} info {os.urandom(size // 2).hex()}".encode() for it in tags]
    while sent < rate * seconds:
        due = min(int((time.monotonic() - began) * rate), rate * seconds)
        for i in range(sent, due):
            host.send(datagrams[i % len(datagrams)])
        sent = due
        time.sleep(0.001)


def longest_delay(customer, seconds, site="probe"):
    """Sends two lines a second, and returns the longest that one took to become readable."""
    host, reader, longest = new_host(), Reader(customer), 0
    end, number = time.monotonic() + seconds, 0
    while (sent_at := time.monotonic()) < end:
        host.send(f"{customer} {site} info hello".encode())
        while not (rows := reader.ask(f"READ {site} {number}")):
            time.sleep(0.01)
        number += 1
        assert rows[0].startswith(f"LINE {number} "), rows
        longest = max(longest, time.monotonic() - sent_at)
        time.sleep(max(sent_at + 0.5 - time.monotonic(), 0))
    return longest


def ask_without_waiting(customers, command, seconds):
    """Repeats a command on all the connections that these customers may have, and checks each
    reply against the first. Returns the fewest that any connection got."""
    readers, watcher = [], selectors.DefaultSelector()
    for customer in customers:
        own = [Reader(customer) for _ in range(64)]
        rows = own[0].ask(command)
        reply = "".join(f"{row}\n" for row in [f"OK {len(rows)}"] + rows).encode()
        for reader in own:
            reader.reply, reader.received = reply, 0
        readers += own

    for reader in readers:
        reader.socket.sendall(f"{command}\n".encode() * 10_000)
        watcher.register(reader.socket, selectors.EVENT_READ, reader)

    end = time.monotonic() + seconds
    while time.monotonic() < end:
        for key, _ in watcher.select(1):
            reader = key.data
            at = reader.received % len(reader.reply)
            part = reader.socket.recv(len(reader.reply) - at)
            assert part and reader.reply.startswith(part, at)
            reader.received += len(part)
    return min(reader.received // len(reader.reply) for reader in readers)


def at_once(*calls):
    """Makes each call, a function and its arguments, in a process of its own."""
    with concurrent.futures.ProcessPoolExecutor(len(calls)) as pool:
        return [it.result() for it in [pool.submit(*call) for call in calls]]


def expect_all_stored(customer, count, site="blog"):
    reader = Reader(customer)
    assert Reader("ops").total("dropped", "STATUS") == 0, "this machine dropped datagrams"

    def account():
        return next(fields(row) for row in reader.ask("SITES") if row.split()[1] == site)

    wait_until(lambda: int(account()["received"]) == count)
    assert int(account()["stored"]) == count, account()
