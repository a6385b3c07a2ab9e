"""What the scripts in test/ and slow/ use to start the built server, send to it and read from it."""
import concurrent.futures
import contextlib
import os
import resource
import select
import selectors
import socket
import subprocess
import time

READERS = ("127.0.0.1", int(os.environ["PORT"]))
INTAKE = ("127.0.0.1", READERS[1] + 1)


def replace_file(name, lines):
    with open("new", "w") as file:
        file.writelines(f"{line}\n" for line in lines)
    os.rename("new", name)


def list_accounts(customers, operator="ops"):
    """The operator is always named ops, but `operator` is what its Reader signs in as."""
    lines = [f"{name} 0 token-that-is-for-{name}" for name in customers]
    replace_file("accounts", lines + [f"ops 1 token-that-is-for-{operator}"])


def command_line(options, intake=INTAKE, readers=READERS):
    return [os.environ["PROGRAM"], "--intake", "%s:%d" % intake, "--listen", "%s:%d" % readers,
            "--data", "data", "--accounts", "accounts", *options.split()]


@contextlib.contextmanager
def running(options, open_files=None):
    """Runs the server on the folder data, with its standard error in the file errors. Unless it has
    been killed, it has to shut down cleanly at the end."""
    def limit_files():
        resource.setrlimit(resource.RLIMIT_NOFILE, (open_files, open_files))

    with open("errors", "w") as errors:
        server = subprocess.Popen(command_line(options), stdout=subprocess.PIPE, stderr=errors,
                                  preexec_fn=limit_files if open_files else None)
    try:
        assert server.stdout.readline().startswith(b"listening")
        yield server
        if server.returncode is None:
            server.terminate()
            assert server.wait(120) == 0
    except BaseException:
        print(open("errors").read())
        raise
    finally:
        server.kill()
        server.wait()


def peak_megabytes(server):
    status = open(f"/proc/{server.pid}/status").read()
    return int(status.split("VmHWM:")[1].split()[0]) // 1024


def fields(row):
    return dict(word.split("=") for word in row.split() if "=" in word)


class Connection:
    def __init__(self):
        self.socket = socket.create_connection(READERS, timeout=60)
        self.replies = self.socket.makefile()

    def send(self, command):
        self.socket.sendall(f"{command}\n".encode())

    def first_line(self, command):
        """Sends a command whose reply has no rows, such as one that's refused."""
        self.send(command)
        return self.replies.readline().rstrip("\n")

    def sign_in(self, name):
        return self.first_line(f"AUTH token-that-is-for-{name}")

    def has_reply(self):
        return bool(select.select([self.socket], [], [], 0)[0])

    def is_hung_up_on(self):
        """Waits for the server to close the connection, without reading from it."""
        watcher = select.poll()
        watcher.register(self.socket, select.POLLRDHUP)
        return bool(watcher.poll(10_000))


class Reader(Connection):
    """A connection that has signed in."""

    def __init__(self, name):
        super().__init__()
        assert self.sign_in(name) == "OK 0"

    def reply(self):
        """Returns the rows of the next reply, which has to be an OK."""
        first = self.replies.readline()
        assert first.startswith("OK "), first
        return [self.replies.readline().rstrip("\n") for _ in range(int(first[3:]))]

    def ask(self, command):
        self.send(command)
        return self.reply()

    def total(self, count, command="SITES", site=None):
        """Adds up one of the counts in a reply's rows, or in just one site's."""
        rows = [row for row in self.ask(command) if site in (None, row.split()[1])]
        return sum(int(fields(row)[count]) for row in rows)

    def wait_for(self, count, wanted, command="SITES", site=None, or_more=False, seconds=60):
        """Waits until that total is `wanted`. It asks less often as time goes on."""
        began = time.monotonic()
        while (total := self.total(count, command, site)) < wanted:
            waited = time.monotonic() - began
            assert waited < seconds, f"{count} is {total}, not {wanted}: {self.ask(command)[:9]}"
            time.sleep(min(waited / 10, 0.02))
        assert or_more or total == wanted, f"{count} is {total}, not {wanted}"

    def whole_log(self, site):
        after = 0
        while page := self.ask(f"READ {site} {after}"):
            yield from page
            after = page[-1].split()[1]


def new_host():
    host = socket.socket(socket.AF_INET, socket.SOCK_DGRAM)
    host.connect(INTAKE)
    return host


def random_hex(size):
    return os.urandom(size // 2).hex()


def store(customer, site, count, size, make_message=random_hex):
    """Stays close behind the server, so that no line is dropped or shed on any machine."""
    host, operator, sites = new_host(), Reader("ops"), f"SITES {customer}"
    datagrams, stored = operator.total("datagrams", "STATUS"), operator.total("stored", sites)
    step = min(100, 150_000 // size)
    for start in range(0, count, step):
        end = min(start + step, count)
        for _ in range(start, end):
            host.send(f"{customer} {site} info {make_message(size)}".encode())
        operator.wait_for("datagrams", datagrams + end, "STATUS")
        if start // step % 100 == 0:
            operator.wait_for("stored", stored + end - 300 * step, sites, or_more=True)
    operator.wait_for("stored", stored + count, sites)


def send_steadily(tags, size, rate, seconds):
    """Sends `rate` messages a second, under each of the tags in turn."""
    host, began, sent = new_host(), time.monotonic(), 0
    datagrams = [f"{it} info {random_hex(size)}".encode() for it in tags]
    while sent < rate * seconds:
        due = min(int((time.monotonic() - began) * rate), rate * seconds)
        for i in range(sent, due):
            host.send(datagrams[i % len(datagrams)])
        sent = due
        time.sleep(0.001)


def longest_delay(customer, seconds, site="probe"):
    """Sends two lines a second, and returns the longest that one took to become readable."""
    host, reader, longest = new_host(), Reader(customer), 0
    end, number = time.monotonic() + seconds, 0
    while (sent_at := time.monotonic()) < end:
        host.send(f"{customer} {site} info hello".encode())
        while not (rows := reader.ask(f"READ {site} {number}")):
            time.sleep(0.01)
        number += 1
        assert rows[0].startswith(f"LINE {number} "), rows
        longest = max(longest, time.monotonic() - sent_at)
        time.sleep(max(sent_at + 0.5 - time.monotonic(), 0))
    return longest


def ask_without_waiting(customers, command, seconds):
    """Repeats a command on all the connections that these customers may have, and checks each
    reply against the first. Returns the fewest that any connection got."""
    readers, watcher = [], selectors.DefaultSelector()
    for customer in customers:
        own = [Reader(customer) for _ in range(64)]
        rows = own[0].ask(command)
        reply = "".join(f"{row}\n" for row in [f"OK {len(rows)}"] + rows).encode()
        for reader in own:
            reader.reply, reader.received = reply, 0
        readers += own

    for reader in readers:
        reader.socket.sendall(f"{command}\n".encode() * 10_000)
        watcher.register(reader.socket, selectors.EVENT_READ, reader)

    end = time.monotonic() + seconds
    while time.monotonic() < end:
        for key, _ in watcher.select(1):
            reader = key.data
            at = reader.received % len(reader.reply)
            part = reader.socket.recv(len(reader.reply) - at)
            assert part and reader.reply.startswith(part, at)
            reader.received += len(part)
    return min(reader.received // len(reader.reply) for reader in readers)


def at_once(*calls):
    """Makes each call, a function and its arguments, in a process of its own."""
    with concurrent.futures.ProcessPoolExecutor(len(calls)) as pool:
        return [it.result() for it in [pool.submit(*call) for call in calls]]


def expect_all_stored(customer, count, site="blog"):
    reader = Reader(customer)
    assert Reader("ops").total("dropped", "STATUS") == 0, "this machine dropped datagrams"
    reader.wait_for("received", count, site=site)
    assert reader.total("stored", site=site) == count, reader.ask("SITES")
