// How the scenes send lines to the server, and ask it what became of them.
import net
import tasks
import server/scenarios { close, wait, write_bytes, write_file }
import ../main { accounts_of }

// Sends a datagram, as a web host would.
pub fn log(datagram: Str) { _ = write_bytes("host", datagram, 1ms) }

// Sends lines that each cost 50,000 bytes.
pub fn flood(tags: Str, count: Int) {
  for _ in 0..count { log("{tags} {"x".repeat(50_000 - 64)}") }
}

// Has ann's shop send a line that costs 60,000 bytes for each severity, 300 ms apart.
pub fn send_long_lines(severities: [Str]) {
  for severity in severities {
    log("ann shop {severity} {"x".repeat(60_000 - 64)}")
    wait(300ms)
  }
}

// A web host that can send many lines at one moment, where `log` takes 25 ms for each.
pub type WebHost { socket: net.Socket }

pub fn WebHost.new() -> WebHost {
  :ok(socket) = Udp.connect("127.0.0.1", 5140) else panic("the simulated network has room")
  WebHost { socket }
}

pub fn WebHost.send(self, tags: Str, count: Size, cost: Size) {
  datagram = "{tags} {"x".repeat(cost - 64)}"
  for _ in 0..count {
    expect Udp.write(@socket, datagram) is :sent
    _ = tasks.sleep(0s)  // The server reads it, so the socket's buffer doesn't overflow.
  }
}

// Has bob's blog send `count` lines of this cost at once, every 10 ms.
pub fn send_from_blog(count: Size, cost: Size, times: Size) {
  host = WebHost()
  for _ in 0..times {
    host.send("bob blog info", count, cost)
    _ = tasks.sleep(10ms)
  }
}

pub type Account = ann | ops

// Opens a connection, and returns the reply to its AUTH.
pub fn sign_in(connection: Str, account: Str) -> Text {
  reply = write_bytes(connection, "AUTH token-that-is-for-{account}\n", 1s)
  "{reply.bytes().utf8_lossy().trim_end()}{if reply.is_closed() { ", closed" } else { "" }}"
}

// Sends a command on a connection that's open, and returns its reply.
pub fn say(connection: Str, command: Str) -> Text {
  write_bytes(connection, "{command}\n", 10s).bytes().utf8_lossy()
}

pub fn is_closed(connection: Str) -> Bool { write_bytes(connection, "", 1ms).is_closed() }

// Signs in, sends a command, and returns the lines of its reply. Each time in them is replaced by
// T.
pub fn ask(name: Str, command: Str) -> List<Text> {
  expect write_bytes(name, "AUTH token-that-is-for-{name}\n", 10s).bytes() == "OK 0\n"
  reply = write_bytes(name, "{command}\n", 10s).bytes().utf8_lossy()
  close(name)
  reply.lines().map(row => row.words().map(word => without_time(word)).join(" "))
}

fn without_time(word: Str) -> Text {
  if not word.ends_with("Z") { return word }
  if word.cut('=') is (name, some(_)) { "{name}=T" } else { "T" }
}

// The rows of a site's log, with each long message cut short.
pub fn outline(name: Str, site: Str) -> List<Text> {
  ask(name, "READ {site}")[1..].map(row => row.trim_end_chars("x").trim_end())
}

// Every row of a log, with no messages cut short.
pub fn whole_log(name: Str, site: Str) -> List<Text> {
  var rows = List<Text>()
  loop {
    page = ask(name, "READ {site} {rows.last()?.words().get(1) else "0"}")[1..]
    if page.is_empty() { return rows }
    rows.extend(page)
  }
}

pub fn lines_in_markers(rows: [Text]) -> Int {
  rows.sum(row => row.words().get(2)?.strip_prefix("count=")?.to_int() else 0)
}

// Adds up one of the counts in a customer's `SITES`.
pub fn total_of(count: Str, customer: Str) -> Int {
  ask("ops", "SITES {customer}")
    .sum(row => row.words().filter_map(word => word.strip_prefix("{count}=")?.to_int()).sum())
}

// Rewrites both files, and returns the reply to ops's RELOAD.
pub fn reload_with(customers: [Str], plans: Str = "") -> List<Text> {
  write_file("accounts", accounts_of(customers))
  write_file("plans", plans)
  ask("ops", "RELOAD")
}
