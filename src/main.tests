// These tests run the real main on a simulated network, disk and clock.
import server/scenarios { checkpoint, close, power_loss, start, udp_connect_to, wait, write_bytes }

with scenarios

const accounts_file = """
  ann 0 token-that-is-for-ann
  bob 0 token-that-is-for-bob
  ops 1 token-that-is-for-ops
  """

const places: List<Str> = [
  "--intake", "127.0.0.1:5140", "--listen", "127.0.0.1:8090", "--data", "data", "--accounts",
  "accounts",
]

fn with_server(scenario: fn()) {
  scenarios.run(main, settings: places, files: [("accounts", accounts_file)], () => {
    udp_connect_to("host", 5140)
    scenario()
  })
}

// Sends a datagram, as a web host would.
fn log(datagram: Str) { _ = write_bytes("host", datagram, 1ms) }

// Signs in, sends a command, and returns the lines of its reply. Each time in them is replaced by
// T.
fn ask(name: Str, command: Str) -> List<Text> {
  expect write_bytes(name, "AUTH token-that-is-for-{name}\n", 10s).bytes() == "OK 0\n"
  reply = write_bytes(name, "{command}\n", 10s).bytes().utf8_lossy()
  close(name)
  reply.lines().map(row => row.words().map(word => without_time(word)).join(" "))
}

fn without_time(word: Str) -> Text {
  if not word.ends_with("Z") { return word }
  if word.cut('=') is (name, some(_)) { "{name}=T" } else { "T" }
}

test "a site's lines are read back in order, even after a power failure" {
  with_server(() => {
    for datagram in ["ann shop info one", "ann blog info other", "ann shop err two\nGAP 3"] {
      log(datagram)
    }

    wait(1s)
    power_loss()
    start([])
    expect ask("ann", "READ shop") == ["OK 2", "LINE 1 T info one", `LINE 2 T err two\x0aGAP 3`]
    expect ask("ann", "READ shop 2") == ["OK 0"]
    expect ask("ann", "SITES")
      == ["OK 2", "SITE blog received=1 stored=1 shed=0", "SITE shop received=2 stored=2 shed=0"]
  })
}

test "only its own customer can read a log" {
  with_server(() => {
    for datagram in ["ann shop info secret", "bob shop info mine"] { log(datagram) }

    wait(1s)
    expect ask("bob", "READ shop") == ["OK 1", "LINE 1 T info mine"]
    expect ask("ops", "READ shop") == ["ERR denied"]
  })
}

test "a connection that doesn't begin with a right token is closed" {
  with_server(() => {
    reply = write_bytes("stranger", "{each("READ shop", "AUTH ann", "AUTH")}\nREAD shop\n", 1s)
    expect reply.bytes() == "ERR auth\n" and reply.is_closed()
  })
}

test "a line that isn't a command closes the connection" {
  with_server(() => {
    command = each("HELLO", "READ shop -1", "READ shop 99999999999999999999")
    reply = write_bytes("a", "AUTH token-that-is-for-ann\n{command}\nREAD shop\n", 1s)
    expect reply.bytes() == "OK 0\nERR unknown\n" and reply.is_closed()
  })
}

test "the server doesn't start with a bad accounts file" {
  file = each(
    "ops 1 token-that-is-for-ops",
    "{accounts_file}\nann 1 token-with-a-second-role",
    "{accounts_file}\ncat 2 token-with-no-such-role",
    "{accounts_file}\nc/t 0 token-with-a-bad-name",
  )
  scenarios.run(main, autostart: false, settings: places, files: [("accounts", file)], () => {
    since = checkpoint()
    start([])
    expect since.exit_codes() == [2]
  })
}
