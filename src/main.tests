// These tests run the real main on a simulated network, disk and clock.
import server/scenarios { power_loss, start, udp_connect_to, wait, write_bytes }

with scenarios

fn with_server(scenario: fn()) {
  scenarios.run(
    main,
    settings: ["--intake", "127.0.0.1:5140", "--listen", "127.0.0.1:8090", "--data", "data"],
    () => {
      udp_connect_to("host", 5140)
      scenario()
    },
  )
}

// Sends a datagram, as a web host would.
fn log(datagram: Str) { _ = write_bytes("host", datagram, 1ms) }

// Sends a command on the named connection, which stays open, and returns the lines of the reply.
// Each time in them is replaced by T.
fn ask(connection: Str, command: Str) -> List<Text> {
  reply = write_bytes(connection, "{command}\n", 10s).bytes().utf8_lossy()
  reply.lines().map(row => row.words().map(word => without_time(word)).join(" "))
}

fn without_time(word: Str) -> Text {
  if not word.ends_with("Z") { return word }
  if word.cut('=') is (name, some(_)) { "{name}=T" } else { "T" }
}

test "a site's lines are read back in order, even after a power failure" {
  with_server(() => {
    for datagram in ["ann shop info one", "ann blog info other", "ann shop err two\nGAP 3"] {
      log(datagram)
    }

    wait(1s)
    power_loss()
    start([])
    expect ask("a", "READ ann shop 0") == ["OK 2", "LINE 1 T info one", `LINE 2 T err two\x0aGAP 3`]
    expect ask("a", "READ ann shop 2") == ["OK 0"]
  })
}

test "a line that isn't a command closes the connection" {
  with_server(() => {
    reply = write_bytes("stranger", "HELLO\nREAD ann shop 0\n", 1s)
    expect reply.bytes() == "ERR unknown\n" and reply.is_closed()
  })
}
