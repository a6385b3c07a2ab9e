// What customers and operators read back, and that it accounts for every line (rule 3).
import tasks
import server/scenarios { power_loss, start, udp_connect_to, wait, write_bytes }
import ../main { accounts_of, with_server, Setup }
import ./helpers { ask, flood, log, outline }

with scenarios

test "a site's lines are read back in order, even after a power failure" {
  with_server(() => {
    for datagram in ["ann shop info one", "ann blog info other", "ann shop err two\nGAP 3"] {
      log(datagram)
    }

    wait(1s)
    power_loss()
    start([])
    expect ask("ann", "READ shop") == ["OK 2", "LINE 1 T info one", `LINE 2 T err two\x0aGAP 3`]
    expect ask("ann", "READ shop 2") == ["OK 0"]
    expect ask("ann", "SITES") == [
      "OK 2",
      "SITE blog received=1 stored=1 shed=0 expired=0 limited=no",
      "SITE shop received=2 stored=2 shed=0 expired=0 limited=no",
    ]
  })
}

test "a flood leaves a marker where its lines were shed, and its neighbors lose nothing" {
  with_server(() => {
    flood("ann shop info", 5)
    flood("ann shop err", 1)
    for tags in ["bob shop", "ann blog"] { log("{tags} debug quiet") }

    wait(1s)
    flood("ann shop notice", 2)
    wait(5s)
    log("ann shop info calm")
    wait(1s)
    expect outline("ann", "shop") == [
      "LINE 1 T info",
      "LINE 2 T info",
      "LINE 3 T info",
      "GAP 5 count=2 reason=over_share worst=info from=T to=T",
      "LINE 6 T err",
      "GAP 8 count=2 reason=over_share worst=notice from=T to=T",
      "LINE 9 T info calm",
    ]
    expect ask("ann", "SITES") == [
      "OK 2",
      "SITE blog received=1 stored=1 shed=0 expired=0 limited=no",
      "SITE shop received=9 stored=5 shed=4 expired=0 limited=yes",
    ]
    expect outline("bob", "shop") == ["LINE 1 T debug quiet"]
  })
}

test "hosts that send at once have every line counted while customers read" {
  with_server(() => {
    simulate(only: [], () => tasks.each_index(4, i => {
      if i == 3 {
        expect ask("bob", "READ shop") == ["OK 0"]
        return
      }

      udp_connect_to("host{i}", 5140)
      for _ in 0..2 { _ = write_bytes("host{i}", "ann shop info {i}", 60ms) }
    }))

    wait(1s)
    expect ask("ann", "SITES")
      == ["OK 1", "SITE shop received=6 stored=6 shed=0 expired=0 limited=no"]
  })
}

test "a datagram loses one LF and no CR, and a command may end in CR LF but not be lowercase" {
  with_server(Setup { accounts: accounts_of(["ann"]), budget: 1_000 }, () => {
    for datagram in ["ann shop info one\r\n", "ann shop info two\n\n", "ann shop info\r\n"] {
      log(datagram)
    }

    wait(1s)
    expect ask("ann", "READ shop\r") == ["OK 2", `LINE 1 T info one\x0d`, `LINE 2 T info two\x0a`]
    expect ask("ops", "STATUS")[1].contains(" malformed=1 ")
    reply = write_bytes("a", "AUTH token-that-is-for-ann\nread shop\n", 1s)
    expect reply.bytes() == "OK 0\nERR unknown\n" and reply.is_closed()
  })
}

test "the largest page arrives whole" {
  with_server(Setup { budget: 1_000_000 }, () => {
    for _ in 0..6 { log("ann shop info {"\n".repeat(65_490)}.") }

    wait(1s)
    rows = ask("ann", "READ shop")
    expect rows.size == 6 and rows[5] == "LINE 5 T info {`\x0a`.repeat(65_490)}."
  })
}

test "the longest name that a command can hold is just a name with no log" {
  with_server(() => {
    expect ask("ann", "READ {"\u{0}".repeat(990)} {1 << 56}") == ["OK 0"]
    expect ask("ops", "SITES {"\u{0}".repeat(1_010)}") == ["OK 0"]
  })
}

test "operators see who is being limited, until a minute after the flood" {
  with_server(() => {
    log("bob shop info quiet")
    flood("ann shop info", 7)
    wait(1s)
    flood("ann blog info", 2)
    wait(1s)
    expect ask("ops", "LIMITED")
      == ["OK 1", "CUSTOMER ann sites=2 loudest=shop shed=5 since=T last=T"]
    expect ask("ops", "SITES bob")
      == ["OK 1", "SITE shop received=1 stored=1 shed=0 expired=0 limited=no"]
    for command in ["LIMITED", "SITES ann", "STATUS"] {
      expect ask("bob", command) == ["ERR denied"]
    }

    wait(1m)
    expect ask("ops", "LIMITED") == ["OK 0"]
    expect ask("ops", "SITES ann")[2] == "SITE shop received=7 stored=4 shed=3 expired=0 limited=no"
  })
}

test "operators see how many datagrams belonged to no site" {
  with_server(() => {
    for datagram in ["ann shop info x", "hello", "ann shop loud x", "ops shop info x"] {
      log(datagram)
    }

    wait(1s)
    expect ask("ops", "STATUS")
      == ["OK 1", "STATUS share=10000 datagrams=4 malformed=2 unknown_customer=1 dropped=0 disk=ok"]
  })
}
