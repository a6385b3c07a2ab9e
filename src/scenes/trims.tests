// What a trim removes and leaves (rules 11 to 13), and that it doesn't hold up saving (rule 1).
import tasks
import server/scenarios {
  checkpoint, kill, power_loss, send_sigterm, set_disk_fault, start, wait, write_bytes,
  write_bytes_until,
}
import ../intake { Intake }
import ../main { accounts_of, with_server, Setup }
import ./helpers {
  WebHost, ask, log, outline, reload_with, say, send_from_blog, send_long_lines, sign_in, total_of,
}

with scenarios

const five_lines: List<Str> = ["info one", "err two", "info three", "crit four", "info five"]

fn with_five_lines(scene: fn()) {
  with_server(() => {
    for line in five_lines { log("ann shop {line}") }

    wait(1s)
    expect sign_in("own", "ann") == "OK 0"
    scene()
  })
}

const trimmed_to_three: List<Text> = [
  "GAP 3 count=3 reason=expired worst=err from=T to=T",
  "LINE 4 T crit four",
  "LINE 5 T info five",
]

// The time of each row of shop's log. A marker's is that of its first line.
fn times_in_shop(connection: Str) -> List<Text> {
  say(connection, "READ shop")
    .lines()
    .filter_map(row => row.words().first_where(it => it.ends_with("Z")).map(it => "{it}"))
    .map(word => "{word.trim_prefix("from=")}")
}

// Has each of these sites of ann's send 4,100 lines, which take three steps to trim.
fn with_long_logs(sites: [Str], backlog: Int = 100_000_000, scene: fn()) {
  with_server(Setup { budget: 100_000_000, backlog }, () => {
    for site in sites {
      WebHost().send("ann {site} info", 4_100, 64)
      wait(1s)
      expect sign_in(site, "ann") == "OK 0"
    }

    scene()
  })
}

const end_of_long_log: List<Text> = [
  "GAP 4099 count=4099 reason=expired worst=info from=T to=T",
  "LINE 4100 T info",
]

test "a trim leaves one marker and the later lines, even after a crash, and spares other logs" {
  with_five_lines(() => {
    for tags in ["ann blog", "bob shop"] { log("{tags} info other") }

    wait(1s)
    times = times_in_shop("own")
    expect say("own", "TRIM shop 3") == "OK 1\nTRIMMED shop expired=3\n"
    if each(false, true) {
      if each(false, true) { power_loss() } else { kill() }
      start([])
    }

    expect sign_in("later", "ann") == "OK 0"
    expect say("later", "READ shop").lines() == [
      "OK 3",
      "GAP 3 count=3 reason=expired worst=err from={times[0]} to={times[2]}",
      "LINE 4 {times[3]} crit four",
      "LINE 5 {times[4]} info five",
    ]
    expect ask("ann", "SITES")[2] == "SITE shop received=5 stored=2 shed=0 expired=3 limited=no"
    expect outline("ann", "blog") == ["LINE 1 T info other"]
    expect outline("bob", "shop") == ["LINE 1 T info other"]
  })
}

test "a trim that's repeated changes nothing, and a log that's trimmed whole carries on" {
  with_five_lines(() => {
    times = times_in_shop("own")
    expect say("own", "TRIM shop 3") == "OK 1\nTRIMMED shop expired=3\n"
    trimmed = say("own", "READ shop\nSITES")
    for number in [3, 2, 0] {
      expect say("own", "TRIM shop {number}") == "OK 1\nTRIMMED shop expired=3\n"
      expect say("own", "READ shop\nSITES") == trimmed
    }

    expect say("own", "TRIM shop 5") == "OK 1\nTRIMMED shop expired=5\n"
    expect say("own", "READ shop")
      == "OK 1\nGAP 5 count=5 reason=expired worst=crit from={times[0]} to={times[4]}\n"
    log("ann shop info six")
    wait(1s)
    expect ask("ann", "READ shop 4")
      == ["OK 2", "GAP 5 count=1 reason=expired worst=crit from=T to=T", "LINE 6 T info six"]
  })
}

test "a trim that's refused changes nothing, and only a malformed one closes the connection" {
  with_five_lines(() => {
    for command in ["TRIM shop 6", "TRIM nosuch 1", "TRIM shop {"9".repeat(1_000)}"] {
      expect say("own", command) == "ERR range\n"
    }

    expect say("own", "TRIM nosuch 0") == "OK 1\nTRIMMED nosuch expired=0\n"
    expect say("own", "TRIM {"\u{0}".repeat(1_010)} 0")
      == "OK 1\nTRIMMED {`\x00`.repeat(1_010)} expired=0\n"
    expect ask("bob", "TRIM shop 1\nSITES") == ["ERR range", "OK 0"]
    expect ask("ops", "TRIM shop 1\nLIMITED") == ["ERR denied", "OK 0"]
    for rest in ["", " -1", " x", " +1", " 1 2"] {
      expect ask("ann", "TRIM shop{rest}\nSITES") == ["ERR unknown"]
    }

    expect say("own", "SITES")
      == "OK 1\nSITE shop received=5 stored=5 shed=0 expired=0 limited=no\n"
  })
}

test "a trim takes in shed lines, but earns no credit and leaves LIMITED alone" {
  with_server(Setup { accounts: accounts_of(["ann"]), budget: 1_000 }, () => {
    long = "x".repeat(59_936)
    for line in ["info {long}", "info {long}", "err {long}", "info four", "info five"] {
      log("ann shop {line}")
      wait(1s)
    }

    expect sign_in("own", "ann") == "OK 0" and sign_in("admin", "ops") == "OK 0"
    times = times_in_shop("own")
    limited = say("admin", "LIMITED")
    expect limited.contains(" shed=1 ")
    expect say("own", "TRIM shop 4") == "OK 1\nTRIMMED shop expired=4\n"
    expect say("own", "READ shop").lines() == [
      "OK 2",
      "GAP 4 count=4 reason=expired worst=err from={times[0]} to={times[3]}",
      "LINE 5 {times[4]} info five",
    ]
    expect ask("ann", "SITES")[1] == "SITE shop received=5 stored=1 shed=0 expired=4 limited=yes"
    expect say("admin", "LIMITED") == limited
    log("ann shop info {long}")
    wait(1s)
    expect ask("ann", "SITES")[1] == "SITE shop received=6 stored=1 shed=1 expired=4 limited=yes"
  })
}

test "a trim that ends inside a marker leaves both parts with its worst severity" {
  with_server(Setup { accounts: accounts_of(["ann"]), budget: 1_000 }, () => {
    send_long_lines(["info", "info", "info", "err", "debug"])
    expect outline("ann", "shop")
      == ["LINE 1 T info", "LINE 2 T info", "GAP 5 count=3 reason=over_share worst=err from=T to=T"]
    expect ask("ann", "TRIM shop 4") == ["OK 1", "TRIMMED shop expired=4"]
    expect outline("ann", "shop") == [
      "GAP 4 count=4 reason=expired worst=err from=T to=T",
      "GAP 5 count=1 reason=over_share worst=err from=T to=T",
    ]
    expect ask("ann", "SITES")[1] == "SITE shop received=5 stored=0 shed=1 expired=4 limited=yes"
  })
}

test "trims and --keep add to the same marker" {
  with_server(Setup { keep: 60s }, () => {
    for line in five_lines[..3] { log("ann shop {line}") }

    wait(1s)
    expect sign_in("own", "ann") == "OK 0"
    times = times_in_shop("own")
    expect ask("ann", "TRIM shop 2")[1] == "TRIMMED shop expired=2"
    wait(99s)
    log("ann shop info four")
    wait(30s)
    rows = say("own", "READ shop")
    expect rows.starts_with(
      "OK 2\nGAP 3 count=3 reason=expired worst=err from={times[0]} to={times[2]}\nLINE 4 "
    )
    expect ask("ann", "TRIM shop 2")[1] == "TRIMMED shop expired=3"
  })
}

test "the log * can be trimmed, and a trimmed site still counts toward the 1,000" {
  with_server(() => {
    host = WebHost()
    for i in 0..1_000 { host.send("ann site{i} info", 1, 64) }

    wait(1s)
    expect ask("ann", "TRIM site0 1")[1] == "TRIMMED site0 expired=1"
    log("ann extra info one")
    send_sigterm()
    start([])
    log("ann extra info two")
    wait(1s)
    expect ask("ann", "TRIM extra 1") == ["ERR range"]
    expect ask("ann", "TRIM * 1") == ["OK 1", "TRIMMED * expired=1"]
    expect outline("ann", "*")
      == ["GAP 1 count=1 reason=expired worst=info from=T to=T", "LINE 2 T info extra two"]
  })
}

test "trims of one log at once are each in force when confirmed, and spare a line that arrives" {
  with_five_lines(() => {
    for i in 0..3 { expect sign_in("trim{i}", "ann") == "OK 0" }

    simulate(only: [], () => tasks.each_index(4, i => {
      if i == 3 { return log("ann shop info late") }
      reply = write_bytes_until("trim{i}", "TRIM shop {i + 1}\nREAD shop\n", 1m, reply => {
        reply.contains("five\n")
      })

      expect reply.contains("TRIMMED shop ") and reply.contains("LINE 4 ")
      for number in 1..=i + 1 { expect not reply.contains("LINE {number} ") }
    }))

    wait(1s)
    expect outline("ann", "shop") == trimmed_to_three + ["LINE 6 T info late"]
  })
}

test "a trim that can't be saved gets ERR down, and can be repeated on the same connection" {
  with_five_lines(() => {
    since = checkpoint()
    set_disk_fault(each(:full, :error))
    for _ in 0..2 { expect say("own", "TRIM shop 3") == "ERR down\n" }

    expect since.was_logged("can't trim the logs")
    set_disk_fault(:ok)
    wait(10s)
    expect say("own", "TRIM shop 3") == "OK 1\nTRIMMED shop expired=3\n"
    power_loss()
    start([])
    expect outline("ann", "shop") == trimmed_to_three
  })
}

test "whatever fails, a trim that was confirmed lasts, and any other can be repeated" {
  with_five_lines(() => {
    whole = outline("ann", "shop")
    reply = simulate(() => say("own", "TRIM shop 3"))
    wait(10s)
    if reply != "OK 1\nTRIMMED shop expired=3\n" {
      expect reply is "" | "ERR down\n"
      expect [whole, trimmed_to_three].has(outline("ann", "shop"))
      expect ask("ann", "TRIM shop 3") == ["OK 1", "TRIMMED shop expired=3"]
    }

    power_loss()
    start([])
    expect outline("ann", "shop") == trimmed_to_three
  })
}

test "a trim that fails partway has removed just the oldest lines, and repeating it finishes" {
  with_long_logs(["shop"], () => {
    set_disk_fault(:error_after(1))
    expect say("shop", "TRIM shop 4099") == "ERR down\n"
    power_loss()
    set_disk_fault(:ok)
    start([])
    expect outline("ann", "shop")[..2]
      == ["GAP 2000 count=2000 reason=expired worst=info from=T to=T", "LINE 2001 T info"]
    expect ask("ann", "TRIM shop 4099")[1] == "TRIMMED shop expired=4099"
    expect outline("ann", "shop") == end_of_long_log
  })
}

test "a long trim is cut off by a shutdown, or when its token is removed" {
  with_long_logs(["shop"], () => {
    WebHost().send("ann shop info", 30_000, 64)
    wait(1s)
    set_disk_fault(:slow(400ms))
    since = checkpoint()
    expect say("shop", "SITES\nTRIM shop 34100").starts_with("OK 1\nSITE shop received=34100 ")
    if each(false, true) {
      send_sigterm()
      expect since.exit_codes() == [0]
      start([])
    } else {
      expect reload_with(["bob"])[0] == "OK 1"
    }

    wait(20s)
    rest = write_bytes("shop", "", 1ms)
    expect rest.is_closed() and rest.bytes().is_empty()
    expect 0 < total_of("expired", "ann") < 34_100
  })
}

test "long trims on a slow disk don't make it fall behind for a neighbor" {
  sites: List<Str> = ["shop", "blog", "forum"]
  with_long_logs(sites, backlog: 1, () => {
    set_disk_fault(:slow(45ms))
    _ = tasks.all(
      () => tasks.each_index(3, i => {
        expect say(sites[i], "TRIM {sites[i]} 4099") == "OK 1\nTRIMMED {sites[i]} expired=4099\n"
      }),
      () => send_from_blog(210, 64, 60),  // Each round takes two syncs to save.
    )

    wait(1s)
    expect total_of("stored", "bob") == 12_600
    for site in sites { expect outline("ann", site) == end_of_long_log }
  })
}

test "a trim lets a save that's under way finish first" {
  with_long_logs(["shop"], () => {
    set_disk_fault(:slow(20ms))
    saves = Intake.take_batches.calls.size
    WebHost().send("ann blog info", 8_100, 64)
    while Intake.take_batches.calls.size == saves { _ = tasks.sleep(1ms) }

    expect say("shop", "TRIM shop 1\nSITES")
      .starts_with("OK 1\nTRIMMED shop expired=1\nOK 2\nSITE blog received=8100 ")
  })
}

test "a trim is answered even if the save that's under way never ends" {
  with_five_lines(() => {
    set_disk_fault(:full)
    log("bob blog info stuck")
    wait(1s)
    expect say("own", "TRIM shop 3") == "ERR down\n"
  })
}
