// A scene is a test that runs the real main on a simulated network, disk and clock. This file
// starts the server for all of them, and tests its settings. The others are in scenes/, by subject,
// and each file there says which of NOTES.md's rules it covers.
import codec
import random
import sim
import server/scenarios {
  checkpoint, kill, main_host, power_loss, remove_file, send_sigterm, set_disk_fault, start,
  udp_connect_to, wait, write_bytes, write_bytes_until,
}
import ./scenes/helpers {
  WebHost, ask, flood, lines_in_markers, log, outline, reload_with, say, send_from_blog, sign_in,
  total_of, whole_log,
}

with scenarios

// An accounts file with these customers, and the operator ops.
pub fn accounts_of(customers: [Str]) -> Text {
  customers.map(name => "{name} 0 token-that-is-for-{name}\n").join("")
    + "ops 1 token-that-is-for-ops\n"
}

// A server's files and options. By default ann and bob each have a share of 10,000 bytes a second,
// and save up to twice 100,000.
pub data Setup {
  accounts: Text = accounts_of(["ann", "bob"]),
  plans: Text? = none,
  budget: Int = 20_000,
  burst: Duration? = none,
  backlog: Int? = none,
  keep: Duration? = none,
}

// ann and bob have 10,000 bytes a second each, and cy leaves enough unused for any flood of theirs.
pub const small_shares = Setup {
  accounts: accounts_of(["ann", "bob", "cy"]),
  plans: "cy 1000",
  budget: 10_020_000,
}

pub fn Setup.arguments(self) -> List<Text> {
  var line = "--intake 127.0.0.1:5140 --listen 127.0.0.1:8090 --data data --accounts accounts"
  line.add(" --budget {@budget}")
  if @plans is not none { line.add(" --plans plans") }
  if @burst is some(burst) { line.add(" --burst {burst}") }
  if @backlog is some(backlog) { line.add(" --backlog {backlog}") }
  if @keep is some(keep) { line.add(" --keep {keep}") }
  line.words().map(word => "{word}")
}

// Every scene runs in this. With `autostart: false`, it's left to call `start([])`.
pub fn with_server(setup: Setup = Setup {}, autostart: Bool = true, scene: fn()) {
  var files: List<(Str, [u8])> = [("accounts", setup.accounts.bytes)]
  if setup.plans is some(plans) { files.push(("plans", plans.bytes)) }
  arguments = setup.arguments()
  scenarios.run(main, autostart, arguments.map(word => word[..]), files, () => {
    udp_connect_to("host", 5140)
    scene()
  })
}

fn expect_start_refused() {
  since = checkpoint()
  start([])
  expect since.exit_codes() == [2]
}

test "the server doesn't start with a bad accounts file" {
  good = accounts_of(["ann", "bob"])
  file = each(
    accounts_of([]),
    "{good}ann 1 token-with-a-second-role",
    "{good}cat 2 token-with-no-such-role",
    "{good}ops 2 token-with-no-such-role",
    "{good}ann 9 token-with-no-such-role",
    "{good}c/t 0 token-with-a-bad-name",
  )
  with_server(Setup { accounts: file }, autostart: false, expect_start_refused)
}

test "the server doesn't start with limits that are out of range" {
  setup = each(Setup { budget: 1 }, Setup { budget: 9, burst: 2h }, Setup { budget: 9, keep: 0s })
  with_server(setup, autostart: false, expect_start_refused)
}

test "with --keep, a marker takes the place of old lines" {
  with_server(Setup { keep: 1m }, () => {
    flood("ann shop err", 5)
    wait(50s)
    log("ann shop info recent")
    wait(1s)
    expect outline("ann", "shop").size == 6
    wait(30s)
    expect outline("ann", "shop")
      == ["GAP 5 count=5 reason=expired worst=err from=T to=T", "LINE 6 T info recent"]
    expect ask("ann", "SITES")[1] == "SITE shop received=6 stored=1 shed=0 expired=5 limited=no"
  })
}

test "the server doesn't start with bad plans, with none, or with a budget below their total" {
  plans = each<Text?>("bob 0", "ops 2", "ann 10", none)
  with_server(Setup { plans: plans else "", budget: 10 }, autostart: false, () => {
    if plans is none { remove_file("plans") }
    expect_start_refused()
  })
}

test "the budget may be just the total weight" {
  with_server(Setup { plans: "ann 9", budget: 10 }, () => {
    expect ask("ops", "STATUS")[1].starts_with("STATUS share=1 ")
  })
}

const five_lines: List<Str> = ["info one", "err two", "info three", "crit four", "info five"]

fn with_five_lines(scene: fn()) {
  with_server(() => {
    for line in five_lines { log("ann shop {line}") }

    wait(1s)
    expect sign_in("own", "ann") == "OK 0"
    scene()
  })
}

// The time of each row of shop's log. A marker's is that of its first line.
fn times_in_shop(connection: Str) -> List<Text> {
  say(connection, "READ shop")
    .lines()
    .filter_map(row => row.words().first_where(it => it.ends_with("Z")).map(it => "{it}"))
    .map(word => "{word.trim_prefix("from=")}")
}

test "a trim leaves one marker and the later lines, even after a crash, and spares other logs" {
  with_five_lines(() => {
    for tags in ["ann blog", "bob shop"] { log("{tags} info other") }

    wait(1s)
    times = times_in_shop("own")
    expect say("own", "TRIM shop 3") == "OK 1\nTRIMMED shop expired=3\n"
    if each(false, true) {
      if each(false, true) { power_loss() } else { kill() }
      start([])
    }

    expect sign_in("later", "ann") == "OK 0"
    expect say("later", "READ shop").lines() == [
      "OK 3",
      "GAP 3 count=3 reason=expired worst=err from={times[0]} to={times[2]}",
      "LINE 4 {times[3]} crit four",
      "LINE 5 {times[4]} info five",
    ]
    expect ask("ann", "SITES")[2] == "SITE shop received=5 stored=2 shed=0 expired=3 limited=no"
    expect outline("ann", "blog") == ["LINE 1 T info other"]
    expect outline("bob", "shop") == ["LINE 1 T info other"]
  })
}

test "a trim that's repeated changes nothing, and a log that's trimmed whole carries on" {
  with_five_lines(() => {
    times = times_in_shop("own")
    expect say("own", "TRIM shop 3") == "OK 1\nTRIMMED shop expired=3\n"
    trimmed = say("own", "READ shop\nSITES")
    for number in [3, 2, 0] {
      expect say("own", "TRIM shop {number}") == "OK 1\nTRIMMED shop expired=3\n"
      expect say("own", "READ shop\nSITES") == trimmed
    }

    expect say("own", "TRIM shop 5") == "OK 1\nTRIMMED shop expired=5\n"
    expect say("own", "READ shop")
      == "OK 1\nGAP 5 count=5 reason=expired worst=crit from={times[0]} to={times[4]}\n"
    log("ann shop info six")
    wait(1s)
    expect ask("ann", "READ shop 4")
      == ["OK 2", "GAP 5 count=1 reason=expired worst=crit from=T to=T", "LINE 6 T info six"]
  })
}

test "a trim that's refused changes nothing, and only a malformed one closes the connection" {
  with_five_lines(() => {
    for command in ["TRIM shop 6", "TRIM nosuch 1", "TRIM shop {"9".repeat(1_000)}"] {
      expect say("own", command) == "ERR range\n"
    }

    expect say("own", "TRIM nosuch 0") == "OK 1\nTRIMMED nosuch expired=0\n"
    expect say("own", "TRIM {"\u{0}".repeat(1_010)} 0")
      == "OK 1\nTRIMMED {`\x00`.repeat(1_010)} expired=0\n"
    expect ask("bob", "TRIM shop 1\nSITES") == ["ERR range", "OK 0"]
    expect ask("ops", "TRIM shop 1\nLIMITED") == ["ERR denied", "OK 0"]
    for rest in ["", " -1", " x", " +1", " 1 2"] {
      expect ask("ann", "TRIM shop{rest}\nSITES") == ["ERR unknown"]
    }

    expect say("own", "SITES")
      == "OK 1\nSITE shop received=5 stored=5 shed=0 expired=0 limited=no\n"
  })
}

test "a trim takes in shed lines, but earns no credit and leaves LIMITED alone" {
  with_server(Setup { accounts: accounts_of(["ann"]), budget: 1_000 }, () => {
    long = "x".repeat(59_936)
    for line in ["info {long}", "info {long}", "err {long}", "info four", "info five"] {
      log("ann shop {line}")
      wait(1s)
    }

    expect sign_in("own", "ann") == "OK 0" and sign_in("admin", "ops") == "OK 0"
    times = times_in_shop("own")
    limited = say("admin", "LIMITED")
    expect limited.contains(" shed=1 ")
    expect say("own", "TRIM shop 4") == "OK 1\nTRIMMED shop expired=4\n"
    expect say("own", "READ shop").lines() == [
      "OK 2",
      "GAP 4 count=4 reason=expired worst=err from={times[0]} to={times[3]}",
      "LINE 5 {times[4]} info five",
    ]
    expect ask("ann", "SITES")[1] == "SITE shop received=5 stored=1 shed=0 expired=4 limited=yes"
    expect say("admin", "LIMITED") == limited
    log("ann shop info {long}")
    wait(1s)
    expect ask("ann", "SITES")[1] == "SITE shop received=6 stored=1 shed=1 expired=4 limited=yes"
  })
}

test "trims and --keep add to the same marker" {
  with_server(Setup { keep: 60s }, () => {
    for line in five_lines[..3] { log("ann shop {line}") }

    wait(1s)
    expect sign_in("own", "ann") == "OK 0"
    times = times_in_shop("own")
    expect ask("ann", "TRIM shop 2")[1] == "TRIMMED shop expired=2"
    wait(99s)
    log("ann shop info four")
    wait(30s)
    rows = say("own", "READ shop")
    expect rows.starts_with(
      "OK 2\nGAP 3 count=3 reason=expired worst=err from={times[0]} to={times[2]}\nLINE 4 "
    )
    expect ask("ann", "TRIM shop 2")[1] == "TRIMMED shop expired=3"
  })
}

test "the log * can be trimmed, and a trimmed site still counts toward the 1,000" {
  with_server(() => {
    host = WebHost()
    for i in 0..1_000 { host.send("ann site{i} info", 1, 64) }

    wait(1s)
    expect ask("ann", "TRIM site0 1")[1] == "TRIMMED site0 expired=1"
    log("ann extra info one")
    send_sigterm()
    start([])
    log("ann extra info two")
    wait(1s)
    expect ask("ann", "TRIM extra 1") == ["ERR range"]
    expect ask("ann", "TRIM * 1") == ["OK 1", "TRIMMED * expired=1"]
    expect outline("ann", "*")
      == ["GAP 1 count=1 reason=expired worst=info from=T to=T", "LINE 2 T info extra two"]
  })
}

const trimmed_to_three: List<Text> = [
  "GAP 3 count=3 reason=expired worst=err from=T to=T",
  "LINE 4 T crit four",
  "LINE 5 T info five",
]

test "a trim that can't be saved gets ERR down, and can be repeated on the same connection" {
  with_five_lines(() => {
    since = checkpoint()
    set_disk_fault(each(:full, :error))
    for _ in 0..2 { expect say("own", "TRIM shop 3") == "ERR down\n" }

    expect since.was_logged("can't trim the logs")
    set_disk_fault(:ok)
    wait(10s)
    expect say("own", "TRIM shop 3") == "OK 1\nTRIMMED shop expired=3\n"
    power_loss()
    start([])
    expect outline("ann", "shop") == trimmed_to_three
  })
}

test "whatever fails, a trim that was confirmed lasts, and any other can be repeated" {
  with_five_lines(() => {
    whole = outline("ann", "shop")
    reply = simulate(() => say("own", "TRIM shop 3"))
    wait(10s)
    if reply != "OK 1\nTRIMMED shop expired=3\n" {
      expect reply is "" | "ERR down\n"
      expect [whole, trimmed_to_three].has(outline("ann", "shop"))
      expect ask("ann", "TRIM shop 3") == ["OK 1", "TRIMMED shop expired=3"]
    }

    power_loss()
    start([])
    expect outline("ann", "shop") == trimmed_to_three
  })
}

// Has each of these sites of ann's send 4,100 lines, which take three steps to trim.
fn with_long_logs(sites: [Str], backlog: Int = 100_000_000, scene: fn()) {
  with_server(Setup { budget: 100_000_000, backlog }, () => {
    for site in sites {
      WebHost().send("ann {site} info", 4_100, 64)
      wait(1s)
      expect sign_in(site, "ann") == "OK 0"
    }

    scene()
  })
}

const end_of_long_log: List<Text> = [
  "GAP 4099 count=4099 reason=expired worst=info from=T to=T",
  "LINE 4100 T info",
]

test "long trims on a slow disk don't make it fall behind for a neighbor" {
  sites: List<Str> = ["shop", "blog", "forum"]
  with_long_logs(sites, backlog: 1, () => {
    set_disk_fault(:slow(45ms))
    _ = tasks.all(
      () => tasks.each_index(3, i => {
        expect say(sites[i], "TRIM {sites[i]} 4099") == "OK 1\nTRIMMED {sites[i]} expired=4099\n"
      }),
      () => send_from_blog(210, 64, 60),  // Each round takes two syncs to save.
    )

    wait(1s)
    expect total_of("stored", "bob") == 12_600
    for site in sites { expect outline("ann", site) == end_of_long_log }
  })
}

// Each of these is more than two steps' worth, by its count of lines or else by its bytes.
table OldLogs | site_count: Int | lines_each: Int | cost: Int {
  short_lines | 1               | 8_100           | 64
  long_lines  | 1               | 300             | 60_000
  many_sites  | 60              | 5               | 60_000
}

// The scene starts just before those lines of ann's begin to expire.
fn with_old_logs(logs: OldLogs, scene: fn()) {
  with_server(Setup { budget: 100_000_000, backlog: 700_000, keep: 5s }, () => {
    expiry_begins = Clock.monotonic() + 10s
    host = WebHost()
    for i in 0..logs.site_count { host.send("ann site{i} info", logs.lines_each, logs.cost) }

    wait(expiry_begins - Clock.monotonic() - 500ms)
    scene()
  })
}

test "whatever expires, one step removes no more than 2,000 lines or about 4 MiB" {
  logs = each(OldLogs.all)
  with_old_logs(logs, () => {
    set_disk_fault(:error_after(1))
    wait(2s)
    expired = total_of("expired", "ann")
    expect 0 < expired <= 2_000 and (expired - 1) * (logs.cost - 64) < 4 << 20
  })
}

// The simulated disk takes about half a second to read 4 MiB, and the backlog holds 0.7 s of bob's.
test "whatever expires, it doesn't make a slow disk fall behind for a neighbor" {
  logs = each(OldLogs.all)
  with_old_logs(logs, () => {
    send_from_blog(10, 1_000, 400)
    wait(2s)
    expect total_of("stored", "bob") == 4_000
    expect total_of("expired", "ann") == logs.site_count * logs.lines_each
  })
}

test "expiry goes faster than saving, even in a flood that never leaves the disk idle" {
  set_time_limit(120s)
  with_server(Setup { ..small_shares, keep: 5s }, () => {
    expiry_begins = Clock.monotonic() + 10s
    host = WebHost()
    for _ in 0..3 {
      host.send("ann shop info", 10_000, 64)
      wait(1s)
    }

    wait(expiry_begins - Clock.monotonic() - 200ms)
    set_disk_fault(:slow(50ms))
    for _ in 0..10 {
      host.send("bob blog info", 4_000, 64)
      _ = tasks.sleep(100ms)
    }

    kill()
    start(small_shares.arguments())
    expect 8_000 <= total_of("stored", "bob") <= total_of("expired", "ann") + 6_000 < 36_000
  })
}

test "a trim lets a save that's under way finish first" {
  with_long_logs(["shop"], () => {
    set_disk_fault(:slow(20ms))
    saves = Intake.take_batches.calls.size
    WebHost().send("ann blog info", 8_100, 64)
    while Intake.take_batches.calls.size == saves { _ = tasks.sleep(1ms) }

    expect say("shop", "TRIM shop 1\nSITES")
      .starts_with("OK 1\nTRIMMED shop expired=1\nOK 2\nSITE blog received=8100 ")
  })
}

test "a trim is answered even if the save that's under way never ends" {
  with_five_lines(() => {
    set_disk_fault(:full)
    log("bob blog info stuck")
    wait(1s)
    expect say("own", "TRIM shop 3") == "ERR down\n"
  })
}

test "a long trim is cut off by a shutdown, or when its token is removed" {
  with_long_logs(["shop"], () => {
    WebHost().send("ann shop info", 30_000, 64)
    wait(1s)
    set_disk_fault(:slow(400ms))
    since = checkpoint()
    expect say("shop", "SITES\nTRIM shop 34100").starts_with("OK 1\nSITE shop received=34100 ")
    if each(false, true) {
      send_sigterm()
      expect since.exit_codes() == [0]
      start([])
    } else {
      expect reload_with(["bob"])[0] == "OK 1"
    }

    wait(20s)
    rest = write_bytes("shop", "", 1ms)
    expect rest.is_closed() and rest.bytes().is_empty()
    expect 0 < total_of("expired", "ann") < 34_100
  })
}

test "a trim that fails partway has removed just the oldest lines, and repeating it finishes" {
  with_long_logs(["shop"], () => {
    set_disk_fault(:error_after(1))
    expect say("shop", "TRIM shop 4099") == "ERR down\n"
    power_loss()
    set_disk_fault(:ok)
    start([])
    expect outline("ann", "shop")[..2]
      == ["GAP 2000 count=2000 reason=expired worst=info from=T to=T", "LINE 2001 T info"]
    expect ask("ann", "TRIM shop 4099")[1] == "TRIMMED shop expired=4099"
    expect outline("ann", "shop") == end_of_long_log
  })
}

test "trims of one log at once are each in force when confirmed, and spare a line that arrives" {
  with_five_lines(() => {
    for i in 0..3 { expect sign_in("trim{i}", "ann") == "OK 0" }

    simulate(only: [], () => tasks.each_index(4, i => {
      if i == 3 { return log("ann shop info late") }
      reply = write_bytes_until("trim{i}", "TRIM shop {i + 1}\nREAD shop\n", 1m, reply => {
        reply.contains("five\n")
      })

      expect reply.contains("TRIMMED shop ") and reply.contains("LINE 4 ")
      for number in 1..=i + 1 { expect not reply.contains("LINE {number} ") }
    }))

    wait(1s)
    expect outline("ann", "shop") == trimmed_to_three + ["LINE 6 T info late"]
  })
}

// The customers in order of name, which is how the store keeps their rows.
const four_names: List<Str> = ["ann", "bob", "cy", "dan"]

// A message that's long enough for a block of the store's own, and that doesn't compress.
fn unique_message(customer: Str, number: Int) -> Text {
  var rng = random.new(u64(customer.bytes[0]) * 100 + u64(number))
  codec.hex(List.filled_by(20_000, _ => u8(rng.below(256))))
}

// Gives each of them but bob three lines in one of the store's files, flips a bit in one
// of those, and starts the server again with these options. bob has no log yet.
fn with_damage(victim: Str, number: Int, setup: Setup, scene: fn()) {
  with_server(Setup { accounts: accounts_of(four_names + ["zed"]), budget: 1_000_000_000 }, () => {
    sim.allow_panics(1_000)  // That's how the store stops a task that reads a damaged row.
    for customer in four_names.filter(name => name != "bob") {
      for i in 1..=3 { log("{customer} shop info {unique_message(customer, i)}") }
    }

    wait(1s)
    WebHost().send("zed filler info", 600, 60_000)
    wait(5s)
    send_sigterm()
    text = unique_message(victim, number)
    expect main_host().edit_disk(disk => flip_bit(edit disk.files, text))
    start(setup.arguments())
    scene()
  })
}

// Returns whether any part of the text was found.
fn flip_bit(edit files: Map<Text, List<u8>>, text: Str) -> Bool {
  for name, edit contents in files {
    if not name.ends_with(".table") { continue }
    for start in 0..100 {
      at = contents.find_bytes(text[start..start + 20]) else continue
      contents[at + 10] ^= 1
      return true
    }
  }

  false
}

test "wherever a row is damaged, new lines are saved, and other logs are read and trimmed" {
  set_time_limit(120s)
  (victim, number) = each(("ann", 1), ("ann", 3), ("cy", 1), ("cy", 2), ("dan", 3))
  with_damage(victim, number, Setup { budget: 1_000_000, burst: 0s }, () => {
    since = checkpoint()
    for customer in four_names {
      had = if customer == "bob" { 0 } else { 3 }
      host = WebHost()
      host.send("{customer} shop debug", 30, 60_000)  // These cost more than any credit.
      host.send("{customer} shop err", 500, 1_000)
      wait(2s)
      expect total_of("received", customer) == had + 530
      expect total_of("shed", customer) > 0
    }

    for customer in four_names {
      if customer == victim {
        expect ask(customer, "READ shop\nTRIM shop 3\nSHARES")[..3]
          == ["ERR down", "ERR down", "OK 1"]
        expect number == 1 or ask(customer, "TRIM shop {number - 1}")[0] == "OK 1"
      } else {
        rows = whole_log(customer, "shop")
        stored = rows.count(row => row.starts_with("LINE"))
        expect stored == total_of("stored", customer) and not rows.any(it => it.contains("storage"))
        expect stored + lines_in_markers(rows) == total_of("received", customer)
        expect ask(customer, "TRIM shop 400") == ["OK 1", "TRIMMED shop expired=400"]
      }
    }

    expect ask("ops", "STATUS")[1].ends_with("disk=ok") and since.was_logged("damaged")
    bobs = whole_log("bob", "shop")
    send_sigterm()
    expect since.exit_codes() == [0]
    start(Setup {}.arguments())
    expect whole_log("bob", "shop") == bobs
  })
}

test "wherever a row is damaged, other logs expire" {
  set_time_limit(120s)
  (victim, number) = each(("ann", 1), ("ann", 3), ("cy", 1), ("cy", 2), ("dan", 3))
  with_damage(victim, number, Setup { budget: 1_000_000, keep: 5s }, () => {
    since = checkpoint()
    for customer in four_names { log("{customer} shop info new") }

    wait(30s)
    for customer in four_names.filter(name => name != victim) {
      count = if customer == "bob" { 1 } else { 4 }
      expect outline(customer, "shop")
        == ["GAP {count} count={count} reason=expired worst=info from=T to=T"]
    }

    expect total_of("received", victim) == 4 and since.was_logged("damaged")
    send_sigterm()
    expect since.exit_codes() == [0]
  })
}
