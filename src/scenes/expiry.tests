// What `--keep` removes, and that it neither holds up saving (rule 1) nor falls behind.
import tasks
import server/scenarios { kill, set_disk_fault, start, wait }
import ../main { small_shares, with_server, Setup }
import ./helpers { WebHost, ask, flood, log, outline, send_from_blog, total_of }

with scenarios

// Each of these is more than two steps' worth, by its count of lines or else by its bytes.
table OldLogs | site_count: Int | lines_each: Int | cost: Int {
  short_lines | 1               | 8_100           | 64
  long_lines  | 1               | 300             | 60_000
  many_sites  | 60              | 5               | 60_000
}

// The scene starts just before those lines of ann's begin to expire.
fn with_old_logs(logs: OldLogs, scene: fn()) {
  with_server(Setup { budget: 100_000_000, backlog: 700_000, keep: 5s }, () => {
    expiry_begins = Clock.monotonic() + 10s
    host = WebHost()
    for i in 0..logs.site_count { host.send("ann site{i} info", logs.lines_each, logs.cost) }

    wait(expiry_begins - Clock.monotonic() - 500ms)
    scene()
  })
}

test "with --keep, a marker takes the place of old lines" {
  with_server(Setup { keep: 1m }, () => {
    flood("ann shop err", 5)
    wait(50s)
    log("ann shop info recent")
    wait(1s)
    expect outline("ann", "shop").size == 6
    wait(30s)
    expect outline("ann", "shop")
      == ["GAP 5 count=5 reason=expired worst=err from=T to=T", "LINE 6 T info recent"]
    expect ask("ann", "SITES")[1] == "SITE shop received=6 stored=1 shed=0 expired=5 limited=no"
  })
}

test "whatever expires, one step removes no more than 2,000 lines or about 4 MiB" {
  logs = each(OldLogs.all)
  with_old_logs(logs, () => {
    set_disk_fault(:error_after(1))
    wait(2s)
    expired = total_of("expired", "ann")
    expect 0 < expired <= 2_000 and (expired - 1) * (logs.cost - 64) < 4 << 20
  })
}

// The simulated disk takes about half a second to read 4 MiB, and the backlog holds 0.7 s of bob's.
test "whatever expires, it doesn't make a slow disk fall behind for a neighbor" {
  logs = each(OldLogs.all)
  with_old_logs(logs, () => {
    send_from_blog(10, 1_000, 400)
    wait(2s)
    expect total_of("stored", "bob") == 4_000
    expect total_of("expired", "ann") == logs.site_count * logs.lines_each
  })
}

test "expiry goes faster than saving, even in a flood that never leaves the disk idle" {
  set_time_limit(120s)
  with_server(Setup { ..small_shares, keep: 5s }, () => {
    expiry_begins = Clock.monotonic() + 10s
    host = WebHost()
    for _ in 0..3 {
      host.send("ann shop info", 10_000, 64)
      wait(1s)
    }

    wait(expiry_begins - Clock.monotonic() - 200ms)
    set_disk_fault(:slow(50ms))
    for _ in 0..10 {
      host.send("bob blog info", 4_000, 64)
      _ = tasks.sleep(100ms)
    }

    kill()
    start(small_shares.arguments())
    expect 8_000 <= total_of("stored", "bob") <= total_of("expired", "ann") + 6_000 < 36_000
  })
}
