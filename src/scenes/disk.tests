// Whose lines give way when the disk is slow or full, and that none do when it's healthy (rule 1).
import sim
import tasks
import server/scenarios { main_host, send_sigterm, set_disk_fault, start, wait }
import ../intake { Intake }
import ../main { small_shares, with_server, Setup }
import ./helpers { WebHost, ask, flood, lines_in_markers, log, outline, send_from_blog, total_of }

with scenarios

type Happening = round(lines: Int) | end_of_save(lines: Int)

// What the server's intake has done so far, in order.
fn happenings() -> List<Happening> {
  var all =
    Intake.settle.calls.map(it => (it.start_index, Happening.round(it.args.round.arrivals.size)))
  for i, ending in Intake.finish_save.calls {
    batches = Intake.take_batches.calls[i].result else panic("a save begins by taking its batches")
    lines = batches.flatten().sum(((_, entries)) => entries.sum(entry => Int(entry.count())))
    all.push((ending.start_index, :end_of_save(lines)))
  }

  all.sorted_by(it => it.0).map(it => it.1)
}

// Counts the lines of each round that found a save held up by a pause, and another round's lines
// already waiting behind that save. `pauses` has how many happenings came before each pause.
fn lines_behind_paused_saves(pauses: [Int]) -> Int {
  var count = 0, unsaved = 0, is_held_up = false, has_waiting_lines = false
  for at, happening in happenings() {
    if unsaved > 0 and pauses.has(at) { is_held_up = true }
    match happening {
      :round(lines) => {
        if is_held_up and has_waiting_lines { count += lines }
        if unsaved > 0 and lines > 0 { has_waiting_lines = true }
        unsaved += lines
      }
      :end_of_save(lines) => {
        unsaved -= lines
        has_waiting_lines = false
        is_held_up = false
      }
    }
  }

  count
}

test "a customer within its share loses no line on a healthy disk, however small the backlog" {
  (backlog, count, cost, times) = each((10_000, 20, 200, 300), (1_000_000, 100, 50_000, 1))
  with_server(Setup { budget: 2_000_000, backlog }, () => {
    send_from_blog(count, cost, times)
    wait(1s)
    sent = count * times
    expect ask("bob", "SITES")[1]
      == "SITE blog received={sent} stored={sent} shed=0 expired=0 limited=no"
  })
}

// A pause that begins just as one round ends makes the next one end right after it.
test "rounds that end one right after another don't make a healthy disk look behind" {
  with_server(Setup { backlog: 1 }, () => {
    host = WebHost()
    var pauses = List<Int>()
    simulate(only: [], () => {
      sim.set_max_delay(2ms)  // With more, a save could take longer than a round.
      for late_ms in 0..10 {
        main_host().pause(100ms)
        pauses.push(Intake.settle.calls.size + Intake.finish_save.calls.size)
        for _ in 0..6 {
          host.send("bob blog info", 1, 100)
          _ = tasks.sleep(50ms)
        }

        _ = tasks.sleep(Duration.from_ms(late_ms))
      }
    })

    wait(1s)

    // The disk is behind only if a pause really did hold up a save, which few runs do for so long.
    shed = lines_behind_paused_saves(pauses)
    expect ask("bob", "SITES")[1]
      == "SITE blog received=60 stored={60 - shed} shed={shed} expired=0 "
        + "limited={if shed == 0 { "no" } else { "yes" }}"
    expect shed == 0
      or lines_in_markers(outline("bob", "blog").filter(it => it.contains("=storage "))) == shed
  })
}

test "a flood that outruns the disk sheds only its own lines, and a shutdown saves the rest" {
  with_server(Setup { ..small_shares, backlog: 10_000 }, () => {
    set_disk_fault(:slow(30ms))
    host = WebHost()
    for _ in 0..6 {
      host.send("ann shop info", 9_000, 64)
      host.send("bob blog info", 4, 200)
      _ = tasks.sleep(100ms)
    }

    send_sigterm()
    start([])
    expect ask("bob", "SITES")[1] == "SITE blog received=24 stored=24 shed=0 expired=0 limited=no"
    expect total_of("received", "ann") == 54_000 and 18_000 <= total_of("stored", "ann") < 54_000
  })
}

test "lines wait for a full disk, and those that there's no room for get a marker" {
  with_server(Setup { backlog: 50_000 }, () => {
    set_disk_fault(:full)
    log("ann shop info first")
    wait(1s)
    flood("ann shop info", 3)
    log("bob shop info quiet")
    wait(1s)
    expect ask("ops", "STATUS")[1].ends_with("disk=failing")
    set_disk_fault(:ok)
    wait(10s)
    expect ask("ops", "STATUS")[1].ends_with("disk=ok")
    expect outline("ann", "shop") == [
      "LINE 1 T info first",
      "LINE 2 T info",
      "GAP 4 count=2 reason=storage worst=info from=T to=T",
    ]
    expect outline("bob", "shop") == ["LINE 1 T info quiet"]
  })
}

test "a customer within its share has lines shed, and counted, while the disk saves nothing" {
  with_server(Setup { budget: 2_000_000, backlog: 10_000 }, () => {
    set_disk_fault(:full)
    send_from_blog(20, 200, 300)
    wait(1s)
    set_disk_fault(:ok)
    wait(10s)
    rows = outline("bob", "blog")
    markers = rows.filter(row => row.starts_with("GAP"))
    expect not markers.is_empty() and markers.all(row => row.contains(" reason=storage "))
    expect rows.size - markers.size + lines_in_markers(rows) == 6_000
  })
}
