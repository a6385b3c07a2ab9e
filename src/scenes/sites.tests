// A flood spares its quiet siblings and its own urgent lines (rules 5 and 8), even while the files
// are reloaded (rule 9).
import tasks
import server/scenarios { wait }
import ../main { accounts_of, with_server, Setup }
import ./helpers { WebHost, lines_in_markers, log, outline, say, sign_in, total_of, whole_log }

with scenarios

// For 125 s, sends 50 lines of cost 200 a second under each of the tags in `floods`. `rare` is told
// of each second as it begins.
fn flood_for_125s(floods: [Str], rare: fn(WebHost, Int)) {
  host = WebHost()
  for tick in 0..125 * 50 {
    if tick % 50 == 0 { rare(host, tick / 50) }
    for tags in floods { host.send(tags, 1, 200) }

    _ = tasks.sleep(20ms)
  }

  wait(1s)
}

fn WebHost.send_urgent(self, second: Int, severity: Str, cost: Size) {
  if second >= 30 and second % 10 == 0 { @send("ann shop {severity}", 1, cost) }
}

fn WebHost.send_quiet(self, second: Int) {
  if second >= 35 and second % 10 == 5 { @send("ann blog info", 1, 500) }
}

fn stored_cost(rows: [Text]) -> Int {
  rows.sum(row => if row.words().list() is ["LINE", _, _, _, text] { 64 + text.size } else { 0 })
}

// Checks that shop's log has each line from `send_urgent`, in its place among the flood's.
fn expect_urgent_lines(rows: [Text], severity: Str, cost: Size) {
  expect rows.filter(row => row.contains(severity))
    == List.filled_by(10, i => "LINE {1_501 + 501 * i} T {severity} {"x".repeat(cost - 64)}")
}

test "a site that floods keeps its rare urgent lines, and pays for them" {
  (budget, cost) = each((1_000, 1_000), (4_000, 3_000))
  with_server(Setup { accounts: accounts_of(["ann"]), budget }, () => {
    flood_for_125s(["ann shop err"], (host, second) => host.send_urgent(second, "emerg", cost))
    rows = whole_log("ann", "shop")
    expect_urgent_lines(rows, "emerg", cost)
    expect stored_cost(rows) <= 125 * budget + budget / 10 + 2 * 65_600
  })
}

test "rare urgent lines and a quiet site are both kept beside another flood and idle sites" {
  with_server(Setup { accounts: accounts_of(["ann"]), budget: 1_000 }, () => {
    for i in 0..300 { log("ann idle{i} info") }

    wait(20s)
    flood_for_125s(["ann shop err", "ann forum debug"], (host, second) => {
      host.send_urgent(second, "crit", 1_000)
      host.send_quiet(second)
    })

    expect_urgent_lines(whole_log("ann", "shop"), "crit", 1_000)
    expect outline("ann", "blog") == List.filled_by(9, i => "LINE {i + 1} T info")
  })
}

test "a flood of urgent lines takes nothing from a quiet sibling or a neighbor" {
  with_server(Setup { budget: 2_000 }, () => {
    flood_for_125s(["ann shop emerg", "bob shop debug"], (host, second) => host.send_quiet(second))
    expect outline("ann", "blog") == List.filled_by(9, i => "LINE {i + 1} T info")
    expect stored_cost(whole_log("ann", "shop")) + 9 * 500 <= 256_300
    expect 190_000 <= stored_cost(whole_log("bob", "shop")) <= 256_300
  })
}

test "reloading unchanged files all through a flood takes away no protection, and adds no savings" {
  set_time_limit(120s)
  with_server(Setup { accounts: accounts_of(["ann"]), budget: 1_000 }, () => {
    for i in 0..300 { WebHost().send("ann idle{i} info", 1, 64) }

    expect sign_in("admin", "ops") == "OK 0"
    end = Clock.monotonic() + 125s
    _ = tasks.all(
      () => {
        while Clock.monotonic() < end {
          expect say("admin", "RELOAD") == "OK 1\nRELOADED customers=1 added=0 removed=0\n"
          _ = tasks.sleep(50ms)
        }
      },
      () => flood_for_125s(["ann shop err"], (host, second) => {
        host.send_urgent(second, "crit", 1_000)
        host.send_quiet(second)
      }),
    )

    rows = whole_log("ann", "shop")
    expect_urgent_lines(rows, "crit", 1_000)
    expect outline("ann", "blog") == List.filled_by(9, i => "LINE {i + 1} T info")
    expect 140_600 <= stored_cost(rows) + 9 * 500 + 300 * 64 <= 155_400
    expect rows.count(row => row.starts_with("LINE")) + lines_in_markers(rows) == 6_260
    expect total_of("received", "ann") == 6_260 + 9 + 300
    expect total_of("shed", "ann") == lines_in_markers(rows)
  })
}
