// A scene is a test that runs the real main on a simulated network, disk and clock. This file
// starts the server for all of them, and tests its settings. The others are in scenes/, by subject,
// and each file there says which of NOTES.md's rules it covers.
import server/scenarios { checkpoint, remove_file, start, udp_connect_to }
import ./scenes/helpers { ask }

with scenarios

// An accounts file with these customers, and the operator ops.
pub fn accounts_of(customers: [Str]) -> Text {
  customers.map(name => "{name} 0 token-that-is-for-{name}\n").join("")
    + "ops 1 token-that-is-for-ops\n"
}

// A server's files and options. By default ann and bob each have a share of 10,000 bytes a second,
// and save up to twice 100,000.
pub data Setup {
  accounts: Text = accounts_of(["ann", "bob"]),
  plans: Text? = none,
  budget: Int = 20_000,
  burst: Duration? = none,
  backlog: Int? = none,
  keep: Duration? = none,
}

// ann and bob have 10,000 bytes a second each, and cy leaves enough unused for any flood of theirs.
pub const small_shares = Setup {
  accounts: accounts_of(["ann", "bob", "cy"]),
  plans: "cy 1000",
  budget: 10_020_000,
}

pub fn Setup.arguments(self) -> List<Text> {
  var line = "--intake 127.0.0.1:5140 --listen 127.0.0.1:8090 --data data --accounts accounts"
  line.add(" --budget {@budget}")
  if @plans is not none { line.add(" --plans plans") }
  if @burst is some(burst) { line.add(" --burst {burst}") }
  if @backlog is some(backlog) { line.add(" --backlog {backlog}") }
  if @keep is some(keep) { line.add(" --keep {keep}") }
  line.words().map(word => "{word}")
}

// Every scene runs in this. With `autostart: false`, it's left to call `start([])`.
pub fn with_server(setup: Setup = Setup {}, autostart: Bool = true, scene: fn()) {
  var files: List<(Str, [u8])> = [("accounts", setup.accounts.bytes)]
  if setup.plans is some(plans) { files.push(("plans", plans.bytes)) }
  arguments = setup.arguments()
  scenarios.run(main, autostart, arguments.map(word => word[..]), files, () => {
    udp_connect_to("host", 5140)
    scene()
  })
}

fn expect_start_refused() {
  since = checkpoint()
  start([])
  expect since.exit_codes() == [2]
}

test "the server doesn't start with a bad accounts file" {
  good = accounts_of(["ann", "bob"])
  file = each(
    accounts_of([]),
    "{good}ann 1 token-with-a-second-role",
    "{good}cat 2 token-with-no-such-role",
    "{good}ops 2 token-with-no-such-role",
    "{good}ann 9 token-with-no-such-role",
    "{good}c/t 0 token-with-a-bad-name",
  )
  with_server(Setup { accounts: file }, autostart: false, expect_start_refused)
}

test "the server doesn't start with limits that are out of range" {
  setup = each(Setup { budget: 1 }, Setup { budget: 9, burst: 2h }, Setup { budget: 9, keep: 0s })
  with_server(setup, autostart: false, expect_start_refused)
}

test "the server doesn't start with bad plans, with none, or with a budget below their total" {
  plans = each<Text?>("bob 0", "ops 2", "ann 10", none)
  with_server(Setup { plans: plans else "", budget: 10 }, autostart: false, () => {
    if plans is none { remove_file("plans") }
    expect_start_refused()
  })
}

test "the budget may be just the total weight" {
  with_server(Setup { plans: "ann 9", budget: 10 }, () => {
    expect ask("ops", "STATUS")[1].starts_with("STATUS share=1 ")
  })
}
