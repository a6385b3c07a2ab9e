import ./entries { Entry }
import ./lines { Severity }

// Lists the customers that are given a weight.
fn plans(ann: Weight? = none, bob: Weight? = none, cy: Weight? = none) -> Map<Text, Weight> {
  var customers = Map<Text, Weight>()
  for (name, plan) in [("ann", ann), ("bob", bob), ("cy", cy)] {
    if plan is some(weight) { customers[name] = weight }
  }

  customers
}

// Each of the two customers has 1,000 bytes a second, and saves for the longest line.
fn two_customers(known_sites: [SiteId] = []) -> Collector {
  limits = Limits { budget: 2_000, burst: 1s, backlog: 1 << 30 }
  Collector(limits, plans(ann: 1, bob: 1), known_sites)
}

fn arrival(datagram: Str) -> Arrival {
  Arrival { at: Moment.epoch(), line: lines.parse(datagram) else panic("not a line") }
}

fn Collector.logs(edit self) -> Map<SiteId, List<Entry>> {
  var logs = Map<SiteId, List<Entry>>()
  loop {
    runs = @take_next_save(has_time_for_extras: true).flatten()
    if runs.is_empty() { return logs }
    for (id, run) in runs { logs.get_or_insert(id, []).extend(run) }
  }
}

fn line(message: Str) -> Entry { :line(Moment.epoch(), :info, message.bytes) }

test "a line for an unknown customer is only counted" {
  var collector = two_customers()
  collector.settle([arrival("eve shop info x")], 100)
  expect collector.logs().is_empty() and collector.unknown_customer_lines == 1
}

test "lines for sites over the limit are kept in one log, with their sites' names" {
  var known = List<SiteId>.filled_by(999, i => ("ann", "site{i}"))
  known.push(("gone", "shop"))
  var collector = two_customers(known)
  tags = ["ann last", "ann extra", "ann site5", "ann more", "bob extra"]
  collector.settle(tags.map(tag => arrival("{tag} info x")), 100)

  logs = collector.logs()
  expect logs.keys() == [("ann", "last"), ("ann", "*"), ("ann", "site5"), ("bob", "extra")]
  expect logs[("ann", "*")] == [line("extra x"), line("more x")]
}

// What these entries take from the budget, as README.md counts it.
fn stored_bytes(log: [Entry]) -> Int {
  log.sum(entry => if entry is :line(_, _, message) { 64 + message.size } else { 0 })
}

fn all_of_anns_sites() -> List<SiteId> { List<SiteId>.filled_by(1_000, i => ("ann", "site{i}")) }

test "a site over the limit pays for its name, which is stored with each of its lines" {
  var collector = two_customers(all_of_anns_sites())
  name = "n".repeat(253)
  floods = [arrival("ann {name} info"), arrival("bob shop info {name} ")]
  collector.settle(List.filled_by(4_000, i => floods[i % 2]), 100)

  // Two bursts and a round's share pay for 412 lines of 318 bytes.
  logs = collector.logs()
  expect stored_bytes(logs[("bob", "shop")]) == 412 * 318
  expect stored_bytes(logs[("ann", "*")]) <= 412 * 318
}

test "the longest datagram fits in a burst, even from a site over the limit" {
  var collector = two_customers(all_of_anns_sites())
  collector.settle([], 100)
  collector.settle([arrival("ann {"n".repeat(253)} err ".pad_end(65_536, 'x'))], 0)
  expect collector.logs()[("ann", "*")] is [:line(_, _, _)]
}

test "a customer can send the longest lines at its share's pace during a flood" {
  var collector = two_customers()
  long = "x".repeat(65_000)
  flood = List.filled(3, arrival("bob shop info {long}"))
  for round in 0..660 {
    collector.settle(
      if round % 66 == 0 { flood + [arrival("ann shop info {long}")] } else { flood },
      1_000,
    )
  }

  expect collector.logs()[("ann", "shop")] == List.filled(10, line(long))
}

test "a broken site doesn't silence a quiet one among a thousand idle ones" {
  var collector = two_customers(all_of_anns_sites())
  stack_trace = "x".repeat(3_000)
  flood = List.filled(10, arrival("ann site0 err {"x".repeat(1_000)}"))
  for round in 1..=300 {
    quiet =
      List.filled(if round % 60 == 0 { 1 } else { 0 }, arrival("ann site1 info {stack_trace}"))
    collector.settle(flood + quiet, 100)
  }

  expect collector.logs()[("ann", "site1")] == List.filled(5, line(stack_trace))
}

type Customer = ann | bob
type Site = shop | blog
type Sent = (Customer, Site, Severity, u16)

test "each line that's received is stored or counted, in its own site and place" (
  rounds: List<List<Sent>>,
) {
  var collector = two_customers(), sent = Map<SiteId, List<Text>>()
  for round in rounds {
    var arrivals = List<Arrival>()
    for (customer, site, severity, size) in round {
      edit messages = sent.get_or_insert((customer.name, site.name), [])
      message = "{messages.size}".pad_end(size, '.')
      arrivals.push(arrival("{customer.name} {site.name} {severity.name} {message}"))
      messages.push(message)
    }

    collector.settle(arrivals, 100)
  }

  logs = collector.logs()
  expect logs.size == sent.size
  for id, messages in sent {
    var position = 0
    for entry in logs[id] {
      if entry is :line(_, _, message) { expect message == messages[position] }
      position += entry.count()
    }

    expect position == messages.size
  }
}

// The disk takes what's waiting after some of the rounds. The budget pays for every line.
test "a round sheds for storage only if earlier ones fill the backlog, which stays bounded" (
  backlog: u16,
  weights: [Weight; 2],
  rounds: List<(List<(Customer, u16)>, Bool)>,
) {
  limits = Limits { budget: 1 << 30, burst: 1s, backlog: Int(backlog) + 1 }
  var collector = Collector(limits, plans(ann: weights[0], bob: weights[1]), []), waiting = [0, 0]
  for (sent, is_saved) in rounds {
    is_behind = waiting.sum() >= limits.backlog
    for (customer, size) in sent {
      own_room = limits.backlog * weights[Int(customer)] / (weights[0] + weights[1])
      if not is_behind or waiting[Int(customer)] < own_room {
        waiting[Int(customer)] += 64 + Int(size)
      }
    }

    collector.settle(
      sent.map(((customer, size)) => arrival("{customer.name} shop info {"x".repeat(size)}")),
      100,
    )
    expect collector.backlog.bytes == waiting.sum()
    if is_saved {
      logs = collector.logs()
      for customer in Customer.all {
        expect stored_bytes(logs.get((customer.name, "shop")) else []) == waiting[Int(customer)]
      }

      waiting = [0, 0]
    }
  }
}

// A disk that saves 4,500 entries in each round, however long they are.
type SlowDisk { unsaved: Int = 0, logs: Map<SiteId, List<Entry>> = Map() }

fn SlowDisk.work_for_a_round(edit self, edit collector: Collector) {
  var left = 4_500
  while @unsaved < left {
    left -= @unsaved
    runs = collector.take_next_save(has_time_for_extras: true).flatten()
    @unsaved = runs.sum(((_, run)) => run.size)
    if @unsaved == 0 { return }
    for (id, run) in runs { @logs.get_or_insert(id, []).extend(run) }
  }

  @unsaved -= left
}

fn SlowDisk.entries_of(self, customer: Str) -> List<Entry> {
  @logs.filter((id, _) => id.0 == customer).values().flatten()
}

type SiteCount = Int where 1 <= it <= 20

// A share pays for 200 empty lines in each round, and cy leaves enough unused for any flood.
data Load { flood: Int where 0 <= it <= 9, steady: Int where 0 <= it <= 200 }

test "when the disk can't keep up with a flood, only lines beyond a share give way" (
  backlog: u16,
  site_count: SiteCount,
  loads: [Load; 8],
) {
  limits = Limits { budget: 62 * 128_000, burst: 0s, backlog: Int(backlog) + 1 }
  var collector = Collector(limits, plans(ann: 1, bob: 1, cy: 60), []), disk = SlowDisk {}
  sites = List.filled_by(site_count, i => arrival("ann site{i} info"))
  for load in loads {
    flood = List.filled_by(1_000 * load.flood, i => sites[i % site_count])
    collector.settle(flood + List.filled(load.steady, arrival("bob blog info")), 100)
    expect collector.backlog.bytes <= 3 * limits.backlog + 3 * 9_200 * 64 + 2 * 65_600
    disk.work_for_a_round(edit collector)
  }

  for _ in 0..8 { disk.work_for_a_round(edit collector) }

  expect disk.entries_of("bob") == List.filled(loads.sum(load => Int(load.steady)), line(""))
  anns = disk.entries_of("ann")
  expect anns.sum(entry => entry.count()) == 1_000 * loads.sum(load => Int(load.flood))
  expect anns.count(entry => entry is :line(_, _, _)) >= 200 * loads.count(load => load.flood > 0)
  expect anns.all(entry => entry is not :gap(gap) or gap.reason is :storage)
  if loads.all(load => load.flood <= 4) { expect anns.all(entry => entry is :line(_, _, _)) }
}

test "floods store their plans' shares, and divide an idle neighbor's by weight" {
  limits = Limits { budget: 80_000, burst: 1s, backlog: 1 << 30 }
  var collector = Collector(limits, plans(ann: 3, bob: 1, cy: 4), [])
  floods =
    ["ann", "bob"].flat_map(name => List.filled(20, arrival("{name} shop info {"x".repeat(936)}")))
  for round in 0..200 {
    // The savings are spent, and the reserves are full.
    if round == 150 { _ = collector.take_next_save(has_time_for_extras: true) }
    collector.settle(floods, 100)
  }

  logs = collector.logs()
  expect stored_bytes(logs[("ann", "shop")]) == 300_000
  expect stored_bytes(logs[("bob", "shop")]) == 100_000
}

test "when the disk is behind, each customer is sure of its plan's part of the backlog" {
  limits = Limits { budget: 1 << 30, burst: 1s, backlog: 4_000 }
  var collector = Collector(limits, plans(ann: 3, bob: 1, cy: 4), [])
  hundred = "x".repeat(100 - 64)
  for name in ["cy", "ann", "bob"] {
    collector.settle(List.filled(40, arrival("{name} shop info {hundred}")), 100)
  }

  expect collector.logs().values().map(log => stored_bytes(log)) == [4_000, 1_500, 500]
}

test "a removed customer's earlier lines are kept, and its later ones are only counted" {
  var collector = two_customers()
  collector.settle([arrival("ann shop info before")], 100)
  expect collector.set_customers(plans(bob: 1, cy: 3))
    == Changes { customers: 2, added: 1, removed: 1 }
  collector.settle(["ann", "bob", "cy"].map(name => arrival("{name} shop info after")), 100)
  expect collector.logs().values() == [[line("before")], [line("after")], [line("after")]]
  expect collector.unknown_customer_lines == 1
  expect collector.plans().map(plan => plan.share) == [500, 1_500]
}

test "an added customer's old sites count toward its limit, even if they aren't saved yet" {
  var collector = two_customers(List<SiteId>.filled_by(999, i => ("cy", "site{i}")))
  for site in ["last", "extra", "site5"] {
    _ = collector.set_customers(plans(cy: 1))
    collector.settle([arrival("cy {site} info x")], 100)
    _ = collector.set_customers(plans(ann: 1))
  }

  expect collector.logs().keys() == [("cy", "last"), ("cy", "*"), ("cy", "site5")]
}

fn arrivals_of(round: [Sent]) -> List<Arrival> {
  round.map(((customer, site, severity, size)) => {
    message = List.filled(size, u8('x'))
    Arrival {
      at: Moment.epoch(),
      line: lines.Line { customer: customer.name, site: site.name, severity, message },
    }
  })
}

test "setting the same customers again changes nothing, even in a flood" (
  weights: [Weight; 2],
  rounds: List<(u8, List<Sent>)>,
) {
  customers = plans(ann: weights[0], bob: weights[1])
  var collector = Collector(Limits { budget: 30_001, burst: 5s, backlog: 1 << 20 }, customers, [])
  for (elapsed_ms, sent) in rounds {
    flood = List<Sent>.filled(3, (:ann, :shop, :info, 60_000))
    collector.settle(arrivals_of(flood + sent), elapsed_ms)
    before = copy collector
    expect collector.set_customers(customers) == Changes { customers: 2, added: 0, removed: 0 }
    expect collector == before
  }
}

fn Collector.savings(self) -> Map<Text, Int> {
  Map.of(@positions.keys(), name => (name, Int(@meters[@positions[name]].saved())))
}

test "however customers come and go, each keeps its own savings and no line is lost" (
  steps: List<(Weight?, Weight?, Weight, List<Sent>)>,
) {
  limits = Limits { budget: 30_000, burst: 5s, backlog: 1 << 30 }
  var collector = Collector(limits, plans(ann: 1, bob: 1), []), received = 0, unknown = 0
  for (ann, bob, cy, sent) in steps {
    customers = plans(ann, bob, cy)
    had = collector.savings()
    changes = collector.set_customers(customers)
    expect changes.added == customers.count((name, _) => not had.has(name))
    expect changes.removed == had.count((name, _) => not customers.has(name))
    for name, weight in customers {
      burst = max(30_000 * weight / ((ann else 0) + (bob else 0) + cy) * 5, 65_600)
      expect collector.savings()[name] == min(had.get(name) else (2 * burst), 2 * burst)
    }

    collector.settle(arrivals_of(sent), 100)
    for (customer, _, _, _) in sent {
      if customers.has(customer.name) { received += 1 } else { unknown += 1 }
    }
  }

  expect collector.logs().values().flatten().sum(entry => entry.count()) == received
  expect collector.unknown_customer_lines == unknown
}
