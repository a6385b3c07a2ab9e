// What a round promises each customer, in terms of the lines that it sent and the logs that it
// gets. `Collector.settle` claims these. None of this runs.
part of collector

spec fn Collector.name_of(self, customer: Int) -> Text {
  if @positions.entry_list().get(customer) is some(entry) { entry.key } else { "" }
}

spec fn Collector.sent_by(self, customer: Int, arrivals: [Arrival]) -> [Arrival] {
  lines_of(@name_of(customer), arrivals)
}

spec fn lines_of(name: Str, arrivals: [Arrival]) -> [Arrival] {
  arrivals.filter(arrival => arrival.line.customer == name)
}

spec fn keeps_sites(before: Map<Text, Size>, after: Map<Text, Size>) -> Bool {
  every site: Text { not before.has(site) or after.get(site) == before.get(site) }
}

// A line whose site has no log of its own goes in `*`, after that site's name.
spec fn log_for(arrival: Arrival, known: Map<Text, Size>) -> Text {
  if known.has(arrival.line.site) { arrival.line.site } else { "*" }
}

spec fn as_stored(arrival: Arrival, known: Map<Text, Size>) -> ledger.Sent {
  if known.has(arrival.line.site) { return arrival.sent() }
  ledger.Sent { ..arrival.sent(), message: arrival.line.site.bytes + [' '] + arrival.line.message }
}

spec fn meant_for(site: Str, own: [Arrival], known: Map<Text, Size>) -> [ledger.Sent] {
  own.flat_map(arrival => if log_for(arrival, known) == site {
    [as_stored(arrival, known)]
  } else {
    []
  })
}

// What it would take to store all of these lines.
spec fn full_price(own: [Arrival], known: Map<Text, Size>) -> Int {
  own.sum(arrival => price(as_stored(arrival, known)))
}

spec fn keeps_account(
  before: Collector,
  after: Collector,
  arrivals: [Arrival],
  customer: Int,
) -> Bool {
  require 0 <= customer < after.meters.size

  own = after.sent_by(customer, arrivals)
  known = after.site_positions[customer]
  every id: SiteId {
    id.0 != after.name_of(customer)
      or accounts_for(
        before.backlog.places_of(id),
        after.backlog.places_of(id),
        meant_for(id.1, own, known),
      )
  }
}

// What the customer doesn't spend is kept as credit, up to its burst. If the disk is behind, its
// lines also have to fit in its own room in the backlog, unless only extra lines put it behind.
spec fn honors_share(
  before: Collector,
  after: Collector,
  arrivals: [Arrival],
  customer: Int,
  share: Int,
) -> Bool {
  require 0 <= customer < after.meters.size and before.meters.size == after.meters.size

  name = after.name_of(customer)
  demand = full_price(after.sent_by(customer, arrivals), after.site_positions[customer])
  (was, now) = (before.meters[customer], after.meters[customer])
  balance = was.credit + share - demand
  is_within_share =
    balance >= 0 and before.backlog.fits(name, demand, before.shares[customer].unspent + share)
  now.burst == was.burst and now.credit >= min(was.burst, balance) and every id: SiteId {
    not is_within_share
      or id.0 != name
      or sheds_nothing(before.backlog.places_of(id), after.backlog.places_of(id))
  }
}

// A customer's lines count as within its share only as far as that share and one burst pay for
// them. What they leave of those is carried over, up to a burst.
spec fn counts_own_share(
  before: Collector,
  after: Collector,
  arrivals: [Arrival],
  customer: Int,
  share: Int,
) -> Bool {
  require 0 <= customer < after.meters.size and before.meters.size == after.meters.size

  name = after.name_of(customer)
  demand = full_price(after.sent_by(customer, arrivals), after.site_positions[customer])
  (was, now) = (before.shares[customer].unspent, after.shares[customer].unspent)
  burst = after.meters[customer].burst
  min(burst, was + share - demand) <= now <= burst
    and after.backlog.own_for(name) - before.backlog.own_for(name) + now <= was + share
}

// The most that a customer can use: enough to store its lines and fill its savings.
spec fn want(before: Collector, after: Collector, arrivals: [Arrival], customer: Int) -> Int {
  require 0 <= customer < after.meters.size and before.meters.size == after.meters.size

  meter = before.meters[customer]
  full_price(after.sent_by(customer, arrivals), after.site_positions[customer])
    + 2 * meter.burst
    - meter.savings()
}

// The bytes that a customer's logs and savings grow by are at most its part. They're all of it,
// unless its lines don't fit in the backlog, or one costs more than a burst.
spec fn gains_part(
  before: Collector,
  after: Collector,
  arrivals: [Arrival],
  customer: Int,
  part: Int,
) -> Bool {
  require 0 <= customer < after.meters.size and before.meters.size == after.meters.size

  name = after.name_of(customer)
  (own, known) = (after.sent_by(customer, arrivals), after.site_positions[customer])
  (was, now) = (before.meters[customer], after.meters[customer])
  gained =
    after.backlog.stored_for(name) - before.backlog.stored_for(name) + now.savings() - was.savings()
  fits = before.backlog.fits(name, full_price(own, known), 0)
    and own.all(arrival => price(as_stored(arrival, known)) <= was.burst)
  gained <= part and (gained == part or not fits)
}

spec fn shares_budget(
  parts: [Size],
  before: Collector,
  after: Collector,
  arrivals: [Arrival],
  earned: [Size],
) -> Bool {
  count = after.meters.size
  before.meters.size == count
    and budget.is_fair(
      earned,
      after.shares.map(share => share.weight),
      range_list(0, count).map(i => want(before, after, arrivals, i)),
      parts,
    )
    and every i in 0..count { gains_part(before, after, arrivals, i, parts[i]) }
}

spec fn are_due(earned: [Size], shares: [Share], elapsed_ms: Int) -> Bool {
  earned.size == shares.size and every i, share in shares { earned[i] == share.due(elapsed_ms) }
}

// Whether it's the same share, once just that much time has been paid for.
spec fn has_moved_on(before: Share, after: Share, elapsed_ms: Int) -> Bool {
  after.weight == before.weight and after.per_second == before.per_second and every later_ms: Size {
    before.due(elapsed_ms) + after.due(later_ms) == before.due(elapsed_ms + later_ms)
  }
}

// Whether `part` is that weight's part of `whole`, rounded down.
spec fn is_part_of(whole: Int, weight: Int, total_weight: Int, part: Int) -> Bool {
  whole * weight - total_weight < part * total_weight <= whole * weight
}

// All that the collector holds for one customer, apart from its lines.
spec data Standing { share: Share, meter: Meter, known: Map<Text, Size> }

spec fn Collector.standing_of(self, name: Str) -> Standing? {
  at = try @positions.get(name)
  Standing {
    share: try @shares.get(at),
    meter: try @meters.get(at),
    known: try @site_positions.get(at),
  }
}

// The budget and the backlog are both divided by weight.
spec fn Collector.has_plan(self, name: Str, customers: Map<Text, Weight>) -> Bool {
  weight = customers.get(name) else return false
  total_weight = customers.values().sum(each => Int(each))
  @has_share(name, weight, total_weight)
    and is_part_of(@limits.backlog, weight, total_weight, @backlog.own_room(name))
}

// A burst is that long of the share, or else the price of the largest datagram.
spec fn Collector.has_share(self, name: Str, weight: Int, total_weight: Int) -> Bool {
  own = @standing_of(name) else return false
  own.share.weight == weight
    and is_part_of(@limits.budget, weight, total_weight, own.share.per_second)
    and own.meter.burst == max(own.share.per_second * @limits.burst.ms() / 1000, 64 + 65_536)
}

spec fn Collector.starts_full(self, name: Str) -> Bool {
  @standing_of(name) is some(own)
    and own.meter.credit == 2 * own.meter.burst
    and own.share.unspent == own.meter.burst
}

// Whether a customer keeps its sites, its savings and even the part of a byte that it has earned.
// Only one that's new starts with full credit.
spec fn stays_or_starts(before: Collector, after: Collector, name: Str) -> Bool {
  was = before.standing_of(name) else return after.starts_full(name)
  now = after.standing_of(name) else return false
  identical(now.known, was.known)
    and meters.carries_over(was.meter, now.meter)
    and now.share.thousandths == was.share.thousandths
    and now.share.unspent == was.share.unspent
}

spec fn leaves_alone(before: Collector, after: Collector, name: Str) -> Bool {
  after.positions.has(name) == before.positions.has(name)
    and identical(after.standing_of(name), before.standing_of(name))
}
