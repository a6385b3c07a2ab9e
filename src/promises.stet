// What a round promises each customer, in terms of the lines that it sent and the logs that it
// gets. `Collector.settle` claims these. None of this runs.
part of collector

spec fn Collector.name_of(self, customer: Int) -> Text {
  if @positions.entry_list().get(customer) is some(entry) { entry.key } else { "" }
}

spec fn Collector.sent_by(self, customer: Int, arrivals: [Arrival]) -> [Arrival] {
  lines_of(@name_of(customer), arrivals)
}

spec fn lines_of(name: Str, arrivals: [Arrival]) -> [Arrival] {
  arrivals.filter(arrival => arrival.line.customer == name)
}

// A line whose site has no log of its own goes in `*`, after that site's name.
spec fn log_for(arrival: Arrival, known: Map<Text, Size>) -> Text {
  if known.has(arrival.line.site) { arrival.line.site } else { "*" }
}

spec fn as_stored(arrival: Arrival, known: Map<Text, Size>) -> ledger.Sent {
  if known.has(arrival.line.site) { return arrival.sent() }
  ledger.Sent { ..arrival.sent(), message: arrival.line.site.bytes + [' '] + arrival.line.message }
}

spec fn meant_for(site: Str, own: [Arrival], known: Map<Text, Size>) -> [ledger.Sent] {
  own.flat_map(arrival => if log_for(arrival, known) == site {
    [as_stored(arrival, known)]
  } else {
    []
  })
}

// What it would take to store all of these lines.
spec fn full_price(own: [Arrival], known: Map<Text, Size>) -> Int {
  own.sum(arrival => price(as_stored(arrival, known)))
}

spec fn keeps_account(
  before: Collector,
  after: Collector,
  arrivals: [Arrival],
  customer: Int,
) -> Bool {
  require 0 <= customer < after.meters.size

  own = after.sent_by(customer, arrivals)
  known = after.site_positions[customer]
  every id: SiteId {
    id.0 != after.name_of(customer)
      or accounts_for(
        before.backlog.places_of(id),
        after.backlog.places_of(id),
        meant_for(id.1, own, known),
      )
  }
}

// What the customer doesn't spend is kept as credit, up to its burst. Its lines also have to fit in
// its own room in the backlog.
spec fn honors_share(
  before: Collector,
  after: Collector,
  arrivals: [Arrival],
  customer: Int,
  share: Int,
) -> Bool {
  require 0 <= customer < after.meters.size and before.meters.size == after.meters.size

  name = after.name_of(customer)
  demand = full_price(after.sent_by(customer, arrivals), after.site_positions[customer])
  (was, now) = (before.meters[customer], after.meters[customer])
  balance = was.credit + share - demand
  is_within_share = balance >= 0 and demand <= before.backlog.room_for(name)
  now.burst == was.burst and now.credit >= min(was.burst, balance) and every id: SiteId {
    not is_within_share
      or id.0 != name
      or sheds_nothing(before.backlog.places_of(id), after.backlog.places_of(id))
  }
}
