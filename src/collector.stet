// Takes each round's lines through the meters, and files every one of them in the backlog.
import ./backlog { Arrival, Backlog, Batch }
import ./budget { Share }
import ./entries { SiteId }
import ./lines
import ./meters { Meter }
import ./sites { Offer }

// Sites come into being as they're named, so without a limit a flood could fill memory with them.
// Lines for any further sites are kept in one more log, whose name no datagram can give.
const max_sites = 1_000
pub const other_sites = "*"

pub data Limits {
  budget: Size,     // bytes a second, for all customers together
  burst: Duration,  // how much of its share a customer can save
  backlog: Size,    // bytes that may wait for the disk
}

pub type Collector {
  pub readonly share: Share,
  positions: Map<Text, Size>,  // each customer's place in the next two lists
  meters: List<Meter>,
  site_positions: List<Map<Text, Size>>,
  backlog: Backlog,
  pub readonly unknown_customer_lines: Size = 0,
}

// `known_sites` are those that already have a log.
pub fn Collector.new(limits: Limits, customers: Set<Text>, known_sites: [SiteId]) -> Collector {
  require customers.size > 0

  per_second = limits.budget / customers.size

  // However small its share is, a customer can save up for the longest line.
  burst = max(per_second * limits.burst.ms() / 1000, lines.max_cost)
  var collector = Collector {
    share: Share(per_second),
    positions: Map(),
    meters: List.filled(customers.size, Meter(burst)),
    site_positions: List.filled(customers.size, Map<Text, Size>()),
    backlog: Backlog(limits.backlog, limits.backlog / customers.size),
  }

  for position, name in customers.keys() { collector.positions[name] = position }

  for (name, site) in known_sites {
    if collector.positions.get(name) is some(customer) {
      _ = collector.site_position(customer, site)
    }
  }

  collector
}

fn Collector.site_position(edit self, customer: Size, site: Str) -> Size {
  if @site_positions[customer].get(site) is some(position) { return position }
  position = @meters[customer].add_site()
  @site_positions[customer][site] = position
  position
}

fn Collector.has_place_for(self, customer: Size, site: Str) -> Bool {
  @site_positions[customer].size < max_sites or @site_positions[customer].has(site)
}

// Settles the lines that have arrived since the last round, which was `elapsed_ms` ago.
pub fn Collector.settle(edit self, take arrivals: List<Arrival>, elapsed_ms: Size) {
  var offers = List.filled(@meters.size, List<Offer>())
  var waiting = List.filled(@meters.size, List<Arrival>())
  for arrival in take arrivals {
    customer = @positions.get(arrival.line.customer) else {
      @unknown_customer_lines += 1
      continue
    }

    var placed = arrival
    if not @has_place_for(customer, placed.line.site) {
      placed.line.message = concat([placed.line.site, " ", placed.line.message])
      placed.line.site = other_sites
    }

    site = @site_position(customer, placed.line.site)
    offers[customer].push(Offer { site, severity: placed.line.severity, cost: placed.line.cost() })
    waiting[customer].push(placed)
  }

  kept = meters.settle_round(edit @meters, offers, @share.earn(elapsed_ms))
  for customer, own in take waiting {
    for i, arrival in take own { @backlog.file(arrival, kept[customer][i]) }
  }
}

pub fn Collector.has_backlog(self) -> Bool { not @backlog.is_empty() }

pub fn Collector.drain(edit self) -> List<Batch> { @backlog.drain() }
