// Takes each round's lines through the meters, and files every one of them in the backlog.
part customers, promises, proofs/collector

import ./backlog { has_filed, is_unchanged_for, Arrival, Backlog, Lag }
import ./budget { Share, Weight }
import ./entries { SiteId }
import ./ledger { accounts_for, price, sheds_nothing }
import ./lines
import ./meters { Meter }
import ./queue { Batch }
import ./sites { Offer }

// Sites come into being as they're named, so without a limit a flood could fill memory with them.
// Lines for any further sites are kept in one more log, whose name no datagram can give.
const max_sites = 1_000
pub const other_sites = "*"

pub data Limits {
  budget: Size,     // bytes a second, for all customers together
  burst: Duration,  // how much of its share a customer can save
  backlog: Size,    // bytes that may wait for the disk
}

pub type Collector {
  limits: Limits,
  pub readonly unit_share: Size = 0,   // the bytes a second that a weight of 1 gets
  positions: Map<Text, Size> = Map(),  // each customer's index in the next three lists
  shares: List<Share> = [],
  meters: List<Meter> = [],
  site_positions: List<Map<Text, Size>> = [],
  // The sites of names that have logs, but aren't customers now. The store can't be asked when one
  // comes back, since its newest sites may still be waiting for the disk.
  unlisted_sites: Map<Text, List<Text>>,
  backlog: Backlog,
  pub readonly unknown_customer_lines: Size = 0,
}
  // No two customers share a meter, and no two sites share a position in one.
  claim @positions.size == @meters.size and @site_positions.size == @meters.size
  claim @shares.size == @meters.size and is_numbered(@positions)
  claim every i, meter in @meters {
    @site_positions.get(i) is some(known) and matches(known, meter)
  }

spec fn is_numbered(positions: Map<Text, Size>) -> Bool {
  every i, entry in positions.entry_list() { entry.value == i }
}

spec fn matches(known: Map<Text, Size>, meter: Meter) -> Bool {
  is_numbered(known) and known.size == meter.site_count()
}

// `known_sites` are those that already have a log.
pub fn Collector.new(
  limits: Limits,
  customers: Map<Text, Weight>,
  known_sites: [SiteId],
) -> Collector {
  claim result.limits == limits and result.backlog.room == limits.backlog
  claim every name: Text { result.positions.has(name) == customers.has(name) }
  claim every name, _ in customers {
    result.has_plan(name, customers) and result.starts_full(name)
  }

  var unlisted_sites = Map<Text, List<Text>>()
  for (name, site) in known_sites { unlisted_sites.get_or_insert(name, []).push(site) }

  var collector = Collector { limits, unlisted_sites, backlog: Backlog(limits.backlog) }
  _ = collector.set_customers(customers)
  collector
}

fn site_position(edit known: Map<Text, Size>, edit meter: Meter, site: Str) -> Size {
  proved require matches(known, meter)
  claim matches(known, meter) and has_same_means(old meter, meter) and known.get(site) == result
  claim every other: Text { other == site or known.get(other) == (old known).get(other) }
  claim known.size >= (old known).size and ((old known).get(site) else result) == result

  if known.get(site) is some(position) { return position }
  position = meter.add_site()
  known[site] = position
  position
}

fn can_have_log(known: Map<Text, Size>, site: Str) -> Bool {
  known.size < max_sites or known.has(site) or site == other_sites
}

// Settles the lines that have arrived since the last round, which was `elapsed_ms` ago. The terms
// in its claims are in promises.stet.
pub fn Collector.settle(edit self, take arrivals: List<Arrival>, elapsed_ms: Size) {
  claim identical(@positions, old @positions)

  // **The account.** Each log grows by just the lines that were sent to it, in order, each either
  // stored as it came or counted in a marker.
  claim every customer in 0..@meters.size { keeps_account(old self, self, old arrivals, customer) }
  claim every name: Text {
    @positions.has(name) or is_unchanged_for(old @backlog, @backlog, name)
  }

  // A site keeps its log, and a new site gets one unless its customer already has 1,000.
  claim every customer, known in @site_positions {
    keeps_sites((old @site_positions)[customer], known)
      and @sent_by(customer, old arrivals).all(it => known.has(it.line.site) or known.size >= 1_000)
  }

  // **Fair share.** A customer that can pay from its share and its credit has no line shed.
  claim every customer in 0..@meters.size {
    honors_share(old self, self, old arrivals, customer, (old @shares)[customer].due(elapsed_ms))
  }

  // **Only a customer's own share goes first.** What others leave unused can't crowd that out.
  claim every customer in 0..@meters.size {
    counts_own_share(
      old self,
      self,
      old arrivals,
      customer,
      (old @shares)[customer].due(elapsed_ms),
    )
  }

  // **The budget.** What the customers store and save is a fair division of the round's budget,
  // with no regard to sites.
  claim any earned: List<Size> {
    are_due(earned, old @shares, elapsed_ms)
      and any parts: List<Size> { shares_budget(parts, old self, self, old arrivals, earned) }
  }

  // No time is paid for twice, or left out.
  claim every customer, share in @shares {
    has_moved_on((old @shares)[customer], share, elapsed_ms)
  }

  spec sent = arrivals
  var waiting = @by_customer(arrivals)
  spec as_sent = waiting
  offers = @make_offers(edit waiting)
  spec (ready, assigned) = (@meters, waiting)
  earned = earn(edit @shares, elapsed_ms)
  weights = @shares.map(share => share.weight)
  kept = meters.settle_round(edit @meters, offers, earned, weights)
  @file(waiting, kept, earned)

  // The meters' claims are about offers, and the backlog's are about lines. These steps join them.
  prove every i, known in @site_positions {
    keeps_account(old self, self, sent, i)
      and sites.demand_of(offers[i]) == full_price(as_sent[i], known)
      and sites.kept_cost(offers[i], kept[i]) == backlog.paid_price(assigned[i], kept[i])
      and sites.kept_cost(offers[i], kept[i]) <= sites.demand_of(offers[i])
  } by {
    assigning_keeps_lines(@name_of(i), as_sent[i], assigned[i], offers[i], known)
    offers_cost_their_lines(as_sent[i], assigned[i], offers[i], known, kept[i])
  }

  prove every parts: List<Size> {
    if meters.is_divided_as(parts, ready, @meters, offers, kept, earned, weights) {
      shares_budget(parts, old self, self, sent, earned)
    }
  }
}

fn earn(edit shares: [Share], elapsed_ms: Size) -> List<Size> {
  claim are_due(result, old shares, elapsed_ms)
  claim every i, share in shares { has_moved_on((old shares)[i], share, elapsed_ms) }

  var earned = List<Size>()
  for i in 0..shares.size { earned.push(shares[i].earn(elapsed_ms)) }

  earned
}

fn Collector.by_customer(edit self, take arrivals: List<Arrival>) -> List<List<Arrival>> {
  claim identical(self, Collector { ..old self, unknown_customer_lines: @unknown_customer_lines })
  claim result.size == @meters.size
  claim every customer, own in result { identical(own, @sent_by(customer, old arrivals)) }

  var groups = List.filled(@meters.size, List<Arrival>())
  for at, arrival in take arrivals {
    invariant every i, own in groups { identical(own, (old self).sent_by(i, (old arrivals)[..at])) }

    if @positions.get(arrival.line.customer) is some(customer) {
      groups[customer].push(arrival)
    } else {
      @unknown_customer_lines += 1
    }
  }

  groups
}

fn Collector.make_offers(edit self, edit waiting: [List<Arrival>]) -> List<List<Offer>> {
  proved require waiting.size == @meters.size
  claim identical((@positions, @backlog, @shares), (old @positions, old @backlog, old @shares))
  claim result.size == @meters.size
  claim every i, known in @site_positions { keeps_sites((old @site_positions)[i], known) }
  claim every i in 0..@meters.size {
    are_assigned((old waiting)[i], waiting[i], result[i], @site_positions[i])
      and has_same_means((old @meters)[i], @meters[i])
  }

  var offers = List<List<Offer>>()
  for customer in 0..waiting.size {
    invariant offers.size == customer

    offers.push(
      assign_logs(edit waiting[customer], edit @site_positions[customer], edit @meters[customer])
    )
  }

  offers
}

// Finds a log for each of one customer's lines, and returns their offers.
fn assign_logs(edit own: [Arrival], edit known: Map<Text, Size>, edit meter: Meter) -> List<Offer> {
  proved require matches(known, meter)
  claim matches(known, meter) and has_same_means(old meter, meter)
  claim are_assigned(old own, own, result, known) and keeps_sites(old known, known)

  var offers = List<Offer>()
  for at in 0..own.size {
    invariant matches(known, meter) and has_same_means(old meter, meter) and offers.size == at

    edit line = own[at].line
    if not can_have_log(known, line.site) {
      line.message = concat([line.site, " ", line.message])
      line.site = other_sites
    }

    site = site_position(edit known, edit meter, line.site)
    offers.push(Offer { site, severity: line.severity, cost: line.cost() })
  }

  offers
}

fn Collector.file(
  edit self,
  take waiting: List<List<Arrival>>,
  kept: [List<Bool>],
  earned: [Size],
) {
  proved require waiting.size == @meters.size and kept.size == @meters.size
  proved require every i, own in waiting {
    own.all(arrival => arrival.line.customer == @name_of(i))
  }

  proved require earned.size == @meters.size
  claim identical(self, Collector { ..old self, backlog: @backlog, shares: @shares })
  claim every i, share in @shares { budget.earns_the_same((old @shares)[i], share) }
  claim any lag: Lag {
    (old @backlog).has_lag(lag) and every i in 0..@meters.size {
      has_filed_for(old self, self, i, (old waiting)[i], kept[i], earned[i], lag)
    }
  }

  claim every name: Text {
    @positions.has(name) or is_unchanged_for(old @backlog, @backlog, name)
  }

  lag = @backlog.start_round()
  for customer, own in take waiting {
    invariant @shares.size == @meters.size
    invariant every i, share in @shares {
      budget.earns_the_same((old @shares)[i], share) and (i < customer or share == (old @shares)[i])
    }

    invariant every i in 0..customer {
      has_filed_for(old self, self, i, (old waiting)[i], kept[i], earned[i], lag)
    }

    invariant every name: Text {
      (@positions.get(name) else customer) < customer
        or is_unchanged_for(old @backlog, @backlog, name)
    }

    unspent = @shares[customer].unspent + earned[customer]
    left = @backlog.file_all(proof_only(@name_of(customer)), own, kept[customer], unspent, lag)
    @shares[customer].carry_over(min(left, @meters[customer].burst))
  }
}

pub fn Collector.take_next_save(edit self, has_time_for_extras: Bool) -> List<Batch> {
  @backlog.take_next_save(has_time_for_extras)
}
