// Each customer's saved credit, and the decision of which lines a round keeps.
import ./budget { Weight }
import ./sites { demand_of, kept_cost, loses_nothing, site_demand, Offer, Sites }

// A customer saves up to `burst` bytes that any of its sites may spend. It saves as much again for
// its sites to hold separately, and that doesn't grow with their number.
pub type Meter { pub readonly burst: Size, pub readonly credit: Size, sites: Sites = Sites() }
  claim @sites.own_total() <= @burst and @credit + @sites.total() <= 2 * @burst

pub fn Meter.new(burst: Size) -> Meter { Meter { burst, credit: 2 * burst } }

pub fn Meter.saved(self) -> Size { @credit + @sites.saved() }

pub spec fn Meter.site_count(self) -> Int { @sites.count() }

pub spec fn Meter.savings(self) -> Int { @credit + @sites.total() }

// The most that it can use: enough to pay for its lines and fill its savings.
pub spec fn Meter.want(self, offers: [Offer]) -> Int { demand_of(offers) + 2 * @burst - @savings() }

// Returns the new site's position.
pub fn Meter.add_site(edit self) -> Size {
  // A new site brings its customer nothing.
  claim @savings() == old @savings() and @credit == old @credit and @burst == old @burst
  claim result == old @site_count() and @site_count() == result + 1

  @sites.add()
}

// Whether a customer has all that it had, as far as its new burst allows, and nothing more.
pub spec fn carries_over(before: Meter, after: Meter) -> Bool {
  after.savings() == min(before.savings(), 2 * after.burst)
    and after.credit >= min(before.credit, after.burst)
    and sites.keeps_standing(before.sites, after.sites, after.burst)
    // The reserve only gives way to one burst of credit, and to the sites' own.
    and after.sites.reserve == min(
      before.sites.reserve,
      2 * after.burst - min(before.credit, after.burst) - after.sites.own_total(),
    )
    and (after.burst < before.burst
      or (after.credit == before.credit and identical(after.sites, before.sites)))
}

// Changes how much a customer can save. A larger burst has to be saved up.
pub fn Meter.resize(edit self, burst: Size) {
  claim @burst == burst and carries_over(old self, self)

  if burst < @burst {
    given_back = @sites.top_up(0, burst)

    // As in a round, the reserve gives way to credit if the savings are full.
    _ = @sites.release(max(min(@credit, burst) + @sites.saved() - 2 * burst, 0))
    @credit = min(@credit, 2 * burst - @sites.saved())

    // What some sites gave back goes to the others first. As credit it could add up to a burst,
    // which would pass for the end of a flood, and empty the reserve.
    room = 2 * burst - @credit - @sites.saved()
    @credit += @sites.top_up(min(given_back, room), burst)
  }

  @burst = burst
}

fn total_cost(offers: [Offer]) -> Size { offers.sum(offer => offer.cost) }

fn wants_of(meters: [Meter], offers: [List<Offer>]) -> List<Size> {
  require offers.size == meters.size
  claim result.size == meters.size
  claim every i in 0..meters.size { result[i] == meters[i].want(offers[i]) }

  List.filled_by(meters.size, i => total_cost(offers[i]) + 2 * meters[i].burst - meters[i].saved())
}

// Returns whether each offer is kept. `income` is less than `share` only if it fills the savings.
fn Meter.settle(edit self, offers: [Offer], share: Size, income: Size) -> List<Bool> {
  proved require min(share, @want(offers)) <= income <= @want(offers)
  claim result.size == offers.size and @burst == old @burst and @site_count() == old @site_count()
  claim if demand_of(offers) <= old @credit + income { result.all(is_kept => is_kept) }
  claim @credit >= min(@burst, old @credit + max(income, share) - demand_of(offers))
  claim kept_cost(offers, result) + @savings() <= old @savings() + income
  claim if offers.all(offer => offer.cost <= @burst) {
    kept_cost(offers, result) + @savings() == old @savings() + income
  }

  claim protects_sites(old self, self, offers, result, share)

  demand = total_cost(offers)
  (kept, left) = if demand <= @credit + income {
    balance = @credit + income - demand
    common = min(@credit + max(income, share) - demand, @burst)
    freed = if common == @burst {
      @sites.end_flood()
    } else {
      @sites.note_all_kept(offers, income, @burst)

      // If the savings are full, the reserve gives way to the credit that the share has earned.
      @sites.release(max(common - balance, 0))
    }

    (List.filled(offers.size, true), common + @sites.top_up(balance + freed - common, @burst))
  } else {
    @sites.choose(offers, @credit, income, @burst)
  }

  prove kept_cost(offers, kept) + left + @sites.total() == old @savings() + income
  @credit = min(left, 2 * @burst - @sites.saved())
  kept
}

spec fn honors_share(
  before: Meter,
  after: Meter,
  offers: [Offer],
  kept: [Bool],
  share: Int,
) -> Bool {
  balance = before.credit + share - demand_of(offers)
  after.burst == before.burst
    and after.credit >= min(before.burst, balance)
    and (balance < 0 or kept.all(is_kept => is_kept))
}

spec fn protects_sites(
  before: Meter,
  after: Meter,
  offers: [Offer],
  kept: [Bool],
  share: Int,
) -> Bool {
  count = before.sites.count()
  every site in 0..count {
    balance = before.sites.credit_of(site) - site_demand(offers, site)
    is_covered = balance + share / count >= 0 or before.sites.reserve_covers(offers, site)
    after.sites.credit_of(site) >= min(balance, before.burst / count)
      and (not is_covered or loses_nothing(offers, kept, site))
  }
}

// What a customer got from a round, whether it spent it or saved it.
spec fn gain(before: Meter, after: Meter, offers: [Offer], kept: [Bool]) -> Int {
  kept_cost(offers, kept) + after.savings() - before.savings()
}

// A customer gains at most its part, and all of it if each of its lines fits in a burst.
spec fn gains_part(before: Meter, after: Meter, offers: [Offer], kept: [Bool], part: Int) -> Bool {
  gained = gain(before, after, offers, kept)
  gained <= part and (gained == part or offers.any(offer => offer.cost > before.burst))
}

// Whether these parts divide the budget fairly, and are what the customers gained.
pub spec fn is_divided_as(
  parts: [Size],
  before: [Meter],
  after: [Meter],
  offers: [List<Offer>],
  kept: [List<Bool>],
  shares: [Size],
  weights: [Weight],
) -> Bool {
  count = before.size
  after.size == count
    and offers.size == count
    and kept.size == count
    and budget.is_fair(
      shares,
      weights,
      range_list(0, count).map(i => before[i].want(offers[i])),
      parts,
    )
    and every i in 0..count {
      gains_part(before[i], after[i], offers[i], kept[i], parts[i])
    }
}

// Settles one round, in which each customer has earned its share and made these offers. Returns
// whether each offer is kept.
pub fn settle_round(
  edit meters: [Meter],
  offers: [List<Offer>],
  shares: [Size],
  weights: [Weight],
) -> List<List<Bool>> {
  require offers.size == meters.size and shares.size == meters.size and weights.size == meters.size
  claim result.size == meters.size
  claim every i in 0..meters.size { result[i].size == offers[i].size }
  claim every i in 0..meters.size { meters[i].site_count() == (old meters)[i].site_count() }

  // **Fair share.** A customer that can pay from its share and its credit loses no line, and keeps
  // the rest as credit, up to its burst. What the others send has no bearing on that.
  claim every i in 0..meters.size {
    honors_share((old meters)[i], meters[i], offers[i], result[i], shares[i])
  }

  // **Sites don't count, and unused shares are passed along.** Each customer gains its fair part of
  // the budget, and what's fair depends only on each customer's plan, total bytes and savings.
  claim any parts: List<Size> {
    is_divided_as(parts, old meters, meters, offers, result, shares, weights)
  }

  // **No site is silenced.** Whatever its siblings send, a site loses no line if it can pay from
  // its own credit and its part of the share, or if it's that far behind and the reserve covers it.
  // Its siblings can't spend its own credit.
  claim every i in 0..meters.size {
    protects_sites((old meters)[i], meters[i], offers[i], result[i], shares[i])
  }

  incomes = budget.divide(shares, weights, wants_of(meters, offers))
  var kept = List<List<Bool>>()
  for i in 0..meters.size {
    invariant kept.size == i

    kept.push(meters[i].settle(offers[i], shares[i], incomes[i]))
  }

  prove is_divided_as(incomes, old meters, meters, offers, kept, shares, weights)
  kept
}
