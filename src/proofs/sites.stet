// The terms and lemmas that only the proofs of the sites' claims need.
part of sites

// What one site's offers at these positions cost.
spec fn demand_among(offers: [Offer], positions: [Size], site: Int) -> Int {
  claim result >= 0

  positions.sum(i => if offers.get(i) is some(offer) { cost_to(site, offer) } else { 0 })
}

// Whether `order` has each offer's position just once.
spec fn is_order_of(order: [Size], offers: [Offer]) -> Bool {
  count = offers.size
  order.size == count
    and (every site: Size {
      demand_among(offers, order, site) == site_demand(offers, site)
    })
    and (every i in order { i < count })
    and (every i in 0..count {
      any j in order { j == i }
    })
    and (every j in 0..order.size {
      every i in 0..j { order[i] != order[j] }
    })
}

spec fn is_demand_of(demand: Demand, offers: [Offer]) -> Bool {
  every site, asked in demand.all { asked == site_demand(offers, site) }
}

spec fn Sites.has_quiet_site_waiting(self, offers: [Offer], kept: [Bool]) -> Bool {
  any site, allowance in @allowances {
    site_demand(offers, site) <= allowance and not loses_nothing(offers, kept, site)
  }
}

// What the lines cost that are within their site's allowance.
spec fn overdue_cost(offers: [Offer], waiting: [(Int, Size)]) -> Int {
  claim result >= 0

  waiting.sum(((turn, i)) => if turn <= 0 and offers.get(i) is some(offer) {
    offer.cost
  } else {
    0
  })
}

spec fn claimed_so_far(allowances: [Int], asked: [Int]) -> Int {
  range_list(0, allowances.size).sum(site => min(asked.get(site) else 0, max(allowances[site], 0)))
}

proof fn asking_adds_claim(allowances: [Int], asked: [Int], site: Int, total: Int) {
  require 0 <= site < asked.size
  claim claimed_so_far(allowances, asked.with_item_at(site, total))
      - claimed_so_far(allowances, asked)
    == if site < allowances.size {
      min(total, max(allowances[site], 0)) - min(asked[site], max(allowances[site], 0))
    } else {
      0
    }
}

proof fn keeping_adds_cost(offers: [Offer], kept: [Bool], at: Int) {
  require kept.size == offers.size and 0 <= at < kept.size and not kept[at]
  claim kept_cost(offers, kept.with_item_at(at, true)) == kept_cost(offers, kept) + offers[at].cost
}
