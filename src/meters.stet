// Each customer's saved credit, and the decision of which lines a round keeps.
import ./budget
import ./sites { Offer, Sites }

// A customer saves up to `burst` bytes that any of its sites may spend. It saves as much again for
// its sites to hold separately, and that doesn't grow with their number.
pub type Meter { pub readonly burst: Size, pub readonly credit: Size, sites: Sites = Sites() }

pub fn Meter.new(burst: Size) -> Meter { Meter { burst, credit: 2 * burst } }

pub fn Meter.saved(self) -> Size { @credit + @sites.saved() }

// Returns the new site's position.
pub fn Meter.add_site(edit self) -> Size { @sites.add() }

fn total_cost(offers: [Offer]) -> Size { offers.sum(offer => offer.cost) }

// The most that a customer can use: enough to pay for its lines and fill its savings.
fn Meter.want(self, demand: Size) -> Size { demand + 2 * @burst - @saved() }

// Returns whether each offer is kept.
fn Meter.settle(edit self, offers: [Offer], income: Size) -> List<Bool> {
  demand = total_cost(offers)
  (kept, left) = if demand <= @credit + income {
    balance = @credit + income - demand
    reserved = min(balance, @burst)
    (List.filled(offers.size, true), reserved + @sites.top_up(balance - reserved, @burst))
  } else {
    @sites.choose(offers, @credit, income, @burst)
  }

  @credit = min(left, 2 * @burst - @sites.saved())
  kept
}

// Settles one round, in which each customer has earned `share` and made these offers. Returns
// whether each offer is kept.
pub fn settle_round(edit meters: [Meter], offers: [List<Offer>], share: Size) -> List<List<Bool>> {
  require offers.size == meters.size

  wants = List.filled_by(meters.size, i => meters[i].want(total_cost(offers[i])))
  incomes = budget.divide(share, wants)
  var kept = List<List<Bool>>()
  for i in 0..meters.size { kept.push(meters[i].settle(offers[i], incomes[i])) }

  kept
}
