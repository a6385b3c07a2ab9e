fn sites_of(count: Size) -> Sites {
  var sites = Sites {}
  for _ in 0..count { _ = sites.add() }

  sites
}

fn offers_from(site: Size, count: Size, cost: Size = 100) -> List<Offer> {
  List.filled(count, Offer { site, severity: :info, cost })
}

// Makes the same offers in each round, and returns the bytes that each site has had kept.
fn Sites.run(edit self, rounds: Size, offers: [Offer], income: Size, limit: Size) -> List<Int> {
  var totals = List.filled(@credits.size, 0), common = 0
  for _ in 0..rounds {
    (kept, left) = @choose(offers, common, income, limit)
    common = left
    for i, offer in offers {
      if kept[i] { totals[offer.site] += offer.cost }
    }
  }

  totals
}

test "what a quiet site doesn't use is divided among the loud ones" {
  var sites = sites_of(4)
  offers = offers_from(0, 90) + offers_from(1, 2) + offers_from(2, 30)
  expect sites.run(1, offers, income: 2_000, limit: 0) == [900, 200, 900, 0]
}

test "a site keeps its most severe lines, and then its earliest" {
  var sites = sites_of(1)
  severities: List<Severity> = [:debug, :info, :err, :info, :crit]
  offers = severities.map(severity => Offer { site: 0, severity, cost: 100 })
  expect sites.choose(offers, 0, 350, 0).0 == [false, true, true, false, true]
}

test "a quiet site saves for a burst while its sibling floods" {
  var sites = sites_of(2)
  flood = offers_from(0, 50)
  _ = sites.run(20, flood, income: 200, limit: 4_000)
  expect sites.run(1, flood + offers_from(1, 20), income: 200, limit: 4_000)[1] == 2_000
}

test "every site gets a turn when a round pays for less than a line each" {
  var sites = sites_of(50)
  offers = List.filled_by(50, site => offers_from(site, 2)).flatten()
  expect sites.run(500, offers, income: 40, limit: 0) == List.filled(50, 400)
}

test "long lines and short ones get the same number of bytes" {
  var sites = sites_of(2)
  offers = offers_from(0, 100, cost: 10) + offers_from(1, 2, cost: 5_000)
  limit = each(0, 6_000, 20_000)
  totals = sites.run(1_000, offers, income: 100, limit: limit)
  half = (100_000 - limit) / 2  // The rest fills the reserve.
  expect totals.all(total => half - 5_000 <= total <= half + 5_000)
}

type Site = Size where it < 3

test "a site whose lines fit its credit and its part of the income loses none" (
  rounds: List<(u8, List<(Site, Severity, u8)>)>,
) {
  var sites = sites_of(3), common = 0, promised = [0; 3]
  for (income, sent) in rounds {
    offers = sent.map(((site, severity, cost)) => Offer { site, severity, cost })
    (kept, left) = sites.choose(offers, common, income, 300)
    common = left
    for site in 0..3 {
      demand = offers.filter(offer => offer.site == site).sum(offer => offer.cost)
      balance = promised[site] + Int(income) / 3 - demand
      if balance >= 0 {
        for i, offer in offers { expect kept[i] or offer.site != site }
      }

      promised[site] = balance.clamp(0, 100)
    }
  }
}
