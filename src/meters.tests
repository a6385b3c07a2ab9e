import ./lines { Severity }

fn meter_with(site_count: Size, burst: Size) -> Meter {
  var meter = Meter(burst)
  for _ in 0..site_count { _ = meter.add_site() }

  meter
}

// Lines of 100 bytes, which come from each site in turn.
fn spread(count: Size, site_count: Size) -> List<Offer> {
  List.filled_by(count, i => Offer { site: i % site_count, severity: :info, cost: 100 })
}

// Makes the same offers in each round, and returns how many lines each customer has had kept.
fn run(edit meters: [Meter], rounds: Size, offers: [List<Offer>], share: Size) -> List<Int> {
  var totals = List.filled(meters.size, 0)
  for _ in 0..rounds {
    for i, kept in settle_round(edit meters, offers, share) { totals[i] += kept.count(it => it) }
  }

  totals
}

test "two floods split what a quiet and an idle customer leave" {
  var meters = List.filled(4, meter_with(1, burst: 1_000))
  offers = [spread(500, 1), spread(50, 1), spread(2, 1), []]
  expect run(edit meters, 1, offers, share: 1_000) == [39, 39, 2, 0]
  expect run(edit meters, 10, offers, share: 1_000) == [190, 190, 20, 0]
}

test "credit that's saved during a neighbor's flood pays for one burst" {
  var meters = List.filled(2, meter_with(1, burst: 5_000))
  flood = spread(500, 1)
  _ = run(edit meters, 5, [flood, flood], share: 100)
  _ = run(edit meters, 1_000, [flood, []], share: 100)
  expect run(edit meters, 1, [flood, flood], share: 100) == [1, 101]
  expect run(edit meters, 1, [flood, flood], share: 100) == [1, 1]
}

test "a customer with many sites gets no more than one with a single site" {
  site_count = each(2, 7, 300)
  var meters = [meter_with(1, burst: 5_000), meter_with(site_count, burst: 5_000)]
  _ = run(edit meters, each(0, 50), [[], []], share: 750)
  totals = run(edit meters, 100, [spread(300, 1), spread(300, site_count)], share: 750)
  expect totals[0] == 850

  // A site may be left holding less than a line's worth of credit.
  expect totals[1] <= totals[0] and totals[1] * 100 + meters[1].saved() == 85_000
}

type Few = Size where it < 3
type Sent = (Few, Few, Severity, u8)

// The model is the plain token bucket that README.md promises.
test "whatever is sent, a customer within its share loses nothing and the budget holds" (
  rounds: List<(u8, List<Sent>)>,
) {
  burst = 300
  var meters = List.filled(3, meter_with(3, burst)), buckets = [burst; 3], unspent = 3 * 2 * burst
  for (share, sent) in rounds {
    var offers = List.filled(3, List<Offer>())
    for (customer, site, severity, cost) in sent {
      offers[customer].push(Offer { site, severity, cost })
    }

    unspent += 3 * Int(share)
    for customer, kept in settle_round(edit meters, offers, share) {
      balance = buckets[customer] + share - offers[customer].sum(offer => offer.cost)
      if balance >= 0 { expect kept.all(it => it) }
      buckets[customer] = balance.clamp(0, burst)
      for i, offer in offers[customer] {
        if kept[i] { unspent -= offer.cost }
      }
    }

    expect unspent >= 0
    unspent = min(unspent, 3 * 2 * burst)
  }
}
