import ./lines { Severity }

fn meter_with(site_count: Size, burst: Size) -> Meter {
  var meter = Meter(burst)
  for _ in 0..site_count { _ = meter.add_site() }

  meter
}

// Settles a round among customers that have no plans.
fn settle_equally(edit meters: [Meter], offers: [List<Offer>], share: Size) -> List<List<Bool>> {
  count = meters.size
  settle_round(edit meters, offers, List.filled(count, share), List.filled(count, Weight(1)))
}

// Sends `count` lines in every `period` rounds, or if that's none, in the first round alone.
data Sender {
  customer: Size = 0,
  site: Size = 0,
  site_count: Size = 1,  // Its lines come from this many sites in turn, starting with `site`.
  cost: Size,
  count: Size = 1,
  period: Size? = 1,
  head_start: Size = 0,         // how many rounds into its period it begins
  severity: Severity = :emerg,  // so that a flood is more severe than `is_heard`'s quiet site
}

fn Sender.offers_in(self, round: Size) -> List<Offer> {
  is_due = if @period is some(period) { (round + @head_start) % period == 0 } else { round == 0 }
  List.filled_by(if is_due { @count } else { 0 }, i => Offer {
    site: @site + i % @site_count,
    severity: @severity,
    cost: @cost,
  })
}

// Lines of 100 bytes in every round, which come from each site in turn.
fn spread(count: Size, site_count: Size) -> Sender {
  Sender { site_count, cost: 100, count, severity: :info }
}

// One round's urgent lines from the first site.
fn alarm(cost: Size, count: Size = 1, severity: Severity = :crit) -> Sender {
  Sender { cost, count, period: none, severity }
}

fn one_per_customer(senders: [Sender]) -> List<Sender> {
  List.filled_by(senders.size, customer => Sender { ..senders[customer], customer })
}

// Those that don't send in every round take turns.
fn one_per_site(senders: [Sender]) -> List<Sender> {
  List.filled_by(senders.size, site => {
    head_start = site * (senders[site].period else 0) / senders.size
    Sender { ..senders[site], site, head_start }
  })
}

// For each sender, how many lines were kept, how many were lost, and what the kept ones cost.
data Totals { kept: List<Int>, lost: List<Int>, bytes: List<Int> }

fn run(edit meters: [Meter], rounds: Size, senders: [Sender], share: Size) -> Totals {
  zeros = List.filled(senders.size, 0)
  var totals = Totals { kept: zeros, lost: zeros, bytes: zeros }
  for round in 0..rounds {
    var offers = List.filled(meters.size, List<Offer>()), spans = List<(Size, Size)>()
    for sender in senders {
      start = offers[sender.customer].size
      offers[sender.customer].append(sender.offers_in(round))
      spans.push((start, offers[sender.customer].size))
    }

    answers = settle_equally(edit meters, offers, share)
    for i, (start, end) in spans {
      kept = answers[senders[i].customer][start..end].count(it => it)
      totals.kept[i] += kept
      totals.lost[i] += end - start - kept
      totals.bytes[i] += kept * senders[i].cost
    }
  }

  totals
}

const quiet_site = 1

// Floods for some rounds, with a line from the quiet site in the last. Returns whether that's kept.
fn is_heard(edit meters: [Meter], flood: Sender, rounds: Size, cost: Size, share: Size) -> Bool {
  _ = run(edit meters, rounds - 1, [Sender { ..flood, head_start: 1 }], share)
  quiet = Sender { site: quiet_site, cost, severity: :debug }
  run(edit meters, 1, [Sender { ..flood, head_start: rounds }, quiet], share).kept[1] == 1
}

test "two floods split what a quiet and an idle customer leave" {
  var meters = List.filled(4, meter_with(1, burst: 1_000))
  senders = one_per_customer([spread(500, 1), spread(50, 1), spread(2, 1), spread(0, 1)])
  expect run(edit meters, 1, senders, share: 1_000).kept == [29, 29, 2, 0]
  expect meters[..2].all(meter => meter.saved() == 1_000)  // Each flood leaves a reserve.
  expect run(edit meters, 10, senders, share: 1_000).kept == [190, 190, 20, 0]
}

test "credit that's saved during a neighbor's flood pays for one burst" {
  var meters = List.filled(2, meter_with(1, burst: 5_000))
  floods = one_per_customer([spread(500, 1), spread(500, 1)])
  _ = run(edit meters, 5, floods, share: 100)
  _ = run(edit meters, 1_000, floods[..1], share: 100)
  expect run(edit meters, 1, floods, share: 100).kept == [1, 100]

  // Half of the share then goes to the reserve, until that's full.
  expect run(edit meters, 99, floods, share: 100).kept == [99, 50]
  expect run(edit meters, 1, floods, share: 100).kept == [1, 1]
}

test "a customer with many sites gets no more than one with a single site" {
  site_count = each(2, 7, 300)
  var meters = [meter_with(1, burst: 5_000), meter_with(site_count, burst: 5_000)]
  _ = run(edit meters, each(0, 50), [], share: 750)
  floods = one_per_customer([spread(300, 1), spread(300, site_count)])
  totals = run(edit meters, 100, floods, share: 750).kept
  expect totals[0] == 800 and meters[0].saved() == 5_000  // That's its reserve.

  // A site may be left holding less than a line's worth of credit.
  expect totals[1] <= totals[0] and totals[1] * 100 + meters[1].saved() == 85_000
}

type Few = Size where it < 3
type Sent = (Few, Few, Severity, u8)

// The model is the plain token bucket that README.md promises.
test "whatever is sent, a customer within its share loses nothing and the budget holds" (
  rounds: List<(u8, List<Sent>)>,
) {
  burst = 300
  var meters = List.filled(3, meter_with(3, burst)), buckets = [burst; 3], unspent = 3 * 2 * burst
  for (share, sent) in rounds {
    var offers = List.filled(3, List<Offer>())
    for (customer, site, severity, cost) in sent {
      offers[customer].push(Offer { site, severity, cost })
    }

    unspent += 3 * Int(share)
    for customer, kept in settle_equally(edit meters, offers, share) {
      balance = buckets[customer] + share - offers[customer].sum(offer => offer.cost)
      if balance >= 0 { expect kept.all(it => it) }
      buckets[customer] = balance.clamp(0, burst)
      for i, offer in offers[customer] {
        if kept[i] { unspent -= offer.cost }
      }
    }

    expect unspent >= 0
    unspent = min(unspent, 3 * 2 * burst)
  }
}

test "a quiet site's long lines are kept during a flood, however many sites are idle" {
  var meters = [meter_with(each(2, 30, 1_001), burst: 100_000)]
  cost = each(5_000, 65_600)
  flood = Sender { cost: 500, count: 20 }
  _ = run(edit meters, 20, [flood], share: 4_000)  // This uses up the first burst.
  for _ in 0..5 {
    expect is_heard(edit meters, flood, rounds: 40, cost: cost, share: 4_000)
  }
}

test "a quiet site is heard when a round's income is under a byte for each site" {
  var meters = [meter_with(500, burst: 65_600)]
  flood = Sender { cost: 70, count: 2_000, period: 30 }
  _ = is_heard(edit meters, flood, rounds: 30, cost: 64, share: 100)
  for _ in 0..5 {
    expect is_heard(edit meters, Sender { cost: 70, count: 5 }, rounds: 10, cost: 300, share: 100)
  }
}

test "a quiet site is heard when the flood is kept only in rounds that shed nothing" {
  var meters = [meter_with(3, burst: 131_200)]
  flood = Sender { cost: 8_000 }
  _ = run(edit meters, 160, [flood], share: 4_000)
  for _ in 0..5 {
    expect is_heard(edit meters, flood, rounds: 48, cost: 62_934, share: 4_000)
  }
}

test "a flood goes on getting half of the share while the reserve is filled again" {
  var meters = [meter_with(9, burst: 131_200)]
  flood = Sender { cost: 3_113, count: 3 }
  expect is_heard(edit meters, flood, rounds: 200, cost: 54_843, share: 4_000)
  expect run(edit meters, 12, [flood], share: 4_000).kept[0] >= 12 * 2_000 / 3_113
  expect is_heard(edit meters, flood, rounds: 1, cost: 16_530, share: 4_000)
}

test "the reserve isn't handed to the flood when a quiet site pays its own way" {
  var meters = [meter_with(2, burst: 131_200)]
  flood = Sender { cost: 200, count: 40 }
  expect is_heard(edit meters, flood, rounds: 200, cost: 54_934, share: 4_000)
  expect is_heard(edit meters, flood, rounds: 13, cost: 14_667, share: 4_000)
}

test "the reserve outlasts the pauses in a flood" {
  (burst, flood) = each(
    (131_200, Sender { cost: 63_301, count: 2, period: 8 }),
    (65_600, Sender { cost: 500, count: 200, period: 8 }),
  )
  var meters = [meter_with(each(5, 300), burst)]
  _ = is_heard(edit meters, flood, rounds: 160, cost: 64, share: 4_000)
  for cost in [22_328, 53_334, 53_334] {
    expect is_heard(edit meters, flood, each(88, 112), cost, share: 4_000)
  }
}

test "the reserve doesn't take the place of credit that the share has earned" {
  var meters = [meter_with(300, burst: 30_000)]
  _ = run(edit meters, 50, [spread(100, 1)], share: 4_000)
  _ = run(edit meters, 5, [], share: 4_000)
  expect run(edit meters, 1, [spread(240, 1)], share: 4_000).kept == [240]
}

test "a site that's created during a flood is heard at once" {
  var meters = [meter_with(each(1, 30), burst: 100_000)]
  flood = Sender { cost: 500, count: 100 }
  _ = run(edit meters, 50, [flood], share: 4_000)
  new_site = Sender { site: meters[0].add_site(), cost: 60_000, severity: :debug }
  expect run(edit meters, 1, [flood, new_site], share: 4_000).kept[1] == 1
}

test "a flood isn't held against a site once its customer has saved up again" {
  var meters = [meter_with(300, burst: 30_000)]
  flood = Sender { cost: 500, count: 10 }
  _ = run(edit meters, 100, [Sender { ..flood, site: quiet_site }], share: 4_000)
  _ = run(edit meters, 20, [], share: 4_000)
  expect is_heard(
    edit meters,
    Sender { cost: 500, count: 200 },
    rounds: 1,
    cost: 10_000,
    share: 4_000,
  )
  for _ in 0..100 {
    expect is_heard(edit meters, flood, rounds: 1, cost: 500, share: 4_000)
  }
}

test "saving for a quiet site costs a flood one long line, however long it lasts" {
  var meters = [meter_with(30, burst: each(65_600, 200_000))]
  cost = each(500, 65_600)
  burst = meters[0].burst
  flood = Sender { cost, count: 20 }
  stored = run(edit meters, 500, [flood], share: 4_000).kept[0] * cost
  expect stored + meters[0].saved() == 2 * burst + 500 * 4_000
  expect meters[0].saved() < burst + 65_600 + cost
}

test "a quiet site is heard while several of its siblings flood" {
  var meters = [meter_with(300, burst: 65_600)]
  floods = List.filled(5, Sender { cost: 80, count: 5 })
  _ = run(edit meters, 300, one_per_site(floods), share: 100)
  quiet = Sender { cost: 500, period: 100 }
  expect run(edit meters, 1_000, one_per_site(floods + [quiet]), share: 100).lost[5] == 0
}

test "quiet sites are heard in a flood when together they need most of the share" {
  var meters = [meter_with(300, burst: 100_000)]
  flood: List<Sender> = [Sender { cost: 300, count: 10 }]
  _ = run(edit meters, 200, one_per_site(flood), share: 1_000)
  quiet = List.filled(20, Sender { cost: 3_000, period: 75 })
  expect run(edit meters, 1_000, one_per_site(flood + quiet), share: 1_000).lost[1..].sum() == 0
}

type IdleCount = Size where it <= 60
type Cost = Size where 200 <= it <= 65_600
type Pace = Size where 2 <= it <= 5
type Period = Size where 1 <= it <= 8

test "whatever a flood is like, a site that sends a line now and then loses none" (
  idle: IdleCount,
  flood_cost: Cost,
  shares: Pace,
  period: Period,
  costs: [Cost; 4],
) {
  share = 4_000
  var meters = [meter_with(2 + idle, burst: 2 * 65_600)]
  flood = Sender { cost: flood_cost, count: (shares * share * period).ceil_div(flood_cost), period }
  _ = is_heard(edit meters, flood, rounds: 160, cost: 64, share: share)  // The flood sets in.

  // A site is only behind by what the flood has had. That lags by a period, and by the two lines
  // that the flood may be saving for at half of the share: one by itself, and one to borrow.
  lag = period + (2 * flood_cost).ceil_div(share / 2)
  for cost in costs {
    rounds = ((3 * cost).ceil_div(share) + lag).round_up(period)
    expect is_heard(edit meters, flood, rounds, cost, share)
  }
}

// At worst these have borrowed a line for each flood and four quiet ones, which the reserve can
// hold.
data Crowd {
  floods: Size where 1 <= it <= 8,
  flood_cost: Size where 500 <= it <= 2_500,
  quiet: Size where 1 <= it <= 20,
  quiet_cost: Size where 200 <= it <= 12_000,
  idle: Size where it <= 300,
}

test "however many sites send, those that keep under an equal part of the share lose nothing" (
  crowd: Crowd,
) {
  share = 1_000
  senders = crowd.floods + crowd.quiet
  var meters = [meter_with(senders + crowd.idle, burst: 100_000)]
  floods = List.filled(crowd.floods, Sender { cost: crowd.flood_cost, count: 5 })
  _ = run(edit meters, 400, one_per_site(floods), share)  // The flood sets in.

  // Each quiet site sends four fifths of an equal part.
  period = (5 * crowd.quiet_cost * senders).ceil_div(4 * share)
  quiet = List.filled(crowd.quiet, Sender { cost: crowd.quiet_cost, period })
  expect run(edit meters, 800, one_per_site(floods + quiet), share).lost[crowd.floods..].sum() == 0
}

test "the reserve is for all the sites that are behind, and not just the furthest" {
  var meters = [meter_with(14, burst: 100_000)]
  floods = List.filled(8, Sender { cost: 500, count: 5 })
  _ = run(edit meters, 400, one_per_site(floods), share: 1_000)
  quiet = List.filled(6, Sender { cost: 15_201, period: 267 })
  expect run(edit meters, 800, one_per_site(floods + quiet), share: 1_000).lost[8..].sum() == 0
}

test "a line is kept if its site's own credit and the reserve cover it together" {
  var meters = [meter_with(14, burst: 100_000)]
  floods = List.filled(7, Sender { cost: 757, count: 5 })
  _ = run(edit meters, 400, one_per_site(floods), share: 1_000)
  quiet = List.filled(7, Sender { cost: 19_209, period: 337 })
  expect run(edit meters, 800, one_per_site(floods + quiet), share: 1_000).lost[7..].sum() == 0
}

test "a quiet site is heard while siblings that joined a flood catch up with the first" {
  var meters = [meter_with(300, burst: 65_600)]
  _ = run(edit meters, 1, one_per_site([Sender { cost: 1_000, count: 140 }]), share: 100)
  floods = List.filled(5, Sender { cost: 80, count: 5 })
  _ = run(edit meters, 1_000, one_per_site(floods), share: 100)
  quiet = Sender { cost: 500, period: 100 }
  expect run(edit meters, 1_000, one_per_site(floods + [quiet]), share: 100).lost[5] == 0
}

// Floods that start one after another, `delay` rounds apart. No line is over half the reserve.
data Outbreak {
  floods: Size where 2 <= it <= 12,
  flood_cost: Size where 500 <= it <= 32_800,
  delay: Size where it <= 100,
  quiet_cost: Size where 200 <= it <= 32_800,
  idle: Size where it <= 300,
}

test "however far floods are behind each other, they leave half of the reserve to a quiet site" (
  outbreak: Outbreak,
) {
  Outbreak { floods: count, flood_cost, delay, quiet_cost, idle } = outbreak
  share = 1_000
  var meters = [meter_with(count + 1 + idle, burst: 2 * 65_600)]
  floods = List.filled(count, Sender { cost: flood_cost, count: 5 })
  for started in 0..count {
    _ = run(edit meters, delay, one_per_site(floods[..started]), share)
  }

  _ = run(edit meters, 400, one_per_site(floods), share)  // The flood sets in.

  // The quiet site sends half of an equal part.
  quiet = Sender { cost: quiet_cost }
  for _ in 0..2 {
    rounds = (2 * quiet_cost * (count + 1)).ceil_div(share)
    _ = run(edit meters, rounds, one_per_site(floods), share)
    expect run(edit meters, 1, one_per_site(floods + [quiet]), share).lost[count] == 0
  }
}

test "floods of the longest lines get equal bytes when one always sends just after the other" {
  var meters = [meter_with(300, burst: 100_000)]
  flood = Sender { cost: 65_000, period: 43 }
  floods = [Sender { ..flood, head_start: 17 }, Sender { ..flood, site: 1 }]
  stored = run(edit meters, 6_000, floods, share: 1_000).kept
  expect stored.all(count => count >= 40)  // The share pays for 92.
}

// Sites that each send several times the share, in lines that aren't urgent. Either no site is
// idle, or some are.
data Chatter {
  floods: Size where 1 <= it <= 4,
  cost: Size where 500 <= it <= 16_000,
  shares: Pace,
  period: Period,
  severity: Size where 3 <= it <= 7,
  idle: IdleCount?,
}

const chatter_share = 4_000

fn Chatter.senders(self) -> List<Sender> {
  count = (@shares * chatter_share * @period).ceil_div(@cost)
  flood = Sender { cost: @cost, count, period: @period, severity: Severity.all[@severity] }
  List.filled_by(@floods, site => Sender { ..flood, site })
}

// The meter of a customer whose sites have chattered for long enough to fill the reserve.
fn Chatter.set_in(self) -> List<Meter> {
  var meters: List<Meter> = [meter_with(@floods + (@idle else 0), burst: 2 * 65_600)]
  _ = run(edit meters, 240, @senders(), chatter_share)
  meters
}

type ShortCost = Size where 200 <= it <= 4_000
type RareCost = Size where 200 <= it <= 32_000

test "a site keeps its urgent lines when its flood is stored only in rounds that shed nothing" {
  chatter = Chatter { floods: 1, cost: 8_193, shares: 2, period: 1, severity: 3, idle: 50 }
  var meters = chatter.set_in()
  for _ in 0..8 {
    senders = chatter.senders() + [alarm(20_000)]
    expect run(edit meters, 25, senders, chatter_share).bytes[1] == 20_000
  }
}

// No one round's income could pay for most of these lines.
test "whatever else a site and its siblings send, it keeps its rare urgent lines" (
  chatter: Chatter,
  rare: [(Few, RareCost); 4],
) {
  var meters = chatter.set_in()
  for (rank, cost) in rare {
    // They take up at most a third of the site's part.
    rounds = (3 * cost * chatter.floods).ceil_div(chatter_share) + 10
    senders = chatter.senders() + [alarm(cost, severity: Severity.all[rank])]
    expect run(edit meters, rounds, senders, chatter_share).bytes.last() == cost
  }
}

test "a flooding site's urgent lines may take the whole reserve, and its other lines may not" {
  chatter = Chatter { floods: 1, cost: 500, shares: 5, period: 1, severity: 7, idle: each(0, 60) }
  (cost, count) = each((65_600, 1), (1_000, 65))
  severity = each(Severity.emerg, :alert, :crit, :err)
  var meters = chatter.set_in()
  senders = chatter.senders() + [alarm(cost, count, severity)]
  stored = run(edit meters, 1, senders, chatter_share).bytes[1]
  expect if severity is :err { stored <= chatter_share } else { stored == cost * count }
}

test "urgent lines that the reserve can't hold get half of it" {
  chatter = Chatter { floods: 1, cost: 500, shares: 5, period: 1, severity: 7, idle: each(0, 60) }
  var meters = chatter.set_in()
  senders = chatter.senders() + [alarm(1_000, count: each(70, 200))]
  stored = run(edit meters, 1, senders, chatter_share).bytes[1]
  expect 32_000 <= stored <= 33_000 + chatter_share
}

test "a flooding site's urgent lines count toward its part" (idle: IdleCount?, percent: u8) {
  chatter = Chatter { floods: 3, cost: 500, shares: 2, period: 1, severity: 7, idle }
  var meters = chatter.set_in()

  // They come to as much as two and a half times the share.
  urgent = Sender { cost: 200 + 200 * Int(percent), period: 5 }
  stored = run(edit meters, 1_000, chatter.senders() + [urgent], chatter_share).bytes
  expect stored[0] + stored[3] <= min(stored[1], stored[2]) + 65_600 + urgent.cost
}

test "a flood that turns urgent leaves its siblings their quiet and their urgent lines" (
  chatter: Chatter,
  cost: ShortCost,
  count: Period,
) {
  var meters = chatter.set_in()
  quiet = Sender { site: meters[0].add_site(), cost: 4_000, period: 16, severity: :debug }
  rare = Sender { site: chatter.floods - 1, cost: 2_000, period: 10 }
  senders =
    [quiet, Sender { cost, count }] + chatter.senders() + List.filled(min(rare.site, 1), rare)
  stored = run(edit meters, 160, senders, chatter_share).bytes
  expect stored[0] == 10 * 4_000 and (rare.site == 0 or stored.last() == 16 * 2_000)
}

test "a site that gives all of its lines one severity gets the same, whichever that is" (
  severities: [Severity; 3],
  rounds: List<(u8, List<(Few, Few, u8)>)>,
) {
  var plain = List.filled(2, meter_with(3, burst: 300)), labeled = copy plain
  for (share, sent) in rounds {
    var offers = List.filled(2, List<Offer>())
    for (customer, site, cost) in sent {
      offers[customer % 2].push(Offer { site, severity: :info, cost })
    }

    // Lines with the same turn go in this order, so it's the same for both.
    for edit own in offers { own.sort_by_int(offer => Int(severities[offer.site])) }

    relabeled =
      offers.map(own => own.map(offer => Offer { ..offer, severity: severities[offer.site] }))
    expect settle_equally(edit labeled, relabeled, share)
      == settle_equally(edit plain, offers, share)
  }
}

test "a smaller burst cuts the savings down, and a larger one has to be saved up" {
  var meters = [meter_with(1, burst: 9_000)]
  _ = run(edit meters, 1, [], share: 100)
  meters[0].resize(1_000)
  expect meters[0].saved() == 2_000
  meters[0].resize(9_000)
  expect meters[0].saved() == 2_000
  _ = run(edit meters, 10, [], share: 100)
  expect run(edit meters, 1, [spread(500, 1)], share: 0).kept == [25]  // The rest starts a reserve.
}

// The model is one burst of credit, refilled at the share of the moment and capped at
// the burst of the moment.
test "however its plan changes, a customer within its share loses nothing and gains no savings" (
  rounds: List<(u8, u8, List<(Few, Severity, u8)>)>,
) {
  var meters = [meter_with(3, burst: 300)], bucket = 300, unspent = 600
  for (share, extra_burst, sent) in rounds {
    burst = 255 + 4 * Int(extra_burst)
    meters[0].resize(burst)
    unspent = min(unspent, 2 * burst)
    expect meters[0].saved() == unspent

    offers = sent.map(((site, severity, cost)) => Offer { site, severity, cost })
    kept = settle_equally(edit meters, [offers], share)[0]
    balance = min(bucket, burst) + share - offers.sum(offer => offer.cost)
    if balance >= 0 { expect kept.all(it => it) }
    bucket = balance.clamp(0, burst)
    for i, offer in offers {
      if kept[i] { unspent -= offer.cost }
    }

    unspent = min(unspent + share, 2 * burst)
  }
}

test "a flood's reserve outlasts a change of plan, and still pays for an urgent line" {
  chatter = Chatter { floods: 1, cost: 500, shares: 5, period: 1, severity: 7, idle: none }
  var meters = [meter_with(each(1, 2, 3, 60), burst: 900_000)]
  _ = run(edit meters, 240, chatter.senders(), chatter_share)
  meters[0].resize(each(65_600, 100_000, 200_000, 400_000, 2_000_000))
  expect meters[0].sites.reserve == 65_600

  // With the smallest burst, a flood may always take part of a line from the reserve.
  least = if meters[0].burst == 65_600 { 65_600 - chatter.cost + 1 } else { 65_600 }
  for _ in 0..60 {
    _ = run(edit meters, 1, chatter.senders(), chatter_share)
    expect meters[0].sites.reserve >= least
  }

  expect run(edit meters, 1, chatter.senders() + [alarm(60_000)], chatter_share).bytes[1] == 60_000
}
