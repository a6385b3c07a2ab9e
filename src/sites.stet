// How a customer that can't pay for all of its lines divides its bytes among its sites.
//
// Each site first pays from credit of its own, which a flooding sibling can't spend. What's left
// over is lent to the sites that want more, so that each gets about the same number of bytes.
//
// A site's own credit may be too small for one long line, so a flood also has to leave a reserve.
// That's for the sites that have had fewer bytes than it has, and half of it is only for those that
// have also sent fewer. A flooding site may borrow from it too, for its rare urgent lines.
part proofs/sites

import ./lines { Severity }

// A line that asks to be stored. `site` is a position among its customer's sites.
pub data Offer { site: Size, severity: Severity, cost: Size }

pub type Sites {
  credits: List<Size> = [],
  // How many bytes each site is behind its siblings, because it was quiet or its next line didn't
  // fit. It goes first by that much next time, so that every site gets a turn however small the
  // rounds are. It's only negative during a round.
  arrears: List<Int> = [],
  // How much less each site has sent than it was due. A flood may be behind, but has no allowance,
  // since its shed lines count here too.
  allowances: List<Int> = [],
  // The same, counting only its urgent lines, as if those came from a site of their own.
  urgent_allowances: List<Int> = [],
  // The allowance of a site that has sent nothing, which a new site starts with.
  idle_allowance: Size = 0,
  // What each site has borrowed for urgent lines. Its other lines wait until that's made up for.
  loans: List<Size> = [],
  pub readonly reserve: Size = 0,
  // What the reserve is to be paid back, and half of the income since lines were last shed. It
  // grows by no more than that, so that filling it doesn't silence anyone.
  earmarked: Size = 0,
}

pub fn Sites.new() -> Sites { Sites {} }

pub fn Sites.saved(self) -> Size { @credits.sum() + @reserve }

pub spec fn Sites.own_total(self) -> Int { @credits.sum() }

pub spec fn Sites.total(self) -> Int { @own_total() + @reserve }

// A full reserve pays for the longest line.
fn max_reserve(limit: Size) -> Size { min(limit, lines.max_cost) }

// What a flood that's behind has to leave in the reserve. A line too long for the other half may
// take it all, or its site would never catch up.
fn quiet_part(limit: Size, cost: Size) -> Size {
  half = max_reserve(limit) / 2
  if cost > half { 0 } else { half }
}

pub spec fn demand_of(offers: [Offer]) -> Int { offers.sum(offer => offer.cost) }

// What the offers that are kept cost.
pub spec fn kept_cost(offers: [Offer], kept: [Bool]) -> Int {
  range_list(0, offers.size).sum(i => if kept.get(i) == true { offers[i].cost } else { 0 })
}

spec fn cost_to(site: Int, offer: Offer) -> Int {
  if offer.site == site { offer.cost } else { 0 }
}

pub spec fn site_demand(offers: [Offer], site: Int) -> Int {
  claim result >= 0

  offers.sum(offer => cost_to(site, offer))
}

pub spec fn loses_nothing(offers: [Offer], kept: [Bool], site: Int) -> Bool {
  every i, offer in offers { offer.site != site or kept.get(i) == true }
}

pub spec fn Sites.count(self) -> Int { @credits.size }

pub spec fn Sites.credit_of(self, site: Int) -> Int { @credits.get(site) else 0 }

// Whether each site keeps its turn, its allowances, its loan, and its credit up to an equal part of
// `limit`.
pub spec fn keeps_standing(before: Sites, after: Sites, limit: Int) -> Bool {
  count = before.count()
  identical(after, Sites { ..before, credits: after.credits, reserve: after.reserve })
    and after.count() == count
    and every site in 0..count {
      after.credit_of(site) >= min(before.credit_of(site), limit / count)
    }
}

// How much the sites ask for, counting each only as far as its allowance.
spec fn allowed_demand(allowances: [Int], offers: [Offer]) -> Int {
  range_list(0, allowances.size)
    .sum(site => min(site_demand(offers, site), max(allowances[site], 0)))
}

// Whether a site asks for no more than its allowance, and the reserve covers all such claims.
pub spec fn Sites.reserve_covers(self, offers: [Offer], site: Int) -> Bool {
  0 <= site < @allowances.size
    and site_demand(offers, site) <= @allowances[site]
    and allowed_demand(@allowances, offers) <= @reserve
}

// Returns the new site's position. It starts with no credit, and as far behind as any sibling.
pub fn Sites.add(edit self) -> Size {
  claim @total() == old @total()

  @credits.push(0)
  @allowances.push(@idle_allowance)
  @urgent_allowances.push(@idle_allowance)
  @loans.push(0)
  @arrears.push(min(@arrears.max() else 0, lines.max_cost))
  @credits.size - 1
}

// Takes up to `needed` bytes out of the reserve, and returns them.
pub fn Sites.release(edit self, needed: Size) -> Size {
  freed = min(needed, @reserve)
  @reserve -= freed
  freed
}

// No site is behind any more. Returns what was in the reserve.
pub fn Sites.end_flood(edit self) -> Size {
  @arrears.fill(0)
  @allowances.fill(0)
  @urgent_allowances.fill(0)
  @idle_allowance = 0
  @loans.fill(0)
  @earmarked = 0
  replace(edit @reserve, 0)
}

// Notes a round in which every offer was kept. A slow flood gets most of its bytes in those.
pub fn Sites.note_all_kept(edit self, offers: [Offer], income: Size, limit: Size) {
  @earmark(income)
  var given = List.filled(@credits.size, 0), level = 0
  for offer in offers {
    given[offer.site] += offer.cost
    if not offer.severity.is_urgent() { @count_loan(offer.site) }
    level = max(level, given[offer.site] - @arrears[offer.site])
  }

  @update_arrears(@demand(offers), given, level, limit)
}

// What each site's offers cost, and how much of that is for urgent lines.
data Demand { all: List<Int>, urgent: List<Int> }

fn Sites.demand(self, offers: [Offer]) -> Demand {
  claim result.all.size == @credits.size and is_demand_of(result, offers)

  var all = List.filled(@credits.size, 0), urgent = List.filled(@credits.size, 0)
  for offer in offers {
    all[offer.site] += offer.cost
    if offer.severity.is_urgent() { urgent[offer.site] += offer.cost }
  }

  Demand { all, urgent }
}

// Once a site has had another turn, its loan counts among the bytes that it has had.
fn Sites.count_loan(edit self, site: Size) { @arrears[site] -= replace(edit @loans[site], 0) }

fn Sites.earmark(edit self, income: Size) {
  @earmarked = min(@earmarked + income.ceil_div(2), lines.max_cost)
}

// Each site was due `level` bytes. One that didn't ask for them is only owed a line's worth.
fn Sites.update_arrears(edit self, demand: Demand, given: [Int], level: Int, limit: Size) {
  most = max_reserve(limit)
  @idle_allowance = min(@idle_allowance + level, most)
  for site in 0..@arrears.size {
    behind = max(@arrears[site] + level - given[site], 0)
    is_waiting = given[site] < demand.all[site]
    @arrears[site] = if is_waiting { behind } else { min(behind, most) }
    @allowances[site] = (@allowances[site] + level - demand.all[site]).clamp(-most, most)
    @urgent_allowances[site] =
      (@urgent_allowances[site] + level - demand.urgent[site]).clamp(-most, most)
  }
}

// Moves up to `spare` bytes into the sites' credits, and returns the rest. Each site holds at most
// an equal part of `limit`, and gives back what it has over that.
pub fn Sites.top_up(edit self, spare: Size, limit: Size) -> Size {
  claim @total() + result == old @total() + spare
  claim @own_total() <= limit
  claim @count() == old @count()
  claim every site in 0..@count() {
    @credit_of(site) >= min((old self).credit_of(site), limit / @count())
  }

  var left = spare
  count = @credits.size
  for edit credit in @credits {
    filled = min(credit + spare / count, limit / count)
    left = left + credit - filled
    credit = filled
  }

  left
}

// Chooses the offers to keep, and returns them with what's left of `common` and `income`. Each site
// gets an equal part of `income`, and the sites may save up to `limit` between them.
pub fn Sites.choose(
  edit self,
  offers: [Offer],
  common: Size,
  income: Size,
  limit: Size,
) -> (List<Bool>, Size) {
  require @credits.size > 0
  claim result.0.size == offers.size

  // Every line that's kept is paid for, and no byte is lost.
  claim kept_cost(offers, result.0) + @total() + result.1 == old @total() + common + income

  // No line is shed while there's more left than could be saved.
  claim if offers.all(offer => offer.cost <= limit) {
    result.1 + @total() <= 2 * limit or result.0.all(it => it)
  }

  claim @own_total() <= limit

  claim @count() == old @count()
  claim every site in 0..@count() {
    balance = (old self).credit_of(site) + income / @count() - site_demand(offers, site)
    @credit_of(site) >= min(balance, limit / @count())
      and (balance < 0 or loses_nothing(offers, result.0, site))
  }

  claim every site in 0..@count() {
    if (old self).reserve_covers(offers, site) { loses_nothing(offers, result.0, site) }
  }

  order = by_severity(offers)
  var kept = List.filled(offers.size, false)
  part = income / @credits.size
  for site in 0..@credits.size {
    invariant @total() == old @total() + site * part

    @credits[site] += part
  }

  demand = @demand(offers)
  due = @levy_on(part, limit)
  levied = @levy(demand, due)
  @pay_own_way(offers, order, edit kept)
  spare = common + income % @credits.size + levied + @top_up(0, limit)
  @earmark(income)
  rest = @lend_to_urgent(offers, order, demand, edit kept, spare)
  left = @lend(offers, order, demand, edit kept, rest, part - min(due, levied), limit)
  (kept, left)
}

// If every site floods, no part of the income is left over for the reserve. So until that has
// filled, a flood gives up half of its part. What's out on loan is for the borrowers to replace.
fn Sites.levy_on(self, part: Size, limit: Size) -> Size {
  if @reserve + @loans.sum() < max_reserve(limit) { part.ceil_div(2) } else { 0 }
}

// Takes `due`, and then its loan, from each site that can't pay for all of its lines. Returns the
// total.
fn Sites.levy(edit self, demand: Demand, due: Size) -> Size {
  claim @own_total() + result == old @own_total() and @count() == old @count()
  claim @reserve == old @reserve and @allowances == old @allowances
  claim every site, credit in old @credits { @credits[site] == credit or demand.all[site] > credit }

  var total = 0
  for site in 0..@credits.size {
    if demand.all[site] <= @credits[site] { continue }
    taken = min(due + @loans[site], @credits[site])
    repaid = max(taken - due, 0)
    @credits[site] -= taken
    @loans[site] -= repaid
    @arrears[site] -= repaid
    total += taken
  }

  total
}

// Within a site, the most severe lines go first, and then the earliest.
fn by_severity(offers: [Offer]) -> List<Size> {
  claim is_order_of(result, offers)

  var order = List.filled_by(offers.size, i => Size(i))
  order.sort_by_int(i => Int(offers[i].severity))
  order
}

// A site stops at its first line that doesn't fit, or small lines would starve a more severe one.
fn Sites.pay_own_way(edit self, offers: [Offer], order: [Size], edit kept: [Bool]) {
  require kept.size == offers.size
  proved require is_order_of(order, offers) and kept.all(it => not it)
  claim kept_cost(offers, kept) + @total() == old @total()
  claim every site in 0..@credits.size {
    balance = (old @credits)[site] - site_demand(offers, site)
    @credits[site] >= balance and (balance < 0 or loses_nothing(offers, kept, site))
  }

  var has_stopped = List.filled(@credits.size, false)
  for at, i in order {
    invariant every j in at..order.size { not kept[order[j]] }
    invariant every each in 0..@credits.size {
      balance = (old @credits)[each] - demand_among(offers, order[..at], each)
      @credits[each] >= balance and (balance < 0 or not has_stopped[each])
    }

    invariant every j in 0..at {
      kept[order[j]] or has_stopped.get(offers[order[j]].site) == true
    }

    Offer { site, cost, .. } = offers[i]
    if has_stopped[site] or cost > @credits[site] {
      has_stopped[site] = true
    } else {
      @credits[site] -= cost
      proof keeping_adds_cost(offers, kept, i)
      kept[i] = true
    }
  }
}

// Whether urgent lines that cost this much are few, in a site whose lines as a whole are not. A
// site that calls everything urgent has two equal allowances, so this is never true of it.
fn Sites.is_rare(self, site: Size, cost: Int) -> Bool {
  @allowances[site] < cost <= @urgent_allowances[site]
}

// What has to be left for the lines within their sites' allowances, if a quiet site is waiting.
fn Sites.promised(self, offers: [Offer], demand: Demand, kept: [Bool]) -> Int {
  proved require is_demand_of(demand, offers)
  claim result >= 0
  claim result == allowed_demand(@allowances, offers) or not @has_quiet_site_waiting(offers, kept)

  var total = 0
  for site, allowance in @allowances { total += min(demand.all[site], max(allowance, 0)) }

  for i, offer in offers {
    invariant every j in 0..i {
      kept.get(j) == true
        or site_demand(offers, offers[j].site) > (@allowances.get(offers[j].site) else 0)
    }

    if not kept[i] and demand.all[offer.site] <= @allowances[offer.site] { return total }
  }

  0
}

// Pays for rare urgent lines out of turn, from `spare` and then the reserve. Returns the rest of
// `spare`.
fn Sites.lend_to_urgent(
  edit self,
  offers: [Offer],
  order: [Size],
  demand: Demand,
  edit kept: [Bool],
  spare: Size,
) -> Size {
  require kept.size == offers.size
  proved require is_demand_of(demand, offers)
  claim kept_cost(offers, kept) + result + @total()
    == kept_cost(offers, old kept) + spare + old @total()
  claim @count() == old @count() and @own_total() <= old @own_total()
  claim every site in 0..@credits.size {
    @credits[site] == (old @credits)[site] or not loses_nothing(offers, old kept, site)
  }

  claim every i in 0..kept.size { kept[i] or not (old kept)[i] }

  // It takes nothing that a quiet site is counting on.
  claim every site in 0..@credits.size {
    if (old self).reserve_covers(offers, site) {
      @reserve_covers(offers, site) or loses_nothing(offers, old kept, site)
    }
  }

  funds = spare + @reserve - @promised(offers, demand, kept)
  var asked = List.filled(@credits.size, 0), lent = List.filled(@credits.size, Size(0)), total = 0
  for i in order {
    invariant every j in 0..kept.size { kept[j] or not (old kept)[j] }

    Offer { site, severity, cost } = offers[i]
    if not severity.is_urgent() { break }
    asked[site] += cost
    if kept[i] or not @is_rare(site, asked[site]) { continue }
    own = min(cost, @credits[site])

    // A site leaves as much as it owes, so a flood that turns urgent stops at about half of the
    // reserve. This round's loans don't count if there's enough for all of its urgent lines.
    left = funds - total - @loans[site]
    held_back = if demand.urgent[site] <= left + lent[site] { 0 } else { lent[site] }
    if cost - own > left - held_back { continue }
    @credits[site] -= own
    lent[site] += cost - own
    total += cost - own
    proof keeping_adds_cost(offers, kept, i)
    kept[i] = true
  }

  for site, loan in lent {
    @loans[site] += loan
    @arrears[site] += loan  // It counts against the site when it's made up for, and not twice.
  }

  from_reserve = max(total - spare, 0)
  @reserve -= from_reserve
  @earmarked += from_reserve
  spare + from_reserve - total
}

data Ranking {
  waiting: List<(Int, Size)>,  // the turn and position of each offer that isn't kept yet, in order
  given: List<Int>,            // what each site's kept offers cost
}

// This is fair queueing: a line's turn is the number of bytes that its site will have had in this
// round once the line is paid for, plus its lead over the site that's furthest behind. But lines
// within their site's allowance go first, with turns of at most 0.
fn Sites.rank_offers(self, offers: [Offer], order: [Size], kept: [Bool]) -> Ranking {
  proved require is_order_of(order, offers) and kept.size == offers.size
  claim every (_, i) in result.waiting { i < kept.size and not kept[i] }
  claim every i in 0..kept.size {
    kept[i] or any (_, j) in result.waiting { j == i }
  }

  claim every j in 0..result.waiting.size {
    every i in 0..j { result.waiting[i].1 != result.waiting[j].1 }
  }

  claim every j in 0..result.waiting.size {
    every i in 0..j { result.waiting[i].0 <= result.waiting[j].0 }
  }

  claim every (turn, i) in result.waiting {
    turn <= 0 or site_demand(offers, offers[i].site) > (@allowances.get(offers[i].site) else 0)
  }

  claim overdue_cost(offers, result.waiting) <= allowed_demand(@allowances, offers)

  var asked = List.filled(@credits.size, 0), given = List.filled(@credits.size, 0)
  var waiting = List<(Int, Size)>()
  furthest = @arrears.max() else 0
  for at, i in order {
    invariant every (_, j) in waiting { j < kept.size and not kept[j] }
    invariant every k in 0..at {
      kept[order[k]] or any (_, j) in waiting { j == order[k] }
    }

    invariant every (_, j) in waiting {
      every k in at..order.size { order[k] != j }
    }

    invariant every j in 0..waiting.size {
      every k in 0..j { waiting[k].1 != waiting[j].1 }
    }

    invariant every each in 0..asked.size { asked[each] == demand_among(offers, order[..at], each) }
    invariant every (turn, j) in waiting {
      offers[j].site < asked.size
        and (turn <= 0 or asked[offers[j].site] > (@allowances.get(offers[j].site) else 0))
    }

    invariant overdue_cost(offers, waiting) <= claimed_so_far(@allowances, asked)

    Offer { site, cost, .. } = offers[i]
    proof if site < asked.size {
      asking_adds_claim(@allowances, asked, site, asked[site] + cost)
    }

    asked[site] += cost
    excess = asked[site] - @allowances[site]
    turn = if excess <= 0 {
      excess
    } else {
      1 + asked[site] + @loans[site] + furthest - @arrears[site]
    }

    if kept[i] { given[site] += cost } else { waiting.push((turn, i)) }
  }

  waiting.sort_by_int(((turn, _)) => turn)
  Ranking { waiting, given }
}

// Pays for the other offers in turn, and returns the rest of `spare`. Every site was due at least
// `part`.
fn Sites.lend(
  edit self,
  offers: [Offer],
  order: [Size],
  demand: Demand,
  edit kept: [Bool],
  spare: Size,
  part: Size,
  limit: Size,
) -> Size {
  require kept.size == offers.size
  proved require is_order_of(order, offers)
  claim kept_cost(offers, kept) + result + @total()
    == kept_cost(offers, old kept) + spare + old @total()
  claim if offers.all(offer => offer.cost <= limit) {
    result + @reserve <= limit or kept.all(it => it)
  }

  // A site's credit only pays for its own lines.
  claim @count() == old @count() and @own_total() <= old @own_total()
  claim every site in 0..@credits.size {
    @credits[site] == (old @credits)[site] or not loses_nothing(offers, old kept, site)
  }

  claim every i in 0..kept.size { kept[i] or not (old kept)[i] }
  claim every site in 0..@credits.size {
    if (old self).reserve_covers(offers, site) { loses_nothing(offers, kept, site) }
  }

  Ranking { waiting, given: paid } = @rank_offers(offers, order, kept)
  wanted = min(@reserve + @earmarked, max_reserve(limit))
  var given = paid, left = spare + @reserve, level = Int(part)

  // A site that's borrowing or repaying may be ahead without another turn. The others are then due
  // as much, or it would gain a little by each loan.
  for site, bytes in given {
    if @loans[site] > 0 or @arrears[site] < 0 { level = max(level, bytes - @arrears[site]) }
  }

  for at, (turn, i) in waiting {
    invariant every j in at..waiting.size { not kept[waiting[j].1] }
    invariant every j in 0..at { kept[waiting[j].1] }
    invariant every j in 0..kept.size { kept[j] or not (old kept)[j] }
    invariant if at < waiting.size and waiting[at].0 <= 0 {
      left >= spare + @reserve - overdue_cost(offers, waiting[..at])
    }

    Offer { site, cost, .. } = offers[i]
    lead = given[site] + cost + @loans[site] - @arrears[site]

    // What's over the limit couldn't be saved, so then any site may spend the reserve.
    held_back = if turn <= 0 or left > limit {
      0
    } else if lead <= 0 {
      min(wanted, quiet_part(limit, cost))
    } else {
      wanted
    }

    // A quiet site makes up what the reserve lacks from its own credit.
    own = if turn <= 0 { (cost - left).clamp(0, @credits[site]) } else { 0 }
    prove overdue_cost(offers, waiting[..at + 1]) <= overdue_cost(offers, waiting)
    if cost - own > left - held_back { break }
    @credits[site] -= own
    left -= cost - own
    proof keeping_adds_cost(offers, kept, i)
    kept[i] = true
    given[site] += cost
    @count_loan(site)
    level = max(level, lead)
  }

  @update_arrears(demand, given, level, limit)

  // A full reserve has time to recover from one round. After that it's paid back before any site
  // gets further ahead, or those that are behind could spend it faster than it fills.
  @earmarked = if @reserve == max_reserve(limit) { 0 } else { max(wanted - left, 0) }
  @reserve = min(wanted, left)
  left - @reserve
}
