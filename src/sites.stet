// How a customer that can't pay for all of its lines divides its bytes among its sites.
//
// Each site first pays from credit of its own, which a flooding sibling can't spend. What's left
// over is lent to the sites that want more, so that each gets about the same number of bytes.
//
// A site's own credit may be too small for one long line, so a flood also has to leave a reserve.
// That's for the sites that have had fewer bytes than it has.
import ./lines { Severity }

// A line that asks to be stored. `site` is a position among its customer's sites.
pub data Offer { site: Size, severity: Severity, cost: Size }

pub type Sites {
  credits: List<Size> = [],
  // How many bytes each site is behind its siblings, because it was quiet or its next line didn't
  // fit. It goes first by that much next time, so that every site gets a turn however small the
  // rounds are.
  arrears: List<Size> = [],
  reserve: Size = 0,
  // Half of the income since lines were last shed. The reserve grows by no more than that, so that
  // filling it doesn't silence anyone.
  earmarked: Size = 0,
}

pub fn Sites.new() -> Sites { Sites {} }

pub fn Sites.saved(self) -> Size { @credits.sum() + @reserve }

pub spec fn Sites.own_total(self) -> Int { @credits.sum() }

pub spec fn Sites.total(self) -> Int { @own_total() + @reserve }

// The reserve only has to pay for one line.
fn max_reserve(limit: Size) -> Size { min(limit, lines.max_cost) }

// What the offers that are kept cost.
pub spec fn kept_cost(offers: [Offer], kept: [Bool]) -> Int {
  range_list(0, offers.size).sum(i => if kept.get(i) == true { offers[i].cost } else { 0 })
}

// Returns the new site's position. It starts with no credit, and as far behind as any sibling.
pub fn Sites.add(edit self) -> Size {
  claim @total() == old @total()

  @credits.push(0)
  @arrears.push(min(@arrears.max() else 0, lines.max_cost))
  @credits.size - 1
}

// Takes up to `needed` bytes out of the reserve, and returns them.
pub fn Sites.release(edit self, needed: Size) -> Size {
  freed = min(needed, @reserve)
  @reserve -= freed
  freed
}

// No site is behind any more. Returns what was in the reserve.
pub fn Sites.end_flood(edit self) -> Size {
  @arrears.fill(0)
  @earmarked = 0
  replace(edit @reserve, 0)
}

// Notes a round in which every offer was kept. A slow flood gets most of its bytes in those.
pub fn Sites.note_all_kept(edit self, offers: [Offer], income: Size, limit: Size) {
  @earmark(income)
  var given = List.filled(@credits.size, 0), level = 0
  for offer in offers {
    given[offer.site] += offer.cost
    level = max(level, given[offer.site] - @arrears[offer.site])
  }

  @update_arrears(given, given, level, limit)
}

fn Sites.earmark(edit self, income: Size) {
  @earmarked = min(@earmarked + income.ceil_div(2), lines.max_cost)
}

// Each site was due `level` bytes. One that didn't ask for them is only owed a line's worth.
fn Sites.update_arrears(edit self, asked: [Int], given: [Int], level: Int, limit: Size) {
  for site in 0..@arrears.size {
    behind = max(@arrears[site] + level - given[site], 0)
    is_waiting = given[site] < asked[site]
    @arrears[site] = if is_waiting { behind } else { min(behind, max_reserve(limit)) }
  }
}

// Moves up to `spare` bytes into the sites' credits, and returns the rest. Each site holds at most
// an equal part of `limit`, and gives back what it has over that.
pub fn Sites.top_up(edit self, spare: Size, limit: Size) -> Size {
  claim @total() + result == old @total() + spare
  claim @own_total() <= limit

  var left = spare
  count = @credits.size
  for edit credit in @credits {
    filled = min(credit + spare / count, limit / count)
    left = left + credit - filled
    credit = filled
  }

  left
}

// Chooses the offers to keep, and returns them with what's left of `common` and `income`. Each site
// gets an equal part of `income`, and the sites may save up to `limit` between them.
pub fn Sites.choose(
  edit self,
  offers: [Offer],
  common: Size,
  income: Size,
  limit: Size,
) -> (List<Bool>, Size) {
  require @credits.size > 0
  claim result.0.size == offers.size

  // Every line that's kept is paid for.
  claim kept_cost(offers, result.0) + @total() + result.1 <= old @total() + common + income
  claim @own_total() <= limit

  // Within a site, the most severe lines go first, and then the earliest.
  var order = List.filled_by(offers.size, i => Size(i))
  order.sort_by_int(i => Int(offers[i].severity))

  var kept = List.filled(offers.size, false)
  part = income / @credits.size
  for site in 0..@credits.size {
    invariant @total() == old @total() + site * part

    @credits[site] += part
  }

  @pay_own_way(offers, order, edit kept)
  spare = common + income % @credits.size + @top_up(0, limit)
  @earmark(income)
  left = @lend(offers, order, edit kept, spare, part, limit)
  (kept, left)
}

// A site stops at its first line that doesn't fit, or small lines would starve a more severe one.
fn Sites.pay_own_way(edit self, offers: [Offer], order: [Size], edit kept: [Bool]) {
  require kept.size == offers.size
  claim kept_cost(offers, kept) + @total() <= kept_cost(offers, old kept) + old @total()

  var has_stopped = List.filled(@credits.size, false)
  for i in order {
    Offer { site, cost, .. } = offers[i]
    if has_stopped[site] or cost > @credits[site] {
      has_stopped[site] = true
    } else {
      @credits[site] -= cost
      kept[i] = true
    }
  }
}

// This is fair queueing: a line's turn is the number of bytes that its site will have had in this
// round once the line is paid for, less its arrears. Every site was due at least `part`. Returns
// the rest of `spare`.
fn Sites.lend(
  edit self,
  offers: [Offer],
  order: [Size],
  edit kept: [Bool],
  spare: Size,
  part: Size,
  limit: Size,
) -> Size {
  require kept.size == offers.size
  claim kept_cost(offers, kept) + result + @reserve
    <= kept_cost(offers, old kept) + spare + old @reserve
  claim @credits == old @credits

  var asked = List.filled(@credits.size, 0), given = List.filled(@credits.size, 0)
  var queue = List<(Int, Size)>()
  for i in order {
    Offer { site, cost, .. } = offers[i]
    asked[site] += cost
    if kept[i] { given[site] += cost } else { queue.push((asked[site] - @arrears[site], i)) }
  }

  wanted = min(@most_owed(asked).clamp(@reserve, @reserve + @earmarked), max_reserve(limit))
  queue.sort_by_int(((turn, _)) => turn)
  var left = spare + @reserve, level = Int(part)
  for (turn, i) in queue {
    Offer { site, cost, .. } = offers[i]

    // What's over the limit couldn't be saved, so then any site may spend the reserve.
    held_back = if turn <= 0 or left > limit { 0 } else { wanted }
    if cost > left - held_back { break }
    left -= cost
    kept[i] = true
    given[site] += cost
    level = max(level, turn)
  }

  @update_arrears(asked, given, level, limit)
  @reserve = min(wanted, left)
  @earmarked = 0
  left - @reserve
}

// The furthest that a site will still be behind, once it has had all that it asked for.
fn Sites.most_owed(self, asked: [Int]) -> Size {
  var most = 0
  for site, behind in @arrears { most = max(most, behind - asked[site]) }

  most
}
