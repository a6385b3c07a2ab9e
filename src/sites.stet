// How a customer that can't pay for all of its lines divides its bytes among its sites.
//
// Each site first pays from credit of its own, which a flooding sibling can't spend. What's left
// over is lent to the sites that want more, so that each gets about the same number of bytes.
import ./lines { Severity }

// A line that asks to be stored. `site` is a position among its customer's sites.
pub data Offer { site: Size, severity: Severity, cost: Size }

pub type Sites {
  credits: List<Size> = [],
  // How many bytes each site is behind its siblings, because its next line didn't fit. It goes
  // first by that much next time, so that every site gets a turn however small the rounds are.
  arrears: List<Size> = [],
}

pub fn Sites.new() -> Sites { Sites {} }

pub fn Sites.saved(self) -> Size { @credits.sum() }

pub spec fn Sites.total(self) -> Int { @credits.sum() }

// What the offers that are kept cost.
pub spec fn kept_cost(offers: [Offer], kept: [Bool]) -> Int {
  range_list(0, offers.size).sum(i => if kept.get(i) == true { offers[i].cost } else { 0 })
}

// Returns the new site's position. It starts with no credit.
pub fn Sites.add(edit self) -> Size {
  claim @total() == old @total()

  @credits.push(0)
  @arrears.push(0)
  @credits.size - 1
}

// Moves up to `spare` bytes into the sites' credits, and returns the rest. Each site holds at most
// an equal part of `limit`, and gives back what it has over that.
pub fn Sites.top_up(edit self, spare: Size, limit: Size) -> Size {
  claim @total() + result == old @total() + spare
  claim @total() <= limit

  var left = spare
  count = @credits.size
  for edit credit in @credits {
    filled = min(credit + spare / count, limit / count)
    left = left + credit - filled
    credit = filled
  }

  left
}

// Chooses the offers to keep, and returns them with what's left of `common` and `income`. Each site
// gets an equal part of `income`, and the sites may save up to `limit` between them.
pub fn Sites.choose(
  edit self,
  offers: [Offer],
  common: Size,
  income: Size,
  limit: Size,
) -> (List<Bool>, Size) {
  require @credits.size > 0
  claim result.0.size == offers.size

  // Every line that's kept is paid for.
  claim kept_cost(offers, result.0) + @total() + result.1 <= old @total() + common + income
  claim @total() <= limit

  // Within a site, the most severe lines go first, and then the earliest.
  var order = List.filled_by(offers.size, i => Size(i))
  order.sort_by_int(i => Int(offers[i].severity))

  var kept = List.filled(offers.size, false)
  part = income / @credits.size
  for site in 0..@credits.size {
    invariant @total() == old @total() + site * part

    @credits[site] += part
  }

  @pay_own_way(offers, order, edit kept)
  spare = common + income % @credits.size + @top_up(0, limit)
  left = @lend(offers, order, edit kept, spare, part)
  (kept, left)
}

// A site stops at its first line that doesn't fit, or small lines would starve a more severe one.
fn Sites.pay_own_way(edit self, offers: [Offer], order: [Size], edit kept: [Bool]) {
  require kept.size == offers.size
  claim kept_cost(offers, kept) + @total() <= kept_cost(offers, old kept) + old @total()

  var has_stopped = List.filled(@credits.size, false)
  for i in order {
    Offer { site, cost, .. } = offers[i]
    if has_stopped[site] or cost > @credits[site] {
      has_stopped[site] = true
    } else {
      @credits[site] -= cost
      kept[i] = true
    }
  }
}

// This is fair queueing: a line's turn is the number of bytes that its site will have had in this
// round once the line is paid for. Every site was due at least `part`. Returns the rest of `spare`.
fn Sites.lend(
  edit self,
  offers: [Offer],
  order: [Size],
  edit kept: [Bool],
  spare: Size,
  part: Size,
) -> Size {
  require kept.size == offers.size
  claim kept_cost(offers, kept) + result <= kept_cost(offers, old kept) + spare
  claim @credits == old @credits

  var asked = List.filled(@credits.size, 0), given = List.filled(@credits.size, 0)
  var queue = List<(Int, Size)>()
  for i in order {
    Offer { site, cost, .. } = offers[i]
    asked[site] += cost
    if kept[i] { given[site] += cost } else { queue.push((asked[site] - @arrears[site], i)) }
  }

  queue.sort_by_int(((turn, _)) => turn)
  var left = spare, level = Int(part)
  for (turn, i) in queue {
    Offer { site, cost, .. } = offers[i]
    if cost > left { break }
    left -= cost
    kept[i] = true
    given[site] += cost
    level = max(level, turn)
  }

  for site in 0..@arrears.size {
    due = if given[site] < asked[site] { level } else { 0 }
    @arrears[site] = max(@arrears[site] + due - given[site], 0)
  }

  left
}
