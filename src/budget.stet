// The byte budget, and how it's divided among customers. Nothing here knows about sites.

const max_weight = 1_000

// The size of a customer's plan.
pub type Weight = Int where 1 <= it <= max_weight

// A customer's own part of the budget.
pub type Share {
  pub readonly weight: Weight,
  pub readonly per_second: Size,
  pub readonly thousandths: Size = 0,  // of a byte, earned but not yet paid
  // What its own share would still pay for, up to a burst. Unlike credit, this gains nothing from
  // others' unused shares. It only decides whose lines give way when the disk is behind.
  pub readonly unspent: Size,
} where thousandths < 1000

pub fn Share.new(weight: Weight, per_second: Size, unspent: Size) -> Share {
  Share { weight, per_second, unspent }
}

pub fn Share.carry_over(edit self, unspent: Size) { @unspent = unspent }

pub fn Share.change(edit self, weight: Weight, per_second: Size) {
  @weight = weight
  @per_second = per_second
}

pub spec fn earns_the_same(before: Share, after: Share) -> Bool {
  after == Share { ..before, unspent: after.unspent }
}

pub spec fn Share.due(self, elapsed_ms: Int) -> Int {
  (@thousandths + @per_second * elapsed_ms) / 1000
}

// Returns the bytes that a customer has earned in this much more time.
pub fn Share.earn(edit self, elapsed_ms: Size) -> Size {
  // Rounding loses nothing, however short the rounds are.
  claim result * 1000 + @thousandths == old @thousandths + @per_second * elapsed_ms

  due = @thousandths + @per_second * elapsed_ms
  @thousandths = due % 1000
  due / 1000
}

pub spec fn is_fair(shares: [Size], weights: [Weight], wants: [Int], parts: [Size]) -> Bool {
  count = wants.size
  if shares.size != count or weights.size != count or parts.size != count { return false }

  // The budget is never exceeded.
  if parts.sum() > shares.sum() { return false }

  // Everyone gets their own share if they want it. If someone is left wanting, less than a byte
  // each was left unused. With one more byte, they'd be further over their share, for their weight,
  // than anyone else is.
  is_used_up = parts.sum() + count > shares.sum()
  every i, part in parts {
    min(wants[i], shares[i]) <= part <= wants[i]
      and (part == wants[i]
        or (is_used_up and every j, other in parts {
          (other - shares[j]) * weights[i] < (part + 1 - shares[i]) * weights[j]
        }))
  }
}

// Divides one round's budget, which is the sum of the shares. What one customer doesn't want is
// divided among those who want more, in proportion to their weights.
pub fn divide(shares: [Size], weights: [Weight], wants: [Size]) -> List<Size> {
  require shares.size == wants.size and weights.size == wants.size
  claim is_fair(shares, weights, wants.map(want => Int(want)), result)

  bids =
    List.filled_by(wants.size, i => Bid { share: shares[i], weight: weights[i], want: wants[i] })
  level = highest_level(bids)
  parts = bids.map(bid => bid.part_at(level))
  prove parts.sum() == taken(bids, level)
  prove shares.sum() == bids.sum(bid => bid.share)
  proof next_level_adds_a_byte_each(bids, level)
  prove every i, part in parts {
    every j, other in parts {
      part == wants[i] or (other - shares[j]) * weights[i] < (part + 1 - shares[i]) * weights[j]
    }
  } by {
    extras_go_by_weight(level, weights[i], weights[j], part - shares[i], other - shares[j])
  }

  parts
}

data Bid { share: Size, weight: Weight, want: Size }

// A level is what the largest plan would be offered on top of its share. So the next level adds at
// most a byte to any part, and even a few unused bytes can be passed along to large plans.
spec fn extra_at(level: Int, weight: Int) -> Int { level * weight / max_weight }

spec fn Bid.taken_at(self, level: Int) -> Int { min(@want, @share + extra_at(level, @weight)) }

fn Bid.part_at(self, level: Int) -> Size {
  require level >= 0
  claim result == @taken_at(level)

  // With the largest budget and burst, `level * @weight` could overflow.
  min(@want, @share + level / max_weight * @weight + level % max_weight * @weight / max_weight)
}

spec fn taken(bids: [Bid], level: Int) -> Int { bids.sum(bid => bid.taken_at(level)) }

// Returns the highest level that can be offered, if no customer takes more than it wants.
fn highest_level(bids: [Bid]) -> Int {
  spec budget = bids.sum(bid => bid.share)
  claim result >= 0 and taken(bids, result) <= budget
  claim bids.all(bid => bid.taken_at(result) == bid.want) or taken(bids, result + 1) > budget

  total = bids.sum(bid => bid.share)
  var low = 0, high = max_weight * (bids.map(bid => max(bid.want - bid.share, 0)).max() else 0)
  while low < high {
    invariant low >= 0 and taken(bids, low) <= total

    // No level above `high` is both wanted and affordable.
    invariant bids.all(bid => bid.taken_at(high) == bid.want) or taken(bids, high + 1) > total

    middle = high - (high - low) / 2
    if bids.sum(bid => bid.part_at(middle)) <= total { low = middle } else { high = middle - 1 }
  }

  low
}

proof fn next_level_adds_a_byte_each(bids: [Bid], level: Int) {
  require level >= 0
  claim taken(bids, level + 1) <= taken(bids, level) + bids.size

  if bids.size > 0 { next_level_adds_a_byte_each(bids[..bids.size - 1], level) }
}

proof fn extras_go_by_weight(level: Int, one: Weight, other: Weight, ones: Int, others: Int) {
  require level >= 0
  claim if ones == extra_at(level, one) and others <= extra_at(level, other) {
    others * one < (ones + 1) * other
  }
}
