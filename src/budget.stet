// The byte budget, and how it's divided among customers. Nothing here knows about sites.

// Each customer's equal part of the budget.
pub type Share {
  pub readonly per_second: Size,
  thousandths: Size = 0,  // of a byte, earned but not yet paid
} where thousandths < 1000

pub fn Share.new(per_second: Size) -> Share { Share { per_second } }

pub spec fn Share.due(self, elapsed_ms: Int) -> Int {
  (@thousandths + @per_second * elapsed_ms) / 1000
}

// Returns the bytes that a customer has earned in this much more time.
pub fn Share.earn(edit self, elapsed_ms: Size) -> Size {
  // Rounding loses nothing, however short the rounds are.
  claim result * 1000 + @thousandths == old @thousandths + @per_second * elapsed_ms

  due = @thousandths + @per_second * elapsed_ms
  @thousandths = due % 1000
  due / 1000
}

pub spec fn is_fair(share: Int, wants: [Int], parts: [Size]) -> Bool {
  // The budget is never exceeded.
  if parts.size != wants.size or parts.sum() > share * wants.size { return false }

  // Everyone gets their own share if they want it. If someone is left wanting, nobody got more, and
  // less than a byte each was left unused.
  is_used_up = parts.sum() + wants.size > share * wants.size
  every i, part in parts {
    min(wants[i], share) <= part <= wants[i]
      and (part == wants[i] or (is_used_up and parts.all(other => other <= part)))
  }
}

// Divides one round's budget, which is `share` for each customer. What one doesn't want is divided
// equally among those who want more.
pub fn divide(share: Size, wants: [Size]) -> List<Size> {
  claim is_fair(share, wants.map(want => Int(want)), result)

  level = highest_level(share, wants)
  wants.map(want => min(want, level))
}

spec fn taken(wants: [Size], level: Int) -> Int { wants.sum(want => min(want, level)) }

// Returns the most that each customer can be offered, if none takes more than it wants.
fn highest_level(share: Size, wants: [Size]) -> Size {
  claim result >= share and taken(wants, result) <= share * wants.size
  claim wants.all(want => want <= result) or taken(wants, result + 1) > share * wants.size

  total = share * wants.size
  var low = share, high = max(wants.max() else share, share)
  while low < high {
    // No level above `high` is both wanted and affordable.
    invariant wants.all(want => want <= high) or taken(wants, high + 1) > total

    middle = high - (high - low) / 2
    if wants.sum(want => min(want, middle)) <= total { low = middle } else { high = middle - 1 }
  }

  low
}
