// What a site's log is made of: stored lines, and gap markers that stand for lines that were shed.
import ./lines { Severity }

pub type SiteId = (Text, Text)  // a customer, and one of its sites

pub type Reason =
  | over_share  // The customer sent more than it could pay for.
  | storage     // The disk was too far behind.
  | expired     // The lines were too old to keep, or were trimmed. Some may have been shed before.

pub type Count = Int where it >= 1

// Stands for `count` lines in a row. They arrived from `first` to `last`, and none was more severe
// than `worst`.
pub data Gap { reason: Reason, count: Count, first: Moment, last: Moment, worst: Severity }

pub type Entry = line(at: Moment, severity: Severity, message: List<u8>) | gap(Gap)

// How many received lines this accounts for.
pub fn Entry.count(self) -> Count {
  match self {
    :line(_, _, _) => 1
    :gap(gap) => gap.count
  }
}

pub fn Entry.gap_count(self) -> Int {
  if self is :gap(gap) { gap.count } else { 0 }
}

pub fn Entry.message_size(self) -> Size {
  if self is :line(_, _, message) { message.size } else { 0 }
}

// What it took from the budget.
pub fn Entry.cost(self) -> Size {
  if self is :line(_, _, message) { lines.line_overhead + message.size } else { 0 }
}

// When its last line arrived.
pub fn Entry.time(self) -> Moment {
  match self {
    :line(at, _, _) => at
    :gap(gap) => gap.last
  }
}

// The marker that takes this entry's place once it's too old to keep, or is trimmed.
pub fn Entry.expired(self) -> Gap {
  match self {
    :line(at, worst, _) => Gap { reason: :expired, count: 1, first: at, last: at, worst }
    :gap(gap) => Gap { ..gap, reason: :expired }
  }
}

pub fn Gap.join(self, next: Gap) -> Gap {
  Gap {
    reason: @reason,
    count: @count + next.count,
    first: min(@first, next.first),
    last: max(@last, next.last),
    worst: if Int(next.worst) < Int(@worst) { next.worst } else { @worst },
  }
}

// Returns one marker for both entries, if they're gaps with the same reason.
pub fn merged(earlier: Entry, later: Entry) -> Entry? {
  claim if result is some(both) { both.gap_count() == earlier.count() + later.count() }

  (:gap(first), :gap(second)) = (earlier, later) else return none
  if first.reason == second.reason { :gap(first.join(second)) } else { none }
}
