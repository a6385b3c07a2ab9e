// The terms in which claims compare a log with what was sent. None of this runs.
import ./entries { Entry }
import ./lines { Severity }

// A line as its log should show it.
pub spec data Sent { at: Moment, severity: Severity, message: List<u8> }

// What a line takes from the budget. This doesn't call `Line.cost`, which it's here to check.
pub spec fn price(sent: Sent) -> Int { 64 + sent.message.size }

pub spec fn total_price(sent: [Sent]) -> Int {
  claim result >= 0

  sent.sum(line => price(line))
}

// What the lines in a log have taken from the budget.
pub spec fn stored_in(log: [Entry]) -> Int {
  log.sum(entry => if entry is :line(_, _, message) { 64 + message.size } else { 0 })
}

// A log has a place for each line that it accounts for. That's none if a marker counts the line.
pub spec fn places(log: [Entry]) -> [Sent?] { log.flat_map(entry => places_in(entry)) }

pub spec fn places_in(entry: Entry) -> [Sent?] {
  match entry {
    :line(at, severity, message) => [some(Sent { at, severity, message })]
    :gap(gap) => empty_places(gap.count)
  }
}

spec fn empty_places(count: Int) -> [Sent?] {
  claim result.size == max(count, 0) and every place in result { place is none }

  if count <= 0 { [] } else { empty_places(count - 1) + [none] }
}

// Whether a log has grown by just these lines, in order, each either stored or counted in its
// place.
pub spec fn accounts_for(before: [Sent?], after: [Sent?], sent: [Sent]) -> Bool {
  after.size == before.size + sent.size
    and (every i, place in before { after[i] == place })
    and (every i, line in sent {
      after[before.size + i] is none or after[before.size + i] == line
    })
}

// Whether each line that a log has grown by is stored.
pub spec fn sheds_nothing(before: [Sent?], after: [Sent?]) -> Bool {
  every i in before.size..after.size { after[i] is not none }
}
