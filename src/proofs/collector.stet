// The terms and lemmas that only the proofs of the collector's claims need.
part of collector

spec fn has_same_means(before: Meter, after: Meter) -> Bool {
  after.savings() == before.savings()
    and after.credit == before.credit
    and after.burst == before.burst
}

spec fn is_assigned(
  sent: Arrival,
  assigned: Arrival,
  offer: Offer,
  known: Map<Text, Size>,
) -> Bool {
  (known.has(sent.line.site) or (known.size >= max_sites and sent.line.site != other_sites))
    and assigned.line.customer == sent.line.customer
    and assigned.line.site == log_for(sent, known)
    and assigned.sent() == as_stored(sent, known)
    and known.get(assigned.line.site) == offer.site
    and offer.severity == sent.line.severity
    and offer.cost == price(assigned.sent())
}

spec fn are_assigned(
  sent: [Arrival],
  assigned: [Arrival],
  offers: [Offer],
  known: Map<Text, Size>,
) -> Bool {
  assigned.size == sent.size
    and offers.size == sent.size
    and every i in 0..sent.size { is_assigned(sent[i], assigned[i], offers[i], known) }
}

proof fn assigning_keeps_lines(
  name: Str,
  sent: [Arrival],
  assigned: [Arrival],
  offers: [Offer],
  known: Map<Text, Size>,
) {
  require are_assigned(sent, assigned, offers, known)
  require sent.all(arrival => arrival.line.customer == name)
  claim every id: SiteId {
    id.0 != name or backlog.tagged_for(assigned, id) == meant_for(id.1, sent, known)
  }

  last = sent.size - 1
  if last >= 0 {
    assigning_keeps_lines(name, sent[..last], assigned[..last], offers[..last], known)
  }
}

proof fn offers_cost_their_lines(
  sent: [Arrival],
  assigned: [Arrival],
  offers: [Offer],
  known: Map<Text, Size>,
  kept: [Bool],
) {
  require are_assigned(sent, assigned, offers, known)
  claim sites.demand_of(offers) == full_price(sent, known)
  claim sites.kept_cost(offers, kept) == backlog.paid_price(assigned, kept)
  claim sites.kept_cost(offers, kept) <= sites.demand_of(offers)
}

spec fn changes_only(before: Collector, after: Collector, name: Str) -> Bool {
  every other: Text { other == name or leaves_alone(before, after, other) }
}

spec fn has_filed_for(
  before: Collector,
  after: Collector,
  customer: Int,
  own: [Arrival],
  kept: [Bool],
  earned: Int,
  lag: Lag,
) -> Bool {
  require 0 <= customer < after.meters.size and before.meters.size == after.meters.size

  name = before.name_of(customer)
  unspent = before.shares[customer].unspent + earned
  left = after.shares[customer].unspent
  has_filed(before.backlog, after.backlog, name, own, kept, unspent, lag)
    and left >= min(after.meters[customer].burst, unspent - backlog.paid_price(own, kept))
    and left <= after.meters[customer].burst
    and after.backlog.own_for(name) - before.backlog.own_for(name) <= unspent - left
}
