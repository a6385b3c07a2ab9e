// Who is being limited.
import ./entries { Gap, SiteId }

// A site counts as limited for this long after a line of its was shed.
pub const window = 1m

// A stretch of time in which a site's lines have been shed again and again.
pub data Spell { since: Moment, last: Moment, shed: Size }

// A customer's current spells, taken together. `loudest` is the site that has had the most shed.
pub data Summary { customer: Text, site_count: Size, loudest: Text, total: Spell }

// The clock may have been set back, so a spell far in the future isn't current either.
pub fn Spell.is_current(self, now: Moment) -> Bool { now - window <= @last <= now + window }

// Returns a site's latest spell once `gap` has been added to its log.
pub fn after_gap(latest: Spell?, gap: Gap) -> Spell {
  if latest is some(spell) and spell.is_current(gap.first) {
    Spell { since: spell.since, last: gap.last, shed: spell.shed + gap.count }
  } else {
    Spell { since: gap.first, last: gap.last, shed: gap.count }
  }
}

// Returns a summary for each customer, with the most lines shed first.
pub fn summarize(spells: [(SiteId, Spell)]) -> List<Summary> {
  var summaries = Map<Text, Summary>()
  for ((customer, site), spell) in spells.sorted_by(((_, spell)) => -spell.shed) {
    empty = Summary { customer, site_count: 0, loudest: site, total: Spell { ..spell, shed: 0 } }
    edit summary = summaries.get_or_insert(customer, empty)
    summary.site_count += 1
    summary.total.since = min(summary.total.since, spell.since)
    summary.total.last = max(summary.total.last, spell.last)
    summary.total.shed += spell.shed
  }

  summaries.values().sorted_by(summary => -summary.total.shed)
}
