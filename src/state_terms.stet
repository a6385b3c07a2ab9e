// The terms in which claims describe the stored rows. None of this runs.
part of state

spec fn State.received_by(self, id: SiteId) -> Int { @sites.row(id)?.received else 0 }

spec fn State.expired_in(self, id: SiteId) -> Int { @sites.row(id)?.expired else 0 }

spec fn State.row_at(self, key: (Text, Text, Int)) -> Entry? {
  is_in_spare = @sites.row((key.0, key.1)) is some(site) and site.is_in_spare(key.2)
  if is_in_spare { @spare_log.row(key) } else { @log.row(key) }
}

spec fn State.holds(self, id: SiteId, number: Int, entry: Entry) -> Bool {
  every key: (Text, Text, Int) {
    (key.0, key.1) != id or key.2 != number or @row_at(key) == entry
  }
}

spec fn leaves_rows_alone(before: State, after: State, id: SiteId) -> Bool {
  every key: (Text, Text, Int) {
    was_line = key.2 <= before.received_by(id) and before.row_at(key) is some(:line(_, _, _))
    ((key.0, key.1) == id and not was_line) or after.row_at(key) == before.row_at(key)
  }
}

// Whether the same sites exist, this one has kept its `received` and its spell, and the others'
// accounts are unchanged.
spec fn keeps_standing(before: State, after: State, id: SiteId) -> Bool {
  after.sites.differs_only_at(before.sites, id)
    and match (before.sites.row(id), after.sites.row(id)) {
      (some(was), some(now)) => now.received == was.received
        and now.latest_spell == was.latest_spell
        and now.switches == was.switches
      (was, now) => was is none and now is none
    }
}

pub spec fn State.has_accounts_of(self, other: State) -> Bool { identical(@sites, other.sites) }

pub spec fn State.agrees_on_sites_of(self, customer: Str, other: State) -> Bool {
  every id: SiteId { id.0 != customer or @sites.row(id) == other.sites.row(id) }
}

// Whether each entry is in this site's log under that number. A marker may be shown in part.
pub spec fn State.has_entries(self, customer: Str, site: Str, page: [(Int, Entry)]) -> Bool {
  every (number, entry) in page {
    is_shown_as(@log.row((customer, site, number)), entry)
      or is_shown_as(@spare_log.row((customer, site, number)), entry)
  }
}

spec fn is_shown_as(row: Entry?, entry: Entry) -> Bool {
  match (row, entry) {
    (some(:gap(whole)), :gap(shown)) =>
      shown.count <= whole.count and Gap { ..shown, count: whole.count } == whole
    else => row == entry
  }
}

// Whether these are all of a customer's sites, and no others, in order.
pub spec fn State.has_just(self, customer: Str, sites: [(SiteId, Site)]) -> Bool {
  (every (id, site) in sites { id.0 == customer and @sites.row(id) == site })
    and (every id: SiteId {
      id.0 != customer or @sites.row(id) is none or sites.any(row => row.0 == id)
    })
    and every j in 0..sites.size {
      every i in 0..j { sites[i].0 < sites[j].0 }
    }
}
