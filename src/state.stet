// The stored logs, and each site's account.
part state_removal, state_rows, state_rule, state_terms

import server/saved_state
import server/store
import ./entries { Entry, Gap, SiteId }
import ./limited { Spell }
import ./queue { lines_in, run_of, Batch }

const max_page_entries = 1_000
const max_page_bytes = 256 << 10

// A site's account.
pub data Site {
  received: Size = 0,
  in_gaps: Size = 0,
  expired: Size = 0,  // This many of the lines in gaps are in one marker at the start of the log.
  oldest: Moment? = none,  // when to look at the first entry after that marker
  latest_spell: Spell? = none,
  switches: List<Size> = [],  // After each of these numbers, its rows are in the other table.
}

pub fn Site.current_spell(self, now: Moment) -> Spell? {
  if @latest_spell is some(spell) and spell.is_current(now) { spell } else { none }
}

data SiteIndexes { last_shed: store.Index<Moment>, oldest: store.Index<Moment> }

SiteIndexes is store.Indexes<SiteId, Site> {
  fn add_keys(edit self, _id: SiteId, site: Site) {
    if site.latest_spell is some(spell) { @last_shed.add(spell.last) }
    if site.oldest is some(time) { @oldest.add(time) }
  }
}

pub type State {
  sites: store.Table<SiteId, Site, store.InMemory, SiteIndexes> = store.Table(),
  // A site's lines are numbered from 1 as they arrive, whether or not they're shed. A gap marker is
  // stored under the number of its last line.
  log: LogTable = store.Table(),
  spare_log: LogTable = store.Table(),  // for rows that damage has kept out of `log`
  pub readonly last_batch: Int = 0,
}

pub State is store.Tables

pub fn new() -> State { State {} }

pub const database = saved_state.Database<State>.new()

pub State is saved_state.Stored {
  // This runs after every change, and nothing is saved if the rule is broken.
  fn rules(before: State, after: State, edit tx: saved_state.Tx) {
    tx.guard_rule("each site's log adds up to its account", accounts_match(before, after))
  }
}

// A save that failed may still have been made, so batches are numbered and a repeat does nothing.
pub fn State.save_batch(edit self, number: Int, batch: Batch) {
  // A new batch adds its lines to each site's `received`, and a repeat adds none.
  claim @last_batch == max(number, old @last_batch)
  claim every id: SiteId {
    added = if number > old @last_batch { lines_in(run_of(batch, id)) } else { 0 }
    @received_by(id) == (old self).received_by(id) + added
  }

  if number <= @last_batch { return }
  for (id, added) in batch { @append(id, added) }

  @last_batch = number
}

// Adds entries to the end of a site's log. A gap that goes on extends its marker, so that shedding
// takes no more of the disk however long it lasts.
fn State.append(edit self, id: SiteId, added: [Entry]) {
  claim @received_by(id) == (old self).received_by(id) + lines_in(added)
  claim @sites.differs_only_at(old @sites, id) and @last_batch == old @last_batch

  // Each line is stored under its own number.
  claim every i, entry in added {
    number = (old self).received_by(id) + lines_in(added[..i + 1])
    entry is :gap(_) or @holds(id, number, entry)
  }

  // The site's earlier lines are left alone, and so is every other log.
  claim leaves_rows_alone(old self, self, id)

  var site = @sites.get(id) else Site {}
  for at, entry in added {
    invariant site.received == (old self).received_by(id) + lines_in(added[..at])
    invariant site.received >= (old self).received_by(id)
    invariant leaves_rows_alone(old self, self, id)
    invariant every i in 0..at {
      number = (old self).received_by(id) + lines_in(added[..i + 1])
      number <= site.received and (added[i] is :gap(_) or @holds(id, number, added[i]))
    }

    end = log_key(id, site.received)
    site.received += entry.count()
    site.in_gaps += entry.gap_count()
    if site.oldest is none { site.oldest = entry.time() }
    if entry is :gap(gap) {
      site.latest_spell = limited.after_gap(site.latest_spell, gap)
    }

    edit log = @table_for(site, site.received)
    if entry is :gap(_)
        and log.get(end) is some(last)
        and entries.merged(last, entry) is some(both) {
      log.remove(end)
      log.put(log_key(id, site.received), both)
    } else {
      log.put(log_key(id, site.received), entry)
    }
  }

  @sites.put(id, site)
}

// A site with no log has received nothing.
pub fn State.account(self, id: SiteId) -> Site { @sites.get(id) else Site {} }

pub fn State.site_ids(self) -> List<SiteId> { @sites.all().keys() }

pub fn State.sites_of(self, customer: Str) -> List<(SiteId, Site)> {
  claim @has_just(customer, result)

  @sites.all().under(customer).to_list()
}

pub fn State.current_spells(self, now: Moment) -> List<(SiteId, Spell)> { spells_in(@sites, now) }

fn spells_in(
  sites: store.Table<SiteId, Site, store.InMemory, SiteIndexes>,
  now: Moment,
) -> List<(SiteId, Spell)> {
  sites
    .all_by(it => it.last_shed)
    .from(now - limited.window)
    .to_list()
    .filter_map(((id, site)) => { (id, try site.current_spell(now)) })
}

// Returns the next page of a site's log after the line numbered `after`, with each entry's number.
pub fn State.page(self, id: SiteId, after: Size, access: Access) -> List<(Int, Entry)> {
  claim @has_entries(id.0, id.1, result)

  var page = List<(Int, Entry)>(), bytes = 0
  @walk(id, after, access, (number, row) => {
    invariant @has_entries(id.0, id.1, page)

    entry: Entry = match row {
      // A marker may have grown since the reader last saw it, and no line may be counted twice.
      :gap(gap) => :gap(Gap { ..gap, count: min(gap.count, number - after) })
      line => line
    }

    bytes += entry.message_size()
    page.push((number, entry))
    page.size < max_page_entries and bytes < max_page_bytes
  })

  page
}
