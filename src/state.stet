// The stored logs, and the rule that every change to them has to keep.
import server/saved_state
import server/store
import ./backlog { Batch }
import ./entries { Entry, Gap, SiteId }
import ./limited { Spell }

const max_page_entries = 1_000
const max_page_bytes = 256 << 10

// A site's account. `shed` is how many of the received lines are in gap markers.
pub data Site { received: Size = 0, shed: Size = 0, latest_spell: Spell? = none }

pub fn Site.current_spell(self, now: Moment) -> Spell? {
  if @latest_spell is some(spell) and spell.is_current(now) { spell } else { none }
}

data SiteIndexes { last_shed: store.Index<Moment> }

SiteIndexes is store.Indexes<SiteId, Site> {
  fn add_keys(edit self, _id: SiteId, site: Site) {
    if site.latest_spell is some(spell) { @last_shed.add(spell.last) }
  }
}

pub type State {
  sites: store.Table<SiteId, Site, store.InMemory, SiteIndexes> = store.Table(),
  // A site's lines are numbered from 1 as they arrive, whether or not they're shed. A gap marker is
  // stored under the number of its last line.
  log: store.Table<(Text, Text, Int), Entry, store.OnDisk> = store.Table(),
  pub readonly last_batch: Int = 0,
}

pub State is store.Tables

pub const database = saved_state.Database<State>.new()

pub State is saved_state.Stored {
  // This runs after every change, and nothing is saved if the rule is broken.
  fn rules(before: State, after: State, edit tx: saved_state.Tx) {
    tx.guard_rule("each site's log adds up to its account", accounts_match(before, after))
  }
}

// Whether each site's account has changed by just as much as its log has.
fn accounts_match(before: State, after: State) -> Bool {
  var differences = Map<SiteId, (Int, Int)>()
  _ = after.log.all_changes(before.log, ((customer, site, _), was, now) => {
    edit difference = differences.get_or_insert((customer, site), (0, 0))
    difference.0 += (now?.count() else 0) - (was?.count() else 0)
    difference.1 += (now?.shed_count() else 0) - (was?.shed_count() else 0)
    true
  })

  _ = after.sites.all_changes(before.sites, (id, was, now) => {
    edit difference = differences.get_or_insert(id, (0, 0))
    difference.0 -= (now?.received else 0) - (was?.received else 0)
    difference.1 -= (now?.shed else 0) - (was?.shed else 0)
    true
  })

  differences.all((_, difference) => difference == (0, 0))
}

fn log_key(id: SiteId, number: Int) -> (Text, Text, Int) { (id.0, id.1, number) }

// A save that failed may still have been made, so batches are numbered and a repeat does nothing.
pub fn State.save_batch(edit self, number: Int, batch: Batch) {
  if number <= @last_batch { return }
  for (id, added) in batch { @append(id, added) }

  @last_batch = number
}

// Adds entries to the end of a site's log. A gap that goes on extends its marker, so that shedding
// takes no more of the disk however long it lasts.
fn State.append(edit self, id: SiteId, added: [Entry]) {
  var site = @sites.get(id) else Site {}
  for entry in added {
    end = log_key(id, site.received)
    site.received += entry.count()
    site.shed += entry.shed_count()
    if entry is :gap(gap) {
      site.latest_spell = limited.after_gap(site.latest_spell, gap)
    }

    if entry is :gap(_)
        and @log.get(end) is some(last)
        and entries.merged(last, entry) is some(both) {
      @log.remove(end)
      @log.put(log_key(id, site.received), both)
    } else {
      @log.put(log_key(id, site.received), entry)
    }
  }

  @sites.put(id, site)
}

pub fn State.site_ids(self) -> List<SiteId> { @sites.all().keys() }

pub fn State.sites_of(self, customer: Str) -> List<(SiteId, Site)> {
  @sites.all().under(customer).to_list()
}

pub fn State.current_spells(self, now: Moment) -> List<(SiteId, Spell)> {
  @sites
    .all_by(it => it.last_shed)
    .from(now - limited.window)
    .to_list()
    .filter_map(((id, site)) => { (id, try site.current_spell(now)) })
}

// Returns the next page of a site's log after the line numbered `after`, with each entry's number.
pub fn State.page(self, id: SiteId, after: Size) -> List<(Int, Entry)> {
  var page = List<(Int, Entry)>(), bytes = 0
  for row in @log.all().under(id).after(log_key(id, after)).limit(max_page_entries) {
    number = row.key().2
    entry: Entry = match row.value() {
      // A marker may have grown since the reader last saw it, and no line may be counted twice.
      :gap(gap) => :gap(Gap { ..gap, count: min(gap.count, number - after) })
      line => line
    }

    bytes += entry.message_size()
    page.push((number, entry))
    if bytes >= max_page_bytes { break }
  }

  page
}
