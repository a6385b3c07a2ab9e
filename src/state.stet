// The stored logs.
import server/saved_state
import server/store
import ./lines { Severity }

const max_page_entries = 1_000
const max_page_bytes = 256 << 10

pub data SiteId is Ordered { customer: Text, site: Text }

pub data Entry { at: Moment, severity: Severity, message: List<u8> }

// A site's lines are numbered from 1, in the order that they arrived.
pub type State { entries: store.Table<(SiteId, Int), Entry, store.OnDisk> = store.Table() }

pub State is store.Tables

pub const database = saved_state.Database<State>.new()

pub State is saved_state.Stored {
  fn rules(_before: State, _after: State, edit _tx: saved_state.Tx) {}
}

pub fn State.append(edit self, id: SiteId, take entry: Entry) {
  @entries.insert((id, @entries.count_under(id) + 1), entry)
}

// Returns the next page of a site's log after the line numbered `after`, with each entry's number.
pub fn State.page(self, id: SiteId, after: Size) -> List<(Int, Entry)> {
  var page = List<(Int, Entry)>(), bytes = 0
  for row in @entries.all().under(id).after((id, after)).limit(max_page_entries) {
    entry = row.value()
    bytes += entry.message.size
    page.push((row.key().1, entry))
    if bytes >= max_page_bytes { break }
  }

  page
}
