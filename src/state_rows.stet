// Where a log's rows are, and how they're reached. There are two tables, and two ways to reach a
// row, only so that damage.stet can get around damage.
part of state

type LogTable = store.Table<(Text, Text, Int), Entry, store.OnDisk>

pub type Access =
  | scan
  | look_up  // each row by its number, which is slower, but seldom needs another log's block

// Whether to read a row that's only wanted for its time. Looking up is for getting around damage,
// and that row may be the damaged one.
fn Access.reads_ahead(self) -> Bool { self is :scan }

const max_misses = 1_000  // how far to look for the number that a marker is stored under

fn log_key(id: SiteId, number: Int) -> (Text, Text, Int) { (id.0, id.1, number) }

fn Site.is_in_spare(self, number: Int) -> Bool { @switches.count(at => at < number) % 2 == 1 }

fn State.table_for(self, site: Site, number: Int) -> edit LogTable {
  if site.is_in_spare(number) { @spare_log } else { @log }
}

// Has a site's later rows go in the other table, where damage to this one can't be in their way.
pub fn State.switch_table(edit self, id: SiteId) {
  var site = @account(id)
  if site.switches.last() == site.received {
    site.switches.pop()
  } else {
    site.switches.push(site.received)
  }

  @sites.put(id, site)
}

// Divides the numbers above `after`, up to `last`, into stretches that are each in one table.
fn Site.stretches(self, after: Int, last: Int) -> List<(Int, Int)> {
  if last <= after { return [] }
  bounds = [after] + @switches.filter(at => after < at < last) + [last]
  List.filled_by(bounds.size - 1, i => (bounds[i], bounds[i + 1]))
}

// Passes a log's rows after this number to `visit`, in order, until that returns false.
inline fn State.walk(self, id: SiteId, after: Int, access: Access, visit: fn(Int, Entry) -> Bool) {
  site = @account(id)

  // No row comes before the marker for the lines that have expired.
  for (start, last) in site.stretches(max(after, site.expired - 1), site.received) {
    log = @table_for(site, last)
    var at = start
    while access is :look_up and at < last {
      (number, entry) = look_up_next(log, id, at, last) else break
      if not visit(number, entry) { return }
      at = number
    }

    if at == last { continue }
    for row in log.all().under(id).after(log_key(id, at)).through(log_key(id, last)) {
      if not visit(row.key().2, row.value()) { return }
    }
  }
}

fn look_up_next(log: LogTable, id: SiteId, after: Int, last: Int) -> (Int, Entry)? {
  claim if result is some((number, entry)) { log.row((id.0, id.1, number)) == entry }

  for number in after + 1..=min(after + max_misses, last) {
    if log.get(log_key(id, number)) is some(entry) { return (number, entry) }
  }

  none
}

// Removes a log's rows from the first of these numbers to the last. They have to be all its rows
// there.
fn State.remove_rows(edit self, id: SiteId, site: Site, numbers: [Int], access: Access) {
  claim identical(@sites, old @sites)

  (some(first), some(last)) = (numbers.first(), numbers.last()) else return
  match access {
    :scan => for (start, end) in site.stretches(first - 1, last) {
      _ = @table_for(site, end).remove_range(:between(log_key(id, start + 1), log_key(id, end + 1)))
    }
    :look_up => for number in numbers { @table_for(site, number).remove(log_key(id, number)) }
  }
}
