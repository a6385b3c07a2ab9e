// One customer's entries that are waiting to be saved.
import ./entries { Entry, Gap, SiteId }
import ./ledger { places, stored_in }

// The entries for one change to the store.
pub type Batch = List<(SiteId, List<Entry>)>

// A site's entries in one batch, in order.
pub spec fn run_of(batch: [(SiteId, List<Entry>)], id: SiteId) -> [Entry] {
  batch.flat_map(((site, run)) => if site == id { run } else { [] })
}

pub spec fn has_entries(batch: [(SiteId, List<Entry>)]) -> Bool {
  batch.any(((_, run)) => run.size > 0)
}

pub spec fn lines_in(log: [Entry]) -> Int { log.sum(entry => entry.count()) }

pub type Queue {
  logs: Map<Text, Deque<Entry>> = Map(),
  pub readonly bytes: Size = 0,      // what its lines cost
  pub readonly own_bytes: Size = 0,  // how much of that was within the customer's own share
  next_site: Size = 0,               // The sites take turns at being saved.
}
  claim @bytes == @logs.values().sum(log => stored_in(log.items()))
  claim @next_site <= @logs.size

pub fn Queue.new() -> Queue { Queue {} }

pub spec fn Queue.log_of(self, site: Str) -> [Entry] {
  if @logs.get(site) is some(log) { log.items() } else { [] }
}

pub fn Queue.is_empty(self) -> Bool { @logs.all((_, log) => log.is_empty()) }

pub fn Queue.entry_count(self) -> Size {
  var count = 0
  for _, log in @logs { count += log.size }

  count
}

pub fn Queue.ends_with_storage_gap(self, site: Str) -> Bool {
  @logs.get(site)?.last() is some(:gap(Gap { reason: :storage, .. }))
}

pub fn Queue.add(edit self, site: Str, take entry: Entry, is_own: Bool) {
  claim has_grown_by((old self).log_of(site), @log_of(site), old entry)
  claim every other: Text { other == site or @log_of(other) == (old self).log_of(other) }
  claim @bytes == old @bytes + stored_in([old entry])
  claim @own_bytes == old @own_bytes + if is_own { stored_in([old entry]) } else { 0 }

  @bytes += entry.cost()
  if is_own { @own_bytes += entry.cost() }
  push(edit @logs.get_or_insert(site, Deque()), entry)
}

pub spec fn has_grown_by(before: [Entry], after: [Entry], entry: Entry) -> Bool {
  lines_in(after) == lines_in(before) + entry.count()
    and (entry is :gap(_) or after == before + [entry])
    and places(after) == places(before) + ledger.places_in(entry)
}

fn push(edit log: Deque<Entry>, take entry: Entry) {
  claim has_grown_by((old log).items(), log.items(), old entry)
  claim stored_in(log.items()) == stored_in((old log).items()) + stored_in([old entry])

  if log.last() is some(last) and entries.merged(last, entry) is some(both) {
    log.pop_back()
    log.push_back(both)
  } else {
    log.push_back(entry)
  }
}

// Whether the starts of a customer's logs have been moved to the end of a batch, and nothing else.
pub spec fn has_moved(
  customer: Str,
  before: Queue,
  after: Queue,
  old_batch: [(SiteId, List<Entry>)],
  batch: [(SiteId, List<Entry>)],
) -> Bool {
  (has_entries(batch) or not has_entries(old_batch)) and every id: SiteId {
    if id.0 == customer {
      run_of(batch, id) + after.log_of(id.1) == run_of(old_batch, id) + before.log_of(id.1)
    } else {
      run_of(batch, id) == run_of(old_batch, id)
    }
  }
}

// Takes as many bytes as were within the share. A log is saved in order, so they may be older
// lines.
pub fn Queue.take_own(edit self, customer: Str, edit batch: Batch) {
  claim has_moved(customer, old self, self, old batch, batch) and @own_bytes == 0

  var bytes: Int = replace(edit @own_bytes, 0)
  first = @next_site
  for turn in first..first + @logs.size {
    if bytes <= 0 { return }
    site = @site_for(turn)
    count = count_through_lines(@logs.value_at(site), bytes)
    bytes -= @take_from(site, count, customer, edit batch)
  }
}

// Takes about one of this many equal parts, by count or by cost, whichever is reached first.
pub fn Queue.take_part(edit self, customer: Str, edit batch: Batch, parts: Int) {
  require parts >= 1
  claim has_moved(customer, old self, self, old batch, batch) and @own_bytes == old @own_bytes
  claim has_entries(batch) or @is_empty()

  var entry_count = @entry_count() / parts + 1, bytes = @bytes / parts + 1
  first = @next_site
  for turn in first..first + @logs.size {
    invariant has_entries(batch)
      or (entry_count > 0 and bytes > 0 and every at in 0..@logs.size {
        @logs.value_at(at).is_empty() or not (first <= at < turn or at + @logs.size < turn)
      })

    if entry_count <= 0 or bytes <= 0 { return }
    site = @site_for(turn)
    count = count_up_to(@logs.value_at(site), entry_count, bytes)
    entry_count -= count
    bytes -= @take_from(site, count, customer, edit batch)
  }
}

// How many entries it takes to get lines that cost `bytes`, or else to get all the lines. Markers
// are free, so they're only counted if they're in a line's way. Otherwise a flood could put any
// number of them ahead of its neighbors' lines.
fn count_through_lines(log: Deque<Entry>, bytes: Int) -> Size {
  var count = 0, cost = 0
  for at, entry in log {
    if cost >= bytes { break }
    cost += entry.cost()
    if entry is :line(_, _, _) { count = at + 1 }
  }

  count
}

// How many entries it takes to reach either limit, or else the end of the log.
fn count_up_to(log: Deque<Entry>, entry_count: Int, bytes: Int) -> Size {
  var count = 0, cost = 0
  while count < min(entry_count, log.size) and cost < bytes {
    cost += log[count].cost()
    count += 1
  }

  count
}

// After the last site, the turns start again from the first.
fn Queue.site_for(self, turn: Int) -> Int {
  if turn < @logs.size { turn } else { turn - @logs.size }
}

// Ends a site's turn by moving its first `count` entries to the batch. Returns what they cost.
fn Queue.take_from(edit self, site: Int, count: Size, customer: Str, edit batch: Batch) -> Size {
  require 0 <= site < @logs.size and count <= @logs.value_at(site).size
  claim has_moved(customer, old self, self, old batch, batch) and @own_bytes == old @own_bytes
  claim @logs.size == old @logs.size
  claim if count > 0 { has_entries(batch) } else { result == 0 and identical(@logs, old @logs) }

  @next_site = site + 1
  if count == 0 { return 0 }
  run = take_start(edit @logs.value_at(site), count)
  cost = run.sum(entry => entry.cost())
  @bytes -= cost
  batch.push(((customer, @logs.key_at(site)), run))
  cost
}

fn take_start(edit log: Deque<Entry>, count: Size) -> List<Entry> {
  claim result + log.items() == (old log).items() and result.size == min(count, (old log).size)

  var run = List<Entry>()
  while run.size < count {
    entry = log.pop_front() else break
    run.push(entry)
  }

  if log.is_empty() { log = Deque() }  // A flood may have left it with room for very many.
  run
}
