// One customer's entries that are waiting to be saved.
import ./entries { Entry, Gap, SiteId }
import ./ledger { places, stored_in }

// The entries for one change to the store.
pub type Batch = List<(SiteId, List<Entry>)>

// A site's entries in one batch, in order.
pub spec fn run_of(batch: [(SiteId, List<Entry>)], id: SiteId) -> [Entry] {
  batch.flat_map(((site, run)) => if site == id { run } else { [] })
}

pub spec fn has_entries(batch: [(SiteId, List<Entry>)]) -> Bool {
  batch.any(((_, run)) => run.size > 0)
}

pub spec fn lines_in(log: [Entry]) -> Int { log.sum(entry => entry.count()) }

pub type Queue {
  logs: Map<Text, Deque<Entry>> = Map(),
  pub readonly bytes: Size = 0,      // what its lines cost
  pub readonly own_bytes: Size = 0,  // how much of that was within the customer's own share
  next_site: Size = 0,               // The sites take turns at being saved.
}
  claim @bytes == @logs.values().sum(log => stored_in(log.items()))
  claim @next_site <= @logs.size

pub fn Queue.new() -> Queue { Queue {} }

pub spec fn Queue.log_of(self, site: Str) -> [Entry] {
  if @logs.get(site) is some(log) { log.items() } else { [] }
}

pub fn Queue.is_empty(self) -> Bool { @logs.all((_, log) => log.is_empty()) }

pub fn Queue.entry_count(self) -> Size {
  var count = 0
  for _, log in @logs { count += log.size }

  count
}

pub fn Queue.ends_with_storage_gap(self, site: Str) -> Bool {
  @logs.get(site)?.last() is some(:gap(Gap { reason: :storage, .. }))
}

pub fn Queue.add(edit self, site: Str, take entry: Entry, is_own: Bool) {
  claim has_grown_by((old self).log_of(site), @log_of(site), old entry)
  claim every other: Text { other == site or @log_of(other) == (old self).log_of(other) }
  claim @bytes == old @bytes + stored_in([old entry])
  claim @own_bytes == old @own_bytes + if is_own { stored_in([old entry]) } else { 0 }

  @bytes += entry.cost()
  if is_own { @own_bytes += entry.cost() }
  push(edit @logs.get_or_insert(site, Deque()), entry)
}

pub spec fn has_grown_by(before: [Entry], after: [Entry], entry: Entry) -> Bool {
  lines_in(after) == lines_in(before) + entry.count()
    and (entry is :gap(_) or after == before + [entry])
    and places(after) == places(before) + ledger.places_in(entry)
}

fn push(edit log: Deque<Entry>, take entry: Entry) {
  claim has_grown_by((old log).items(), log.items(), old entry)
  claim stored_in(log.items()) == stored_in((old log).items()) + stored_in([old entry])

  if log.last() is some(last) and entries.merged(last, entry) is some(both) {
    log.pop_back()
    log.push_back(both)
  } else {
    log.push_back(entry)
  }
}

// Whether the starts of a customer's logs have been moved to the end of a batch, and nothing else.
pub spec fn has_moved(
  customer: Str,
  before: Queue,
  after: Queue,
  old_batch: [(SiteId, List<Entry>)],
  batch: [(SiteId, List<Entry>)],
) -> Bool {
  (has_entries(batch) or not has_entries(old_batch)) and every id: SiteId {
    if id.0 == customer {
      run_of(batch, id) + after.log_of(id.1) == run_of(old_batch, id) + before.log_of(id.1)
    } else {
      run_of(batch, id) == run_of(old_batch, id)
    }
  }
}

// Takes as many bytes as were within the share. A log is saved in order, so they may be older
// lines. Markers are free, so they only get this far ahead if they're in a line's way.
pub fn Queue.take_own(edit self, customer: Str, edit batch: Batch) {
  claim has_moved(customer, old self, self, old batch, batch) and @own_bytes == 0

  wanted = Wanted { entries: Int.max_value(), bytes: @own_bytes, needs_lines: true }
  @own_bytes = 0
  @take_up_to(customer, edit batch, wanted)
}

// Takes about one of this many equal parts.
pub fn Queue.take_part(edit self, customer: Str, edit batch: Batch, parts: Int) {
  require parts >= 1
  claim has_moved(customer, old self, self, old batch, batch) and @own_bytes == old @own_bytes
  claim has_entries(batch) or @is_empty()

  wanted = Wanted { entries: @entry_count() / parts + 1, bytes: @bytes / parts + 1 }
  @take_up_to(customer, edit batch, wanted)
}

// How much to take. It's met once either count is used up.
data Wanted { entries: Int, bytes: Int, needs_lines: Bool = false }

fn Wanted.is_met(self) -> Bool { @entries <= 0 or @bytes <= 0 }

fn Queue.take_up_to(edit self, customer: Str, edit batch: Batch, limits: Wanted) {
  claim has_moved(customer, old self, self, old batch, batch) and @own_bytes == old @own_bytes
  claim limits.is_met() or limits.needs_lines or has_entries(batch) or @is_empty()

  var wanted = limits
  (first, count) = (@next_site, @logs.size)
  for turn in first..first + count {
    invariant has_moved(customer, old self, self, old batch, batch) and @logs.size == count
    invariant @bytes == @logs.values().sum(log => stored_in(log.items()))
    invariant limits.needs_lines
      or has_entries(batch)
      or (wanted == limits and every at in 0..count {
        @logs.value_at(at).is_empty() or not (first <= at < turn or at + count < turn)
      })

    if wanted.is_met() { return }
    at = if turn < count { turn } else { turn - count }
    @next_site = at + 1
    run = take_run(edit @logs.value_at(at), edit wanted)
    @bytes -= run.sum(entry => entry.cost())
    if not run.is_empty() { batch.push(((customer, @logs.key_at(at)), run)) }
  }
}

fn take_run(edit log: Deque<Entry>, edit wanted: Wanted) -> List<Entry> {
  claim result + log.items() == (old log).items()
  claim if result.is_empty() {
    wanted == old wanted and (wanted.is_met() or wanted.needs_lines or log.is_empty())
  }

  var run = List<Entry>()
  while not wanted.is_met() and (not wanted.needs_lines or log.any(it => it is :line(_, _, _))) {
    entry = log.pop_front() else break
    wanted.entries -= 1
    wanted.bytes -= entry.cost()
    run.push(entry)
  }

  if log.is_empty() { log = Deque() }  // A flood may have left it with room for very many.
  run
}
