// The entries that are waiting to be saved.
import ./entries { Entry, Gap, Reason, SiteId }
import ./lines { Line }

// Other work waits while a batch is saved, so it's kept short.
const max_batch_entries = 2_000
const max_batch_bytes = 4 << 20

pub data Arrival { at: Moment, line: Line }

// The entries for one change to the store.
pub type Batch = List<(SiteId, List<Entry>)>

// Once it holds `room` bytes, it takes lines only from customers that hold less than `own_room`, so
// that a flood can't use up a neighbor's place. It always takes a gap, which only adds to a count.
pub type Backlog {
  room: Size,
  own_room: Size,
  pub readonly bytes: Size = 0,
  bytes_by_customer: Map<Text, Int> = Map(),
  logs: Map<SiteId, List<Entry>> = Map(),
}

pub fn Backlog.new(room: Size, own_room: Size) -> Backlog { Backlog { room, own_room } }

pub fn Backlog.is_empty(self) -> Bool { @logs.is_empty() }

fn Backlog.has_room_for(self, customer: Str) -> Bool {
  @bytes < @room or (@bytes_by_customer.get(customer) else 0) < @own_room
}

spec fn lines_in(log: [Entry]) -> Int { log.sum(entry => entry.count()) }

spec fn Backlog.lines_for(self, id: SiteId) -> Int {
  if @logs.get(id) is some(log) { lines_in(log) } else { 0 }
}

// Adds a line to its site's log, or counts it in a gap marker.
pub fn Backlog.file(edit self, take arrival: Arrival, is_paid_for: Bool) {
  // **The account.** The line is counted once, for its own site.
  spec sent = (old arrival).line
  spec id = (sent.customer, sent.site)
  claim @lines_for(id) == (old self).lines_for(id) + 1
  claim every other: SiteId { other == id or @logs.get(other) == (old @logs).get(other) }

  // A line that's paid for is stored, unless its own customer has filled its room.
  claim if is_paid_for and ((old @bytes_by_customer).get(sent.customer) else 0) < old @own_room {
    @logs[id].last() is some(:line(_, _, message)) and message == sent.message
  }

  Arrival { at, line } = take arrival

  // With no room, every line has that one reason. Markers that alternated would never merge.
  entry: Entry = if not @has_room_for(line.customer) {
    gap_for(at, line, :storage)
  } else if is_paid_for {
    @bytes += line.cost()
    @bytes_by_customer.get_or_insert(line.customer, 0) += line.cost()
    :line(at, line.severity, take line.message)
  } else {
    gap_for(at, line, :over_share)
  }

  push(edit @logs.get_or_insert((take line.customer, take line.site), []), entry)
}

fn gap_for(at: Moment, line: Line, reason: Reason) -> Entry {
  :gap(Gap { reason, count: 1, first: at, last: at, worst: line.severity })
}

fn push(edit log: List<Entry>, take entry: Entry) {
  claim lines_in(log) == lines_in(old log) + entry.count()
  claim if entry is :line(_, _, _) { log == old log + [entry] }

  if log.last() is some(last) and entries.merged(last, entry) is some(both) {
    log[log.size - 1] = both
  } else {
    log.push(entry)
  }
}

// Empties the backlog. The batches have to be saved in order.
pub fn Backlog.drain(edit self) -> List<Batch> {
  var batches = List<Batch>(), batch: Batch = [], count = 0, bytes = 0
  for id, log in take replace(edit @logs, Map()) {
    var run = List<Entry>()
    for entry in take log {
      count += 1
      bytes += entry.message_size()
      run.push(entry)
      if count >= max_batch_entries or bytes >= max_batch_bytes {
        batch.push((id, replace(edit run, [])))
        batches.push(replace(edit batch, []))
        count = 0
        bytes = 0
      }
    }

    if not run.is_empty() { batch.push((id, run)) }
  }

  if not batch.is_empty() { batches.push(batch) }
  @bytes = 0
  @bytes_by_customer.clear()
  batches
}
