// The entries that are waiting to be saved.
import ./entries { Entry, Gap, Reason, SiteId }
import ./ledger { accounts_for, places, price, sheds_nothing, stored_in, Sent }
import ./lines { Line }

// Other work waits while a batch is saved, so it's kept short.
const max_batch_entries = 2_000
const max_batch_bytes = 4 << 20

pub data Arrival { at: Moment, line: Line }

pub spec fn Arrival.sent(self) -> Sent {
  Sent { at: @at, severity: @line.severity, message: @line.message }
}

// The lines that are tagged for one site, in order.
pub spec fn tagged_for(arrivals: [Arrival], id: SiteId) -> [Sent] {
  arrivals.flat_map(arrival => if (arrival.line.customer, arrival.line.site) == id {
    [arrival.sent()]
  } else {
    []
  })
}

pub spec fn paid_price(arrivals: [Arrival], is_paid_for: [Bool]) -> Int {
  paid_before(arrivals, is_paid_for, arrivals.size)
}

spec fn paid_before(arrivals: [Arrival], is_paid_for: [Bool], end: Int) -> Int {
  range_list(0, end).sum(i => if is_paid_for.get(i) == true and arrivals.get(i) is some(arrival) {
    price(arrival.sent())
  } else {
    0
  })
}

// The entries for one change to the store.
pub type Batch = List<(SiteId, List<Entry>)>

// If it holds `room` bytes when a round begins, the disk is behind. That round's lines are then
// taken only from customers that hold less than their own room, so that a flood can't use up a
// neighbor's place. It always takes a gap, which only adds to a count.
pub type Backlog {
  pub readonly room: Size,
  own_rooms: Map<Text, Size> = Map(),
  pub readonly bytes: Size = 0,
  bytes_by_customer: Map<Text, Int> = Map(),
  logs: Map<SiteId, List<Entry>> = Map(),
}
  claim @bytes == @logs.values().sum(log => stored_in(log))
  claim every customer: Text {
    (@bytes_by_customer.get(customer) else 0) == @stored_for(customer)
  }

pub spec fn Backlog.stored_for(self, customer: Str) -> Int {
  @logs.entry_list().sum(log => if log.key.0 == customer { stored_in(log.value) } else { 0 })
}

pub spec fn Backlog.own_room(self, customer: Str) -> Int { @own_rooms.get(customer) else 0 }

// How many more bytes a customer is sure of finding room for.
spec fn Backlog.room_for(self, customer: Str) -> Int { @own_room(customer) - @stored_for(customer) }

// Whether a customer is sure of room for a round's lines that cost this much.
pub spec fn Backlog.fits(self, customer: Str, cost: Int) -> Bool {
  @bytes < @room or cost <= @room_for(customer)
}

pub spec fn Backlog.places_of(self, id: SiteId) -> [Sent?] { places(@log_of(id)) }

pub fn Backlog.new(room: Size) -> Backlog { Backlog { room } }

pub fn Backlog.set_own_rooms(edit self, take rooms: Map<Text, Size>) { @own_rooms = rooms }

pub spec fn holds_the_same(before: Backlog, after: Backlog) -> Bool {
  after.room == before.room and identical(after.logs, before.logs)
}

// Ask this before any of a round's lines are filed, since the disk has had no chance to save those.
pub fn Backlog.is_behind(self) -> Bool { @bytes >= @room }

fn Backlog.has_room_for(self, customer: Str, is_behind: Bool) -> Bool {
  not is_behind or (@bytes_by_customer.get(customer) else 0) < (@own_rooms.get(customer) else 0)
}

pub spec fn lines_in(log: [Entry]) -> Int { log.sum(entry => entry.count()) }

spec fn Backlog.lines_for(self, id: SiteId) -> Int {
  if @logs.get(id) is some(log) { lines_in(log) } else { 0 }
}

pub spec fn Backlog.log_of(self, id: SiteId) -> [Entry] {
  if @logs.get(id) is some(log) { log } else { [] }
}

// A site's entries in one batch, in order.
pub spec fn run_of(batch: [(SiteId, List<Entry>)], id: SiteId) -> [Entry] {
  batch.flat_map(((site, run)) => if site == id { run } else { [] })
}

pub spec fn runs_of(batches: [Batch], id: SiteId) -> [Entry] {
  batches.flat_map(batch => run_of(batch, id))
}

// Adds a line to its site's log, or counts it in a gap marker.
pub fn Backlog.file(edit self, take arrival: Arrival, is_paid_for: Bool, is_behind: Bool) {
  // **The account.** The line is counted once, for its own site.
  spec sent = (old arrival).line
  spec id = (sent.customer, sent.site)
  claim @lines_for(id) == (old self).lines_for(id) + 1
  claim every other: SiteId { other == id or @logs.get(other) == (old @logs).get(other) }

  // A line that's paid for is stored, unless the disk is behind and its own customer has filled its
  // room.
  claim if is_paid_for and (not is_behind or (old self).room_for(sent.customer) > 0) {
    @logs[id].last() is some(:line(_, _, message)) and message == sent.message
  }

  // It takes the next place in that log, and the log grows by no more than was paid for.
  spec is_stored = is_paid_for and (old self).has_room_for(sent.customer, is_behind)
  claim @places_of(id)
    == (old self).places_of(id) + [if is_stored { some((old arrival).sent()) } else { none }]
  claim every customer: Text {
    added = if is_stored and customer == sent.customer { price((old arrival).sent()) } else { 0 }
    @stored_for(customer) == (old self).stored_for(customer) + added
  }

  claim identical(@own_rooms, old @own_rooms)

  Arrival { at, line } = take arrival

  // With no room, every line has that one reason. Markers that alternated would never merge.
  entry: Entry = if not @has_room_for(line.customer, is_behind) {
    gap_for(at, line, :storage)
  } else if is_paid_for {
    @bytes += line.cost()
    @bytes_by_customer.get_or_insert(line.customer, 0) += line.cost()
    :line(at, line.severity, take line.message)
  } else {
    gap_for(at, line, :over_share)
  }

  push(edit @logs.get_or_insert((take line.customer, take line.site), []), entry)
}

// Whether one customer's lines were filed in their places, with all else left alone.
pub spec fn has_filed(
  before: Backlog,
  after: Backlog,
  customer: Str,
  arrivals: [Arrival],
  is_paid_for: [Bool],
  is_behind: Bool,
) -> Bool {
  paid = paid_price(arrivals, is_paid_for)
  stored = after.stored_for(customer) - before.stored_for(customer)
  has_room = not is_behind or paid <= before.room_for(customer)
  stored <= paid and (stored == paid or not has_room) and every id: SiteId {
    id.0 != customer
      or (accounts_for(before.places_of(id), after.places_of(id), tagged_for(arrivals, id))
        and (sheds_nothing(before.places_of(id), after.places_of(id))
          or not has_room
          or not is_paid_for.all(it => it)))
  }
}

pub spec fn is_unchanged_for(before: Backlog, after: Backlog, customer: Str) -> Bool {
  identical(after.own_rooms, before.own_rooms)
    and after.stored_for(customer) == before.stored_for(customer)
    and every id: SiteId { id.0 != customer or after.log_of(id) == before.log_of(id) }
}

// Files one customer's lines of a round.
pub fn Backlog.file_all(
  edit self,
  customer: ProofOnly<Text>,
  take arrivals: List<Arrival>,
  is_paid_for: [Bool],
  is_behind: Bool,
) {
  proved require arrivals.all(arrival => arrival.line.customer == customer)
  claim has_filed(old self, self, customer, old arrivals, is_paid_for, is_behind)
  claim every other: Text { other == customer or is_unchanged_for(old self, self, other) }

  for at, arrival in take arrivals {
    invariant identical(@own_rooms, old @own_rooms)
    invariant every other: Text { other == customer or is_unchanged_for(old self, self, other) }
    invariant @stored_for(customer)
      <= (old self).stored_for(customer) + paid_before(old arrivals, is_paid_for, at)
    invariant if not is_behind
        or paid_before(old arrivals, is_paid_for, at) <= (old self).room_for(customer) {
      @stored_for(customer)
        == (old self).stored_for(customer) + paid_before(old arrivals, is_paid_for, at)
    }

    invariant every id: SiteId {
      accounts_for((old self).places_of(id), @places_of(id), tagged_for((old arrivals)[..at], id))
    }

    invariant if (not is_behind
          or paid_before(old arrivals, is_paid_for, at) <= (old self).room_for(customer))
        and is_paid_for.all(it => it) {
      every id: SiteId { sheds_nothing((old self).places_of(id), @places_of(id)) }
    }

    @file(arrival, is_paid_for[at], is_behind)
  }
}

fn gap_for(at: Moment, line: Line, reason: Reason) -> Entry {
  :gap(Gap { reason, count: 1, first: at, last: at, worst: line.severity })
}

fn push(edit log: List<Entry>, take entry: Entry) {
  claim lines_in(log) == lines_in(old log) + entry.count()
  claim if entry is :line(_, _, _) { log == old log + [entry] }
  claim places(log) == places(old log) + ledger.places_in(entry)
  claim stored_in(log) == stored_in(old log) + stored_in([entry])

  if log.last() is some(last) and entries.merged(last, entry) is some(both) {
    log[log.size - 1] = both
  } else {
    log.push(entry)
  }
}

// Empties the backlog. The batches have to be saved in order.
pub fn Backlog.drain(edit self) -> List<Batch> {
  // The batches have each site's entries, once and in order, and nothing else.
  claim every id: SiteId { runs_of(result, id) == (old self).log_of(id) }
  claim @logs.is_empty()

  logs = replace(edit @logs, Map()).into_list()
  prove every id: SiteId { run_of(logs, id) == (old self).log_of(id) } by { only_run(logs, id) }
  @bytes = 0
  @bytes_by_customer.clear()
  split(logs)
}

proof fn only_run(batch: [(SiteId, List<Entry>)], id: SiteId) {
  require every j in 0..batch.size {
    every i in 0..j { batch[i].0 != batch[j].0 }
  }

  claim every (site, run) in batch { site != id or run_of(batch, id) == run }
  claim (any (site, _) in batch { site == id }) or run_of(batch, id).size == 0

  if batch.size > 0 { only_run(batch[..batch.size - 1], id) }
}

fn split(take whole: Batch) -> List<Batch> {
  claim every id: SiteId { runs_of(result, id) == run_of(old whole, id) }

  var batches = List<Batch>(), batch: Batch = [], count = 0, bytes = 0
  for done, (id, log) in take whole {
    invariant every other: SiteId {
      runs_of(batches, other) + run_of(batch, other) == run_of((old whole)[..done], other)
    }

    var run = List<Entry>()
    for at, entry in take log {
      invariant runs_of(batches, id) + run_of(batch, id) + run
        == run_of((old whole)[..done], id) + (old whole)[done].1[..at]
      invariant every other: SiteId {
        other == id
          or runs_of(batches, other) + run_of(batch, other) == run_of((old whole)[..done], other)
      }

      count += 1
      bytes += entry.message_size()
      run.push(entry)
      if count >= max_batch_entries or bytes >= max_batch_bytes {
        batch.push((id, replace(edit run, [])))
        batches.push(replace(edit batch, []))
        count = 0
        bytes = 0
      }
    }

    if not run.is_empty() { batch.push((id, run)) }
  }

  if not batch.is_empty() { batches.push(batch) }
  batches
}
