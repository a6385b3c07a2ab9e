// The entries that are waiting to be saved.
import ./entries { Entry, Gap, Reason, SiteId }
import ./ledger { accounts_for, places, price, sheds_nothing, stored_in, Sent }
import ./lines { Line }
import ./queue { has_entries, lines_in, run_of, Batch, Queue }

// Other work waits while a batch is saved, so it's kept short.
const max_batch_entries = 2_000
const max_batch_bytes = 4 << 20

pub data Arrival { at: Moment, line: Line }

pub spec fn Arrival.sent(self) -> Sent {
  Sent { at: @at, severity: @line.severity, message: @line.message }
}

// The lines that are tagged for one site, in order.
pub spec fn tagged_for(arrivals: [Arrival], id: SiteId) -> [Sent] {
  arrivals.flat_map(arrival => if (arrival.line.customer, arrival.line.site) == id {
    [arrival.sent()]
  } else {
    []
  })
}

pub spec fn paid_price(arrivals: [Arrival], is_paid_for: [Bool]) -> Int {
  paid_before(arrivals, is_paid_for, arrivals.size)
}

spec fn paid_before(arrivals: [Arrival], is_paid_for: [Bool], end: Int) -> Int {
  range_list(0, end).sum(i => if is_paid_for.get(i) == true and arrivals.get(i) is some(arrival) {
    price(arrival.sent())
  } else {
    0
  })
}

// What pays for a line. An `extra` one is beyond its customer's own share, and is paid for by
// shares that others left unused, or by savings beyond one burst.
pub type Payment = unpaid | own | extra

// How far the disk is behind as a round begins.
pub type Lag =
  | keeping_up
  | behind_extras  // Earlier rounds fill the backlog.
  | behind_shares  // They fill it even without their extra lines.

// While the disk is behind, lines are taken from customers that hold less than their own room, so
// that a flood can't use up a neighbor's room. So are all those within a share, unless they alone
// fill `room`. It always takes a gap, which only adds to a count.
pub type Backlog {
  pub readonly room: Size,
  own_rooms: Map<Text, Size> = Map(),
  pub readonly bytes: Size = 0,
  pub readonly own_bytes: Size = 0,
  latest_extra_bytes: Size = 0,  // what the latest round added beyond the shares
  queues: Map<Text, Queue> = Map(),
}
  claim @bytes == @queues.values().sum(queue => Int(queue.bytes))
  claim @own_bytes == @queues.values().sum(queue => Int(queue.own_bytes)) and @own_bytes <= @bytes

pub spec fn Backlog.stored_for(self, customer: Str) -> Int { @queues.get(customer)?.bytes else 0 }

pub spec fn Backlog.own_for(self, customer: Str) -> Int { @queues.get(customer)?.own_bytes else 0 }

pub spec fn Backlog.own_room(self, customer: Str) -> Int { @own_rooms.get(customer) else 0 }

// How many more bytes a customer is sure of finding room for.
spec fn Backlog.room_for(self, customer: Str) -> Int { @own_room(customer) - @stored_for(customer) }

// Whether a customer is sure of room for a round's lines that cost this much, if `unspent` is
// what's left of its own share.
pub spec fn Backlog.fits(self, customer: Str, cost: Int, unspent: Int) -> Bool {
  @bytes < @room or cost <= @room_for(customer) or (@own_bytes < @room and cost <= unspent)
}

pub spec fn Backlog.places_of(self, id: SiteId) -> [Sent?] { places(@log_of(id)) }

pub fn Backlog.new(room: Size) -> Backlog { Backlog { room } }

pub fn Backlog.set_own_rooms(edit self, take rooms: Map<Text, Size>) { @own_rooms = rooms }

pub spec fn holds_the_same(before: Backlog, after: Backlog) -> Bool {
  after.room == before.room and identical(after.queues, before.queues)
}

pub spec fn Backlog.has_lag(self, lag: Lag) -> Bool {
  (lag is :behind_shares) == (@own_bytes >= @room) and (@bytes >= @room or lag is :keeping_up)
}

// Call this before any of a round's lines are filed, since the disk has had no chance to save
// those. Extra lines are taken a batch at a time, so the latest round's don't count yet either.
pub fn Backlog.start_round(edit self) -> Lag {
  claim identical(self, Backlog { ..old self, latest_extra_bytes: 0 })
  claim (old self).has_lag(result)

  earlier_bytes = @bytes - replace(edit @latest_extra_bytes, 0)
  if @own_bytes >= @room { return :behind_shares }
  if earlier_bytes >= @room { :behind_extras } else { :keeping_up }
}

fn Backlog.has_room_for(self, customer: Str, payment: Payment, lag: Lag) -> Bool {
  lag is :keeping_up
    or (lag is :behind_extras and payment is :own)
    or (@queues.get(customer)?.bytes else 0) < (@own_rooms.get(customer) else 0)
}

spec fn Backlog.lines_for(self, id: SiteId) -> Int { lines_in(@log_of(id)) }

pub spec fn Backlog.log_of(self, id: SiteId) -> [Entry] {
  if @queues.get(id.0) is some(queue) { queue.log_of(id.1) } else { [] }
}

pub spec fn runs_of(batches: [Batch], id: SiteId) -> [Entry] {
  batches.flat_map(batch => run_of(batch, id))
}

// Adds a line to its site's log, or counts it in a gap marker.
pub fn Backlog.file(edit self, take arrival: Arrival, payment: Payment, lag: Lag) {
  // **The account.** The line is counted once, for its own site.
  spec sent = (old arrival).line
  spec id = (sent.customer, sent.site)
  claim @lines_for(id) == (old self).lines_for(id) + 1
  claim every other: SiteId { other == id or @log_of(other) == (old self).log_of(other) }

  // A line that's paid for is stored, unless the disk is behind and its own customer has filled its
  // room. One within its share is stored even then, unless such lines are what fills the backlog.
  spec is_stored = payment is not :unpaid
    and (lag is :keeping_up
      or (old self).room_for(sent.customer) > 0
      or (lag is :behind_extras and payment is :own))
  claim if is_stored {
    @log_of(id).last() is some(:line(_, _, message)) and message == sent.message
  }

  // It takes the next place in that log, and the log grows by no more than was paid for.
  claim @places_of(id)
    == (old self).places_of(id) + [if is_stored { some((old arrival).sent()) } else { none }]
  claim every customer: Text {
    added = if is_stored and customer == sent.customer { price((old arrival).sent()) } else { 0 }
    @stored_for(customer) == (old self).stored_for(customer) + added
      and @own_for(customer)
        == (old self).own_for(customer) + if payment is :own { added } else { 0 }
  }

  claim identical(@own_rooms, old @own_rooms)

  Arrival { at, line } = take arrival
  has_room = @has_room_for(line.customer, payment, lag)
  edit queue = @queues.get_or_insert_by(line.customer, () => Queue())
  if has_room and payment is not :unpaid {
    @bytes += line.cost()
    if payment is :own { @own_bytes += line.cost() } else { @latest_extra_bytes += line.cost() }
    queue.add(line.site, :line(at, line.severity, take line.message), is_own: payment is :own)
  } else {
    // A `storage` marker takes in whatever else is shed while it waits. Markers that alternated
    // would never merge.
    is_for_storage = not has_room or queue.ends_with_storage_gap(line.site)
    gap = gap_for(at, line, if is_for_storage { :storage } else { :over_share })
    queue.add(line.site, gap, is_own: false)
  }
}

pub spec fn is_unchanged_for(before: Backlog, after: Backlog, customer: Str) -> Bool {
  identical(after.own_rooms, before.own_rooms)
    and after.stored_for(customer) == before.stored_for(customer)
    and after.own_for(customer) == before.own_for(customer)
    and every id: SiteId { id.0 != customer or after.log_of(id) == before.log_of(id) }
}

// Whether one customer's lines were filed in their places, with all else left alone.
pub spec fn has_filed(
  before: Backlog,
  after: Backlog,
  customer: Str,
  arrivals: [Arrival],
  is_paid_for: [Bool],
  unspent: Int,
  lag: Lag,
) -> Bool {
  paid = paid_price(arrivals, is_paid_for)
  stored = after.stored_for(customer) - before.stored_for(customer)
  has_room = lag is :keeping_up
    or paid <= before.room_for(customer)
    or (lag is :behind_extras and paid <= unspent)
  stored <= paid and (stored == paid or not has_room) and every id: SiteId {
    id.0 != customer
      or (accounts_for(before.places_of(id), after.places_of(id), tagged_for(arrivals, id))
        and (sheds_nothing(before.places_of(id), after.places_of(id))
          or not has_room
          or not is_paid_for.all(it => it)))
  }
}

// Files one customer's lines of a round, for which it has `unspent` bytes of its own share. Returns
// what's left of those.
pub fn Backlog.file_all(
  edit self,
  customer: ProofOnly<Text>,
  take arrivals: List<Arrival>,
  is_paid_for: [Bool],
  unspent: Size,
  lag: Lag,
) -> Size {
  proved require arrivals.all(arrival => arrival.line.customer == customer)
  claim has_filed(old self, self, customer, old arrivals, is_paid_for, unspent, lag)
  claim @own_for(customer) - (old self).own_for(customer)
    <= unspent - result
    <= paid_price(old arrivals, is_paid_for)
  claim every other: Text { other == customer or is_unchanged_for(old self, self, other) }

  var left = unspent
  for at, arrival in take arrivals {
    spec paid = paid_before(old arrivals, is_paid_for, at)
    spec has_room = lag is :keeping_up
      or paid <= (old self).room_for(customer)
      or (lag is :behind_extras and paid <= unspent)

    invariant identical(@own_rooms, old @own_rooms)
    invariant every other: Text { other == customer or is_unchanged_for(old self, self, other) }
    invariant @stored_for(customer) <= (old self).stored_for(customer) + paid
    invariant @own_for(customer) - (old self).own_for(customer) <= unspent - left <= paid
    invariant if has_room {
      @stored_for(customer) == (old self).stored_for(customer) + paid
    }

    invariant every id: SiteId {
      accounts_for((old self).places_of(id), @places_of(id), tagged_for((old arrivals)[..at], id))
    }

    invariant if has_room and is_paid_for.all(it => it) {
      every id: SiteId { sheds_nothing((old self).places_of(id), @places_of(id)) }
    }

    cost = arrival.line.cost()
    payment: Payment = if not is_paid_for[at] {
      :unpaid
    } else if cost <= left {
      :own
    } else {
      :extra
    }

    if payment is :own { left -= cost }
    @file(arrival, payment, lag)
  }

  left
}

fn gap_for(at: Moment, line: Line, reason: Reason) -> Entry {
  :gap(Gap { reason, count: 1, first: at, last: at, worst: line.severity })
}

// Takes what to save next, in order: all that's within the shares, and about a batch of the rest if
// there's time. So however much a flood has waiting, little of it is ahead of the next round.
pub fn Backlog.take_next_save(edit self, has_time_for_extras: Bool) -> List<Batch> {
  // The batches have the start of each site's entries, once and in order, and nothing else.
  claim every id: SiteId { runs_of(result, id) + @log_of(id) == (old self).log_of(id) }
  claim @own_bytes == 0

  // There are none only if nothing is waiting, or the rest was left for later.
  claim if result.is_empty() and has_time_for_extras { @queues.is_empty() }

  var taken: Batch = [], entry_count = 0, bytes = 0
  for customer, edit queue in @queues {
    invariant every id: SiteId { run_of(taken, id) + @log_of(id) == (old self).log_of(id) }
    invariant every name, each in @queues { _rest.has(name) or each.own_bytes == 0 }

    queue.take_own(customer, edit taken)
    entry_count += queue.entry_count()
    bytes += queue.bytes
  }

  // Each gives the same part of what it has left, so their lines all wait about as long.
  parts = 1 + max(entry_count / max_batch_entries, bytes / max_batch_bytes)
  for customer, edit queue in @queues {
    invariant every id: SiteId { run_of(taken, id) + @log_of(id) == (old self).log_of(id) }
    invariant every _, each in @queues { each.own_bytes == 0 }
    invariant not has_time_for_extras
      or has_entries(taken)
      or every name, each in @queues { _rest.has(name) or each.is_empty() }

    if has_time_for_extras { queue.take_part(customer, edit taken, parts) }
  }

  @queues.retain((_, queue) => not queue.is_empty())
  @bytes = @queues.map((_, queue) => queue.bytes).sum()
  @own_bytes = 0
  split(taken)
}

fn split(take whole: Batch) -> List<Batch> {
  claim every id: SiteId { runs_of(result, id) == run_of(old whole, id) }
  claim result.size > 0 or not has_entries(old whole)

  var batches = List<Batch>(), batch: Batch = [], count = 0, bytes = 0
  for done, (id, log) in take whole {
    invariant every other: SiteId {
      runs_of(batches, other) + run_of(batch, other) == run_of((old whole)[..done], other)
    }

    var run = List<Entry>()
    for at, entry in take log {
      invariant runs_of(batches, id) + run_of(batch, id) + run
        == run_of((old whole)[..done], id) + (old whole)[done].1[..at]
      invariant every other: SiteId {
        other == id
          or runs_of(batches, other) + run_of(batch, other) == run_of((old whole)[..done], other)
      }

      count += 1
      bytes += entry.message_size()
      run.push(entry)
      if count >= max_batch_entries or bytes >= max_batch_bytes {
        batch.push((id, replace(edit run, [])))
        batches.push(replace(edit batch, []))
        count = 0
        bytes = 0
      }
    }

    if not run.is_empty() { batch.push((id, run)) }
  }

  if not batch.is_empty() { batches.push(batch) }
  batches
}
