import ./entries { Reason }
import ./lines { Severity }

const shop: SiteId = ("ann", "shop")
const blog: SiteId = ("ann", "blog")

fn line(message: Str = "x") -> Entry { :line(Moment.epoch(), :info, message.bytes) }

fn gap(
  count: Int,
  reason: Reason = :over_share,
  at: Moment = Moment.epoch(),
  worst: Severity = :info,
) -> Entry {
  :gap(Gap { reason, count, first: at, last: at, worst })
}

test "a gap that goes on extends its marker" {
  var state = State {}
  later = Moment.epoch() + 5s
  state.append(shop, [line(), gap(3)])
  state.append(shop, [gap(4, at: later, worst: :err), gap(1, :storage), line()])
  both = Gap { reason: :over_share, count: 7, first: Moment.epoch(), last: later, worst: :err }
  expect state.page(shop, 0, :scan)
    == [(1, line()), (8, :gap(both)), (9, gap(1, :storage)), (10, line())]
  expect state.sites_of("ann") is [(("ann", "shop"), Site { received: 10, in_gaps: 8, .. })]
  expect state.sites_of("an").is_empty()
}

test "a batch that's saved twice counts once" {
  var state = State {}
  for number in [1, 1, 2] { state.save_batch(number, [(shop, [line(), gap(2)])]) }

  expect state.page(shop, 0, :scan).map(row => row.0) == [1, 3, 4, 6]
}

test "a page is limited in entries and in bytes" {
  var state = State {}
  state.append(shop, List.filled(1_001, line()))
  state.append(blog, List.filled(5, line("x".repeat(65_536))))
  expect state.page(shop, 0, :scan).size == 1_000 and state.page(shop, 1_000, :scan).size == 1
  expect state.page(blog, 0, :scan).size == 4 and state.page(blog, 4, :scan).size == 1
}

type Step = store_line | shed(Reason) | follow

test "a reader who follows a log sees each line once, in its place" (steps: List<Step>) {
  var state = State {}, sent = List<Reason?>(), seen = List<Reason?>()
  for step in steps + [Step.follow] {
    match step {
      :store_line => {
        state.append(shop, [line()])
        sent.push(none)
      }
      :shed(reason) => {
        state.append(shop, [gap(1, reason)])
        sent.push(reason)
      }
      :follow => {
        for (number, entry) in state.page(shop, seen.size, :scan) {
          seen.grow_by(entry.count(), if entry is :gap(marker) { marker.reason } else { none })
          expect number == seen.size
        }

        expect seen == sent
      }
    }
  }
}

fn State.expire_before(edit self, cutoff: Moment, limit: StepLimit) {
  @expire(@sites_to_expire(cutoff, limit.entries), cutoff, limit, :scan)
}

type Aging = add_line(is_shop: Bool) | add_gap(is_shop: Bool) | expire(age: u8, limit: u8)

test "expiry keeps every account, and removes just the lines that are too old" (
  steps: List<Aging>,
) {
  var state = State {}, now = Moment.epoch(), times = List<Moment>(), latest_cutoff = now
  for step in steps {
    now += 1m
    before = copy state
    match step {
      :add_line(is_shop) => {
        state.append(if is_shop { shop } else { blog }, [:line(now, :info, [])])
        times.push(now)
      }
      :add_gap(is_shop) => state.append(if is_shop { shop } else { blog }, [gap(2, at: now)])
      :expire(age, limit) => {
        cutoff = now - 1m * Int(age % 8)
        while not state.sites_to_expire(cutoff, 1).is_empty() {
          state.expire_before(cutoff, StepLimit { entries: 1 + Int(limit % 3), bytes: 100 })
        }

        latest_cutoff = max(latest_cutoff, cutoff)
      }
    }

    expect accounts_match(before, state)
    var stored = List<Moment>()
    for (id, site) in state.sites_of("ann") {
      var seen = 0
      for (number, entry) in state.page(id, 0, :scan) {
        seen += entry.count()
        expect number == seen
        if entry is :line(at, _, _) { stored.push(at) }
      }

      expect seen == site.received
    }

    expect stored.sorted() == times.filter(time => time >= latest_cutoff)
  }
}

fn State.trim_all(edit self, id: SiteId, number: Int) {
  while @account(id).expired < number {
    @trim(id, number, StepLimit { entries: 100, bytes: 100 }, :scan)
  }
}

test "a trim that ends inside a marker divides its count, and the rest can still grow" {
  var state = State {}
  later = Moment.epoch() + 5s
  whole = Gap { reason: :over_share, count: 5, first: Moment.epoch(), last: later, worst: :err }
  state.append(shop, [line(), :gap(whole)])
  state.trim_all(shop, 3)
  state.append(shop, [gap(1, at: later)])
  expect state.page(shop, 0, :scan) == [
    (3, :gap(Gap { ..whole, reason: :expired, count: 3 })),
    (7, :gap(Gap { ..whole, count: 4 })),
  ]
  expect state.account(shop) is Site { received: 7, in_gaps: 7, expired: 3, .. }
}

test "a step of a trim is limited in entries and in bytes" {
  var state = State {}
  state.append(shop, List.filled(9, line("four")))
  state.trim(shop, 9, StepLimit { entries: 2, bytes: 100 }, :scan)
  expect state.account(shop).expired == 2
  state.trim(shop, 9, StepLimit { entries: 100, bytes: 12 }, :scan)
  expect state.account(shop).expired == 5
}

type Few = Int where 1 <= it <= 4

// A line if `shed` is none. Otherwise it's that many lines that were shed at one moment.
data Sending { severity: Severity, shed: (Reason, Few)? }

// Sends these to each log, a second apart.
fn state_after(sendings: [Sending], ids: [SiteId]) -> State {
  var state = State {}
  for i, sending in sendings {
    at = Moment.epoch() + 1s * i
    entry: Entry = if sending.shed is some((reason, count)) {
      gap(count, reason, at, sending.severity)
    } else {
      :line(at, sending.severity, "{i}".bytes)
    }

    for id in ids { state.append(id, [entry]) }
  }

  state
}

// For each line that a log has received, the line itself, or else why it isn't there.
fn State.fates(self, id: SiteId) -> List<(Entry?, Reason?)> {
  @page(id, 0, :scan).flat_map(((_, entry)) => {
    fate: (Entry?, Reason?) = if entry is :gap(marker) {
      (none, marker.reason)
    } else {
      (entry, none)
    }

    List.filled(entry.count(), fate)
  })
}

test "each step of a trim expires some of the oldest lines, and changes nothing else" (
  sendings: List<Sending>,
  steps: List<(u8, u8)>,
) {
  others: List<SiteId> = [blog, ("ann", "shop2"), ("bob", "shop")]
  var state = state_after(sendings, others + [shop])
  for (pick, limit) in steps {
    before = copy state
    was = before.account(shop)
    number = Int(pick) % (was.received + 1)
    state.trim(shop, number, StepLimit { entries: 1 + Int(limit % 3), bytes: 100 }, :scan)
    now = state.account(shop)
    expect if number <= was.expired { now == was } else { was.expired < now.expired <= number }
    expect now.received == was.received and now.latest_spell == was.latest_spell
    expect accounts_match(before, state)
    expect state.fates(shop)[now.expired..] == before.fates(shop)[now.expired..]
    if now.expired > 0 {
      (first_number, first) = state.page(shop, 0, :scan)[0]
      expect first is :gap(Gap { reason: :expired, .. })
      expect first_number == now.expired and first.count() == now.expired
    }

    for id in others {
      expect state.page(id, 0, :scan) == before.page(id, 0, :scan)
        and state.account(id) == before.account(id)
    }
  }
}

test "a trim leaves just what expiry of the same lines does" (sendings: List<Sending>, age: u8) {
  var trimmed = state_after(sendings, [shop])
  var expired = copy trimmed
  cutoff = Moment.epoch() + 1s * (Int(age) % (sendings.size + 1))
  expired.expire_before(cutoff, StepLimit { entries: sendings.size, bytes: 1 << 20 })
  trimmed.trim_all(shop, expired.account(shop).expired)
  expect trimmed.page(shop, 0, :scan) == expired.page(shop, 0, :scan)

  // If expiry finds that a marker has grown too young to fold, it still puts off its next look.
  if expired.account(shop).expired > 0 { expect trimmed.account(shop) == expired.account(shop) }
}

type Upkeep = send(Sending) | switch | trim(u8)

test "a log reads and trims the same, whichever tables it's in and however its rows are found" (
  steps: List<(Upkeep, Access)>,
) {
  var plain = State {}, moved = State {}
  for (step, access) in steps {
    before = copy moved
    match step {
      :send(sending) => {
        entry = if sending.shed is some((reason, count)) { gap(count, reason) } else { line() }
        plain.append(shop, [entry])
        moved.append(shop, [entry])
      }
      :switch => moved.switch_table(shop)
      :trim(pick) => {
        number = Int(pick) % (plain.account(shop).received + 1)
        plain.trim_all(shop, number)
        while moved.account(shop).expired < number {
          moved.trim(shop, number, StepLimit { entries: 2, bytes: 100 }, access)
        }
      }
    }

    site = moved.account(shop)
    expect accounts_match(before, moved) and moved.fates(shop) == plain.fates(shop)
    expect moved.log.size() + moved.spare_log.size() == moved.page(shop, 0, :scan).size
    expect (site.oldest is none) == (site.expired == site.received)
    for after in [0, site.expired, site.received / 2] {
      expect moved.page(shop, after, :look_up) == moved.page(shop, after, :scan)
    }
  }
}

test "looking rows up goes on past a marker of any length" {
  var state = State {}
  state.append(shop, [line(), gap(each(999, 1_000, 1_001, 1 << 40)), line()])
  expect state.page(shop, 0, :look_up) == state.page(shop, 0, :scan)
}

test "the rule looks at every line that a change removes, and not just the first" {
  var before = State {}
  before.append(shop, [line(), line(), line()])
  var after = copy before
  after.trim_all(shop, 2)
  expect accounts_match(before, after)
  _ = after.sites.update(shop, site => { site.expired = 1 })
  expect not accounts_match(before, after)
}

test "the rule refuses a log that doesn't match its account" {
  var before = State {}
  before.append(shop, [line(), gap(2)])
  var after = copy before
  after.append(shop, [gap(1), line()])
  after.append(blog, [line()])
  expect accounts_match(before, after)

  match each(0..6) {
    0 => after.log.remove(log_key(shop, 1))
    1 => after.log.put(log_key(shop, 1), gap(1))
    2 => after.log.put(log_key(shop, 4), gap(2))
    3 => after.sites.put(blog, Site { received: 2 })
    4 => {  // This adds up, but the line hasn't expired.
      after.log.put(log_key(shop, 1), gap(1, :expired))
      _ = after.sites.update(shop, site => { site.in_gaps += 1 })
    }
    else => {
      after.log.remove(log_key(blog, 1))
      after.log.put(log_key(shop, 6), line())
    }
  }

  expect not accounts_match(before, after)
}
