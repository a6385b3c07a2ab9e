import ./entries { Reason }
import ./lines { Severity }

const shop: SiteId = ("ann", "shop")
const blog: SiteId = ("ann", "blog")

fn line(message: Str = "x") -> Entry { :line(Moment.epoch(), :info, message.bytes) }

fn gap(
  count: Int,
  reason: Reason = :over_share,
  at: Moment = Moment.epoch(),
  worst: Severity = :info,
) -> Entry {
  :gap(Gap { reason, count, first: at, last: at, worst })
}

test "a gap that goes on extends its marker" {
  var state = State {}
  later = Moment.epoch() + 5s
  state.append(shop, [line(), gap(3)])
  state.append(shop, [gap(4, at: later, worst: :err), gap(1, :storage), line()])
  both = Gap { reason: :over_share, count: 7, first: Moment.epoch(), last: later, worst: :err }
  expect state.page(shop, 0) == [(1, line()), (8, :gap(both)), (9, gap(1, :storage)), (10, line())]
  expect state.sites_of("ann") is [(("ann", "shop"), Site { received: 10, in_gaps: 8, .. })]
  expect state.sites_of("an").is_empty()
}

test "a batch that's saved twice counts once" {
  var state = State {}
  for number in [1, 1, 2] { state.save_batch(number, [(shop, [line(), gap(2)])]) }

  expect state.page(shop, 0).map(row => row.0) == [1, 3, 4, 6]
}

test "a page is limited in entries and in bytes" {
  var state = State {}
  state.append(shop, List.filled(1_001, line()))
  state.append(blog, List.filled(5, line("x".repeat(65_536))))
  expect state.page(shop, 0).size == 1_000 and state.page(shop, 1_000).size == 1
  expect state.page(blog, 0).size == 4 and state.page(blog, 4).size == 1
}

type Step = store_line | shed(Reason) | follow

test "a reader who follows a log sees each line once, in its place" (steps: List<Step>) {
  var state = State {}, sent = List<Reason?>(), seen = List<Reason?>()
  for step in steps + [Step.follow] {
    match step {
      :store_line => {
        state.append(shop, [line()])
        sent.push(none)
      }
      :shed(reason) => {
        state.append(shop, [gap(1, reason)])
        sent.push(reason)
      }
      :follow => {
        for (number, entry) in state.page(shop, seen.size) {
          seen.grow_by(entry.count(), if entry is :gap(marker) { marker.reason } else { none })
          expect number == seen.size
        }

        expect seen == sent
      }
    }
  }
}

type Aging = add_line(is_shop: Bool) | add_gap(is_shop: Bool) | expire(age: u8, limit: u8)

test "expiry keeps every account, and removes just the lines that are too old" (
  steps: List<Aging>,
) {
  var state = State {}, now = Moment.epoch(), times = List<Moment>(), latest_cutoff = now
  for step in steps {
    now += 1m
    before = copy state
    match step {
      :add_line(is_shop) => {
        state.append(if is_shop { shop } else { blog }, [:line(now, :info, [])])
        times.push(now)
      }
      :add_gap(is_shop) => state.append(if is_shop { shop } else { blog }, [gap(2, at: now)])
      :expire(age, limit) => {
        cutoff = now - 1m * Int(age % 8)
        while state.has_lines_before(cutoff) { state.expire_before(cutoff, 1 + Int(limit % 3)) }

        latest_cutoff = max(latest_cutoff, cutoff)
      }
    }

    expect accounts_match(before, state)
    var stored = List<Moment>()
    for (id, site) in state.sites_of("ann") {
      var seen = 0
      for (number, entry) in state.page(id, 0) {
        seen += entry.count()
        expect number == seen
        if entry is :line(at, _, _) { stored.push(at) }
      }

      expect seen == site.received
    }

    expect stored.sorted() == times.filter(time => time >= latest_cutoff)
  }
}

test "the rule refuses a log that doesn't match its account" {
  var before = State {}
  before.append(shop, [line(), gap(2)])
  var after = copy before
  after.append(shop, [gap(1), line()])
  after.append(blog, [line()])
  expect accounts_match(before, after)

  match each(0..5) {
    0 => after.log.remove(log_key(shop, 1))
    1 => after.log.put(log_key(shop, 1), gap(1))
    2 => after.log.put(log_key(shop, 4), gap(2))
    3 => after.sites.put(blog, Site { received: 2 })
    else => {
      after.log.remove(log_key(blog, 1))
      after.log.put(log_key(shop, 6), line())
    }
  }

  expect not accounts_match(before, after)
}
