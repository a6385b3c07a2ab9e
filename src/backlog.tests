fn arrival(customer: Str, site: Str = "shop", message: Str = "x") -> Arrival {
  Arrival {
    at: Moment.epoch(),
    line: Line { customer, site, severity: :info, message: message.bytes },
  }
}

// A site's entries in these batches, each as its message or as its reason and count.
fn log_in(batches: [Batch], customer: Str, site: Str = "shop") -> List<Text> {
  var log = List<Text>()
  for (id, run) in batches.flatten() {
    if id.0 != customer or id.1 != site { continue }
    for entry in run {
      log.push(match entry {
        :line(_, _, message) => message.utf8_lossy()
        :gap(gap) => "{gap.reason.name} {gap.count}"
      })
    }
  }

  log
}

test "lines that are shed in a row share a marker, whatever other sites send meanwhile" {
  var backlog = Backlog(1_000)
  for i, is_paid_for in [true, false, false, true, false] {
    backlog.file(arrival("ann", message: "{i}"), is_paid_for, is_behind: false)
    backlog.file(arrival("ann", "blog"), true, is_behind: false)
  }

  expect log_in(backlog.drain(), "ann") == ["0", "over_share 2", "3", "over_share 1"]
  expect backlog.drain().is_empty() and backlog.bytes == 0
}

test "a customer that fills the backlog leaves its neighbor's room alone" {
  var backlog = Backlog(3 * 65)
  backlog.set_own_rooms(Map<Text, Size>.of_pairs([("ann", 2 * 65), ("bob", 2 * 65)]))
  for i in 0..100 {
    backlog.file(arrival("ann"), i < 3 or i % 2 == 0, backlog.is_behind())
  }

  for _ in 0..3 { backlog.file(arrival("bob"), true, backlog.is_behind()) }

  batches = backlog.drain()
  expect log_in(batches, "ann") == ["x", "x", "x", "storage 97"]
  expect log_in(batches, "bob") == ["x", "x", "storage 1"]

  backlog.file(arrival("ann"), true, backlog.is_behind())
  expect log_in(backlog.drain(), "ann") == ["x"]
}

test "a long backlog is split into batches, in order" {
  var backlog = Backlog(1 << 30)
  numbers = List.filled_by(each(1_999, 2_000, 2_001), i => "{i}")
  for number in numbers {
    for site in ["shop", "blog"] {
      backlog.file(arrival("ann", site, number), true, is_behind: false)
    }
  }

  batches = backlog.drain()
  expect batches.size == (2 * numbers.size).ceil_div(2_000)
  expect log_in(batches, "ann") == numbers and log_in(batches, "ann", "blog") == numbers
}

test "a batch of long lines is limited by its bytes" {
  var backlog = Backlog(1 << 30)
  for _ in 0..65 {
    backlog.file(arrival("ann", message: "x".repeat(65_536)), true, is_behind: false)
  }

  expect backlog.drain().map(batch => batch[0].1.size) == [64, 1]
}
