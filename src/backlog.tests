fn arrival(customer: Str, site: Str = "shop", message: Str = "x") -> Arrival {
  Arrival {
    at: Moment.epoch(),
    line: Line { customer, site, severity: :info, message: message.bytes },
  }
}

fn Backlog.next_save(edit self) -> List<Batch> { @take_next_save(has_time_for_extras: true) }

// A site's entries in these batches, each as its message or as its reason and count.
fn log_in(batches: [Batch], customer: Str, site: Str = "shop") -> List<Text> {
  var log = List<Text>()
  for (id, run) in batches.flatten() {
    if id.0 != customer or id.1 != site { continue }
    for entry in run {
      log.push(match entry {
        :line(_, _, message) => message.utf8_lossy()
        :gap(gap) => "{gap.reason.name} {gap.count}"
      })
    }
  }

  log
}

test "lines that are shed in a row share a marker, whatever other sites send meanwhile" {
  var backlog = Backlog(1_000)
  for i, payment in [Payment.own, :unpaid, :unpaid, :extra, :unpaid] {
    backlog.file(arrival("ann", message: "{i}"), payment, :keeping_up)
    backlog.file(arrival("ann", "blog"), :own, :keeping_up)
  }

  expect log_in(backlog.next_save(), "ann") == ["0", "over_share 2", "3", "over_share 1"]
  expect backlog.next_save().is_empty() and backlog.bytes == 0
}

test "a customer that fills the backlog leaves its neighbor's room alone" {
  var backlog = Backlog(3 * 65)
  backlog.set_own_rooms(Map<Text, Size>.of_pairs([("ann", 2 * 65), ("bob", 2 * 65)]))
  for i in 0..100 {
    backlog.file(
      arrival("ann"),
      if i < 3 or i % 2 == 0 { :own } else { :unpaid },
      backlog.start_round(),
    )
  }

  for _ in 0..3 { backlog.file(arrival("bob"), :own, backlog.start_round()) }

  batches = backlog.next_save()
  expect log_in(batches, "ann") == ["x", "x", "x", "storage 97"]
  expect log_in(batches, "bob") == ["x", "x", "storage 1"]

  backlog.file(arrival("ann"), :own, backlog.start_round())
  expect log_in(backlog.next_save(), "ann") == ["x"]
}

test "a long backlog is split into batches, in order" {
  var backlog = Backlog(1 << 30)
  numbers = List.filled_by(each(1_999, 2_000, 2_001), i => "{i}")
  for number in numbers {
    for site in ["shop", "blog"] {
      backlog.file(arrival("ann", site, number), :own, :keeping_up)
    }
  }

  batches = backlog.next_save()
  expect batches.size == (2 * numbers.size).ceil_div(2_000)
  expect log_in(batches, "ann") == numbers and log_in(batches, "ann", "blog") == numbers
}

test "a batch of long lines is limited by its bytes" {
  var backlog = Backlog(1 << 30)
  for _ in 0..65 {
    backlog.file(arrival("ann", message: "x".repeat(65_536)), :own, :keeping_up)
  }

  expect backlog.next_save().map(batch => batch[0].1.size) == [64, 1]
}

test "a storage marker takes in the lines that are shed after it, so markers don't pile up" {
  var backlog = Backlog(1)
  for lag in [Lag.keeping_up, :behind_extras, :keeping_up, :behind_shares, :keeping_up] {
    backlog.file(arrival("ann"), :unpaid, lag)
  }

  expect log_in(backlog.next_save(), "ann") == ["over_share 1", "storage 4"]
}

test "a flood's lines are taken about a batch at a time, from each of its sites in turn" {
  var backlog = Backlog(1 << 30)
  for site in ["shop", "blog"] {
    for _ in 0..4_500 { backlog.file(arrival("ann", site), :extra, :keeping_up) }
  }

  for _ in 0..3_000 { backlog.file(arrival("bob"), :own, :keeping_up) }

  first = backlog.next_save()
  expect log_in(first, "bob").size == 3_000 and log_in(first, "ann").size == 1_801
  expect log_in(backlog.next_save(), "ann", "blog").size == 1_800
}

test "a flood's markers don't go first with its lines" {
  var backlog = Backlog(1 << 30)
  for i in 0..9_000 {
    backlog.file(arrival("ann", "site{i}"), :unpaid, :keeping_up)
  }

  backlog.file(arrival("ann"), :own, :keeping_up)
  batches = backlog.next_save()
  expect log_in(batches, "ann") == ["x"] and batches.flatten().size == 1 + 1_801
}

// A large flood makes each save take just a small part of the rest.
test "a save takes as much of a customer's as was within its share, whatever else is waiting" (
  rounds: [List<(Bool, Payment, u8)>; 3],
) {
  var backlog = Backlog(1 << 30)
  for _ in 0..20_000 { backlog.file(arrival("bob"), :extra, :keeping_up) }

  for sent in rounds {
    for (is_shop, payment, size) in sent {
      site = if is_shop { "shop" } else { "blog" }
      backlog.file(arrival("ann", site, "x".repeat(size)), payment, :keeping_up)
    }

    own = sent.sum(((_, payment, size)) => if payment is :own { 64 + Int(size) } else { 0 })
    runs = backlog.next_save().flatten().filter(((id, _)) => id.0 == "ann")
    expect runs.sum(((_, run)) => run.sum(entry => Int(entry.cost()))) >= own
  }
}
