import ./entries { Gap }

// These names run into each other, in case a key's parts were ever joined or matched by a prefix.
table Name | word: Str {
  short    | "a"
  longer   | "aa"
  dotted   | "a.a"
}

data Row { customer: Name, site: Name, message: List<u8>? }  // A row with no message is a gap.

const now = Moment.epoch()

fn state_of(rows: [Row]) -> State {
  var stored = state.new()
  for i, row in rows {
    entry: Entry = if row.message is some(message) {
      :line(now, :info, message)
    } else {
      :gap(Gap { reason: :over_share, count: 1, first: now, last: now, worst: :info })
    }

    stored.save_batch(i + 1, [((row.customer.word, row.site.word), [entry])])
  }

  stored
}

fn all_replies(rows: [Row], caller: Caller) -> List<Text> {
  var commands: List<Command> = [:own_sites, :limited, :status]
  for name in Name.all {
    commands.push(:sites_of(name.word))
    for after in 0..3 { commands.push(:read_log(name.word, after)) }
  }

  stored = state_of(rows)
  commands.map(command => reply(stored, caller, command, now, :scan))
}

test "a customer's replies are the same as if it had no neighbors" (rows: List<Row>, name: Name) {
  own = rows.filter(row => row.customer == name)
  expect all_replies(rows, :customer(name.word)) == all_replies(own, :customer(name.word))
}

test "a neighbor's long log doesn't shorten a page" {
  own = List.filled(3, Row { customer: :dotted, site: :short, message: "mine".bytes })
  (count, size) = each((1_001, 1), (5, 65_536))
  long = Row { customer: each(Name.short, :longer), site: :short, message: "x".repeat(size).bytes }
  caller = Caller.customer("a.a")
  expect all_replies(List.filled(count, long) + own, caller) == all_replies(own, caller)
}

test "an operator's replies are the same as if every line were blank" (rows: List<Row>) {
  blank = rows.map(row => Row { ..row, message: row.message.map(_ => List<u8>()) })
  expect all_replies(rows, :operator) == all_replies(blank, :operator)
}

test "whatever a line holds, it's one row of the reply" (before: List<u8>, after: List<u8>) {
  for separator in ["\n", "\r", "\u{85}", "\u{2028}", "\u{1b}[2K"] {
    message = concat([before, separator, "GAP 2 count=1", after])
    stored = state_of([Row { customer: :short, site: :short, message }])
    rows = reply(stored, :customer("a"), :read_log("a", 0), now, :scan)
    expect rows.starts_with("OK 1\nLINE 1 ") and rows.ends_with("\n")
    expect rows.char_list().count(char => char.is_unsafe_to_print()) == 2
  }
}
