// What every log can still do when a stored row is damaged (rule 15).
import codec
import random
import sim
import server/scenarios { checkpoint, main_host, send_sigterm, start, wait }
import ../main { accounts_of, with_server, Setup }
import ./helpers { WebHost, ask, lines_in_markers, log, outline, total_of, whole_log }

with scenarios

// The customers in order of name, which is how the store keeps their rows.
const four_names: List<Str> = ["ann", "bob", "cy", "dan"]

// A message that's long enough for a block of the store's own, and that doesn't compress.
fn unique_message(customer: Str, number: Int) -> Text {
  var rng = random.new(u64(customer.bytes[0]) * 100 + u64(number))
  codec.hex(List.filled_by(20_000, _ => u8(rng.below(256))))
}

// Gives each of them but bob three lines in one of the store's files, flips a bit in one
// of those, and starts the server again with these options. bob has no log yet.
fn with_damage(victim: Str, number: Int, setup: Setup, scene: fn()) {
  with_server(Setup { accounts: accounts_of(four_names + ["zed"]), budget: 1_000_000_000 }, () => {
    sim.allow_panics(1_000)  // That's how the store stops a task that reads a damaged row.
    for customer in four_names.filter(name => name != "bob") {
      for i in 1..=3 { log("{customer} shop info {unique_message(customer, i)}") }
    }

    wait(1s)
    WebHost().send("zed filler info", 600, 60_000)
    wait(5s)
    send_sigterm()
    text = unique_message(victim, number)
    expect main_host().edit_disk(disk => flip_bit(edit disk.files, text))
    start(setup.arguments())
    scene()
  })
}

// Returns whether any part of the text was found.
fn flip_bit(edit files: Map<Text, List<u8>>, text: Str) -> Bool {
  for name, edit contents in files {
    if not name.ends_with(".table") { continue }
    for start in 0..100 {
      at = contents.find_bytes(text[start..start + 20]) else continue
      contents[at + 10] ^= 1
      return true
    }
  }

  false
}

test "wherever a row is damaged, new lines are saved, and other logs are read and trimmed" {
  set_time_limit(120s)
  (victim, number) = each(("ann", 1), ("ann", 3), ("cy", 1), ("cy", 2), ("dan", 3))
  with_damage(victim, number, Setup { budget: 1_000_000, burst: 0s }, () => {
    since = checkpoint()
    for customer in four_names {
      had = if customer == "bob" { 0 } else { 3 }
      host = WebHost()
      host.send("{customer} shop debug", 30, 60_000)  // These cost more than any credit.
      host.send("{customer} shop err", 500, 1_000)
      wait(2s)
      expect total_of("received", customer) == had + 530
      expect total_of("shed", customer) > 0
    }

    for customer in four_names {
      if customer == victim {
        expect ask(customer, "READ shop\nTRIM shop 3\nSHARES")[..3]
          == ["ERR down", "ERR down", "OK 1"]
        expect number == 1 or ask(customer, "TRIM shop {number - 1}")[0] == "OK 1"
      } else {
        rows = whole_log(customer, "shop")
        stored = rows.count(row => row.starts_with("LINE"))
        expect stored == total_of("stored", customer) and not rows.any(it => it.contains("storage"))
        expect stored + lines_in_markers(rows) == total_of("received", customer)
        expect ask(customer, "TRIM shop 400") == ["OK 1", "TRIMMED shop expired=400"]
      }
    }

    expect ask("ops", "STATUS")[1].ends_with("disk=ok") and since.was_logged("damaged")
    bobs = whole_log("bob", "shop")
    send_sigterm()
    expect since.exit_codes() == [0]
    start(Setup {}.arguments())
    expect whole_log("bob", "shop") == bobs
  })
}

test "wherever a row is damaged, other logs expire" {
  set_time_limit(120s)
  (victim, number) = each(("ann", 1), ("ann", 3), ("cy", 1), ("cy", 2), ("dan", 3))
  with_damage(victim, number, Setup { budget: 1_000_000, keep: 5s }, () => {
    since = checkpoint()
    for customer in four_names { log("{customer} shop info new") }

    wait(30s)
    for customer in four_names.filter(name => name != victim) {
      count = if customer == "bob" { 1 } else { 4 }
      expect outline(customer, "shop")
        == ["GAP {count} count={count} reason=expired worst=info from=T to=T"]
    }

    expect total_of("received", victim) == 4 and since.was_logged("damaged")
    send_sigterm()
    expect since.exit_codes() == [0]
  })
}
