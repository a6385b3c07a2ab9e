// Nobody but its customer reads a log (rule 6).
import server/scenarios { wait }
import ../main { with_server }
import ./helpers { ask, log }

with scenarios

const every_command: List<Str> = [
  "READ shop",
  "READ shop 1",
  "READ vault",
  "READ *",
  "READ ann",
  "READ ann/shop",
  "READ \u{0}shop",
  "SITES",
  "SITES ann",
  "SITES bob",
  "SITES nobody",
  "LIMITED",
  "STATUS",
  "TRIM shop 1",
  "TRIM shop 3",
  "TRIM vault 0",
  "TRIM vault 1",
]

// Runs a server that's sent these datagrams, and returns its replies to one reader.
fn replies_after(datagrams: [Text], name: Str) -> List<List<Text>> {
  var replies = List<List<Text>>()
  with_server(() => {
    for datagram in datagrams { log(datagram) }

    wait(1s)
    replies = every_command.map(command => ask(name, command))
  })

  replies
}

fn flood_of(word: Str) -> List<Text> {
  List.filled(6, "ann shop err {word.repeat(12_000)}")
    + ["ann vault info {word}", "eve shop info {word}", word]
}

test "only its own customer can read a log" {
  with_server(() => {
    for datagram in ["ann shop info secret", "bob shop info mine"] { log(datagram) }

    wait(1s)
    expect ask("bob", "READ shop") == ["OK 1", "LINE 1 T info mine"]
    expect ask("ops", "READ shop") == ["ERR denied"]
  })
}

test "no reply to a customer shows that its neighbor has logs, or is being limited" {
  own: List<Text> = ["bob shop info one", "bob shop info two"]
  neighbors = List.filled(6, "ann shop err {"x".repeat(50_000)}") + ["ann vault info secret"]
  alone = replies_after(own, "bob")
  expect alone[0] == ["OK 2", "LINE 1 T info one", "LINE 2 T info two"]
  expect replies_after(neighbors + own, "bob") == alone
}

test "no reply to an operator depends on a line's text, whether it's stored, shed or refused" {
  replies = replies_after(flood_of("alpha"), "ops")
  expect replies.flatten().has("CUSTOMER ann sites=1 loudest=shop shed=3 since=T last=T")
  expect replies_after(flood_of("omega"), "ops") == replies
}
