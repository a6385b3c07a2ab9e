// Signing in, and the limit on each account's connections (rule 7).
import tasks
import server/scenarios { close, wait, write_bytes }
import ../main { with_server, Setup }
import ./helpers { Account, flood, sign_in }

with scenarios

type ReaderStep = signs_in | gives_wrong_token | hangs_up | sends_nonsense | sends_too_much

test "a connection that doesn't begin with a right token is closed" {
  with_server(() => {
    reply = write_bytes("stranger", "{each("READ shop", "AUTH ann", "AUTH")}\nREAD shop\n", 1s)
    expect reply.bytes() == "ERR auth\n" and reply.is_closed()
  })
}

test "a line that isn't a command closes the connection" {
  with_server(() => {
    command = each("HELLO", "READ shop -1", "READ shop 99999999999999999999")
    reply = write_bytes("a", "AUTH token-that-is-for-ann\n{command}\nREAD shop\n", 1s)
    expect reply.bytes() == "OK 0\nERR unknown\n" and reply.is_closed()
  })
}

test "an account can't sign in on more than 64 connections, and the others are still served" {
  with_server(Setup { budget: 1_000_000 }, () => {
    flood("ann shop info", 6)
    wait(1s)
    for i in 0..64 { expect sign_in("ann{i}", "ann") == "OK 0" }

    expect sign_in("ann64", "ann") == "ERR full, closed"
    for name in ["bob", "ops"] { expect sign_in(name, name) == "OK 0" }

    expect write_bytes("ann0", "SITES\n", 1s).bytes().starts_with("OK 1\nSITE shop ")

    // The reply is longer than the network holds, so the server is still sending it.
    expect write_bytes("ann1", "READ shop\n", 0s).bytes().size < 200_000
    close("ann1")
    wait(1s)
    expect sign_in("ann65", "ann") == "OK 0"
    expect sign_in("ann66", "ann") == "ERR full, closed"
  })
}

test "however connections come and go, each account has 64 seats of its own" (
  steps: [(Account, ReaderStep); 12],
) {
  with_server(() => {
    var open = Account.all.map(account => List<Text>.filled_by(63, i => "{account.name}{i}"))
    tasks.each_index(2 * 63, i => {
      expect sign_in(open[i % 2][i / 2], Account.all[i % 2].name) == "OK 0"
    })

    for at, (account, step) in steps {
      edit own = open[Int(account)]
      match step {
        :signs_in => {
          expect sign_in("new{at}", account.name)
            == if own.size < 64 { "OK 0" } else { "ERR full, closed" }
          if own.size < 64 { own.push("new{at}") }
        }
        :gives_wrong_token => expect sign_in("new{at}", "{account.name}2") == "ERR auth, closed"
        :hangs_up => close(own.remove(0))
        :sends_nonsense => expect write_bytes(own.remove(0), "HELLO\n", 1s).is_closed()
        :sends_too_much => expect write_bytes(own.remove(0), "x".repeat(2_000), 1s).is_closed()
      }
    }
  })
}

test "of many that sign in at once just 64 get a seat, and have it until they time out" {
  with_server(() => {
    for wave in 0..2 {
      replies = simulate(only: [], () => tasks.map_index(66, i => sign_in("{wave}.{i}", "ann")))
      expect replies.count(reply => reply == "OK 0") == 64
      expect replies.count(reply => reply == "ERR full, closed") == 2
      wait(301s)
    }
  })
}

test "just one of several connections gets an account's last seat" {
  with_server(() => {
    tasks.each_index(63, i => { expect sign_in("early{i}", "ann") == "OK 0" })
    replies = simulate(only: [], () => tasks.map_index(3, i => sign_in("late{i}", "ann")))
    expect replies.sorted() == ["ERR full, closed", "ERR full, closed", "OK 0"]
  })
}
