// How the budget is divided among customers (rules 1, 2 and 4).
import tasks
import server/scenarios { main_host, wait }
import ../main { accounts_of, with_server, Setup }
import ./helpers { WebHost, ask, flood, log, total_of }

with scenarios

// A line's cost, and how long the server is frozen from just before it, unless it already is.
// The longest pause holds a share's worth that still fits in the simulated socket.
data Paced { cost: Int where 50_000 <= it <= 60_000, pause_ms: Int where 0 <= it <= 19_000 }

test "an operator sees every share in order of name, and a customer only its own" {
  with_server(
    Setup { accounts: accounts_of(["cy", "ann", "bob"]), plans: "ann 4\ncy 2", budget: 40_000 },
    () => {
      expect ask("ops", "SHARES") == [
        "OK 3",
        "SHARE ann weight=4 share=22857 burst=228570",
        "SHARE bob weight=1 share=5714 burst=65600",
        "SHARE cy weight=2 share=11428 burst=114280",
      ]
      expect ask("bob", "SHARES") == ["OK 1", "SHARE bob weight=1 share=5714 burst=65600"]
      expect ask("ops", "STATUS")[1].starts_with("STATUS share=5714 ")
    },
  )
}

test "a flood stores its two bursts, its share and what an idle neighbor leaves, and no more" {
  with_server(() => {
    for _ in 0..12 {
      flood("ann shop info", 5)
      wait(1s)
    }

    // That took about 13 s, of which the 12 s before the last lines pay for the reserve, and for
    // three lines and a bit.
    expect ask("ann", "SITES")[1] == "SITE shop received=60 stored=7 shed=53 expired=0 limited=yes"
  })
}

test "floods divide an idle plan's share by weight, however many sites they have" {
  set_time_limit(120s)
  with_server(
    Setup { accounts: accounts_of(["ann", "bob", "cy"]), plans: "ann 3\ncy 4", budget: 80_000 },
    () => {
      (_, halfway) = tasks.all(
        () => {
          host = WebHost()
          for tick in 0..6_000 {
            host.send("ann shop info", 10, 200)
            for i in 0..10 { host.send("bob site{tick % 10}{i} info", 1, 200) }

            _ = tasks.sleep(10ms)
          }
        },
        () => {
          _ = tasks.sleep(29_800ms)  // Asking takes a moment.
          (total_of("stored", "ann"), total_of("stored", "bob"))
        },
      )

      wait(1s)
      expect 1_710_000 <= 200 * (total_of("stored", "ann") - halfway.0) <= 1_890_000
      expect 570_000 <= 200 * (total_of("stored", "bob") - halfway.1) <= 630_000
    },
  )
}

test "a customer within its share loses no line to a pause of the server" {
  with_server(() => {
    simulate(only: [], () => {
      main_host().pause(29s)
      for _ in 0..5 {
        log("bob shop info {"x".repeat(45_000)}")
        wait(6s)
      }
    })

    wait(1s)
    expect ask("bob", "SITES")[1] == "SITE shop received=5 stored=5 shed=0 expired=0 limited=no"
  })
}

test "however the server's tasks are held up, a customer that keeps to its share loses nothing" (
  steps: [Paced; 6],
) {
  with_server(Setup { burst: 0s }, () => {
    var frozen_ms = 0
    simulate(only: [], () => {
      for step in steps {
        if frozen_ms <= 0 {
          frozen_ms = step.pause_ms
          main_host().pause(Duration.from_ms(frozen_ms))
        }

        log("bob shop info {"x".repeat(step.cost - 64)}")
        earning_ms = step.cost.ceil_div(10)
        wait(Duration.from_ms(earning_ms))
        frozen_ms -= earning_ms
      }
    })

    wait(Duration.from_ms(max(frozen_ms, 0)) + 1s)
    expect ask("bob", "SITES")[1] == "SITE shop received=6 stored=6 shed=0 expired=0 limited=no"
  })
}
