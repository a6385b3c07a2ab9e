// A reload changes the customers and their plans, and loses no line (rule 9).
import tasks
import server/scenarios { checkpoint, main_host, remove_file, wait, write_file }
import ../main { accounts_of, with_server, Setup }
import ./helpers { WebHost, ask, log, outline, reload_with, say, sign_in, total_of }

with scenarios

test "a customer is added while its neighbor goes on sending, and stays signed in" {
  with_server(() => {
    expect sign_in("old", "bob") == "OK 0"
    _ = tasks.all(
      () => {
        log("cy shop info early")
        expect reload_with(["ann", "bob", "cy"])
          == ["OK 1", "RELOADED customers=3 added=1 removed=0"]
        status = ask("ops", "STATUS")[1]
        expect status.contains(" share=6666 ") and status.contains(" unknown_customer=1 ")
        log("cy shop info first")
        wait(1s)
        expect ask("cy", "READ shop") == ["OK 1", "LINE 1 T info first"]
      },
      () => {
        host = WebHost()
        for _ in 0..100 {
          host.send("bob blog info", 1, 200)
          _ = tasks.sleep(50ms)
        }
      },
    )

    wait(1s)
    expect say("old", "SITES")
      == "OK 1\nSITE blog received=100 stored=100 shed=0 expired=0 limited=no\n"
  })
}

test "a removed customer's earlier lines are saved, and its log carries on when it's back" {
  with_server(() => {
    expect sign_in("admin", "ops") == "OK 0"
    write_file("accounts", accounts_of(["ann"]))
    _ = tasks.sleep(25ms * each(0..4))  // The lines come at any point in a round.
    WebHost().send("bob blog info", 3, 100)
    expect say("admin", "RELOAD") == "OK 1\nRELOADED customers=1 added=0 removed=1\n"
    expect sign_in("gone", "bob") == "ERR auth, closed"
    for _ in 0..2 { log("bob blog info late") }

    wait(1s)
    expect ask("ops", "STATUS")[1].contains(" unknown_customer=2 ")
    expect ask("ops", "SITES bob")[1] == "SITE blog received=3 stored=3 shed=0 expired=0 limited=no"
    expect reload_with(["ann", "bob"])[1] == "RELOADED customers=2 added=1 removed=0"
    log("bob blog info back")
    wait(1s)
    expect outline("bob", "blog")
      == ["LINE 1 T info", "LINE 2 T info", "LINE 3 T info", "LINE 4 T info back"]
  })
}

test "a name's logs pass to its next token, and go on expiring once it's removed" {
  with_server(Setup { budget: 1_000, keep: 30s }, () => {
    log("bob blog info one")
    expect reload_with(["ann"])[1] == "RELOADED customers=1 added=0 removed=1"
    write_file("accounts", "{accounts_of(["ann"])}bob 0 token-that-is-for-new")
    expect ask("ops", "RELOAD")[1] == "RELOADED customers=2 added=1 removed=0"
    expect ask("new", "READ blog") == ["OK 1", "LINE 1 T info one"]
    expect reload_with(["ann"])[1] == "RELOADED customers=1 added=0 removed=1"
    wait(45s)
    expect ask("ops", "SITES bob")[1] == "SITE blog received=1 stored=0 shed=0 expired=1 limited=no"
  })
}

test "a smaller plan's savings are cut down at once, and a larger plan's have to be saved up" {
  with_server(Setup { plans: "ann 9", budget: 100_000 }, () => {
    expect reload_with(["ann", "bob"], "bob 9")[1] == "RELOADED customers=2 added=0 removed=0"
    host = WebHost()
    for name in ["ann", "bob"] { host.send("{name} shop info", 500, 1_000) }

    wait(30s)
    stored = total_of("stored", "bob")
    expect 100 <= total_of("stored", "ann") <= 211 and 100 <= stored <= 310
    host.send("bob shop info", 900, 1_000)
    wait(1s)
    expect total_of("stored", "bob") == stored + 900
  })
}

test "lines that waited in the socket through a pause are settled before a reload" {
  with_server(() => {
    expect sign_in("admin", "ops") == "OK 0"
    write_file("accounts", accounts_of(["ann"]))
    simulate(only: [], () => {
      main_host().pause(3s)
      for _ in 0..3 { log("bob blog info early") }

      wait(1s)
      expect say("admin", "RELOAD").ends_with("removed=1\n")
      log("bob blog info late")
    })

    wait(1s)
    expect total_of("stored", "bob") == 3
      and ask("ops", "STATUS")[1].contains(" unknown_customer=1 ")
  })
}

test "a reload of files that won't do changes nothing, and says why" {
  with_cy = accounts_of(["ann", "bob", "cy"])
  (file, plans, reason) = each<(Text, Text?, Text)>(
    (with_cy, "cy 0", "needs a weight"),
    (with_cy, "cy 1001", "needs a weight"),
    (with_cy, "ops 2", "doesn't name a customer"),
    (with_cy, "cy 1000\nbob 1000", "total weight"),
    (with_cy, none, "can't read the plans file"),
    (with_cy.replace("ops 1", "ops 0"), "cy 2", "has no operator"),
    ("{with_cy}cy 1 token-with-a-second-role", "", "needs one role"),
    ("", "", "the file is empty"),
  )
  with_server(Setup { plans: "", budget: 2_000 }, () => {
    expect sign_in("admin", "ops") == "OK 0"
    shares = say("admin", "SHARES")
    write_file("accounts", file)
    if plans is some(text) { write_file("plans", text) } else { remove_file("plans") }
    since = checkpoint()
    expect say("admin", "RELOAD") == "ERR accounts\n" and since.was_logged(reason)
    expect say("admin", "SHARES") == shares
    expect sign_in("new", "cy") == "ERR auth, closed"
    expect reload_with(["ann", "bob", "cy"])[1] == "RELOADED customers=3 added=1 removed=0"
  })
}

test "a customer can't reload" {
  with_server(() => {
    write_file("accounts", accounts_of(["ann"]))
    expect ask("ann", "RELOAD") == ["ERR denied"]
    expect sign_in("bob", "bob") == "OK 0"
  })
}

test "simultaneous reloads take turns, and a token that signs in meanwhile doesn't outlast them" {
  with_server(() => {
    for i in 0..3 { expect sign_in("admin{i}", "ops") == "OK 0" }

    write_file("accounts", accounts_of(["ann", "cy"]))
    replies = simulate(only: [], () => tasks.map_index(4, i => {
      if i < 3 { say("admin{i}", "RELOAD") } else { sign_in("late", "bob") }
    }))

    expect replies[..3].sorted() == [
      "OK 1\nRELOADED customers=2 added=0 removed=0\n",
      "OK 1\nRELOADED customers=2 added=0 removed=0\n",
      "OK 1\nRELOADED customers=2 added=1 removed=1\n",
    ]
    expect replies[3].ends_with(", closed") or say("late", "SITES") == ""
  })
}
