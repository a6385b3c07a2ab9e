// A token has only the role on its own line (rule 14), and nothing once it's removed (rule 10).
import sim
import tasks
import server/scenarios { checkpoint, close, wait, write_bytes, write_bytes_until, write_file }
import ../main { accounts_of, with_server, Setup }
import ./helpers { Account, ask, flood, is_closed, log, reload_with, say, sign_in }

with scenarios

// Ways to write a role. `number` is none if it isn't one of the two that exist.
table Role | word: Str    | number: Int? {
  customer | "0"          | 0
  operator | "1"          | 1
  padded   | "01"         | 1
  next     | "2"          | none
  longer   | "10"         | none
  largest  | "1073741824" | none
  negative | "-1"         | none
}

table Spacing | before: Str | between: Str | after: Str {
  plain       | ""          | " "          | "\n"
  tabs        | ""          | "\t"         | "\r\n"
  indented    | " "         | "  "         | " \n\n# ann 7 is a comment\n"
}

test "a second token with a role that doesn't exist is refused, and one with the same role isn't" {
  both = "{accounts_of(["ann"])}ops 1 token-that-is-for-C"
  with_server(Setup { accounts: both }, () => {
    log("ann shop info mine")
    expect sign_in("c", "C") == "OK 0"
    for file in [
      both.replace("1 token-that-is-for-C", "2 token-that-is-for-C"),
      "{both}\nann 9 token-that-is-for-D",
    ] {
      write_file("accounts", file)
      since = checkpoint()
      expect ask("ops", "RELOAD") == ["ERR accounts"]
      expect since.was_logged("has a role that isn't 0") and not since.was_logged("token-that-is")
      expect say("c", "LIMITED") == "OK 0\n"
      expect sign_in("d", "D") == "ERR auth, closed"
      close("d")
    }

    write_file("accounts", "{both}\nann 0 token-that-is-for-D")
    expect ask("ops", "RELOAD") == ["OK 1", "RELOADED customers=1 added=0 removed=0"]
    for token in ["ann", "D"] {
      expect ask(token, "READ shop") == ["OK 1", "LINE 1 T info mine"]
    }
  })
}

test "a file is in force only if each of its tokens has just the role on its own line" (
  added: [(Account, Role, Spacing); 2],
) {
  with_server(Setup { accounts: accounts_of(["ann"]) }, () => {
    var file = "\u{feff}# NAME ROLE TOKEN\n{accounts_of(["ann"])}"
    for i, (account, role, spacing) in added {
      words = [account.name, role.word, "token-that-is-for-{i}"]
      file.add("{spacing.before}{words.join(spacing.between)}{spacing.after}")
    }

    write_file("accounts", file)
    is_valid = added.all(((account, role, _)) => role.number == Int(account))
    expect ask("ops", "RELOAD")[0] == if is_valid { "OK 1" } else { "ERR accounts" }
    for i, (_, role, _) in added {
      expect say("new{i}", "AUTH token-that-is-for-{i}\nSITES\nLIMITED") == match role.number {
        _ if not is_valid => "ERR auth\n"
        some(0) => "OK 0\nOK 0\nERR denied\n"
        else => "OK 0\nERR denied\nOK 0\n"
      }
    }
  })
}

test "replacing a token closes its connections and frees their seats, and leaves the others" {
  with_server(Setup { accounts: "{accounts_of(["ann"])}ann 0 token-that-is-for-A" }, () => {
    tasks.each_index(63, i => { expect sign_in("a{i}", "A") == "OK 0" })
    expect sign_in("b", "ann") == "OK 0"
    write_file("accounts", "{accounts_of(["ann"])}ann 0 token-that-is-for-C")
    expect ask("ops", "RELOAD")[1] == "RELOADED customers=1 added=0 removed=0"
    tasks.each_index(63, i => { expect is_closed("a{i}") })
    expect say("b", "SITES") == "OK 0\n"
    expect sign_in("again", "A") == "ERR auth, closed"
    tasks.each_index(63, i => { expect sign_in("c{i}", "C") == "OK 0" })
    expect sign_in("c63", "C") == "ERR full, closed"
  })
}

test "a connection isn't answered once its token has another name or another role" {
  with_server(() => {
    expect sign_in("old", "bob") == "OK 0"
    expect write_bytes("old", each("", "SIT"), 1ms).bytes().is_empty()
    write_file(
      "accounts",
      "{accounts_of(["ann"])}{each("ann 0", "bob 1", "ops 1")} token-that-is-for-bob",
    )
    expect ask("ops", "RELOAD")[0] == "OK 1"
    reply = write_bytes("old", "", 1ms)
    expect reply.is_closed() and reply.bytes().is_empty()
  })
}

test "a removed token's connection is closed in the middle of a reply" {
  with_server(Setup { budget: 1_000_000 }, () => {
    flood("bob shop info", 6)
    wait(1s)
    expect sign_in("slow", "bob") == "OK 0"
    first_part = write_bytes("slow", "READ shop\n", 0s).bytes()
    expect reload_with(["ann"])[0] == "OK 1"
    rest = write_bytes("slow", "", 500ms)
    expect rest.is_closed() and first_part.size + rest.bytes().size < 200_000
  })
}

test "an operator who removes their own token gets that reply, and no other" {
  with_server(() => {
    expect sign_in("admin", "ops") == "OK 0"
    write_file("accounts", accounts_of(["ann", "bob"]).replace("for-ops", "for-new"))
    reply = simulate(only: [], () => {
      sim.set_max_delay(20ms)
      write_bytes_until("admin", "RELOAD\nSTATUS\nHELLO\n", 1s, reply => reply.is_closed())
    })

    expect reply.bytes() == "OK 1\nRELOADED customers=2 added=0 removed=0\n" and reply.is_closed()
    expect sign_in("next", "new") == "OK 0"
  })
}
