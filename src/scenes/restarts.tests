// What's left of the logs after a shutdown or a crash (rule 3).
import server/scenarios { checkpoint, send_sigterm, set_disk_fault, start, wait, write_file }
import ../main { accounts_of, with_server, Setup }
import ./helpers { ask, flood, lines_in_markers, log, outline, say, send_long_lines, sign_in }

with scenarios

test "a shutdown saves the round that's under way" {
  with_server(() => {
    since = checkpoint()
    log("ann shop info last")
    send_sigterm()
    expect since.exit_codes() == [0] and checkpoint().at - since.at < 1000
    start([])
    expect outline("ann", "shop") == ["LINE 1 T info last"]
  })
}

test "a shutdown that can't save its lines says so" {
  with_server(() => {
    set_disk_fault(:full)
    since = checkpoint()
    log("ann shop info lost")
    send_sigterm()
    expect since.exit_codes() == [1] and since.was_logged("couldn't be saved")
  })
}

test "a restart keeps who is limited, starts the counts again, and gives full credit" {
  with_server(Setup { accounts: accounts_of(["ann"]), budget: 1_000 }, () => {
    send_long_lines(["info", "info", "info", "err", "debug"])
    expect sign_in("before", "ops") == "OK 0"
    limited = say("before", "LIMITED")
    expect limited.starts_with("OK 1\nCUSTOMER ann sites=1 loudest=shop shed=3 ")
    send_sigterm()
    start([])
    expect sign_in("after", "ops") == "OK 0" and say("after", "LIMITED") == limited
    expect ask("ops", "STATUS")[1].contains(" datagrams=0 ")
    send_long_lines(["info", "info", "info"])
    expect ask("ann", "SITES")[1] == "SITE shop received=8 stored=4 shed=4 expired=0 limited=yes"
    expect ask("ops", "LIMITED")[1] == "CUSTOMER ann sites=1 loudest=shop shed=4 since=T last=T"
  })
}

test "the server starts again with no operator, and then nobody can reload it" {
  with_server(Setup { accounts: accounts_of(["ann"]), budget: 1_000 }, () => {
    log("ann shop info one")
    send_sigterm()
    write_file("accounts", "ann 0 token-that-is-for-ann\n")
    start([])
    expect ask("ann", "READ shop") == ["OK 1", "LINE 1 T info one"]
    expect ask("ann", "RELOAD") == ["ERR denied"]
  })
}

test "a backlog of several batches is saved once and in order, and a restart frees no site" {
  with_server(Setup { budget: 1_000_000 }, () => {
    set_disk_fault(:full)
    log("ann shop info 0")
    wait(1s)
    for i in 1..1_000 { log("ann site{i} info x") }

    for i in 1..=1_010 { log("ann more info {i}") }

    set_disk_fault(:ok)
    send_sigterm()
    start([])
    log("ann more info 1011")
    wait(1s)
    rows = ask("ann", "READ *")[1..] + ask("ann", "READ * 1000")[1..]
    expect rows == List.filled_by(1_011, i => "LINE {i + 1} T info more {i + 1}")
    expect ask("ann", "SITES").count(row => row.contains(" received=1 stored=1 ")) == 1_000
  })
}

test "whatever fails, the account adds up, no line counts twice, and only a crash loses one" {
  with_server(() => {
    log("ann shop info before")
    wait(1s)
    since = checkpoint()

    // No server can tell that the network has lost a datagram, or has repeated one.
    simulate(except: [:lost_request, :late_request], () => {
      flood("ann shop info", 6)
      wait(1s)
    })

    wait(10s)
    rows = outline("ann", "shop")
    expect rows[0] == "LINE 1 T info before"
    stored = rows.count(row => row.starts_with("LINE"))
    shed = lines_in_markers(rows)
    expect ask("ann", "SITES")[1]
      .starts_with("SITE shop received={stored + shed} stored={stored} shed={shed} ")
    expect stored + shed <= 7
    has_restarted = since.output().contains("listening")
    if not has_restarted { expect stored + shed == 7 }
  })
}
