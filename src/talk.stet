// Handles one reader's connection: it reads each command, and sends the reply.
import net
import tasks
import server/listener
import ./accounts { Session, Source }
import ./commands { Command }
import ./seats { Seats }
import ./turns

const max_command_size = 1_024
const reply_memory = 4 << 20      // enough to build a page in which every byte is escaped
const last_reply_timeout = 500ms  // A removed token's connection has to close within a second.

pub const options: listener.Options = listener.Options { idle_timeout: 5m, shutdown_timeout: 4s }

fn parse_token(line: [u8]) -> Text? {
  ["AUTH", token] = (try line.utf8()).words().list()[..] else return none
  token
}

pub fn handle_connection(edit connection: listener.Connection, source: Source) {
  connection.mark_idle()  // A shutdown doesn't wait for a connection that is between requests.
  token =
    parse_token(connection.read_line(max_command_size)) else return connection.send("ERR auth\n")
  session = accounts.sign_in(connection.socket, token) else return connection.send("ERR auth\n")
  _seat = Seats.take_seat(session.account) else return connection.send("ERR full\n")
  tasks.cancel_when(
    () => answer_commands(edit connection, session, source),
    () => session.wait_until_invalid(),
  ) catch reason {
    // An ordinary close would wait in line behind the rest of a reply that the system still holds.
    is_cut_off = not session.is_valid() and Net.unacked_bytes(connection.socket) > 0
    fail if is_cut_off { listener.EndReason.aborted } else { reason }
  }
}

fn answer_commands(edit connection: listener.Connection, session: Session, source: Source) {
  // A command is only run if its token was found to be in force after the command had been read.
  claim before commands.run(_, _, _) { last Session.is_valid returned true }

  connection.send(commands.listing([]))
  loop {
    connection.mark_idle()
    line = connection.read_line(max_command_size)
    if not session.is_valid() { fail listener.EndReason.aborted }

    // A bad line closes the connection, since the client may be speaking some other protocol.
    command = commands.parse(line) else return connection.send("ERR unknown\n")
    match reply_to(edit connection, session, command, source) {
      :ordinary(reply) => connection.send(reply)
      :last(reply) => return send_last_reply(edit connection, reply)
    }
  }
}

type Reply = ordinary(Text) | last(Text)

fn reply_to(
  edit connection: listener.Connection,
  session: Session,
  command: Command,
  source: Source,
) -> Reply {
  caller = session.caller
  match command {
    :trim(_, _) =>
      :ordinary(out_of_turn(edit connection, "trim", () => commands.run(caller, command, source)))
    :reload => {
      reply = out_of_turn(edit connection, "read", () => commands.run(caller, command, source))

      // An operator who has just removed their own token is still told so.
      if session.is_valid() { :ordinary(reply) } else { :last(reply) }
    }
    else => :ordinary(make_reply(edit connection, "read", () => {
      turns.in_turn(session.account, () => commands.run(caller, command, source))
    }))
  }
}

// This is for a command that mostly waits. Earlier replies needn't wait for it, nor the account's
// other commands.
fn out_of_turn<E: Shown>(
  edit connection: listener.Connection,
  verb: Literal,
  run: fn() -> Text fails E,
) -> Text {
  connection.flush()
  make_reply(edit connection, verb, run)
}

// If the command fails, the reply is `ERR down`, and `verb` says what couldn't be done to the logs.
fn make_reply<E: Shown>(
  edit connection: listener.Connection,
  verb: Literal,
  run: fn() -> Text fails E,
) -> Text {
  connection.reserve_memory(reply_memory)
  run() catch e {
    if tasks.is_canceled() { fail listener.EndReason.aborted }
    Log.line("can't {verb} the logs: {e}")
    "ERR down\n"
  }
}

// The token is gone, so this task is being canceled.
fn send_last_reply(edit connection: listener.Connection, reply: Str) {
  tasks.uncanceled(last_reply_timeout, () => {
    connection.send(reply)
    connection.flush()
  })
}

pub fn send_goodbye(socket: net.Conn, reason: listener.EndReason) {
  match reason {
    :full => _ = Net.write(socket, "ERR full\n")
    :draining | :idle | :too_long | :stopped(_) | :closed | :aborted => {}
  }
}
