// Handles one reader's connection: it reads each command, and sends the reply.
import net
import server/listener
import server/store
import ./accounts { Accounts, Caller }
import ./entries { Entry, SiteId }
import ./lines
import ./state { database, Site }

const max_command_size = 1_024

pub const options: listener.Options = listener.Options { idle_timeout: 5m, shutdown_timeout: 4s }

type Command = read_log(site: Text, after: Size) | list_sites

fn parse_command(line: [u8]) -> Command? {
  match (try line.utf8()).words().list() {
    ["READ", site] => :read_log(site, 0)
    ["READ", site, after] => :read_log(site, try Size.of(try after.parse_digits(10)))
    ["SITES"] => :list_sites
    else => none
  }
}

fn parse_token(line: [u8]) -> Text? {
  ["AUTH", token] = (try line.utf8()).words().list()[..] else return none
  token
}

pub fn handle_connection(edit connection: listener.Connection, accounts: Accounts) {
  connection.mark_idle()  // A shutdown doesn't wait for a connection that is between requests.
  token =
    parse_token(connection.read_line(max_command_size)) else return connection.send("ERR auth\n")
  caller = accounts.sign_in(connection.socket, token) else return connection.send("ERR auth\n")
  connection.send(listing([]))
  loop {
    connection.mark_idle()
    line = connection.read_line(max_command_size)

    // A bad line closes the connection, since the client may be speaking some other protocol.
    command = parse_command(line) else return connection.send("ERR unknown\n")
    reply = run_command(caller, command) catch e {
      Log.line("can't read the logs: {e}")
      "ERR down\n"
    }

    connection.send(reply)
  }
}

fn run_command(caller: Caller, command: Command) -> Text {
  match (caller, command) {
    (:customer(customer), :read_log(site, after)) => {
      id: SiteId = (customer, site)
      page = store.read_state(database.state(), state => state.page(id, after))
      listing(page.map(((number, entry)) => entry_row(number, entry)))
    }
    (:customer(customer), :list_sites) => {
      listing(database.state().sites_of(customer).map(((id, site)) => site_row(id, site)))
    }
    else => "ERR denied\n"
  }
}

fn listing(rows: [Text]) -> Text {
  var reply = "OK {rows.size}\n"
  for row in rows { reply.add("{row}\n") }

  reply
}

fn entry_row(number: Int, entry: Entry) -> Text {
  match entry {
    :line(at, severity, message) => "LINE {number} {at} {severity.name} {lines.escape(message)}"
    :gap(gap) => {
      "GAP {number} count={gap.count} reason={gap.reason.name} worst={gap.worst.name} "
        + "from={gap.first} to={gap.last}"
    }
  }
}

fn site_row(id: SiteId, site: Site) -> Text {
  "SITE {id.1} received={site.received} stored={site.received - site.shed} shed={site.shed}"
}

pub fn send_goodbye(socket: net.Conn, reason: listener.EndReason) {
  match reason {
    :full => _ = Net.write(socket, "ERR full\n")
    :draining | :idle | :too_long | :stopped(_) | :closed | :aborted => {}
  }
}
