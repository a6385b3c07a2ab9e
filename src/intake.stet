// Takes lines from the UDP socket, and saves them.
import net
import server/rules
import ./entries { SiteId }
import ./lines
import ./state { database }

// Returns once it's canceled.
pub fn run(socket: net.Socket, customers: Set<Text>) {
  loop {
    var datagram = List<u8>()
    :ok(_, _) = Udp.receive(socket, edit datagram, lines.max_datagram_size) else return
    line = lines.parse(datagram) else continue
    if not customers.has(line.customer) { continue }
    database.change(rules.no_caller(), (state, tx) => {
      id: SiteId = (line.customer, line.site)
      state.append(id, [:line(tx.now, line.severity, line.message)])
    }) catch e {
      Log.line("can't save a line: {e}")
    }
  }
}
