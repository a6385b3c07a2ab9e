// A log collector that shares a byte budget fairly. README.md describes its two protocols.
import cli
import net
import system
import tasks
import server/listener
import server/rate
import server/saved_state
import server/saved_state_disk
import ./accounts { Accounts }
import ./intake
import ./state { database }
import ./talk

data Options is cli.Cli {
  intake: net.Address,  // where servers send lines, over UDP
  listen: net.Address,  // where customers and operators connect, over TCP
  data: cli.File,       // the folder that holds the logs
  accounts: cli.File,   // the customers and operators, with their tokens
}

// Returns at a shutdown.
fn serve_readers(address: net.Address, known: Accounts) {
  has_listened = listener.serve(
    address.host,
    address.port,
    talk.options,
    port => Console.line("listening on {address.line_with_port(port)}"),
    connection => talk.handle_connection(edit connection, known),
    talk.send_goodbye,
  )
  if not has_listened { tasks.quit(1) }
}

// The exit code is 2 for a bad setting, 3 if the data is in use, 4 if it's damaged, and 1 for any
// other failure.
fn main() {
  system.private_file_modes()  // so that this machine's other users can't read the logs
  options = cli.read<Options>("fairlog")
  known = accounts.load(options.accounts.path())
  with saved_state.Store = saved_state_disk.open_in(database, options.data.path()),
      rate.Rates = rate.Meter.new() {
    database.upkeep().run(() => {
      socket = net.listen_udp(options.intake.host, options.intake.port)
      tasks.cancel_when(
        () => serve_readers(options.listen, known),
        () => intake.run(socket, known.customers),
      )
    })
  }
}
