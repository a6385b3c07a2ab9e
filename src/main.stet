// A log collector that shares a byte budget fairly. README.md describes its two protocols.
import cli
import cores
import net
import system
import tasks
import server/config
import server/listener
import server/mailbox
import server/rate
import server/saved_state
import server/saved_state_disk
import ./accounts { InForce }
import ./collector { Collector }
import ./damage
import ./expiry
import ./inbox { Inbox }
import ./intake { Intake }
import ./seats { Seats }
import ./privacy
import ./reload
import ./state { database }
import ./talk
import ./trim
import ./turns

// The store stops a task whose change meets a damaged row, and outside `damage` that ends the
// server.
claim never uses saved_state.Database.change except [damage.change]

// No socket can take in this much in a second, and the limit keeps the meters' sums in range.
type ByteCount = Int where 1 <= it <= 10_000_000_000

data Options is cli.Cli {
  intake: net.Address,            // where servers send lines, over UDP
  listen: net.Address,            // where customers and operators connect, over TCP
  data: cli.File,                 // the folder that holds the logs
  accounts: cli.File,             // the customers and operators, with their tokens
  plans: cli.File?,               // the customers' weights, if they aren't all 1
  budget: ByteCount,              // the bytes to store each second, for all customers together
  burst: Duration = 10s,          // how much of its share a customer can save, up to an hour
  backlog: ByteCount = 64 << 20,  // the bytes that may wait in memory for the disk
  keep: Duration?,                // how long to keep a line, if not forever
}

fn Options.source(self) -> accounts.Source {
  accounts.Source { accounts: @accounts, plans: @plans, budget: @budget }
}

fn limits_from(options: Options) -> collector.Limits {
  if not 0s <= options.burst <= 1h { fail config.exit_error(2, "--burst has to be from 0s to 1h") }
  if options.keep is some(keep) and keep <= 0s {
    fail config.exit_error(2, "--keep has to be more than 0s")
  }

  collector.Limits { budget: options.budget, burst: options.burst, backlog: options.backlog }
}

// Returns at a shutdown.
fn serve_readers(options: Options) {
  address = options.listen
  has_listened = listener.serve(
    address.host,
    address.port,
    talk.options,
    port => Console.line("listening on {address.line_with_port(port)}"),
    connection => talk.handle_connection(edit connection, options.source()),
    talk.send_goodbye,
  )
  if not has_listened { tasks.quit(1) }
}

// At a shutdown, it saves all that has been received.
fn keep_logs(options: Options) {
  (_, is_saved) = tasks.all(
    () => tasks.cancel_when(inbox.wait_until_stopping, () => {
      _ = tasks.all(trim.serve, () => if options.keep is some(keep) { expiry.run(keep) })
    }),
    intake.run,
  )

  if not is_saved {
    fail config.exit_error(1, "some lines couldn't be saved before the shutdown")
  }
}

// Receiving has a core to itself. Whenever it pauses in a flood, the system drops datagrams with no
// regard for whose they are. Readers have one too, so that nothing they ask for holds up a save.
fn run_cores(options: Options) {
  cores.each(3, core => {
    if core == 1 {
      return inbox.fill(net.listen_udp(options.intake.host, options.intake.port))
    }

    if not inbox.wait_until_open() { return }
    if core == 0 {
      database.upkeep().run(() => keep_logs(options))
    } else {
      serve_readers(options)
      inbox.stop()
    }
  })
}

// The exit code is 2 for a bad setting, 3 if the data is in use, 4 if it's damaged, and 1 for any
// other failure.
fn main() {
  system.private_file_modes()  // so that this machine's other users can't read the logs
  options = cli.read<Options>("fairlog")
  known = accounts.load(options.source())
  limits = limits_from(options)
  with saved_state.Store = saved_state_disk.open_in(database, options.data.path()) {
    progress = intake.new(Collector(limits, known.customers, database.state().site_ids()))
    with Inbox = inbox.new(),
        Intake = take progress,
        InForce = accounts.in_force(known),
        reload.Lock = reload.new(),
        trim.Steps = mailbox.new(),
        turns.Turns = turns.new(),
        Seats = seats.new(),
        rate.Rates = rate.Meter.new() {
      run_cores(options)
    }
  }
}
