// Takes datagrams off the socket as fast as they come, and holds their lines for the next round.
// Nothing is shed here, since only a whole round shows who is over their share.
import net
import sockets { Datagrams }
import tasks
import server/config
import ./backlog { Arrival }
import ./lines

const max_bytes = 32 << 20  // A round ends early once this much has arrived.
const max_datagrams_at_once = 256
const socket_buffer_size = 64 << 20

const changed = tasks.Notify.new()
const advanced = tasks.Notify.new()

pub locked port Inbox = Held { add, counts, is_full, is_due, current_stage, advance_to, take_round }

// What has come to the socket since the server started.
pub data Counts {
  datagrams: Size = 0,
  malformed: Size = 0,
  dropped: Int? = none,  // by the system, because the socket's buffer was full. It may not say.
}

pub type Stage = starting | open | stopping | closed

pub type Held {
  arrivals: List<Arrival> = [],
  bytes: Size = 0,
  totals: Counts = Counts {},
  stage: Stage = :starting,
}

pub data Round { arrivals: List<Arrival>, is_last: Bool }

pub fn new() -> Held { Held {} }

fn size_of(line: lines.Line) -> Size { line.cost() + line.customer.size + line.site.size }

fn Held.add(edit self, take arrivals: List<Arrival>, datagrams: Size, dropped: Int?) {
  claim @arrivals == old @arrivals + old arrivals

  @totals.datagrams += datagrams
  @totals.malformed += datagrams - arrivals.size
  @totals.dropped = dropped
  @bytes += arrivals.sum(arrival => size_of(arrival.line))
  @arrivals.append(arrivals)
}

fn Held.counts(self) -> Counts { @totals }

fn Held.is_full(self) -> Bool { @bytes >= max_bytes }

fn Held.is_due(self) -> Bool { @is_full() or @stage is :closed }

fn Held.current_stage(self) -> Stage { @stage }

fn Held.advance_to(edit self, stage: Stage) {
  if Int(stage) > Int(@stage) { @stage = stage }
}

fn Held.take_round(edit self) -> Round {
  // Each line is in just one round.
  claim result.arrivals == old @arrivals and @arrivals.is_empty()

  @bytes = 0
  Round { arrivals: replace(edit @arrivals, []), is_last: @stage is :closed }
}

// Waits for at most `length`, and returns what has arrived since the last round.
pub fn next_round(length: Duration) -> Round {
  _ = changed.wait_until(length, () => Inbox.is_due())
  round = Inbox.take_round()
  changed.wake_all()
  round
}

// Receives lines until `stop` is called, and then closes the inbox.
pub fn fill(socket: net.Socket) {
  // The system grants as much of this as its own limit allows, which is rmem_max on Linux.
  if Datagrams.set_option(socket, :receive_buffer, :number(socket_buffer_size)) is :failed(reason) {
    Log.line("can't enlarge the intake socket's buffer: {reason.name}")
  }

  Inbox.add([], 0, dropped_by_system(socket))
  advance_to(:open)
  tasks.cancel_when(() => receive(socket), () => { _ = wait_for(:stopping) })
  has_failed = Inbox.current_stage() is :open and not tasks.is_canceled()
  advance_to(:closed)
  if has_failed { fail config.exit_error(1, "the intake socket failed") }
}

// Returns false if it's canceled first.
pub fn wait_until_open() -> Bool { wait_for(:open) }

pub fn stop() { advance_to(:stopping) }

fn advance_to(stage: Stage) {
  Inbox.advance_to(stage)
  advanced.wake_all()
  changed.wake_all()
}

fn wait_for(stage: Stage) -> Bool {
  advanced.wait_until(forever, () => Int(Inbox.current_stage()) >= Int(stage))
}

fn receive(socket: net.Socket) {
  var datagram = List<u8>()
  datagram.reserve(2 * lines.max_datagram_size)  // Receiving is faster with room to spare.
  while changed.wait_until(forever, () => not Inbox.is_full()) {
    datagram.clear()
    if Udp.receive(socket, edit datagram, lines.max_datagram_size) is not :ok(_, _) { return }
    add_waiting(socket, edit datagram)
    if Inbox.is_full() { changed.wake_all() }
  }
}

// Adds the line in `datagram`, and those of the datagrams that are right behind it.
fn add_waiting(socket: net.Socket, edit datagram: List<u8>) {
  at = Clock.now()
  var arrivals = List<Arrival>(), count = 0
  loop {
    if lines.parse(datagram) is some(line) { arrivals.push(Arrival { at, line }) }
    count += 1
    datagram.clear()
    if count == max_datagrams_at_once
        or Udp.receive_now(socket, edit datagram, lines.max_datagram_size) is not :ok(_, _) {
      break
    }
  }

  Inbox.add(arrivals, count, dropped_by_system(socket))
}

fn dropped_by_system(socket: net.Socket) -> Int? {
  if Datagrams.get_option(socket, :dropped) is :ok(:number(count)) { count } else { none }
}
