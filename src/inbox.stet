// Takes datagrams off the socket as fast as they come, and holds their lines for the next round.
// Nothing is shed here, since only a whole round shows who is over their share.
import net
import sockets { Datagrams }
import tasks
import ./backlog { Arrival }
import ./lines

const max_bytes = 16 << 20  // A round ends early once this much has arrived.
const max_datagrams_at_once = 256

const changed = tasks.Notify.new()

pub locked port Inbox = Held { add, is_full, is_due, close, take_round, counts }

// What has come to the socket since the server started.
pub data Counts {
  datagrams: Size = 0,
  malformed: Size = 0,
  dropped: Int? = none,  // by the system, because the socket's buffer was full. It may not say.
}

pub type Held {
  arrivals: List<Arrival> = [],
  bytes: Size = 0,
  totals: Counts = Counts {},
  is_closed: Bool = false,
}

pub data Round { arrivals: List<Arrival>, is_last: Bool }

pub fn new() -> Held { Held {} }

fn size_of(line: lines.Line) -> Size { line.cost() + line.customer.size + line.site.size }

fn Held.add(edit self, take arrivals: List<Arrival>, datagrams: Size, dropped: Int?) {
  @totals.datagrams += datagrams
  @totals.malformed += datagrams - arrivals.size
  @totals.dropped = dropped
  @bytes += arrivals.sum(arrival => size_of(arrival.line))
  @arrivals.append(arrivals)
}

fn Held.counts(self) -> Counts { @totals }

fn Held.is_full(self) -> Bool { @bytes >= max_bytes }

fn Held.is_due(self) -> Bool { @is_full() or @is_closed }

fn Held.close(edit self) { @is_closed = true }

fn Held.take_round(edit self) -> Round {
  @bytes = 0
  Round { arrivals: replace(edit @arrivals, []), is_last: @is_closed }
}

// Waits for at most `length`, and returns what has arrived since the last round.
pub fn next_round(length: Duration) -> Round {
  _ = changed.wait_until(length, () => Inbox.is_due())
  round = Inbox.take_round()
  changed.wake_all()
  round
}

// Receives lines until it's canceled, and then closes the inbox.
pub fn fill(socket: net.Socket) {
  Inbox.add([], 0, dropped_by_system(socket))
  var datagram = List<u8>()
  while changed.wait_until(forever, () => not Inbox.is_full()) {
    datagram.clear()
    if Udp.receive(socket, edit datagram, lines.max_datagram_size) is not :ok(_, _) { break }
    add_waiting(socket, edit datagram)
    if Inbox.is_full() { changed.wake_all() }
  }

  Inbox.close()
  changed.wake_all()
}

// Adds the line in `datagram`, and those of the datagrams that are right behind it.
fn add_waiting(socket: net.Socket, edit datagram: List<u8>) {
  at = Clock.now()
  var arrivals = List<Arrival>(), count = 0
  loop {
    if lines.parse(datagram) is some(line) { arrivals.push(Arrival { at, line }) }
    count += 1
    datagram.clear()
    if count == max_datagrams_at_once
        or Udp.receive_now(socket, edit datagram, lines.max_datagram_size) is not :ok(_, _) {
      break
    }
  }

  Inbox.add(arrivals, count, dropped_by_system(socket))
}

fn dropped_by_system(socket: net.Socket) -> Int? {
  if Datagrams.get_option(socket, :dropped) is :ok(:number(count)) { count } else { none }
}
