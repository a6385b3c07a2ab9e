// Takes datagrams off the socket as fast as they come, and gathers their lines into rounds.
// Nothing is shed here, since only a whole round shows who is over their share.
import net
import sockets { Datagrams }
import tasks
import server/config
import ./backlog { Arrival }
import ./lines

const round_length = 100ms
const max_bytes = 32 << 20  // A round ends early once this much has arrived.
const max_datagrams_at_once = 256
const socket_buffer_size = 64 << 20

const changed = tasks.Notify.new()
const advanced = tasks.Notify.new()

pub locked port Inbox = Held {
  add,
  count,
  counts,
  is_full,
  is_due,
  current_stage,
  advance_to,
  take_round,
}

// What has come to the socket since the server started.
pub data Counts {
  datagrams: Size = 0,
  malformed: Size = 0,
  dropped: Int? = none,  // by the system, because the socket's buffer was full. It may not say.
}

pub type Stage = starting | open | stopping | closed

// Rounds that end while the collector is busy are settled as one.
pub type Held {
  arrivals: List<Arrival> = [],
  bytes: Size = 0,
  elapsed_ms: Size = 0,
  complete_before: MonotonicTime = MonotonicTime.distant_past(),
  totals: Counts = Counts {},
  stage: Stage = :starting,
}

// The lines that came to the socket in a stretch of time.
pub data Round {
  arrivals: List<Arrival>,
  elapsed_ms: Size,
  complete_before: MonotonicTime,  // No later round has a line that came before this.
  is_last: Bool,
}

pub fn new() -> Held { Held {} }

// A round that's under way. It has read all that came before `until`, unless it's full.
data Gathered { arrivals: List<Arrival> = [], bytes: Size = 0, until: MonotonicTime }

// When the latest rounds ended, back to one whose lines have all been read.
type Ends { times: List<MonotonicTime>, socket_size: Int }

// Notes a round's end, and returns a time before which no line is still in the socket. A flood may
// never let the socket empty, but it can't hold a line back for more rounds than it has room for.
fn Ends.add(edit self, end: MonotonicTime, has_emptied_socket: Bool) -> MonotonicTime {
  if has_emptied_socket { @times.clear() }
  @times.push(end)
  if @times.size > 1 + @socket_size.ceil_div(max_bytes) { @times.remove(0) }
  @times[0]
}

fn Held.add(
  edit self,
  take arrivals: List<Arrival>,
  bytes: Size,
  elapsed_ms: Size,
  complete_before: MonotonicTime,
) {
  claim @arrivals == old @arrivals + old arrivals
  claim @elapsed_ms == old @elapsed_ms + elapsed_ms

  @bytes += bytes
  @elapsed_ms += elapsed_ms
  @complete_before = complete_before
  @arrivals.append(arrivals)
}

fn Held.count(edit self, datagrams: Size, malformed: Size, dropped: Int?) {
  @totals.datagrams += datagrams
  @totals.malformed += malformed
  @totals.dropped = dropped
}

fn Held.counts(self) -> Counts { @totals }

fn Held.is_full(self) -> Bool { @bytes >= max_bytes }

fn Held.is_due(self) -> Bool { @elapsed_ms > 0 or @is_full() or @stage is :closed }

fn Held.current_stage(self) -> Stage { @stage }

fn Held.advance_to(edit self, stage: Stage) {
  if Int(stage) > Int(@stage) { @stage = stage }
}

fn Held.take_round(edit self) -> Round {
  // Each line is in just one round, and so is each millisecond.
  claim result.arrivals == old @arrivals and @arrivals.is_empty()
  claim result.elapsed_ms == old @elapsed_ms and @elapsed_ms == 0

  @bytes = 0
  Round {
    arrivals: replace(edit @arrivals, []),
    elapsed_ms: replace(edit @elapsed_ms, 0),
    complete_before: @complete_before,
    is_last: @stage is :closed,
  }
}

// Waits for a round to end, and returns it.
pub fn next_round() -> Round {
  _ = changed.wait_until(forever, () => Inbox.is_due())
  round = Inbox.take_round()
  changed.wake_all()
  round
}

// Receives lines until `stop` is called, and then closes the inbox.
pub fn fill(socket: net.Socket) {
  // The system grants as much of this as its own limit allows, which is rmem_max on Linux.
  if Datagrams.set_option(socket, :receive_buffer, :number(socket_buffer_size)) is :failed(reason) {
    Log.line("can't enlarge the intake socket's buffer: {reason.name}")
  }

  Inbox.count(0, 0, dropped_by_system(socket))
  advance_to(:open)
  tasks.cancel_when(() => receive(socket), wait_until_stopping)
  has_failed = Inbox.current_stage() is :open and not tasks.is_canceled()
  advance_to(:closed)
  if has_failed { fail config.exit_error(1, "the intake socket failed") }
}

// Returns false if it's canceled first.
pub fn wait_until_open() -> Bool { wait_for(:open) }

// It also returns if it's canceled.
pub fn wait_until_stopping() { _ = wait_for(:stopping) }

pub fn stop() { advance_to(:stopping) }

fn advance_to(stage: Stage) {
  Inbox.advance_to(stage)
  advanced.wake_all()
  changed.wake_all()
}

fn wait_for(stage: Stage) -> Bool {
  advanced.wait_until(forever, () => Int(Inbox.current_stage()) >= Int(stage))
}

fn receive(socket: net.Socket) {
  var datagram = List<u8>()
  datagram.reserve(2 * lines.max_datagram_size)  // Receiving is faster with room to spare.
  start = Clock.monotonic()
  var until = start, is_open = true
  var ends = Ends { times: [MonotonicTime.distant_past()], socket_size: most_held_by(socket) }
  while is_open and changed.wait_until(forever, () => not Inbox.is_full()) {
    var round = Gathered { until }
    is_open = tasks.limit_waits(round_length, () => round.gather(socket, edit datagram))
      and not tasks.is_canceled()
    elapsed_ms = (round.until - start).ms() - (until - start).ms()
    complete_before = ends.add(round.until, has_emptied_socket: round.bytes < max_bytes)
    Inbox.add(take round.arrivals, round.bytes, elapsed_ms, complete_before)
    until = round.until
    changed.wake_all()
  }
}

// Reads until its time is up, and then empties the socket. A line that was left there, as after a
// pause, would miss the round whose income pays for it. Returns false if the socket fails.
fn Gathered.gather(edit self, socket: net.Socket, edit datagram: List<u8>) -> Bool {
  while @bytes < max_bytes {
    datagram.clear()
    received = Udp.receive(socket, edit datagram, lines.max_datagram_size)
    @until = Clock.monotonic()
    match received {
      :ok(_, _) => {}
      :timed_out | :canceled => {
        if Udp.receive_now(socket, edit datagram, lines.max_datagram_size) is not :ok(_, _) {
          return true
        }
      }
      :refused | :closed | :malformed => return false
    }

    @add_waiting(socket, edit datagram)
  }

  true
}

// Adds the line in `datagram`, and those of the datagrams that are right behind it.
fn Gathered.add_waiting(edit self, socket: net.Socket, edit datagram: List<u8>) {
  at = Clock.now()
  var count = 0, malformed = 0
  loop {
    if lines.parse(datagram) is some(line) {
      @arrivals.push(Arrival { at, line })
    } else {
      malformed += 1
    }

    count += 1

    // A malformed datagram counts too, or a flood of them could keep the round from ending.
    @bytes += lines.line_overhead + datagram.size
    datagram.clear()
    if count == max_datagrams_at_once
        or Udp.receive_now(socket, edit datagram, lines.max_datagram_size) is not :ok(_, _) {
      break
    }
  }

  Inbox.count(count, malformed, dropped_by_system(socket))
}

// Linux gives a buffer twice the size that it grants.
fn most_held_by(socket: net.Socket) -> Int {
  granted = Datagrams.get_option(socket, :receive_buffer)
  2 * if granted is :ok(:number(size)) { size } else { socket_buffer_size }
}

fn dropped_by_system(socket: net.Socket) -> Int? {
  if Datagrams.get_option(socket, :dropped) is :ok(:number(count)) { count } else { none }
}
