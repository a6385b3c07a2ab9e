// Moves lines from the inbox to the disk. Rounds and saving are separate tasks, so a slow disk
// doesn't hold up the rounds.
import backoff
import tasks
import ./budget { Weight }
import ./collector { Changes, Collector, Plan }
import ./damage
import ./inbox
import ./pace { ExpiryEvent, Pace }
import ./queue { Batch }
import ./state { database }

const stall_timeout = 10s  // how long a shutdown waits for a disk that saves nothing

const settled = tasks.Notify.new()
const saved = tasks.Notify.new()

pub locked port Intake = Progress {
  settle,
  has_settled,
  set_customers,
  has_work,
  take_batches,
  finish_save,
  is_idle,
  is_finished,
  set_failing,
  note_expiry,
  status,
  plans,
  plan_of,
}

pub type Progress {
  collector: Collector,
  batches: List<Batch> = [],  // those of the save that's under way, until its task takes them
  settled_before: MonotonicTime = MonotonicTime.distant_past(),
  is_saving: Bool = false,
  has_last_round: Bool = false,
  is_failing: Bool = false,
  pace: Pace = :resting,
}

pub data Status { share: Size, unknown_customer_lines: Size, is_failing: Bool }

pub fn new(take collector: Collector) -> Progress { Progress { collector } }

fn Progress.settle(edit self, take round: inbox.Round) {
  @has_last_round = round.is_last
  @settled_before = round.complete_before
  @collector.settle(take round.arrivals, round.elapsed_ms)

  // If this were left to the saving task, the next round could find an idle disk behind.
  @start_save_if_idle()
}

fn Progress.has_settled(self, time: MonotonicTime) -> Bool { time < @settled_before }

fn Progress.set_customers(edit self, customers: Map<Text, Weight>) -> Changes {
  @collector.set_customers(customers)
}

fn Progress.start_save_if_idle(edit self) {
  if @is_saving { return }

  // At a shutdown expiry has stopped, and nothing may be left for later.
  has_time_for_extras = @has_last_round or not @pace.is_step_due()
  @batches.append(@collector.take_next_save(has_time_for_extras))
  @is_saving = not @batches.is_empty()
  @pace = @pace.after_saving(@batches)
}

fn Progress.finish_save(edit self) {
  @is_saving = false
  @start_save_if_idle()
}

fn Progress.note_expiry(edit self, event: ExpiryEvent) {
  @pace = @pace.after(event)
  @start_save_if_idle()
}

fn Progress.has_work(self) -> Bool { @is_saving or @has_last_round }

fn Progress.take_batches(edit self) -> List<Batch> { replace(edit @batches, []) }

fn Progress.is_idle(self) -> Bool { not @is_saving }

fn Progress.is_finished(self) -> Bool { @has_last_round and not @is_saving }

fn Progress.set_failing(edit self, is_failing: Bool) { @is_failing = is_failing }

fn Progress.status(self) -> Status {
  Status {
    share: @collector.unit_share,
    unknown_customer_lines: @collector.unknown_customer_lines,
    is_failing: @is_failing,
  }
}

fn Progress.plans(self) -> List<Plan> { @collector.plans() }

fn Progress.plan_of(self, customer: Str) -> Plan? { @collector.plan_of(customer) }

// Waits until every line that had come to the socket by this time is settled. Returns false if it's
// canceled first.
pub fn wait_until_settled(time: MonotonicTime) -> Bool {
  settled.wait_until(forever, () => Intake.has_settled(time))
}

// Waits until no lines are being saved, but no longer than `timeout`.
pub fn wait_until_idle(timeout: Duration) { _ = saved.wait_until(timeout, () => Intake.is_idle()) }

// Extra lines may have been waiting for this.
pub fn note_expiry(event: ExpiryEvent) {
  Intake.note_expiry(event)
  settled.wake_all()
}

// Runs until the inbox is closed. Returns whether all that it held was saved.
pub fn run() -> Bool {
  tasks.cancel_when(save_backlog, () => {
    settle_rounds()
    wait_for_stall()
  })
}

// Returns once no batch has been saved for a while, or when it's canceled.
fn wait_for_stall() {
  loop {
    last_batch = database.state().last_batch
    if tasks.sleep(stall_timeout) is not :woke or database.state().last_batch == last_batch {
      return
    }
  }
}

fn settle_rounds() {
  loop {
    round = inbox.next_round()
    is_last = round.is_last
    Intake.settle(round)
    settled.wake_all()
    if is_last or tasks.is_canceled() { return }
  }
}

// Returns false if it was canceled before the last round was saved.
fn save_backlog() -> Bool {
  var number = database.state().last_batch
  while not Intake.is_finished() {
    if not settled.wait_until(forever, () => Intake.has_work()) { return false }
    for batch in take Intake.take_batches() {
      number += 1
      if not save(number, batch) { return false }
    }

    Intake.finish_save()
    saved.wake_all()
  }

  true
}

// Tries until the batch is saved, or returns false if it's canceled first.
fn save(number: Int, batch: Batch) -> Bool {
  var retries = backoff.Backoff(max_attempts: Int.max_value(), max_delay: 2s)
  loop {
    damage.save_batch(number, batch) catch e {
      Log.line("can't save lines: {e}")
      Intake.set_failing(true)
      if retries.wait() { continue }
      return false
    }

    Intake.set_failing(false)
    return true
  }
}
