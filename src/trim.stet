// Removes the start of a log, when its customer asks for that.
import error
import server/mailbox
import server/rules
import ./entries { SiteId }
import ./intake
import ./state { database }

// Intake waits while a change is made.
const max_entries_at_once = 2_000
const max_bytes_at_once = 4 << 20

const max_wait_for_intake = 200ms  // A trim has to end even if the disk never catches up.

// Trims take turns at each step, so however many there are, a save waits for just one step. The
// steps are taken on the core that saves, where busy readers can't drag one out.
pub locked port Steps = mailbox.Mailbox<(SiteId, Int), error.Error?>

// Returns the site's `expired` once the trim is saved, or none if it hasn't received that many
// lines. It goes by what's on disk, so it never confirms lines that someone else is still removing.
pub fn run(id: SiteId, number: Int) -> Size? {
  // It leaves the customer's credit alone.
  claim never uses intake.Intake

  loop {
    site = database.state().account(id)
    if number > site.received { return none }
    if number <= site.expired { return site.expired }
    if mailbox.call(Steps, (id, number)) is some(failure) { fail failure }
  }
}

// Runs until it's canceled.
pub fn serve() {
  claim never uses intake.Intake except [intake.wait_until_idle]

  mailbox.serve(Steps, ((id, number)) => {
    take_step(id, number) catch e { return e }
    none
  })
}

// Lines are saved first, or a trim could put the disk behind and have a neighbor's lines shed.
fn take_step(id: SiteId, number: Int) {
  intake.wait_until_idle(max_wait_for_intake)
  database.change(rules.no_caller(), (state, tx) => {
    tx.allow_when_full()
    state.trim(id, number, max_entries_at_once, max_bytes_at_once)
  })
}
