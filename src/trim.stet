// Removes the start of a log, when its customer asks for that.
import error
import server/mailbox
import ./damage
import ./entries { SiteId }
import ./intake
import ./removal
import ./state { database, step_limit }

// Trims take turns at each step, so however many there are, a save waits for just one step. The
// steps are taken on the core that saves, where busy readers can't drag one out.
pub locked port Steps = mailbox.Mailbox<(SiteId, Int), error.Error?>

// Returns the site's `expired` once the trim is saved, or none if it hasn't received that many
// lines. It goes by what's on disk, so it never confirms lines that someone else is still removing.
pub fn run(id: SiteId, number: Int) -> Size? {
  // It leaves the customer's credit alone.
  claim never uses intake.Intake

  loop {
    site = database.state().account(id)
    if number > site.received { return none }
    if number <= site.expired { return site.expired }
    if mailbox.call(Steps, (id, number)) is some(failure) { fail failure }
  }
}

// Runs until it's canceled.
pub fn serve() {
  claim never uses intake.Intake except [intake.wait_until_idle]

  mailbox.serve(Steps, ((id, number)) => {
    damage.with_either_access(access => {
      removal.take_step(state => state.trim(id, number, step_limit, access))
    }) catch e {
      return e
    }

    none
  })
}
