// Removes the start of a log, when its customer asks for that.
import server/rules
import ./entries { SiteId }
import ./state { database }

// Intake waits while a change is made.
const max_entries_at_once = 2_000
const max_bytes_at_once = 4 << 20

// Returns the site's `expired` once the trim is saved, or none if it hasn't received that many
// lines. It goes by what's on disk, so it never confirms lines that someone else is still removing.
pub fn run(id: SiteId, number: Int) -> Size? {
  loop {
    site = database.state().account(id)
    if number > site.received { return none }
    if number <= site.expired { return site.expired }
    database.change(rules.no_caller(), (state, tx) => {
      tx.allow_when_full()
      state.trim(id, number, max_entries_at_once, max_bytes_at_once)
    })
  }
}
