// Removes old lines, if the operator has asked for that.
import tasks
import server/rules
import ./state { database }

const interval = 10s
const max_entries_at_once = 2_000  // Intake waits while a change is made.

// Runs until it's canceled.
pub fn run(keep: Duration) {
  while tasks.sleep(interval) is :woke {
    expire_all(keep) catch e { Log.line("can't remove old lines: {e}") }
  }
}

fn expire_all(keep: Duration) {
  cutoff = Clock.now() - keep
  while database.state().has_lines_before(cutoff) {
    database.change(rules.no_caller(), (state, tx) => {
      tx.allow_when_full()
      state.expire_before(cutoff, max_entries_at_once)
    })
  }
}
