// Removes old lines, if the operator has asked for that.
import tasks
import ./intake
import ./removal
import ./state { database }

const interval = 10s

// Runs until it's canceled.
pub fn run(keep: Duration) {
  while tasks.sleep(interval) is :woke {
    intake.set_expiring(true)
    expire_all(keep) catch e { Log.line("can't remove old lines: {e}") }
    intake.set_expiring(false)
  }
}

fn expire_all(keep: Duration) {
  cutoff = Clock.now() - keep
  while database.state().has_lines_before(cutoff) {
    removal.take_step(state => state.expire_before(cutoff, removal.max_entries, removal.max_bytes))
    intake.count_expiry_step()
  }
}
