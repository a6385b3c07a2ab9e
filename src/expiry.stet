// Removes old lines, if the operator has asked for that.
import error
import tasks
import ./damage
import ./entries { SiteId }
import ./intake
import ./removal
import ./state { database, step_limit, Access }

const interval = 10s
const wait_after_damage = 10m  // The operator may restore the file.

// Runs until it's canceled.
pub fn run(keep: Duration) {
  while tasks.sleep(interval) is :woke {
    intake.note_expiry(:began)
    expire_all(keep) catch e { Log.line("can't remove old lines: {e}") }
    intake.note_expiry(:ended)
  }
}

fn expire_all(keep: Duration) {
  cutoff = Clock.now() - keep
  loop {
    ids = database.state().sites_to_expire(cutoff, step_limit.entries)
    if ids.is_empty() { return }
    expire_some(ids, cutoff)
  }
}

// Takes one step, or if that meets damage, enough to find the logs that it's in.
fn expire_some(ids: [SiteId], cutoff: Moment) fails error.Error {
  require not ids.is_empty()
  decreases ids.size

  if ids is [id] { return expire_one(id, cutoff) }
  take_step(ids, cutoff, :scan) catch error.Error { cause: :damaged, .. } {
    expire_some(ids[..ids.size / 2], cutoff)
    expire_some(ids[ids.size / 2..], cutoff)
  }
}

fn expire_one(id: SiteId, cutoff: Moment) {
  damage.with_either_access(
    access => take_step([id], cutoff, access)
  ) catch error.Error { cause: :damaged, .. } {
    Log.line("can't remove old lines of {id.0}'s site {id.1}, since saved rows are damaged")
    removal.take_step(state => state.put_off_expiry(id, cutoff + wait_after_damage))
  }
}

fn take_step(ids: [SiteId], cutoff: Moment, access: Access) {
  removal.take_step(state => state.expire(ids, cutoff, step_limit, access))
  intake.note_expiry(:took_step)
}
