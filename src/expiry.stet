// Removes old lines, if the operator has asked for that.
import tasks
import ./damage
import ./entries { SiteId }
import ./intake
import ./removal
import ./state { database, step_limit, Access }

const interval = 10s

// Runs until it's canceled.
pub fn run(keep: Duration) {
  while tasks.sleep(interval) is :woke {
    intake.note_expiry(:began)
    expire_all(keep) catch e { Log.line("can't remove old lines: {e}") }
    intake.note_expiry(:ended)
  }
}

fn expire_all(keep: Duration) {
  cutoff = Clock.now() - keep
  loop {
    ids = database.state().sites_to_expire(cutoff, step_limit.entries)
    if ids.is_empty() { return }
    damage.expire(
      ids,
      take_step: (part, access) => take_step(part, cutoff, access),
      put_off: (id, delay) => removal.take_step(state => state.put_off_expiry(id, cutoff + delay)),
    )
  }
}

fn take_step(ids: [SiteId], cutoff: Moment, access: Access) {
  removal.take_step(state => state.expire(ids, cutoff, step_limit, access))
  intake.note_expiry(:took_step)
}
