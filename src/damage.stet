// All that the server does about damaged rows.
//
// The store keeps rows in blocks, in order of their keys. A damaged block stops every scan that
// starts between its first key and its last, and about one in a hundred lookups or puts of a key
// there that's new to it. That can take in whole logs that have no row in the block. So when work
// meets damage, it's tried another way:
// - A read or a trim looks each row up. If that fails too, its reply is `ERR down`.
// - A save has each log that's blocked carry on in the other of the store's two tables.
// - Expiry finds the logs that are blocked, looks their rows up, and puts off any that still fail.
import error
import tasks
import server/rules
import server/saved_state
import ./entries { SiteId }
import ./queue { Batch }
import ./state { database, Access, State }

const expiry_delay = 10m  // The operator may restore the file.

// Makes a change. The store stops any task whose change reads a row that it can't give, so every
// change is made in a task of its own, and that becomes a failure.
pub fn change(make: fn(edit State, edit saved_state.Tx)) fails error.Error {
  tasks.isolated(() => database.change(rules.no_caller(), make)) catch tasks.StopReport(report) {
    if report.code == "damaged_row" {
      fail error.failed("saved rows are damaged", :damaged, :store)
    }

    fail error.other("{report}")
  }
}

// If a scan meets damage, it may be another log's, so this tries once more without one.
pub fn with_either_access<T>(attempt: fn(Access) -> T fails error.Error) -> T {
  attempt(:scan) catch error.Error { cause: :damaged, .. } { attempt(:look_up) }
}

// Saves a batch. Each site whose part of it meets damage has its later rows go in the other table.
pub fn save_batch(number: Int, batch: Batch) {
  change((state, _) => state.save_batch(number, batch)) catch error.Error { cause: :damaged, .. } {
    for id, own in batch.group_by(((id, _)) => id) { switch_table_if_blocked(number, id, own) }

    change((state, _) => state.save_batch(number, batch))
  }
}

fn switch_table_if_blocked(number: Int, id: SiteId, own: Batch) {
  change((state, tx) => {
    state.save_batch(number, own)
    tx.dry_run()
  }) catch error.Error { cause: :damaged, .. } {
    Log.line("saving the lines of {id.0}'s site {id.1} elsewhere, since saved rows are damaged")
    change((state, _) => state.switch_table(id))
  }
}

// Takes one step of expiry for these logs. If that meets damage, it takes one for each half of
// them, and so on down to single logs. `put_off` is given each that can't expire, and for how long.
pub fn expire(
  ids: [SiteId],
  take_step: fn([SiteId], Access) fails error.Error,
  put_off: fn(SiteId, Duration) fails error.Error,
) fails error.Error {
  require not ids.is_empty()
  decreases ids.size

  if ids is [id] {
    with_either_access(access => take_step(ids, access)) catch error.Error { cause: :damaged, .. } {
      Log.line("can't remove old lines of {id.0}'s site {id.1}, since saved rows are damaged")
      put_off(id, expiry_delay)
    }
  } else {
    take_step(ids, :scan) catch error.Error { cause: :damaged, .. } {
      expire(ids[..ids.size / 2], take_step, put_off)
      expire(ids[ids.size / 2..], take_step, put_off)
    }
  }
}
