// Trims and expiry both remove lines in steps, since intake waits while a change is made.
import ./damage
import ./intake
import ./queue { Batch }
import ./state { step_limit, State }

const max_wait_for_intake = 200ms  // Removing has to go on even if the disk never catches up.

// How many steps it would take to remove these entries again.
pub fn steps_for(batches: [Batch]) -> F64 {
  var count = 0, bytes = 0
  for batch in batches {
    for (_, run) in batch {
      count += run.size
      bytes += run.sum(entry => entry.message_size())
    }
  }

  max(F64(count) / F64(step_limit.entries), F64(bytes) / F64(step_limit.bytes))
}

// Lines are saved first, or removing others could put the disk behind and have a neighbor's shed.
pub fn take_step(remove: fn(edit State)) {
  intake.wait_until_idle(max_wait_for_intake)
  damage.change((state, tx) => {
    tx.allow_when_full()
    remove(edit state)
  })
}
