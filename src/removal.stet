// Trims and expiry both remove lines in steps, since intake waits while a change is made.
import ./damage
import ./intake
import ./state { State }

const max_wait_for_intake = 200ms  // Removing has to go on even if the disk never catches up.

// Lines are saved first, or removing others could put the disk behind and have a neighbor's shed.
pub fn take_step(remove: fn(edit State)) {
  intake.wait_until_idle(max_wait_for_intake)
  damage.change((state, tx) => {
    tx.allow_when_full()
    remove(edit state)
  })
}
