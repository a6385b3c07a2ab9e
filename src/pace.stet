// Keeps expiry going faster than saving, even in a flood that never leaves the disk idle. While it
// has work to do, each save earns it steps, and extra lines wait until it has taken them.
import ./queue { Batch }
import ./state { step_limit }

const speedup = 1.25  // how much more expiry removes than is saved

pub type Pace = resting | expiring(steps_earned: F64)

pub type ExpiryEvent = began | took_step | ended

pub fn Pace.after(self, event: ExpiryEvent) -> Pace {
  match (event, self) {
    (:began, _) => :expiring(0.0)
    (:took_step, :expiring(earned)) => :expiring(max(earned - 1.0, 0.0))
    (:took_step, :resting) | (:ended, _) => :resting
  }
}

pub fn Pace.after_saving(self, batches: [Batch]) -> Pace {
  :expiring(earned) = self else return :resting
  :expiring(earned + speedup * steps_to_remove(batches))
}

pub fn Pace.is_step_due(self) -> Bool { self is :expiring(earned) and earned >= 1.0 }

fn steps_to_remove(batches: [Batch]) -> F64 {
  var count = 0, bytes = 0
  for batch in batches {
    for (_, run) in batch {
      count += run.size
      bytes += run.sum(entry => entry.message_size())
    }
  }

  max(F64(count) / F64(step_limit.entries), F64(bytes) / F64(step_limit.bytes))
}
