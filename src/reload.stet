// Puts new accounts and plans in force, while intake carries on.
import cores
import semaphore
import server/config
import ./accounts { InForce }
import ./collector { Changes }
import ./intake { Intake }

// Reloads take turns, or one could put older files in force than the one before it.
pub locked port Lock = semaphore.Semaphore

pub fn new() -> semaphore.Semaphore { semaphore.Semaphore.new(1) }

pub fn run(source: accounts.Source) -> Changes {
  // It takes effect whole or not at all, and only once the earlier lines are settled.
  claim if succeeds { Intake.set_customers called and InForce.set called }
  claim if fails {
    Intake.set_customers never called and InForce.set never called
  }

  claim before Intake.set_customers(_) { last intake.wait_until_settled returned true }

  asked = Clock.monotonic()
  semaphore.with_permit(Lock, () => {
    loaded = cores.without_blocking(() => accounts.load(source))
    if not loaded.has_operator() {
      fail config.exit_error(2, "the accounts file has no operator")
    }

    // The round that's under way isn't cut short, since a round's length affects what it keeps.
    if not intake.wait_until_settled(asked) { fail NoAnswer {} }

    // Nothing waits from here on, so no reader sees one change without the other.
    changes = Intake.set_customers(loaded.customers)
    InForce.set(Frozen.of(loaded))
    changes
  })
}
