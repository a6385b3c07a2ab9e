// Has each account's connections take turns, so that it gets no more of the readers' core by asking
// on many at once.
import semaphore { Semaphore }
import tasks

pub locked port Turns = Semaphores { handle }

pub type Semaphores { by_account: Map<Text, Semaphore> = Map() }

pub fn new() -> Semaphores { Semaphores {} }

fn Semaphores.handle(edit self, account: Str, request: semaphore.Request) -> semaphore.Response {
  edit own = @by_account.get_or_insert_by(account, () => Semaphore.new(1))
  response = own.handle(request)
  if own.is_idle() { @by_account.swap_remove(account) }
  response
}

pub fn in_turn<E>(account: Str, make_reply: fn() -> Text fails E | tasks.CancelReason) -> Text {
  semaphore.with_permit_from(
    request => Turns.handle(account, request),
    () => {
      // A reply may be made with no wait at all, and then the others would never find the turn
      // taken.
      _ = tasks.sleep(0s)
      make_reply()
    },
  )
}
