// Limits how many connections each account has signed in, so that none can use up the listener.

const max_per_account = 64

pub locked port Seats = Taken { take_seat, release }

// A signed-in connection holds one of these, and so frees it however the connection ends.
pub unique type Seat { account: Text, id: Int } cleanup Seats.release(account, id)

// A cleanup may run twice, so seats are told apart, and not just counted.
pub type Taken { ids: Map<Text, Set<Int>> = Map(), last_id: Int = 0 }
  claim every _, own in @ids {
    own.size <= 64 and every id in own { id <= @last_id }
  }

pub fn new() -> Taken { Taken {} }

spec fn Taken.count(self, account: Str) -> Int { @ids.get(account)?.size else 0 }

fn Taken.take_seat(edit self, account: Str) -> Seat? {
  // Only an account's own connections can keep it out.
  claim (result is none) == ((old self).count(account) == 64)
  claim @count(account) == min((old self).count(account) + 1, 64)
  claim every other: Text { other == account or @count(other) == (old self).count(other) }

  edit own = @ids.get_or_insert(account, Set())
  if own.size >= max_per_account { return none }
  @last_id += 1
  own.add(@last_id)
  Seat { account, id: @last_id }
}

fn Taken.release(edit self, account: Str, id: Int) {
  if edit @ids.get(account) is some(own) { own.swap_remove(id) }
}
