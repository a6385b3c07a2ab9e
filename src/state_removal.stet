// How one step of expiry or of a trim removes lines. Both fold a log's oldest rows into the marker
// at its start, so that its account still adds up.
part of state

// How much a step may still remove. The entry that uses up the bytes is removed whole.
pub data StepLimit { entries: Size, bytes: Int }

// Saving waits while a step is taken, so it's kept short.
pub const step_limit = StepLimit { entries: 2_000, bytes: 4 << 20 }

fn StepLimit.is_used_up(self) -> Bool { @entries == 0 or @bytes <= 0 }

fn StepLimit.spend_on(edit self, entry: Entry) {
  @entries -= 1
  @bytes -= entry.message_size()
}

// Which rows are to go, in this step or in later ones.
type Goal = older_than(Moment) | through(number: Int)

fn Goal.covers(self, number: Int, entry: Entry) -> Bool {
  match self {
    :older_than(cutoff) => entry.time() < cutoff
    :through(last) => number <= last
  }
}

// Returns sites that may have entries older than `cutoff`, starting with the oldest.
pub fn State.sites_to_expire(self, cutoff: Moment, limit: Size) -> List<SiteId> {
  @sites.all_by(it => it.oldest).before(cutoff).limit(limit).keys()
}

// Expires these sites' entries that are older than `cutoff`, as far as the limit allows.
pub fn State.expire(edit self, ids: [SiteId], cutoff: Moment, limit: StepLimit, access: Access) {
  var left = limit
  for id in ids {
    if left.is_used_up() { return }
    @remove_oldest(id, :older_than(cutoff), edit left, access)
  }
}

// Leaves a site out of expiry until the cutoff has passed this time.
pub fn State.put_off_expiry(edit self, id: SiteId, until: Moment) {
  _ = @sites.update(id, site => { site.oldest = until })
}

// Expires the oldest of a site's lines that are numbered `number` or lower, as far as the limit
// allows. Repeat it until the site's `expired` has reached that number.
pub fn State.trim(edit self, id: SiteId, number: Int, limit: StepLimit, access: Access) {
  // `accounts_match` lets no line go unless it has expired, so the later ones are safe.
  claim @expired_in(id) <= max(number, (old self).expired_in(id))
  claim keeps_standing(old self, self, id)
  claim if number > (old self).received_by(id) or number <= (old self).expired_in(id) {
    identical(self, old self)
  }

  site = @account(id)
  if not site.expired < number <= site.received { return }
  @divide_next_marker(id, number, access)
  var left = limit
  @remove_oldest(id, :through(number), edit left, access)
}

// If the next entry to expire is a marker with lines on both sides of `number`, makes it two. Its
// times and `worst` are all that's known of either part.
fn State.divide_next_marker(edit self, id: SiteId, number: Int, access: Access) {
  claim identical(@sites, old @sites)

  site = @account(id)
  var next: (Int, Entry)? = none
  @walk(id, site.expired, access, (at, entry) => {
    next = (at, entry)
    false
  })

  some((last, :gap(gap))) = next else return
  if last <= number { return }
  edit log = @table_for(site, last)
  log.put(log_key(id, number), :gap(Gap { ..gap, count: gap.count - (last - number) }))
  log.put(log_key(id, last), :gap(Gap { ..gap, count: last - number }))
}

// A log's first rows, and the marker that can take their place.
data Fold {
  numbers: List<Int> = [],
  marker: Gap? = none,
  stored_lines: Size = 0,
  // The time of the last row that was read. That's the first one left, unless it wasn't needed.
  time_reached: Moment? = none,
}

fn Fold.add(edit self, number: Int, entry: Entry) {
  @numbers.push(number)
  @marker = @marker?.join(entry.expired()) else entry.expired()
  if entry is :line(_, _, _) { @stored_lines += 1 }
}

// Replaces a site's oldest rows with one marker, and takes them off the limit.
fn State.remove_oldest(edit self, id: SiteId, goal: Goal, edit limit: StepLimit, access: Access) {
  claim if goal is :through(last) { @expired_in(id) <= max(last, (old self).expired_in(id)) }
  claim keeps_standing(old self, self, id)

  var site = @sites.get(id) else panic("a site that has entries has an account")
  fold = @fold_oldest(id, site.expired, goal, edit limit, access)
  if (fold.numbers.last(), fold.marker) is (some(end), some(marker)) {
    @remove_rows(id, site, fold.numbers, access)
    @table_for(site, end).put(log_key(id, end), :gap(marker))
    site.expired = end
    site.in_gaps += fold.stored_lines
  }

  site.oldest = if site.expired < site.received { fold.time_reached } else { none }
  @sites.put(id, site)
}

// Reads the rows that are to go in this step. The marker for the `expired` lines is the first, and
// is free.
fn State.fold_oldest(
  self,
  id: SiteId,
  expired: Size,
  goal: Goal,
  edit limit: StepLimit,
  access: Access,
) -> Fold {
  claim if goal is :through(last) { result.numbers.all(number => number <= max(last, expired)) }

  var fold = Fold {}
  @walk(id, 0, access, (number, entry) => {
    invariant if goal is :through(last) { fold.numbers.all(it => it <= max(last, expired)) }

    fold.time_reached = entry.time()
    if number > expired {
      if limit.is_used_up() or not goal.covers(number, entry) { return false }
      limit.spend_on(entry)
    }

    fold.add(number, entry)
    goal != :through(number) or access.reads_ahead()
  })

  fold
}
