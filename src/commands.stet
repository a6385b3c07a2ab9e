// The commands of someone who has signed in, and their replies.
import error
import server/store
import ./accounts { Caller, Source }
import ./collector { Plan }
import ./damage
import ./entries { Entry, SiteId }
import ./inbox { Inbox }
import ./intake { Intake }
import ./limited
import ./lines
import ./reload
import ./state { database, Access, Site, State }
import ./trim

pub type Command =
  | read_log(site: Text, after: Size)
  | trim(site: Text, number: Int)
  | own_sites
  | sites_of(customer: Text)
  | limited
  | status
  | shares
  | reload

pub fn parse(line: [u8]) -> Command? {
  match (try line.utf8()).words().list() {
    ["READ", site] => :read_log(site, 0)
    ["READ", site, after] => :read_log(site, try Size.of(try after.parse_digits(10)))
    ["TRIM", site, number] => :trim(site, try parse_line_number(number))
    ["SITES"] => :own_sites
    ["SITES", customer] => :sites_of(customer)
    ["LIMITED"] => :limited
    ["STATUS"] => :status
    ["SHARES"] => :shares
    ["RELOAD"] => :reload
    else => none
  }
}

// A number that's too long for an Int isn't malformed. It's just past the end of every log.
fn parse_line_number(word: Str) -> Int? {
  if not word.bytes.all(byte => byte.is_digit()) { return none }
  word.to_int() else Int.max_value()
}

pub fn run(caller: Caller, command: Command, source: Source) -> Text {
  // Only a log's own customer can trim it, and only as far as it asked.
  claim before trim.run(id, number) { caller == :customer(id.0) and command == :trim(id.1, number) }

  match (caller, command) {
    (:operator, :status) => listing([status_row()])
    (:operator, :reload) => reload_reply(source)
    (:operator, :shares) => listing(Intake.plans().map(share_row))
    (:customer(name), :shares) =>
      listing(if Intake.plan_of(name) is some(plan) { [share_row(plan)] } else { [] })
    (:customer(name), :trim(site, number)) => trim_reply(name, site, number)
    else => {
      now = Clock.now()
      damage.with_either_access(access => {
        store.read_state(database.state(), state => reply(state, caller, command, now, access))
      })
    }
  }
}

// Every reply that only reads the store is made here, so that privacy.stet's proofs cover it.
// Operators see counts, but never the text of a line.
pub fn reply(state: State, caller: Caller, command: Command, now: Moment, access: Access) -> Text {
  // The reply to READ is a listing of entries from the reader's own log, and nothing else.
  claim if (caller, command) is (:customer(name), :read_log(site, _)) {
    any log_listing(page) returned text { text == result and state.has_entries(name, site, page) }
  }

  match (caller, command) {
    (:customer(customer), :read_log(site, after)) =>
      log_listing(state.page((customer, site), after, access))
    (:customer(customer), :own_sites) | (:operator, :sites_of(customer)) =>
      site_listing(state.sites_of(customer), now)
    (:operator, :limited) => limited_listing(state.current_spells(now))
    else => "ERR denied\n"
  }
}

pub fn listing(rows: [Text]) -> Text {
  var reply = "OK {rows.size}\n"
  for row in rows { reply.add("{row}\n") }

  reply
}

fn log_listing(page: [(Int, Entry)]) -> Text {
  listing(page.map(((number, entry)) => entry_row(number, entry)))
}

fn entry_row(number: Int, entry: Entry) -> Text {
  match entry {
    :line(at, severity, message) => "LINE {number} {at} {severity.name} {lines.escape(message)}"
    :gap(gap) => {
      "GAP {number} count={gap.count} reason={gap.reason.name} worst={gap.worst.name} "
        + "from={gap.first} to={gap.last}"
    }
  }
}

fn site_listing(sites: [(SiteId, Site)], now: Moment) -> Text {
  listing(sites.map((((_, name), site)) => site_row(name, site, now)))
}

fn site_row(name: Str, site: Site, now: Moment) -> Text {
  is_limited = if site.current_spell(now) is none { "no" } else { "yes" }
  "SITE {name} received={site.received} stored={site.received - site.in_gaps} "
    + "shed={site.in_gaps - site.expired} expired={site.expired} limited={is_limited}"
}

fn limited_listing(spells: [(SiteId, limited.Spell)]) -> Text {
  listing(limited.summarize(spells).map(summary => {
    "CUSTOMER {summary.customer} sites={summary.site_count} loudest={summary.loudest} "
      + "shed={summary.total.shed} since={summary.total.since} last={summary.total.last}"
  }))
}

fn trim_reply(customer: Str, site: Str, number: Int) -> Text {
  expired = trim.run((customer, site), number) else return "ERR range\n"
  listing(["TRIMMED {lines.escape(site)} expired={expired}"])
}

fn reload_reply(source: Source) -> Text {
  changes = reload.run(source) catch error.Error(e) {
    Log.line("can't reload: {e}")
    return "ERR accounts\n"
  }

  listing([
    "RELOADED customers={changes.customers} added={changes.added} removed={changes.removed}",
  ])
}

fn share_row(plan: Plan) -> Text {
  "SHARE {plan.customer} weight={plan.weight} share={plan.share} burst={plan.burst}"
}

// Counts what belongs to no site's account.
fn status_row() -> Text uses Inbox, Intake {
  counts = Inbox.counts()
  status = Intake.status()
  dropped = counts.dropped.map(count => "{count}") else "unknown"
  "STATUS share={status.share} datagrams={counts.datagrams} malformed={counts.malformed} "
    + "unknown_customer={status.unknown_customer_lines} dropped={dropped} "
    + "disk={if status.is_failing { "failing" } else { "ok" }}"
}
