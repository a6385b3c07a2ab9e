// Proves that a reply gives away nothing that its reader may not see. Nothing calls this code.
import ./commands { reply, Command }
import ./entries { SiteId }
import ./state { Access, Site, State }

// A customer gets the same reply from any two stores that agree on its own sites. READ is left to
// the claim on `reply`, since a proof doesn't know which of a log's rows are on a page.
pub fn other_customers_change_no_reply(
  one: State,
  other: State,
  customer: Str,
  command: Command,
  now: Moment,
  access: Access,
) -> ProofOnly<Bool> fails nothing {
  claim result

  if command is :read_log(_, _) { return proof_only(true) }
  prove every listed: List<(SiteId, Site)> {
    every also_listed: List<(SiteId, Site)> {
      if one.agrees_on_sites_of(customer, other)
          and one.has_just(customer, listed)
          and other.has_just(customer, also_listed) {
        identical(listed, also_listed)
      }
    }
  } by {
    same_sites(listed, also_listed)
  }

  is_same = reply(one, :customer(customer), command, now, access)
    == reply(other, :customer(customer), command, now, access)
  proof_only(is_same or not one.agrees_on_sites_of(customer, other))
}

// An operator gets the same reply from any two stores with the same accounts, whatever their logs
// hold.
pub fn logs_change_no_operators_reply(
  one: State,
  other: State,
  command: Command,
  now: Moment,
  access: Access,
) -> ProofOnly<Bool> fails nothing {
  claim result

  is_same =
    reply(one, :operator, command, now, access) == reply(other, :operator, command, now, access)
  proof_only(is_same or not one.has_accounts_of(other))
}

proof fn same_sites(one: [(SiteId, Site)], other: [(SiteId, Site)]) {
  require one.all(row => other.has(row)) and other.all(row => one.has(row))
  require every j in 0..one.size {
    every i in 0..j { one[i].0 < one[j].0 }
  }

  require every j in 0..other.size {
    every i in 0..j { other[i].0 < other[j].0 }
  }

  claim identical(one, other)
}
