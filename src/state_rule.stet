// The rule that every change to the store has to keep.
part of state

data Growth { lines: Int = 0, lines_in_gaps: Int = 0 }

// What a change did to one site.
data SiteChange {
  log: Growth = Growth {},
  account: Growth = Growth {},
  last_line_removed: Int? = none,  // the highest number whose stored line is gone or was replaced
}

// Whether each site's account has changed by just as much as its log has, and counts as expired any
// stored line that the log has lost.
fn accounts_match(before: State, after: State) -> Bool {
  var changes = Map<SiteId, SiteChange>()
  note_rows(before.log, after.log, edit changes)
  note_rows(before.spare_log, after.spare_log, edit changes)
  note_accounts(before, after, edit changes)
  changes.all((id, change) => {
    has_lost_line = change.last_line_removed is some(number) and number > after.account(id).expired
    change.log == change.account and not has_lost_line
  })
}

fn note_rows(before: LogTable, after: LogTable, edit changes: Map<SiteId, SiteChange>) {
  _ = after.all_changes(before, ((customer, site, number), was, now) => {
    edit change = changes.get_or_insert((customer, site), SiteChange {})
    change.log.lines += (now?.count() else 0) - (was?.count() else 0)
    change.log.lines_in_gaps += (now?.gap_count() else 0) - (was?.gap_count() else 0)
    if was is some(:line(_, _, _)) {
      change.last_line_removed = max(number, change.last_line_removed else number)
    }

    true
  })
}

fn note_accounts(before: State, after: State, edit changes: Map<SiteId, SiteChange>) {
  _ = after.sites.all_changes(before.sites, (id, was, now) => {
    changes.get_or_insert(id, SiteChange {}).account = Growth {
      lines: (now?.received else 0) - (was?.received else 0),
      lines_in_gaps: (now?.in_gaps else 0) - (was?.in_gaps else 0),
    }

    true
  })
}
