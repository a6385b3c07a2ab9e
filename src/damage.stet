// Lets the server carry on when some of the store's rows are damaged.
import error
import tasks
import server/rules
import server/saved_state
import ./state { database, Access, State }

// Makes a change. The store stops any task whose change reads a row that it can't give, so every
// change is made in a task of its own, and that becomes a failure.
pub fn change(make: fn(edit State, edit saved_state.Tx)) fails error.Error {
  tasks.isolated(() => database.change(rules.no_caller(), make)) catch tasks.StopReport(report) {
    if report.code == "damaged_row" {
      fail error.failed("saved rows are damaged", :damaged, :store)
    }

    fail error.other("{report}")
  }
}

// If a scan meets damage, it may be another log's, so this tries once more without one.
pub fn with_either_access<T>(attempt: fn(Access) -> T fails error.Error) -> T {
  attempt(:scan) catch error.Error { cause: :damaged, .. } { attempt(:look_up) }
}
