// The reply to REPORT: a line for each machine, in order of name, and then the totals.
import ./state { Start, State }

pub fn text(state: State) -> Text {
  var lines = "", complete = 0
  for row in state.starts.all() {
    start = row.value()
    lines.add("MACHINE {row.key()} {describe(start)}\n")
    if start.completed is not none { complete += 1 }
  }

  lines.add("TOTAL machines={state.starts.size()} complete={complete}\n")
  lines
}

fn describe(start: Start) -> Text {
  completed = if start.completed is some(moment) { "{moment}" } else { "no" }
  "start={start.id} began={start.began} missing={start.progress.missing} complete={completed}"
}
