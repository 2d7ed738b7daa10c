// The reply to REPORT: a line for each machine, in order of name, and then the totals.
import ./score { Tally }
import ./state { Start, State }

pub fn text(state: State) -> Text {
  var lines = "", complete = 0, total = state.wiped_tally
  for row in state.starts.all() {
    start = row.value()
    lines.add("MACHINE {row.key()} {start_fields(start)} {tally_fields(start.progress.tally)}\n")
    total = total.plus(start.progress.tally)
    if start.completed is not none { complete += 1 }
  }

  lines.add("TOTAL machines={state.starts.size()} complete={complete} {tally_fields(total)}\n")
  lines
}

fn start_fields(start: Start) -> Text {
  completed = if start.completed is some(moment) { "{moment}" } else { "no" }
  "start={start.id} began={start.began} missing={start.progress.missing} complete={completed}"
}

fn tally_fields(tally: Tally) -> Text {
  "waits={tally.waits} avoided={tally.avoided} late={tally.late} wrong={tally.wrong}"
}
