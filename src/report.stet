// The reply to REPORT: a line for each machine, in order of name, and then the totals.
import ./protocol { Name }
import ./score { Tally }
import ./state { Start, State }

pub fn text(state: State) -> Text {
  spec rows = state.starts.entries()

  claim result.bytes
    == rows.flat_map(row => machine_line(row.0, row.1).bytes)
      + total_line(totals(rows, state.wiped_tally)).bytes

  starts = state.starts.all().to_list()
  var lines = ""
  for at, (name, start) in starts {
    invariant lines.bytes == starts[..at].flat_map(row => machine_line(row.0, row.1).bytes)

    lines.add(machine_line(name, start))
  }

  lines.add(total_line(totals(starts, state.wiped_tally)))
  lines
}

// A line shows a time of completion exactly when the start has one.
fn machine_line(name: Name, start: Start) -> Text {
  spec front =
    "MACHINE {name} start={start.id} began={start.began} missing={start.progress.missing}"

  claim result == match start.completed {
    some(moment) => "{front} complete={moment} {tally_fields(start.progress.tally)}\n"
    none => "{front} complete=no {tally_fields(start.progress.tally)}\n"
  }

  "MACHINE {name} {start_fields(start)} {tally_fields(start.progress.tally)}\n"
}

data Totals { machines: Size, complete: Size, tally: Tally }

// `wiped` is the sum over the earlier starts.
fn totals(starts: [(Name, Start)], wiped: Tally) -> Totals {
  claim result.machines == starts.size
  claim result.complete == starts.count(((_, start)) => start.completed is not none)
  claim result.tally.waits == wiped.waits + starts.sum(((_, start)) => start.progress.tally.waits)
  claim result.tally.avoided
    == wiped.avoided + starts.sum(((_, start)) => start.progress.tally.avoided)
  claim result.tally.late == wiped.late + starts.sum(((_, start)) => start.progress.tally.late)
  claim result.tally.wrong == wiped.wrong + starts.sum(((_, start)) => start.progress.tally.wrong)

  var complete = 0, tally = wiped
  for (_, start) in starts {
    tally = tally.plus(start.progress.tally)
    if start.completed is not none { complete += 1 }
  }

  Totals { machines: starts.size, complete, tally }
}

fn total_line(totals: Totals) -> Text {
  "TOTAL machines={totals.machines} complete={totals.complete} {tally_fields(totals.tally)}\n"
}

fn start_fields(start: Start) -> Text {
  completed = if start.completed is some(moment) { "{moment}" } else { "no" }
  "start={start.id} began={start.began} missing={start.progress.missing} complete={completed}"
}

fn tally_fields(tally: Tally) -> Text {
  "waits={tally.waits} avoided={tally.avoided} late={tally.late} wrong={tally.wrong}"
}
