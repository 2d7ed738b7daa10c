// The reply to REPORT: a line for each machine, in order of name, then the link's if it has a
// limit, and then the totals.
import ./image { Edition }
import ./link { Usage }
import ./meter { Rate }
import ./protocol { Name }
import ./score { Tally }
import ./state { Start, State }

pub fn text(state: State, served: Edition, usage: Usage) -> Text {
  spec rows = state.starts.entries()

  claim result.bytes
    == rows.flat_map(row => machine_line(row.0, row.1, served).bytes)
      + link_line(usage).bytes
      + total_line(totals(rows, state.wiped_tally, served)).bytes

  starts = state.starts.all().to_list()
  var lines = ""
  for at, (name, start) in starts {
    invariant lines.bytes == starts[..at].flat_map(row => machine_line(row.0, row.1, served).bytes)

    lines.add(machine_line(name, start, served))
  }

  lines.add(link_line(usage))
  lines.add(total_line(totals(starts, state.wiped_tally, served)))
  lines
}

// A copy that's cut into other blocks is still the same image.
fn is_old(start: Start, served: Edition) -> Bool { start.edition.digest != served.digest }

// A line shows a time of completion exactly when the start has one, and has the served contents.
fn machine_line(name: Name, start: Start, served: Edition) -> Text {
  spec front = "MACHINE {name} start={start.id} began={start.began}"
  spec missing = start.progress.missing
  spec counts = tally_fields(start.progress.tally)

  claim result == match start.completed {
    _ if start.edition.digest != served.digest =>
      "{front} missing={served.block_count} complete=no {counts} image=old\n"
    some(moment) => "{front} missing={missing} complete={moment} {counts}\n"
    none => "{front} missing={missing} complete=no {counts}\n"
  }

  fields = tally_fields(start.progress.tally)
  if is_old(start, served) {
    "MACHINE {name} {start_fields(start, served.block_count, none)} {fields} image=old\n"
  } else {
    "MACHINE {name} {start_fields(start, start.progress.missing, start.completed)} {fields}\n"
  }
}

// With no limit, there's no such line.
fn link_line(usage: Usage) -> Text {
  if not usage.limits.has_any() { return "" }
  first = if usage.first is some(name) { " first={name}" } else { "" }
  "LINK rate={limit_text(usage.limits.rate)} fill-rate={limit_text(usage.limits.fill_rate)}"
    + " demand={usage.demand} prediction={usage.prediction} fill={usage.fill}{first}\n"
}

fn limit_text(limit: Rate?) -> Text {
  if limit is some(rate) { "{rate}" } else { "none" }
}

data Totals { machines: Size, complete: Size, tally: Tally }

// `wiped` is the sum over the earlier starts.
fn totals(starts: [(Name, Start)], wiped: Tally, served: Edition) -> Totals {
  claim result.machines == starts.size
  claim result.complete == starts.count(((_, start)) => {
    start.completed is not none and start.edition.digest == served.digest
  })

  claim result.tally.waits == wiped.waits + starts.sum(((_, start)) => start.progress.tally.waits)
  claim result.tally.avoided
    == wiped.avoided + starts.sum(((_, start)) => start.progress.tally.avoided)
  claim result.tally.late == wiped.late + starts.sum(((_, start)) => start.progress.tally.late)
  claim result.tally.wrong == wiped.wrong + starts.sum(((_, start)) => start.progress.tally.wrong)

  var complete = 0, tally = wiped
  for (_, start) in starts {
    tally = tally.plus(start.progress.tally)
    if start.completed is not none and not is_old(start, served) { complete += 1 }
  }

  Totals { machines: starts.size, complete, tally }
}

fn total_line(totals: Totals) -> Text {
  "TOTAL machines={totals.machines} complete={totals.complete} {tally_fields(totals.tally)}\n"
}

fn start_fields(start: Start, missing: Size, completed: Moment?) -> Text {
  complete = if completed is some(moment) { "{moment}" } else { "no" }
  "start={start.id} began={start.began} missing={missing} complete={complete}"
}

fn tally_fields(tally: Tally) -> Text {
  "waits={tally.waits} avoided={tally.avoided} late={tally.late} wrong={tally.wrong}"
}
