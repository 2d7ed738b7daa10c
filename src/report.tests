import ./link { Limits }
import ./state { Progress, Update }

test "the report lists each machine, and totals that outlast a wipe" {
  edition = Edition { digest: "a", size: 8, block_size: 1, block_count: 8 }
  var state = State()
  for machine in ["pc2", "pc1"] {
    _ = state.connect(machine, "monday", edition, Moment.epoch())
  }

  progress = Progress { missing: 0, tally: Tally { waits: 2, avoided: 4, late: 1, wrong: 3 } }
  for machine in ["pc2", "pc1"] {
    state.record(machine, Update { progress }, Moment.from_seconds(90))
  }

  _ = state.connect("pc1", "tuesday", edition, Moment.from_seconds(120))

  expect text(state, edition, Usage { limits: Limits {} }).lines() == [
    "MACHINE pc1 start=tuesday began=1970-01-01T00:02:00.000Z missing=8 complete=no"
      + " waits=0 avoided=0 late=0 wrong=0",
    "MACHINE pc2 start=monday began=1970-01-01T00:00:00.000Z missing=0"
      + " complete=1970-01-01T00:01:30.000Z waits=2 avoided=4 late=1 wrong=3",
    "TOTAL machines=2 complete=1 waits=4 avoided=8 late=2 wrong=6",
  ]
}
