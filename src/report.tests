import ./image { Edition }
import ./state { Progress, Update }

test "the report lists each machine, and then the totals" {
  edition = Edition { digest: "a", size: 8, block_size: 1, block_count: 8 }
  var state = State()
  for machine in ["pc2", "pc1"] {
    _ = state.connect(machine, "monday", edition, Moment.epoch())
  }

  state.record("pc2", Update { progress: Progress { missing: 0 } }, Moment.from_seconds(90))
  expect text(state).lines() == [
    "MACHINE pc1 start=monday began=1970-01-01T00:00:00.000Z missing=8 complete=no",
    "MACHINE pc2 start=monday began=1970-01-01T00:00:00.000Z missing=0 complete=1970-01-01T00:01:30.000Z",
    "TOTAL machines=2 complete=1",
  ]
}
