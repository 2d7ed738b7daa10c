const edition = Edition { digest: "a", block_size: 4 }

test "a full lab refuses a new machine, and still starts the ones that it knows" {
  var state = State {}
  for i in 0..max_machines {
    _ = state.connect("pc-{i}", "first", edition, Moment.epoch())
  }

  expect state.connect("extra", "first", edition, Moment.epoch()) fails :full
  expect state.connect("pc-0", "second", edition, Moment.epoch()).id == "second"
}
