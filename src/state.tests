import ./pages { blocks_per_page }

const edition = Edition { digest: "a", size: 4 << 22, block_size: 4, block_count: 1 << 22 }

test "a full lab refuses a new machine, and still starts the ones that it knows" {
  var state = State {}
  for i in 0..max_machines {
    _ = state.connect("pc-{i}", "first", edition, Moment.epoch())
  }

  expect state.connect("extra", "first", edition, Moment.epoch()) fails :full
  expect state.connect("pc-0", "second", edition, Moment.epoch()).id == "second"
}

test "a start's id is refused for three wipes after it has ended, and is then free again" {
  var state = State {}
  for id in ["a", "b", "c", "d", "e"] { _ = state.connect("pc", id, edition, Moment.epoch()) }

  for id in ["b", "c", "d"] {
    expect state.connect("pc", id, edition, Moment.epoch()) fails :old_start
    expect state.connect("other-pc", id, edition, Moment.epoch()).id == id
  }

  expect state.connect("pc", "a", edition, Moment.epoch()).id == "a"
}

type TestBlock = Int where 0 <= it < 3 * blocks_per_page

test "a machine's writes add up, and are its own" (
  first: List<TestBlock>,
  second: List<TestBlock>,
) {
  var state = State {}
  for machine in ["pc", "pc1"] {
    _ = state.connect(machine, "monday", edition, Moment.epoch())
  }

  edges: List<Size> = [0, 63, 64, blocks_per_page - 1, blocks_per_page, (1 << 22) - 1]
  batches: List<List<Size>> = [
    first.map(block => Size(block)),
    edges,
    second.map(block => Size(block)),
  ]
  for batch in batches {
    state.record("pc1", Update { written: BitSet.of(batch) }, Moment.epoch())
  }

  expect state.written_by("pc").is_empty()

  _ = state.connect("pc", "tuesday", edition, Moment.epoch())
  expect state.written_by("pc1").list() == Set.of(batches.flat_map(batch => batch)).keys().sorted()

  _ = state.connect("pc1", "tuesday", edition, Moment.epoch())
  expect state.written_by("pc1").is_empty()
}

fn saved_steps(starts: [(Name, List<Step>)]) -> State {
  var state = State {}
  for (id, steps) in starts {
    _ = state.connect("pc", id, edition, Moment.epoch())
    state.record("pc", Update { steps }, Moment.epoch())
  }

  state
}

test "a step that's saved again teaches nothing, until the machine is wiped" {
  to_5 = Step { from: 0, to: 5 }
  to_6 = Step { from: 0, to: 6 }

  // Of two followers with the same weight, the latest comes first.
  repeated = saved_steps([("a", [to_5, to_5]), ("a", [to_5]), ("b", [to_6])])
  expect repeated.habits.predict(0, 2) == [6, 5]

  wiped = saved_steps([("a", [to_5]), ("b", [to_5]), ("c", [to_6])])
  expect wiped.habits.predict(0, 2) == [5, 6]
}

test "a copy is complete from when it first had every block, unless the machine loses some" {
  var state = State {}
  _ = state.connect("pc", "monday", edition, Moment.epoch())
  steps: List<(Size, Int?)> = [(3, none), (0, 1), (0, 1), (2, none), (0, 4)]
  for second, (missing, completed) in steps {
    state.record("pc", Update { progress: Progress { missing } }, Moment.from_seconds(second))
    expect state.starts.get("pc")?.completed.map(moment => moment.seconds()) == completed
  }
}

// No real change breaks a rule, so only these tests would notice if one allowed too much. They
// start from a machine that has written block 5.
fn is_allowed(make_edit: fn(edit State) fails Refusal) -> Bool {
  var before = State {}
  _ = before.connect("pc", "monday", edition, Moment.epoch())
  before.record("pc", Update { written: BitSet.of([5]) }, Moment.epoch())

  var after = copy before, tx = saved_state.fake_tx("", Moment.epoch())
  make_edit(edit after)
  saved_state.run_rules(before, after, edit tx)
  tx.broken_rule is none
}

test "only a wipe may forget a write" {
  expect is_allowed(state => _ = state.connect("pc", "tuesday", edition, Moment.epoch()))
  expect is_allowed(state => pages.add(edit state.written, "pc", BitSet.of([6])))
  expect not is_allowed(state => state.written.remove(("pc", 0)))
  expect not is_allowed(state => {
    state.written.put(("pc", 0), or_blank(none).with_blocks(0, BitSet.of([6])))
  })
}

test "a copy with a missing block can't be saved as complete" {
  missing: Size = each(0, 1)
  was_allowed = is_allowed(state => {
    _ = state.starts.update("pc", start => {
      start.progress.missing = missing
      start.completed = Moment.epoch()
    })
  })

  expect was_allowed == (missing == 0)
}
