fn drain(edit schedule: Schedule) -> List<Int> {
  var sent = List<Int>()
  while schedule.next() is some(pick) { sent.push(pick.block) }
  sent
}

fn just(block: Block) -> Span { Span { first: block, end: block + 1 } }

test "awaited blocks go first, oldest first, and don't wait for the window" {
  var schedule = Schedule(8, 2, BitSet())
  for block in [6, 3, 6, 7] { schedule.demand(block) }
  expect drain(edit schedule) == [6, 3, 7]
  expect schedule.confirm(3)
  expect drain(edit schedule) == [0, 1]
}

test "a block that's written while it's awaited isn't sent" {
  var schedule = Schedule(2, 4, BitSet())
  schedule.demand(1)
  schedule.mark_written(just(1))
  schedule.demand(1)
  expect drain(edit schedule) == [0]
}

const model_blocks = 6
type SmallBlock = Int where 0 <= it < model_blocks
type SmallWindow = Int where 1 <= it <= 3

type Action =
  | need(SmallBlock)
  | have(SmallBlock)
  | write(SmallBlock)
  | predict(List<SmallBlock>)
  | receive
  | look_ahead
  | send

// The spec's rules, over plain lists of what has happened.
type Model {
  needed: List<Int> = [],
  predicted: List<Int> = [],
  owned: List<Int> = [],
  sent: List<Int> = [],
  received: Int = 0,
}

fn Model.lacks(self, block: Int) -> Bool { not @owned.has(block) and not @sent.has(block) }

fn Model.next(self, window: Int) -> (Int, Reason)? {
  if @needed.first_where(block => @lacks(block)) is some(block) { return (block, :demand) }
  if @sent.size - @received >= window { return none }
  if @predicted.first_where(block => @lacks(block)) is some(block) { return (block, :prediction) }
  (try List.filled_by(model_blocks, i => i).first_where(block => @lacks(block)), :fill)
}

test "a schedule agrees with a plain model" (actions: List<Action>, window: SmallWindow) {
  var schedule = Schedule(model_blocks, window, BitSet()), model = Model {}
  for action in actions {
    match action {
      :need(block) => {
        schedule.demand(block)
        model.needed.push(block)
      }
      :have(block) => {
        schedule.mark_held(just(block))
        model.owned.push(block)
      }
      :write(block) => {
        schedule.mark_written(just(block))
        model.owned.push(block)
      }
      :predict(predicted) => {
        schedule.set_forecast(predicted.map(block => Block(block)))
        model.predicted = predicted.map(block => Int(block))
      }
      :receive => {
        is_possible = model.received < model.sent.size
        expect schedule.confirm(model.received + 1) == is_possible
        if is_possible { model.received += 1 }
      }
      :look_ahead => expect schedule.next_reason() == model.next(window).map(pick => pick.1)
      :send => {
        expected = model.next(window)
        expect schedule.next().map(pick => (Int(pick.block), pick.reason)) == expected
        if expected is some((block, _)) { model.sent.push(block) }
      }
    }

    lacking = List.filled_by(model_blocks, i => i).count(block => model.lacks(block))
    expect schedule.outstanding() == lacking + model.sent.size - model.received
  }
}

const span_blocks = 3 * blocks_per_group + 5

// A place at the start of a group, or just either side of it.
type Group = Int where 0 <= it <= 3
type Nudge = Int where -1 <= it <= 1
data Edge { group: Group, nudge: Nudge }

fn Edge.block(self) -> Block { max(@group * blocks_per_group + @nudge, 0) }

test "a span marks just its own blocks, whichever groups were named before" (
  lines: List<(Edge, Edge, Bool)>,
) {
  var schedule = Schedule(span_blocks, 1, BitSet())
  var expected = List.filled(span_blocks, Status.missing)
  for (a, b, is_write) in lines {
    span = Span { first: min(a.block(), b.block()), end: max(a.block(), b.block()) }
    if is_write { schedule.mark_written(span) } else { schedule.mark_held(span) }
    for block in span.first..span.end {
      expected[block] = if is_write or expected[block] is :written { :written } else { :held }
    }

    expect schedule.statuses == expected
    expect schedule.outstanding() == expected.count(status => status is :missing)
  }
}
