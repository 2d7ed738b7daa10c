fn waiter(seat: Int, reason: Reason, is_first: Bool = false) -> Waiter {
  Waiter { seat, reason, notify: tasks.Notify.new(), is_first }
}

// Lets the next block of three bytes begin, as soon as it may. Returns whose it was.
fn Queue.serve(edit self, edit now: MonotonicTime) -> Int {
  next = @next else panic("nobody is in the queue")
  now += @delay(next.reason, now)
  expect @begin(next.seat, next.reason, 3, now)
  next.seat
}

test "demands take turns, and go before predictions, which go before fill" {
  var queue = new(Limits { rate: 6 }), now = Clock.monotonic()
  for seat, reason in [Reason.fill, :prediction, :demand, :demand] {
    queue.join(waiter(seat, reason))
  }

  for seat in [2, 3, 2] { expect queue.serve(edit now) == seat }
  for seat in [3, 2, 1, 0] {
    expect queue.serve(edit now) == seat
    queue.leave(seat)
  }
}

test "fill that's held back doesn't delay a demand" {
  var queue = new(Limits { rate: 30, fill_rate: 3 }), now = Clock.monotonic()
  began = now
  queue.join(waiter(0, :fill))
  expect queue.serve(edit now) == 0

  queue.join(waiter(1, :demand))
  expect queue.serve(edit now) == 1 and now - began == 95ms
  queue.leave(1)
  expect queue.serve(edit now) == 0 and now - began == 995ms
}

test "the first machine passes every block but a demand, and the others keep their places" {
  var queue = new(Limits { rate: 6 }), now = Clock.monotonic()
  for seat, reason in [Reason.fill, :prediction, :demand, :demand] {
    queue.join(waiter(seat, reason))
  }

  queue.join(waiter(9, :demand, is_first: true))
  for seat in [9, 9] { expect queue.serve(edit now) == seat }

  queue.join(waiter(9, each(Reason.prediction, :fill), is_first: true))
  for seat in [2, 3] {
    expect queue.serve(edit now) == seat
    queue.leave(seat)
  }

  expect queue.serve(edit now) == 9
  for seat in [9, 1, 0] {
    expect queue.serve(edit now) == seat
    queue.leave(seat)
  }
}

test "the first machine gets all of the fill's limit, and predictions get the rest of the link" {
  var queue = new(Limits { rate: 9, fill_rate: 3 }), now = Clock.monotonic()
  began = now
  queue.join(waiter(0, :fill))
  queue.join(waiter(1, :prediction))
  queue.join(waiter(9, :fill, is_first: true))
  for seat in [9, 1, 1, 9, 1, 1, 9] { expect queue.serve(edit now) == seat }
  expect now - began == 1_995ms
}

test "a prediction keeps its turn if the first machine's fill comes due while its block is read" {
  var queue = new(Limits { fill_rate: 3 }), now = Clock.monotonic()
  queue.join(waiter(9, :fill, is_first: true))
  expect queue.serve(edit now) == 9

  queue.join(waiter(1, :prediction))
  expect queue.is_turn(1, now + 994ms)
  expect queue.begin(1, :prediction, 3, now + 996ms)
  expect queue.is_turn(9, now + 996ms)
}

type SmallSeat = Int where 0 <= it < 3
type SmallRate = Int where 1 <= it <= 3
type Tenths = Int where 0 <= it <= 10

type Action = join(SmallSeat, Reason) | leave(SmallSeat) | pass(Tenths) | try_all

// The rules for the limits and the order of blocks, over plain lists of what has happened. Each
// block is one byte.
type Model {
  first: Int?,
  ready: Map<Int, Reason> = Map(),
  served: Map<Int, Set<Int>> = Map(),  // Who has had a block of its kind while each one waited.
  sent: List<(MonotonicTime, Reason)> = [],
}

// Whether one more block now keeps every stretch of time to `rate` × (t + 0.005) and one block.
fn has_room(times: [MonotonicTime], rate: Rate?, now: MonotonicTime) -> Bool {
  limit = rate else return true
  List
    .filled_by(times.size, first => first)
    .all(first => (times.size - first) * 1000 <= limit * ((now - times[first]).ms() + 5))
}

fn Model.allows(self, reason: Reason, limits: Limits, now: MonotonicTime) -> Bool {
  fills = @sent.filter(block => block.1 is :fill).map(block => block.0)
  has_room(@sent.map(block => block.0), limits.rate, now)
    and (reason is not :fill or has_room(fills, limits.fill_rate, now))
}

// Whether there's been a moment since the last block when only a prediction could have gone.
fn Model.has_held_fill(self, limits: Limits) -> Bool {
  (last, _) = @sent.last() else return false
  List
    .filled_by(1_001, ms => last + ms * 1ms)
    .any(at => @allows(:prediction, limits, at) and not @allows(:fill, limits, at))
}

// The kind of the next block, and whether it's the first machine's.
fn Model.most_urgent(self, limits: Limits) -> (Reason, Bool)? {
  reason = try [Reason.demand, :prediction, :fill].first_where(kind => @ready.values().has(kind))
  own = @first.map(seat => @ready.get(seat)) else none
  if own == reason { return (reason, true) }
  if own == :fill and reason is :prediction and not @has_held_fill(limits) { return (:fill, true) }
  (reason, false)
}

// Nothing is wasted, so a block is due if the limits allow anyone's.
fn Model.is_due(self, limits: Limits, now: MonotonicTime) -> Bool {
  @ready.values().any(reason => @allows(reason, limits, now))
}

fn check_actions(rate: SmallRate?, fill_rate: SmallRate?, first: Int?, actions: [Action]) {
  limits = Limits { rate: rate.map(n => Rate(n)), fill_rate: fill_rate.map(n => Rate(n)) }
  var queue = new(limits), model = Model { first }, now = Clock.monotonic()
  for action in actions {
    match action {
      :join(seat, reason) => {
        queue.join(waiter(seat, reason, is_first: seat == first))
        if model.ready.get(seat) != reason { model.served[seat] = Set() }
        model.ready[seat] = reason
      }
      :leave(seat) => {
        queue.leave(seat)
        model.ready.swap_remove(seat)
      }
      :pass(tenths) => now += tenths * 100ms
      :try_all => {
        due = [0, 1, 2].filter(seat => queue.is_turn(seat, now))
        expect due.size == if model.is_due(limits, now) { 1 } else { 0 }
        next = model.most_urgent(limits)
        for seat in 0..3 {
          for reason in Reason.all {
            if not due.has(seat) or reason != next?.0 {
              expect not queue.begin(seat, reason, 1, now)
            }
          }
        }

        seat = due.first() else continue
        (reason, is_first) = next else panic("someone is ready")
        expect (seat == first) == is_first
        expect queue.begin(seat, reason, 1, now)
        model.sent.push((now, reason))
        for other, kind in model.ready {
          if kind == reason and not is_first {
            expect model.served.get_or_insert(other, Set()).add(seat)
          }
        }

        model.served[seat] = Set()
      }
    }
  }
}

test "one block is due exactly when the limits allow, and it's the most urgent and nobody's second" (
  rate: SmallRate?,
  fill_rate: SmallRate?,
  actions: List<Action>,
) {
  check_actions(rate, fill_rate, none, actions)
}

test "with a machine that's served first, nothing is wasted and the others still take turns" (
  rate: SmallRate?,
  fill_rate: SmallRate?,
  actions: List<Action>,
) {
  check_actions(rate, fill_rate, 0, actions)
}
