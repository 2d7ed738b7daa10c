fn waiter(seat: Int, reason: Reason) -> Waiter {
  Waiter { seat, reason, notify: tasks.Notify.new() }
}

// Lets the next block of three bytes begin, as soon as it may. Returns whose it was.
fn Line.serve(edit self, edit now: MonotonicTime) -> Int {
  next = @next else panic("nobody is in line")
  now += @delay(next.reason, now)
  expect @begin(next.seat, next.reason, 3, now)
  next.seat
}

test "demands take turns, and go before predictions, which go before fill" {
  var line = new(Limits { rate: 6 }), now = Clock.monotonic()
  for seat, reason in [Reason.fill, :prediction, :demand, :demand] {
    line.stand(waiter(seat, reason))
  }

  for seat in [2, 3, 2] { expect line.serve(edit now) == seat }
  for seat in [3, 2, 1, 0] {
    expect line.serve(edit now) == seat
    line.leave(seat)
  }
}

test "fill that's held back doesn't delay a demand" {
  var line = new(Limits { rate: 30, fill_rate: 3 }), now = Clock.monotonic()
  began = now
  line.stand(waiter(0, :fill))
  expect line.serve(edit now) == 0

  line.stand(waiter(1, :demand))
  expect line.serve(edit now) == 1 and now - began == 95ms
  line.leave(1)
  expect line.serve(edit now) == 0 and now - began == 995ms
}

type SmallSeat = Int where 0 <= it < 3
type SmallRate = Int where 1 <= it <= 3
type Tenths = Int where 0 <= it <= 10

type Step = stand(SmallSeat, Reason) | leave(SmallSeat) | pass(Tenths) | try_all

// The ticket's rules, over plain lists of what has happened. Each block is one byte.
type Model {
  ready: Map<Int, Reason> = Map(),
  served: Map<Int, Set<Int>> = Map(),  // Who has had a block of its kind while each one waited.
  sent: List<(MonotonicTime, Reason)> = [],
}

// Whether one more block now keeps every stretch of time to `rate` × (t + 0.005) and one block.
fn has_room(times: [MonotonicTime], rate: Rate?, now: MonotonicTime) -> Bool {
  limit = rate else return true
  List
    .filled_by(times.size, first => first)
    .all(first => (times.size - first) * 1000 <= limit * ((now - times[first]).ms() + 5))
}

fn Model.most_urgent(self) -> Reason? {
  [Reason.demand, :prediction, :fill].first_where(kind => @ready.values().has(kind))
}

fn Model.is_due(self, limits: Limits, now: MonotonicTime) -> Bool {
  reason = @most_urgent() else return false
  fills = @sent.filter(block => block.1 is :fill).map(block => block.0)
  has_room(@sent.map(block => block.0), limits.rate, now)
    and (reason is not :fill or has_room(fills, limits.fill_rate, now))
}

test "one block is due exactly when the limits allow, and it's the most urgent and nobody's second" (
  rate: SmallRate?,
  fill_rate: SmallRate?,
  steps: List<Step>,
) {
  limits = Limits { rate: rate.map(n => Rate(n)), fill_rate: fill_rate.map(n => Rate(n)) }
  var line = new(limits), model = Model {}, now = Clock.monotonic()
  for step in steps {
    match step {
      :stand(seat, reason) => {
        line.stand(waiter(seat, reason))
        if model.ready.get(seat) != reason { model.served[seat] = Set() }
        model.ready[seat] = reason
      }
      :leave(seat) => {
        line.leave(seat)
        model.ready.swap_remove(seat)
      }
      :pass(tenths) => now += tenths * 100ms
      :try_all => {
        due = [0, 1, 2].filter(seat => line.is_turn(seat, now))
        expect due.size == if model.is_due(limits, now) { 1 } else { 0 }
        for seat in 0..3 {
          for reason in Reason.all {
            if not due.has(seat) or reason != model.most_urgent() {
              expect not line.begin(seat, reason, 1, now)
            }
          }
        }

        seat = due.first() else continue
        reason = model.most_urgent() else panic("someone is ready")
        expect line.begin(seat, reason, 1, now)
        model.sent.push((now, reason))
        for other, kind in model.ready {
          if kind == reason { expect model.served.get_or_insert(other, Set()).add(seat) }
        }

        model.served[seat] = Set()
      }
    }
  }
}
