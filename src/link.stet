// Shares the lab's link. The machines that are ready wait in one queue, and the one with the most
// urgent block goes as soon as the limits allow. One machine may be served first, and takes no
// turns.
import tasks
import ./blocks { BlockSize }
import ./meter { Begun, Meter, Rate }
import ./protocol { Name }
import ./schedule { Reason }

const changed = tasks.Notify.new()

pub shared port Link = Queue { usage, new_seat, join, leave, is_turn, begin, call_next }

// `rate` is for all blocks, and `fill_rate` for fill alone.
pub data Limits { rate: Rate? = none, fill_rate: Rate? = none }

pub fn Limits.has_any(self) -> Bool { @rate is not none or @fill_rate is not none }

// The limits, the machine that's served first, and the bytes of each kind that have been sent since
// the server started.
pub data Usage {
  limits: Limits,
  first: Name? = none,
  demand: Int = 0,
  prediction: Int = 0,
  fill: Int = 0,
}

// A ready connection, the kind of its next block, and how to wake it for its turn.
pub data Waiter { seat: Int, reason: Reason, notify: tasks.Notify, is_first: Bool = false }

pub type Queue {
  used: Usage,
  all: Meter?,
  fill: Meter?,
  waiting: List<Waiter> = [],  // Whoever has waited longest for its next block is first.
  next: Waiter? = none,  // Whose block goes next. It's asked for far more often than it changes.
  is_fill_held: Bool = false,  // The last block left `fill_rate` holding for longer than `rate`.
  last_seat: Int = 0,
}
  claim @next == most_urgent(@waiting, @is_fill_held)
  claim @all?.rate == @used.limits.rate and @fill?.rate == @used.limits.fill_rate
  claim every method {
    @used.limits == old @used.limits and @used.first == old @used.first
  }

  // Only a block that begins is counted, and nothing makes a meter forget one.
  claim every method except [begin] {
    identical(@all, old @all)
      and identical(@fill, old @fill)
      and @used == old @used
      and @is_fill_held == old @is_fill_held
  }

pub fn new(limits: Limits, first: Name? = none) -> Queue {
  claim result.used == Usage { limits, first } and result.waiting.is_empty()

  Queue {
    used: Usage { limits, first },
    all: limits.rate.map(rate => Meter(rate)),
    fill: limits.fill_rate.map(rate => Meter(rate)),
  }
}

pub fn Queue.usage(self) -> Usage { @used }

// ## Joining and leaving

pub fn Queue.new_seat(edit self) -> Int {
  claim @waiting == old @waiting

  @last_seat += 1
  @last_seat
}

// A connection keeps its place for as long as its next block is of the same kind.
pub fn Queue.join(edit self, waiter: Waiter) {
  claim @waiting
    == if (old @waiting).any(other => other.seat == waiter.seat and other.reason == waiter.reason) {
      old @waiting
    } else {
      without(old @waiting, waiter.seat) + [waiter]
    }

  if @waiting.any(other => other.seat == waiter.seat and other.reason == waiter.reason) { return }
  move_to_back(edit @waiting, waiter)
  @next = most_urgent(@waiting, @is_fill_held)
  changed.wake_all()
}

pub fn Queue.leave(edit self, seat: Int) {
  claim @waiting == without(old @waiting, seat)

  @waiting.retain(other => other.seat != seat)
  @next = most_urgent(@waiting, @is_fill_held)
  changed.wake_all()
}

fn move_to_back(edit waiting: List<Waiter>, waiter: Waiter) {
  waiting.retain(other => other.seat != waiter.seat)
  waiting.push(waiter)
}

spec fn without(waiting: [Waiter], seat: Int) -> [Waiter] {
  waiting.filter(other => other.seat != seat)
}

// ## Taking turns

// The machine that's served first goes ahead of the others, except that no background block passes
// a demand, and fill that's held back delays no prediction.
table rank(reason: Reason, is_first: Bool, is_fill_held: Bool) -> Int {
  :demand     | true  | _     => 0
  :demand     | false | _     => 1
  :prediction | true  | _     => 2
  :fill       | true  | false => 3
  :prediction | false | _     => 4
  :fill       | true  | true  => 5
  :fill       | false | _     => 6
}

// Of several with the same rank, it's the one that has waited longest. The clock has no say, so a
// turn can't pass to another machine while its block is being read.
fn most_urgent(waiting: [Waiter], is_fill_held: Bool) -> Waiter? {
  // While the machine that's served first isn't in the queue, only the kinds of block matter.
  claim if waiting.all(waiter => not waiter.is_first) {
    result == waiting.min_by(waiter => match waiter.reason {
      :demand => 0
      :prediction => 1
      :fill => 2
    })
  }

  waiting.min_by(waiter => rank(waiter.reason, waiter.is_first, is_fill_held))
}

// How long the limits hold back a block of this kind.
fn Queue.delay(self, reason: Reason, now: MonotonicTime) -> Duration {
  for_all = @all?.delay(now) else 0s
  if reason is :fill { max(for_all, @fill?.delay(now) else 0s) } else { for_all }
}

pub fn Queue.is_turn(self, seat: Int, now: MonotonicTime) -> Bool {
  @next is some(next) and next.seat == seat and @delay(next.reason, now) == 0s
}

// Counts a block that begins now, and sends its connection to the back of the queue. Returns false
// if it's not that connection's turn for a block of that kind.
pub fn Queue.begin(
  edit self,
  seat: Int,
  reason: Reason,
  size: BlockSize,
  now: MonotonicTime,
) -> Bool {
  spec was = old @waiting

  // No background block passes a demand, whoever is served first.
  claim if result and reason is not :demand {
    every other in was { other.reason is not :demand }
  }

  claim if result {
    any place, own in was {
      own.seat == seat and own.reason == reason and every at, other in was {
        if own.is_first == other.is_first {
          // Nobody else has a more urgent block, or has waited longer for one of the same kind.
          (other.reason is not :prediction or reason is not :fill)
            and (other.reason != reason or at >= place)
        } else if other.is_first {
          may_pass_first(reason, other.reason, old @is_fill_held)
        } else {
          // Fill that's held back delays no prediction.
          not (old @is_fill_held and reason is :fill and other.reason is :prediction)
        }
      }
    }
  }

  claim if result {
    @is_fill_held == (@delay(:fill, now) > @delay(:prediction, now))
  }

  // So everyone else who takes turns for that kind gets one before it gets another.
  claim if result {
    @waiting.last() is some(own)
      and own.seat == seat
      and own.reason == reason
      and @waiting == without(was, seat) + [own]
  } else {
    identical(self, old self)
  }

  // Every block counts toward `rate`, and just fill toward `fill_rate`.
  spec block = Begun { at: now, size }

  claim if result and old @all is some(before) and @all is some(after) {
    after.begun == before.begun + [block]
  }

  claim if result and old @fill is some(before) and @fill is some(after) {
    after.begun == if reason is :fill { before.begun + [block] } else { before.begun }
  }

  // It's reported under its own kind.
  claim @used.demand == old @used.demand + if result and reason is :demand { size } else { 0 }
  claim @used.fill == old @used.fill + if result and reason is :fill { size } else { 0 }
  claim @used.prediction
    == old @used.prediction + if result and reason is :prediction { size } else { 0 }

  next = @next else return false
  if next.seat != seat or next.reason != reason or @delay(reason, now) > 0s { return false }
  if edit @all is some(all) { all.spend(size, now) }
  if reason is :fill and edit @fill is some(fill) { fill.spend(size, now) }
  match reason {
    :demand => @used.demand += size
    :prediction => @used.prediction += size
    :fill => @used.fill += size
  }

  @is_fill_held = @delay(:fill, now) > @delay(:prediction, now)
  move_to_back(edit @waiting, next)
  @next = most_urgent(@waiting, @is_fill_held)
  changed.wake_all()
  true
}

// Whether another machine's block may go while the one that's served first waits for `passed`.
spec fn may_pass_first(reason: Reason, passed: Reason, is_fill_held: Bool) -> Bool {
  (reason is :demand and passed is not :demand)
    or (reason is :prediction and passed is :fill and is_fill_held)
}

// Wakes the connection whose turn has come. Returns how long it is until there's one to wake, if
// the queue doesn't change.
pub fn Queue.call_next(self, now: MonotonicTime) -> Duration {
  next = @next else return forever
  delay = @delay(next.reason, now)
  if delay > 0s { return delay }
  next.notify.wake_all()
  forever
}

// Calls each connection for its turn, until it's canceled.
pub fn keep_calling() {
  while not tasks.is_canceled() { _ = changed.wait(Link.call_next(Clock.monotonic())) }
}
