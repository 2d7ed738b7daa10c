// Holds blocks to a number of bytes a second. A block is paid for after it has begun, so the next
// one waits for as long as that takes.
import ./blocks { BlockSize }

pub type Rate = Int where 1 <= it <= 100_000_000_000

// A block may begin this long before the earlier ones are paid for, so that waking a little late
// wastes nothing. The owner allows 10 ms, and the rest is for blocks that bunch up on their way.
const lead = 5ms

// A debt is in millionths of a byte, so that each microsecond pays off exactly `rate` of them.
const parts_per_byte = 1_000_000

pub type Meter {
  pub readonly rate: Rate,
  debt: Size = 0,
  as_of: MonotonicTime = MonotonicTime.distant_past(),
  pub readonly begun: ProofOnly<List<Begun>> = proof_only([]),  // Every block so far, in order.
}
  // Between any two blocks' beginnings, t seconds apart, the bytes before the later block come to
  // at most rate × (t + 0.01).
  claim every last in 0..@begun.size {
    every first in 0..last {
      bytes_in(@begun[first..last]) * 1_000_000
        <= @rate * ((@begun[last].at - @begun[first].at).micros() + 10_000)
    }
  }

  // Whatever the time since a block hasn't paid for is still owed.
  claim every first in 0..@begun.size {
    bytes_in(@begun[first..]) * parts_per_byte
      <= @debt + @rate * (@as_of - @begun[first].at).micros()
  }

pub data Begun { at: MonotonicTime, size: BlockSize }

spec fn bytes_in(begun: [Begun]) -> Int { begun.sum(block => block.size) }

pub fn Meter.new(rate: Rate) -> Meter { Meter { rate } }

// How long it is until a block may begin, or 0s if one may now.
pub fn Meter.delay(self, now: MonotonicTime) -> Duration {
  max(@time_to_pay() - lead - (now - @as_of), 0s)
}

fn Meter.time_to_pay(self) -> Duration { @debt.ceil_div(@rate) * 1us }

// Counts a block that begins now.
pub fn Meter.spend(edit self, size: BlockSize, now: MonotonicTime) {
  proved require @delay(now) == 0s
  claim @begun == old @begun + [Begun { at: now, size }] and @rate == old @rate

  elapsed = now - @as_of
  unpaid = if elapsed >= @time_to_pay() { 0 } else { @debt - @rate * elapsed.micros() }
  @debt = unpaid + size * parts_per_byte
  @as_of = now
  @begun = proof_only(@begun + [Begun { at: now, size }])
}
