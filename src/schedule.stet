// Decides which block goes next on one connection.
import bitset { BitSet }
import ./blocks { Block, BlockCount, Span }

pub type Status =
  | missing  // The machine lacks it, and hasn't asked for it.
  | awaited  // The machine is waiting for it.
  | sent     // It has been sent on this connection.
  | held     // The machine already had it.
  | written  // The machine has written it, so the image's bytes would destroy its own.

pub fn Status.is_unsent(self) -> Bool { self is :missing | :awaited }

// Why a block is sent.
pub type Reason = demand | prediction | fill

pub data Pick { block: Block, reason: Reason }

// How many blocks may be on their way before background blocks are held back. What has been given
// to the network can't be overtaken, so this is what keeps an awaited block's wait short.
pub type Window = Int where 1 <= it <= 1024

// A WROTE skips each group of blocks that an earlier WROTE named whole, and a HAVE skips each that
// either kind did. So a machine can't keep the server busy by naming the whole image again and
// again. A repeat costs a step for each group, and one for each block at its two ends, and this
// size keeps both to a few thousand on the largest image. It only affects speed, and needn't match
// `blocks_per_extra_line` in seat.
const blocks_per_group = 1_024

pub type Schedule {
  pub readonly statuses: List<Status>,
  pub readonly window: Window,
  unsent_count: Size,
  sent_count: Size = 0,
  pub readonly confirmed_count: Size = 0,

  // Oldest first. Some may have been written since. A u32 takes half the memory of a Block.
  demands: Deque<u32> = Deque(),
  pub readonly forecast: List<Block> = [],  // The most pressing is last.
  fill_from: Size = 0,
  held_groups: BitSet = BitSet(),  // The groups that a HAVE has named whole.
  written_groups: BitSet = BitSet(),  // The groups that a WROTE has named whole.
  pub readonly picked: ProofOnly<List<Block>> = proof_only([]),  // All that `next` has returned.
}
  claim @statuses.size <= blocks.max_blocks and @fill_from <= @statuses.size
  claim @unsent_count == @statuses.count(status => status.is_unsent())
  claim @confirmed_count <= @sent_count and @sent_count == @picked.size
  claim every block in 0..@fill_from { not @statuses[block].is_unsent() }
  claim every block: u32 {
    if @demands.has(block) { block < @statuses.size }
  }
  claim every block in @forecast { block < @statuses.size }
  claim every block, status in @statuses {
    if status is :awaited { @demands.has(u32(block)) }
  }
  claim every block in @picked { block < @statuses.size and not @statuses[block].is_unsent() }
  claim every block, status in @statuses {
    if status is :sent { @picked.has(block) }
  }
  claim every block, status in @statuses {
    not (@held_groups.has(block / blocks_per_group) and status.is_unsent())
      and not (@written_groups.has(block / blocks_per_group) and status is not :written)
  }

  // A written block stays written, whatever happens next.
  claim every method {
    @statuses.size == old @statuses.size and every block in 0..@statuses.size {
      if (old @statuses)[block] is :written { @statuses[block] is :written }
    }
  }

// `written` has the blocks that the machine wrote on earlier connections.
pub fn Schedule.new(block_count: BlockCount, window: Window, written: BitSet) -> Schedule {
  claim result.statuses.size == block_count
  claim every block, status in result.statuses {
    status == if written.has(block) { :written } else { :missing }
  }

  claim result.window == window and result.picked.size == 0 and result.forecast.is_empty()

  statuses = List.filled(block_count, Status.missing)
  var schedule = Schedule { statuses, window, unsent_count: block_count }
  for block in 0..schedule.statuses.size {
    invariant every other, status in schedule.statuses {
      status == if other < block and written.has(other) { :written } else { :missing }
    }

    if written.has(block) { schedule.mark_one_written(block) }
  }

  schedule
}

// ## What the machine says

// The machine is waiting for this block.
pub fn Schedule.demand(edit self, block: Block) {
  require block < @statuses.size
  claim every other in 0..@statuses.size {
    spec was = (old @statuses)[other]
    @statuses[other] == if other == block and was is :missing { :awaited } else { was }
  }

  if @statuses[block] is :missing {
    @statuses[block] = :awaited
    @demands.push_back(u32(block))
  }
}

// The machine already has these blocks.
pub fn Schedule.mark_held(edit self, span: Span) {
  require span.end <= @statuses.size
  claim every block, was in old @statuses {
    @statuses[block] == if span.has(block) and was.is_unsent() { :held } else { was }
  }

  for group in span.first / blocks_per_group..span.end.ceil_div(blocks_per_group) {
    invariant every block, was in old @statuses {
      spec is_done = span.has(block) and block < group * blocks_per_group
      @statuses[block] == if is_done and was.is_unsent() { :held } else { was }
    }

    if @held_groups.has(group) or @written_groups.has(group) { continue }
    (first, end) = part_in_group(span, group)
    for block in first..end {
      invariant every other, was in old @statuses {
        @statuses[other]
          == if span.first <= other < block and was.is_unsent() { :held } else { was }
      }

      @mark_one_held(block)
    }

    if end - first == blocks_per_group { @held_groups.add(group) }
  }
}

// The machine has written these blocks.
pub fn Schedule.mark_written(edit self, span: Span) {
  require span.end <= @statuses.size
  claim every block, was in old @statuses {
    @statuses[block] == if span.has(block) { :written } else { was }
  }

  for group in span.first / blocks_per_group..span.end.ceil_div(blocks_per_group) {
    invariant every block, was in old @statuses {
      spec is_done = span.has(block) and block < group * blocks_per_group
      @statuses[block] == if is_done { :written } else { was }
    }

    if @written_groups.has(group) { continue }
    (first, end) = part_in_group(span, group)
    for block in first..end {
      invariant every other, was in old @statuses {
        @statuses[other] == if span.first <= other < block { :written } else { was }
      }

      @mark_one_written(block)
    }

    if end - first == blocks_per_group { @written_groups.add(group) }
  }
}

// Where the span begins and ends within this group.
fn part_in_group(span: Span, group: Size) -> (Int, Int) {
  (max(span.first, group * blocks_per_group), min(span.end, (group + 1) * blocks_per_group))
}

fn Schedule.mark_one_held(edit self, block: Block) {
  require block < @statuses.size
  claim every other in 0..@statuses.size {
    spec was = (old @statuses)[other]
    @statuses[other] == if other == block and was.is_unsent() { :held } else { was }
  }

  if @statuses[block].is_unsent() {
    @statuses[block] = :held
    @unsent_count -= 1
  }
}

fn Schedule.mark_one_written(edit self, block: Block) {
  require block < @statuses.size
  claim every other in 0..@statuses.size {
    @statuses[other] == if other == block { :written } else { (old @statuses)[other] }
  }

  if @statuses[block].is_unsent() { @unsent_count -= 1 }
  @statuses[block] = :written
}

// The machine has received this many blocks in all. Returns false if that can't be so.
pub fn Schedule.confirm(edit self, count: Int) -> Bool {
  claim result == (old @confirmed_count <= count <= @picked.size)
  claim @confirmed_count == if result { count } else { old @confirmed_count }
  claim @statuses == old @statuses

  if not (@confirmed_count <= count <= @sent_count) { return false }
  @confirmed_count = count
  true
}

// ## What the server does

// These go ahead of the other background blocks, in this order, in place of the last forecast.
pub fn Schedule.set_forecast(edit self, predicted: [Block]) {
  require every block in predicted { block < @statuses.size }
  claim @statuses == old @statuses
  claim every block: Block { @forecast.has(block) == predicted.has(block) }

  @forecast = predicted.reversed()
}

// Chooses the block to send now, if there is one, and counts it as sent.
pub fn Schedule.next(edit self) -> Pick? {
  // While the machine waits for any block, one of those goes next, even if the window is full.
  claim if (old @statuses).has(:awaited) {
    result is some(pick) and (old @statuses)[pick.block] is :awaited
  }

  // The block hasn't been written by the machine, and hasn't been sent before.
  claim if result is some(pick) {
    (old @statuses)[pick.block] is :missing | :awaited and not (old @picked).has(pick.block)
  }

  // Background blocks go exactly when there are some left and the window has room.
  claim if not (old @statuses).has(:awaited) {
    (result is not none)
      == ((old @statuses).has(:missing) and old @picked.size - @confirmed_count < @window)
  }

  // The reason is the true one, since the report's counts depend on it.
  claim if result is some(pick) {
    match pick.reason {
      :demand => (old @statuses)[pick.block] is :awaited
      :prediction => (old @statuses)[pick.block] is :missing and (old @forecast).has(pick.block)
      :fill => (old @statuses)[pick.block] is :missing
        and every block in old @forecast { (old @statuses)[block] is not :missing }
    }
  }

  // A block only leaves the forecast once it's no longer missing, and none joins it.
  claim every block in old @forecast {
    if @statuses[block] is :missing { @forecast.has(block) }
  }

  claim every block in @forecast { (old @forecast).has(block) }

  claim @picked == if result is some(pick) { old @picked + [pick.block] } else { old @picked }
  claim every block in 0..@statuses.size {
    @statuses[block] == if result?.block == block { :sent } else { (old @statuses)[block] }
  }

  pick = try @choose()
  @statuses[pick.block] = :sent
  @unsent_count -= 1
  @sent_count += 1
  @picked = proof_only(@picked + [pick.block])
  pick
}

// Says why the next block would be sent, if there is one, and leaves it unsent.
pub fn Schedule.next_reason(edit self) -> Reason? {
  claim result == (old self).pressing_reason() and result == @pressing_reason()
  claim @statuses == old @statuses and @picked == old @picked

  @choose()?.reason
}

// The reason for the most pressing block that may be sent.
pub spec fn Schedule.pressing_reason(self) -> Reason? {
  if @statuses.has(:awaited) {
    :demand
  } else if @unconfirmed() >= @window or not @statuses.has(:missing) {
    none
  } else if any block in @forecast { @statuses[block] is :missing } {
    :prediction
  } else {
    :fill
  }
}

// It only drops what's no longer due, so the same block is chosen until something changes.
fn Schedule.choose(edit self) -> Pick? {
  claim result?.reason == (old self).pressing_reason() and result?.reason == @pressing_reason()

  while @demands.first() is some(block) {
    if @statuses[block] is :awaited { return Pick { block: Block(block), reason: :demand } }
    @demands.pop_front()
  }

  prove not @statuses.has(:awaited)
  if @sent_count - @confirmed_count >= @window { return none }

  while @forecast.last() is some(block) {
    invariant @forecast.is_prefix_of(old @forecast)
    invariant every other in old @forecast {
      if @statuses[other] is :missing { @forecast.has(other) }
    }

    if @statuses[block] is :missing { return Pick { block, reason: :prediction } }
    @forecast.pop()
  }

  prove every block in old @forecast { @statuses[block] is not :missing }
  while @fill_from < @statuses.size {
    if @statuses[@fill_from] is :missing { return Pick { block: @fill_from, reason: :fill } }
    @fill_from += 1
  }

  none
}

// How many blocks are on their way, as far as the server knows.
pub spec fn Schedule.unconfirmed(self) -> Int { @picked.size - @confirmed_count }

pub spec fn Schedule.unsent(self) -> Int {
  @statuses.count(status => status is :missing | :awaited)
}

// The machine had, has written or has confirmed every block.
pub spec fn Schedule.is_complete(self) -> Bool {
  @statuses.all(status => status is :sent | :held | :written) and @unconfirmed() == 0
}

// How many blocks are unsent or unconfirmed. At 0, the machine has a complete copy.
pub fn Schedule.outstanding(self) -> Size {
  claim result == @unsent() + @unconfirmed()
  claim (result == 0) == @is_complete()

  @unsent_count + @sent_count - @confirmed_count
}
