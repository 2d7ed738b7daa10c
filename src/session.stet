// What one connection knows of its machine, and how each command changes that. Nothing here waits.
import bitset { BitSet }
import ./blocks { Block, BlockCount }
import ./habits { Habits, Position, Step }
import ./protocol { Command, Refusal }
import ./schedule { Pick, Reason, Schedule, Status, Window }
import ./score { Counted, Score, Tally }
import ./state { Progress }

// How many blocks are predicted from each read.
const lookahead = 128

pub type Session {
  pub readonly schedule: Schedule,
  pub readonly has_started: Bool = false,  // Until START, the machine is still saying what it has.
  pub readonly score: Score,
  pub readonly position: Position,
  forecast_from: Position? = none,
}
  // Nothing that a machine says can put a block back among those to be sent.
  claim every method { puts_none_back(old @schedule.statuses, @schedule.statuses) }

  // Nor is its START or a wait forgotten.
  claim every method {
    if old @has_started { @has_started }
  }
  claim every method {
    every block, was in old @schedule.statuses {
      if was is :awaited { @schedule.statuses[block] is not :missing }
    }
  }

spec fn puts_none_back(was: [Status], now: [Status]) -> Bool {
  now.size == was.size and every block in 0..was.size {
    if was[block] is :sent | :held | :written { now[block] is :sent | :held | :written }
  }
}

// What the start's earlier connections left for this one to go on from.
pub data Earlier { progress: Progress, counted: Counted, written: BitSet }

pub fn Session.new(block_count: BlockCount, earlier: Earlier, window: Window) -> Session {
  claim every block, status in result.schedule.statuses {
    status == if earlier.written.has(block) { :written } else { :missing }
  }

  claim result.schedule.statuses.size == block_count and not result.has_started
  claim result.schedule.window == window and result.schedule.picked.size == 0
  claim result.score.tally == earlier.progress.tally
    and identical(result.score.counted, earlier.counted)
  claim result.position == earlier.progress.position

  Session {
    schedule: Schedule(block_count, window, earlier.written),
    score: Score(earlier.progress.tally, earlier.counted),
    position: earlier.progress.position,
  }
}

// A line to reply with, and a step to learn from.
pub data Outcome { reply: Text? = none, step: Step? = none }

// What a command does to one block.
pub spec fn status_after(command: Command, block: Int, was: Status) -> Status {
  match command {
    :need(needed) if needed == block and was is :missing => :awaited
    :have(span) if span.has(block) and was is :missing | :awaited => :held
    :wrote(span) if span.has(block) => :written
    else => was
  }
}

// The block of the image that a command reads, if any. A written block is the machine's own.
spec fn Session.read_by(self, command: Command) -> Block? {
  match command {
    :need(block) if @schedule.statuses.get(block) != :written => block
    :used(block) if @schedule.statuses.get(block) is some(:sent | :held) => block
    else => none
  }
}

spec fn one_if(is_so: Bool) -> Int {
  if is_so { 1 } else { 0 }
}

pub fn Session.apply(edit self, command: Command) -> Outcome {
  spec was = old @schedule

  // A command changes the blocks that it names, and no others.
  claim every block, status in was.statuses {
    @schedule.statuses[block] == status_after(command, block, status)
  }

  // Only START starts, only GOT confirms, and no command counts as a block's being sent.
  claim @has_started == (old @has_started or command is :start)
  claim @schedule.confirmed_count
    == if succeeds and command is :got(count) { count } else { was.confirmed_count }
  claim @schedule.picked == was.picked and @schedule.window == was.window

  // Only what can't be true is refused.
  claim fails == match command {
    :start => old @has_started
    :used(block) => was.statuses[block] is :missing | :awaited
    :got(count) => count < was.confirmed_count or count > was.picked.size
    :need(_) | :have(_) | :wrote(_) => false
  }

  // A NEED is answered by its block, or else at once by a SKIP.
  claim if succeeds {
    if command is :need(block) and was.statuses[block] is :sent | :held | :written {
      result.reply == "SKIP {block} {was.statuses[block].name}"
    } else {
      result.reply is none
    }
  }

  // A wait is a NEED that's the start's first read of a block that the machine didn't already have.
  spec read = (old self).read_by(command)
  spec tally = old @score.tally
  spec counted = old @score.counted
  spec is_first = read is some(block) and not counted.reads.has(block)
  spec is_wait = is_first and command is :need(block) and was.statuses[block] is not :held

  claim @score.tally.waits == tally.waits + one_if(is_wait)

  // The first read of a predicted block moves it from wrong to late if it's a wait, and otherwise
  // to avoided.
  spec settles = read is some(block) and counted.is_wrong(block)

  claim @score.tally.avoided == tally.avoided + one_if(settles and not is_wait)
  claim @score.tally.late == tally.late + one_if(settles and is_wait)
  claim @score.tally.wrong == tally.wrong - one_if(settles)
  claim every block: Block {
    @score.counted.reads.has(block) == (counted.reads.has(block) or read == block)
      and @score.counted.predictions.has(block) == counted.predictions.has(block)
  }

  // Just the first reads are steps.
  claim if succeeds {
    result.step
      == if is_first and read is some(block) {
        Step { from: old @position, to: block }
      } else {
        none
      }
  }

  claim @position == if is_first and read is some(block) { block } else { old @position }

  match command {
    :start => {
      if @has_started { fail Refusal.bad_line }
      @has_started = true
    }
    :need(block) => return @need(block)
    :used(block) => return @use(block)
    :got(count) => if not @schedule.confirm(count) { fail Refusal.not_sent }
    :have(span) => @schedule.mark_held(span)
    :wrote(span) => @schedule.mark_written(span)
  }

  Outcome {}
}

// A machine is told of a block that won't be sent for its NEED, so that it can't wait forever.
fn Session.need(edit self, block: Block) -> Outcome {
  status = @schedule.statuses[block]
  @schedule.demand(block)
  reply: Text? = if status.is_unsent() { none } else { "SKIP {block} {status.name}" }
  Outcome { reply, step: @note_read(block, has_waited: status is not :held) }
}

fn Session.use(edit self, block: Block) -> Outcome {
  if @schedule.statuses[block].is_unsent() { fail Refusal.not_sent }
  Outcome { step: @note_read(block, has_waited: false) }
}

// Only the first read of an image's block can be a wait, so there's nothing to count or learn in
// a later one, or in a read of what the machine wrote itself.
fn Session.note_read(edit self, block: Block, has_waited: Bool) -> Step? {
  proved require block < @schedule.statuses.size and @schedule.statuses[block] is not :missing

  if @schedule.statuses[block] is :written or not @score.note_read(block, has_waited) {
    return none
  }

  Step { from: replace(edit @position, block), to: block }
}

pub fn Session.next_block(edit self, known: Habits) -> Pick? {
  claim if @has_started and (old @schedule.statuses).has(:awaited) {
    result is some(pick) and (old @schedule.statuses)[pick.block] is :awaited
  }

  claim if result is some(pick) {
    (old @schedule.statuses)[pick.block] is :missing | :awaited
      and @schedule.statuses[pick.block] is :sent
  }

  // From START on, a block goes whenever one is awaited, or one is missing and the window has room.
  spec was = old @schedule

  claim (result is not none)
    == (@has_started
      and (was.statuses.has(:awaited)
        or (was.statuses.has(:missing) and was.unconfirmed() < was.window)))

  // Nothing counts as sent but the block that's returned.
  claim every block, status in was.statuses {
    @schedule.statuses[block] == if result?.block == block { :sent } else { status }
  }

  claim @schedule.picked
    == if result is some(pick) { was.picked + [pick.block] } else { was.picked }
  claim @schedule.confirmed_count == was.confirmed_count and @schedule.window == was.window
  claim @has_started == old @has_started

  // The block is called a demand if it's awaited, and otherwise a prediction if it's in the
  // forecast.
  claim if result is some(pick) {
    spec is_predicted = if last Habits.predict returned predicted and not predicted.is_empty() {
      last Habits.predict returned predicted and predicted.has(pick.block)
    } else {
      was.forecast.has(pick.block)
    }

    (pick.reason is :demand) == (was.statuses[pick.block] is :awaited)
      and (pick.reason is :prediction) == (was.statuses[pick.block] is :missing and is_predicted)
  }

  // A predicted block counts as wrong unless it has been predicted or read before in this start,
  // and no other choice is counted.
  spec counted = old @score.counted
  spec is_prediction = result?.reason == :prediction
  spec is_new = result is some(pick)
    and not counted.predictions.has(pick.block)
    and not counted.reads.has(pick.block)

  claim @score.tally.wrong == old @score.tally.wrong + one_if(is_prediction and is_new)
  claim @score.tally == Tally { ..old @score.tally, wrong: @score.tally.wrong }
  claim every block: Block {
    @score.counted.predictions.has(block)
        == (counted.predictions.has(block) or (is_prediction and result?.block == block))
      and @score.counted.reads.has(block) == counted.reads.has(block)
  }

  claim @position == old @position

  if not @has_started or @schedule.outstanding() == 0 { return none }
  @update_forecast(known)
  pick = try @schedule.next()
  if pick.reason is :prediction { @score.note_prediction(pick.block) }
  pick
}

// Says why the next block would be sent, if there is one. It stays unsent, and counts nothing.
pub fn Session.next_reason(edit self, known: Habits) -> Reason? {
  claim result == if @has_started { @schedule.pressing_reason() } else { none }
  claim @schedule.statuses == old @schedule.statuses and @schedule.picked == old @schedule.picked
  claim @schedule.confirmed_count == old @schedule.confirmed_count
  claim identical(@score, old @score) and @position == old @position

  if not @has_started or @schedule.outstanding() == 0 { return none }
  @update_forecast(known)
  @schedule.next_reason()
}

fn Session.update_forecast(edit self, known: Habits) {
  if @forecast_from == @position { return }
  @forecast_from = @position

  // After a read that no earlier start explains, the last forecast is still the best one.
  predicted = known.predict(@position, lookahead)

  // allow(slow-guard): the check is over `lookahead` blocks, which cost far more to predict.
  if not predicted.is_empty() { @schedule.set_forecast(predicted) }
}

// Before START, the blocks that the machine already has aren't known yet.
pub fn Session.progress(self) -> Progress? {
  claim (result is not none) == @has_started
  claim if result is some(progress) {
    progress.missing == @schedule.unsent() + @schedule.unconfirmed()
      and (progress.missing == 0) == @schedule.is_complete()
      and progress.tally == @score.tally
      and progress.position == @position
  }

  if not @has_started { return none }
  Progress { missing: @schedule.outstanding(), position: @position, tally: @score.tally }
}
