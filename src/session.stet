// What one connection knows of its machine, and how each command changes that. Nothing here waits.
import bitset { BitSet }
import ./blocks { Block, BlockCount }
import ./protocol { Command, Refusal }
import ./schedule { Pick, Schedule, Window }
import ./state { Progress }

pub type Session {
  schedule: Schedule,
  has_started: Bool = false,  // Until START, the machine is still saying which blocks it has.
}

// `written` is what the machine reported on its earlier connections.
pub fn Session.new(block_count: BlockCount, window: Window, written: BitSet) -> Session {
  var schedule = Schedule(block_count, window)
  for block in written.iter() { schedule.mark_written(block) }
  Session { schedule }
}

// Returns the line to reply with, if there is one.
pub fn Session.apply(edit self, command: Command) -> Text? {
  match command {
    :start => {
      if @has_started { fail Refusal.bad_line }
      @has_started = true
    }
    :need(block) => return @need(block)
    :got(count) => if not @schedule.confirm(count) { fail Refusal.not_sent }
    :have(span) => for block in span.first..span.end { @schedule.mark_held(block) }
    :wrote(span) => for block in span.first..span.end { @schedule.mark_written(block) }
  }

  none
}

// A machine is told of a block that won't be sent for its NEED, so that it can't wait forever.
fn Session.need(edit self, block: Block) -> Text? {
  status = @schedule.statuses[block]
  @schedule.demand(block)
  if status.is_unsent() { none } else { "SKIP {block} {status.name}" }
}

pub fn Session.next_block(edit self) -> Pick? {
  if @has_started { @schedule.next() } else { none }
}

// Before START, the blocks that the machine already has aren't known yet.
pub fn Session.progress(self) -> Progress? {
  if @has_started { Progress { missing: @schedule.outstanding() } } else { none }
}
