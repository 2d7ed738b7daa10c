// Counts how often a machine waited, and how the predictions for it turned out.
import bitset { BitSet }
import ./blocks { Block }

// Each predicted block is in exactly one of the last three counts.
pub data Tally {
  waits: Size = 0,    // Blocks that the machine had to wait for.
  avoided: Size = 0,  // Predicted blocks that were there when the machine read them.
  late: Size = 0,     // Predicted blocks that were still on their way. These are waits too.
  wrong: Size = 0,    // Predicted blocks that the machine hasn't read.
}

pub fn Tally.plus(self, other: Tally) -> Tally {
  claim result.waits == @waits + other.waits and result.avoided == @avoided + other.avoided
  claim result.late == @late + other.late and result.wrong == @wrong + other.wrong

  Tally {
    waits: @waits + other.waits,
    avoided: @avoided + other.avoided,
    late: @late + other.late,
    wrong: @wrong + other.wrong,
  }
}

// What can change a tally. Each can only do so the first time that it happens in a start.
pub type Event = read(Block) | prediction(Block)

// The events that a start's tally has taken in.
pub data Counted { reads: BitSet = BitSet(), predictions: BitSet = BitSet() }

pub spec fn Counted.has(self, event: Event) -> Bool {
  match event {
    :read(block) => @reads.has(block)
    :prediction(block) => @predictions.has(block)
  }
}

// Whether the block was predicted and hasn't been read.
pub spec fn Counted.is_wrong(self, block: Block) -> Bool {
  @predictions.has(block) and not @reads.has(block)
}

// Returns true if the event is new.
pub fn Counted.add(edit self, event: Event) -> ignorable Bool {
  claim result == not (old self).has(event)
  claim every block: Block {
    @reads.has(block) == ((old @reads).has(block) or event == :read(block))
      and @predictions.has(block) == ((old @predictions).has(block) or event == :prediction(block))
  }

  match event {
    :read(block) => @reads.add(block)
    :prediction(block) => @predictions.add(block)
  }
}

// A start's tally, as one connection carries it on.
pub type Score {
  pub readonly tally: Tally,
  pub readonly counted: Counted,
  earlier_tally: ProofOnly<Tally>,  // These two are as this connection found them.
  earlier_counted: ProofOnly<Counted>,
  waited: ProofOnly<List<Block>> = proof_only([]),     // This connection's waits.
  predicted: ProofOnly<List<Block>> = proof_only([]),  // The predictions that it has counted.
  settled: ProofOnly<List<Block>> = proof_only([]),    // Those of any connection that it has read.
}
  // Each wait is for another block, which no earlier connection had read.
  claim @tally.waits == @earlier_tally.waits + @waited.size
  claim are_new(@waited, @earlier_counted.reads, @counted.reads)

  // Each prediction is of another block, which no earlier connection had predicted.
  claim @tally.predictions() == @earlier_tally.predictions() + @predicted.size
  claim are_new(@predicted, @earlier_counted.predictions, @counted.predictions)

  // A prediction is wrong until it's read, and is only taken out of that count once.
  claim @tally.wrong == @earlier_tally.wrong + @predicted.size - @settled.size
  claim are_new(@settled, @earlier_counted.reads, @counted.reads)

  // Each late prediction is a wait too.
  claim @tally.late - @earlier_tally.late <= @tally.waits - @earlier_tally.waits

  claim every method {
    @earlier_tally == old @earlier_tally and identical(@earlier_counted, old @earlier_counted)
  }

spec fn Tally.predictions(self) -> Int { @avoided + @late + @wrong }

// The set has only grown, and each of the blocks is a different one that it has gained.
spec fn are_new(added: [Block], was: BitSet, now: BitSet) -> Bool {
  (every block: Block {
    if was.has(block) { now.has(block) }
  })
    and every at, block in added {
      now.has(block) and not was.has(block) and every before in 0..at { added[before] != block }
    }
}

pub fn Score.new(tally: Tally, counted: Counted) -> Score {
  claim result.tally == tally and identical(result.counted, counted)
  claim result.earlier_tally == tally and identical(result.earlier_counted, counted)

  Score { tally, counted, earlier_tally: proof_only(tally), earlier_counted: proof_only(counted) }
}

pub fn Score.note_prediction(edit self, block: Block) {
  // It only counts if the block hasn't been predicted or read before.
  spec counts = not (old @counted).predictions.has(block) and not (old @counted).reads.has(block)

  claim @tally == Tally { ..old @tally, wrong: old @tally.wrong + if counts { 1 } else { 0 } }
  claim every other: Block {
    @counted.predictions.has(other) == (other == block or (old @counted).predictions.has(other))
      and @counted.reads.has(other) == (old @counted).reads.has(other)
  }

  if @counted.add(:prediction(block)) and not @counted.reads.has(block) {
    @tally.wrong += 1
    @predicted = proof_only(@predicted + [block])
  }
}

// Returns true if it's the block's first read in the start. No other read counts.
pub fn Score.note_read(edit self, block: Block, has_waited: Bool) -> Bool {
  claim result == not (old @counted).reads.has(block)
  claim every other: Block {
    @counted.reads.has(other) == (other == block or (old @counted).reads.has(other))
      and @counted.predictions.has(other) == (old @counted).predictions.has(other)
  }

  // A wait is only called avoided if the block was predicted and the machine didn't wait, and no
  // prediction is settled twice.
  spec settles = (old @counted).is_wrong(block)

  claim @tally.avoided == old @tally.avoided + if settles and not has_waited { 1 } else { 0 }

  // No wait is hidden, and no prediction is lost from the counts.
  claim @tally.waits == old @tally.waits + if result and has_waited { 1 } else { 0 }
  claim @tally.wrong == old @tally.wrong - if settles { 1 } else { 0 }
  claim @tally.predictions() == (old @tally).predictions()

  if not @counted.add(:read(block)) { return false }
  if has_waited {
    @tally.waits += 1
    @waited = proof_only(@waited + [block])
  }

  if @counted.predictions.has(block) {
    @tally.wrong -= 1
    if has_waited { @tally.late += 1 } else { @tally.avoided += 1 }
    @settled = proof_only(@settled + [block])
  }

  true
}
