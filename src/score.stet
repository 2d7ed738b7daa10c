// Counts how often a machine waited, and how the predictions for it turned out.
import ./blocks { Block }

// Each predicted block is in exactly one of the last three counts.
pub data Tally {
  waits: Size = 0,    // Blocks that the machine had to wait for.
  avoided: Size = 0,  // Predicted blocks that were there when the machine read them.
  late: Size = 0,     // Predicted blocks that were still on their way. These are waits too.
  wrong: Size = 0,    // Predicted blocks that the machine hasn't read.
}

pub fn Tally.plus(self, other: Tally) -> Tally {
  claim result.waits == @waits + other.waits and result.avoided == @avoided + other.avoided
  claim result.late == @late + other.late and result.wrong == @wrong + other.wrong

  Tally {
    waits: @waits + other.waits,
    avoided: @avoided + other.avoided,
    late: @late + other.late,
    wrong: @wrong + other.wrong,
  }
}

// One connection's part in a tally.
pub type Score {
  pub readonly tally: Tally,
  pub readonly unread_predictions: Set<Block> = Set(),
  pub readonly earlier: ProofOnly<Tally>,  // What the start's earlier connections came to.
}
  // This connection's wrong predictions are exactly its unread ones.
  claim @tally.wrong == @earlier.wrong + @unread_predictions.size

  // Each late prediction is a wait too.
  claim @tally.late - @earlier.late <= @tally.waits - @earlier.waits

pub fn Score.new(earlier: Tally) -> Score {
  claim result.tally == earlier
    and result.earlier == earlier
    and result.unread_predictions.is_empty()

  Score { tally: earlier, earlier: proof_only(earlier) }
}

pub fn Score.note_prediction(edit self, block: Block) {
  proved require not @unread_predictions.has(block)
  claim @tally == Tally { ..old @tally, wrong: old @tally.wrong + 1 }
  claim every other: Block {
    @unread_predictions.has(other) == (other == block or (old @unread_predictions).has(other))
  }

  @unread_predictions.add(block)
  @tally.wrong += 1
}

pub fn Score.note_read(edit self, block: Block, has_waited: Bool) {
  // A wait is only called avoided if the block was predicted and the machine didn't wait, and no
  // prediction is settled twice.
  spec was_predicted = (old @unread_predictions).has(block)

  claim @tally.avoided == old @tally.avoided + if was_predicted and not has_waited { 1 } else { 0 }
  claim every other: Block {
    @unread_predictions.has(other) == (other != block and (old @unread_predictions).has(other))
  }

  // No wait is hidden, and no prediction is lost from the counts.
  claim @tally.waits == old @tally.waits + if has_waited { 1 } else { 0 }
  claim @tally.wrong == old @tally.wrong - if was_predicted { 1 } else { 0 }
  claim @tally.avoided + @tally.late + @tally.wrong
    == old @tally.avoided + old @tally.late + old @tally.wrong

  if has_waited { @tally.waits += 1 }
  if not @unread_predictions.swap_remove(block) { return }
  @tally.wrong -= 1
  if has_waited { @tally.late += 1 } else { @tally.avoided += 1 }
}
