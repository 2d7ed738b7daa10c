// The steps that one connection has reported, and that haven't been learned from yet. A machine can
// report one for every block, far faster than they're saved, so each takes just four bytes here.
import ./blocks { Block }
import ./habits { Position, Step }

const max_steps_per_stretch = 4_096

pub type Trail { stretches: Deque<Stretch> = Deque() }

// Steps that each begin where the one before ended.
data Stretch { from: Position, reads: List<u32> }

pub fn Trail.new() -> Trail { Trail {} }

pub fn Trail.is_empty(self) -> Bool { @stretches.is_empty() }

pub fn Trail.add(edit self, step: Step) {
  if edit @stretches.last() is some(stretch) and stretch.has_room_for(step) {
    stretch.reads.push(u32(step.to))
  } else {
    @stretches.push_back(Stretch { from: step.from, reads: [u32(step.to)] })
  }
}

fn Stretch.has_room_for(self, step: Step) -> Bool {
  @reads.size < max_steps_per_stretch and @reads.last() is some(last) and last == step.from
}

// Removes and returns the oldest steps, as many as one save should learn from.
pub fn Trail.take_oldest(edit self) -> List<Step> {
  stretch = @stretches.pop_front() else return []
  var from = stretch.from
  stretch.reads.map(read => Step { from: replace(edit from, Block(read)), to: Block(read) })
}
