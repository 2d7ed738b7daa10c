// Learns which blocks tend to follow which, and predicts what a machine will read next.
import server/store
import ./blocks { Block }

const max_followers = 4
const max_weight = 8

// Each step further ahead makes a block less pressing, so the first blocks of a rarer branch come
// before the distant ones of the usual branch.
const discount_per_step = 0.9

// Where a machine is in its start: the block that it read last, or `beginning` before its first.
pub type Position = Int where beginning <= it < blocks.max_blocks
pub const beginning = -1

// A machine at `from` read the block `to` next.
pub data Step { from: Position, to: Block }

data Follower { block: Block, weight: Weight }
type Weight = Int where 1 <= it <= max_weight

// The latest is first.
data Followers { list: List<Follower> } where list.size <= max_followers

pub type Habits { followers: store.Table<Position, Followers> = store.Table() }

pub Habits is store.Tables

pub fn Habits.new() -> Habits { Habits {} }

pub fn Habits.learn(edit self, step: Step) {
  known = @followers.get(step.from) else Followers { list: [] }
  @followers.put(step.from, known.after_seeing(step.to))
}

// Forgets what follows up to `limit` positions, and returns true if nothing is left.
pub fn Habits.forget(edit self, limit: Size) -> Bool {
  _ = @followers.remove_range(:all, limit)
  @followers.size() == 0
}

// Weights are halved whenever one passes the top, so a habit that has ended is soon forgotten,
// however long it lasted.
fn Followers.after_seeing(self, block: Block) -> Followers {
  var weight = (@list.first_where(follower => follower.block == block)?.weight else 0) + 1
  var others = @list.filter(follower => follower.block != block)
  if weight > max_weight {
    weight /= 2
    others = others.filter_map(other => {
      Follower { block: other.block, weight: try Weight.of(other.weight / 2) }
    })
  }

  // The lightest makes room, and of those the oldest.
  if others.size == max_followers {
    var lightest = 0
    for at, other in others {
      if other.weight <= others[lightest].weight { lightest = at }
    }

    _ = others.remove(lightest)
  }

  others.insert(0, Follower { block, weight })
  Followers { list: others }
}

data Candidate { block: Block, urgency: F64, arrival: Int }

fn comes_first(a: Candidate, b: Candidate) -> Bool {
  a.urgency > b.urgency or (a.urgency == b.urgency and a.arrival < b.arrival)
}

// Returns up to `limit` different blocks that have come soon after `from`, the most pressing first.
pub fn Habits.predict(self, from: Position, limit: Size) -> List<Block> {
  // The machine has just read the block that it's at.
  claim every block in result { block != from }

  var predicted = List<Block>(), seen = Set<Int>(), candidates = Heap<Candidate>()
  var position = from, urgency = 1.0, arrivals = 0
  seen.add(from)
  while predicted.size < limit {
    if @followers.get(position) is some(followers) {
      total = followers.list.sum(follower => follower.weight)
      for follower in followers.list {
        share = F64(follower.weight) / F64(total)
        arrivals += 1
        candidates.push(
          Candidate { block: follower.block, urgency: urgency * share, arrival: arrivals },
          comes_first,
        )
      }
    }

    var best = candidates.pop(comes_first) else break
    while not seen.add(best.block) { best = candidates.pop(comes_first) else return predicted }
    predicted.push(best.block)
    position = best.block
    urgency = best.urgency * discount_per_step
  }

  predicted
}
