// How a machine's written blocks are saved: in pages, with a bit for each block. A page sets its
// own bits, since a proof can't see a BitSet's words.
import bitset { BitSet }

pub data WrittenPage { words: List<u64> }

const words_per_page = 64
pub const blocks_per_page = 64 * words_per_page

// A block's place in its page.
pub type Offset = Int where 0 <= it < blocks_per_page

pub fn or_blank(page: WrittenPage?) -> WrittenPage { page else WrittenPage { words: [] } }

pub fn WrittenPage.has(self, offset: Offset) -> Bool {
  @words.get(offset / 64) is some(word) and has_bit(word, offset % 64)
}

pub fn WrittenPage.has_all(self, other: WrittenPage) -> Bool {
  every at, word in other.words { is_within(word, @words.get(at) else 0) }
}

// Adds those of the blocks that belong on the page with this number.
pub fn WrittenPage.with_blocks(self, number: Size, written: BitSet) -> WrittenPage {
  claim every offset: Offset {
    result.has(offset) == (@has(offset) or written.has(number * blocks_per_page + offset))
  }

  claim result.has_all(self)

  first = number * blocks_per_page
  var page = self, next = first
  while written.first_from(next) is some(block) and block < first + blocks_per_page {
    invariant every other: Offset {
      page.has(other) == (@has(other) or (first + other < next and written.has(first + other)))
    }

    page.add(block - first)
    next = block + 1
  }

  page
}

fn WrittenPage.add(edit self, offset: Offset) {
  claim every other: Offset { @has(other) == (other == offset or (old self).has(other)) }
  claim every page: WrittenPage {
    if (old self).has_all(page) { @has_all(page) }
  }

  @words.grow_to(offset / 64 + 1, 0)
  @words[offset / 64] = with_bit(@words[offset / 64], offset % 64)
}

type Bit = Int where 0 <= it < 64

fn has_bit(word: u64, bit: Bit) -> Bool { ((word >> bit) & 1) == 1 }

fn is_within(part: u64, word: u64) -> Bool { (part & ~word) == 0 }

fn with_bit(word: u64, bit: Bit) -> u64 {
  claim every other: Bit {
    has_bit(result, other) == (other == bit or has_bit(word, other))
  }

  claim every part: u64 {
    if is_within(part, word) { is_within(part, result) }
  }

  word | (u64(1) << bit)
}

// The proofs would hold for any order of the bits, but data that's already saved has this one.
expect or_blank(none).with_blocks(1, BitSet.of([7, 4096, 4098, 4096 + 127, 8192])).words
  == [5, 1 << 63]
