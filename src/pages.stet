// How a set of blocks is saved for each machine: in pages, with a bit for each block. A page sets
// its own bits, since a proof can't see a BitSet's words.
import bitset { BitSet }
import server/store
import ./blocks { Block }
import ./protocol { Name }

// The key is a machine and a page's number.
pub type Pages = store.Table<(Name, Size), Page>

pub spec fn has(pages: Pages, machine: Name, block: Block) -> Bool {
  pages.row((machine, block / blocks_per_page)) is some(page) and page.has(block % blocks_per_page)
}

pub fn contains(pages: Pages, machine: Name, block: Block) -> Bool {
  claim result == has(pages, machine, block)

  pages.read((machine, block / blocks_per_page), page => page.has(block % blocks_per_page)) == true
}

// No machine's set has lost a block.
pub spec fn keeps_all(before: Pages, after: Pages) -> Bool {
  every key: (Name, Size) { or_blank(after.row(key)).has_all(or_blank(before.row(key))) }
}

pub fn add(edit pages: Pages, machine: Name, added: BitSet) {
  claim every name: Name {
    every block: Block {
      has(pages, name, block)
        == (has(old pages, name, block) or (name == machine and added.has(block)))
    }
  }

  claim keeps_all(old pages, pages)

  var number = 0
  while added.first_from(number * blocks_per_page) is some(first) {
    invariant number >= 0 and keeps_all(old pages, pages)
    invariant every name: Name {
      every block: Block {
        has(pages, name, block)
          == (has(old pages, name, block)
            or (name == machine and block < number * blocks_per_page and added.has(block)))
      }
    }

    number = first / blocks_per_page
    page = or_blank(pages.get((machine, number)))
    pages.put((machine, number), page.with_blocks(number, added))
    number += 1
  }
}

pub fn load(pages: Pages, machine: Name) -> BitSet {
  claim every block: Block { result.has(block) == has(pages, machine, block) }

  var loaded = BitSet()
  for number in 0..blocks.max_blocks / blocks_per_page {
    page = pages.get((machine, number)) else continue
    for offset in 0..blocks_per_page {
      invariant every block: Block {
        loaded.has(block)
          == (block < number * blocks_per_page + offset and has(pages, machine, block))
      }

      if page.has(offset) { loaded.add(number * blocks_per_page + offset) }
    }
  }

  loaded
}

// ## One page

pub data Page { words: List<u64> }

const words_per_page = 64
pub const blocks_per_page = 64 * words_per_page

// A block's place in its page.
pub type Offset = Int where 0 <= it < blocks_per_page

pub fn or_blank(page: Page?) -> Page { page else Page { words: [] } }

pub fn Page.has(self, offset: Offset) -> Bool {
  @words.get(offset / 64) is some(word) and has_bit(word, offset % 64)
}

pub fn Page.has_all(self, other: Page) -> Bool {
  every at, word in other.words { is_within(word, @words.get(at) else 0) }
}

// Adds those of the blocks that belong on the page with this number.
pub fn Page.with_blocks(self, number: Size, added: BitSet) -> Page {
  claim every offset: Offset {
    result.has(offset) == (@has(offset) or added.has(number * blocks_per_page + offset))
  }

  claim result.has_all(self)

  first = number * blocks_per_page
  var page = self, next = first
  while added.first_from(next) is some(block) and block < first + blocks_per_page {
    invariant every other: Offset {
      page.has(other) == (@has(other) or (first + other < next and added.has(first + other)))
    }

    page.add(block - first)
    next = block + 1
  }

  page
}

fn Page.add(edit self, offset: Offset) {
  claim every other: Offset { @has(other) == (other == offset or (old self).has(other)) }
  claim every page: Page {
    if (old self).has_all(page) { @has_all(page) }
  }

  @words.grow_to(offset / 64 + 1, 0)
  @words[offset / 64] = with_bit(@words[offset / 64], offset % 64)
}

type Bit = Int where 0 <= it < 64

fn has_bit(word: u64, bit: Bit) -> Bool { ((word >> bit) & 1) == 1 }

fn is_within(part: u64, word: u64) -> Bool { (part & ~word) == 0 }

fn with_bit(word: u64, bit: Bit) -> u64 {
  claim every other: Bit {
    has_bit(result, other) == (other == bit or has_bit(word, other))
  }

  claim every part: u64 {
    if is_within(part, word) { is_within(part, result) }
  }

  word | (u64(1) << bit)
}

// The proofs would hold for any order of the bits, but data that's already saved has this one.
expect or_blank(none).with_blocks(1, BitSet.of([7, 4096, 4098, 4096 + 127, 8192])).words
  == [5, 1 << 63]
