// How an image is cut into numbered blocks.

// These limits are this program's choices. Together they allow an image of 4 TiB.
pub const max_blocks = 1 << 22
pub const max_block_size = 1 << 20

pub type BlockSize = Int where 1 <= it <= max_block_size
pub type BlockCount = Int where 0 <= it <= max_blocks
pub type Block = Int where 0 <= it < max_blocks

// The blocks from `first` up to `end`, which isn't included.
pub data Span { first: Block, end: BlockCount }

pub spec fn Span.has(self, block: Int) -> Bool { @first <= block < @end }
