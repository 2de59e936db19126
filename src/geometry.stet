// How a disk's bytes are divided into blocks.
import ./rejection { Rejection }

const max_disk_size = 1 << 50
const min_block_size = 512
const max_block_size = 512 << 10  // A block is a row, and the store stalls on rows of over 1 MB.

pub type DiskSize = Int where 1 <= it <= max_disk_size
pub type BlockSize = Int where min_block_size <= it <= max_block_size

// A position in bytes, and a position in blocks.
pub type Offset = Int where 0 <= it <= max_disk_size
pub type Block = Int where 0 <= it <= max_disk_size / min_block_size

// The last block is short if the disk's size isn't a multiple of the block size.
pub data Geometry { size: DiskSize, block_size: BlockSize }

pub fn Geometry.block_count(self) -> Block { @size.ceil_div(@block_size) }

// A block ends where the next one starts, so this also takes the block after the last.
pub fn Geometry.start_of(self, block: Int) -> Offset { min(block * @block_size, @size) }

pub fn Geometry.size_of(self, block: Block) -> Size { @start_of(block + 1) - @start_of(block) }

// Returns the block that a restore from this offset begins with, or the one after the last.
pub fn Geometry.block_starting_at(self, offset: Size) -> Block {
  claim if offset > @size {
    fails Rejection.range
  } else if offset == @size or offset % @block_size == 0 {
    succeeds and @start_of(result) == offset
  } else {
    fails Rejection.bad
  }

  if offset > @size { fail Rejection.range }
  block = offset.ceil_div(@block_size)
  if @start_of(block) != offset { fail Rejection.bad }
  block
}

// A batch is held in memory, and other clients' changes wait while one is applied.
pub const max_batch_bytes = 4 << 20
pub const max_batch_blocks = 512

// The store also holds an index key for each version of each block that a change edits, and a key
// has the volume's name. So a change leaves the rest of its batch once it has met this many.
pub const max_batch_versions = 8_192

// How many blocks to read or write in one go. A restore that has met damage lowers `max_blocks`,
// and so do tests that page a small disk.
pub fn Geometry.batch_size(self, max_blocks: Size = max_batch_blocks) -> Size {
  min(max_blocks, max_batch_bytes / @block_size)
}
