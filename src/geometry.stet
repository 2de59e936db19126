// How a disk's bytes are divided into blocks.
const max_disk_size = 1 << 50

pub type DiskSize = Int where 1 <= it <= max_disk_size
pub type BlockSize = Int where 512 <= it <= 1 << 20

// The last block is short if the disk's size isn't a multiple of the block size.
pub data Geometry { size: DiskSize, block_size: BlockSize }
