// Where things are on the disk. Every number on it is little-endian.
//
//   | superblock | block bitmap | inode bitmap | inode table | data |
//
// The superblock is block 0, so a pointer of 0 leads nowhere. It holds the magic word and the
// number of inodes, and never changes. The rest of the layout follows from that and the disk's
// size.

import ./disk { Block, BlockSize }
import ./errors { Error }

pub const superblock: Block = 0
pub const inode_size = 32
const magic = "spoolfs1"

pub type InodeCount = u32 where it >= 1

pub type Layout {
  pub readonly inode_count: InodeCount,
  pub readonly block_bitmap: Block,
  pub readonly inode_bitmap: Block,
  pub readonly inode_table: Block,
  pub readonly data_start: Block,
}

pub fn Layout.new(block_count: u32, block_size: BlockSize, inode_count: InodeCount) -> Layout {
  // The areas don't overlap, each has room for all its items, and the root directory gets a block.
  claim if succeeds {
    result.inode_count == inode_count
      and superblock < result.block_bitmap
      and (result.inode_bitmap - result.block_bitmap) * block_size * 8 >= block_count
      and (result.inode_table - result.inode_bitmap) * block_size * 8 >= inode_count
      and (result.data_start - result.inode_table) * block_size >= inode_count * inode_size
      and result.data_start < block_count
  }

  claim if block_count >= 5 and inode_count <= block_count - 1 { succeeds }

  inode_bitmap = 1 + Int(block_count).ceil_div(block_size * 8)
  inode_table = inode_bitmap + Int(inode_count).ceil_div(block_size * 8)
  data_start = inode_table + (Int(inode_count) * inode_size).ceil_div(block_size)
  if data_start >= block_count { fail Error.disk_too_small }
  Layout {
    inode_count,
    block_bitmap: 1,
    inode_bitmap: u32(inode_bitmap),
    inode_table: u32(inode_table),
    data_start: u32(data_start),
  }
}

// The root of the root directory's tree, which never moves from the first data block.
pub inline fn Layout.root_directory_block(self) -> Block { @data_start }

pub fn Layout.encode(self) -> List<u8> { concat([magic, @inode_count.le_bytes()]) }

pub fn Layout.decode(bytes: [u8], block_count: u32, block_size: BlockSize) -> Layout {
  require bytes.size == block_size

  if not bytes.starts_with(magic) { fail Error.not_formatted }
  inode_count = InodeCount.of(bytes.load_le32(magic.size)) else fail Error.not_formatted
  Layout.new(block_count, block_size, inode_count)
}
