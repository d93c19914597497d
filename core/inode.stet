// An inode, and its 32 bytes on the disk.
//
//   0: links   4: kind (0 if free)   8: a file's size, and from 16 its four roots
//                                    8: a directory's root, 12: its stamp, 16: its last stamp

import ./disk { Block }
import ./layout { inode_size }

pub type InodeNumber = u32

pub const root_directory: InodeNumber = 0
pub const root_count = 4

// `links` is never less than the number of entries on the disk that name this inode.
pub data Inode { links: u32, body: Body }
pub type Body = file(File) | directory(Directory)

pub data File { size: Size = 0, roots: [Block; root_count] = [0; root_count] }

// Only the entry that carries a directory's `stamp` counts as its name, so a directory moves in the
// one write that changes that. `last_stamp` is the last that was given to an entry.
pub data Directory { root: Block, stamp: u32 = 0, last_stamp: u32 = 0 }

// Whether an entry with this stamp is stale, which is what a crash leaves of the other end of a
// directory's move. Such an entry holds a link like any other, but callers never see it.
pub inline fn Directory.is_stale_stamp(self, stamp: u32) -> Bool { stamp != @stamp }

const free_kind = 0
const file_kind = 1
const directory_kind = 2

pub fn encode(inode: Inode) -> [u8; inode_size] {
  var bytes = [u8(0); inode_size]
  bytes.store_le32(0, inode.links)
  match inode.body {
    :file(file) => {
      bytes[4] = file_kind
      bytes.store_le64(8, u64(file.size))
      for slot, root in file.roots { bytes.store_le32(16 + 4 * slot, root) }
    }
    :directory(directory) => {
      bytes[4] = directory_kind
      bytes.store_le32(8, directory.root)
      bytes.store_le32(12, directory.stamp)
      bytes.store_le32(16, directory.last_stamp)
    }
  }

  bytes
}

// Returns none for a free inode.
pub inline fn decode(bytes: [u8]) -> Inode? {
  require bytes.size == inode_size

  body: Body = match bytes[4] {
    inode.file_kind => :file(File {
      size: Int(bytes.load_le64(8)),
      roots: [bytes.load_le32(16), bytes.load_le32(20), bytes.load_le32(24), bytes.load_le32(28)],
    })
    inode.directory_kind => :directory(Directory {
      root: bytes.load_le32(8),
      stamp: bytes.load_le32(12),
      last_stamp: bytes.load_le32(16),
    })
    inode.free_kind => return none
    else => panic("an inode is free, a file or a directory")
  }

  Inode { links: bytes.load_le32(0), body }
}

// This is quicker than decoding it.
pub inline fn is_file(bytes: [u8]) -> Bool { bytes[4] == file_kind }

// The commonest changes are made straight to an inode's bytes.
pub inline fn add_links(edit bytes: [u8], count: Int) {
  bytes.store_le32(0, u32(Int(bytes.load_le32(0)) + count))
}

pub inline fn set_file_size(edit bytes: [u8], size: Size) { bytes.store_le64(8, u64(size)) }

pub proof fn reads_back(inode: Inode) {
  claim decode(encode(inode)) == inode

  // That says nothing of a kind that `decode` panics on.
  claim encode(inode)[4] == file_kind or encode(inode)[4] == directory_kind

  claim is_file(encode(inode)) == (inode.body is :file(_))
}
