// A mounted disk: its cache, its allocators and its inode table.

import bitset { BitSet }
import ./bitmap { Bitmap }
import ./cache { Cache, Capacity, Mark, nothing }
import ./directory { Fingers }
import ./disk { Block, Disk }
import ./errors { Error }
import ./inode {
  Body, Directory, Inode, InodeNumber, add_links, decode, encode, is_file, root_directory,
  set_file_size,
}
import ./layout { InodeCount, Layout, inode_size, superblock }
import ./name_cache { NameCache }
import ./newest { Newest }
import ./prerequisites { Prerequisites }
import ./reclaim { Backlog }

pub data Volume {
  cache: Cache,
  name_cache: NameCache,
  layout: Layout,
  blocks: Bitmap,
  inodes: Bitmap,
  fingers: Fingers = Fingers(),
  newest: Newest = Newest(),
  backlog: Backlog = Backlog(),
  prerequisites: Prerequisites = Prerequisites(),
  // The last change that gave a new directory its name. Each waits for the one before, and a move
  // is written at once, so once this is on the disk, every directory can be reached there.
  last_placement: Mark = nothing,
}

// The superblock is wiped first and written last, so a disk that's half formatted can't be mounted.
pub fn format(edit disk: Disk, inode_count: InodeCount) {
  areas = Layout.new(disk.block_count, disk.block_size, inode_count)
  zeros = List.filled(disk.block_size, u8(0))
  disk.write(superblock, zeros)

  // The root directory has the first inode and the first data block, where zeros mean no entries.
  bitmap.format(edit disk, areas.block_bitmap, areas.data_start + 1, disk.block_count)
  bitmap.format(edit disk, areas.inode_bitmap, root_directory + 1, inode_count)
  root = Inode { links: 1, body: :directory(Directory { root: areas.root_directory_block() }) }
  disk.write(areas.inode_table, concat([encode(root), zeros[inode_size..]]))
  for block in areas.inode_table + 1..=areas.data_start { disk.write(block, zeros) }

  header = areas.encode()
  disk.write(superblock, concat([header, zeros[header.size..]]))
}

// Reads the superblock and counts the free bits. There's nothing to replay or repair.
pub fn Volume.mount(take disk: Disk, capacity: Capacity) -> Volume {
  claim if succeeds { result.cache.capacity == capacity }

  (block_count, block_size) = (disk.block_count, disk.block_size)
  if block_count == 0 { fail Error.not_formatted }
  var cache = Cache.new(disk, capacity)
  areas = Layout.decode(cache.read(superblock, bytes => copy bytes), block_count, block_size)
  blocks = Bitmap.open(edit cache, areas.block_bitmap, areas.data_start + 1, block_count)
  inodes = Bitmap.open(edit cache, areas.inode_bitmap, root_directory + 1, areas.inode_count)
  Volume { name_cache: NameCache.new(cache.allowance), cache, layout: areas, blocks, inodes }
}

pub fn Volume.block_size(self) -> Size { @cache.disk.block_size }

// Returns a new block that starts with `bytes`, and adds what a pointer to it must wait for to
// `after`. The caller has made sure that one is free.
pub fn Volume.new_block(edit self, bytes: [u8], edit after: List<Mark>) -> Block {
  block = @blocks.allocate(edit @cache, edit after)
  after.push(@cache.initialise(block, bytes))
  block
}

// Returns a new inode with one link, and a mark that its name must wait for.
pub inline fn Volume.new_inode(
  edit self,
  body: Body,
  take after: List<Mark>,
) -> (InodeNumber, Mark) {
  number = @inodes.allocate(edit @cache, edit after)
  bytes = encode(Inode { links: 1, body })
  (number, @edit_slot(number, after, (edit slot) => slot.copy_from(bytes)))
}

// Returns none if the inode is free.
pub inline fn Volume.find_inode(edit self, number: InodeNumber) -> Inode? {
  (block, at) = @locate(number)
  @cache.read(block, bytes => decode(bytes[at..at + inode_size]))
}

pub inline fn Volume.inode(edit self, number: InodeNumber) -> Inode {
  @find_inode(number) else panic("an inode that has a name is in use")
}

// Returns the directories among the inodes, and their numbers as a set that's quicker to test. It
// reads the inode table once, in order and past the cache, which is much quicker than reading an
// inode for each name.
pub fn Volume.directories(edit self) -> (BitSet, Map<InodeNumber, Directory>) {
  var numbers = BitSet.new(), directories = Map<InodeNumber, Directory>(), bytes = List<u8>()
  per_block = @block_size() / inode_size
  for index in 0..@inodes.frontier.ceil_div(per_block) {
    bytes.clear()
    @cache.copy_out(@layout.inode_table + u32(index), 0, @block_size(), edit bytes)
    for slot in 0..per_block {
      encoded = bytes[slot * inode_size..][..inode_size]
      if not is_file(encoded) and decode(encoded)?.body is some(:directory(found)) {
        number = u32(index * per_block + slot)
        numbers.add(number)
        directories[number] = found
      }
    }
  }

  (numbers, directories)
}

pub inline fn Volume.prefetch_inode(self, number: InodeNumber) {
  (block, at) = @locate(number)
  @cache.prefetch(block, at)
}

// Returns a mark for all the changes to an inode so far.
pub fn Volume.latest_of_inode(self, number: InodeNumber) -> Mark {
  @cache.latest(@locate(number).0)
}

pub fn Volume.edit_inode(
  edit self,
  number: InodeNumber,
  after: [Mark],
  update: fn(edit Inode),
) -> Mark {
  var changed = @inode(number)
  update(edit changed)
  @edit_slot(number, after, (edit slot) => slot.copy_from(encode(changed)))
}

pub fn Volume.add_links(edit self, number: InodeNumber, count: Int) -> Mark {
  @edit_slot(number, [], (edit slot) => add_links(edit slot, count))
}

pub inline fn Volume.set_file_size(edit self, number: InodeNumber, size: Size, after: Mark) {
  _ = @edit_slot(number, [after], (edit slot) => set_file_size(edit slot, size))
}

pub fn Volume.clear_inode(edit self, number: InodeNumber) -> Mark {
  @edit_slot(number, [], (edit slot) => slot.fill(0))
}

// Changes an inode's bytes.
inline fn Volume.edit_slot(
  edit self,
  number: InodeNumber,
  after: [Mark],
  update: fn(edit [u8]),
) -> Mark {
  (block, at) = @locate(number)
  @cache.edit_block(block, at, at + inode_size, after, update)
}

// Returns the block that holds an inode, and its offset there.
inline fn Volume.locate(self, number: InodeNumber) -> (Block, Size) {
  require number < @layout.inode_count

  (index, at) = @cache.disk.divide(Int(number) * inode_size)
  (@layout.inode_table + u32(index), at)
}
