// A file system for a bulletin board's messages, which can be used straight after a power cut.
//
// It has no journal. It uses soft updates: changes gather in a cache, and reach the disk in an
// order that keeps the disk sound after every write.
//
// A path is names with slashes between them, and starts at the root directory. A call that's
// refused changes no file or directory. Once the power has failed, every call that can fail does so
// with `:power_cut`.

pub module

import ./core/all_names
import ./core/cache
import ./core/directory
import ./core/disk as disks
import ./core/errors
import ./core/file
import ./core/inode { Body }
import ./core/layout
import ./core/links
import ./core/lookup
import ./core/node
import ./core/operations
import ./core/sweep as sweeps
import ./core/syncing
import ./core/volume as volumes { Volume }

pub type Disk = disks.Disk
pub type BlockSize = disks.BlockSize
pub type CacheBlocks = cache.Capacity
pub type InodeCount = layout.InodeCount
pub type Repairs = sweeps.Repairs
pub type Error = errors.Error

pub type FileSystem { internal volume: Volume }

// What a name leads to. A file comes with its size in bytes.
pub type Kind = file(Size) | directory
pub data Entry { name: Text, kind: Kind }

// Two paths have the same `number` exactly when they lead to the same file. It may be used again
// once that's gone. `names` is exact, but may be too high between a power cut and the next sweep.
pub data Identity { number: Int, names: Size }

// What a sync would leave, so it counts all that calls have let go of. It may be lower between a
// power cut and the next sweep, and is never higher.
pub data FreeSpace { blocks: Size, inodes: Size }

// Counted since the mount. A rollback is a write that left out changes that weren't yet safe.
pub data Activity { changes: Int, rollbacks: Int }

// Puts an empty file system on a disk. Each file and directory, the root included, needs one of its
// inodes. By default there's one for each block.
pub fn format(edit disk: Disk, inodes: InodeCount? = none) fails Error {
  count = (inodes else InodeCount.of(disk.block_count)) else fail Error.disk_too_small
  volumes.format(edit disk, count)
}

// Opens a formatted disk, whether or not it lost power. The cache holds up to `cache_blocks`
// blocks, and as many bytes again of names and of records about the changes that are waiting.
pub fn mount(take disk: Disk, cache_blocks: CacheBlocks = 1024) -> FileSystem fails Error {
  claim if succeeds { result.volume.cache.capacity == cache_blocks }

  FileSystem { volume: Volume.mount(disk, cache_blocks) }
}

// Makes a file. After a power cut it has all of `contents`, or isn't there.
pub fn FileSystem.create(edit self, path: Str, contents: [u8] = []) fails Error {
  @change((edit volume) => operations.create(edit volume, path, contents))
}

pub fn FileSystem.make_directory(edit self, path: Str) fails Error {
  @change((edit volume) => operations.make_directory(edit volume, path))
}

// Adds to the end of a file. After a power cut the file has all of `bytes`, or none.
pub fn FileSystem.append(edit self, path: Str, bytes: [u8]) fails Error {
  @change((edit volume) => operations.append(edit volume, path, bytes))
}

// Keeps just a file's first `size` bytes, under all its names, and does nothing if it has no more
// than that. It works even on a full disk. After a power cut the file has lost all the rest, or
// none of it.
pub fn FileSystem.shorten(edit self, path: Str, size: Size) fails Error {
  @change((edit volume) => operations.shorten(edit volume, path, size))
}

// Moves a file, taking `new_path` from any file that has it. After a power cut it has its old name,
// its new one or both, and `new_path` leads to the file that it did before or to this one.
//
// It also moves a directory, to a name that's free. After a power cut that has exactly one name.
// Such a move writes all that's waiting, so it costs about as much as a sync or two.
pub fn FileSystem.rename(edit self, old_path: Str, new_path: Str) fails Error {
  @change((edit volume) => operations.rename(edit volume, old_path, new_path))
}

// Gives a file all these names as well, or is refused and gives it none. They're checked in order,
// as `create` checks its path. After a power cut it may have any of them.
//
// All of a file's names are equal, and it stays until the last has gone.
pub fn FileSystem.cross_post(edit self, path: Str, new_paths: [Text]) fails Error {
  @change((edit volume) => operations.cross_post(edit volume, path, new_paths))
}

// Deletes one of a file's names, or a directory that's empty. This works even on a full disk.
pub fn FileSystem.delete(edit self, path: Str) fails Error {
  @change((edit volume) => operations.delete(edit volume, path))
}

// Deletes all of a file's names, and returns how many there were. It works even on a full disk.
// After a power cut the file may have any of them, and is then intact.
//
// It reads all the directories, unless `identify` would say that the file has one name.
pub fn FileSystem.withdraw(edit self, path: Str) -> Size fails Error {
  @change((edit volume) => operations.withdraw(edit volume, path))
}

// Returns a file's bytes from `offset` on, or at most `limit` of them.
pub fn FileSystem.read(edit self, path: Str, offset: Size = 0, limit: Size? = none) -> List<u8>
    fails Error {
  @check_power()
  contents = lookup.existing_file(edit @volume, path).contents
  file.read(edit @volume, contents, offset, limit else contents.size)
}

pub fn FileSystem.kind(edit self, path: Str) -> Kind fails Error { kind_of(@body(path)) }

// Says which file a path leads to, and how many names that has.
pub fn FileSystem.identify(edit self, path: Str) -> Identity fails Error {
  @check_power()
  number = lookup.existing_file(edit @volume, path).number
  Identity { number, names: links.name_count(edit @volume, number) }
}

// Returns every path of a file, in the order of their bytes, with single slashes and none at either
// end. It's exact even straight after a power cut. It reads all the directories, and no message.
pub fn FileSystem.find_all_names(edit self, path: Str) -> List<Text> fails Error {
  @check_power()
  number = lookup.existing_file(edit @volume, path).number
  all_names.of(edit @volume, number).map(found => found.path)
}

// Returns a directory's entries, in the order of their names' bytes.
pub fn FileSystem.list(edit self, path: Str) -> List<Entry> fails Error {
  :directory(listed) = @body(path) else fail Error.not_a_directory
  var entries = List<Entry>()
  directory.each_leaf(edit @volume, listed.root, (edit volume, leaf) => {
    // A directory's inodes are scattered, so this lets the waits for them overlap.
    for position in 0..node.count(leaf) {
      volume.prefetch_inode(node.target_at(leaf, position).number)
    }

    for position in 0..node.count(leaf) {
      found = lookup.follow(edit volume, node.target_at(leaf, position)) else continue
      name =
        node.name_at(leaf, position).utf8() else panic("a name comes from a path, which is text")
      entries.push(Entry { name, kind: kind_of(found.inode.body) })
    }
  })

  entries
}

// Once this returns, all that was done before it survives a power cut.
pub fn FileSystem.sync(edit self) fails Error {
  claim if succeeds { @volume.newest.is_empty() and @volume.cache.is_all_written() }

  // The free space is then just what the bitmaps have.
  claim if succeeds { @volume.backlog.blocks == 0 and @volume.backlog.inodes == 0 }

  @check_power()
  syncing.sync(edit @volume)
}

// Gets back the space that crashes have leaked, makes every link count exact, and syncs. It reads
// all the directories, and no message. Run it whenever it suits, since nothing else depends on it.
pub fn FileSystem.sweep(edit self) -> Repairs fails Error {
  claim if succeeds { @volume.cache.is_all_written() }

  @check_power()
  sweeps.sweep(edit @volume)
}

// Lets this many more disk writes through, and cuts the power during the next.
pub fn FileSystem.cut_power_after(edit self, writes: Size) { @volume.cache.cut_power_after(writes) }

// Loses all that's only in memory, and returns the disk with its power on, ready to mount. To shut
// down cleanly, sync first.
pub fn FileSystem.pull_plug(take self) -> Disk {
  var disk = @volume.cache.into_disk()
  disk.restore_power()
  disk
}

// The disk as it is now, with its counts of reads and writes.
pub fn FileSystem.disk(self) -> read Disk { @volume.cache.disk }

// This neither reads nor writes, so it's quick enough to ask after every post.
pub fn FileSystem.free_space(self) -> FreeSpace {
  FreeSpace {
    blocks: @volume.blocks.free + @volume.backlog.blocks,
    inodes: @volume.inodes.free + @volume.backlog.inodes,
  }
}

pub fn FileSystem.activity(self) -> Activity {
  Activity { changes: @volume.cache.changes, rollbacks: @volume.cache.rollbacks }
}

// In bytes. It's 255, unless blocks are smaller than 2048 bytes.
pub fn FileSystem.max_name_size(self) -> Size { node.max_name_size(@volume.block_size()) }

// Runs one of the operations, and then lets the backlog catch up with it.
fn FileSystem.change<R: Owned>(edit self, operation: fn(edit Volume) -> R fails Error) -> R {
  @check_power()
  answer = operation(edit @volume)
  syncing.catch_up(edit @volume)
  answer
}

fn FileSystem.body(edit self, path: Str) -> Body {
  @check_power()
  lookup.existing(edit @volume, path).body
}

// A power cut can stop a call halfway, so what's in memory mustn't be used after one.
fn FileSystem.check_power(self) {
  if not @disk().has_power { fail Error.power_cut }
}

fn kind_of(body: Body) -> Kind {
  match body {
    :file(contents) => :file(contents.size)
    :directory(_) => :directory
  }
}
