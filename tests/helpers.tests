// What the tests of the public calls share: file systems to start from, and ways to look at them.

import random
import ../spool { BlockSize, CacheBlocks, Disk, Error, FileSystem, FreeSpace, InodeCount }

// A newly formatted file system, with these directories made and not yet synced.
pub fn fresh(
  directories: [Text] = [],
  block_count: u32 = 10_000,
  block_size: BlockSize = 4096,
  inodes: InodeCount? = none,
  cache_blocks: CacheBlocks = 1024,
) -> FileSystem {
  var disk = Disk.new(block_count, block_size)
  spool.format(edit disk, inodes)
  var fs = spool.mount(disk, cache_blocks)
  for path in directories { fs.make_directory(path) }
  fs
}

// Some boards and the message a/1, all synced.
pub fn boards(
  directories: [Text] = ["a", "b"],
  message: Str = "Hello",
  block_count: u32 = 10_000,
) -> FileSystem {
  var fs = fresh(directories, block_count)
  fs.create("a/1", message)
  fs.sync()
  fs
}

// Cuts the power at each write of `work` in turn, and then after it. Returns what each leaves.
pub fn after_each_cut(
  start: FileSystem,
  work: fn(edit FileSystem) fails Error,
) -> List<FileSystem> {
  var left = List<FileSystem>()
  loop {
    var fs = copy start
    fs.cut_power_after(left.size)
    work(edit fs) catch :power_cut {}
    is_done = fs.disk().has_power
    left.push(spool.mount(fs.pull_plug()))
    if is_done { return left }
  }
}

// The names in a directory.
pub fn listed(edit fs: FileSystem, path: Str) -> List<Text> {
  fs.list(path).map(entry => entry.name)
}

// Those of the paths that lead to anything, or to a message that's `holding` just that.
pub fn present(edit fs: FileSystem, paths: [Text], holding: Str? = none) -> List<Text> {
  var found = List<Text>()
  for path in paths {
    _ = fs.kind(path) catch :not_found { continue }
    if holding is some(contents) and fs.read(path) != contents.bytes { continue }
    found.push(path)
  }

  found
}

// How many more blocks and inodes are free.
pub fn gain(fs: FileSystem, since: FreeSpace) -> (Int, Int) {
  (fs.free_space().blocks - since.blocks, fs.free_space().inodes - since.inodes)
}

// A message of random bytes. Those of different sizes have nothing in common.
pub fn text(size: Size) -> List<u8> { random.new(size).bytes(size) }

// A name of 19 bytes, which is the most that blocks of 128 allow.
pub fn time_of(second: Int) -> Text {
  "2027-01-01T00:{(second / 60).zero_pad(2)}:{(second % 60).zero_pad(2)}"
}
