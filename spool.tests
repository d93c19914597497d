import ./core/syncing { is_waiting_work_bounded }
import ./tests/helpers { fresh, listed }

fn small(block_count: u32 = 200, inodes: InodeCount = 50) -> FileSystem {
  fresh(block_count: block_count, block_size: 512, inodes: inodes)
}

// What the error that `call` fails with prints as.
fn complaint(call: fn() fails Error) -> Text? {
  call() catch error { return "{error}" }
  none
}

// The number of disk reads that it takes to read some of a file.
fn disk_reads(edit fs: FileSystem, path: Str, offset: Size = 0, limit: Size? = none) -> Int {
  before = fs.disk().reads
  _ = fs.read(path, offset, limit)
  fs.disk().reads - before
}

test "what was synced survives pulling the plug, and later work may not" {
  var fs = small()
  fs.make_directory("general")
  fs.create("general/1", "Hello")
  fs.append("general/1", ", world")
  fs.sync()
  fs.create("general/2", "Lost")

  fs = mount(fs.pull_plug())
  expect fs.list("/") == [Entry { name: "general", kind: :directory }]
  expect fs.list("general") == [Entry { name: "1", kind: :file(12) }]
  expect fs.read("general/1") == "Hello, world".bytes
}

test "part of a file can be read" {
  var fs = small()
  fs.create("m", "0123456789")
  expect fs.read("m", 3, 4) == "3456".bytes and fs.read("m", 8) == "89".bytes
  expect fs.read("m", 8, 1 << 56) == "89".bytes and fs.read("m", 1 << 56) == []
}

test "a new message leaves the cache at a sync, and reading it doesn't bring it back" {
  var fs = fresh()
  fs.create("m", [1; 10_000])
  expect disk_reads(edit fs, "m") == 0
  fs.sync()
  for _ in 0..2 { expect disk_reads(edit fs, "m") == 3 }
  expect disk_reads(edit fs, "m", offset: 4096, limit: 1) == 1
}

test "extra slashes mean nothing, and a name can be any other text that fits" {
  var fs = small()
  longest = "x".repeat(fs.max_name_size())
  fs.make_directory("/a/")
  for name in ["café ☕", longest, "..."] { fs.create("a//{name}") }
  expect listed(edit fs, "a") == ["...", "café ☕", longest] and fs.kind("") == :directory
  expect fs.create("a/{longest}x") fails :name_too_long
  expect fs.create(each("a/.", "a/..", "../b")) fails :bad_name
}

test "a path has to lead to the right kind of thing" {
  var fs = small()
  fs.create("m")
  expect fs.create(each("m", "/")) fails :already_exists
  expect fs.make_directory("m") fails :already_exists
  expect fs.create("none/m") fails :not_found
  expect fs.append("none", "x") fails :not_found
  expect fs.create("m/m") fails :not_a_directory
  expect fs.list("m") fails :not_a_directory
  expect fs.read("/") fails :is_a_directory
  expect fs.append("/", "x") fails :is_a_directory
}

test "a call that runs out of space changes nothing" {
  var fs = small(8, 3)
  expect fs.free_space() == FreeSpace { blocks: 3, inodes: 2 }
  expect fs.create("m", [1; 1537]) fails :disk_full
  fs.create("m", [1; 1500])
  expect fs.append("m", [2; 37]) fails :disk_full
  fs.append("m", [1; 36])
  expect fs.make_directory("d") fails :disk_full
  fs.create("n")
  expect fs.create("o") fails :out_of_inodes
  expect listed(edit fs, "/") == ["m", "n"] and fs.read("m") == [1; 1536]
}

test "deleting everything gives back all the space" {
  var fs = small()
  before = fs.free_space()
  fs.make_directory("d")
  for n in 0..45 { fs.create("d/message-{n}", List.filled(n * 50, u8(n))) }
  expect fs.delete("d") fails :not_empty
  expect fs.delete("/") fails :is_root
  for n in 0..45 { fs.delete("d/message-{n}") }
  expect fs.delete("d/message-0") fails :not_found
  fs.delete("d")
  fs.sync()
  expect fs.list("/") == [] and fs.free_space() == before
}

test "a full disk can be reused as soon as something is deleted, with no sync" {
  var fs = small(8, 2)
  for round in 0..5 {
    fs.create("m", List.filled(1536, u8(round)))
    expect fs.free_space() == FreeSpace { blocks: 0, inodes: 0 }
    fs.delete("m")
  }
}

test "the only inode can be reused as soon as its message is withdrawn, with no sync" {
  var fs = fresh(block_count: 100, inodes: 2)
  fs.create("m", "Hello")
  number = fs.identify("m").number
  expect complaint(() => fs.create("n", "Hello")) == "there are no free inodes"
  expect fs.withdraw("m") == 1
  fs.create("n", "Other")
  expect fs.read("n") == "Other".bytes and fs.identify("n") == Identity { number, names: 1 }
  expect complaint(() => { _ = fs.read("m") }) == "there's no such file or directory"
}

test "the backlog stays bounded when deletions alone would never fill the cache" {
  var fs = small()
  for n in 0..36 { fs.create("{n}") }
  fs.sync()
  fs = mount(fs.pull_plug(), cache_blocks: 8)
  for n in 0..36 {
    fs.delete("{n}")
    expect is_waiting_work_bounded(fs.volume)
  }

  expect fs.volume.inodes.free > 49 - 36
}

test "it stays bounded when a refused delete clears out the names that a crash left stale" {
  var fs = small()
  for path in ["old", "new"] { fs.make_directory(path) }
  for n in 0..20 { fs.make_directory("old/{n}") }
  fs.create("old/notice")
  fs.sync()

  // The power fails as soon as each has moved, before its old name has been removed.
  for n in 0..20 {
    fs.rename("old/{n}", "new/{n}")
    fs = mount(fs.pull_plug())
  }

  var swept = copy fs
  expect swept.sweep().stale_names_removed == 20
  fs = mount(fs.pull_plug(), cache_blocks: 2)
  expect fs.delete("old") fails :not_empty
  expect is_waiting_work_bounded(fs.volume)
}

test "a file can be renamed, to itself or over another" {
  var fs = small()
  fs.make_directory("d")
  fs.create("a", "first")
  before = fs.free_space()
  fs.create("d/b", "second")
  fs.rename("a", "/a")
  fs.rename("a", "d/b")
  fs.sync()
  expect listed(edit fs, "/") == ["d"] and fs.read("d/b") == "first".bytes
  expect fs.free_space() == before
  expect fs.rename("a", "c") fails :not_found
  expect fs.rename("d/b", "d") fails :is_a_directory
  expect fs.rename("d/b", "/") fails :is_root
}

test "the newest file is there for every call, though its name is deferred" {
  var fs = small()
  for path in ["d", "e"] { fs.make_directory(path) }
  name = each("m", "too-long-for-the-name-cache")
  fs.create("d/{name}", "Hello")
  match each(0..9) {
    0 => expect listed(edit fs, "d") == [name]
    1 => expect fs.create("d/{name}") fails :already_exists
    2 => expect fs.delete("d") fails :not_empty
    3 => expect fs.rename("d/{name}", "e") fails :is_a_directory
    4 => expect fs.rename("d/{name}", "d/{name}/x") fails :not_a_directory
    5 => fs.rename("d/{name}", "d//{name}")
    6 => expect fs.sweep() == Repairs {}
    7 => fs.create("e/other")
    else => expect fs.rename("d/{name}", "none/x") fails :not_found
  }

  expect fs.read("d/{name}") == "Hello".bytes
  fs.sync()
  fs = mount(fs.pull_plug())
  expect fs.read("d/{name}") == "Hello".bytes
}

test "a draft's name is gone as soon as it's renamed, though it was never in its directory" {
  var fs = small()
  fs.make_directory("d")
  fs.create("d/draft", "Hello")
  fs.rename("d/draft", "m")
  expect fs.read("d/draft") fails :not_found
  expect fs.append("d/draft", "!") fails :not_found
  expect fs.read("m") == "Hello".bytes
}

test "a directory moves with its contents, but not into itself or over anything" {
  var fs = small()
  for path in ["a", "a/b", "c"] { fs.make_directory(path) }
  fs.create("a/b/m", "Hello")
  expect fs.rename("a", each("a/x", "a/b/x")) fails :into_itself
  expect fs.rename("a/b", each("a", "c")) fails :already_exists
  expect fs.rename("/", "x") fails :is_root
  fs.rename("a", "c/d")
  expect listed(edit fs, "/") == ["c"] and fs.read("c/d/b/m") == "Hello".bytes
}

test "a sweep gets back what a crash leaked, and then finds nothing more" {
  var fs = small()
  before = fs.free_space()
  fs.create("m", [1; 1000])
  fs.sync()
  fs.delete("m")
  fs.cut_power_after(1)
  expect fs.sync() fails :power_cut

  fs = mount(fs.pull_plug())
  expect fs.list("/") == [] and fs.free_space() != before
  expect fs.sweep() == Repairs { blocks_freed: 2, inodes_freed: 1 }
  expect fs.free_space() == before and fs.sweep() == Repairs {}
}

test "a sweep lowers the link count that a crashed rename raised" {
  var fs = small()
  fs.create("a", "Hello")
  fs.sync()
  fs.rename("a", "b")
  fs.cut_power_after(each(1, 2))
  expect fs.sync() fails :power_cut

  fs = mount(fs.pull_plug())
  expect fs.sweep() == Repairs { link_counts_lowered: 1 }
  [only] = listed(edit fs, "/") else panic("both names are in one block")
  expect fs.read(only) == "Hello".bytes
}

test "after a power cut nothing works, even from the cache" {
  var fs = small()
  fs.create("m", "Hello")
  fs.cut_power_after(1)
  expect fs.sync() fails :power_cut
  expect fs.read("m") fails :power_cut
  expect fs.create("n") fails :power_cut
  expect fs.shorten("m", each(0, 5)) fails :power_cut
  expect mount(fs.disk()) fails :power_cut
  expect mount(fs.pull_plug()) succeeds
}

test "a disk has to be large enough, and formatted" {
  var disk = Disk.new(each(0, 4))
  expect format(edit disk) fails :disk_too_small
  expect mount(disk) fails :not_formatted
}

test "a copy of a disk is a disk of its own" {
  var original = Disk.new(10_000)
  format(edit original)
  var on_copy = mount(copy original)
  on_copy.create("m", "Hello")
  on_copy.sync()

  var on_original = mount(original)
  expect on_original.list("/") == []
  on_copy = mount(on_copy.pull_plug())
  expect on_copy.read("m") == "Hello".bytes
}

test "formatting a disk again destroys its file system with the first write, and not before" {
  var fs = fresh()
  fs.create("m", "Hello")
  fs.sync()
  var disk = fs.pull_plug()
  writes = each(0, 1)
  disk.cut_power_after(writes)
  expect complaint(() => format(edit disk)) == "the disk has lost power"

  disk.restore_power()
  if writes == 0 {
    fs = mount(disk)
    expect fs.read("m") == "Hello".bytes
  } else {
    expect complaint(() => { _ = mount(disk) }) == "the disk has no file system on it"
  }
}
