// Shortening a message, through the public calls.

import ../core/syncing { is_waiting_work_bounded }
import ../spool { Entry, FreeSpace, Identity, Repairs }
import ./helpers { boards }

// Byte i is i mod 251, so a short message is the start of a longer one.
fn counting_bytes(size: Size) -> List<u8> {
  copy List.filled_by(251, i => u8(i)).repeat(size.ceil_div(251))[..size]
}

test "a shortening shows at once, and lasts once it's synced" {
  var fs = boards(message: "Hello, world")
  (number, writes) = (fs.identify("a/1").number, fs.disk().writes)
  expect fs.read("a/1") == "Hello, world".bytes
  fs.shorten("a/1", 5)
  expect fs.read("a/1") == "Hello".bytes and fs.read("a/1", offset: 5) == []
  expect fs.list("a") == [Entry { name: "1", kind: :file(5) }]
  expect fs.identify("a/1") == Identity { number, names: 1 } and fs.disk().writes == writes

  fs.sync()
  fs = spool.mount(fs.pull_plug())
  expect fs.read("a/1") == "Hello".bytes
}

test "a message is shortened under every name, and can be added to afterwards" {
  var fs = boards(message: "Hello, world")
  fs.cross_post("a/1", ["b/1"])
  for path in ["a/1", "b/1"] { expect fs.read(path) == "Hello, world".bytes }
  fs.shorten("b/1", 5)
  for board in ["a", "b"] {
    expect fs.read("{board}/1") == "Hello".bytes and fs.identify("{board}/1").names == 2
    expect fs.list(board) == [Entry { name: "1", kind: :file(5) }]
  }

  if each(true, false) { fs.sync() }
  fs.append("a/1", "!")
  for path in ["a/1", "b/1"] { expect fs.read(path) == "Hello!".bytes }
}

test "a shortening that cuts nothing off, or is refused, changes nothing" {
  var fs = boards(message: "Hello, world")
  writes = fs.disk().writes
  for size in [12, 1000, 1 << 56] { fs.shorten("a/1", size) }
  expect fs.shorten("a", 0) fails :is_a_directory
  expect fs.shorten("a/5", 1000) fails :not_found
  expect fs.shorten("a/1/x", 0) fails :not_a_directory
  expect fs.read("a/1") == "Hello, world".bytes
  fs.sync()
  expect fs.disk().writes == writes
}

test "a message that's shortened to nothing stays, and gives back its block" {
  var fs = boards(message: "Hello, world")
  free = fs.free_space()
  fs.shorten("a/1", 0)
  expect fs.list("a") == [Entry { name: "1", kind: :file(0) }] and fs.read("a/1") == []
  fs.sync()
  expect fs.free_space() == FreeSpace { ..free, blocks: free.blocks + 1 }
  fs.append("a/1", "Removed")
  expect fs.read("a/1") == "Removed".bytes
}

test "a large message gives back its indirect blocks, level by level" {
  var fs = boards(message: "Hello, world")
  (free, bytes) = (fs.free_space().blocks, counting_bytes(20_000_000))
  fs.create("b/1", bytes)
  fs.sync()
  expect free - fs.free_space().blocks == 4889
  steps = [(16_777_217, 4103), (16_777_216, 4100), (16_385, 6), (16_384, 4), (4097, 2), (4096, 1)]
  for (size, blocks) in steps {
    fs.shorten("b/1", size)
    fs.sync()
    expect fs.read("b/1") == bytes[..size] and free - fs.free_space().blocks == blocks
    expect fs.sweep() == Repairs {}
  }
}

test "a message can be shortened on a full disk" {
  var fs = boards(message: "Hello, world")
  fs.create("b/1", counting_bytes(20_000))
  fs.make_directory("filler")
  count = fs.free_space().inodes
  for n in 0..count { fs.create("filler/{n}") }
  fs.sync()
  for n in 0..fs.free_space().blocks { fs.append("filler/{n}", "x") }
  fs.sync()
  expect fs.free_space() == FreeSpace { blocks: 0, inodes: 0 }

  for size in [17_000, 100] { fs.shorten("b/1", size) }
  expect fs.read("b/1") == counting_bytes(100)

  // A call that's short of space can have those blocks without the caller's sync.
  var unsynced = copy fs
  expect unsynced.append("a/1", counting_bytes(20_000)) succeeds
  fs.sync()
  expect fs.free_space() == FreeSpace { blocks: 5, inodes: 0 }
}

test "cutting off many more blocks than the cache holds makes no write" {
  var fs = boards(message: "Hello, world")
  fs.create("b/1", counting_bytes(5_000_000))
  fs.sync()
  fs = spool.mount(fs.pull_plug(), cache_blocks: 16)
  writes = fs.disk().writes
  fs.shorten("b/1", each(0, 5, 20_000))
  expect fs.disk().writes == writes
}

test "many shortenings with no sync keep their records within bounds" {
  var fs = boards(message: "Hello, world")
  for n in 0..100 { fs.create("b/{n}", "Hello") }
  fs.sync()
  fs = spool.mount(fs.pull_plug(), cache_blocks: 8)
  (size, writes) = (each(0, 1), fs.disk().writes)
  for n in 0..100 {
    fs.shorten("b/{n}", size)
    expect is_waiting_work_bounded(fs.volume)
  }

  expect fs.disk().writes < writes + 10
}
