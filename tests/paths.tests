// What a power cut can leave when a directory moves, through the public calls.

import ../spool { FileSystem, Repairs }
import ./helpers { after_each_cut, fresh, gain, present }

test "a message that was moved out of a directory doesn't go with it when that moves" {
  var start = fresh(["queue", "rejected"])
  name = each("1", "x/1")
  if name == "x/1" { start.make_directory("queue/x") }
  start.create("queue/{name}", "Hello")
  start.sync()

  var wrecks = after_each_cut(start, (edit fs) => {
    fs.rename("queue/{name}", "rejected/1")
    fs.rename("queue", "public")
    fs.sync()
  })

  for edit fs in wrecks {
    expect present(edit fs, ["public/{name}"]) == []
    left = present(edit fs, ["queue/{name}", "rejected/1"])
    expect not left.is_empty()
    for path in left { expect fs.read(path) == "Hello".bytes }
  }
}

test "moving a directory takes no more writes than two syncs, and moving a message takes none" {
  var fs = fresh(["a", "b", "a/d"])
  for n in 0..100 { fs.create("a/d/{n}", "Hello") }
  if each(false, true) { fs.sync() }
  before = fs.disk().writes
  for n in 0..50 { fs.rename("a/d/{n}", "b/{n}") }
  expect fs.disk().writes == before

  var synced = copy fs
  synced.sync()
  fs.rename("a/d", "b/d")
  expect fs.disk().writes - before <= 2 * (synced.disk().writes - before)
}

test "a message that's posted in a directory that has moved is never where that was" {
  var start = fresh(["public", "staff"], block_size: 128, cache_blocks: 8)
  start.sync()

  var wrecks = after_each_cut(start, (edit fs) => {
    for path in ["public/talk", "public/talk/old"] { fs.make_directory(path) }
    fs.rename("public/talk", "talk")
    fs.create("talk/2", "Secret")
    fs.append("talk/2", "!")
    fs.sync()
  })

  for edit fs in wrecks { expect present(edit fs, ["public/talk/2"]) == [] }
  expect wrecks[wrecks.size - 1].read("talk/2") == "Secret!".bytes
}

// The power fails once a/d has moved to b/d, and before its old name has been removed.
fn with_a_stale_name() -> FileSystem {
  var fs = fresh(["a", "b", "a/d"])
  fs.create("a/d/1", "Hello")
  fs.sync()
  fs.rename("a/d", "b/d")
  spool.mount(fs.pull_plug())
}

test "a stale name doesn't show, and a new message can take it with no sweep" {
  var fs = with_a_stale_name()
  expect fs.list("a") == []
  var swept = copy fs
  expect swept.sweep() == Repairs { stale_names_removed: 1 }

  fs.create("a/d", "New")
  expect fs.read("a/d") == "New".bytes and fs.read("b/d/1") == "Hello".bytes
  expect fs.sweep() == Repairs {}
}

test "a stale name keeps a deleted directory's space until its own directory goes" {
  var fs = with_a_stale_name()
  mounted = fs.free_space()
  for path in ["b/d/1", "b/d"] { fs.delete(path) }
  expect gain(fs, mounted) == (1, 1)
  fs.sync()
  expect gain(fs, mounted) == (1, 1)
  fs.delete("a")
  expect gain(fs, mounted) == (3, 3) and fs.sweep() == Repairs {}
}

// The count depends on the order in which the sweep meets the directories.
test "a sweep removes stale names from twenty directories in 28 writes, with a small cache" {
  var fs = fresh(["new"], block_size: 512)
  for n in 0..20 {
    for path in ["{n}", "{n}/d"] { fs.make_directory(path) }
  }

  fs.sync()
  for n in 0..20 {
    fs.rename("{n}/d", "new/{n}")
    fs = spool.mount(fs.pull_plug(), cache_blocks: 4)
  }

  before = fs.disk().writes
  expect fs.sweep() == Repairs { stale_names_removed: 20 }
  expect fs.disk().writes - before == 28
}
