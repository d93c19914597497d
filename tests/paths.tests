// Where a power cut can leave a message when a directory moves, through the public calls.

import ./helpers { after_each_cut, fresh, present }

test "a message that was moved out of a directory doesn't go with it when that moves" {
  var start = fresh(["queue", "rejected"])
  name = each("1", "x/1")
  if name == "x/1" { start.make_directory("queue/x") }
  start.create("queue/{name}", "Hello")
  start.sync()

  var wrecks = after_each_cut(start, (edit fs) => {
    fs.rename("queue/{name}", "rejected/1")
    fs.rename("queue", "public")
    fs.sync()
  })

  for edit fs in wrecks {
    expect present(edit fs, ["public/{name}"]) == []
    left = present(edit fs, ["queue/{name}", "rejected/1"])
    expect not left.is_empty()
    for path in left { expect fs.read(path) == "Hello".bytes }
  }
}

test "moving a directory takes no more writes than two syncs, and moving a message takes none" {
  var fs = fresh(["a", "b", "a/d"])
  for n in 0..100 { fs.create("a/d/{n}", "Hello") }
  if each(false, true) { fs.sync() }
  before = fs.disk().writes
  for n in 0..50 { fs.rename("a/d/{n}", "b/{n}") }
  expect fs.disk().writes == before

  var synced = copy fs
  synced.sync()
  fs.rename("a/d", "b/d")
  expect fs.disk().writes - before <= 2 * (synced.disk().writes - before)
}

test "a message that's posted in a directory that has moved is never where that was" {
  var start = fresh(["public", "staff"], block_size: 128, cache_blocks: 8)
  start.sync()

  var wrecks = after_each_cut(start, (edit fs) => {
    for path in ["public/talk", "public/talk/old"] { fs.make_directory(path) }
    fs.rename("public/talk", "talk")
    fs.create("talk/2", "Secret")
    fs.append("talk/2", "!")
    fs.sync()
  })

  for edit fs in wrecks { expect present(edit fs, ["public/talk/2"]) == [] }
  expect wrecks[wrecks.size - 1].read("talk/2") == "Secret!".bytes
}
