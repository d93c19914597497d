// The free space that a board is told of, with no sync, through the public calls.

import ./helpers { fresh, gain }

test "expiring until one more block is free deletes just one message" {
  set_time_limit(120s)
  var fs = fresh(["b"]), posted = 0, expired = 0
  while fs.free_space().blocks >= 100 {
    fs.create("b/{posted.zero_pad(6)}", "Hello")
    fs.sync()
    posted += 1
  }

  full = fs.free_space()
  expect posted == 9736 and full.blocks == 99
  while fs.free_space().blocks < 100 {
    fs.delete("b/{expired.zero_pad(6)}")
    expired += 1
  }

  expect expired == 1 and gain(fs, full) == (1, 1)
}

test "each call's space is counted at once, with no write, and a sync adds nothing" {
  var fs = fresh(["a", "b"])
  fs.create("a/1", [1; 20_000])
  fs.cross_post("a/1", ["b/1"])
  for path in ["a/2", "a/3"] { fs.create(path, "Hello") }
  fs.sync()
  (synced, writes) = (fs.free_space(), fs.disk().writes)

  fs.delete("a/1")
  expect gain(fs, synced) == (0, 0)
  fs.shorten("b/1", 100)
  expect gain(fs, synced) == (5, 0)
  fs.rename("a/2", "a/3")
  expect gain(fs, synced) == (6, 1)
  expect fs.withdraw("b/1") == 1
  expect gain(fs, synced) == (7, 2)
  fs.delete("b")
  expect gain(fs, synced) == (8, 3) and fs.disk().writes == writes
  fs.sync()
  expect gain(fs, synced) == (8, 3)
}
