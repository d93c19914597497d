// Messages with several names, through the public calls.

import random
import ../spool { Entry, Error, FileSystem, FreeSpace, Identity, Repairs }
import ./helpers { after_each_cut, boards, fresh, gain, listed, present }

// The disk is small, so that a test can fill it.
fn three_boards() -> FileSystem { boards(["a", "b", "a-z"], block_count: 100) }

test "a message keeps its number and its one name through appends, renames, sweeps and mounts" {
  var fs = three_boards()
  first = fs.identify("a/1")
  expect first.names == 1
  fs.append("a/1", [1; 5000])
  for (source, destination) in [("a/1", "b/1"), ("b/1", "b/2")] {
    fs.rename(source, destination)
    expect fs.identify(destination) == first
  }

  _ = fs.sweep()
  expect fs.identify("b/2") == first
  fs = spool.mount(fs.pull_plug())
  expect fs.identify("b/2") == first
}

test "a cross-posted message takes no space, and is the same under every name" {
  var fs = three_boards()
  (free, number) = (fs.free_space(), fs.identify("a/1").number)
  fs.cross_post("a/1", ["b/7", "/a-z//3"])
  expect fs.free_space() == free
  for path in ["a/1", "b/7", "/a-z//3"] {
    expect fs.identify(path) == Identity { number, names: 3 }
    expect fs.find_all_names(path) == ["a-z/3", "a/1", "b/7"]
    expect fs.read(path) == "Hello".bytes
  }

  fs.append("b/7", ", world")
  for (board, name) in [("a", "1"), ("b", "7"), ("a-z", "3")] {
    expect fs.read("{board}/{name}") == "Hello, world".bytes
    expect fs.list(board) == [Entry { name, kind: :file(12) }]
  }

  fs.create("a/2", "Hello, world")
  expect fs.identify("a/2").number != number and fs.identify("a/2").names == 1
}

test "a cross-post's first bad path gives the error, and it adds no name" {
  var fs = three_boards()
  fs.create("b/9")
  match each(0..10) {
    0 => expect fs.cross_post("a/1", ["b/7", each("b/9", "a/1", "a", "/")]) fails :already_exists
    1 => expect fs.cross_post("a/1", ["b/7", "/b//7/"]) fails :already_exists
    2 => expect fs.cross_post("a/1", ["b/7", "b/7", "c/1"]) fails :already_exists
    3 => expect fs.cross_post("a/1", ["b/7", "c/1", "b/9"]) fails :not_found
    4 => expect fs.cross_post("a/1", ["b/7", "b/9/x"]) fails :not_a_directory
    5 => expect fs.cross_post("a/1", ["b/7", "b/7/x"]) fails :not_found
    6 => expect fs.cross_post("a/1", ["b/7", "b/..", "b/9"]) fails :bad_name
    7 => expect fs.cross_post("a", ["b/7"]) fails :is_a_directory
    8 => expect fs.cross_post("a/5", []) fails :not_found
    else => {
      before = fs.activity()
      fs.cross_post("a/1", [])
      expect fs.activity() == before
    }
  }

  expect fs.identify("a/1").names == 1 and listed(edit fs, "b") == ["9"]
}

test "names go one at a time, and the space comes back with the last" {
  var fs = three_boards()
  (free, number) = (fs.free_space(), fs.identify("a/1").number)
  fs.cross_post("a/1", ["b/1", "b/2", "b/3"])
  fs.delete("a/1")
  expect fs.identify("b/1").names == 3
  fs.rename("b/2", "b/1")
  expect fs.read("b/2") fails :not_found
  expect fs.identify("b/1").names == 2
  fs.create("a/2", "Other")
  fs.rename("a/2", "b/3")
  expect fs.identify("b/1") == Identity { number, names: 1 } and fs.read("b/1") == "Hello".bytes

  for path in ["b/1", "b/3"] { fs.delete(path) }
  fs.sync()
  expect gain(fs, free) == (1, 1) and fs.sweep() == Repairs {}
}

test "a synced message survives on a name that wasn't synced, wherever the power fails" {
  is_replaced = each(false, true)
  var wrecks = after_each_cut(three_boards(), (edit fs) => {
    for path in ["new", "new/deep"] { fs.make_directory(path) }
    fs.cross_post("a/1", ["new/deep/1"])
    if is_replaced {
      fs.create("a/2", "Other")
      fs.rename("a/2", "a/1")
    } else {
      fs.delete("a/1")
    }

    fs.sync()
  })

  for edit fs in wrecks {
    left = present(edit fs, ["a/1", "new/deep/1"], holding: "Hello")
    expect not left.is_empty() and fs.identify(left[0]).names >= left.size
    expect fs.find_all_names(left[0]) == left
    _ = fs.sweep()
    expect fs.identify(left[0]).names == left.size
  }
}

test "withdrawing a message removes every name that it has, even after a power cut" {
  var start = three_boards()
  free = start.free_space()
  paths: List<Text> = ["a-z/1", "a/1", "a/old/1"]
  start.cross_post("a/1", ["b/1", "a-z/1"])
  start.rename("b", "a/old")
  expect start.find_all_names("a/1") == paths
  start.sync()

  var wrecks = after_each_cut(start, (edit fs) => {
    expect fs.withdraw("a/old/1") == 3
    fs.sync()
    for path in paths { expect fs.read(path) fails :not_found }
    expect gain(fs, free) == (1, 1)
  })

  for edit fs in wrecks {
    left = present(edit fs, paths, holding: "Hello")
    for path in paths.filter(path => not left.has(path)) { expect fs.read(path) fails :not_found }
    for chosen in left {
      var tried = copy fs
      expect tried.withdraw(chosen) == left.size
      for path in paths { expect tried.read(path) fails :not_found }
    }
  }
}

test "a full disk takes the names that its directories have room for, and can withdraw them" {
  var fs = three_boards()
  fs.make_directory("filler")
  for n in 0..fs.free_space().inodes {
    fs.create("filler/{n}", if fs.free_space().blocks > 0 { "x" } else { "" })
  }

  fs.sync()
  expect fs.free_space() == FreeSpace { blocks: 0, inodes: 0 }
  fs.cross_post("a/1", ["b/1"])
  too_many = ["a-z/1"] + List.filled_by(100, n => "b/{n.zero_pad(200)}")
  expect fs.cross_post("a/1", too_many + ["c/1"]) fails :not_found
  expect fs.cross_post("a/1", too_many) fails :disk_full
  if each(false, true) { fs = spool.mount(fs.pull_plug()) }
  expect fs.list("a-z") == [] and listed(edit fs, "b") == ["1"] and fs.identify("a/1").names == 2

  expect fs.withdraw("a/1") == 2
  fs.sync()
  expect fs.free_space() == FreeSpace { blocks: 1, inodes: 1 }
}

test "two names that a crash left are one message" {
  var start = three_boards(), with_both = 0
  number = start.identify("a/1").number
  start.rename("a/1", "b/1")
  var wrecks = after_each_cut(start, (edit fs) => fs.sync())
  for edit fs in wrecks {
    if present(edit fs, ["a/1", "b/1"], holding: "Hello").size < 2 { continue }
    with_both += 1
    for path in ["a/1", "b/1"] { expect fs.identify(path) == Identity { number, names: 2 } }
    expect fs.find_all_names("b/1") == ["a/1", "b/1"]
    expect fs.withdraw("b/1") == 2
    for path in ["a/1", "b/1"] { expect fs.read(path) fails :not_found }
  }

  expect with_both > 0
}

test "a message whose count a crash left too high is withdrawn, and a sweep gets its space back" {
  var fs = boards()
  fs.cross_post("a/1", ["b/1"])
  fs.cut_power_after(1)
  expect fs.sync() fails :power_cut

  fs = spool.mount(fs.pull_plug())
  mounted = fs.free_space()
  expect fs.identify("a/1").names == 2 and fs.find_all_names("a/1") == ["a/1"]
  expect fs.withdraw("a/1") == 1
  fs.sync()
  expect gain(fs, mounted) == (0, 0)
  expect fs.sweep() == Repairs { blocks_freed: 1, inodes_freed: 1 }
}

test "finding all names reads no message, and pushes no change out of a small cache" {
  var fs = fresh(["a"], block_count: 2000, block_size: 512, cache_blocks: 16)
  for n in 0..1000 { fs.create("a/{n}", "Hello") }
  fs.sync()
  fs.cross_post("a/1", ["1"])
  (reads, writes) = (fs.disk().reads, fs.disk().writes)
  expect fs.find_all_names("1") == ["1", "a/1"]
  expect fs.disk().reads < reads + 150 and fs.disk().writes == writes
}

// A call's reads stand for its time, since the cache is too small to hold the other directories.
test "withdrawing a message that has one name reads about as much as deleting it" (seed: u32) {
  set_time_limit(120s)
  var rng = random.new(seed), fs = fresh(block_count: 1000, block_size: 512, cache_blocks: 16)
  for board in 0..100 { fs.make_directory("{board}") }

  // It comes by its one name in any way, and its other links may still be waiting to be dropped.
  var path = "0/m"
  fs.create(path, rng.bytes(rng.below(3000)))
  for step in 0..rng.below(6) {
    next = "{rng.below(100)}/{step}"
    match rng.below(5) {
      0 => fs.rename(replace(edit path, next), next)
      1 => {
        fs.cross_post(path, [next])
        fs.delete(replace(edit path, next))
      }
      2 => {
        fs.cross_post(path, [next])
        fs.rename(next, path)
      }
      3 => fs.create(next)
      else => {
        fs.sync()
        fs = spool.mount(fs.pull_plug(), cache_blocks: 16)
      }
    }
  }

  var deleted = copy fs
  expect deleted.identify(path).names == 1
  deleted.delete(path)
  expect fs.withdraw(path) == 1 and fs.disk().reads <= deleted.disk().reads + 2
  expect fs.read(path) fails :not_found
  expect fs.free_space() == deleted.free_space()
}

test "shortening a message, or a call on its names, refuses whatever a read would" {
  var fs = three_boards()
  path = each("a", "/", "a/5", "c/1", "a/1/x", "a/..", "x".repeat(256))
  if each(false, true) {
    fs.create("a/2")
    fs.cut_power_after(0)
    expect fs.sync() fails :power_cut
  }

  expected = refusal(() => { _ = fs.read(path) })
  expect expected is not none
  expect refusal(() => { _ = fs.identify(path) }) == expected
  expect refusal(() => { _ = fs.withdraw(path) }) == expected
  expect refusal(() => { _ = fs.find_all_names(path) }) == expected
  for size in [0, 1000] { expect refusal(() => fs.shorten(path, size)) == expected }
  expect refusal(() => fs.cross_post(path, [])) == expected
  expect refusal(() => fs.cross_post(path, ["b/7", "a"])) == expected
}

fn refusal(call: fn() fails Error) -> Error? {
  call() catch error { return error }
  none
}
