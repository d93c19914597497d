// Messages with several names, through the public calls.

import ../spool { Disk, Error, FileSystem, Identity }

// Three boards and a message, all synced.
fn boards() -> FileSystem {
  var disk = Disk.new(100)
  spool.format(edit disk)
  var fs = spool.mount(disk)
  for path in ["a", "b", "a-z"] { fs.make_directory(path) }
  fs.create("a/1", "Hello")
  fs.sync()
  fs
}

// Cuts the power at each write of `work` in turn, and then after it. Returns what each leaves.
fn after_each_cut(start: FileSystem, work: fn(edit FileSystem) fails Error) -> List<FileSystem> {
  var left = List<FileSystem>()
  loop {
    var fs = copy start
    fs.cut_power_after(left.size)
    work(edit fs) catch :power_cut {}
    is_done = fs.disk().has_power
    left.push(spool.mount(fs.pull_plug()))
    if is_done { return left }
  }
}

// Those of the paths that read "Hello".
fn greeting(edit fs: FileSystem, paths: [Text]) -> List<Text> {
  var found = List<Text>()
  for path in paths {
    bytes = fs.read(path) catch :not_found { continue }
    if bytes == "Hello".bytes { found.push(path) }
  }

  found
}

test "a message keeps its number and its one name through appends, renames, sweeps and mounts" {
  var fs = boards()
  first = fs.identify("a/1")
  expect first.names == 1
  fs.append("a/1", [1; 5000])
  for (source, destination) in [("a/1", "b/1"), ("b/1", "b/2")] {
    fs.rename(source, destination)
    expect fs.identify(destination) == first
  }

  _ = fs.sweep()
  expect fs.identify("b/2") == first
  fs = spool.mount(fs.pull_plug())
  expect fs.identify("b/2") == first
}

test "two names that a crash left are one message" {
  var start = boards(), with_both = 0
  number = start.identify("a/1").number
  start.rename("a/1", "b/1")
  var wrecks = after_each_cut(start, (edit fs) => fs.sync())
  for edit fs in wrecks {
    if greeting(edit fs, ["a/1", "b/1"]).size < 2 { continue }
    with_both += 1
    for path in ["a/1", "b/1"] { expect fs.identify(path) == Identity { number, names: 2 } }
  }

  expect with_both > 0
}

test "a call on a message's names refuses whatever a read would" {
  var fs = boards()
  path = each("a", "/", "a/5", "c/1", "a/1/x", "a/..", "x".repeat(256))
  if each(false, true) {
    fs.create("a/2")
    fs.cut_power_after(0)
    expect fs.sync() fails :power_cut
  }

  expected = refusal(() => { _ = fs.read(path) })
  expect expected is not none
  expect refusal(() => { _ = fs.identify(path) }) == expected
}

fn refusal(call: fn() fails Error) -> Error? {
  call() catch error { return error }
  none
}
