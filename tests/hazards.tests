// Sequences that are known to be dangerous, and that random calls seldom hit. Each is run with
// several orders of writes, and the disk that each write leaves is then put to use with no repair.

import random
import ../spool { Disk, FreeSpace, Repairs }
import ./helpers { text }
import ./model { Call }
import ./rig { Rig }

const block_count = 300

// Enough files that the next inode is in another block.
fn spacer(name: Str) -> List<Call> { List.filled_by(4, n => Call.create("/{name}{n}", [])) }

// Returns the disk after each write that the risky calls lead to. The rig has audited them all.
fn wrecks(synced: [Call], risky: [Call], seed: Int) -> List<Disk> {
  var rig = Rig.new(block_count, 200)
  for call in synced { rig.call(call) }
  rig.sync()
  rig.wrecks.clear()
  rig.try_order(risky, seed, early_writes: 40)
  rig.wrecks
}

fn try_every_cut(synced: [Call], risky: [Call], seed: Int) {
  empty = Rig.new(block_count, 1).fs.free_space()
  for wreck in wrecks(synced, risky, seed) {
    var swept = Rig.on(wreck, 200)
    swept.sweep()
    use_then_empty(Rig.on(wreck, 200), risky, empty)
  }
}

// Repeats the calls that were cut short, as a board would. In the end no space may be missing.
fn use_then_empty(take rig: Rig, calls: [Call], empty: FreeSpace) {
  rig.check_reads()
  for call in calls { rig.call(call) }
  rig.check_reads()
  for path in reverse rig.model.paths.keys().sorted() { rig.call(:delete(path)) }
  rig.sweep()
  expect rig.fs.free_space() == empty
}

test "a message moves into a new directory, and its old one is deleted" {
  try_every_cut(
    [
      :make_directory("/p"),
      :make_directory("/q"),
      :make_directory("/p/old"),
      :create("/p/old/m", text(200)),
    ],
    [
      :make_directory("/q/new"),
      :make_directory("/q/new/sub"),
      :rename("/p/old/m", "/q/new/sub/m"),
      :delete("/p/old"),
    ],
    each(0..4),
  )
}

test "a directory and its parent swap places" {
  var synced: List<Call> = [:make_directory("/a")]
  synced.append(spacer("s"))
  synced.append([:make_directory("/a/b"), :create("/a/m", text(10)), :create("/a/b/n", text(20))])
  try_every_cut(synced, [:rename("/a/b", "/b"), :rename("/a", "/b/a")], each(0..4))
}

test "a stale name stays dead when its directory moves again, and doesn't stop a deletion" {
  try_every_cut(
    [
      :make_directory("/a"),
      :make_directory("/b"),
      :make_directory("/c"),
      :make_directory("/a/d"),
      :create("/a/d/m", text(10)),
    ],
    [
      :rename("/a/d", "/b/d"),
      :create("/b/d/n", text(20)),
      :rename("/b/d", "/c/d"),
      :delete("/a"),
      :delete("/b"),
    ],
    each(0..4),
  )
}

test "a message is archived, and a new version takes its name" {
  try_every_cut(
    [:make_directory("/old"), :create("/m", text(300)), :create("/n", text(50))],
    [
      :rename("/m", "/old/m"),
      :create("/new", text(400)),
      :rename("/new", "/m"),
      :rename("/m", "/n"),
    ],
    each(0..4),
  )
}

test "a draft is posted, or used in other ways, before its name is in its directory" {
  try_every_cut(
    [:make_directory("/drafts"), :make_directory("/a"), :create("/a/old", text(30))],
    [
      :create("/drafts/1", text(20)),
      :append("/drafts/1", text(200)),
      :rename("/drafts/1", "/a/old"),
      :create("/drafts/2", text(21)),
      :rename("/drafts/2", "/drafts/3"),
      :create("/drafts/4", text(22)),
      :rename("/drafts", "/a/drafts"),
      :create("/a/drafts/5", text(23)),
      :delete("/a/drafts/5"),
    ],
    each(0..2),
  )
}

test "a posted message is never seen without what was appended to its draft" {
  synced: List<Call> = [:make_directory("/drafts"), :create("/m", text(30))]
  risky: List<Call> = [
    :create("/drafts/m", text(20)),
    :append("/drafts/m", text(200)),
    :rename("/drafts/m", "/m"),
  ]
  for wreck in wrecks(synced, risky, each(0..8)) {
    var fs = spool.mount(wreck)
    expect fs.kind("m") is :file(30) | :file(220)
  }
}

// Four of these fill a node.
fn long_name(number: Int) -> Text { number.zero_pad(19) }

test "a leaf is dropped while its messages are still moving out" {
  var synced: List<Call> = [:make_directory("/a"), :make_directory("/b"), :make_directory("/c")]
  var risky = List<Call>()
  for n in 0..5 {
    synced.push(:create("/a/{long_name(n)}", text(n + 1)))
    risky.push(:rename("/a/{long_name(n)}", if n % 2 == 0 { "/b/{n}" } else { "/c/{n}" }))
  }

  // With all five moves, the second leaf's drop makes the first wait for both directories anyway.
  _ = wrecks(synced, risky[..each(2, 5)], each(0..12))
}

test "a message is deleted from a leaf that has just split, under a branch that has too" {
  creates = List.filled_by(30, n => Call.create("/{long_name(n)}", []))
  var risky = copy creates[14..]
  for n in 10..14 { risky.push(:delete("/{long_name(n)}")) }
  for n in 0..3 {
    risky.push(:rename("/{long_name(n)}", "/{long_name(20 + 3 * n)}"))
  }

  _ = wrecks(creates[..14], risky, each(0..12))
}

test "a message loses its only synced name, while its others are in new directories" {
  var synced: List<Call> = [:make_directory("/a"), :create("/a/m", text(10))]
  synced.append(spacer("s"))
  synced.push(:create("/a/other", text(20)))
  var risky: List<Call> = [
    :make_directory("/new"),
    :make_directory("/new/deep"),
    :cross_post("/a/m", ["/new/deep/m"]),
  ]
  risky.append(match each(0..6) {
    0 => [:delete("/a/m")]
    1 => [:rename("/a/other", "/a/m")]
    2 => [:create("/a/draft", text(30)), :rename("/a/draft", "/a/m")]
    3 => [:rename("/a/m", "/new/deep/m")]
    4 => [:rename("/a/m", "/a/n"), :rename("/new/deep/m", "/new/m"), :delete("/a/n")]
    else => [:cross_post("/a/m", ["/a/n"]), :delete("/a/n"), :delete("/a/m")]
  })

  try_every_cut(synced, risky, each(0..2))
}

test "a message loses all but one of many names, none of which was synced" {
  var synced: List<Call> = [:create("/m", text(10))]
  for n in 0..10 { synced.push(:make_directory("/{n}")) }
  paths = List.filled_by(10, n => "/{n}/m")
  (kept, is_replaced) = (paths[each(0, 9)], each(false, true))
  var risky: List<Call> = [:cross_post("/m", paths)]
  for path in paths.filter(path => path != kept) + ["/m"] {
    if is_replaced { risky.push(:create("{path}-draft", [])) }
    risky.push(if is_replaced { :rename("{path}-draft", path) } else { :delete(path) })
  }

  _ = wrecks(synced, risky, each(0..2))
}

test "a message is withdrawn while its names are arriving, and one's directory is moving" {
  try_every_cut(
    [:make_directory("/a"), :make_directory("/b"), :create("/a/m", text(200))],
    [
      :cross_post("/a/m", ["/b/m", "/m"]),
      :rename("/b", "/a/old"),
      :withdraw("/a/old/m"),
      :create("/m", text(30)),
    ],
    each(0..4),
  )
}

test "a draft is cross-posted before its own name is in its directory" {
  risky: List<Call> = [:create("/draft", text(20)), :cross_post("/draft", ["/a/1", "/a/2"])]
  next = each(Call.rename("/draft", "/a/1"), :rename("/a/1", "/draft"), :withdraw("/a/1"))
  try_every_cut([:make_directory("/a")], risky + [:append("/a/2", text(5)), next], each(0..2))
}

test "a cross-post runs out of space after it has split some nodes" {
  var rig = Rig.new(each(25, 26, 28, 31), each(1, 200))
  for call in [Call.make_directory("/a"), :create("/m", text(10))] { rig.call(call) }
  rig.sync()
  free = rig.fs.free_space()
  rig.call(:cross_post("/m", ["/n"] + List.filled_by(40, n => "/a/{long_name(n)}")))
  expect rig.fs.list("a") == [] and rig.fs.free_space() == free
  rig.check_reads()
  rig.sync()
}

test "a sweep finds one leaked directory named in another" {
  var risky: List<Call> = [:make_directory("/c")]
  risky.append(spacer("s"))
  risky.append([:make_directory("/d"), :rename("/c", "/d/c")])
  try_every_cut([], risky, each(0..8))
}

// A small cache writes some of a sweep's stage before the flush that ends it.
fn sweep_with_each_cache(synced: [Call], risky: [Call], seed: Int) {
  for wreck in wrecks(synced, risky, seed) {
    for cache_blocks in [1, 2, 3, 5, 200] {
      var rig = Rig.on(wreck, cache_blocks)
      rig.sweep()
    }
  }
}

test "a sweep is cut short while a leaked directory still names a leaked inode" {
  var risky: List<Call> = [:make_directory("/c")]
  risky.append(spacer("s"))
  risky.append([:make_directory("/d"), :rename("/c", "/d/c")])
  risky.append(spacer("d/t"))
  sweep_with_each_cache([:create("/log", text(600))], risky, each(0..4))
}

test "a sweep is cut short while a stale name or a pointer past a file's end is still there" {
  var synced: List<Call> = [:make_directory("/a"), :make_directory("/b")]
  synced.append(spacer("s"))
  synced.append([:make_directory("/a/d"), :create("/log", text(600))])
  risky: List<Call> = [:rename("/a/d", "/b/d"), :append("/log", text(500)), :delete("/s0")]
  sweep_with_each_cache(synced, risky, each(0..4))
}

test "a sweep starts while deletions and a draft's name are still waiting" {
  var rig = Rig.new(block_count, 200)
  for call in spacer("s") { rig.call(call) }
  rig.call(:make_directory("/d"))
  rig.call(:create("/d/m", text(200)))
  rig.sync()
  for call in [Call.delete("/d/m"), :delete("/s0"), :create("/draft", text(20))] { rig.call(call) }
  var unsynced = copy rig.fs
  expect unsynced.sweep() == Repairs {} and unsynced.free_space() == rig.fs.free_space()
  expect unsynced.volume.inodes.free == rig.fs.volume.inodes.free + 2
  rig.sweep()
}

test "an append is cut short after an indirect block has its pointers" {
  try_every_cut(
    [:create("/log", text(600))],
    [:append("/log", text(500)), :append("/log", text(1))],
    each(0..2),
  )
}

test "an append is cut short under two levels of indirect blocks" {
  set_time_limit(120s)
  try_every_cut([:create("/log", text(20_400))], [:append("/log", text(300))], 0)
}

// The sizes end partway through a block and at its edge, with an indirect block kept or dropped.
test "an append follows a shortening, while the disk still has the long message" {
  set_time_limit(120s)
  (size, added) = (each(0, 100, 512, 600, 640, 990), each(5, 300))
  try_every_cut([:create("/m", text(1000))], [:shorten("/m", size), :append("/m", text(added))], 0)
}

test "a message is shortened and added to twice in one block" {
  risky: List<Call> = [
    :shorten("/m", 50),
    :append("/m", text(40)),
    :shorten("/m", each(30, 70)),
    :append("/m", text(41)),
  ]
  try_every_cut([:create("/m", text(100))], risky, each(0..2))
}

// The disk has few free blocks, so the new message takes the old one's.
test "what a shortening cuts off is reused, and so is an indirect block that it has trimmed" {
  var rig = Rig.new(34, each(2, 200)), rng = random.new(each(0..6))
  rig.call(:create("/m", text(1200)))
  rig.sync()
  for call in [Call.shorten("/m", 700), each(Call.shorten("/m", 100), :delete("/m"))] {
    rig.call(call)
  }

  rig.starve_each_block()
  for n in 0..10 {
    rig.write_any(rng.below(1000))
    rig.call(:create("/{n}", text(n + 1)))
  }

  rig.sync()
  expect rig.fs.list("/").size >= 10
}

test "a shortening is cut short under two levels of indirect blocks" {
  set_time_limit(120s)
  risky: List<Call> = [:shorten("/log", each(16_400, 5000)), :append("/log", text(300))]
  try_every_cut([:create("/log", text(20_600))], risky, 0)
}

test "a draft that's shortened and then posted is never seen with what was cut off" {
  var risky: List<Call> = [:create("/draft", text(700)), :shorten("/draft", 20)]
  if each(false, true) { risky.push(:create("/newer", [])) }
  risky.push(:rename("/draft", "/m"))
  for wreck in wrecks([:create("/m", text(30))], risky, each(0..4)) {
    var fs = spool.mount(wreck)
    expect fs.kind("m") is :file(30) | :file(20)
  }
}

// A block of the bitmap has 1024 bits, and the first message leaves just a few of them clear.
test "a message's blocks have their bits in two blocks of the bitmap" {
  set_time_limit(120s)
  var rig = Rig.after([:create("/filler", text(110_000))], 128, 200, block_count: 1100)
  expect 1100 - rig.fs.free_space().blocks is 1019..=1022
  for call in [Call.create("/m", text(1000)), :delete("/m")] {
    rig.call(call)
    rig.starve_each_block()
    rig.sync()
  }

  for wreck in rig.wrecks {
    var swept = Rig.on(wreck, 200)
    swept.sweep()
  }
}

test "renaming back and forth with no sync keeps the cache within its bounds" {
  var rig = Rig.new(block_count, 4)
  rig.call(:create("/a", []))
  for _ in 0..40 {
    rig.call(:rename("/a", "/b"))
    rig.call(:rename("/b", "/a"))
  }

  rig.sync()
}
