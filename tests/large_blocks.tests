// The hazards that depend on sizes, with the blocks of 4096 bytes that a board uses. A node there
// holds 15 of the longest names or nearly 300 short ones, and a block holds 128 inodes.

import random
import ../core/directory { height }
import ./helpers { text }
import ./model { Call }
import ./rig { Rig }

// Its 255 bytes start with some that aren't ASCII.
fn longest(number: Int) -> Text { "/{"é".repeat(126)}{number.zero_pad(3)}" }

fn short(number: Int) -> Text { "/{number.zero_pad(3)}" }

fn creates(count: Size, name: fn(Int) -> Text) -> List<Call> {
  List.filled_by(count, number => Call.create(name(number), []))
}

fn root_height(rig: Rig) -> Int {
  height(rig.fs.volume, rig.fs.volume.layout.root_directory_block())
}

// Audits each write that the risky calls lead to, and then sweeps one of the disks that those left.
fn try_one_cut(edit rig: Rig, risky: [Call], seed: Int) {
  rig.try_order(risky, seed, early_writes: 20)
  rig.check_reads()
  expect not rig.wrecks.is_empty()

  var rng = random.new(seed), wrecked = rig.after_any_cut(edit rng, 200)
  wrecked.check_reads()
  wrecked.sweep()
}

test "a leaf that's full of short names splits, as messages are renamed and deleted in it" {
  set_time_limit(120s)
  var rig = Rig.after(creates(292, short), 4096, 200)
  expect root_height(rig) == 1
  risky: List<Call> = [
    :append(short(291), text(10)),
    :rename(short(0), short(300)),
    :delete(short(200)),
    :create(short(301), text(20)),
  ]
  try_one_cut(edit rig, risky, each(0..3))
  expect root_height(rig) == 2
}

test "a tree of the longest names gains a level, as messages move within it" {
  set_time_limit(120s)
  var rig = Rig.after(creates(135, longest), 4096, 200)
  expect root_height(rig) == 2
  risky: List<Call> = [
    :create(longest(135), text(10)),
    :rename(longest(0), longest(136)),
    :rename(longest(1), longest(134)),
    :delete(longest(133)),
  ]
  try_one_cut(edit rig, risky, each(0..3))
  expect root_height(rig) == 3
}

test "a leaf of the longest names is dropped while its messages are still moving out" {
  var rig = Rig.after(creates(16, longest) + [:make_directory("/b")], 4096, 200)
  risky = List.filled_by(8, n => Call.rename(longest(8 + n), "/b{longest(n)}"))
  free = rig.fs.free_space()
  try_one_cut(edit rig, risky, each(0..3))
  expect rig.fs.free_space().blocks == free.blocks + 1
}

test "directories move and messages grow, with their inodes at the end of a full block" {
  set_time_limit(120s)
  var synced = creates(124, short)
  synced.append([:make_directory("/a"), :make_directory("/a/b"), :create("/a/log", text(16_000))])
  var rig = Rig.after(synced, 4096, 200)
  risky: List<Call> = [
    :make_directory("/c"),
    :append("/a/log", text(5000)),
    :rename("/a/b", "/c/b"),
    :rename("/a", "/c/b/a"),
    :create("/draft", text(30)),
    :rename("/draft", short(5)),
  ]
  try_one_cut(edit rig, risky, each(0..3))
}
