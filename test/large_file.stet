// Cuts the power at each write of an append that takes a large file into another indirect block, or
// gives it another level of them, and of a shortening that takes it back. These files are too large
// for the tests' auditor.

import random
import spool { BlockSize, Disk, FileSystem }
import ./harness { Failed }

// The append starts a little before `size`, and ends a little after it. The shortening undoes that.
data Edge { block_size: BlockSize, size: Size }

fn cross_both_ways(edge: Edge) {
  (start, end) = (edge.size - edge.block_size - 5, edge.size + edge.block_size + 5)
  long = random.new(edge.size).bytes(end)
  short = copy long[..start]
  try_every_cut("append", edge, [short, long], (edit fs) => fs.append("log", long[start..]))
  try_every_cut("shortening", edge, [long, short, concat([short, "[cut]"])], (edit fs) => {
    fs.shorten("log", start)
    fs.append("log", "[cut]")
  })
}

// `change` takes the file through each of its `versions` in turn.
fn try_every_cut(
  title: Str,
  edge: Edge,
  versions: [List<u8>],
  change: fn(edit FileSystem) fails spool.Error,
) {
  disk = Disk.new(u32(2 * edge.size / edge.block_size), edge.block_size)
  var fs = harness.fresh(disk, inodes: 2)
  empty = fs.free_space()
  fs.create("log", versions[0])
  fs.sync()
  synced = fs.pull_plug()

  var writes = 0, was_cut = true
  while was_cut {
    fs = spool.mount(copy synced)
    change(edit fs)
    fs.cut_power_after(writes)
    fs.sync() catch :power_cut {}
    was_cut = not fs.disk().has_power

    fs = spool.mount(fs.pull_plug())
    kept = fs.read("log")
    if kept != versions[versions.size - 1] and not (was_cut and versions.has(kept)) {
      fail Failed { why: "{edge} isn't intact after {writes} writes" }
    }

    // A board carries on with no repair, and sweeps later.
    more = random.new(writes).bytes(edge.block_size + 10)
    fs.append("log", more)
    _ = fs.sweep()
    if fs.read("log") != kept + more {
      fail Failed { why: "{edge} can't be added to after {writes} writes" }
    }

    fs.delete("log")
    fs.sync()
    if fs.free_space() != empty { fail Failed { why: "{edge} leaks after {writes} writes" } }
    writes += 1
  }

  Console.print("{edge}: {writes - 1} cuts in the {title}")
}

fn main() {
  for edge in [
    Edge { block_size: 4096, size: 4 << 20 },   // A second indirect block.
    Edge { block_size: 4096, size: 16 << 20 },  // A second level.
    Edge { block_size: 4096, size: 20 << 20 },  // Another indirect block under that.
    Edge { block_size: 128, size: 512 << 10 },  // A third level.
    Edge { block_size: 128, size: 16 << 20 },   // A fourth.
  ] {
    cross_both_ways(edge)
  }
}
