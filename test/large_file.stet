// Cuts the power at each write of an append that takes a large file into another indirect block, or
// gives it another level of them. These files are too large for the tests' auditor.

import random
import spool { BlockSize, Disk }

// The append starts a little before `size`, and ends a little after it.
data Edge { block_size: BlockSize, size: Size }

data Failed { why: Text }

fn try_every_cut(edge: Edge) {
  var disk = Disk.new(u32(2 * edge.size / edge.block_size), edge.block_size)
  spool.format(edit disk, inodes: 2)
  var fs = spool.mount(disk)
  empty = fs.free_space()
  text = random.new(edge.size).bytes(edge.size + 3 * edge.block_size)
  (start, end) = (edge.size - edge.block_size - 5, edge.size + edge.block_size + 5)
  fs.create("log", text[..start])
  fs.sync()
  synced = fs.pull_plug()

  var writes = 0, was_cut = true
  while was_cut {
    fs = spool.mount(copy synced)
    fs.append("log", text[start..end])
    fs.cut_power_after(writes)
    fs.sync() catch :power_cut {}
    was_cut = not fs.disk().has_power

    fs = spool.mount(fs.pull_plug())
    kept = fs.read("log")
    if kept != text[..end] and not (was_cut and kept == text[..start]) {
      fail Failed { why: "{edge} isn't intact after {writes} writes" }
    }

    // A board carries on with no repair, and sweeps later.
    fs.append("log", text[kept.size..][..edge.block_size + 10])
    _ = fs.sweep()
    if fs.read("log") != text[..kept.size + edge.block_size + 10] {
      fail Failed { why: "{edge} can't be added to after {writes} writes" }
    }

    fs.delete("log")
    fs.sync()
    if fs.free_space() != empty { fail Failed { why: "{edge} leaks after {writes} writes" } }
    writes += 1
  }

  Console.print("{edge}: {writes - 1} cuts")
}

fn main() {
  for edge in [
    Edge { block_size: 4096, size: 4 << 20 },   // A second indirect block.
    Edge { block_size: 4096, size: 16 << 20 },  // A second level.
    Edge { block_size: 4096, size: 20 << 20 },  // Another indirect block under that.
    Edge { block_size: 128, size: 512 << 10 },  // A third level.
    Edge { block_size: 128, size: 16 << 20 },   // A fourth.
  ] {
    try_every_cut(edge)
  }
}
