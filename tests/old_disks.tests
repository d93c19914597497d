// Disks that the package's first version wrote. Each lost power while it was syncing an append to
// log, and the moves of drafts/14 and drafts/old.

import random
import ../core/disk { disk_of }
import ../spool { Repairs }
import ./rig { Rig }

const torn_append: [u8] = embed "disks/torn_append.bin"
const two_names: [u8] = embed "disks/two_names.bin"

test "an old disk with half an append reads back, and can be added to" {
  var fs = spool.mount(disk_of(torn_append, 128))
  expect fs.list("general").size == 13 and fs.read("general/13") == "Message 13".bytes
  fs.append("log", "more")
  expect fs.read("log") == concat([random.new(1).bytes(700), "more"])
  expect fs.sweep() == Repairs { blocks_freed: 2 }
}

test "shortening an old disk's message frees what its half an append had left too" {
  var fs = spool.mount(disk_of(torn_append, 128))
  size = each(0, 100, 600, 699)
  fs.shorten("log", size)
  expect fs.read("log") == random.new(1).bytes(700)[..size] and fs.sweep() == Repairs {}
}

test "an old disk's file with two names is one file" {
  var fs = spool.mount(disk_of(two_names, 128))
  for path in ["drafts/14", "general/14"] { expect fs.read(path) == "Message 14".bytes }
  expect fs.identify("drafts/14") == fs.identify("general/14")
  expect fs.find_all_names("general/14") == ["drafts/14", "general/14"]
  fs.append("drafts/14", "!")
  expect fs.read("general/14") == "Message 14!".bytes
  fs.rename("general/14", "moved")
  fs.append("drafts/14", "?")
  expect fs.read("moved") == "Message 14!?".bytes
  expect fs.sweep() == Repairs { link_counts_lowered: 1 }
}

test "an old disk stays sound as it's used" {
  var rig = Rig.on(disk_of(each(torn_append, two_names), 128), each(2, 200))
  for n in 4..9 { rig.call(:rename("/general/{n}", "/drafts/old/{n}")) }
  rig.call(:delete("/general/0"))
  rig.call(:append("/log", List.filled(300, u8(7))))
  rig.check_reads()
  rig.sweep()
}
