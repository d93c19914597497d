// Disks that earlier versions of the package wrote.

import random
import ../core/disk { disk_of }
import ../spool { Repairs }
import ./helpers { listed, time_of }
import ./rig { Rig }

// Each lost power while it was syncing an append to log, and the moves of drafts/14 and drafts/old.
const torn_append: [u8] = embed "disks/torn_append.bin"
const two_names: [u8] = embed "disks/two_names.bin"

// Its 62 messages came newest first, into a tree with many branches of one child, which fills it.
const filled_by_import: [u8] = embed "disks/filled_by_import.bin"

test "an old disk with half an append reads back, and can be added to" {
  var fs = spool.mount(disk_of(torn_append, 128))
  expect fs.list("general").size == 13 and fs.read("general/13") == "Message 13".bytes
  fs.append("log", "more")
  expect fs.read("log") == concat([random.new(1).bytes(700), "more"])
  expect fs.sweep() == Repairs { blocks_freed: 2 }
}

test "shortening an old disk's message frees what its half an append had left too" {
  var fs = spool.mount(disk_of(torn_append, 128))
  size = each(0, 100, 600, 699)
  fs.shorten("log", size)
  expect fs.read("log") == random.new(1).bytes(700)[..size] and fs.sweep() == Repairs {}
}

test "an old disk's file with two names is one file" {
  var fs = spool.mount(disk_of(two_names, 128))
  for path in ["drafts/14", "general/14"] { expect fs.read(path) == "Message 14".bytes }
  expect fs.identify("drafts/14") == fs.identify("general/14")
  expect fs.find_all_names("general/14") == ["drafts/14", "general/14"]
  fs.append("drafts/14", "!")
  expect fs.read("general/14") == "Message 14!".bytes
  fs.rename("general/14", "moved")
  fs.append("drafts/14", "?")
  expect fs.read("moved") == "Message 14!?".bytes
  expect fs.sweep() == Repairs { link_counts_lowered: 1 }
}

test "an old disk stays sound as it's used" {
  var rig = Rig.on(disk_of(each(torn_append, two_names), 128), each(2, 200))
  for n in 4..9 { rig.call(:rename("/general/{n}", "/drafts/old/{n}")) }
  rig.call(:delete("/general/0"))
  rig.call(:append("/log", List.filled(300, u8(7))))
  rig.check_reads()
  rig.sweep()
}

test "an old disk that an import filled reads back, and takes more as its messages expire" {
  set_time_limit(120s)
  var rig = Rig.on(disk_of(filled_by_import, 128), each(2, 200))
  expect listed(edit rig.fs, "b") == List.filled_by(62, n => time_of(1938 + n))
  rig.check_reads()
  for second in reverse 1960..2000 { rig.call(:delete("/b/{time_of(second)}")) }
  for second in reverse 1898..1938 { rig.call(:create("/b/{time_of(second)}", [1])) }
  expect rig.fs.list("b").size == 62
  rig.check_reads()
  rig.sweep()
}
