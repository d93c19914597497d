// The space that a directory takes, whatever the order and length of its names.

import ../spool { BlockSize, Disk, FileSystem }

fn board(block_size: BlockSize) -> FileSystem {
  var disk = Disk.new(10_000, block_size)
  spool.format(edit disk)
  var fs = spool.mount(disk)
  fs.make_directory("b")
  fs
}

// It has 19 bytes, which is the most that blocks of 128 allow.
pub fn time_of(second: Int) -> Text {
  "2027-01-01T00:{(second / 60).zero_pad(2)}:{(second % 60).zero_pad(2)}"
}

test "an archive with the longest names takes little space, newest first or oldest first" {
  set_time_limit(120s)
  block_size = each(BlockSize(128), 256, 512, 1024)
  var fs = board(block_size)
  (free, longest) = (fs.free_space().blocks, fs.max_name_size())
  names =
    List.filled_by(2000, n => if block_size == 128 { time_of(n) } else { n.zero_pad(longest) })
  for name in each(names.reversed(), names) { fs.create("b/{name}", "Hello") }
  fs.sync()
  expect fs.list("b").map(entry => entry.name) == names
  expect free - fs.free_space().blocks < 4500
}
