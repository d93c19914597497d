// A bulletin board loses power in the middle of its work, and carries on.

import spool { Disk, FileSystem }

fn post(edit fs: FileSystem, number: Int) {
  fs.create("general/{number.zero_pad(4)}", "Message {number}: does anyone have a spare modem?")
}

// Posts a message and expires an old one, until something goes wrong.
fn stay_busy(edit fs: FileSystem) {
  for number in 500..1000 {
    post(edit fs, number)
    fs.delete("general/{(number - 400).zero_pad(4)}")
  }
}

fn main() {
  var disk = Disk.new(block_count: 2000)
  spool.format(edit disk)
  var fs = spool.mount(disk, cache_blocks: 64)
  fs.make_directory("general")
  for number in 0..500 { post(edit fs, number) }
  fs.sync()
  Console.print("Posted and synced 500 messages.")

  fs.cut_power_after(writes: 160)
  stay_busy(edit fs) catch error { Console.print("While posting and expiring more, {error}.") }

  fs = spool.mount(fs.pull_plug())
  Console.print("Straight after, the board has {fs.list("general").size} messages.")
  Console.print(fs.read("general/0042").utf8_lossy())
  post(edit fs, 1000)

  repairs = fs.sweep()
  Console.print("A sweep got back {repairs.blocks_freed} blocks and {repairs.inodes_freed} inodes.")
}
