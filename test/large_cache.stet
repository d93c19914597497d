// Gives each of a hundred thousand members two folders, with a cache that holds them all, and
// checks the time. Each new folder waits for the one before, so the sync finds all the members'
// directories in one cycle.

import spool { Disk, FileSystem }
import ./harness { Failed, Limits }

const member_count = 100_000
const folders: List<Text> = ["inbox", "sent"]

fn make_folders(edit fs: FileSystem) {
  for folder in folders {
    for member in 0..member_count { fs.make_directory("{member}/{folder}") }
  }
}

fn main() {
  var fs = harness.fresh(Disk.new(400_000, 512), cache_blocks: 400_000)
  for member in 0..member_count { fs.make_directory("{member}") }
  fs.sync()
  _ = harness.measure("two folders each", edit fs, Limits {}, make_folders)

  fs = spool.mount(fs.pull_plug())
  for member in 0..member_count {
    if fs.list("{member}").map(entry => entry.name) != folders {
      fail Failed { why: "member {member} has lost a folder" }
    }
  }
}
