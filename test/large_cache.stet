// Gives each of a hundred thousand members two folders, with a cache that holds them all, and
// checks the time. Each new folder waits for the one before, so the sync finds all the members'
// directories in one cycle.

import spool { Disk }

const member_count = 100_000
const folders: List<Text> = ["inbox", "sent"]
const time_limit = 30s

data Failed { why: Text }

fn main() {
  var disk = Disk.new(400_000, 512)
  spool.format(edit disk)
  var fs = spool.mount(disk, cache_blocks: 400_000)
  for member in 0..member_count { fs.make_directory("{member}") }
  fs.sync()

  start = Clock.monotonic()
  for folder in folders {
    for member in 0..member_count { fs.make_directory("{member}/{folder}") }
  }

  fs.sync()
  time = Clock.monotonic() - start
  Console.print("{fs.activity().rollbacks.with_commas()} writes rolled back, {time.ms()} ms")
  if time > time_limit { fail Failed { why: "it took {time}" } }

  fs = spool.mount(fs.pull_plug())
  for member in 0..member_count {
    if fs.list("{member}").map(entry => entry.name) != folders {
      fail Failed { why: "member {member} has lost a folder" }
    }
  }
}
