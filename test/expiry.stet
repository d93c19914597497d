// Expires a hundred thousand messages in the ways that a board may choose to, and checks the time
// and the writes.

import spool { Disk, FileSystem, Repairs }

const message_count = 100_000
const time_limit = 15s

data Failed { why: Text }

fn by_free_space(edit fs: FileSystem) {
  fs.make_directory("b")
  var expired = 0
  for number in 0..message_count {
    fs.create("b/{number.zero_pad(6)}", "Hello")
    while fs.free_space().blocks < 100 {
      fs.delete("b/{expired.zero_pad(6)}")
      expired += 1
    }

    kept = number + 1 - expired
    if expired > 0 and kept < 9700 { fail Failed { why: "only {kept} messages were kept" } }
  }
}

fn run(
  title: Str,
  take disk: Disk,
  write_limit: Int,
  work: fn(edit FileSystem) fails spool.Error | Failed,
) {
  spool.format(edit disk)
  formatting = disk.writes
  var fs = spool.mount(disk)
  start = Clock.monotonic()
  work(edit fs)
  fs.sync()

  (time, writes) = (Clock.monotonic() - start, fs.disk().writes - formatting)
  Console.print("{title}: {writes.with_commas()} writes, {time.ms()} ms")
  if time > time_limit { fail Failed { why: "it took {time}" } }
  if writes >= write_limit { fail Failed { why: "it took {writes} writes" } }
  if fs.sweep() != Repairs {} { fail Failed { why: "space leaked without a crash" } }
}

fn main() {
  run("keeping 100 blocks free", Disk.new(10_000), 150_000, by_free_space)
}
