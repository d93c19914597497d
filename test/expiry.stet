// Expires a hundred thousand messages in the ways that a board may choose to, and checks the time
// and the writes.

import spool { Disk, FileSystem }
import ./harness { Failed, Limits }

const message_count = 100_000

fn by_free_space(edit fs: FileSystem) {
  fs.make_directory("b")
  var expired = 0
  for number in 0..message_count {
    fs.create("b/{number.zero_pad(6)}", "Hello")
    while fs.free_space().blocks < 100 {
      fs.delete("b/{expired.zero_pad(6)}")
      expired += 1
    }

    kept = number + 1 - expired
    if expired > 0 and kept < 9700 { fail Failed { why: "only {kept} messages were kept" } }
  }
}

// The messages are a second apart, and their names are the longest that blocks of 128 bytes allow.
fn timed_path(number: Int) -> Text {
  second = message_count - 1 - number
  parts = [second / 3600 % 24, second / 60 % 60, second % 60].map(part => part.zero_pad(2))
  "b/2027-01-0{1 + second / 86_400}T{parts.join(":")}"
}

fn newest_first(edit fs: FileSystem, kept: Int) {
  fs.make_directory("b")
  for number in 0..message_count {
    fs.create(timed_path(number), "Hello")
    if number >= kept { fs.delete(timed_path(number - kept)) }
  }
}

fn by_withdrawal(edit fs: FileSystem) {
  for board in 0..20 { fs.make_directory("{board}") }
  paths = List.filled_by(message_count, number => "{number % 20}/{number.zero_pad(6)}")
  for path in paths { fs.create(path, "Hello") }
  for path in paths {
    if fs.withdraw(path) != 1 { fail Failed { why: "{path} didn't have just one name" } }
  }
}

fn check_load(
  title: Str,
  take disk: Disk,
  write_limit: Int,
  work: fn(edit FileSystem) fails spool.Error | Failed,
) {
  var fs = harness.fresh(disk)
  _ = harness.measure(title, edit fs, Limits { time: 15s, writes: write_limit }, work)
  harness.expect_no_repairs(edit fs)
}

fn main() {
  check_load("keeping 100 blocks free", Disk.new(10_000), 150_000, by_free_space)
  for kept in [10_000, 1000] {
    title = "posting newest first, and keeping {kept.with_commas()}"
    check_load(title, Disk.new(1_000_000, 128), 700_000, (edit fs) => newest_first(edit fs, kept))
  }

  check_load("withdrawing each", Disk.new(200_000), 120_000, by_withdrawal)
}
