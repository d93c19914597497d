// Posts a hundred thousand messages to three boards each, and then one message under a hundred
// thousand names, and checks the time and the writes.

import spool { Disk, FileSystem }
import ./harness { Failed, Limits }

const message_count = 100_000
const board_count = 20

// A message expires once `kept` newer ones have been posted. Its names are then deleted one by one,
// unless it's withdrawn.
data Load { title: Text, kept: Int, is_withdrawn: Bool = false, write_limit: Int }

fn path_of(number: Int, offset: Int) -> Text {
  "board-{(number + offset) % board_count}/{number.zero_pad(6)}"
}

fn post_and_expire(edit fs: FileSystem, load: Load) {
  for number in 0..message_count {
    path = path_of(number, 0)
    fs.create(path, List.filled(200 + number * 7 % 1801, u8(1 + number % 255)))
    fs.cross_post(path, [path_of(number, 7), path_of(number, 14)])
    expect_names(fs.identify(path).names, 3)
    expired = number - load.kept
    if expired < 0 { continue }
    if load.is_withdrawn {
      expect_names(fs.withdraw(path_of(expired, 7)), 3)
    } else {
      for offset in [0, 7, 14] { fs.delete(path_of(expired, offset)) }
    }
  }
}

fn name_one_message_often(edit fs: FileSystem) {
  paths = List.filled_by(message_count, number => path_of(number, 0))
  fs.create("notice", "Hello")
  fs.cross_post("notice", paths)
  fs.delete("notice")
  for deleted, path in paths[..message_count / 2] {
    expect_names(fs.identify(path).names, message_count - deleted)
    fs.delete(path)
  }

  expect_names(fs.withdraw(paths[message_count - 1]), message_count / 2)
}

fn expect_names(count: Int, expected: Int) {
  if count != expected {
    fail Failed { why: "a message had {count} names, and not {expected}" }
  }
}

// `work` leaves `kept` messages.
fn check_load(
  title: Str,
  kept: Int,
  write_limit: Int,
  work: fn(edit FileSystem) fails spool.Error | Failed,
) {
  var fs = harness.fresh(Disk.new(60_000))
  for board in 0..board_count { fs.make_directory("board-{board}") }
  empty = fs.free_space()
  _ = harness.measure(title, edit fs, Limits { writes: write_limit }, work)
  if empty.inodes - fs.free_space().inodes != kept {
    fail Failed { why: "space leaked without a crash" }
  }

  harness.expect_no_repairs(edit fs)
}

fn main() {
  // One sync for each message would take over 700,000 writes.
  for load in [
    Load { title: "20 boards that keep the last 10,000", kept: 10_000, write_limit: 160_000 },
    Load { title: "deleted as soon as they're posted", kept: 0, write_limit: 300_000 },
    Load { title: "withdrawn after 100 more", kept: 100, is_withdrawn: true, write_limit: 160_000 },
  ] {
    check_load(load.title, load.kept, load.write_limit, (edit fs) => post_and_expire(edit fs, load))
  }

  check_load("one message with 100,000 names", 0, 10_000, name_one_message_often)
}
