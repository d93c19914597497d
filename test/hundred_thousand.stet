// Posts and expires a hundred thousand messages in several ways, and checks the time and the
// writes.

import random
import spool { Disk, FileSystem }
import ./harness { Failed, Limits }

const message_count = 100_000

// A message expires once `kept` newer ones have been posted. A draft is written and then renamed.
data Load {
  title: Text,
  boards: Int,
  kept: Int,
  is_shuffled: Bool = false,
  has_drafts: Bool = false,
}

fn path_of(load: Load, number: Int) -> Text {
  name = if load.is_shuffled { random.new(number).next().hex(16) } else { number.zero_pad(6) }
  "board-{number % load.boards}/{name}"
}

fn header_of(number: Int) -> Text { "From: user{number % 977}\nSubject: Message {number}\n\n" }

fn body_of(number: Int) -> Text {
  "Line {number} of an invented message.\n".repeat(1 + number * 7 % 60)
}

// Returns the number of disk writes. Syncing after each call stands in for flushing every change,
// and needs fewer writes than that would, since a call makes several changes.
fn count_writes(load: Load, syncs_every_call: Bool) -> Int {
  var fs = harness.fresh(Disk.new(u32(load.kept + 10_000)))
  fs.make_directory("drafts")
  for board in 0..load.boards { fs.make_directory("board-{board}") }
  empty = fs.free_space()

  policy = if syncs_every_call { "  syncing every call" } else { "  soft updates" }
  writes = harness.measure(policy, edit fs, Limits {}, (edit same) => {
    post_and_expire(edit same, load, syncs_every_call)
  })

  if fs.free_space() != empty { fail Failed { why: "space leaked without a crash" } }
  writes
}

fn post_and_expire(edit fs: FileSystem, load: Load, syncs_every_call: Bool) {
  for number in 0..message_count + load.kept {
    if number < message_count {
      path = if load.has_drafts { "drafts/{number}" } else { path_of(load, number) }
      fs.create(path, header_of(number))
      if syncs_every_call { fs.sync() }
      fs.append(path, body_of(number))
      if syncs_every_call { fs.sync() }
      if load.has_drafts { fs.rename(path, path_of(load, number)) }
      if syncs_every_call { fs.sync() }
    }

    if number >= load.kept { expire(edit fs, load, number - load.kept) }
    if syncs_every_call { fs.sync() }
  }
}

fn expire(edit fs: FileSystem, load: Load, number: Int) {
  path = path_of(load, number)
  if fs.read(path) != (header_of(number) + body_of(number)).bytes {
    fail Failed { why: "{path} didn't read back" }
  }

  fs.delete(path)
}

fn main() {
  for load in [
    Load { title: "20 boards that keep the last 10,000", boards: 20, kept: 10_000 },
    Load { title: "the same, renamed from drafts", boards: 20, kept: 10_000, has_drafts: true },
    Load { title: "all in one directory at once", boards: 1, kept: message_count },
    Load {
      title: "the same, with random names",
      boards: 1,
      kept: message_count,
      is_shuffled: true,
    },
  ] {
    Console.print(load.title)
    (soft, eager) = (count_writes(load, false), count_writes(load, true))
    if soft * 4 > eager {
      fail Failed { why: "{soft} writes isn't far fewer than {eager}" }
    }
  }
}
