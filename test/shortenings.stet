// Posts and shortens a hundred thousand messages, and checks the time, the writes and the space.

import spool { Disk, FileSystem }
import ./harness { Failed, Limits }

const message_count = 100_000
const board_count = 20
const kept_count = 10_000

// Each message is shortened to `limit` bytes as soon as it's posted, and is then given `note`.
data Load { title: Text, limit: Size, note: Text = "", write_limit: Int }

fn path_of(number: Int) -> Text { "board-{number % board_count}/{number.zero_pad(6)}" }

fn body_of(number: Int) -> List<u8> { List.filled(200 + 37 * number % 9801, u8(1 + number % 255)) }

fn post_and_expire(edit fs: FileSystem, load: Load) {
  for board in 0..board_count { fs.make_directory("board-{board}") }
  for number in 0..message_count {
    fs.create(path_of(number), body_of(number))
    fs.shorten(path_of(number), load.limit)
    fs.append(path_of(number), load.note)
    if number >= kept_count { fs.delete(path_of(number - kept_count)) }
  }
}

fn check_load(load: Load) {
  var fs = harness.fresh(Disk.new(60_000))
  limits = Limits { writes: load.write_limit }
  _ = harness.measure(load.title, edit fs, limits, (edit same) => post_and_expire(edit same, load))

  fs = spool.mount(fs.pull_plug())
  harness.expect_no_repairs(edit fs)
  for number in message_count - kept_count..message_count {
    if fs.read(path_of(number)) != concat([body_of(number).first_items(load.limit), load.note]) {
      fail Failed { why: "{path_of(number)} didn't read back" }
    }
  }
}

fn main() {
  // An append has to follow the shortening to the disk, which costs about two more writes.
  for load in [
    Load { title: "none is over the limit", limit: 10_000, write_limit: 187_028 },
    Load { title: "shortened to 2,000 bytes", limit: 2000, write_limit: 220_000 },
    Load { title: "and then added to", limit: 2000, note: "[cut]", write_limit: 400_000 },
  ] {
    check_load(load)
  }
}
