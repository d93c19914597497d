// Posts and shortens a hundred thousand messages, and checks the time, the writes and the space.

import spool { Disk, FileSystem, Repairs }

const message_count = 100_000
const board_count = 20
const kept_count = 10_000
const time_limit = 30s

// Each message is shortened to `limit` bytes as soon as it's posted, and is then given `note`.
data Load { title: Text, limit: Size, note: Text = "", write_limit: Int }

data Failed { why: Text }

fn path_of(number: Int) -> Text { "board-{number % board_count}/{number.zero_pad(6)}" }

fn body_of(number: Int) -> List<u8> { List.filled(200 + 37 * number % 9801, u8(1 + number % 255)) }

fn post_and_expire(edit fs: FileSystem, load: Load) {
  for number in 0..message_count {
    fs.create(path_of(number), body_of(number))
    fs.shorten(path_of(number), load.limit)
    fs.append(path_of(number), load.note)
    if number >= kept_count { fs.delete(path_of(number - kept_count)) }
  }

  fs.sync()
}

fn run(load: Load) {
  var disk = Disk.new(60_000)
  spool.format(edit disk)
  formatting = disk.writes
  var fs = spool.mount(disk)
  start = Clock.monotonic()
  for board in 0..board_count { fs.make_directory("board-{board}") }
  post_and_expire(edit fs, load)

  (time, writes) = (Clock.monotonic() - start, fs.disk().writes - formatting)
  Console.print("{load.title}: {writes.with_commas()} writes, {time.ms()} ms")
  if time > time_limit { fail Failed { why: "it took {time}" } }
  if writes >= load.write_limit { fail Failed { why: "it took {writes} writes" } }

  fs = spool.mount(fs.pull_plug())
  if fs.sweep() != Repairs {} { fail Failed { why: "space leaked without a crash" } }
  for number in message_count - kept_count..message_count {
    if fs.read(path_of(number)) != concat([body_of(number).first_items(load.limit), load.note]) {
      fail Failed { why: "{path_of(number)} didn't read back" }
    }
  }
}

fn main() {
  // An append has to follow the shortening to the disk, which costs about two more writes.
  for load in [
    Load { title: "none is over the limit", limit: 10_000, write_limit: 187_028 },
    Load { title: "shortened to 2,000 bytes", limit: 2000, write_limit: 220_000 },
    Load { title: "and then added to", limit: 2000, note: "[cut]", write_limit: 400_000 },
  ] {
    run(load)
  }
}
