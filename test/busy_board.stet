// The load that the package is tuned for: a million messages on a busy bulletin board. It checks
// every message that it reads and every listing. An argument sets another number of messages.

import random { Rng }
import spool { Disk, FileSystem }
import ./harness { Failed }

const board_count = 50
const kept = 100_000
const recent = 25_000
const reads_per_post = 3
const posts_per_sync = 100
const posts_per_power_cut = 100_000

const prose_size = 32_768

// A message's body is a piece of the board's `prose`.
data Message { board: u8, start: u16, size: u16 }

type Site {
  rng: Rng,
  prose: List<u8>,
  messages: List<Message>,  // Those that are kept, each at its number modulo `kept`.
  bytes_read: Int = 0,
}

fn Site.new() -> Site {
  var rng = random.new(1), prose = List<u8>()
  words = "does anyone have a spare modem for the meeting on friday night".split(' ').list()
  while prose.size < prose_size { prose.extend("{words[rng.below(words.size)]} ") }
  Site { rng, prose, messages: List.filled(kept, Message { board: 0, start: 0, size: 0 }) }
}

fn Site.path(self, number: Int) -> Text { "board-{@messages[number % kept].board}/{number}" }

fn Site.body(self, number: Int) -> [u8] {
  message = @messages[number % kept]
  @prose[message.start..][..message.size]
}

fn Site.post(edit self, edit fs: FileSystem, number: Int) {
  size = if @rng.below(50) == 0 { @rng.between(4096, 24_576) } else { @rng.between(200, 2000) }
  (board, start) = (@rng.below(board_count), @rng.below(prose_size - size))
  @messages[number % kept] = Message { board: u8(board), start: u16(start), size: u16(size) }

  draft = "drafts/{number}"
  fs.create(draft, "From: user{number % 977}\nSubject: Message {number}\n\n")
  fs.append(draft, @body(number))
  fs.rename(draft, @path(number))
  fs.append("board-{board}/index", "{number} user{number % 977} {size}\n")
}

fn Site.read_recent(edit self, edit fs: FileSystem, newest: Int) {
  number = newest - @rng.below(min(newest + 1, recent))
  bytes = fs.read(@path(number))
  if not bytes.starts_with("From: user") or not bytes.ends_with(@body(number)) {
    fail Failed { why: "message {number} didn't read back" }
  }

  @bytes_read += bytes.size
}

fn restart(take before: FileSystem, posted: Int) -> FileSystem {
  var fs = spool.mount(before.pull_plug()), listed = 0
  for board in 0..board_count { listed += fs.list("board-{board}").size - 1 }
  if listed != min(posted, kept) { fail Failed { why: "{listed} messages were listed" } }
  harness.expect_no_repairs(edit fs)
  fs
}

fn main() {
  count = Env.args().first()?.to_int() else 1_000_000
  var fs = harness.fresh(Disk.new(block_count: 200_000)), site = Site()
  fs.make_directory("drafts")
  for board in 0..board_count {
    fs.make_directory("board-{board}")
    fs.create("board-{board}/index")
  }

  for number in 0..count {
    if number >= kept { fs.delete(site.path(number - kept)) }
    site.post(edit fs, number)
    for _ in 0..reads_per_post { site.read_recent(edit fs, number) }
    if (number + 1) % posts_per_sync == 0 { fs.sync() }
    if (number + 1) % posts_per_power_cut == 0 { fs = restart(fs, number + 1) }
  }

  fs.sync()
  Console.print("{site.bytes_read.with_commas()} bytes read, {fs.free_space()}")
  Log.line("{fs.disk().writes} disk writes, {fs.disk().reads} disk reads")
}
