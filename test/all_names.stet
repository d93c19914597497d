// Finds and withdraws cross-posted messages among 30,000 names, on few boards and on many. It
// checks the answers and the writes, and prints the best times, for comparing versions by hand.

import spool { Disk, FileSystem }
import ./harness { Failed, Limits }

const message_count = 10_000
const rounds = 20

// A message is on three boards in a row, and was posted to the one at offset 0.
fn path_of(number: Int, offset: Int, boards: Int) -> Text {
  "b{(number + offset) % boards}/{number}"
}

fn posted_to(boards: Int) -> FileSystem {
  var fs = harness.fresh(Disk.new(200_000))
  for board in 0..boards { fs.make_directory("b{board}") }
  for number in 0..message_count {
    path = path_of(number, 0, boards)
    fs.create(path, "Hello")
    fs.cross_post(path, [path_of(number, 1, boards), path_of(number, 2, boards)])
  }

  fs.sync()
  fs
}

fn print_best(title: Str, round: fn() fails spool.Error | Failed) {
  times = List.filled_by(rounds, _ => {
    start = Clock.monotonic()
    round()
    Clock.monotonic() - start
  })

  Console.print("{title}: {times.sorted()[0].micros().with_commas()} us at best")
}

fn expect_names(edit fs: FileSystem, path: Str, expected: [Text]) {
  found = fs.find_all_names(path)
  if found != expected { fail Failed { why: "{path} had the names {found}" } }
}

fn check_few_boards(is_swept: Bool) {
  title = if is_swept { "20 boards, swept" } else { "20 boards" }
  var fs = posted_to(20)
  if is_swept { harness.expect_no_repairs(edit fs) }

  expect_names(edit fs, "b19/19", ["b0/19", "b1/19", "b19/19"])
  paths = List.filled_by(500, number => List.filled_by(3, offset => path_of(number, offset, 20)))
  print_best("{title}, 500 searches", () => {
    for names in paths { expect_names(edit fs, names[0], names.sorted()) }
  })

  writes = harness.measure("{title}, all withdrawn", edit fs, Limits {}, (edit same) => {
    for number in 0..message_count {
      count = same.withdraw(path_of(number, 0, 20))
      if count != 3 { fail Failed { why: "message {number} had {count} names" } }
    }
  })

  if writes != 821 { fail Failed { why: "withdrawing took {writes} writes" } }
}

fn check_many_boards() {
  var fs = posted_to(10_000)
  print_best("10,000 boards, a sweep", () => harness.expect_no_repairs(edit fs))
  print_best("10,000 boards, a search", () => {
    expect_names(edit fs, "b9999/9999", ["b0/9999", "b1/9999", "b9999/9999"])
  })
}

fn main() {
  for is_swept in [true, false] { check_few_boards(is_swept) }
  check_many_boards()
}
