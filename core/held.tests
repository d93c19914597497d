import ./cache { nothing }

pub fn wait_count(log: Log, frame: Size) -> Size { log.held[frame].waits }

test "the log's memory is reused once no frame has a record, and not before" {
  var log = Log(), block = [u8(1), 2, 3, 4]
  log.add_frame()
  log.add_frame()
  log.add_wait(0, Wait { rank: 2, mark: nothing })
  log.add_undo(0, 2, block, 1, 3)
  block[1..3].fill(9)

  // Frame 0 has nothing left to wait for, but it hasn't been written.
  log.drop_first_wait(0)
  log.drop_undos(1)
  log.roll_back(0, 2, edit block)
  expect block == [1, 2, 3, 4]

  log.drop_undos(0)
  expect log.footprint() == 0
}
