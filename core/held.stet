// The records of changes that may have to be rolled back, because they or earlier ones to their
// block are waiting. Other changes need no record.
//
// All the cache's frames share one log, so holding a change allocates nothing. Its memory is reused
// once no change is held, which is so after every flush.

import ./cache { Mark }
import ./disk { extend_padded }

// Its marks and its old bytes are in the log. `next` is the next record for the same block.
pub data Held {
  serial: Int,
  next: Size,
  marks_start: Size,
  marks_end: Size,
  undo_start: Size,
  at: u16,
  size: u16,
}

const record_footprint = 48
const mark_footprint = 16

// One block's records, oldest first.
pub type Queue { first: Size, last: Size, pub readonly size: Size }

pub const empty_queue = Queue { first: 0, last: 0, size: 0 }

pub type Log { records: List<Held>, marks: List<Mark>, undo: List<u8>, held: Size }

pub fn Log.new() -> Log { Log { records: [], marks: [], undo: [], held: 0 } }

// The bytes that it takes up.
pub fn Log.footprint(self) -> Int {
  @records.size * record_footprint + @marks.size * mark_footprint + @undo.size
}

// What a change of `size` bytes adds to that.
pub fn footprint(marks: Size, size: Size) -> Int {
  record_footprint + marks * mark_footprint + size
}

// Records a change that's about to be made to `block`, from `start` up to `end`.
pub inline fn Log.add(
  edit self,
  edit queue: Queue,
  serial: Int,
  after: [Mark],
  block: [u8],
  start: Size,
  end: Size,
) {
  (number, marks_start) = (@records.size, @marks.size)
  for mark in after { @marks.push(mark) }
  @records.push(Held {
    serial,
    next: 0,
    marks_start,
    marks_end: @marks.size,
    undo_start: @undo.size,
    at: u16(start),
    size: u16(end - start),
  })

  extend_padded(edit @undo, block, start, end)
  if queue.size == 0 { queue.first = number } else { @records[queue.last].next = number }
  queue.last = number
  queue.size += 1
  @held += 1
}

pub fn Log.first_serial(self, queue: Queue) -> Int {
  require queue.size > 0

  @records[queue.first].serial
}

// What a block's oldest held change waits for.
pub fn Log.first_waits(self, queue: Queue) -> [Mark] {
  from self
  require queue.size > 0

  change = @records[queue.first]
  @marks[change.marks_start..change.marks_end]
}

pub fn Log.drop_first(edit self, edit queue: Queue) {
  require queue.size > 0

  queue.first = @records[queue.first].next
  queue.size -= 1
  @held -= 1
  if @held == 0 {
    @records.clear()
    @marks.clear()
    @undo.clear()
  }
}

// Undoes all of a block's held changes in a copy of it, newest first.
pub fn Log.roll_back(self, queue: Queue, edit block: [u8]) {
  var changes = List<Held>(), number = queue.first
  for _ in 0..queue.size {
    changes.push(@records[number])
    number = @records[number].next
  }

  for change in reverse changes {
    block[change.at..][..change.size].copy_from(@undo[change.undo_start..][..change.size])
  }
}
