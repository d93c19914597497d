// The records of changes that are held back: what each waits for, and how to undo it.
//
// All the cache's frames share one log, so holding a change allocates nothing. Its memory is reused
// whenever nothing is waiting, which is so after every flush.

import ./cache { Mark, Rank }
import ./disk { extend_padded }

// A block's changes of this rank and above wait for `mark`. `next` is its next Wait.
pub data Wait { rank: Rank, mark: Mark, next: Size = 0 }

// What a change replaced is in the log's bytes, from `start`. `previous` is its block's last Undo.
data Undo { rank: Rank, previous: Size, start: Size, at: u16, size: u16 }

const record_footprint = 32

// One block's records. Its waits are a queue, and its undos are a stack.
pub type Held {
  pub readonly waits: Size,
  pub readonly undos: Size,
  first_wait: Size,
  last_wait: Size,
  last_undo: Size,
}

pub const no_records = Held { waits: 0, undos: 0, first_wait: 0, last_wait: 0, last_undo: 0 }

pub type Log { waits: List<Wait>, undos: List<Undo>, bytes: List<u8>, waiting: Size }

pub fn Log.new() -> Log { Log { waits: [], undos: [], bytes: [], waiting: 0 } }

pub fn Log.reuse_if_idle(edit self) {
  if @waiting > 0 { return }
  @waits.clear()
  @undos.clear()
  @bytes.clear()
}

// The bytes that it takes up.
pub fn Log.footprint(self) -> Int { (@waits.size + @undos.size) * record_footprint + @bytes.size }

// The most that a change of `size` bytes can add to that.
pub fn footprint(waits: Size, size: Size) -> Int { (waits + 1) * record_footprint + size }

pub inline fn Log.add_wait(edit self, edit held: Held, rank: Rank, mark: Mark) {
  number = @waits.size
  @waits.push(Wait { rank, mark })
  if held.waits == 0 { held.first_wait = number } else { @waits[held.last_wait].next = number }
  held.last_wait = number
  held.waits += 1
  @waiting += 1
}

// Saves the bytes of `block` from `start` up to `end`, which are about to be changed.
pub fn Log.add_undo(edit self, edit held: Held, rank: Rank, block: [u8], start: Size, end: Size) {
  previous = replace(edit held.last_undo, @undos.size)
  @undos.push(Undo { rank, previous, start: @bytes.size, at: u16(start), size: u16(end - start) })
  extend_padded(edit @bytes, block, start, end)
  held.undos += 1
}

// Drops a block's waits, oldest first, until it finds one that isn't over.
pub inline fn Log.first_wait(edit self, edit held: Held, is_over: fn(Mark) -> Bool) -> Wait? {
  while held.waits > 0 {
    wait = @waits[held.first_wait]
    if not is_over(wait.mark) { return wait }
    held.first_wait = wait.next
    held.waits -= 1
    @waiting -= 1
  }

  none
}

// Undoes a block's changes of this rank and above in a copy of it, newest first.
pub fn Log.roll_back(self, held: Held, rank: Rank, edit block: [u8]) {
  var number = held.last_undo
  for _ in 0..held.undos {
    undo = @undos[number]
    if undo.rank < rank { return }
    block[undo.at..][..undo.size].copy_from(@bytes[undo.start..][..undo.size])
    number = undo.previous
  }
}
