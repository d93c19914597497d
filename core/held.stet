// The records of changes that are held back: what each waits for, and how to undo it.
//
// All the cache's frames share one log, so holding a change allocates nothing. Its memory is reused
// whenever no frame has records, which is so after every flush.

import ./cache { Mark, Rank }
import ./disk { extend_padded, with_zeros }

// A block's changes of this rank and above wait for `mark`.
pub data Wait { rank: Rank, mark: Mark }

// `next` is its block's next one.
data WaitRecord { wait: Wait, next: Size = 0 }

// A change of this rank replaced these bytes.
pub spec data Undo { rank: Rank, at: Int, bytes: List<u8> }

// Its bytes are in the log's, from `start`. `previous` is its block's last one before it.
data UndoRecord { rank: Rank, previous: Size, start: Size, at: u16, size: u16 }

pub const record_footprint = 32

// One frame's records.
data Held {
  waits: Size = 0,
  undos: Size = 0,
  first_wait: Size = 0,
  last_wait: Size = 0,
  last_undo: Size = 0,
}

// For each frame, a plain list, and where in the log its items' records are.
spec data Queues {
  items: List<List<Wait>> = [],
  records: List<List<Int>> = [],
  owners: List<Int> = [],
}

spec data Stacks { items: List<List<Undo>> = [], records: List<List<Int>> = [] }

pub type Log {
  held: List<Held> = [],
  waits: List<WaitRecord> = [],
  undos: List<UndoRecord> = [],
  bytes: List<u8> = [],
  in_use: Int = 0,
  queues: ProofOnly<Queues> = proof_only(Queues {}),
  stacks: ProofOnly<Stacks> = proof_only(Stacks {}),
}
  claim @in_use == @held.sum(held => held.waits + held.undos)

  // A frame's waits are a queue, whose records are its own.
  claim @queues.items.size == @held.size and @queues.records.size == @held.size
  claim @queues.owners.size == @waits.size
  claim every frame, held in @held {
    records = @queues.records[frame]
    @queues.items[frame].size == held.waits
      and records.size == held.waits
      and (held.waits == 0
        or (records[0] == held.first_wait and records[held.waits - 1] == held.last_wait))
  }
  claim every frame, records in @queues.records {
    every i, record in records {
      0 <= record < @waits.size
        and @queues.owners[record] == frame
        and @waits[record].wait == @queues.items[frame][i]
        and (i + 1 == records.size
          or (@waits[record].next == records[i + 1] and record < records[records.size - 1]))
    }
  }

  // Its undos are a stack.
  claim @stacks.items.size == @held.size and @stacks.records.size == @held.size
  claim every frame, held in @held {
    records = @stacks.records[frame]
    @stacks.items[frame].size == held.undos
      and records.size == held.undos
      and (held.undos == 0 or records[held.undos - 1] == held.last_undo)
  }
  claim every frame, records in @stacks.records {
    every i, record in records {
      0 <= record < @undos.size
        and @undos[record].stands_for(@stacks.items[frame][i], @bytes)
        and (i == 0 or @undos[record].previous == records[i - 1])
    }
  }

spec fn UndoRecord.stands_for(self, undo: Undo, bytes: [u8]) -> Bool {
  @rank == undo.rank
    and @at == undo.at
    and @start + @size <= bytes.size
    and bytes[@start..@start + @size] == undo.bytes
}

// Each frame's waits that haven't been dropped, oldest first.
pub spec fn Log.all_waits(self) -> [List<Wait>] { @queues.items }

// Each frame's undos, oldest first.
pub spec fn Log.all_undos(self) -> [List<Undo>] { @stacks.items }

// A block, with its changes of this rank and above undone, newest first.
pub spec fn rolled_back(block: [u8], undos: [Undo], rank: Int) -> [u8] {
  decreases undos.size

  undo = undos.last() else return block
  if undo.rank < rank { return block }
  rolled_back(patched(block, undo.at, undo.bytes), undos[..undos.size - 1], rank)
}

// A block, with `bytes` in place of those that it has from `at` on.
pub spec fn patched(block: [u8], at: Int, bytes: [u8]) -> [u8] {
  if 0 <= at <= block.size - bytes.size {
    block[..at] + bytes + block[at + bytes.size..]
  } else {
    block
  }
}

pub fn Log.new() -> Log {
  claim result.all_waits() == [] and result.all_undos() == [] and result.footprint() == 0

  Log {}
}

pub fn Log.add_frame(edit self) {
  claim @all_waits() == (old self).all_waits() + [[]]
    and @all_undos() == (old self).all_undos() + [[]]
  claim @footprint() == (old self).footprint()

  @held.push(Held {})
  @queues =
    proof_only(Queues { ..@queues, items: @queues.items + [[]], records: @queues.records + [[]] })
  @stacks = proof_only(Stacks { items: @stacks.items + [[]], records: @stacks.records + [[]] })
}

// The bytes that its records take up.
pub fn Log.footprint(self) -> Int { (@waits.size + @undos.size) * record_footprint + @bytes.size }

// The most that a change of `size` bytes can add to that.
pub fn footprint(waits: Size, size: Size) -> Int { (waits + 1) * record_footprint + size }

pub fn Log.undo_count(self, frame: Size) -> Size { @held[frame].undos }

pub inline fn Log.first_wait(self, frame: Size) -> Wait? {
  claim frame < @all_waits().size and result == @all_waits()[frame].first()

  if @held[frame].waits == 0 { none } else { @waits[@held[frame].first_wait].wait }
}

pub inline fn Log.add_wait(edit self, frame: Size, wait: Wait) {
  spec before = (old self).all_waits()
  claim frame < before.size and @all_waits() == before.with_item_at(frame, before[frame] + [wait])
  claim @all_undos() == (old self).all_undos()
  claim @footprint() == (old self).footprint() + record_footprint

  edit held = @held[frame]
  record = @waits.size
  @waits.push(WaitRecord { wait })
  if held.waits == 0 { held.first_wait = record } else { @waits[held.last_wait].next = record }
  held.last_wait = record
  held.waits += 1
  @in_use += 1
  @queues = proof_only(
    Queues {
      items: before.with_item_at(frame, before[frame] + [wait]),
      records: @queues.records.with_item_at(frame, @queues.records[frame] + [record]),
      owners: @queues.owners + [frame],
    }
  )
}

pub inline fn Log.drop_first_wait(edit self, frame: Size) {
  spec before = (old self).all_waits()
  proved require frame < before.size and before[frame].size > 0
  claim @all_waits() == before.with_item_at(frame, before[frame][1..])
  claim @all_undos() == (old self).all_undos() and @footprint() == (old self).footprint()

  edit held = @held[frame]
  held.first_wait = @waits[held.first_wait].next
  held.waits -= 1
  @in_use -= 1
  @queues = proof_only(
    Queues {
      ..@queues,
      items: before.with_item_at(frame, before[frame][1..]),
      records: @queues.records.with_item_at(frame, @queues.records[frame][1..]),
    }
  )
}

// Saves the bytes of `block` from `start` up to `end`, which are about to be changed.
pub fn Log.add_undo(edit self, frame: Size, rank: Rank, block: [u8], start: Size, end: Size) {
  require start <= end
  spec before = (old self).all_undos()
  spec undo = Undo { rank, at: start, bytes: with_zeros(block, end)[start..] }
  claim frame < before.size and @all_undos() == before.with_item_at(frame, before[frame] + [undo])
  claim @all_waits() == (old self).all_waits()
  claim @footprint() == (old self).footprint() + record_footprint + end - start

  edit held = @held[frame]
  record = @undos.size
  previous = replace(edit held.last_undo, record)
  @undos.push(UndoRecord {
    rank,
    previous,
    start: @bytes.size,
    at: u16(start),
    size: u16(end - start),
  })

  extend_padded(edit @bytes, block, start, end)
  held.undos += 1
  @in_use += 1
  @stacks = proof_only(
    Stacks {
      items: before.with_item_at(frame, before[frame] + [undo]),
      records: @stacks.records.with_item_at(frame, @stacks.records[frame] + [record]),
    }
  )
}

// Forgets the undos of a frame that has been written whole.
pub inline fn Log.drop_undos(edit self, frame: Size) {
  spec before = (old self).all_undos()
  claim frame < before.size and @all_undos() == before.with_item_at(frame, [])
  claim @all_waits() == (old self).all_waits() and @footprint() <= (old self).footprint()

  @in_use -= replace(edit @held[frame].undos, 0)
  @stacks = proof_only(
    Stacks {
      items: before.with_item_at(frame, []),
      records: @stacks.records.with_item_at(frame, []),
    }
  )

  if @in_use > 0 { return }
  @waits.clear()
  @undos.clear()
  @bytes.clear()
  @queues = proof_only(Queues { ..@queues, owners: [] })
}

// Undoes a frame's changes of this rank and above in a copy of its block.
pub fn Log.roll_back(self, frame: Size, rank: Rank, edit block: [u8]) {
  claim frame < @all_undos().size and block == rolled_back(old block, @all_undos()[frame], rank)

  held = @held[frame]
  spec undos = @all_undos()[frame]
  var record = held.last_undo
  for left in reverse 0..held.undos {
    invariant left == 0 or record == @stacks.records[frame][left - 1]
    invariant rolled_back(block, undos[..left], rank) == rolled_back(old block, undos, rank)

    undo = @undos[record]
    if undo.rank < rank { return }
    block[undo.at..][..undo.size].copy_from(@bytes[undo.start..][..undo.size])
    record = undo.previous
  }
}
