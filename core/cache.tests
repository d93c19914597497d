import random
import ./disk { Write, peek, replay }
import ./frame_table { block_count }
import ./held { wait_count }

// Writes the safe changes of any one frame, as a flushing policy that's out to do harm might.
pub fn write_any(edit cache: Cache, pick: Size) {
  if cache.touched.is_empty() { return }
  index = cache.touched[pick % cache.touched.size]
  if cache.frames[index].is_clean() { return }
  match cache.settle(index) {
    some(wait) => if cache.frames[index].oldest < wait.rank { cache.write_below(index, wait.rank) }
    none => cache.write(index)
  }
}

// Makes each flush start with the block that was changed last.
pub fn flush_backward(edit cache: Cache) { cache.flushes_backward = true }

// Shows `visit` the disk after each write since the last call.
pub fn replay_writes<E>(edit cache: Cache, edit replica: Disk, visit: fn(Disk) fails E) {
  replay(edit cache.disk, edit replica, visit)
}

pub fn touched_count(cache: Cache) -> Size { cache.touched.size }

// Adds up what the cache really holds, without trusting its own totals.
pub fn is_within_bounds(cache: Cache) -> Bool {
  cache.frames.size <= cache.capacity
    and block_count(cache.frame_of) <= cache.capacity
    and cache.touched.size <= cache.capacity
    and cache.log.footprint() <= cache.capacity * cache.disk.block_size / 2
}

fn zeroed_cache(capacity: Capacity) -> Cache {
  var disk = Disk.new(8, 256)
  for block in 0..8 { disk.write(u32(block), [0; 256]) }
  disk.recording = some([])
  Cache.new(disk, capacity)
}

fn most_undos(cache: Cache) -> Size {
  List.filled_by(cache.frames.size, index => cache.log.undo_count(index)).max() else 0
}

// Each write so far, as its block and that block's first two bytes.
fn writes_of(cache: Cache) -> List<(Block, u8, u8)> {
  log = cache.disk.recording else panic("the disk is recording")
  log.map(write => (write.block, write.bytes[0], write.bytes[1]))
}

test "changes gather in memory, and share a write" {
  var cache = zeroed_cache(4)
  _ = cache.change(1, 0, [7])
  mark = cache.change(1, 1, [8])
  expect cache.read(1, bytes => copy bytes[..2]) == [7, 8]
    and not cache.is_on_disk(mark)
    and writes_of(cache) == []
  cache.flush()
  cache.flush()
  expect cache.is_on_disk(mark) and writes_of(cache) == [(1, 7, 8)]
}

test "a block is written after the blocks that it waits for" {
  var cache = zeroed_cache(4)
  _ = cache.change(1, 0, [1])
  contents = cache.initialise(2, [2])
  _ = cache.change(1, 1, [3], after: [contents])
  cache.flush()
  expect writes_of(cache) == [(2, 2, 0), (1, 1, 3)] and cache.rollbacks == 0
}

test "an edit is given just its span, so a rollback undoes all that it did" {
  var cache = zeroed_cache(4)
  _ = cache.change(1, 0, [1])
  contents = cache.change(2, 0, [2])
  _ = cache.edit_block(1, 1, 3, [contents], (edit bytes) => bytes.fill(9))
  write_any(edit cache, 0)
  expect peek(cache.disk, 1)[..4] == [1, 0, 0, 0]
  cache.flush()
  expect peek(cache.disk, 1)[..4] == [1, 9, 9, 0]
}

test "a cycle is broken by rolling a change back, and writing it later" {
  var cache = zeroed_cache(4)
  first = cache.change(1, 0, [1])
  second = cache.change(2, 0, [2], after: [first])
  _ = cache.change(1, 0, [3, 3], after: [second])
  _ = cache.change(1, 0, [4])
  cache.flush()
  expect writes_of(cache) == [(1, 1, 0), (2, 2, 0), (1, 4, 3)] and cache.rollbacks == 1
}

test "rolling back leaves the cached block as it was" {
  var cache = zeroed_cache(4)
  _ = cache.change(1, 0, [1])
  contents = cache.change(2, 0, [2])
  pointer = cache.change(1, 1, [3], after: [contents])
  write_any(edit cache, 0)
  expect writes_of(cache) == [(1, 1, 0)]
  expect cache.read(1, bytes => copy bytes[..2]) == [1, 3] and not cache.is_on_disk(pointer)
}

test "changes that share a rank need no undo, and wait for all that any of them does" {
  var cache = zeroed_cache(8)
  for block in 2..5 {
    contents = cache.initialise(u32(block), [9])
    _ = cache.change(1, 0, [u8(block)], after: [contents])
  }

  expect most_undos(cache) == 0
  for pick in [0, 1, 2, 1] { write_any(edit cache, pick) }
  expect writes_of(cache) == [(2, 9, 0), (3, 9, 0)]
  cache.flush()
  expect writes_of(cache)[2..] == [(4, 9, 0), (1, 4, 0)]
}

test "a wait is recorded once, and holds back all the changes that follow it" {
  var cache = zeroed_cache(100)
  _ = cache.initialise(1, [1])
  contents = cache.change(2, 0, [2])
  for n in 0..100 { _ = cache.change(1, n, [9], after: [contents]) }
  expect wait_count(cache.log, 0) == 1
  write_any(edit cache, 0)
  expect peek(cache.disk, 1) == concat([[u8(1)], [u8(0); 255]])
  cache.flush()
  expect peek(cache.disk, 1) == concat([[u8(9); 100], [u8(0); 156]])
}

test "a long cycle is written out as it grows, however large the cache" {
  var cache = zeroed_cache(100_000), mark = nothing
  for n in 0..2100 {
    mark = cache.change(u32(n % 2), 0, [u8(n / 10)], after: [mark])
    expect most_undos(cache) <= max_undos_per_block
  }

  // What has been written takes up no more of the log.
  expect cache.log.footprint() <= 2 * (2100 - writes_of(cache).size + 1) * held.footprint(1, 1)

  cache.flush()
  expect writes_of(cache) == List.filled_by(2100, n => (u32(n % 2), u8(n / 10), u8(0)))
}

// The changes go round the blocks or jump about, and each waits for one of the last few. That makes
// chains and cycles of every length, which a flush, an eviction or a full log then has to write.
test "the work of choosing what to write is in proportion to the changes" (seed: u32) {
  var rng = random.new(seed), marks = [nothing].list()
  block_count = rng.between(2, 300)
  var cache = Cache.new(Disk.new(u32(block_count), 512), rng.between(1, 2 * block_count))
  _ = cache.read(0, bytes => bytes.size)  // As a mount does, which gives `nothing` its frame.
  (jumpiness, reach) = ([0.0, 0.02, 1.0][rng.below(3)], [1, 3, 100][rng.below(3)])
  var block = 0
  for _ in 0..rng.below(5 * block_count) {
    block = if rng.chance(jumpiness) { rng.below(block_count) } else { (block + 1) % block_count }
    awaited = rng.choice(marks.last_items(reach)) else panic("there's always a mark")
    marks.push(cache.change(u32(block), 0, [1], after: [awaited]))
  }

  cache.flush()
  expect marks.all(mark => cache.is_on_disk(mark))

  // A change may cost two looks for its wait, one for its write and two for its block's turn.
  expect cache.looks <= 5 * cache.changes
}

test "a new block leaves the cache at a flush, and copying it out doesn't bring it back" {
  var cache = zeroed_cache(4), out = List<u8>()
  _ = cache.initialise(1, [1, 2])
  _ = cache.change(1, 2, [3])
  _ = cache.change(1, 4, [4])
  _ = cache.change(2, 0, [5])
  cache.copy_out(1, 1, 6, edit out)
  cache.flush()
  cache.copy_out(1, 1, 6, edit out)
  expect out == [2, 3, 0, 4, 0, 2, 3, 0, 4, 0]
  expect cache.frame_of.find(1) is none and cache.frame_of.find(2) is not none
}

type SmallBlock = u32 where it < 5
type SmallCapacity = Int where 1 <= it <= 6
type Step = change(SmallBlock, u8, u8) | look_at(SmallBlock) | write(u8) | flush
type Steps = List<Step> where it.size <= 100

// Change n puts n + 1 in its block's byte 0, which all the changes overlap on, and in byte n + 1.
data Made { block: Block, mark: Mark, after: List<Size> }

test "no change reaches the disk early, and none is lost" (capacity: SmallCapacity, steps: Steps) {
  var cache = zeroed_cache(capacity)
  var made = List<Made>()
  var versions = List.filled(5, [[u8(0); 256].list()].list())
  for step in steps {
    match step {
      :change(block, a, b) => {
        after = if made.is_empty() {
          List<Size>()
        } else {
          [Int(a) % made.size, Int(b) % made.size]
        }

        number = made.size + 1
        var bytes = copy versions[block][versions[block].size - 1]
        bytes[0] = u8(number)
        bytes[number] = u8(number)
        mark = cache.change(block, 0, bytes[..number + 1], after.map(n => made[n].mark))
        made.push(Made { block, mark, after })
        versions[block].push(bytes)
      }
      :look_at(block) => expect versions[block].last() == cache.read(block, bytes => copy bytes)
      :write(pick) => write_any(edit cache, pick)
      :flush => cache.flush()
    }

    expect is_within_bounds(cache)
    for n, change in made {
      expect cache.is_on_disk(change.mark) == (peek(cache.disk, change.block)[n + 1] != 0)
    }
  }

  cache.flush()
  var on_disk = List.filled(5, [u8(0); 256].list())
  for write in try cache.disk.recording {
    expect versions[write.block].has(write.bytes)
    for n, change in made {
      if change.block != write.block or write.bytes[n + 1] == 0 { continue }
      expect change.after.all(
        m => made[m].block == write.block or on_disk[made[m].block][m + 1] != 0
      )
    }

    on_disk[write.block] = write.bytes
  }

  for block, bytes in on_disk { expect versions[block].last() == bytes }
}
