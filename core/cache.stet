// A bounded write-back cache that orders its writes: the mechanism of soft updates.
//
// Each change to a block names the earlier changes that must reach the disk first, and also follows
// the earlier changes to its own block. So the disk always holds a version that the block once had
// in memory. Blocks can wait for each other in a cycle, but changes can't, since a change only
// waits for older ones. A cycle is broken by writing a block with its unsafe changes rolled back.

import ./disk { Block, Disk }

// Stands for a change, and for all the earlier ones to its block. It stays good after the block has
// left the cache, since only a clean frame is reused, and serial numbers only grow.
pub type Mark { frame: Size, serial: Int }

// Waiting for this is waiting for nothing.
pub const nothing = Mark { frame: 0, serial: 0 }

pub type Capacity = Size where it >= 1

// A rollback undoes all of a block's held changes, and a long cycle needs a rollback for each. So
// without this limit, a large cache could take quadratic time to flush.
const max_held_per_block = 1024

// A change that may have to be rolled back, because it or an earlier one to its block is waiting.
// Other changes need no record.
data Held { serial: Int, after: List<Mark>, at: Size, undo: List<u8> }

type Frame {
  block: Block?,
  bytes: List<u8>,
  held: Deque<Held> = Deque(),
  newest: Int = 0,          // The serial number of the last change.
  on_disk: Int = 0,         // The changes up to this serial number have been written.
  was_used: Bool = false,   // Since the clock hand last passed.
  is_listed: Bool = false,  // In `Cache.touched`.
  is_being_cleaned: Bool = false,
}

fn Frame.is_clean(self) -> Bool { @newest <= @on_disk }

pub type Cache {
  pub disk: Disk,
  pub readonly capacity: Capacity,
  pub readonly changes: Int = 0,  // Also the last serial number.
  pub readonly rollbacks: Int = 0,
  frames: List<Frame> = [],
  frame_of: Map<Block, Size> = Map(),
  touched: List<Size> = [],  // The frames that have been changed since the last flush.
  clock_hand: Size = 0,
  held_bytes: Int = 0,
  outgoing: List<u8> = [],
}

// The cache holds up to `capacity` blocks, and as many bytes again of held changes.
pub fn Cache.new(take disk: Disk, capacity: Capacity) -> Cache { Cache { disk, capacity } }

// Shows `look` a block with all its changes so far.
pub fn Cache.read<R: Owned>(edit self, block: Block, look: fn([u8]) -> R) -> R {
  index = @load(block)
  look(@frames[index].bytes)
}

// Puts `bytes` into a block at offset `at`. They won't reach the disk until all of `after` has.
pub fn Cache.change(edit self, block: Block, at: Size, bytes: [u8], after: [Mark] = []) -> Mark {
  require at + bytes.size <= @disk.block_size

  index = @load(block)
  waits = after.filter(mark => mark.frame != index and not @is_on_disk(mark))
  if not waits.is_empty() or not @frames[index].held.is_empty() {
    undo = copy @frames[index].bytes[at..at + bytes.size]
    @hold(index, Held { serial: @changes + 1, after: waits, at, undo })
  }

  @frames[index].bytes[at..at + bytes.size].copy_from(bytes)
  @stamp(index)
}

// Fills a newly allocated block with `bytes` and then zeros, without reading it first.
pub fn Cache.initialise(edit self, block: Block, bytes: [u8]) -> Mark {
  require bytes.size <= @disk.block_size

  index = @frame_of.get(block) else { @take_frame() }
  if not @frames[index].held.is_empty() { panic("a block was reused while it had changes waiting") }
  @assign(index, block)
  @frames[index].bytes[..bytes.size].copy_from(bytes)
  @frames[index].bytes[bytes.size..].fill(0)
  @stamp(index)
}

// Returns a mark for all the changes to a block so far.
pub fn Cache.latest(self, block: Block) -> Mark {
  index = @frame_of.get(block) else return nothing
  Mark { frame: index, serial: @frames[index].newest }
}

pub fn Cache.is_on_disk(self, mark: Mark) -> Bool {
  mark.serial == 0 or mark.serial <= @frames[mark.frame].on_disk
}

// Writes every change.
pub fn Cache.flush(edit self) {
  for position in 0..@touched.size {
    index = @touched[position]
    @clean(index)
    @frames[index].is_listed = false
  }

  @touched.clear()
}

// Keeps a change's record. If there's no room, a flush leaves it nothing to wait for.
fn Cache.hold(edit self, index: Size, take change: Held) {
  if @frames[index].held.size == max_held_per_block { @clean(index) }
  if @held_bytes + change.footprint() > @capacity * @disk.block_size {
    @flush()
  } else {
    @held_bytes += change.footprint()
    @frames[index].held.push_back(change)
  }
}

// The record, its marks and its old bytes, in memory.
fn Held.footprint(self) -> Int { 64 + 16 * @after.size + @undo.size }

fn Cache.stamp(edit self, index: Size) -> Mark {
  @changes += 1
  edit frame = @frames[index]
  frame.newest = @changes
  if not replace(edit frame.is_listed, true) { @touched.push(index) }
  Mark { frame: index, serial: @changes }
}

fn Cache.load(edit self, block: Block) -> Size {
  if @frame_of.get(block) is some(index) {
    @frames[index].was_used = true
    return index
  }

  index = @take_frame()
  @frames[index].bytes.clear()
  @disk.read(block, 0, @disk.block_size, edit @frames[index].bytes)
  @assign(index, block)
  index
}

fn Cache.assign(edit self, index: Size, block: Block) {
  @frames[index].block = block
  @frame_of[block] = index
}

// Returns a clean frame with no block. Once the cache is full, the clock algorithm picks one.
fn Cache.take_frame(edit self) -> Size {
  if @frames.size < @capacity {
    @frames.push(Frame { block: none, bytes: List.filled(@disk.block_size, u8(0)) })
    return @frames.size - 1
  }

  loop {
    index = @clock_hand
    @clock_hand = (index + 1) % @frames.size
    if replace(edit @frames[index].was_used, false) { continue }
    @clean(index)
    if @frames[index].block.take() is some(block) { @frame_of.swap_remove(block) }
    return index
  }
}

// Writes all of a frame's changes. It first cleans each frame that they wait for, so a block is
// written just once unless it's part of a cycle.
fn Cache.clean(edit self, target: Size) {
  if @frames[target].is_clean() { return }

  var stack: List<Size> = [target]
  while stack.last() is some(index) {
    @frames[index].is_being_cleaned = true
    match @settle(index) {
      none => {
        if not @frames[index].is_clean() { @write(index) }
        @frames[index].is_being_cleaned = false
        _ = stack.pop()
      }
      some(mark) if @frames[mark.frame].is_being_cleaned => @write_toward(mark)
      some(mark) => stack.push(mark.frame)
    }
  }
}

// Makes one write that a change needs, by following what it waits for back to a safe change.
fn Cache.write_toward(edit self, goal: Mark) {
  var wanted = goal
  while @settle(wanted.frame) is some(older)
      and @frames[wanted.frame].held[0].serial <= wanted.serial {
    wanted = older
  }

  @write(wanted.frame)
}

// Drops the records of a frame's changes that have become safe. If any are left, returns something
// that the first is waiting for.
fn Cache.settle(edit self, index: Size) -> Mark? {
  while @frames[index].held.first() is some(change) {
    if @blocker(change) is some(mark) { return mark }
    @held_bytes -= change.footprint()
    @frames[index].held.pop_front()
  }

  none
}

// Returns something that a change is still waiting for, or none if it's safe.
fn Cache.blocker(self, change: Held) -> Mark? {
  claim if result is none {
    every mark in change.after { @has_written(mark) }
  }

  claim if result is some(mark) { change.after.has(mark) and not @has_written(mark) }

  for mark in change.after {
    if not @is_on_disk(mark) { return mark }
  }

  none
}

spec fn Cache.has_written(self, mark: Mark) -> Bool {
  mark.serial == 0 or (mark.frame < @frames.size and mark.serial <= @frames[mark.frame].on_disk)
}

// Writes a frame's safe changes. The held ones are rolled back in the outgoing copy, and kept.
fn Cache.write(edit self, index: Size) {
  edit frame = @frames[index]
  block = frame.block else panic("a frame with changes has a block")
  if frame.held.is_empty() {
    @disk.write(block, frame.bytes)
    frame.on_disk = frame.newest
    return
  }

  @outgoing.clear()
  @outgoing.extend(frame.bytes)
  for position in reverse 0..frame.held.size {
    change = frame.held[position]
    @outgoing[change.at..change.at + change.undo.size].copy_from(change.undo)
  }

  @disk.write(block, @outgoing)
  frame.on_disk = frame.held[0].serial - 1
  @rollbacks += 1
}
