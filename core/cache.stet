// A bounded write-back cache that orders its writes: the mechanism of soft updates.
//
// Each change to a block names the earlier changes that must reach the disk first, and also follows
// the earlier changes to its own block. So the disk always holds a version that the block once had
// in memory. Blocks can wait for each other in a cycle, but changes can't, since a change only
// waits for older ones. A cycle is broken by writing a block with its unsafe changes rolled back.
//
// Messages are many, and each is seldom used twice in a row. So that they don't push directories
// and inodes out, they're read past the cache, and a new block leaves it at the next flush.

import hint
import ./disk { Block, Disk, Span, extend_padded }
import ./frame_table { FrameTable }

// Stands for a change, and for all the earlier ones to its block. It stays good after the block has
// left the cache, since only a clean frame is reused, and serial numbers only grow.
pub type Mark { frame: Size, serial: Int }

// Waiting for this is waiting for nothing.
pub const nothing = Mark { frame: 0, serial: 0 }

pub type Capacity = Size where it >= 1

// A rollback undoes all of a block's held changes, and a long cycle needs a rollback for each. So
// without this limit, a large cache could take quadratic time to flush.
const max_held_per_block = 1024

// A change that may have to be rolled back, because it or an earlier one to its block is waiting.
// Other changes need no record.
data Held { serial: Int, after: List<Mark>, at: Size, undo: List<u8> }

// It's empty, and joining it to another span gives that one.
const unchanged = Span { start: u16.max_value(), end: 0 }

type Frame {
  block: Block?,
  bytes: List<u8>,             // A new block's may stop short, and the rest of it is zeros.
  changed: Span? = unchanged,  // Covers all that differs from the disk, or none if anything may.
  held: Deque<Held> = Deque(),
  newest: Int = 0,          // The serial number of the last change.
  on_disk: Int = 0,         // The changes up to this serial number have been written.
  was_used: Bool = false,   // Since the clock hand last passed.
  is_new: Bool = false,     // Initialised since the last flush.
  is_listed: Bool = false,  // In `Cache.touched`.
  is_being_cleaned: Bool = false,
}

fn Frame.is_clean(self) -> Bool { @newest <= @on_disk }

fn Frame.note_change(edit self, start: Size, end: Size) {
  if edit @changed is some(span) {
    span = Span { start: min(span.start, u16(start)), end: max(span.end, u16(end)) }
  }
}

pub type Cache {
  pub disk: Disk,
  pub readonly capacity: Capacity,
  pub readonly changes: Int = 0,  // Also the last serial number.
  pub readonly rollbacks: Int = 0,
  frames: List<Frame> = [],
  frame_of: FrameTable = FrameTable(),
  spare: List<Size> = [],    // The frames that have no block.
  touched: List<Size> = [],  // The frames that have been changed since the last flush.
  clock_hand: Size = 0,
  held_bytes: Int = 0,
  outgoing: List<u8> = [],
}

// The cache holds up to `capacity` blocks, and as many bytes again of held changes.
pub fn Cache.new(take disk: Disk, capacity: Capacity) -> Cache { Cache { disk, capacity } }

// Shows `look` a block with all its changes so far.
pub inline fn Cache.read<R: Owned>(edit self, block: Block, look: fn([u8]) -> R) -> R {
  index = @load(block)
  @frames[index].bytes.grow_to(@disk.block_size, 0)
  look(@frames[index].bytes)
}

// Adds a block's bytes from `start` up to `end` to `out`, without bringing it into the cache.
pub fn Cache.copy_out(edit self, block: Block, start: Size, end: Size, edit out: List<u8>) {
  match @frame_of.find(block) {
    some(index) => extend_padded(edit out, @frames[index].bytes, start, end)
    none => @disk.read(block, start, end, edit out)
  }
}

// Puts `bytes` into a block at offset `at`. They won't reach the disk until all of `after` has.
pub fn Cache.change(edit self, block: Block, at: Size, bytes: [u8], after: [Mark] = []) -> Mark {
  require at + bytes.size <= @disk.block_size

  index = @load(block)
  waits = after.filter(mark => mark.frame != index and not @is_on_disk(mark))
  if not waits.is_empty() or not @frames[index].held.is_empty() {
    var undo = List<u8>()
    extend_padded(edit undo, @frames[index].bytes, at, at + bytes.size)
    @hold(index, Held { serial: @changes + 1, after: waits, at, undo })
  }

  @frames[index].note_change(at, at + bytes.size)
  edit target = @frames[index].bytes
  if at == target.size {
    target.extend(bytes)
  } else {
    target.grow_to(at + bytes.size, 0)
    target[at..at + bytes.size].copy_from(bytes)
  }

  @stamp(index)
}

// Fills a newly allocated block with `bytes` and then zeros, without reading it first.
pub fn Cache.initialise(edit self, block: Block, bytes: [u8]) -> Mark {
  require bytes.size <= @disk.block_size

  index = @frame_of.find(block) else { @take_frame(block) }
  if not @frames[index].held.is_empty() { panic("a block was reused while it had changes waiting") }
  @frames[index].bytes.clear()
  @frames[index].bytes.extend(bytes)
  @frames[index].is_new = true
  @frames[index].changed = none
  @stamp(index)
}

// Returns a mark for all the changes to a block so far.
pub fn Cache.latest(self, block: Block) -> Mark {
  index = @frame_of.find(block) else return nothing
  Mark { frame: index, serial: @frames[index].newest }
}

pub fn Cache.is_on_disk(self, mark: Mark) -> Bool {
  mark.serial == 0 or mark.serial <= @frames[mark.frame].on_disk
}

// Writes every change.
pub fn Cache.flush(edit self) {
  @clean_all()
  while @touched.pop() is some(index) {
    @frames[index].is_listed = false
    if @frames[index].is_new {
      @vacate(index)
      @spare.push(index)
    }
  }
}

fn Cache.clean_all(edit self) {
  for position in 0..@touched.size { @clean(@touched[position]) }
}

// Keeps a change's record. If there's no room, a flush leaves it nothing to wait for.
fn Cache.hold(edit self, index: Size, take change: Held) {
  if @frames[index].held.size == max_held_per_block { @clean(index) }
  if @held_bytes + change.footprint() > @capacity * @disk.block_size {
    @clean_all()
  } else {
    @held_bytes += change.footprint()
    @frames[index].held.push_back(change)
  }
}

// The record, its marks and its old bytes, in memory.
fn Held.footprint(self) -> Int { 64 + 16 * @after.size + @undo.size }

fn Cache.stamp(edit self, index: Size) -> Mark {
  @changes += 1
  edit frame = @frames[index]
  frame.newest = @changes
  if not replace(edit frame.is_listed, true) { @touched.push(index) }
  Mark { frame: index, serial: @changes }
}

inline fn Cache.load(edit self, block: Block) -> Size {
  index = @frame_of.find(block) else return @fetch(block)
  @frames[index].was_used = true
  index
}

fn Cache.fetch(edit self, block: Block) -> Size {
  hint.no_inline()

  index = @take_frame(block)
  @frames[index].bytes.clear()
  @disk.read(block, 0, @disk.block_size, edit @frames[index].bytes)
  index
}

// Gives a block a clean frame, whose bytes the caller has to set.
fn Cache.take_frame(edit self, block: Block) -> Size {
  index = @spare.pop() else { @make_spare() }
  @frames[index].block = block
  @frame_of.add(block, index)
  index
}

// Returns a clean frame with no block. Once the cache is full, the clock algorithm picks one.
fn Cache.make_spare(edit self) -> Size {
  if @frames.size < @capacity {
    var bytes = List<u8>()
    bytes.reserve_exact(@disk.block_size)
    @frames.push(Frame { block: none, bytes })
    return @frames.size - 1
  }

  loop {
    index = @clock_hand
    @clock_hand = if index + 1 < @frames.size { index + 1 } else { 0 }
    if replace(edit @frames[index].was_used, false) { continue }
    @clean(index)
    @vacate(index)
    return index
  }
}

// Takes a clean frame's block away.
fn Cache.vacate(edit self, index: Size) {
  @frame_of.remove(index)
  edit frame = @frames[index]
  (frame.block, frame.is_new, frame.was_used) = (none, false, false)
}

// Writes all of a frame's changes. It first cleans each frame that they wait for, so a block is
// written just once unless it's part of a cycle.
fn Cache.clean(edit self, target: Size) {
  if @frames[target].is_clean() { return }

  var stack: List<Size> = [target]
  while stack.last() is some(index) {
    @frames[index].is_being_cleaned = true
    match @settle(index) {
      none => {
        if not @frames[index].is_clean() { @write(index) }
        @frames[index].is_being_cleaned = false
        _ = stack.pop()
      }
      some(mark) if @frames[mark.frame].is_being_cleaned => @write_toward(mark)
      some(mark) => stack.push(mark.frame)
    }
  }
}

// Makes one write that a change needs, by following what it waits for back to a safe change.
fn Cache.write_toward(edit self, goal: Mark) {
  var wanted = goal
  while @settle(wanted.frame) is some(older)
      and @frames[wanted.frame].held[0].serial <= wanted.serial {
    wanted = older
  }

  @write(wanted.frame)
}

// Drops the records of a frame's changes that have become safe. If any are left, returns something
// that the first is waiting for.
fn Cache.settle(edit self, index: Size) -> Mark? {
  while @frames[index].held.first() is some(change) {
    if @blocker(change) is some(mark) { return mark }
    @held_bytes -= change.footprint()
    @frames[index].held.pop_front()
  }

  none
}

// Returns something that a change is still waiting for, or none if it's safe.
fn Cache.blocker(self, change: Held) -> Mark? {
  tested claim if result is none {
    every mark in change.after { @has_written(mark) }
  }

  tested claim if result is some(mark) { change.after.has(mark) and not @has_written(mark) }

  for mark in change.after {
    if not @is_on_disk(mark) { return mark }
  }

  none
}

spec fn Cache.has_written(self, mark: Mark) -> Bool {
  mark.serial == 0 or (mark.frame < @frames.size and mark.serial <= @frames[mark.frame].on_disk)
}

// Writes a frame's safe changes. The held ones are rolled back in the outgoing copy, and kept.
fn Cache.write(edit self, index: Size) {
  edit frame = @frames[index]
  block = frame.block else panic("a frame with changes has a block")
  if frame.held.is_empty() {
    @disk.write(block, frame.bytes, frame.changed)
    frame.on_disk = frame.newest
    frame.changed = unchanged
    return
  }

  @outgoing.clear()
  @outgoing.extend(frame.bytes)
  for position in reverse 0..frame.held.size {
    change = frame.held[position]
    @outgoing[change.at..change.at + change.undo.size].copy_from(change.undo)
  }

  @disk.write(block, @outgoing, frame.changed)
  frame.on_disk = frame.held[0].serial - 1
  @rollbacks += 1
}
