// A bounded write-back cache that orders its writes: the mechanism of soft updates.
//
// Each change to a block names the earlier changes that must reach the disk first, and also follows
// the earlier changes to its own block. So the disk always holds a version that the block once had
// in memory.
//
// A change has a rank, which is above those of the changes that it waits for, and no lower than
// those of its block's earlier ones. So blocks can wait for each other in a cycle, but changes
// can't. A cycle is broken by writing a block with its unsafe ranks rolled back. A block's changes
// of one rank are written together, so those of its lowest rank are never rolled back, and need no
// undo record. Most blocks have just the one rank.
//
// Messages are many, and each is seldom used twice in a row. So that they don't push directories
// and inodes out, they're read past the cache, and a new block leaves it at the next flush.

import ./disk { Block, Disk, Span, extend_padded }
import ./frame_table { FrameTable }
import ./held { Log, Wait }

pub type Rank = Int

// Stands for a block's changes up to a rank. It stays good after the block has left the cache,
// since only a clean frame is reused, and a frame's ranks only grow.
pub type Mark { frame: Size, rank: Rank }

// Waiting for this is waiting for nothing. A mount loads the superblock, so there is a frame 0.
pub const nothing = Mark { frame: 0, rank: 0 }

pub type Capacity = Size where it >= 1

// A rollback undoes all of a block's held changes, and a long cycle needs a rollback for each. So
// without this limit, a large cache could take quadratic time to flush.
const max_undos_per_block = 512

// It's empty, and joining it to another span gives that one.
const unchanged = Span { start: u16.max_value(), end: 0 }

type Frame {
  block: Block?,
  bytes: List<u8>,  // A new block's may stop short, and the rest of it is zeros.
  // Covers all that differs from the disk, or is none if anything may.
  changed: Span? = unchanged,
  on_disk: Rank = 0,  // The changes up to this rank have been written.
  oldest: Rank = 0,   // That of the first change that hasn't, or `newest` if all have.
  newest: Rank = 0,   // That of the last change.
  // The last wait for this frame that was recorded, which needn't be recorded again.
  awaited: Rank = 0,
  awaited_by: Size = 0,
  was_used: Bool = false,   // Since the clock hand last passed.
  is_new: Bool = false,     // Initialised since the last flush.
  is_listed: Bool = false,  // In `Cache.touched`.
  is_being_cleaned: Bool = false,
}

fn Frame.has_written(self, rank: Rank) -> Bool { rank <= @on_disk }

fn Frame.is_clean(self) -> Bool { @has_written(@newest) }

// Whether another frame is known to wait already for this one's changes up to a rank.
fn Frame.is_awaited(self, rank: Rank, by_frame: Size) -> Bool {
  @awaited_by == by_frame and rank <= @awaited
}

inline fn Frame.note_change(edit self, start: Size, end: Size) {
  if edit @changed is some(span) {
    span = Span { start: min(span.start, u16(start)), end: max(span.end, u16(end)) }
  }
}

// A change that has been made, and those that its maker said must reach the disk first.
pub spec data Change { mark: Mark, after: List<Mark> }

pub type Cache {
  pub readonly disk: Disk,
  pub readonly capacity: Capacity,
  // Half as many bytes as the blocks may take. The log has this much, and so does the name cache.
  pub readonly allowance: Int,
  pub readonly changes: Int = 0,
  pub readonly rollbacks: Int = 0,
  frames: List<Frame> = [],
  frame_of: FrameTable = FrameTable(),
  spare: List<Size> = [],    // The frames that have no block.
  touched: List<Size> = [],  // The frames that have been changed since the last flush.
  clock_hand: Size = 0,
  // Above every rank that has been written. Clean frames all start here, so ranks seldom differ.
  first_rank: Rank = 1,
  log: Log = Log(),
  outgoing: List<u8> = [],
  // Tests set this, since the usual order hides a flush that's missing between two changes.
  flushes_backward: Bool = false,
  pub readonly history: ProofOnly<List<Change>> = proof_only([]),
}
  // No change is written before what it waits for.
  claim every change in @history {
    if @has_written(change.mark) {
      every mark in change.after { @has_written(mark) }
    }
  }

  // It never holds more blocks than it may, nor half as many bytes of records.
  claim @frames.size <= @capacity and @touched.size <= @capacity
  claim @log.footprint() <= @allowance and 2 * @allowance <= @capacity * @disk.block_size

  // A frame's ranks are in order.
  claim @first_rank >= 1
  claim every frame in @frames {
    frame.on_disk < @first_rank
      and (frame.on_disk < frame.oldest <= frame.newest
        or frame.on_disk == frame.oldest == frame.newest)
  }

  // So are its waits, which hold back only changes that haven't been written. Each is for a lower
  // rank, so changes never wait in a cycle.
  claim @log.all_waits().size == @frames.size
  claim every index, waits in @log.all_waits() {
    every wait in waits {
      @frames[index].on_disk < wait.rank <= @frames[index].newest
        and @has_issued(wait.mark)
        and wait.mark.rank < wait.rank
    }
  }
  claim every waits in @log.all_waits() {
    every j in 0..waits.size {
      every i in 0..j { waits[i].rank <= waits[j].rank }
    }
  }

  // The log has each wait that isn't over, and the one that a frame says has been recorded.
  claim every change in @history {
    @has_issued(change.mark) and every mark in change.after { @is_seen_to(change.mark, mark) }
  }
  claim every index, frame in @frames {
    frame.has_written(frame.awaited)
      or (frame.awaited_by < @frames.size
        and holds_back(@log.all_waits()[frame.awaited_by], @frames[frame.awaited_by].newest, Mark {
          frame: index,
          rank: frame.awaited,
        }))
  }

  // A flush will find each frame that has changes, just once.
  claim every index, frame in @frames {
    (frame.is_listed or frame.is_clean()) and frame.is_listed == @touched.has(index)
  }
  claim every index in @touched { index < @frames.size }
  claim every j in 0..@touched.size {
    every i in 0..j { @touched[i] != @touched[j] }
  }
  claim @touched.size == @frames.count(frame => frame.is_listed)

  // The table and the frames agree, so no block is in two frames.
  claim every block, index in @frame_of.frames {
    0 <= index < @frames.size and @frames[index].block == block
  }
  claim every index, frame in @frames {
    if frame.block is some(block) {
      @frame_of.frames.get(block) == index
    } else {
      frame.is_clean() and not frame.is_new
    }
  }
  claim every index in @spare { index < @frames.size and @frames[index].block is none }
  claim every j in 0..@spare.size {
    every i in 0..j { @spare[i] != @spare[j] }
  }

pub spec fn Cache.has_written(self, mark: Mark) -> Bool {
  mark.frame < @frames.size and mark.rank <= @frames[mark.frame].on_disk
}

spec fn Cache.has_issued(self, mark: Mark) -> Bool {
  mark.frame < @frames.size and mark.rank <= @frames[mark.frame].newest
}

// Whether a change can't reach the disk before `mark` does. It can't be written without its frame's
// earlier changes, so it needn't wait for those, or again for what they wait for.
spec fn Cache.is_seen_to(self, change: Mark, mark: Mark) -> Bool {
  @has_written(mark)
    or (mark.frame == change.frame and mark.rank <= change.rank)
    or (change.frame < @log.all_waits().size
      and holds_back(@log.all_waits()[change.frame], change.rank, mark))
}

// Whether a change to a frame needs a record of its own to wait for `mark`.
spec fn Cache.is_new_wait(self, index: Size, mark: Mark) -> Bool {
  mark.frame != index
    and mark.frame < @frames.size
    and not @has_written(mark)
    and not @frames[mark.frame].is_awaited(mark.rank, index)
}

// Whether one of a frame's waits holds back its changes of this rank until `mark` is written.
spec fn holds_back(waits: [Wait], rank: Rank, mark: Mark) -> Bool {
  any wait in waits {
    wait.rank <= rank and wait.mark.frame == mark.frame and mark.rank <= wait.mark.rank
  }
}

spec fn Cache.has_block(self, index: Size) -> Bool {
  index < @frames.size and @frames[index].block is not none
}

// Whether a frame has no block, and has been taken from among the spare ones.
spec fn Cache.is_taken(self, index: Int) -> Bool {
  0 <= index < @frames.size and @frames[index].block is none and not @spare.has(index)
}

// Whether the same changes have been made, and any that had been written still are.
pub spec fn Cache.has_same_changes(self, before: Cache) -> Bool {
  @history == before.history and @has_gone_on_from(before)
}

pub spec fn Cache.has_gone_on_from(self, before: Cache) -> Bool {
  @frames.size >= before.frames.size and every index, frame in before.frames {
    frame.on_disk <= @frames[index].on_disk and frame.newest <= @frames[index].newest
  }
}

// Whether nothing has happened but writes.
spec fn Cache.has_only_written(self, before: Cache) -> Bool {
  @has_same_changes(before)
    and @frames.size == before.frames.size
    and identical(@frame_of, before.frame_of)
    and @spare == before.spare
    and every index, frame in @frames {
      frame.block == before.frames[index].block and frame.newest == before.frames[index].newest
    }
}

spec fn Cache.is_all_clean(self) -> Bool {
  every frame in @frames { frame.is_clean() }
}

// Whether one change has been made, which `mark` stands for.
pub spec fn Cache.has_made(self, before: Cache, mark: Mark, after: [Mark]) -> Bool {
  @history == before.history + [Change { mark, after }] and not @has_written(mark)
}

// The cache holds up to `capacity` blocks, and half as many bytes of held changes.
pub fn Cache.new(take disk: Disk, capacity: Capacity) -> Cache {
  Cache { capacity, allowance: capacity.saturating_mul(disk.block_size / 2), disk }
}

pub fn Cache.cut_power_after(edit self, writes: Size) { @disk.cut_power_after(writes) }

// Loses all that hasn't been written.
pub fn Cache.into_disk(take self) -> Disk { take @disk }

// Shows `look` a block with all its changes so far.
pub inline fn Cache.read<R: Owned>(edit self, block: Block, look: fn([u8]) -> R) -> R {
  index = @load(block)
  @frames[index].bytes.grow_to(@disk.block_size, 0)
  look(@frames[index].bytes)
}

// Adds a block's bytes from `start` up to `end` to `out`, without bringing it into the cache.
pub fn Cache.copy_out(edit self, block: Block, start: Size, end: Size, edit out: List<u8>) {
  match @frame_of.find(block) {
    some(index) => extend_padded(edit out, @frames[index].bytes, start, end)
    none => @disk.read(block, start, end, edit out)
  }
}

// Says that part of a block will soon be read. It only affects speed.
pub inline fn Cache.prefetch(self, block: Block, at: Size) {
  if @frame_of.find(block) is some(index) { @frames[index].bytes.prefetch(at) }
}

// Puts `bytes` into a block at offset `at`. They won't reach the disk until all of `after` has.
pub fn Cache.change(edit self, block: Block, at: Size, bytes: [u8], after: [Mark] = []) -> Mark {
  require at + bytes.size <= @disk.block_size
  claim if succeeds { @has_made(old self, result, after) }

  index = @begin_change(block, at, at + bytes.size, after)
  edit target = @frames[index].bytes
  if at == target.size {
    target.extend(bytes)
  } else {
    target.grow_to(at + bytes.size, 0)
    target[at..at + bytes.size].copy_from(bytes)
  }

  @history = proof_only(@history + [Change { mark: @mark(index), after }])
  @mark(index)
}

// Does the same by letting `update` edit the block's bytes from `start` up to `end`. It's given no
// others, since only those are saved for a rollback and copied by a write.
pub inline fn Cache.edit_block(
  edit self,
  block: Block,
  start: Size,
  end: Size,
  after: [Mark],
  update: fn(edit [u8]),
) -> Mark {
  require start <= end <= @disk.block_size
  claim if succeeds { @has_made(old self, result, after) }

  index = @begin_change(block, start, end, after)
  @frames[index].bytes.grow_to(@disk.block_size, 0)
  update(edit @frames[index].bytes[start..end])
  @history = proof_only(@history + [Change { mark: @mark(index), after }])
  @mark(index)
}

// Fills a newly allocated block with `bytes` and then zeros, without reading it first.
pub fn Cache.initialise(edit self, block: Block, bytes: [u8]) -> Mark {
  require bytes.size <= @disk.block_size
  claim if succeeds { @has_made(old self, result, []) }

  index = @frame_of.find(block) else {
    taken = @take_frame()
    @assign(taken, block)
    taken
  }

  if @log.first_wait(index) is not none { panic("a block was reused while it had changes waiting") }
  @frames[index].bytes.clear()
  @frames[index].bytes.extend(bytes)
  @frames[index].is_new = true
  @frames[index].changed = none
  @stamp(index, 0)
  @history = proof_only(@history + [Change { mark: @mark(index), after: [] }])
  @mark(index)
}

// Returns a mark for all the changes to a block so far.
pub fn Cache.latest(self, block: Block) -> Mark { @mark(@frame_of.find(block) else return nothing) }

pub fn Cache.is_on_disk(self, mark: Mark) -> Bool {
  claim result == @has_written(mark)

  @frames[mark.frame].has_written(mark.rank)
}

// Writes every change.
pub fn Cache.flush(edit self) {
  claim @has_same_changes(old self)
  claim if succeeds {
    every change in @history { @has_written(change.mark) }
  }

  @clean_all()
  while @touched.pop() is some(index) {
    invariant @has_same_changes(old self) and @is_all_clean()

    @frames[index].is_listed = false
    if @frames[index].is_new {
      @vacate(index)
      @spare.push(index)
    }
  }
}

fn Cache.clean_all(edit self) {
  claim @has_only_written(old self)
  claim if succeeds { @is_all_clean() }

  if @flushes_backward { @touched.reverse() }
  spec listed = @touched
  for position in 0..@touched.size {
    invariant @has_only_written(old self) and @touched == listed
    invariant every index in listed[..position] { @frames[index].is_clean() }

    @clean(@touched[position])
  }
}

inline fn Cache.mark(self, index: Size) -> Mark {
  Mark { frame: index, rank: @frames[index].newest }
}

// Ranks and records a change that's about to be made, and returns its frame.
inline fn Cache.begin_change(
  edit self,
  block: Block,
  start: Size,
  end: Size,
  after: [Mark],
) -> Size {
  proved require start <= end
  claim @has_same_changes(old self)
  claim if succeeds {
    @frame_of.frames.get(block) == result and @is_ready(result, after)
  }

  index = @load(block)
  if @blocker(index, after) is not none or @frames[index].oldest < @frames[index].newest {
    @hold(index, start, end, after)
  } else {
    @stamp(index, 0)
  }

  @frames[index].note_change(start, end)
  index
}

// Whether a frame's next change has a rank, and can't be written before any of `after`.
spec fn Cache.is_ready(self, index: Size, after: [Mark]) -> Bool {
  index < @frames.size
    and not @frames[index].is_clean()
    and every mark in after { @is_seen_to(@mark(index), mark) }
}

// Keeps a change's records. If there's no room, writing everything leaves it nothing to wait for.
fn Cache.hold(edit self, index: Size, start: Size, end: Size, after: [Mark]) {
  proved require @has_block(index) and start <= end
  claim @has_same_changes(old self) and identical(@frame_of, old @frame_of)
  claim if succeeds { @is_ready(index, after) }

  if @log.undo_count(index) == max_undos_per_block { @clean(index) }
  if @log.footprint() + held.footprint(after.size, end - start) > @allowance { @clean_all() }

  @stamp(index, @rank_above(index, after))
  @record_waits(index, after)
  frame = @frames[index]
  if frame.oldest < frame.newest { @log.add_undo(index, frame.newest, frame.bytes, start, end) }
}

// Returns a rank that's above all those that a change to a frame has to wait for.
inline fn Cache.rank_above(self, index: Size, after: [Mark]) -> Rank {
  claim every mark in after {
    @has_issued(mark) and (mark.rank < result or not @is_new_wait(index, mark))
  }

  var lowest = 0
  for mark in after {
    if @is_blocking(index, mark) { lowest = max(lowest, mark.rank + 1) }
  }

  lowest
}

// Holds back a frame's newest changes, and all that follow them, until `after` has been written.
inline fn Cache.record_waits(edit self, index: Size, after: [Mark]) {
  spec has_nothing_to_add = every mark in after { not (old self).is_new_wait(index, mark) }
  spec most = (old @log).footprint()
    + if has_nothing_to_add { 0 } else { after.size * held.record_footprint }
  proved require @is_ready(index, []) and most <= @allowance
  proved require every mark in after {
    @has_issued(mark) and (mark.rank < @frames[index].newest or not @is_new_wait(index, mark))
  }

  claim @has_only_written(old self) and @frames[index].oldest == (old @frames)[index].oldest
  claim @is_ready(index, after) and @log.footprint() <= most

  for done, mark in after {
    invariant @has_only_written(old self) and @frames[index].oldest == (old @frames)[index].oldest
    invariant @is_ready(index, after[..done])
    invariant every other in after {
      (old self).is_new_wait(index, other) or not @is_new_wait(index, other)
    }

    invariant @log.footprint()
      <= (old @log).footprint() + if has_nothing_to_add { 0 } else { done * held.record_footprint }

    if @is_blocking(index, mark) { @record_wait(index, mark) }
  }
}

inline fn Cache.record_wait(edit self, index: Size, mark: Mark) {
  proved require @is_ready(index, []) and @log.footprint() + held.record_footprint <= @allowance
  proved require @has_issued(mark)
    and mark.rank < @frames[index].newest
    and @is_new_wait(index, mark)
  spec before = (old @frames)[mark.frame]
  spec wait = Wait { rank: (old @frames)[index].newest, mark }
  claim @has_only_written(old self)
    and @log.footprint() == (old @log).footprint() + held.record_footprint
  claim @frames == (old @frames).with_item_at(mark.frame, Frame {
    ..before,
    awaited: mark.rank,
    awaited_by: index,
  })

  claim @log.all_waits()[index] == (old @log).all_waits()[index] + [wait]

  @log.add_wait(index, Wait { rank: @frames[index].newest, mark })
  (@frames[mark.frame].awaited, @frames[mark.frame].awaited_by) = (mark.rank, index)
}

// Gives a frame's next change the lowest rank that it can have, but at least `lowest`.
inline fn Cache.stamp(edit self, index: Size, lowest: Rank) {
  proved require @has_block(index)
  spec before = (old @frames)[index]
  claim @has_same_changes(old self)
    and identical(@frame_of, old @frame_of)
    and identical(@log, old @log)
  claim @frames.size == old @frames.size
    and @is_ready(index, [])
    and @frames[index].newest >= lowest
  claim @frames[index].oldest
    == if before.is_clean() { @frames[index].newest } else { before.oldest }
  claim @frames == (old @frames).with_item_at(index, Frame {
    ..before,
    oldest: @frames[index].oldest,
    newest: @frames[index].newest,
    is_listed: true,
  })

  @changes += 1
  edit frame = @frames[index]
  if frame.is_clean() {
    frame.newest = max(@first_rank, lowest)
    frame.oldest = frame.newest
    if not replace(edit frame.is_listed, true) { @touched.push(index) }
  } else {
    frame.newest = max(frame.newest, lowest)
  }
}

inline fn Cache.load(edit self, block: Block) -> Size {
  claim @has_same_changes(old self)
  claim if succeeds { @frame_of.frames.get(block) == result }

  index = @frame_of.find(block) else return @fetch(block)
  @frames[index].was_used = true
  index
}

fn Cache.fetch(edit self, block: Block) -> Size {
  proved require not @frame_of.frames.has(block)
  claim @has_same_changes(old self)
  claim if succeeds { @frame_of.frames.get(block) == result }

  index = @take_frame()
  @frames[index].bytes.clear()
  @disk.read(block, 0, @disk.block_size, edit @frames[index].bytes)
  @assign(index, block)
  index
}

fn Cache.assign(edit self, index: Size, block: Block) {
  proved require @is_taken(index) and not @frame_of.frames.has(block)
  claim @has_same_changes(old self) and @frame_of.frames.get(block) == index

  @frames[index].block = block
  @frame_of.add(block, index)
}

// Returns a clean frame with no block. Once the cache is full, the clock algorithm picks one.
fn Cache.take_frame(edit self) -> Size {
  claim @has_same_changes(old self)
  claim if succeeds { @is_taken(result) }
  claim every block, _ in @frame_of.frames { (old @frame_of.frames).has(block) }

  if @spare.pop() is some(index) { return index }
  if @frames.size < @capacity {
    var bytes = List<u8>()
    bytes.reserve_exact(@disk.block_size)
    @frames.push(Frame { block: none, bytes })
    @log.add_frame()
    return @frames.size - 1
  }

  loop {
    invariant @has_only_written(old self)

    index = @clock_hand
    @clock_hand = if index + 1 < @frames.size { index + 1 } else { 0 }
    if replace(edit @frames[index].was_used, false) { continue }
    @clean(index)
    @vacate(index)
    return index
  }
}

// Takes a clean frame's block away.
fn Cache.vacate(edit self, index: Size) {
  proved require index < @frames.size and @frames[index].is_clean()
  claim if (old self).is_all_clean() { @is_all_clean() }
  claim @has_same_changes(old self)
  claim index < @frames.size and @frames[index].block is none and @spare == old @spare
  claim every block, _ in @frame_of.frames { (old @frame_of.frames).has(block) }

  edit frame = @frames[index]
  if frame.block is some(block) { @frame_of.remove(block, index) }
  (frame.block, frame.is_new, frame.was_used) = (none, false, false)
}

// Writes all of a frame's changes. It first cleans each frame that they wait for, so a block is
// written just once unless it's part of a cycle.
fn Cache.clean(edit self, target: Size) {
  claim @has_only_written(old self) and @touched == old @touched
  claim if succeeds { target < @frames.size and @frames[target].is_clean() }

  if @frames[target].is_clean() { return }
  if @settle(target) is none { return @write(target) }

  var stack: List<Size> = [target]
  while stack.last() is some(index) {
    invariant @has_only_written(old self) and @touched == old @touched
    invariant stack.first() == target or @frames[target].is_clean()

    @frames[index].is_being_cleaned = true
    match @settle(index)?.mark {
      none => {
        if not @frames[index].is_clean() { @write(index) }
        @frames[index].is_being_cleaned = false
        _ = stack.pop()
      }
      some(mark) if @frames[mark.frame].is_being_cleaned => @write_toward(mark)
      some(mark) => stack.push(mark.frame)
    }
  }
}

// Makes one write that a change needs, by following what it waits for back to a safe change.
fn Cache.write_toward(edit self, goal: Mark) {
  claim @has_only_written(old self) and @touched == old @touched

  var wanted = goal
  while @settle(wanted.frame) is some(wait) {
    invariant @has_only_written(old self) and @touched == old @touched

    if wait.rank > wanted.rank { return @write_below(wanted.frame, wait.rank) }
    wanted = wait.mark
  }

  @write(wanted.frame)
}

// Drops a frame's waits that are over, and returns the first that isn't.
inline fn Cache.settle(edit self, index: Size) -> Wait? {
  claim @has_only_written(old self) and @frames == old @frames
  claim index < @frames.size and result == @log.all_waits()[index].first()
  claim if result is some(wait) { not @has_written(wait.mark) }

  while @log.first_wait(index) is some(wait) {
    invariant @has_only_written(old self) and @frames == old @frames

    if not @is_on_disk(wait.mark) { return wait }
    @log.drop_first_wait(index)
  }

  none
}

// Returns something new that a change to a frame has to wait for, or none if there's nothing.
inline fn Cache.blocker(self, index: Size, after: [Mark]) -> Mark? {
  proved require index < @frames.size
  claim if result is none {
    every mark in after { @is_seen_to(@mark(index), mark) }
  }

  claim if result is some(mark) { after.has(mark) and @is_new_wait(index, mark) }

  for mark in after {
    if @is_blocking(index, mark) { return mark }
  }

  none
}

inline fn Cache.is_blocking(self, index: Size, mark: Mark) -> Bool {
  claim @has_issued(mark) and result == @is_new_wait(index, mark)

  other = @frames[mark.frame]
  if mark.rank > other.newest { panic("a mark stands for changes that this cache has made") }
  not other.has_written(mark.rank)
    and not other.is_awaited(mark.rank, index)
    and mark.frame != index
}

// Writes a frame that has nothing left to wait for.
fn Cache.write(edit self, index: Size) {
  proved require index < @frames.size and @log.all_waits()[index].is_empty()
  claim @has_only_written(old self)
  claim if succeeds { @frames[index].is_clean() }

  edit frame = @frames[index]
  @disk.write(
    frame.block else panic("a frame with changes has a block"),
    frame.bytes,
    frame.changed,
  )
  (frame.on_disk, frame.oldest) = (frame.newest, frame.newest)
  frame.changed = unchanged
  @first_rank = max(@first_rank, frame.newest + 1)
  @log.drop_undos(index)
}

// Writes a frame's changes below a rank. The others are rolled back in the outgoing copy, and kept.
fn Cache.write_below(edit self, index: Size, rank: Rank) {
  require @frames[index].oldest < rank
  proved require index < @frames.size and @log.all_waits()[index].first()?.rank == rank
  claim @has_only_written(old self)

  edit frame = @frames[index]
  @outgoing.clear()
  extend_padded(edit @outgoing, frame.bytes, 0, @disk.block_size)
  @log.roll_back(index, rank, edit @outgoing)
  @disk.write(frame.block else panic("a frame with changes has a block"), @outgoing, frame.changed)
  (frame.on_disk, frame.oldest) = (rank - 1, rank)
  @first_rank = max(@first_rank, rank)
  @rollbacks += 1
}
