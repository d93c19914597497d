// A bounded write-back cache that orders its writes: the mechanism of soft updates.
//
// Each change to a block names the earlier changes that must reach the disk first, and also follows
// the earlier changes to its own block. So the disk always holds a version that the block once had
// in memory.
//
// A change has a rank, which is above those of the changes that it waits for, and no lower than
// those of its block's earlier ones. So blocks can wait for each other in a cycle, but changes
// can't. A cycle is broken by writing a block with its unsafe ranks rolled back. A block's changes
// of one rank are written together, so those of its lowest rank are never rolled back, and need no
// undo record. Most blocks have just the one rank.
//
// Messages are many, and each is seldom used twice in a row. So that they don't push directories
// and inodes out, they're read past the cache, and a new block leaves it at the next flush.
//
// The claims below the type Cache hold after every write. specs/cache.stet defines their words.

part specs/cache

import ./disk { Block, Disk, Span, covers, extend_padded, with_zeros }
import ./frame_table { FrameTable }
import ./held { Log, Wait, patched }
import ./specs/versions { Trace, Versions }

pub type Rank = Int

// Stands for a block's changes up to a rank. It stays good after the block has left the cache,
// since only a clean frame is reused, and a frame's ranks only grow.
pub type Mark { frame: Size, rank: Rank }

// Waiting for this is waiting for nothing. A mount loads the superblock, so there is a frame 0.
pub const nothing = Mark { frame: 0, rank: 0 }

pub type Capacity = Size where it >= 1

// A rollback undoes all of a block's held changes, and a long cycle needs a rollback for each. So
// without this limit, a large cache could take quadratic time to flush.
const max_undos_per_block = 512

// It's empty, and joining it to another span gives that one.
const unchanged = Span { start: u16.max_value(), end: 0 }

type Frame {
  block: Block?,
  bytes: List<u8>,  // A new block's may stop short, and the rest of it is zeros.
  // Covers all that differs from the disk, or is none if anything may.
  changed: Span? = unchanged,
  on_disk: Rank = 0,  // The changes up to this rank have been written.
  oldest: Rank = 0,   // That of the first change that hasn't, or `newest` if all have.
  newest: Rank = 0,   // That of the last change.
  // The last wait for this frame that was recorded, which needn't be recorded again.
  awaited: Rank = 0,
  awaited_by: Size = 0,
  was_used: Bool = false,   // Since the clock hand last passed.
  is_new: Bool = false,     // Initialised since the last flush.
  is_listed: Bool = false,  // In `Cache.touched`.
  is_being_cleaned: Bool = false,
}

fn Frame.has_written(self, rank: Rank) -> Bool { rank <= @on_disk }

fn Frame.is_clean(self) -> Bool { @has_written(@newest) }

// Whether another frame is known to wait already for this one's changes up to a rank.
fn Frame.is_awaited(self, rank: Rank, by_frame: Size) -> Bool {
  @awaited_by == by_frame and rank <= @awaited
}

// A change that has been made, with the whole block as it left it, and the changes that its maker
// said must reach the disk first.
pub spec data Change { block: Block, contents: List<u8>, mark: Mark, after: List<Mark> }

pub type Cache {
  pub readonly disk: Disk,
  pub readonly capacity: Capacity,
  // Half as many bytes as the blocks may take. The log has this much, and so does the name cache.
  pub readonly allowance: Int,
  pub readonly changes: Int = 0,
  pub readonly rollbacks: Int = 0,
  looks: Int = 0,  // At what a frame waits for. This is the work of choosing what to write.
  frames: List<Frame> = [],
  frame_of: FrameTable = FrameTable(),
  spare: List<Size> = [],    // The frames that have no block.
  touched: List<Size> = [],  // The frames that have been changed since the last flush.
  clock_hand: Size = 0,
  // Above every rank that has been written. Clean frames all start here, so ranks seldom differ.
  first_rank: Rank = 1,
  log: Log = Log(),
  outgoing: List<u8> = [],
  // Tests set this, since the usual order hides a flush that's missing between two changes.
  flushes_backward: Bool = false,
  pub readonly history: ProofOnly<List<Change>> = proof_only([]),
  pub readonly original: ProofOnly<Disk>,  // As it was before the first change.
}
  // No change is written before what it waits for.
  claim every change in @history {
    if @has_written(change.mark) {
      every mark in change.after { @has_written(mark) }
    }
  }

  // A block's changes are written in the order that they were made.
  claim every j, later in @history {
    every i in 0..j {
      earlier = @history[i]
      earlier.block != later.block or @is_written_by(earlier.mark, later.mark)
    }
  }

  // It never holds more blocks than it may, nor half as many bytes of records.
  claim @frames.size <= @capacity and @touched.size <= @capacity
  claim @log.footprint() <= @allowance and 2 * @allowance <= @capacity * @disk.block_size

  // A frame's ranks are in order.
  claim @first_rank >= 1
  claim every frame in @frames {
    0 <= frame.on_disk < @first_rank
      and (frame.on_disk < frame.oldest <= frame.newest
        or frame.on_disk == frame.oldest == frame.newest)
  }

  // So are its waits, which hold back only changes that haven't been written. Each is for a lower
  // rank, so changes never wait in a cycle.
  claim @log.all_waits().size == @frames.size
  claim every index, waits in @log.all_waits() {
    every wait in waits {
      @frames[index].on_disk < wait.rank <= @frames[index].newest
        and @has_issued(wait.mark)
        and wait.mark.rank < wait.rank
    }
  }
  claim every waits in @log.all_waits() {
    every j in 0..waits.size {
      every i in 0..j { waits[i].rank <= waits[j].rank }
    }
  }

  // The log has each wait that isn't over, and the one that a frame says has been recorded.
  claim every change in @history {
    @has_issued(change.mark) and every mark in change.after { @is_seen_to(change.mark, mark) }
  }
  claim every index, frame in @frames {
    frame.has_written(frame.awaited)
      or (frame.awaited_by < @frames.size
        and holds_back(@log.all_waits()[frame.awaited_by], @frames[frame.awaited_by].newest, Mark {
          frame: index,
          rank: frame.awaited,
        }))
  }

  // A flush will find each frame that has changes, just once.
  claim every index, frame in @frames {
    (frame.is_listed or frame.is_clean()) and frame.is_listed == @touched.has(index)
  }
  claim every index in @touched { index < @frames.size }
  claim every j in 0..@touched.size {
    every i in 0..j { @touched[i] != @touched[j] }
  }
  claim @touched.size == @frames.count(frame => frame.is_listed)

  // The table and the frames agree, so no block is in two frames.
  claim every block, index in @frame_of.frames {
    0 <= index < @frames.size and @frames[index].block == block
  }
  claim every index, frame in @frames {
    if frame.block is some(block) { @frame_of.frames.get(block) == index } else { not frame.is_new }
  }
  claim every index in @spare { @is_empty(index) }
  claim every j in 0..@spare.size {
    every i in 0..j { @spare[i] != @spare[j] }
  }

  // A change that hasn't been written is in its block's frame, and ranks above those that have.
  claim every change in @history {
    @has_written(change.mark)
      or (change.mark.frame < @frames.size
        and @frames[change.mark.frame].block == change.block
        and @frames[change.mark.frame].oldest <= change.mark.rank)
  }
  claim every change in @history {
    if @has_written(change.mark) and @frame_of.frames.get(change.block) is some(index) {
      @frames[index].is_clean() or change.mark.rank < @frames[index].oldest
    }
  }

  // A block's last version is in its frame, or else on the disk.
  claim every block: Block {
    @frame_of.frames.has(block) or @disk.contents(block) == @contents(block)
  }
  claim every frame in @frames {
    if frame.block is some(block) {
      frame.bytes.size <= @disk.block_size
        and with_zeros(frame.bytes, @disk.block_size) == @contents(block)
    }
  }

  // The disk has the version before a frame's oldest change, and a frame's span covers all that
  // differs.
  claim every frame in @frames {
    if frame.block is some(block) {
      @disk.contents(block)
        == if frame.is_clean() { @contents(block) } else { @versions(block).below(frame.oldest) }
    }
  }
  claim every frame in @frames {
    if frame.block is some(block) {
      covers(frame.changed, @disk.contents(block), @contents(block))
    }
  }

  // Its undos lead back to each version in between, which the span covers too.
  claim @log.all_undos().size == @frames.size
  claim every index, undos in @log.all_undos() {
    every undo in undos { undo.rank <= @frames[index].newest }
  }
  claim every index, frame in @frames {
    if frame.block is some(block) { @trace(index).leads_back(@versions(block)) }
  }

// The disk always has a version that a block once had: the one that its last written change left.
pub proof fn Cache.disk_has_a_version(self, block: Block) {
  spec changes = @history.filter(change => change.block == block)
  spec written = changes.filter(change => @has_written(change.mark))
  claim @disk.contents(block) == (written.last()?.contents else @original.contents(block))

  if @frame_of.frames.get(block) is some(index) and not @frames[index].is_clean() {
    spec oldest = @frames[index].oldest
    filter_same(changes, change => @has_written(change.mark), change => change.rank() < oldest)
    versions.below_is_last_of_those(@versions(block), oldest)
  } else {
    prove written == changes
  }
}

// The cache holds up to `capacity` blocks, and half as many bytes of held changes.
pub fn Cache.new(take disk: Disk, capacity: Capacity) -> Cache {
  claim result.history == [] and identical(result.original, disk) and result.capacity == capacity

  allowance = capacity.saturating_mul(disk.block_size / 2)
  Cache { capacity, allowance, original: proof_only(disk), disk }
}

pub fn Cache.cut_power_after(edit self, writes: Size) { @disk.cut_power_after(writes) }

// Loses all that hasn't been written.
pub fn Cache.into_disk(take self) -> Disk { take @disk }

// Shows `look` a block with all its changes so far.
pub inline fn Cache.read<R: Owned>(edit self, block: Block, look: fn([u8]) -> R) -> R {
  claim @has_same_changes(old self)

  index = @load(block)
  @fill_out(index)

  // No claim can say what a closure that edits is shown, so this step does.
  prove @frames[index].bytes == @contents(block)
  look(@frames[index].bytes)
}

// Gives a frame the zeros that a new block may have left off.
inline fn Cache.fill_out(edit self, index: Size) {
  spec before = (old @frames)[index]
  proved require @has_block(index)
  claim @has_same_changes(old self)
    and identical(@frame_of, old @frame_of)
    and identical(@log, old @log)
  claim @frames
    == (old @frames).with_item_at(index, Frame { ..before, bytes: @frames[index].bytes })
  claim if before.block is some(block) { @frames[index].bytes == @contents(block) }

  @frames[index].bytes.grow_to(@disk.block_size, 0)
}

// Adds a block's bytes from `start` up to `end` to `out`, without bringing it into the cache.
pub fn Cache.copy_out(edit self, block: Block, start: Size, end: Size, edit out: List<u8>) {
  require start <= end <= @disk.block_size
  claim @has_same_changes(old self)
  claim if succeeds { out == old out + @contents(block)[start..end] }

  match @frame_of.find(block) {
    some(index) => extend_padded(edit out, @frames[index].bytes, start, end)
    none => @disk.read(block, start, end, edit out)
  }
}

// Says that part of a block will soon be read. It only affects speed.
pub inline fn Cache.prefetch(self, block: Block, at: Size) {
  if @frame_of.find(block) is some(index) { @frames[index].bytes.prefetch(at) }
}

// Puts `bytes` into a block at offset `at`. They won't reach the disk until all of `after` has.
pub fn Cache.change(edit self, block: Block, at: Size, bytes: [u8], after: [Mark] = []) -> Mark {
  require at + bytes.size <= @disk.block_size
  spec contents = patched((old self).contents(block), at, bytes)
  claim if succeeds {
    @has_made(old self, Change { block, contents, mark: result, after })
  }

  index = @begin_change(block, at, at + bytes.size, after)
  mark = @mark(index)
  spec change = Change { block, contents, mark, after }
  proof @may_change(index, at, bytes, change)
  edit target = @frames[index].bytes
  if at == target.size {
    target.extend(bytes)
  } else {
    target.grow_to(at + bytes.size, 0)
    target[at..at + bytes.size].copy_from(bytes)
  }

  prove with_zeros(target, @disk.block_size) == contents
  proof versions.one_block_has_a_new_version(@original, @history, change)
  @history = proof_only(@history + [change])
  mark
}

// Does the same by letting `update` edit the block's bytes from `start` up to `end`. It's given no
// others, since only those are saved for a rollback and copied by a write.
pub inline fn Cache.edit_block(
  edit self,
  block: Block,
  start: Size,
  end: Size,
  after: [Mark],
  update: fn(edit [u8]),
) -> Mark {
  require start <= end <= @disk.block_size
  claim if succeeds {
    contents = @contents(block)
    @has_made(old self, Change { block, contents, mark: result, after })
      and contents.size == @disk.block_size
      and contents == patched((old self).contents(block), start, contents[start..end])
  }

  index = @begin_change(block, start, end, after)
  @fill_out(index)
  mark = @mark(index)
  spec before = self
  update(edit @frames[index].bytes[start..end])
  spec change = Change { block, contents: @frames[index].bytes, mark, after }
  prove change.contents == patched(before.contents(block), start, change.contents[start..end])
  prove with_zeros(change.contents, @disk.block_size) == change.contents
  proof before.may_change(index, start, change.contents[start..end], change)
  proof versions.one_block_has_a_new_version(@original, @history, change)
  @history = proof_only(@history + [change])
  mark
}

// Fills a newly allocated block with `bytes` and then zeros, without reading it first.
pub fn Cache.initialise(edit self, block: Block, bytes: [u8]) -> Mark {
  require bytes.size <= @disk.block_size
  spec contents = with_zeros(bytes, old @disk.block_size)
  claim if succeeds {
    @has_made(old self, Change { block, contents, mark: result, after: [] })
  }

  index = @frame_of.find(block) else { @take_frame() }
  if @log.first_wait(index) is not none or @frames[index].oldest < @frames[index].newest {
    panic("a block was reused while it had changes waiting")
  }

  @stamp(index, 0)
  @refill(index, block, bytes)
}

// Puts a whole block in its own frame, or in one that has just been taken.
inline fn Cache.refill(edit self, index: Size, block: Block, bytes: [u8]) -> Mark {
  spec contents = with_zeros(bytes, old @disk.block_size)
  proved require @is_ready(index, []) and @frames[index].oldest == @frames[index].newest
  proved require bytes.size <= @disk.block_size and not @spare.has(index)
  proved require @frames[index].block == block
    or (@frames[index].block is none
      and not @frame_of.frames.has(block)
      and @frames[index].oldest >= @first_rank)
  claim @has_made(old self, Change { block, contents, mark: result, after: [] })

  mark = @mark(index)
  spec change = Change { block, contents, mark, after: [] }
  prove @frames[index].block == block or @disk.contents(block) == @versions(block).below(mark.rank)
  proof versions.earlier_versions_stay(@versions(block), change, mark.rank)
  edit frame = @frames[index]
  if frame.block is none { @frame_of.add(block, index) }
  frame.bytes.clear()
  frame.bytes.extend(bytes)
  (frame.block, frame.is_new, frame.changed) = (block, true, none)
  proof versions.one_block_has_a_new_version(@original, @history, change)
  @history = proof_only(@history + [change])
  mark
}

// Returns a mark for all the changes to a block so far.
pub fn Cache.latest(self, block: Block) -> Mark {
  claim every change in @history { change.block != block or @is_written_by(change.mark, result) }

  @mark(@frame_of.find(block) else return nothing)
}

pub fn Cache.is_on_disk(self, mark: Mark) -> Bool {
  claim result == @has_written(mark)

  @frames[mark.frame].has_written(mark.rank)
}

// Writes every change.
pub fn Cache.flush(edit self) {
  claim @has_same_changes(old self)
  claim if succeeds { @is_all_written() }

  @clean_all()
  while @touched.pop() is some(index) {
    invariant @has_same_changes(old self) and @is_all_clean()

    @frames[index].is_listed = false
    if @frames[index].is_new {
      @vacate(index)
      @spare.push(index)
    }
  }
}

fn Cache.clean_all(edit self) {
  claim @has_only_written(old self)
  claim if succeeds { @is_all_clean() }

  if @flushes_backward { @touched.reverse() }
  spec listed = @touched
  for position in 0..@touched.size {
    invariant every index in listed[..position] { @frames[index].is_clean() }

    @clean(@touched[position])
  }
}

inline fn Cache.mark(self, index: Size) -> Mark {
  Mark { frame: index, rank: @frames[index].newest }
}

// Ranks and records a change that's about to be made, and returns its frame.
inline fn Cache.begin_change(
  edit self,
  block: Block,
  start: Size,
  end: Size,
  after: [Mark],
) -> Size {
  proved require start <= end <= @disk.block_size
  claim @has_same_changes(old self)
  claim if succeeds {
    @frame_of.frames.get(block) == result and @is_ready(result, after)
  }

  claim if succeeds {
    @can_undo(result, start, end) and versions.includes(@frames[result].changed, start, end)
  }

  index = @load(block)
  if @blocker(index, after) is not none or @frames[index].oldest < @frames[index].newest {
    @hold(index, start, end, after)
  } else {
    @stamp(index, 0)
  }

  @note_change(index, start, end)
  index
}

inline fn Cache.note_change(edit self, index: Size, start: Size, end: Size) {
  spec before = (old @frames)[index]
  proved require index < @frames.size
  claim @has_same_changes(old self)
    and identical(@frame_of, old @frame_of)
    and identical(@log, old @log)
  claim @frames
    == (old @frames).with_item_at(index, Frame { ..before, changed: @frames[index].changed })
  claim versions.includes(@frames[index].changed, start, end)

  spec earlier = self
  if edit @frames[index].changed is some(span) {
    span = Span { start: min(span.start, u16(start)), end: max(span.end, u16(end)) }
  }

  proof if before.block is some(block) {
    versions.span_may_widen(earlier.trace(index), earlier.versions(block), @frames[index].changed)
  }
}

// Keeps a change's records. If there's no room, writing everything leaves it nothing to wait for.
fn Cache.hold(edit self, index: Size, start: Size, end: Size, after: [Mark]) {
  proved require @has_block(index) and start <= end <= @disk.block_size
  claim @has_same_changes(old self) and identical(@frame_of, old @frame_of)
  claim if succeeds { @is_ready(index, after) and @can_undo(index, start, end) }

  if @log.undo_count(index) == max_undos_per_block { @clean(index) }
  if @log.footprint() + held.footprint(after.size, end - start) > @allowance { @clean_all() }

  @stamp(index, @rank_above(index, after))
  @record_waits(index, after)
  if @frames[index].oldest < @frames[index].newest { @save_undo(index, start, end) }
}

inline fn Cache.save_undo(edit self, index: Size, start: Size, end: Size) {
  proved require @has_block(index) and start <= end <= @disk.block_size
  proved require @log.footprint() + held.footprint(0, end - start) <= @allowance
  claim @has_same_changes(old self) and identical(@frame_of, old @frame_of)
  claim @frames == old @frames and @log.all_waits() == (old @log).all_waits()
  claim @can_undo(index, start, end)

  frame = @frames[index]
  proof if frame.block is some(block) {
    versions.undo_may_be_saved(@trace(index), @versions(block), start, end)
    prove with_zeros(frame.bytes, end)[start..] == @contents(block)[start..end]
  }

  @log.add_undo(index, frame.newest, frame.bytes, start, end)
}

// Returns a rank that's above all those that a change to a frame has to wait for.
inline fn Cache.rank_above(self, index: Size, after: [Mark]) -> Rank {
  claim every mark in after {
    @has_issued(mark) and (mark.rank < result or not @is_new_wait(index, mark))
  }

  var lowest = 0
  for mark in after {
    if @is_blocking(index, mark) { lowest = max(lowest, mark.rank + 1) }
  }

  lowest
}

// Holds back a frame's newest changes, and all that follow them, until `after` has been written.
inline fn Cache.record_waits(edit self, index: Size, after: [Mark]) {
  spec has_nothing_to_add = every mark in after { not (old self).is_new_wait(index, mark) }
  spec most = (old @log).footprint()
    + if has_nothing_to_add { 0 } else { after.size * held.record_footprint }
  proved require @is_ready(index, []) and most <= @allowance
  proved require every mark in after {
    @has_issued(mark) and (mark.rank < @frames[index].newest or not @is_new_wait(index, mark))
  }

  claim @has_only_written(old self) and @frames[index].oldest == (old @frames)[index].oldest
  claim @is_ready(index, after) and @log.footprint() <= most

  for done, mark in after {
    invariant @has_only_written(old self) and @frames[index].oldest == (old @frames)[index].oldest
    invariant @is_ready(index, after[..done])
    invariant every other in after {
      (old self).is_new_wait(index, other) or not @is_new_wait(index, other)
    }

    invariant @log.footprint()
      <= (old @log).footprint() + if has_nothing_to_add { 0 } else { done * held.record_footprint }

    if @is_blocking(index, mark) { @record_wait(index, mark) }
  }
}

inline fn Cache.record_wait(edit self, index: Size, mark: Mark) {
  proved require @is_ready(index, []) and @log.footprint() + held.record_footprint <= @allowance
  proved require @has_issued(mark)
    and mark.rank < @frames[index].newest
    and @is_new_wait(index, mark)
  spec before = (old @frames)[mark.frame]
  spec wait = Wait { rank: (old @frames)[index].newest, mark }
  claim @has_only_written(old self)
    and @log.footprint() == (old @log).footprint() + held.record_footprint
  claim @frames == (old @frames).with_item_at(mark.frame, Frame {
    ..before,
    awaited: mark.rank,
    awaited_by: index,
  })

  claim @log.all_waits()[index] == (old @log).all_waits()[index] + [wait]

  @log.add_wait(index, Wait { rank: @frames[index].newest, mark })
  (@frames[mark.frame].awaited, @frames[mark.frame].awaited_by) = (mark.rank, index)
}

// Gives a frame's next change the lowest rank that it can have, but at least `lowest`.
inline fn Cache.stamp(edit self, index: Size, lowest: Rank) {
  proved require index < @frames.size and not @spare.has(index)
  spec before = (old @frames)[index]
  claim @has_same_changes(old self)
    and identical(@frame_of, old @frame_of)
    and identical(@log, old @log)
  claim @frames.size == old @frames.size and @is_ready(index, [])
  claim @frames[index].oldest
    == if before.is_clean() { @frames[index].newest } else { before.oldest }
  claim @frames == (old @frames).with_item_at(index, Frame {
    ..before,
    oldest: @frames[index].oldest,
    newest: @frames[index].newest,
    is_listed: true,
  })

  claim @frames[index].newest
    == max(if before.is_clean() { old @first_rank } else { before.newest }, lowest)
  claim @spare == old @spare and @first_rank == old @first_rank

  proof if before.block is some(block) {
    if before.is_clean() {
      prove @versions(block).below(max(@first_rank, lowest)) == @contents(block)
    } else {
      versions.rank_may_rise(@trace(index), @versions(block), max(before.newest, lowest))
    }
  }

  @changes += 1
  edit frame = @frames[index]
  if frame.is_clean() {
    frame.newest = max(@first_rank, lowest)
    frame.oldest = frame.newest
    if not replace(edit frame.is_listed, true) { @touched.push(index) }
  } else {
    frame.newest = max(frame.newest, lowest)
  }
}

inline fn Cache.load(edit self, block: Block) -> Size {
  claim @has_same_changes(old self)
  claim if succeeds { @frame_of.frames.get(block) == result }

  index = @frame_of.find(block) else return @fetch(block)
  @frames[index].was_used = true
  index
}

fn Cache.fetch(edit self, block: Block) -> Size {
  proved require not @frame_of.frames.has(block)
  claim @has_same_changes(old self)
  claim if succeeds { @frame_of.frames.get(block) == result }

  index = @take_frame()
  @frames[index].bytes.clear()
  @disk.read(block, 0, @disk.block_size, edit @frames[index].bytes)
  @frames[index].block = block
  @frame_of.add(block, index)
  index
}

// Returns a clean frame with no block. Once the cache is full, the clock algorithm picks one.
fn Cache.take_frame(edit self) -> Size {
  claim @has_same_changes(old self)
  claim if succeeds { @is_empty(result) and not @spare.has(result) }
  claim every block, _ in @frame_of.frames { (old @frame_of.frames).has(block) }

  if @spare.pop() is some(index) { return index }
  if @frames.size < @capacity {
    var bytes = List<u8>()
    bytes.reserve_exact(@disk.block_size)
    @frames.push(Frame { block: none, bytes })
    @log.add_frame()
    return @frames.size - 1
  }

  loop {
    invariant @has_only_written(old self)

    index = @clock_hand
    @clock_hand = if index + 1 < @frames.size { index + 1 } else { 0 }
    if replace(edit @frames[index].was_used, false) { continue }
    @clean(index)
    @vacate(index)
    return index
  }
}

// Takes a clean frame's block away.
fn Cache.vacate(edit self, index: Size) {
  proved require index < @frames.size and @frames[index].is_clean()
  claim if (old self).is_all_clean() { @is_all_clean() }
  claim @has_same_changes(old self)
  claim @is_empty(index) and @spare == old @spare
  claim every block, _ in @frame_of.frames { (old @frame_of.frames).has(block) }

  edit frame = @frames[index]
  if frame.block is some(block) { @frame_of.remove(block, index) }
  (frame.block, frame.is_new, frame.was_used) = (none, false, false)
}

// Writes all of a frame's changes. It first cleans each frame that they wait for, so a block is
// written just once unless it's part of a cycle.
fn Cache.clean(edit self, target: Size) {
  claim @has_only_written(old self) and @touched == old @touched
  claim if succeeds { target < @frames.size and @frames[target].is_clean() }

  if @frames[target].is_clean() { return }
  if @settle(target) is none { return @write(target) }

  var stack: List<Size> = [target]
  while stack.last() is some(index) {
    invariant @has_only_written(old self) and @touched == old @touched
    invariant stack.first() == target or @frames[target].is_clean()

    @set_being_cleaned(index, true)
    match @settle(index)?.mark {
      none => {
        if not @frames[index].is_clean() { @write(index) }
        @set_being_cleaned(index, false)
        _ = stack.pop()
      }
      some(mark) if @frames[mark.frame].is_being_cleaned => @write_toward(mark)
      some(mark) => stack.push(mark.frame)
    }
  }
}

inline fn Cache.set_being_cleaned(edit self, index: Size, is_being_cleaned: Bool) {
  claim @has_only_written(old self) and @touched == old @touched

  @frames[index].is_being_cleaned = is_being_cleaned
}

// Writes a change, by following what it waits for back to safe changes. It keeps the way there,
// since finding that again for each write would take quadratic time in a cycle of many blocks.
fn Cache.write_toward(edit self, goal: Mark) {
  claim @has_only_written(old self) and @touched == old @touched

  var way: List<Mark> = [goal]
  while way.last() is some(wanted) {
    invariant @has_only_written(old self) and @touched == old @touched

    if @is_on_disk(wanted) {
      _ = way.pop()
      continue
    }

    match @settle(wanted.frame) {
      none => @write(wanted.frame)
      some(wait) if wait.rank > wanted.rank => @write_below(wanted.frame, wait.rank)
      some(wait) => way.push(wait.mark)
    }
  }
}

// Drops a frame's waits that are over, and returns the first that isn't.
inline fn Cache.settle(edit self, index: Size) -> Wait? {
  claim @has_only_written(old self) and @frames == old @frames
  claim index < @frames.size and result == @log.all_waits()[index].first()
  claim if result is some(wait) { not @has_written(wait.mark) }

  @looks += 1
  while @log.first_wait(index) is some(wait) {
    if not @is_on_disk(wait.mark) { return wait }
    @log.drop_first_wait(index)
  }

  none
}

// Returns something new that a change to a frame has to wait for, or none if there's nothing.
inline fn Cache.blocker(self, index: Size, after: [Mark]) -> Mark? {
  proved require index < @frames.size
  claim if result is none {
    every mark in after { @is_seen_to(@mark(index), mark) }
  }

  claim if result is some(mark) { after.has(mark) and @is_new_wait(index, mark) }

  for mark in after {
    if @is_blocking(index, mark) { return mark }
  }

  none
}

inline fn Cache.is_blocking(self, index: Size, mark: Mark) -> Bool {
  claim @has_issued(mark) and result == @is_new_wait(index, mark)

  other = @frames[mark.frame]
  if mark.rank > other.newest { panic("a mark stands for changes that this cache has made") }
  not other.has_written(mark.rank)
    and not other.is_awaited(mark.rank, index)
    and mark.frame != index
}

// Writes a frame that has nothing left to wait for.
fn Cache.write(edit self, index: Size) {
  proved require index < @frames.size and @log.all_waits()[index].is_empty()
  claim @has_only_written(old self)
  claim if succeeds { @frames[index].is_clean() }

  edit frame = @frames[index]
  @disk.write(
    frame.block else panic("a frame with changes has a block"),
    frame.bytes,
    frame.changed,
  )
  (frame.on_disk, frame.oldest) = (frame.newest, frame.newest)
  frame.changed = unchanged
  @first_rank = max(@first_rank, frame.newest + 1)
  @log.drop_undos(index)
}

// Writes a frame's changes below a rank. The others are rolled back in the outgoing copy, and kept.
fn Cache.write_below(edit self, index: Size, rank: Rank) {
  require @frames[index].oldest < rank
  proved require index < @frames.size and @log.all_waits()[index].first()?.rank == rank
  claim @has_only_written(old self)

  proof if @frames[index].block is some(block) {
    versions.rollback_gives_a_version(@trace(index), @versions(block), rank)
  }

  edit frame = @frames[index]
  @outgoing.clear()
  extend_padded(edit @outgoing, frame.bytes, 0, @disk.block_size)
  @log.roll_back(index, rank, edit @outgoing)
  @disk.write(frame.block else panic("a frame with changes has a block"), @outgoing, frame.changed)
  (frame.on_disk, frame.oldest) = (rank - 1, rank)
  @first_rank = max(@first_rank, rank)
  @rollbacks += 1
}
