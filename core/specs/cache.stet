// The words that the cache's claims use. None of it runs.

part of cache

pub spec fn Change.rank(self) -> Rank { @mark.rank }

// A block with all its changes so far.
pub spec fn Cache.contents(self, block: Block) -> [u8] { @versions(block).last() }

pub spec fn Cache.versions(self, block: Block) -> Versions {
  Versions.of(block, @original, @history)
}

pub spec fn Cache.has_written(self, mark: Mark) -> Bool {
  mark.frame < @frames.size and mark.rank <= @frames[mark.frame].on_disk
}

// Whether one change is on the disk by the time that another is.
pub spec fn Cache.is_written_by(self, mark: Mark, other: Mark) -> Bool {
  @has_written(mark) or (mark.frame == other.frame and mark.rank <= other.rank)
}

// Whether every change has been written, so that the disk has each block as the cache shows it.
pub spec fn Cache.is_all_written(self) -> Bool {
  every change in @history { @has_written(change.mark) }
    and every block: Block { @disk.contents(block) == @contents(block) }
}

// Whether just this change has been made.
pub spec fn Cache.has_made(self, before: Cache, change: Change) -> Bool {
  @history == before.history + [change]
    and @has_gone_on_from(before)
    and not @has_written(change.mark)
}

// Whether the same changes have been made, and any that had been written still are.
pub spec fn Cache.has_same_changes(self, before: Cache) -> Bool {
  @history == before.history and @has_gone_on_from(before)
}

// Whether the cache is on the same disk, and no frame's ranks have gone back.
pub spec fn Cache.has_gone_on_from(self, before: Cache) -> Bool {
  identical(@original, before.original)
    and @disk.block_size == before.disk.block_size
    and @frames.size >= before.frames.size
    and every index, frame in before.frames {
      frame.on_disk <= @frames[index].on_disk and frame.newest <= @frames[index].newest
    }
}

// Whether nothing has happened but writes.
spec fn Cache.has_only_written(self, before: Cache) -> Bool {
  @has_same_changes(before)
    and @frames.size == before.frames.size
    and identical(@frame_of, before.frame_of)
    and @spare == before.spare
    and every index, frame in @frames {
      frame.block == before.frames[index].block and frame.newest == before.frames[index].newest
    }
}

spec fn Cache.is_all_clean(self) -> Bool {
  every frame in @frames { frame.is_clean() }
}

spec fn Cache.has_block(self, index: Size) -> Bool {
  index < @frames.size and @frames[index].block is not none
}

spec fn Cache.is_empty(self, index: Size) -> Bool {
  index < @frames.size and @frames[index].block is none and @frames[index].is_clean()
}

// Whether a mark is one that this cache could have returned.
spec fn Cache.has_issued(self, mark: Mark) -> Bool {
  mark.frame < @frames.size and mark.rank <= @frames[mark.frame].newest
}

// Whether a change can't reach the disk before `mark` does. It can't be written without its frame's
// earlier changes, so it needn't wait for those, or again for what they wait for.
spec fn Cache.is_seen_to(self, change: Mark, mark: Mark) -> Bool {
  @is_written_by(mark, change)
    or (change.frame < @log.all_waits().size
      and holds_back(@log.all_waits()[change.frame], change.rank, mark))
}

// Whether one of a frame's waits holds back its changes of this rank until `mark` is written.
spec fn holds_back(waits: [Wait], rank: Rank, mark: Mark) -> Bool {
  any wait in waits {
    wait.rank <= rank and wait.mark.frame == mark.frame and mark.rank <= wait.mark.rank
  }
}

// Whether a change to a frame needs a record of its own to wait for `mark`.
spec fn Cache.is_new_wait(self, index: Size, mark: Mark) -> Bool {
  mark.frame != index
    and mark.frame < @frames.size
    and not @has_written(mark)
    and not @frames[mark.frame].is_awaited(mark.rank, index)
}

// Whether a frame's next change has a rank, and can't be written before any of `after`.
spec fn Cache.is_ready(self, index: Size, after: [Mark]) -> Bool {
  index < @frames.size
    and not @frames[index].is_clean()
    and every mark in after { @is_seen_to(@mark(index), mark) }
}

spec fn Cache.trace(self, index: Size) -> Trace {
  require index < @frames.size, index < @log.all_undos().size

  frame = @frames[index]
  Trace {
    undos: @log.all_undos()[index],
    changed: frame.changed,
    oldest: frame.oldest,
    newest: frame.newest,
  }
}

// Whether a frame's next change, to these bytes, has the undo that it needs.
spec fn Cache.can_undo(self, index: Size, start: Size, end: Size) -> Bool {
  index < @frames.size
    and @frames[index].block is some(block)
    and @trace(index).can_undo(@contents(block), start, end)
}

// A change that has begun may be made, and then only its own block has a new version.
proof fn Cache.may_change(self, index: Size, start: Size, bytes: [u8], change: Change) {
  spec (block, end) = (change.block, start + bytes.size)
  spec next = @versions(block).followed_by(change)

  require @frame_of.frames.get(block) == index, end <= @disk.block_size
  require @can_undo(index, start, end), versions.includes(@frames[index].changed, start, end)
  require change.mark == @mark(index), change.contents == patched(@contents(block), start, bytes)

  claim @trace(index).leads_back(next)
  claim next.below(@frames[index].oldest) == @versions(block).below(@frames[index].oldest)
  claim covers(@frames[index].changed, @disk.contents(block), change.contents)

  versions.change_may_be_made(@trace(index), @versions(block), start, bytes, change)
  versions.earlier_versions_stay(@versions(block), change, @frames[index].oldest)
}
