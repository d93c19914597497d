// The versions that a block has had, and what its undos and its span have to say of them.
//
// It's all for the cache's proofs, and none of it runs.

import ../cache { Change, Rank }
import ../disk { Block, Disk, Span, covers }
import ../held { Undo, patched, rolled_back }

// A block as it was before its first change, and its changes in order.
pub spec data Versions { original: List<u8>, changes: List<Change> }

pub spec fn Versions.of(block: Block, original: Disk, history: [Change]) -> Versions {
  opaque

  Versions {
    original: original.contents(block),
    changes: history.filter(change => change.block == block),
  }
}

pub spec fn Versions.last(self) -> [u8] { @changes.last()?.contents else @original }

// The block after the last of its changes that's below a rank.
pub spec fn Versions.below(self, rank: Rank) -> [u8] {
  opaque

  decreases @changes.size
  claim if every change in @changes { change.rank() < rank } { result == @last() }

  change = @changes.last() else return @original
  if change.rank() < rank { return change.contents }
  Versions { ..self, changes: @changes[..@changes.size - 1] }.below(rank)
}

pub spec fn Versions.followed_by(self, change: Change) -> Versions {
  Versions { ..self, changes: @changes + [change] }
}

// What a frame keeps for a rollback. Its changes that haven't been written rank from `oldest` to
// `newest`.
pub spec data Trace { undos: List<Undo>, changed: Span?, oldest: Rank, newest: Rank }

// Whether the undos lead back to the version below each rank that could be rolled back, and the
// span covers all in which that differs from the last.
pub spec fn Trace.leads_back(self, versions: Versions) -> Bool {
  opaque

  claim @oldest < @newest or result

  every rank in @oldest + 1..=@newest {
    rolled_back(versions.last(), @undos, rank) == versions.below(rank)
      and covers(@changed, versions.below(rank), versions.last())
  }
}

// Whether the next change, to a block's bytes from `start` up to `end`, has the undo that it needs.
pub spec fn Trace.can_undo(self, block: [u8], start: Size, end: Size) -> Bool {
  start <= end <= block.size
    and (@oldest == @newest
      or @undos.last() == Undo { rank: @newest, at: start, bytes: block[start..end] })
}

pub spec fn includes(changed: Span?, start: Size, end: Size) -> Bool {
  if changed is some(span) { span.start <= start and end <= span.end }
}

pub proof fn below_is_last_of_those(versions: Versions, rank: Rank) {
  spec those = versions.changes.filter(change => change.rank() < rank)

  decreases versions.changes.size

  claim versions.below(rank) == (those.last()?.contents else versions.original)

  if versions.changes.size > 0 {
    below_is_last_of_those(
      Versions { ..versions, changes: versions.changes[..versions.changes.size - 1] },
      rank,
    )
  }
}

// The lemmas follow a frame through a change and then a rollback.

pub proof fn rank_may_rise(trace: Trace, versions: Versions, newest: Rank) {
  require trace.leads_back(versions), trace.newest <= newest
  require every undo in trace.undos { undo.rank <= trace.newest }
  require every change in versions.changes { change.rank() <= trace.newest }
  claim Trace { ..trace, newest }.leads_back(versions)
}

pub proof fn undo_may_be_saved(trace: Trace, versions: Versions, start: Size, end: Size) {
  require trace.leads_back(versions), start <= end <= versions.last().size

  spec undo = Undo { rank: trace.newest, at: start, bytes: versions.last()[start..end] }
  claim Trace { ..trace, undos: trace.undos + [undo] }.leads_back(versions)
}

pub proof fn span_may_widen(trace: Trace, versions: Versions, changed: Span?) {
  require trace.leads_back(versions)
  require if trace.changed is some(span) {
    includes(changed, span.start, span.end)
  } else {
    changed is none
  }

  claim Trace { ..trace, changed }.leads_back(versions)
}

pub proof fn one_block_has_a_new_version(original: Disk, history: [Change], change: Change) {
  claim every block: Block {
    before = Versions.of(block, original, history)
    Versions.of(block, original, history + [change])
      == if block == change.block { before.followed_by(change) } else { before }
  }
}

pub proof fn earlier_versions_stay(versions: Versions, change: Change, rank: Rank) {
  require rank <= change.rank()
  claim versions.followed_by(change).below(rank) == versions.below(rank)
}

pub proof fn change_may_be_made(
  trace: Trace,
  versions: Versions,
  start: Size,
  bytes: [u8],
  change: Change,
) {
  spec end = start + bytes.size

  require trace.leads_back(versions), end <= versions.last().size
  require trace.can_undo(versions.last(), start, end), includes(trace.changed, start, end)
  require change.rank() == trace.newest, change.contents == patched(versions.last(), start, bytes)

  claim trace.leads_back(versions.followed_by(change))
}

pub proof fn rollback_gives_a_version(trace: Trace, versions: Versions, rank: Rank) {
  require trace.leads_back(versions), trace.oldest < rank <= trace.newest
  claim rolled_back(versions.last(), trace.undos, rank) == versions.below(rank)
  claim covers(trace.changed, versions.below(rank), versions.last())
  claim Trace { ..trace, oldest: rank }.leads_back(versions)
}
