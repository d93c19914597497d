// Says which of the cache's frames holds a block. It's a hash table that's chained through the
// frames' numbers, so nothing is allocated as blocks come and go.

import ./disk { Block }

// No frame has this number, since there are no more frames than blocks.
const end = u32.max_value()

// Most blocks that aren't in the cache then have an empty bucket.
const buckets_per_frame = 4

data Link { block: Block, next: u32 }

// Time is counted by the calls of `link`.
spec data Time { links: Int }

pub type FrameTable {
  buckets: List<u32>,
  links: List<Link>,
  // The plain map that the table stands for.
  pub readonly frames: ProofOnly<SpecMap<Block, Int>> = proof_only(SpecMap()),
  now: ProofOnly<Time> = proof_only(Time { links: 0 }),
  linked_at: ProofOnly<SpecMap<Int, Time>> = proof_only(SpecMap()),
}
  claim @buckets.size >= 1 and @links.size <= end and @now.links >= 0
  claim every block, frame in @frames {
    0 <= frame < @links.size and @links[frame].block == block and 0 < @time(frame) <= @now.links
  }
  claim every _, one in @frames {
    every _, other in @frames { one == other or @time(one) != @time(other) }
  }
  // A bucket's chain has each of its frames, from the last that was linked to the first.
  claim every bucket, first in @buckets { @comes_next(bucket, @now.links + 1, first) }
  claim every block, frame in @frames {
    @comes_next(@bucket_of(block), @time(frame), @links[frame].next)
  }

spec fn FrameTable.time(self, frame: Int) -> Int { @linked_at.get(frame)?.links else 0 }

spec fn FrameTable.has_frame(self, frame: Int) -> Bool {
  0 <= frame < @links.size and @frames.get(@links[frame].block) == frame
}

// Whether `next` is the last of a bucket's frames to be linked before a time, or `end` if none was.
spec fn FrameTable.comes_next(self, bucket: Int, time: Int, next: u32) -> Bool {
  (next == end
      or (@has_frame(next) and @bucket_of(@links[next].block) == bucket and @time(next) < time))
    and every block, frame in @frames {
      if @bucket_of(block) == bucket and @time(frame) < time {
        next != end and @time(frame) <= @time(next)
      }
    }
}

pub fn FrameTable.new() -> FrameTable {
  claim every block: Block { not result.frames.has(block) }

  FrameTable { buckets: [end], links: [] }
}

pub inline fn FrameTable.find(self, block: Block) -> Size? {
  claim result == @frames.get(block)

  var frame = @buckets[@bucket_of(block)]
  while frame != end {
    invariant frame == end
      or (@has_frame(frame) and @bucket_of(@links[frame].block) == @bucket_of(block))
    invariant if @frames.get(block) is some(wanted) {
      frame != end and @time(wanted) <= @time(frame)
    }

    if @links[frame].block == block { return Int(frame) }
    frame = @links[frame].next
  }

  none
}

// Records a block that has no frame as being in a frame that has no block.
pub fn FrameTable.add(edit self, block: Block, frame: Size) {
  require frame < end
  proved require not @frames.has(block) and every _, other in @frames { other != frame }
  claim every other: Block {
    @frames.get(other) == if other == block { some(frame) } else { (old @frames).get(other) }
  }

  @links.grow_to(frame + 1, Link { block: 0, next: end })
  if @buckets.size < @links.size * buckets_per_frame { @grow() }
  @link(block, u32(frame))
}

// Forgets that a block is in a frame.
pub fn FrameTable.remove(edit self, block: Block, frame: Size) {
  proved require @frames.get(block) == frame
  claim @frames == (old @frames).without(block)

  next = @links[frame].next
  bucket = @bucket_of(block)
  var before = @buckets[bucket]
  if before == frame {
    @buckets[bucket] = next
  } else {
    while @links[before].next != frame {
      invariant @has_frame(before)
        and @bucket_of(@links[before].block) == bucket
        and @time(frame) < @time(before)

      before = @links[before].next
    }

    @links[before].next = next
  }

  @frames = proof_only(@frames.without(block))
}

fn FrameTable.link(edit self, block: Block, frame: u32) {
  proved require not @frames.has(block) and every _, other in @frames { other != frame }
  claim @frames == (old @frames).with_entry(block, frame) and @links.size == old @links.size

  bucket = @bucket_of(block)
  @links[frame] = Link { block, next: replace(edit @buckets[bucket], frame) }
  @frames = proof_only(@frames.with_entry(block, frame))
  @now = proof_only(Time { links: @now.links + 1 })
  @linked_at = proof_only(@linked_at.with_entry(frame, @now))
}

fn FrameTable.grow(edit self) {
  claim @frames == old @frames

  size = 1 << (@links.size * buckets_per_frame - 1).bit_width()
  var larger = FrameTable { buckets: List.filled(size, end), links: @links }
  for frame, link in @links {
    invariant every block, at in larger.frames { at < frame and @frames.get(block) == at }
    invariant every block, at in @frames { at >= frame or larger.frames.get(block) == at }

    if @find(link.block) == frame { larger.link(link.block, u32(frame)) }
  }

  self = larger
}

// Blocks are allocated in runs, which their low bits spread better than a hash would.
fn FrameTable.bucket_of(self, block: Block) -> Int { Int(block) & (@buckets.size - 1) }
