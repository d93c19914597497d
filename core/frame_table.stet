// Says which of the cache's frames holds a block. It's a hash table that's chained through the
// frames' numbers, so nothing is allocated as blocks come and go.

import ./disk { Block }

// No frame has this number, since there are no more frames than blocks.
const end = u32.max_value()

// Most blocks that aren't in the cache then have an empty bucket.
const buckets_per_frame = 4

data Link { block: Block, next: u32 }

pub type FrameTable { buckets: List<u32>, links: List<Link> }

pub fn FrameTable.new() -> FrameTable { FrameTable { buckets: [end], links: [] } }

pub inline fn FrameTable.find(self, block: Block) -> Size? {
  var frame = @buckets[@bucket_of(block)]
  while frame != end {
    if @links[frame].block == block { return Int(frame) }
    frame = @links[frame].next
  }

  none
}

// Records a block that has no frame as being in a frame that has no block.
pub fn FrameTable.add(edit self, block: Block, frame: Size) {
  @links.grow_to(frame + 1, Link { block: 0, next: end })
  if @buckets.size < @links.size * buckets_per_frame { @grow() }
  @link(block, u32(frame))
}

// Forgets the block that a frame holds.
pub fn FrameTable.remove(edit self, frame: Size) {
  Link { block, next } = @links[frame]
  var before = @buckets[@bucket_of(block)]
  if before == frame {
    @buckets[@bucket_of(block)] = next
    return
  }

  while @links[before].next != frame { before = @links[before].next }
  @links[before].next = next
}

fn FrameTable.link(edit self, block: Block, frame: u32) {
  bucket = @bucket_of(block)
  @links[frame] = Link { block, next: replace(edit @buckets[bucket], frame) }
}

fn FrameTable.grow(edit self) {
  size = 1 << (@links.size * buckets_per_frame - 1).bit_width()
  for first in replace(edit @buckets, List.filled(size, end)) {
    var frame = first
    while frame != end {
      Link { block, next } = @links[frame]
      @link(block, frame)
      frame = next
    }
  }
}

// Blocks are allocated in runs, which their low bits spread better than a hash would.
fn FrameTable.bucket_of(self, block: Block) -> Int { Int(block) & (@buckets.size - 1) }
