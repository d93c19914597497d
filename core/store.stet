// Where the simulated disk keeps its blocks in memory.
//
// Most messages fill a small part of their block, so the zeros at a block's end aren't kept. Such
// short blocks are packed into segments in the order that they're written. That puts recent
// messages close together, and empties a segment as its messages expire.

import ./disk { Block, BlockSize }

// Sizes and offsets count words of this many bytes, so that a Place takes 8 bytes.
const word = 4
const max_segment_size = word << 16
const blocks_per_segment = 64

// A block that fills its space is `whole[index]`, and a shorter one is in `segments[index]`.
data Place { index: u32 = 0, at: u16 = 0, words: u16 }

spec fn Place.size(self) -> Int { @words * word }

spec fn Place.is_packed(self, block_size: Int) -> Bool { 0 < @size() < block_size }

// The bytes that this block takes up in a segment.
spec fn Place.share_of(self, segment: Int, block_size: Int) -> Int {
  if @is_packed(block_size) and @index == segment { @size() } else { 0 }
}

const unwritten = Place { words: 0xffff }

// `blocks` are all that were put here, and `live` counts the bytes of those that still are.
data Segment { bytes: List<u8> = [], blocks: List<Block> = [], live: Int = 0 }

pub type Store {
  pub readonly block_size: BlockSize,
  places: List<Place> = [],  // Up to the last block that has been written.
  whole: List<List<u8>> = [],
  spare_whole: List<u32> = [],
  segments: List<Segment> = [Segment {}],
  spare_segments: List<u32> = [],
  open: u32 = 0,  // The segment that's being filled.
  live: Int = 0,  // In all the segments.
}
  // Each place leads to memory that's there.
  claim every bytes in @whole { bytes.size == @block_size }
  claim every segment in @segments { segment.bytes.size % word == 0 }
  claim every place in @places {
    if place.size() == @block_size { place.index < @whole.size }
  }
  claim every place in @places {
    if place.is_packed(@block_size) {
      place.index < @segments.size
        and place.at * word + place.size() <= @segments[place.index].bytes.size
    }
  }
  // A whole block's memory is its own, and isn't spare.
  claim every i, place in @places {
    every j, other in @places {
      if i != j and place.size() == @block_size and other.size() == @block_size {
        place.index != other.index
      }
    }
  }
  claim every index in @spare_whole {
    index < @whole.size
      and every place in @places { place.size() != @block_size or place.index != index }
  }
  claim every j in 0..@spare_whole.size {
    every i in 0..j { @spare_whole[i] != @spare_whole[j] }
  }
  // A segment's count is exact, so it's only emptied once no block is in it.
  claim every index, segment in @segments {
    segment.live == @places.sum(place => place.share_of(index, @block_size))
  }

// What `get` returns.
pub spec fn Store.kept(self, block: Block) -> [u8]? {
  if block >= @places.size { return none }
  place = @places[block]
  if place.is_packed(@block_size) {
    return @segments[place.index].bytes[place.at * word..place.at * word + place.size()]
  }

  if place.size() == @block_size {
    @whole[place.index]
  } else if place.size() == 0 {
    []
  } else {
    none
  }
}

// A byte of a block that starts with `bytes`, and then has zeros.
pub spec fn byte_at(bytes: [u8], at: Int) -> u8 {
  if 0 <= at < bytes.size { bytes[at] } else { 0 }
}

// Whether a block has `bytes`, and then zeros.
pub spec fn Store.holds(self, block: Block, bytes: [u8]) -> Bool {
  @kept(block) is some(kept)
    and every at in 0..@block_size { byte_at(kept, at) == byte_at(bytes, at) }
}

// Whether each byte in which a block differs from `bytes` is in a span, if it has been written.
pub spec fn Store.differs_only_in(self, block: Block, bytes: [u8], start: Int, end: Int) -> Bool {
  if @kept(block) is some(kept) {
    every at in 0..@block_size { start <= at < end or byte_at(kept, at) == byte_at(bytes, at) }
  }
}

pub spec fn Store.keeps_all_but(self, before: Store, block: Block) -> Bool {
  @block_size == before.block_size
    and every other: Block { other == block or @kept(other) == before.kept(other) }
}

spec fn Store.keeps_all(self, before: Store) -> Bool {
  @block_size == before.block_size and every block: Block { @kept(block) == before.kept(block) }
}

pub fn Store.new(block_size: BlockSize) -> Store {
  claim result.block_size == block_size and every block: Block { result.kept(block) is none }

  Store { block_size }
}

// Returns the start of a block, of which the rest is zeros, or none if it was never written.
pub fn Store.get(self, block: Block) -> [u8]? {
  claim result == @kept(block)

  place = try @places.get(block)
  size = Int(place.words) * word
  if 0 < size < @block_size {
    return @segments[place.index].bytes[Int(place.at) * word..][..size]
  }

  if size == @block_size { @whole[place.index] } else if size == 0 { [] } else { none }
}

// Makes a block hold `bytes`, and then zeros.
pub fn Store.put(edit self, block: Block, bytes: [u8]) {
  require bytes.size <= @block_size
  claim @holds(block, bytes) and @keeps_all_but(old self, block)

  kept = without_trailing_zeros(bytes)
  @release(block)
  if kept.size > @block_size - word {
    @put_whole(block, kept)
  } else if not kept.is_empty() {
    if not @has_room(kept.size) { @compact() }
    @pack(block, kept)
  }
}

// Does the same, for a block that only differs from `bytes` between `start` and `end`. One that has
// changed once is likely to again, so it's kept whole from then on.
pub fn Store.update(edit self, block: Block, bytes: [u8], start: Size, end: Size) {
  require start <= end <= bytes.size <= @block_size
  claim if (old self).differs_only_in(block, bytes, start, end) { @holds(block, bytes) }
  claim @keeps_all_but(old self, block)

  if @places.get(block) is some(place) and Int(place.words) * word == @block_size {
    @whole[place.index][start..end].copy_from(bytes[start..end])
  } else {
    @release(block)
    @put_whole(block, bytes)
  }
}

fn Store.put_whole(edit self, block: Block, bytes: [u8]) {
  proved require block < @places.size and @places[block].words == 0
  claim @holds(block, bytes) and @keeps_all_but(old self, block)

  index = @spare_whole.pop() else {
    @whole.push(List.filled(@block_size, u8(0)))
    u32(@whole.size - 1)
  }

  @whole[index][..bytes.size].copy_from(bytes)
  @whole[index][bytes.size..].fill(0)
  @places[block] = Place { index, words: u16(@block_size / word) }
}

fn Store.pack(edit self, block: Block, bytes: [u8]) {
  proved require block < @places.size and @places[block].words == 0
  proved require 0 < bytes.size <= @block_size - word
  claim @holds(block, bytes) and @keeps_all_but(old self, block)
  claim if bytes.size % word == 0 { @kept(block) == bytes }

  if not @has_room(bytes.size) { @open_segment() }
  edit segment = @segments[@open]
  (at, size) = (segment.bytes.size, bytes.size.round_up(word))
  segment.bytes.extend(bytes)
  segment.bytes.grow_to(at + size, 0)
  segment.blocks.push(block)
  segment.live += size
  @live += size
  @places[block] = Place { index: @open, at: u16(at / word), words: u16(size / word) }
}

// Gives up a block's memory, which leaves it all zeros.
fn Store.release(edit self, block: Block) {
  claim block < @places.size and @places[block].words == 0 and @keeps_all_but(old self, block)

  @places.grow_to(Int(block) + 1, unwritten)
  place = replace(edit @places[block], Place { words: 0 })
  size = Int(place.words) * word
  if size == @block_size {
    @spare_whole.push(place.index)
  } else if 0 < size < @block_size {
    @live -= size
    @segments[place.index].live -= size
    if place.index != @open { @recycle_if_empty(place.index) }
  }
}

fn Store.recycle_if_empty(edit self, index: u32) {
  claim @places == old @places and @keeps_all(old self)

  edit segment = @segments[index]
  if segment.live > 0 { return }
  segment.bytes.clear()
  segment.blocks.clear()
  @spare_segments.push(index)
}

fn Store.open_segment(edit self) {
  claim @places == old @places and @keeps_all(old self)

  @recycle_if_empty(@open)
  @open = @spare_segments.pop() else {
    @segments.push(Segment {})
    u32(@segments.size - 1)
  }

  @segments[@open].bytes.reserve_exact(@segment_size())
}

// Blocks that outlive their neighbours keep a segment from being reused. So before taking more
// memory while a third of it is waste, this moves them out of each segment that's a quarter waste.
fn Store.compact(edit self) {
  claim @keeps_all(old self)

  if not @spare_segments.is_empty() or @live * 3 > (@segments.size - 1) * @segment_size() * 2 {
    return
  }

  var moving = List<u8>()
  for index in 0..@segments.size {
    invariant @keeps_all(old self)

    if index == @open or @segments[index].live * 4 > @segments[index].bytes.size * 3 { continue }
    for block in copy @segments[index].blocks {
      place = @places[block]
      if place.index != index or not (0 < Int(place.words) * word < @block_size) { continue }
      moving.clear()
      moving.extend(@get(block) else panic("a block in a segment has been written"))
      @release(block)
      @pack(block, moving)
    }
  }
}

fn Store.has_room(self, size: Size) -> Bool {
  @segments[@open].bytes.size + size <= @segment_size()
}

fn Store.segment_size(self) -> Size { min(@block_size * blocks_per_segment, max_segment_size) }

pub fn without_trailing_zeros(bytes: [u8]) -> [u8] {
  claim result.is_prefix_of(bytes) and every at in result.size..bytes.size { bytes[at] == 0 }

  var end = bytes.size
  while end >= 8 and bytes.load_le64(end - 8) == 0 { end -= 8 }
  while end > 0 and bytes[end - 1] == 0 { end -= 1 }
  bytes[..end]
}
