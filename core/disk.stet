// A simulated disk, which writes each block whole or leaves it alone.

import ./errors { Error }
import ./store { Store, byte_at }

pub type Block = u32
pub type BlockSize = Int where 128 <= it <= 32_768 and it.is_power_of_two()

type Shift = Int where 0 <= it <= 15

// What a block holds until it's first written. It isn't zero, so that following a pointer to an
// uninitialised block goes visibly wrong.
const noise = [u8(0xa5); 32_768]

// Some of a block's bytes.
internal data Span { start: u16, end: u16 }

internal data Write { block: Block, bytes: List<u8> }

pub type Disk {
  pub readonly block_count: u32,
  pub readonly block_size: BlockSize,
  block_bits: Shift,  // The block size is two to this power.
  pub readonly reads: Int = 0,
  pub readonly writes: Int = 0,
  pub readonly has_power: Bool = true,
  writes_until_cut: Size? = none,
  store: Store,
  // Tests set this to a list, to see every state that the disk passes through.
  internal recording: List<Write>? = none,
}
  claim @store.block_size == @block_size

// All the bytes of a block.
internal spec fn Disk.contents(self, block: Block) -> [u8] {
  opaque

  claim result.size == @block_size

  with_zeros(@store.kept(block) else noise[..@block_size], @block_size)
}

// The `size` bytes that are `bytes` and then zeros.
internal spec fn with_zeros(bytes: [u8], size: Size) -> [u8] {
  opaque

  claim result.size == size and every at in 0..size { result[at] == byte_at(bytes, at) }

  range_list(0, size).map(at => byte_at(bytes, at))
}

// Whether two versions of a block differ only within a span. With none, they may differ anywhere.
internal spec fn covers(changed: Span?, one: [u8], other: [u8]) -> Bool {
  opaque

  if changed is some(span) {
    one.size == other.size
      and every at in 0..one.size { span.start <= at < span.end or one[at] == other[at] }
  }
}

internal spec fn Disk.has_same_blocks(self, other: Disk) -> Bool {
  @block_size == other.block_size
    and every block: Block { @contents(block) == other.contents(block) }
}

// A block takes up memory only once it has been written.
pub fn Disk.new(block_count: u32, block_size: BlockSize = 4096) -> Disk {
  block_bits = u64(block_size).trailing_zeros()
  Disk { block_count, block_size, block_bits, store: Store.new(block_size) }
}

// Lets this many more writes through. The power fails during the next, which leaves its block
// alone.
pub fn Disk.cut_power_after(edit self, writes: Size) {
  claim @writes_until_cut == writes and @has_power == old @has_power
  claim @has_same_blocks(old self)

  @writes_until_cut = writes
}

// Turns the power back on, and calls off any cut that hasn't happened yet.
pub fn Disk.restore_power(edit self) {
  claim @has_power and @writes_until_cut is none
  claim @has_same_blocks(old self)

  @has_power = true
  @writes_until_cut = none
}

// Returns the number of whole blocks in `size` bytes, and the bytes left over. It's much quicker
// than a division.
internal inline fn Disk.divide(self, size: Size) -> (Size, Size) {
  (size >> @block_bits, size & (@block_size - 1))
}

// Reads a block, and adds its bytes from `start` up to `end` to `out`.
internal fn Disk.read(edit self, block: Block, start: Size, end: Size, edit out: List<u8>) {
  require block < @block_count, start <= end <= @block_size
  claim fails == not @has_power
  claim if succeeds { out == old out + @contents(block)[start..end] }
  claim @has_same_blocks(old self)

  if not @has_power { fail Error.power_cut }
  @reads += 1
  extend_padded(edit out, @kept(block), start, end)
}

// Fills a block with `bytes`, and then zeros. If the block already has all but some of those,
// `changed` may say which, to save the simulation from copying the rest. It's one write either way.
internal fn Disk.write(edit self, block: Block, bytes: [u8], changed: Span? = none) {
  require block < @block_count, bytes.size <= @block_size
  spec whole = with_zeros(bytes, old @block_size)
  proved require covers(changed, @contents(block), whole)
  claim fails == (not old @has_power or old @writes_until_cut == 0)
  claim if fails {
    not @has_power and @store == old @store and @has_same_blocks(old self)
  }

  // Each that succeeds is counted, and brings a cut one write nearer.
  claim if succeeds {
    @has_power and @writes == old @writes + 1 and match old @writes_until_cut {
      some(left) => @writes_until_cut == left - 1
      none => @writes_until_cut is none
    }
  }

  // It stores its whole block, and touches no other.
  claim if succeeds { @contents(block) == whole }
  claim every other: Block {
    other == block or @contents(other) == (old self).contents(other)
  }

  if @writes_until_cut == 0 { @has_power = false }
  if not @has_power { fail Error.power_cut }
  if @writes_until_cut is some(left) { @writes_until_cut = left - 1 }
  @writes += 1
  match changed {
    some(span) => @store.update(block, bytes, span.start, span.end)
    none => @store.put(block, bytes)
  }

  if @recording is not none { @record(block) }
}

fn Disk.record(edit self, block: Block) {
  write = Write { block, bytes: padded(@kept(block), @block_size) }
  if edit @recording is some(log) { log.push(write) }
}

// The start of a block. The rest of it is zeros.
fn Disk.kept(self, block: Block) -> [u8] { @store.get(block) else noise[..@block_size] }

// Adds a block's bytes from `start` up to `end` to `out`, given those before its trailing zeros.
internal fn extend_padded(edit out: List<u8>, kept: [u8], start: Size, end: Size) {
  claim if start <= end { out == old out + with_zeros(kept, end)[start..] }

  if end <= kept.size {
    out.extend(kept[start..end])
  } else {
    if start < kept.size { out.extend(kept[start..]) }
    out.grow_by(end - max(start, kept.size), 0)
  }
}

fn padded(bytes: [u8], size: Size) -> List<u8> {
  require bytes.size <= size

  concat([bytes, [u8(0)].repeat(size - bytes.size)])
}
