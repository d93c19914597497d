// A simulated disk, which writes each block whole or leaves it alone.

import ./errors { Error }

pub type Block = u32
pub type BlockSize = Int where 128 <= it <= 32_768 and it.is_power_of_two()

// What a block holds until it's first written. It isn't zero, so that following a pointer to an
// uninitialised block goes visibly wrong.
const noise: u8 = 0xa5

internal data Write { block: Block, bytes: List<u8> }

pub type Disk {
  pub readonly block_count: u32,
  pub readonly block_size: BlockSize,
  pub readonly reads: Int = 0,
  pub readonly writes: Int = 0,
  pub readonly has_power: Bool = true,
  writes_until_cut: Size? = none,
  written: Map<Block, List<u8>> = Map(),
  // Tests set this to a list, to see every state that the disk passes through.
  internal recording: List<Write>? = none,
}

// A block takes up memory only once it has been written.
pub fn Disk.new(block_count: u32, block_size: BlockSize = 4096) -> Disk {
  Disk { block_count, block_size }
}

// Lets this many more writes through. The power fails during the next, which leaves its block
// alone.
pub fn Disk.cut_power_after(edit self, writes: Size) { @writes_until_cut = writes }

// Turns the power back on, and calls off any cut that hasn't happened yet.
pub fn Disk.restore_power(edit self) {
  @has_power = true
  @writes_until_cut = none
}

internal fn Disk.read(edit self, block: Block, edit into: [u8]) {
  require block < @block_count, into.size == @block_size

  if not @has_power { fail Error.power_cut }
  @reads += 1
  if @written.get(block) is some(bytes) { into.copy_from(bytes) } else { into.fill(noise) }
}

internal fn Disk.write(edit self, block: Block, bytes: [u8]) {
  require block < @block_count, bytes.size == @block_size
  claim fails == (not old @has_power or old @writes_until_cut == 0)
  claim if fails { not @has_power and @written == old @written }
  claim if succeeds { @written.get(block) is some(stored) and stored == bytes }
  claim every other: Block {
    other == block or @written.get(other) == (old @written).get(other)
  }

  if @writes_until_cut == 0 { @has_power = false }
  if not @has_power { fail Error.power_cut }
  if @writes_until_cut is some(left) { @writes_until_cut = left - 1 }
  if edit @recording is some(log) { log.push(Write { block, bytes }) }
  @writes += 1
  edit stored = @written.get_or_insert(block, [])
  stored.clear()
  stored.extend(bytes)
}
