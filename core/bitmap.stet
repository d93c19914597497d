// Allocates blocks or inodes, by a bit for each on the disk that's set while it's in use.
//
// A bitmap's changes wait for nothing. Whatever refers to a new number has to wait for its bit, and
// a number may only be released once nothing on the disk refers to it.

import bitset { BitSet }
import ./cache { Cache, Mark }
import ./disk { Block, Disk }

// Released numbers are reused once they're one in this many, which keeps the part of the disk
// that's in use small, and a search short on average.
const reuse_share = 256

pub type Bitmap {
  start: Block,
  // The numbers from `low` up to `high` can be allocated. The bits of all others are always set.
  low: u32,
  high: u32,
  pub readonly free: Size,
  // All the numbers from here on are free.
  pub readonly frontier: Size,
  // A search starts in the byte where the last one ended, so new numbers tend to be neighbours.
  cursor: Size = 0,
}

// Writes a bitmap in which only the numbers from `low` up to `high` are free.
pub fn format(edit disk: Disk, start: Block, low: u32, high: u32) {
  bits = disk.block_size * 8
  for index in 0..Int(high).ceil_div(bits) {
    (first, end) = (index * bits, (index + 1) * bits)
    var bytes = List.filled(disk.block_size, u8(0))
    set_bits(edit bytes, 0, Int(low).clamp(first, end) - first)
    set_bits(edit bytes, Int(high).clamp(first, end) - first, bits)
    disk.write(start + u32(index), bytes)
  }
}

pub fn Bitmap.open(edit cache: Cache, start: Block, low: u32, high: u32) -> Bitmap {
  bits = cache.disk.block_size * 8
  var free = 0, frontier = Int(low)
  for index in 0..Int(high).ceil_div(bits) {
    cache.read(start + u32(index), bytes => {
      for at in 0..bytes.size by 8 { free += (~bytes.load_le64(at)).count_ones() }
      if last_set(bytes, min(bits, high - index * bits)) is some(bit) {
        frontier = index * bits + bit + 1
      }
    })
  }

  Bitmap { start, low, high, free, frontier }
}

// Takes a free number, and adds the change that records it to `after`.
pub fn Bitmap.allocate(edit self, edit cache: Cache, edit after: List<Mark>) -> u32 {
  require @free > 0

  var number = @next_free(edit cache)
  released = @free - (@high - @frontier)
  if number >= @frontier and released * reuse_share > @frontier {
    @cursor = 0
    number = @next_free(edit cache)
  }

  @cursor = Int(number) / 8
  @frontier = max(@frontier, Int(number) + 1)
  @free -= 1
  after.push(@set(edit cache, number, is_used: true))
  number
}

inline fn Bitmap.next_free(edit self, edit cache: Cache) -> u32 {
  size = cache.disk.block_size
  loop {
    (index, at) = cache.disk.divide(@cursor)
    if cache.read(@start + u32(index), bytes => first_clear(bytes, at)) is some(bit) {
      return u32(index * size * 8 + bit)
    }

    @cursor = if (index + 1) * size * 8 < @high { (index + 1) * size } else { 0 }
  }
}

pub fn Bitmap.release(edit self, edit cache: Cache, number: u32) {
  require @low <= number < @high

  _ = @set(edit cache, number, is_used: false)
  @free += 1
}

// Returns the numbers that have been allocated.
pub fn Bitmap.in_use(self, edit cache: Cache) -> BitSet {
  var words = List<u64>()
  for index in 0..@frontier.ceil_div(cache.disk.block_size * 8) {
    words.append(cache.read(@start + u32(index), bytes => bytes.load_le64s(word => word)))
  }

  var allowed = BitSet.new(), numbers = BitSet.of_words(words)
  _ = allowed.add_range(@low, @frontier)
  numbers.retain_all(allowed)
  numbers
}

inline fn Bitmap.set(self, edit cache: Cache, number: u32, is_used: Bool) -> Mark {
  (block, at) = @locate(number, cache.disk)
  cache.edit_block(block, at, at + 1, [], (edit bytes) => {
    if ((bytes[0] & mask(number)) != 0) == is_used { panic("a number was taken or released twice") }

    bytes[0] ^= mask(number)
  })
}

// Returns the block and the byte that hold a number's bit.
fn Bitmap.locate(self, number: u32, disk: Disk) -> (Block, Size) {
  (index, at) = disk.divide(number / 8)
  (@start + u32(index), at)
}

fn mask(number: Size) -> u8 { u8(1) << (number % 8) }

fn set_bits(edit bytes: [u8], start: Size, end: Size) {
  (first, last) = (min(start.round_up(8), end), max(end - end % 8, start))
  for bit in start..first { bytes[bit / 8] |= mask(bit) }
  for bit in last..end { bytes[bit / 8] |= mask(bit) }
  if first < last { bytes[first / 8..last / 8].fill(0xff) }
}

// Finds a clear bit, in the first byte from `from` on that has one.
fn first_clear(bytes: [u8], from: Size) -> Size? {
  require from <= bytes.size
  claim if result is some(bit) {
    bit / 8 < bytes.size and ((bytes[bit / 8] >> (bit % 8)) & 1) == 0
  }

  claim (result is none) == every at in from..bytes.size { bytes[at] == 0xff }

  at = from + try bytes[from..].find_where(byte => byte != 0xff)
  at * 8 + Int((~bytes[at]).trailing_zeros())
}

// Finds the last bit that's set among the first `count`.
fn last_set(bytes: [u8], count: Size) -> Size? {
  for at in reverse 0..count.ceil_div(64) {
    word = bytes.load_le64(at * 8) & (u64.max_value() >> max(0, (at + 1) * 64 - count))
    if word != 0 { return at * 64 + word.bit_width() - 1 }
  }

  none
}
