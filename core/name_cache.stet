// Remembers what recently used names lead to. Finding a message in its directory and then its inode
// waits for memory several times over, and finding it here waits once.
//
// It may forget any name, but never returns anything other than the last that it was told.

import ./disk { Block }
import ./inode { InodeNumber }

// A longer name is looked up in its directory each time.
pub const max_name_size = 16

// A name in the directory whose root is `parent`.
pub type Key { low: u64, high: u64, parent: Block, size: u8 }

// A small file has no other name, and no more than one block, so that all it holds can be kept
// here.
pub type Kind = unknown | directory | small_file | other_file

// `block` is a directory's root or a small file's block, and `size` is a small file's.
pub data Known { kind: Kind, number: InodeNumber = 0, block: Block = 0, size: u16 = 0 }

pub const unknown = Known { kind: :unknown }

// A Key and a Known, without their padding.
data Slot {
  low: u64 = 0,
  high: u64 = 0,
  parent: Block = 0,
  number: InodeNumber = 0,
  block: Block = 0,
  size: u16 = 0,
  name_size: u8 = 0,
  kind: Kind = :unknown,
}

const slot_footprint = 32

// A name can be in any slot of one bucket, where the newest comes first.
const bucket_size = 2

pub type NameCache {
  slots: List<Slot>,
  used: Size,
  max_size: Int,
  // The last change isn't made until the next, by when its bucket has arrived from memory.
  latest: Slot,
}

// It starts small, and grows to at most `max_size` bytes, or one bucket if that's more.
pub fn NameCache.new(max_size: Int) -> NameCache {
  slots = List.filled(bucket_size, Slot {})
  NameCache { slots, used: 0, max_size, latest: Slot {} }
}

// Returns none for a name that's too long to be remembered.
pub inline fn Key.of(parent: Block, name: [u8]) -> Key? {
  if name.size > max_name_size { return none }
  high = if name.size > 8 { name.load_le64(name.size - 8) } else { 0 }
  Key { low: name.load_le64_padded(), high, parent, size: u8(name.size) }
}

pub inline fn NameCache.get(self, key: Key) -> Known {
  if @latest.is_for(key) { return @latest.known() }
  first = @bucket_of(key)
  for slot in @slots[first..first + bucket_size] {
    if slot.is_for(key) { return slot.known() }
  }

  unknown
}

// To forget a name, put `unknown`.
pub inline fn NameCache.put(edit self, key: Key, known: Known) {
  if not @latest.is_for(key) {
    @store(@latest)
    first = @bucket_of(key)
    @slots.prefetch(first)
    @slots.prefetch(first + bucket_size - 1)
  }

  @latest = Slot {
    low: key.low,
    high: key.high,
    parent: key.parent,
    name_size: key.size,
    kind: known.kind,
    number: known.number,
    block: known.block,
    size: known.size,
  }
}

fn NameCache.store(edit self, slot: Slot) {
  if @used * 4 >= @slots.size and @slots.size * 2 * slot_footprint <= @max_size { @grow() }
  @put_in_bucket(slot)
}

fn NameCache.put_in_bucket(edit self, slot: Slot) {
  first = @bucket_of(slot.key())
  edit bucket = @slots[first..first + bucket_size]
  if bucket.find_where(other => other.is_for(slot.key())) is some(same) {
    if slot.kind != :unknown {
      bucket[same] = slot
      return
    }

    if bucket[same].kind != :unknown { @used -= 1 }
    for at in same..bucket_size - 1 { bucket[at] = bucket[at + 1] }
    bucket[bucket_size - 1] = Slot {}
  } else if slot.kind != :unknown {
    @used += Int(bucket[bucket_size - 1].kind == :unknown)
    for at in reverse 1..bucket_size { bucket[at] = bucket[at - 1] }
    bucket[0] = slot
  }
}

fn NameCache.grow(edit self) {
  before = replace(edit @slots, List.filled(@slots.size * 2, Slot {}))
  @used = 0
  for slot in reverse before {
    if slot.kind != :unknown { @put_in_bucket(slot) }
  }
}

// Returns the first slot of a name's bucket. The constants are arbitrary.
inline fn NameCache.bucket_of(self, key: Key) -> Size {
  (left, right) =
    (key.low ^ 0xc2b2_ae3d_27d4_eb4f, key.high ^ u64(key.parent) ^ 0x9e37_79b9_7f4a_7c15)
  Int((left.mul_high(right) ^ (left *% right)) & u64(@slots.size - bucket_size))
}

inline fn Slot.is_for(self, key: Key) -> Bool {
  @low == key.low and @parent == key.parent and @high == key.high and @name_size == key.size
}

inline fn Slot.key(self) -> Key {
  Key { low: @low, high: @high, parent: @parent, size: @name_size }
}

inline fn Slot.known(self) -> Known {
  Known { kind: @kind, number: @number, block: @block, size: @size }
}
