// Remembers what recently used names lead to. Finding a message in its directory and then its inode
// waits for memory several times over, and finding it here waits once.
//
// It may forget any name, but never returns anything other than the last that it was told.

import ./disk { Block }
import ./inode { InodeNumber }

// A longer name is looked up in its directory each time.
pub const max_cached_name_size = 16

// A name in the directory whose root is `parent`.
pub type Key { low: u64, high: u64, parent: Block, size: u8 }

// A file is cacheable if it has no other name and no more than one block, since all that its inode
// says can then be kept here.
pub type Kind = unknown | directory | cacheable_file | other_file

// `block` is a directory's root or a cacheable file's block, and `size` is such a file's.
pub data Known { kind: Kind, number: InodeNumber = 0, block: Block = 0, size: u16 = 0 }

pub const unknown = Known { kind: :unknown }

// A Key and a Known, without their padding.
data Slot {
  low: u64 = 0,
  high: u64 = 0,
  parent: Block = 0,
  number: InodeNumber = 0,
  block: Block = 0,
  size: u16 = 0,
  name_size: u8 = 0,
  kind: Kind = :unknown,
}

const slot_footprint = 32

// A name can be in any slot of one bucket, where the newest comes first.
const bucket_size = 2

pub type NameCache {
  slots: List<Slot>,
  used: Size,
  max_size: Int,
  // The last change isn't made until the next, by when its bucket has arrived from memory.
  latest: Slot,
  // The last that it was told of each name.
  pub readonly told: ProofOnly<SpecMap<Key, Known>> = proof_only(SpecMap()),
}
  claim @slots.size * slot_footprint <= max(@max_size, bucket_size * slot_footprint)
  claim @slots.size >= bucket_size and @slots.size % bucket_size == 0

  // Only a slot that `latest` hides may be out of date.
  claim @latest.agrees_with(@told)
  claim every slot in @slots { @latest.is_for(slot.key()) or slot.agrees_with(@told) }

  // A name is in its own bucket, just once, so a change to it leaves no older slot behind.
  claim every at, slot in @slots {
    slot.kind == :unknown or at - at % bucket_size == first_slot(slot.key(), @slots.size)
  }
  claim every at, slot in @slots {
    slot.kind == :unknown or at % bucket_size == 0 or not @slots[at - 1].is_for(slot.key())
  }

spec fn Slot.agrees_with(self, told: SpecMap<Key, Known>) -> Bool {
  @kind == :unknown or told.get(@key()) == @known()
}

// Whether the buckets know nothing of a slot's name but what that slot says.
spec fn NameCache.has_stored(self, slot: Slot) -> Bool {
  every other in @slots {
    other.kind == :unknown or not other.is_for(slot.key()) or other == slot
  }
}

// It starts small, and grows to at most `max_size` bytes, or one bucket if that's more.
pub fn NameCache.new(max_size: Int) -> NameCache {
  claim result.told == SpecMap() and result.max_size == max_size

  slots = List.filled(bucket_size, Slot {})
  NameCache { slots, used: 0, max_size, latest: Slot {} }
}

// Returns none for a name that's too long to be remembered.
pub inline fn Key.of(parent: Block, name: [u8]) -> Key? {
  if name.size > max_cached_name_size { return none }
  high = if name.size > 8 { name.load_le64(name.size - 8) } else { 0 }
  Key { low: name.load_le64_padded(), high, parent, size: u8(name.size) }
}

// No two names share a key.
pub proof fn keys_differ(parent: Block, name: [u8], other_parent: Block, other_name: [u8]) {
  require name.size <= max_cached_name_size,
    Key.of(parent, name) == Key.of(other_parent, other_name)
  claim parent == other_parent and name == other_name
}

pub inline fn NameCache.get(self, key: Key) -> Known {
  claim result.kind == :unknown or @told.get(key) == result
  claim if @latest.is_for(key) { result == @latest.known() }

  if @latest.is_for(key) { return @latest.known() }
  first = @bucket_of(key)
  for slot in @slots[first..first + bucket_size] {
    if slot.is_for(key) { return slot.known() }
  }

  unknown
}

// To forget a name, put `unknown`.
pub inline fn NameCache.put(edit self, key: Key, known: Known) {
  claim @told == (old @told).with_entry(key, known) and @get(key) == known

  if not @latest.is_for(key) {
    @store(@latest)
    first = @bucket_of(key)
    @slots.prefetch(first)
    @slots.prefetch(first + bucket_size - 1)
  }

  @latest = Slot {
    low: key.low,
    high: key.high,
    parent: key.parent,
    name_size: key.size,
    kind: known.kind,
    number: known.number,
    block: known.block,
    size: known.size,
  }

  @told = proof_only(@told.with_entry(key, known))
}

fn NameCache.store(edit self, slot: Slot) {
  proved require slot == @latest
  claim @has_stored(slot)

  if @used * 4 >= @slots.size and @slots.size * 2 * slot_footprint <= @max_size { @grow() }
  @put_in_bucket(slot)
}

fn NameCache.put_in_bucket(edit self, slot: Slot) {
  proved require @latest.is_for(slot.key()) or slot.agrees_with(@told)
  claim @has_stored(slot) and @slots.size == old @slots.size

  first = @bucket_of(slot.key())
  edit bucket = @slots[first..first + bucket_size]
  if bucket.find_where(other => other.is_for(slot.key())) is some(same) {
    if slot.kind != :unknown {
      bucket[same] = slot
      return
    }

    if bucket[same].kind != :unknown { @used -= 1 }
    for at in same..bucket_size - 1 { bucket[at] = bucket[at + 1] }
    bucket[bucket_size - 1] = Slot {}
  } else if slot.kind != :unknown {
    @used += Int(bucket[bucket_size - 1].kind == :unknown)
    for at in reverse 1..bucket_size { bucket[at] = bucket[at - 1] }
    bucket[0] = slot
  }
}

fn NameCache.grow(edit self) {
  proved require @slots.size * 2 * slot_footprint <= @max_size

  before = replace(edit @slots, List.filled(@slots.size * 2, Slot {}))
  @used = 0
  for slot in reverse before {
    if slot.kind != :unknown { @put_in_bucket(slot) }
  }
}

inline fn NameCache.bucket_of(self, key: Key) -> Size { first_slot(key, @slots.size) }

// Returns the first slot of a name's bucket. The constants are arbitrary.
inline fn first_slot(key: Key, slot_count: Size) -> Size {
  require slot_count >= bucket_size
  claim result + bucket_size <= slot_count
  claim if slot_count % bucket_size == 0 { result % bucket_size == 0 }

  (left, right) =
    (key.low ^ 0xc2b2_ae3d_27d4_eb4f, key.high ^ u64(key.parent) ^ 0x9e37_79b9_7f4a_7c15)
  Int((left.mul_high(right) ^ (left *% right)) & u64(slot_count - bucket_size))
}

inline fn Slot.is_for(self, key: Key) -> Bool {
  @low == key.low and @parent == key.parent and @high == key.high and @name_size == key.size
}

inline fn Slot.key(self) -> Key {
  Key { low: @low, high: @high, parent: @parent, size: @name_size }
}

inline fn Slot.known(self) -> Known {
  Known { kind: @kind, number: @number, block: @block, size: @size }
}
