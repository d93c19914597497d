import random

pub fn footprint(names: NameCache) -> Int { names.slots.size * slot_footprint }

fn key_of(parent: Block, name: [u8]) -> Key { Key.of(parent, name) else panic("the name is short") }

test "names that differ anywhere have different keys" {
  size = each(1..=max_cached_name_size)
  name = List.filled(size, u8(0))
  for at in 0..size {
    var other = copy name
    other[at] = 1
    expect key_of(1, other) != key_of(1, name)
  }

  expect key_of(1, name[1..]) != key_of(1, name) and key_of(2, name) != key_of(1, name)
  expect Key.of(1, [0; max_cached_name_size + 1]) is none
}

// The plain version is a map, which never forgets.
test "a name cache returns the last that it was told, or nothing" (seed: u32) {
  var rng = random.new(seed), plain = Map<(Block, Text), Known>()
  max_size = 64 << rng.below(8)
  var names = NameCache.new(max_size)
  for n in 0..400 {
    (parent, name) = (u32(1 + rng.below(3)), "{rng.below(20)}".pad_start([2, 9, 16][rng.below(3)]))
    key = key_of(parent, name)
    expect names.get(key) == unknown or names.get(key) == plain.get((parent, name))
    known = if rng.chance(0.3) { unknown } else { Known { kind: :other_file, number: u32(n) } }
    names.put(key, known)
    plain[(parent, name)] = known
    expect names.get(key) == known and footprint(names) <= max_size
  }

  expect names.used == names.slots.count(slot => slot.kind != :unknown)
}

test "most recent names are remembered" {
  var names = NameCache.new(4096 * slot_footprint), remembered = 0
  for n in 0..5000 {
    names.put(key_of(u32(1 + n % 50), "{n}"), Known { kind: :other_file })
  }

  for n in 4000..5000 {
    remembered += Int(names.get(key_of(u32(1 + n % 50), "{n}")) != unknown)
  }

  expect remembered > 930
}
