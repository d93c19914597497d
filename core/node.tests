import random { Rng }

test max_name_size {
  128  => 19
  1024 => 243
  2048 => 255
}

fn named(name: Str) -> Record {
  Record { name: copy name.bytes, target: Target { number: 1 } }
}

test "a branch's first child covers every earlier name" (other: List<u8>) {
  node = encode(true, [named("z"), named("g"), named("p")], 128)
  expect ["a", "g", "h", "p", "zz"].map(name => search(node, name).0) == [0, 1, 1, 2, 2]
  expect search(node, other).0 == ["g", "p"].count(start => not other.less(start))
}

test "a node isn't whole if it's cut short anywhere, or a slot leads out of it" {
  var node = encode(false, [named("a"), named("bc")], 128)
  expect is_whole(node) and is_whole([0; 128])
  for size in 0..128 { expect not is_whole(node[..size]) }
  node.store_le16(slot_offset(1), 128)
  expect not is_whole(node)
}

// The plain version compares whole names, one after another.
fn plain_search(names: [List<u8>], name: [u8]) -> (Size, Bool) {
  (names.count(other => other.less(name)), names.any(other => other == name))
}

// Names that often share their first eight bytes, or differ only by zeros at their end.
fn similar_name(edit rng: Rng) -> List<u8> {
  stem = [0, 0, 6, 8][rng.below(4)]
  List.filled_by(stem + 1 + rng.below(3), at => if at < stem {
    0
  } else {
    [u8(0), 1, 255][rng.below(3)]
  })
}

test "a search by prefixes agrees with the plain one" (seed: u32) {
  var rng = random.new(seed)
  names = Set.of(List.filled_by(rng.below(40), _ => similar_name(edit rng))).keys().sorted()
  node = encode(
    false,
    names.map(name => Record { name, target: Target { number: 0xffff_ffff, stamp: 0xffff_ffff } }),
    1024,
  )
  for name in names + List.filled_by(20, _ => similar_name(edit rng)) + [[]] {
    expect search(node, name) == plain_search(names, name)
    expect search(node, name, guess: rng.below(45)) == plain_search(names, name)
  }
}

test "each half of a full node has room for the longest name" (seed: u32) {
  var rng = random.new(seed), all = List<Record>()
  size = [128, 512, 4096][rng.below(3)]
  longest = max_name_size(size)
  while has_room(encode(false, all, size), longest) {
    all.push(named("x".repeat(if rng.chance(0.5) { longest } else { rng.between(1, longest) })))
  }

  Halves { low, high, .. } = halves(encode(false, all, size))
  expect records(low) + records(high) == all and count(low) >= 2 and count(high) >= 2
  expect has_room(low, longest) and has_room(high, longest)
}

type Key = u8 where it < 10
type Step = put(Key, Target) | remove(Key)

test "a leaf agrees with a sorted list, and a half-made insertion doesn't show" (
  steps: List<Step>,
) {
  var node = List.filled(128, u8(0)), model = List<Record>()
  for step in steps {
    (:put(key, _) | :remove(key)) = step
    name = List.filled(2 * Int(key) + 1, 'z' - key)
    (position, is_there) = search(node, name)
    expect (position, is_there) == plain_search(model.map(record => record.name), name)
    match step {
      :put(_, target) if is_there => {
        at = target_offset(node, position)
        node[at..at + target_size].copy_from(target.encode())
        model[position].target = target
      }
      :put(_, target) => {
        fits = 6 + model.sum(record => 11 + record.name.size) + 11 + name.size <= 128
        expect has_room(node, name.size) == fits
        if not fits { continue }
        if not has_gap(node, name.size) { node = part(node, 0, count(node)) }
        at = try next_record(node, name.size)
        put_record(edit node[at..][..record_size(name.size)], name, target)
        expect records(node) == model
        add_slot(edit node[..head_size(model.size + 1)], position, at, 128)
        model.insert(position, Record { name, target })
      }
      :remove(_) => if is_there {
        remove_slot(edit node[..head_size(model.size)], position)
        _ = model.remove(position)
      }
    }

    expect records(node) == model
    expect part(node, model.size / 2, model.size) == encode(false, model[model.size / 2..], 128)
  }
}
