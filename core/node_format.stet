// What a node's bytes mean, in the words that the claims in node.stet use. None of it runs.

import ./store { byte_at }

pub spec fn u16_at(node: [u8], at: Int) -> Int { byte_at(node, at) + 256 * byte_at(node, at + 1) }

pub spec fn count_of(node: [u8]) -> Int { u16_at(node, 2) }

// Where the heap starts, and the gap ends.
pub spec fn heap_of(node: [u8]) -> Int { node.size - u16_at(node, 4) }

// Where a slot's record starts.
pub spec fn slot_of(node: [u8], position: Int) -> Int { u16_at(node, 6 + 2 * position) }

// The bytes of the record that starts at `at`.
pub spec fn bytes_from(node: [u8], at: Int) -> [u8] {
  end = at + 9 + byte_at(node, at)
  if 0 <= at and end <= node.size { node[at..end] } else { [] }
}

pub spec fn name_of(node: [u8], position: Int) -> [u8] {
  record = bytes_from(node, slot_of(node, position))
  record[min(9, record.size)..]
}

// Whether the slots stop before the heap, and each leads to a record that's in it.
pub spec fn is_sound(node: [u8]) -> Bool {
  node.size <= 32_768
    and 6 + 2 * count_of(node) <= heap_of(node)
    and every position in 0..count_of(node) {
      at = slot_of(node, position)
      heap_of(node) <= at and at + 9 + byte_at(node, at) <= node.size
    }
}

// The first record whose name counts. A branch's first child's doesn't.
pub spec fn first_named(node: [u8]) -> Int {
  if u16_at(node, 0) == 0 { 0 } else { 1 }
}

// Whether the names that count are in order, with none empty or there twice.
pub spec fn is_ordered(node: [u8]) -> Bool {
  every j in first_named(node)..count_of(node) {
    name_of(node, j).size > 0
      and every i in first_named(node)..j { name_of(node, i).less(name_of(node, j)) }
  }
}

// Whether a name is at this position, or else comes after all the names before it and before all
// the rest. In a branch, a name that isn't there belongs with the last that comes before it.
pub spec fn belongs_at(node: [u8], name: [u8], position: Int, is_there: Bool) -> Bool {
  first = first_named(node)
  if is_there {
    return first <= position < count_of(node) and name_of(node, position) == name
  }

  first <= position + first <= count_of(node)
    and every at in first..position + first { name_of(node, at).less(name) }
    and every at in position + first..count_of(node) { name.less(name_of(node, at)) }
}

// A name's first eight bytes, padded with zeros, as a big-endian number.
pub spec fn prefix_of(name: [u8]) -> Int {
  opaque

  (byte_at(name, 0) << 56)
    + (byte_at(name, 1) << 48)
    + (byte_at(name, 2) << 40)
    + (byte_at(name, 3) << 32)
    + (byte_at(name, 4) << 24)
    + (byte_at(name, 5) << 16)
    + (byte_at(name, 6) << 8)
    + byte_at(name, 7)
}

pub proof fn prefixes_sort_as_names_do(a: [u8], b: [u8]) {
  claim if prefix_of(a) < prefix_of(b) { a.less(b) }

  if prefix_of(a) < prefix_of(b) {
    unfold prefix_of(a)
    unfold prefix_of(b)
    if range_list(0, 8).find_where(at => byte_at(a, at) != byte_at(b, at)) is some(first) {
      prove byte_at(a, first) < byte_at(b, first) by { cases first }
      less_past(a, b, min(first, a.size))
    }
  }
}
