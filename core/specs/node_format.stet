// What a node's bytes mean, in the words that the claims in node.stet use. None of it runs.

import ../held { patched }
import ../node { Target }
import ../store { byte_at }

pub spec fn u16_at(node: [u8], at: Int) -> Int { byte_at(node, at) + 256 * byte_at(node, at + 1) }

spec fn u32_at(node: [u8], at: Int) -> Int { u16_at(node, at) + 65_536 * u16_at(node, at + 2) }

pub spec fn count_of(node: [u8]) -> Int { u16_at(node, 2) }

// Where the heap starts, and the gap ends.
pub spec fn heap_of(node: [u8]) -> Int { node.size - u16_at(node, 4) }

// Where a slot's record starts.
pub spec fn slot_of(node: [u8], position: Int) -> Int { u16_at(node, 6 + 2 * position) }

// Where it ends.
spec fn end_of(node: [u8], position: Int) -> Int {
  slot_of(node, position) + 9 + byte_at(node, slot_of(node, position))
}

// The bytes of the record that starts at `at`.
pub spec fn bytes_from(node: [u8], at: Int) -> [u8] {
  end = at + 9 + byte_at(node, at)
  if 0 <= at and end <= node.size { node[at..end] } else { [] }
}

// What a record says.
pub spec data Entry { name: List<u8>, number: Int, stamp: Int }

pub spec fn Entry.of(name: [u8], target: Target) -> Entry {
  Entry { name, number: target.number, stamp: target.stamp }
}

pub spec fn Entry.decode(record: [u8]) -> Entry {
  Entry { name: record[min(9, record.size)..], number: u32_at(record, 1), stamp: u32_at(record, 5) }
}

pub spec fn entry_of(node: [u8], position: Int) -> Entry {
  Entry.decode(bytes_from(node, slot_of(node, position)))
}

pub spec fn name_of(node: [u8], position: Int) -> [u8] { entry_of(node, position).name }

pub spec fn entries_of(node: [u8]) -> [Entry] {
  opaque

  claim result.size == count_of(node)
    and every position, entry in result { entry == entry_of(node, position) }

  range_list(0, count_of(node)).map(position => entry_of(node, position))
}

// The bytes that its slot and its record take.
pub spec fn Entry.footprint(self) -> Int { 2 + 9 + @name.size }

pub spec fn used_by(entries: [Entry]) -> Int { entries.sum(entry => entry.footprint()) }

// Where a record for a name of this size would start, if the gap has room for it and its slot.
pub spec fn room_for(node: [u8], name_size: Int) -> Int? {
  at = heap_of(node) - (9 + name_size)
  if at >= 6 + 2 * (count_of(node) + 1) { at } else { none }
}

// Whether the slots stop before the heap, and each leads to a record of its own that's in it.
pub spec fn is_sound(node: [u8]) -> Bool {
  node.size <= 32_768
    and 6 + 2 * count_of(node) <= heap_of(node)
    and every position in 0..count_of(node) {
      heap_of(node) <= slot_of(node, position) and end_of(node, position) <= node.size
    }
    and every j in 0..count_of(node) {
      every i in 0..j {
        end_of(node, i) <= slot_of(node, j) or end_of(node, j) <= slot_of(node, i)
      }
    }
}

// The first record whose name counts. A branch's first child's doesn't.
pub spec fn first_named(node: [u8]) -> Int {
  if u16_at(node, 0) == 0 { 0 } else { 1 }
}

// Whether the names that count are in order, with none empty or there twice.
pub spec fn is_ordered(node: [u8]) -> Bool {
  every j in first_named(node)..count_of(node) {
    name_of(node, j).size > 0
      and every i in first_named(node)..j { name_of(node, i).less(name_of(node, j)) }
  }
}

// Whether a name is at this position, or else comes after all the names before it and before all
// the rest. In a branch, a name that isn't there belongs with the last that comes before it.
pub spec fn belongs_at(node: [u8], name: [u8], position: Int, is_there: Bool) -> Bool {
  first = first_named(node)
  if is_there {
    return first <= position < count_of(node) and name_of(node, position) == name
  }

  first <= position + first <= count_of(node)
    and every at in first..position + first { name_of(node, at).less(name) }
    and every at in position + first..count_of(node) { name.less(name_of(node, at)) }
}

// A name's first eight bytes, padded with zeros, as a big-endian number.
pub spec fn prefix_of(name: [u8]) -> Int {
  opaque

  (byte_at(name, 0) << 56)
    + (byte_at(name, 1) << 48)
    + (byte_at(name, 2) << 40)
    + (byte_at(name, 3) << 32)
    + (byte_at(name, 4) << 24)
    + (byte_at(name, 5) << 16)
    + (byte_at(name, 6) << 8)
    + byte_at(name, 7)
}

pub proof fn prefixes_sort_as_names_do(a: [u8], b: [u8]) {
  claim if prefix_of(a) < prefix_of(b) { a.less(b) }

  // The first byte in which they differ decides both orders.
  if prefix_of(a) < prefix_of(b) {
    if range_list(0, 8).find_where(at => byte_at(a, at) != byte_at(b, at)) is some(first) {
      less_past(a, b, min(first, a.size))
    }
  }
}

// Whether a node has been edited, and is still sound and of the same kind, with these entries.
pub spec fn has_become(node: [u8], before: [u8], entries: [Entry]) -> Bool {
  node.size == before.size
    and is_sound(node)
    and first_named(node) == first_named(before)
    and entries_of(node) == entries
}

pub spec fn is_record(record: [u8], entry: Entry) -> Bool {
  record.size == 9 + byte_at(record, 0) and Entry.decode(record) == entry
}

// Whether a node's head has gained a slot that leads to `at`, where its heap now starts.
pub spec fn gains_slot(head: [u8], before: [u8], position: Int, at: Int, node_size: Int) -> Bool {
  head.size == before.size
    and u16_at(head, 0) == u16_at(before, 0)
    and count_of(head) == count_of(before) + 1
    and u16_at(head, 4) == node_size - at
    and slot_of(head, position) == at
    and every other in 0..position { slot_of(head, other) == slot_of(before, other) }
    and every other in position + 1..count_of(head) {
      slot_of(head, other) == slot_of(before, other - 1)
    }
}

pub spec fn loses_slot(head: [u8], before: [u8], position: Int) -> Bool {
  head.size == before.size
    and u16_at(head, 0) == u16_at(before, 0)
    and count_of(head) == count_of(before) - 1
    and u16_at(head, 4) == u16_at(before, 4)
    and every other in 0..position { slot_of(head, other) == slot_of(before, other) }
    and every other in position..count_of(head) {
      slot_of(head, other) == slot_of(before, other + 1)
    }
}

// A record reads the same in two nodes that have the same heap.
proof fn heap_is_kept(node: [u8], before: [u8], heap: Int) {
  require node.size == before.size, 0 <= heap
  require every at in heap..node.size { node[at] == before[at] }
  claim every at in heap..node.size { bytes_from(node, at) == bytes_from(before, at) }
}

// The disk may have an insertion's first change without its second.
pub proof fn the_gap_does_not_show(node: [u8], at: Int, record: [u8]) {
  spec next = patched(node, at, record)

  require is_sound(node), 6 + 2 * count_of(node) <= at, at + record.size <= heap_of(node)

  claim has_become(next, node, entries_of(node))
  claim next[..at] == node[..at] and heap_of(next) == heap_of(node)

  prove every position in 0..count_of(node) { slot_of(next, position) == slot_of(node, position) }
}

pub proof fn a_new_slot_adds_its_record(node: [u8], head: [u8], position: Int, at: Int) {
  spec (next, entries) = (patched(node, 0, head), entries_of(node))

  require is_sound(node), 0 <= position <= count_of(node)
  require head.size == 6 + 2 * (count_of(node) + 1),
    head.size <= at,
    at + 9 + byte_at(node, at) == heap_of(node)
  require gains_slot(head, node[..head.size], position, at, node.size)

  claim has_become(
    next,
    node,
    entries[..position] + [Entry.decode(bytes_from(node, at))] + entries[position..],
  )

  prove count_of(next) == count_of(node) + 1
    and heap_of(next) == at
    and slot_of(next, position) == at
  prove every other in 0..position { slot_of(next, other) == slot_of(node, other) }
  prove every other in position + 1..count_of(next) {
    slot_of(next, other) == slot_of(node, other - 1)
  }

  heap_is_kept(next, node, at)
  prove every other in 0..position { entry_of(next, other) == entry_of(node, other) }
  prove every other in position + 1..count_of(next) {
    entry_of(next, other) == entry_of(node, other - 1)
  }
}

pub proof fn a_lost_slot_removes_its_record(node: [u8], head: [u8], position: Int) {
  spec next = patched(node, 0, head)

  require is_sound(node), 0 <= position < count_of(node), head.size == 6 + 2 * count_of(node)
  require loses_slot(head, node[..head.size], position)

  claim has_become(next, node, entries_of(node).without(position))

  prove count_of(next) == count_of(node) - 1 and heap_of(next) == heap_of(node)
  prove every other in 0..position { slot_of(next, other) == slot_of(node, other) }
  prove every other in position..count_of(next) { slot_of(next, other) == slot_of(node, other + 1) }
  heap_is_kept(next, node, heap_of(node))
  prove every other in 0..position { entry_of(next, other) == entry_of(node, other) }
  prove every other in position..count_of(next) {
    entry_of(next, other) == entry_of(node, other + 1)
  }
}

pub spec fn is_target(bytes: [u8], target: Target) -> Bool {
  bytes.size == 8 and u32_at(bytes, 0) == target.number and u32_at(bytes, 4) == target.stamp
}

pub proof fn a_new_target_changes_one_record(
  node: [u8],
  position: Int,
  bytes: [u8],
  target: Target,
) {
  spec next = patched(node, slot_of(node, position) + 1, bytes)
  spec entry = Entry.of(name_of(node, position), target)

  require is_sound(node), 0 <= position < count_of(node), is_target(bytes, target)

  claim has_become(next, node, entries_of(node).with_item_at(position, entry))

  prove count_of(next) == count_of(node) and heap_of(next) == heap_of(node)
  prove every other in 0..count_of(node) { slot_of(next, other) == slot_of(node, other) }
  prove every other in 0..count_of(node) { end_of(next, other) == end_of(node, other) }
  prove every other in 0..count_of(node) {
    other == position
      or bytes_from(next, slot_of(node, other)) == bytes_from(node, slot_of(node, other))
  }

  prove entry_of(next, position) == entry
}

// An entry that's put where the search says leaves a leaf in order.
pub proof fn a_put_keeps_the_order(
  next: [u8],
  leaf: [u8],
  entry: Entry,
  position: Int,
  is_there: Bool,
) {
  spec entries = entries_of(leaf)

  require is_ordered(leaf), first_named(leaf) == 0, entry.name.size > 0
  require belongs_at(leaf, entry.name, position, is_there)
  require has_become(
    next,
    leaf,
    entries[..position] + [entry] + entries[position + Int(is_there)..],
  )

  claim is_ordered(next)

  // The names on either side of the entry are the leaf's own.
  prove every other in 0..position { name_of(next, other) == name_of(leaf, other) }
  prove every other in position + 1..count_of(next) {
    name_of(next, other) == name_of(leaf, other - 1 + Int(is_there))
  }
}

// So does any record's removal, from a leaf or a branch.
pub proof fn a_removal_keeps_the_order(next: [u8], node: [u8], position: Int) {
  require is_ordered(node), 0 <= position < count_of(node)
  require has_become(next, node, entries_of(node).without(position))
  claim is_ordered(next)

  prove every other in position..count_of(next) { name_of(next, other) == name_of(node, other + 1) }
}
