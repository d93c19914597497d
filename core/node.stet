// One block of a directory's B-tree.
//
//   | is a branch | count | heap size | slots, in order of name | gap | heap of records |
//
// Those first three take two bytes each, and so does a slot, which is the offset of a record. A
// block of zeros is an empty leaf. A record is its name's size, its target and its name.

import ./held { patched }
import ./specs/node_format as format {
  Entry, count_of, entries_of, entry_of, first_named, is_ordered, is_sound, name_of, prefix_of,
}

pub const header_size = 6
const slot_size = 2
const name_offset = 9
const target_size = 8

// In a leaf, an inode and the stamp that it must have for the name to count. In a branch, the block
// of a child, which has the names from this record's up to the next one's. A branch's first child
// also has all the earlier names, so its record's name means nothing.
pub data Target { number: u32, stamp: u32 = 0 }
pub data Record { name: List<u8>, target: Target }

pub spec fn as_entries(records: [Record]) -> [Entry] {
  records.map(record => Entry.of(record.name, record.target))
}

// A node has room for at least four records, so that both halves of a split can take another.
pub fn max_name_size(block_size: Size) -> Size {
  min(255, (block_size - header_size) / 4 - slot_size - name_offset)
}

pub fn is_branch(node: [u8]) -> Bool { node.load_le16(0) != 0 }

pub fn count(node: [u8]) -> Size { node.load_le16(2) }

pub fn target_at(node: [u8], position: Size) -> Target {
  claim if is_sound(node) and position < count_of(node) {
    Entry.of(name_of(node, position), result) == entry_of(node, position)
  }

  at = record_offset(node, position)
  Target { number: node.load_le32(at + 1), stamp: node.load_le32(at + 5) }
}

// A target's number, without reading its stamp.
pub fn number_at(node: [u8], position: Size) -> u32 {
  claim if is_sound(node) and position < count_of(node) {
    result == target_at(node, position).number
  }

  node.load_le32(target_offset(node, position))
}

pub fn name_at(node: [u8], position: Size) -> [u8] {
  claim result == name_of(node, position)

  at = record_offset(node, position)
  node[at + name_offset..at + name_offset + Int(node[at])]
}

pub fn record_at(node: [u8], position: Size) -> Record {
  Record { name: name_at(node, position), target: target_at(node, position) }
}

pub fn records(node: [u8]) -> List<Record> {
  require is_whole(node)
  claim if is_sound(node) { as_entries(result) == entries_of(node) }

  List.filled_by(count(node), position => record_at(node, position))
}

// Whether a node's header, slots and records all lie within it, as in any that this module made.
fn is_whole(node: [u8]) -> Bool {
  if node.size < header_size or node.size < head_size(count(node)) { return false }
  for position in 0..count(node) {
    at = record_offset(node, position)
    if at >= node.size or at + record_size(node[at]) > node.size { return false }
  }

  true
}

// In a leaf, returns where a name is or would go, and whether it's there. In a branch, returns the
// child that covers it, and whether that starts with it.
//
// It first tries `guess` and the record beside that. A wrong guess only costs time.
pub inline fn search(node: [u8], name: [u8], guess: Size? = none) -> (Size, Bool) {
  spec is_searchable = is_sound(node) and is_ordered(node) and first_named(node) <= count_of(node)
  claim if is_searchable { format.belongs_at(node, name, result.0, result.1) }

  prefix = prefix_from(name)
  first = Int(is_branch(node))
  var low = first, high = count(node)
  var guesses = 2
  while low < high {
    invariant first <= low and high <= count_of(node)
    invariant if is_searchable {
      low <= high
        and every position in first..low { name_of(node, position).less(name) }
        and every position in high..count_of(node) { name.less(name_of(node, position)) }
    }

    middle = if guesses > 0 and guess is some(near) {
      Int(near).clamp(low, high - 1)
    } else {
      (low + high) >> 1
    }

    guesses -= 1
    other = prefix_at(node, middle)
    proof format.prefixes_sort_as_names_do(name, name_of(node, middle))
    proof format.prefixes_sort_as_names_do(name_of(node, middle), name)
    if prefix == other and name == name_at(node, middle) { return (middle, true) }
    if prefix < other or (prefix == other and name.less(name_at(node, middle))) {
      high = middle
    } else {
      low = middle + 1
    }
  }

  // Now `low` is the first record that comes after the name.
  (low - first, false)
}

inline fn prefix_from(name: [u8]) -> u64 {
  claim result == prefix_of(name)

  name.load_le64_padded().swap_bytes()
}

// The first eight bytes of a name that isn't empty, padded with zeros, as a number that sorts as
// they do. For a shorter name the load starts in its target, so it never leaves the block.
inline fn prefix_at(node: [u8], position: Size) -> u64 {
  claim if name_of(node, position).size > 0 { result == prefix_of(name_of(node, position)) }

  at = record_offset(node, position)
  missing = max(8 - Int(node[at]), 0)
  node.load_be64(at + name_offset - missing) <<% (8 * missing)
}

// Whether a record fits without the node being encoded afresh.
inline fn has_gap(node: [u8], name_size: Size) -> Bool { gap(node) >= footprint(name_size) }

pub fn has_room(node: [u8], name_size: Size) -> Bool {
  has_gap(node, name_size) or header_size + used(node) + footprint(name_size) <= node.size
}

pub fn encode(is_a_branch: Bool, sorted: [Record], block_size: Size) -> List<u8> {
  require header_size + sorted.sum(record => footprint(record.name.size)) <= block_size
  claim if block_size <= 32_768 {
    result.size == block_size
      and is_sound(result)
      and first_named(result) == Int(is_a_branch)
      and entries_of(result) == as_entries(sorted)
  }

  var node = empty(is_a_branch, block_size)
  for record in sorted { push(edit node, record.name, record.target) }

  node
}

// Returns a new node with this one's records from `start` up to `end`.
fn part(node: [u8], start: Size, end: Size) -> List<u8> {
  spec is_inside = is_sound(node) and start <= end <= count_of(node)
  claim if is_inside {
    format.has_become(result, node, entries_of(node)[start..end])
  }

  var made = empty(is_branch(node), node.size)
  for position in start..end {
    push(edit made, name_at(node, position), target_at(node, position))
  }

  made
}

fn empty(is_a_branch: Bool, size: Size) -> List<u8> {
  require size >= header_size
  claim result.size == size and first_named(result) == Int(is_a_branch) and entries_of(result) == []
  claim size > 32_768 or is_sound(result)

  var node = List.filled(size, u8(0))
  node.store_le16(0, u16(is_a_branch))
  node
}

// Adds a record after all the others.
inline fn push(edit node: [u8], name: [u8], target: Target) {
  claim if is_sound(old node) {
    format.has_become(node, old node, entries_of(old node) + [Entry.of(name, target)])
  }

  at = next_record(node, name.size) else panic("a node's records fit in a node")
  (end, records, size) = (at + record_size(name.size), count(node), node.size)
  put_record(edit node[at..end], name, target)
  spec with_record = node
  add_slot(edit node[..head_size(records + 1)], records, at, size)
  proof if is_sound(old node) {
    prove with_record == patched(old node, at, with_record[at..end])
    format.the_gap_does_not_show(old node, at, with_record[at..end])
    format.a_new_slot_adds_its_record(with_record, node[..head_size(records + 1)], records, at)
  }
}

// Where a new record would start, or none if the node has no gap for it.
pub inline fn next_record(node: [u8], name_size: Size) -> Size? {
  claim result == format.room_for(node, name_size)

  if has_gap(node, name_size) { node.size - heap_size(node) - record_size(name_size) } else { none }
}

// In the gap, this doesn't change how the node reads until `add_slot`. So the disk may have just
// the record.
pub inline fn put_record(edit record: [u8], name: [u8], target: Target) {
  claim format.is_record(record, Entry.of(name, target))

  record[0] = u8(name.size)
  record[1..name_offset].copy_from(target.encode())
  record[name_offset..].copy_from(name)
}

// The size of a node's head, which is its header and slots.
pub fn head_size(records: Size) -> Size { slot_offset(records) }

// Makes the record that has been put at the end of the gap one of the node's. `head` has room for
// another slot.
pub fn add_slot(edit head: [u8], position: Size, at: Size, node_size: Size) {
  claim format.gains_slot(head, old head, position, at, node_size)

  records = count(head)
  head.copy_items(
    slot_offset(position),
    slot_offset(position + 1),
    slot_size * (records - position),
  )
  head.store_le16(slot_offset(position), u16(at))
  head.store_le16(2, u16(records + 1))
  head.store_le16(4, u16(node_size - at))
}

// The record's bytes stay in the heap, until an insertion needs the room.
pub fn remove_slot(edit head: [u8], position: Size) {
  claim format.loses_slot(head, old head, position)

  left = count(head) - 1
  head.copy_items(slot_offset(position + 1), slot_offset(position), slot_size * (left - position))
  head.store_le16(2, u16(left))
}

// Turns any node into an empty leaf, by changing only its header.
pub fn clear(edit head: [u8]) { head[..header_size].fill(0) }

pub fn target_offset(node: [u8], position: Size) -> Size { record_offset(node, position) + 1 }

// A full node's records in two new nodes. `separator` is the first name in `high`.
pub data Halves { low: List<u8>, high: List<u8>, separator: List<u8> }

pub fn halves(node: [u8]) -> Halves {
  require count(node) >= 4  // With fewer, it would have room for any name.

  // No record is lost, repeated or moved.
  claim if is_sound(node) {
    (entries, cut) = (entries_of(node), count_of(result.low))
    cut <= entries.size
      and format.has_become(result.low, node, entries[..cut])
      and format.has_become(result.high, node, entries[cut..])
      and result.separator == name_of(node, cut)
  }

  // With two records in each half, every level of a tree gains at most half as many as the one
  // below it, so the tree stays in proportion to its names.
  claim if is_sound(node) { count_of(result.low) >= 2 and count_of(result.high) >= 2 }

  cut = middle(node).clamp(2, count(node) - 2)
  Halves {
    low: part(node, 0, cut),
    high: part(node, cut, count(node)),
    separator: name_at(node, cut),
  }
}

// Returns a branch with two children in place of one. The second has the names from `separator` on.
pub fn with_split_child(
  branch: [u8],
  position: Size,
  low: Target,
  separator: [u8],
  high: Target,
) -> List<u8> {
  claim if is_sound(branch) and first_named(branch) == 1 {
    entries = entries_of(branch)
    position < entries.size
      and format.has_become(
        result,
        branch,
        entries[..position]
          + [Entry.of(entries[position].name, low), Entry.of(separator, high)]
          + entries[position + 1..],
      )
  }

  var children = records(branch)
  children[position].target = low
  children.insert(position + 1, Record { name: separator, target: high })
  encode(true, children, branch.size)
}

// Returns where to cut a full node's records, so that each half has about as many bytes.
fn middle(node: [u8]) -> Size {
  spec entries = entries_of(node)
  claim result <= entries.size and 2 * format.used_by(entries[..result]) >= format.used_by(entries)
  claim result == 0 or 2 * format.used_by(entries[..result - 1]) < format.used_by(entries)

  total = used(node)
  var position = 0, before = 0
  while before * 2 < total {
    invariant position <= entries.size and before == format.used_by(entries[..position])

    before += footprint(name_at(node, position).size)
    position += 1
  }

  position
}

// The bytes that a node's slots and records take.
fn used(node: [u8]) -> Int {
  claim result == format.used_by(entries_of(node))

  var total = 0
  for position in 0..count(node) { total += footprint(name_at(node, position).size) }

  total
}

pub fn Target.encode(self) -> [u8; target_size] {
  claim format.is_target(result, self)

  (u64(@number) | (u64(@stamp) << 32)).le_bytes()
}

pub fn record_size(name_size: Size) -> Int { name_offset + name_size }

fn footprint(name_size: Size) -> Int { slot_size + record_size(name_size) }

fn heap_size(node: [u8]) -> Size { node.load_le16(4) }

fn gap(node: [u8]) -> Int { node.size - heap_size(node) - slot_offset(count(node)) }

fn slot_offset(position: Size) -> Size { header_size + slot_size * position }

fn record_offset(node: [u8], position: Size) -> Size { node.load_le16(slot_offset(position)) }
