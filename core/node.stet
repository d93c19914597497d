// One block of a directory's B-tree. This module only reads bytes, and says how to change them.
//
//   | is a branch | count | heap size | slots, in order of name | gap | heap of records |
//
// Those first three take two bytes each, and so does a slot, which is the offset of a record. A
// block of zeros is an empty leaf. A record is its name's size, its target and its name.

const header_size = 6
const slot_size = 2
const name_offset = 9

// In a leaf, an inode and the stamp that it must have for the name to count. In a branch, the block
// of a child, which has the names from this record's up to the next one's. A branch's first child
// also has all the earlier names, so its record's name means nothing.
pub data Target { number: u32, stamp: u32 = 0 }
pub data Record { name: List<u8>, target: Target }

pub data Patch { at: Size, bytes: List<u8> }

// A node has room for at least four records, so that both halves of a split can take another.
pub fn max_name_size(block_size: Size) -> Size {
  min(255, (block_size - header_size) / 4 - slot_size - name_offset)
}

pub fn is_branch(node: [u8]) -> Bool { node.load_le16(0) != 0 }

pub fn count(node: [u8]) -> Size { node.load_le16(2) }

pub fn target_at(node: [u8], position: Size) -> Target {
  at = record_offset(node, position)
  Target { number: node.load_le32(at + 1), stamp: node.load_le32(at + 5) }
}

pub fn name_at(node: [u8], position: Size) -> [u8] {
  at = record_offset(node, position)
  node[at + name_offset..at + name_offset + Int(node[at])]
}

pub fn record_at(node: [u8], position: Size) -> Record {
  Record { name: name_at(node, position), target: target_at(node, position) }
}

pub fn records(node: [u8]) -> List<Record> {
  List.filled_by(count(node), position => record_at(node, position))
}

// In a leaf, returns where a name is or would go. In a branch, returns the child that covers it.
pub fn search(node: [u8], name: [u8]) -> Size {
  var low = Int(is_branch(node)), high = count(node)
  while low < high {
    middle = (low + high) / 2
    if name.less(name_at(node, middle)) { high = middle } else { low = middle + 1 }
  }

  // Now `low` is the first record that comes after the name.
  if is_branch(node) or (low > 0 and name_at(node, low - 1) == name) { low - 1 } else { low }
}

pub fn has_room(node: [u8], name_size: Size) -> Bool {
  if gap(node) >= footprint(name_size) { return true }
  var used = header_size
  for position in 0..count(node) { used += footprint(name_at(node, position).size) }
  used + footprint(name_size) <= node.size
}

pub fn encode(is_a_branch: Bool, sorted: [Record], block_size: Size) -> List<u8> {
  require header_size + sorted.sum(record => footprint(record.name.size)) <= block_size

  var node = List.filled(block_size, u8(0)), at = block_size
  for position, record in sorted {
    bytes = record.encode()
    at -= bytes.size
    node[at..at + bytes.size].copy_from(bytes)
    node.store_le16(slot_offset(position), u16(at))
  }

  node.store_le16(0, u16(is_a_branch))
  node.store_le16(2, u16(sorted.size))
  node.store_le16(4, u16(block_size - at))
  node
}

// Returns the patches that add a record to a node that has room. Until the last of them, the node
// still reads as it did, so the disk may have just the first.
pub fn insertion(node: [u8], position: Size, record: Record) -> List<Patch> {
  if gap(node) < footprint(record.name.size) {
    var all = records(node)
    all.insert(position, record)
    return [Patch { at: 0, bytes: encode(is_branch(node), all, node.size) }]
  }

  bytes = record.encode()
  at = node.size - heap_size(node) - bytes.size
  (split, end) = (slot_offset(position), slot_offset(count(node)))
  var head = concat([node[..split], u16(at).le_bytes(), node[split..end]])
  head.store_le16(2, u16(count(node) + 1))
  head.store_le16(4, u16(node.size - at))
  [Patch { at, bytes }, Patch { at: 0, bytes: head }]
}

// The record's bytes stay in the heap, until an insertion needs the room.
pub fn removal(node: [u8], position: Size) -> Patch {
  (split, end) = (slot_offset(position), slot_offset(count(node)))
  var head = concat([node[..split], node[split + slot_size..end]])
  head.store_le16(2, u16(count(node) - 1))
  Patch { at: 0, bytes: head }
}

pub fn retargeting(node: [u8], position: Size, target: Target) -> Patch {
  Patch { at: record_offset(node, position) + 1, bytes: target.encode() }
}

// Turns any node into an empty leaf.
pub fn clearing() -> Patch { Patch { at: 0, bytes: List.filled(header_size, u8(0)) } }

// Returns where to cut a full node's records, so that each half has about as many bytes.
pub fn middle(sorted: [Record]) -> Size {
  total = sorted.sum(record => footprint(record.name.size))
  var position = 0, before = 0
  while before * 2 < total {
    before += footprint(sorted[position].name.size)
    position += 1
  }

  position
}

fn Target.encode(self) -> List<u8> { concat([@number.le_bytes(), @stamp.le_bytes()]) }

fn Record.encode(self) -> List<u8> { concat([[u8(@name.size)], @target.encode(), @name]) }

fn footprint(name_size: Size) -> Int { slot_size + name_offset + name_size }

fn heap_size(node: [u8]) -> Size { node.load_le16(4) }

fn gap(node: [u8]) -> Int { node.size - heap_size(node) - slot_offset(count(node)) }

fn slot_offset(position: Size) -> Size { header_size + slot_size * position }

fn record_offset(node: [u8], position: Size) -> Size { node.load_le16(slot_offset(position)) }
