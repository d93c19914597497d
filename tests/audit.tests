// Judges a disk from its bytes alone. It shares no code with the file system.

import ../core/disk { Disk, peek }
import ./helpers { fresh }

// What a path leads to. A directory has no contents.
pub data Item { inode: Int, contents: List<u8>? }

// The harm that a crash is allowed to do.
pub data Leaks { blocks: Int = 0, inodes: Int = 0, high_link_counts: Int = 0, stale_names: Int = 0 }

pub data Audit { items: Map<Text, Item>, leaks: Leaks }

data Name { text: Text, inode: Int, stamp: u32 }

// An inode that's in use. `blocks` leaves out those past a file's end.
data Owner {
  links: Int,
  contents: List<u8>?,
  names: List<Name> = [],
  blocks: Int = 0,
  stamp: u32 = 0,
}

type Walk { disk: read Disk, block_bits: List<u8>, data_start: Int, owned: Set<Int> }

// Fails the test if any inode in use, even one that no path reaches, has a name or a pointer that
// leads to something uninitialised or freed, shares a block, or has too low a link count.
pub fn audit(disk: Disk) -> Audit {
  size = disk.block_size
  inode_count = Int(peek(disk, 0).load_le32(8))
  inode_bitmap = 1 + Int(disk.block_count).ceil_div(size * 8)
  inode_table = inode_bitmap + inode_count.ceil_div(size * 8)
  data_start = inode_table + (inode_count * 32).ceil_div(size)
  inode_bits = area(disk, inode_bitmap, inode_table)
  inodes = area(disk, inode_table, data_start)

  var walk = Walk { disk, block_bits: area(disk, 1, inode_bitmap), data_start, owned: Set() }
  var owners = Map<Int, Owner>()
  for number in 0..inode_count {
    if inodes[number * 32 + 4] == 0 { continue }
    expect is_set(inode_bits, number)
    owners[number] = walk.inode(inodes[number * 32..][..32])
  }

  var names = List.filled(inode_count, 0)
  for _, owner in owners {
    for name in owner.names {
      expect owners.has(name.inode)
      names[name.inode] += 1
    }
  }

  names[0] += 1
  for number, owner in owners { expect owner.links >= max(1, names[number]) }

  var items = Map<Text, Item>(), reached = Set.of([0])
  add_items(owners, 0, "", edit items, edit reached)
  var leaks = Leaks {
    blocks: count_set(walk.block_bits, data_start, disk.block_count),
    inodes: count_set(inode_bits, 0, inode_count) - reached.size,
  }

  for number in reached {
    leaks.blocks -= owners[number].blocks
    leaks.stale_names += owners[number].names.count(name => name.stamp != owners[name.inode].stamp)
    if owners[number].links > names[number] { leaks.high_link_counts += 1 }
  }

  Audit { items, leaks }
}

fn add_items(
  owners: Map<Int, Owner>,
  directory: Int,
  path: Str,
  edit items: Map<Text, Item>,
  edit reached: Set<Int>,
) {
  for name in owners[directory].names {
    if name.stamp != owners[name.inode].stamp { continue }
    contents = owners[name.inode].contents
    items["{path}/{name.text}"] = Item { inode: name.inode, contents }
    expect contents is not none or not reached.has(name.inode)  // A directory has just one name.
    reached.add(name.inode)
    add_items(owners, name.inode, "{path}/{name.text}", edit items, edit reached)
  }
}

fn Walk.inode(edit self, bytes: [u8]) -> Owner {
  var owner = Owner { links: bytes.load_le32(0), contents: none }
  if bytes[4] == 2 {
    owner.stamp = bytes.load_le32(12)
    @node(bytes.load_le32(8), "", none, edit owner)
    return owner
  }

  expect bytes[4] == 1
  size = Int(bytes.load_le64(8))
  var span: Int = @disk.block_size, contents = List<u8>()
  while span * 4 < size { span = span * @disk.block_size / 4 }
  owner.blocks = @pointers(bytes[16..], span, size, edit contents)
  expect contents.size == size
  owner.contents = contents
  owner
}

// Follows pointers that each cover `span` bytes, and adds the first `wanted` bytes to `contents`.
// Returns the number of blocks that those bytes need.
fn Walk.pointers(
  edit self,
  pointers: [u8],
  span: Int,
  wanted: Int,
  edit contents: List<u8>,
) -> Int {
  var needed = 0
  for slot in 0..pointers.size / 4 {
    (block, left) = (pointers.load_le32(slot * 4), wanted - slot * span)
    if block == 0 {
      expect left <= 0
      continue
    }

    bytes = @claim_block(block)
    if left > 0 { needed += 1 }
    if span == bytes.size {
      contents.extend(bytes[..left.clamp(0, span)])
    } else {
      needed += @pointers(bytes, span * 4 / bytes.size, min(left, span), edit contents)
    }
  }

  needed
}

// Adds a node's names, which must be in order, from `low` and before `high`.
fn Walk.node(edit self, block: u32, low: Str, high: Str?, edit owner: Owner) {
  bytes = @claim_block(block)
  owner.blocks += 1
  records = List.filled_by(bytes.load_le16(2), position => {
    at = Int(bytes.load_le16(6 + 2 * position))
    Name {
      text: bytes[at + 9..][..bytes[at]].utf8_lossy(),
      inode: bytes.load_le32(at + 1),
      stamp: bytes.load_le32(at + 5),
    }
  })

  expect bytes.load_le16(0) <= 1 and (owner.blocks == 1 or not records.is_empty())
  for position, record in records {
    if bytes.load_le16(0) == 1 {
      start: Str = if position == 0 { low } else { record.text }
      end: Str? = if position + 1 < records.size { records[position + 1].text[..] } else { high }
      @node(u32(record.inode), start, end, edit owner)
    } else {
      expect low <= record.text and (if high is some(limit) { record.text < limit } else { true })
      expect (owner.names.last()?.text else "") < record.text
      owner.names.push(record)
    }
  }
}

fn Walk.claim_block(edit self, block: u32) -> List<u8> {
  expect @data_start <= block < @disk.block_count
  expect is_set(@block_bits, block)  // It hasn't been freed.
  expect not @owned.has(block)       // Nothing else has it.
  @owned.add(block)
  bytes = peek(@disk, block)
  expect not bytes.all(byte => byte == 0xa5)  // It has been written.
  bytes
}

fn area(disk: Disk, start: Int, end: Int) -> List<u8> {
  List.filled_by(end - start, n => peek(disk, u32(start + n))).flatten()
}

fn is_set(bits: [u8], number: Int) -> Bool { ((bits[number / 8] >> (number % 8)) & 1) == 1 }

fn count_set(bits: [u8], start: Int, end: Int) -> Int {
  var count = 0
  for number in start..end { count += Int(is_set(bits, number)) }
  count
}

test "an audit finds a synced disk's files and no leaks, and a crashed one's leaks" {
  var fs = fresh(["d"], block_count: 100, block_size: 128, inodes: 8)
  fs.create("d/m", [7; 600])
  fs.sync()
  found = audit(fs.disk())
  expect found.items.keys() == ["/d", "/d/m"] and found.leaks == Leaks {}
  expect found.items["/d/m"].contents == List.filled(600, u8(7))

  fs.delete("d/m")
  fs.cut_power_after(1)
  expect fs.sync() fails :power_cut
  expect audit(fs.disk()).leaks == Leaks { blocks: 6, inodes: 1 }
}
