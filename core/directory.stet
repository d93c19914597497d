// A directory's entries, in a B-tree whose root stays in one block.
//
// Three rules keep the tree on the disk sound:
// - A change to a node waits for the changes above it. So once it's on the disk, a lookup there
//   sees it, and the changes to one name arrive in order.
// - A node that splits is copied to two new blocks, which its parent takes in one change.
// - A node that would become empty is dropped from its parent instead, so only a root is ever
//   empty.
// In the last two, the parent also waits for whatever the old node was waiting for.

import ./cache { Mark }
import ./disk { Block }
import ./errors { Error }
import ./newest
import ./node { Record, Target }
import ./specs/node_format {
  Entry, count_of, entries_of, entry_of, first_named, is_ordered, is_sound,
}
import ./specs/tree_format { Blocks }
import ./syncing
import ./volume { Volume }

// A node on the way from the root to a leaf, and where a name belongs among its `count` records.
data Step { block: Block, position: Size, count: Size }

// Where a name is or would go. It's good until the directory next changes.
pub type Trail {
  branches: List<Step>,
  leaf: Step,
  pub readonly found: Target?,
  record_start: Size?,  // Where the leaf's gap could take the name.
}

// Whether it says what its leaf now has of a name.
pub spec fn Trail.is_good(self, blocks: Blocks, name: [u8]) -> Bool {
  leaf = blocks.get(@leaf.block)
  tree_format.is_leaf_for(leaf, name, @leaf.position, @found)
    and @leaf.count == count_of(leaf)
    and @record_start == node_format.room_for(leaf, name.size)
}

// Names tend to be added and removed in order, so a search in a leaf starts where the last one
// there ended. Leaves share these by their blocks' low bits.
pub type Fingers { positions: [u16; 1024] }

pub fn Fingers.new() -> Fingers { Fingers { positions: [0; 1024] } }

inline fn Fingers.of(self, leaf: Block) -> edit u16 { @positions[leaf % 1024] }

pub fn find(edit volume: Volume, root: Block, name: [u8]) -> Target? {
  // In a tree that's in order, it finds a name in whichever leaf has it, and only if one does.
  claim if succeeds {
    blocks = Blocks.of(volume.cache)
    every height: Size {
      if blocks.is_tree(root, height) { blocks.has_just(root, height, name, result) }
    }
  }

  trail_to(edit volume, root, name).found
}

pub fn trail_to(edit volume: Volume, root: Block, name: [u8]) -> Trail {
  claim if succeeds {
    blocks = Blocks.of(volume.cache)
    every height: Size {
      if blocks.is_tree(root, height) {
        result.is_good(blocks, name) and blocks.has_just(root, height, name, result.found)
      }
    }
  }

  newest.insert_if_in(edit volume, root)
  spec blocks = Blocks.of(volume.cache)
  var trail = Trail {
    branches: [],
    leaf: Step { block: root, position: 0, count: 0 },
    found: none,
    record_start: none,
  }

  var next: Block? = root
  while next is some(block) {
    // The search changes no block, and finds nothing before its leaf.
    invariant identical(Blocks.of(volume.cache), blocks) and (next is none or trail.found is none)
    invariant every height: Size {
      if blocks.is_tree(root, height) {
        reached = next else trail.leaf.block
        blocks.has_the_name_in(reached, height - trail.branches.size, name, root, height)
          and (next is not none or trail.is_good(blocks, name))
      }
    }

    next = descend(edit volume, block, name, edit trail)
  }

  prove every height: Size {
    if blocks.is_tree(root, height) { blocks.has_just(root, height, name, trail.found) }
  } by {
    tree_format.a_leaf_has_just_what_is_found(
      blocks,
      trail.leaf.block,
      height - trail.branches.size,
      name,
      trail.leaf.position,
      trail.found,
    )
  }

  trail
}

// Adds a node to a trail, and returns the next, or none if this is its leaf.
inline fn descend(edit volume: Volume, block: Block, name: [u8], edit trail: Trail) -> Block? {
  spec blocks = Blocks.of(old volume.cache)
  proved require trail.found is none
  claim identical(Blocks.of(volume.cache), blocks)
  claim if succeeds and result is some(child) {
    trail.branches.size == old trail.branches.size + 1
      and trail.found is none
      and every height: Int {
        if blocks.is_tree(block, height) {
          blocks.has_the_name_in(child, height - 1, name, block, height)
        }
      }
  }

  claim if succeeds and result is none {
    trail.branches == old trail.branches and trail.leaf.block == block and every height: Int {
      if blocks.is_tree(block, height) { trail.is_good(blocks, name) }
    }
  }

  volume.cache.read(block, bytes => {
    count = node.count(bytes)
    if node.is_branch(bytes) {
      (position, _is_there) = node.search(bytes, name)
      trail.branches.push(Step { block, position, count })
      prove every height: Int {
        if blocks.is_tree(block, height) {
          blocks.has_the_name_in(blocks.child(block, position), height - 1, name, block, height)
        }
      } by {
        tree_format.one_child_has_the_name(blocks, block, height, name, position, _is_there)
      }

      return some(node.target_at(bytes, position).number)
    }

    edit finger = volume.fingers.of(block)
    (position, is_there) = node.search(bytes, name, guess: Size(finger))
    finger = u16(position)
    trail.leaf = Step { block, position, count }
    trail.record_start = node.next_record(bytes, name.size)
    if is_there { trail.found = node.target_at(bytes, position) }
    none
  })
}

// Shows `visit` a copy of each leaf, in order of name. It mustn't change this directory.
pub fn each_leaf(edit volume: Volume, root: Block, visit: fn(edit Volume, [u8]) fails Error) {
  newest.insert_if_in(edit volume, root)
  var unvisited: List<Block> = [root], bytes = List<u8>()
  while unvisited.pop() is some(block) {
    bytes.clear()
    volume.cache.copy_out(block, 0, volume.block_size(), edit bytes)
    if not node.is_branch(bytes) {
      visit(edit volume, bytes)
      continue
    }

    for position in reverse 0..node.count(bytes) {
      unvisited.push(node.target_at(bytes, position).number)
    }
  }
}

pub fn first_entry(edit volume: Volume, root: Block) -> Record? {
  leaf = trail_to(edit volume, root, []).leaf
  if leaf.count == 0 {
    if leaf.block != root { panic("only a root is ever empty") }
    return none
  }

  volume.cache.read(leaf.block, bytes => node.record_at(bytes, 0))
}

pub fn blocks(edit volume: Volume, root: Block) -> List<Block> {
  var found: List<Block> = [root], visited = 0
  while visited < found.size {
    block = found[visited]
    volume.cache.read(block, bytes => if node.is_branch(bytes) {
      for position in 0..node.count(bytes) { found.push(node.target_at(bytes, position).number) }
    })

    visited += 1
  }

  found
}

// Splits nodes until `put` can take this name, and keeps its trail up to date. If the disk is full,
// the entries are as they were.
pub inline fn make_room(edit volume: Volume, edit trail: Trail, name: [u8]) {
  if trail.record_start is none { split_for(edit volume, edit trail, name) }
}

fn split_for(edit volume: Volume, edit trail: Trail, name: [u8]) {
  longest = node.max_name_size(volume.block_size())
  while trail.found is none and not has_room(edit volume, trail.leaf, name.size) {
    steps = trail.steps()
    var depth = steps.size - 1
    while depth > 0 and not has_room(edit volume, steps[depth - 1], longest) { depth -= 1 }
    syncing.need_blocks(edit volume, 2)
    split(edit volume, steps[..depth], steps[depth].block)
    trail = trail_to(edit volume, steps[0].block, name)
  }
}

// Adds an entry, for which there's room, or gives an existing one a new target.
pub fn put(edit volume: Volume, trail: Trail, name: [u8], target: Target, after: [Mark]) -> Mark {
  require name.size <= node.max_name_size(volume.block_size())

  // Its leaf has this entry in its place and all its others, and no other block changes.
  spec before = Blocks.of(old volume.cache)
  spec block = trail.leaf.block
  spec position = trail.leaf.position
  claim if succeeds and trail.is_good(before, name) {
    entries = entries_of(before.get(block))
    later = entries[position + Int(trail.found is not none)..]
    Blocks.of(volume.cache)
      .has_edited(before, block, entries[..position] + [Entry.of(name, target)] + later)
  }

  claim if succeeds and trail.is_good(before, name) and name.size > 0 {
    is_ordered(Blocks.of(volume.cache).get(block))
  } by {
    node_format.a_put_keeps_the_order(
      Blocks.of(volume.cache).get(block),
      before.get(block),
      Entry.of(name, target),
      position,
      trail.found is not none,
    )
  }

  if trail.found is not none { return retarget(edit volume, trail, target, after) }
  start = trail.record_start else return repack(edit volume, trail, name, target, after)
  put_record(edit volume, trail, start, name, target, after)
  spec with_record = Blocks.of(volume.cache).get(block)
  added = add_slot(edit volume, trail.leaf, start)
  proof if trail.is_good(before, name) {
    record = with_record[start..start + node.record_size(name.size)]
    node_format.the_gap_does_not_show(before.get(block), start, record)
    prove node_format.bytes_from(with_record, start) == record
    head = Blocks.of(volume.cache).get(block)[..node.head_size(trail.leaf.count + 1)]
    node_format.a_new_slot_adds_its_record(with_record, head, position, start)
  }

  added
}

fn retarget(edit volume: Volume, trail: Trail, target: Target, after: [Mark]) -> Mark {
  spec before = Blocks.of(old volume.cache)
  spec position = trail.leaf.position
  spec leaf = before.get(trail.leaf.block)
  claim if succeeds and is_sound(leaf) and position < count_of(leaf) {
    entry = Entry.of(entry_of(leaf, position).name, target)
    Blocks.of(volume.cache)
      .has_edited(before, trail.leaf.block, entries_of(leaf).with_item_at(position, entry))
  }

  at = volume.cache.read(trail.leaf.block, bytes => node.target_offset(bytes, trail.leaf.position))
  encoded = target.encode()
  proof if is_sound(leaf) and position < count_of(leaf) {
    node_format.a_new_target_changes_one_record(leaf, position, encoded, target)
  }

  overwrite(edit volume, trail.branches, trail.leaf.block, at, encoded, after)
}

// Encodes a leaf afresh with one more record, to use the room that removed ones have left.
fn repack(edit volume: Volume, trail: Trail, name: [u8], target: Target, after: [Mark]) -> Mark {
  spec before = Blocks.of(old volume.cache)
  spec position = trail.leaf.position
  spec leaf = before.get(trail.leaf.block)
  claim if succeeds and is_sound(leaf) and first_named(leaf) == 0 {
    entries = entries_of(leaf)
    position <= entries.size
      and Blocks.of(volume.cache).has_edited(
        before,
        trail.leaf.block,
        entries[..position] + [Entry.of(name, target)] + entries[position..],
      )
  }

  var all = volume.cache.read(trail.leaf.block, node.records)
  all.insert(trail.leaf.position, Record { name, target })
  bytes = node.encode(false, all, volume.block_size())
  overwrite(edit volume, trail.branches, trail.leaf.block, 0, bytes, after)
}

inline fn put_record(
  edit volume: Volume,
  trail: Trail,
  start: Size,
  name: [u8],
  target: Target,
  after: [Mark],
) {
  claim if succeeds {
    (now, block, end) = (Blocks.of(volume.cache), trail.leaf.block, start + 9 + name.size)
    now.has_changed_only(Blocks.of(old volume.cache), block, start, end)
      and node_format.is_record(now.get(block)[start..end], Entry.of(name, target))
  }

  end = start + node.record_size(name.size)
  _ = edit_node(edit volume, trail.branches, trail.leaf.block, start, end, after, (edit record) => {
    node.put_record(edit record, name, target)
  })
}

// This needn't wait for anything, since it follows the record in the same block.
inline fn add_slot(edit volume: Volume, leaf: Step, start: Size) -> Mark {
  spec before = Blocks.of(old volume.cache)
  claim if succeeds {
    (now, earlier, end) =
      (Blocks.of(volume.cache), before.get(leaf.block), 6 + 2 * (leaf.count + 1))
    now.has_changed_only(before, leaf.block, 0, end)
      and node_format.gains_slot(
        now.get(leaf.block)[..end],
        earlier[..end],
        leaf.position,
        start,
        earlier.size,
      )
  }

  size = volume.block_size()
  volume.cache.edit_block(leaf.block, 0, node.head_size(leaf.count + 1), [], (edit head) => {
    node.add_slot(edit head, leaf.position, start, size)
  })
}

// Removes an entry that's there. This needs no free space.
pub fn remove(edit volume: Volume, trail: Trail, after: [Mark]) -> Mark {
  // A leaf that has other entries keeps them all, and no other block changes.
  spec before = Blocks.of(old volume.cache)
  claim if succeeds and trail.leaf.count > 1 and trail.leaf.is_at_a_record(before) {
    entries = entries_of(before.get(trail.leaf.block))
    Blocks.of(volume.cache)
      .has_edited(before, trail.leaf.block, entries.without(trail.leaf.position))
  }

  spec leaf = before.get(trail.leaf.block)
  claim if succeeds
      and trail.leaf.count > 1
      and trail.leaf.is_at_a_record(before)
      and is_ordered(leaf) {
    is_ordered(Blocks.of(volume.cache).get(trail.leaf.block))
  } by {
    node_format.a_removal_keeps_the_order(
      Blocks.of(volume.cache).get(trail.leaf.block),
      leaf,
      trail.leaf.position,
    )
  }

  if trail.found is none { panic("only an entry that was found is removed") }
  if trail.leaf.count > 1 or trail.branches.is_empty() {
    return remove_record(edit volume, trail.branches, trail.leaf, after)
  }

  steps = trail.steps()
  var depth = steps.size - 1
  while depth > 0 and steps[depth].count == 1 { depth -= 1 }
  dropped = steps[depth + 1..]
  waits = after + dropped.map(step => volume.cache.latest(step.block))
  removed = remove_record(edit volume, steps[..depth], steps[depth], waits)
  for step in dropped { volume.backlog.add(:free_block(step.block), after: removed) }
  removed
}

// Empties a directory, and leaves its other nodes and its entries' links for a sweep to repair.
pub fn abandon_entries(edit volume: Volume, root: Block) {
  _ = volume.cache.edit_block(root, 0, node.header_size, [], node.clear)
}

fn Trail.steps(self) -> List<Step> { @branches + [@leaf] }

spec fn Step.is_at_a_record(self, blocks: Blocks) -> Bool {
  is_sound(blocks.get(@block)) and @position < @count and @count == count_of(blocks.get(@block))
}

// Removes a leaf's entry or a branch's child. A node that loses its last becomes an empty leaf.
fn remove_record(edit volume: Volume, above: [Step], step: Step, after: [Mark]) -> Mark {
  spec before = Blocks.of(old volume.cache)
  claim if succeeds and step.count > 1 and step.is_at_a_record(before) {
    Blocks.of(volume.cache)
      .has_edited(before, step.block, entries_of(before.get(step.block)).without(step.position))
  }

  end = node.head_size(step.count)
  if step.count == 1 {
    return edit_node(edit volume, above, step.block, 0, end, after, node.clear)
  }

  removed = edit_node(edit volume, above, step.block, 0, end, after, (edit head) => {
    node.remove_slot(edit head, step.position)
  })

  proof if step.is_at_a_record(before) {
    now = Blocks.of(volume.cache)
    prove now.has_changed_only(before, step.block, 0, end)
    node_format.a_lost_slot_removes_its_record(
      before.get(step.block),
      now.get(step.block)[..end],
      step.position,
    )
  }

  removed
}

// Splits a node. Its parent, if it has one, has room for another child.
fn split(edit volume: Volume, above: [Step], full: Block) {
  halves = volume.cache.read(full, node.halves)
  var after: List<Mark> = [volume.cache.latest(full)]
  low = Target { number: volume.new_block(halves.low, edit after) }
  high = Target { number: volume.new_block(halves.high, edit after) }

  parent = above.last() else {
    children = [Record { name: [], target: low }, Record { name: halves.separator, target: high }]
    _ = overwrite(
      edit volume,
      above,
      full,
      0,
      node.encode(true, children, volume.block_size()),
      after,
    )
    return
  }

  bytes = volume.cache.read(
    parent.block,
    branch => node.with_split_child(branch, parent.position, low, halves.separator, high),
  )
  replaced = overwrite(edit volume, above[..above.size - 1], parent.block, 0, bytes, after)
  volume.backlog.add(:free_block(full), after: replaced)
}

fn overwrite(
  edit volume: Volume,
  above: [Step],
  block: Block,
  at: Size,
  bytes: [u8],
  after: [Mark],
) -> Mark {
  claim if succeeds {
    (now, end) = (Blocks.of(volume.cache), at + bytes.size)
    now.has_changed_only(Blocks.of(old volume.cache), block, at, end)
      and now.get(block)[at..end] == bytes
  }

  edit_node(
    edit volume,
    above,
    block,
    at,
    at + bytes.size,
    after,
    (edit part) => part.copy_from(bytes),
  )
}

// Changes a node from `start` up to `end`, after the changes to the nodes above it.
inline fn edit_node(
  edit volume: Volume,
  above: [Step],
  block: Block,
  start: Size,
  end: Size,
  after: [Mark],
  update: fn(edit [u8]),
) -> Mark {
  var waits = List<Mark>()
  for step in above {
    latest = volume.cache.latest(step.block)
    if not volume.cache.is_on_disk(latest) { waits.push(latest) }
  }

  if not waits.is_empty() { waits.extend(after) }
  volume.cache.edit_block(block, start, end, if waits.is_empty() { after } else { waits }, update)
}

fn has_room(edit volume: Volume, step: Step, name_size: Size) -> Bool {
  volume.cache.read(step.block, bytes => node.has_room(bytes, name_size))
}
