// A directory's entries, in a B-tree whose root stays in one block.
//
// Three rules keep the tree on the disk sound:
// - A change to a node waits for the changes above it. So once it's on the disk, a lookup there
//   sees it, and the changes to one name arrive in order.
// - A node that splits is copied to two new blocks, which its parent takes in one change.
// - A node that would become empty is dropped from its parent instead, so only a root is ever
//   empty.
// In the last two, the parent also waits for whatever the old node was waiting for.

import ./cache { Mark }
import ./disk { Block }
import ./node { Patch, Record, Target }
import ./reclaim
import ./volume { Volume }

// A node on the way from the root to a leaf, and where a name belongs among its `count` records.
data Step { block: Block, position: Size, count: Size }
data Trail { steps: List<Step>, found: Target? }

pub fn find(edit volume: Volume, root: Block, name: [u8]) -> Target? {
  descend(edit volume, root, name).found
}

// Returns all the entries, in order of name.
pub fn entries(edit volume: Volume, root: Block) -> List<Record> {
  (is_branch, records) = contents(edit volume, root)
  if not is_branch { return records }

  // allow(may-not-terminate): the nodes form a tree, and each call goes down a level.
  records.flat_map(child => entries(edit volume, child.target.number))
}

pub fn first_entry(edit volume: Volume, root: Block) -> Record? {
  leaf = descend(edit volume, root, []).leaf()
  if leaf.count == 0 { return none }
  volume.cache.read(leaf.block, bytes => node.record_at(bytes, 0))
}

pub fn blocks(edit volume: Volume, root: Block) -> List<Block> {
  var found: List<Block> = [root]
  (is_branch, records) = contents(edit volume, root)
  if is_branch {
    // allow(may-not-terminate): the nodes form a tree, and each call goes down a level.
    for child in records { found.append(blocks(edit volume, child.target.number)) }
  }

  found
}

// Splits nodes until `put` can take this name. If the disk is full, the entries are as they were.
pub fn make_room(edit volume: Volume, root: Block, name: [u8]) {
  require name.size <= node.max_name_size(volume.block_size())

  longest = node.max_name_size(volume.block_size())
  loop {
    trail = descend(edit volume, root, name)
    if trail.found is not none or has_room(edit volume, trail.leaf(), name.size) { return }
    var depth = trail.steps.size - 1
    while depth > 0 and not has_room(edit volume, trail.steps[depth - 1], longest) { depth -= 1 }
    reclaim.need_blocks(edit volume, 2)
    split(edit volume, trail.steps[..depth + 1])
  }
}

// Adds an entry, for which there's room, or gives an existing one a new target.
pub fn put(edit volume: Volume, root: Block, name: [u8], target: Target, after: [Mark]) -> Mark {
  require name.size <= node.max_name_size(volume.block_size())

  trail = descend(edit volume, root, name)
  leaf = trail.leaf()
  patches = volume.cache.read(leaf.block, bytes => if trail.found is none {
    node.insertion(bytes, leaf.position, Record { name, target })
  } else {
    [node.retargeting(bytes, leaf.position, target)]
  })

  for patch in patches { _ = apply(edit volume, trail.steps, patch, after) }
  volume.cache.latest(leaf.block)
}

// Removes an entry that's there. This needs no free space.
pub fn remove(edit volume: Volume, root: Block, name: [u8], take after: List<Mark>) -> Mark {
  trail = descend(edit volume, root, name)
  if trail.found is none { panic("only an entry that was found is removed") }

  var depth = trail.steps.size - 1
  while depth > 0 and trail.steps[depth].count == 1 { depth -= 1 }
  (kept, dropped) = (trail.steps[depth], trail.steps[depth + 1..])
  for step in dropped { after.push(volume.cache.latest(step.block)) }

  patch = if kept.count == 1 {
    node.clearing()
  } else {
    volume.cache.read(kept.block, bytes => node.removal(bytes, kept.position))
  }

  removed = apply(edit volume, trail.steps[..depth + 1], patch, after)
  for step in dropped { volume.backlog.add(:free_block(step.block), after: removed) }
  removed
}

// Empties a directory, and leaves its other nodes and its entries' links for a sweep to repair.
pub fn abandon_entries(edit volume: Volume, root: Block) {
  patch = node.clearing()
  _ = volume.cache.change(root, patch.at, patch.bytes)
}

fn Trail.leaf(self) -> Step { @steps[@steps.size - 1] }

fn descend(edit volume: Volume, root: Block, name: [u8]) -> Trail {
  var trail = Trail { steps: [], found: none }, next: Block? = root
  while next.take() is some(block) {
    volume.cache.read(block, bytes => {
      (position, count) = (node.search(bytes, name), node.count(bytes))
      trail.steps.push(Step { block, position, count })
      if node.is_branch(bytes) {
        next = node.target_at(bytes, position).number
      } else if position < count and node.name_at(bytes, position) == name {
        trail.found = node.target_at(bytes, position)
      }
    })
  }

  trail
}

// Splits the last node of `steps`. Its parent, if it has one, has room for another child.
fn split(edit volume: Volume, steps: [Step]) {
  full = steps[steps.size - 1].block
  (is_branch, records) = contents(edit volume, full)
  middle = node.middle(records)
  var after: List<Mark> = [volume.cache.latest(full)]
  size = volume.block_size()
  low = Target {
    number: volume.new_block(node.encode(is_branch, records[..middle], size), edit after),
  }

  high = Target {
    number: volume.new_block(node.encode(is_branch, records[middle..], size), edit after),
  }

  second = Record { name: records[middle].name, target: high }

  if steps.size == 1 {
    bytes = node.encode(true, [Record { name: [], target: low }, second], size)
    _ = apply(edit volume, steps, Patch { at: 0, bytes }, after)
    return
  }

  parent = steps[steps.size - 2]
  var children = volume.cache.read(parent.block, node.records)
  children[parent.position].target = low
  children.insert(parent.position + 1, second)
  patch = Patch { at: 0, bytes: node.encode(true, children, size) }
  replaced = apply(edit volume, steps[..steps.size - 1], patch, after)
  volume.backlog.add(:free_block(full), after: replaced)
}

// Changes the last node of `steps`, after the changes to the nodes above it.
fn apply(edit volume: Volume, steps: [Step], patch: Patch, take after: List<Mark>) -> Mark {
  for step in steps[..steps.size - 1] { after.push(volume.cache.latest(step.block)) }
  volume.cache.change(steps[steps.size - 1].block, patch.at, patch.bytes, after)
}

fn contents(edit volume: Volume, block: Block) -> (Bool, List<Record>) {
  volume.cache.read(block, bytes => (node.is_branch(bytes), node.records(bytes)))
}

fn has_room(edit volume: Volume, step: Step, name_size: Size) -> Bool {
  volume.cache.read(step.block, bytes => node.has_room(bytes, name_size))
}
