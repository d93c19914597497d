// What a directory's blocks mean, in the words that the claims in directory.stet use. None of it
// runs.

import ../cache { Cache, Change }
import ../disk { Block, Disk }
import ../held { patched }
import ../node { Target }
import ./node_format {
  Entry, belongs_at, count_of, entries_of, entry_of, first_named, is_ordered, is_sound, name_of,
}
import ./versions { Versions }

// All the blocks, as a cache shows them.
pub spec data Blocks { original: Disk, history: List<Change> }

pub spec fn Blocks.of(cache: Cache) -> Blocks {
  Blocks { original: cache.original, history: cache.history }
}

pub spec fn Blocks.get(self, block: Block) -> [u8] {
  Versions.of(block, @original, @history).last()
}

// Whether just one block has changed.
pub spec fn Blocks.keeps_all_but(self, before: Blocks, block: Block) -> Bool {
  every other: Block { other == block or @get(other) == before.get(other) }
}

// Whether just one block has changed, and only from `start` up to `end`.
pub spec fn Blocks.has_changed_only(
  self,
  before: Blocks,
  block: Block,
  start: Int,
  end: Int,
) -> Bool {
  @keeps_all_but(before, block)
    and 0 <= start <= end <= @get(block).size
    and @get(block) == patched(before.get(block), start, @get(block)[start..end])
}

// Whether just one node has changed, to have these entries.
pub spec fn Blocks.has_edited(self, before: Blocks, block: Block, entries: [Entry]) -> Bool {
  @keeps_all_but(before, block) and node_format.has_become(@get(block), before.get(block), entries)
}

pub spec fn Blocks.child(self, block: Block, position: Int) -> Block {
  u32(entry_of(@get(block), position).number)
}

// Whether any leaf that's at most `height` levels below a node has this entry.
pub spec fn Blocks.has_entry(self, block: Block, height: Int, entry: Entry) -> Bool {
  opaque

  decreases height

  node = @get(block)
  if first_named(node) == 0 { return entries_of(node).has(entry) }
  height > 0
    and any position in 0..count_of(node) { @has_entry(@child(block, position), height - 1, entry) }
}

// Whether a node and all beneath it are sound and in order, down to leaves that are at most
// `height` levels below.
pub spec fn Blocks.is_tree(self, block: Block, height: Int) -> Bool {
  opaque

  decreases height

  node = @get(block)
  if not is_sound(node) or not is_ordered(node) { return false }
  if first_named(node) == 0 { return true }
  height > 0 and count_of(node) > 0 and every position in 0..count_of(node) {
    child = @child(block, position)
    @is_tree(child, height - 1) and every entry: Entry {
      if @has_entry(child, height - 1, entry) { is_in_range(node, position, entry.name) }
    }
  }
}

// Whether a name is one of those that a branch's child is for.
spec fn is_in_range(node: [u8], position: Int, name: [u8]) -> Bool {
  (position == 0 or not name.less(name_of(node, position)))
    and (position + 1 == count_of(node) or name.less(name_of(node, position + 1)))
}

// Whether a search's result is just what a tree has for a name.
pub spec fn Blocks.has_just(self, block: Block, height: Int, name: [u8], found: Target?) -> Bool {
  every target: Target {
    @has_entry(block, height, Entry.of(name, target)) == (found == target)
  }
}

// Whether a smaller tree has just what a larger one has for a name.
pub spec fn Blocks.has_the_name_in(
  self,
  block: Block,
  height: Int,
  name: [u8],
  root: Block,
  root_height: Int,
) -> Bool {
  @is_tree(block, height) and every target: Target {
    entry = Entry.of(name, target)
    @has_entry(block, height, entry) == @has_entry(root, root_height, entry)
  }
}

// Whether a leaf is in order, a name belongs at this position in it, and `found` is what it has
// there.
pub spec fn is_leaf_for(leaf: [u8], name: [u8], position: Int, found: Target?) -> Bool {
  is_sound(leaf)
    and is_ordered(leaf)
    and first_named(leaf) == 0
    and belongs_at(leaf, name, position, found is not none)
    and if found is some(target) { entry_of(leaf, position) == Entry.of(name, target) }
}

pub proof fn a_leaf_has_just_what_is_found(
  blocks: Blocks,
  block: Block,
  height: Int,
  name: [u8],
  position: Int,
  found: Target?,
) {
  require is_leaf_for(blocks.get(block), name, position, found)
  claim blocks.has_just(block, height, name, found)
}

pub proof fn one_child_has_the_name(
  blocks: Blocks,
  block: Block,
  height: Int,
  name: [u8],
  position: Int,
  is_there: Bool,
) {
  spec (node, child) = (blocks.get(block), blocks.child(block, position))

  require blocks.is_tree(block, height),
    first_named(node) == 1,
    belongs_at(node, name, position, is_there)

  claim blocks.has_the_name_in(child, height - 1, name, block, height)

  prove every other in 0..count_of(node) { other == position or not is_in_range(node, other, name) }
}
