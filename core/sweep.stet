// Repairs what crashes leave behind: stale entries, link counts that are too high, and inodes and
// blocks that no path leads to.
//
// It goes in stages, each on the disk before the next begins, and every stage only takes away what
// nothing there refers to any more. So a power cut during a sweep does no more harm than any other.

import bitset { BitSet }
import ./directory
import ./file
import ./inode { InodeNumber, root_directory }
import ./lookup
import ./operations
import ./reclaim
import ./volume { Volume }

pub data Repairs {
  blocks_freed: Int = 0,
  inodes_freed: Int = 0,
  link_counts_lowered: Int = 0,
  stale_names_removed: Int = 0,
}

// `names` counts the entries for each inode that a path leads to.
data Census { names: Map<InodeNumber, u32>, stale_names: Int }

pub fn sweep(edit volume: Volume) -> Repairs {
  reclaim.sync(edit volume)
  (free_blocks, free_inodes) = (volume.blocks.free, volume.inodes.free)

  census = count_names(edit volume)
  reclaim.sync(edit volume)

  // An unreachable directory's entries go before the inodes that they name.
  orphans = volume.inodes.in_use(edit volume.cache).filter(number => not census.names.has(number))
  for number in orphans {
    if volume.find_inode(number)?.body is some(:directory(lost)) {
      directory.abandon_entries(edit volume, lost.root)
    }
  }

  volume.cache.flush()

  for number in orphans { _ = volume.clear_inode(number) }
  var link_counts_lowered = 0, owned = BitSet.new()
  for number, names in census.names {
    if repair_inode(edit volume, number, names, edit owned) { link_counts_lowered += 1 }
  }

  volume.cache.flush()

  for number in orphans { volume.inodes.release(edit volume.cache, number) }
  for block in volume.blocks.in_use(edit volume.cache) {
    if not owned.has(block) { volume.blocks.release(edit volume.cache, block) }
  }

  volume.cache.flush()
  Repairs {
    blocks_freed: volume.blocks.free - free_blocks,
    inodes_freed: volume.inodes.free - free_inodes,
    link_counts_lowered,
    stale_names_removed: census.stale_names,
  }
}

// Walks the tree from the root, and removes the stale entries that it meets.
fn count_names(edit volume: Volume) -> Census {
  var census = Census { names: Map.of_pairs([(root_directory, u32(1))]), stale_names: 0 }
  var unvisited = [volume.layout.data_start].list()
  while unvisited.pop() is some(root) {
    for entry in directory.entries(edit volume, root) {
      if lookup.follow(edit volume, entry.target) is some(found) {
        census.names.get_or_insert(found.number, 0) += 1
        if found.inode.body is :directory(inner) { unvisited.push(inner.root) }
      } else {
        operations.remove_stale(edit volume, root, entry.name)
        census.stale_names += 1
      }
    }
  }

  census
}

// Makes a reachable inode's link count exact, and returns whether it was too high. Adds the blocks
// that the inode needs to `owned`, after dropping a file's pointers to any others.
fn repair_inode(edit volume: Volume, number: InodeNumber, names: u32, edit owned: BitSet) -> Bool {
  found = volume.inode(number)
  match found.body {
    :file(contents) => {
      file.trim(edit volume, contents)
      file.each_block(edit volume, contents, (edit _volume, block) => { owned.add(block) })
    }
    :directory(inner) => for block in directory.blocks(edit volume, inner.root) { owned.add(block) }
  }

  if found.links == names { return false }
  _ = volume.edit_inode(number, [], (edit inode) => { inode.links = names })
  true
}
