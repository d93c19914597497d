// Repairs what crashes leave behind: stale entries, link counts that are too high, and inodes and
// blocks that no path leads to.
//
// It goes in stages, each on the disk before the next begins, and every stage only takes away what
// nothing there refers to any more. So a power cut during a sweep does no more harm than any other.

import bitset { BitSet }
import ./cache { Cache }
import ./directory
import ./disk { Block }
import ./file
import ./inode { InodeNumber, root_directory }
import ./links
import ./survey
import ./syncing
import ./volume { Volume }

pub data Repairs {
  blocks_freed: Int = 0,
  inodes_freed: Int = 0,
  link_counts_lowered: Int = 0,
  stale_names_removed: Int = 0,
}

// The inodes that a path leads to. Only those with more than one name are counted. Each stale name
// comes with the root of its directory.
data Census {
  named: BitSet,
  extra_names: Map<InodeNumber, u32> = Map(),
  stale_names: List<(Block, List<u8>)> = [],
}

pub fn sweep(edit volume: Volume) -> Repairs {
  // No inode is cleared while a leaked directory on the disk may still name it.
  claim before Volume.clear_inode {
    after directory.abandon_entries returned _ { Cache.flush returned _ }
  }

  claim if succeeds { volume.cache.is_all_written() }

  syncing.sync(edit volume)
  (free_blocks, free_inodes) = (volume.blocks.free, volume.inodes.free)

  census = count_names(edit volume)
  for (parent, name) in census.stale_names {
    links.unlink_and_catch_up(edit volume, parent, name, :stale)
  }

  syncing.sync(edit volume)

  // An unreachable directory's entries go before the inodes that they name.
  var unnamed = volume.inodes.in_use(edit volume.cache)
  unnamed.remove_all(census.named)
  orphans = unnamed.list().map(number => u32(number))
  for number in orphans {
    if volume.find_inode(number)?.body is some(:directory(lost)) {
      directory.abandon_entries(edit volume, lost.root)
    }
  }

  volume.cache.flush()

  for number in orphans { _ = volume.clear_inode(number) }
  var link_counts_lowered = 0, owned = BitSet.new()
  for number in census.named.iter() {
    names = 1 + (census.extra_names.get(u32(number)) else 0)
    if repair_inode(edit volume, u32(number), names, edit owned) { link_counts_lowered += 1 }
  }

  volume.cache.flush()

  for number in orphans { volume.inodes.release(edit volume.cache, number) }
  var leaked = volume.blocks.in_use(edit volume.cache)
  leaked.remove_all(owned)
  for block in leaked.iter() { volume.blocks.release(edit volume.cache, u32(block)) }

  volume.cache.flush()
  Repairs {
    blocks_freed: volume.blocks.free - free_blocks,
    inodes_freed: volume.inodes.free - free_inodes,
    link_counts_lowered,
    stale_names_removed: census.stale_names.size,
  }
}

fn count_names(edit volume: Volume) -> Census {
  var census = Census { named: BitSet.of([Size(root_directory)]) }

  // Stale names are removed in the order that they're met, so another would change the writes.
  survey.each_entry(edit volume, :newest_first, entry => {
    if entry.kind == :stale {
      census.stale_names.push((entry.parent.root, copy entry.name()))
    } else if not census.named.add(entry.number) {
      census.extra_names.get_or_insert(entry.number, 0) += 1
    }
  })

  census
}

// Makes a reachable inode's link count exact, and returns whether it was too high. Adds the blocks
// that the inode needs to `owned`, after dropping a file's pointers to any others.
fn repair_inode(edit volume: Volume, number: InodeNumber, names: u32, edit owned: BitSet) -> Bool {
  found = volume.inode(number)
  match found.body {
    :file(contents) => {
      // The sweep has synced, so the file's size is on the disk and there's nothing to wait for.
      // What's cut off needn't be collected: it's left out of `owned`, and so is freed as a leak.
      file.trim(edit volume, contents, after: [], visit: (edit _volume, _trimmed) => {})
      file.each_block(edit volume, contents, (edit _volume, block) => { owned.add(block) })
    }
    :directory(inner) => for block in directory.blocks(edit volume, inner.root) { owned.add(block) }
  }

  if found.links == names { return false }
  _ = volume.edit_inode(number, [], (edit inode) => { inode.links = names })
  true
}
