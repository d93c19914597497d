// Visits every entry of every directory that a path leads to.
//
// It reads past the cache. Otherwise each survey of a large disk would push out, and so write,
// every block that has changes.

import ./directory
import ./disk { Block }
import ./inode { InodeNumber }
import ./node
import ./volume { Volume }

// A directory that the survey has reached. The root directory's `index` is 0, and the others count
// up from there in the order that their own entries were visited.
pub data Parent { root: Block, index: Size }

// Which of the directories that have been reached is visited next. The oldest is quicker where
// there are thousands, since that tends to read the disk's memory forwards.
pub type Order = oldest_first | newest_first

pub type Kind = file | directory | stale

pub type Entry {
  pub parent: Parent,
  pub number: InodeNumber,
  pub kind: Kind,
  leaf: [u8],
  position: Size,
}

pub inline fn Entry.name(self) -> [u8] { node.name_at(@leaf, @position) }

// Shows `visit` stale entries too, but doesn't go on through them.
pub fn each_entry(edit volume: Volume, order: Order, visit: fn(Entry)) {
  (is_directory, directories) = volume.directories()
  var queue: List<Parent> = [Parent { root: volume.layout.root_directory_block(), index: 0 }]
  queue.reserve(directories.size)
  var reached = 1, oldest = 0  // Those in the queue before `oldest` have been visited.
  while oldest < queue.size {
    parent = match order {
      :oldest_first => queue[replace(edit oldest, oldest + 1)]
      :newest_first => queue.remove(queue.size - 1)
    }

    directory.each_leaf(edit volume, parent.root, (edit _volume, leaf) => {
      for position in 0..node.count(leaf) {
        // Reading a file's stamp too can leave this loop short of registers, and a quarter slower.
        number = node.number_at(leaf, position)
        if not is_directory.has(number) {
          visit(Entry { parent, number, kind: :file, leaf, position })
          continue
        }

        inner = directories[number]
        if inner.is_stale_stamp(node.target_at(leaf, position).stamp) {
          visit(Entry { parent, number, kind: :stale, leaf, position })
        } else {
          visit(Entry { parent, number, kind: :directory, leaf, position })
          queue.push(Parent { root: inner.root, index: reached })
          reached += 1
        }
      }
    })
  }
}
