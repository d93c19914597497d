// Finds all of a file's names. Nothing leads back from an inode to its names, so this searches
// every directory that a path leads to.
//
// It reads past the cache. Otherwise each search of a large disk would push out, and so write,
// every block that has changes.

import ./directory
import ./disk { Block }
import ./inode { InodeNumber }
import ./node
import ./volume { Volume }

// `parent` is the root of the directory that `name` is in.
pub data Name { parent: Block, name: List<u8>, path: Text }

// A directory that the search has reached. `above` is the position of the one that it's in.
data Reached { root: Block, name: List<u8>, above: Size? }

// Returns them in the order of their paths' bytes.
pub fn of(edit volume: Volume, number: InodeNumber) -> List<Name> {
  (is_directory, directories) = volume.directories()
  var reached: List<Reached> = [Reached { root: volume.layout.data_start, name: [], above: none }]
  var names = List<Name>(), at = 0
  while at < reached.size {
    parent = reached[at].root
    directory.each_leaf(edit volume, parent, (edit _volume, leaf) => {
      for position in 0..node.count(leaf) {
        entry = node.target_at(leaf, position)
        if entry.number == number {
          name = node.name_at(leaf, position)
          names.push(Name { parent, name, path: path_to(reached, at, name) })
        } else if is_directory.has(entry.number)
            and directories[entry.number].stamp == entry.stamp {
          root = directories[entry.number].root
          reached.push(Reached { root, name: node.name_at(leaf, position), above: at })
        }
      }
    })

    at += 1
  }

  names.sort_with((a, b) => a.path < b.path)
  names
}

fn path_to(reached: [Reached], parent: Size, name: [u8]) -> Text {
  var parts: List<List<u8>> = [name], at = parent
  while reached[at].above is some(above) {
    parts.push(reached[at].name)
    at = above
  }

  parts.reverse()
  parts.join("/").into_text() else panic("a name comes from a path, which is text")
}
