// Finds all of a file's names. Nothing leads back from an inode to its names, so this searches
// every directory that a path leads to.

import ./disk { Block }
import ./inode { InodeNumber }
import ./survey
import ./volume { Volume }

// `parent` is the root of the directory that `name` is in.
pub data Name { parent: Block, name: List<u8>, path: Text }

// A directory that the survey has reached. `above` is the index of the one that it's in.
data Reached { name: List<u8>, above: Size? }

// Returns them in the order of their paths' bytes.
pub fn of(edit volume: Volume, number: InodeNumber) -> List<Name> {
  var reached: List<Reached> = [Reached { name: [], above: none }], names = List<Name>()
  survey.each_entry(edit volume, :oldest_first, entry => {
    if entry.number == number {
      path = path_to(reached, entry.parent.index, entry.name())
      names.push(Name { parent: entry.parent.root, name: entry.name(), path })
    } else if entry.kind == :directory {
      reached.push(Reached { name: entry.name(), above: entry.parent.index })
    }
  })

  names.sort_with((a, b) => a.path < b.path)
  names
}

fn path_to(reached: [Reached], parent: Size, name: [u8]) -> Text {
  var parts: List<List<u8>> = [name], at = parent
  while reached[at].above is some(above) {
    parts.push(reached[at].name)
    at = above
  }

  parts.reverse()
  parts.join("/").into_text() else panic("a name comes from a path, which is text")
}
