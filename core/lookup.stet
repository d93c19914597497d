// Follows a path to what it names.

import ./directory
import ./disk { Block }
import ./errors { Error }
import ./inode { Body, InodeNumber, root_directory }
import ./node { Target }
import ./volume { Volume }

pub data Found { number: InodeNumber, body: Body }

// A name in a directory that exists, and what it leads to, if anything.
pub data Place { parent: Block, name: Str, found: Found? }

// Returns none for the root directory, which isn't in any other.
pub fn place(edit volume: Volume, path: Str) -> Place? {
  from path

  names = path.split('/').filter(name => not name.is_empty())
  for name in names {
    if name == "." or name == ".." { fail Error.bad_name }
    if name.size > node.max_name_size(volume.block_size()) { fail Error.name_too_long }
  }

  last = try names.last()
  var parent = volume.layout.data_start
  for name in names[..names.size - 1] {
    entry = directory.find(edit volume, parent, name) else fail Error.not_found
    :directory(inner) = follow(edit volume, entry).body else fail Error.not_a_directory
    parent = inner.root
  }

  entry = directory.find(edit volume, parent, last)
  Place { parent, name: last, found: entry.map(target => follow(edit volume, target)) }
}

pub fn existing(edit volume: Volume, path: Str) -> Found {
  match place(edit volume, path) {
    some(named) => named.found else fail Error.not_found
    none => Found { number: root_directory, body: volume.inode(root_directory).body }
  }
}

pub fn follow(edit volume: Volume, entry: Target) -> Found {
  Found { number: entry.number, body: volume.inode(entry.number).body }
}
