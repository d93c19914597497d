// Follows a path to what it names.

import ./directory { Trail }
import ./disk { Block }
import ./errors { Error }
import ./inode { Body, InodeNumber, root_directory }
import ./node { Target }
import ./volume { Volume }

pub data Found { number: InodeNumber, body: Body }

// A name in a directory that exists.
pub data Place {
  ancestors: List<InodeNumber>,  // The directories that it's in, apart from the root.
  parent: Block,
  name: Str,
  trail: Trail,  // It finds an entry even if that's stale.
  found: Found?,
}

// Returns none for the root directory, which isn't in any other.
pub fn place(edit volume: Volume, path: Str) -> Place? {
  from path

  names = path.split('/').filter(name => not name.is_empty())
  for name in names {
    if name == "." or name == ".." { fail Error.bad_name }
    if name.size > node.max_name_size(volume.block_size()) { fail Error.name_too_long }
  }

  last = try names.last()
  var parent = volume.layout.data_start, ancestors = List<InodeNumber>()
  for name in names[..names.size - 1] {
    entry = directory.find(edit volume, parent, name) else fail Error.not_found
    found = follow(edit volume, entry) else fail Error.not_found
    :directory(inner) = found.body else fail Error.not_a_directory
    ancestors.push(found.number)
    parent = inner.root
  }

  trail = directory.trail_to(edit volume, parent, last)
  found = if trail.found is some(target) { follow(edit volume, target) } else { none }
  Place { ancestors, parent, name: last, trail, found }
}

pub fn existing(edit volume: Volume, path: Str) -> Found {
  match place(edit volume, path) {
    some(named) => named.found else fail Error.not_found
    none => Found { number: root_directory, body: volume.inode(root_directory).body }
  }
}

// Returns none for a stale entry, which is what a crash leaves of the other end of a directory's
// move. It holds a link like any entry, but callers never see it.
pub fn follow(edit volume: Volume, entry: Target) -> Found? {
  body = volume.inode(entry.number).body
  if body is :directory(named) and named.stamp != entry.stamp { return none }
  Found { number: entry.number, body }
}
