// Follows a path to what it names, by way of the name cache.
//
// Whatever removes a name has to `forget` it, and whatever gives one a new target, or changes a
// cacheable file, has to `remember` that.

import ./directory { Trail }
import ./disk { Block }
import ./errors { Error }
import ./inode { File, Inode, InodeNumber, root_directory }
import ./name_cache { Key, Known, unknown }
import ./node { Target }
import ./volume { Volume }

pub data Found { number: InodeNumber, inode: Inode }

// A name in a directory that exists.
pub data Place {
  parent: Block,
  name: [u8],
  trail: Trail,  // It finds an entry even if that's stale.
  found: Found?,
}

// A file, and one of its names. `is_cacheable` is whether the name cache may have its contents.
pub data NamedFile {
  parent: Block,
  name: [u8],
  number: InodeNumber,
  contents: File,
  is_cacheable: Bool,
}

// Returns none for the root directory, which isn't in any other.
pub inline fn place(edit volume: Volume, path: [u8]) -> Place? {
  from path

  (parent, name) = try parent_and_name(edit volume, path)
  place_in(edit volume, parent, name)
}

// Returns a path's last name and the root of the directory that it's in, or none for the root.
pub fn parent_and_name(edit volume: Volume, path: [u8]) -> (Block, [u8])? {
  from path

  walk(edit volume, path, _ => {})
}

pub fn place_in(edit volume: Volume, parent: Block, name: [u8]) -> Place {
  from name

  trail = directory.trail_to(edit volume, parent, name)
  found = if trail.found is some(target) { follow(edit volume, target) } else { none }
  if found is none { check_name(volume, name) }
  Place { parent, name, trail, found }
}

pub fn existing(edit volume: Volume, path: [u8]) -> Inode {
  (parent, name) = parent_and_name(edit volume, path) else return volume.inode(root_directory)
  volume.inode(resolve(edit volume, parent, name, path).number)
}

pub inline fn existing_file(edit volume: Volume, path: [u8]) -> NamedFile {
  from path

  (parent, name) = walk(edit volume, path, _ => {}) else fail Error.is_a_directory
  known = resolve(edit volume, parent, name, path)
  is_cacheable = known.kind == :cacheable_file
  contents = if is_cacheable {
    File { size: known.size, roots: [known.block, 0, 0, 0] }
  } else {
    :file(other) = volume.inode(known.number).body else fail Error.is_a_directory
    other
  }

  NamedFile { parent, name, number: known.number, contents, is_cacheable }
}

// Whether a directory is one of those that a path's last name is in.
pub fn passes_through(edit volume: Volume, path: [u8], ancestor: InodeNumber) -> Bool {
  var passes = false
  _ = walk(edit volume, path, number => { passes = passes or number == ancestor })
  passes
}

// Returns what an entry leads to, or none if it's stale.
pub inline fn follow(edit volume: Volume, entry: Target) -> Found? {
  found = volume.inode(entry.number)
  if found.body is :directory(named) and named.is_stale_stamp(entry.stamp) { return none }
  Found { number: entry.number, inode: found }
}

pub inline fn remember(edit volume: Volume, parent: Block, name: [u8], found: Found) {
  if Key.of(parent, name) is some(key) {
    volume.name_cache.put(key, summarise(found, volume.block_size()))
  }
}

// Remembers a file that has no other name.
pub inline fn remember_file(
  edit volume: Volume,
  parent: Block,
  name: [u8],
  number: InodeNumber,
  contents: File,
) {
  only = Found { number, inode: Inode { links: 1, body: :file(contents) } }
  remember(edit volume, parent, name, only)
}

// Remembers a file's new contents, if the name cache may have had its old ones.
pub inline fn remember_contents(edit volume: Volume, file: NamedFile, contents: File) {
  if file.is_cacheable {
    remember_file(edit volume, file.parent, file.name, file.number, contents)
  }
}

pub inline fn forget(edit volume: Volume, parent: Block, name: [u8]) {
  if Key.of(parent, name) is some(key) { volume.name_cache.put(key, unknown) }
}

// A file with one link has one name, which a cross-post forgets before it adds another. So nothing
// changes a cacheable file except by that name.
inline fn summarise(found: Found, block_size: Size) -> Known {
  number = found.number
  match found.inode.body {
    :directory(inner) => Known { kind: :directory, number, block: inner.root }
    :file(small) if found.inode.links == 1 and small.size <= block_size => {
      Known { kind: :cacheable_file, number, block: small.roots[0], size: u16(small.size) }
    }
    :file(_) => Known { kind: :other_file, number }
  }
}

// Returns a path's last name and the root of the directory that it's in, or none if it has no
// names. Shows `visit` each directory on the way, apart from the root.
inline fn walk(edit volume: Volume, path: [u8], visit: fn(InodeNumber)) -> (Block, [u8])? {
  from path

  var parent = volume.layout.root_directory_block(), start = after_slashes(path, 0)
  if start == path.size { return none }
  loop {
    end = start + path[start..].find_or_end('/')
    name = path[start..end]
    start = after_slashes(path, end)
    if start == path.size { return (parent, name) }
    known = resolve(edit volume, parent, name, path)
    if known.kind != :directory { refuse(volume, path, :not_a_directory) }
    visit(known.number)
    parent = known.block
  }
}

inline fn after_slashes(path: [u8], start: Size) -> Size {
  var at = start
  while at < path.size and path[at] == '/' { at += 1 }
  at
}

// Looks up one of a path's names, and fails if it isn't there.
inline fn resolve(edit volume: Volume, parent: Block, name: [u8], path: [u8]) -> Known {
  known = if Key.of(parent, name) is some(key) { volume.name_cache.get(key) } else { unknown }
  if known.kind != :unknown { known } else { search(edit volume, parent, name, path) }
}

fn search(edit volume: Volume, parent: Block, name: [u8], path: [u8]) -> Known {
  if directory.find(edit volume, parent, name) is some(entry)
      and follow(edit volume, entry) is some(found) {
    remember(edit volume, parent, name, found)
    return summarise(found, volume.block_size())
  }

  refuse(volume, path, :not_found)
}

// Only good names get into a directory, so a name needs no check if it's found. But a bad one
// anywhere in a path comes before any other reason to refuse it.
fn refuse(volume: Volume, path: [u8], reason: Error) -> never {
  for name in path.split('/') { check_name(volume, name) }
  fail reason
}

fn check_name(volume: Volume, name: [u8]) {
  if name == "." or name == ".." { fail Error.bad_name }
  if name.size > node.max_name_size(volume.block_size()) { fail Error.name_too_long }
}
