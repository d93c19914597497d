// The newest file's name, while it isn't yet in its directory.
//
// A new file is often a draft that's about to be renamed. Deferring its name until something
// needs it lets that rename give the file its first name, with no second link to count and no old
// name to remove. To the disk, it's a file whose entry hasn't been written yet.

import ./cache { Mark }
import ./directory { Trail }
import ./disk { Block }
import ./inode { InodeNumber }
import ./node { Target }
import ./volume { Volume }

// `parent` is the root of its directory, and `initialised` is what its entry must wait for.
data Deferred { parent: Block, trail: Trail, number: InodeNumber, initialised: Mark }

pub type Newest { file: Deferred?, name: List<u8> }

pub fn Newest.new() -> Newest { Newest { file: none, name: [] } }

pub spec fn Newest.is_empty(self) -> Bool { @file is none }

// Returns the newest file, if this is its name and that's still deferred.
pub inline fn Newest.named(self, parent: Block, name: [u8]) -> InodeNumber? {
  if @file is some(file) and file.parent == parent and @name == name { file.number } else { none }
}

// Forgets the name without its ever being in a directory.
pub fn Newest.cancel(edit self) { @file = none }

// Defers a name that's free and has room, in place of the one before.
pub inline fn defer(
  edit volume: Volume,
  parent: Block,
  name: [u8],
  take trail: Trail,
  number: InodeNumber,
  initialised: Mark,
) {
  insert(edit volume)
  volume.newest.file = Deferred { parent, trail, number, initialised }
  volume.newest.name.clear()
  volume.newest.name.extend(name)
}

// This has to come before any search of a directory, which also keeps the name's trail good.
pub inline fn insert_if_in(edit volume: Volume, parent: Block) {
  if volume.newest.file is some(file) and file.parent == parent { insert(edit volume) }
}

// Puts the name in its directory, if one is deferred.
pub fn insert(edit volume: Volume) {
  claim volume.newest.is_empty()

  file = volume.newest.file.take() else return
  name = volume.newest.name.take()
  target = Target { number: file.number }
  _ = directory.put(edit volume, file.trail, name, target, [file.initialised])
  volume.newest.name = name
}
