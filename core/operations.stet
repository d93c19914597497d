// The calls that change a volume, and the order in which their changes must reach the disk.
//
// Each checks all that could refuse it before it changes anything that a caller can see. The
// exception is a cross-post that runs out of space, which takes back the names that it has added.

import ./all_names
import ./bitmap { Bitmap }
import ./cache { Cache, Mark }
import ./directory
import ./disk { Block }
import ./errors { Error }
import ./file
import ./inode { Directory, File, InodeNumber }
import ./links
import ./lookup { Found, Place }
import ./newest
import ./node { Target }
import ./reclaim { Backlog }
import ./syncing
import ./volume { Volume }

// The contents, then the inode, then the name.
pub fn create(edit volume: Volume, path: Str, bytes: [u8]) {
  place = prepare_new(edit volume, path, file.blocks_needed(bytes.size, volume.block_size()))
  var after = List<Mark>()
  contents = file.create(edit volume, bytes, edit after)
  (number, initialised) = volume.new_inode(:file(contents), after)
  lookup.remember_file(edit volume, place.parent, place.name, number, contents)
  if place.trail.found is none {
    newest.defer(edit volume, place.parent, place.name, take place.trail, number, initialised)
  } else {
    _ = links.link(edit volume, place, Target { number }, [initialised])
  }
}

// The empty root node, then the inode, then the name.
pub fn make_directory(edit volume: Volume, path: Str) {
  place = prepare_new(edit volume, path, 1)
  var after = List<Mark>()
  root = volume.new_block([], edit after)
  (number, initialised) = volume.new_inode(:directory(Directory { root }), after)
  volume.last_placement =
    links.link(edit volume, place, Target { number }, [initialised, volume.last_placement])
}

// The contents, then the inode.
pub fn append(edit volume: Volume, path: Str, bytes: [u8]) {
  found = lookup.existing_file(edit volume, path)
  if bytes.is_empty() { return }
  var grown = File { ..found.contents, size: found.contents.size + bytes.size }
  if file.append_in_place(edit volume, found.contents, bytes) is some(written) {
    volume.set_file_size(found.number, grown.size, after: written)
  } else {
    grown = append_blocks(edit volume, found.number, found.contents, bytes)
  }

  lookup.remember_contents(edit volume, found, grown)
}

fn append_blocks(edit volume: Volume, number: InodeNumber, contents: File, bytes: [u8]) -> File {
  block_size = volume.block_size()
  total = file.blocks_needed(contents.size + bytes.size, block_size)
  syncing.need_blocks(edit volume, total - file.blocks_needed(contents.size, block_size))

  var after = List<Mark>()
  grown = file.append(edit volume, contents, bytes, edit after)
  _ = volume.edit_inode(number, after, (edit inode) => { inode.body = :file(grown) })
  grown
}

// The inode, then the pointers past its new end, then the blocks. The backlog runs its jobs in
// order, so an indirect block that's trimmed here is written before a later call can free it.
pub fn shorten(edit volume: Volume, path: Str, size: Size) {
  // It neither asks for space nor takes any, and leaves all freeing to the backlog.
  claim syncing.need_blocks never called and syncing.need_inode never called
  claim Bitmap.allocate never called and Bitmap.release never called

  // A longer file's inode changes just once, and no pointer is cleared on the disk before it has.
  claim Volume.edit_inode.calls.size <= 1
  claim never uses Cache.edit_block except [Volume.edit_inode, lookup.existing_file]
  claim if succeeds {
    after lookup.existing_file returned named {
      (Volume.edit_inode called) == (size < named.contents.size)
    }
  }

  claim before Cache.change(after: waits) {
    any Volume.edit_inode returned changed { waits.has(changed) }
  }

  // Blocks are only freed after one of those changes.
  claim before Backlog.add(after: mark) {
    Volume.edit_inode returned mark or Cache.change returned mark
  }

  found = lookup.existing_file(edit volume, path)
  if size >= found.contents.size { return }
  (kept, dropped) = file.shortened(edit volume, found.contents, size)
  shortened = volume.edit_inode(found.number, [], (edit inode) => { inode.body = :file(kept) })
  file.protect_tail(edit volume, kept, after: shortened)
  if not dropped.is_empty() { volume.backlog.add(:free_blocks(dropped), after: shortened) }
  file.trim(edit volume, kept, [shortened], free_trimmed)
  lookup.remember_contents(edit volume, found, kept)
}

fn free_trimmed(edit volume: Volume, trimmed: file.Trimmed) {
  blocks = file.blocks(edit volume, trimmed.tops, trimmed.span)
  volume.backlog.add(:free_blocks(blocks), after: trimmed.cleared)
}

// Each new name is added as a rename adds one, and waits for none of the others.
pub fn cross_post(edit volume: Volume, path: Str, new_paths: [Text]) {
  // It takes no inode, and neither splits a node nor adds a name until every path has been checked.
  claim Volume.new_inode never called
  claim before directory.make_room { free_names(paths: new_paths) returned _ }
  claim before links.link { free_names(paths: new_paths) returned _ }

  source = lookup.existing_file(edit volume, path)
  names = free_names(edit volume, new_paths)
  lookup.forget(edit volume, source.parent, source.name)
  for added, (parent, name) in names {
    var place = lookup.place_in(edit volume, parent, name)
    directory.make_room(edit volume, edit place.trail, name) catch :disk_full {
      take_back(edit volume, names[..added])
      fail Error.disk_full
    }

    linked = link_file(edit volume, source.number, place)
    volume.prerequisites.add_arrival(source.number, linked)
  }
}

// Returns each path's last name and the root of its directory, if they're all free and different.
fn free_names(edit volume: Volume, paths: [Text]) -> List<(Block, List<u8>)> {
  var names = Set<(Block, List<u8>)>()
  for path in paths {
    place = free_place(edit volume, path)
    if not names.add((place.parent, copy place.name)) { fail Error.already_exists }
  }

  names.keys()
}

// The blocks that a name needs depend on how the names before it split the nodes, so a lack of them
// only shows partway. By then the search for space has synced those names. So their removal is
// synced too, or a power cut could bring back names that were refused.
fn take_back(edit volume: Volume, names: [(Block, List<u8>)]) {
  for (parent, name) in names {
    links.unlink_and_catch_up(edit volume, parent, name, :taken_back)
  }

  syncing.sync(edit volume)
}

// A file's cross-posted names, then the removal of this one, then the link count or the inode, then
// the blocks. The backlog sees to the last two.
pub fn delete(edit volume: Volume, path: Str) {
  place = lookup.place(edit volume, path) else fail Error.is_root
  found = place.found else fail Error.not_found
  var after = List<Mark>()
  if found.inode.body is :directory(doomed) {
    while directory.first_entry(edit volume, doomed.root) is some(entry) {
      if lookup.follow(edit volume, entry.target) is not none { fail Error.not_empty }
      links.unlink_and_catch_up(edit volume, doomed.root, entry.name, :stale)
    }

    // It has to be empty on the disk too, or it could take with it a file that's moving out.
    after.push(volume.cache.latest(doomed.root))
  }

  links.unlink(edit volume, place.parent, place.name, place.trail, :deleted, after)
}

// Its names in any order, then the inode, then the blocks. Returns how many names there were.
pub fn withdraw(edit volume: Volume, path: Str) -> Size {
  named = lookup.existing_file(edit volume, path)

  // The count is never too low, so there's then no other name to search for.
  if links.name_count(edit volume, named.number) == 1 {
    links.unlink_and_catch_up(edit volume, named.parent, named.name, :withdrawn)
    return 1
  }

  names = all_names.of(edit volume, named.number)
  for found in names {
    links.unlink_and_catch_up(edit volume, found.parent, found.name, :withdrawn)
  }

  names.size
}

// A name that a rename has given, in the directory whose root is `parent`, and what it leads to.
data Renamed { parent: Block, name: [u8], found: Found }

pub fn rename(edit volume: Volume, old_path: Str, new_path: Str) {
  (parent, name) = lookup.parent_and_name(edit volume, old_path) else fail Error.is_root
  renamed = rename_newest(edit volume, parent, name, new_path)
    else rename_entry(edit volume, parent, name, new_path)
    else return

  lookup.remember(edit volume, renamed.parent, renamed.name, renamed.found)
}

// Gives a file its first name, once all that's been appended to it is on the disk. Returns none if
// this isn't the newest file's deferred name, or no longer is by the time that there's room.
fn rename_newest(edit volume: Volume, parent: Block, name: [u8], new_path: Str) -> Renamed? {
  from new_path

  if volume.newest.named(parent, name) is none { return none }
  var destination = lookup.place(edit volume, new_path) else fail Error.is_root
  prepare_destination(edit volume, edit destination, moves_a_directory: false)
  number = try volume.newest.named(parent, name)

  links.unlink_deferred(edit volume, parent, name)
  written = volume.latest_of_inode(number)
  _ = links.link(edit volume, destination, Target { number }, [written])
  moved = Found { number, inode: volume.inode(number) }
  Renamed { parent: destination.parent, name: destination.name, found: moved }
}

// The new name, and then the removal of the old one. Returns none if they're the same name.
fn rename_entry(edit volume: Volume, parent: Block, name: [u8], new_path: Str) -> Renamed? {
  from new_path

  var source = lookup.place_in(edit volume, parent, name)
  moved = source.found else fail Error.not_found
  var destination = lookup.place(edit volume, new_path) else fail Error.is_root
  if destination.parent == parent and destination.name == name { return none }
  moves_a_directory = moved.inode.body is :directory(_)
  if moves_a_directory and lookup.passes_through(edit volume, new_path, moved.number) {
    fail Error.into_itself
  }

  prepare_destination(edit volume, edit destination, moves_a_directory)
  arrived = match moved.inode.body {
    :file(_) => link_file(edit volume, moved.number, destination)
    :directory(before) => move_directory(edit volume, moved.number, before, destination)
  }

  if destination.parent == parent { source.trail = directory.trail_to(edit volume, parent, name) }
  links.unlink(edit volume, parent, name, source.trail, :moved, after: [arrived])
  Renamed { parent: destination.parent, name: destination.name, found: moved }
}

// Makes sure that a rename may take a name, and that there's room for it. Only a file can replace
// anything, and only another file.
inline fn prepare_destination(
  edit volume: Volume,
  edit destination: Place,
  moves_a_directory: Bool,
) {
  if destination.found is some(taken) {
    if moves_a_directory { fail Error.already_exists }
    if taken.inode.body is :directory(_) { fail Error.is_a_directory }
  }

  directory.make_room(edit volume, edit destination.trail, destination.name)
}

// The link count, then the second name. That waits until its directory can be reached, since the
// old name will go once it's there.
fn link_file(edit volume: Volume, number: InodeNumber, place: Place) -> Mark {
  counted = volume.add_links(number, 1)
  links.link(edit volume, place, Target { number }, [counted, volume.last_placement])
}

// A directory with two names could later be moved into itself. So its new entry starts out stale,
// and one change to the inode's stamp makes that its name and the old entry stale.
fn move_directory(
  edit volume: Volume,
  number: InodeNumber,
  before: Directory,
  place: Place,
) -> Mark {
  // A stamp only has to differ from those of the stale entries that crashes have left.
  stamp = before.last_stamp +% 1
  counted = volume.edit_inode(number, [], (edit inode) => {
    inode.links += 1
    inode.body = :directory(Directory { ..before, last_stamp: stamp })
  })

  _ = links.link(edit volume, place, Target { number, stamp }, [counted])
  volume.cache.flush()
  change_stamp(edit volume, number, Directory { root: before.root, stamp, last_stamp: stamp })
}

// This gives a new path to all that the disk has beneath a directory. So it's written on its own,
// or it could take along a message that has left, or leave one that comes later at the old path.
fn change_stamp(edit volume: Volume, number: InodeNumber, moved: Directory) -> Mark {
  proved require volume.cache.is_all_written()
  claim if succeeds { volume.cache.is_all_written() }

  changed = volume.edit_inode(number, [], (edit inode) => { inode.body = :directory(moved) })
  volume.cache.flush()
  changed
}

// Makes sure that a name is free, and that there's room for it, its inode and its blocks.
fn prepare_new(edit volume: Volume, path: Str, blocks: Size) -> Place {
  from path

  var place = free_place(edit volume, path)
  syncing.need_inode(edit volume)
  directory.make_room(edit volume, edit place.trail, place.name)
  syncing.need_blocks(edit volume, blocks)
  place
}

inline fn free_place(edit volume: Volume, path: Str) -> Place {
  from path

  place = lookup.place(edit volume, path) else fail Error.already_exists
  if place.found is not none { fail Error.already_exists }
  place
}
