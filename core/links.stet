// Gives an inode a name, takes one away, and counts those that it has left.
//
// Every removal takes the same steps: the entry goes, the name cache forgets it, and a job is
// queued to drop its link once that's on the disk. Only what it waits for differs, by its Reason.

import ./cache { Mark }
import ./directory { Trail }
import ./disk { Block }
import ./errors { Error }
import ./inode { InodeNumber }
import ./lookup { Place }
import ./node { Target }
import ./reclaim
import ./syncing
import ./volume { Volume }

// Why a name is going. It has to wait for its file's cross-posted names to arrive on the disk if
// they may be all that keeps the file.
pub table Reason | waits_for_arrivals: Bool {
  deleted        | true
  replaced       | true
  moved          | false  // Its new name keeps the file, and the caller waits for that.
  withdrawn      | false  // The file counts as deleted, so its names may go in any order.
  taken_back     | false  // Its cross-post was refused, and the file keeps the names that it had.
  stale          | false  // It leads nowhere.
}

// Points a name at an inode that already counts it, in place of any entry that's there. The name
// isn't forgotten, since it stays. If it was in use, the caller has to `remember` its new target.
pub fn link(edit volume: Volume, place: Place, target: Target, after: [Mark]) -> Mark {
  replaced =
    place.trail.found else return directory.put(edit volume, place.trail, place.name, target, after)

  let_go(edit volume, replaced, :replaced, after, (edit same, waits) => {
    directory.put(edit same, place.trail, place.name, target, waits)
  })
}

// Removes the entry that a trail has found, after these changes and those that `reason` calls for.
pub inline fn unlink(
  edit volume: Volume,
  parent: Block,
  name: [u8],
  trail: Trail,
  reason: Reason,
  after: [Mark],
) {
  entry = trail.found else panic("only an entry that was found is removed")
  lookup.forget(edit volume, parent, name)
  _ = let_go(edit volume, entry, reason, after, (edit same, waits) => {
    directory.remove(edit same, trail, waits)
  })
}

// Finds an entry and removes it, for a call that may remove any number and may then be refused. The
// backlog can't wait until such a call ends, so this catches up. That may change link counts, but
// no directory that the call has searched.
pub fn unlink_and_catch_up(edit volume: Volume, parent: Block, name: [u8], reason: Reason) {
  trail = directory.trail_to(edit volume, parent, name)
  unlink(edit volume, parent, name, trail, reason, after: [])
  syncing.catch_up(edit volume)
}

// Removes the newest file's deferred name. It never had an entry, so there's nothing to wait for,
// and its link is left for the name that the caller gives the file instead.
pub inline fn unlink_deferred(edit volume: Volume, parent: Block, name: [u8]) {
  volume.newest.cancel()
  lookup.forget(edit volume, parent, name)
}

// The number of entries that an inode in use still has. It's never too low, and is only too high
// between a crash and a sweep.
pub inline fn name_count(edit volume: Volume, number: InodeNumber) -> Size {
  counted = volume.inode(number).links
  volume.backlog.links_left(number, counted)
}

// Has `remove` take an entry out of its directory or overwrite it, after the changes that it's
// given.
inline fn let_go(
  edit volume: Volume,
  entry: Target,
  reason: Reason,
  after: [Mark],
  remove: fn(edit Volume, [Mark]) -> Mark fails Error,
) -> Mark {
  job = reclaim.job_for_entry(edit volume, entry.number)
  removed = if reason.waits_for_arrivals {
    waited = remove(edit volume, after + volume.prerequisites.of_removal(entry.number))
    volume.prerequisites.note_removal(entry.number, waited)
    waited
  } else {
    remove(edit volume, after)
  }

  volume.backlog.add(job, after: removed)
  removed
}
