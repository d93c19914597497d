// The changes since the last sync that a later call's change has to wait for. There are two kinds.
//
// An arrival is a name that a cross-post added. A file's other names are what make it safe to
// delete or replace one, so that waits for its arrivals. A name from a rename needn't be here,
// since the old one stays on the disk until it has arrived. Nor need a file's first name, which is
// on the disk if the file has ever been synced.
//
// A tail is the rest of a block that a shortening cut partway through. Until the shortened inode is
// on the disk, it's still part of the file there. So an append that writes over those bytes has to
// wait for it, or a power cut could leave the long message with the new bytes in its middle.

import ./cache { Mark, nothing }
import ./disk { Block }
import ./inode { InodeNumber }

// Once a removal has waited for more names than this, the later ones wait for it instead. Otherwise
// deleting a file's names one by one would take quadratic time.
const max_repeated_waits = 8

pub type Prerequisites {
  arrivals: Map<InodeNumber, List<Mark>> = Map(),
  arrivals_added: Int = 0,
  tails: Map<Block, Mark> = Map(),
}

pub fn Prerequisites.new() -> Prerequisites { Prerequisites {} }

// Whether there have been more than `limit` of either kind.
pub inline fn Prerequisites.exceed(self, limit: Int) -> Bool {
  @arrivals_added > limit or @tails.size > limit
}

pub fn Prerequisites.add_arrival(edit self, number: InodeNumber, linked: Mark) {
  @arrivals.get_or_insert(number, []).push(linked)
  @arrivals_added += 1
}

// What the removal of one of a file's names must wait for.
pub inline fn Prerequisites.of_removal(self, number: InodeNumber) -> List<Mark> {
  @arrivals.get(number) else []
}

// Notes a change that waits for all of those.
pub inline fn Prerequisites.note_removal(edit self, number: InodeNumber, removed: Mark) {
  if edit @arrivals.get(number) is some(marks) and marks.size > max_repeated_waits {
    marks = [removed]
  }
}

// This takes the place of any earlier shortening of that file, which is written no later.
pub fn Prerequisites.add_tail(edit self, block: Block, shortened: Mark) {
  @tails[block] = shortened
}

// What an append to a block must wait for.
pub inline fn Prerequisites.of_append(self, block: Block) -> Mark { @tails.get(block) else nothing }
