// The names that cross-posts have added since the last sync, which may not be on the disk yet.
//
// A file's other names are what make it safe to delete or replace one, so that waits for these. A
// name from a rename needn't be here, since the old one stays on the disk until it has arrived. Nor
// need a file's first name, which is on the disk if the file has ever been synced.

import ./cache { Mark }
import ./inode { InodeNumber }

// Once a removal has waited for more names than this, the later ones wait for it instead. Otherwise
// deleting a file's names one by one would take quadratic time.
const max_repeated_waits = 8

pub type Arrivals { marks: Map<InodeNumber, List<Mark>> = Map(), pub readonly count: Int = 0 }

pub fn Arrivals.new() -> Arrivals { Arrivals {} }

pub fn Arrivals.add(edit self, number: InodeNumber, linked: Mark) {
  @marks.get_or_insert(number, []).push(linked)
  @count += 1
}

// What the removal of one of a file's names must wait for.
pub inline fn Arrivals.of(self, number: InodeNumber) -> List<Mark> { @marks.get(number) else [] }

// Notes a change that waits for all of those.
pub inline fn Arrivals.note_removal(edit self, number: InodeNumber, removed: Mark) {
  if edit @marks.get(number) is some(marks) and marks.size > max_repeated_waits {
    marks = [removed]
  }
}
