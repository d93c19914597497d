// The blocks that shortenings have cut partway through since the last sync.
//
// Until a shortened inode is on the disk, the rest of its last block is still part of the file
// there. So an append that writes over those bytes has to wait for it, or a power cut could leave
// the long message with the new bytes in its middle.

import ./cache { Mark, nothing }
import ./disk { Block }

pub type Tails { marks: Map<Block, Mark> = Map() }

pub fn Tails.new() -> Tails { Tails {} }

pub fn Tails.count(self) -> Size { @marks.size }

// This takes the place of any earlier shortening of that file, which is written no later.
pub fn Tails.add(edit self, block: Block, shortened: Mark) { @marks[block] = shortened }

// What an append to a block must wait for.
pub inline fn Tails.of(self, block: Block) -> Mark { @marks.get(block) else nothing }
