// Syncs the whole volume, and decides when a call has to do so without being asked: when too much
// is waiting for the disk, and when it's short of space that the backlog may give back.

import ./errors { Error }
import ./newest
import ./prerequisites { Prerequisites }
import ./reclaim
import ./volume { Volume }

// For each block that the cache can hold, there may be this many jobs in the backlog, and as many
// prerequisites of each kind.
const max_waiting_per_block = 4

// Inserts the deferred name, finishes every job and writes every change.
pub fn sync(edit volume: Volume) {
  claim if succeeds {
    volume.newest.is_empty() and volume.backlog.jobs.is_empty() and volume.cache.is_all_written()
  }

  newest.insert(edit volume)
  volume.cache.flush()
  while not volume.backlog.jobs.is_empty() {
    reclaim.run_ready(edit volume)
    volume.cache.flush()
  }

  volume.prerequisites = Prerequisites()
}

// Runs the jobs that are ready, and keeps the backlog and the prerequisites within their bound.
pub inline fn catch_up(edit volume: Volume) {
  reclaim.run_ready(edit volume)
  limit = max_waiting_per_block * volume.cache.capacity
  if volume.backlog.jobs.size > limit or volume.prerequisites.exceed(limit) { sync(edit volume) }
}

// Fails unless this many blocks are free, counting those that the backlog is about to give back.
// It may change link counts.
pub inline fn need_blocks(edit volume: Volume, count: Int) {
  if volume.blocks.free < count { sync(edit volume) }
  if volume.blocks.free < count { fail Error.disk_full }
}

pub inline fn need_inode(edit volume: Volume) {
  if volume.inodes.free == 0 { sync(edit volume) }
  if volume.inodes.free == 0 { fail Error.out_of_inodes }
}
