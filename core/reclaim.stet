// Gives back blocks, inodes and links, but only once the change that let go of them is on the disk.
// So nothing is reused while the disk still refers to it. A crash forgets the jobs that are waiting
// here, which is how space leaks and link counts stay too high.
//
// Callers count that space as free from the start, so each job says what it will give back.

import ./cache { Mark }
import ./disk { Block }
import ./file
import ./inode { Body, InodeNumber }
import ./volume { Volume }

// An inode that has lost its last entry. `blocks` leaves out any that a crash left past its end.
pub data Doomed { number: InodeNumber, body: Body, blocks: Size }

pub type Job =
  | free_block(Block)
  | free_blocks(List<Block>)  // As one job, so that shortening a large file doesn't force a sync.
  | drop_link(InodeNumber)    // One that isn't the inode's last.
  | clear_inode(Doomed)       // This leads to the next.
  | free_inode(Doomed)

inline fn Job.blocks(self) -> Size {
  match self {
    :free_block(_) => 1
    :free_blocks(blocks) => blocks.size
    :drop_link(_) => 0
    :clear_inode(doomed) | :free_inode(doomed) => doomed.blocks
  }
}

inline fn Job.frees_an_inode(self) -> Bool { self is :clear_inode(_) | :free_inode(_) }

pub type Backlog {
  pub readonly jobs: Deque<(Mark, Job)>,
  // What all the jobs will give back.
  pub readonly blocks: Size = 0,
  pub readonly inodes: Size = 0,
  // The links that the first `tallied` jobs will drop. A job is only tallied once that matters to
  // an inode with several links, so a board that has none pays nothing.
  drops: Map<InodeNumber, Int> = Map(),
  tallied: Size = 0,
}
  claim @blocks == @jobs.into_list().sum(((_, job)) => job.blocks())
  claim @inodes == @jobs.into_list().count(((_, job)) => job.frees_an_inode())
  claim @tallied <= @jobs.size
  claim every number: InodeNumber {
    (@drops.get(number) else 0) == drops_among(@jobs.into_list()[..@tallied], number)
  }

spec fn drops_among(jobs: [(Mark, Job)], number: InodeNumber) -> Int {
  jobs.count(((_, job)) => job == :drop_link(number))
}

pub fn Backlog.new() -> Backlog { Backlog { jobs: Deque() } }

pub inline fn Backlog.add(edit self, job: Job, after: Mark) {
  @blocks += job.blocks()
  @inodes += Int(job.frees_an_inode())
  @jobs.push_back((after, job))
}

// How many of an inode's `links` aren't waiting to be dropped. No `drop_link` is for the last.
pub inline fn Backlog.links_left(edit self, number: InodeNumber, links: u32) -> Size {
  if links == 1 { 1 } else { Int(links) - @links_to_drop(number) }
}

// The number of an inode's links whose names have already gone.
fn Backlog.links_to_drop(edit self, number: InodeNumber) -> Int {
  claim @jobs == old @jobs and result == drops_among(@jobs.into_list(), number)

  while @tallied < @jobs.size {
    if @jobs[@tallied].1 is :drop_link(dropped) { @drops.increment(dropped) }
    @tallied += 1
  }

  @drops.get(number) else 0
}

inline fn Backlog.remove_first(edit self) -> Job {
  spec before = (old @jobs).into_list()
  claim @jobs.into_list() == before[1..]

  (_, job) = @jobs.pop_front() else panic("only a job that's there is removed")
  @blocks -= job.blocks()
  @inodes -= Int(job.frees_an_inode())
  if @tallied == 0 { return job }
  @tallied -= 1
  prove before[..@tallied + 1] == [before[0]] + @jobs.into_list()[..@tallied]
  if job is :drop_link(number) {
    @drops[number] -= 1
    if @drops[number] == 0 { @drops.swap_remove(number) }
  }

  job
}

// Returns the job for an entry that's about to be removed or replaced. Reading its inode afterwards
// could push the entry's leaf out of a small cache, and so cost a write.
pub inline fn job_for_entry(edit volume: Volume, number: InodeNumber) -> Job {
  found = volume.inode(number)
  if volume.backlog.links_left(number, found.links) > 1 { return :drop_link(number) }
  blocks = match found.body {
    :file(contents) => file.blocks_needed(contents.size, volume.block_size())
    :directory(_) => 1
  }

  :clear_inode(Doomed { number, body: found.body, blocks })
}

// Runs the jobs in order, up to the first whose change isn't on the disk yet.
pub inline fn run_ready(edit volume: Volume) {
  while volume.backlog.jobs.first() is some((after, _)) and volume.cache.is_on_disk(after) {
    job = volume.backlog.remove_first()
    run(edit volume, job)
  }
}

fn run(edit volume: Volume, job: Job) {
  match job {
    :free_block(block) => free_block(edit volume, block)
    :free_blocks(blocks) => for block in blocks { free_block(edit volume, block) }
    :drop_link(number) => _ = volume.add_links(number, -1)
    :clear_inode(doomed) => {
      cleared = volume.clear_inode(doomed.number)
      volume.backlog.add(:free_inode(doomed), after: cleared)
    }
    :free_inode(doomed) => {
      match doomed.body {
        :file(contents) => file.each_block(edit volume, contents, free_block)
        :directory(empty) => free_block(edit volume, empty.root)
      }

      volume.inodes.release(edit volume.cache, doomed.number)
    }
  }
}

fn free_block(edit volume: Volume, block: Block) { volume.blocks.release(edit volume.cache, block) }
