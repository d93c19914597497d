// What the scripts in this folder share. It has no `main`, so it isn't run as one of them.

import spool { CacheBlocks, Disk, FileSystem, InodeCount, Repairs }

pub data Failed { why: Text }

// A load has to take no longer than `time`, and fewer than `writes` if that's given.
pub data Limits { time: Duration = 30s, writes: Int? = none }

pub fn fresh(
  take disk: Disk,
  inodes: InodeCount? = none,
  cache_blocks: CacheBlocks = 1024,
) -> FileSystem {
  spool.format(edit disk, inodes)
  spool.mount(disk, cache_blocks)
}

// Does some work and syncs. Prints what that took, and returns its number of disk writes.
pub fn measure(
  title: Str,
  edit fs: FileSystem,
  limits: Limits,
  work: fn(edit FileSystem) fails spool.Error | Failed,
) -> Int {
  (start, earlier_writes) = (Clock.monotonic(), fs.disk().writes)
  work(edit fs)
  fs.sync()

  (time, writes) = (Clock.monotonic() - start, fs.disk().writes - earlier_writes)
  rollbacks = fs.activity().rollbacks.with_commas()
  Console.print("{title}: {writes.with_commas()} writes, {rollbacks} rolled back, {time.ms()} ms")
  if time > limits.time { fail Failed { why: "it took {time}" } }
  if limits.writes is some(limit) and writes >= limit {
    fail Failed { why: "it took {writes} writes" }
  }

  writes
}

pub fn expect_no_repairs(edit fs: FileSystem) {
  if fs.sweep() != Repairs {} { fail Failed { why: "a disk needed repairs without a crash" } }
}
