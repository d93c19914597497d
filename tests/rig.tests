// Runs calls against the model, and audits the disk after every single write, since that's each
// state that a power cut could leave.

import random { Rng }
import ../core/cache { flush_backward, is_within_bounds, replay_writes, touched_count, write_any }
import ../core/disk { Disk, start_recording }
import ../core/name_cache { footprint }
import ../core/syncing { is_waiting_work_bounded }
import ../spool { BlockSize, CacheBlocks, Error, FileSystem }
import ./audit { Leaks, audit }
import ./helpers { fresh }
import ./model { Call, Model, Node }

// `replica` follows the file system's disk one write at a time.
pub data Rig {
  fs: FileSystem,
  replica: Disk,
  model: Model,
  has_leaked: Bool,
  wrecks: List<Disk> = [],  // The disk after each write, since the caller last cleared this.
  numbers: Map<Node, Int> = Map(),  // What each file was first identified as.
}

pub fn Rig.new(block_count: u32, cache_blocks: CacheBlocks) -> Rig {
  Rig.on(fresh(block_count: block_count, block_size: 128, inodes: 64).pull_plug(), cache_blocks)
}

// Starts from what some calls leave once they're synced. It's quick, since they aren't audited.
pub fn Rig.after(
  calls: [Call],
  block_size: BlockSize,
  cache_blocks: CacheBlocks,
  block_count: u32 = 300,
) -> Rig {
  var fs = fresh(block_count: block_count, block_size: block_size, inodes: 512)
  for call in calls { expect attempt(edit fs, call) is none }
  fs.sync()
  Rig.on(fs.pull_plug(), cache_blocks)
}

pub fn Rig.on(start: Disk, cache_blocks: CacheBlocks) -> Rig {
  var recorded = copy start
  start_recording(edit recorded)
  found = audit(start)
  fs = spool.mount(recorded, cache_blocks)
  Rig { fs, replica: start, model: Model.of(found), has_leaked: found.leaks != Leaks {} }
}

// Starts again, with no repair, from a power cut during any of the writes in `wrecks`.
pub fn Rig.after_any_cut(self, edit rng: Rng, cache_blocks: CacheBlocks) -> Rig {
  Rig.on(rng.choice(@wrecks) else @replica, cache_blocks)
}

pub fn Rig.call(edit self, call: Call) {
  refusal = @model.refusal(call) else @shortage(call)
  withdrawn: List<Text> = if refusal is none and call is :withdraw(path) {
    @model.all_names(path)
  } else {
    []
  }

  outcome = attempt(edit @fs, call)
  if refusal is none and outcome is some(error) {
    expect @lacks_space(call, error)
  } else {
    expect outcome == refusal
  }

  if outcome is none { @model.apply(call) }
  if outcome == :disk_full and call is :cross_post(_, _) { @check_taken_back(call) }

  // A name that has gone mustn't linger in the name cache.
  if outcome is none and call is :delete(path) | :rename(path, _) and not @model.paths.has(path) {
    expect @fs.kind(path) fails :not_found
  }

  // Nor may a size that has gone, under any name.
  if outcome is none and call is :shorten(path, _) {
    for name in @model.all_names(path) { expect @fs.read(name) == @model.contents(name) }
  }

  for path in withdrawn { expect @fs.kind(path) fails :not_found }
  @check_writes()
  @check_free_space()
}

// The free space is what a sync would leave, as a new mount counts it from the disk. Only a crash's
// leaks may make it less.
fn Rig.check_free_space(self) {
  var synced = copy @fs
  synced.sync()
  (told, left) = (@fs.free_space(), spool.mount(synced.pull_plug()).free_space())
  expect told == left or (@has_leaked and told.blocks <= left.blocks and told.inodes <= left.inodes)
}

// A power cut during a cross-post may leave its names, but one after its refusal may not.
fn Rig.check_taken_back(edit self, call: Call) {
  before = copy @model
  @model.apply(call)
  @check_writes()
  @model = before
  @model.expect_exactly(audit(@replica))
}

pub fn Rig.sync(edit self) {
  @fs.sync()
  @check_writes()
  @model.sync()
  found = audit(@replica)
  @model.expect_exactly(found)
  for path, item in found.items {
    if @numbers.get(@model.paths[path]) is some(number) { expect item.inode == number }
  }

  // Only a crash leaks. Its leaks can change later, as when a file with too high a count is
  // deleted.
  if not @has_leaked { expect found.leaks == Leaks {} }
}

// A sweep's stages wait for each other only by its flushes. If one were missing, flushing backward
// would write the later stage first.
pub fn Rig.sweep(edit self) {
  var backward = copy self
  flush_backward(edit backward.fs.volume.cache)
  backward.sweep_unsynced()

  @sync()
  leaks = audit(@replica).leaks
  repairs = @fs.sweep()
  @check_writes()
  found = audit(@replica)
  @model.expect_exactly(found)
  expect found.leaks == Leaks {}
  expect repairs.inodes_freed == leaks.inodes and repairs.stale_names_removed == leaks.stale_names

  // Removing stale entries can empty a node, and leaked directories' entries stop counting.
  expect repairs.blocks_freed >= leaks.blocks
    and repairs.link_counts_lowered >= leaks.high_link_counts
  @has_leaked = false
}

// Sweeps with work still waiting. That must leave nothing for a sync to do.
fn Rig.sweep_unsynced(edit self) {
  _ = @fs.sweep()
  @check_writes()
  writes = @replica.writes
  @has_leaked = false
  @sync()
  expect @replica.writes == writes
}

// Writes the safe part of any block in the cache, so that no rule leans on the flushing policy.
pub fn Rig.write_any(edit self, pick: Size) {
  write_any(edit @fs.volume.cache, pick)
  @check_writes()
}

// For each block in turn, tries writing all that can be written without it. A change that should
// wait for that block, and doesn't, then reaches the disk first.
pub fn Rig.starve_each_block(self) {
  count = touched_count(@fs.volume.cache)
  for starved in 0..count {
    var rig = copy self, writes = -1
    while writes < rig.replica.writes {
      writes = rig.replica.writes
      for pick in 0..count {
        if pick != starved { rig.write_any(pick) }
      }
    }
  }
}

// Makes some calls, none of which may be refused. Then it makes `early_writes` tries at writing a
// block, in an order that `seed` chooses, and syncs. Seed 0 also holds back each block in turn.
pub fn Rig.try_order(edit self, risky: [Call], seed: Int, early_writes: Size) {
  for call in risky {
    expect @model.refusal(call) is none
    @call(call)
  }

  var rng = random.new(seed)
  if seed == 0 { @starve_each_block() }
  for _ in 0..early_writes { @write_any(rng.below(1000)) }
  @sync()
}

fn Rig.check_writes(edit self) {
  replay_writes(edit @fs.volume.cache, edit @replica, state => {
    @model.expect_after_crash(audit(state))
    @wrecks.push(state)
  })

  expect is_within_bounds(@fs.volume.cache) and is_waiting_work_bounded(@fs.volume)
  expect footprint(@fs.volume.name_cache) <= @fs.volume.cache.capacity * @replica.block_size / 2
}

// Reads everything through the file system's own calls.
pub fn Rig.check_reads(edit self) {
  var unlisted: List<Text> = [""], count = 0
  while unlisted.pop() is some(parent) {
    for entry in @fs.list(parent) {
      path = "{parent}/{entry.name}"
      count += 1
      expect @model.paths.has(path)
      if @model.contents(path) is some(contents) {
        expect entry.kind == :file(contents.size) and @fs.read(path) == contents
        @check_identity(path)
        @check_all_names(path)
      } else {
        unlisted.push(path)
      }
    }
  }

  expect count == @model.paths.size
  @check_writes()
}

pub fn Rig.check_identity(edit self, path: Str) {
  (identity, names) = (@fs.identify(path), @model.all_names(path).size)
  expect identity.names == names or (@has_leaked and identity.names > names)
  expect identity.number == @numbers.get_or_insert(@model.paths[path], identity.number)
  @check_writes()
}

pub fn Rig.check_all_names(edit self, path: Str) {
  expect @fs.find_all_names(path).map(found => "/{found}") == @model.all_names(path)
  @check_writes()
}

// A cross-post gives back the blocks that it took if it runs short. So whether it will is found
// beforehand, by adding its names one at a time to a copy.
fn Rig.shortage(self, call: Call) -> Error? {
  :cross_post(path, new_paths) = call else return none
  var fs = copy @fs
  for new_path in new_paths {
    fs.cross_post(path, [new_path]) catch :disk_full {
      expect fs.free_space().blocks < 2  // A node splits into two new ones.
      return :disk_full
    }
  }

  none
}

// Besides its data, a call may need the indirect blocks that point to it, and up to three more.
fn Rig.lacks_space(self, call: Call, error: Error) -> Bool {
  if call is :cross_post(_, _) | :shorten(_, _) { return false }
  (free, size) = (@fs.free_space(), @replica.block_size)
  blocks = if call is :create(_, bytes) | :append(_, bytes) { bytes.size.ceil_div(size) } else { 0 }
  (error == :out_of_inodes and free.inodes == 0)
    or (error == :disk_full and free.blocks < blocks + blocks / (size / 4) + 3)
}

fn attempt(edit fs: FileSystem, call: Call) -> Error? {
  {
    match call {
      :create(path, contents) => fs.create(path, contents)
      :make_directory(path) => fs.make_directory(path)
      :append(path, bytes) => fs.append(path, bytes)
      :shorten(path, size) => fs.shorten(path, size)
      :cross_post(path, new_paths) => fs.cross_post(path, new_paths)
      :delete(path) => fs.delete(path)
      :withdraw(path) => {
        var before = copy fs
        count = fs.withdraw(path)
        expect count == before.find_all_names(path).size
      }
      :rename(source, destination) => fs.rename(source, destination)
    }
  } catch error {
    return error
  }

  none
}
