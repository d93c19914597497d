// Runs calls against the model, and audits the disk after every single write, since that's each
// state that a power cut could leave.

import random { Rng }
import ../core/cache { is_within_bounds, write_any }
import ../core/disk { Disk, replay, start_recording }
import ../core/reclaim { is_backlog_bounded }
import ../spool { CacheBlocks, Error, FileSystem }
import ./audit { Leaks, audit }
import ./model { Call, Model }

// `replica` follows the file system's disk one write at a time.
pub data Rig { fs: FileSystem, replica: Disk, model: Model, has_leaked: Bool }

pub fn Rig.new(block_count: u32, cache_blocks: CacheBlocks) -> Rig {
  var blank = Disk.new(block_count, 128)
  spool.format(edit blank, 64)
  Rig.on(blank, cache_blocks)
}

pub fn Rig.on(start: Disk, cache_blocks: CacheBlocks) -> Rig {
  var recorded = copy start
  start_recording(edit recorded)
  found = audit(start)
  fs = spool.mount(recorded, cache_blocks)
  Rig { fs, replica: start, model: Model.of(found), has_leaked: found.leaks != Leaks {} }
}

pub fn Rig.call(edit self, call: Call) {
  refusal = @model.refusal(call)
  outcome = attempt(edit @fs, call)
  if refusal is none and outcome is some(error) {
    expect @lacks_space(call, error)
  } else {
    expect outcome == refusal
  }

  if outcome is none { @model.apply(call) }
  @check_writes()
}

pub fn Rig.sync(edit self) {
  @fs.sync()
  @check_writes()
  @model.sync()
  found = audit(@replica)
  @model.expect_exactly(found)

  // Only a crash leaks. Its leaks can change later, as when a file with too high a count is
  // deleted.
  if not @has_leaked { expect found.leaks == Leaks {} }
}

pub fn Rig.sweep(edit self) {
  @sync()
  leaks = audit(@replica).leaks
  repairs = @fs.sweep()
  @check_writes()
  found = audit(@replica)
  @model.expect_exactly(found)
  expect found.leaks == Leaks {}
  expect repairs.inodes_freed == leaks.inodes and repairs.stale_names_removed == leaks.stale_names

  // Removing stale entries can empty a node, and leaked directories' entries stop counting.
  expect repairs.blocks_freed >= leaks.blocks
    and repairs.link_counts_lowered >= leaks.high_link_counts
  @has_leaked = false
}

// Writes the safe part of any block in the cache, so that no rule leans on the flushing policy.
pub fn Rig.write_any(edit self, pick: Size) {
  write_any(edit @fs.volume.cache, pick)
  @check_writes()
}

// Cuts the power, and carries on with no repair.
pub fn Rig.crash(edit self) { self = Rig.on(@replica, @fs.volume.cache.capacity) }

fn Rig.check_writes(edit self) {
  replay(
    edit @fs.volume.cache.disk,
    edit @replica,
    state => @model.expect_after_crash(audit(state)),
  )
  expect is_within_bounds(@fs.volume.cache) and is_backlog_bounded(@fs.volume)
}

// Reads everything through the file system's own calls.
fn Rig.check_reads(edit self) {
  var unlisted: List<Text> = [""], count = 0
  while unlisted.pop() is some(parent) {
    for entry in @fs.list(parent) {
      path = "{parent}/{entry.name}"
      count += 1
      expect @model.paths.has(path)
      if @model.contents(path) is some(contents) {
        expect entry.kind == :file(contents.size) and @fs.read(path) == contents
      } else {
        unlisted.push(path)
      }
    }
  }

  expect count == @model.paths.size
  @check_writes()
}

// Besides its data, a call may need an indirect block for each 32, and up to three more.
fn Rig.lacks_space(self, call: Call, error: Error) -> Bool {
  free = @fs.free_space()
  blocks = if call is :create(_, bytes) | :append(_, bytes) { bytes.size.ceil_div(128) } else { 0 }
  (error == :out_of_inodes and free.inodes == 0)
    or (error == :disk_full and free.blocks < blocks + blocks / 32 + 3)
}

fn attempt(edit fs: FileSystem, call: Call) -> Error? {
  {
    match call {
      :create(path, contents) => fs.create(path, contents)
      :make_directory(path) => fs.make_directory(path)
      :append(path, bytes) => fs.append(path, bytes)
      :delete(path) => fs.delete(path)
      :rename(source, destination) => fs.rename(source, destination)
    }
  } catch error {
    return error
  }

  none
}

// Each run has its own habits, so that some build a deep directory and others a deep tree.
data Habits { calls: List<F64>, names: Int, in_root: F64 }

fn random_habits(edit rng: Rng) -> Habits {
  Habits {
    calls: List.filled_by(5, _ => F64(rng.below(4).pow(2)) + 0.3),
    names: [3, 12, 60][rng.below(3)],
    in_root: [0.2, 0.9][rng.below(2)],
  }
}

fn random_call(edit rng: Rng, model: Model, habits: Habits) -> Call {
  paths = model.paths.keys()
  parents = paths.filter(path => model.paths[path] == :directory or rng.chance(0.02))
  parent = if rng.chance(habits.in_root) { "" } else { rng.choice(parents) else "" }
  key = rng.below(habits.names)
  fresh = "{parent}/" + "{key}".pad_end(19 - key % 3 * 7, '-')
  known = if rng.chance(0.03) { fresh } else { rng.choice(paths) else fresh }
  size = if rng.chance(0.01) { 17_000 } else { rng.below([1, 130, 130, 700, 5000][rng.below(5)]) }
  match rng.weighted(habits.calls) else panic("the weights are positive") {
    0 => :create(fresh, rng.bytes(size))
    1 => :make_directory(fresh)
    2 => :append(known, rng.bytes(size))
    3 => :rename(known, if rng.chance(0.2) { rng.choice(paths) else fresh } else { fresh })
    else => :delete(known)
  }
}

fn run(seed: u32, rounds: Int) {
  var rng = random.new(seed)
  var rig = Rig.new(u32(rng.between(60, 400)), [1, 3, 8, 30, 200, 200][rng.below(6)])
  for _ in 0..rounds {
    habits = random_habits(edit rng)
    eagerness = rng.below(5)
    for _ in 0..40 {
      rig.call(random_call(edit rng, rig.model, habits))
      for _ in 0..rng.below(eagerness + 1) { rig.write_any(rng.below(1000)) }
      if rng.chance(0.03) { rig.sync() }
      if rng.chance(0.02) { rig.crash() }
    }

    rig.check_reads()
    if rng.chance(0.3) { rig.sweep() }
  }

  rig.crash()
  rig.sweep()
}

test "the disk is sound after every write, and keeps what was synced" (seed: u32) {
  set_time_limit(120s)
  run(seed, 4)
}
