// Random calls, writes in random orders, and power cuts.

import random { Rng }
import ../spool { BlockSize }
import ./model { Call, Model }
import ./rig { Rig }

// Each run has its own habits, so that some build a deep directory and others a deep tree.
data Habits { calls: List<F64>, names: Int, in_root: F64 }

fn random_habits(edit rng: Rng) -> Habits {
  Habits {
    calls: List.filled_by(7, _ => F64(rng.below(4).pow(2)) + 0.3),
    names: [3, 12, 60][rng.below(3)],
    in_root: [0.2, 0.9][rng.below(2)],
  }
}

// The sizes of what the calls make. A name has one of three, and a message is under one of five,
// or now and then is `huge`.
data Sizes { names: [Size; 3], messages: [Size; 5], huge: Size }

const small = Sizes { names: [19, 12, 5], messages: [1, 130, 130, 700, 5000], huge: 17_000 }
const large = Sizes { names: [255, 130, 5], messages: [1, 300, 2000, 4200, 20_000], huge: 40_000 }

// Long names differ only after their first eight bytes, which a search compares as one number.
fn name_of(key: Int, sizes: Sizes) -> Text {
  size = sizes.names[key % 3]
  if size > 100 { "{key}".pad_start(size, '-') } else { "{key}".pad_end(size, '-') }
}

fn random_file(edit rng: Rng, model: Model) -> Text? {
  rng.choice(model.paths.keys().filter(path => model.paths[path] != :directory))
}

fn fresh_path(edit rng: Rng, model: Model, habits: Habits, sizes: Sizes) -> Text {
  parents = model.paths.keys().filter(path => model.paths[path] == :directory or rng.chance(0.02))
  parent = if rng.chance(habits.in_root) { "" } else { rng.choice(parents) else "" }
  "{parent}/{name_of(rng.below(habits.names), sizes)}"
}

// A size to shorten a message to: anywhere, near its end on either side, or at a block's edge.
fn random_cut(edit rng: Rng, size: Size) -> Size {
  match rng.below(4) {
    0 => max(0, size + 2 - rng.below(150))
    1 => rng.below(size / 128 + 1) * 128
    else => rng.below(size + 1)
  }
}

fn random_call(edit rng: Rng, model: Model, habits: Habits, sizes: Sizes) -> Call {
  paths = model.paths.keys()
  fresh = fresh_path(edit rng, model, habits, sizes)
  known = if rng.chance(0.03) { fresh } else { rng.choice(paths) else fresh }
  size = if rng.chance(0.01) { sizes.huge } else { rng.below(sizes.messages[rng.below(5)]) }
  match rng.weighted(habits.calls) else panic("the weights are positive") {
    0 => :create(fresh, rng.bytes(size))
    1 => :make_directory(fresh)
    2 => :append(known, rng.bytes(size))
    3 => :rename(known, if rng.chance(0.2) { rng.choice(paths) else fresh } else { fresh })
    4 => :cross_post(
      known,
      List.filled_by(rng.below(4), _ => fresh_path(edit rng, model, habits, sizes)),
    )
    5 => :shorten(known, random_cut(edit rng, model.contents(known)?.size else 0))
    else => if rng.chance(0.2) { :withdraw(known) } else { :delete(known) }
  }
}

fn random_cache_blocks(edit rng: Rng) -> Int { [1, 3, 8, 30, 200, 200][rng.below(6)] }

// What may happen between two calls: up to `writes` tries at writing a block, and the chance of
// each of the rest.
data Upsets { writes: Int, starve: F64 = 0.0, sync: F64, sweep: F64 = 0.0, power_cut: F64 }

// After a power cut, which may come during the last call too, the rig carries on with no repair.
fn upset(edit rig: Rig, edit rng: Rng, upsets: Upsets) {
  for _ in 0..rng.below(upsets.writes + 1) { rig.write_any(rng.below(1000)) }
  if rng.chance(upsets.starve) { rig.starve_each_block() }
  if rng.chance(upsets.sync) { rig.sync() }
  if rng.chance(upsets.sweep) { rig.sweep() }
  if rng.chance(upsets.power_cut) {
    rig = rig.after_any_cut(edit rng, rig.fs.volume.cache.capacity)
  }

  rig.wrecks.clear()
}

fn run(take rig: Rig, edit rng: Rng, sizes: Sizes, rounds: Int) {
  for _ in 0..rounds {
    habits = random_habits(edit rng)
    upsets = Upsets { writes: rng.below(5), sync: 0.05, sweep: 0.01, power_cut: 0.08 }
    for _ in 0..40 {
      rig.call(random_call(edit rng, rig.model, habits, sizes))
      if rng.chance(0.3) and random_file(edit rng, rig.model) is some(path) {
        if rng.chance(0.7) { rig.check_identity(path) } else { rig.check_all_names(path) }
      }

      upset(edit rig, edit rng, upsets)
    }

    rig.check_reads()
  }

  rig.sweep()
}

test "the disk is sound after every write, and keeps what was synced" (seed: u32) {
  set_time_limit(120s)
  var rng = random.new(seed)
  cache_blocks = random_cache_blocks(edit rng)
  rig = Rig.new(u32(rng.between(60, 400)), cache_blocks)
  run(rig, edit rng, small, 4)
}

// The root starts with enough names for several leaves, and their inodes fill more than a block.
test "so is a disk with a board's large blocks and long names" (seed: u32) {
  set_time_limit(120s)
  var rng = random.new(seed)
  block_size = [BlockSize(4096), 4096, 4096, 2048, 32_768][rng.below(5)]
  crowd = List.filled_by(rng.between(100, 140), key => Call.create("/{name_of(key, large)}", []))
  rig = Rig.after(crowd, block_size, random_cache_blocks(edit rng))
  run(rig, edit rng, large, 1)
}

// Mixed calls seldom come back to a message before its last change is on the disk.
test "messages that are shortened and added to in turn are never a mix of two versions" (
  seed: u32,
) {
  set_time_limit(120s)
  var rng = random.new(seed)
  (paths, cache_blocks) = (["/a", "/b"], random_cache_blocks(edit rng))
  creates = paths.map(path => Call.create(path, rng.bytes([100, 700, 5000, 17_000][rng.below(4)])))
  var rig = Rig.after(creates, 128, cache_blocks, block_count: 450)
  for _ in 0..20 {
    path = paths[rng.below(2)]
    size = rig.model.contents(path)?.size else panic("neither is deleted")
    rig.call(
      if rng.chance(0.5) {
        :shorten(path, random_cut(edit rng, size))
      } else {
        :append(path, rng.bytes(rng.below(small.messages[rng.below(5)])))
      }
    )

    upset(edit rig, edit rng, Upsets { writes: 5, sync: 0.1, power_cut: 0.1 })
  }

  rig.check_reads()
  rig.sweep()
}

// Mixed calls seldom move a directory while what's in it is changing. Here there are few names, so
// that paths are used again, and the model can tell each message by its contents.
test "no message turns up at a path that it hasn't had, as directories move around it" (seed: u32) {
  set_time_limit(120s)
  var rng = random.new(seed)
  cache_blocks = random_cache_blocks(edit rng)
  habits = Habits { calls: [3.0, 3.0, 0.0, 8.0, 1.0, 0.0, 2.0], names: 5, in_root: 0.2 }
  var rig = Rig.new(120, cache_blocks)
  for step in 0..50 {
    call = random_call(edit rng, rig.model, habits, small)
    rig.call(if call is :create(path, _) { :create(path, "{step}".into_bytes()) } else { call })
    upset(edit rig, edit rng, Upsets { writes: 2, starve: 0.1, sync: 0.1, power_cut: 0.05 })
  }

  rig.check_reads()
  rig.sweep()
}

// A power cut among calls of one kind leaves much the same damage many times over, which one later
// call may meet all at once. Mixed calls hardly ever do that.
test "any call keeps the rules after a crash in a batch, even if it's refused" (seed: u32) {
  set_time_limit(120s)
  var rng = random.new(seed), batch = List<Call>()
  var synced: List<Call> = [:make_directory("/old"), :make_directory("/new")]
  (has_directories, is_moved) = (rng.chance(0.5), rng.chance(0.7))
  for key in 0..rng.below(16) {
    (source, destination) = ("/old/{name_of(key, small)}", "/new/{name_of(key, small)}")
    synced.push(if has_directories { :make_directory(source) } else { :create(source, [1]) })
    if rng.chance(0.9) {
      batch.push(if is_moved { :rename(source, destination) } else { :delete(source) })
    }
  }

  var rig = Rig.after(synced, 128, 200)
  for call in batch {
    rig.call(call)

    // Directories move on the disk one at a time, so each stale name takes a power cut of its own.
    if has_directories and is_moved { rig = rig.after_any_cut(edit rng, 200) }
  }

  rig.sync()

  cache_blocks = rng.between(1, 3)
  crashed = rig.after_any_cut(edit rng, cache_blocks)
  for path in ["/old", "/new"] {
    for call in [Call.delete(path), :rename(path, "/other"), :create("{path}/m", [1])] {
      var tried = copy crashed
      tried.call(call)
      tried.check_reads()
    }
  }
}
