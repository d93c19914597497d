// Random calls, writes in random orders, and power cuts.

import random { Rng }
import ./model { Call, Model }
import ./rig { Rig }

// Each run has its own habits, so that some build a deep directory and others a deep tree.
data Habits { calls: List<F64>, names: Int, in_root: F64 }

fn random_habits(edit rng: Rng) -> Habits {
  Habits {
    calls: List.filled_by(5, _ => F64(rng.below(4).pow(2)) + 0.3),
    names: [3, 12, 60][rng.below(3)],
    in_root: [0.2, 0.9][rng.below(2)],
  }
}

fn random_call(edit rng: Rng, model: Model, habits: Habits) -> Call {
  paths = model.paths.keys()
  parents = paths.filter(path => model.paths[path] == :directory or rng.chance(0.02))
  parent = if rng.chance(habits.in_root) { "" } else { rng.choice(parents) else "" }
  key = rng.below(habits.names)
  fresh = "{parent}/" + "{key}".pad_end(19 - key % 3 * 7, '-')
  known = if rng.chance(0.03) { fresh } else { rng.choice(paths) else fresh }
  size = if rng.chance(0.01) { 17_000 } else { rng.below([1, 130, 130, 700, 5000][rng.below(5)]) }
  match rng.weighted(habits.calls) else panic("the weights are positive") {
    0 => :create(fresh, rng.bytes(size))
    1 => :make_directory(fresh)
    2 => :append(known, rng.bytes(size))
    3 => :rename(known, if rng.chance(0.2) { rng.choice(paths) else fresh } else { fresh })
    else => :delete(known)
  }
}

fn run(seed: u32, rounds: Int) {
  var rng = random.new(seed)
  cache_blocks = [1, 3, 8, 30, 200, 200][rng.below(6)]
  var rig = Rig.new(u32(rng.between(60, 400)), cache_blocks)
  for _ in 0..rounds {
    habits = random_habits(edit rng)
    eagerness = rng.below(5)
    for _ in 0..40 {
      rig.call(random_call(edit rng, rig.model, habits))
      for _ in 0..rng.below(eagerness + 1) { rig.write_any(rng.below(1000)) }
      if rng.chance(0.05) { rig.sync() }
      if rng.chance(0.01) { rig.sweep() }

      // Carry on with no repair from a power cut during any of that.
      if rng.chance(0.08) {
        rig = Rig.on(rng.choice(rig.wrecks) else rig.replica, cache_blocks)
      }

      rig.wrecks.clear()
    }

    rig.check_reads()
  }

  rig.sweep()
}

test "the disk is sound after every write, and keeps what was synced" (seed: u32) {
  set_time_limit(120s)
  run(seed, 4)
}
