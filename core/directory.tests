import random
import ./volume { small_volume }

// The number of nodes on the way from the root to the first leaf.
pub fn height(volume: Volume, root: Block) -> Int {
  var scratch = copy volume
  trail_to(edit scratch, root, []).steps().size
}

fn name_for(key: Int) -> List<u8> { copy "{key}".pad_end(1 + key % 19, '-').bytes }

fn entries(edit volume: Volume, root: Block) -> List<Record> {
  var all = List<Record>()
  each_leaf(edit volume, root, (edit _volume, leaf) => all.append(node.records(leaf)))
  all
}

fn put_name(edit volume: Volume, root: Block, name: [u8], target: Target) {
  var trail = trail_to(edit volume, root, name)
  make_room(edit volume, edit trail, name)
  _ = put(edit volume, trail, name, target, [])
}

fn remove_name(edit volume: Volume, root: Block, name: [u8]) {
  trail = trail_to(edit volume, root, name)
  _ = remove(edit volume, trail, [])
}

test "a directory agrees with a map as it grows, and gives back its blocks as it empties" (
  seed: u32,
) {
  var volume = small_volume(400), rng = random.new(seed), model = Map<List<u8>, Target>()
  (root, free) = (volume.layout.root_directory_block(), volume.blocks.free)
  for step in 0..300 {
    name = name_for(rng.below(200))
    expect find(edit volume, root, name) == model.get(name)
    if model.has(name) and rng.chance(0.5) {
      remove_name(edit volume, root, name)
      model.swap_remove(name)
    } else {
      model[name] = Target { number: u32(step), stamp: 1 }
      put_name(edit volume, root, name, model[name])
    }
  }

  expect trail_to(edit volume, root, []).steps().size >= 3
  var names = model.keys().sorted()
  expect entries(edit volume, root) == names.map(name => Record { name, target: model[name] })
  expect first_entry(edit volume, root)?.name == names[0]
  syncing.sync(edit volume)
  expect blocks(edit volume, root).size == 1 + free - volume.blocks.free

  rng.shuffle(edit names)
  for name in names { remove_name(edit volume, root, name) }
  syncing.sync(edit volume)
  expect first_entry(edit volume, root) is none and volume.blocks.free == free
}

test "a split that finds the disk full leaves the entries alone" {
  var volume = small_volume(9)
  root = volume.layout.root_directory_block()
  for key in 0..4 {
    put_name(edit volume, root, name_for(18 + 19 * key), Target { number: 1 })
  }

  expect put_name(edit volume, root, "x", Target { number: 1 }) fails :disk_full
  expect entries(edit volume, root).size == 4 and volume.blocks.free == 1
}
