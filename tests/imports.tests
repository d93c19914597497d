// The space that a directory takes, whatever the order and length of its names.

import random { Rng }
import ../spool { BlockSize }
import ./helpers { fresh, listed, time_of }

test "an archive with the longest names takes little space, newest first or oldest first" {
  set_time_limit(120s)
  block_size = each(BlockSize(128), 256, 512, 1024)
  var fs = fresh(["b"], block_size: block_size)
  (free, longest) = (fs.free_space().blocks, fs.max_name_size())
  names =
    List.filled_by(2000, n => if block_size == 128 { time_of(n) } else { n.zero_pad(longest) })
  for name in each(names.reversed(), names) { fs.create("b/{name}", "Hello") }
  fs.sync()
  expect listed(edit fs, "b") == names
  expect free - fs.free_space().blocks < 4500
}

// The numbers below `count`, in one of the orders that make the same nodes split again and again,
// or in none.
fn random_order(edit rng: Rng, count: Size) -> List<Int> {
  var numbers = List.filled_by(count, n => n)
  pivot = rng.below(count)
  match rng.below(4) {
    0 => {}
    1 => numbers.sort_by(n => (n - pivot).abs())
    2 => numbers.sort_by(n => n % (1 + pivot % 5))
    else => rng.shuffle(edit numbers)
  }

  if rng.chance(0.5) { numbers.reverse() }
  numbers
}

test "no order or length of names makes a directory take space out of proportion" (seed: u32) {
  set_time_limit(120s)
  var rng = random.new(seed)
  block_size =
    [BlockSize(128), 128, 256, 512, 1024, 2048, 4096, 8192, 16_384, 32_768][rng.below(10)]
  var fs = fresh(["b"], block_size: block_size), paths = List<Text>()
  (free, longest) = (fs.free_space().blocks, fs.max_name_size())
  sizes =
    List.filled_by(rng.between(1, 3), _ => longest - rng.below([3, longest - 2][rng.below(2)]))
  kept = [400, 400, 30][rng.below(3)]
  for posted, number in random_order(edit rng, 400) {
    paths.push("b/{number.zero_pad(3).pad_end(sizes[rng.below(sizes.size)], '-')}")
    fs.create(paths[posted])
    if posted >= kept { fs.delete(paths[posted - kept]) }

    // It takes at most four times the blocks that so many of the longest names would fill.
    per_block = (block_size - 6) / (11 + longest)
    expect (free - fs.free_space().blocks) * per_block <= 4 * paths.size
  }
}
