import random

fn padded(bytes: [u8], size: Size) -> List<u8> {
  concat([bytes, List.filled(size - bytes.size, u8(0))])
}

// The plain version is a map of whole blocks.
test "a store agrees with a map, and its waste is bounded, whatever is overwritten" (seed: u32) {
  var rng = random.new(seed), store = Store.new(128), plain = Map<Block, List<u8>>()
  for _ in 0..3000 {
    block = u32(rng.below([5, 600][rng.below(2)]))
    bytes = padded(rng.bytes(rng.below(129)), 128)[..rng.between(100, 128)]
    if rng.chance(0.2) and edit plain.get(block) is some(changed) {
      start = rng.below(bytes.size)
      changed[start..bytes.size].copy_from(bytes[start..])
      store.update(block, changed, start, bytes.size)
    } else {
      store.put(block, bytes)
      plain[block] = padded(bytes, 128)
    }

    expect store.segments.size <= 3 + plain.size * 3 / 2 / blocks_per_segment
  }

  for block in 0..700 {
    expect store.get(u32(block)).map(bytes => padded(bytes, 128)) == plain.get(u32(block))
  }
}

test "blocks that are overwritten in turn take little more than their bytes" {
  var store = Store.new(128)
  for n in 0..10_000 { store.put(u32(n % 1000), padded([7; 40], 128)) }
  expect store.segments.size <= 2 + 1000 * 40 / store.segment_size() and store.whole == []
}

test "the largest segments hold the largest blocks, to their last word" {
  var store = Store.new(32_768)
  sizes = [32_764, 32_764, 32_764, 32_764, 32_764, 32_764, 32_764, 32_764, 28, 4, 1, 32_768]
  for block, size in sizes { store.put(u32(block), List.filled(size, u8(block + 1))) }
  for block, size in sizes {
    expect store.get(u32(block)) == padded(List.filled(size, u8(block + 1)), size.round_up(4))[..]
  }
}
