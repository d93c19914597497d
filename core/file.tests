import random
import ./volume { small_volume }

// With blocks of 128 bytes, a file gains a level past 512 bytes, 16,384 and 524,288.
test blocks_needed {
  0, 128      => 0
  1, 128      => 1
  512, 128    => 4
  513, 128    => 6
  16_384, 128 => 132
  16_385, 128 => 135
}

fn owned_by(edit volume: Volume, file: File) -> List<Block> {
  var owned = List<Block>()
  each_block(edit volume, file, (edit _volume, block) => owned.push(block))
  owned
}

fn expect_appends_read_back(sizes: [Size]) {
  var volume = small_volume(4500), rng = random.new(1), file = File {}, model = List<u8>()
  free = volume.blocks.free
  for size in sizes {
    var after = List<Mark>()
    bytes = rng.bytes(size)
    file = if file.size == 0 {
      create(edit volume, bytes, edit after)
    } else if append_in_place(edit volume, file, bytes) is not none {
      File { ..file, size: file.size + size }
    } else {
      append(edit volume, file, bytes, edit after)
    }

    model.extend(bytes)
    expect free - volume.blocks.free == blocks_needed(model.size, 128)
  }

  expect read(edit volume, file, 0, model.size + 1) == model
  expect read(edit volume, file, model.size / 3, model.size / 2)
    == model[model.size / 3..][..model.size / 2]
  expect read(edit volume, file, model.size + 1, 5) == []
  owned = owned_by(edit volume, file)
  expect owned.size == free - volume.blocks.free and Set.of(owned).size == owned.size
}

test "a file reads back across each change of height" {
  expect_appends_read_back([each(0, 1, 512, 513, 16_384), each(0, 1, 127, 17_000), 1])
}

test "a file reads back from three levels of indirect blocks" {
  expect_appends_read_back([100, 524_188, 1, 300])
}

type Piece = Size where it <= 1500
type Pieces = List<Piece> where it.size <= 20

test "any appends read back, and take the blocks that were forecast" (sizes: Pieces) {
  expect_appends_read_back(sizes.map(size => Size(size)))
}

fn expect_shortenings_read_back(full_size: Size, sizes: [Size]) {
  var volume = small_volume(4500), after = List<Mark>(), dropped = List<Block>()
  bytes = random.new(1).bytes(full_size)
  var file = create(edit volume, bytes, edit after)
  all_blocks = owned_by(edit volume, file).sorted()
  for size in sizes {
    (kept, unrooted) = shortened(edit volume, file, size)
    file = kept
    dropped.extend(unrooted)
    trim(edit volume, file, [], (edit same, trimmed) => {
      dropped.append(blocks(edit same, trimmed.tops, trimmed.span))
    })

    owned = owned_by(edit volume, file)
    expect read(edit volume, file, 0, full_size) == bytes[..size]
    expect owned.size == blocks_needed(size, 128) and (owned + dropped).sorted() == all_blocks
  }
}

test "a file is shortened from each height to each other, and every block is kept or dropped" {
  edges: List<Size> = [0, 1, 128, 129, 512, 513, 4096, 4097, 16_384, 16_385, 524_288, 524_289]
  longer = each(0..12)
  for size in edges[..=longer] { expect_shortenings_read_back(edges[longer], [size]) }
}

test "any shortenings read back, and leave the blocks that a new file would take" (cuts: Pieces) {
  sizes = List.filled_by(cuts.size, done => Size(30_000 - cuts[..=done].sum(cut => Int(cut))))
  expect_shortenings_read_back(30_000, sizes)
}
