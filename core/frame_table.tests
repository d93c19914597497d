pub fn block_count(table: FrameTable) -> Int {
  table.buckets.sum(first => {
    var frame = first, count = 0
    while frame != end { (frame, count) = (table.links[frame].next, count + 1) }
    count
  })
}

type Small = u8 where it < 12

// Each step empties a frame or fills it. The blocks are far apart, so that many share a bucket.
test "a frame table agrees with a map" (steps: List<(Small, Small)>) {
  var table = FrameTable(), plain = Map<Block, Size>()
  for (frame, key) in steps {
    if plain.keys().first_where(block => plain[block] == frame) is some(block) {
      table.remove(block, frame)
      plain.retain((_, other) => other != frame)
    } else if not plain.has(u32(key) * 24) {
      table.add(u32(key) * 24, frame)
      plain[u32(key) * 24] = frame
    }

    for n in 0..12 { expect table.find(u32(n * 24)) == plain.get(u32(n * 24)) }
    expect block_count(table) == plain.size
  }
}
