fn Bitmap.is_used(self, edit cache: Cache, number: u32) -> Bool {
  (block, at) = @locate(number, cache.disk)
  cache.read(block, bytes => (bytes[at] & mask(number)) != 0)
}

// The numbers span three blocks, of 1024 bits each.
test "each free number is handed out once, and again only after it's released" {
  var disk = Disk.new(4, 128)
  format(edit disk, 1, 5, 2051)
  var cache = Cache.new(disk, 2), after = List<Mark>()
  var bitmap = Bitmap.open(edit cache, 1, 5, 2051)
  expect bitmap.free == 2046
  for number in 5..2051 { expect bitmap.allocate(edit cache, edit after) == number }
  expect bitmap.free == 0

  for number in [u32(2050), 1024, 5, 1023] {
    bitmap.release(edit cache, number)
    expect not bitmap.is_used(edit cache, number)
    expect Bitmap.open(edit cache, 1, 5, 2051).free == 1
    expect bitmap.allocate(edit cache, edit after) == number
  }
}

test "numbers that come and go stay near the start, even across a mount" {
  var disk = Disk.new(4, 128)
  format(edit disk, 1, 5, 3000)
  var cache = Cache.new(disk, 2), after = List<Mark>(), used = Deque<u32>()
  var bitmap = Bitmap.open(edit cache, 1, 5, 3000)
  for n in 0..6000 {
    if n % 700 == 0 { bitmap = Bitmap.open(edit cache, 1, 5, 3000) }
    if n >= 1200 and used.pop_front() is some(oldest) { bitmap.release(edit cache, oldest) }
    number = bitmap.allocate(edit cache, edit after)
    expect number < 5 + 1200 + 1 + 1200 / reuse_share
    used.push_back(number)
  }

  expect bitmap.in_use(edit cache).list() == used.map(number => Size(number)).sorted()
}

type Number = u32 where it <= 3000

test "a new bitmap has just its numbers free" (one: Number, other: Number) {
  (low, high) = (min(one, other), max(one, other))
  var disk = Disk.new(4, 128)
  format(edit disk, 1, low, high)
  var cache = Cache.new(disk, 2)
  bitmap = Bitmap.open(edit cache, 1, low, high)
  expect bitmap.free == high - low and bitmap.frontier == low
  expect bitmap.in_use(edit cache).is_empty()
  for number in 0..high.round_up(1024) {
    expect bitmap.is_used(edit cache, number) == (number < low or number >= high)
  }
}
