// The numbers span three blocks, of 1024 bits each.
test "each free number is handed out once, and again only after it's released" {
  var disk = Disk.new(4, 128)
  format(edit disk, 1, 5, 2051)
  var cache = Cache.new(disk, 2), after = List<Mark>()
  var bitmap = Bitmap.open(edit cache, 1, 5, 2051)
  expect bitmap.free == 2046
  for number in 5..2051 { expect bitmap.allocate(edit cache, edit after) == number }
  expect bitmap.free == 0

  for number in [u32(2050), 1024, 5, 1023] {
    bitmap.release(edit cache, number)
    expect not bitmap.is_used(edit cache, number)
    expect Bitmap.open(edit cache, 1, 5, 2051).free == 1
    expect bitmap.allocate(edit cache, edit after) == number
  }
}
