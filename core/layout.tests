test "the areas follow each other" {
  layout = Layout.new(100_000, 4096, 50_000)
  expect (layout.block_bitmap, layout.inode_bitmap, layout.inode_table) == (1, 5, 7)
  expect layout.data_start == 7 + 391
}

test "the smallest disk has five blocks" {
  expect Layout.new(5, 128, 4) succeeds
  expect Layout.new(4, 128, 4) fails :disk_too_small
  expect Layout.new(5, 128, 5) fails :disk_too_small
  expect Layout.new(0, 128, 0xffff_ffff) fails :disk_too_small
}

test "a superblock reads back, and noise isn't taken for one" {
  layout = Layout.new(300, 128, 40)
  var bytes = layout.encode()
  bytes.grow_to(128, 0)
  expect Layout.decode(bytes, 300, 128) == layout
  expect Layout.decode([0xa5; 128], 300, 128) fails :not_formatted
}
