import ./inode { File }

// Blocks of 128 bytes make deep trees out of little data.
pub fn small_volume(block_count: u32, capacity: Capacity = 8) -> Volume {
  var disk = Disk.new(block_count, 128)
  format(edit disk, 16)
  Volume.mount(disk, capacity)
}

test "a new volume has only its root directory" {
  var volume = small_volume(100)
  expect volume.inode(root_directory) == Inode { links: 1, body: :directory(Directory { root: 7 }) }
  expect volume.blocks.free == 92 and volume.inodes.free == 15
  for number in 1..16 { expect volume.find_inode(u32(number)) is none }
}

test "an inode is there after a flush and another mount" {
  var volume = small_volume(100)
  (number, _) = volume.new_inode(:file(File {}), [])
  _ = volume.edit_inode(number, [], (edit inode) => { inode.links += 1 })
  expect Volume.mount(volume.cache.disk, 8).inodes.free == 15

  volume.cache.flush()
  var again = Volume.mount(volume.cache.disk, 8)
  expect again.inodes.free == 14 and again.inode(number) == Inode { links: 2, body: :file(File {}) }
}

test "a disk that's blank or half formatted can't be mounted" {
  expect Volume.mount(Disk.new(each(0, 100), 128), 8) fails :not_formatted

  var disk = small_volume(100).cache.disk
  disk.cut_power_after(each(1..9))
  expect format(edit disk, 16) fails :power_cut
  disk.restore_power()
  expect Volume.mount(disk, 8) fails :not_formatted
}
