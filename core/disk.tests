// Returns a block's bytes without counting a read, even if the power is off.
pub fn peek(disk: Disk, block: Block) -> List<u8> {
  if disk.written.get(block) is some(bytes) { bytes } else { List.filled(disk.block_size, noise) }
}

// Returns a disk that holds `image`, one block after another.
pub fn disk_of(image: [u8], block_size: BlockSize) -> Disk {
  var disk = Disk.new(u32(image.size / block_size), block_size)
  for block, bytes in image.chunks(block_size) { disk.write(u32(block), bytes) }
  disk
}

pub fn start_recording(edit disk: Disk) { disk.recording = some([]) }

// Makes the writes that `disk` has recorded since the last call on `replica` too, one at a time,
// and shows `visit` each state that a power cut could have left.
pub fn replay<E>(edit disk: Disk, edit replica: Disk, visit: fn(Disk) fails E) {
  for write in replace(edit disk.recording, some([])) else panic("the disk is recording") {
    replica.write(write.block, write.bytes)
    visit(replica)
  }
}

test "a block holds noise until it's written, and then what was written" {
  var disk = Disk.new(4, 128), bytes = [u8(0); 128]
  disk.read(3, edit bytes)
  expect bytes == [noise; 128]
  disk.write(3, [7; 128])
  disk.read(3, edit bytes)
  expect bytes == [7; 128]
  expect disk.reads == 2 and disk.writes == 1
}

test "a power cut leaves the block alone, and the disk dead until the power is restored" {
  var disk = Disk.new(4, 128), bytes = [u8(0); 128]
  disk.cut_power_after(1)
  disk.write(0, [1; 128])
  expect disk.write(0, [2; 128]) fails :power_cut
  expect disk.write(1, [2; 128]) fails :power_cut
  expect disk.read(0, edit bytes) fails :power_cut

  disk.restore_power()
  expect peek(disk, 0) == [1; 128] and peek(disk, 1) == [noise; 128]
  expect disk.write(0, [3; 128]) succeeds
}
