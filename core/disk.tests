// Returns a block's bytes without counting a read, even if the power is off.
pub fn peek(disk: Disk, block: Block) -> List<u8> { padded(disk.kept(block), disk.block_size) }

// Returns a disk that holds `image`, one block after another.
pub fn disk_of(image: [u8], block_size: BlockSize) -> Disk {
  var disk = Disk.new(u32(image.size / block_size), block_size)
  for block, bytes in image.chunks(block_size) { disk.write(u32(block), bytes) }
  disk
}

pub fn start_recording(edit disk: Disk) { disk.recording = some([]) }

// Makes the writes that `disk` has recorded since the last call on `replica` too, one at a time,
// and shows `visit` each state that a power cut could have left.
pub fn replay<E>(edit disk: Disk, edit replica: Disk, visit: fn(Disk) fails E) {
  for write in replace(edit disk.recording, some([])) else panic("the disk is recording") {
    replica.write(write.block, write.bytes)
    visit(replica)
  }
}

fn Disk.bytes_of(edit self, block: Block, start: Size = 0, end: Size = 128) -> List<u8> {
  var bytes = List<u8>()
  @read(block, start, end, edit bytes)
  bytes
}

test "a block holds noise until it's written, and then what was written" {
  var disk = Disk.new(4, 128)
  expect disk.bytes_of(3) == [0xa5; 128]
  disk.write(3, [7; 128])
  expect disk.bytes_of(3) == [7; 128]
  expect disk.reads == 2 and disk.writes == 1
}

test "a short write is followed by zeros" {
  var disk = Disk.new(4, 128)
  disk.write(3, [7; 128])
  disk.write(3, [1, 2, 3, 4, 5])
  expect disk.bytes_of(3, 3, 12) == [4, 5, 0, 0, 0, 0, 0, 0, 0]
  expect disk.bytes_of(3, 126) == [0, 0] and disk.bytes_of(3, 1, 3) == [2, 3]
}

test "a power cut leaves the block alone, and the disk dead until the power is restored" {
  var disk = Disk.new(4, 128)
  disk.cut_power_after(1)
  disk.write(0, [1; 128])
  expect disk.write(0, [2; 128]) fails :power_cut
  expect disk.write(1, [2; 128]) fails :power_cut
  expect disk.bytes_of(0) fails :power_cut

  disk.restore_power()
  expect peek(disk, 0) == [1; 128] and peek(disk, 1) == [0xa5; 128]
  expect disk.write(0, [3; 128]) succeeds
}

type SmallBlock = u32 where it < 5
type Bytes128 = List<u8> where it.size <= 128
type Step = write(SmallBlock, Bytes128) | cut_power | restore_power

// The plain version is a list of whole blocks.
test "a write stores its whole block and touches no other, or fails and changes none" (
  steps: List<Step>,
) {
  var disk = Disk.new(5, 128), plain = List.filled(5, List.filled(128, u8(0xa5))), is_on = true
  for step in steps {
    match step {
      :write(block, bytes) if is_on => {
        disk.write(block, bytes)
        plain[block].fill(0)
        plain[block][..bytes.size].copy_from(bytes)
      }
      :write(block, bytes) => expect disk.write(block, bytes) fails :power_cut
      :cut_power => disk.cut_power_after(0)
      :restore_power => disk.restore_power()
    }

    is_on = step == :restore_power or (is_on and step != :cut_power)
    for block, bytes in plain { expect peek(disk, u32(block)) == bytes }
  }
}
