import ./cache { nothing }
import ./inode { File }
import ./syncing { catch_up, need_blocks, sync }
import ./volume { small_volume }

fn release_link(edit volume: Volume, number: InodeNumber, after: Mark) {
  job = job_for_entry(edit volume, number)
  volume.backlog.add(job, after)
}

fn add_file(edit volume: Volume, size: Size) -> InodeNumber {
  var after = List<Mark>()
  contents = file.append(edit volume, File {}, List.filled(size, u8(1)), edit after)
  volume.new_inode(:file(contents), after).0
}

test "a file's space is only given back once its cleared inode is on the disk" {
  var volume = small_volume(100, 32)
  number = add_file(edit volume, 1000)
  release_link(edit volume, number, after: nothing)
  catch_up(edit volume)
  expect volume.find_inode(number) is none and (volume.blocks.free, volume.inodes.free) == (83, 14)

  volume.cache.flush()
  catch_up(edit volume)
  expect (volume.blocks.free, volume.inodes.free) == (92, 15)
}

test "an inode with another link stays" {
  var volume = small_volume(100)
  number = add_file(edit volume, 10)
  linked = volume.edit_inode(number, [], (edit inode) => { inode.links += 1 })
  release_link(edit volume, number, after: linked)
  sync(edit volume)
  expect volume.inode(number).links == 1 and volume.blocks.free == 91
}

test "space that's about to be given back counts as free" {
  var volume = small_volume(100, 32)
  number = add_file(edit volume, 1000)
  release_link(edit volume, number, after: nothing)
  expect need_blocks(edit volume, 92) succeeds
  expect need_blocks(edit volume, 93) fails :disk_full
}
