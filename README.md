# spool

A file system for a bulletin board's messages that can be used straight after a power cut. It runs on a simulated disk and has no journal. It uses soft updates: changes gather in a bounded cache, each recording what must reach the disk first, and those that aren't yet safe are rolled back in the copy of a block that's written.

Add it with `stet add PATH/TO/THIS/FOLDER bbs/spool`, and then:

```stet
import bbs/spool { Disk }

fn main() {
  var disk = Disk.new(block_count: 10_000)  // Blocks are 4096 bytes, unless you say otherwise.
  spool.format(edit disk)
  var fs = spool.mount(disk)

  fs.make_directory("general")
  fs.create("general/1", "Hello")
  fs.append("general/1", ", world")
  fs.sync()  // From here on, the message survives any power cut.

  fs.cut_power_after(writes: 2)
  fs.create("general/2", "This may vanish")
  fs.sync() catch error { Console.print("{error}") }  // the disk has lost power

  fs = spool.mount(fs.pull_plug())
  Console.print(fs.read("general/1").utf8_lossy())  // Hello, world
  Console.print("{fs.sweep().blocks_freed} leaked")  // 1 leaked
}
```

demo/main.stet is a longer example. Build it with `stet build demo/main.stet -o tmp/demo`.

| Call | What it does | If the power fails before the next sync |
|-|-|-|
| `create(path, contents)` | Makes a file | It has all of `contents`, or isn't there |
| `make_directory(path)` | Makes a directory | It may not be there |
| `append(path, bytes)` | Adds to a file | The file has all of `bytes`, or none |
| `rename(old, new)` | Moves a file, replacing any file at `new`, or moves a directory | A file has either name or both. A directory has exactly one |
| `delete(path)` | Deletes a file or an empty directory | It's gone, or still there intact |
| `read(path, offset, limit)`, `list(path)`, `kind(path)` | Look at a file or a directory | |
| `sync()` | Writes everything that's waiting | |
| `sweep()` | Gets back leaked space, and corrects link counts | Sweep again, whenever it suits |
| `free_space()`, `activity()`, `disk()` | Give counts of space, changes and writes | |

A call that's refused fails with a `spool.Error`, and changes no file or directory. `mount(disk, cache_blocks: 1024)` bounds the cache: that many blocks, and as many bytes again of dependency records and remembered names.

## How it works
Read core/ in this order. Each file begins with what it's responsible for.

| File | What's in it |
|-|-|
| disk, store | The simulated disk, and how its blocks are packed in memory |
| cache, held, frame_table | Dependency records, rollback and the flushing policy |
| layout, bitmap, inode, volume | What's where on the disk |
| file | Indirect blocks |
| node, directory | A B-tree for each directory |
| reclaim | Frees that wait until nothing on the disk refers to them |
| lookup, name_cache | Paths, and what recent names lead to |
| operations, newest | The order of each call's changes |
| sweep | The repair |

## Speed
test/busy_board.stet posts a million messages across 50 boards, each by a create, an append, a rename and a line in an index. It reads three million, keeps the last 100,000, syncs every 100 posts, and loses power ten times. That takes about 4 seconds and 181 MB, nearly all of which is the simulated disk's messages and indexes. Time it with `stet build test/busy_board.stet -o tmp/busy`. package.counts is a profile of that load, worth about 2%. After a large change, take it again by adding `--profile --for-package -- tmp/busy` to that command.

test/hundred_thousand.stet posts (a create and an append), reads back and deletes 100,000 messages of up to 2 KB, with the default cache. Each load takes under a second. The messages' own blocks account for 100,000 of the writes.

| Load | Disk writes | With a sync after every call |
|-|-:|-:|
| 20 boards that keep the last 10,000 messages | 108,901 | 1,104,022 |
| The same, with each renamed from a draft | 108,915 | 1,504,822 |
| All in one directory at once | 107,263 | 1,104,186 |
| The same, with random names | 159,675 | 1,104,730 |

## What's proved, and what's tested
**Crash safety is tested, and not proved.** The tests in tests/ run random calls, and known hazards, against a plain model, while cached blocks are written in random orders, or with one held back. After every single write, an auditor that shares no code with the file system checks that no name or pointer leads to something uninitialised or freed, that no block has two owners and that no link count is too low, and the model checks that every synced message is intact. They then carry on from such disks with no repair, and check that a sweep leaves no leak. They use blocks of 128 bytes, so that trees are deep. The cache's bounds and its rollback are tested too. The disk's storage, the search of a directory's node and the lookup of a path are each tested against a plain version, and two disks that the first version wrote are tested to open.

These parts are proved:
- A disk write fails exactly when the power is off or due to be cut, and then changes no block. That one which succeeds stores its whole block, and touches no other, is only tested.
- The cache finds that a new change has nothing more to wait for exactly when each thing that it names is in its own block, is recorded as written, or is recorded as one that its block already waits for. Keeping those records, and holding a change back until its waits are over, are only tested.
- The search of a bitmap's block returns only a clear bit, and finds one if there is one from where it starts.
- The disk's areas don't overlap and are large enough. Five or more blocks always have room for a layout with fewer inodes than blocks.
- An inode that's encoded decodes to the same inode.

Indexes and arithmetic that aren't proved are checked at run time. Only this package can write to a `Disk`, so it trusts what a formatted one holds.
