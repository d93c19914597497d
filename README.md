# spool

A file system for a bulletin board's messages that can be used straight after a power cut. It runs on a simulated disk and has no journal. It uses soft updates: changes gather in a bounded cache, each recording what must reach the disk first, and those that aren't yet safe are rolled back in the copy of a block that's written.

Add it with `stet add PATH/TO/THIS/FOLDER bbs/spool`, and then:

```stet
import bbs/spool { Disk }

fn main() {
  var disk = Disk.new(block_count: 10_000)  // Blocks are 4096 bytes, unless you say otherwise.
  spool.format(edit disk)
  var fs = spool.mount(disk)

  fs.make_directory("general")
  fs.create("general/1", "Hello")
  fs.append("general/1", ", world")
  fs.sync()  // From here on, the message survives any power cut.

  fs.cut_power_after(writes: 2)
  fs.create("general/2", "This may vanish")
  fs.sync() catch error { Console.print("{error}") }  // the disk has lost power

  fs = spool.mount(fs.pull_plug())
  Console.print(fs.read("general/1").utf8_lossy())  // Hello, world
  Console.print("{fs.sweep().blocks_freed} leaked")  // 1 leaked
}
```

demo/main.stet is a longer example. Build it with `stet build demo/main.stet -o tmp/demo`.

| Call | What it does | If the power fails before the next sync |
|-|-|-|
| `create(path, contents)` | Makes a file | It has all of `contents`, or isn't there |
| `make_directory(path)` | Makes a directory | It may not be there |
| `append(path, bytes)` | Adds to a file | The file has all of `bytes`, or none |
| `rename(old, new)` | Moves a file, replacing any file at `new`, or moves a directory | A file has either name or both. A directory has exactly one |
| `delete(path)` | Deletes a file or an empty directory | It's gone, or still there intact |
| `read(path, offset, limit)`, `list(path)`, `kind(path)` | Look at a file or a directory | |
| `sync()` | Writes everything that's waiting | |
| `sweep()` | Gets back leaked space, and corrects link counts | Sweep again, whenever it suits |
| `free_space()`, `activity()`, `disk()` | Give counts of space, changes and writes | |

A call that's refused fails with a `spool.Error`, and changes no file or directory. `mount(disk, cache_blocks: 1024)` bounds the cache: that many blocks, and as many bytes again of dependency records.

## How it works
Read core/ in this order. Each file begins with the ordering that it's responsible for.

| File | What's in it |
|-|-|
| cache | Dependency records, rollback and the flushing policy |
| layout, bitmap, inode, volume | What's where on the disk |
| file | Indirect blocks |
| node, directory | A B-tree for each directory |
| reclaim | Frees that wait until nothing on the disk refers to them |
| lookup, operations | Paths, and the order of each call's changes |
| sweep | The repair |

## Speed
test/hundred_thousand.stet posts (a create and an append), reads back and deletes 100,000 messages of up to 2 KB, with the default cache. Each load takes under a second. The messages' own blocks account for 100,000 of the writes.

| Load | Disk writes | With a sync after every call |
|-|-:|-:|
| 20 boards that keep the last 10,000 messages | 109,028 | 1,104,022 |
| The same, with each renamed from a draft | 116,084 | 1,504,822 |
| All in one directory at once | 112,585 | 1,104,187 |
| The same, with random names | 182,795 | 1,104,729 |

## What's proved, and what's tested
**Crash safety is tested, and not proved.** The tests in tests/ run random calls, and known hazards, against a plain model, while cached blocks are written in random orders. After every single write, an auditor that shares no code with the file system checks that no name or pointer leads to something uninitialised or freed, that no block has two owners and that no link count is too low, and the model checks that every synced message is intact. They then carry on from such disks with no repair, and check that a sweep leaves no leak. They use blocks of 128 bytes, so that trees are deep. The cache's bounds and its rollback are tested too.

These parts are proved:
- A disk write stores its whole block and touches no other, or else fails and changes none. It fails exactly when the power is off or due to be cut.
- The cache's test for a waiting change passes exactly when all that the change waits for is recorded as written. Keeping that record, and acting on the test, are only tested.
- The search of a bitmap's block returns only a clear bit, and finds one if there is one from where it starts.
- The disk's areas don't overlap and are large enough. Five or more blocks always have room for a layout with fewer inodes than blocks.
- An inode that's encoded decodes to the same inode.

Indexes and arithmetic that aren't proved are checked at run time. Only this package can write to a `Disk`, so it trusts what a formatted one holds.
