# spool

A file system for a bulletin board's messages that can be used straight after a power cut. It runs on a simulated disk and has no journal. It uses soft updates: changes gather in a bounded cache, each recording what must reach the disk first, and those that aren't yet safe are rolled back in the copy of a block that's written.

Add it with `stet add PATH/TO/THIS/FOLDER bbs/spool`, and then:

```stet
import bbs/spool { Disk }

fn main() {
  var disk = Disk.new(block_count: 10_000)  // Blocks are 4096 bytes, unless you say otherwise.
  spool.format(edit disk)
  var fs = spool.mount(disk)

  fs.make_directory("general")
  fs.create("general/1", "Hello")
  fs.append("general/1", ", world")
  fs.sync()  // From here on, the message survives any power cut.

  fs.cut_power_after(writes: 2)
  fs.create("general/2", "This may vanish")
  fs.sync() catch error { Console.print("{error}") }  // the disk has lost power

  fs = spool.mount(fs.pull_plug())
  Console.print(fs.read("general/1").utf8_lossy())  // Hello, world
  Console.print("{fs.sweep().blocks_freed} leaked")  // 1 leaked
}
```

demo/main.stet is a longer example. Build it with `stet build demo/main.stet -o tmp/demo`.

| Call | What it does | If the power fails before the next sync |
|-|-|-|
| `create(path, contents)` | Makes a file | It has all of `contents`, or isn't there |
| `make_directory(path)` | Makes a directory | It may not be there |
| `append(path, bytes)` | Adds to a file | The file has all of `bytes`, or none |
| `shorten(path, size)` | Keeps just a file's first `size` bytes, under all its names. It works on a full disk | The file has lost all the rest, or none of it |
| `rename(old, new)` | Moves a file, taking the name `new` from any file that has it, or moves a directory. Moving a directory costs about as many writes as a sync or two | A file has either name or both. A directory has exactly one |
| `cross_post(path, new_paths)` | Gives a file all those names too, or none if it's refused | It may have any of them |
| `delete(path)` | Deletes one of a file's names, or an empty directory. A file goes with its last name | It's gone, or still there intact. A synced file that still has a name is under at least one that it's had since the sync |
| `withdraw(path)` | Deletes all of a file's names, and says how many there were | Any of them may be left, with the file intact |
| `identify(path)` | Gives a file's `number`, and how many `names` it has | The count may be too high until a sweep |
| `find_all_names(path)` | Gives every path of a file, in order | |
| `read(path, offset, limit)`, `list(path)`, `kind(path)` | Look at a file or a directory | |
| `sync()` | Writes everything that's waiting | |
| `sweep()` | Gets back leaked space, and corrects link counts | Sweep again, whenever it suits |
| `free_space()` | Gives the free blocks and inodes that a sync would leave. It makes no write, and is quick enough to ask after every post | They may be lower until a sweep |
| `activity()`, `disk()` | Give counts of changes and writes | |

After a power cut, a message is only ever at a whole path that it had at the last sync, or that a call has given it since.

A call that's refused fails with a `spool.Error`, and changes no file or directory. `mount(disk, cache_blocks: 1024)` bounds the cache: that many blocks, and as many bytes again of dependency records and remembered names.

## How it works
Read core/ in this order. Each file begins with what it's responsible for.

| File | What's in it |
|-|-|
| disk, store | The simulated disk, and how its blocks are packed in memory |
| cache, held, frame_table | Dependency records, rollback and the flushing policy |
| layout, bitmap, inode, volume | What's where on the disk |
| file | Indirect blocks |
| node, directory | A B-tree for each directory |
| reclaim | Frees that wait until nothing on the disk refers to them, and how much they come to |
| syncing | The sync, and when a call has to make one by itself |
| lookup, name_cache | Paths, and what recent names lead to |
| survey, all_names | The walk of every directory, and the search for a file's names |
| links | Adding and removing a name, and a file's count of them |
| operations, newest, prerequisites | The order of each call's changes |
| sweep | The repair |
| specs/ | The words that claims use, and their lemmas. None of it runs |

`stet doc FILE --code` prints a file without its proofs.

## Speed
test/busy_board.stet posts a million messages across 50 boards, each by a create, an append, a rename and a line in an index. It reads three million, keeps the last 100,000, syncs every 100 posts, and loses power ten times. That takes about 4 seconds and 181 MB, nearly all of which is the simulated disk's messages and indexes. Time it with `stet build test/busy_board.stet -o tmp/busy`. package.counts is a profile of that load, worth about 2%. After a large change, take it again by adding `--profile --for-package -- tmp/busy` to that command.

test/hundred_thousand.stet posts (a create and an append), reads back and deletes 100,000 messages of up to 2 KB, with the default cache. Each load takes under a second. The messages' own blocks account for 100,000 of the writes.

| Load | Disk writes | With a sync after every call |
|-|-:|-:|
| 20 boards that keep the last 10,000 messages | 108,901 | 1,104,022 |
| The same, with each renamed from a draft | 108,909 | 1,504,822 |
| All in one directory at once | 107,263 | 1,104,186 |
| The same, with random names | 159,675 | 1,104,730 |

test/cross_posts.stet posts 100,000 messages to three of 20 boards each, and keeps the last 10,000. That takes 119,664 writes and under a second. Deleting a name straight after a cross-post costs about one more write, since it has to follow the new names to the disk.

test/shortenings.stet posts 100,000 messages of up to 10 KB, shortens each to 2,000 bytes, and keeps the last 10,000. That takes 187,004 writes, against 187,027 with no shortening, and under a second. Appending to a message straight after shortening it costs about two more writes, since the new bytes have to follow the new size to the disk. Doing so to each of those messages takes 350,791.

test/expiry.stet posts and expires 100,000 small messages in other ways. Each takes under a second.

| Load | Disk writes |
|-|-:|
| Deleting the oldest whenever `free_space` says that fewer than 100 blocks are free | 114,514 |
| Withdrawing each, with one name each | 107,808 |
| Posting newest first with the longest names, in blocks of 128 bytes, and keeping 1,000 | 606,197 |

Withdrawing a message that identifies with one name is about as quick as deleting it. Any other withdrawal, and `find_all_names`, reads every directory and the inode table, which takes about 0.15 ms with 30,000 names. So expiring 100,000 cross-posted messages by `withdraw` can take minutes, and `delete` is the quicker way if you know their names.

**The promises of far fewer writes than flushing every change, and of no sync for each call, hold with the default cache or a larger one, and on a disk that has some room to spare.** With `cache_blocks: 16`, moving a message can cost about as much as a sync. So does each post of a board that only expires once it's refused with `disk_full`, so keep some blocks free, as the first of those loads does.

A directory's blocks are in proportion to the names that have been put in it, whatever their order and length.

## What's proved, and what's tested
**The cache is proved to keep the order that it's given. That each call gives it the right order is only tested, so crash safety as a whole is tested, and not proved.**

### Proved
Two gaps apply to all of these. They don't say that a call ends, or that it doesn't panic. And apart from the disk's reads and writes and the room for a layout, they don't say that a call succeeds when it should, as on a full disk.

**The disk**
- A write fails exactly when the power is off or due to be cut, and then changes no block. One that succeeds stores its whole block, touches no other, and counts toward `cut_power_after`. A read returns what its block holds.
- To save time, the simulation may copy just part of a block that's written. That part always covers all that differs.

**The cache,** after every write that it makes, in whatever order it picks blocks:
- No change is written before the changes that it was told to wait for, or before an earlier change to its own block. Changes never wait for each other in a cycle.
- The disk has each block as its last written change left it, or as it was at the mount if there's none. So even a block that's rolled back is written as it once was.
- A read of a block sees every change to it so far, and no block is in the cache twice.
- After a `sync` or a `sweep` that succeeds, the disk has every change that the cache was given. The newest file's name is deferred, outside the cache, at first. It's proved that a `sync` stops deferring it, and only tested that the name goes into its directory.
- It holds at most `cache_blocks` blocks, and its dependency records take at most half as many bytes as that many blocks. This doesn't bound all memory. It leaves out spare room in lists, and what NOTES.md lists as beyond the cache.

**Directories.** Each is a tree of blocks, called nodes, with the names in its leaves. These rules are about single steps, on nodes that are well formed and in order.
- A search finds a name if and only if the tree has it, and returns its entry.
- Adding or replacing a name, at the place that a search found, changes just that entry. So does removing one from a leaf that has others. Both leave the leaf well formed and in order, and change no other block.
- An entry that's only half added doesn't show.
- When a node is split, the two halves have all its entries, in order, and its parent's new contents have the two in place of the one. Each half has at least two entries. That a directory's blocks are therefore in proportion to the names put in it is only tested.
- That a whole tree stays in order is only tested. So are storing the nodes of a split, dropping an empty leaf, listing a directory, and that nothing changes a leaf between a search and its use.

**The name cache,** which remembers what recent names lead to:
- It returns the last that it was told of a name, or nothing. It never takes one name for another, and it stays within the size that it's given. That each call tells it of every change is only tested.

**A message's names**
- A cross-post makes no inode, and neither makes room for a name nor adds one until its check of the whole list has passed. That the check is right, and that a cross-post which runs out of space takes its names back, are only tested.
- A link count is lowered some time after a name is removed. The tally of those that are still waiting is exact for each file. The count of names that's worked out from it is only tested. `identify` gives that count, `withdraw` skips its search by it, and a removal tells by it whether it's taking a file's last name.

**Moving a directory**
- When the step that makes a directory's new name count begins, and again when it succeeds, the disk has every change that the cache was given. That no message turns up at a path that it hasn't had is only tested.

**Free space**
- The totals that `free_space` adds for the frees that are waiting are exactly the sums of what each was queued to give back, and are zero after a `sync` that succeeds. That each is queued with the right amount, and so that the figure is what a sync would leave, is only tested.

**Shortening**
- A shortening that succeeds makes one change to an inode if the message is longer than the size that it's given, and none otherwise. Each pointer that it clears waits for that change, and each block that it lets go of waits for that change or for such a pointer.
- It neither asks for a block or an inode nor takes one. It frees none itself, but queues them to be freed.
- That the message keeps the right bytes, that the right blocks are freed and each after the right change, and that a later append waits for the shortening, are only tested.

**The rest**
- A sweep clears no inode until the leaked directories that it has emptied are empty on the disk. The order of its other steps, and what it repairs, are only tested.
- Within one block of a bitmap, the search for free space returns only a bit that's marked free, and finds one if there's any from where it starts. That the right bits are marked is only tested.
- The disk's areas don't overlap and are large enough. Five or more blocks always have room for a layout with fewer inodes than blocks. By default `format` asks for one inode more than that.
- An inode that's encoded decodes to the same inode. Most changes to a link count or a size are made straight to its bytes, and those are only tested.

### Tested
The tests in tests/ run random calls, and known hazards, against a plain model, while cached blocks are written in random orders, or with one held back. After every single write, an auditor that shares no code with the file system checks that no name or pointer leads to something uninitialised or freed, that no block has two owners and that no link count is too low, and the model checks that every synced message is intact, and not a mix of two versions, and that every message is at a whole path that it has had. They then carry on from such disks with no repair, and check that a sweep leaves no leak. Each sweep is also run with its flushes in reverse, which shows up one that's missing. The calls include shortenings, cross-posts and withdrawals, and each message's number, count and names are compared with the model's. After every call, the free space is compared with what a sync of a copy leaves on its disk.

Most use blocks of 128 bytes, so that trees are deep. Others use blocks of 2048, 4096 and 32,768 bytes and names of up to 255. At 4096 they split a leaf of 292 names, grow a tree of the longest names to three levels, and fill a block of inodes. Only with blocks of 128 bytes is a file audited with two levels of indirect blocks, or with its bits in two blocks of the bitmap. test/large_file.stet cuts the power in appends to larger files and in their shortenings, and checks what reads back and that a sweep leaves no leak, without the auditor.

The bounds on frees that are waiting, and on the records of cross-posted names and shortened messages, are tested. So is that a shortened message takes the blocks that a new one would, that a directory's blocks stay in proportion to names of drawn orders and lengths at every block size, that withdrawing a message with one name reads about as much as deleting it, that a flush ends, and that choosing what to write takes work in proportion to the changes. The other scripts in test/ check the speed and the number of writes. The lookup of a path is tested against a plain version, and three disks that earlier versions wrote are tested to open.

### Checked at run time
These panic if they fail: that a number isn't allocated or released twice, that a block isn't reused while it has changes waiting, that a change waits only for changes that have been made, that an edit stays within the span that it named, that an inode is of a known kind, that a node which splits has at least four entries, and all indexes and arithmetic that aren't proved. Only this package can write to a `Disk`, so it trusts what a formatted one holds.
