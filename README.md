# spool

This package is a file system for a bulletin board's messages, which can be used straight after a power cut. It runs on a simulated disk that writes each block whole or leaves it alone, so you can cut the power at any write and see what's left. A message is a file, and a board is usually a directory of them.

It has no journal, and uses soft updates instead. Changes gather in a bounded cache, and each records what must reach the disk before it. When a block is written, the changes that aren't yet safe are left out of it, and kept for a later write.

## What a board can count on after a power cut
- **You can carry on at once.** Mount the disk and use it, with no repair first.
- **What you synced is still there.** A synced message that you haven't deleted reads back intact. It's just as it was at the sync, or as a later append or shortening left it, and never a mix of two versions.
- **No message turns up in the wrong place.** It's only ever at a path that it had at the last sync, or that a call has given it since.
- **Later work may vanish.** The table of calls below says what each may leave.
- **Space may leak until you sweep.** A cut may leave blocks that nothing uses, even all those of a large message that was being deleted, and may leave a message's count of names too high. `sweep()` repairs both, whenever it suits you.

These promises are tested, and aren't proved. [How sure each promise is](#how-sure-each-promise-is) says more, and NOTES.md gives the exact rules.

## Post, sync, lose power and carry on
From this folder, make a program beside it and add the package:

```sh
package="$PWD"
stet new ../board tool empty
cd ../board
stet add "$package" bbs/spool
```

Replace its src/main.stet with this:

```stet
import bbs/spool { Disk }

fn main() {
  var disk = Disk.new(block_count: 10_000)  // Blocks are 4096 bytes, unless you say otherwise.
  spool.format(edit disk)
  var fs = spool.mount(disk)

  // Post a message. Once it's synced, it survives any power cut.
  fs.make_directory("general")
  fs.create("general/1", "Hello")
  fs.append("general/1", ", world")
  fs.sync()

  // Lose power partway through syncing another.
  fs.cut_power_after(writes: 2)
  fs.create("general/2", "This may vanish")
  fs.sync() catch error { Console.print("The sync failed: {error}.") }

  // Mount the same disk again, and carry on with no repair.
  fs = spool.mount(fs.pull_plug())
  Console.print("general/1 says: {fs.read("general/1").utf8_lossy()}")
  fs.create("general/3", "We're back")
  fs.sync()
  Console.print("The board has {fs.list("general").size} messages.")
  Console.print("A sweep got back {fs.sweep().blocks_freed} block.")
}
```

Then `stet run` prints:

```text
The sync failed: the disk has lost power.
general/1 says: Hello, world
The board has 2 messages.
A sweep got back 1 block.
```

For a longer example, run `stet run demo/main.stet` in this package's folder.

## The calls
| Call | What it does | If the power fails before the next sync |
|-|-|-|
| `create(path, contents)` | It makes a message. | The message has all of `contents`, or isn't there. |
| `make_directory(path)` | It makes a directory. | The directory may not be there. |
| `append(path, bytes)` | It adds to a message. | The message has all of `bytes`, or none. |
| `shorten(path, size)` | It keeps just a message's first `size` bytes, under all its names. It works on a full disk. | The message has lost all the rest, or none of it. |
| `rename(old, new)` | It moves a message, taking the name `new` from any message that has it, or moves a directory. | A message has either name or both. A directory has exactly one. |
| `cross_post(path, new_paths)` | It gives a message all those names too, or none if it's refused. | The message may have any of them. |
| `delete(path)` | It deletes one of a message's names, or an empty directory. A message counts as deleted from the call that removes its last name. | The name is gone, or is still there with its message intact. |
| `withdraw(path)` | It deletes all of a message's names, and says how many there were. | Any of them may be left, with the message intact. |
| `identify(path)` | It gives a message's `number`, and how many `names` it has. | The count may be too high until a sweep. |
| `find_all_names(path)` | It gives every path of a message, in order. | |
| `read(path, offset, limit)`, `list(path)`, `kind(path)` | They look at a message or a directory. | |
| `sync()` | It writes everything that's waiting. | |
| `sweep()` | It gets back leaked space, and corrects the counts of names. | You can sweep again. |
| `free_space()` | It gives the free blocks and inodes that a sync would leave. Each message or directory takes one inode. It's quick enough to ask after every post. | The figures may be lower until a sweep. |
| `activity()`, `disk()` | They give counts of changes, reads and writes. | |

A call that's refused fails with a `spool.Error`, and changes no message or directory. `mount(disk, cache_blocks: 1024)` bounds the cache to that many blocks, and as many bytes again for its records and the names that it remembers.

## How sure each promise is
A proof covers every input, and a test covers only the runs that it makes. **The cache is proved to keep the order that it's given. That each call gives it the right order is only tested, so safety in a power cut is tested, and not proved.**

None of these proofs says that a call ends, or that it doesn't panic. Apart from the disk's, none says that a call succeeds whenever it should.

| Promise | What's proved | What's only tested |
|-|-|-|
| A synced message survives, intact and in the right place, and the disk needs no repair. | The cache never writes a change before those that it was told to wait for. Each block on the disk is always a version that the block once had. | The promise itself is only tested, since it depends on each call telling the cache the right things. |
| A sync leaves nothing unwritten. | After a `sync` or a `sweep` that succeeds, the disk has every change that the cache was given. | That the calls give the cache all their changes is only tested, including the newest message's name, which they put off. |
| A sweep repairs every leak, and does no harm if it's cut short. | It writes out the leaked directories that it has emptied before it clears any inode. | What it repairs, and the order of its other steps, are only tested. |
| A path leads to the right message. | In a directory whose tree is well formed and in order, a search finds a name if and only if it's there. The cache of names answers with the last thing that it was told, or not at all. | That directories stay in order, that they list correctly, and that each call keeps the cache of names up to date, are only tested. |
| A cross-post adds all its names or none. | It adds no name until its check of the whole list has passed. | That the check is right, and that it takes its names back if it runs out of space, are only tested. |
| A shortening keeps the right bytes, and works on a full disk. | The shortening itself never takes a block or an inode. | The bytes that it keeps and the blocks that it frees are only tested. |
| Space comes back, and the free space and the counts of names are exact. | The running totals behind them agree with the list of frees that are waiting. | That the right frees are on that list, and so every figure that you're told, is only tested. |
| A directory's space stays in proportion to its names. | When a well-formed block of a directory splits, each half gets at least two entries. | The promise itself is only tested. |
| The cache stays within its bound. | It has at most `cache_blocks` blocks, and its records take at most half as many bytes as that many blocks. The cache of names stays within the size that it's given. Both leave out spare room in lists. | That the cache of names is given the right size, and the bound on waiting work, are only tested. NOTES.md lists the memory that's beyond the cache. |
| The simulated disk writes a block whole or not at all. | A write fails exactly when the power is off or due to be cut, and then changes no block. Otherwise it stores its whole block, and touches no other. | |
| It's quick, and makes few writes. | Nothing is proved. | The loads under [Speed](#speed) are timed and counted. |
| Disks that earlier versions wrote still open. | Nothing is proved. | Three such disks are opened and used. |

Smaller steps have proofs too, which `stet prove --list-claims` lists.

Some rules are checked on every call instead, and panic if they fail. For example, no block is allocated or freed twice, or reused while it has changes waiting. Only this package can write to a `Disk`, so it trusts what a formatted one holds.

### How it's tested
**tests/ checks behavior.** It runs random calls and known hazards against a plain model, while cached blocks are written in random orders, or with one held back. After every single write, an auditor that shares no code with the file system checks that the disk is sound, and the model checks that every synced message is intact and in the right place. The tests then carry on from such disks with no repair, and check that a sweep leaves no leak. spool.tests and the .tests files in core/ each test the module beside them.

Most of those runs use blocks of 128 bytes, so that trees are deep, and others use blocks of up to 32,768. Only with blocks of 128 bytes does the auditor see a message with two levels of indirect blocks, or one whose blocks are recorded in two blocks of the bitmap.

**test/ checks size and speed.** Its scripts are whole programs that run the loads below. One of them, large_file.stet, cuts the power in messages of up to 20 MB, and checks what reads back and what leaks, without the auditor. Another, all_names.stet, times searches, withdrawals and sweeps among 30,000 names, on 20 boards and on 10,000.

Run `stet test` for the tests, `stet test --scripts` for the scripts too, and `stet prove` for the proofs.

## Speed
Posting and expiring 100,000 messages usually takes little more than one disk write for each block of a message, and syncing after every call takes about ten times as many. Each of these loads has 100,000 messages and the default cache, and takes under a second.

| Load | Disk writes | With a sync after every call | Script in test/ |
|-|-:|-:|-|
| Messages of up to 2 KB, on 20 boards that keep the last 10,000 | 108,901 | 1,104,022 | hundred_thousand.stet |
| The same, each renamed from a draft | 108,909 | 1,504,822 | hundred_thousand.stet |
| All in one directory at once | 107,263 | 1,104,186 | hundred_thousand.stet |
| The same, with random names | 159,675 | 1,104,730 | hundred_thousand.stet |
| Each posted to three of 20 boards | 119,664 | | cross_posts.stet |
| Messages of up to 10 KB | 187,027 | | shortenings.stet |
| The same, each shortened to 2,000 bytes | 187,004 | | shortenings.stet |
| The same, each then appended to | 350,791 | | shortenings.stet |
| The oldest deleted whenever fewer than 100 blocks are free | 114,514 | | expiry.stet |
| Each withdrawn, with one name | 107,808 | | expiry.stet |
| Posted newest first, with the longest names, in blocks of 128 bytes, keeping 1,000 | 606,197 | | expiry.stet |

Figures like these need the default cache or a larger one, and a disk with some room to spare. With `cache_blocks: 16`, moving a message can cost about as much as a sync. So does each post of a board that only expires once it's refused with `disk_full`, so expire by `free_space()` and keep some blocks free.

A few calls cost more than the rest:
- Moving a directory costs about as many writes as a sync or two.
- Deleting a name straight after a cross-post costs about one more write, and appending straight after a shortening about two, since each has to follow the earlier change to the disk.
- `find_all_names` reads every directory, which takes about 0.15 ms with 30,000 names. So does `withdraw`, unless the message identifies with one name. Expiring 100,000 cross-posted messages that way can take minutes, so use `delete` if you know their names.

The package is tuned for test/busy_board.stet, which posts a million messages across 50 boards, reads three million, keeps the last 100,000, syncs every 100 posts, and loses power ten times. That takes about 4 seconds and 181 MB, nearly all of which is the simulated disk.

## Working on the package
Read core/ in this order. Each file begins with what it's responsible for, and `stet doc FILE --code` prints one without its proofs.

| File | What's in it |
|-|-|
| disk, store | The simulated disk, and how its blocks are packed in memory |
| cache, held, frame_table | What each change waits for, rollback, and the choice of what to write |
| layout, bitmap, inode, volume | What's where on the disk |
| file | A message's blocks, direct and indirect |
| node, directory | A B-tree for each directory |
| reclaim | The backlog of frees that wait until nothing on the disk refers to them |
| prerequisites | What a later removal or append has to wait for, until the next sync |
| syncing | The sync, and when a call has to make one by itself |
| lookup, name_cache | Paths, and what recent names lead to |
| links, newest | Adding, removing and counting names, and putting off the newest |
| survey, all_names | The walk of every directory, and the search for a message's names |
| operations | The order of each call's changes |
| sweep | The repair |
| specs/ | The words that claims use, and their lemmas, none of which runs |

The auditor, the model, the plain lookup in core/lookup.tests and the spec functions repeat what the code does on purpose. Keep them apart from it, so that one slip can't change both.

package.counts is a profile of the busy board, which makes it about 2% quicker. After a large change, take it again:

```sh
stet build test/busy_board.stet -o tmp/busy --profile --for-package -- tmp/busy
```

The profile has no search for a message's names, though a search shares its walk with the sweep. So a search's speed can depend on whether the program also sweeps, and no test checks it closely. After you change core/survey.stet or take the profile again, compare the times that test/all_names.stet prints, before and after.
