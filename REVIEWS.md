# Reviews

## 2027-01-07, at b6ebfb0
**I found no bug.** I used the package from a separate program, and tried:
- 26,000 runs of random calls against a model of my own, with 2.7 million power cuts, some during sweeps. They had blocks of 128 to 32,768 bytes, caches of 1 to 1,024 blocks and disks that fill up. No synced message was lost or mixed, no space stayed leaked after a sweep, and nothing panicked.
- Odd paths, the longest names, disks of 0 to 7 and of 2^32 - 1 blocks, and the largest sizes, offsets and cache.
- Sixteen heavy loads, among them a message with 100,000 names, a 40 MB message shortened 100,000 times, and directories 5,000 deep. With the default cache, all but those that use `withdraw` took under a second.

### For the owner to decide
README.md, NOTES.md or a comment names each of these gaps, but they could hurt a board. Blocks are 4096 bytes, with the default cache.
1. **A power cut can leave a message only at a path that it never had.** Sync `queue/1` and an empty `rejected`. Rename `queue/1` to `rejected/1`, rename `queue` to `public`, and sync with the power cut after 3 writes. The rejected message is then at `public/1`, and nowhere else. Unsynced work "may survive in any combination", and rule 1 holds if a "name" is just a path's last part, which is all that the tests compare. Should it hold for whole paths? A sync between the two renames avoids it.
2. **Expiring by `withdraw` takes minutes.** Posting 100,000 messages to 20 boards and then withdrawing each took 73 s, against 0.14 s with `delete`, though each had one name. With a directory for each message, and the last 10,000 kept, I stopped it after 9 minutes, against 0.6 s. README.md says that `delete` is quicker, but rule 8 promises seconds with no exception.
3. **A board that expires by `free_space()` deletes far too much.** On 10,000 blocks, post and sync one-block messages until fewer than 100 blocks are free. Then delete the oldest until 100 are. That deleted 4,064 of the 9,736 messages, where a handful would do, since freed space isn't counted until it's on the disk. A comment in spool.stet says so, and README.md doesn't.
4. **A board that expires only when the disk is full saves almost no writes.** On 10,000 blocks, 100,000 posts that delete the oldest message on `disk_full` took 824,066 writes, against 865,396 with a sync after every call. Keeping about 100 blocks spare took 115,203. Rule 8 has no exception for this.
5. **What a shortening cuts off stays on the disk.** After "Hello, call 555-0100" was shortened to 5 bytes, synced and swept, the number was still in its block. No public call can read it.
6. **A power cut can leave the disk nearly full of nothing until a sweep.** One during the deletion of a 39 MB message left no files, and 384 of 10,000 blocks free.

## 2027-01-07, at 6125a3e
**I found one bug.** I looked where the last review didn't, again from a separate program:
- The space that a directory takes, with names added in rising and in falling order, at six block sizes.
- The writes and time of 14 habits of 100,000 steps each, such as drafts, a trash folder, a replaced index and random moves, with caches of 16, 1,024 and a million blocks. Each took under a second, and leaked nothing.
- 10,766 power cuts, up to 40 in a row on one disk, in appends and shortenings of a file of up to 600 KB in blocks of 128 bytes. Another 1,197 in a directory like that of the bug below. Nothing synced was lost or mixed, and nothing stayed leaked.
- Formatting a used disk again with a cut at each write, copies of a file system and its disk with work waiting, a message appended to itself up to 123 MB, a nearly full disk of 3.5 million messages, memory over eight million calls with no `sync`, and README.md's example.

### Bug: posting long names in falling order fills the disk, and takes minutes
**Input.** Format `Disk.new(10_000, 128)`, mount it with the default cache, and make the directory `b`. Import an archive newest first: create 2,000 messages that hold "Hello", named by their times, a second apart, from `b/2027-01-01T00:33:19` down to `b/2027-01-01T00:00:00`. Those names have 19 bytes, which `max_name_size()` allows.

**The right answer.** All 2,000 are posted. Oldest first, the same messages take 3,977 of the 7,477 free blocks. And SPEC.md and rule 8 promise that posting and expiring 100,000 takes seconds and far fewer writes than flushing every change, whatever the order of their names.

**What it did.** The 411th `create` failed with `disk_full`. The 410 messages had taken 7,476 blocks, and a sweep freed none. On larger disks, with one sync at the end:

| Load | Oldest first | Newest first |
|-|-|-|
| Post 2,000, on 1,000,000 blocks | 3,977 blocks, 9,482 writes | 168,833 blocks, 511,175 writes (516,746 with a sync after each) |
| Post 10,000, on 10,000,000 blocks | 19,971 blocks, 0.04 s | 4,177,499 blocks, 270 s |
| Post 100,000 and keep the last 1,000, on 1,000,000 blocks | 605,645 writes, 0.3 s | 28,089,687 writes, 114 s |
| The same, keeping the last 10,000 | 19,985 blocks, 0.5 s | `disk_full` at the 4,225th post |

It happens with names of 17 to 19 bytes in blocks of 128, 49 to 51 in 256, 113 to 115 in 512, and 241 to 243 in 1024. It didn't with names a byte shorter than those, or with names of 255 bytes in blocks of 2048 or the default 4096. No message was lost.

### For the owner to decide
The last review's six are still open. These two have blocks of 4096 bytes.
1. **With a small cache, a move costs about as much as a sync.** Moving 10,000 messages at random among 20 boards, 100,000 times, took 359,873 writes with `cache_blocks: 16`. The default cache took 35,892, or 380,112 with a sync after each. Rule 8 says that no call on a name costs a sync each, and names no size of cache.
2. **Messages that outlive their neighbours take nearly twice the space.** I posted a million one-block messages to one directory, and kept the last 10,000 and every hundredth of the rest. Those 19,900 took 28,752 blocks. Nothing promises less.
