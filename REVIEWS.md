# Reviews

## 2027-01-07, at b6ebfb0
**I found no bug.** I used the package from a separate program, and tried:
- 26,000 runs of random calls against a model of my own, with 2.7 million power cuts, some during sweeps. They had blocks of 128 to 32,768 bytes, caches of 1 to 1,024 blocks and disks that fill up. No synced message was lost or mixed, no space stayed leaked after a sweep, and nothing panicked.
- Odd paths, the longest names, disks of 0 to 7 and of 2^32 - 1 blocks, and the largest sizes, offsets and cache.
- Sixteen heavy loads, among them a message with 100,000 names, a 40 MB message shortened 100,000 times, and directories 5,000 deep. With the default cache, all but those that use `withdraw` took under a second.

### For the owner to decide
README.md, NOTES.md or a comment names each of these gaps, but they could hurt a board. Blocks are 4096 bytes, with the default cache.
1. **A power cut can leave a message only at a path that it never had.** Sync `queue/1` and an empty `rejected`. Rename `queue/1` to `rejected/1`, rename `queue` to `public`, and sync with the power cut after 3 writes. The rejected message is then at `public/1`, and nowhere else. Unsynced work "may survive in any combination", and rule 1 holds if a "name" is just a path's last part, which is all that the tests compare. Should it hold for whole paths? A sync between the two renames avoids it.
2. **Expiring by `withdraw` takes minutes.** Posting 100,000 messages to 20 boards and then withdrawing each took 73 s, against 0.14 s with `delete`, though each had one name. With a directory for each message, and the last 10,000 kept, I stopped it after 9 minutes, against 0.6 s. README.md says that `delete` is quicker, but rule 8 promises seconds with no exception.
3. **A board that expires by `free_space()` deletes far too much.** On 10,000 blocks, post and sync one-block messages until fewer than 100 blocks are free. Then delete the oldest until 100 are. That deleted 4,064 of the 9,736 messages, where a handful would do, since freed space isn't counted until it's on the disk. A comment in spool.stet says so, and README.md doesn't.
4. **A board that expires only when the disk is full saves almost no writes.** On 10,000 blocks, 100,000 posts that delete the oldest message on `disk_full` took 824,066 writes, against 865,396 with a sync after every call. Keeping about 100 blocks spare took 115,203. Rule 8 has no exception for this.
5. **What a shortening cuts off stays on the disk.** After "Hello, call 555-0100" was shortened to 5 bytes, synced and swept, the number was still in its block. No public call can read it.
6. **A power cut can leave the disk nearly full of nothing until a sweep.** One during the deletion of a 39 MB message left no files, and 384 of 10,000 blocks free.
