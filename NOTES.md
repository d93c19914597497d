# Notes

## Open questions
None.

## Rules that must always hold
Wherever the power fails, and with a name meaning a whole path:
1. A message that I synced, and that has had a name ever since, reads back intact under at least one name that it's had since the last sync. That's so even if I've deleted or replaced all its synced names, and none of the others was synced. Intact means just as it was at that sync, or as a later append or shortening left it, and never a mix of two of those.
2. A synced name that I haven't deleted, moved or replaced still leads to its message, whatever I did with its other names.
3. No name or pointer on the disk leads to something uninitialised or freed, and no link count is too low.
4. No block belongs to two files.
5. I can use the disk straight away, with no repair first.
6. A sweep gets back all leaked space and makes every link count exact, and harms no message, even if it's cut short itself.

And while the power is on:

7. The cache stays within its bound, and never writes a change before what that change waits for.
8. Posting and expiring a hundred thousand messages takes seconds, and far fewer writes than flushing every change would. Withdrawing a message that identifies with one name is about as quick as deleting it, but any other withdrawal may read every directory, so expiring by those isn't promised to take seconds. Neither shortening a message nor any call on its names costs a sync each, but moving a directory may cost as many writes as a sync or two. The promises of far fewer writes and of no sync for each call hold with the default cache or a larger one, and on a disk that has some room to spare. "Far fewer writes" isn't promised to a board that makes a directory for each message.
9. With no power cut, nothing leaks: once a message's last name has gone and I've synced, its space is free without a sweep.
10. A cross-post adds all its names, or is refused and adds none.
11. A message's count of names is never too low. It's exact after every call, except between a power cut and the next sweep. Finding all its names is exact even then.
12. A message that I've shortened reads as exactly its first bytes, up to the size that I gave, under every name.
13. With no power cut, once I've synced, a shortened message takes just the blocks that a new one of its size would, without a sweep.

And through both:

14. A sync never lowers the free space that I'm told of, and only raises it between a power cut and the next sweep. So the free blocks and inodes count all that my calls have let go of, straight after every call. Asking makes no write.
15. Wherever the power fails, no message turns up at a path that it hasn't had since the last sync. The call that was cut counts as having given its paths.
16. No order of posting makes a directory take space out of proportion to the names that I've put in it, whatever their length and the block size. Names that have since gone count too.

## Other rules
- A path starts at the root, with or without a slash, and extra slashes mean nothing. A name is any text without a slash, apart from `.` and `..`, and is compared by its bytes.
- A name has up to 255 bytes, or fewer if blocks are under 2048 bytes, as `max_name_size()` says. A block is a power of two from 128 to 32,768 bytes.
- A directory that an earlier version let grow out of proportion isn't rebuilt. It gives its blocks back as its names go.
- The number of files and directories is fixed by `format`, at one for each block by default. A file that isn't empty takes at least a block, and so does a directory.
- `create` refuses a name that's taken, and makes no missing directories.
- A directory can't be renamed over anything, even an empty directory. Renaming something to its own name does nothing.
- All of a message's names are equal, and so are two that a crash left. An append or a shortening shows at once through all of them. Deleting a name, or renaming another file over it, removes that name alone. Renaming one onto another of the same message removes the first and keeps the second.
- A message counts as deleted from the call that removes its last name. From then on, a power cut may leave it there, intact, or gone.
- A rename that wasn't synced may leave the old name, the new one or both. A sweep keeps both, since it can't know which one the board has come to rely on.
- Shortening, cross-posting, identifying, finding all names and withdrawing first refuse whatever a read would. A cross-post then checks its new paths in order, as `create` does, and the first bad one gives the error. A name that's in the list twice is taken, and lack of space comes last.
- Apart from a name that's there twice, each of a cross-post's paths is checked against what was there before the call. So cross-posting to `b/7` and `b/7/x` in one list says "not found".
- Shortening a message to its own size, or more, succeeds and changes nothing. A size of 0 leaves an empty message.
- No call can read what a synced shortening cut off. Like a deleted message, it isn't wiped from the disk's blocks.
- A power cut after a cross-post was refused leaves none of its names. One during the call may leave any, even if it would have gone on to run out of space.
- A message's number lasts through appends, shortenings, renames, sweeps and mounts, and may be used again once the message is gone.
- Work that wasn't synced may survive in any combination that those rules allow, so a later message can outlive an earlier one.
- `delete`, `withdraw` and `shorten` work on a full disk, but `rename` and `cross_post` can need blocks for their new names. A call that's short of space syncs before it gives up, so it can use what deletions and shortenings have freed, but not what crashes have leaked. One that's refused for space may still have made a directory take more blocks.
- `list`, `sweep`, `cross_post`, `find_all_names`, `withdraw` and freeing a large file use memory beyond the cache, in proportion to the names and blocks that they cover. So do the frees that are waiting, and the names cross-posted and messages shortened since the last sync. A call syncs if it would leave more than four of any of those for each of `cache_blocks`. However many blocks a shortening cuts off, they count as one free, and at most one more for each level of indirect blocks that it keeps.
- A `Disk` and a `FileSystem` are values. One that's used again after it was given to `mount` or `pull_plug` is a separate copy, so what's synced there isn't on the other disk.
- `read` doesn't bring a message into the cache, and a newly written one leaves it at the next sync. So reading a message again counts as another disk read.
- A disk's memory follows the bytes in the blocks that have been written, apart from zeros at their ends. A block that's changed after it was first written, as by an append after a sync, takes its full size.
- A disk that loses power while it's being formatted can't be mounted until it's formatted again, unless nothing had been written yet.
