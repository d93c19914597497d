# Notes

## Open questions
None.

## Rules that must always hold
A name here is a whole path. A message is intact if it's just as it was at the last sync, or as a later append or shortening left it, and never a mix of two of those.

### Wherever the power fails
1. **Where a message is found.** No message turns up under a name that it hasn't had since the last sync, and the call that was cut counts as having given its names. A message that I synced, and that has had a name ever since, reads back intact under at least one of them. That's so even if I've deleted or replaced all its synced names, and none of the others was synced.
2. **Names that I left alone.** A synced name that I haven't deleted, moved or replaced still leads to its message, whatever I did with its other names.
3. **The disk is sound.** No name or pointer on it leads to something uninitialised or freed, and no block belongs to two files. I can use it straight away, with no repair first.
4. **The sweep.** A sweep gets back all leaked space and makes every link count exact. It harms no message, even if it's cut short itself.

### Always
5. **Counting names.** A message's count of names is never too low, and nor is any link count on the disk. The count that I'm told is exact after every call, except between a power cut and the next sweep. Finding all its names is exact even then.
6. **Space comes back.** Only a power cut leaks space. Otherwise, once I've synced, a message whose last name has gone takes none, and a shortened one takes just the blocks that a new one of its size would. The free blocks and inodes that I'm told of count all that straight after each call, and asking makes no write. So a sync never lowers them, and only raises them between a power cut and the next sweep.
7. **Directories stay in proportion.** No order of posting makes a directory take space out of proportion to the names that I've put in it, whatever their length and the block size. Names that have since gone count too.

### While the power is on
8. **Cross-posting.** A cross-post adds all its names, or is refused and adds none.
9. **Shortening.** A message that I've shortened reads as exactly its first bytes, up to the size that I gave, under every name.
10. **The cache.** It stays within its bound, and never writes a change before what that change waits for.
11. **Time.** Posting and expiring a hundred thousand messages takes seconds. Withdrawing a message that identifies with one name is about as quick as deleting it. Any other withdrawal may read every directory, so expiring by those may take longer.
12. **Writes.** With the default cache or a larger one, on a disk that has some room to spare:
    - Posting and expiring a hundred thousand messages takes far fewer writes than flushing every change would, unless I make a directory for each message.
    - Neither shortening a message nor any call on its names costs a sync each. Moving a directory may cost as many writes as a sync or two.

## Other rules
- A path starts at the root, with or without a slash, and extra slashes mean nothing. A name within a directory is any text without a slash, apart from `.` and `..`, and is compared by its bytes.
- Such a name has up to 255 bytes, or fewer if blocks are under 2048 bytes, as `max_name_size()` says. A block is a power of two from 128 to 32,768 bytes.
- The number of files and directories is fixed by `format`, at one for each block by default. A file that isn't empty takes at least a block, and so does a directory.
- `create` refuses a name that's taken, and makes no missing directories.
- A directory can't be renamed over anything, even an empty directory. Renaming something to its own name does nothing.
- All of a message's names are equal, and so are two that a crash left. An append shows at once through all of them. Renaming another file over one removes that name alone. Renaming one onto another of the same message removes the first and keeps the second.
- A sweep keeps both of the names that a cut rename may leave, since it can't know which one the board has come to rely on.
- Shortening, cross-posting, identifying, finding all names and withdrawing first refuse whatever a read would. A cross-post then checks its new paths in order, as `create` does, and the first bad one gives the error. A name that's in the list twice is taken, and lack of space comes last.
- Apart from a name that's there twice, each of a cross-post's paths is checked against what was there before the call. So cross-posting to `b/7` and `b/7/x` in one list says "not found".
- A power cut after a cross-post was refused leaves none of its names. One during the call may leave any, even if it would have gone on to run out of space.
- Shortening a message to its own size, or more, succeeds and changes nothing. A size of 0 leaves an empty message.
- No call can read a deleted message, or what a shortening cut off, once that's synced. Neither is wiped from the disk's blocks.
- A message's number lasts through appends, shortenings, renames, sweeps and mounts, and may be used again once the message is gone.
- Work that wasn't synced may survive in any combination that the rules above allow, so a later message can outlive an earlier one.
- `delete` and `withdraw` work on a full disk, but `rename` and `cross_post` can need blocks for their new names. A call that's short of space syncs before it gives up, so it can use what deletions and shortenings have freed, but not what crashes have leaked. One that's refused for space may still have made a directory take more blocks.
- `list`, `sweep`, `cross_post`, `find_all_names`, `withdraw` and freeing a large file use memory beyond the cache, in proportion to the names and blocks that they cover. So do the frees that are waiting, and the names cross-posted and messages shortened since the last sync. A call syncs if it would leave more than four of any of those for each of `cache_blocks`. However many blocks a shortening cuts off, they count as one free, and at most one more for each level of indirect blocks that it keeps.
- A `Disk` and a `FileSystem` are values. One that's used again after it was given to `mount` or `pull_plug` is a separate copy, so what's synced there isn't on the other disk.
- `read` doesn't bring a message into the cache, and a newly written one leaves it at the next sync. So reading a message again counts as another disk read.
- A disk's memory follows the bytes in the blocks that have been written, apart from zeros at their ends. A block that's changed after it was first written, as by an append after a sync, takes its full size.
- A disk that loses power while it's being formatted can't be mounted until it's formatted again, unless nothing had been written yet.
