# Notes

## Open questions
- **Is a message "deleted" once `delete` is called, or once that is synced?** Taken as the first: from the call on, a power cut may leave the message there, intact, or gone. Renaming another file over it counts as deleting it.
- **Where is a synced message after a rename that wasn't synced?** Under its old name, its new name or both, but never neither. A sweep keeps both names, since it can't know which one the board has come to rely on.
- **Must "far fewer writes" hold for a board that makes a directory for each message?** Taken as no. Each new or moved directory waits for the one before, wherever it is, so that load saves a factor of about 3.5, where plain messages save 7 or more. Waiting only for its own ancestors would save more, but needs a record for each directory that isn't yet on the disk.

## Rules that must always hold
Wherever the power fails:
1. A message that I synced and never deleted reads back intact.
2. No name or pointer on the disk leads to something uninitialised or freed, and no link count is too low.
3. No block belongs to two files.
4. I can use the disk straight away, with no repair first.
5. A sweep gets back all leaked space and makes every link count exact, and harms no message, even if it's cut short itself.

And while the power is on:

6. The cache stays within its bound, and never writes a change before what that change waits for.
7. Posting and expiring a hundred thousand messages takes seconds, and far fewer writes than flushing every change would.

## Other rules
- A path starts at the root, with or without a slash, and extra slashes mean nothing. A name is any text without a slash, apart from `.` and `..`, and is compared by its bytes.
- A name has up to 255 bytes, or fewer if blocks are under 2048 bytes, as `max_name_size()` says. A block is a power of two from 128 to 32,768 bytes.
- The number of files and directories is fixed by `format`, at one for each block by default. A file that isn't empty takes at least a block, and so does a directory.
- `create` refuses a name that's taken, and makes no missing directories.
- A directory can't be renamed over anything, even an empty directory. Renaming something to its own name does nothing.
- If a crash leaves a file with two names, they're the same file: an append shows through both, and it stays until both are deleted.
- Work that wasn't synced may survive in any combination, so a later message can outlive an earlier one.
- `delete` works on a full disk, but `rename` can need blocks for its new name. A call that's short of space syncs before it gives up, so it can use what deletions have freed, but not what crashes have leaked. One that's refused for space may still have made a directory take more blocks.
- `list`, `sweep` and freeing a large file use memory beyond the cache, in proportion to the names and blocks that they cover. So do the frees that are waiting, of which a call leaves at most four for each of `cache_blocks`.
- A `Disk` and a `FileSystem` are values. One that's used again after it was given to `mount` or `pull_plug` is a separate copy, so what's synced there isn't on the other disk.
- `read` doesn't bring a message into the cache, and a newly written one leaves it at the next sync. So reading a message again counts as another disk read.
- A disk's memory follows the bytes in the blocks that have been written, apart from zeros at their ends. A block that's changed after it was first written, as by an append after a sync, takes its full size.
- A disk that loses power while it's being formatted can't be mounted until it's formatted again, unless nothing had been written yet.
