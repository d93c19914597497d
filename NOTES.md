# Notes

## Open questions
- **Is a message "deleted" once `delete` is called, or once that is synced?** Taken as the first: from the call on, a power cut may leave the message there, intact, or gone. Renaming another file over it counts as deleting it.
- **Where is a synced message after a rename that wasn't synced?** Under its old name, its new name or both, but never neither. A sweep keeps both names, since it can't know which one the board has come to rely on.

## Rules that must always hold
Wherever the power fails:
1. A message that I synced and never deleted reads back intact.
2. No name or pointer on the disk leads to something uninitialised or freed, and no link count is too low.
3. No block belongs to two files.
4. I can use the disk straight away, with no repair first.
5. A sweep gets back all leaked space and makes every link count exact, and harms no message, even if it's cut short itself.

And while the power is on:

6. The cache stays within its bound, and never writes a change before what that change waits for.
7. Posting and expiring a hundred thousand messages takes seconds, and far fewer writes than flushing every change would.
