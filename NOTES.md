# Notes

## Open questions
- **Which wins, "produces nothing" or the maximum wait?** A path that's removed and made again without a quiet pause is both a series of short-lived files and one file that keeps changing. If it's gone for longer than it was there, as a lock or a temporary file is, it counts as short-lived files and produces nothing. Otherwise the maximum wait wins, since missing a file is worse for a backup than copying a needless one: whatever is at the path then is reported, however new, and a new directory with all that it holds.

## Rules that must always hold
1. **The backup ends up with the same paths as the disk.** Each instruction can be applied as it comes, and once things go quiet, no path is missing or left over.
2. **No edit is lost.** Once things go quiet, each file in the backup has the contents of the one on the disk, however it was saved or moved.
3. **A file that's created and deleted within one quiet period produces nothing.**
4. **A file that keeps changing is still reported by the maximum wait.**
5. **Lost notifications lead to a rescan,** and after it the first two rules hold again.
6. **Bad input is refused and changes nothing.** In particular, no path that leads out of the watched directory is accepted.
