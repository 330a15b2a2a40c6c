# Notes

## Open questions
- **Which wins, "produces nothing" or the maximum wait?** A path that's deleted and created again without a pause is both a series of short-lived files and one file that keeps changing. Missing a file is worse for a backup than copying a needless one, so the maximum wait wins: when a path reaches it, whatever is there is reported, however new. If that's a new directory, its contents are reported with it.

## Rules that must always hold
1. **The backup ends up with the same paths as the disk.** Each instruction can be applied as it comes, and once things go quiet, no path is missing or left over.
2. **No edit is lost.** Once things go quiet, each file in the backup has the contents of the one on the disk, however it was saved or moved.
3. **A file that's created and deleted within one quiet period produces nothing.**
4. **A file that keeps changing is still reported by the maximum wait.**
5. **Lost notifications lead to a rescan,** and after it the first two rules hold again.
6. **Bad input is refused and changes nothing.** In particular, no path that leads out of the watched directory is accepted.
