# Notes

## Open questions
None.

## Rules that must always hold
README.md's limits are the only exceptions. A right backup comes first, so any caller's instructions may change to mend a fault.
1. **The backup ends up with the same paths as the disk.** Each instruction can be applied as it comes, and once things go quiet, no path is missing or left over.
2. **No edit is lost.** Once things go quiet, each file in the backup has the contents of the one on the disk, however it was saved or moved.
3. **A file that's created and deleted within one quiet period produces nothing.**
4. **A file that keeps changing is still reported by the maximum wait.**
5. **Lost notifications lead to a rescan,** and after it the first two rules hold again.
6. **Bad input is refused and changes nothing.** In particular, no path that leads out of the watched directory is accepted.
7. **What was only moved isn't copied again,** if its own identity and stamp show that, and both ends are known before either is reported.
8. **A missing, shared or reused identity never breaks the first four rules,** or makes a listing's time grow with the square of its size. It may cost extra instructions.
9. **A file that was closed when it was copied, has its receipt and is then left alone isn't copied again by a rescan.**

## Other rules
- **Waits.** The quiet period may be 0, and can't be longer than the maximum wait. Until the maximum wait, a move waits for both of its paths to be quiet, and any change waits for a directory above it that has just come, gone or moved. A move, a new directory or a deletion is reported early if an instruction that's due needs it. So is a directory's deletion or replacement, when a path in it reaches the maximum wait. A new directory that reaches it is reported with all that it holds. A file that leaves with its directory counts as gone since its own last notification.
- **Kinds.** Anything that isn't a directory is a file. A directory gets an `update`, for its own attributes alone, when it's modified, is deleted and made again, or is listed with another identity. In the last case, what it holds is spared only by an identity of its own.
- **Notifications that don't fit.** One below an unknown directory, or a write to an unknown file, leads to a rescan of what's unknown. Creating what exists is a write, and deleting what doesn't is ignored.
- **Halves of a rename.** The first waits one quiet period for the second, or less if the maximum wait comes first. It pairs only with one of its own kind, and a later first half with the same cookie takes its place. Alone, it's a deletion. A second half alone is a creation, with a rescan if it's a directory.
- **Saves and swaps.** A save is recognized by what happens, and not by names. One that keeps the old version as `doc~` is `move doc doc~` and `create doc`, and one that then deletes it is `update doc`. A temporary file that lasts long enough to be reported is moved into place, after a `delete`. A cycle of moves goes through a spare name such as `.settler-0` at the top of the backup, within one poll.
- **Racing writes.** A move is followed by an `update` if what it overwrites had an unreported write, or if a write is then notified at the path that it left empty.
- **Exchanges.** Linux reports one as a rename over a path and a rename back. Those lead to a rescan of both paths, however long they are apart, and even if their directories weren't known at first. What was overwritten is copied again if any copy may have been made in between. In case it's an exchange, a rename also has its source rescanned if that was just listed, or was overwritten earlier and one of the two renames has only one half.
- **Rescans.** One is asked for at the next poll, and at each one until its listing comes, though `next_poll` doesn't ask for polls just to repeat it. Changes below it wait for the listing, up to their maximum wait. One inside a directory that's halfway through a rename waits for the second half, and a loss between the halves has what moved rescanned too.
- **Comparing a listing.** Another identity at a path is another file. If the entry or the path has none, they're compared by stamp, unless the one identity that's given is also at another path. So without identities, a lost rename is a deletion and a creation. A file is updated if its stamp isn't that of its last listing, or it was written since, even if that was already reported. A copy without a receipt, while its path waits for a listing, counts as such a write.
- **Work that's overlapped.** If a path is renamed between the poll that had it copied or listed and the next, that work is asked for again, with a wait of its own. So it is after a loss in that time, except that a copy with a receipt is left for the rescan to compare.
- **Keeping an identity.** It follows notified renames and writes. What a notification creates has none until it's listed or has a receipt. It's forgotten by a notified deletion, by a listing or a receipt that gives none, and by a rename over its path, unless that path is waiting for a listing or is rescanned before it's reported. Where a path has none, `expects` says no to anything but a file that's yet to be copied.
- **Listed moves.** A known identity at another path is a move if it has the same kind, and a listing or a first half shows that it has left its old path. The ends may come in either order until one is reported, and nothing waits in the hope of a pair. A moved directory is one `move`. A file in it, or a moved file, is spared an `update` only if it has the identity and the stamp of its last listing, and wasn't written since.
- **A rename that a listing has shown.** Its second half adds nothing, unless what's at that path has had a receipt. The path is rescanned if the ends weren't paired, if both halves came after the listing, or if it's a directory that's empty, has just lost a name, or had something of it listed elsewhere between the halves. At another path, that second half is a `create` of the same identity, with a rescan if it ends an exchange.
- **Shared identities.** Each hard link gets a copy of its own, and a write to one is a write to each. So is a new stamp in a listing, for the links that it doesn't cover and that weren't last listed with that stamp. If it shows several stamps, none is spared. A shared identity shows no move until only one path has it, in the backup as well as on the disk, though its files go along with their directories. A rename between two things that share one may cost an `update` or a `rescan` more, if a copy or a loss comes between its halves.
- **Receipts.** One is for what its instruction named, wherever that is by now. It says nothing of a directory's contents, and never cancels a notified write. It's ignored if it lacks the path and kind of a copy of the latest poll, but no later call may then have an earlier time. A listing since the poll is taken to be newer, whichever is passed in first, and the file is copied again if the two differ.
  - Its stamp is passed on to other links as a listing's is, apart from those that the same poll copied later. One that repeats that link's last receipt isn't, or files that only share an identity would be copied in turn for ever.
  - A write that's notified before the next poll reaches the links of the receipt's identity and of the one that it replaced, whichever is passed in first. A file that's renamed in that time gets back the identity that it had.
