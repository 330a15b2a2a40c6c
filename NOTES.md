# Notes

## Open questions
None.

## Rules that must always hold
README.md's limits are the only exceptions. A right backup comes first, so any caller's instructions may change to mend a fault.
1. **The backup ends up with the same paths as the disk.** Each instruction can be applied as it comes, and once things go quiet, no path is missing or left over.
2. **No edit is lost.** Once things go quiet, each file in the backup has the contents of the one on the disk, however it was saved or moved.
3. **A file that's created and deleted within one quiet period produces nothing.**
4. **A file that keeps changing is still reported by the maximum wait.**
5. **Lost notifications lead to a rescan,** and after it the first two rules hold again.
6. **Bad input is refused and changes nothing.** In particular, no path that leads out of the watched directory is accepted.
7. **What was only moved isn't copied again,** if its own identity and stamp show that, and both ends are known before either is reported.
8. **A missing, shared or reused identity never breaks the first four rules.** It may cost extra instructions.
9. **A file that was closed when it was copied, has its receipt and is then left alone isn't copied again by a rescan.**
10. **Sharing an identity doesn't make a listing's time grow with the square of its size.**

## Other rules
- The quiet period may be 0, and can't be longer than the maximum wait.
- In weighing how long a remade name was gone (README.md's limits), a file that leaves with its directory counts as gone since its own last notification. A new directory that reaches the maximum wait is reported with all that it holds.
- A move waits until both of its paths are quiet, and any change waits for a directory above it that has just come, gone or moved. The maximum wait ends these waits too.
- A move, a new directory or a deletion is reported early if an instruction that's due can't be applied without it. So is a directory's deletion or replacement, when a path in it reaches the maximum wait.
- The first half of a rename waits one quiet period for the second, or less if the maximum wait comes first. It pairs only with a second half of its own kind, and a later first half with the same cookie takes its place. Alone, it's a deletion. A second half alone is a creation, with a rescan if it's a directory.
- A save is recognized by what happens, and not by names. One that keeps the old version as `doc~` is `move doc doc~` and `create doc`. A temporary file that lasts long enough to be reported is moved into place, after a `delete`.
- A write that races with a rename may be notified under either name. So a move is followed by an `update` if what it overwrites had an unreported write, or if a write is then notified at the path that it left empty.
- A cycle of moves, such as a swap, goes through a spare name such as `.settler-0` at the top of the backup. It's gone again by the end of the same poll.
- A directory gets an `update` when it's modified, or is deleted and made again. That's for its own attributes, and not its contents.
- Anything that isn't a directory is a file, and each hard link gets a copy of its own. A change that a listing shows at one link is also a write to the links that it doesn't cover, unless they were last listed with that stamp. If it shows several stamps for one identity, none is spared.
- A notification below an unknown directory, or a write to an unknown file, leads to a rescan of what's unknown. Creating what already exists counts as a write, and deleting what doesn't is ignored.
- Linux reports an atomic exchange as a rename over a path and a rename back, so those lead to a rescan of both paths, however long they are apart, and even if their directories weren't known at first. In case it's an exchange, a rename also has its source rescanned if that was just listed, or was overwritten earlier and one of the two renames has only one half.
- `expects` changes nothing. It says no to anything at a path that has no identity, unless that's a file that's yet to be copied.
- A rescan is asked for at the next poll, and at each one until its listing comes, though `next_poll` doesn't ask for polls just to repeat it. One inside a directory that's halfway through a rename waits for the second half, and a loss between the halves has what moved rescanned too. Changes below it wait for the listing, up to their maximum wait.
- Without identities, a rescan compares by path, so a lost rename becomes a deletion and a creation. It updates each file whose stamp isn't the one in the last listing, or that was written since that listing, even if the change was already reported.
- If a path is renamed between the poll that had it copied or listed and the next poll, that work is asked for again, with a wait of its own, even if it has a receipt. So it is after a loss in that time, except that a copy with a receipt is left for the rescan to compare.
- An entry without an identity, or at a path that has none yet, is compared by its stamp, unless the one identity that's given is also at another path. A listing that gives none forgets the one that was known.
- A directory with another identity at an unchanged path gets an `update`, and what it holds is spared only by an identity of its own.
- A rename between two things that have the same identity may cost an `update` or a `rescan` more, if a copy or a loss comes between its halves.
- An identity that was shared shows moves again once only one path has it, in the backup as well as on the disk.
- A rename over a path forgets the identity that was there, unless that path is waiting for a listing, or is itself rescanned before it's reported, as after an exchange. What was there is still copied again if any copy may have been made in the middle of that exchange.
- If a listing has already shown a move, its second half adds nothing, unless what's at that path has had a receipt. That path is rescanned if the two ends weren't paired, or it's a directory that's empty or has just lost a name. At another path, that second half is a `create` of the same identity, with a rescan if it ends an exchange. If both halves come after the listing, the new path is rescanned. So is a directory, if a listing between its halves showed something of it elsewhere.
- A file that's copied while its path waits for a listing counts as written since its last one, as the copy may be a stand-in, unless it gets a receipt.
- A receipt is for what its instruction named, wherever that has been renamed to since. It never cancels a notified write. One that's ignored still counts as a call, so no later call may have an earlier time.
- A listing since the poll is taken to be newer than a receipt, whichever is passed in first. The file is copied again if the two differ.
- A receipt's stamp is passed on to the file's other links as a listing's is, apart from those that the same poll copied later. One that repeats that link's last receipt isn't, or files that only share an identity would be copied in turn for ever.
- A write that's notified between a poll and the next reaches the links of a receipt's identity, and of the one that it replaced, whichever is passed in first. A file that's renamed in that time gets back the identity that it had, as the receipt may be of another file.
