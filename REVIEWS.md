# Reviews

## 2027-01-07, of c522a3f
Two bugs were found.

### 1. mirror.c keeps the wrong file when a rename is followed by a move from outside onto the same name
**Input.** The source has `a`, holding `old`, which is backed up. Outside the source, on the same file system, `x` holds `new`. While the daemon is busy copying a file of 1 GB, or is paused with SIGSTOP:
```sh
mv source/a source/c; mv x source/c
```
**Right answer.** The backup's `c` holds `new` (NOTES.md, rule 2). There's no overflow, and README.md names no such limit, of mirror.c or in its advice on inotify.

**What it did.** It printed only `move a c`. The backup's `c` still held `old` 12 s later, with no warning. That was 3 times out of 3, and never with an idle daemon. Linux 7.3 gave a bare inotify reader just one `IN_MOVED_TO` for the two renames. Random bursts met it 14 times in about 30,000. It has two other forms:
- `a` is an empty directory, and `x` is one that holds `f`. The backup's `c` stays empty. **A file that was made in `c` a second later wasn't backed up either.**
- The second step is an atomic exchange of `x` and `source/c`. It prints only `delete a`, so the backup lacks `c`.

### 2. A listing whose files share an identity, and have different stamps, takes quadratic time
**Input.** With an empty old tree, one `rescanned` of the whole tree, with files `f0`, `f1` and so on. Each has identity 1, and file `i` has stamp `7 + i`. A file system that gives every file one inode number would list that, and rule 8 allows it.

**Right answer.** README.md says that a listing of 200,000 entries that share one identity takes 1 to 2 s. With equal stamps it took 0.3 s.

**What it did.** The call took 1 to 2 s for 10,000 files, 26 to 37 s for 40,000, and **19 minutes for 200,000**, on a machine that had other work. No other call can be made meanwhile. Real links do it too: mirror.c, started on 40,000 links to a file that's written during that first second, printed its first line after 35 s. Without the writes that took 0.13 s.

### Known gaps, for the owner to decide
README.md or NOTES.md names each of these. Each was seen, and could hurt a user.
- **A write through a short-lived link is missed.** After `ln a b; echo new >> b; rm b`, mirror.c's copy of `a` stays stale. So does a link's, if another link is moved into a new directory or exchanged, and is then at once written and deleted.
- **A file that's rebuilt nonstop is never backed up.** One that was there for 150 ms of every 400 gave nothing in 60 s. SPEC.md's rules on short-lived and on changing files disagree here.
- **A write that races with a log's rotation is missed.** `log` is renamed to `log.1` and made anew, and the write to the old file is then notified as `log`. There's no `update log.1`.
- **NOTES.md's open question still stands.** Its three seeds fail, and a separate model met the missing path once. The fourth fault wasn't tried.
- **mirror.c runs on in silence once its source is deleted and made again.** It empties the backup, and copies nothing more.
- **One path that's too long for Linux stops mirror.c,** at its start before anything is copied.

### What else was tried, and held
- About 10 million short stories on a separate model disk, through the C interface, with reused inodes, ctime stamps, links, losses, exchanges, unasked listings, and changes during copies and listings, with and without receipts and identities. The failures that were read were all gaps from the list above. In 1.6 million stories with receipts and no links, no file that was left alone was copied again.
- 3 million stories of calls that fit no disk. None aborted or failed to settle.
- About 95,000 bursts of real changes under mirror.c, running and paused, with symbolic and hard links, modes, exchanges and moves in and out. Each mismatch was bug 1, or in one case a short-lived link.
- The edges of the quiet period and the maximum wait, times of 2^61, a tree 2,000 deep, and the ticket's first two cases.
- Rotations, swaps, flattened and replaced directories and many links, at 10,000 and 40,000 files. Apart from bug 2, each took under a second. Memory stayed flat over 240,000 rounds of changes.
