# Reviews

## 2027-01-07, of c522a3f
Two bugs were found.

### 1. mirror.c keeps the wrong file when a rename is followed by a move from outside onto the same name
**Input.** The source has `a`, holding `old`, which is backed up. Outside the source, on the same file system, `x` holds `new`. While the daemon is busy copying a file of 1 GB, or is paused with SIGSTOP:
```sh
mv source/a source/c; mv x source/c
```
**Right answer.** The backup's `c` holds `new` (NOTES.md, rule 2). There's no overflow, and README.md names no such limit, of mirror.c or in its advice on inotify.

**What it did.** It printed only `move a c`. The backup's `c` still held `old` 12 s later, with no warning. That was 3 times out of 3, and never with an idle daemon. Linux 7.3 gave a bare inotify reader just one `IN_MOVED_TO` for the two renames. Random bursts met it 14 times in about 30,000. It has two other forms:
- `a` is an empty directory, and `x` is one that holds `f`. The backup's `c` stays empty. **A file that was made in `c` a second later wasn't backed up either.**
- The second step is an atomic exchange of `x` and `source/c`. It prints only `delete a`, so the backup lacks `c`.

### 2. A listing whose files share an identity, and have different stamps, takes quadratic time
**Input.** With an empty old tree, one `rescanned` of the whole tree, with files `f0`, `f1` and so on. Each has identity 1, and file `i` has stamp `7 + i`. A file system that gives every file one inode number would list that, and rule 8 allows it.

**Right answer.** README.md says that a listing of 200,000 entries that share one identity takes 1 to 2 s. With equal stamps it took 0.3 s.

**What it did.** The call took 1 to 2 s for 10,000 files, 26 to 37 s for 40,000, and **19 minutes for 200,000**, on a machine that had other work. No other call can be made meanwhile. Real links do it too: mirror.c, started on 40,000 links to a file that's written during that first second, printed its first line after 35 s. Without the writes that took 0.13 s.

### Known gaps, for the owner to decide
README.md or NOTES.md names each of these. Each was seen, and could hurt a user.
- **A write through a short-lived link is missed.** After `ln a b; echo new >> b; rm b`, mirror.c's copy of `a` stays stale. So does a link's, if another link is moved into a new directory or exchanged, and is then at once written and deleted.
- **A file that's rebuilt nonstop is never backed up.** One that was there for 150 ms of every 400 gave nothing in 60 s. SPEC.md's rules on short-lived and on changing files disagree here.
- **A write that races with a log's rotation is missed.** `log` is renamed to `log.1` and made anew, and the write to the old file is then notified as `log`. There's no `update log.1`.
- **NOTES.md's open question still stands.** Its three seeds fail, and a separate model met the missing path once. The fourth fault wasn't tried.
- **mirror.c runs on in silence once its source is deleted and made again.** It empties the backup, and copies nothing more.
- **One path that's too long for Linux stops mirror.c,** at its start before anything is copied.

### What else was tried, and held
- About 10 million short stories on a separate model disk, through the C interface, with reused inodes, ctime stamps, links, losses, exchanges, unasked listings, and changes during copies and listings, with and without receipts and identities. The failures that were read were all gaps from the list above. In 1.6 million stories with receipts and no links, no file that was left alone was copied again.
- 3 million stories of calls that fit no disk. None aborted or failed to settle.
- About 95,000 bursts of real changes under mirror.c, running and paused, with symbolic and hard links, modes, exchanges and moves in and out. Each mismatch was bug 1, or in one case a short-lived link.
- The edges of the quiet period and the maximum wait, times of 2^61, a tree 2,000 deep, and the ticket's first two cases.
- Rotations, swaps, flattened and replaced directories and many links, at 10,000 and 40,000 files. Apart from bug 2, each took under a second. Memory stayed flat over 240,000 rounds of changes.

## 2027-01-07, a second review, of 593a43c
The code is still that of the review above. Four more bugs were found, and each leaves the backup wrong with no warning. The quiet period is 500 and the maximum wait is 10,000.

### 1. Since receipts, mirror.c loses a write through a memory mapping if the close isn't notified
**Input.** While the daemon runs, on ext4:
```python
f = open("source/a/db", "w+b"); f.truncate(8)
m = mmap.mmap(f.fileno(), 0); m[:3] = b"old"
time.sleep(1.5)  # It's backed up.
m[:3] = b"new"
# The daemon is busy from here on. I paused it with SIGSTOP.
os.mkdir("source/n"); os.rename("source/a", "source/n/a")
m.close(); f.close()
```
**Right answer.** The backup's `n/a/db` starts with `new` (NOTES.md, rules 2 and 5). README.md says to pass on `IN_CLOSE_WRITE` for the sake of mappings, and names no limit to that. The mirror.c from before receipts (355bb9d) prints `update n/a/db`, and its backup is right.

**What it did.** It printed `rescan n`, `create n` and `move a n/a`, and the backup kept `old`. It's the same with an overflow in place of the `mkdir` and the rename: `rescan .` doesn't have the file copied. Each form failed 3 times out of 3, and passed 3 times out of 3 at 355bb9d.

### 2. mirror.c misses every write to an open file that has since been given its name by a link
**Input.** `source/log` holds `one`, and is backed up. The daemon is idle. In `source`:
```sh
exec 3>>log; ln log log.1; rm log; sleep 2; echo two >&3; exec 3>&-
```
**Right answer.** The backup's `log.1` holds both lines (rule 2). This isn't the gap about short-lived or unknown links: when it's written, the file has one name, and a receipt for it. README.md's advice on inotify names no such limit.

**What it did.** It printed `create log.1` and `delete log`, and nothing for the write or the close. The backup still had only `one` 11 s later, 3 times out of 3. It's the same for a file that never has a second name: open it with `O_TMPFILE`, name it with `linkat`, wait for its `create`, and then write more and close it.

### 3. For a caller that gives no identities, a stand-in is kept for good
**Input.** Every identity is zero. Poll whenever `next_poll` says.
1. The old tree is `a`, with stamp 7. A listing at 1000 shows `a` with stamp 8.
2. `a` is renamed to `x`, unnotified, and all is `lost` at 1100. The daemon is slow to answer the `rescan`.
3. The poll at 11000 gives `update a`. It isn't on the disk, so the daemon leaves an empty stand-in, gives no receipt, and polls again.
4. `x` is renamed back, unnotified, and all is `lost` at 11050. The listing at 11100 shows `a` with stamp 8.

**Right answer.** Another `update a` (rules 2, 5 and 8). README.md says that a later instruction mends a stand-in, and each loss was notified by the next poll, as it asks. With identity 1, the story gives `update a` at 11600.

**What it did.** It gave nothing, and `next_poll` was none, with **an empty file in place of `a`**. Another rescan didn't mend it. A daemon that answers at once can meet it too: if it was busy until 11000 and notifies the first loss then, that poll gives `update a` and `rescan`, and a listing with stamp 8 at 11001 gives nothing.

### 4. An exchange loses a file if it starts below a directory that isn't known yet
**Input.** The old tree is empty. The making of `d`, `d/a` and `d/b` goes unnotified, and the two files are then atomically exchanged.
1. At 1000: all is `lost`, `moved_from d/a` and `moved_to d/b` with cookie 1, and a poll, which gives `rescan`.
2. Still at 1000: the listing of `d`, `d/a` and `d/b`, and another poll.
3. At 1001: `moved_from d/b` and `moved_to d/a`, with cookie 2.

**Right answer.** The backup gets both files (rules 1 and 5). NOTES.md says that an exchange leads to a rescan of both paths, however long its renames are apart, and it does if the old tree has `d`. This is none of the four faults in its open question.

**What it did.** It gave `create d` and `create d/a`, with no further rescan, so **the backup lacks `d/b`**. That's with or without identities and earlier receipts. Random stories also met it with no loss, when an earlier exchange had just brought the directory, and some ended with wrong contents or an extra path. It takes a listing and a poll in the middle of an exchange, so it should be rare. I saw it only through the C interface.

### Gaps, for the owner to decide
- **mirror.c keeps its watches on directories that are moved out of the source.** After five folders of 1,000 directories were moved to an archive, it held 5,001 watches on an empty source. By its code it exits when the user's watches run out. I didn't run it that far.
- **A write through a hard link outside the source is missed,** as in `ln source/a out; echo new >> out`. README.md says so only of links in general.
- **mirror.c fills in sparse files.** `truncate -s 4G img` took 4 GB in the backup, and nothing else was copied meanwhile.

### What else was tried, and held
- About 40 million short stories on a new model disk, with listings that come several polls late, losses of one directory, no watches until the listing, restarts from the backup's receipts, equal stamps and missing receipts. The wrong backups that I read were bugs 3 and 4, or README.md's limits on links. I didn't get NOTES.md's fourth fault to leave the wrong contents.
- In 2 million of those, without links, no file was copied before it was quiet. In 1 million with identities and receipts, and no losses or exchanges, no file that was only moved to a free name was copied again.
- Over 5 million stories without receipts, side by side with 355bb9d. Twelve differed. Each one that I read had a listing between the halves of a rename, and looked like NOTES.md's exception.
- The ticket's cases 3 to 6, and case 7's move 300 times, with up to 0.4 ms between the `mkdir` and the rename.
- git, vim, `sed -i`, SQLite, tar, `cp -al`, cargo and two linkers under mirror.c, at quiet periods from 0 to 500. Every backup matched.
- 26 more patterns for speed, nearly all at 10,000 and 40,000 files. Each took under a second, apart from 4,000 polls with up to 40,000 rescans waiting, which took 3 s. Eight settlers ran at once, and were passed between threads.
