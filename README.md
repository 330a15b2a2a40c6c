# File Change Settler
A library for a backup daemon in C. It takes raw file notifications, keeps a picture of the directory tree, and waits for each path to go quiet. Then it returns `create`, `update`, `move` and `delete` instructions, or `rescan` if notifications were lost. The daemon keeps the watches, the clock and all file access.

| What happened | What you get |
|-|-|
| `.tmp` was written and renamed over `doc` | `update doc` |
| `doc` was renamed to `doc~` and written anew, and `doc~` was deleted | `update doc` |
| `dir/a` was written, and `dir` was renamed to `new` | `move dir new`, `update new/a` |
| a listing shows `dir`'s identity at `new/dir` | `create new`, `move dir new/dir` |
| `lock` was created and deleted | nothing |
| `log` is written all the time | `update log`, at each maximum wait |

## Build and try it
```sh
stet build --lib c settler.stet -o dist/c
cc -O2 -iquote dist/c hosts/c/save.c dist/c/libsettler.a -pthread -o dist/save
dist/save    # 502 ms: update notes.txt
```
[save.c](hosts/c/save.c) is the smallest caller. [mirror.c](hosts/c/mirror.c) is a small daemon for Linux, which keeps a copy of a directory until you stop it:
```sh
cc -O2 -iquote dist/c hosts/c/mirror.c dist/c/libsettler.a -pthread -o dist/mirror
mkdir -p tmp/work && timeout 2 dist/mirror tmp/work tmp/backup &
sleep 0.5; echo hello > tmp/work/a.tmp; mv tmp/work/a.tmp tmp/work/a; wait
# rescan .
# create a
```
It's a sample, and has limits that the library doesn't. It stops at a file that it can't read or a path that's too long for Linux, doesn't notice if the watched directory is deleted and made again, and slows down with tens of thousands of directories.

## Calling it
The generated `settler.h` documents each call. Paths are bytes, relative to the watched directory, as in `docs/a.txt`. Times are milliseconds on a clock that never goes back. Use a settler from one thread at a time.

Start with `settler_Settler_new`, which takes the quiet period, the maximum wait, and a listing of what the backup already has. If the disk may differ from that, notify `lost` for the empty path. Then loop:
1. Pass **every** queued notification to `settler_Settler_notify`. Give the two halves of a rename the same cookie. After an overflow, notify `lost` for the empty path.
2. Call `settler_Settler_poll`, apply its instructions in order, and free them with `settler_drop_InstructionList`.
   - `create` and `update` name the path to copy, which is the same on the disk and in the backup. If it's no longer on the disk, leave an empty stand-in. A later instruction mends it. Otherwise you may give a [receipt](#receipts).
   - `move` never overwrites. `move` and `delete` take a directory's contents with it.
   - For `rescan`, list that path and all below it, and pass the listing to `settler_Settler_rescanned`. Pass in no notification between starting to list and that call, or the listing may undo it. Each entry has a stamp, such as a hash of its inode, size and ctime, which shows whether it has changed, and may have an identity.
3. Sleep until `settler_Settler_next_poll`, or until a notification comes.

With inotify, use `IN_EXCL_UNLINK`, pass on `IN_CLOSE_WRITE` as `modified` for the sake of memory mappings, and notify `lost` for each new directory, since it had no watch at first. Add the watches as you list. For mappings, also follow the advice on open files under [Receipts](#receipts). [NOTES.md](NOTES.md) has the finer rules.

**inotify drops an event that repeats the last one in its queue,** whatever their cookies. So after `mv a c`, something that's moved onto `c` from outside, or exchanged with it, may go unnotified.
- For directories, add `IN_MOVE_SELF` to each watch. Ignore those events, which just keep the others apart.
- For files, look at the path of each `IN_MOVED_TO`, and of each `IN_MOVED_FROM` that has none, wherever its directory is by then. Ask `settler_Settler_expects` about the identity that's there, if any. The disk may only be ahead of the queue, so if it says no, pass in what's queued and ask again. If it still says no a little later (100 ms in mirror.c), notify `lost` for that path. The identity should include the time of birth, from `statx`, since a new file often gets the inode that was just freed.
- Without identities, notify `lost` for each such path. That costs a copy if your stamps include ctime.

## Identities
Each entry of a listing or of the old tree may have an `identity`: a 64-bit number that survives a rename, such as a hash of its device, inode and time of birth. Zero means none, and without identities a lost rename is a deletion and a creation. You promise that the same identity with the same stamp means the same contents.
- **A known identity at another path is a move,** if it has the same kind, and a listing or the first half of a rename shows that it has left its old path. The two ends may come in separate calls, in either order, until one of them is reported. Nothing waits in the hope of a pair.
- A moved directory is one `move`. A file that a listing moves, alone or with its directory, is spared an `update` only if it has the identity and the stamp of its last listing, and wasn't written since. A different identity at an unchanged path is a different file.
- An identity follows notified renames and writes. What a notification creates has none until it's listed or has a receipt, and a notified deletion forgets it.
- **Hard links** may share an identity. It then shows no move, though its files go along with their directories. A write to one is a write to each.

## Receipts
After a `create` or an `update`, and before the next poll, you may tell the library what you copied. Pass one entry, as in a listing, with the instruction's path and with the kind, stamp and identity that you read just before copying:
```c
fstat(input, &file);  // Then copy from `input`.
settler_Entry receipt = {.path = path, .kind = settler_Kind_file, .stamp = stamp(&file), .identity = identity(&file)};
settler_Settler_copied(&settler, &receipt, now_ms());
```
- **It counts as the last listing of what was copied.** A rescan doesn't copy the file again if it's unchanged, its moves are recognized, and it's known as a link. A new stamp at one link is a write to the others.
- **If the file may be open for writing, give a stamp that no listing will show,** such as the complement of its own, even if you give no other receipts. A write through a memory mapping may change no stamp, and its close may go unnotified, so the next rescan has to copy it again. To tell, ask for a read lease just before you copy, and give it up at once. Linux refuses one while there's a writer. Ignore `SIGIO`, which a writer that opens the file in that instant causes.
- Its identity may be zero, and a directory's receipt says nothing of its contents. Give none for a stand-in.
- One that comes after the next poll, or doesn't have the path and kind of a `create` or an `update` of the latest, is ignored. Only a bad path or time is refused.

## Limits
- **A copy without a receipt is made again by the next rescan,** unless a listing had shown that version before it was copied, and no other was awaited. Even with a receipt, a file is copied again if it or its directory is renamed between the poll that had it copied and the next, so poll again as soon as `next_poll` says.
- **A receipt is taken on trust after a loss.** Read it from the descriptor that you copy from, as mirror.c does. If you read it by path, a rename that's never notified could come between that and the copy, and the backup would keep the wrong contents.
- **A write through a memory mapping is backed up when the file is closed,** or by a rescan before then, since Linux notifies nothing sooner. If the close isn't notified either, the rescan finds the write only if the file was open when it was copied, or its stamp has changed since. A new mapping's first write changes it on ext4, but may not on tmpfs.
- **Where mirror.c can't get a lease, it takes the file to be open,** so each rescan copies it again. That's so on a file system without leases, and for another user's file unless the daemon runs as root. A program that opens a file for writing with `O_NONBLOCK`, in the instant of its lease, gets `EWOULDBLOCK`.
- **inotify says nothing of a write through a name that's deleted or outside the source.** So mirror.c misses one to an open file after `ln log log.1; rm log`, or after `O_TMPFILE` and `linkat`, until the next rescan.
- **On a file system that keeps no time of birth,** mirror.c may keep the wrong file if a renamed one is at once replaced twice from outside, and the second replacement gets its inode. The next rescan mends that.
- **A link that no listing or receipt has shown isn't known,** so a write doesn't reach it from the other links, or them from it. Nor do they learn of a write that's never notified, or is made just after an exchange of its link, if that link is deleted before it's listed. So it is with one that's never notified and is made in the middle of a listing that has already passed them.
- **A stamp that includes ctime has a file copied again** when the file itself is renamed and a listing shows it, since a rename changes its ctime. A new link changes it too, so that link's receipt has the others copied again. mirror.c's stamps include it. The files in a moved directory aren't affected.
- **A name that's removed and remade without a pause** is both a series of short-lived files and one that keeps changing. If the backup lacks it, and since its wait began it's been gone for longer than it was there, it produces nothing. So a new file that's rebuilt nonstop, and is mostly missing, isn't backed up until that stops. Otherwise whatever is there at the maximum wait is reported, however new, and that includes any path that the backup still has.
- **A moved file isn't copied again merely because it moved.** Linux may notify a write that races with a rename under either name. The library matches it up, unless one of the paths is reported in between, as is likely at a quiet period of 0, or the old name already has a new file. Then the backup lacks that write until the file's next change or rescan.
- **The daemon has to hold back notifications while it lists.** One that's passed in meanwhile is undone if the listing is older. It also has to notify a loss by the next poll, or a stand-in for a file that had moved may be taken for a good copy.
- **A file that's copied in the middle of an atomic exchange may, very rarely, keep the wrong contents** until it next changes. That takes a poll between the exchange's notifications, and two things that have the same identity, or that are exchanged again at once.
- **An exchange whose first rename is lost is taken for a plain rename,** if a listing and then a poll come before its second is notified. The backup then lacks one of the two paths until the next rescan. On Linux, listing a directory waits for an exchange in it to end, so passing in every queued notification before each poll avoids this.
- **A write may be backed up later than the maximum wait,** if a listing shows where its file has moved before the move is notified. That's rare, and its wait then starts from that listing.

A notification takes from under one to a few microseconds, and moving a directory takes the same time whatever it holds. With identities there's more to do in two cases: the first write to a file visits its other links, and a directory's contents are searched if a timer wakes halfway through its rename while a listed move may be waiting for its old end. Taking in and reporting a million new files took about 3 s and 600 MB, or 5 s and 900 MB with identities. Giving each a receipt took 0.4 s and 70 MB more, or 1.3 s and 430 MB if it's the receipts that bring the identities. A listing of 200,000 entries that have all moved, or that share one identity, whatever their stamps, takes 1 to 2 s. The process aborts if memory runs out, unless you use the header's `settler_TRY`.

## What's proved, and what's tested
The library keeps two trees: its *picture* of the disk, and its *record* of what the backup has. The proofs are about those. That the record starts as the old tree, and that the picture matches the disk after each call, is only tested. So is all of mirror.c.

**Proved,** for calls that return:
- **Each instruction can be applied as it comes.** What it names is in the record and of that kind, and a `create` or a `move` has a free path in a directory that exists. Nothing is proved of a `rescan`. [backup.stet](src/proofs/backup.stet) says what each instruction is taken to do.
- **The instructions give exactly the picture's paths.** The record's paths change just as the instructions say, and in no other way. When `next_poll` is none, they're the picture's paths, with the same kinds. That may also be while a `rescan` is unanswered, and the picture is then out of date.
- **A change in the picture is reported or undone by the maximum wait,** if you poll when `next_poll` says. Further changes at its path don't put that off. What's in a deleted directory goes with that directory. That a change keeps its deadline when its file is moved, or its directory is replaced, is only tested.
- **A poll that comes a maximum wait after the previous call leaves nothing unreported,** unless a rename or a loss may have overlapped a copy or a listing.
- **A write in the picture isn't forgotten.** It waits until a `create` or an `update` is made for its file, or the file is deleted, with the two exceptions below. That the poll goes on to return each such `update` is only tested.
  - A file that's found to have moved is spared its copy just when both ends have the same identity and stamp, the old end has no unreported write, and none was notified at the new end. Finding the two ends, and keeping their identities and stamps up to date, are only tested.
  - A receipt may cancel a change that a listing showed, if the two have the same stamp and their identities don't differ. That it never cancels a notified write is only tested.
- **No path is accepted that leads out of the watched directory.** A path is bad if it's absolute, has a zero byte, or has a name that's empty, `.` or `..`. The empty path is allowed only where it means the whole tree.
- **A refused call changes nothing,** and a call is refused only for bad settings, a bad time, a bad path or a listing that isn't a tree. Telling whether a listing is a tree is only tested.

**Checked on every call.** Those proofs rely on these checks, which abort if they fail. That would be a bug.
- No `create` or `move` lands on a filled path or in a missing directory, and no `delete` takes with it a file that was moved elsewhere.
- A file or a directory only takes over the backup's copy of another if it's new, and the other is deleted and of the same kind.
- Only what's out of place is moved to a spare name, as in a swap, and no spare name is left behind.
- Nothing is put in a deleted directory, the watched directory itself is never moved, deleted or named by a change, and whatever the library looks up in its trees exists.

**Only tested:**
- No call aborts or runs forever. Random stories send well-formed notifications, listings and receipts that fit no real disk, with reused cookies and identities, wrong kinds and directories moved below themselves.
- The backup ends up with the disk's paths and contents, and each change on the disk is reported by the maximum wait. This is checked against a model disk in random stories, which include unasked polls, polls between the halves of a rename and writes that race with one, and in every story of up to four steps on a small tree.
- Short-lived files produce nothing. The random stories check that for names that are used once, and for a lock whose name is used again and again. NOTES.md says where the maximum wait wins instead.
- A change isn't reported before its path is quiet, unless the maximum wait or another instruction calls for it. Only fixed examples check that for files that last.
- A rescan is asked for without delay, and the backup catches up after lost notifications, atomic exchanges, and changes in the middle of a copy or a listing. This is checked on the model, where polls and losses may come in the middle of a rename or an exchange, rescans may be answered late and stamps may repeat, and with mirror.c on real directories.
- mirror.c backs up a write through a mapping whose close isn't notified. It follows every burst of three renames or exchanges among two names and the outside, and copies nothing for plain renames. What `expects` answers is checked there, and in fixed examples.
- A listing takes about as long however its files share identities and stamps. This is timed on large listings, both fixed and drawn at random.
- Editor saves, paired renames and moved directories give the short instructions above.
- What was only moved isn't copied again, a write reaches each known link, and missing, shared or reused identities don't make the backup wrong. This is checked in fixed examples and random stories, and the first two with mirror.c as well.
- A rescan doesn't copy again what has its receipt and was left alone, a receipt shows moves and links, and one that's late or doesn't fit is ignored. This is checked in fixed examples and in random stories whose receipts are prompt, out of order or missing, and all but the last with mirror.c as well.

About one in 100,000 of the harshest random stories still fails. Those that were read met the limits on a copy in the middle of an exchange, and on a late write.
