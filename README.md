# File Change Settler
This is a library for backup daemons that are written in C. Saving one document can cause a storm of file notifications. The library takes them in, waits for each path to go quiet, and tells the daemon the few things that it has to do: `create`, `update`, `move`, `delete` or `rescan`. The daemon keeps the watches, the clock and all file access.

| What happened | What you get |
|-|-|
| `.tmp` was written and renamed over `doc`. | `update doc` |
| `dir/a` was written, and `dir` was renamed to `new`. | `move dir new`, `update new/a` |
| `lock` was created and deleted. | nothing |
| `log` is written all the time. | `update log`, at each maximum wait |

## Try it
This builds the library and [mirror.c](hosts/c/mirror.c), a sample daemon for Linux, and backs up a new directory for two seconds:
```sh
stet build --lib c settler.stet -o dist/c
cc -O2 -iquote dist/c hosts/c/mirror.c dist/c/libsettler.a -pthread -o dist/mirror
demo=$(mktemp -d) && mkdir "$demo/source"
timeout 2 dist/mirror "$demo/source" "$demo/backup" &
sleep 0.5; echo hello > "$demo/source/a.tmp"; mv "$demo/source/a.tmp" "$demo/source/a"; wait
```
The daemon prints `rescan .` and then `create a`. Its arguments are `SOURCE NEW_BACKUP [QUIET_MS MAX_WAIT_MS]`, and the times default to 500 and 10,000. **The backup directory has to be new,** and outside the source, since the daemon makes it. [save.c](hosts/c/save.c) is a smaller caller, which is built in the same way.

## Terms
- The **quiet period** is how long a path has to go unchanged before it's reported. One that keeps changing is reported at the **maximum wait**.
- A **stamp** is a number that changes when a file does, such as a hash of its inode, size and ctime.
- An **identity** is a number that survives a rename, such as a hash of the device, inode and time of birth, or zero for none. You promise that the same identity with the same stamp means the same contents.
- A **listing** is what you find by walking a path. It has the kind, stamp and identity of that path and of all below it.
- A **stand-in** is an empty file or directory that you put in the backup when what you're told to copy has gone. A later instruction mends it.
- A **receipt** tells the library the stamp and identity of something that you copied.

## Calling it
The generated `settler.h` documents each call, and [NOTES.md](NOTES.md) has the finer rules. Paths are bytes, relative to the watched directory. Times are milliseconds on a clock that never goes back. Use a settler from one thread at a time.

Start with `settler_Settler_new`, which takes the two times and a listing of the backup. If the disk may differ from that, notify `lost` for the empty path. Then loop:
1. Pass **every** queued notification to `settler_Settler_notify`, with the same cookie for both halves of a rename. After an overflow, notify `lost` for the empty path.
2. Call `settler_Settler_poll`, apply its instructions in order, and free them with `settler_drop_InstructionList`.
   - For `create` and `update`, copy the path, or leave a stand-in.
   - `move` never overwrites. `move` and `delete` take a directory's contents along.
   - For `rescan`, pass a listing of the path to `settler_Settler_rescanned`.
3. Sleep until `settler_Settler_next_poll`, or until a notification comes.

**Identities are optional.** With them, a listing can show a move whose notifications were lost, and a write to one hard link reaches the others.

**Receipts are optional too.** After a copy, and before the next poll, pass `settler_Settler_copied` the path, with the kind, stamp and identity that you read just before copying. That counts as its last listing, so a rescan won't copy it again. Give none for a stand-in.

## Advice on inotify
- Watch with `IN_EXCL_UNLINK`, and add the watches as you list. Notify `lost` for each new directory, since it had no watch at first.
- **A write through a memory mapping** may change no stamp, so pass on `IN_CLOSE_WRITE` as `modified`. The close may go unnotified too. So if a file may be open for writing as you copy it, give a receipt with a stamp that no listing will show, such as the complement of its own, even if you give no other receipts. To tell, take a read lease and give it up at once, since Linux refuses one while there's a writer. Ignore the `SIGIO` that this may cause.
- **inotify drops an event that repeats the last one in its queue,** whatever their cookies. So after `mv a c`, something that's moved onto `c` from outside, or exchanged with it, may go unnotified.
  - For directories, add `IN_MOVE_SELF` to each watch and ignore those events, which just keep the others apart.
  - For files, look at the path of each `IN_MOVED_TO`, and of each `IN_MOVED_FROM` that has none, wherever its directory is by then. Ask `settler_Settler_expects` about the identity that's there, which needs the time of birth from `statx`, since inodes are reused. If it says no, pass in what's queued and ask again. If it still says no about 100 ms later, notify `lost` for that path.
  - Without identities, notify `lost` for each such path. That costs a copy if your stamps include ctime.

## Limits of the library
**These can leave the backup wrong:**
- A notification that's passed in while you list is undone if the listing is older, so hold them back. Notify a loss by the next poll, or a stand-in may be taken for a good copy.
- A receipt is taken on trust after a loss. Read it from the descriptor that you copy from, or an unnotified rename could leave the wrong contents.
- A write through a memory mapping is backed up only at the file's close or a rescan. If the close isn't notified, a rescan finds the write only if the file was open when it was copied, or its stamp has changed since. A new mapping's first write changes the stamp on ext4, but may not on tmpfs.
- A write doesn't pass to or from a hard link that no listing or receipt has shown. If a link is deleted before it's listed, the others miss a write to it that's unnotified or comes just after its exchange. They also miss an unnotified write in the middle of a listing that has already passed them.
- Linux may notify a write that races with a rename under either name. The library can't match it up if one of the paths is reported in between, as is likely at a quiet period of 0, or the old name already has a new file. The backup then lacks that write until the file's next change or rescan.
- A file that's copied in the middle of an atomic exchange may, very rarely, keep the wrong contents until it next changes. That takes a poll between the exchange's notifications, and two things that share an identity or are exchanged again at once.
- An exchange whose first rename is lost is taken for a plain rename, if a listing and then a poll come before its second. The backup then lacks one of the paths until the next rescan. On Linux, passing in every queued notification before each poll avoids this.

**These can make it late:**
- A name that's removed and remade without a pause produces nothing if the backup lacks it, and it has been gone for most of its wait. So a new file that's rebuilt nonstop may not be backed up until that stops. Otherwise whatever is there at the maximum wait is reported, however new.
- A write may be backed up after the maximum wait, if a listing shows where its file has moved before the move is notified. Its wait then starts again from that listing.

**These cost extra copies:**
- The next rescan repeats a copy that had no receipt, unless a listing had already shown that version and no other was awaited.
- Even with a receipt, a file is copied again if it or its directory is renamed before the next poll, so poll as soon as you're told to.
- If stamps include ctime, as the sample daemon's do, a file is copied again when a listing shows that it was itself renamed, or a receipt shows a new link to it.

A notification takes up to a few microseconds, even for a move of a large directory. With identities, a file's first write also visits its links, and a poll halfway through a directory's rename may search its contents. A million new files take about 3 s and 600 MB, or 5 s and 900 MB with identities, and receipts add up to 1.3 s and 430 MB. A listing of 200,000 entries that have all moved, or that share an identity, takes up to 2 s. The process aborts if memory runs out, unless you use `settler_TRY`.

## Limits of the sample daemon
- It stops at a file that it can't read, or a path that's too long for Linux.
- If its source is deleted and made again, it empties the backup, and then copies nothing more.
- It keeps its watches on directories that are moved out of the source, and it slows down with tens of thousands of directories.
- It fills in sparse files.
- It misses a write through a short-lived link, as in `ln a b; echo new >> b; rm b`.
- Until the next rescan, it misses a write through a name that's deleted or outside the source. That includes one to an open file after `ln log log.1; rm log`, or after `O_TMPFILE` and `linkat`.
- Each rescan copies a file again if the daemon can't get a lease on it, as on a file system without leases, or for another user's file unless it runs as root. A program that opens a file for writing with `O_NONBLOCK`, in the instant of a lease, gets `EWOULDBLOCK`.
- On a file system that keeps no time of birth, it may keep the wrong file until the next rescan. That takes a renamed file that's at once replaced twice from outside, where the second replacement gets its inode.

## What's proved, and what's tested
The library keeps two trees: its *picture* of the disk, and its *record* of what the backup has. The proofs are about those, and cover the calls that return.

**These are proved:**
- **Each instruction can be applied as it comes.** What it names is in the record and of that kind, and a `create` or a `move` has a free path in a directory that exists. Nothing is proved of a `rescan`.
- **The instructions give exactly the picture's paths.** The record's paths change only as the instructions say, which [backup.stet](src/proofs/backup.stet) spells out. When `next_poll` is none, they're the picture's paths and kinds, though the picture is out of date while a `rescan` is unanswered.
- **A change in the picture is reported or undone by the maximum wait,** if you poll when you're told to. Further changes at its path don't put that off, and a deleted directory takes its contents with it. That a change keeps its deadline when its file is moved, or its directory is replaced, is only tested.
- **A poll that comes a maximum wait after the previous call leaves nothing unreported,** unless a rename or a loss may have overlapped a copy or a listing.
- **A write in the picture waits until a `create` or an `update` is made for its file, or the file is deleted.** That the poll then returns each such `update` is only tested. There are two exceptions:
  - A moved file is spared its copy just when both ends have the same identity and stamp, the old end has no unreported write, and none was notified at the new end. Finding the ends, and keeping their identities and stamps up to date, are only tested.
  - A receipt may cancel a change that a listing showed, if the two have the same stamp and their identities don't differ. That it never cancels a notified write is only tested.
- **No path is accepted that leads out of the watched directory.** A path is refused if it's absolute, has a zero byte, or has a name that's empty, `.` or `..`. The empty path is allowed only where it means the whole tree.
- **A refused call changes nothing,** and a call is refused only for bad settings, a bad time, a bad path or a listing that isn't a tree. Telling whether a listing is a tree is only tested.

**These are checked on every call,** and the proofs rely on them. A failure would be a bug, and aborts the process.
- No `create` or `move` lands on a filled path or in a missing directory, and no `delete` takes along a file that was moved elsewhere.
- Only something new takes over another's copy, and that other is deleted and of the same kind.
- Only what's out of place is moved to a spare name, as in a swap, and no spare name is left behind.
- Nothing is put in a deleted directory, no change names the watched directory itself, and whatever the library looks up exists.

**The rest is only tested,** by fixed examples, by random stories on a model disk, and by running the sample daemon on real directories. That includes all of the daemon, and these rules:
- The record starts as the old tree, and the picture matches the disk.
- The backup gets the disk's paths and contents by the maximum wait. It catches up after losses, exchanges, and changes in the middle of a copy or a listing, and rescans are asked for without delay.
- Saves, renames and moved directories give the short instructions above, short-lived files give none, and nothing is reported early without need.
- What was only moved, or has a receipt and was left alone, isn't copied again. A write reaches each known link, and missing, shared or reused identities don't make the backup wrong.
- `expects` answers as the header says, and a listing takes about as long however its files share identities and stamps.
- No call aborts or runs forever, even on input that fits no real disk.

About one in 100,000 of the harshest random stories still fails. Those that were read met the limits on a copy in the middle of an exchange, and on a wait that starts again.
