# File Change Settler
A library for a backup daemon in C. It takes raw file notifications, keeps a picture of the directory tree, and waits for each path to go quiet. Then it returns `create`, `update`, `move` and `delete` instructions, or `rescan` if notifications were lost. The daemon keeps the watches, the clock and all file access.

| What happened | What you get |
|-|-|
| `.tmp` was written and renamed over `doc` | `update doc` |
| `doc` was renamed to `doc~` and written anew, and `doc~` was deleted | `update doc` |
| `dir/a` was written, and `dir` was renamed to `new` | `move dir new`, `update new/a` |
| `lock` was created and deleted | nothing |
| `log` is written all the time | `update log`, at each maximum wait |

## Build and try it
```sh
stet build --lib c settler.stet -o dist/c
cc -O2 -iquote dist/c hosts/c/save.c dist/c/libsettler.a -pthread -o dist/save
dist/save    # 502 ms: update notes.txt
```
[save.c](hosts/c/save.c) is the smallest caller. [mirror.c](hosts/c/mirror.c) is a small daemon for Linux, which keeps a copy of a directory until you stop it:
```sh
cc -O2 -iquote dist/c hosts/c/mirror.c dist/c/libsettler.a -pthread -o dist/mirror
mkdir -p tmp/work && timeout 2 dist/mirror tmp/work tmp/backup &
sleep 0.5; echo hello > tmp/work/a.tmp; mv tmp/work/a.tmp tmp/work/a; wait
# rescan .
# create a
```

## Calling it
The generated `settler.h` documents each call. Paths are bytes, relative to the watched directory, as in `docs/a.txt`. Times are milliseconds on a clock that never goes back. Use a settler from one thread at a time.

Start with `settler_Settler_new`, which takes the quiet period, the maximum wait, and a listing of what the backup already has. If the disk may differ from that, notify `lost` for the empty path. Then loop:
1. Pass **every** queued notification to `settler_Settler_notify`. Give the two halves of a rename the same cookie. After an overflow, notify `lost` for the empty path.
2. Call `settler_Settler_poll`, apply its instructions in order, and free them with `settler_drop_InstructionList`.
   - `create` and `update` name the path to copy, which is the same on the disk and in the backup. If it's no longer on the disk, leave an empty stand-in. A later instruction mends it.
   - `move` never overwrites. `move` and `delete` take a directory's contents with it.
   - For `rescan`, list that path and all below it, and pass the listing to `settler_Settler_rescanned`. Each entry has a stamp, such as a hash of its inode, size and ctime, which shows whether it has changed.
3. Sleep until `settler_Settler_next_poll`, or until a notification comes.

With inotify, use `IN_EXCL_UNLINK`, and notify `lost` for each new directory, since it had no watch at first. Add the watches as you list. [NOTES.md](NOTES.md) has the finer rules.

A notification takes from under one to a few microseconds, and moving a directory takes the same time whatever it holds. Taking in and reporting a million new files took about 5 s and 500 MB. The process aborts if memory runs out, unless you use the header's `settler_TRY`.

## What's proved, and what's tested
**Proved,** for calls that return:
- After a poll, no path's timer is still running at its maximum wait, and a daemon that sleeps until `next_poll` sleeps past no such deadline. That each change has a timer, and is reported when it ends, is only tested.
- No path is accepted that's absolute, has a zero byte, or has a name that's empty, `.` or `..`, apart from the empty path for the whole tree. Every notification with a good path and a good time is accepted.
- A refused notification, listing or poll changes nothing.

**Checked on every call:** no `create` or `move` lands on a path that the instructions so far have filled, and no `delete` takes with it a file that was moved elsewhere. A failure there would be a bug, and aborts.

**Only tested:**
- Applying the instructions gives exactly the settled tree's paths and contents, short-lived files produce nothing, and each change is reported by the maximum wait. These are checked against a model disk in random stories, and the first and last in every story of up to four steps on a small tree.
- The backup catches up after lost notifications, atomic exchanges, and changes in the middle of a copy or a listing. This is checked on the model, and with mirror.c on real directories.
- Editor saves, paired renames and moved directories give the short instructions above.
