// Keeps track of what the backup is owed, and panics if that comes too late or too soon.

import ../settler { Settings }
import ../src/plan { Item }
import ./disk { Disk, File, is_within, stand_in }

pub type Checker {
  settings: Settings,
  // While the library can't know what's on the disk, only the final state is checked.
  pub is_blind: Bool = false,
  // Since the last poll, a directory has arrived that the library may have given up on.
  pub has_late_directory: Bool = false,
  owed_writes: List<Write> = [],
  owed_changes: List<Change> = [],
  linked: Set<Int> = Set(),  // The inodes that have had several paths.
  listed_at: Int? = none,
}

// The backup is owed a version until it has that one or a later one.
type Write { file: File, time: Int }

// The backup is owed a change until it has, at that path, something that the disk has had since.
type Change { path: Text, time: Int, states_since: List<File?> = [] }

pub fn Checker.new(settings: Settings) -> Checker { Checker { settings } }

pub fn Checker.owe_write(edit self, file: File, now: Int) {
  @owed_writes.push(Write { file, time: now })
}

pub fn Checker.owe_change(edit self, path: Str, now: Int) {
  @owed_changes.push(Change { path, time: now })
}

// A change inside a directory that has come or gone is no longer a change to that path.
pub fn Checker.owe_replacement(edit self, path: Str, now: Int) {
  @owed_changes.retain(change => change.path == path or not is_within(change.path, path))
  @owe_change(path, now)
}

// Has the writes to these inodes count as made at this time.
pub fn Checker.restart_writes(edit self, inodes: [Int], time: Int) {
  for edit write in @owed_writes {
    if inodes.has(write.file.inode) { write.time = time }
  }
}

pub fn Checker.note_link(edit self, inode: Int) { @linked.add(inode) }
pub fn Checker.has_seen_links(self) -> Bool { not @linked.is_empty() }

// A shared identity shows no move, so a link that a listing finds has a wait of its own. The other
// paths are still owed their changes.
pub fn Checker.excuse_links(edit self, inodes: [Int], now: Int) {
  @restart_writes(inodes.filter(inode => @linked.has(inode)), now)
}

pub fn Checker.note_listing(edit self, now: Int) { @listed_at = now }

// Drops the changes that the backup has caught up with.
pub fn Checker.review_changes(edit self, on_disk: Disk, backup: Disk) {
  for edit change in @owed_changes {
    change.states_since.push_unique(on_disk.files.get(change.path))
  }

  @owed_changes.retain(change => not change.states_since.has(backup.files.get(change.path)))
}

// Drops all that's no longer owed once a poll's instructions have been followed.
pub fn Checker.review_poll(edit self, on_disk: Disk, backup: Disk, asked_for_rescan: Bool) {
  // If the library did give up on a late directory, that's as unknown as one from outside.
  if replace(edit @has_late_directory, false) and asked_for_rescan { @is_blind = true }
  if @is_blind { (@owed_changes, @owed_writes) = ([], []) }

  @review_changes(on_disk, backup)
  @owed_writes.retain(write => {
    has_inode(on_disk, write.file.inode)
      and not backup.files.any(
        (_, file) => file.inode == write.file.inode and file.version >= write.file.version
      )
  })
}

fn has_inode(on_disk: Disk, inode: Int) -> Bool {
  on_disk.files.any((_, file) => file.inode == inode)
}

pub fn Checker.check_deadlines(self, on_disk: Disk, now: Int) {
  if @is_blind { return }
  for change in @owed_changes {
    if now > change.time + @settings.max_wait_ms {
      panic("{change.path} is stale after the maximum wait")
    }
  }

  for write in @owed_writes {
    if now > write.time + @settings.max_wait_ms and has_inode(on_disk, write.file.inode) {
      panic("write {write.file.version} is unreported after the maximum wait")
    }
  }
}

// Returns what a copy gets, and checks that it's asked for at a fair time.
pub fn Checker.checked_copy(self, on_disk: Disk, item: Item, now: Int) -> File {
  path = item.path.utf8_lossy()
  if on_disk.kind(path) != item.kind {
    if not @is_blind { panic("the disk has no {item.kind} at {path}") }
    return stand_in(item.kind)
  }

  @check_age(on_disk, path, now)
  on_disk.files[path]
}

// A lock, or a file with a name of its own, lasts for a quiet period before it's copied. The
// exception is in a directory that's just as new, at a path that has reached the maximum wait. To
// the library, a directory that it first saw in a listing is as new as that listing.
fn Checker.check_age(self, on_disk: Disk, path: Str, now: Int) {
  young = on_disk.files.filter(
    (other, file) => is_within(path, other) and now < file.born + @settings.quiet_ms
  )
  may_be_in_new_directory =
    young.size > 1 or (@listed_at is some(time) and now < time + @settings.quiet_ms)
  is_excused = @is_blind or (now >= @settings.max_wait_ms and may_be_in_new_directory)
  is_own_file = path.contains("unique") or path.ends_with("lock")
  if is_own_file and young.has(path) and not is_excused { panic("{path} is too new") }
}

pub fn check_backup(on_disk: Disk, backup: Disk) {
  if backup == on_disk { return }
  wrong = on_disk.files.filter((path, file) => backup.files.get(path) != file)
  Log.line("missing or stale: {wrong.keys()}")
  panic("the backup has {backup.files}, and the disk {on_disk.files}")
}
