// A disk that changes, and a daemon that keeps a backup of it by following the library's
// instructions. The rules in NOTES.md are checked as it goes.

import random

import ../settler { Event, Notification, Settings, Settler }
import ../src/plan { Instruction, Item }
import ../src/tree { Kind }
import ./disk { Disk, File, is_within, join }
import ./story

pub type Action =
  | create(Text, Kind)
  | write(Text)
  | delete(Text)
  | rename(Text, Text)
  | move_out(Text)
  | move_in(Text)
  | sleep(Int)

type Queued { event: Event, path: Text, kind: Kind, cookie: u64 }

pub type World {
  pub settler: Settler,
  pub disk: Disk = Disk {},
  backup: Disk = Disk {},
  settings: Settings,
  now: Int = 0,
  counter: Int = 0,
  queue: Deque<Queued> = Deque(),
  // When each version was written, for as long as the backup is owed it.
  owed_writes: List<(File, Int)> = [],
  owed_changes: List<Change> = [],
}

// The backup is owed a change until it has, at that path, something that the disk has had since.
type Change { path: Text, time: Int, states_since: List<File?> = [] }

pub fn World.new(settings: Settings) -> World { World { settler: Settler(settings, []), settings } }

// Does nothing, and returns false, if the disk would refuse the action.
pub fn World.act(edit self, action: Action) -> Bool {
  @counter += 1
  match action {
    :create(path, kind) => {
      if @disk.files.has(path) or not @disk.has_parent(path) { return false }
      @add(path, kind)
      @emit(:created, path)
    }
    :write(path) => {
      edit file = @disk.files.get(path) else return false
      file.version = @counter
      @owed_writes.push((file, @now))
      @emit(:modified, path)
    }
    :delete(path) => {
      if not @disk.files.has(path) { return false }
      for _, inner in reverse @disk.within(path) { @emit(:deleted, inner) }
      @disk.remove(path)
    }
    :rename(from, to) => {
      kind = @disk.kind(from) else return false
      if is_within(to, from) or not @disk.has_parent(to) { return false }
      if @disk.kind(to) is some(other) {
        if other != kind or @disk.within(to).size > 1 { return false }
        @disk.remove(to)
      }

      @emit(:moved_from, from)
      @disk.rename(from, to)
      @emit(:moved_to, to)
    }
    :move_out(path) => {
      if not @disk.files.has(path) { return false }
      @emit(:moved_from, path)
      @disk.remove(path)
    }
    :move_in(path) => {
      if @disk.files.has(path) or not @disk.has_parent(path) { return false }
      @add(path, :file)
      @emit(:moved_to, path)
    }
    :sleep(time) => @sleep(time)
  }

  @review_changes()
  true
}

fn World.add(edit self, path: Str, kind: Kind) {
  file = File { kind, inode: @counter, version: @counter, born: @now }
  @disk.add(path, file)
  @owed_writes.push((file, @now))
}

fn World.emit(edit self, event: Event, path: Str) {
  kind = @disk.kind(path) else panic("{path} isn't there")
  Log.line("{@now}: {event} {path}")  // The log is shown if the test fails.
  @queue.push_back(Queued { event, path, kind, cookie: u64(@counter) })

  // A change inside a directory that has come or gone is no longer a change to that path.
  if event != :modified {
    @owed_changes.retain(change => change.path == path or not is_within(change.path, path))
  }

  @owed_changes.push(Change { path, time: @now })
}

fn World.review_changes(edit self) {
  for edit change in @owed_changes {
    change.states_since.push_unique(@disk.files.get(change.path))
  }

  @owed_changes.retain(change => not change.states_since.has(@backup.files.get(change.path)))
}

// The daemon runs while the disk is still. It polls only when the library asks it to.
fn World.sleep(edit self, time: Int) {
  end = @now + time
  @drain()
  while @settler.next_poll() is some(due) and due <= end {
    @pass_time(due)
    for instruction in @settler.poll(@now) { @apply(instruction) }
    @review_changes()
    @owed_writes.retain(((write, _)) => {
      @disk.files.any((_, file) => file.inode == write.inode)
        and not @backup.files.any(
          (_, file) => file.inode == write.inode and file.version >= write.version
        )
    })
  }

  @pass_time(end)
}

fn World.pass_time(edit self, now: Int) {
  @now = max(@now, now)
  for change in @owed_changes {
    if @now > change.time + @settings.max_wait_ms {
      panic("{change.path} is stale after the maximum wait")
    }
  }

  for (write, time) in @owed_writes {
    if @now > time + @settings.max_wait_ms
        and @disk.files.any((_, file) => file.inode == write.inode) {
      panic("write {write.version} is unreported after the maximum wait")
    }
  }
}

fn World.drain(edit self) {
  while @queue.pop_front() is some(next) {
    @settler.notify(
      Notification { event: next.event, path: next.path, kind: next.kind, cookie: next.cookie },
      @now,
    )
  }
}

fn World.apply(edit self, instruction: Instruction) {
  Log.line("{@now}:     {story.describe(instruction)}")
  match instruction {
    :create(item) => @backup.add(item.path.utf8_lossy(), @read(item))
    :update(item) => {
      file = @read(item)
      @backup.files[@in_backup(item.path, item.kind)] = file
    }
    :move(move) => @backup.rename(@in_backup(move.from, move.kind), move.to.utf8_lossy())
    :delete(item) => @backup.remove(@in_backup(item.path, item.kind))
  }
}

fn World.in_backup(self, bytes: [u8], kind: Kind) -> Text {
  path = bytes.utf8_lossy()
  if @backup.kind(path) != kind { panic("the backup has no {kind} at {path}") }
  path
}

fn World.read(self, item: Item) -> File {
  path = item.path.utf8_lossy()
  if @disk.kind(path) != item.kind { panic("the disk has no {item.kind} at {path}") }

  // A file with a name of its own lasts for a quiet period before it's reported. The exception is
  // in a directory that's just as new, at a path that has reached the maximum wait.
  young = @disk.files.filter(
    (other, file) => is_within(path, other) and @now < file.born + @settings.quiet_ms
  )
  is_excused = @now >= @settings.max_wait_ms and young.size > 1
  if path.contains("unique") and young.has(path) and not is_excused { panic("{path} is too new") }
  @disk.files[path]
}

// Once the disk has been still for a quiet period, the backup has to equal it.
pub fn World.finish(edit self) {
  @sleep(@settings.quiet_ms)
  if @backup != @disk {
    panic("the backup has {@backup.files}, and the disk {@disk.files}")
  }

  if @settler.next_poll() is not none { panic("something is still waiting") }
}

// Chooses among few names, so that actions often collide.
pub fn World.random_action(self, edit rng: random.Rng) -> Action {
  directories: List<Text> = [""] + @disk.within("").filter(path => @disk.kind(path) == :directory)
  directory = directories[rng.below(directories.size)]
  place = join(directory, ["a", "b", "c"][rng.below(3)])
  existing = rng.choice(@disk.within("").filter(path => not path.contains("unique"))) else place
  match rng.below(20) {
    0..=1 => :create(place, :file)
    2..=4 => :create(place, :directory)
    5 => :create(join(directory, "unique{@counter}"), :file)
    6..=7 => :write(existing)
    8 => :delete(existing)
    9..=15 => :rename(existing, place)
    16 => if rng.below(2) == 0 { :move_out(existing) } else { :move_in(place) }
    17..=18 => :sleep(rng.below(@settings.quiet_ms + 1))
    else => :sleep(rng.below(3 * @settings.quiet_ms + 1))
  }
}
