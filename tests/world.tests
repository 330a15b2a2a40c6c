// A disk that changes, and notifies its changes. daemon.tests keeps a backup of it, checker.tests
// checks the rules in NOTES.md as it goes, and drawing.tests makes up stories for it.

import random

import ../settler { Event, Settings }
import ../src/tree { Kind }
import ./checker { Checker, check_backup }
import ./daemon { Daemon }
import ./disk { Disk, File, is_within }
import ./drawing { Lock, change_at_random }
import ./kernel { Kernel, Queued }

pub type Action =
  | create(Text, Kind)
  | write(Text)
  // Each file goes back to the version, and so the stamp, that it was last listed with.
  | restore
  | delete(Text)
  | rename(Text, Text)
  // The daemon polls after the first half, and the second comes this much later.
  | slow_rename(Text, Text, Int)
  // The same, but all that moves is first written to, and those notifications are lost.
  | lossy_rename(Text, Text, Int)
  // Another thread writes to the file meanwhile. That's notified under either name, and before,
  // between or after the halves.
  | rename_and_write(Text, Text)
  | exchange(Text, Text)
  // The daemon may poll and sleep between any two of the four notifications.
  | slow_exchange(Text, Text)
  // At most the first half is notified. Listings show the rest at once, with either end first.
  | listed_rename(Text, Text)
  // A hard link is made, and listed at once.
  | link(Text, Text)
  // One is made and notified, and either name may be written to. The daemon then catches up.
  | notified_link(Text, Text)
  // A rename and its reversal are both lost. In between, the daemon is busy this long, and then
  // polls.
  | lost_round_trip(Text, Text, Int)
  | move_out(Text)
  | move_in(Text, Kind)
  | sleep(Int)
  // The daemon polls, whether or not the library has asked it to.
  | poll
  // The queue takes this many more notifications, and drops the rest until it's drained.
  | overflow(Int)
  // The daemon answers no rescan of its next polls, up to this many.
  | stall(Int)
  // Some random actions will happen in the middle of the daemon's next copies and listings.
  | race(Int)

pub data World {
  settings: Settings,
  rng: random.Rng,
  now: Int = 0,
  counter: Int = 0,  // It numbers the inodes, versions and cookies.
  disk: Disk = Disk {},
  kernel: Kernel = Kernel(),
  races_left: Int = 0,
  lock: Lock = :free_from(0),
  daemon: Daemon,
  checker: Checker,
}

pub fn World.new(settings: Settings, seed: u64) -> World {
  World { settings, rng: random.new(seed), daemon: Daemon(settings), checker: Checker(settings) }
}

// Does nothing, and returns false, if the disk would refuse the action.
pub fn World.act(edit self, action: Action) -> Bool {
  @counter += 1
  match action {
    :create(path, kind) => {
      if @disk.files.has(path) or not @disk.has_parent(path) { return false }
      @add(path, kind)
      @emit(:created, path)
    }
    :write(path) => {
      if not @disk.files.has(path) { return false }
      @write(path)
      @emit(:modified, path)
    }
    :restore => @restore()
    :delete(path) => {
      if not @disk.files.has(path) { return false }
      for _, inner in reverse @disk.within(path) { @emit(:deleted, inner) }
      @disk.remove(path)
    }
    :rename(from, to) => {
      if not @start_rename(from, to) { return false }
      @emit(:moved_to, to)
    }
    :slow_rename(from, to, pause) | :lossy_rename(from, to, pause) => {
      if not @start_rename(from, to) { return false }
      if action is :lossy_rename(_, _, _) { @lose_writes(to) }
      @pause_in_rename(to, pause)
      @emit(:moved_to, to)
    }
    :rename_and_write(from, to) => {
      if @disk.kind(from) != :file or not @can_rename(from, to) { return false }
      path = if @rng.below(2) == 0 { from } else { to }
      write = Queued { event: :modified, path, kind: :file, cookie: 0 }
      turn = @rng.below(3)
      if turn == 0 { @enqueue(write) }
      _ = @start_rename(from, to)
      @review_changes()  // The rename may undo a change, and the write is then a new one.
      @write(to)
      if turn == 1 { @enqueue(write) }
      @emit(:moved_to, to)
      if turn == 2 { @enqueue(write) }
    }
    :exchange(a, b) | :slow_exchange(a, b) => {
      if not @disk.files.has(a) or not @disk.files.has(b) or is_within(a, b) or is_within(b, a) {
        return false
      }

      @exchange(a, b, is_slow: action is :slow_exchange(_, _))
    }
    :listed_rename(from, to) => {
      if not @can_rename(from, to) { return false }
      @rename_and_list(from, to)
    }
    :link(from, to) | :notified_link(from, to) => {
      if @disk.kind(from) != :file or @disk.files.has(to) or not @disk.has_parent(to) {
        return false
      }

      daemon.drain(edit self)
      @disk.add(to, @disk.files[from])
      @checker.owe_replacement(to, @now)
      @checker.note_link(@disk.files[to].inode)
      @checker.excuse_links(@disk.inodes_within(to), @now)
      if action is :link(_, _) { daemon.rescan(edit self, "") } else { @notify_link(from, to) }
    }
    :lost_round_trip(from, to, pause) => {
      if @disk.files.has(to) or not @can_rename(from, to) { return false }
      @lose_rename(from, to)
      @pass_time(@now + pause)
      daemon.poll(edit self)
      daemon.sleep(edit self, 0)
      if @can_rename(to, from) { @lose_rename(to, from) }
    }
    :move_out(path) => {
      if not @disk.files.has(path) { return false }
      @emit(:moved_from, path)
      @disk.remove(path)
    }
    :move_in(path, kind) => {
      if @disk.files.has(path) or not @disk.has_parent(path) { return false }
      @add(path, kind)
      @emit(:moved_to, path)
      if kind == :directory {
        @checker.is_blind = true
        @counter += 1
        @add("{path}/a", :file)
      }
    }
    :sleep(time) => daemon.sleep(edit self, time)
    :poll => daemon.poll(edit self)
    :stall(polls) => @daemon.stalls_left = polls
    :race(count) => @races_left = count
    :overflow(room) => @kernel.limit(room)
  }

  @review_changes()
  true
}

fn World.can_rename(self, from: Str, to: Str) -> Bool {
  kind = @disk.kind(from) else return false
  if is_within(to, from) or not @disk.has_parent(to) { return false }
  if @disk.files.get(to)?.inode == @disk.files.get(from)?.inode { return false }
  not @disk.files.has(to) or (@disk.kind(to) == kind and @disk.within(to).size == 1)
}

// Renames a path on the disk, and queues the first half.
fn World.start_rename(edit self, from: Str, to: Str) -> Bool {
  if not @can_rename(from, to) { return false }
  if @disk.files.has(to) { @disk.remove(to) }
  @emit(:moved_from, from)
  @disk.rename(from, to)
  true
}

fn World.lose_rename(edit self, from: Str, to: Str) {
  @kernel.fill()
  _ = @act(:rename(from, to))
}

fn World.notify_link(edit self, from: Str, to: Str) {
  @emit(:created, to)
  if @rng.below(2) == 0 {
    written = if @rng.below(2) == 0 { from } else { to }
    @write(written)
    @emit(:modified, written)
  }

  @review_changes()
  @finish()
}

fn World.rename_and_list(edit self, from: Str, to: Str) {
  races = replace(edit @races_left, 0)
  daemon.drain(edit self)
  daemon.rescan(edit self, from)
  kind = @disk.kind(from) else panic("{from} isn't there")
  if @disk.files.has(to) { @disk.remove(to) }
  @disk.rename(from, to)
  for end in [from, to] { @checker.owe_replacement(end, @now) }
  @checker.excuse_links(@disk.inodes_within(to), @now)

  // Without an identity, this is a new file with a new wait.
  if @daemon.numbering != :exact { @checker.is_blind = true }

  for end in if @rng.below(2) == 0 { [from, to] } else { [to, from] } {
    if end == from and @rng.below(2) == 0 {
      @enqueue(Queued { event: :moved_from, path: from, kind, cookie: u64(@counter) })
      daemon.drain(edit self)
    } else {
      daemon.rescan(edit self, end)
    }
  }

  @races_left = races
}

// The disk is still meanwhile, as the kernel has the rename's directories locked. The library may
// give up on the second half, so the writes to what moved are only owed from when that comes.
fn World.pause_in_rename(edit self, to: Str, pause: Int) {
  @checker.restart_writes(@disk.inodes_within(to), @now + pause)
  races = replace(edit @races_left, 0)
  @review_changes()
  daemon.poll(edit self)
  daemon.sleep(edit self, pause)
  @races_left = races
  @checker.has_late_directory = @disk.kind(to) == :directory
}

// The disk is still until all four notifications are queued.
fn World.exchange(edit self, a: Str, b: Str, is_slow: Bool) {
  var halves = List<Queued>()
  for (from, to) in [(a, b), (b, a)] {
    @counter += 1
    kind = @disk.kind(from) else panic("{from} isn't there")
    halves.push(Queued { event: :moved_from, path: from, kind, cookie: u64(@counter) })
    halves.push(Queued { event: :moved_to, path: to, kind, cookie: u64(@counter) })
  }

  for (from, to) in [(a, "spare"), (b, a), ("spare", b)] { @disk.rename(from, to) }

  races = replace(edit @races_left, 0)
  @kernel.start_exchange(halves)
  while @kernel.next_in_exchange() is some(next) {
    @checker.is_blind = true
    @enqueue(next)
    if is_slow and @kernel.is_in_exchange() and @rng.below(2) == 0 {
      daemon.poll(edit self)
      daemon.sleep(edit self, @rng.below(2) * @rng.below(@settings.max_wait_ms + 2))
    }
  }

  @checker.is_blind = true
  @races_left = races
}

pub fn World.end_exchange(edit self) {
  while @kernel.next_in_exchange() is some(next) { @enqueue(next) }
}

fn World.add(edit self, path: Str, kind: Kind) {
  file = File { kind, inode: @counter, version: @counter, born: @now }
  @disk.add(path, file)
  @checker.owe_write(file, @now)
}

fn World.write(edit self, path: Str) {
  inode = @disk.files[path].inode
  for link in @disk.files.keys() {
    if @disk.files[link].inode == inode { @disk.files[link].version = @counter }
  }

  @checker.owe_write(@disk.files[path], @now)
}

fn World.lose_writes(edit self, top: Str) {
  @kernel.fill()
  for path in @disk.within(top) {
    @write(path)
    @emit(:modified, path)
  }
}

fn World.restore(edit self) {
  for path in @disk.within("") {
    version = @daemon.listed_versions.get(@disk.files[path].inode) else continue
    if version == @disk.files[path].version { continue }
    @checker.is_blind = true  // What's owed is only tracked for versions that go up.
    @disk.files[path].version = version
    @emit(:modified, path)
  }
}

fn World.enqueue(edit self, take next: Queued) {
  Log.line("{@now}: {next.event} {next.path}")  // The log is shown if the test fails.
  if not @kernel.push(next) {
    Log.line("(lost)")
    @checker.is_blind = true
  }
}

fn World.emit(edit self, event: Event, path: Str) {
  kind = @disk.kind(path) else panic("{path} isn't there")
  @enqueue(Queued { event, path, kind, cookie: u64(@counter) })
  if event == :modified {
    @checker.owe_change(path, @now)
  } else {
    @checker.owe_replacement(path, @now)
  }
}

fn World.review_changes(edit self) {
  @lock.review(@disk, @now)
  @checker.review_changes(@disk, @daemon.backup)
}

pub fn World.pass_time(edit self, now: Int) {
  @now = max(@now, now)
  @checker.check_deadlines(@disk, @now)
}

// Lets the disk change in the middle of a copy or a listing.
pub fn World.race(edit self) {
  while @races_left > 0 and @rng.below(2) == 0 {
    @races_left -= 1
    @checker.is_blind = true
    change_at_random(edit self)
  }
}

// Once the disk has been still for a quiet period, the backup has to equal it.
pub fn World.finish(edit self) {
  @races_left = 0
  daemon.catch_up(edit self)
  check_backup(@disk, @daemon.backup)
  if @daemon.settler.next_poll() is not none { panic("something is still waiting") }
}
