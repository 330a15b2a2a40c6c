// A disk that changes, and a daemon that keeps a backup of it by following the library's
// instructions. The rules in NOTES.md are checked as it goes.

import random

import ../settler { Event, Notification, Settings, Settler }
import ../src/listing { Entry }
import ../src/plan { Instruction, Item }
import ../src/tree { Kind }
import ./checker { Checker, check_backup }
import ./disk { Disk, File, is_within }
import ./drawing { Lock, change_at_random }
import ./kernel { Kernel, Queued }
import ./story

pub type Action =
  | create(Text, Kind)
  | write(Text)
  // Each file goes back to the version, and so the stamp, that it was last listed with.
  | restore
  | delete(Text)
  | rename(Text, Text)
  // The daemon polls after the first half, and the second comes this much later.
  | slow_rename(Text, Text, Int)
  // The same, but all that moves is first written to, and those notifications are lost.
  | lossy_rename(Text, Text, Int)
  // Another thread writes to the file meanwhile. That's notified under either name, and before,
  // between or after the halves.
  | rename_and_write(Text, Text)
  | exchange(Text, Text)
  // The daemon may poll and sleep between any two of the four notifications.
  | slow_exchange(Text, Text)
  // At most the first half is notified. Listings show the rest at once, with either end first.
  | listed_rename(Text, Text)
  // A hard link is made, and listed at once.
  | link(Text, Text)
  // One is made and notified, and either name may be written to. The daemon then catches up.
  | notified_link(Text, Text)
  // A rename and its reversal are both lost. In between, the daemon is busy this long, and then
  // polls.
  | lost_round_trip(Text, Text, Int)
  | move_out(Text)
  | move_in(Text, Kind)
  | sleep(Int)
  // The daemon polls, whether or not the library has asked it to.
  | poll
  // The queue takes this many more notifications, and drops the rest until it's drained.
  | overflow(Int)
  // The daemon answers no rescan of its next polls, up to this many.
  | stall(Int)
  // Some random actions will happen in the middle of the daemon's next copies and listings.
  | race(Int)

// Which identities the daemon gives.
pub type Numbering =
  | absent
  // Each file has its own for good, and all new files have the same stamp.
  | exact
  // A quarter of the files and directories have none, and the others share a few.
  | unreliable

// Which receipts the daemon gives.
pub type Receipts =
  | withheld
  | prompt
  // Each comes at once, or in no order after the listings and notifications that follow its poll.
  | tardy
  // The same, but a third of them never come.
  | patchy

pub type World {
  pub receipts: Receipts = :withheld,
  pub numbering: Numbering = :absent,
  pub lists_in_exchanges: Bool = false,  // A listing only waits for one if part of it was lost.
  pub files_copied: Int = 0,
  pub settler: Settler,
  pub disk: Disk = Disk {},
  pub backup: Disk = Disk {},
  pub settings: Settings,
  pub now: Int = 0,
  pub counter: Int = 0,
  kernel: Kernel = Kernel(),
  late_receipts: List<(Text, File)> = [],
  receipted: Set<Text> = Set(),  // The paths that have had one since the last listing or `finish`.
  clashed_at: Int? = none,  // When one of those last had its first, with another file's identity.
  races_left: Int = 0,
  stalls_left: Int = 0,
  owes_listing: Bool = false,  // A rescan of the last poll went unanswered.
  pub rng: random.Rng,
  listed_versions: Map<Int, Int> = Map(),  // By inode.
  checker: Checker,
  pub lock: Lock = :free_from(0),
}

pub fn World.new(settings: Settings, seed: u64) -> World {
  World {
    settler: Settler(settings, []),
    settings,
    rng: random.new(seed),
    checker: Checker(settings),
  }
}

// Does nothing, and returns false, if the disk would refuse the action.
pub fn World.act(edit self, action: Action) -> Bool {
  @counter += 1
  match action {
    :create(path, kind) => {
      if @disk.files.has(path) or not @disk.has_parent(path) { return false }
      @add(path, kind)
      @emit(:created, path)
    }
    :write(path) => {
      if not @disk.files.has(path) { return false }
      @write(path)
      @emit(:modified, path)
    }
    :restore => @restore()
    :delete(path) => {
      if not @disk.files.has(path) { return false }
      for _, inner in reverse @disk.within(path) { @emit(:deleted, inner) }
      @disk.remove(path)
    }
    :rename(from, to) => {
      if not @start_rename(from, to) { return false }
      @emit(:moved_to, to)
    }
    :slow_rename(from, to, pause) | :lossy_rename(from, to, pause) => {
      if not @start_rename(from, to) { return false }
      if action is :lossy_rename(_, _, _) { @lose_writes(to) }
      @pause_in_rename(to, pause)
      @emit(:moved_to, to)
    }
    :rename_and_write(from, to) => {
      if @disk.kind(from) != :file or not @can_rename(from, to) { return false }
      path = if @rng.below(2) == 0 { from } else { to }
      write = Queued { event: :modified, path, kind: :file, cookie: 0 }
      turn = @rng.below(3)
      if turn == 0 { @enqueue(write) }
      _ = @start_rename(from, to)
      @review_changes()  // The rename may undo a change, and the write is then a new one.
      @write(to)
      if turn == 1 { @enqueue(write) }
      @emit(:moved_to, to)
      if turn == 2 { @enqueue(write) }
    }
    :exchange(a, b) | :slow_exchange(a, b) => {
      if not @disk.files.has(a) or not @disk.files.has(b) or is_within(a, b) or is_within(b, a) {
        return false
      }

      @exchange(a, b, is_slow: action is :slow_exchange(_, _))
    }
    :listed_rename(from, to) => {
      if not @can_rename(from, to) { return false }
      @rename_and_list(from, to)
    }
    :link(from, to) | :notified_link(from, to) => {
      if @disk.kind(from) != :file or @disk.files.has(to) or not @disk.has_parent(to) {
        return false
      }

      @drain()
      @disk.add(to, @disk.files[from])
      @checker.owe_replacement(to, @now)
      @checker.note_link(@disk.files[to].inode)
      @checker.excuse_links(@disk.inodes_within(to), @now)
      if action is :link(_, _) { @rescan("") } else { @notify_link(from, to) }
    }
    :lost_round_trip(from, to, pause) => {
      if @disk.files.has(to) or not @can_rename(from, to) { return false }
      @lose_rename(from, to)
      @pass_time(@now + pause)
      @poll()
      @sleep(0)
      if @can_rename(to, from) { @lose_rename(to, from) }
    }
    :move_out(path) => {
      if not @disk.files.has(path) { return false }
      @emit(:moved_from, path)
      @disk.remove(path)
    }
    :move_in(path, kind) => {
      if @disk.files.has(path) or not @disk.has_parent(path) { return false }
      @add(path, kind)
      @emit(:moved_to, path)
      if kind == :directory {
        @checker.is_blind = true
        @counter += 1
        @add("{path}/a", :file)
      }
    }
    :sleep(time) => @sleep(time)
    :poll => @poll()
    :stall(polls) => @stalls_left = polls
    :race(count) => @races_left = count
    :overflow(room) => @kernel.limit(room)
  }

  @review_changes()
  true
}

fn World.can_rename(self, from: Str, to: Str) -> Bool {
  kind = @disk.kind(from) else return false
  if is_within(to, from) or not @disk.has_parent(to) { return false }
  if @disk.files.get(to)?.inode == @disk.files.get(from)?.inode { return false }
  not @disk.files.has(to) or (@disk.kind(to) == kind and @disk.within(to).size == 1)
}

// Renames a path on the disk, and queues the first half.
fn World.start_rename(edit self, from: Str, to: Str) -> Bool {
  if not @can_rename(from, to) { return false }
  if @disk.files.has(to) { @disk.remove(to) }
  @emit(:moved_from, from)
  @disk.rename(from, to)
  true
}

fn World.lose_rename(edit self, from: Str, to: Str) {
  @kernel.fill()
  _ = @act(:rename(from, to))
}

fn World.notify_link(edit self, from: Str, to: Str) {
  @emit(:created, to)
  if @rng.below(2) == 0 {
    written = if @rng.below(2) == 0 { from } else { to }
    @write(written)
    @emit(:modified, written)
  }

  @review_changes()
  @finish()
}

fn World.rename_and_list(edit self, from: Str, to: Str) {
  races = replace(edit @races_left, 0)
  @drain()
  @rescan(from)
  kind = @disk.kind(from) else panic("{from} isn't there")
  if @disk.files.has(to) { @disk.remove(to) }
  @disk.rename(from, to)
  for end in [from, to] { @checker.owe_replacement(end, @now) }
  @checker.excuse_links(@disk.inodes_within(to), @now)

  // Without an identity, this is a new file with a new wait.
  if @numbering != :exact { @checker.is_blind = true }

  for end in if @rng.below(2) == 0 { [from, to] } else { [to, from] } {
    if end == from and @rng.below(2) == 0 {
      @enqueue(Queued { event: :moved_from, path: from, kind, cookie: u64(@counter) })
      @drain()
    } else {
      @rescan(end)
    }
  }

  @races_left = races
}

// The disk is still meanwhile, as the kernel has the rename's directories locked. The library may
// give up on the second half, so the writes to what moved are only owed from when that comes.
fn World.pause_in_rename(edit self, to: Str, pause: Int) {
  @checker.restart_writes(@disk.inodes_within(to), @now + pause)
  races = replace(edit @races_left, 0)
  @review_changes()
  @poll()
  @sleep(pause)
  @races_left = races
  @checker.has_late_directory = @disk.kind(to) == :directory
}

// The disk is still until all four notifications are queued.
fn World.exchange(edit self, a: Str, b: Str, is_slow: Bool) {
  var halves = List<Queued>()
  for (from, to) in [(a, b), (b, a)] {
    @counter += 1
    kind = @disk.kind(from) else panic("{from} isn't there")
    halves.push(Queued { event: :moved_from, path: from, kind, cookie: u64(@counter) })
    halves.push(Queued { event: :moved_to, path: to, kind, cookie: u64(@counter) })
  }

  for (from, to) in [(a, "spare"), (b, a), ("spare", b)] { @disk.rename(from, to) }

  races = replace(edit @races_left, 0)
  @kernel.start_exchange(halves)
  while @kernel.next_in_exchange() is some(next) {
    @checker.is_blind = true
    @enqueue(next)
    if is_slow and @kernel.is_in_exchange() and @rng.below(2) == 0 {
      @poll()
      @sleep(@rng.below(2) * @rng.below(@settings.max_wait_ms + 2))
    }
  }

  @checker.is_blind = true
  @races_left = races
}

fn World.add(edit self, path: Str, kind: Kind) {
  file = File { kind, inode: @counter, version: @counter, born: @now }
  @disk.add(path, file)
  @checker.owe_write(file, @now)
}

fn World.write(edit self, path: Str) {
  inode = @disk.files[path].inode
  for link in @disk.files.keys() {
    if @disk.files[link].inode == inode { @disk.files[link].version = @counter }
  }

  @checker.owe_write(@disk.files[path], @now)
}

fn World.lose_writes(edit self, top: Str) {
  @kernel.fill()
  for path in @disk.within(top) {
    @write(path)
    @emit(:modified, path)
  }
}

fn World.restore(edit self) {
  for path in @disk.within("") {
    version = @listed_versions.get(@disk.files[path].inode) else continue
    if version == @disk.files[path].version { continue }
    @checker.is_blind = true  // What's owed is only tracked for versions that go up.
    @disk.files[path].version = version
    @emit(:modified, path)
  }
}

fn World.enqueue(edit self, take next: Queued) {
  Log.line("{@now}: {next.event} {next.path}")  // The log is shown if the test fails.
  if not @kernel.push(next) {
    Log.line("(lost)")
    @checker.is_blind = true
  }
}

fn World.emit(edit self, event: Event, path: Str) {
  kind = @disk.kind(path) else panic("{path} isn't there")
  @enqueue(Queued { event, path, kind, cookie: u64(@counter) })
  if event == :modified {
    @checker.owe_change(path, @now)
  } else {
    @checker.owe_replacement(path, @now)
  }
}

fn World.review_changes(edit self) {
  @lock.review(@disk, @now)
  @checker.review_changes(@disk, @backup)
}

// Meanwhile the daemon polls only when the library asks it to.
fn World.sleep(edit self, time: Int) {
  end = @now + time
  @drain()
  while @settler.next_poll() is some(due) and due <= end {
    @pass_time(due)
    @poll()
  }

  @pass_time(end)
  if @settler.next_poll() is none and not @owes_listing { @checker.is_blind = false }
}

fn World.poll(edit self) {
  @drain()
  is_asked = @settler.next_poll() is some(due) and due <= @now
  instructions = @settler.poll(@now)
  if not is_asked and instructions.any(each => each is not :rescan(_) or not @owes_listing) {
    panic("next_poll was late for that")
  }

  is_stalled = @stalls_left > 0
  if is_stalled { @stalls_left -= 1 }
  @owes_listing = is_stalled and instructions.any(each => each is :rescan(_))
  if @owes_listing { @checker.is_blind = true }
  for instruction in instructions {
    if not is_stalled or instruction is not :rescan(_) { @apply(instruction) }
  }

  @drain()
  while not @late_receipts.is_empty() {
    (path, file) = @late_receipts.swap_remove(@rng.below(@late_receipts.size))
    @give_receipt(path, file)
  }

  @lock.review(@disk, @now)
  @checker.review_poll(
    @disk,
    @backup,
    asked_for_rescan: instructions.any(each => each is :rescan(_)),
  )
}

fn World.pass_time(edit self, now: Int) {
  @now = max(@now, now)
  @checker.check_deadlines(@disk, @now)
}

pub fn World.drain(edit self) {
  for next in @kernel.drain() {
    @settler.notify(
      Notification { event: next.event, path: next.path, kind: next.kind, cookie: next.cookie },
      @now,
    )
  }
}

fn World.apply(edit self, instruction: Instruction) {
  Log.line("{@now}:     {story.describe(instruction)}")
  @race()
  var backup = replace(edit @backup, Disk {})
  backup.apply(instruction, item => @read(item))
  @backup = backup
  match instruction {
    :create(item) | :update(item) => @note_copy(item.path.utf8_lossy())
    :rescan(top) => @rescan(top.utf8_lossy())
    :move(_) | :delete(_) => {}
  }
}

fn World.note_copy(edit self, path: Str) {
  file = @backup.files[path]
  if file.kind == :file { @files_copied += 1 }
  is_stand_in = file.inode == 0
  if is_stand_in or @receipts == :withheld or (@receipts == :patchy and @rng.below(3) == 0) {
    return
  }

  if @receipts == :prompt or @rng.below(2) == 0 {
    @give_receipt(path, file)
  } else {
    @late_receipts.push((path, file))
  }
}

fn World.give_receipt(edit self, path: Str, file: File) {
  (identity, stamp) = @identity_and_stamp(file)
  Log.line("{@now}: copied {path}#{identity}={stamp}")
  @settler.copied(Entry { path, kind: file.kind, stamp, identity }, @now)
  if @receipted.add(path) and @has_clashing_identity(file) { @clashed_at = @now }
}

fn World.has_clashing_identity(self, file: File) -> Bool {
  identity = @identity_and_stamp(file).0
  file.kind == :file and identity != 0 and @disk.files.any((_, other) => {
    other.kind == :file and other.inode != file.inode and @identity_and_stamp(other).0 == identity
  })
}

pub fn World.rescan(edit self, top: Str) {
  found = @list(top)
  entries = found.map(((path, file)) => {
    (identity, stamp) = @identity_and_stamp(file)
    Entry { path, kind: file.kind, stamp, identity }
  })

  Log.line("{@now}: listed /{top} {found.map(((path, file)) => "{path}#{file.inode}").join(" ")}")
  @settler.rescanned(top, entries, @now)
  @checker.note_listing(@now)
  @receipted.clear()
  for (_, file) in found { @listed_versions[file.inode] = file.version }
}

fn World.identity_and_stamp(self, file: File) -> (u64, u64) {
  match @numbering {
    :absent => (0, file.stamp())
    :exact => (u64(file.inode), u64(file.version - file.inode))
    :unreliable => (if file.inode % 4 == 0 { 0 } else { u64(file.inode % 8) }, file.stamp())
  }
}

fn World.race(edit self) {
  while @races_left > 0 and @rng.below(2) == 0 {
    @races_left -= 1
    @checker.is_blind = true
    change_at_random(edit self)
  }
}

// Walks the disk, which may change between any two steps.
fn World.list(edit self, top: Str) -> List<(Text, File)> {
  var found = List<(Text, File)>(), unvisited: List<Text> = [top]
  while unvisited.pop() is some(path) {
    @race()
    if @disk.files.get(path) is some(file) { found.push((path, file)) }
    if @disk.kind(path) != :directory { continue }

    if @kernel.is_locked(path) and not (@lists_in_exchanges and @kernel.is_exchange_whole) {
      while @kernel.next_in_exchange() is some(next) { @enqueue(next) }
    }

    @race()
    unvisited += @disk.within(path)
      .filter(inner => inner != path and not inner[path.size + 1..].has('/'))
  }

  found
}

fn World.read(self, item: Item) -> File {
  path = item.path.utf8_lossy()
  if @disk.kind(path) != item.kind {
    if not @checker.is_blind { panic("the disk has no {item.kind} at {path}") }
    return File { kind: item.kind, inode: 0, version: 0, born: 0 }  // An empty stand-in.
  }

  @checker.check_copy(@disk, path, @now)
  @disk.files[path]
}

// Once the disk has been still for a quiet period, the backup has to equal it.
pub fn World.finish(edit self) {
  (@races_left, @stalls_left) = (0, 0)
  @receipted.clear()
  if @owes_listing { @poll() }
  @sleep(max(@settings.quiet_ms, 1))  // What waited for a listing is looked at 1 ms later at best.

  // A receipt may show that another link is stale, which then has a wait of its own.
  if @receipts != :withheld and @checker.has_seen_links() { @sleep(@settings.quiet_ms) }

  // Files that only share an identity look like such links, but just at the first receipt of each.
  while @clashed_at is some(time) and @now < time + @settings.quiet_ms {
    @sleep(time + @settings.quiet_ms - @now)
  }

  check_backup(@disk, @backup)
  if @settler.next_poll() is not none { panic("something is still waiting") }
}
