// A daemon that keeps a backup of a World's disk by following the library's instructions.

import ../settler { Notification, Settings, Settler }
import ../src/listing { Entry }
import ../src/plan { Instruction }
import ./disk { Disk, File }
import ./story
import ./world { World }

// Which identities the daemon gives.
pub type Numbering =
  | absent
  // Each file has its own for good, and all new files have the same stamp.
  | exact
  // A quarter of the files and directories have none, and the others share a few.
  | unreliable

// Which receipts the daemon gives.
pub type Receipts =
  | withheld
  | prompt
  // Each comes at once, or in no order after the listings and notifications that follow its poll.
  | tardy
  // The same, but a third of them never come.
  | patchy

pub type Daemon {
  pub numbering: Numbering = :absent,
  pub receipts: Receipts = :withheld,
  pub lists_in_exchanges: Bool = false,  // A listing only waits for one if part of it was lost.
  pub stalls_left: Int = 0,              // It answers no rescan of this many more polls.
  pub files_copied: Int = 0,
  pub readonly settler: Settler,
  pub readonly backup: Disk = Disk {},
  pub readonly listed_versions: Map<Int, Int> = Map(),  // By inode.
  owes_listing: Bool = false,  // A rescan of the last poll went unanswered.
  late_receipts: List<(Text, File)> = [],
  // The paths that have had one since the last listing or `catch_up`.
  receipted: Set<Text> = Set(),
  clashed_at: Int? = none,  // When one of those last had its first, with another file's identity.
}

pub fn Daemon.new(settings: Settings) -> Daemon { Daemon { settler: Settler(settings, []) } }

fn Daemon.identity_and_stamp(self, file: File) -> (u64, u64) {
  match @numbering {
    :absent => (0, file.stamp())
    :exact => (u64(file.inode), u64(file.version - file.inode))
    :unreliable => (if file.inode % 4 == 0 { 0 } else { u64(file.inode % 8) }, file.stamp())
  }
}

fn Daemon.has_clashing_identity(self, file: File, on_disk: Disk) -> Bool {
  identity = @identity_and_stamp(file).0
  file.kind == :file and identity != 0 and on_disk.files.any((_, other) => {
    other.kind == :file and other.inode != file.inode and @identity_and_stamp(other).0 == identity
  })
}

fn Daemon.give_receipt(edit self, path: Str, file: File, on_disk: Disk, now: Int) {
  (identity, stamp) = @identity_and_stamp(file)
  Log.line("{now}: copied {path}#{identity}={stamp}")
  @settler.copied(Entry { path, kind: file.kind, stamp, identity }, now)
  if @receipted.add(path) and @has_clashing_identity(file, on_disk) { @clashed_at = now }
}

fn Daemon.give_listing(edit self, top: Str, found: [(Text, File)], now: Int) {
  entries = found.map(((path, file)) => {
    (identity, stamp) = @identity_and_stamp(file)
    Entry { path, kind: file.kind, stamp, identity }
  })

  Log.line("{now}: listed /{top} {found.map(((path, file)) => "{path}#{file.inode}").join(" ")}")
  @settler.rescanned(top, entries, now)
  @receipted.clear()
  for (_, file) in found { @listed_versions[file.inode] = file.version }
}

// Polls the library, and checks that `next_poll` had asked for whatever that gives.
fn Daemon.instructions(edit self, now: Int) -> List<Instruction> {
  is_asked = @settler.next_poll() is some(due) and due <= now
  instructions = @settler.poll(now)
  if not is_asked and instructions.any(each => each is not :rescan(_) or not @owes_listing) {
    panic("next_poll was late for that")
  }

  instructions
}

// The rest take the whole World, since its clock and its disk go on while the daemon works.

pub fn drain(edit world: World) {
  for next in world.kernel.drain() {
    world.daemon.settler.notify(
      Notification { event: next.event, path: next.path, kind: next.kind, cookie: next.cookie },
      world.now,
    )
  }
}

// Meanwhile the daemon polls only when the library asks it to.
pub fn sleep(edit world: World, time: Int) {
  end = world.now + time
  drain(edit world)
  while world.daemon.settler.next_poll() is some(due) and due <= end {
    world.pass_time(due)
    poll(edit world)
  }

  world.pass_time(end)
  is_idle = world.daemon.settler.next_poll() is none and not world.daemon.owes_listing
  if is_idle { world.checker.is_blind = false }
}

pub fn poll(edit world: World) {
  drain(edit world)
  instructions = world.daemon.instructions(world.now)
  asked_for_rescan = instructions.any(each => each is :rescan(_))

  is_stalled = world.daemon.stalls_left > 0
  if is_stalled { world.daemon.stalls_left -= 1 }
  world.daemon.owes_listing = is_stalled and asked_for_rescan
  if world.daemon.owes_listing { world.checker.is_blind = true }
  for instruction in instructions {
    if not is_stalled or instruction is not :rescan(_) { follow(edit world, instruction) }
  }

  drain(edit world)
  while not world.daemon.late_receipts.is_empty() {
    turn = world.rng.below(world.daemon.late_receipts.size)
    (path, file) = world.daemon.late_receipts.swap_remove(turn)
    world.daemon.give_receipt(path, file, world.disk, world.now)
  }

  world.lock.review(world.disk, world.now)
  world.checker.review_poll(world.disk, world.daemon.backup, asked_for_rescan)
}

fn follow(edit world: World, instruction: Instruction) {
  Log.line("{world.now}:     {story.describe(instruction)}")
  world.race()
  world.daemon.backup.apply(
    instruction,
    item => world.checker.checked_copy(world.disk, item, world.now),
  )
  match instruction {
    :create(item) | :update(item) => note_copy(edit world, item.path.utf8_lossy())
    :rescan(top) => rescan(edit world, top.utf8_lossy())
    :move(_) | :delete(_) => {}
  }
}

fn note_copy(edit world: World, path: Str) {
  edit daemon = world.daemon
  file = daemon.backup.files[path]
  if file.kind == :file { daemon.files_copied += 1 }
  if file.is_stand_in() or daemon.receipts == :withheld { return }
  if daemon.receipts == :patchy and world.rng.below(3) == 0 { return }

  if daemon.receipts == :prompt or world.rng.below(2) == 0 {
    daemon.give_receipt(path, file, world.disk, world.now)
  } else {
    daemon.late_receipts.push((path, file))
  }
}

pub fn rescan(edit world: World, top: Str) {
  found = list(edit world, top)
  world.daemon.give_listing(top, found, world.now)
  world.checker.note_listing(world.now)
}

// Walks the disk, which may change between any two steps.
fn list(edit world: World, top: Str) -> List<(Text, File)> {
  var found = List<(Text, File)>(), unvisited: List<Text> = [top]
  while unvisited.pop() is some(path) {
    world.race()
    if world.disk.files.get(path) is some(file) { found.push((path, file)) }
    if world.disk.kind(path) != :directory { continue }

    ignores_locks = world.daemon.lists_in_exchanges and world.kernel.is_exchange_whole
    if world.kernel.is_locked(path) and not ignores_locks { world.end_exchange() }

    world.race()
    unvisited += world.disk.within(path)
      .filter(inner => inner != path and not inner[path.size + 1..].has('/'))
  }

  found
}

// Gives the daemon just as long as it may take, once the disk is still.
pub fn catch_up(edit world: World) {
  quiet_ms = world.settings.quiet_ms
  world.daemon.stalls_left = 0
  world.daemon.receipted.clear()
  if world.daemon.owes_listing { poll(edit world) }
  sleep(edit world, max(quiet_ms, 1))  // What waited for a listing is looked at 1 ms later at best.

  // A receipt may show that another link is stale, which then has a wait of its own.
  if world.daemon.receipts != :withheld and world.checker.has_seen_links() {
    sleep(edit world, quiet_ms)
  }

  // Files that only share an identity look like such links, but just at the first receipt of each.
  while world.daemon.clashed_at is some(time) and world.now < time + quiet_ms {
    sleep(edit world, time + quiet_ms - world.now)
  }
}
