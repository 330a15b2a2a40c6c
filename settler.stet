// Turns raw file notifications into a short list of settled changes. The daemon keeps the watches,
// the clock and all file access.

import ./src/listing { Entry }
import ./src/path
import ./src/plan { Instruction, Plan }
import ./src/timers { Millis, Timers, Wait }
import ./src/tree { Kind, SlotId, Tree }

// A path is reported once it has had no notification for `quiet_ms`, or `max_wait_ms` after its
// first unreported change, whichever is sooner.
pub data Settings { quiet_ms: Int, max_wait_ms: Int }

pub type Event =
  | created
  // A file's contents changed, or the attributes of a file or a directory.
  | modified
  | deleted
  // The first half of a rename. Without the second, the path has left the tree.
  | moved_from
  // The second half of a rename. Without the first, the path has come from outside.
  | moved_to

// One raw notification. Its path is relative to the watched directory, as in "docs/a.txt".
// The two halves of a rename have the same cookie, which other events don't use.
pub data Notification { event: Event, path: [u8], kind: Kind = :file, cookie: u64 = 0 }

// Why a call was refused. A refused call changes nothing.
pub type Problem =
  // It isn't true that 0 <= quiet_ms <= max_wait_ms <= 2^61.
  | bad_settings
  // The time is negative, over 2^61, or earlier than that of a previous call.
  | bad_time
  // A path has a zero byte, or a name that's empty, "." or "..".
  | bad_path
  // An entry isn't below the listed path, comes before its directory, or is listed with two kinds.
  | bad_listing

pub type Settler { tree: Tree, timers: Timers<SlotId>, now: Millis = 0 }

// Starts from `old_tree`, which lists all that the backup has, with each directory before what it
// holds. The disk is taken to be the same.
export fn Settler.new(settings: Settings, old_tree: [Entry]) -> Settler fails Problem {
  quiet = Millis.of(settings.quiet_ms) else fail :bad_settings
  max_wait = Millis.of(settings.max_wait_ms) else fail :bad_settings
  if quiet > max_wait { fail :bad_settings }
  check_listing([], old_tree)

  var picture = Tree()
  for entry in old_tree {
    slot = picture.look_up(entry.path).slot
    if not picture.is_empty(slot) { continue }
    node = picture.create(slot, entry.kind, 0)
    picture.set_stamp(node, entry.stamp)
    picture.report_arrival(node)
    picture.report_contents(node)
  }

  Settler { tree: picture, timers: Timers.new(quiet, max_wait) }
}

// Takes in a notification. `now` is in milliseconds, on any clock that never goes back.
export fn Settler.notify(edit self, notification: Notification, now: Int) fails Problem {
  time = @check_time(now)
  if not path.is_valid(notification.path) { fail :bad_path }

  @now = time
  found = @tree.look_up(notification.path)
  @touch(found.slot)
  if not found.is_complete { return }
  match notification.event {
    :created | :modified => @write(found.slot, notification.kind)
    :deleted => @tree.delete(found.slot)
    :moved_from => @depart(found.slot, notification.cookie)
    :moved_to => @arrive(found.slot, notification.kind, notification.cookie)
  }
}

// Returns the instructions for all that has settled by `now`. Apply them in order.
export fn Settler.poll(edit self, now: Int) -> List<Instruction> fails Problem {
  @now = @check_time(now)
  var plan = Plan {}
  while @timers.first_awake(@now) is some(slot) { @wake(slot, edit plan) }
  plan.instructions
}

// When to poll next, unless a notification comes first. It's none if nothing is waiting.
export fn Settler.next_poll(self) -> Int? { @timers.next_wake() }

fn Settler.check_time(self, now: Int) -> Millis fails Problem {
  if now < @now { fail :bad_time }
  Millis.of(now) else fail :bad_time
}

fn check_listing(top: [u8], entries: [Entry]) fails Problem {
  if entries.any(entry => not path.is_valid(entry.path)) { fail :bad_path }
  if not listing.is_tree(top, entries) { fail :bad_listing }
}

// Notes that a slot is about to change.
fn Settler.touch(edit self, slot: SlotId) {
  if @tree.is_empty(slot) and @timers.wait_of(slot) is some(wait) and was_short_lived(wait, @now) {
    @timers.stop(slot)
  }

  @timers.touch(slot, Wait { first: @now, last: @now })
}

// Whether an unreported path has been gone for longer than it was there, as a lock or a temporary
// file is. The next file there then gets a wait of its own. A path that's only briefly missing, as
// during a save, is one file that keeps changing.
fn was_short_lived(wait: Wait, now: Millis) -> Bool { now - wait.last > wait.last - wait.first }

// Records that a slot has a file or a directory with new contents.
fn Settler.write(edit self, slot: SlotId, kind: Kind) {
  if @tree.slot(slot).live is some(node) and @tree.node(node).kind == kind {
    @tree.mark_changed(node, @now)
  } else {
    @tree.delete(slot)
    _ = @tree.create(slot, kind, @now)
  }
}

fn Settler.depart(edit self, slot: SlotId, cookie: u64) {
  transit = @tree.transit_slot(cookie)
  @tree.move(slot, transit)
  @touch(transit)
}

fn Settler.arrive(edit self, slot: SlotId, kind: Kind, cookie: u64) {
  transit = @tree.transit_slot(cookie)
  if @tree.slot(transit).live is some(node) {
    @tree.move(transit, slot)

    // Renaming a file doesn't put off the report of what was written to it.
    if @tree.node(node).changed_since is some(first) {
      @timers.touch(slot, Wait { first, last: @now })
    }
  } else {
    @tree.delete(slot)
    @write(slot, kind)
  }

  @timers.stop(transit)
  @tree.free_if_empty(transit)
}

// Postpones the timer of a slot that isn't due, or else takes a step toward settling it.
fn Settler.wake(edit self, slot: SlotId, edit plan: Plan) {
  if not @tree.slots.has(slot) { return @timers.stop(slot) }  // It went with its directory.

  wait = @timers.wait_of(slot) else panic("only a running timer wakes")
  quiet_at = @quiet_at(slot)
  if @now < min(quiet_at, @timers.deadline(wait)) { return @timers.postpone(slot, quiet_at) }

  if @now < quiet_at { @hurry_contents(slot, wait) }
  is_settled = plan.advance(edit @tree, slot)
  for merge in replace(edit plan.merges, []) {
    // A slot without a timer was emptied along with its directory.
    changes = @timers.wait_of(merge.from)
      else @timers.wait_of(merge.above)
      else panic("a replaced directory has a timer")
    @timers.touch(merge.into, changes)
  }

  if is_settled {
    @timers.stop(slot)
    @tree.free_if_empty(slot)
  }
}

// A directory that's replaced again and again never lasts long enough for its files to go quiet. So
// when its path reaches the maximum wait, they share that deadline.
fn Settler.hurry_contents(edit self, slot: SlotId, wait: Wait) {
  id = @tree.slot(slot).live else return
  node = @tree.node(id)
  if node.reported is none
      and node.changed_since is some(created)
      and @now < created + @timers.quiet {
    for _, child in node.children { @timers.touch(child, wait) }
  }
}

// When a slot will have gone quiet, along with the other end of each move into or out of it.
fn Settler.quiet_at(self, slot: SlotId) -> Int {
  var time = @path_quiet_at(slot)
  if @tree.slot(slot).live == @tree.slot(slot).reported { return time }
  if @tree.slot(slot).live is some(node) and @tree.node(node).reported is some(source) {
    time = max(time, @path_quiet_at(source))
  }

  if @tree.slot(slot).reported is some(node) and @tree.node(node).live is some(destination) {
    time = max(time, @path_quiet_at(destination))
  }

  time
}

// When a slot's path will have gone quiet. That includes each directory above it that came or went.
fn Settler.path_quiet_at(self, slot: SlotId) -> Int {
  var time = 0, next: SlotId? = slot
  while next is some(at) {
    is_changing = at == slot or @tree.slot(at).live != @tree.slot(at).reported
    if is_changing and @timers.wait_of(at) is some(wait) {
      time = max(time, @timers.quiet_at(wait))
    }

    next = @tree.slot_above(at)
  }

  time
}
