// Turns raw file notifications into a short list of settled changes. The daemon keeps the watches,
// the clock and all file access.

part src/exchanges, src/hard_links, src/moves, src/overlap
part src/receipts, src/recording, src/rescans, src/second_halves, src/waiting

import ./src/copies { Copies }
import ./src/identities { Identity, LinkChange }
import ./src/listing { Entry, identity_of }
import ./src/path
import ./src/plan { Instruction, Plan, lead_to }
import ./src/renames { Departure, Occupant, Renames }
import ./src/timers { Millis, Timers, Wait }
import ./src/tree { Kind, Lookup, Merge, NodeId, Overwrite, SlotId, Tree }

// A path is reported once it has had no notification for `quiet_ms`, or `max_wait_ms` after its
// first unreported change, whichever is sooner.
pub data Settings { quiet_ms: Int, max_wait_ms: Int }

pub type Event =
  | created
  // A file's contents changed, or the attributes of a file or a directory.
  | modified
  | deleted
  // The first half of a rename. Without the second, the path has left the tree.
  | moved_from
  // The second half of a rename. Without the first, the path has come from outside.
  | moved_to
  // Notifications were lost at this path or below it. For the whole tree, give the empty path.
  | lost

// One raw notification. Its path is relative to the watched directory, as in "docs/a.txt".
// Only `created` and `moved_to` need a kind. The two halves of a rename have the same cookie.
pub data Notification { event: Event, path: [u8], kind: Kind = :file, cookie: u64 = 0 }

// Why a call was refused. A refused call changes nothing.
pub type Problem =
  // It isn't true that 0 <= quiet_ms <= max_wait_ms <= 2^61.
  | bad_settings
  // The time is negative, over 2^61, or earlier than that of a previous call.
  | bad_time
  // A path has a zero byte, or a name that's empty, "." or "..".
  | bad_path
  // An entry isn't below the listed path, comes before its directory, or is listed with two kinds.
  | bad_listing

pub type Settler {
  tree: Tree,
  timers: Timers<SlotId>,
  now: Millis = 0,
  renames: Renames = Renames(),
  doubted: Set<SlotId> = Set(),  // Each is waiting for a listing.
  overlap: Overlap = Overlap {},
  needs_poll: Bool = false,  // There's work that no timer stands for.
}
  // Each change that's yet to be reported has a timer, and no timer starts in the future.
  claim every slot: SlotId {
    if @tree.is_pending(slot) { @timers.wait_of(slot) is not none }
  }
  claim @timers.have_started_by(@now)
  // Only a poll changes what the backup is taken to have.
  claim every method except [poll, wake] { @tree.reports_same_paths(old @tree) }
  claim every pub method {
    @timers.quiet == old @timers.quiet and @timers.max_wait == old @timers.max_wait
  }

// A write only counts as reported along with an instruction to copy its file, or a receipt for one.
claim never uses Tree.report_contents except [
  Plan.create,
  Plan.update,
  Settler.new,
  Settler.compare_with_listing,
]

// The only other file that's spared a copy is the new end of a move.
claim never uses Tree.inherit_contents except [Settler.compare]

// Starts from `old_tree`, which lists all that the backup has, with each directory before what it
// holds. The disk is taken to be the same.
export fn Settler.new(settings: Settings, old_tree: [Entry]) -> Settler fails Problem {
  claim succeeds
    == (0 <= settings.quiet_ms <= settings.max_wait_ms <= 1 << 61 and is_listing([], old_tree))
  claim if succeeds {
    result.timers.quiet == settings.quiet_ms and result.timers.max_wait == settings.max_wait_ms
  }

  quiet = Millis.of(settings.quiet_ms) else fail :bad_settings
  max_wait = Millis.of(settings.max_wait_ms) else fail :bad_settings
  if quiet > max_wait { fail :bad_settings }
  check_listing([], old_tree)

  var picture = Tree()
  sharing = listing.sharing(old_tree)
  for entry in old_tree {
    invariant every slot: SlotId { not picture.is_pending(slot) }

    slot = picture.look_up(entry.path).slot
    if not picture.is_empty(slot) { continue }
    node = picture.add_settled(slot, entry.kind, entry.stamp)
    if identity_of(entry) is some(identity) {
      picture.learn_identity(node, identity, is_listed_as_shared: sharing[identity.number])
    }
  }

  Settler { tree: picture, timers: Timers.new(quiet, max_wait) }
}

// Takes in a notification. `now` is in milliseconds, on any clock that never goes back.
export fn Settler.notify(edit self, notification: Notification, now: Int) fails Problem {
  claim succeeds
    == (old @now <= now <= 1 << 61
      and (path.is_valid(notification.path)
        or (notification.path.size == 0 and notification.event == :lost)))
  claim if fails { identical(self, old self) }

  time = @check_time(now)
  is_whole_tree = notification.event == :lost and notification.path.is_empty()
  if not is_whole_tree and not path.is_valid(notification.path) { fail :bad_path }

  @now = time
  @record(notification)
}

// Takes in all that the disk has at `top` and below it, with each directory before what it holds.
// That includes `top` itself, unless it's missing or is the empty path. This answers a `rescan`,
// and may also be called unasked. Hold back notifications from when you start to list until this
// call, since the listing is taken to be newer than all of them.
export fn Settler.rescanned(edit self, top: [u8], entries: [Entry], now: Int) fails Problem {
  claim succeeds
    == (old @now <= now <= 1 << 61
      and (top.size == 0 or path.is_valid(top))
      and is_listing(top, entries))
  claim if fails { identical(self, old self) }

  time = @check_time(now)
  if not top.is_empty() and not path.is_valid(top) { fail :bad_path }
  check_listing(top, entries)

  @now = time
  @record_listing(top, entries)
}

// Returns the instructions for all that has settled by `now`. Apply them in order, and then pass
// in every notification that's queued before you poll again. That's how the library learns of a
// rename that got in the way of a copy or a listing.
export fn Settler.poll(edit self, now: Int) -> List<Instruction> fails Problem {
  claim succeeds == (old @now <= now <= 1 << 61)
  claim if fails { identical(self, old self) }

  // Each instruction can be applied as it comes, and together they give the backup exactly the
  // paths that the library then takes it to have.
  claim if succeeds { lead_to(old @tree, result, @tree) }

  // No path is left waiting past the maximum wait.
  claim if succeeds { @timers.has_no_deadline_by(now) }

  // The harm: a change is still unreported, a maximum wait after the library was last told
  // anything. A copy that a rename overlapped is asked for again, and has a wait of its own.
  claim if succeeds and now >= old @now + @timers.max_wait and (old @overlap).is_undisturbed() {
    @tree.is_settled() and every slot: SlotId { not @tree.is_pending(slot) }
  } by {
    tree.settles_when_nothing_is_pending(@tree)
  }

  time = @check_time(now)
  var plan = Plan(@tree)
  @pass_on_receipts()  // The waits that this starts are from before this poll.
  @now = time
  @redo_overlapped_work()
  @doubted.add_all(@renames.take_suspected())  // Their second halves haven't come.
  while @timers.first_awake(@now) is not none and not @renames.untraced.is_empty() {
    @trace_departure(@renames.untraced.key_at(0))
  }

  while @timers.first_awake(@now) is some(slot) {
    invariant if (old @overlap).is_undisturbed() { @timers.have_started_by(old @now) }

    @wake(slot, edit plan)
  }

  @request_rescans(edit plan)
  @note_copies(plan.copied)
  @needs_poll = not @overlap.is_empty()
  plan.instructions
}

// Takes in a receipt for a `create` or an `update` of the latest poll: its path, with the kind,
// stamp and identity of what you copied, read just before you copied it. That counts as its last
// listing, though not of a directory's contents. Give none for a stand-in. A receipt for anything
// else is ignored.
export fn Settler.copied(edit self, receipt: Entry, now: Int) fails Problem {
  claim succeeds == (old @now <= now <= 1 << 61 and path.is_valid(receipt.path))
  claim if fails { identical(self, old self) }

  time = @check_time(now)
  if not path.is_valid(receipt.path) { fail :bad_path }

  @now = time
  if @find_copy(receipt) is some(node) { @record_receipt(node, receipt) }
}

// Whether the notifications so far account for what you find at a path: something with this
// identity, or none if nothing is there. A file that's yet to be copied, and has no identity,
// accounts for any. If they still don't once the rest have come, notify `lost` for the path.
export fn Settler.expects(self, at: [u8], identity: u64?) -> Bool fails Problem {
  claim succeeds == path.is_valid(at)

  if not path.is_valid(at) { fail :bad_path }
  node = @tree.find(:live, at) else return identity is none
  if @tree.identities.of(node) is some(known) { return known.number == identity }
  identity is not none
    and @tree.node(node).kind == :file
    and @tree.node(node).changed_since is not none
}

// When to poll next, unless a notification comes first. It's none if nothing is waiting.
export fn Settler.next_poll(self) -> Int? {
  // A daemon that sleeps until then, or for good, misses no maximum wait.
  claim match result {
    some(time) => @timers.has_no_deadline_by(time - 1)
    none => every slot: SlotId { @timers.wait_of(slot) is none and not @tree.is_pending(slot) }
  }

  // Once nothing is waiting, the backup has exactly the paths that the notifications describe.
  claim if result is none { @tree.is_settled() } by { tree.settles_when_nothing_is_pending(@tree) }

  wake = @timers.next_wake()
  if @needs_poll or not @renames.suspected.is_empty() { min(@now, wake else @now) } else { wake }
}

fn Settler.check_time(self, now: Int) -> Millis fails Problem {
  if now < @now { fail :bad_time }
  Millis.of(now) else fail :bad_time
}

spec fn is_listing(top: [u8], entries: [Entry]) -> Bool {
  (every entry in entries { path.is_valid(entry.path) }) and listing.is_tree(top, entries)
}

fn check_listing(top: [u8], entries: [Entry]) fails Problem {
  if entries.any(entry => not path.is_valid(entry.path)) { fail :bad_path }
  if not listing.is_tree(top, entries) { fail :bad_listing }
}
