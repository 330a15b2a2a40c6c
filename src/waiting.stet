// Decides when a path's changes are reported.

part of settler

// Postpones the timer of a slot that isn't due, or else takes a step toward settling it.
fn Settler.wake(edit self, slot: SlotId, edit plan: Plan) {
  proved require plan.leads_to(@tree)
  claim plan.leads_to(@tree)
  claim every time: Int {
    if (old @timers).have_started_by(time) { @timers.have_started_by(time) }
  }

  if not @tree.slots.has(slot) { return @end_wait(slot) }  // It went with its directory.

  wait = @timers.wait_of(slot) else panic("only a running timer wakes")
  quiet_at = @quiet_at(slot)
  if @now < min(quiet_at, @timers.deadline(wait)) { return @timers.postpone(slot, quiet_at) }

  if @now < quiet_at { @hurry_contents(slot, wait) }
  is_settled = plan.advance(edit @tree, slot)
  inherit_waits(edit @timers, replace(edit plan.merges, []))
  if is_settled { @end_wait(slot) }
}

fn inherit_waits(edit timers: Timers<SlotId>, merges: [Merge]) {
  claim timers.quiet == old timers.quiet and timers.max_wait == old timers.max_wait
  claim every id: SlotId {
    if (old timers).wait_of(id) is not none or tree.fills(merges, id) {
      timers.wait_of(id) is not none
    }
  }

  claim every time: Int {
    if (old timers).have_started_by(time) { timers.have_started_by(time) }
  }

  for done, merge in merges {
    invariant every id: SlotId {
      if (old timers).wait_of(id) is not none or tree.fills(merges[..done], id) {
        timers.wait_of(id) is not none
      }
    }

    invariant every time: Int {
      if (old timers).have_started_by(time) { timers.have_started_by(time) }
    }

    inherit_wait(edit timers, merge)
  }
}

// A path in a replaced directory keeps its wait, unless all that it had there was short-lived.
fn inherit_wait(edit timers: Timers<SlotId>, merge: Merge) {
  directory = timers.wait_of(merge.above) else panic("a replaced directory has a timer")

  // A slot without a timer was emptied along with its directory.
  var changes = timers.wait_of(merge.from) else copy directory

  // What the backup has here left with the directory, whatever happened to it afterward.
  if merge.was_reported { changes.first = min(changes.first, directory.first) }
  if not merge.was_reported and timers.wait_of(merge.into) is some(next) {
    timers.touch(merge.into, changes.resumed_at(next.first) else return)
  } else {
    timers.touch(merge.into, changes)
  }
}

// A deadline can only be put off by stopping its timer, so this is the one place that does.
claim never uses Timers.stop except [Settler.stop_timer]

fn Settler.stop_timer(edit self, slot: SlotId) {
  proved require not @tree.is_pending(slot)

  @timers.stop(slot)
}

fn Settler.end_wait(edit self, slot: SlotId) {
  proved require not @tree.is_pending(slot)

  @stop_timer(slot)
  @renames.forget(slot)
  if @tree.slots.has(slot) and not @doubted.has(slot) { @tree.free_if_empty(slot) }
}

// A directory that's replaced again and again never lasts long enough for its files to go quiet. So
// when its path reaches the maximum wait, they share that deadline.
fn Settler.hurry_contents(edit self, slot: SlotId, wait: Wait) {
  proved require @timers.wait_of(slot) == wait
  claim every time: Int {
    if (old @timers).have_started_by(time) { @timers.have_started_by(time) }
  }

  id = @tree.slot(slot).live else return
  node = @tree.node(id)
  if node.reported is none
      and node.changed_since is some(created)
      and @now < created + @timers.quiet {
    for _, child in node.children { @timers.touch(child, wait) }
  }
}

// When a slot will have gone quiet, along with the other end of each move into or out of it.
fn Settler.quiet_at(self, slot: SlotId) -> Int {
  var time = @path_quiet_at(slot)
  if @tree.slot(slot).live == @tree.slot(slot).reported { return time }
  if @tree.slot(slot).live is some(node) and @tree.node(node).reported is some(source) {
    time = max(time, @path_quiet_at(source))
  }

  // What has gone missing is deleted on time, with no wait for a listing that might find it.
  if @tree.slot(slot).reported is some(node)
      and @tree.node(node).live is some(destination)
      and not @tree.is_missing(destination) {
    time = max(time, @path_quiet_at(destination))
  }

  time
}

// When a slot's path will have gone quiet. That includes each directory above it that came or went.
fn Settler.path_quiet_at(self, slot: SlotId) -> Int {
  var time: Int = @links_quiet_at(slot) else 0
  var next: SlotId? = slot
  while next is some(at) {
    // The picture may be wrong until the listing comes, so only the maximum wait ends this one.
    if @awaits_listing(at) { return @now + max(@timers.quiet, 1) }

    is_changing = at == slot or @tree.slot(at).live != @tree.slot(at).reported
    if is_changing and @timers.wait_of(at) is some(wait) {
      time = max(time, @timers.quiet_at(wait))
    }

    next = @tree.slot_above(at)
  }

  time
}
