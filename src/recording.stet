// Applies notifications to the live tree, and starts the timers of the paths that they change.

part of settler

fn Settler.record(edit self, notification: Notification) {
  found = @tree.look_up(notification.path)
  @touch(found.slot)
  if not found.is_complete { return }
  match notification.event {
    :created | :modified => @write(found.slot, notification.kind)
    :deleted => @tree.delete(found.slot)
    :moved_from => @depart(found.slot, notification.cookie)
    :moved_to => @arrive(found.slot, notification.kind, notification.cookie)
  }
}

// Notes that a slot is about to change.
fn Settler.touch(edit self, slot: SlotId) {
  if @tree.is_empty(slot) and @timers.wait_of(slot) is some(wait) and was_short_lived(wait, @now) {
    @timers.stop(slot)
  }

  @timers.touch(slot, Wait { first: @now, last: @now })
}

// Whether an unreported path has been gone for longer than it was there, as a lock or a temporary
// file is. The next file there then gets a wait of its own. A path that's only briefly missing, as
// during a save, is one file that keeps changing.
fn was_short_lived(wait: Wait, now: Millis) -> Bool { now - wait.last > wait.last - wait.first }

// Records that a slot has a file or a directory with new contents.
fn Settler.write(edit self, slot: SlotId, kind: Kind) {
  if @tree.slot(slot).live is some(node) and @tree.node(node).kind == kind {
    @tree.mark_changed(node, @now)
  } else {
    @tree.delete(slot)
    _ = @tree.create(slot, kind, @now)
  }
}

fn Settler.depart(edit self, slot: SlotId, cookie: u64) {
  transit = @tree.transit_slot(cookie)
  @tree.move(slot, transit)
  @touch(transit)
}

fn Settler.arrive(edit self, slot: SlotId, kind: Kind, cookie: u64) {
  transit = @tree.transit_slot(cookie)
  if @tree.slot(transit).live is some(node) {
    @tree.move(transit, slot)

    // Renaming a file doesn't put off the report of what was written to it.
    if @tree.node(node).changed_since is some(first) {
      @timers.touch(slot, Wait { first, last: @now })
    }
  } else {
    @tree.delete(slot)
    @write(slot, kind)
  }

  @timers.stop(transit)
  @tree.free_if_empty(transit)
}
