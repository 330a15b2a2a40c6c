// Applies notifications to the live tree, and starts the timers of the paths that they change.

part of settler

fn Settler.occupant(self, slot: SlotId) -> Occupant? {
  node = try @tree.slot(slot).live
  Occupant { node, identity: @tree.identities.of(node) }
}

fn Settler.record(edit self, notification: Notification) {
  @trace_before(notification)
  Lookup { slot, is_complete } = @tree.look_up(notification.path)

  // A notification that doesn't fit the picture shows that others were missed.
  if not is_complete {
    @note_unplaced(notification)
    return @doubt(slot)
  }

  @touch(slot)
  match notification.event {
    :created => {
      node = @write(slot, notification.kind)
      @write_links(@tree.identities.of(node))
    }
    :modified => match @tree.slot(slot).live {
      some(node) => @record_write(node)
      none => {
        @doubt(slot)
        @renames.note_stray_write(slot)

        // A write that races with a rename may be notified late, under the old name.
        if @renames.histories.get(slot)?.last_to_leave is some(left) {
          @copy_again(left.node)
          @write_links(left.identity)
        }
      }
    }
    :deleted => @record_deletion(slot)
    :moved_from => @depart(slot, notification.cookie)
    :moved_to => @arrive(slot, notification.kind, notification.cookie)
    :lost => {
      @note_loss(slot)
      @doubt(slot)
    }
  }
}

// Pairs what's in transit before a first half takes its place, or before its second half overwrites
// the other end that a listing has shown.
fn Settler.trace_before(edit self, notification: Notification) {
  if @renames.untraced.is_empty() or notification.event is not (:moved_from | :moved_to) { return }
  transit = @tree.find_transit_slot(notification.cookie) else return
  if notification.event == :moved_to {
    slot = @tree.look_up(notification.path).slot
    if not @has_arrived(transit, slot, notification.kind) { return }
  }

  @trace_departure(transit)
}

// Whether a listing has shown the subject of a rename in this slot. A receipt may give its identity
// to what the rename overwrites, and says nothing of a directory's contents.
fn Settler.has_arrived(self, transit: SlotId, slot: SlotId, kind: Kind) -> Bool {
  @renames.departures.get(transit)?.identity is some(identity)
    and identity.kind == kind
    and @occupant(slot) is some(occupant)
    and occupant.identity == identity
    and not @has_receipt(occupant.node)
}

fn Settler.new_wait(self) -> Wait { Wait { first: @now, last: @now } }

// Notes that a slot is about to change.
fn Settler.touch(edit self, slot: SlotId) {
  claim @timers.wait_of(slot) is not none
  claim every other: SlotId {
    other == slot or @timers.wait_of(other) == (old @timers).wait_of(other)
  }

  var changes = @new_wait()
  if @tree.is_empty(slot) and @timers.wait_of(slot) is some(wait) {
    match wait.resumed_at(@now) {
      some(resumed) => changes = resumed
      none => @stop_timer(slot)  // After short-lived files, the next one gets a wait of its own.
    }
  }

  @timers.touch(slot, changes)
}

// Records that a slot has a file or a directory with new contents.
fn Settler.write(edit self, slot: SlotId, kind: Kind) -> NodeId {
  proved require @timers.wait_of(slot) is not none

  if @tree.slot(slot).live is some(node) and @tree.node(node).kind == kind {
    @tree.mark_changed(node, @now)
    return node
  }

  @tree.delete(slot)
  @tree.create(slot, kind, @now)
}

// Has a node copied from wherever it is now, unless it's been deleted.
fn Settler.copy_again(edit self, node: NodeId) {
  slot = @tree.nodes.get(node)?.live else return
  @touch(slot)
  @tree.mark_changed(node, @now)
}

fn Settler.depart(edit self, slot: SlotId, cookie: u64) {
  proved require @timers.wait_of(slot) is not none

  transit = @tree.transit_slot(cookie)
  @suspect_exchange(slot)

  // A listing may already show what came after this rename, and then it's the wrong thing to move.
  is_doubted = @is_within_doubt(slot) or @tree.is_within_any(slot, @overlap.listed)
  leaving = @occupant(slot)
  overwrite = leaving.map(occupant => @tree.node(occupant.node).overwrite) else none
  @renames.depart(cookie, transit, slot, leaving, overwrite, is_doubted)
  if @tree.identities.has_newcomers() { @renames.trace_later(transit) }
  @note_move(slot)
  @touch(transit)
  @tree.move(slot, transit)
}

fn Settler.arrive(edit self, slot: SlotId, kind: Kind, cookie: u64) {
  proved require @timers.wait_of(slot) is not none
  proved require @tree.slots.has(slot) and not @tree.is_transit_slot(slot)

  transit = @tree.transit_slot(cookie)
  origin = @origin_if_overwriting(transit, slot)
  @recognize_exchange(transit, slot)
  may_overlap_copy = @may_overlap_copy(transit, slot, cookie)
  overwrites = @tree.slot(transit).live is not none or not @has_arrived(transit, slot, kind)
  if may_overlap_copy and overwrites { @distrust_copies(slot) }
  node = @move_in(transit, slot, kind)
  @tree.set_overwrite(node, origin.map(from => Overwrite { origin: from, may_overlap_copy }))
  @end_wait(transit)
  @trace_back(node, @new_wait())  // Its other end may have left while it was in transit.
}

// Fills a slot with what's in transit, or else with something from outside the tree.
fn Settler.move_in(edit self, transit: SlotId, slot: SlotId, kind: Kind) -> NodeId {
  proved require @timers.wait_of(slot) is not none
  proved require @tree.slots.has(transit) and @tree.is_transit_slot(transit) and transit != slot
  claim not @tree.is_pending(transit)

  if @tree.slot(transit).live is some(node) and @tree.node(node).kind == kind {
    // A write that races with a rename may be notified early, under the new name. If that was
    // empty, its rescan will show the write, but only while this link lasts.
    may_be_written = match @tree.slot(slot).live {
      some(occupant) => @tree.node(occupant).changed_since is not none
      none => @renames.histories.get(slot)?.has_stray_write == true
        and not @tree.identities.is_alone(node)
    }

    if may_be_written { @record_write(node) }

    @forget_overwritten(slot)
    @tree.move(transit, slot)

    if @renames.is_doubtful(@renames.departures[transit]) { @doubt(slot) }

    // A poll between the two halves had no path to give for a doubted slot in this directory.
    if kind == :directory and not @doubted.is_empty() { @needs_poll = true }

    // Renaming a file doesn't put off the report of what was written to it.
    if @tree.node(node).changed_since is some(first) {
      @timers.touch(slot, Wait { first, last: @now })
    }

    return node
  }

  @tree.delete(transit)
  if @has_arrived(transit, slot, kind) and @tree.slot(slot).live is some(listed) {
    // What the rename overwrote may only have had the same identity. If that was a directory, it
    // was empty, and the deletions that emptied it may have been notified since the listing.
    children = @tree.node(listed).children
    is_emptied = kind == :directory
      and (children.is_empty() or children.any((_, child) => @tree.slot(child).live is none))
    if @renames.departures[transit].paired_with != listed
        or is_emptied
        or @renames.is_doubtful(@renames.departures[transit]) {
      @doubt(slot)
    }

    return listed
  }

  @replace_by_rename(transit, slot, kind)
}

// Fills a slot for a second half that has nothing in transit.
fn Settler.replace_by_rename(edit self, transit: SlotId, slot: SlotId, kind: Kind) -> NodeId {
  proved require @timers.wait_of(slot) is not none
  claim @tree.adds_pending(old @tree, [slot])

  // If the first half found nothing to take, a listing may have shown the whole rename already.
  may_be_listed = @renames.departures.has(transit) and @occupant(slot)?.identity is not none
  @forget_overwritten(slot)
  @tree.delete(slot)
  node = @tree.create(slot, kind, @now)
  if may_be_listed { @doubt(slot) }

  // What left was paired with a path that must be another link to it.
  if @renames.departures.get(transit)?.identity is some(identity) and identity.kind == kind {
    @tree.learn_identity(node, identity, false)
    if @renames.is_doubtful(@renames.departures[transit]) { @doubt(slot) }
  }

  if kind == :directory { @doubt(slot) }  // No notification says what it holds.
  node
}
