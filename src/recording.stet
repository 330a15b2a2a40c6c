// Applies notifications to the live tree, and starts the timers of the paths that they change.

part of settler

fn Settler.occupant(self, slot: SlotId) -> Occupant? {
  node = try @tree.slot(slot).live
  Occupant { node, identity: @tree.identities.of(node) }
}

fn Settler.record(edit self, notification: Notification) {
  Notification { event, path: at, kind, cookie } = notification
  match event {
    :created => if @place(at) is some(slot) { @record_creation(slot, kind) }
    :modified => if @place(at) is some(slot) { @record_modification(slot) }
    :deleted => if @place(at) is some(slot) { @record_deletion(slot) }
    :moved_from => @record_first_half(at, cookie)
    :moved_to => @record_second_half(at, kind, cookie)
    :lost => if @place(at) is some(slot) {
      @note_loss(slot)
      @doubt(slot)
    }
  }
}

// Returns the slot that a notification is about to change. It's none for a path below an unknown
// directory, which shows that other notifications were missed.
fn Settler.place(edit self, at: [u8]) -> SlotId? {
  claim if result is some(slot) {
    @timers.wait_of(slot) is not none and @tree.slots.has(slot) and not @tree.is_transit_slot(slot)
  }

  Lookup { slot, is_complete } = @tree.look_up(at)
  if not is_complete {
    @doubt(slot)
    return none
  }

  @touch(slot)
  slot
}

fn Settler.record_creation(edit self, slot: SlotId, kind: Kind) {
  proved require @timers.wait_of(slot) is not none

  node = @write(slot, kind)
  @write_links(@tree.identities.of(node))
}

fn Settler.record_modification(edit self, slot: SlotId) {
  proved require @timers.wait_of(slot) is not none

  if @tree.slot(slot).live is some(node) { return @record_write(node) }
  @doubt(slot)
  @renames.note_stray_write(slot)

  // A write that races with a rename may be notified late, under the old name.
  if @renames.last_to_leave(slot) is some(left) {
    @copy_again(left.node)
    @write_links(left.identity)
  }
}

fn Settler.new_wait(self) -> Wait { Wait { first: @now, last: @now } }

// Notes that a slot is about to change.
fn Settler.touch(edit self, slot: SlotId) {
  claim @timers.wait_of(slot) is not none
  claim every other: SlotId {
    other == slot or @timers.wait_of(other) == (old @timers).wait_of(other)
  }

  var changes = @new_wait()
  if @tree.is_empty(slot) and @timers.wait_of(slot) is some(wait) {
    match wait.resumed_at(@now) {
      some(resumed) => changes = resumed
      none => @stop_timer(slot)  // After short-lived files, the next one gets a wait of its own.
    }
  }

  @timers.touch(slot, changes)
}

// Records that a slot has a file or a directory with new contents.
fn Settler.write(edit self, slot: SlotId, kind: Kind) -> NodeId {
  proved require @timers.wait_of(slot) is not none

  if @tree.slot(slot).live is some(node) and @tree.node(node).kind == kind {
    @tree.mark_changed(node, @now)
    return node
  }

  @tree.delete(slot)
  @tree.create(slot, kind, @now)
}

// Has a node copied from wherever it is now, unless it's been deleted.
fn Settler.copy_again(edit self, node: NodeId) {
  slot = @tree.nodes.get(node)?.live else return
  @touch(slot)
  @tree.mark_changed(node, @now)
}

fn Settler.record_first_half(edit self, at: [u8], cookie: u64) {
  // It takes the place of an earlier one with its cookie, which is paired while it still can be.
  if not @renames.untraced.is_empty() and @tree.find_transit_slot(cookie) is some(earlier) {
    @trace_departure(earlier)
  }

  slot = @place(at) else return @renames.depart_unplaced(cookie, path.last_name(at))
  transit = @tree.transit_slot(cookie)
  @suspect_exchange(slot)

  // A listing may already show what came after this rename, and then it's the wrong thing to move.
  is_doubted = @is_within_doubt(slot) or @tree.is_within_any(slot, @overlap.listed)
  leaving = @occupant(slot)
  overwrite = leaving.map(occupant => @tree.node(occupant.node).overwrite) else none
  @renames.depart(cookie, transit, slot, leaving, overwrite, is_doubted)
  if @tree.identities.has_newcomers() { @renames.trace_later(transit) }
  @note_move(slot)
  @touch(transit)
  @tree.move(slot, transit)
}
