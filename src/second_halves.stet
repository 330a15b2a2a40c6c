// Records the second half of a rename. That leads to a rescan in three ways:
// - of an unknown directory that it's notified below, as for any notification (`place`),
// - of both of its paths, if it may end an exchange (`recognize_exchange`),
// - of its own path, if the picture of what arrives may be wrong (`needs_rescan`).

part of settler

// What the picture has of a second half's subject.
type Arrival =
  // The first half took this node, and it's still in transit.
  | in_transit(NodeId)
  // A listing has already shown it at the new path, as this node.
  | listed(NodeId)
  // The first half left nothing in transit, and what's at the new path has an identity. So a
  // listing may have shown the whole rename already.
  | maybe_listed
  // It comes from outside the tree, or its first half left nothing in transit.
  | unknown

fn Settler.record_second_half(edit self, at: [u8], kind: Kind, cookie: u64) {
  listed = @pair_listed_end(at, kind, cookie)
  slot = @place(at) else return @note_unplaced_arrival(at, cookie)
  transit = @tree.transit_slot(cookie)
  departure = @renames.take_departure(transit)
  may_overlap_copy = @may_overlap_copy(departure, slot, cookie)
  overwrite = @overwrite_at(slot, departure, may_overlap_copy)
  if departure is some(first_half) { @recognize_exchange(first_half, slot) }

  arrival: Arrival = match (@tree.slot(transit).live, listed) {
    (some(node), _) if @tree.node(node).kind == kind => :in_transit(node)
    (_, some(node)) => :listed(node)
    _ if departure is not none and @occupant(slot)?.identity is not none => :maybe_listed
    else => :unknown
  }

  if may_overlap_copy and arrival is not :listed(_) { @distrust_copies(slot) }
  node = @move_in(arrival, transit, slot, kind)
  if arrival is (:maybe_listed | :unknown) and departure?.identity_as(kind) is some(identity) {
    @tree.learn_identity(node, identity)  // What left was paired with another link to it.
  }

  if @needs_rescan(arrival, departure, kind) { @doubt(slot) }
  @tree.set_overwrite(node, overwrite)
  @end_wait(transit)
  @trace_back(node, @new_wait())  // Its other end may have left while it was in transit.
}

// Whether a second half's own path has to be listed.
fn Settler.needs_rescan(self, arrival: Arrival, departure: Departure?, kind: Kind) -> Bool {
  is_doubtful = departure is some(first_half) and @renames.is_doubtful(first_half)
  match arrival {
    :in_transit(_) => is_doubtful
    // What the rename overwrote may only have had the same identity.
    :listed(node) => is_doubtful or departure?.paired_with != node or @may_be_emptied(node)
    :maybe_listed => true
    // No notification says what a directory holds.
    :unknown => kind == :directory or (is_doubtful and departure?.identity_as(kind) is not none)
  }
}

// A directory that a rename overwrites is empty, and the deletions that emptied it may have been
// notified since the listing.
fn Settler.may_be_emptied(self, node: NodeId) -> Bool {
  children = @tree.node(node).children
  @tree.node(node).kind == :directory
    and (children.is_empty() or children.any((_, child) => @tree.slot(child).live is none))
}

// Returns the node at a second half's path, if a listing has shown it to be that rename's subject.
// The two ends are then paired, before the second half can overwrite one with the other.
fn Settler.pair_listed_end(edit self, at: [u8], kind: Kind, cookie: u64) -> NodeId? {
  transit = try @tree.find_transit_slot(cookie)
  may_be_paired = @tree.slot(transit).live is none or @renames.untraced.has(transit)
  if not may_be_paired { return none }

  // A receipt may give the identity to what's overwritten, and doesn't show what a directory holds.
  identity = try @renames.departures.get(transit)?.identity_as(kind)
  occupant = try @occupant(@tree.look_up(at).slot)
  if occupant.identity != identity or @has_receipt(occupant.node) { return none }

  @trace_departure(transit)
  occupant.node
}

// Empties the slot in transit, and returns the node that the new path then has.
fn Settler.move_in(
  edit self,
  arrival: Arrival,
  transit: SlotId,
  slot: SlotId,
  kind: Kind,
) -> NodeId {
  proved require @timers.wait_of(slot) is not none
  proved require @tree.slots.has(transit) and @tree.is_transit_slot(transit) and transit != slot
  proved require if arrival is :in_transit(node) { @tree.slot(transit).live == node }
  claim not @tree.is_pending(transit)

  if arrival is :in_transit(node) {
    @end_transit(node, transit, slot)
    return node
  }

  @tree.delete(transit)  // It may hold something of the other kind.
  if arrival is :listed(node) { return node }

  @forget_overwritten(slot)
  @tree.delete(slot)
  node = @tree.create(slot, kind, @now)

  // What was listed here may be this node's other end, so it gets its identity back first.
  if arrival == :maybe_listed { @recall_overwritten(slot) }
  node
}

fn Settler.end_transit(edit self, node: NodeId, transit: SlotId, slot: SlotId) {
  proved require @timers.wait_of(slot) is not none
  proved require @tree.slots.get(transit)?.live == node
  proved require @tree.is_transit_slot(transit) and transit != slot
  claim not @tree.is_pending(transit)

  // A write that races with a rename may be notified early, under the new name. If that was empty,
  // its rescan will show the write, but only while this link lasts.
  may_be_written = match @tree.slot(slot).live {
    some(occupant) => @tree.node(occupant).changed_since is not none
    none => @renames.has_stray_write(slot) and not @tree.identities.is_alone(node)
  }

  if may_be_written { @record_write(node) }

  @forget_overwritten(slot)
  @tree.move(transit, slot)

  // A poll between the two halves had no path to give for a doubted slot in this directory.
  if @tree.node(node).kind == :directory and not @doubted.is_empty() { @needs_poll = true }

  // Renaming a file doesn't put off the report of what was written to it.
  if @tree.node(node).changed_since is some(first) {
    @timers.touch(slot, Wait { first, last: @now })
  }
}
