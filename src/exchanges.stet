// Linux reports an atomic exchange of two paths as a rename over one and a rename back, which would
// leave one of them deleted. Only a listing can tell the two apart. Any number of polls may come
// between the renames, so a node remembers the first until it's renamed again.

part of settler

// What to remember of a rename that's about to end. A doubted path may have held something unknown.
fn Settler.overwrite_at(
  self,
  slot: SlotId,
  departure: Departure?,
  may_overlap_copy: Bool,
) -> Overwrite? {
  if @tree.slot(slot).live is none and not @is_within_doubt(slot) { return none }
  Overwrite { origin: @tree.origin_at(departure?.source), may_overlap_copy }
}

// Remembers a second half that's notified below an unknown directory, and so has no node yet.
fn Settler.note_unplaced_arrival(edit self, at: [u8], cookie: u64) {
  source = @tree.find_transit_slot(cookie).map(slot => @renames.departures.get(slot)?.source)
  @renames.arrive_unplaced(cookie, at, @tree.origin_at(source else none))
}

// Has the node that a listing shows at such a path remember its rename, as if it had been known.
fn Settler.place_arrival(edit self, at: [u8], node: NodeId) {
  origin = @renames.take_unplaced_arrival(at) else return
  if @tree.node(node).overwrite is not none { return }  // That's from a later rename.

  // Nothing has counted the copies since that rename, and this listing may itself have come in the
  // middle of an exchange. So the rename back has to distrust what was copied here.
  @tree.set_overwrite(node, Overwrite { origin, may_overlap_copy: true })
}

// Notes a first half that may be of a rename back.
fn Settler.suspect_exchange(edit self, source: SlotId) {
  claim @timers.keeps_running(old @timers) and identical(@tree.slots, old @tree.slots)

  node = @tree.slot(source).live else return

  // A listing may have just made up for a first rename that was lost.
  if @tree.is_within_any(source, @overlap.listed) { return @doubt(source) }
  match @tree.node(node).overwrite?.origin {
    some(:unknown) => @doubt(source)  // No second half could clear it.
    some(_) => @renames.suspect(source)
    none => {}
  }
}

// Its second half shows whether it is one.
fn Settler.recognize_exchange(edit self, departure: Departure, destination: SlotId) {
  claim every slot: SlotId {
    if (old @timers).wait_of(slot) is not none { @timers.wait_of(slot) is not none }
  }

  source = departure.source
  @renames.stop_suspecting(source)
  if @is_rename_back(departure, destination) and @tree.slots.has(source) {
    @doubt(source)
    @doubt(destination)
  }
}

// Whether a rename ends at the path that its subject last came from, when it overwrote something.
fn Settler.is_rename_back(self, departure: Departure, slot: SlotId) -> Bool {
  some(:entry(known, name)) = departure.overwrite?.origin else return false
  if name != @tree.slot(slot).name { return false }
  directory = known else return true

  // With identities, a listing may since have put a new node in place of that directory's.
  may_be_displaced = not @tree.identities.is_empty()
    and (not @tree.nodes.has(directory) or @tree.has_left(directory))
  @tree.slot(slot).parent == directory or may_be_displaced
}

// If a listing has put a new node at a path because of an identity, the first rename of an exchange
// is still remembered there. `displaced` has the old node for each such new one.
fn Settler.hand_on_exchange(
  edit self,
  former: NodeId,
  node: NodeId,
  edit displaced: Map<NodeId, NodeId>,
) {
  if node == former or @tree.nodes.get(former)?.kind != @tree.node(node).kind { return }
  displaced[node] = former
  @tree.set_overwrite(node, @tree.node(former).overwrite)
}

// What was at a slot's path, if the listing has displaced its directory.
fn Settler.displaced_at(self, slot: SlotId, displaced: Map<NodeId, NodeId>) -> NodeId? {
  directory = try displaced.get(try @tree.slot(slot).parent)
  @tree.slot(try @tree.node(directory).children.get(@tree.slot(slot).name)).live
}

// What a rename overwrites is deleted, so the disk may reuse its identity.
fn Settler.forget_overwritten(edit self, slot: SlotId) {
  claim identical(@timers, old @timers)
  claim identical(@tree.slots, old @tree.slots) and identical(@tree.nodes, old @tree.nodes)

  occupant = @occupant(slot) else return
  if occupant.identity is none or @tree.node(occupant.node).reported is none { return }
  if @is_within_doubt(slot) { return }  // It may have moved away first.
  @renames.note_overwritten(slot, occupant)
  @tree.forget_identity(occupant.node)
}

// But if the path is then doubted, it may not have been overwritten after all.
fn Settler.recall_overwritten(edit self, slot: SlotId) {
  claim identical(@timers, old @timers)
  claim identical(@tree.slots, old @tree.slots) and identical(@tree.nodes, old @tree.nodes)

  Occupant { node, identity } = @renames.take_overwritten(slot) else return
  if identity is some(known) and @tree.nodes.has(node) { @tree.learn_identity(node, known) }
}

// Whether a copy may have been made since the first half of a rename that's about to end.
fn Settler.may_overlap_copy(self, departure: Departure?, destination: SlotId, cookie: u64) -> Bool {
  match departure {
    some(first_half) => @renames.may_overlap_copy(first_half)
    // Its first half may have been given up on, unless a loss explains why it's unknown.
    none => @renames.is_latest(cookie) or not @is_within_doubt(destination)
  }
}

// An exchange is over on the disk before its first half is notified. So what a later half seems to
// overwrite may by then have been copied from the wrong file, and no stamp vouches for that copy.
fn Settler.distrust_copies(edit self, slot: SlotId) {
  claim identical(@timers, old @timers) and identical(@tree.slots, old @tree.slots)

  identified = @tree.identified_within(slot)
  for node in identified { @tree.set_stamp(node, none) }
}
