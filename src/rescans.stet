// Asks for a listing wherever the picture may be wrong, and mends the picture from it.

part of settler

// Notes that the picture may be wrong in this slot, or anywhere below it.
fn Settler.doubt(edit self, slot: SlotId) {
  claim @timers.keeps_running(old @timers) and identical(@tree.slots, old @tree.slots)

  @touch(slot)
  @recall_overwritten(slot)
  @doubted.add(slot)
  @renames.note_doubt()
  @needs_poll = true
}

fn Settler.is_within_doubt(self, slot: SlotId) -> Bool { @tree.is_within_any(slot, @doubted) }

// A doubted slot that has left the tree has no path to list.
fn Settler.awaits_listing(self, slot: SlotId) -> Bool {
  @doubted.has(slot) and not @tree.is_in_deleted_directory(slot) and not @tree.is_in_transit(slot)
}

// Each poll asks again for the listings that haven't come. One covers all that's below its path.
fn Settler.request_rescans(edit self, edit plan: Plan) {
  proved require plan.leads_to(@tree)
  claim plan.leads_to(@tree)

  @doubted.retain(slot => @tree.slots.has(slot) and not @tree.is_in_deleted_directory(slot))
  if @doubted.is_empty() { @renames.forget_unplaced() }  // No listing is left to show them.
  for slot in @doubted {
    is_covered = @tree.slot_above(slot) is some(above) and @is_within_doubt(above)
    if @awaits_listing(slot) and not is_covered { plan.rescan(@tree, slot) }
  }
}

// Records each difference between a listing and the live tree, as a notification would have.
fn Settler.record_listing(edit self, top_path: [u8], entries: [Entry]) {
  top = @tree.look_up(top_path)
  if not top.is_complete { return @doubt(top.slot) }

  @overlap.listed.add(top.slot)
  @needs_poll = true

  sharing = listing.sharing(entries)
  var listed = Set.of([@tree.root]), changed = List<NodeId>(), lost = List<NodeId>()
  var displaced = Map<NodeId, NodeId>()
  for entry in entries {
    slot = @tree.look_up(entry.path).slot
    before = @tree.slot(slot).live else @displaced_at(slot, displaced)

    // A directory that's listed twice has to keep what was listed in it, whatever its identity.
    is_first = listed.add(slot)
    if (is_first or entry.kind == :file) and @holds_another(slot, entry, sharing) {
      @touch(slot)
      @lose(slot, edit lost)
    }

    @record_entry(slot, entry, sharing, edit changed)
    if before is some(former) { @hand_on_exchange(former, slot, edit displaced) }
    @place_arrival(entry.path, slot)
  }

  var unvisited: List<SlotId> = [top.slot]
  while unvisited.pop() is some(slot) {
    @doubted.swap_remove(slot)
    if listed.has(slot) {
      node = @tree.slot(slot).live else panic("each entry was just recorded")
      for _, child in @tree.node(node).children { unvisited.push(child) }
    } else if @tree.slot(slot).live is not none or @timers.wait_of(slot) is none {
      @touch(slot)  // If it's empty already, this timer frees it.
      @lose(slot, edit lost)
    }
  }

  found = changed + lost.filter_map(node => @tree.identities.later(node))
  for node in changed { @confirm_departure(node) }
  for node in found { @trace_back(node, @new_wait()) }
  @restamp_links(changed, listed)
}

// If a listed node is what a first half took, its second half needs no other listing.
fn Settler.confirm_departure(edit self, node: NodeId) {
  if @tree.node(node).reported is not none { return }  // The two won't be paired.
  transit = @tree.node(@tree.identities.earlier(node) else return).live else return
  @renames.confirm(transit)
}

// Whether a slot holds something other than what's listed there, whatever their stamps.
fn Settler.holds_another(self, slot: SlotId, entry: Entry, sharing: Map<u64, Bool>) -> Bool {
  node = @tree.slot(slot).live else return false
  @tree.node(node).kind != entry.kind or match (@tree.identities.of(node), identity_of(entry)) {
    (some(known), some(listed)) => known != listed
    // With only one identity to go by, it's another if that identity is also somewhere else.
    (some(known), none) => sharing.has(known.number)
    (none, some(listed)) => @tree.node(node).reported is not none
      and @tree.identities.can_move(listed)
      and not sharing[listed.number]
    (none, none) => false
  }
}

// If the entry has an identity and an unreported change, its node is added to `changed`.
fn Settler.record_entry(
  edit self,
  slot: SlotId,
  entry: Entry,
  sharing: Map<u64, Bool>,
  edit changed: List<NodeId>,
) {
  is_unchanged = @tree.slot(slot).live is some(known)
    and @tree.node(known).kind == entry.kind
    and @tree.node(known).stamp == entry.stamp
  if not is_unchanged {
    @note_new_stamp(slot)
    @touch(slot)
    @tree.set_stamp(@write(slot, entry.kind), entry.stamp)
  }

  node = @tree.slot(slot).live else panic("the entry was just recorded")
  match identity_of(entry) {
    some(identity) => @tree.learn_identity(node, identity, sharing[identity.number])
    none => @tree.forget_identity(node)
  }

  if entry.identity != 0 and @tree.node(node).changed_since is not none { changed.push(node) }
}
