// Asks for a listing wherever the picture may be wrong, and mends the picture from it.

part of settler

// Notes that the picture may be wrong in this slot, or anywhere below it.
fn Settler.doubt(edit self, slot: SlotId) {
  claim @timers.keeps_running(old @timers) and identical(@tree.slots, old @tree.slots)

  @touch(slot)
  @recall_overwritten(slot)
  @doubted.add(slot)
  @renames.note_doubt()
  @needs_poll = true
}

fn Settler.is_within_doubt(self, slot: SlotId) -> Bool { @tree.is_within_any(slot, @doubted) }

// A doubted slot that has left the tree has no path to list.
fn Settler.awaits_listing(self, slot: SlotId) -> Bool {
  @doubted.has(slot) and not @tree.is_in_deleted_directory(slot) and not @tree.is_in_transit(slot)
}

// Each poll asks again for the listings that haven't come. One covers all that's below its path.
fn Settler.request_rescans(edit self, edit plan: Plan) {
  proved require plan.leads_to(@tree)
  claim plan.leads_to(@tree)

  @doubted.retain(slot => @tree.slots.has(slot) and not @tree.is_in_deleted_directory(slot))
  if @doubted.is_empty() { @renames.forget_unplaced() }  // No listing is left to show them.
  for slot in @doubted {
    is_covered = @tree.slot_above(slot) is some(above) and @is_within_doubt(above)
    if @awaits_listing(slot) and not is_covered { plan.rescan(@tree, slot) }
  }
}

// What a listing has shown, as it's compared with the live tree.
type Findings {
  listed: Set<SlotId>,
  changed: List<NodeId> = [],  // The listed nodes that have an identity and an unreported change.
  lost: List<NodeId> = [],     // The nodes with identities that are gone from their paths.
}

// Records each difference between a listing and the live tree, as a notification would have.
fn Settler.record_listing(edit self, top_path: [u8], entries: [Entry]) {
  top = @tree.look_up(top_path)
  if not top.is_complete { return @doubt(top.slot) }

  @overlap.listed.add(top.slot)
  @needs_poll = true

  var findings = Findings { listed: Set.of([@tree.root]) }
  @record_entries(entries, edit findings)
  @record_absences(top.slot, edit findings)
  @pair_listed_moves(findings.changed, findings.lost)
  @restamp_links(findings.changed, findings.listed)
}

// An entry may give its path a new node, which then has to remember that path's last rename.
fn Settler.record_entries(edit self, entries: [Entry], edit findings: Findings) {
  sharing = listing.sharing(entries)
  var displaced = Map<NodeId, NodeId>()
  for entry in entries {
    slot = @tree.look_up(entry.path).slot
    before = @tree.slot(slot).live else @displaced_at(slot, displaced)
    node = @record_entry(slot, entry, sharing, edit findings)
    if before is some(former) { @hand_on_exchange(former, node, edit displaced) }
    @place_arrival(entry.path, node)
  }
}

// Takes out what wasn't listed at or below `top`. Nothing there is in doubt any more.
fn Settler.record_absences(edit self, top: SlotId, edit findings: Findings) {
  var unvisited: List<SlotId> = [top]
  while unvisited.pop() is some(slot) {
    @doubted.swap_remove(slot)
    if findings.listed.has(slot) {
      node = @tree.slot(slot).live else panic("each entry was just recorded")
      for _, child in @tree.node(node).children { unvisited.push(child) }
    } else if @tree.slot(slot).live is not none or @timers.wait_of(slot) is none {
      @touch(slot)  // If it's empty already, this timer frees it.
      @lose(slot, edit findings.lost)
    }
  }
}

// Whether a slot holds something other than what's listed there, whatever their stamps.
fn Settler.holds_another(self, slot: SlotId, entry: Entry, sharing: Map<u64, Bool>) -> Bool {
  node = @tree.slot(slot).live else return false
  @tree.node(node).kind != entry.kind or match (@tree.identities.of(node), identity_of(entry)) {
    (some(known), some(listed)) => known != listed
    // With only one identity to go by, it's another if that identity is also somewhere else.
    (some(known), none) => sharing.has(known.number)
    (none, some(listed)) => @tree.node(node).reported is not none
      and @tree.identities.can_move(listed)
      and not sharing[listed.number]
    (none, none) => false
  }
}

// Returns the node that the slot then has.
fn Settler.record_entry(
  edit self,
  slot: SlotId,
  entry: Entry,
  sharing: Map<u64, Bool>,
  edit findings: Findings,
) -> NodeId {
  // A directory that's listed twice has to keep what was listed in it, whatever its identity.
  is_first = findings.listed.add(slot)
  if (is_first or entry.kind == :file) and @holds_another(slot, entry, sharing) {
    @touch(slot)
    @lose(slot, edit findings.lost)
  }

  is_unchanged = @tree.slot(slot).live is some(known)
    and @tree.node(known).kind == entry.kind
    and @tree.node(known).stamp == entry.stamp
  if not is_unchanged {
    @note_new_stamp(slot)
    @touch(slot)
    @tree.set_stamp(@write(slot, entry.kind), entry.stamp)
  }

  node = @tree.slot(slot).live else panic("the entry was just recorded")
  match identity_of(entry) {
    some(identity) =>
      @tree.learn_identity(node, identity, is_listed_as_shared: sharing[identity.number])
    none => @tree.forget_identity(node)
  }

  if entry.identity != 0 and @tree.node(node).changed_since is not none {
    findings.changed.push(node)
  }

  node
}
