// Asks for a listing wherever the picture may be wrong, and mends the picture from it.

part of settler

// Notes that the picture may be wrong in this slot, or anywhere below it.
fn Settler.doubt(edit self, slot: SlotId) {
  @touch(slot)
  @doubted.add(slot)
  @doubts_raised += 1
  @needs_poll = true
}

fn Settler.is_within_doubt(self, slot: SlotId) -> Bool { @tree.is_within_any(slot, @doubted) }

// A doubted slot that has left the tree has no path to list.
fn Settler.awaits_listing(self, slot: SlotId) -> Bool {
  @doubted.has(slot) and not @tree.is_in_deleted_directory(slot) and not @tree.is_in_transit(slot)
}

// Each poll asks again for the listings that haven't come. One covers all that's below its path.
fn Settler.request_rescans(edit self, edit plan: Plan) {
  proved require plan.leads_to(@tree)
  claim plan.leads_to(@tree)

  @doubted.retain(slot => @tree.slots.has(slot) and not @tree.is_in_deleted_directory(slot))
  for slot in @doubted {
    is_covered = @tree.slot_above(slot) is some(above) and @is_within_doubt(above)
    if @awaits_listing(slot) and not is_covered { plan.rescan(@tree, slot) }
  }
}

// Records each difference between a listing and the live tree, as a notification would have.
fn Settler.record_listing(edit self, top_path: [u8], entries: [Entry]) {
  top = @tree.look_up(top_path)
  if not top.is_complete { return @doubt(top.slot) }

  @overlap.listed.add(top.slot)
  @needs_poll = true

  var listed = Set.of([@tree.root]), stamps = Map<Identity, u64>()
  for entry in entries {
    slot = @tree.look_up(entry.path).slot
    listed.add(slot)
    if @record_entry(slot, entry) and identity_of(entry) is some(identity) {
      stamps[identity] = entry.stamp
    }
  }

  var unvisited: List<SlotId> = [top.slot]
  while unvisited.pop() is some(slot) {
    @doubted.swap_remove(slot)
    if listed.has(slot) {
      node = @tree.slot(slot).live else panic("each entry was just recorded")
      for _, child in @tree.node(node).children { unvisited.push(child) }
    } else if @tree.slot(slot).live is not none or @timers.wait_of(slot) is none {
      @touch(slot)  // If it's empty already, this timer frees it.
      @tree.delete(slot)
    }
  }

  @restamp_links(stamps, listed)
}

// Returns whether the entry shows a change.
fn Settler.record_entry(edit self, slot: SlotId, entry: Entry) -> Bool {
  is_unchanged = @tree.slot(slot).live is some(known)
    and @tree.node(known).kind == entry.kind
    and @tree.node(known).stamp == entry.stamp
  if not is_unchanged {
    @touch(slot)
    @tree.set_stamp(@write(slot, entry.kind), entry.stamp)
  }

  node = @tree.slot(slot).live else panic("the entry was just recorded")
  match identity_of(entry) {
    some(identity) => @tree.learn_identity(node, identity)
    none => @tree.forget_identity(node)
  }

  not is_unchanged
}
