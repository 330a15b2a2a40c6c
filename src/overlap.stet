// The disk goes on changing while the daemon copies and lists it, so a path may by then hold
// another file, or none. If that's because of a rename, nothing else would ask for the work again.
// The notifications that could have overlapped it are those that come before the next poll.

part of settler

// What the daemon has read from the disk since the last poll began, and what has moved since.
type Overlap {
  copied: Copies = Copies([]),
  had_identities: Bool = false,  // Whether any were known at that poll.
  listed: Set<SlotId> = Set(),
  moved: Set<NodeId> = Set(),
  lost: Set<NodeId> = Set(),  // Anything at or below these may have moved unseen.
  receipts: Map<NodeId, Receipt> = Map(),
  restamped: Set<NodeId> = Set(),  // Each counts as changed only because of a listing's stamp.
  passed_on: Map<Identity, LinkChange> = Map(),  // The latest of each, since the copies.
}

fn Overlap.is_empty(self) -> Bool { @copied.is_empty() and @listed.is_empty() }

fn Overlap.is_undisturbed(self) -> Bool { @moved.is_empty() and @lost.is_empty() }

// Whether a move that a listing shows may have got in the way of a node's copy. If no identities
// were known at the poll, it takes an earlier listing that showed the node in place, or a receipt,
// to find a move at all.
fn Overlap.may_have_miscopied(edit self, node: NodeId) -> Bool {
  @receipts.has(node) or (@had_identities and @copied.has(node))
}

// Notes what a poll has the daemon copy.
fn Settler.note_copies(edit self, copied: [NodeId]) {
  @overlap.copied = Copies(copied)
  @overlap.had_identities = not @tree.identities.is_empty()
  @renames.note_copies(copied.size)
  for node in copied {
    @tree.note_copy(node)

    // It may have moved already, and the listing mustn't then take a stand-in for the file.
    if @tree.nodes.get(node)?.live is some(slot) and @is_within_doubt(slot) {
      @tree.set_stamp(node, none)
    }
  }
}

// Notes that what's in a slot has moved, or may have.
fn Settler.note_move(edit self, slot: SlotId) {
  if not @overlap.is_empty() and @tree.slot(slot).live is some(node) { @overlap.moved.add(node) }
}

fn Settler.note_loss(edit self, slot: SlotId) {
  if not @overlap.is_empty() and @tree.slot(slot).live is some(node) { @overlap.lost.add(node) }
}

fn Settler.live_slots(self, nodes: Set<NodeId>) -> Set<SlotId> {
  Set.of(nodes.filter_map(node => @tree.nodes.get(node)?.live))
}

// Asks again for each copy and listing whose path moved while it may have been under way.
fn Settler.redo_overlapped_work(edit self) {
  claim if (old @overlap).is_undisturbed() { identical(@timers, old @timers) }

  work = replace(edit @overlap, Overlap {})

  // What has left the picture can't be copied again, unless a listing finds it.
  for node in work.copied.nodes {
    if @tree.nodes.has(node) and @tree.node(node).live is none { @tree.set_stamp(node, none) }
  }

  if work.is_undisturbed() { return }

  moved = @live_slots(work.moved)
  disturbed = moved.union(@live_slots(work.lost))
  for node in work.copied.nodes {
    slot = @tree.nodes.get(node)?.live else continue

    // After a loss, the rescan will show whether a receipt is of the right file.
    if @tree.is_within_any(slot, if work.receipts.has(node) { moved } else { disturbed }) {
      @copy_again(node)

      // Its receipt may be of whatever took its path.
      if work.receipts.get(node)?.replaced is some(identity) {
        @tree.learn_identity(node, identity)
      }
    }
  }

  for slot in work.listed {
    if @tree.slots.has(slot)
        and @tree.slot_above(slot) is some(above)
        and @tree.is_within_any(above, disturbed) {
      @doubt(slot)
    }
  }
}
