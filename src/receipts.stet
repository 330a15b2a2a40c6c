// A receipt says what the daemon copied for an instruction of the last poll. Notifications and
// listings may have come in between, and those are newer than the receipt.

part of settler

type Receipt { stamp: u64, identity: Identity? }

// The node that the last poll had copied at an entry's path. Only a poll changes the reported
// tree's paths, so it's still there, wherever the live tree has it by now.
fn Settler.find_copy(edit self, entry: Entry) -> NodeId? {
  node = try @tree.find_reported(entry.path)
  if @overlap.expected.is_empty() { @overlap.expected = Set.of(@overlap.copied) }
  if @overlap.expected.has(node) and @tree.node(node).kind == entry.kind { node } else { none }
}

fn Settler.record_receipt(edit self, node: NodeId, entry: Entry) {
  receipt = Receipt { stamp: entry.stamp, identity: identity_of(entry) }
  @overlap.receipts[node] = receipt

  if @tree.node(node).live is some(slot) and @tree.is_within_any(slot, @overlap.listed) {
    return @compare_with_listing(node, receipt)
  }

  if @tree.node(node).changed_since is none { @tree.set_stamp(node, receipt.stamp) }
  if receipt.identity != @tree.identities.of(node) { @identify_copy(node, receipt.identity) }
}

fn Settler.identify_copy(edit self, node: NodeId, given: Identity?) {
  identity = given else return @tree.forget_identity(node)
  if @tree.node(node).live is none { return }  // The disk may reuse its identity.
  @tree.learn_identity(node, identity, false)
}

// Notes that a listing is about to count a slot as written, though a receipt may yet explain that.
fn Settler.note_new_stamp(edit self, slot: SlotId) {
  if @overlap.copied.is_empty() { return }
  node = @tree.slot(slot).live else return
  if @tree.node(node).changed_since is none {
    @overlap.restamped.add(node)
  } else {
    @overlap.restamped.swap_remove(node)
  }
}

// A listing that got ahead of a receipt stands, and the receipt shows whether the backup has that.
fn Settler.compare_with_listing(edit self, node: NodeId, receipt: Receipt) {
  listed = @tree.identities.of(node)
  is_same = @tree.node(node).stamp == receipt.stamp
    and (listed is none or receipt.identity is none or listed == receipt.identity)
  if not is_same {
    if @tree.node(node).changed_since is none { @copy_again(node) }
  } else if @overlap.restamped.has(node) {
    @tree.report_contents(node)
  }
}
