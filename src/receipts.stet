// A receipt says what the daemon copied for an instruction of the last poll. Notifications and
// listings may have come in between, and those are newer than the receipt.

part of settler

type Receipt { stamp: u64, identity: Identity? }

// The node that the last poll had copied at an entry's path. Only a poll changes the reported
// tree's paths, so it's still there, wherever the live tree has it by now.
fn Settler.find_copy(edit self, entry: Entry) -> NodeId? {
  node = try @tree.find_reported(entry.path)
  if @overlap.expected.is_empty() { @overlap.expected = Set.of(@overlap.copied) }
  if @overlap.expected.has(node) and @tree.node(node).kind == entry.kind { node } else { none }
}

fn Settler.record_receipt(edit self, node: NodeId, entry: Entry) {
  receipt = Receipt { stamp: entry.stamp, identity: identity_of(entry) }
  @overlap.receipts[node] = receipt

  if @tree.node(node).changed_since is none { @tree.set_stamp(node, receipt.stamp) }
  if receipt.identity != @tree.identities.of(node) { @identify_copy(node, receipt.identity) }
}

fn Settler.identify_copy(edit self, node: NodeId, given: Identity?) {
  identity = given else return @tree.forget_identity(node)
  if @tree.node(node).live is none { return }  // The disk may reuse its identity.
  @tree.learn_identity(node, identity, false)
}
