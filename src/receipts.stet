// A receipt says what the daemon copied for an instruction of the last poll. Notifications and
// listings may have come in between, and those are newer than the receipt.

part of settler

type Receipt {
  stamp: u64,
  identity: Identity?,
  replaced: Identity?,  // What its node had before, if that's another.
}

// The node that the last poll had copied at an entry's path. Only a poll changes the reported
// tree's paths, so it's still there, wherever the live tree has it by now.
fn Settler.find_copy(edit self, entry: Entry) -> NodeId? {
  node = try @tree.find(:reported, entry.path)
  if @overlap.copied.has(node) and @tree.node(node).kind == entry.kind { node } else { none }
}

fn Settler.has_receipt(self, node: NodeId) -> Bool {
  @overlap.receipts.has(node) or @tree.identities.has_receipt(node)
}

fn Settler.record_receipt(edit self, node: NodeId, entry: Entry) {
  identity = identity_of(entry)
  known = @overlap.receipts.get(node)?.replaced else @tree.identities.of(node)
  receipt = Receipt {
    stamp: entry.stamp,
    identity,
    replaced: if known == identity { none } else { known },
  }

  @overlap.receipts[node] = receipt

  if @tree.node(node).live is some(slot) and @tree.is_within_any(slot, @overlap.listed) {
    return @compare_with_listing(node, receipt)
  }

  if @tree.node(node).changed_since is none { @tree.set_stamp(node, receipt.stamp) }
  if identity != @tree.identities.of(node) { @identify_copy(node, receipt) }
}

// A change since the poll couldn't pass between a file and the links that it only now gets.
fn Settler.identify_copy(edit self, node: NodeId, receipt: Receipt) {
  identity = receipt.identity else return @tree.forget_identity(node)
  is_written = @tree.node(node).changed_since is not none
  if is_written { @write_links(identity) }
  if @tree.node(node).live is none { return }  // The disk may reuse its identity.

  @tree.learn_identity(node, identity)
  if not is_written
      and @overlap.passed_on.get(identity) is some(change)
      and not change.is_in(receipt.stamp) {
    @write_link(node)
  }
}

// Notes that a listing is about to count a slot as written, though a receipt may yet explain that.
fn Settler.note_new_stamp(edit self, slot: SlotId) {
  if @overlap.copied.is_empty() { return }
  node = @tree.slot(slot).live else return
  if @tree.node(node).changed_since is none {
    @overlap.restamped.add(node)
  } else {
    @overlap.restamped.swap_remove(node)
  }
}

// A listing that got ahead of a receipt stands, and the receipt shows whether the backup has that.
fn Settler.compare_with_listing(edit self, node: NodeId, receipt: Receipt) {
  // A change is only dropped if a listing showed it, and the receipt has what that listing had.
  spec before = (old @tree).nodes.at(node)
  spec known = (old @tree).identities.of(node)
  claim if before.changed_since is not none and @tree.nodes.at(node).changed_since is none {
    (old @overlap).restamped.has(node)
      and before.stamp == receipt.stamp
      and (known is none or receipt.identity is none or known == receipt.identity)
  }

  listed = @tree.identities.of(node)
  is_same = @tree.node(node).stamp == receipt.stamp
    and (listed is none or receipt.identity is none or listed == receipt.identity)
  if not is_same {
    if @tree.node(node).changed_since is none { @copy_again(node) }
  } else if @overlap.restamped.has(node) {
    @tree.report_contents(node)
  }
}

// Passes on to other links what the receipts show. That's put off until they've all come, so that
// their order doesn't matter, and each file's links are visited once.
fn Settler.pass_on_receipts(edit self) {
  claim @overlap.is_undisturbed() == (old @overlap).is_undisturbed()

  if @overlap.receipts.is_empty() or @tree.identities.is_empty() { return }
  copied = copy @overlap.copied.nodes
  var copied_since = Set<SlotId>()
  for _, node in reverse copied {
    if @tree.nodes.get(node)?.live is some(slot) { copied_since.add(slot) }
    if @overlap.receipts.get(node) is some(receipt) {
      @pass_on_receipt(node, receipt, copied_since)
    }
  }
}

fn Settler.pass_on_receipt(edit self, node: NodeId, receipt: Receipt, copied_since: Set<SlotId>) {
  // A write that was notified since may have been made before the file was replaced.
  if not @tree.nodes.has(node) or @tree.node(node).changed_since is not none {
    @write_links(receipt.replaced)
  }

  identity = receipt.identity else return
  is_news = @tree.note_receipt(node, receipt.stamp)
  if is_news and not @overlap.passed_on.has(identity) {
    @pass_on(identity, :new_stamp(receipt.stamp), copied_since)
  }
}
