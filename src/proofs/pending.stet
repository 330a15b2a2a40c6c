// What has yet to be reported.

part of tree

// Whether a slot differs between the two trees, or holds an unreported write. What's in a deleted
// directory doesn't count, since it goes with that directory.
pub spec fn Tree.is_pending(self, id: SlotId) -> Bool {
  @slots.get(id) is some(slot)
    and (if slot.parent is some(parent) { @nodes.get(parent)?.live is not none })
    and (slot.live != slot.reported
      or (slot.live is some(node) and @nodes.get(node)?.changed_since is not none))
}

// Whether each pending slot was pending `before`, or is one of `added`.
pub spec fn Tree.adds_pending(self, before: Tree, added: [SlotId]) -> Bool {
  every id: SlotId {
    if @is_pending(id) { before.is_pending(id) or added.has(id) }
  }
}

// Whether a merge has put a reported node in this slot.
pub spec fn fills(merges: [Merge], slot: SlotId) -> Bool {
  any merge in merges { merge.into == slot and merge.was_reported }
}

// Whether each node that had an unreported write `before` still has it, or has been freed.
spec fn Tree.keeps_writes(self, before: Tree) -> Bool {
  every id: NodeId {
    if before.nodes.get(id)?.changed_since is some(time) and @nodes.get(id) is some(node) {
      node.changed_since == time
    }
  }
}
