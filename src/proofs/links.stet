// What it means for the picture to be well formed.

part of tree

// Partway through a deletion, some nodes have left their slots in one tree, and don't say so yet.
spec fn Tree.is_well_formed(self, left_live: [NodeId], left_reported: [NodeId]) -> Bool {
  @live_links_agree(left_live)
    and @reported_links_agree(left_reported)
    and children_agree(@nodes, @slots)
    and @has_tops()
    and @has_plain_names()
}

// A node is in a slot just when that slot holds the node, and the slot's directory is then in the
// same tree.
spec fn Tree.live_links_agree(self, left: [NodeId]) -> Bool {
  nodes_agree = every id: NodeId {
    if @nodes.get(id)?.live is some(slot) { left.has(id) or @slots.get(slot)?.live == id }
  }

  slots_agree = every id: SlotId {
    if @slots.get(id) is some(slot) and slot.live is some(node) {
      @nodes.get(node)?.live == id
        and not left.has(node)
        and if slot.parent is some(parent) { @nodes.get(parent)?.live is not none }
    }
  }

  nodes_agree and slots_agree
}

spec fn Tree.reported_links_agree(self, left: [NodeId]) -> Bool {
  nodes_agree = every id: NodeId {
    if @nodes.get(id)?.reported is some(slot) { left.has(id) or @slots.get(slot)?.reported == id }
  }

  slots_agree = every id: SlotId {
    if @slots.get(id) is some(slot) and slot.reported is some(node) {
      @nodes.get(node)?.reported == id
        and not left.has(node)
        and if slot.parent is some(parent) { @nodes.get(parent)?.reported is not none }
    }
  }

  nodes_agree and slots_agree
}

// A directory lists just the slots that have it as their parent, each by its own name.
spec fn children_agree(nodes: IdMap<Node>, slots: IdMap<Slot>) -> Bool {
  slots_agree = every id: SlotId {
    if slots.get(id) is some(slot) and slot.parent is some(parent) {
      nodes.get(parent) is some(node)
        and node.kind == :directory
        and node.children.get(slot.name) == id
    }
  }

  nodes_agree = every id: NodeId {
    if nodes.get(id) is some(node) {
      every name: List<u8> {
        if node.children.get(name) is some(child) {
          slots.get(child) is some(slot) and slot.parent == id and slot.name == name
        }
      }
    }
  }

  slots_agree and nodes_agree
}

// The root and the directory for renames are in both trees, and nothing else is outside a
// directory. What's between the halves of a rename is never reported there.
spec fn Tree.has_tops(self) -> Bool {
  @slots.get(@root)?.live is some(top)
    and top != @transit
    and @is_top(top)
    and @is_top(@transit)
    and every id: SlotId {
      if @slots.get(id) is some(slot) {
        match slot.parent {
          none => slot.live == slot.reported and (id == @root or slot.live == @transit)
          some(parent) => parent != @transit or slot.reported is none
        }
      }
    }
}

// No name has a slash, so a path can be split into its names again. A cookie is never in a path.
spec fn Tree.has_plain_names(self) -> Bool {
  every id: SlotId {
    if @slots.get(id) is some(slot) { slot.parent == @transit or not slot.name.has('/') }
  }
}

spec fn Tree.is_top(self, id: NodeId) -> Bool {
  @nodes.get(id) is some(node)
    and node.kind == :directory
    and node.live is some(place)
    and @slots.get(place) is some(slot)
    and slot.parent is none
}

// Since `before`, nothing has happened but deletions from the live tree.
spec fn Tree.has_only_lost_live_nodes(self, before: Tree) -> Bool {
  slots_are_kept = every id: SlotId {
    match @slots.get(id) {
      some(slot) => before.slots.get(id) is some(was)
        and slot.parent == was.parent
        and slot.name == was.name
        and slot.reported == was.reported
        and (slot.live is none or slot.live == was.live)
      none => before.slots.get(id)?.reported is none
    }
  }

  nodes_are_kept = every id: NodeId {
    if @nodes.get(id) is some(node) {
      before.nodes.get(id) is some(was)
        and node.kind == was.kind
        and node.changed_since == was.changed_since
        and node.reported == was.reported
        and (node.live is none or node.live == was.live)
    }
  }

  slots_are_kept and nodes_are_kept
}

// Each slot that there was `before` is as it was.
spec fn Tree.keeps_slots(self, before: Tree) -> Bool {
  every id: SlotId {
    if before.slots.has(id) { identical(@slots.get(id), before.slots.get(id)) }
  }
}

// Nothing has changed, apart from the lists of children, and an empty slot that may be new.
spec fn only_adds_slot(
  old_nodes: IdMap<Node>,
  old_slots: IdMap<Slot>,
  nodes: IdMap<Node>,
  slots: IdMap<Slot>,
  added: SlotId,
) -> Bool {
  slots_are_kept = every id: SlotId {
    if id == added and not old_slots.has(id) {
      slots.get(id) is some(slot) and slot.live is none and slot.reported is none
    } else {
      identical(slots.get(id), old_slots.get(id))
    }
  }

  nodes_are_kept = every id: NodeId {
    match nodes.get(id) {
      some(node) => old_nodes.get(id) is some(was)
        and node.kind == was.kind
        and node.live == was.live
        and node.reported == was.reported
        and node.changed_since == was.changed_since
      none => not old_nodes.has(id)
    }
  }

  slots_are_kept and nodes_are_kept
}
