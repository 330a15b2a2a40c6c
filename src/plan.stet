// Works out the instructions that bring one slot of the reported tree up to date, in an order in
// which each can be applied. It knows nothing of time.

import ./tree { Kind, Merge, NodeId, SlotId, Tree }

pub data Item { path: List<u8>, kind: Kind }

// Something for the daemon to do to its backup.
pub type Instruction =
  // Copy a file, or make an empty directory. The path is free, and its directory exists.
  | create(Item)
  // Copy a file again, or a directory's own attributes.
  | update(Item)
  // Remove a file, or a directory and all that it holds.
  | delete(Item)

pub data Plan { instructions: List<Instruction> = [], merges: List<Merge> = [] }

// Takes a step toward settling a slot, and returns true if nothing is left to do there. A step may
// free the slot, or settle others that are in the way.
pub fn Plan.advance(edit self, edit tree: Tree, slot: SlotId) -> Bool {
  if deleted_ancestor(tree, slot) is some(directory) {
    match tree.slot(tree.reported_slot(directory)).live {
      some(successor) if replaces(tree, successor, directory) => @place(edit tree, successor)
      else => @delete(edit tree, directory)
    }

    return false
  }

  if tree.slot(slot).live is some(node) {
    @place(edit tree, node)
    if tree.node(node).changed_since is not none { @update(edit tree, node) }
  } else if tree.slot(slot).reported is some(node) {
    @delete(edit tree, node)
  }

  true
}

// The top of the deleted directories that hold a slot. One instruction deletes them all.
fn deleted_ancestor(tree: Tree, slot: SlotId) -> NodeId? {
  var top: NodeId? = none, at = slot
  while tree.slot(at).parent is some(parent) and tree.node(parent).live is none {
    top = parent
    at = tree.reported_slot(parent)
  }

  top
}

// Whether a node is a new version of the one that was in its slot. This is what an editor's save
// comes down to, whichever names it went through.
fn replaces(tree: Tree, node: NodeId, occupant: NodeId) -> Bool {
  tree.node(node).reported is none
    and tree.node(occupant).live is none
    and tree.node(node).kind == tree.node(occupant).kind
}

// Gets a node, and the directories above it, to where the live tree has them.
fn Plan.place(edit self, edit tree: Tree, goal: NodeId) {
  while first_misplaced(tree, goal) is some(node) {
    match tree.slot(tree.live_slot(node)).reported {
      none => @arrive(edit tree, node)
      some(occupant) if replaces(tree, node, occupant) => {
        tree.report_replacement(node, edit @merges)
        @update(edit tree, node)
      }
      some(occupant) => @delete(edit tree, occupant)
    }
  }
}

// The first node on the way down to this one that the two trees have in different places.
fn first_misplaced(tree: Tree, node: NodeId) -> NodeId? {
  var first: NodeId? = none, next: NodeId? = node
  while next is some(at) {
    if tree.node(at).reported != tree.node(at).live { first = at }
    next = tree.slot(tree.live_slot(at)).parent
  }

  first
}

fn Plan.arrive(edit self, edit tree: Tree, node: NodeId) {
  tree.report_arrival(node)
  tree.report_contents(node)
  @instructions.push(:create(item(tree, node)))
}

fn Plan.update(edit self, edit tree: Tree, node: NodeId) {
  tree.report_contents(node)
  @instructions.push(:update(item(tree, node)))
}

fn Plan.delete(edit self, edit tree: Tree, node: NodeId) {
  @instructions.push(:delete(item(tree, node)))
  tree.report_deletion(node)
}

fn item(tree: Tree, node: NodeId) -> Item {
  Item { path: tree.reported_path(tree.reported_slot(node)), kind: tree.node(node).kind }
}
