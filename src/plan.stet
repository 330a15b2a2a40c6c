// Works out the instructions that bring one slot of the reported tree up to date, in an order in
// which each can be applied. It knows nothing of time.

part proofs/backup

import ./tree as picture { Kind, Merge, NodeId, Place, SlotId, Tree, fills, names_of }

pub data Item { path: List<u8>, kind: Kind }
pub data Move { from: List<u8>, to: List<u8>, kind: Kind }

// Something for the daemon to do to its backup.
pub type Instruction =
  // Copy a file, or make an empty directory. The path is free, and its directory exists.
  | create(Item)
  // Copy a file again, or a directory's own attributes.
  | update(Item)
  // Rename a file, or a directory and all that it holds. `to` is free, and its directory exists.
  | move(Move)
  // Remove a file, or a directory and all that it holds.
  | delete(Item)
  // List this path on the disk, with all that's below it, and pass that to `rescanned`. It may be
  // a file, or missing. The empty path is the whole watched directory.
  | rescan(List<u8>)

pub data Plan {
  start: ProofOnly<Tree>,  // The picture before the first instruction.
  instructions: List<Instruction> = [],
  copied: List<NodeId> = [],  // What the instructions have the daemon read from the disk.
  merges: List<Merge> = [],
}

pub fn Plan.new(tree: Tree) -> Plan {
  claim identical(result.start, tree) and result.leads_to(tree)

  Plan { start: proof_only(tree) }
}

type Goal =
  // Get a node, and the directories above it, to where the live tree has them.
  | place(NodeId)
  // Get a deleted node out of the reported tree.
  | delete(NodeId)

// Takes a step toward settling a slot, and returns true if nothing is left to do there. A step may
// free the slot, or settle others that are in the way.
pub fn Plan.advance(edit self, edit tree: Tree, slot: SlotId) -> Bool {
  proved require @leads_to(tree)
  claim @leads_to(tree)
  claim if result { not tree.is_pending(slot) }

  // No step leaves new work behind, apart from that of its merges.
  claim @accounts_for(old tree, tree, [])

  if next_goal(tree, slot) is some(goal) {
    @reach(edit tree, goal)
    return false
  }

  if tree.slot(slot).live is some(node) and tree.node(node).changed_since is not none {
    @update(edit tree, node)
  }

  true
}

fn next_goal(tree: Tree, slot: SlotId) -> Goal? {
  if deleted_ancestor(tree, slot) is some(directory) {
    return match tree.slot(tree.reported_slot(directory)).live {
      some(successor) if replaces(tree, successor, directory) => :place(successor)
      else => :delete(directory)
    }
  }

  node = tree.slot(slot).live else return eviction(tree, try tree.slot(slot).reported)
  if first_misplaced(tree, node) is none { none } else { :place(node) }
}

// The goal that gets a node out of the slot where it was reported.
fn eviction(tree: Tree, node: NodeId) -> Goal {
  if tree.node(node).live is none { :delete(node) } else { :place(node) }
}

// The top of the deleted directories that hold a slot. One instruction deletes them all.
fn deleted_ancestor(tree: Tree, slot: SlotId) -> NodeId? {
  var top: NodeId? = none, at = slot
  while tree.slot(at).parent is some(parent) and tree.node(parent).live is none {
    top = parent
    at = tree.reported_slot(parent)
  }

  top
}

// Whether a node is a new version of the one that was in its slot. This is what an editor's save
// comes down to, whichever names it went through.
fn replaces(tree: Tree, node: NodeId, occupant: NodeId) -> Bool {
  tree.node(node).reported is none
    and tree.node(occupant).live is none
    and tree.node(node).kind == tree.node(occupant).kind
}

// The goals under way. They're in a list, since a chain of renames can be longer than a stack.
type Search {
  goals: List<Goal>,
  // The nodes whose goals wait for one that's later in the list. Needing one of them is a cycle.
  waiting: Set<NodeId> = Set(),
  // The nodes that were moved to a spare name to break a cycle. They're in nobody's way there.
  set_aside: List<NodeId> = [],
  spares: List<SlotId> = [],  // The slots of those names.
}

// Whether each pending slot was pending `before`, or is one that the plan or the search knows of.
spec fn Plan.accounts_for(self, before: Tree, tree: Tree, spares: [SlotId]) -> Bool {
  every id: SlotId {
    if tree.is_pending(id) {
      before.is_pending(id) or fills(@merges, id) or spares.has(id)
    }
  }
}

fn Plan.reach(edit self, edit tree: Tree, goal: Goal) {
  proved require @leads_to(tree)
  claim @leads_to(tree)
  claim @accounts_for(old tree, tree, [])

  var search = Search { goals: [goal] }
  @pursue(edit tree, edit search)

  // No spare name outlasts the goal. Placing one node may set more aside.
  var done = 0
  while done < search.set_aside.size {
    search.goals.push(:place(search.set_aside[done]))
    @pursue(edit tree, edit search)
    done += 1
  }

  for freed, spare in search.spares {
    invariant @accounts_for(old tree, tree, search.spares[freed..])

    if not tree.is_empty(spare) { panic("a spare name would be left in the backup") }
    tree.free_if_empty(spare)
  }
}

fn Plan.pursue(edit self, edit tree: Tree, edit search: Search) {
  proved require @leads_to(tree)
  claim @leads_to(tree)
  claim @accounts_for(old tree, tree, search.spares)
  claim (old @merges).is_prefix_of(@merges) and (old search.spares).is_prefix_of(search.spares)

  while search.goals.last() is some(goal) {
    (:place(node) | :delete(node)) = goal
    search.waiting.add(node)
    is_over = not tree.nodes.has(node) or match goal {
      :place(_) => @try_to_place(edit tree, node, edit search)
      :delete(_) => @try_to_delete(edit tree, node, edit search)
    }

    if is_over {
      _ = search.goals.pop()
      search.waiting.swap_remove(node)
    }
  }
}

// Returns false if it has to be tried again, once the goals that it added are over.
fn Plan.try_to_place(edit self, edit tree: Tree, node: NodeId, edit search: Search) -> Bool {
  proved require @leads_to(tree)
  claim @leads_to(tree)
  claim @accounts_for(old tree, tree, search.spares)
  claim (old @merges).is_prefix_of(@merges) and (old search.spares).is_prefix_of(search.spares)

  if tree.node(node).live is none { return true }
  first = first_misplaced(tree, node) else return true
  slot = tree.live_slot(first)

  // The second half of its rename hasn't come in time, so it has left the tree.
  if tree.is_transit_slot(slot) {
    tree.delete(slot)
    return true
  }

  if first != node {
    if not search.waiting.has(first) {
      search.goals.push(:place(first))
      return false
    }

    @set_aside(edit tree, node, edit search)
    return true
  }

  match tree.slot(slot).reported {
    none if tree.node(node).reported is none => @create(edit tree, node)
    none => @move(edit tree, node)
    some(occupant) if replaces(tree, node, occupant) => {
      tree.report_replacement(node, occupant, edit @merges)
      @update(edit tree, node)
    }
    some(occupant) => {
      @evict(edit tree, occupant, edit search)
      return false
    }
  }

  true
}

fn Plan.try_to_delete(edit self, edit tree: Tree, node: NodeId, edit search: Search) -> Bool {
  proved require @leads_to(tree)
  claim @leads_to(tree)
  claim @accounts_for(old tree, tree, search.spares)
  claim (old @merges).is_prefix_of(@merges) and (old search.spares).is_prefix_of(search.spares)

  moved_out = survivors(tree, node)
  for _, survivor in reverse moved_out {
    invariant @accounts_for(old tree, tree, search.spares)

    @evict(edit tree, survivor, edit search)
  }

  if not moved_out.is_empty() { return false }

  @delete(edit tree, node)
  true
}

fn Plan.evict(edit self, edit tree: Tree, node: NodeId, edit search: Search) {
  proved require @leads_to(tree)

  if search.waiting.has(node) {
    @set_aside(edit tree, node, edit search)
  } else {
    search.goals.push(eviction(tree, node))
  }
}

fn Plan.set_aside(edit self, edit tree: Tree, node: NodeId, edit search: Search) {
  proved require @leads_to(tree)
  claim @leads_to(tree)
  claim @accounts_for(old tree, tree, search.spares)
  claim (old search.spares).is_prefix_of(search.spares)

  from = item(tree, node)
  search.spares.push(tree.report_aside(node))
  search.set_aside.push(node)
  @add_move(tree, node, from, proof_only(old tree))
}

// What was moved out of a deleted directory, and is still inside it in the reported tree.
fn survivors(tree: Tree, directory: NodeId) -> List<NodeId> {
  var found = List<NodeId>(), deleted: List<NodeId> = [directory]
  while deleted.pop() is some(node) {
    for _, slot in tree.node(node).children {
      inner = tree.slot(slot).reported else continue
      if tree.node(inner).live is none { deleted.push(inner) } else { found.push(inner) }
    }
  }

  found
}

// The first node on the way down to this one that the two trees have in different places.
fn first_misplaced(tree: Tree, node: NodeId) -> NodeId? {
  claim if result is none { tree.node(node).reported == tree.node(node).live }

  var first: NodeId? = none, next: NodeId? = node
  while next is some(at) {
    invariant first is not none or next == node or tree.node(node).reported == tree.node(node).live

    if tree.node(at).reported != tree.node(at).live { first = at }
    next = tree.slot(tree.live_slot(at)).parent
  }

  first
}

// The instructions.

fn Plan.create(edit self, edit tree: Tree, node: NodeId) {
  proved require tree.nodes.get(node)?.reported is none
  proved require @leads_to(tree)
  claim @leads_to(tree)
  claim @instructions.last() is some(:create(copied))
    and tree.reports_at(node, names_of(copied.path))
  claim tree.adds_pending(old tree, [])

  tree.report_contents(node)
  spec before = tree
  tree.report_arrival(node)
  created = item(tree, node)
  proof picture.creates_one_path(tree, before, node, names_of(created.path))
  proof one_more_step(@start, @instructions, before, :create(created), tree)
  @copied.push(node)
  @instructions.push(:create(created))
}

fn Plan.move(edit self, edit tree: Tree, node: NodeId) {
  proved require @leads_to(tree)
  claim @leads_to(tree)
  claim tree.adds_pending(old tree, [])

  from = item(tree, node)
  tree.report_arrival(node)
  @add_move(tree, node, from, proof_only(old tree))
}

fn Plan.add_move(edit self, tree: Tree, node: NodeId, take from: Item, before: ProofOnly<Tree>) {
  proved require @leads_to(before)
    and before.reports_at(node, names_of(from.path))
    and tree.has_placed(before, node)
  claim @leads_to(tree)

  to = item(tree, node)
  proof picture.moves_one_subtree(tree, before, node, names_of(from.path), names_of(to.path))
  instruction = Instruction.move(Move { from: from.path, to: to.path, kind: to.kind })
  proof one_more_step(@start, @instructions, before, instruction, tree)
  @instructions.push(instruction)
}

fn Plan.update(edit self, edit tree: Tree, node: NodeId) {
  proved require @leads_to(tree)
  claim @leads_to(tree)
  claim @instructions.last() is some(:update(copied))
    and tree.reports_at(node, names_of(copied.path))

  tree.report_contents(node)
  updated = item(tree, node)
  @copied.push(node)
  @instructions.push(:update(updated))
}

fn Plan.delete(edit self, edit tree: Tree, node: NodeId) {
  proved require @leads_to(tree)
  claim @leads_to(tree)
  claim tree.adds_pending(old tree, [])

  deleted = item(tree, node)
  tree.report_deletion(node)

  // As for a create or a move: first what it does to the paths, and then to the whole plan.
  proof picture.deletes_one_subtree(tree, old tree, node, names_of(deleted.path))
  proof one_more_step(@start, @instructions, old tree, :delete(deleted), tree)
  @instructions.push(:delete(deleted))
}

pub fn Plan.rescan(edit self, tree: Tree, slot: SlotId) {
  proved require @leads_to(tree)
  claim @leads_to(tree)

  instruction = Instruction.rescan(tree.live_path(slot))
  proof one_more_step(@start, @instructions, tree, instruction, tree)
  @instructions.push(instruction)
}

fn item(tree: Tree, node: NodeId) -> Item {
  claim tree.reports_at(node, names_of(result.path)) and tree.nodes.get(node)?.kind == result.kind

  Item { path: tree.reported_path(node), kind: tree.node(node).kind }
}
