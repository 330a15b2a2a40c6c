// What each kind of change does to the paths of the reported tree.

part of tree

// Whether the reported tree has this node, which isn't the root, at this path.
pub spec fn Tree.reports_at(self, node: NodeId, names: [List<u8>]) -> Bool {
  names.size > 0
    and @node_at(names) == node
    and @kind_at(:reported, names) == @nodes.get(node)?.kind
}

// Whether a path is free in the reported tree, and its directory exists.
spec fn Tree.has_room_at(self, names: [List<u8>]) -> Bool {
  names.size > 0
    and @kind_at(:reported, names) is none
    and @kind_at(:reported, names[..names.size - 1]) == :directory
}

// Since `before`, this node has got a new entry that was free, and no other entry has changed.
pub spec fn Tree.has_placed(self, before: Tree, node: NodeId) -> Bool {
  @top() == before.top()
    and @entry(node) is some(entry)
    and before.nodes.get(node)?.kind == entry.kind
    and (before.entry(node) is not none or before.nodes.get(node)?.reported is none)
    and every id: NodeId {
      (id == node or @entry(id) == before.entry(id))
        and not (before.entry(id) is some(was)
          and was.directory == entry.directory
          and was.name == entry.name)
    }
}

// Since `before`, this node has lost its entry, and so has all that was below it.
pub spec fn Tree.has_removed(self, before: Tree, node: NodeId) -> Bool {
  @top() == before.top() and @entry(node) is none and every id: NodeId {
    @entry(id) == before.entry(id)
      or (@entry(id) is none
        and (id == node
          or (before.entry(id) is some(was) and @nodes.get(was.directory)?.reported is none)))
  }
}

// Partway to that, the `doomed` nodes are yet to be freed, and `current` is being emptied.
spec fn Tree.is_removing(
  self,
  before: Tree,
  node: NodeId,
  doomed: [NodeId],
  current: NodeId?,
) -> Bool {
  @top() == before.top() and (doomed.has(node) or not @nodes.has(node)) and every id: NodeId {
    if @nodes.has(id) and not doomed.has(id) {
      @entry(id) == before.entry(id)
    } else {
      id == node
        or if before.entry(id) is some(was) {
          was.directory == current or not @nodes.has(was.directory)
        }
    }
  }
}

// No node is at two paths, since each has just one entry.
proof fn has_one_path(tree: Tree, a: [List<u8>], b: [List<u8>]) {
  claim if tree.node_at(a) is not none and tree.node_at(a) == tree.node_at(b) { a == b }

  if a.size > 0 and b.size > 0 { has_one_path(tree, a[..a.size - 1], b[..b.size - 1]) }
}

proof fn is_reported_at_path(tree: Tree, names: [List<u8>]) {
  claim if tree.node_at(names) is some(node) { tree.nodes.get(node)?.reported is not none }
}

// Creating.

pub spec fn Tree.has_created(self, before: Tree, to: [List<u8>], kind: Kind) -> Bool {
  before.has_room_at(to) and every place: Place {
    @kind_at(:reported, place.names)
      == if place.names == to { some(kind) } else { before.kind_at(:reported, place.names) }
  }
}

pub proof fn creates_one_path(tree: Tree, before: Tree, node: NodeId, to: [List<u8>]) {
  require tree.has_placed(before, node),
    tree.reports_at(node, to),
    before.nodes.get(node)?.reported is none
  claim tree.nodes.get(node)?.kind is some(kind) and tree.has_created(before, to, kind)

  last_step(tree, to)
  last_step(before, to)
  node_after_creation(tree, before, node, to, to[..to.size - 1])
}

proof fn node_after_creation(
  tree: Tree,
  before: Tree,
  node: NodeId,
  to: [List<u8>],
  names: [List<u8>],
) {
  require tree.has_placed(before, node),
    tree.reports_at(node, to),
    before.nodes.get(node)?.reported is none
  claim if names == to {
    before.node_at(names) is none
  } else {
    tree.node_at(names) == before.node_at(names)
      and tree.kind_at(:reported, names) == before.kind_at(:reported, names)
  }

  last_step(tree, names)
  last_step(before, names)
  has_one_path(tree, names, to)
  prove every id: NodeId { before.entry(id)?.directory != node }
  if names.size > 0 {
    node_after_creation(tree, before, node, to, names[..names.size - 1])
  }
}

// Moving.

// Where what's at a path was before a move, unless the move has left that path empty.
spec fn origin(names: [List<u8>], from: [List<u8>], to: [List<u8>]) -> [List<u8>]? {
  if to.is_prefix_of(names) {
    from + names[to.size..]
  } else if from.is_prefix_of(names) {
    none
  } else {
    names
  }
}

pub spec fn Tree.has_moved(
  self,
  before: Tree,
  from: [List<u8>],
  to: [List<u8>],
  kind: Kind,
) -> Bool {
  before.kind_at(:reported, from) == kind
    and before.has_room_at(to)
    and not from.is_prefix_of(to)
    and every place: Place { @follows_move(before, from, to, place.names) }
}

spec fn Tree.follows_move(
  self,
  before: Tree,
  from: [List<u8>],
  to: [List<u8>],
  names: [List<u8>],
) -> Bool {
  @kind_at(:reported, names)
    == if origin(names, from, to) is some(was) { before.kind_at(:reported, was) } else { none }
}

pub proof fn moves_one_subtree(
  tree: Tree,
  before: Tree,
  node: NodeId,
  from: [List<u8>],
  to: [List<u8>],
) {
  require tree.has_placed(before, node), before.reports_at(node, from), tree.reports_at(node, to)
  claim tree.nodes.get(node)?.kind is some(kind) and tree.has_moved(before, from, to, kind)

  last_step(tree, to)
  last_step(before, to)
  node_after_move(tree, before, node, from, to, to[..to.size - 1])
  prove every place: Place { tree.follows_move(before, from, to, place.names) } by {
    node_after_move(tree, before, node, from, to, place.names)
  }
}

proof fn node_after_move(
  tree: Tree,
  before: Tree,
  node: NodeId,
  from: [List<u8>],
  to: [List<u8>],
  names: [List<u8>],
) {
  require tree.has_placed(before, node), before.reports_at(node, from), tree.reports_at(node, to)
  claim match origin(names, from, to) {
    some(was) => tree.node_at(names) == before.node_at(was)
      and tree.kind_at(:reported, names) == before.kind_at(:reported, was)
    none => tree.node_at(names) is none and tree.kind_at(:reported, names) is none
  }

  last_step(tree, names)
  last_step(before, names)
  has_one_path(tree, names, to)
  has_one_path(before, names, from)
  if names.size > 0 {
    above = names[..names.size - 1]
    node_after_move(tree, before, node, from, to, above)
    prefix_step(to, names)

    // Below the moved node, the same name is followed in the same directory as before.
    if to.is_prefix_of(above) {
      was = from + names[to.size..]
      last_step(before, was)
      has_one_path(before, was, from)
    }
  }
}

proof fn prefix_step(top: [List<u8>], names: [List<u8>]) {
  require names.size > 0
  claim top.is_prefix_of(names) == (names == top or top.is_prefix_of(names[..names.size - 1]))
}

// Deleting.

pub spec fn Tree.has_deleted(self, before: Tree, from: [List<u8>], kind: Kind) -> Bool {
  before.kind_at(:reported, from) == kind
    and every place: Place { @follows_deletion(before, from, place.names) }
}

spec fn Tree.follows_deletion(self, before: Tree, from: [List<u8>], names: [List<u8>]) -> Bool {
  @kind_at(:reported, names)
    == if from.is_prefix_of(names) { none } else { before.kind_at(:reported, names) }
}

pub proof fn deletes_one_subtree(tree: Tree, before: Tree, node: NodeId, from: [List<u8>]) {
  require tree.has_removed(before, node), before.reports_at(node, from)
  claim before.nodes.get(node)?.kind is some(kind) and tree.has_deleted(before, from, kind)

  prove every place: Place { tree.follows_deletion(before, from, place.names) } by {
    node_after_deletion(tree, before, node, from, place.names)
  }
}

proof fn node_after_deletion(
  tree: Tree,
  before: Tree,
  node: NodeId,
  from: [List<u8>],
  names: [List<u8>],
) {
  require tree.has_removed(before, node), before.reports_at(node, from)
  claim if from.is_prefix_of(names) {
    tree.node_at(names) is none and tree.kind_at(:reported, names) is none
  } else {
    tree.node_at(names) == before.node_at(names)
      and tree.kind_at(:reported, names) == before.kind_at(:reported, names)
  }

  last_step(tree, names)
  last_step(before, names)
  has_one_path(before, names, from)
  if names.size > 0 {
    node_after_deletion(tree, before, node, from, names[..names.size - 1])
    is_reported_at_path(tree, names[..names.size - 1])
  }
}

// Replacing.

// Since `before`, a new node has taken the entry of another, and the entries in it too.
spec fn Tree.has_replaced(self, before: Tree, replaced: NodeId, node: NodeId) -> Bool {
  @top() == before.top()
    and before.entry(replaced) is not none
    and before.nodes.get(node)?.reported is none
    and every id: NodeId {
      was = if id == replaced {
        none
      } else {
        before.entry(if id == node { replaced } else { id })
      }

      match was {
        some(entry) => @entry(id) is some(now)
          and now.name == entry.name
          and now.kind == entry.kind
          and now.directory == if entry.directory == replaced { node } else { entry.directory }
        none => @entry(id) is none
      }
    }
}

// Partway to that, the entries with the names that are `left` are still in the replaced directory.
spec fn Tree.is_replacing(
  self,
  before: Tree,
  replaced: NodeId,
  node: NodeId,
  left: SpecMap<List<u8>, SlotId>,
) -> Bool {
  @top() == before.top() and every id: NodeId {
    id == replaced or match before.entry(if id == node { replaced } else { id }) {
      some(entry) => @entry(id) is some(now)
        and now.name == entry.name
        and now.kind == entry.kind
        and now.directory
          == if entry.directory == replaced and not left.has(entry.name) {
            node
          } else {
            entry.directory
          }
      none => @entry(id) is none
    }
  }
}

proof fn replacement_keeps_paths(tree: Tree, before: Tree, replaced: NodeId, node: NodeId) {
  require tree.has_replaced(before, replaced, node)
  claim every place: Place {
    tree.kind_at(:reported, place.names) == before.kind_at(:reported, place.names)
  } by {
    node_after_replacement(tree, before, replaced, node, place.names)
  }
}

proof fn node_after_replacement(
  tree: Tree,
  before: Tree,
  replaced: NodeId,
  node: NodeId,
  names: [List<u8>],
) {
  require tree.has_replaced(before, replaced, node)
  claim tree.node_at(names)
    == if before.node_at(names) == replaced { some(node) } else { before.node_at(names) }
  claim tree.kind_at(:reported, names) == before.kind_at(:reported, names)

  last_step(tree, names)
  last_step(before, names)
  prove every id: NodeId { before.entry(id)?.directory != node }
  if names.size > 0 {
    node_after_replacement(tree, before, replaced, node, names[..names.size - 1])
    is_reported_at_path(before, names[..names.size - 1])
  }
}
