// Which paths each tree has.

part of tree

// A path from the watched directory, as the names between its slashes. It may be of any length.
pub spec data Place { names: List<List<u8>> }

pub spec fn names_of(path: [u8]) -> [List<u8>] { path.parts('/') }

spec fn Slot.node_in(self, view: View) -> NodeId? {
  if view == :live { @live } else { @reported }
}

spec fn Tree.child(self, view: View, directory: NodeId, name: [u8]) -> NodeId? {
  slot = try @nodes.get(directory)?.children.get(name)
  @slots.get(slot)?.node_in(view)
}

spec fn Tree.top(self) -> NodeId? { @slots.get(@root)?.reported }

// Follows some names down from a node.
spec fn Tree.follow(self, view: View, start: NodeId?, names: [List<u8>]) -> NodeId? {
  last = names.last() else return start
  @child(view, try @follow(view, start, names[..names.size - 1]), last)
}

// What one of the trees has at a path, if anything.
pub spec fn Tree.kind_at(self, view: View, names: [List<u8>]) -> Kind? {
  opaque
  @nodes.get(try @follow(view, @top(), names))?.kind
}

pub spec fn Tree.reports_same_paths(self, before: Tree) -> Bool {
  every place: Place {
    @kind_at(:reported, place.names) == before.kind_at(:reported, place.names)
  }
}

// Whether the reported tree has exactly the live tree's paths.
pub spec fn Tree.is_settled(self) -> Bool {
  every place: Place {
    @kind_at(:reported, place.names) == @kind_at(:live, place.names)
  }
}

pub proof fn settles_when_nothing_is_pending(tree: Tree) {
  claim if every id: SlotId { not tree.is_pending(id) } { tree.is_settled() }

  if every id: SlotId { not tree.is_pending(id) } {
    prove every place: Place {
      tree.kind_at(:reported, place.names) == tree.kind_at(:live, place.names)
    } by {
      views_agree(tree, place.names)
    }
  }
}

proof fn views_agree(tree: Tree, names: [List<u8>]) {
  require every id: SlotId { not tree.is_pending(id) }
  claim tree.follow(:reported, tree.top(), names) == tree.follow(:live, tree.top(), names)
  claim if tree.follow(:live, tree.top(), names) is some(node) {
    tree.nodes.get(node)?.live is not none
  }

  if names.last() is some(last) { views_agree(tree, names[..names.size - 1]) }
}

// Each change to the reported tree is first described by what it does to the nodes' entries, and a
// lemma then says what that does to the paths.

spec data DirectoryEntry { directory: NodeId, name: List<u8>, kind: Kind }

spec fn Tree.entry(self, id: NodeId) -> DirectoryEntry? {
  node = try @nodes.get(id)
  slot = try @slots.get(try node.reported)
  DirectoryEntry { directory: try slot.parent, name: slot.name, kind: node.kind }
}

spec fn Tree.node_at(self, names: [List<u8>]) -> NodeId? {
  opaque
  @follow(:reported, @top(), names)
}

proof fn first_step(tree: Tree, directory: NodeId, name: [u8], rest: [List<u8>]) {
  claim tree.follow(:reported, directory, [name] + rest)
    == tree.follow(:reported, tree.child(:reported, directory, name), rest)

  if rest.size > 0 { first_step(tree, directory, name, rest[..rest.size - 1]) }
}

// All that the later lemmas need to know about following a path.
proof fn last_step(tree: Tree, names: [List<u8>]) {
  claim tree.top() is some(top) and tree.entry(top) is none
  claim if names.size == 0 {
    tree.node_at(names) == tree.top() and tree.kind_at(:reported, names) == :directory
  } else {
    above = names[..names.size - 1]
    match tree.node_at(names) {
      some(node) => tree.entry(node) is some(entry)
        and tree.node_at(above) == entry.directory
        and entry.name == names[names.size - 1]
        and tree.kind_at(:reported, names) == entry.kind
        and tree.kind_at(:reported, above) == :directory
      none => tree.kind_at(:reported, names) is none
    }
  }

  claim every node: NodeId {
    if names.size > 0
        and tree.entry(node) is some(entry)
        and tree.node_at(names[..names.size - 1]) == entry.directory
        and entry.name == names[names.size - 1] {
      tree.node_at(names) == node
    }
  }
}

spec fn Tree.has_same_entries(self, before: Tree) -> Bool {
  @top() == before.top() and every id: NodeId { @entry(id) == before.entry(id) }
}

proof fn same_entries_give_same_paths(tree: Tree, before: Tree) {
  about tree.reports_same_paths(before)
  claim if tree.has_same_entries(before) { tree.reports_same_paths(before) }

  if tree.has_same_entries(before) {
    prove every place: Place {
      tree.kind_at(:reported, place.names) == before.kind_at(:reported, place.names)
    } by {
      same_node_at(tree, before, place.names)
    }
  }
}

proof fn same_node_at(tree: Tree, before: Tree, names: [List<u8>]) {
  require tree.has_same_entries(before)
  claim tree.node_at(names) == before.node_at(names)
  claim tree.kind_at(:reported, names) == before.kind_at(:reported, names)

  last_step(tree, names)
  last_step(before, names)
  if names.size > 0 { same_node_at(tree, before, names[..names.size - 1]) }
}
