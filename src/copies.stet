// What one poll had the daemon copy.

import ./tree { NodeId }

pub type Copies {
  pub readonly nodes: List<NodeId> = [],  // In the order of their instructions.
  // It's built at the first search, since most polls have none, and may copy a million files.
  index: Set<NodeId> = Set(),
}

pub fn Copies.new(take nodes: List<NodeId>) -> Copies { Copies { nodes } }

pub fn Copies.is_empty(self) -> Bool { @nodes.is_empty() }

pub fn Copies.has(edit self, node: NodeId) -> Bool {
  if @index.is_empty() { @index = Set.of(@nodes) }
  @index.has(node)
}
