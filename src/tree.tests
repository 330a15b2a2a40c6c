fn Tree.add(edit self, path: Str, kind: Kind) -> NodeId { @create(@look_up(path).slot, kind, 0) }

test "a path is followed only through directories" {
  var tree = Tree()
  directory = tree.add("dir", :directory)
  file = tree.add("dir/file", :file)
  expect tree.look_up("") == Lookup { slot: tree.root, is_complete: true }
  expect tree.look_up("dir/file") == Lookup { slot: tree.live_slot(file), is_complete: true }
  expect tree.look_up("dir/file/x") == Lookup { slot: tree.live_slot(file), is_complete: false }
  expect not tree.look_up("dir/missing/x").is_complete
  expect tree.slot_above(tree.live_slot(file)) == tree.live_slot(directory)
}

test "a deleted node is kept only until the reported tree has lost it too" {
  var tree = Tree()
  empty = (tree.nodes.size(), tree.slots.size())
  directory = tree.add("dir", :directory)
  reported = tree.add("dir/reported", :file)
  unreported = tree.add("dir/unreported", :file)
  for node in [directory, reported] { tree.report_arrival(node) }

  slot = tree.live_slot(directory)
  tree.delete(slot)
  expect not tree.nodes.has(unreported)
  expect tree.reported_path(reported) == "dir/reported".bytes

  tree.report_deletion(directory)
  tree.free_if_empty(slot)
  expect (tree.nodes.size(), tree.slots.size()) == empty
}
