// What instructions do to a backup, as the daemon understands them. It's all in terms of paths.

part of plan

// The backup's paths at first are those of `start`'s reported tree. This is what it has at one path
// after the instructions.
pub spec fn kind_after(start: Tree, instructions: [Instruction], names: [List<u8>]) -> Kind? {
  opaque
  last = instructions.last() else return start.kind_at(:reported, names)
  earlier = instructions[..instructions.size - 1]
  match last {
    :create(item) if names == names_of(item.path) => item.kind
    :delete(item) if names_of(item.path).is_prefix_of(names) => none
    :move(move) if names_of(move.to).is_prefix_of(names) =>
      kind_after(start, earlier, names_of(move.from) + names[names_of(move.to).size..])
    :move(move) if names_of(move.from).is_prefix_of(names) => none
    else => kind_after(start, earlier, names)
  }
}

// Whether each instruction finds the backup as it expects, and overwrites nothing.
pub spec fn can_apply(start: Tree, instructions: [Instruction]) -> Bool {
  opaque
  last = instructions.last() else return true
  earlier = instructions[..instructions.size - 1]
  can_apply(start, earlier) and match last {
    :create(item) => has_room(start, earlier, names_of(item.path))
    :update(item) | :delete(item) => kind_after(start, earlier, names_of(item.path)) == item.kind
    :move(move) => kind_after(start, earlier, names_of(move.from)) == move.kind
      and has_room(start, earlier, names_of(move.to))
      and not names_of(move.from).is_prefix_of(names_of(move.to))
    :rescan(_) => true
  }
}

spec fn has_room(start: Tree, instructions: [Instruction], names: [List<u8>]) -> Bool {
  names.size > 0
    and kind_after(start, instructions, names) is none
    and kind_after(start, instructions, names[..names.size - 1]) == :directory
}

// Whether the instructions can be applied in order to `start`'s reported tree, and give exactly the
// paths of `end`'s.
pub spec fn lead_to(start: Tree, instructions: [Instruction], end: Tree) -> Bool {
  can_apply(start, instructions) and every place: Place {
    kind_after(start, instructions, place.names) == end.kind_at(:reported, place.names)
  }
}

pub spec fn Plan.leads_to(self, tree: Tree) -> Bool { lead_to(@start, @instructions, tree) }

// Whether an instruction can be applied to one reported tree, and gives the paths of another.
spec fn is_step(before: Tree, instruction: Instruction, after: Tree) -> Bool {
  match instruction {
    :create(item) => after.has_created(before, names_of(item.path), item.kind)
    :move(move) => after.has_moved(before, names_of(move.from), names_of(move.to), move.kind)
    :delete(item) => after.has_deleted(before, names_of(item.path), item.kind)
    :update(item) => after.reports_same_paths(before)
      and before.kind_at(:reported, names_of(item.path)) == item.kind
    :rescan(_) => after.reports_same_paths(before)
  }
}

proof fn one_more_step(
  start: Tree,
  earlier: [Instruction],
  before: Tree,
  instruction: Instruction,
  after: Tree,
) {
  require lead_to(start, earlier, before), is_step(before, instruction, after)
  claim lead_to(start, earlier + [instruction], after)

  prove can_apply(start, earlier + [instruction])
}
