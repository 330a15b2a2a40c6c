// The picture of the directory tree. It's two trees over one set of nodes: the *live* tree, which
// is the disk as the notifications describe it, and the *reported* tree, which is what the
// instructions so far have made. Whatever differs between them has yet to be reported.

part proofs/links, proofs/paths, proofs/pending, proofs/reports

import idmap { IdMap }
import ./identities { Identities, Identity, LinkChange }
import ./timers { Millis }

// Anything that isn't a directory, such as a symbolic link, counts as a file.
pub type Kind = file | directory

// One of the two trees.
pub type View = live | reported

pub type NodeId = idmap.Id<Node>
pub type SlotId = idmap.Id<Slot>

// A file or a directory. It's *new* until it has a place in the reported tree, and *deleted* once
// it has none in the live tree. One that's in neither is freed.
pub data Node {
  kind: Kind,
  live: SlotId?,
  reported: SlotId? = none,
  changed_since: Millis? = none,  // When its oldest unreported write was made, or it was created.
  stamp: u64? = none,             // From its last listing, unless it was written since.
  was_written: Bool = false,      // Whether a write to it has ever been notified.
  overwrite: Overwrite? = none,   // Its last rename, if that may have overwritten something.
  children: Map<List<u8>, SlotId> = Map(),
}

// A rename over a path, which is an exchange if a rename back follows it.
pub data Overwrite {
  origin: Origin,
  may_overlap_copy: Bool,  // Whether a copy may have been made between its first half and its end.
}

// Where a rename came from. Its slot may be long gone, so this is by name, and by directory
// if that was known.
pub type Origin = unknown | entry(NodeId?, List<u8>)

// A name in a directory, and what each tree has there. The root's slot has no parent.
pub data Slot { parent: NodeId?, name: List<u8>, live: NodeId? = none, reported: NodeId? = none }

pub type Tree {
  pub readonly nodes: IdMap<Node>,
  pub readonly slots: IdMap<Slot>,
  pub readonly root: SlotId,
  pub readonly identities: Identities = Identities(),
  // A directory outside the root, which holds what's between the two halves of a rename, and what
  // has gone missing from a listing.
  transit: NodeId,
  spare_number: Int = 0,  // It never goes back, so no name that's taken is tried twice.
}
  // A node and its slots agree, in both trees, and so do a directory and the slots in it.
  claim @live_links_agree([])
  claim @reported_links_agree([])
  claim children_agree(@nodes, @slots)
  claim @has_tops()
  claim @has_plain_names()
  // Nothing else forgets a write to a node that's still there.
  claim every method except [report_contents, inherit_contents, add_settled] {
    @keeps_writes(old self)
  }
  // Only these change which paths the reported tree has.
  claim every method except [
    add_settled,
    report_arrival,
    report_aside,
    report_in,
    report_deletion,
  ] { @reports_same_paths(old self) }

pub fn Tree.new() -> Tree {
  var nodes = IdMap<Node>.new(), slots = IdMap<Slot>.new()
  (root, _) = add_top_directory(edit nodes, edit slots)
  (_, transit) = add_top_directory(edit nodes, edit slots)
  Tree { nodes, slots, root, transit }
}

fn add_top_directory(edit nodes: IdMap<Node>, edit slots: IdMap<Slot>) -> (SlotId, NodeId) {
  slot = slots.add(Slot { parent: none, name: [] })
  node = nodes.add(Node { kind: :directory, live: slot, reported: slot })
  slots.at(slot).live = node
  slots.at(slot).reported = node
  (slot, node)
}

pub fn Tree.node(self, id: NodeId) -> read Node { @nodes.at(id) }
pub fn Tree.slot(self, id: SlotId) -> read Slot { @slots.at(id) }

pub fn Tree.live_slot(self, node: NodeId) -> SlotId {
  @node(node).live else panic("the node isn't in the live tree")
}

pub fn Tree.reported_slot(self, node: NodeId) -> SlotId {
  @node(node).reported else panic("the node isn't in the reported tree")
}

pub fn Tree.is_empty(self, slot: SlotId) -> Bool {
  @slot(slot).live is none and @slot(slot).reported is none
}

pub fn Tree.origin_at(self, id: SlotId?) -> Origin {
  slot = @slots.get(id else return :unknown) else return :unknown
  :entry(slot.parent else panic("the root is never renamed"), slot.name)
}

// Returns the slot for a name in a directory, which is added if there's none.
fn Tree.child_slot(edit self, directory: NodeId, name: [u8]) -> SlotId {
  proved require @nodes.get(directory)?.kind == :directory
  proved require directory == @transit or not name.has('/')
  claim @slots.get(result) is some(slot) and slot.parent == directory and slot.name == name
  claim @adds_pending(old self, []) and @keeps_slots(old self)
  claim @has_same_entries(old self)

  find_or_add_slot(edit @nodes, edit @slots, directory, name)
}

fn find_or_add_slot(
  edit nodes: IdMap<Node>,
  edit slots: IdMap<Slot>,
  directory: NodeId,
  name: [u8],
) -> SlotId {
  proved require children_agree(nodes, slots) and nodes.get(directory)?.kind == :directory
  claim children_agree(nodes, slots)
  claim slots.get(result) is some(slot) and slot.parent == directory and slot.name == name
  claim only_adds_slot(old nodes, old slots, nodes, slots, result)

  if nodes.at(directory).children.get(name) is some(slot) { return slot }
  slot = slots.add(Slot { parent: directory, name })
  nodes.at(directory).children.put(name, slot)
  slot
}

// Why something is in transit. Its slot there is named by this tag and a number.
table Absence | tag: u8 {
  renamed     | 'r'  // The number is the rename's cookie.
  missing     | 'm'  // The number is that of the node that a listing lacked.
}

fn Absence.slot_name(self, number: u64) -> [u8; 9] {
  var name = [@tag; 9]
  name[1..].copy_from(number.le_bytes())
  name
}

// Returns the slot where the subject of a rename waits for the rename's second half.
pub fn Tree.transit_slot(edit self, cookie: u64) -> SlotId {
  claim @slots.has(result) and @is_transit_slot(result)
  claim @adds_pending(old self, []) and @keeps_slots(old self)

  @child_slot(@transit, Absence.renamed.slot_name(cookie))
}

pub fn Tree.find_transit_slot(self, cookie: u64) -> SlotId? {
  @node(@transit).children.get(Absence.renamed.slot_name(cookie))
}

// Returns a slot beside those, for a node that has gone missing.
pub fn Tree.missing_slot(edit self, node: NodeId) -> SlotId {
  claim @adds_pending(old self, [])

  @child_slot(@transit, Absence.missing.slot_name(node.number()))
}

pub fn Tree.is_transit_slot(self, slot: SlotId) -> Bool { @slot(slot).parent == @transit }

// How far a path could be followed. If it's not complete, `slot` should have held a directory.
pub data Lookup { slot: SlotId, is_complete: Bool }

// Follows a path through the live tree. The slot that it ends at may be empty.
pub fn Tree.look_up(edit self, path: [u8]) -> Lookup {
  claim @adds_pending(old self, [])
  claim @slots.has(result.slot) and not @is_transit_slot(result.slot)

  var slot = @root
  if path.is_empty() { return Lookup { slot, is_complete: true } }
  for name in path.split('/') {
    invariant @adds_pending(old self, []) and @reports_same_paths(old self)
    invariant @slots.get(slot) is some(at)
      and at.parent != @transit
      and (slot == @root or at.parent is not none)

    directory = @slot(slot).live else return Lookup { slot, is_complete: false }
    if @node(directory).kind == :file { return Lookup { slot, is_complete: false } }
    slot = @child_slot(directory, name)
  }

  Lookup { slot, is_complete: true }
}

// What one of the trees has at a path that isn't empty.
pub fn Tree.find(self, view: View, path: [u8]) -> NodeId? {
  var node = try @slot(@root).live
  for name in path.split('/') {
    slot = @slot(try @node(node).children.get(name))
    node = try if view == :live { slot.live } else { slot.reported }
  }

  node
}

// The slot of the directory that holds this one: where it is, or where it was if it's deleted.
pub fn Tree.slot_above(self, slot: SlotId) -> SlotId? {
  parent = try @slot(slot).parent
  @node(parent).live else @reported_slot(parent)
}

// Whether a slot is one of `tops`, or is below one.
pub fn Tree.is_within_any(self, slot: SlotId, tops: Set<SlotId>) -> Bool {
  var next: SlotId? = slot
  while not tops.is_empty() and next is some(at) {
    if tops.has(at) { return true }
    next = @slot_above(at)
  }

  false
}

// The slot in transit that this one is at or below, or else the root.
pub fn Tree.top_above(self, slot: SlotId) -> SlotId {
  var top = slot
  while not @is_transit_slot(top) and @slot_above(top) is some(above) { top = above }
  top
}

pub fn Tree.is_in_transit(self, slot: SlotId) -> Bool { @top_above(slot) != @root }

// Whether it's a listing that put a slot in transit, so that no second half is to come.
pub fn Tree.is_missing(self, slot: SlotId) -> Bool {
  @slot(@top_above(slot)).name.first() == Absence.missing.tag
}

pub fn Tree.has_left(self, node: NodeId) -> Bool {
  @is_in_transit(@node(node).live else return true)
}

// The live nodes at or below a slot that have identities, each directory before what it holds.
pub fn Tree.identified_within(self, top: SlotId) -> List<NodeId> {
  if @identities.is_empty() { return [] }
  var found = List<NodeId>(), unvisited: List<SlotId> = [top]
  while unvisited.pop() is some(slot) {
    node = @slot(slot).live else continue
    if @identities.of(node) is not none { found.push(node) }
    for _, child in @node(node).children { unvisited.push(child) }
  }

  found
}

pub fn Tree.is_in_deleted_directory(self, slot: SlotId) -> Bool {
  @slot(slot).parent is some(parent) and @node(parent).live is none
}

// A slot's path in the live tree, which has to have its directory.
pub fn Tree.live_path(self, slot: SlotId) -> List<u8> { @path(:live, slot) }

// The path of a node in the reported tree. No instruction is about the root.
pub fn Tree.reported_path(self, node: NodeId) -> List<u8> {
  claim @reports_at(node, names_of(result))

  slot = @reported_slot(node)
  if @slot(slot).parent is none { panic("an instruction would be about the root") }
  @path(:reported, slot)
}

fn Tree.path(self, view: View, slot: SlotId) -> List<u8> {
  spec node = @slots.get(slot)?.reported
  spec is_reported = view == :reported and node is not none and @slots.get(slot)?.parent is not none
  claim if is_reported {
    names_of(result).size > 0 and @follow(:reported, @top(), names_of(result)) == node
  }

  var backwards = List<u8>(), at = slot, is_last_name = true
  while @slot(at).parent is some(parent) {
    invariant if is_last_name { at == slot and backwards.is_empty() }
    invariant if is_reported and not is_last_name {
      @slots.get(at)?.reported is some(directory)
        and directory != @transit
        and @follow(:reported, directory, names_of(backwards.reversed())) == node
    }

    spec below = backwards.reversed()
    if not is_last_name { backwards.push('/') }
    spec before = backwards
    name = @slot(at).name
    for index, byte in reverse name {
      invariant backwards == before + name[index..].reversed()

      backwards.push(byte)
    }

    prove backwards.reversed() == if is_last_name { name } else { name + ['/'] + below }
    proof parts_join(name, '/', below)
    proof first_step(self, parent, name, if is_last_name { [] } else { names_of(below) })
    is_last_name = false
    at = if view == :live { @live_slot(parent) } else { @reported_slot(parent) }
  }

  backwards.reverse()
  backwards
}

// Changes to the live tree.

pub fn Tree.create(edit self, slot: SlotId, kind: Kind, now: Millis) -> NodeId {
  require @slot(slot).live is none and not @is_in_deleted_directory(slot)
  claim @adds_pending(old self, [slot])

  node = @nodes.add(Node { kind, live: slot, changed_since: now })
  @slots.at(slot).live = node
  node
}

pub fn Tree.mark_changed(edit self, node: NodeId, now: Millis) {
  claim every id: SlotId {
    if @is_pending(id) { (old self).is_pending(id) or @node(node).live == id }
  }

  if @node(node).changed_since is none { @nodes.at(node).changed_since = now }

  // The backup may get what no listing has shown, so the old stamp no longer vouches for it.
  @nodes.at(node).stamp = none
}

// Has a new node go on from the one that it turns out to have moved from.
pub fn Tree.inherit_contents(edit self, node: NodeId, former: NodeId) {
  require @node(node).reported is none
  claim @adds_pending(old self, [])
  claim every other: NodeId {
    other == node or identical(@nodes.get(other), (old @nodes).get(other))
  }

  // A file is spared its copy just when its identity and its stamp both vouch for the old one.
  spec before = (old @nodes).at(node)
  spec source = (old @nodes).at(former)
  claim if before.kind == :file and before.changed_since is not none {
    (@nodes.at(node).changed_since is none)
      == (@identities.of(node) is not none
        and @identities.of(node) == @identities.of(former)
        and before.stamp is not none
        and before.stamp == source.stamp
        and source.changed_since is none
        and not before.was_written)
  }

  // The harm: a move loses an unreported write, or makes it seem newer than it is.
  claim if source.changed_since is some(written) {
    @nodes.at(node).changed_since is some(since) and since <= written
  }

  was = @node(former)
  new = @node(node)
  is_same = new.kind == :directory
    or (@identities.of(node) is some(identity) and @identities.of(former) == identity)
  if was.changed_since is some(time) {
    @nodes.at(node).changed_since = min(time, new.changed_since else time)
  } else if is_same and was.stamp is not none and was.stamp == new.stamp and not new.was_written {
    @nodes.at(node).changed_since = none
  }
}

pub fn Tree.set_written(edit self, node: NodeId) { @nodes.at(node).was_written = true }
pub fn Tree.set_stamp(edit self, node: NodeId, stamp: u64?) { @nodes.at(node).stamp = stamp }

pub fn Tree.set_overwrite(edit self, node: NodeId, take overwrite: Overwrite?) {
  claim @adds_pending(old self, []) and identical(@slots, old @slots)

  @nodes.at(node).overwrite = overwrite
}

// Moves whatever is in a slot, in place of whatever is in another. Neither may be below the other.
pub fn Tree.move(edit self, from: SlotId, to: SlotId) {
  require @slot(from).parent is not none
  claim @adds_pending(old self, [from, to])
  claim if (old self).is_transit_slot(from) and from != to { not @is_pending(from) }

  @delete(to)
  if @is_in_deleted_directory(to) { panic("a move would end in a deleted directory") }
  node = @slots.at(from).live.take() else return
  @slots.at(to).live = node
  @nodes.at(node).live = to
}

// Takes whatever is in a slot out of the live tree, with all that's below it.
pub fn Tree.delete(edit self, slot: SlotId) {
  require @slot(slot).parent is not none
  claim @slots.get(slot)?.live is none
  claim @has_only_lost_live_nodes(old self)
  claim @adds_pending(old self, [slot])
  claim if (old self).is_transit_slot(slot) { not @is_pending(slot) }

  top = @slots.at(slot).live.take() else return
  var doomed: List<NodeId> = [top]
  while doomed.pop() is some(node) {
    invariant @is_well_formed(doomed, [])
    invariant not doomed.has(@transit)
    invariant @slots.get(slot)?.live is none and @has_only_lost_live_nodes(old self)
    invariant @adds_pending(old self, [slot])

    children = @nodes.at(node).children
    for _, child in children {
      invariant @is_well_formed(doomed + [node], [])
      invariant not doomed.has(@transit)
      invariant @slots.get(slot)?.live is none and @has_only_lost_live_nodes(old self)
      invariant every id: SlotId {
        if @is_pending(id) {
          (old self).is_pending(id) or id == slot or @slots.at(id).parent == node
        }
      }

      invariant every name, done in children { _rest.has(name) or @slots.get(done)?.live is none }

      if @slots.at(child).live.take() is some(inner) { doomed.push(inner) }
    }

    // Nothing is left in the directory, so it can go. This step keeps the proof short.
    prove every id: SlotId {
      if @slots.get(id) is some(inner) and inner.parent == node { inner.live is none }
    }

    if @nodes.at(node).reported is none {
      free_node(edit @nodes, edit @slots, edit @identities, node)
    } else {
      @nodes.at(node).live = none
    }
  }
}

// Changes to the identities, which leave both trees alone.

// Only a listing can show that an identity is shared, by giving it to several paths.
pub fn Tree.learn_identity(
  edit self,
  node: NodeId,
  identity: Identity,
  is_listed_as_shared: Bool = false,
) {
  @identities.learn(node, identity, is_listed_as_shared)
  if @nodes.at(node).reported is none { @identities.note_new(node) }
}

pub fn Tree.forget_identity(edit self, node: NodeId) { @identities.forget(node) }
pub fn Tree.note_copy(edit self, node: NodeId) { @identities.note_copy(node) }

pub fn Tree.note_receipt(edit self, node: NodeId, stamp: u64) -> Bool {
  @identities.note_receipt(node, stamp)
}

pub fn Tree.note_write(edit self, identity: Identity, now: Millis) -> Set<NodeId> {
  @identities.note_write(identity, now)
}

pub fn Tree.note_change(
  edit self,
  identity: Identity,
  change: LinkChange,
  listed: Set<SlotId>,
) -> Set<NodeId> {
  @identities.note_change(identity, change, id => {
    change.is_in(@nodes.at(id).stamp) or (@nodes.at(id).live is some(slot) and listed.has(slot))
  })
}

// Changes to the reported tree.

// Puts a node where the live tree has it.
pub fn Tree.report_arrival(edit self, node: NodeId) {
  claim @has_placed(old self, node) and @adds_pending(old self, [])

  @report_in(node, @live_slot(node))
}

// Puts a node at the top of the tree, under a name that neither tree uses, and returns that slot.
pub fn Tree.report_aside(edit self, node: NodeId) -> SlotId {
  require @node(node).reported != @node(node).live
  claim @adds_pending(old self, [result])
  claim @has_placed(old self, node)

  top = @slot(@root).live else panic("the root is never deleted")
  while @node(top).children.has(".settler-{@spare_number}".bytes) { @spare_number += 1 }
  slot = @child_slot(top, ".settler-{@spare_number}")
  @report_in(node, slot)
  slot
}

fn Tree.report_in(edit self, node: NodeId, slot: SlotId) {
  require @slot(slot).parent is some(parent)
    and parent != @transit
    and @node(parent).reported is not none
  require @node(node).reported != @root and node != @transit
  claim @has_placed(old self, node)

  if @slot(slot).reported is not none { panic("an instruction would overwrite a path") }
  if @node(node).reported is some(source) { @slots.at(source).reported = none }
  @slots.at(slot).reported = node
  @nodes.at(node).reported = slot
}

pub fn Tree.report_contents(edit self, node: NodeId) {
  claim every other: NodeId {
    other == node or identical(@nodes.get(other), (old @nodes).get(other))
  }

  @nodes.at(node).changed_since = none
}

// Puts what the backup already has in both trees.
pub fn Tree.add_settled(edit self, slot: SlotId, kind: Kind, stamp: u64) -> NodeId {
  claim @adds_pending(old self, [])

  node = @create(slot, kind, 0)
  @set_stamp(node, stamp)
  @report_arrival(node)
  @report_contents(node)
  node
}

// Takes a deleted node out of the reported tree, with all that's below it.
pub fn Tree.report_deletion(edit self, top: NodeId) {
  require @node(top).live is none
  claim @has_removed(old self, top)
  claim @adds_pending(old self, [])

  @slots.at(@reported_slot(top)).reported = none
  var doomed: List<NodeId> = [top]
  while doomed.pop() is some(node) {
    invariant @is_well_formed([], doomed)
    invariant @is_removing(old self, top, doomed, none)
    invariant @adds_pending(old self, [])

    if @nodes.at(node).live is not none { panic("an instruction would delete what still exists") }
    children = @nodes.at(node).children
    for _, child in children {
      invariant @is_well_formed([], doomed + [node])
      invariant @is_removing(old self, top, doomed + [node], node)
      invariant @adds_pending(old self, [])
      invariant every name, done in children {
        _rest.has(name) or @slots.get(done)?.reported is none
      }

      if @slots.at(child).reported.take() is some(inner) { doomed.push(inner) }
    }

    free_node(edit @nodes, edit @slots, edit @identities, node)
  }
}

// Whether a node is new, and another of its kind is deleted.
pub fn Tree.can_replace(self, id: NodeId, other: NodeId) -> Bool {
  @nodes.get(id) is some(node)
    and node.reported is none
    and node.live is not none
    and @nodes.get(other) is some(replaced)
    and replaced.reported is some(place)
    and @slots.get(place)?.parent != other
    and replaced.live is none
    and replaced.kind == node.kind
}

// A slot of a deleted directory, and the one with its name in the directory that replaced it.
pub data Merge { from: SlotId, into: SlotId, above: SlotId, was_reported: Bool }

// Lets a new node stand for a deleted one, wherever the reported tree has that. If they're
// directories, the new one gets the old one's reported entries, and the slots are added to
// `merges`.
pub fn Tree.report_replacement(
  edit self,
  node: NodeId,
  replaced: NodeId,
  edit merges: List<Merge>,
) {
  proved require @can_replace(node, replaced)
  claim (old merges).is_prefix_of(merges)
  claim every id: SlotId {
    if @is_pending(id) { (old self).is_pending(id) or fills(merges, id) }
  }

  above = @live_slot(node)
  place = @reported_slot(replaced)
  @slots.at(place).reported = node
  @nodes.at(node).reported = place

  children = copy @nodes.at(replaced).children
  for name, from in children {
    invariant @is_well_formed([], [replaced])
    invariant @is_replacing(old self, replaced, node, _rest)
    invariant (old merges).is_prefix_of(merges)
    invariant every id: SlotId {
      if @is_pending(id) { (old self).is_pending(id) or fills(merges, id) }
    }

    invariant @nodes.get(replaced) is some(was) and was.live is none and was.reported is not none
    invariant @nodes.get(node) is some(new)
      and new.reported == place
      and new.kind == (old @nodes).at(replaced).kind
    invariant every id: SlotId {
      if (old @slots).get(id) is some(was) {
        @slots.get(id) is some(slot) and slot.parent == was.parent and slot.name == was.name
      }
    }

    invariant every id: SlotId {
      if @slots.get(id) is some(slot) and slot.reported is not none {
        slot.parent != if _rest.has(slot.name) { node } else { replaced }
      }
    }

    prove (old @slots).get(from) is some(was) and was.parent == replaced and was.name == name
    prove (old @nodes).at(replaced).kind == :directory
    into = find_or_add_slot(edit @nodes, edit @slots, node, name)
    inner = @slots.at(from).reported.take()
    @slots.at(into).reported = inner
    if inner is some(id) { @nodes.at(id).reported = into }
    merges.push(Merge { from, into, above, was_reported: inner is not none })
  }

  free_node(edit @nodes, edit @slots, edit @identities, replaced)
  proof replacement_keeps_paths(self, old self, replaced, node)
}

// Freeing.

fn free_node(edit nodes: IdMap<Node>, edit slots: IdMap<Slot>, edit known: Identities, id: NodeId) {
  proved require children_agree(nodes, slots)
  claim every other: NodeId {
    identical(nodes.get(other), if other == id { none } else { (old nodes).get(other) })
  }

  claim every slot: SlotId {
    identical(
      slots.get(slot),
      if (old slots).get(slot)?.parent == id { none } else { (old slots).get(slot) },
    )
  }

  known.forget(id)
  node = nodes.remove(id) else panic("a node is freed once")
  for _, child in node.children {
    invariant every slot: SlotId {
      identical(
        slots.get(slot),
        if (old slots).get(slot) is some(before)
            and before.parent == id
            and not _rest.has(before.name) {
          none
        } else {
          (old slots).get(slot)
        },
      )
    }

    _ = slots.remove(child)
  }
}

pub fn Tree.free_if_empty(edit self, id: SlotId) {
  if not @is_empty(id) { return }
  slot = @slots.remove(id) else panic("a slot is freed once")
  if slot.parent is some(parent) { @nodes.at(parent).children.swap_remove(slot.name) }
}
