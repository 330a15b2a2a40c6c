// Which nodes of the picture have each identity. Several may, as hard links do, or the two ends of
// a move that haven't been paired yet.

import ./timers { Millis }
import ./tree { Kind, NodeId }

// A file and a directory are never the same thing, whatever their numbers.
pub data Identity { number: u64, kind: Kind }

// How a change to a file became known to its other links.
pub type LinkChange =
  | notified_write
  | new_stamp(u64)
  // One listing gave the links different stamps, and no link can have them all.
  | several_stamps

// Whether a link with this stamp has the change already.
pub fn LinkChange.is_in(self, stamp: u64?) -> Bool { self is :new_stamp(shown) and stamp == shown }

// The nodes with one identity are linked in the order in which they got it.
type Member {
  identity: Identity,
  earlier: NodeId?,
  later: NodeId? = none,
  receipt: u64? = none,  // The stamp of its last one.
}

type Group {
  latest: NodeId? = none,
  is_shared: Bool = false,     // One listing gave it to several paths, so it shows no move.
  written_at: Millis? = none,  // When a write to one of them was last notified.
  compared_with: u64? = none,  // The stamp that they've all been checked against since then.
  // Those that no write has reached since they were listed or copied. A storm skips the others.
  unwritten: Set<NodeId> = Set(),
}

pub type Identities {
  members: Map<NodeId, Member>,
  groups: Map<Identity, Group>,
  newcomers: Set<NodeId> = Set(),  // New nodes that would be moves if an earlier one left.
}

pub fn Identities.new() -> Identities { Identities { members: Map(), groups: Map() } }

pub fn Identities.is_empty(self) -> Bool { @groups.is_empty() }
pub fn Identities.of(self, node: NodeId) -> Identity? { @members.get(node)?.identity }

// Whether a node has this identity, and finding it elsewhere could show a move.
pub fn Identities.can_move(self, identity: Identity) -> Bool {
  @groups.get(identity)?.is_shared == false
}

// The node that this one may have moved from.
pub fn Identities.earlier(self, node: NodeId) -> NodeId? {
  member = try @members.get(node)
  if @can_move(member.identity) { member.earlier } else { none }
}

pub fn Identities.later(self, node: NodeId) -> NodeId? { @members.get(node)?.later }

pub fn Identities.has_newcomers(self) -> Bool { not @newcomers.is_empty() }

pub fn Identities.note_new(edit self, node: NodeId) {
  if @earlier(node) is not none { @newcomers.add(node) }
}

pub fn Identities.learn(edit self, node: NodeId, identity: Identity, is_listed_as_shared: Bool) {
  if @of(node) != identity {
    @forget(node)
    earlier = replace(edit @groups.get_or_insert(identity, Group {}).latest, node)
    if earlier is some(id) { @members[id].later = node }
    @members[node] = Member { identity, earlier }
  }

  stays_shared = not @can_move(identity) and not @is_alone(node)
  edit group = @groups[identity]
  group.is_shared = is_listed_as_shared or stays_shared
  group.unwritten.add(node)
}

pub fn Identities.is_alone(self, node: NodeId) -> Bool {
  member = @members.get(node) else return true
  member.earlier is none and member.later is none
}

pub fn Identities.forget(edit self, node: NodeId) {
  Member { identity, earlier, later, receipt: _ } = @members.swap_remove(node) else return
  if earlier is some(id) { @members[id].later = later }
  if later is some(id) { @members[id].earlier = earlier }
  @newcomers.swap_remove(node)

  edit group = @groups[identity]
  group.unwritten.swap_remove(node)
  if later is none { group.latest = earlier }
  match group.latest {
    some(id) => if @is_alone(id) { @groups[identity].is_shared = false }
    none => _ = @groups.swap_remove(identity)
  }
}

// Notes that a node has been copied, or has taken over another's copy.
pub fn Identities.note_copy(edit self, node: NodeId) {
  @newcomers.swap_remove(node)
  if @of(node) is some(identity) { @groups[identity].unwritten.add(node) }
}

pub fn Identities.has_receipt(self, node: NodeId) -> Bool {
  @members.get(node)?.receipt is not none
}

// Returns false if a receipt only repeats the node's last one.
pub fn Identities.note_receipt(edit self, node: NodeId, stamp: u64) -> Bool {
  edit member = @members.get(node) else return true
  edit group = @groups[member.identity]
  if group.compared_with != stamp { group.compared_with = none }  // This node is yet to be checked.
  replace(edit member.receipt, stamp) != stamp
}

// Returns the files that a notified write has yet to reach.
pub fn Identities.note_write(edit self, identity: Identity, now: Millis) -> Set<NodeId> {
  if identity.kind == :directory { return Set() }
  edit group = @groups.get(identity) else return Set()
  group.written_at = now
  group.compared_with = none
  replace(edit group.unwritten, Set())
}

// The same for a change that only stamps show. It doesn't reach a file that `is_current`.
pub fn Identities.note_change(
  edit self,
  identity: Identity,
  change: LinkChange,
  is_current: fn(NodeId) -> Bool,
) -> Set<NodeId> {
  edit group = @groups.get(identity) else return Set()
  if identity.kind == :directory or change.is_in(group.compared_with) { return Set() }
  group.compared_with = if change is :new_stamp(stamp) { stamp } else { none }
  stale = group.unwritten.filter(node => not is_current(node))
  group.unwritten.remove_all(stale)
  stale
}

pub fn Identities.written_at(self, node: NodeId) -> Millis? { @groups[try @of(node)].written_at }
