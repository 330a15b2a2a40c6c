// A write to a file is a write to every file that's known by its identity.

part of settler

// Records a write that was notified.
fn Settler.record_write(edit self, node: NodeId) {
  proved require if @tree.nodes.get(node)?.live is some(slot) { @timers.wait_of(slot) is not none }
  claim @timers.keeps_running(old @timers) and identical(@tree.slots, old @tree.slots)

  @tree.mark_changed(node, @now)
  @tree.set_written(node)
  @write_links(@tree.identities.of(node))
}

fn Settler.write_links(edit self, identity: Identity?) {
  claim @timers.keeps_running(old @timers) and identical(@tree.slots, old @tree.slots)

  written = identity else return
  if not @overlap.copied.is_empty() { @overlap.passed_on[written] = :notified_write }
  links = @tree.note_write(written, @now)
  for link in links { @write_link(link) }
}

// Passes on the changes in a listing to the links that it didn't cover. Each identity's links are
// visited once, however many stamps it was listed with.
fn Settler.restamp_links(edit self, changed: [NodeId], listed: Set<SlotId>) {
  var changes = Map<Identity, LinkChange>()
  for node in changed {
    identity = @tree.identities.of(node) else continue
    if @tree.node(node).changed_since is none { continue }  // It had only moved.
    stamp = @tree.node(node).stamp else continue
    edit change = changes.get_or_insert(identity, :new_stamp(stamp))
    if not change.is_in(stamp) { change = :several_stamps }
  }

  for identity, change in changes { @pass_on(identity, change, listed) }
}

// Counts each link as written, unless it has this change or is in one of the `current` slots.
fn Settler.pass_on(edit self, identity: Identity, change: LinkChange, current: Set<SlotId>) {
  if not @overlap.copied.is_empty() { @overlap.passed_on[identity] = change }
  links = @tree.note_change(identity, change, current)
  for link in links { @write_link(link) }
}

fn Settler.write_link(edit self, node: NodeId) {
  claim @timers.keeps_running(old @timers) and identical(@tree.slots, old @tree.slots)

  if @tree.node(node).live is some(slot) {
    // This doesn't put off the deletion of a link that has left the tree.
    last: Millis = if @tree.is_in_transit(slot) { 0 } else { @now }
    @timers.touch(slot, Wait { first: @now, last })
  }

  @tree.mark_changed(node, @now)
}

// When the file in a slot will have gone quiet under its other names.
fn Settler.links_quiet_at(self, slot: SlotId) -> Int? {
  written_at = try @tree.identities.written_at(try @tree.slot(slot).live)
  if @tree.is_in_transit(slot) { none } else { written_at + @timers.quiet }
}
