// Recognizes moves by their identities. A listing is recorded path by path, so a move starts out as
// two nodes: one that has left, and a new one. Pairing them lets the new one take over the old
// one's place in the backup. From then on, it's just like a node that was notified as renamed.

part of settler

// Takes out of a slot what a listing shows to be gone from it. Another may show where it went, so
// it's kept aside for a while, along with the deadlines of all that it holds.
fn Settler.lose(edit self, slot: SlotId, edit lost: List<NodeId>) {
  proved require @timers.wait_of(slot) is not none

  if @tree.identities.is_empty() { return @tree.delete(slot) }
  lost.extend(@tree.identified_within(slot))
  if @occupant(slot) is some(leaving) { @renames.note_leaving(slot, leaving) }
  @set_missing(slot, @new_wait())
}

fn Settler.set_missing(edit self, slot: SlotId, known: Wait) {
  proved require known.first <= @now
  claim @timers.adds_none_after(old @timers, known.first)

  aside = @tree.missing_slot(@tree.slot(slot).live else return)
  @timers.touch(slot, known)
  @timers.touch(aside, known)
  @note_move(slot)
  @tree.move(slot, aside)
}

// Records a deletion that was notified. The disk may now reuse the identities.
fn Settler.record_deletion(edit self, slot: SlotId) {
  proved require @timers.wait_of(slot) is not none

  identified = @tree.identified_within(slot)
  for node in identified { @tree.forget_identity(node) }
  @tree.delete(slot)
}

// Pairs the ends of each move that a listing has completed. It may have shown either end.
fn Settler.pair_listed_moves(edit self, changed: [NodeId], lost: [NodeId]) {
  new_ends = changed + lost.filter_map(node => @tree.identities.later(node))
  for node in changed { @confirm_departure(node) }
  for node in new_ends { @trace_back(node, @new_wait()) }
}

// If a listed node is what a first half took, its second half needs no other listing.
fn Settler.confirm_departure(edit self, node: NodeId) {
  if @tree.node(node).reported is not none { return }  // The two won't be paired.
  former = @tree.identities.earlier(node) else return
  if @tree.node(former).live is some(transit) { @renames.confirm(transit) }
}

// Pairs what a first half took with what a listing had already shown elsewhere. That's put off
// until a timer wakes, since a second half may yet show that the two are links.
fn Settler.trace_departure(edit self, transit: SlotId) {
  claim every time: Int {
    if (old @timers).have_started_by(time) { @timers.have_started_by(time) }
  }

  if not @renames.start_tracing(transit) { return }
  wait = @timers.wait_of(transit) else panic("a first half has a timer")
  found = @tree.identified_within(transit).filter_map(node => @tree.identities.later(node))
  for node in found { @trace_back(node, wait) }
}

// Pairs a new node with what had its identity before it, if that has left. It may have moved more
// than once. `known` is the wait of the end that came last.
fn Settler.trace_back(edit self, node: NodeId, known: Wait) {
  proved require known.first <= @now
  claim @timers.adds_none_after(old @timers, known.first)

  while @tree.identities.earlier(node) is some(former)
      and @tree.node(node).reported is none
      and @tree.has_left(former)
      and not @tree.has_left(node) {
    @pair(Ends { former, node }, known)
  }
}

type Ends { former: NodeId, node: NodeId }

fn Settler.pair(edit self, top: Ends, known: Wait) {
  proved require known.first <= @now
  claim @timers.adds_none_after(old @timers, known.first)

  var pairs: List<Ends> = [top], done = 0
  while done < pairs.size {
    @compare(pairs[done], known, edit pairs)
    done += 1
  }

  source = @tree.node(top.former).live
  @timers.touch(@tree.live_slot(top.node), known)
  if source is some(slot) {
    // If a second half brings its directory back, this was only a link, and is still in there.
    above = @tree.top_above(slot)
    if above == slot { @renames.note_pairing(above, top.node) } else { @renames.distrust(above) }

    @timers.touch(slot, known)
    @tree.delete(slot)
  }

  for ends in pairs {
    // One that the backup never had has just been freed, and the other end stays a creation.
    if @tree.nodes.has(ends.former) { @take_over(ends, known) }
  }
}

// Hands on what's unreported about a node, and adds to `pairs` what has gone along in it.
fn Settler.compare(edit self, ends: Ends, known: Wait, edit pairs: List<Ends>) {
  proved require known.first <= @now
  claim @timers.adds_none_after(old @timers, known.first)

  @keep_deadline(ends, known)
  if @overlap.may_have_miscopied(ends.former) { @tree.set_stamp(ends.former, none) }
  @tree.inherit_contents(ends.node, ends.former)

  children = copy @tree.node(ends.former).children
  for name, slot in children {
    former = @tree.slot(slot).live else continue
    if @tree.node(ends.node).children.get(name) is some(twin)
        and @tree.slot(twin).live is some(node) {
      if @went_along(Ends { former, node }) {
        pairs.push(Ends { former, node })
        continue
      }

      @keep_deadline(Ends { former, node }, known)  // The path's wait goes on, as after a save.
    }

    @set_missing(slot, known)
  }
}

fn Settler.keep_deadline(edit self, ends: Ends, known: Wait) {
  proved require known.first <= @now
  claim @timers.adds_none_after(old @timers, known.first)

  first = @tree.node(ends.former).changed_since else return
  @timers.touch(@tree.live_slot(ends.node), Wait {
    first: min(first, known.first),
    last: known.last,
  })
}

// Whether two nodes with one name, at the two ends of a directory's move, are the same thing.
fn Settler.went_along(self, ends: Ends) -> Bool {
  @tree.node(ends.node).reported is none
    and @tree.node(ends.node).kind == @tree.node(ends.former).kind
    and match @tree.identities.of(ends.former) {
      some(identity) => @tree.identities.of(ends.node) == identity
      none => @tree.identities.earlier(ends.node) is none
    }
}

fn Settler.take_over(edit self, ends: Ends, known: Wait) {
  require @tree.can_replace(ends.node, ends.former)
  proved require known.first <= @now
  claim @timers.adds_none_after(old @timers, known.first)

  slot = @tree.live_slot(ends.node)
  @timers.touch(slot, known)
  var merges = List<Merge>()
  @tree.report_replacement(ends.node, ends.former, edit merges)
  inherit_waits(edit @timers, merges)
  @tree.note_copy(ends.node)

  @end_needless_wait(slot)
  for merge in merges {
    invariant @timers.adds_none_after(old @timers, known.first)

    @end_needless_wait(merge.into)
  }
}

// A timer on what only went along with its directory would have that moved before it's due.
fn Settler.end_needless_wait(edit self, slot: SlotId) {
  claim every time: Int {
    if (old @timers).have_started_by(time) { @timers.have_started_by(time) }
  }

  node = @tree.slot(slot).live else return
  if @tree.slot(slot).reported == node and @tree.node(node).changed_since is none {
    @end_wait(slot)
  }
}
