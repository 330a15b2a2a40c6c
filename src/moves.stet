// Recognizes moves by their identities. A listing is recorded path by path, so a move starts out as
// two nodes: one that has left, and a new one. Pairing them lets the new one take over the old
// one's place in the backup. From then on, it's just like a node that was notified as renamed.

part of settler

// Takes out of a slot what a listing shows to be gone from it. Another may show where it went, so
// it's kept aside for a while, along with the deadlines of all that it holds.
fn Settler.lose(edit self, slot: SlotId, edit lost: List<NodeId>) {
  proved require @timers.wait_of(slot) is not none

  known = @tree.identified_within(slot)
  if known.is_empty() { return @tree.delete(slot) }
  lost.extend(known)
  if @occupant(slot) is some(leaving) { @last_to_leave[slot] = leaving }
  @set_missing(slot, @now)
}

fn Settler.set_missing(edit self, slot: SlotId, time: Millis) {
  claim @timers.adds_none_after(old @timers, time)

  aside = @tree.missing_slot(@tree.slot(slot).live else return)
  @timers.touch(slot, Wait { first: time, last: time })
  @timers.touch(aside, Wait { first: time, last: time })
  @tree.move(slot, aside)
}

// Records a deletion that was notified. The disk may now reuse the identities.
fn Settler.record_deletion(edit self, slot: SlotId) {
  proved require @timers.wait_of(slot) is not none

  known = @tree.identified_within(slot)
  for node in known { @tree.forget_identity(node) }
  @tree.delete(slot)
}

// Pairs a new node with what had its identity before it, if that has left. It may have moved more
// than once. Both ends were known at `time`.
fn Settler.trace_back(edit self, node: NodeId, time: Millis) {
  claim @timers.adds_none_after(old @timers, time)

  while @tree.identities.earlier(node) is some(former)
      and @tree.node(node).reported is none
      and @tree.has_left(former)
      and not @tree.has_left(node) {
    @pair(Ends { former, node }, time)
  }
}

type Ends { former: NodeId, node: NodeId }

fn Settler.pair(edit self, top: Ends, time: Millis) {
  claim @timers.adds_none_after(old @timers, time)

  var pairs: List<Ends> = [top], done = 0
  while done < pairs.size {
    invariant @timers.adds_none_after(old @timers, time)

    @compare(pairs[done], time, edit pairs)
    done += 1
  }

  source = @tree.node(top.former).live
  @timers.touch(@tree.live_slot(top.node), Wait { first: time, last: time })
  if source is some(slot) {
    @timers.touch(slot, Wait { first: time, last: time })
    @tree.delete(slot)
  }

  for ends in pairs {
    invariant @timers.adds_none_after(old @timers, time)

    // One that the backup never had has just been freed, and the other end stays a creation.
    if @tree.nodes.has(ends.former) { @take_over(ends, time) }
  }
}

// Hands on what's unreported about a node, and adds to `pairs` what has gone along in it.
fn Settler.compare(edit self, ends: Ends, time: Millis, edit pairs: List<Ends>) {
  claim @timers.adds_none_after(old @timers, time)

  @keep_deadline(ends, time)
  @tree.inherit_contents(ends.node, ends.former)

  children = copy @tree.node(ends.former).children
  for name, slot in children {
    invariant @timers.adds_none_after(old @timers, time)

    former = @tree.slot(slot).live else continue
    if @tree.node(ends.node).children.get(name) is some(twin)
        and @tree.slot(twin).live is some(node) {
      if @went_along(Ends { former, node }) {
        pairs.push(Ends { former, node })
        continue
      }

      @keep_deadline(Ends { former, node }, time)  // The path's wait goes on, as after a save.
    }

    @set_missing(slot, time)
  }
}

fn Settler.keep_deadline(edit self, ends: Ends, time: Millis) {
  claim @timers.adds_none_after(old @timers, time)

  first = @tree.node(ends.former).changed_since else return
  @timers.touch(@tree.live_slot(ends.node), Wait { first: min(first, time), last: time })
}

// Whether two nodes with one name, at the two ends of a directory's move, are the same thing.
fn Settler.went_along(self, ends: Ends) -> Bool {
  @tree.node(ends.node).reported is none
    and @tree.node(ends.node).kind == @tree.node(ends.former).kind
    and match @tree.identities.of(ends.former) {
      some(identity) => @tree.identities.of(ends.node) == identity
      none => @tree.identities.earlier(ends.node) is none
    }
}

fn Settler.take_over(edit self, ends: Ends, time: Millis) {
  require @tree.can_replace(ends.node, ends.former)
  claim @timers.adds_none_after(old @timers, time)

  slot = @tree.live_slot(ends.node)
  @timers.touch(slot, Wait { first: time, last: time })
  var merges = List<Merge>()
  @tree.report_replacement(ends.node, ends.former, edit merges)
  inherit_waits(edit @timers, merges)

  @end_needless_wait(slot)
  for merge in merges {
    invariant @timers.adds_none_after(old @timers, time)

    @end_needless_wait(merge.into)
  }
}

// A timer on what only went along with its directory would have that moved before it's due.
fn Settler.end_needless_wait(edit self, slot: SlotId) {
  claim every time: Int {
    if (old @timers).have_started_by(time) { @timers.have_started_by(time) }
  }

  node = @tree.slot(slot).live else return
  if @tree.slot(slot).reported == node and @tree.node(node).changed_since is none {
    @end_wait(slot)
  }
}
