// What's remembered of renames while their paths wait. The only other memory of one is a node's
// `Overwrite`, which outlasts the wait. This knows nothing of the picture or of time.

import ./identities { Identity }
import ./tree { Kind, NodeId, Origin, Overwrite, SlotId }

// What was in a slot. Its identity may outlast its node.
pub data Occupant { node: NodeId, identity: Identity? }

// The first half of a rename. It keeps what the second needs to know of its node, which is gone by
// then if a listing pairs it.
pub type Departure {
  pub readonly source: SlotId,
  pub readonly identity: Identity?,
  pub readonly overwrite: Overwrite?,
  pub readonly paired_with: NodeId? = none,  // Its other end, if a listing has shown that.
  trust: Trust,
  copies_made: Int,  // The count at the first half.
}

// The identity of what left, if it's of a second half's kind.
pub fn Departure.identity_as(self, kind: Kind) -> Identity? {
  if @identity?.kind == kind { @identity } else { none }
}

// Whether the picture of what left can be relied on. It has no path while it's in transit, so any
// doubt that's raised meanwhile may be about it. `as_of` counts the doubts that it's clear of.
type Trust = doubted | as_of(Int)

// What has happened in a slot since its wait began.
type History {
  last_to_leave: Occupant? = none,  // What a rename or a listing last took from it.
  overwritten: Occupant? = none,    // What a rename last overwrote, if that had an identity.
  has_stray_write: Bool = false,    // Whether a write was notified while it was empty.
}

// The latest first half, for a second half that finds no departure. A half that's notified below an
// unknown directory is *unplaced*, and has no slot. It doesn't displace a placed one here, whose
// second half may still come, and still has to be known as late.
type Latest {
  placed: u64? = none,              // Its cookie.
  unplaced: (u64, Origin)? = none,  // Its cookie and its source, if it came after that one.
}

pub type Renames {
  pub readonly departures: Map<SlotId, Departure> = Map(),  // By their slots in transit.
  // The departures that an earlier listing may have the other ends of.
  pub readonly untraced: Set<SlotId> = Set(),
  pub readonly histories: Map<SlotId, History> = Map(),
  // The source of each first half, since the last poll, that may yet turn out to end an exchange.
  pub readonly suspected: Set<SlotId> = Set(),
  // Where each unplaced second half came from, by its path, until a listing gives that a node.
  pub readonly unplaced_arrivals: Map<List<u8>, Origin> = Map(),
  latest: Latest = Latest {},
  doubts_raised: Int = 0,
  copies_made: Int = 0,
}

pub fn Renames.new() -> Renames { Renames {} }

// Forgets all about a slot whose wait is over.
pub fn Renames.forget(edit self, slot: SlotId) {
  @departures.swap_remove(slot)
  @untraced.swap_remove(slot)
  @histories.swap_remove(slot)
}

// Departures.

pub fn Renames.depart(
  edit self,
  cookie: u64,
  transit: SlotId,
  source: SlotId,
  leaving: Occupant?,
  take overwrite: Overwrite?,
  is_doubted: Bool,
) {
  @departures[transit] = Departure {
    source,
    identity: leaving?.identity,
    overwrite,
    trust: if is_doubted { :doubted } else { :as_of(@doubts_raised) },
    copies_made: @copies_made,
  }

  @latest = Latest { placed: cookie }
  if leaving is some(occupant) { @note_leaving(source, occupant) }
}

pub fn Renames.take_departure(edit self, transit: SlotId) -> Departure? {
  @departures.swap_remove(transit)
}

// Whether this cookie is the latest departure's, even if that has been forgotten.
pub fn Renames.is_latest(self, cookie: u64) -> Bool { @latest.placed == cookie }

pub fn Renames.trace_later(edit self, transit: SlotId) { @untraced.add(transit) }

// Returns whether the departure was waiting to be traced. It no longer is.
pub fn Renames.start_tracing(edit self, transit: SlotId) -> Bool { @untraced.swap_remove(transit) }

pub fn Renames.note_pairing(edit self, transit: SlotId, node: NodeId) {
  if edit @departures.get(transit) is some(departure) { departure.paired_with = node }
}

pub fn Renames.distrust(edit self, transit: SlotId) {
  if edit @departures.get(transit) is some(departure) { departure.trust = :doubted }
}

// Clears a departure of every doubt so far.
pub fn Renames.confirm(edit self, transit: SlotId) {
  if edit @departures.get(transit) is some(departure) { departure.trust = :as_of(@doubts_raised) }
}

pub fn Renames.note_doubt(edit self) { @doubts_raised += 1 }

pub fn Renames.is_doubtful(self, departure: Departure) -> Bool {
  departure.trust != :as_of(@doubts_raised)
}

pub fn Renames.note_copies(edit self, count: Int) { @copies_made += count }

// Whether a copy may have been made since a first half, or during the rename before it, since the
// two may be an exchange.
pub fn Renames.may_overlap_copy(self, departure: Departure) -> Bool {
  departure.copies_made != @copies_made or departure.overwrite?.may_overlap_copy == true
}

// Suspected exchanges.

pub fn Renames.suspect(edit self, source: SlotId) { @suspected.add(source) }
pub fn Renames.stop_suspecting(edit self, source: SlotId) { @suspected.swap_remove(source) }
pub fn Renames.take_suspected(edit self) -> Set<SlotId> { replace(edit @suspected, Set()) }

// Unplaced halves.

pub fn Renames.depart_unplaced(edit self, cookie: u64, name: [u8]) {
  @latest.unplaced = (cookie, :entry(none, name))
}

// `placed_origin` is where it came from, unless its first half was unplaced too.
pub fn Renames.arrive_unplaced(edit self, cookie: u64, at: [u8], take placed_origin: Origin) {
  origin = match @latest.unplaced.take() {
    some((first, source)) if first == cookie => source
    else => placed_origin
  }

  @unplaced_arrivals.put(at, origin)
}

pub fn Renames.take_unplaced_arrival(edit self, at: [u8]) -> Origin? {
  @unplaced_arrivals.swap_remove(at)
}

pub fn Renames.forget_unplaced(edit self) {
  @latest.unplaced = none
  @unplaced_arrivals = Map()
}

// Histories.

pub fn Renames.note_leaving(edit self, slot: SlotId, occupant: Occupant) {
  @histories.get_or_insert(slot, History {}).last_to_leave = occupant
}

pub fn Renames.note_overwritten(edit self, slot: SlotId, occupant: Occupant) {
  @histories.get_or_insert(slot, History {}).overwritten = occupant
}

pub fn Renames.note_stray_write(edit self, slot: SlotId) {
  @histories.get_or_insert(slot, History {}).has_stray_write = true
}

pub fn Renames.last_to_leave(self, slot: SlotId) -> Occupant? {
  @histories.get(slot)?.last_to_leave
}

pub fn Renames.has_stray_write(self, slot: SlotId) -> Bool {
  @histories.get(slot)?.has_stray_write else false
}

pub fn Renames.take_overwritten(edit self, slot: SlotId) -> Occupant? {
  edit history = @histories.get(slot) else return none
  history.overwritten.take()
}
