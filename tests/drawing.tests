// Draws random stories for a World. Some tests keep a seed whose story once failed, and any change
// to the number or the order of the draws would give them other stories.

import ./daemon
import ./disk { Disk, join }
import ./world { Action, World }

// What a story has besides plain changes. Losses and races keep the library from knowing what's on
// the disk.
pub data Troubles {
  losses: Bool = false,
  races: Bool = false,
  odd_polls: Bool = false,
  locks: Bool = false,
  listed_renames: Bool = false,
  links: Bool = false,
  notified_links: Bool = false,
  delays: Bool = false,  // The daemon is busy, or slow to list.
}

// A kind of action, whose paths and times are yet to be drawn.
type Card =
  | change
  | overflow
  | directory_from_outside
  | race
  | short_sleep
  | long_sleep
  | exchange
  | poll
  | slow_change
  | lock
  | listed_change
  | slow_exchange
  | restore
  | link
  | notified_link
  | stall
  | lost_round_trip

fn Troubles.deck(self) -> List<Card> {
  [
    deal(1, [(:overflow, @losses)]),
    deal(1, [(:directory_from_outside, @losses)]),
    deal(2, [(:race, @races)]),
    deal(4, [(:short_sleep, true)]),
    deal(2, [(:long_sleep, true)]),
    deal(1, [(:exchange, @losses)]),
    deal(3, [(:poll, @odd_polls)]),
    deal(7, [(:slow_change, @odd_polls)]),
    deal(11, [(:lock, @locks), (:listed_change, @listed_renames)]),
    deal(3, [(:slow_exchange, @losses and @odd_polls)]),
    deal(2, [(:restore, @losses)]),
    deal(1, [(:link, @links), (:notified_link, @notified_links), (:stall, @delays)]),
    deal(2, [(:link, @links), (:notified_link, @notified_links), (:lost_round_trip, @delays)]),
  ].flatten()
}

// This many of each card that's wanted, or as many plain changes if none is.
fn deal(count: Int, cards: [(Card, Bool)]) -> List<Card> {
  wanted = cards.filter(((_, is_wanted)) => is_wanted).map(((card, _)) => card)
  if wanted.is_empty() { List.filled(count, Card.change) } else { wanted.repeat(count) }
}

test "a trouble is drawn just when it's on, whichever others are" (troubles: Troubles) {
  deck = troubles.deck()
  expect deck.has(:overflow) == troubles.losses and deck.has(:race) == troubles.races
  expect deck.has(:poll) == troubles.odd_polls and deck.has(:lock) == troubles.locks
  expect deck.has(:listed_change) == troubles.listed_renames and deck.has(:link) == troubles.links
  expect deck.has(:notified_link) == troubles.notified_links
  expect deck.has(:stall) == troubles.delays and deck.has(:lost_round_trip) == troubles.delays
}

pub fn act_at_random(edit world: World, troubles: Troubles) {
  deck = troubles.deck()
  for _ in 0..150 {
    card = deck[world.rng.below(deck.size)]
    _ = world.act(world.random_action(card, troubles))
  }
}

// Makes a plain change, in which the daemon has no part.
pub fn change_at_random(edit world: World) { _ = world.act(world.random_change()) }

// Builds a small tree, whose making may go unnotified from any point on, and makes slow exchanges
// in it.
pub fn exchange_at_random(edit world: World) {
  paths = ["a", "b", "a/a", "a/b", "b/a", "a/a/a", "a/a/b"]
  unknown_from = world.rng.below(paths.size + 1)
  for index, path in paths {
    if index == unknown_from {
      if world.rng.below(2) == 0 { world.finish() }
      _ = world.act(:overflow(0))
    }

    is_directory = world.rng.below(path.size + 2) < 3
    _ = world.act(:create(path, if is_directory { :directory } else { :file }))
  }

  daemon.drain(edit world)
  for _ in 0..=world.rng.below(3) {
    _ = world.act(:stall(world.rng.below(3)))
    existing = world.disk.within("")
    a = existing[world.rng.below(existing.size)]
    b = existing[world.rng.below(existing.size)]
    _ = world.act(:slow_exchange(a, b))
  }
}

fn World.random_action(edit self, card: Card, troubles: Troubles) -> Action {
  match card {
    :change => @random_change()
    :overflow => :overflow(@rng.below(4))
    :directory_from_outside => :move_in(@random_place(), :directory)
    :race => :race(@rng.below(12))
    :short_sleep => :sleep(@rng.below(@settings.quiet_ms + 1))
    :long_sleep => :sleep(@rng.below(3 * @settings.quiet_ms + 1))
    :exchange => :exchange(@random_place(), @random_place())
    :poll => :poll
    :slow_change => match @random_change() {
      :rename(from, to) => {
        pause = @rng.below(2) * @rng.below(@settings.quiet_ms + 2)
        is_lossy = troubles.losses and @rng.below(4) == 0
        if is_lossy { :lossy_rename(from, to, pause) } else { :slow_rename(from, to, pause) }
      }
      other => other
    }
    :lock => @random_lock_action()
    :listed_change => match @random_change() {
      :rename(from, to) => :listed_rename(from, to)
      other => other
    }
    :slow_exchange => :slow_exchange(@random_place(), @random_place())
    :restore => :restore
    :link => :link(@random_place(), @random_place())
    :notified_link => :notified_link(@random_place(), @random_place())
    :stall => :stall(@rng.below(12))
    :lost_round_trip =>
      :lost_round_trip(@random_place(), @random_place(), @rng.below(2 * @settings.max_wait_ms + 1))
  }
}

fn World.random_change(edit self) -> Action {
  place = @random_place()
  reusable = @disk.within("").filter(path => not path.contains("unique"))
  existing = @rng.choice(reusable) else place
  match @rng.below(19) {
    0..=1 => :create(place, :file)
    2..=4 => :create(place, :directory)
    5 => :create("{place}-unique{@counter}", :file)
    6..=7 => :write(existing)
    8 => :delete(existing)
    9 => if @rng.below(2) == 0 { :move_out(existing) } else { :move_in(place, :file) }
    10..=11 => :rename_and_write(existing, place)
    else => :rename(existing, place)
  }
}

// Chooses among few names, so that actions often collide.
fn World.random_place(edit self) -> Text {
  directory = @random_directory()
  join(directory, ["a", "b", "c"][@rng.below(3)])
}

fn World.random_directory(edit self) -> Text {
  directories: List<Text> = [""] + @disk.within("").filter(path => @disk.kind(path) == :directory)
  directories[@rng.below(directories.size)]
}

// The disk has at most one file named "lock". It's always gone for longer than it was there, so
// each one counts as a file of its own, however often the name is used.
pub type Lock = held_since(Int) | free_from(Int)

pub fn Lock.review(edit self, on_disk: Disk, now: Int) {
  match (self, lock_path(on_disk)) {
    (:free_from(_), some(_)) => self = :held_since(now)
    (:held_since(start), none) => self = :free_from(now + (now - start) + 1)
    else => {}
  }
}

fn lock_path(on_disk: Disk) -> Text? {
  on_disk.files.keys().first_where(path => path.ends_with("lock"))
}

// The lock is released by deleting it, or as a temporary file is, by renaming it.
fn World.random_lock_action(edit self) -> Action {
  if lock_path(@disk) is some(path) {
    return match @rng.below(4) {
      0 => :sleep(1)
      1 => :rename(path, @random_place())
      else => :delete(path)
    }
  }

  is_free = @lock is :free_from(time) and time <= @now and lock_path(@daemon.backup) is none
  if is_free { :create(join(@random_directory(), "lock"), :file) } else { :sleep(1) }
}
