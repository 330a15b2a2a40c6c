// The kernel's queue of notifications, which may overflow.

import ../settler { Event }
import ../src/tree { Kind }
import ./disk { join }

pub data Queued { event: Event, path: Text, kind: Kind, cookie: u64 }

pub type Kernel {
  queue: Deque<Queued> = Deque(),
  room: Int? = none,  // How many more it takes before it's drained, if there's a limit.
  held: Deque<Queued> = Deque(),  // The rest of an exchange that's under way.
  pub readonly is_exchange_whole: Bool = true,  // None of its notifications has been lost so far.
}

pub fn Kernel.new() -> Kernel { Kernel {} }

// Has the queue take only this many more notifications, unless it has a limit already.
pub fn Kernel.limit(edit self, room: Int) {
  if @room is none { @room = room }
}

// Has it take none.
pub fn Kernel.fill(edit self) { @room = min(@room else 0, 0) }

// Returns false for the notification that overflows the queue. Later ones are dropped silently.
pub fn Kernel.push(edit self, take next: Queued) -> Bool {
  overflows = @room == 0
  if overflows {
    @queue.push_back(Queued { event: :lost, path: "", kind: :directory, cookie: 0 })
  } else if @has_room() {
    @queue.push_back(next)
  }

  @room = @room.map(room => room - 1)
  not overflows
}

fn Kernel.has_room(self) -> Bool { (@room else 1) > 0 }

pub fn Kernel.drain(edit self) -> Deque<Queued> {
  @room = none
  replace(edit @queue, Deque())
}

// Holds an exchange's notifications, so that they can be queued one at a time.
pub fn Kernel.start_exchange(edit self, halves: [Queued]) {
  for half in halves { @held.push_back(half) }
  @is_exchange_whole = true
}

pub fn Kernel.next_in_exchange(edit self) -> Queued? {
  next = try @held.pop_front()
  if not @has_room() { @is_exchange_whole = false }
  next
}

pub fn Kernel.is_in_exchange(self) -> Bool { not @held.is_empty() }

// A directory is locked until an exchange in it is over.
pub fn Kernel.is_locked(self, directory: Str) -> Bool {
  @held.any(next => join(directory, next.path.split('/').last() else "") == next.path)
}
