// A timer for each thing that has changed and hasn't been reported yet.

import sorted { SortedMap }

// A time on the caller's clock, or a length of time. Two of them add up without overflow.
pub type Millis = Int where 0 <= it <= 1 << 61

// When the first and the last of some unreported changes were made, and for how much of the time
// between them there was nothing at their path.
pub data Wait { first: Millis, last: Millis, absent: Millis = 0 }

// Carries on a wait whose path has been empty from its last change until `time`. It's none if the
// path has by then been gone for longer than it was there, as a lock or a temporary file is. A path
// that's only briefly missing, as during a save, is one file that keeps changing.
pub fn Wait.resumed_at(self, time: Millis) -> Wait? {
  claim if result is some(wait) { wait.first == @first }

  last = max(@last, time)
  absent = @absent + (last - @last)
  present = last - @first - absent
  if absent > present { none } else { Wait { first: @first, last, absent } }
}

// A place in the queue: the time to wake, and then a serial number that keeps ties in order.
type Ticket = (Int, Int)

type Timer { wait: Wait, ticket: Ticket }

// A further change doesn't move a timer back in the queue, which keeps a storm of writes cheap. So
// a timer may wake before it's due, and its owner then postpones it.
pub type Timers<K: Key + Plain> {
  pub readonly quiet: Millis,
  pub readonly max_wait: Millis,
  timers: Map<K, Timer>,
  queue: SortedMap<Ticket, K>,
  tickets_issued: Int = 0,
}
  claim @queue.is_valid()
  claim every method { @quiet == old @quiet and @max_wait == old @max_wait }
  // Every timer is in the queue, and wakes by the maximum wait after its first change.
  claim every key, timer in @timers {
    @queue.get(timer.ticket) == key
      and timer.ticket.1 < @tickets_issued
      and timer.ticket.0 <= timer.wait.first + @max_wait
  }

pub fn Timers.new(quiet: Millis, max_wait: Millis) -> Timers<K> {
  Timers { quiet, max_wait, timers: Map(), queue: SortedMap.new() }
}

pub fn Timers.wait_of(self, key: K) -> Wait? { @timers.get(key)?.wait }

// When a wait will have been quiet for long enough.
pub fn Timers.quiet_at(self, wait: Wait) -> Int { wait.last + @quiet }

// When a wait has to end, even if the changes go on.
pub fn Timers.deadline(self, wait: Wait) -> Int { wait.first + @max_wait }

// Whether every running timer has a deadline after `time`.
pub spec fn Timers.has_no_deadline_by(self, time: Int) -> Bool {
  every _, timer in @timers { time < timer.wait.first + @max_wait }
}

// Whether every running timer is for a change that was made by `time`.
pub spec fn Timers.have_started_by(self, time: Int) -> Bool {
  every key: K {
    if @wait_of(key) is some(wait) { wait.first <= time }
  }
}

// Whether no change later than `time` has started a timer since `before`.
pub spec fn Timers.adds_none_after(self, before: Timers<K>, time: Int) -> Bool {
  every later: Int {
    if time <= later and before.have_started_by(later) { @have_started_by(later) }
  }
}

// Whether every timer that was running `before` still is.
pub spec fn Timers.keeps_running(self, before: Timers<K>) -> Bool {
  every key: K {
    if before.wait_of(key) is not none { @wait_of(key) is not none }
  }
}

// Starts a timer, or widens a running one to cover these changes too.
pub fn Timers.touch(edit self, key: K, changes: Wait) {
  // More changes never put off the deadline, and never bring the quiet time closer.
  claim @wait_of(key) is some(wait) and match (old self).wait_of(key) {
    some(before) =>
      wait.first == min(before.first, changes.first) and wait.last == max(before.last, changes.last)
    none => wait == changes
  }

  claim every other: K { other == key or @wait_of(other) == (old self).wait_of(other) }

  var wait = changes
  if edit @timers.get(key) is some(timer) {
    wait = Wait {
      first: min(timer.wait.first, changes.first),
      last: max(timer.wait.last, changes.last),
      absent: max(timer.wait.absent, changes.absent),
    }

    if wait.first == timer.wait.first {
      timer.wait = wait
      return
    }
  }

  @schedule(key, wait, @quiet_at(wait))
}

// Has a running timer wake at `time`, or at its deadline if that's sooner.
pub fn Timers.postpone(edit self, key: K, time: Int) {
  claim every other: K { @wait_of(other) == (old self).wait_of(other) }

  wait = @wait_of(key) else panic("only a running timer is postponed")
  @schedule(key, wait, time)
}

fn Timers.schedule(edit self, key: K, wait: Wait, time: Int) {
  ticket = (min(time, @deadline(wait)), @tickets_issued)
  @tickets_issued += 1
  if @timers.put(key, Timer { wait, ticket }) is some(before) { _ = @queue.remove(before.ticket) }
  _ = @queue.put(ticket, key)
}

pub fn Timers.stop(edit self, key: K) {
  claim @wait_of(key) is none
  claim every other: K { other == key or @wait_of(other) == (old self).wait_of(other) }

  if @timers.swap_remove(key) is some(timer) { _ = @queue.remove(timer.ticket) }
}

// When the next timer wakes.
pub fn Timers.next_wake(self) -> Int? {
  // Whoever sleeps until then misses no deadline.
  claim match result {
    some(time) => @has_no_deadline_by(time - 1)
    none => every key: K { @wait_of(key) is none }
  }

  @queue.first()?.key.0
}

// The timer that woke first, if any has by `now`. It stays first until it's stopped or postponed.
pub fn Timers.first_awake(self, now: Int) -> K? {
  claim if result is none { @has_no_deadline_by(now) }

  entry = try @queue.first()
  if entry.key.0 <= now { entry.value } else { none }
}
