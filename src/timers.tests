fn at(time: Millis) -> Wait { Wait { first: time, last: time } }

test "a timer wakes after the quiet period, and ties wake in the order that they started" {
  var timers = Timers<Int>.new(10, 100)
  expect timers.next_wake() is none
  for key in [7, 3] { timers.touch(key, at(5)) }
  expect timers.next_wake() == 15 and timers.first_awake(14) is none
  expect timers.first_awake(15) == 7
  timers.stop(7)
  expect timers.first_awake(15) == 3
  timers.stop(3)
  expect timers.next_wake() is none
}

test "a timer can't be postponed past its deadline" {
  var timers = Timers<Int>.new(10, 100)
  timers.touch(1, at(5))
  timers.touch(1, at(12))
  expect timers.wait_of(1) == Wait { first: 5, last: 12 }
  timers.postpone(1, 22)
  expect timers.next_wake() == 22
  timers.postpone(1, 500)
  expect timers.next_wake() == 105
}

test "an older change brings the deadline closer" {
  var timers = Timers<Int>.new(10, 100)
  timers.touch(1, at(200))
  timers.touch(1, Wait { first: 103, last: 201 })
  expect timers.next_wake() == 203
}
