import ./story { poll, send, settle_slowly, slow_settings, start, without_rescans }

test "a copy is asked for again if its directory may have moved first" {
  var settler = start(["d/", "d/a", "d/b"])
  send(edit settler, 1000, "modified d/a")
  expect poll(edit settler, 1010) == ["update d/a"]
  send(edit settler, 1011, "renamed d/ e/")
  expect poll(edit settler, 1011).is_empty()
  expect poll(edit settler, 1021) == ["move d/ e/", "update e/a"]
}

test "a poll is due at once after a copy, and a rename after that poll is only a move" {
  var settler = start([])
  send(edit settler, 1000, "created a")
  expect poll(edit settler, 1010) == ["create a"]
  expect settler.next_poll() == 1010 and poll(edit settler, 1011).is_empty()
  send(edit settler, 1011, "renamed a b")
  expect poll(edit settler, 1021) == ["move a b"]
}

test "a listing is asked for again if a rename may have come first" {
  var settler = start(["d/", "d/e/", "d/e/f/"])
  send(edit settler, 1000, "listed /d/e d/e/ d/e/f/")
  send(edit settler, 1000, "renamed d/e/f/ f/")
  send(edit settler, 1000, "renamed d/ x/")
  expect poll(edit settler, 1000) == ["rescan /f", "rescan /x/e"]
}

test "a copy is asked for again if notifications were lost meanwhile, even if its stamp is the same" {
  var settler = start(["d/", "d/a"])
  send(edit settler, 1000, "modified d/a")
  expect poll(edit settler, 1010) == ["update d/a"]
  send(edit settler, 1011, "lost d")
  expect poll(edit settler, 1011) == ["rescan /d"]
  send(edit settler, 1011, "listed /d d/ d/a")
  expect poll(edit settler, 1021) == ["update d/a"]
}

test "a copy is asked for again if a listing shows a move that may have come first" {
  var settler = start([])
  send(edit settler, 1000, "listed / a#1")
  expect poll(edit settler, 1010) == ["create a"]
  left: List<Str> = each([], ["listed /a"], ["moved_from a 1", "moved_from other 1"])
  for line in left { send(edit settler, 1011, line) }
  if not left.is_empty() { expect poll(edit settler, 1011).is_empty() }
  send(edit settler, 1011, "listed / b#1")
  expect poll(edit settler, 1021) == ["move a b", "update b"]
}

test "a copy is trusted after a move if the first listing with identities showed it in place" {
  calls = ["poll", "listed / a#1", "listed / b#1"].map(call => "1500 {call}")
  expect settle_slowly([], ["1000 listed / a"] + calls) == ["1500 create a", "2000 move a b"]
}

test "a copy that was made while a listing was awaited isn't trusted after a move" {
  var settler = start([])
  for line in ["listed / a#1", "lost /"] { send(edit settler, 1000, line) }
  expect poll(edit settler, 1100) == ["create a", "rescan /"]
  expect poll(edit settler, 1100) == ["rescan /"]
  send(edit settler, 1101, "listed / b#1")
  expect poll(edit settler, 1111) == ["move a b", "update b"]
}

test "a copy that was made while a listing was awaited is made again, unless it had a receipt" {
  a = each("a", "a#1")
  (call, is_stand_in) = each(("poll", true), ("copied {a}=8", false))
  story: List<Text> = [
    "1000 listed / {a}=8",
    "1100 lost /",
    "11000 poll",
    "11000 {call}",
    "11050 lost /",
    "11100 listed / {a}=8",
  ]
  expect without_rescans(settle_slowly(["{a}=7"], story))
    == if is_stand_in { ["11000 update a", "11600 update a"] } else { ["11000 update a"] }
}

test "a copy isn't trusted if its own poll asks for a listing of it" {
  a = each("a", "a#1")
  var settler = start(["{a}=7"], slow_settings)
  send(edit settler, 1000, "listed / {a}=8")
  expect poll(edit settler, 1000).is_empty()
  send(edit settler, 11_000, "lost /")
  expect poll(edit settler, 11_000) == ["update a", "rescan /"]
  send(edit settler, 11_001, "listed / {a}=8")
  expect poll(edit settler, 11_001).is_empty() and poll(edit settler, 11_500).is_empty()
  expect poll(edit settler, 11_501) == ["update a"]
}

test "a copy that was made in the middle of an exchange isn't trusted after its move" {
  var settler = start(["a#1"])
  send(edit settler, 1000, "listed /b b#2")
  send(edit settler, 1009, "moved_from a 1")
  expect poll(edit settler, 1010) == ["create b"]
  expect poll(edit settler, 1010).is_empty()
  for line in ["moved_to b 1", "renamed b a", "listed / a#2 b#1"] { send(edit settler, 1011, line) }
  expect poll(edit settler, 1021).filter(line => not line.starts_with("move")) == ["update a"]
}

test "a copy that was made in the middle of an exchange in an unknown directory is made again" {
  story: List<Text> = [
    "1000 lost /",
    "1000 renamed d/a d/b",
    "1000 poll",
    "1000 listed / d/#1 d/a#2=7 d/b#3=8",
    "2000 renamed d/b d/a",
    "2001 listed /d/b d/b#3=8",
    "2001 listed /d/a d/a#2=7",
  ]
  expect settle_slowly([], story) == [
    "1000 rescan /",
    "1500 create d/",
    "1500 create d/a",
    "1500 create d/b",
    "2000 rescan /d/b",
    "2000 rescan /d/a",
    "2501 update d/a",
  ]
}

test "a second half that was given up on is known as late, though an unplaced first half follows" {
  (cookie, is_late) = each((1, true), (2, false))
  calls = ["moved_from unknown/x 2", "lost /", "moved_to b {cookie}", "listed / b#3 c#2"]
  log = settle_slowly(["a#1", "b#2"], ["1000 moved_from a 1"] + calls.map(call => "2000 {call}"))
  expect log.has("2500 move b c") and log.has("2500 update c") == is_late
}
