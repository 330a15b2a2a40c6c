import ./story { poll, repeated, send, settle, settle_slowly, start, without_rescans }

// A poll at this time, and the calls that come before the next one.
fn after_poll(time: Int, calls: [Str]) -> List<Text> {
  ["{time} poll"] + calls.map(call => "{time} {call}")
}

// The file `a` is created and copied. Then come the calls, and later a rescan of the whole tree.
// Returns the instructions after the first, without the rescans.
fn rescan_after(calls: [Str], listing: Str) -> List<Text> {
  var story: List<Text> = ["1000 created a"]
  story += after_poll(1500, calls) + ["2000 lost /", "2001 listed / {listing}"]
  log = without_rescans(settle_slowly([], story))
  expect log.first() == "1500 create a"
  log[1..]
}

test "a rescan doesn't copy a file again if it has a receipt" {
  expect rescan_after(["copied a#1=7"], "a#1=7").is_empty()
  expect rescan_after([], "a#1=7") == ["2501 update a"]
}

test "a listing is compared with a receipt" {
  expect rescan_after(["copied a#1=7"], each("a#1=8", "a#2=7")) == ["2501 update a"]
  expect rescan_after(["copied a#1=7"], "b#1=7") == ["2501 move a b"]
}

test "a saved file's receipt takes the place of its old listing" {
  (before, saved) = each(("doc#1=7", "doc#2=8"), ("doc=7", "doc=8"))
  var story: List<Text> = ["1000 created t", "1000 renamed t doc"]
  story += after_poll(1500, ["copied {saved}"]) + ["2000 listed / {saved}"]
  expect settle_slowly([before], story) == ["1500 update doc"]
}

test "a receipt replaces the identity that was known, or forgets it" {
  story = ["1000 modified a"] + after_poll(1500, [each("copied a#2=7", "copied a=7")])
  expect settle_slowly(["a#1=7"], story + ["2000 listed / a#2=7"]) == ["1500 update a"]
}

test "a link is known by its receipt" {
  story = ["1000 created b"] + after_poll(1500, ["copied b#1=7"]) + ["2000 modified a"]
  expect settle_slowly(["a#1=7"], story) == ["1500 create b", "2500 update a", "2500 update b"]
}

test "a receipt that comes after the next poll is ignored" {
  var story = ["1000 created a"] + after_poll(1600, ["copied a#1=7"])
  story += ["2000 lost /", "2001 listed / a#1=7"]
  expect settle_slowly([], story) == ["1500 create a", "2000 rescan /", "2501 update a"]
}

test "a receipt is ignored if its kind is wrong, or the poll didn't have its path copied" {
  expect rescan_after([each("copied a/#1=7", "copied a/a#1=7")], "a#1=7") == ["2501 update a"]

  var story: List<Text> = ["1000 created a", "1000 renamed b c"]
  story += after_poll(1500, ["copied a", "copied {each("b", "c", "d")}=8"])
  expect settle_slowly(["b", "d"], story + ["2000 listed / a c d"])
    == ["1500 create a", "1500 move b c"]
}

test "a receipt is refused only for a bad path or time" {
  var settler = start([])
  expect send(edit settler, -1, "copied z") fails :bad_time
  send(edit settler, 1000, "copied z#1=7")
  expect settler.next_poll() is none
  expect send(edit settler, 1000, each("copied ../z", "copied /")) fails :bad_path
  expect send(edit settler, 999, "copied z") fails :bad_time
}

test "a directory's receipt says nothing of its contents" {
  story = ["1000 modified d/"] + after_poll(1500, ["copied d/#1=8"])
  expect settle_slowly(["d/", "d/a#2"], story + ["2000 listed / e/#1=8 e/a#2 e/b#3"])
    == ["1500 update d/", "2500 move d/ e/", "2500 create e/b"]

  var settler = start([])
  send(edit settler, 1000, "moved_to d/")
  expect poll(edit settler, 1100) == ["create d/", "rescan /d"]
  send(edit settler, 1100, "copied d/#1")
  expect poll(edit settler, 1100) == ["rescan /d"]
}

test "a receipt hides no write, whichever comes first" {
  calls = each(["copied a#1", "modified a"], ["modified a", "copied a#1"])
  story = ["1000 created a"] + after_poll(1500, calls) + ["3000 listed / a#1"]
  expect settle_slowly([], story) == ["1500 create a", "2000 update a", "3500 update a"]
}

test "a notified deletion forgets a receipt's identity, whichever comes first" {
  calls = each(["copied a#1", "deleted a"], ["deleted a", "copied a#1"])
  story = ["1000 created a"] + after_poll(1500, calls) + ["1600 listed / b#1"]
  expect settle_slowly([], story) == ["1500 create a", "2000 delete a", "2100 create b"]
}

test "a copy that a rename overlapped is asked for again, though it has a receipt" {
  calls = each(
    ["copied a#1", "renamed a b"],
    ["renamed a b", "copied a#1"],
    ["copied a#1", "listed / b#1"],
  )
  expect settle_slowly([], ["1000 created a"] + after_poll(1500, calls))
    == ["1500 create a", "2000 move a b", "2000 update b"]
}

test "a loss during the copies doesn't have one with a receipt made again" {
  calls = each(["copied a#1=7", "lost /"], ["lost /", "copied a#1=7"])
  expect rescan_after(calls, "a#1=7").is_empty()
  expect rescan_after(calls, "b#1=7") == ["2501 move a b"]
  expect rescan_after(calls, each("a#1=8", "a#2=7")) == ["2501 update a"]
}

test "a copy that's made while a listing is awaited is trusted if it has a receipt" {
  story =
    ["1000 created a", "1000 lost /"].map(line => Text(line)) + after_poll(11_000, ["copied a#1"])
  expect without_rescans(settle_slowly(["z#9"], story + ["11001 listed / b#1 z#9"]))
    == ["11000 create a", "11501 move a b"]
}

test "a receipt may come before or after a listing that follows its poll" {
  (receipt, differs) = each(("a#1=7", false), ("a=7", false), ("a#1=6", true), ("a#2=7", true))
  var calls: List<Text> = ["1500 copied {receipt}", "1500 listed / a#1=7"]
  if each(false, true) { calls.reverse() }
  story: List<Text> = [each("1000 created a", "1000 listed / a#1=7"), "1500 poll", "1500 lost /"]
  expected: List<Text> = if differs {
    ["1500 create a", "2000 update a"]
  } else {
    ["1500 create a"]
  }

  expect settle_slowly([], story + calls) == expected
}

test "a notified write is reported even if a listing and a receipt then agree" {
  calls = each(
    ["modified a", "listed / a#1", "listed / a#1", "copied a#1"],
    ["listed / a#1", "modified a", "listed / a#1", "copied a#1"],
    ["listed / a#1", "listed / a#1", "modified a", "copied a#1"],
  )
  expect settle_slowly([], ["1000 created a"] + after_poll(1500, calls))
    == ["1500 create a", "2000 update a"]
}

// The calls that follow the `create` of `b`, which is a new link to `a`, and what they lead to.
fn after_link(calls: [Str]) -> List<Text> {
  log = settle_slowly(["a#1=7"], ["1000 created b"] + after_poll(1500, calls))
  expect log.first() == "1500 create b"
  log[1..].sorted()
}

test "a write reaches both links, even if it's notified before the receipt" {
  write = each("modified a", "modified b")
  expect after_link(each([write, "copied b#1=7"], ["copied b#1=7", write]))
    == ["2000 update a", "2000 update b"]
  expect after_link(["modified a", "deleted a", "copied b#1=7"])
    == ["2000 delete a", "2000 update b"]
  expect after_link(["modified b", "deleted b", "copied b#1=7"])
    == ["2000 delete b", "2000 update a"]
  expect after_link(["listed /a a#1=8", "copied b#1=7"]) == ["2000 update a", "2000 update b"]
  expect after_link(["listed /a a#1=8", "copied b#1=8"]) == ["2000 update a"]
}

test "a write that only a receipt shows reaches the other links" {
  expect after_link(["copied b#1=8"]) == ["2000 update a"]
  expect after_link(["copied b#1=8", "deleted b"]) == ["2000 delete b", "2000 update a"]
  expect after_link(["copied b#1=7"]).is_empty()
}

test "links that one poll copied are copied again only if they were written in between" {
  story = ["1000 modified a"] + after_poll(
    1500,
    each(
      ["copied a#1=8", "copied b#1=8"],
      ["copied b#1=8", "copied a#1=8"],
      ["copied a#1=8", "copied a#1=8"],
    ),
  )
  expect settle_slowly(["a#1=7", "b#1=7"], story) == ["1500 update a", "1500 update b"]

  raced = ["1000 modified a"]
    + after_poll(1500, each(["copied a#1=8", "copied b#1=9"], ["copied b#1=9", "copied a#1=8"]))
  expect settle_slowly(["a#1=7", "b#1=7"], raced)
    == ["1500 update a", "1500 update b", "2000 update a"]
}

test "files that only share an identity aren't copied in turn for ever" {
  var story = ["1000 created b"] + after_poll(1500, ["copied b#1=8"])
  story += after_poll(2000, ["copied a#1=7"]) + after_poll(2500, ["copied b#1=8"])
  expect settle_slowly(["a#1=7"], story) == ["1500 create b", "2000 update a", "2500 update b"]
}

// A daemon gives such a stamp if a file may change without its own, as through a memory mapping.
test "links whose receipts have a stamp that's never listed are copied after each listing" {
  story = [1000, 2000, 3000].flat_map(time => {
    ["{time} listed /a a#1=8"] + after_poll(time + 500, ["copied a#1=9", "copied b#1=9"])
  })

  expect settle_slowly(["a#1=7", "b#1=7"], story)
    == [1500, 2500, 3500].flat_map(time => ["{time} update a", "{time} update b"])
}

test "a stamp is passed on by the first receipt that shows it, however late that is" {
  var story = ["1000 created c"] + after_poll(1500, ["copied c#1=9"])
  story += after_poll(2000, ["copied b#1=8"]) + after_poll(2500, ["copied c#1=9", "copied a#1=7"])
  story += after_poll(3000, ["copied b#1=8", "copied c#1=9"])
  expect settle_slowly(["a#1=7", "b#1=8"], story).sorted() == [
    "1500 create c",
    "2000 update a",
    "2000 update b",
    "2500 update a",
    "2500 update c",
    "3000 update b",
    "3000 update c",
  ]
}

test "a receipt of the file that took a link's path doesn't cut that link off" {
  saved = after_poll(1500, ["copied a#2", "copied b#1=8", "modified a", "moved_to a"])
  expect settle_slowly(["a#1=7", "b#1=7"], ["1000 modified a"] + saved).has("2000 update b")

  renamed = after_poll(1500, ["copied a#2", "copied b#1=8", "renamed a c", "created a"])
  expect settle_slowly(["a#1=7", "b#1=7"], ["1000 modified a"] + renamed + ["3000 modified c"])
    .has("3500 update b")
}

test "a receipt of what an exchange put at a path doesn't vouch for the copies below it" {
  (other, receipt) = each(("b/#2", "copied b/#1"), ("b/#1", "poll"))
  var story: List<Text> = ["1000 modified b/", "1000 listed /b/x b/x#3", "1499 moved_from a/ 1"]
  story += after_poll(1500, [receipt])
  story += repeated(1501, 1504, ["moved_to b/ 1", "renamed b/ a/", "listed / a/#2 a/x#3 b/#1"])
  expect settle_slowly(["a/#1", other], story).has("2003 update a/x")
}

test "a receipt doesn't stand for the listing of a directory that's renamed to its path" {
  var settler = start(["a/#1", "b/#2", "b/x"])
  send(edit settler, 1000, "modified b/")
  for line in ["moved_from a/ 1", "listed /c c/#1"] { send(edit settler, 1005, line) }
  expect poll(edit settler, 1010) == ["update b/"]
  send(edit settler, 1010, "copied b/#1")
  if each(false, true) { expect poll(edit settler, 1010).is_empty() }
  send(edit settler, 1011, "moved_to b/ 1")
  expect poll(edit settler, 1011) == ["rescan /b"]
}

test "a loss halfway through a rename is rescanned, though its receipt came before the listing" {
  var settler = start(["a/#1"])
  send(edit settler, 1000, "created b/")
  expect poll(edit settler, 1010) == ["create b/"]
  for line in ["copied b/#1", "moved_from a/ 1", "lost /"] { send(edit settler, 1010, line) }
  expect poll(edit settler, 1010) == ["rescan /"]
  for line in ["listed / b/#1=8 b/x#2", "moved_to b/ 1"] { send(edit settler, 1011, line) }
  expect poll(edit settler, 1011) == ["rescan /b"]
}

test "with receipts or without, an exchange is rescanned though a listing paired its last rename" {
  call = each("copied a#1", "poll")
  var story: List<Text> = ["990 modified a", "1000 poll", "1000 {call}"]
  story += repeated(2000, 2004, ["renamed a b", "moved_from b 1", "listed /b b#1", "moved_to a 1"])
  expect settle(["a#1", "b#2"], story).has("2003 rescan /a")
}

test "a second half takes over the copy that it overwrites, if a receipt gave that its identity" {
  story = ["1000 modified b", "1005 moved_from a 1", "1005 listed /c c#1"].map(line => Text(line))
    + after_poll(1010, ["copied b#1", "poll", "moved_to b 1", "renamed b d", "listed / c#1 d#1"])
  expect without_rescans(settle(["a#1", "b#2"], story))
    == ["1010 update b", "1015 move a c", "1020 move b d", "1020 update d"]
}
