// Moves that only a listing shows.

import ./story { repeated, settle, settle_slowly, without_rescans }

// What a listing of the whole tree leads to, without the times.
fn relist(old_tree: Str, listing: Str) -> List<Text> {
  log = settle_slowly(old_tree.words().list(), ["1000 listed / {listing}"])
  log.map(line => Text(line.strip_prefix("1500 ") else panic("{line} is at the wrong time")))
}

test "a moved directory is one move, and only what changed in it is copied" {
  story: List<Text> = ["1000 lost /", "1001 listed / b/#1 b/x#2 b/y#3=8 b/w#5"]
  expect settle_slowly(["a/#1", "a/x#2", "a/y#3", "a/z#4"], story)
    == ["1000 rescan /", "1501 move a/ b/", "1501 update b/y", "1501 create b/w", "1501 delete b/z"]
}

test "what's moved into or out of a moved directory gets a move of its own" {
  expect relist("a/#1 a/x#2 y#3", each("b/#1 b/x#3 c#2", "c#2 b/#1 b/x#3"))
      .map(line => Text(line[..4]))
    == ["move", "move", "move"]
  expect relist("a/#1 a/b/#2", "b/#2 b/a/#1") == ["move a/b/ b/", "move a/ b/a/"]
  expect relist("d/#1 d/x#2", "d/#3 d/x#2") == ["update d/"]
}

test "a swap goes through a spare name" {
  expect relist("a#1 b#2", "a#2 b#1") == ["move b .settler-0", "move a b", "move .settler-0 a"]
}

test "a reused identity spares no copy" {
  expect relist("a#1", "b#1=8") == ["move a b", "update b"]
  expect relist("a#1", "b/#1") == ["create b/", "delete a"]
  expect relist("a#1", "a#2") == ["update a"]
  expect settle_slowly(["a#1"], ["1000 deleted a", "1000 listed / b#1"])
    == ["1500 delete a", "1500 create b"]
  expect settle(["d/#1", "d/a#2"], ["1000 deleted d/", "1000 listed / b#2"])
    == ["1010 delete d/", "1010 create b"]
}

test "a missing identity spares no copy" {
  expect relist("a/#1 a/d/ a/d/x", "b/#1 b/d/ b/d/x") == ["move a/ b/", "update b/d/x"]
  expect relist("a b#2", "a#1 b").is_empty()
  expect relist("a#1 b", "b#1") == ["delete b", "move a b"]
  expect relist("a#1", "a b#1") == ["move a b", "create a"]
}

test "a listing that gives no identity forgets the one that was known" {
  moved = "2000 listed / b#1=7"
  expect settle_slowly(["a#1=7"], ["1000 listed / a=7", moved])
    == ["2500 create b", "2500 delete a"]
  expect settle_slowly(["a#1=7"], [moved]) == ["2500 move a b"]
}

test "a directory with another identity is updated, along with what has none of its own" {
  expect relist("d/#1=7 d/x=7 d/y#2=7", "d/#3=7 d/x=7 d/y#2=7") == ["update d/", "update d/x"]
}

test "a shared identity shows no move, but its files go along with their directory" {
  expect relist("a#1", "b#1 c#1") == ["create b", "create c", "delete a"]
  expect relist("a#1 b#1", "c#1") == ["create c", "delete b", "delete a"]
  expect relist("d/#1 d/x#2 d/y#2", "e/#1 e/x#2 e/y#2") == ["move d/ e/"]
  expect settle(["a#1", "b#1"], ["1000 deleted b", "2000 listed / c#1"])
    == ["1010 delete b", "2010 move a c"]
}

test "a repeated entry shares its identity with nothing, and may have another" {
  expect relist("a#1", "b#1 b#1") == ["move a b"]
  expect relist("", "d/#1 d/e/#2 d/#3 d/e/f#4") == ["create d/", "create d/e/", "create d/e/f"]
}

test "a file that was written since its last listing is copied after its move" {
  expect settle(["a/#1", "a/x#2"], ["900 modified a/x", "1000 listed / b/#1 b/x#2"])
    == ["910 update a/x", "1010 move a/ b/", "1010 update b/x"]
  expect settle(["a#1"], repeated(1000, 1003, ["listed /b b#1", "modified b", "listed /a"]))
    == ["1012 move a b", "1012 update b"]
  expect settle(["a#1"], repeated(1000, 1003, ["moved_to b", "modified b", "listed / b#1"]))
    == ["1012 move a b", "1012 update b"]
  expect settle(["a#1"], ["1000 moved_to b", "1001 listed / b#1"]) == ["1011 move a b"]
}

test "the ends of a move may come in separate listings, in either order" {
  ends = each(["listed /a", "listed /b b/#1 b/x#2"], ["listed /b b/#1 b/x#2", "listed /a"])
  expect settle(["a/#1", "a/x#2"], repeated(1000, 1002, ends)) == ["1011 move a/ b/"]

  gone = each(["listed /a", "listed /b"], ["listed /b", "listed /a"])
  story = repeated(1000, 1002, ["listed /b b#1", "listed /c c#1"]) + repeated(1002, 1004, gone)
  expect settle(["a#1"], story) == ["1013 move a c"]
}

test "one end of a listed move is reported without waiting for the other" {
  expect settle_slowly(["a#1"], ["1000 moved_from a 1", "1600 listed / b#1"])
    == ["1500 delete a", "2100 create b"]
  expect settle(["a#1"], ["1000 listed /b b#1", "1011 listed /a"])
    == ["1010 create b", "1021 delete a"]
  expect settle(["a#1"], ["1000 renamed a b", "1005 listed /"]) == ["1010 delete a"]
}

test "a move puts off no deadline" {
  writes = List.filled_by(100, i => "{1000 + 100 * i} modified a")
  expect settle_slowly(["a#1"], writes + ["10950 listed / b#1=8"])
    == ["11000 move a b", "11000 update b"]

  hops = List
    .filled_by(100, i => i)
    .flat_map(i => ["{1000 + i} listed /{i}", "{1000 + i} listed /{i + 1} {i + 1}#1"])
  expect settle([], hops) == ["1100 create 100"]

  story = repeated(1000, 1095, ["created a/x"]) + ["1095 listed / b/#1 b/x#2"]
  expect settle(["a/#1"], story) == ["1100 move a/ b/", "1100 create b/x"]
}

test "a directory that's moved into a new one is a move, whichever end is known first" {
  start: List<Text> = ["1000 created n/", "1000 lost n"]
  listing = "1001 listed /n n/#3 n/a/#1 n/a/x#2"
  expect settle_slowly(
    ["a/#1", "a/x#2"],
    start + ["1000 moved_from a/ 1", listing].map(line => Text(line)),
  ) == ["1000 rescan /n", "1501 create n/", "1501 move a/ n/a/"]
  expect settle_slowly(
    ["a/#1", "a/x#2"],
    start + [listing, "1002 moved_from a/ 1"].map(line => Text(line)),
  ) == ["1000 rescan /n", "1501 create n/", "1502 move a/ n/a/"]
}

test "a first half takes all that its directory holds, even if its cookie is then reused" {
  story = repeated(1000, 1003, ["listed /b b#2", "moved_from d/ 1", "moved_from e {each(1, 2)}"])
  expect settle(["d/", "d/a#2"], story) == ["1011 move d/a b", "1011 delete d/"]
}

test "a second half adds nothing to a move that a listing has shown" {
  (half, listing) = ("moved_from a/ 1", "listed /b b/#1 b/x#2")
  story = each([half, listing, "moved_to b/ 1"], [listing, half, "moved_to b/ 1"])
  expect settle(["a/#1", "a/x#2"], repeated(1000, 1003, story)) == ["1012 move a/ b/"]
}

test "a listed directory is rescanned if the deletions from the one that it replaced come later" {
  story = ["listed /b b/#1 b/x#3 b/y#4", "deleted b/x", "moved_from a/ 1", "moved_to b/ 1"]
  expect settle(["a/#1", "a/x#3", "a/y#4", "b/#2", "b/x#5"], story.map(line => "1000 {line}"))
    .has("1000 rescan /b")
}

test "a late second half isn't taken for listed just because it overwrites the same identity" {
  var story = repeated(1000, 1095, ["renamed a b", "renamed b a"])
  story += ["1096 moved_from b 1", "1101 moved_to c 1", "1102 listed /c c#1=7"]
  expect settle(["a#1=7", "c#1=9"], story) == ["1100 delete a", "1101 rescan /c", "1112 update c"]
}

test "a second half at another path than a listing showed makes the two paths links" {
  (half, listing) = ("moved_from a 1", "listed /b b#1")
  write: List<Text> = ["2000 modified b"]
  expect settle(["a#1"], repeated(1000, 1003, [listing, half, "moved_to c 1"]) + write)
    == ["1010 create b", "1012 move a c", "2010 update b", "2010 update c"]
  expect settle(["a#1"], repeated(1000, 1003, [half, listing, "moved_to c 1"]) + write)
    == ["1011 move a b", "1012 create c", "2010 update b", "2010 update c"]
}

test "a rename over a file forgets its identity, but an exchange doesn't" {
  expect settle(["a#1", "b#2"], ["1000 renamed a b", "1000 listed / b#1 c#2"])
    == ["1010 delete b", "1010 move a b", "1010 create c"]

  story = repeated(1000, 1004, ["renamed a b", "renamed b a", "listed /b b#1", "listed /a a#2"])
  expect without_rescans(settle_slowly(["a#1", "b#2"], story)).map(line => Text(line[..9]))
    == ["1503 move", "1503 move", "1503 move"]
}

test "a rename that's notified after a listing has shown it is still a move" {
  story: List<Text> = ["1000 listed / b#1", "1000 renamed a b", "1001 listed /b b#1"]
  expect settle(["a#1"], story) == ["1000 rescan /b", "1011 move a b"]
}

test "an old end may leave while the new one is halfway through a rename" {
  story = repeated(1000, 1004, ["listed /b b#1", "moved_from b 1", "listed /a", "moved_to c 1"])
  expect settle(["a#1"], story) == ["1013 move a c"]
}

test "a rename over a doubted path doesn't forget what may have moved away" {
  story = repeated(1000, 1003, ["lost /", "renamed a b", "listed / b#1 c#2"])
  expect without_rescans(settle_slowly(["a#1", "b#2"], story)) == ["1501 move b c", "1501 move a b"]
}

test "a lone second half over a doubted path doesn't forget what may have moved away" {
  story = repeated(1000, 1003, ["lost /", "moved_to b 1", "listed / b#1 c#2"])
  expect without_rescans(settle_slowly(["a#1", "b#2"], story)) == ["1502 move b c", "1502 move a b"]
}

test "a file that's renamed back to a doubted path isn't taken to be written" {
  story = ["listed /a a#1", "listed /b b#1", "moved_from a 1", "renamed b a", "listed / a#1"]
  expect settle_slowly(["a#1"], story.map(line => "1000 {line}")).is_empty()
}

test "an exchange is recognized across a listing that gives its paths an identity that's in use" {
  listing = each("listed /e/b e/b/#1", "listed /e e/#1 e/b/", "listed /d d/#1")
  story: List<Text> = ["1000 renamed d/a/ e/b/", "1001 {listing}", "1002 renamed e/b/ d/a/"]
  expect settle(["d/", "d/a/", "e/", "e/b/", "other/#1"], story)[..2]
    == ["1002 rescan /e/b", "1002 rescan /d/a"]
}
