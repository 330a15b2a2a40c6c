import ./story { repeated, settle, settle_slowly }

test "a write to one link is a write to each" {
  expect settle_slowly(["a#1", "b#1", "c#2"], ["1000 {each("modified", "created")} a"])
    == ["1500 update a", "1500 update b"]
  expect settle(["a/#1", "b/#1", "c#1"], ["1000 modified a/"]) == ["1010 update a/"]
}

test "a new link is only a creation" {
  expect settle_slowly(["a#1", "d/#2"], ["1000 listed /d d/#2 d/b#1"]) == ["1500 create d/b"]
}

test "each link waits for quiet, or for the maximum wait" {
  expect settle(["a#1", "b#1"], repeated(1000, 1150, ["modified a"]))
    == ["1100 update a", "1100 update b", "1159 update a", "1159 update b"]
}

test "an identity follows notified renames, but not a save" {
  expect settle(["a#1", "b#1"], ["1000 renamed b c", "2000 modified a"])
    == ["1010 move b c", "2010 update a", "2010 update c"]
  expect settle(["a#1", "b#1"], ["1000 created t", "1000 renamed t b", "2000 modified b"])
    == ["1010 update b", "2010 update b"]
}

test "a write reaches a link halfway through a rename, and doesn't put off its deletion" {
  expect settle(["a#1", "b#1"], ["1000 moved_from b 1", "1001 modified a", "1002 moved_to c 1"])
    == ["1011 update a", "1012 move b c", "1012 update c"]
  expect settle(["a#1", "b#1"], ["1000 moved_from b 1", "1005 modified a"])
    == ["1010 delete b", "1015 update a"]
}

test "a write that races with a rename reaches the other links" {
  race =
    each(["modified c", "renamed a c", "listed /a"], ["renamed a c", "modified a", "listed /a"])
  expect settle(["a#1", "b#1", "c#2"], repeated(1000, 1003, race)).has("1011 update b")
}

test "a write that only a listing shows reaches the links outside it" {
  expect settle(["a#1", "b#1"], ["1000 listed /b b#1=8"]) == ["1010 update b", "1010 update a"]
  expect settle(["a#1"], ["1000 listed /b b#1=8"]) == ["1010 create b", "1010 update a"]
  expect settle(["a#1", "b#1"], ["1000 listed / a#1 b#1=8"]) == ["1010 update b"]
}

test "a listing that gives one identity several stamps reaches the links that have any of them" {
  listing = "1000 listed /d d/ d/a#1=8 d/b#1=9"
  expect settle(["d/", "d/a#1", "d/b#1", "c#1={each(0, 8, 9)}"], [listing])
    == ["1010 update d/a", "1010 update d/b", "1010 update c"]
}

test "a write that's notified early reaches the other links, even if its own is then deleted" {
  story = repeated(1000, 1004, ["modified c", "renamed a c", "deleted c", "listed /c"])
  expect settle(["a#1", "b#1"], story).has("1011 update b")
}

test "a link that's listed halfway through a directory's rename doesn't take the file from it" {
  story = ["moved_from d/ 1", "listed /b b#2", "moved_to e/ 1", "listed /e e/#1 e/a#2"]
  expect settle(["d/#1", "d/a#2"], repeated(1000, 1004, story))
    == ["1002 rescan /e", "1012 move d/ e/", "1013 move e/a b", "1013 create e/a"]
}
