import ./story { poll, repeated, send, settle, slow_settings, start, without_rescans }

test "lost notifications ask for a rescan, and only its differences are reported" {
  story = ["1000 lost /", "1001 listed / d/ d/same d/changed=2 new was_file/"]
  expect settle(["d/", "d/same", "d/changed", "d/gone", "was_file"], story.map(line => Text(line)))
    == [
      "1000 rescan /",
      "1011 update d/changed",
      "1011 create new",
      "1011 delete was_file",
      "1011 create was_file/",
      "1011 delete d/gone",
    ]
}

test "a directory that comes from outside is rescanned, and nothing else is" {
  expect settle(["a"], ["1000 moved_to d/ 1", "1001 listed /d d/ d/b"])
    == ["1000 rescan /d", "1011 create d/", "1011 create d/b"]
}

test "a notification that doesn't fit the picture asks for a rescan of what's unknown" {
  var settler = start(["d/", "file"])
  for line in ["created d/x/y/z", "modified d/a", "deleted file/a", "deleted never_seen"] {
    send(edit settler, 1000, line)
  }

  expect poll(edit settler, 1000) == ["rescan /d/x", "rescan /d/a", "rescan /file"]
}

test "a rescan is asked for until it comes, follows renames, and covers those below it" {
  var settler = start(["d/", "d/e/", "x/"])
  for line in ["lost d/e", "lost d", "lost x"] { send(edit settler, 1000, line) }
  expect poll(edit settler, 1000) == ["rescan /d", "rescan /x"]
  send(edit settler, 1001, "listed /x x/")
  send(edit settler, 1001, "renamed d/e/ x/e/")
  expect poll(edit settler, 1001) == ["rescan /d", "rescan /x/e"]
}

test "changes wait for a rescan, but not past the maximum wait" {
  expect settle(["a"], ["1000 deleted a", "1001 lost /", "1050 listed / a"]).last()
    == "1060 update a"
  log = settle(["a"], ["1000 modified a", "1001 lost /"])
  expect without_rescans(log) == ["1100 update a"]
}

test "a rescan isn't waited for once its directory is gone" {
  gone = each("1001 deleted d/", "1001 moved_from d/ 1")
  expect settle(["d/", "a"], ["1001 renamed a d/a", "1001 lost d/a", gone])
    == ["1011 delete a", "1011 delete d/"]
}

test "a caller can ask whether the notifications account for what's at a path" {
  var settler = start(["d/#1", "d/a#2", "b"])
  for line in ["renamed d/a d/c", "renamed d/ e/", "renamed b f", "created g", "created h/"] {
    send(edit settler, 1000, line)
  }

  found: List<u64?> = [none, 2, 3]
  expect found.map(identity => settler.expects("e/c", identity)) == [false, true, false]
  expect found.map(identity => settler.expects(each("e/a", "d/c", "g/a"), identity))
    == [true, false, false]
  expect found.map(identity => settler.expects("g", identity)) == [false, true, true]
  expect not found.any(identity => settler.expects(each("f", "h"), identity))
  expect settler.expects(each("", "../a"), none) fails :bad_path
}

test "what's expected at a path follows a file's creation, copy, receipt and deletion" {
  var settler = start([], slow_settings)
  found: List<u64?> = [none, 5, 6]
  send(edit settler, 1000, "created a")
  expect found.map(identity => settler.expects("a", identity)) == [false, true, true]
  expect poll(edit settler, 1500) == ["create a"]
  expect found.map(identity => settler.expects("a", identity)) == [false, false, false]
  send(edit settler, 1500, "copied a#5")
  expect found.map(identity => settler.expects("a", identity)) == [false, true, false]
  expect poll(edit settler, 1500).is_empty()
  send(edit settler, 2000, "deleted a")
  expect found.map(identity => settler.expects("a", identity)) == [true, false, false]
}

test "a listing has to be of the path that it's given for" {
  var settler = start(["d/", "d/a", "b"])
  expect send(edit settler, 1000, each("listed /d d/ b", "listed /d d/a")) fails :bad_listing
  expect send(edit settler, 1000, "listed /d/..") fails :bad_path
  expect settler.next_poll() is none
}

test "a save by an atomic exchange isn't taken for a deletion" {
  story: List<Text> = [
    "1000 created tmp",
    "1001 renamed tmp doc",
    "1001 renamed doc tmp",
    "1001 deleted tmp",
    "1002 listed /doc doc=2",
    "1002 listed /tmp",
  ]
  expect settle(["doc"], story) == ["1001 rescan /doc", "1001 rescan /tmp", "1012 update doc"]
}

test "an exchange with a path that isn't in the picture yet rescans both" {
  var settler = start(["a"])
  for line in ["renamed new/b a", "renamed a new/b"] { send(edit settler, 1000, line) }
  expect poll(edit settler, 1000) == ["rescan /new", "rescan /a"]
}

test "an exchange in a directory that isn't known yet rescans both, across a listing and a poll" {
  (a, b) = each(("d/a=1", "d/b=2"), ("d/a#1=1", "d/b#2=2"))
  var settler = start([], slow_settings)
  for line in ["lost /", "moved_from d/a 1", "moved_to d/b 1"] { send(edit settler, 1000, line) }
  expect poll(edit settler, 1000) == ["rescan /"]
  send(edit settler, 1000, "listed / d/ {a} {b}")
  expect poll(edit settler, 1000).is_empty()
  for line in ["moved_from d/b 2", "moved_to d/a 2"] { send(edit settler, 1001, line) }
  expect poll(edit settler, 1001) == ["rescan /d/b", "rescan /d/a"]
  for line in ["listed /d/b {b}", "listed /d/a {a}"] { send(edit settler, 1001, line) }
  expect poll(edit settler, 1501).sorted() == ["create d/", "create d/a", "create d/b"]
}

test "a rename into an unknown directory doesn't hide a later exchange at that path" {
  first = ["renamed d/a d/b", "created d/", "renamed c d/b", "listed / c d/ d/b"]
  expect settle(["c"], repeated(1000, 1004, first) + ["2000 renamed d/b c"]).has("2000 rescan /d/b")
}

test "a file that was renamed into an unknown directory is later moved without a rescan" {
  rename = "renamed {each("a", "d/a")} d/b"
  story = repeated(1000, 1002, [rename, "listed / d/ d/b"]) + ["2000 renamed d/b d/c"]
  expect settle(["a"], story).filter(line => line.starts_with("2")) == ["2010 move d/b d/c"]
}

test "a listing below an unknown directory asks for that directory's" {
  var settler = start([])
  send(edit settler, 1000, "listed /d/e d/e")
  expect poll(edit settler, 1000) == ["rescan /d"]
}

test "a rescan that a poll couldn't place, halfway through a rename, is due after the second half" {
  var settler = start(["b/"])
  for line in ["moved_to b/c/ 9", "moved_from b/ 13"] { send(edit settler, 0, line) }
  expect poll(edit settler, 0).is_empty()
  send(edit settler, 1, "moved_to c/ 13")
  expect settler.next_poll() == 1
  expect poll(edit settler, 1) == ["rescan /c/c"]
}

test "a rename that leaves nothing in doubt asks for no early poll" {
  var settler = start(["a/", "b/"])
  for line in ["renamed a/ b/", "renamed b/ c/"] { send(edit settler, 1000, line) }
  expect settler.next_poll() == 1010
  expect poll(edit settler, 1010) == ["move a/ c/", "delete b/"]
}

test "a listing doesn't put off a deletion that it confirms" {
  expect settle(["a"], ["1000 deleted a", "1005 listed /"]) == ["1010 delete a"]
}

test "a rename back isn't taken for an exchange once its source's directory is gone" {
  story: List<Text> = [
    "1000 created d/",
    "1000 created d/a",
    "1000 renamed b d/a",
    "1000 moved_from d/a 1",
    "1000 deleted d/",
    "1000 moved_to b 1",
  ]
  expect settle(["b"], story) == ["1010 update b"]  // It overwrote an unreported write.
}

test "an exchange isn't taken for a deletion when a poll comes between its two renames" {
  story = repeated(1000, 1100, ["modified doc"])
    + [
      "1099 created tmp",
      "1099 renamed tmp doc",
      "1101 renamed doc tmp",
      "1101 deleted tmp",
      "1102 listed /doc doc=2",
      "1102 listed /tmp",
    ].map(line => Text(line))
  expect settle(["doc"], story)
    == ["1100 update doc", "1101 rescan /doc", "1101 rescan /tmp", "1112 update doc"]
}

test "an exchange with a path outside the tree is rescanned, however late its second rename" {
  expect settle(["doc"], ["1000 moved_to doc 1", "2000 moved_from doc 2", "2001 listed /doc doc=2"])
    == ["1010 update doc", "2000 rescan /doc", "2011 update doc"]
}

test "a file that was saved by a rename is later moved without a rescan" {
  expect settle(["doc"], ["1000 created tmp", "1000 renamed tmp doc", "2000 renamed doc old"])
    == ["1010 update doc", "2010 move doc old"]
}

test "an exchange whose first rename was lost rescans both paths, though a listing came between" {
  var settler = start(["a", "b"])
  send(edit settler, 1000, "lost /")
  expect poll(edit settler, 1000) == ["rescan /"]
  for line in ["listed / a=1 b=2", "renamed b a"] { send(edit settler, 1000, line) }
  expect poll(edit settler, 1000) == ["rescan /b", "rescan /a"]
}

test "a file that was written since its last listing is copied again, even with the same stamp" {
  expect settle(["a=1"], ["1000 modified a", "1100 lost /", "1101 listed / a=1"])
    == ["1010 update a", "1100 rescan /", "1111 update a"]
}

test "a directory is rescanned if notifications were lost halfway through its rename" {
  story: List<Text> = [
    "1000 moved_from d/ 1",
    "1000 lost /",
    "1001 listed / e/ e/a=2",
    "1002 moved_to e/ 1",
    "1003 listed /e e/ e/a=2",
  ]
  expect settle(["d/", "d/a"], story)
    == ["1000 rescan /", "1002 rescan /e", "1013 move d/ e/", "1013 update e/a", "1013 update e/"]
}
