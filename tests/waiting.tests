import ../settler { Notification, Settings, Settler }
import ./story { poll, repeated, send, settle, start }

test "a storm of writes is one instruction, once the path is quiet" {
  expect settle([], ["1000 created a", "1001 modified a", "1009 modified a"]) == ["1019 create a"]
  expect settle(["a"], repeated(1000, 1050, ["modified a"])) == ["1059 update a"]
  expect settle(["a"], ["1000 modified a", "1001 deleted a"]) == ["1011 delete a"]
}

test "a file that's created and deleted within one quiet period produces nothing" {
  expect settle([], ["1000 created a", "1004 modified a", "1009 deleted a"]).is_empty()
  expect settle([], ["1000 created d/", "1001 created d/a", "1002 deleted d/"]).is_empty()
}

test "a file that keeps changing is reported at each maximum wait, and holds up no other" {
  expect settle(["a"], ["1000 created b"] + repeated(1000, 1250, ["modified a"]))
    == ["1010 create b", "1100 update a", "1201 update a", "1259 update a"]
}

test "a file that's made again and again is reported by the maximum wait" {
  expect settle([], repeated(1000, 1103, ["created a", "deleted a"]))
    == ["1100 create a", "1112 update a"]
}

test "one file's maximum wait doesn't expose another that's short-lived" {
  story = repeated(1000, 1099, ["modified a"]) + ["1099 created tmp", "1102 deleted tmp"]
  expect settle(["a"], story) == ["1100 update a"]
}

test "a directory is created before what it holds, and deleted with it" {
  expect settle([], ["1000 created d/", "1001 created d/a", "1005 modified d/"])
    == ["1015 create d/", "1015 create d/a"]
  expect settle(
    ["d/", "d/e/", "d/e/a"],
    ["1000 deleted d/e/a", "1001 deleted d/e/", "1002 deleted d/"],
  ) == ["1012 delete d/"]
}

test "a change to a directory's own attributes holds up nothing in it" {
  expect settle(["d/", "d/a"], ["1000 modified d/a", "1005 modified d/"])
    == ["1010 update d/a", "1015 update d/"]
}

test "what's deleted and made again is updated, unless its kind has changed" {
  expect settle(["a"], ["1000 deleted a", "1005 created a"]) == ["1015 update a"]
  expect settle(["a"], ["1000 deleted a", "1005 created a/"]) == ["1015 delete a", "1015 create a/"]
  expect settle(["d/", "d/a", "d/b"], ["1000 deleted d/", "1001 created d/", "1002 created d/a"])
    == ["1011 update d/", "1011 delete d/b", "1012 update d/a"]
}

test "a late poll reports all that's due" {
  var settler = start(["a"])
  send(edit settler, 1000, "modified a")
  send(edit settler, 1001, "created b")
  expect poll(edit settler, 1 << 61) == ["update a", "create b"]
  expect poll(edit settler, 1 << 61).is_empty()
  expect settler.next_poll() is none
}

test "with no quiet period and no maximum wait, each poll reports what came before it" {
  var settler = start([], Settings { quiet_ms: 0, max_wait_ms: 0 })
  send(edit settler, 1000, "created a")
  expect poll(edit settler, 1000) == ["create a"]
  send(edit settler, 1000, "modified a")
  expect poll(edit settler, 1000) == ["update a"]
  for line in ["created b", "deleted b"] { send(edit settler, 1000, line) }
  expect poll(edit settler, 1000).is_empty()
}

test "bad settings, times and paths are refused" {
  expect Settler(Settings { quiet_ms: -1, max_wait_ms: 5 }, []) fails :bad_settings
  expect Settler(Settings { quiet_ms: 6, max_wait_ms: 5 }, []) fails :bad_settings
  expect Settler(Settings { quiet_ms: 6, max_wait_ms: Int.max_value() }, []) fails :bad_settings

  var settler = start([])
  expect poll(edit settler, 1000).is_empty()
  expect settler.poll(each(-1, 999, Int.max_value())) fails :bad_time
  expect settler.notify(Notification { event: :created, path: "a" }, 999) fails :bad_time
  expect settler.notify(Notification { event: :created, path: "../a" }, 1000) fails :bad_path
  expect settler.next_poll() is none
}

test "an old tree has to be a tree" {
  expect start(["d/", "d/a", "d/a", "b"]).next_poll() is none
  expect start(each(["d/a"], ["d/a", "d/"], ["d", "d/a"], ["d/", "d"])) fails :bad_listing
  expect start(each([""], ["d/", "d/.."], ["/a"])) fails :bad_path
}
