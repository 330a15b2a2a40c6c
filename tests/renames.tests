import ./story { repeated, settle, without_rescans }

// Notifications that come one after another from time 1000, and their instructions without times.
fn burst(old_tree: [Str], lines: [Str]) -> List<Text> {
  settle(old_tree, repeated(1000, 1000 + lines.size, lines)).map(line => Text(line["1000 ".size..]))
}

test "a save through a temporary file is one update" {
  expect burst(["doc"], ["created tmp", "modified tmp", "modified tmp", "renamed tmp doc"])
    == ["update doc"]
}

test "a save that moves the old version out of the way is one update" {
  expect burst(["doc"], ["renamed doc doc~", "created doc", "modified doc", "deleted doc~"])
    == ["update doc"]
  expect burst(["doc"], ["created new", "renamed doc old", "renamed new doc", "deleted old"])
    == ["update doc"]
}

test "a save that takes longer than the quiet period is still one update" {
  story = ["1000 renamed doc doc~", "1001 created doc"].map(line => Text(line))
    + repeated(1002, 1050, ["modified doc"])
    + ["1050 deleted doc~"]
  expect settle(["doc"], story) == ["1059 update doc"]
}

test "a save that keeps the old version moves it" {
  expect burst(["doc", "doc~"], ["renamed doc doc~", "created doc"])
    == ["delete doc~", "move doc doc~", "create doc"]
}

test "renames add up to one move, or to none" {
  expect burst(["a"], ["renamed a b", "renamed b c"]) == ["move a c"]
  expect burst(["a"], ["renamed a b", "renamed b c", "renamed c a"]).is_empty()
  expect burst(["a"], ["modified a", "renamed a b"]) == ["move a b", "update b"]
  expect burst(["a"], ["renamed a b", "deleted b"]) == ["delete a"]
  expect burst([], ["created a", "renamed a b"]) == ["create b"]
}

test "the halves of a rename are paired by their cookie, even across a poll" {
  expect burst(["a", "b"], ["moved_from a 1", "moved_from b 2", "moved_to y 2", "moved_to x 1"])
    == ["move b y", "move a x"]
  expect settle(["a", "c"], ["995 modified c", "1000 moved_from a 1", "1009 moved_to b 1"])
    == ["1005 update c", "1019 move a b"]
}

test "half a rename is a deletion or a creation" {
  expect burst(["d/", "d/a"], ["modified d/a", "moved_from d/ 1"]) == ["delete d/"]
  expect burst(["b"], ["moved_to a 1", "moved_to b 2"]) == ["create a", "update b"]
  expect settle(["a"], ["1000 moved_from a 1", "1011 moved_to b 1"])
    == ["1010 delete a", "1021 create b"]
}

test "halves of different kinds aren't paired, whatever their cookie" {
  expect burst(["d/", "d/a"], ["moved_from d/ 1", "moved_to b 1"]) == ["delete d/", "create b"]
  expect burst(["a"], ["moved_from a 1", "moved_to d/ 1", "listed /d d/ d/b"])
    == ["rescan /d", "delete a", "create d/", "create d/b"]
}

test "a cookie that's used again belongs to the later first half, and pairs only once" {
  expect burst(["a", "b"], ["moved_from a 1", "moved_from b 1", "moved_to x 1", "moved_to y 1"])
    == ["delete a", "move b x", "create y"]
}

test "a directory moves with one instruction, and changes in it use its new path" {
  expect burst(["d/", "d/a", "d/b"], ["modified d/a", "renamed d/ e/", "created e/c"])
    == ["move d/ e/", "update e/a", "create e/c"]
}

test "what's moved out of a directory isn't deleted with it" {
  expect burst(["d/", "d/a", "d/b"], ["deleted d/b", "renamed d/a a", "deleted d/"])
    == ["move d/a a", "delete d/"]
}

test "rotated logs move in an order that overwrites nothing" {
  expect burst(["log", "1", "2"], ["modified log", "renamed 2 3", "renamed 1 2", "renamed log 1"])
    == ["move 2 3", "move 1 2", "move log 1", "update 1"]
}

test "a cycle of moves goes through a name that nothing else has" {
  expect burst(["a/", "b/", ".settler-0"], ["renamed a/ t/", "renamed b/ a/", "renamed t/ b/"])
    == ["move b/ .settler-1/", "move a/ b/", "move .settler-1/ a/"]
  expect burst(["a"], ["renamed a t", "created a/", "renamed t a/a"])
    == ["move a .settler-0", "create a/", "move .settler-0 a/a"]
  expect burst(["a/", "a/a"], ["renamed a/a t", "deleted a/", "renamed t a"])
    == ["move a/ .settler-0/", "move .settler-0/a a", "delete .settler-0/"]
}

test "a directory can trade places with one inside it" {
  expect burst(["a/", "a/b/"], ["renamed a/b/ b/", "renamed a/ b/a/"])
    == ["move a/b/ b/", "move a/ b/a/"]
}

test "a directory that's said to move below itself is rescanned" {
  expect burst(["d/", "d/e/"], ["renamed d/ d/e/d/", "listed /d d/ d/a"])
    == ["rescan /d", "update d/", "create d/a", "delete d/e/"]
}

test "a file that's saved or renamed without a pause is reported by the maximum wait" {
  saves = List
    .filled_by(100, i => 1000 + i)
    .flat_map(time => ["{time} created tmp{time}", "{time} renamed tmp{time} doc"])
  expect settle(["doc"], saves) == ["1100 update doc"]
  renames = List.filled_by(100, i => "{1001 + i} renamed {i} {i + 1}")
  expect settle([], ["1000 created 0"] + renames) == ["1100 create 100"]
}

// Linux queues each of these orders when one thread writes to a file while another renames it.
test "a write that races with a rename is copied, whichever name it's notified under" {
  story = each(
    ["modified b", "moved_from a 1", "moved_to b 1"],
    ["moved_from a 1", "modified b", "moved_to b 1"],
    ["moved_from a 1", "modified a", "moved_to b 1"],
    ["moved_from a 1", "moved_to b 1", "modified a"],
  )
  listings: List<Str> = ["listed /a"]
  expect without_rescans(burst(["a", "b"], story + listings))
    == ["delete b", "move a b", "update b"]
}
