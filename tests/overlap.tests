import ./story { poll, send, start }

test "a copy is asked for again if its directory may have moved first" {
  var settler = start(["d/", "d/a", "d/b"])
  send(edit settler, 1000, "modified d/a")
  expect poll(edit settler, 1010) == ["update d/a"]
  send(edit settler, 1011, "renamed d/ e/")
  expect poll(edit settler, 1011).is_empty()
  expect poll(edit settler, 1021) == ["move d/ e/", "update e/a"]
}

test "the next poll is due at once, and after it a rename is only a move" {
  var settler = start([])
  send(edit settler, 1000, "created a")
  expect poll(edit settler, 1010) == ["create a"]
  expect settler.next_poll() == 1010 and poll(edit settler, 1011).is_empty()
  send(edit settler, 1011, "renamed a b")
  expect poll(edit settler, 1021) == ["move a b"]
}

test "a listing is asked for again if a rename may have come first" {
  var settler = start(["d/", "d/e/", "d/e/f/"])
  send(edit settler, 1000, "listed /d/e d/e/ d/e/f/")
  send(edit settler, 1000, "renamed d/e/f/ f/")
  send(edit settler, 1000, "renamed d/ x/")
  expect poll(edit settler, 1000) == ["rescan /f", "rescan /x/e"]
}

test "a copy is asked for again if notifications were lost meanwhile, even if its stamp is the same" {
  var settler = start(["d/", "d/a"])
  send(edit settler, 1000, "modified d/a")
  expect poll(edit settler, 1010) == ["update d/a"]
  send(edit settler, 1011, "lost d")
  expect poll(edit settler, 1011) == ["rescan /d"]
  send(edit settler, 1011, "listed /d d/ d/a")
  expect poll(edit settler, 1021) == ["update d/a"]
}
