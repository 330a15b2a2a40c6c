test is_valid {
  "a"         => true
  "a/b.txt"   => true
  ".git/..."  => true
  "..a/b.."   => true
  ""          => false
  "/a"        => false
  "a/"        => false
  "a//b"      => false
  "."         => false
  "a/./b"     => false
  ".."        => false
  "a/../../b" => false
}

test "a name may have any byte but zero" {
  expect is_valid([0xff, '\n', '\\'])
  expect not is_valid(['a', 0, 'b'])
}

test "a path's parent is all but its last name" {
  expect parent("a/b/c") == "a/b".bytes and parent("a").is_empty()
}
