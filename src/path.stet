// Paths are bytes, since a file's name needn't be UTF-8. They're relative to the watched directory,
// with a slash between names, and the watched directory itself is the empty path.

// Whether a path names something below the watched directory, in the only way that it can be
// spelled. A second spelling would be a second entry in the picture for the same file.
pub fn is_valid(path: [u8]) -> Bool {
  claim result
    == (not path.has(0) and every start in 0..=path.size { not is_bad_name_at(path, start) })

  // The harm: a daemon that appends the path to its own directory would end up outside it.
  claim if result {
    path.size > 0 and path[0] != '/' and every at in 0..path.size - 1 {
      not (starts_name(path, at)
        and path[at] == '.'
        and path[at + 1] == '.'
        and ends_name(path, at + 2))
    }
  }

  if path.has(0) { return false }
  for start in 0..path.size + 1 {
    if start > 0 and path[start - 1] != '/' { continue }
    var end = start
    if end < path.size and path[end] == '.' { end += 1 }
    if end < path.size and path[end] == '.' { end += 1 }
    if end == path.size or path[end] == '/' { return false }
  }

  true
}

spec fn starts_name(path: [u8], at: Int) -> Bool { at == 0 or path.get(at - 1) == '/' }
spec fn ends_name(path: [u8], at: Int) -> Bool { at == path.size or path.get(at) == '/' }

// Whether a name starts here that's empty, "." or "..".
spec fn is_bad_name_at(path: [u8], at: Int) -> Bool {
  starts_name(path, at)
    and (ends_name(path, at)
      or (path.get(at) == '.' and ends_name(path, at + 1))
      or (path.get(at) == '.' and path.get(at + 1) == '.' and ends_name(path, at + 2)))
}

pub fn last_name(path: [u8]) -> [u8] { path[(path.find_last('/') else -1) + 1..] }

// The path of the directory that holds `path`.
pub fn parent(path: [u8]) -> [u8] { path[..path.find_last('/') else 0] }
