// What the daemon found by walking a tree.

import ./identities { Identity }
import ./path
import ./tree { Kind }

// A file or a directory, by its whole path from the watched directory. Its stamp is any number that
// changes when it's written to or replaced, such as a hash of its inode, size and ctime. Its
// identity is a number that survives a rename, such as a hash of its device, inode and time of
// birth, or 0 for none. The time of birth tells it from the next file to get its inode. The same
// identity with the same stamp has to mean the same contents.
pub data Entry { path: [u8], kind: Kind, stamp: u64, identity: u64 = 0 }

pub fn identity_of(entry: Entry) -> Identity? {
  if entry.identity == 0 { none } else { Identity { number: entry.identity, kind: entry.kind } }
}

// Whether the entries are a tree at `top`, with each directory before what it holds. An entry may
// be repeated, as it can be when a directory is read while it changes.
pub fn is_tree(top: [u8], entries: [Entry]) -> Bool {
  var kinds = Map<[u8], Kind>()
  for entry in entries {
    parent = path.parent(entry.path)
    has_place =
      entry.path == top or kinds.get(parent) == :directory or (top.is_empty() and parent.is_empty())
    if not has_place or kinds.get_or_insert(entry.path, entry.kind) != entry.kind { return false }
  }

  true
}

// For each identity in a listing, whether it's given to several paths.
pub fn sharing(entries: [Entry]) -> Map<u64, Bool> {
  var paths = Map<u64, [u8]>(), is_shared = Map<u64, Bool>()
  for entry in entries {
    if entry.identity == 0 or is_shared.get(entry.identity) == true { continue }
    is_shared[entry.identity] = paths.get_or_insert(entry.identity, entry.path) != entry.path
  }

  is_shared
}
