// A plain model of a file system, for the disk and for the backup. It panics on any operation that
// a real one would refuse, and on one that would overwrite a path.

import ../src/plan { Instruction, Item }
import ../src/tree { Kind }

// `inode` follows a file through renames, and `version` is the number of its last write.
pub data File { kind: Kind, inode: Int, version: Int, born: Int }

pub fn File.stamp(self) -> u64 { u64(@inode * 1_000_000 + @version) }

// What a daemon leaves in its backup when the disk no longer has what it's told to copy.
pub fn stand_in(kind: Kind) -> File { File { kind, inode: 0, version: 0, born: 0 } }
pub fn File.is_stand_in(self) -> Bool { @inode == 0 }

pub data Disk { files: Map<Text, File> = Map() }

pub fn is_within(path: Str, top: Str) -> Bool {
  top == "" or path == top or (path.starts_with(top) and path[top.size] == '/')
}

pub fn join(directory: Str, name: Str) -> Text {
  if directory == "" { name } else { "{directory}/{name}" }
}

pub fn Disk.kind(self, path: Str) -> Kind? {
  if path == "" { :directory } else { @files.get(path)?.kind }
}

pub fn Disk.has_parent(self, path: Str) -> Bool {
  @kind(path[..path.find_last('/') else 0]) == :directory
}

// A path and all that's below it, with each directory before its contents.
pub fn Disk.within(self, top: Str) -> List<Text> {
  @files.keys().filter(path => is_within(path, top)).sorted()
}

pub fn Disk.inodes_within(self, top: Str) -> List<Int> {
  @within(top).map(path => @files[path].inode)
}

// Each path, in order, with a slash after a directory's.
pub fn Disk.spelled(self) -> List<Text> {
  @files.map((path, file) => if file.kind == :directory { "{path}/" } else { path }).sorted()
}

// The path that an instruction names, which has to hold what the instruction says.
fn Disk.path_of(self, bytes: [u8], kind: Kind) -> Text {
  path = bytes.utf8_lossy()
  if @kind(path) != kind { panic("there's no {kind} at {path}") }
  path
}

pub fn Disk.add(edit self, path: Str, file: File) {
  if @files.has(path) or not @has_parent(path) { panic("can't create {path}") }
  @files[path] = file
}

pub fn Disk.remove(edit self, top: Str) {
  if not @files.has(top) { panic("can't delete {top}") }
  @files.retain((path, _) => not is_within(path, top))
}

pub fn Disk.rename(edit self, from: Str, to: Str) {
  if not @files.has(from) or is_within(to, from) { panic("can't move {from} to {to}") }
  for path in @within(from) {
    file = @files.swap_remove(path) else panic("it was just listed")
    @add("{to}{path[from.size..]}", file)
  }
}

// Does to a backup what an instruction says. A `rescan` changes nothing there.
pub fn Disk.apply(edit self, instruction: Instruction, copy_of: fn(Item) -> File) {
  match instruction {
    :create(item) => @add(item.path.utf8_lossy(), copy_of(item))
    :update(item) => @files[@path_of(item.path, item.kind)] = copy_of(item)
    :move(move) => @rename(@path_of(move.from, move.kind), move.to.utf8_lossy())
    :delete(item) => @remove(@path_of(item.path, item.kind))
    :rescan(_) => {}
  }
}
