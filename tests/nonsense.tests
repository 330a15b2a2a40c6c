// A daemon whose notifications and listings are well formed, and fit no real disk. It reuses
// cookies, gives wrong kinds, moves directories below themselves, and polls and lists whenever it
// likes. The library has to accept it all, and give only instructions that can be applied.

import random

import ../settler { Settings, Settler }
import ./disk { Disk, File, join }
import ./story

pub type Babbler {
  pub settler: Settler,
  pub backup: Disk = Disk {},
  pub identities: Int = 0,  // How many its listings choose among.
  pub gives_receipts: Bool = false,
  settings: Settings,
  now: Int = 0,
  rescans: List<Text> = [],  // What the last poll asked for.
  copies: List<Text> = [],   // And what it had copied.
  rng: random.Rng,
}

pub fn Babbler.new(settings: Settings, seed: u64) -> Babbler {
  Babbler { settler: Settler(settings, []), settings, rng: random.new(seed) }
}

pub fn Babbler.babble(edit self) {
  match @rng.below(24) {
    0..=4 => @send("created {@random_entry()}")
    5 => @send("modified {@random_entry()}")
    6 => @send("deleted {@random_entry()}")
    7..=8 => @send("moved_from {@random_entry()} {@rng.below(2)}")
    9..=10 => @send("moved_to {@random_entry()} {@rng.below(2)}")
    11..=15 => @send("renamed {@random_entry()} {@random_entry()}")
    16 => @send("lost {if @rng.below(4) == 0 { "/" } else { @random_path() }}")
    17 => _ = @list(if @rng.below(2) == 0 { "" } else { @random_path() })
    18 => @answer_rescans()
    19..=20 => @now += @rng.below(@settings.quiet_ms + 2)
    else => @poll()
  }

  while @gives_receipts and @rng.below(2) == 0 {
    stray = @random_entry()
    entry = @rng.choice(@copies + [stray]) else panic("there is at least one")
    @send("copied {entry}#{@rng.below(@identities + 1)}={@rng.below(2)}")
  }
}

// Gives no listing, and polls once the maximum wait is over.
pub fn Babbler.wait_in_silence(edit self) {
  @poll()  // This may ask for a copy again, with a wait of its own.
  @now += @settings.max_wait_ms
  @poll()
}

// Polls when it's asked to, and answers each rescan, until nothing is waiting.
pub fn Babbler.finish(edit self) {
  for _ in 0..100 {
    @answer_rescans()
    @now = max(@now, @settler.next_poll() else return)
    @poll()
  }

  panic("the library never comes to rest")
}

// Lists the whole of a tree in which each file is new. The backup then has to become that tree.
pub fn Babbler.start_afresh(edit self) {
  @poll()
  @rescans.clear()  // This listing answers them all.
  @now += 1
  listed_at = @now
  entries = @list("", stamp: 2)
  @finish()
  copied = @backup.files.filter((_, file) => file.version >= listed_at)
  if @backup.spelled() != entries.sorted() or copied.size != entries.size {
    panic("the backup has {@backup.files}, and the listing {entries}")
  }
}

// Lists a random tree at `top`, and returns its entries.
fn Babbler.list(edit self, top: Str, stamp: Int? = none) -> List<Text> {
  var entries = List<Text>(), unvisited: List<Text> = [top]
  while unvisited.pop() is some(path) {
    if path != "" and @rng.below(3) == 0 { continue }
    is_directory = path == "" or (path.count("/") < 2 and @rng.below(3) > 0)
    if path != "" {
      entries.push(if is_directory { "{path}/" } else { path })
    }

    if is_directory { unvisited += [join(path, "a"), join(path, "b")] }
  }

  var line = "listed /{top}"
  for entry in entries {
    identity = if @identities > 0 { @rng.below(@identities + 1) } else { 0 }
    line.add(" {entry}#{identity}={stamp else @rng.below(2)}")
  }

  @send(line)
  entries
}

fn Babbler.answer_rescans(edit self) {
  for top in replace(edit @rescans, []) { _ = @list(top) }
}

fn Babbler.send(edit self, line: Str) {
  Log.line("{@now} {line}")  // The log is shown if the test fails.
  story.send(edit @settler, @now, line)
}

fn Babbler.poll(edit self) {
  Log.line("{@now} poll")
  @rescans.clear()
  @copies.clear()
  for instruction in @settler.poll(@now) {
    Log.line("    {story.describe(instruction)}")

    // A copy's version is the time when it was made.
    @backup.apply(instruction, item => File { kind: item.kind, inode: 0, version: @now, born: 0 })
    match instruction {
      :create(item) | :update(item) => @copies.push(story.spell(item.path, item.kind))
      :rescan(top) => @rescans.push(top.utf8_lossy())
      :move(_) | :delete(_) => {}
    }
  }
}

fn Babbler.random_entry(edit self) -> Text {
  @random_path() + if @rng.below(4) == 0 { "" } else { "/" }
}

// Half of the paths start from one that the backup has, or most would be below an unknown
// directory. One of the few names is the library's own first choice for a spare one.
fn Babbler.random_path(edit self) -> Text {
  var path: Text = if @rng.below(2) == 0 { @rng.choice(@backup.files.keys()) else "" } else { "" }
  for _ in 0..[1, 1, 1, 2][@rng.below(4)] - if path == "" { 0 } else { 1 } {
    path = join(path, ["a", "a", "a", "b", "b", ".settler-0"][@rng.below(6)])
  }

  path
}
