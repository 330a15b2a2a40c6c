// Runs a story that's written as text. A directory's path ends in a slash.

import ../settler { Event, Notification, Settings, Settler }
import ../src/listing { Entry }
import ../src/plan { Instruction }
import ../src/tree { Kind }

const quick_settings = Settings { quiet_ms: 10, max_wait_ms: 100 }
pub const slow_settings = Settings { quiet_ms: 500, max_wait_ms: 10_000 }

// Takes notifications such as "5 created a", polls whenever the library asks, and returns the
// instructions with their times, such as "15 create a". A line such as "15 poll" lets others with
// that time come between this poll and the next.
pub fn settle(old_tree: [Str], story: [Text]) -> List<Text> { run(start(old_tree), story) }

// The same, with `slow_settings`.
pub fn settle_slowly(old_tree: [Str], story: [Text]) -> List<Text> {
  run(start(old_tree, slow_settings), story)
}

pub fn without_rescans(log: [Text]) -> List<Text> {
  log.filter(line => not line.contains("rescan"))
}

fn run(take started: Settler, story: [Text]) -> List<Text> {
  var settler = started, log = List<Text>()
  for line in story {
    (time, rest) = line.cut(' ')
    now = time.to_int() else panic("a line starts with a time")
    poll_before(edit settler, now, edit log)
    match rest else panic("a line has a notification") {
      "poll" => log += poll(edit settler, now).map(instruction => "{now} {instruction}")
      call => send(edit settler, now, call)
    }
  }

  poll_before(edit settler, Int.max_value(), edit log)
  log
}

pub fn start(old_tree: [Str], settings: Settings = quick_settings) -> Settler {
  Settler(settings, old_tree.map(entry))
}

// Reads a path, which may have an identity and a stamp after it, as in "a#1=2".
fn entry(text: Str) -> Entry {
  (name, stamp) = text.cut('=')
  (path, identity) = name.cut('#')
  Entry {
    path: path.trim_suffix("/"),
    kind: kind_of(path),
    stamp: stamp?.to_u64() else 0,
    identity: identity?.to_u64() else 0,
  }
}

fn poll_before(edit settler: Settler, end: Int, edit log: List<Text>) {
  while settler.next_poll() is some(now) and now < end {
    for line in poll(edit settler, now) { log.push("{now} {line}") }
  }
}

pub fn poll(edit settler: Settler, now: Int) -> List<Text> { settler.poll(now).map(describe) }

// Sends a line such as "created a" or "moved_from a 7". "renamed a b" is both halves of a rename,
// "listed /d d/ d/a=2" is a listing of d, and "copied a#1=2" is a receipt.
pub fn send(edit settler: Settler, now: Int, line: Str) {
  match line.words().list() {
    ["renamed", from, to] => {
      notify(edit settler, now, "moved_from", from, 0)
      notify(edit settler, now, "moved_to", to, 0)
    }
    ["listed", top, ..] => {
      settler.rescanned(top.trim_prefix("/"), line.words().list()[2..].map(entry), now)
    }
    ["copied", receipt] => settler.copied(entry(receipt), now)
    [name, path] => notify(edit settler, now, name, path, 0)
    [name, path, cookie] =>
      notify(edit settler, now, name, path, cookie.to_u64() else panic("{line}"))
    else => panic("can't read {line}")
  }
}

fn notify(edit settler: Settler, now: Int, name: Str, path: Str, cookie: u64) {
  event = Event.from_name(name) else panic("there's no event {name}")
  settler.notify(
    Notification { event, path: path.trim_suffix("/"), kind: kind_of(path), cookie },
    now,
  )
}

fn kind_of(path: Str) -> Kind {
  if path.ends_with("/") { :directory } else { :file }
}

pub fn spell(path: [u8], kind: Kind) -> Text {
  path.utf8_lossy() + if kind == :directory { "/" } else { "" }
}

pub fn describe(instruction: Instruction) -> Text {
  match instruction {
    :create(item) => "create {spell(item.path, item.kind)}"
    :update(item) => "update {spell(item.path, item.kind)}"
    :move(move) => "move {spell(move.from, move.kind)} {spell(move.to, move.kind)}"
    :rescan(path) => "rescan /{path.utf8_lossy()}"
    :delete(item) => "delete {spell(item.path, item.kind)}"
  }
}

// The given notifications, in turn, one for each time in a range.
pub fn repeated(from: Int, to: Int, lines: [Str]) -> List<Text> {
  List.filled_by(to - from, i => "{from + i} {lines[i % lines.size]}")
}
