import random

import ./tests/daemon { Numbering, Receipts }
import ./tests/disk { Disk }
import ./tests/drawing { Troubles, act_at_random, exchange_at_random }
import ./tests/nonsense { Babbler }
import ./tests/world { Action, World }

// Only the root and the directory for renames in transit are kept besides what's on the disk.
fn Settler.expect_no_leaks(self, on_disk: Disk) {
  expect @tree.nodes.size() == on_disk.files.size + 2
  expect @tree.slots.size() == on_disk.files.size + 2
  expect @renames.departures.is_empty() and @renames.untraced.is_empty()
  expect @renames.histories.is_empty() and @renames.suspected.is_empty()
  expect @renames.unplaced_arrivals.is_empty()
  expect @doubted.is_empty() and not @tree.identities.has_newcomers()
  expect @overlap.receipts.is_empty() and @overlap.passed_on.is_empty()
  expect @tree.identities.is_empty() or not on_disk.files.is_empty()
}

fn random_settings(seed: u64) -> Settings {
  var rng = random.new(seed)
  quiet_ms = [0, 4, 4, 10][rng.below(4)]
  Settings { quiet_ms, max_wait_ms: quiet_ms + [0, 3, 10, 1000][rng.below(4)] }
}

fn random_world(seed: u64, numbering: Numbering, receipts: Receipts) -> World {
  var world = World(random_settings(seed), seed)
  (world.daemon.numbering, world.daemon.receipts) = (numbering, receipts)
  world
}

fn World.finish_without_leaks(edit self) {
  @finish()
  @daemon.settler.expect_no_leaks(@disk)
}

fn run_at_random(
  seed: u64,
  troubles: Troubles,
  numbering: Numbering = :absent,
  receipts: Receipts = :withheld,
) {
  var world = random_world(seed, numbering, receipts)
  act_at_random(edit world, troubles)
  world.finish_without_leaks()
}

// The same for a seed whose story once failed. Returns the count of its steps and the time of its
// end, which show whether the seed still draws that story.
fn rerun(seed: u64, troubles: Troubles, numbering: Numbering, receipts: Receipts) -> (Int, Int) {
  var world = random_world(seed, numbering, receipts)
  act_at_random(edit world, troubles)
  world.finish_without_leaks()
  (world.counter, world.now)
}

test "the backup follows a disk that changes at random" (seed: u64) {
  run_at_random(seed, Troubles {})
}

test "the backup catches up after notifications are lost at random" (seed: u64) {
  run_at_random(seed, Troubles { losses: true })
}

test "the backup catches up when the disk changes during copies and listings" (seed: u64) {
  run_at_random(seed, Troubles { losses: each(false, true), races: true })
}

test "the backup follows a daemon that polls unasked, even halfway through a rename" (seed: u64) {
  (losses, races) = each((false, false), (true, false), (true, true))
  run_at_random(seed, Troubles { losses, races, odd_polls: true })
}

test "a short-lived file produces nothing, however often its name is used" (seed: u64) {
  run_at_random(seed, Troubles { locks: true, odd_polls: each(false, true) })
}

test "the backup follows moves that only listings show, by the maximum wait" (seed: u64) {
  run_at_random(seed, Troubles { listed_renames: true, odd_polls: each(false, true) }, :exact)
}

test "the backup catches up after any trouble, whatever the identities" (seed: u64) {
  troubles = Troubles {
    losses: true,
    races: each(false, true),
    odd_polls: true,
    listed_renames: true,
  }

  run_at_random(seed, troubles, each(:exact, :unreliable))
}

test "the backup catches up with a daemon that's busy or slow to list" (seed: u64) {
  troubles = Troubles { losses: true, races: true, odd_polls: true, delays: true }
  run_at_random(seed, troubles, each(Numbering.all), each(:withheld, :patchy))
}

test "an exchange is backed up whatever is known of its paths, and whenever they're listed" (
  seed: u64,
) {
  numbering = each(Numbering.all)
  for story in 0..20 {
    var world = World(random_settings(seed), seed +% u64(story))
    (world.daemon.numbering, world.daemon.lists_in_exchanges) = (numbering, true)
    if story % 2 == 0 { world.daemon.receipts = :patchy }
    exchange_at_random(edit world)
    world.finish_without_leaks()
  }
}

test "the backup follows writes through hard links" (seed: u64) {
  run_at_random(
    seed,
    Troubles { links: true, listed_renames: true, losses: each(false, true) },
    :exact,
  )
}

test "receipts put off no change, whenever they come" (seed: u64) {
  run_at_random(seed, Troubles { listed_renames: true, odd_polls: true }, :exact, :patchy)
}

test "the backup catches up after any trouble, whichever receipts come" (seed: u64) {
  troubles = Troubles { losses: true, races: true, odd_polls: true, listed_renames: true }
  run_at_random(seed, troubles, each(Numbering.all), :patchy)
}

test "files that share an identity settle, though a missing receipt costs another round" {
  troubles = Troubles { losses: true, races: true, odd_polls: true, listed_renames: true }
  expect rerun(2733637356853908853, troubles, :unreliable, :patchy) == (156, 165)
}

test "the backup catches up when a second half only seems to have been listed" {
  troubles = Troubles { losses: true, odd_polls: true }
  more_troubles = Troubles { ..troubles, races: true, listed_renames: true }
  expect rerun(22435, more_troubles, :exact, :withheld) == (182, 84)
  expect rerun(82635, troubles, :unreliable, :withheld) == (153, 167)
  expect rerun(84845, troubles, :unreliable, :withheld) == (155, 314)
}

test "receipts don't keep a write from a link that was listed" (seed: u64) {
  run_at_random(seed, Troubles { links: true, listed_renames: true, losses: true }, :exact, :patchy)
}

test "the backup follows writes through links that only receipts show" (seed: u64) {
  run_at_random(seed, Troubles { notified_links: true, losses: each(false, true) }, :exact, :tardy)
}

test "a rescan copies no file again if each copy had its receipt" (seed: u64) {
  (numbering, receipts) = each((Numbering.absent, Receipts.prompt), (:exact, :tardy))
  var world = random_world(seed, numbering, receipts)
  act_at_random(edit world, Troubles { losses: true, races: true })
  world.finish()

  world.daemon.files_copied = 0
  daemon.rescan(edit world, "")
  world.finish()
  expect world.daemon.files_copied == 0
}

test "no file is copied for moves alone, however they're made known" (seed: u64) {
  var world = World(Settings { quiet_ms: 10, max_wait_ms: 100 }, seed), rng = random.new(seed)
  world.daemon.numbering = :exact
  world.daemon.receipts = each(:withheld, :prompt)
  for path in ["a", "b", "a/a", "a/a/a"] { expect world.act(:create(path, :directory)) }
  for path in ["c", "a/b", "a/c", "b/a", "a/a/b"] { expect world.act(:create(path, :file)) }
  world.finish()
  if world.daemon.receipts == :withheld { daemon.rescan(edit world, "") }
  world.finish()

  world.daemon.files_copied = 0
  if each(false, true) { expect world.act(:overflow(0)) }
  for _ in 0..rng.below(30) {
    paths = world.disk.within("")
    from = paths[rng.below(paths.size)]
    to = disk.join(rng.choice(paths + [Text("")]) else "", ["a", "b", "c", "d"][rng.below(4)])
    if world.disk.files.has(to) { continue }
    _ = world.act(match rng.below(6) {
      0 => :create(to, :directory)
      1 => :listed_rename(from, to)
      else => :rename(from, to)
    })
  }

  world.finish()
  expect world.daemon.files_copied == 0
}

// Each path of the live tree, in order, with a slash after a directory's.
fn Settler.spelled(self) -> List<Text> {
  var found = List<Text>(), unvisited: List<(Text, SlotId)> = [("", @tree.root)]
  while unvisited.pop() is some((path, slot)) {
    node = @tree.node(@tree.slot(slot).live else continue)
    spelling: Text = if node.kind == :directory and path != "" { "{path}/" } else { path }
    if path != "" { found.push(spelling) }
    for name, child in node.children { unvisited.push(("{spelling}{name.utf8_lossy()}", child)) }
  }

  found.sorted()
}

test "input that fits no real disk gives instructions that fit the backup" (seed: u64) {
  var babbler = Babbler(random_settings(seed), seed)
  (babbler.identities, babbler.gives_receipts) =
    each((0, false), (3, false), (12, false), (6, true))
  for _ in 0..5 {
    for _ in 0..100 { babbler.babble() }

    var ended = copy babbler
    ended.wait_in_silence()
    expect ended.backup.spelled() == ended.settler.spelled()
    ended.finish()
    expect ended.backup.spelled() == ended.settler.spelled()
    ended.settler.expect_no_leaks(ended.backup)
  }

  babbler.start_afresh()
  babbler.settler.expect_no_leaks(babbler.backup)
}

fn try_all(world: World, actions: [Action], depth: Int) -> Int {
  var finished = copy world
  finished.finish_without_leaks()

  var stories = 1
  for action in if depth > 0 { actions } else { [] } {
    var next = copy world
    if next.act(action) { stories += try_all(next, actions, depth - 1) }
  }

  stories
}

test "the backup follows every short story on a small tree" {
  set_time_limit(120s)
  paths = ["a", "b", "c", "a/a", "b/a", "c/a"]
  var actions: List<Action> = [:sleep(3)]
  for path in paths {
    actions.extend([
      :create(path, :file),
      :create(path, :directory),
      :delete(path),
      :move_out(path),
    ])
    for to in paths { actions.push(:rename(path, to)) }
  }

  var world = World(Settings { quiet_ms: 4, max_wait_ms: 6 }, 0)
  for path in ["a", "b", "a/a"] { expect world.act(:create(path, :directory)) }
  expect world.act(:create("b/a", :file))
  world.finish()
  expect try_all(world, actions, 4) > 50_000
}
