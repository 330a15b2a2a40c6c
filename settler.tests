import random

import ./tests/world { Action, Troubles, World }

// Only the root and the directory for renames in transit are kept besides what's on the disk.
fn World.expect_no_leaks(self) {
  expect @settler.tree.nodes.size() == @disk.files.size + 2
  expect @settler.tree.slots.size() == @disk.files.size + 2
  expect @settler.departures.is_empty() and @settler.doubted.is_empty()
  expect @settler.overwritten_from.is_empty()
}

fn run_at_random(seed: u64, troubles: Troubles) {
  var rng = random.new(seed)
  quiet_ms = [0, 4, 4, 10][rng.below(4)]
  var world =
    World(Settings { quiet_ms, max_wait_ms: quiet_ms + [0, 3, 10, 1000][rng.below(4)] }, seed)
  for _ in 0..150 { _ = world.act(world.random_action(troubles)) }
  world.finish()
  world.expect_no_leaks()
}

test "the backup follows a disk that changes at random" (seed: u64) {
  run_at_random(seed, Troubles {})
}

test "the backup catches up after notifications are lost at random" (seed: u64) {
  run_at_random(seed, Troubles { losses: true })
}

test "the backup catches up when the disk changes during copies and listings" (seed: u64) {
  run_at_random(seed, Troubles { losses: each(false, true), races: true })
}

fn try_all(world: World, actions: [Action], depth: Int) -> Int {
  var finished = copy world
  finished.finish()
  finished.expect_no_leaks()

  var stories = 1
  for action in if depth > 0 { actions } else { [] } {
    var next = copy world
    if next.act(action) { stories += try_all(next, actions, depth - 1) }
  }

  stories
}

test "the backup follows every short story on a small tree" {
  set_time_limit(120s)
  paths = ["a", "b", "c", "a/a", "b/a", "c/a"]
  var actions: List<Action> = [:sleep(3)]
  for path in paths {
    actions.extend([
      :create(path, :file),
      :create(path, :directory),
      :delete(path),
      :move_out(path),
    ])
    for to in paths { actions.push(:rename(path, to)) }
  }

  var world = World(Settings { quiet_ms: 4, max_wait_ms: 6 }, 0)
  for path in ["a", "b", "a/a"] { expect world.act(:create(path, :directory)) }
  expect world.act(:create("b/a", :file))
  world.finish()
  expect try_all(world, actions, 4) > 50_000
}
