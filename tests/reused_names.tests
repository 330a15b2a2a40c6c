// Paths that are removed and made again, too often to ever go quiet.

import random

import ./story { repeated, settle }

// Repeats some notifications every 7 ms until time 1300. Each has its delay within the round.
fn rounds(start: Int, round: [(Int, Str)]) -> List<Text> {
  var story = List<Text>()
  for time in start..1300 by 7 {
    for (delay, line) in round { story.push("{time + delay} {line}") }
  }

  story
}

test "a lock that's taken again and again produces nothing" {
  expect settle([], rounds(1000, [(0, "created lock"), (3, "deleted lock")])).is_empty()
}

test "saves that reuse one temporary name are only updates" {
  log = settle(["doc"], rounds(1000, [(0, "created tmp"), (3, "renamed tmp doc")]))
  expect log == ["1100 update doc", "1198 update doc", "1296 update doc", "1307 update doc"]
}

test "a new file that's saved again and again is reported by the maximum wait" {
  backup = each([(1, "deleted doc~")], [(1, "modified doc")])
  saves = rounds(1005, [(0, "renamed doc doc~"), (1, "created doc")] + backup)
  expect settle([], ["1000 created doc"] + saves).has("1100 create doc")
}

test "a file in a directory that's replaced again and again is reported by the maximum wait" {
  swap = rounds(1000, [
    (0, "created new/"),
    (0, "created new/a"),
    (0, "renamed d/ old/"),
    (0, "renamed new/ d/"),
    (0, "deleted old/"),
  ])
  expect settle(["d/"], swap)[..2] == ["1100 update d/", "1100 create d/a"]

  rebuild =
    rounds(1000, [(0, "deleted d/"), (0, "created d/"), (0, "created d/e/"), (1, "created d/e/a")])
  expect settle(each([], ["d/"], ["d/", "d/b"], ["d/", "d/e/"]), rebuild).has("1100 create d/e/a")
}

test "a lock in a replaced directory doesn't get the deadline of one that came and went before" {
  story = ["1000 created d/lock", "1001 deleted d/lock"].map(line => Text(line))
    + rounds(1002, [(0, "deleted d/"), (0, "created d/")]).first_items(26)
    + ["1095 created d/lock", "1104 deleted d/lock"]
  expect settle(["d/"], story) == ["1096 update d/"]
}

test "a file that keeps changing keeps its deadline when its directory is replaced" {
  story = ["1000 created d/a"].map(line => Text(line))
    + repeated(1001, 1050, ["modified d/a"])
    + ["1050 moved_from d/ 1", "1050 created d/", "1051 created d/a"]
    + repeated(1052, 1105, ["modified d/a"])
  expect settle(["d/"], story) == ["1060 update d/", "1100 create d/a", "1114 update d/a"]
}

test "a write to a file in the backup keeps its deadline, however long its path is then empty" {
  story = ["1000 modified d/a"].map(line => Text(line))
    + rounds(1002, [(0, "deleted d/"), (0, "created d/")]).first_items(26)
    + ["1095 created d/a"]
  expect settle(["d/", "d/a"], story) == ["1096 update d/", "1100 update d/a"]
}

test "a file that left with its directory is replaced by the maximum wait, though it then changed" {
  story = ["1000 renamed d/ old/", "1000 created d/"].map(line => Text(line))
    + repeated(1001, 1090, ["modified d/"])
    + ["1090 modified old/a", "1091 deleted old/", "1091 created d/a"]
    + repeated(1092, 1150, ["modified d/a"])
  expect settle(["d/", "d/a"], story) == ["1099 update d/", "1100 update d/a", "1159 update d/a"]
}

test "a lock that was once held for longer still produces nothing" {
  story = ["1000 created lock", "1006 deleted lock"].map(line => Text(line))
    + rounds(1008, [(0, "created lock"), (2, "deleted lock")])
  expect settle([], story).is_empty()
}

// One file's life, which is shorter than a quiet period, as is the gap before the next.
data Life { born: Int, died: Int }

fn random_lives(seed: u64) -> List<Life> {
  var rng = random.new(seed), lives = List<Life>(), born = 1000
  (longest_life, longest_gap) = (rng.below(10), 1 + rng.below(9))
  while born < 1300 {
    died = born + rng.below(if rng.below(8) == 0 { 10 } else { longest_life + 1 })
    lives.push(Life { born, died })
    born = died + rng.below(longest_gap + 1)
  }

  lives
}

// Whether the path was there for at least half of the time from `start` to `end`.
fn was_mostly_there(lives: [Life], start: Int, end: Int) -> Bool {
  there = lives.sum(life => max(0, min(life.died, end) - max(life.born, start)))
  2 * there >= end - start
}

test "a path that comes and goes is reported only if it's mostly there" (seed: u64) {
  lives = random_lives(seed)
  log = settle([], lives.flat_map(life => ["{life.born} created a", "{life.died} deleted a"]))
  if log.first() is some(line) {
    time = line.trim_suffix(" create a").to_int() else panic("the first instruction is {line}")
    life = lives.first_where(life => life.born <= time < life.died) else panic("it wasn't there")
    expect was_mostly_there(lives, time - 100, life.born)
  }

  // It keeps changing, so the maximum wait applies.
  if lives.any(life => life.born <= 1100 < life.died)
      and lives.all(life => life.born > 1100 or was_mostly_there(lives, 1000, life.born)) {
    expect log.first() == "1100 create a"
  }
}

// A name that's remade without a pause is both short-lived and always changing. These show which
// rule wins, as README.md's limits say.

test "a path that the backup has keeps its deadline, even for a short-lived file" {
  locks = rounds(1008, [(0, "created lock"), (2, "deleted lock")])
  expect settle(["lock"], ["1000 deleted lock"].map(line => Text(line)) + locks)
    == ["1100 update lock", "1201 delete lock"]

  story = ["1000 renamed a b"].map(line => Text(line))
    + repeated(1001, 1099, ["modified b"])
    + ["1099 created a", "1102 deleted a"]
  expect settle(["a"], story)
    == ["1100 move a b", "1100 create a", "1100 update b", "1112 delete a"]
}

test "a new path that's gone for more than half of the time isn't reported until it stays" {
  expect settle([], rounds(1000, [(0, "deleted a"), (4, "created a")])) == ["1308 create a"]
}
