// What each release is given of one phone's findings.
import ./findings { Findings }
import ./replay { Settings }
import ./tests/support/shorthand { events_of }

fn found(script: Str) -> Findings {
  replay.replay(events_of(script), Settings { ignored: ["pin"] })
}

const typed = "launch 1 icon @old; open home; open form 4"

// The releases that each return was left in and came back in.
fn spans(script: Str) -> Text {
  found(script).returns
    .map(back => "{back.left_in else "-"}>{back.came_back_in else "-"}")
    .join(" ")
}

test "a launch that names no release only keeps the last one in the same process" {
  expect spans("{typed}; background; launch 1 icon; background; launch 2 icon") == "old>old old>-"
  expect spans("{typed}; launch 2 icon; open form 4; launch 1 icon") == "old>- ->-"
  expect spans("{typed}; launch 2 icon; open form 4; launch 3 icon @old") == "old>- ->old"

  again = "open form; background; launch 3 icon @old"
  expect spans("{typed}; quit; launch 1 icon; {again}") == "old>old"
  expect spans("{typed}; quit; launch 2 icon; {again}") == "->old"
}

test "a process may change its release" {
  expect spans("{typed}; background; launch 1 icon @new; background; launch 1 icon")
    == "old>new new>new"
  expect spans(
    "{typed}; background; launch 1 icon; +50 launch 1 link form @new; launch 2 icon @new"
  ) == "old>old new>new"
}

test "a launch that takes over from another has the task as it was first left" {
  stall = each("", "open pin;", "open form 4; +50 open pin;")
  updated = "{typed}; background; launch 2 icon @new; {stall} background"
  expect spans("{updated}; launch 2 icon") == "old>new old>new"
  expect spans("{updated}; launch 3 icon @new") == "old>new old>new"
  expect spans("{updated}; launch 3 icon @old") == "old>new old>old"
}

// Each release's deaths, visits and missing launches.
fn usage(script: Str) -> List<(Text, Int, Int, Int)> {
  found(script).releases
    .map((name, own) => (name, own.deaths, own.visits.values().sum(), own.missing_launches))
}

test "a death is a release's own if the launches on both sides of it are" {
  expect usage("launch 1 icon @old; launch 2 icon @old") == [("old", 1, 0, 0)]
  expect usage("launch 1 icon @old; launch 1 icon; launch 2 icon @old") == [("old", 1, 0, 0)]
  expect usage("launch 1 icon @old; launch 2 icon @new") == [("old", 0, 0, 0), ("new", 0, 0, 0)]
  expect usage("launch 1 icon @old; launch 2 icon; launch 3 icon @old") == [("old", 0, 0, 0)]
  expect usage("launch 1 icon @old; quit; launch 2 icon @old") == [("old", 0, 0, 0)]
}

test "visits and missing launches go to the release that's running" {
  gap = "background; open help; background"
  expect usage("open intro; {typed}; launch 2 icon @new; open form; {gap}; launch 3 icon; open map")
    == [("old", 0, 2, 0), ("new", 0, 1, 1)]
}
