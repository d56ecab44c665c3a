import ./replay { Settings }
import ./tests/support/shorthand { events_of }

const typed = "launch 1 icon; open home; open form#a 4"
const killed = "{typed}; background; launch 2 icon"
const buried = "{typed}; open code#b; background; launch 2 icon; open code#b"

// Each is shown with its own return, and then the return from its first death.
fn survivors(script: Str) -> Text {
  replay.replay(events_of(script), Settings { ignored: ["pin"] })
    .survivors()
    .map(draft => "{draft.place.screen} {draft.return_id} {draft.death_id}")
    .join(", ")
}

test "a draft that's whole after a death counts once, whatever the user does next" {
  restored =
    each("open form#a 4", "open form#a 0; +200 fields form 4", "open form#a; fields form 5")
  next = each(
    "save form 4",
    "+100 submit form",
    "+100 discard form",
    "submit form",
    "+1000 close form",
    "+100 quit",
    "+100 rotate; +10 close form; +10 open form#a 4",
    "+100 background; launch 2 icon; fields form 6",
    "+100 background; launch 3 link news; open news",
    "+100 submit other#z",
  )

  expect survivors("{killed}; {restored}; {next}") == "form 0 0"
  expect survivors("{typed}; launch 2 icon; {restored}; {next}") == "form 0 0"
}

test "a draft that's lost, unchecked, excused or finished before it's seen isn't found whole" {
  expect survivors("{killed}; open form#a 3") == ""
  expect survivors("{killed}; open form#a 4; +100 fields form 0") == ""
  expect survivors("{killed}; open form#a 4; +50 close form; +50 open home") == ""
  expect survivors("{killed}; open form#a") == ""
  expect survivors("{killed}; open form#a; +100 submit form; +5 fields form 4") == ""
  expect survivors("{killed}; open form#a 0; +100 discard form") == ""
  expect survivors("{buried}; submit form#a; close code; +30 open form#a 4") == ""
  expect survivors("{typed}; background; launch 2 link news; open form#a 4") == ""
  expect survivors("{killed}; open form#a 4; +50 launch 2 link news") == ""
  expect survivors("{killed}; open form#a 4; +1000 launch 2 link news") == ""

  // The form is over and done with before the link takes the launch.
  closed = "+50 open form#a 4; +600 close form; +50 launch 2 link news"
  expect survivors("{typed}; open code#b; background; launch 2 icon; {closed}") == ""
}

test "a draft that no death has put to the test isn't found whole" {
  expect survivors("{typed}; background; launch 1 icon; +50 open form#a 4") == ""
  expect survivors("{typed}; background; launch 1 icon; fields form 5; launch 2 icon") == ""
  expect survivors("{typed}; quit; launch 2 icon; open form#a 4") == ""

  // The form is counted before the crash, and never after it.
  unshown = "background; rotate; +10 close code; launch 1 icon; +50 fields form 4"
  expect survivors("{typed}; open code#b; {unshown}; +50 launch 2 icon; open code#b") == ""
}

test "a whole draft goes with the return that its loss would have" {
  again = "background; launch 3 icon"
  expect survivors("{buried}; {again}; open code#b; close code; +30 open form#a 4") == "form 0 0"
  expect survivors("{buried}; {again}; open home; open form#a 4") == "form 1 1"
  expect survivors("{killed}; open home; {again}; open home; open form#a 4") == "form 0 0"
  expect survivors("{killed}; open form#a 4; {again}; open form#a 4") == "form 0 0, form 1 1"
  expect survivors("{typed}; background; launch 1 icon; +50 open form#a; {again}; open form#a 4")
    == "form 0 1"
}

test "a launch that shows nothing, or is left at a lock, hands its drafts on to the next" {
  locked = "{killed}; open form#a 4; +50 open pin"
  expect survivors(locked) == ""
  expect survivors("{locked}; quit") == ""
  expect survivors("{locked}; close pin") == "form 0 0"
  expect survivors("{locked}; background; launch 2 icon; close pin") == "form 1 1"
  expect survivors("{locked}; background; launch 3 icon; open form#a") == ""
  expect survivors("{killed}; fields form 4; background; launch 2 icon; open form#a 4")
    == "form 1 1"
}
