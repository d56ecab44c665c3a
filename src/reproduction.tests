import ./ranking { Tally }
import ./replay { Settings }
import ./tests/support/shorthand { events_of }

// Each script is one device, which is named by its position.
fn chosen(scripts: [Str]) -> Incident {
  var tally = Tally {}
  for index, script in scripts {
    tally.add("{index}", replay.replay(events_of(script), Settings {}))
  }

  choose(ranking.rank(tally.screens.values())[0].incidents) else panic("no incident")
}

const start = "launch 1 icon; open home; open form#7"

test "a buried draft's steps go on to the top screen, and come back" {
  script = "{start} 4; save form 4; open code; background; launch 2 recents; open code; close code; +5 open form#7 1"
  expect describe(chosen([script])) == Reproduction {
    steps: [
      "Open home > form.",
      "Fill in 4 fields.",
      "Go on to code.",
      "Send the app to the background, and kill its process.",
      "Return from recent apps.",
      "Go back to form.",
    ],
    expected: "form with 4 fields filled in",
    actual: "form has 1 of them",
    saved_state: "saved in full, but not restored",
  }
}

test "there's no going back to a form that a link opened from beneath a submitted screen" {
  script = "{start} 4; open code#c 1; submit code; background; launch 2 link form#7; open form#7 0"
  expect describe(chosen([script])).steps.last() == "Return by a link to form."
}

test "a wrong screen with no draft is reproduced by leaving it and coming back" {
  expect describe(chosen(["{start}; launch 2 link form#7; open form#8"])) == Reproduction {
    steps: [
      "Open home > form.",
      "Kill the app's process while it's in front, as a crash would.",
      "Return by a link to form.",
    ],
    expected: "form",
    actual: "it opens on form for another task",
  }
}

test "a wrong screen's reproduction says what became of its draft" {
  astray = "{start} 1; save form 1; fields form 4; background; launch 2 icon; open home"
  gone = describe(chosen([astray]))
  expect gone.actual == "it opens on home, and form is gone"
  expect gone.saved_state == "last saved with only 1 of 4 filled in"

  seen = describe(chosen(["{astray}; open form#7 0"]))
  expect seen.steps[3..] == ["Return by the app's icon.", "Open form again."]
  expect seen.actual == "it opens on home, and form is empty"
}

test "a rotation is a step, on the side of the return where it happened" {
  before = describe(chosen(["{start} 4; background; rotate; launch 1 icon; +50 open form#7 0"]))
  expect before.steps[2..]
    == ["Send the app to the background.", "Rotate the phone.", "Return by the app's icon."]
  expect before.saved_state == "never saved"

  after = describe(chosen(["{start} 4; background; launch 1 icon; +900 rotate; +50 open form#7 0"]))
  expect after.steps[3..] == ["Return by the app's icon.", "Rotate the phone at once."]
}

test "the steps and the line are those of the launch that failed, not of one that showed nothing" {
  back = "{start} 4; background; launch 2 recents; background; launch 2 icon"
  incident = chosen(["{back}; {each("open home", "open form#7 0")}"])
  expect describe(incident).steps[2..]
    == ["Send the app to the background, and kill its process.", "Return by the app's icon."]
  expect (incident.back.source.line, incident.back.away) == (7, 30s)
}

test "a reproduction is the shortest failure of the most harmful kind" {
  long = "launch 1 icon; open home; open list; open form 9; background; launch 2 icon; open form 0"
  short = "launch 1 icon; open home; open form 1; background; launch 2 icon; open form 0"
  crash = "launch 1 icon; open form 2; launch 2 icon; open form 0"
  no_draft = "launch 1 icon; open form 0; background; launch 2 icon; open home"
  expect chosen([no_draft, crash, long, short]).device == "3"
  expect chosen([no_draft, crash, short]).device == "1"
}

expect choose([]) is none
