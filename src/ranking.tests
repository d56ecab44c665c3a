import ./replay { Settings }
import ./tests/support/shorthand { events_of }

// Each script is one device.
fn tally_of(scripts: [Str]) -> Tally {
  var tally = Tally {}
  for index, script in scripts {
    tally.add("{index}", replay.replay(events_of(script), Settings {}))
  }

  tally
}

fn leaves(screen: Str, fields: Int, comeback: Str) -> Text {
  "launch 1 icon; open home; open {screen} {fields}; background; launch 2 icon; {comeback}"
}

test "screens are ranked by fields, then drafts, then wrong screens, then name" {
  tally = tally_of([
    leaves("fine", 9, "open fine 9"),
    leaves("article", 0, "open home"),
    leaves("z_emptied", 4, "open z_emptied 0"),
    leaves("a_emptied", 4, "open a_emptied 0"),
    leaves("vanished", 4, "open home"),
    leaves("twice", 2, "open twice 0"),
    leaves("twice", 3, "open twice 1"),
    leaves("worst", 5, "open worst 0"),
  ])

  expect rank(tally.screens.values()).map(screen => screen.name)
    == ["worst", "twice", "vanished", "a_emptied", "z_emptied", "article"]
  expect tally.totals == Totals {
    devices: 8,
    process_deaths: 8,
    right_screen: 6,
    wrong_screen: 2,
    fields_lost: 21,
    drafts_lost: 6,
    drafts_never_seen_again: 1,
  }
}

test "a buried draft counts against its own screen, and the wrong screen against the top one" {
  tally = tally_of(["launch 1 icon; open form 4; open code; background; launch 2 icon; open home"])
  expect rank(tally.screens.values())
      .map(row => (row.name, row.fields_lost, row.wrong_screens, row.returns))
    == [("form", 4, 0, 1), ("code", 0, 1, 1)]
}
