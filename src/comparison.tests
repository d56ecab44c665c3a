import ./events { History }
import ./replay { Settings }
import ./tests/support/shorthand { events_of }

// Each script is one device.
fn rows(scripts: [Text]) -> List<Text> {
  histories = scripts.map(script => History { device: "a", events: events_of(script) })
  compare(Tally.of(histories, Settings {}, "old"), Tally.of(histories, Settings {}, "new"))
    .map(row => {
      rates = "{row.before.failed}/{row.before.out_of} {row.after.failed}/{row.after.out_of}"
      "{row.screen} {row.failure.label} {rates} {row.change.label}"
    })
}

fn dies(release: Str, left: Str, comeback: Str) -> Text {
  "launch 1 icon @{release}; open home; {left}; background; launch 2 icon @{release}; {comeback}"
}

test "screens come as the new release ranks them, and then as the old one does" {
  expect rows([
    dies("old", "open small 1", "open small 0"),
    dies("old", "open large 9", "open large 0"),
    dies("old", "open both 5", "open home"),
    dies("new", "open both", "open home"),
    dies("new", "open fresh 1", "open fresh 0"),
    dies("new", "open fine 1", "open fine 1"),
  ])
    == [
      "fresh draft lost 0/0 1/1 too few",
      "both draft lost 1/1 0/0 too few",
      "both wrong screen 1/1 1/1 too few",
      "large draft lost 1/1 0/0 too few",
      "small draft lost 1/1 0/0 too few",
    ]
}

test "a right return only counts after a death, and for the screen that was expected" {
  left = "launch 1 icon @new; open form#a 2; open code#b; background"
  expect rows([
    dies("old", "open form", "open home"),
    dies("old", "open code", "open home"),
    "{left}; launch 1 icon",
    "{left}; launch 1 icon; +50 open form#a",
    "{left}; launch 2 icon @new; open code#b",
    "{left}; launch 2 link form#a @new; open form#a 2",
    "{left}; launch 2 link form#a @new; open code#b",
  ]) == ["code wrong screen 1/1 1/2 too few", "form wrong screen 1/1 0/2 too few"]
}

test "no release is credited for an update" {
  comeback = each(
    "launch 2 icon @newer; open form 4",
    "launch 2 icon; open form 4",
    // Its loss would have been put down to the first of these returns, which no death came before.
    "launch 1 icon; +50 open form; background; launch 2 icon @newer; open form 4",
  )

  expect rows([
    dies("old", "open form 4", "open home"),
    "launch 1 icon @old; open form 4; background; launch 2 icon @new; open form 4",
    "launch 1 icon @new; open form 4; background; {comeback}",
  ]) == ["form draft lost 1/1 0/0 too few", "form wrong screen 1/1 0/0 too few"]
}

test "a fix has to come through ten deaths, however many drafts each one tests" {
  failures = List.filled(10, dies("old", "open item 4", "open item 0"))
  twins = dies("new", "open item#1 4; open item#2 4", "open item#1 4; +20 open item#2 4")
  expect rows(failures + List.filled(9, twins)) == ["item draft lost 10/10 0/18 too few"]
  expect rows(failures + List.filled(10, twins)) == ["item draft lost 10/10 0/20 fixed"]
}

test "a failure with no death still keeps a screen from being called fixed" {
  failures = List.filled(10, dies("old", "open form 4", "open form 0"))
  passes = List.filled(99, dies("new", "open form 4", "open form 4"))
  wiped: List<Text> = ["launch 1 icon @new; open form 4; background; fields form 0; launch 1 icon"]
  expect rows(failures + passes + wiped) == ["form draft lost 10/10 1/100 better"]
}
