import json
import server/scenarios { run_command }
import ./events { History }
import ./main { expect_report, refusal, with_tool }
import ./replay { Settings }
import ./tests/simulation { App, Step, Trip, simulate_app }
import ./tests/support/cases { compared, goes_home, loses_drafts, six_fields_in }
import ./tests/support/expected_report
import ./tests/support/shorthand { events_of, log_of }

// Each script is one device.
fn rows(scripts: [Text]) -> List<Text> {
  histories = scripts.map(script => History { device: "a", events: events_of(script) })
  compare(Tally.of(histories, Settings {}, "old"), Tally.of(histories, Settings {}, "new"))
    .map(row => {
      rates = "{row.before.failed}/{row.before.out_of} {row.after.failed}/{row.after.out_of}"
      "{row.screen} {row.failure.label} {rates} {row.change.label}"
    })
}

fn dies(release: Str, left: Str, comeback: Str) -> Text {
  "launch 1 icon @{release}; open home; {left}; background; launch 2 icon @{release}; {comeback}"
}

test "screens come as the new release ranks them, and then as the old one does" {
  expect rows([
    dies("old", "open small 1", "open small 0"),
    dies("old", "open large 9", "open large 0"),
    dies("old", "open both 5", "open home"),
    dies("new", "open both", "open home"),
    dies("new", "open fresh 1", "open fresh 0"),
    dies("new", "open fine 1", "open fine 1"),
  ])
    == [
      "fresh draft lost 0/0 1/1 too few",
      "both draft lost 1/1 0/0 too few",
      "both wrong screen 1/1 1/1 too few",
      "large draft lost 1/1 0/0 too few",
      "small draft lost 1/1 0/0 too few",
    ]
}

test "a right return only counts after a death, and for the screen that was expected" {
  left = "launch 1 icon @new; open form#a 2; open code#b; background"
  expect rows([
    dies("old", "open form", "open home"),
    dies("old", "open code", "open home"),
    "{left}; launch 1 icon",
    "{left}; launch 1 icon; +50 open form#a",
    "{left}; launch 2 icon @new; open code#b",
    "{left}; launch 2 link form#a @new; open form#a 2",
    "{left}; launch 2 link form#a @new; open code#b",
  ]) == ["code wrong screen 1/1 1/2 too few", "form wrong screen 1/1 0/2 too few"]
}

test "no release is credited for an update" {
  comeback = each(
    "launch 2 icon @newer; open form 4",
    "launch 2 icon; open form 4",
    // Its loss would have been put down to the first of these returns, which no death came before.
    "launch 1 icon; +50 open form; background; launch 2 icon @newer; open form 4",
  )

  expect rows([
    dies("old", "open form 4", "open home"),
    "launch 1 icon @old; open form 4; background; launch 2 icon @new; open form 4",
    "launch 1 icon @new; open form 4; background; {comeback}",
  ]) == ["form draft lost 1/1 0/0 too few", "form wrong screen 1/1 0/0 too few"]
}

test "a fix has to come through ten deaths, however many drafts each one tests" {
  failures = List.filled(10, dies("old", "open item 4", "open item 0"))
  twins = dies("new", "open item#1 4; open item#2 4", "open item#1 4; +20 open item#2 4")
  expect rows(failures + List.filled(9, twins)) == ["item draft lost 10/10 0/18 too few"]
  expect rows(failures + List.filled(10, twins)) == ["item draft lost 10/10 0/20 fixed"]
}

test "a failure with no death still keeps a screen from being called fixed" {
  failures = List.filled(10, dies("old", "open form 4", "open form 0"))
  passes = List.filled(99, dies("new", "open form 4", "open form 4"))
  wiped: List<Text> = ["launch 1 icon @new; open form 4; background; fields form 0; launch 1 icon"]
  expect rows(failures + passes + wiped) == ["form draft lost 10/10 1/100 better"]
}

test "a screen is only fixed if it used to fail often enough to tell" with scenarios {
  phones = [
    loses_drafts("4.2", "form", 0, 10),
    loses_drafts("4.2", "address", 0, 10),
    loses_drafts("4.1", "form", 4, 10),
    loses_drafts("4.1", "address", 3, 10),
  ]

  expect_report(compared, phones, """
    Release 4.2
    2 devices, 20 process deaths inferred
    Returns: 20 to the right screen, 0 to the wrong one
    Lost: 0 fields in 0 drafts

    No task was seen to come back on the wrong screen or lose its draft.

    Screen   Failure               4.1           4.2  Change
    form     draft lost  4 of 10 (40%)  0 of 10 (0%)  fixed
    address  draft lost  3 of 10 (30%)  0 of 10 (0%)  no clear change

    """)
}

test "the comparison ends the report, with what's better, worse or too rare to tell"
    with scenarios {
  phones = [
    loses_drafts("4.2", "form", 2, 10),
    goes_home("4.2", "upload", 4, 10),
    loses_drafts("4.1", "form", 10, 10),
    goes_home("4.1", "upload", 0, 10),
    loses_drafts("4.1", "address", 1, 8),
  ]

  expect_report(compared, phones, """
    Release 4.2
    2 devices, 20 process deaths inferred
    Returns: 16 to the right screen, 4 to the wrong one
    Lost: 12 fields in 2 drafts

    #  Screen  Fields lost  Drafts lost  Wrong screen  Returns  Visits  Devices
    1  form             12            2             0       10       1        1
    2  upload            0            0             4       10       5        1

    #1 form
      1. Open home > form.
      2. Fill in 6 fields.
      3. Send the app to the background, and kill its process.
      4. Return from recent apps.
      Expected: form with 6 fields filled in
      Actual:   form is empty
      State:    never saved
      Seen:     on a after 5s away, at -:6

    #2 upload
      1. Open home > upload.
      2. Send the app to the background, and kill its process.
      3. Return from recent apps.
      Expected: upload
      Actual:   it opens on home
      Seen:     on b after 5s away, at -:41

    Screen   Failure                   4.1            4.2  Change
    form     draft lost    10 of 10 (100%)  2 of 10 (20%)  better
    upload   wrong screen     0 of 10 (0%)  4 of 10 (40%)  worse
    address  draft lost       1 of 8 (13%)         0 of 0  too few

    """)
}

test "only a draft that's lost, or found whole after a death, is compared" with scenarios {
  left = "{six_fields_in("4.2")}; +5000 background"
  phones: List<List<Text>> = [
    [left, "+5000 fields form 0; +5000 launch 1 recents; +5000 background"],
    [left, "+5000 launch 1 recents; +5000 fields form 7; +5000 background"],
    [left, "+5000 launch 2 recents @4.2; +400 open form#a; +5000 background"],
    [left, "+5000 launch 2 link news @4.2; +400 open news; +5000 background"],
    [
      "{six_fields_in("4.2")}; +5000 open code#b 0; +5000 background",
      "+5000 launch 2 recents @4.2; +400 open code#b 0; +5000 background",
      "+5000 launch 3 recents @4.2; +400 open code#b 0; +5000 close code",
      "+30 open form#a 6; +5000 background",
    ],
    [
      "{six_fields_in("4.1")}; +5000 background",
      "+5000 launch 2 icon @4.1; +400 open home; +5000 background",
    ],
  ]

  expect_report(compared, phones, """
    Release 4.2
    5 devices, 4 process deaths inferred
    Returns: 5 to the right screen, 0 to the wrong one, 1 by a link to something else
    Lost: 6 fields in 1 draft
    Not checked: 1 draft with no field count after the return

    #  Screen  Fields lost  Drafts lost  Wrong screen  Returns  Visits  Devices
    1  form              6            1             0        5       5        1

    #1 form
      1. Open home > form.
      2. Fill in 6 fields.
      3. Send the app to the background.
      4. Return from recent apps.
      Expected: form with 6 fields filled in
      Actual:   form is empty
      State:    never saved
      Seen:     on a after 10s away, at -:7

    Screen  Failure                 4.1           4.2  Change
    form    draft lost    1 of 1 (100%)  1 of 2 (50%)  too few
    form    wrong screen  1 of 1 (100%)   0 of 1 (0%)  too few

    """)
}

test "--json gives the comparison's rows" with scenarios {
  phones: List<List<Text>> = [
    [
      "{six_fields_in("41")}; +5000 background",
      "+5000 launch 2 recents @41; +400 open form#a 0; +5000 fields form 6; +5000 background",
      "+5000 launch 3 icon @42; +400 open form#a 6; +5000 background",
      "+5000 launch 4 icon @42; +400 open form#a 6; +5000 background",
    ],
  ]

  expect_report("--json --release 42 --against 41", phones, """
    \{
      "release": "42",
      "against": "41",
      "totals": \{
        "devices": 1,
        "process_deaths": 1,
        "right_screen": 1,
        "wrong_screen": 0,
        "linked_elsewhere": 0,
        "not_judged": 0,
        "fields_lost": 0,
        "drafts_lost": 0,
        "drafts_never_seen_again": 0,
        "drafts_unchecked": 0,
        "missing_launches": 0,
        "across_updates": 1
      },
      "screens": [],
      "comparison": [
        \{
          "screen": "form",
          "failure": "draft lost",
          "before": \{
            "failed": 1,
            "out_of": 1
          },
          "after": \{
            "failed": 0,
            "out_of": 1
          },
          "change": "too few"
        }
      ]
    }

    """)
}

const two_releases = "launch 1 icon @4.1; launch 2 icon @4.2"

test "two releases with no failures have no table" with scenarios {
  with_tool(() => {
    log = log_of(two_releases)
    expect run_command(compared, input: log).stdout
      == run_command("--release 4.2", input: log).stdout + "\nNeither release was seen to fail.\n"
    expect json.parse(run_command("--json {compared}", input: log).stdout).at("comparison").json()
      == "[]"
  })
}

test "--against needs another release that the logs name, and no timeline" with scenarios {
  with_tool(() => {
    log = log_of(two_releases)
    expect run_command("--release 4.2 --against 4.0", input: log)
      == refusal("the logs have no release named 4.0; they have 4.1, 4.2")
    for (args, reason) in [
      ("--against 4.1", "--against needs --release"),
      ("--against 4.1 --timeline a", "--against needs --release"),
      ("--release 4.1 --against 4.1", "a different release"),
      ("{compared} --timeline a", "--timeline can't be limited"),
    ] {
      result = run_command(args, input: log)
      expect result.exit_code == 2 and result.stdout == "" and result.stderr.contains(reason)
    }
  })
}

test "a release's name can't drive the terminal" with scenarios {
  with_tool(() => {
    (before, after) = ("\u{1b}c", "\u{1b}d")
    log = log_of(loses_drafts(before, "form", 1, 1).join("; ") + "; launch 9 icon @{after}")
    report = run_command("--release {after} --against {before}", input: log).stdout
    expect report.contains("too few") and not report.contains("\u{1b}")
    expect not run_command("--release 1", input: log).stderr.contains("\u{1b}")
  })
}

test "a comparison's counts are what really happened in each release" (
  app: App,
  before: List<Step>,
  after: List<Step>,
) with scenarios {
  drafts: List<Step> = [:go_deeper, :type_in(2), :go_deeper, :type_in(3)]

  // This makes sure that the log names both releases.
  update = Step.leave(:restores(:at_once), Trip { updates: true })
  world = simulate_app(app, drafts + before + [update] + drafts + after)
  with_tool(() => {
    for (release, against) in [("1", "2"), ("2", "1")] {
      for limit in ["", "--max-away 30m"] {
        args = "--ignore pin --json --release {release} --against {against} {limit}"
        report = json.parse(run_command(args, input: log_of(world.script)).stdout)
        expected_report.check_comparison(
          report.root(),
          world,
          release,
          against,
          has_limit: limit != "",
        )
      }
    }
  })
}
