// Which returns come after too long away, and what --max-away may change.
import server/scenarios { run_command }
import ../events { Event }
import ../main { expect_report, with_tool }
import ../ranking { Totals }
import ./support/arbitrary { Line, events_from, failures, replayed, tally }
import ./support/cases { compared, findings_of, goes_home, six_fields }
import ./support/shorthand { log_of }

const limit = 30m
const idle = "launch 1 icon; open home; open help"
const on_draft = "launch 1 icon; open home; open form#a 4"
const next_day = "+86400000"

// Whether the log's last return is late.
fn is_late(script: Str) -> Bool {
  returns = findings_of(script).returns
  returns[returns.size - 1].is_late(limit)
}

test "a return is late after more than the limit, whether or not the process died" {
  process = each(1, 2)
  expect is_late("{idle}; background; +1800001 launch {process} icon; open home")
  expect not is_late("{idle}; background; +1800000 launch {process} icon; open home")
  expect not is_late("{idle}; {next_day} background; launch {process} icon; open home")
}

test "nothing that's logged in the background shortens the time away" {
  line = each("background", "rotate; +10 close help; +10 open help", "save help 0")
  expect is_late("{idle}; background; {next_day} {line}; launch 2 icon; open home")
}

test "a return after a crash isn't late" {
  expect not is_late("{idle}; {next_day} launch 2 icon; open home")
  expect not is_late("{idle}; launch 2 icon; background; {next_day} launch 3 icon; open home")
  expect not is_late("{idle}; background; launch 2 icon; {next_day} launch 3 icon; open home")
}

test "a return to an unfinished draft isn't late, wherever it is and whatever the app did to it" {
  left = each(
    "background",
    "open code#b; background",
    "open code#b 1; submit code; background",
    "submit form; fields form 5; background",
    "background; fields form 0",
    "background; rotate; +10 close form",
    "background; rotate; +10 close form; +10 open form#a 0",
    "open code#b; background; launch 3 icon; open code#b; background",
    "background; launch 1 link news; open news; background",
  )

  expect not is_late("{on_draft}; {left}; {next_day} launch {each(1, 2)} icon; open home")
}

test "a draft that's finished, emptied, missing or excused doesn't keep a return from being late" {
  left = each(
    "submit form; open receipt; background",
    "discard form; open help#b; background",
    "close form; background",
    "background; close form",
    "open help#b; background; submit form",
    "fields form 0; background",
    "background; launch 3 icon; open form#a 0; +100 background",
    "background; launch 3 icon; open home; background",
    "background; launch 3 link news; open news; background",
  )

  expect is_late("{on_draft}; {left}; {next_day} launch 2 icon; open home")
}

test "a launch that takes over from another adds up the times in the background" {
  stall = each("", "open pin;", "open help; +50 open pin;")
  for (first, in_front, second, is_too_long) in [
    (86_400_000, 5000, 5000, true),
    (5000, 5000, 86_400_000, true),
    (900_000, 5000, 900_001, true),
    (900_000, 5000, 900_000, false),
    (5000, 86_400_000, 5000, false),
  ] {
    stalled = "{idle}; background; +{first} launch 2 icon; {stall} +{in_front} background"
    expect is_late("{stalled}; +{second} launch 2 icon; close pin; +30 open home") == is_too_long
  }
}

test "a launch that takes over from another isn't late if a draft was open at either" {
  again = "background; {next_day} launch 3 icon; open home"
  expect not is_late("{on_draft}; background; launch 2 icon; open pin; {again}")
  expect not is_late("{idle}; background; launch 2 icon; fields help 2; {again}")
}

test "a crash at startup doesn't undo a long absence" {
  expect is_late("{idle}; background; {next_day} launch 2 icon; launch 3 icon; open home")
}

const on_help = "launch 1 icon; +400 open home; +5000 open help"
const left_help = "{on_help}; +5000 background"
const next_week = "+604800000"

test "a late return is neither right nor wrong, but its death and its visits count" with scenarios {
  phones: List<List<Text>> = [
    [left_help, "{next_day} launch 2 icon; +400 open home; +5000 background"],
    [left_help, "+60000 launch 2 recents; +400 open home; +5000 background"],
    [left_help, "{next_day} launch 2 recents; +400 open help; +5000 background"],
    [left_help, "{next_day} launch 1 recents; +5000 background"],
  ]

  expect_report("--max-away 30m", phones, """
    4 devices, 3 process deaths inferred
    Returns: 0 to the right screen, 1 to the wrong one, 3 after too long away
    Lost: 0 fields in 0 drafts

    #  Screen  Fields lost  Drafts lost  Wrong screen  Returns  Visits  Devices
    1  help              0            0             1        1       4        1

    #1 help
      1. Open home > help.
      2. Send the app to the background, and kill its process.
      3. Return from recent apps.
      Expected: help
      Actual:   it opens on home
      Seen:     on b after 1m0s away, at -:12

    """)
}

test "a return at exactly the limit isn't late, and nor is one after a crash" with scenarios {
  phones: List<List<Text>> = [
    [left_help, "+1800001 launch 2 icon; +400 open home; +5000 background"],
    [left_help, "+1800000 launch 2 recents; +400 open home; +5000 background"],
    [on_help, "{next_day} launch 2 icon; +400 open help; +5000 background"],
  ]

  expect_report("--max-away 30m", phones, """
    3 devices, 3 process deaths inferred
    Returns: 1 to the right screen, 1 to the wrong one, 1 after too long away
    Lost: 0 fields in 0 drafts

    #  Screen  Fields lost  Drafts lost  Wrong screen  Returns  Visits  Devices
    1  help              0            0             1        2       3        1

    #1 help
      1. Open home > help.
      2. Send the app to the background, and kill its process.
      3. Return from recent apps.
      Expected: help
      Actual:   it opens on home
      Seen:     on b after 30m0s away, at -:12

    """)
}

test "unfinished work is expected back however long the user was away" with scenarios {
  gone_home = "{next_week} launch 2 recents; +400 open home; +5000 background"
  phones: List<List<Text>> = [
    ["{six_fields}; +5000 background", gone_home],
    [
      "{six_fields}; +5000 open code#b 0; +5000 background",
      "{next_week} launch 2 recents; +400 open code#b 0; +5000 close code",
      "+30 open form#a 6; +5000 background",
    ],
    ["{six_fields}; +5000 submit form; +5000 open receipt; +5000 background", gone_home],
    ["launch 1 icon; +400 open home; +5000 open form#a 0; +5000 background", gone_home],
  ]

  expect_report("--max-away 30m", phones, """
    4 devices, 4 process deaths inferred
    Returns: 1 to the right screen, 1 to the wrong one, 2 after too long away
    Lost: 6 fields in 1 draft (1 presumed lost, since the screen never came back)

    #  Screen  Fields lost  Drafts lost  Wrong screen  Returns  Visits  Devices
    1  form              6            1             1        2       4        1

    #1 form
      1. Open home > form.
      2. Fill in 6 fields.
      3. Send the app to the background, and kill its process.
      4. Return from recent apps.
      Expected: form with 6 fields filled in
      Actual:   it opens on home, and form is gone
      State:    never saved
      Seen:     on a after 168h0m0s away, at -:6

    """)
}

test "a late return that wouldn't have been judged is counted as it is with no limit"
    with scenarios {
  phones: List<List<Text>> = [
    [left_help, "{next_day} launch 2 link news; +400 open news; +5000 background"],
    [left_help, "{next_day} launch 2 icon"],
    [left_help, "{next_day} launch 2 link help; +400 open help; +5000 background"],
  ]

  expect_report("--max-away 30m", phones, """
    3 devices, 3 process deaths inferred
    Returns: 0 to the right screen, 0 to the wrong one, 1 by a link to something else, 1 not judged, 1 after too long away
    Lost: 0 fields in 0 drafts

    No task was seen to come back on the wrong screen or lose its draft.

    """)
}

test "a late return is in neither count of a row, and one across an update is only left out"
    with scenarios {
  phones = [
    goes_home("4.2", "upload", 0, 10)
      + ["+5000 background; {next_day} launch 11 icon @4.2; +400 open home; +5000 background"],
    goes_home("4.1", "upload", 4, 10) + [
      "+5000 background; {next_day} launch 11 icon @4.1; +400 open upload",
      "+5000 background; {next_day} launch 12 icon @4.2; +400 open home; +5000 background",
    ],
  ]

  expect_report("--max-away 30m {compared}", phones, """
    Release 4.2
    2 devices, 11 process deaths inferred
    Returns: 10 to the right screen, 0 to the wrong one, 1 after too long away
    Lost: 0 fields in 0 drafts
    Left out: 1 return across an update

    No task was seen to come back on the wrong screen or lose its draft.

    Screen  Failure                 4.1           4.2  Change
    upload  wrong screen  4 of 10 (40%)  0 of 10 (0%)  fixed

    """)
}

test "--json counts the late returns" with scenarios {
  phones: List<List<Text>> = [
    [
      left_help,
      "+5000 launch 2 recents; +400 open help; +5000 background",
      "{next_day} launch 3 icon; +400 open home; +5000 background",
    ],
  ]

  expect_report("--json --max-away 30m", phones, """
    \{
      "totals": \{
        "devices": 1,
        "process_deaths": 2,
        "right_screen": 1,
        "wrong_screen": 0,
        "linked_elsewhere": 0,
        "not_judged": 0,
        "too_long_away": 1,
        "fields_lost": 0,
        "drafts_lost": 0,
        "drafts_never_seen_again": 0,
        "drafts_unchecked": 0,
        "missing_launches": 0
      },
      "screens": []
    }

    """)
}

test "if no return is late, only the JSON shows that there was a limit" with scenarios {
  with_tool(() => {
    log = log_of("{left_help}; launch 2 icon; open home")
    expect run_command("--max-away 30m", input: log) == run_command("", input: log)
    expect run_command("--json --max-away 30m", input: log).stdout
      == run_command("--json", input: log).stdout
        .replace(`"not_judged": 0,`, "\"not_judged\": 0,\n    \"too_long_away\": 0,")
  })
}

test "--max-away needs a time above zero, and no timeline" with scenarios {
  with_tool(() => {
    for (args, reason) in [
      ("--max-away 0s", "above zero"),
      ("--max-away=-5m", "--max-away"),
      ("--max-away soon", "--max-away"),
      ("--max-away 30m --timeline a", "--timeline"),
    ] {
      result = run_command(args, input: log_of(on_help))
      expect result.exit_code == 2 and result.stdout == "" and result.stderr.contains(reason)
    }
  })
}

// Any events at all.

// Arbitrary events are at most ten seconds apart, so these are on either side of many absences.
const short_limits = [1ms, 100ms, 10s]

// An arbitrary log begins with a draft, which an idle one leaves out.
fn absences_from(lines: [Line], is_idle: Bool) -> List<Event> {
  var made = events_from(lines)
  if is_idle { made[2].action = :open(arbitrary.places[1], none) }

  // A whole return comes all at once, so give each `background` some time away.
  var delay = 0s
  for edit event in made {
    event.time = event.time + delay
    if event.action is :background { delay = delay + 100ms }
  }

  made
}

test "--max-away only moves right and wrong returns, and changes no other total" (
  lines: List<Line>,
  is_idle: Bool,
) {
  made = absences_from(lines, is_idle)
  (all, limited) = (tally(made).totals, tally(made, max_away: each(short_limits)).totals)
  expect limited == Totals {
    ..all,
    right_screen: limited.right_screen,
    wrong_screen: limited.wrong_screen,
    too_long_away: all.right_screen
      + all.wrong_screen
      - limited.right_screen
      - limited.wrong_screen,
  }
}

test "--max-away hides no loss and no failure within it, and a late return gives no reproduction" (
  lines: List<Line>,
  is_idle: Bool,
) {
  (made, max_away) = (absences_from(lines, is_idle), each(short_limits))
  (all, kept) = (failures(tally(made)), failures(tally(made, max_away: max_away)))
  expect kept.all(incident => all.has(incident) and not incident.back.is_late(max_away))
  for incident in all {
    back = incident.back
    has_lost_work = all.any(other => other.back == back and other.loss is not none)
    if has_lost_work or back.away <= max_away or back.absence is :crashed {
      expect kept.has(incident)
    }
  }
}

test "a --max-away that no absence is over changes nothing on any screen" (
  lines: List<Line>,
  is_idle: Bool,
) {
  made = absences_from(lines, is_idle)
  longest = replayed(made).returns.map(back => back.away).max() else return
  expect tally(made, max_away: longest).screens == tally(made).screens
}
