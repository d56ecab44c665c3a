// What each release is given of the findings. Comparing two is tested in comparison.tests.
import json
import server/scenarios { run_command }
import ../events { Event }
import ../main { expect_report, refusal, with_tool }
import ../ranking { Totals }
import ../report
import ./support/arbitrary { Line, events_from, failures, replayed, tally }
import ./support/cases { findings_of, six_fields, six_fields_in }
import ./support/shorthand { log_of }

const in_old = "launch 1 icon @old; open home; open form 4"

// The releases that each return was left in and came back in.
fn spans(script: Str) -> Text {
  findings_of(script).returns
    .map(back => "{back.left_in else "-"}>{back.came_back_in else "-"}")
    .join(" ")
}

test "a launch that names no release only keeps the last one in the same process" {
  expect spans("{in_old}; background; launch 1 icon; background; launch 2 icon") == "old>old old>-"
  expect spans("{in_old}; launch 2 icon; open form 4; launch 1 icon") == "old>- ->-"
  expect spans("{in_old}; launch 2 icon; open form 4; launch 3 icon @old") == "old>- ->old"

  again = "open form; background; launch 3 icon @old"
  expect spans("{in_old}; quit; launch 1 icon; {again}") == "old>old"
  expect spans("{in_old}; quit; launch 2 icon; {again}") == "->old"
}

test "a process may change its release" {
  expect spans("{in_old}; background; launch 1 icon @new; background; launch 1 icon")
    == "old>new new>new"
  expect spans(
    "{in_old}; background; launch 1 icon; +50 launch 1 link form @new; launch 2 icon @new"
  ) == "old>old new>new"
}

test "a launch that takes over from another has the task as it was first left" {
  stall = each("", "open pin;", "open form 4; +50 open pin;")
  updated = "{in_old}; background; launch 2 icon @new; {stall} background"
  expect spans("{updated}; launch 2 icon") == "old>new old>new"
  expect spans("{updated}; launch 3 icon @new") == "old>new old>new"
  expect spans("{updated}; launch 3 icon @old") == "old>new old>old"
}

// Each release's deaths, visits and missing launches.
fn usage(script: Str) -> List<(Text, Int, Int, Int)> {
  findings_of(script).releases
    .map((name, own) => (name, own.deaths, own.visits.values().sum(), own.missing_launches))
}

test "a death is a release's own if the launches on both sides of it are" {
  expect usage("launch 1 icon @old; launch 2 icon @old") == [("old", 1, 0, 0)]
  expect usage("launch 1 icon @old; launch 1 icon; launch 2 icon @old") == [("old", 1, 0, 0)]
  expect usage("launch 1 icon @old; launch 2 icon @new") == [("old", 0, 0, 0), ("new", 0, 0, 0)]
  expect usage("launch 1 icon @old; launch 2 icon; launch 3 icon @old") == [("old", 0, 0, 0)]
  expect usage("launch 1 icon @old; quit; launch 2 icon @old") == [("old", 0, 0, 0)]
}

test "visits and missing launches go to the release that's running" {
  gap = "background; open help; background"
  expect usage(
    "open intro; {in_old}; launch 2 icon @new; open form; {gap}; launch 3 icon; open map"
  ) == [("old", 0, 2, 0), ("new", 0, 1, 1)]
}

test "a release's report has its own returns, and none that came back in no release"
    with scenarios {
  emptied = "+400 open form#a 0; +5000 background"
  phones: List<List<Text>> = [
    [
      "{six_fields_in("4.1")}; +5000 fields form 9; +5000 background",
      "+5000 launch 2 recents @4.1; {emptied}",
    ],
    ["{six_fields_in("4.2")}; +5000 background", "+5000 launch 2 recents @4.2; {emptied}"],
    [
      "{six_fields_in("4.2")}; +5000 background; +5000 launch 1 recents; +5000 background",
      "+5000 launch 2 recents; {emptied}",
    ],
  ]

  expect_report("--release 4.2", phones, """
    Release 4.2
    2 devices, 1 process death inferred
    Returns: 2 to the right screen, 0 to the wrong one
    Lost: 6 fields in 1 draft

    #  Screen  Fields lost  Drafts lost  Wrong screen  Returns  Visits  Devices
    1  form              6            1             0        2       2        1

    #1 form
      1. Open home > form.
      2. Fill in 6 fields.
      3. Send the app to the background, and kill its process.
      4. Return from recent apps.
      Expected: form with 6 fields filled in
      Actual:   form is empty
      State:    never saved
      Seen:     on b after 5s away, at -:15

    """)
}

test "a return across an update is left out, even if it's retried after a lock" with scenarios {
  updated = "{six_fields_in("4.1")}; +5000 background; +5000 launch 2 icon @4.2"
  phones: List<List<Text>> = [
    [updated, "+400 open home; +5000 background"],
    [
      updated,
      "+300 open pin; +5000 background",
      "+5000 launch 2 icon; +4000 close pin; +30 open form#a 0; +5000 background",
    ],
  ]

  expect_report("--release 4.2 --ignore pin", phones, """
    Release 4.2
    2 devices, 0 process deaths inferred
    Returns: 0 to the right screen, 0 to the wrong one
    Lost: 0 fields in 0 drafts
    Left out: 3 returns across an update

    No task was seen to come back on the wrong screen or lose its draft.

    """)
}

test "a draft goes with its return, though it's next seen in a later release" with scenarios {
  phones: List<List<Text>> = [
    [
      "{six_fields_in("4.1")}; +5000 open code#b 0; +5000 background",
      "+5000 launch 2 recents @4.1; +400 open code#b 0; +5000 background",
      "+5000 launch 3 icon @4.2; +400 open code#b 0; +5000 close code",
      "+30 open form#a 0; +5000 background",
    ],
    [
      "{six_fields_in("4.1")}; +5000 background",
      "+5000 launch 2 icon @4.1; +400 open home; +5000 background",
      "+5000 launch 3 icon @4.2; +400 open home; +5000 open form#a 6; +5000 submit form",
    ],
  ]

  expect_report("--release 4.1", phones, """
    Release 4.1
    2 devices, 2 process deaths inferred
    Returns: 1 to the right screen, 1 to the wrong one
    Lost: 6 fields in 1 draft

    #  Screen  Fields lost  Drafts lost  Wrong screen  Returns  Visits  Devices
    1  form              6            1             1        2       2        2

    #1 form
      1. Open home > form.
      2. Fill in 6 fields.
      3. Go on to code.
      4. Send the app to the background, and kill its process.
      5. Return from recent apps.
      6. Go back to form.
      Expected: form with 6 fields filled in
      Actual:   form is empty
      State:    never saved
      Seen:     on a after 5s away, at -:7

    """)
}

test "unchecked drafts and missing launches go to their own release" with scenarios {
  phones: List<List<Text>> = [
    [
      "{six_fields_in("1")}; background; launch 2 icon @1; open form#a",
      "background; launch 3 icon @2; open form#a; background; open home; background",
    ],
  ]

  expect_report("--release 1", phones, """
    Release 1
    1 device, 1 process death inferred
    Returns: 1 to the right screen, 0 to the wrong one
    Lost: 0 fields in 0 drafts
    Not checked: 1 draft with no field count after the return

    No task was seen to come back on the wrong screen or lose its draft.

    """)
  expect_report("--release 2", phones, """
    Release 2
    1 device, 0 process deaths inferred
    Returns: 0 to the right screen, 0 to the wrong one
    Lost: 0 fields in 0 drafts
    Missing from the logs: 1 launch
    Left out: 1 return across an update

    No task was seen to come back on the wrong screen or lose its draft.

    """)
}

test "a release that no launch names is refused, and the others are listed" with scenarios {
  with_tool(() => {
    log = log_of(six_fields_in("4.2"), "a") + log_of(six_fields_in("4.1"), "b")
    expect run_command("--release 4.3", input: log)
      == refusal("the logs have no release named 4.3; they have 4.1, 4.2")
    expect run_command("--release 4.3 good")
      == refusal("the logs have no release named 4.3; they have none")
    expect run_command("--release 4.2 --timeline a", input: log).exit_code == 2

    many = List.filled_by(500, build => "launch 1 icon @{1000 + build}").join("; ")
    expect run_command("--release 1", input: log_of(many)).stderr.ends_with(", 1498, 1499\n")
  })
}

test "--json names the release, and counts the returns across an update" with scenarios {
  with_tool(() => {
    log = log_of("{six_fields_in("1")}; background; launch 2 icon @2")
    for (release, across) in [("1", 0), ("2", 1)] {
      report = json.parse(run_command("--json --release {release}", input: log).stdout)
      expect report.root().entries().map(entry => entry.name) == ["release", "totals", "screens"]
      expect report.at("release").text() == release
      expect report.at("totals").at("across_updates").int() == across
    }

    whole = run_command("--json", input: log).stdout
    expect not whole.contains("release") and not whole.contains("across_updates")
  })
}

test "a malformed release is a bad line, but only with --release" with scenarios {
  with_tool(() => {
    log = log_of(six_fields_in("4.1")).replace(`"4.1"`, "4.1")
    expect run_command("", input: log) == run_command("", input: log_of(six_fields))
    expect run_command("--release 4.1", input: log).exit_code == 1
  })
}

// Any events at all, whichever releases the launches name.

type Named = one | two | nothing

// The launches take these names in turn.
fn labeled(lines: [Line], names: [Named]) -> List<Event> {
  var made = events_from(lines), launches = 0
  for edit event in made {
    if edit event.action is :launch(_, _, release) and not names.is_empty() {
      name = names[launches % names.size]
      release = if name is :nothing { none } else { name.name }
      launches += 1
    }
  }

  made
}

test "naming releases changes nothing in the whole log's report" (
  lines: List<Line>,
  names: List<Named>,
) {
  expect report.render(tally(labeled(lines, names)), none, ["log"])
    == report.render(tally(events_from(lines)), none, ["log"])
}

test "a log with only one release has the same report for it" (lines: List<Line>) {
  made = labeled(lines, [:one])
  expect report.render(tally(made, "one"), none, ["log"])
    == "Release one\n" + report.render(tally(made), none, ["log"])
}

// The release that's running at a line: the last that a launch has named in this process.
fn release_at(made: [Event], line: Int) -> Text? {
  launches = made[..line].filter(event => event.action is :launch(_, _, _))
  :launch(process, _, _) = (try launches.last()).action else panic("it's a launch")
  for launch in reverse launches {
    :launch(own, _, named) = launch.action else panic("it's a launch")
    if own != process { break }
    if named is not none { return named }
  }

  none
}

test "a return has the releases on either side of its launch" (
  lines: List<Line>,
  names: List<Named>,
) {
  made = labeled(lines, names)
  returns = replayed(made).returns
  for id, back in returns {
    expect back.came_back_in == release_at(made, back.source.line)

    // Only a launch that wasn't judged can hand its task on to the next.
    is_handed_on =
      id > 0 and returns[id - 1].outcome is :unseen and returns[id - 1].left_in == back.left_in
    expect back.left_in == release_at(made, back.source.line - 1) or is_handed_on
  }
}

test "a failure is in one release's report once, unless it's across an update or in no release" (
  lines: List<Line>,
  names: List<Named>,
) {
  made = labeled(lines, names)
  all = failures(tally(made))
  for release in ["one", "two"] {
    own = failures(tally(made, release))
    expect own.all(incident => all.has(incident))
    for incident in all {
      back = incident.back
      is_own = back.left_in == release and back.came_back_in == release
      expect own.count(other => other == incident) == if is_own { 1 } else { 0 }
    }
  }
}

fn returns_in(totals: Totals) -> Int {
  totals.right_screen + totals.wrong_screen + totals.linked_elsewhere + totals.not_judged
}

test "each return to a release is either counted or left out" (
  lines: List<Line>,
  names: List<Named>,
) {
  made = labeled(lines, names)
  returns = replayed(made).returns
  for release in ["one", "two"] {
    totals = tally(made, release).totals
    expect totals.across_updates
      == returns.count(back => release_at(made, back.source.line) == release) - returns_in(totals)
  }
}

test "no draft is found whole twice for one death, or both whole and lost" (lines: List<Line>) {
  found = replayed(events_from(lines))
  survivors = found.survivors()
  expect Set.of(survivors.map(draft => (draft.death_id, draft.place))).size == survivors.size
  expect Set.of(survivors.map(draft => draft.death_id)).size <= found.deaths
  for draft in survivors {
    expect not found.losses.any(
      loss => loss.place == draft.place and loss.stake.return_id == draft.return_id
    )
  }
}

test "if no form logs any fields once its process has died, no draft is found whole" (
  lines: List<Line>,
) {
  var made = events_from(lines), has_died = false
  for edit event in made {
    match edit event.action {
      :launch(process, _, _) => if process != "0" { has_died = true }
      :open(_, filled) => if has_died { filled = none }
      :fields(place, filled) => if has_died { event.action = :save(place, filled) }
      else => {}
    }
  }

  expect replayed(made).survivors().is_empty()
}
