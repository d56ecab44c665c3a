// These tests run the real main on a simulated machine.
import json
import server/scenarios { CommandResult, run_command }
import ./tests/simulation { App, Step, simulate_app }
import ./tests/support/arbitrary { Line, events_from, line_of }
import ./tests/support/cases { six_fields }
import ./tests/support/expected_report { Failure, failures_of }
import ./tests/support/shorthand { log_of }

const quit = `{"time":0,"device":"a","event":"quit"}`

pub fn with_tool(scene: fn()) {
  scenarios.run(main, autostart: false, files: [("good", quit), ("cut", quit + "\n\{\"ti")], scene)
}

// Each phone's script is given in pieces. The phones are named a, b, c and so on.
pub fn expect_report(args: Str, phones: [List<Text>], report: Str) {
  var log = ""
  for index, pieces in phones {
    log.add(log_of(pieces.join("; "), "abcdef"[index..index + 1]))
  }

  with_tool(() => {
    expect run_command(args, input: log) == CommandResult { stdout: report }
  })
}

pub fn refusal(message: Str) -> CommandResult {
  CommandResult { exit_code: 2, stderr: "forgot: {message}\n" }
}

test "logs are read from files or standard input" with scenarios {
  with_tool(() => {
    expect run_command("good") == CommandResult {
      stdout: """
        1 device, 0 process deaths inferred
        Returns: 0 to the right screen, 0 to the wrong one
        Lost: 0 fields in 0 drafts

        No task was seen to come back on the wrong screen or lose its draft.

        """,
    }

    expect run_command("", input: quit) == run_command("good")
    expect run_command("good -", input: quit) == run_command("good good")
    expect run_command("x")
      == CommandResult { exit_code: 2, stderr: "forgot: \"x\": no such file or folder\n" }
  })
}

test "a bad line stops the report, unless it may be skipped" with scenarios {
  with_tool(() => {
    problem = "forgot: cut:2: must be JSON, but ends too soon\n"
    expect run_command("cut") == CommandResult {
      exit_code: 1,
      stderr: problem + "forgot: stopped at 1 bad line; --skip-bad-lines reports on the rest\n",
    }

    expect run_command("cut --skip-bad-lines") == CommandResult {
      stdout: run_command("good").stdout,
      stderr: problem + "forgot: skipped 1 bad line\n",
    }
  })
}

test "files may come in any order, with times in either form, and a bad line is named by its file"
    with scenarios {
  early = log_of("+1799400005000 {six_fields}; +5000 background")
  late = [
    `{"time":"2027-01-08T10:21:20.700+01:00","device":"a","event":"open",`
      + `"screen":"form","task":"a","filled":0}`,
    "",
    `{"time":"2027-01-08T09:21:20.500Z","device":"a","event":"sumbit","screen":"form"}`,
    `{"time":"2027-01-08T09:21:20.400Z","device":"a","event":"launch","process":"2","via":"recents"}`,
  ].join("\n")

  scenarios.run(
    main,
    autostart: false,
    files: [("early.jsonl", early), ("late.jsonl", late)],
    () => {
      stopped = run_command("late.jsonl early.jsonl")
      expect stopped.exit_code == 1 and stopped.stdout == ""
      expect stopped.stderr.contains("late.jsonl:3")

      skipped = run_command("--skip-bad-lines late.jsonl early.jsonl")
      expect skipped.exit_code == 0 and skipped.stderr.contains("skipped")
      expect skipped.stdout == """
        1 device, 1 process death inferred
        Returns: 1 to the right screen, 0 to the wrong one
        Lost: 6 fields in 1 draft

        #  Screen  Fields lost  Drafts lost  Wrong screen  Returns  Visits  Devices
        1  form              6            1             0        1       1        1

        #1 form
          1. Open home > form.
          2. Fill in 6 fields.
          3. Send the app to the background, and kill its process.
          4. Return from recent apps.
          Expected: form with 6 fields filled in
          Actual:   form is empty
          State:    never saved
          Seen:     on a after 1m0s away, at late.jsonl:4

        """
    },
  )
}

test "a timeline shows the stack after each event" with scenarios {
  with_tool(() => {
    log = log_of("launch 1 icon; open home; open splash; open form#7 0; rotate; +50 open form#7")
    expect run_command("--timeline a --ignore splash", input: log).stdout == """
      Time                      Event             Stack
      1970-01-01T00:00:10.000Z  launch from icon  -
      1970-01-01T00:00:20.000Z  open home         home
      1970-01-01T00:00:30.000Z  open splash       home
      1970-01-01T00:00:40.000Z  open form#7 (0)   home > form#7
      1970-01-01T00:00:50.000Z  rotate            home > form#7
      1970-01-01T00:00:50.050Z  open form#7       home > form#7

      """
    expect run_command("--timeline b", input: log)
      == CommandResult { exit_code: 2, stderr: "forgot: the logs have no device named b\n" }
    expect run_command("--settle 0s", input: log).exit_code == 2
  })
}

test "a timeline has one phone's lines, with the screens that aren't built in brackets"
    with scenarios {
  phones: List<List<Text>> = [
    [
      "+1799400005000 launch 1 icon; +400 open home; +5000 open form#a 0; +5000 fields form 6",
      "+5000 open code#b 0; +5000 rotate; +20 close code; +20 close form; +50 open code#b 0",
      "+5000 background; +5000 launch 2 recents; +300 open code#b 0; +5000 close code",
      "+30 open form#a 6; +5000 submit form; +5000 quit",
    ],
    ["{six_fields}"],
  ]

  expect_report("--timeline a", phones, """
    Time                      Event                Stack
    2027-01-08T09:20:05.000Z  launch from icon     -
    2027-01-08T09:20:05.400Z  open home            home
    2027-01-08T09:20:10.400Z  open form#a (0)      home > form#a
    2027-01-08T09:20:15.400Z  fields form (6)      home > form#a (6)
    2027-01-08T09:20:20.400Z  open code#b (0)      home > form#a (6) > code#b
    2027-01-08T09:20:25.400Z  rotate               home > form#a (6) > code#b
    2027-01-08T09:20:25.420Z  close code           home > form#a (6) > [code#b]
    2027-01-08T09:20:25.440Z  close form           home > [form#a (6)] > [code#b]
    2027-01-08T09:20:25.490Z  open code#b (0)      home > [form#a (6)] > code#b
    2027-01-08T09:20:30.490Z  background           home > [form#a (6)] > code#b
    2027-01-08T09:20:35.490Z  launch from recents  [home] > [form#a (6)] > [code#b]
    2027-01-08T09:20:35.790Z  open code#b (0)      [home] > [form#a (6)] > code#b
    2027-01-08T09:20:40.790Z  close code           [home] > [form#a (6)]
    2027-01-08T09:20:40.820Z  open form#a (6)      [home] > form#a (6)
    2027-01-08T09:20:45.820Z  submit form          [home] > form#a
    2027-01-08T09:20:50.820Z  quit                 -

    """)
}

const on_form = "launch 1 icon; open home; open form 0; fields form 4"

test "the report counts every kind of return, and ranks the screens" with scenarios {
  with_tool(() => {
    log = log_of("{on_form}; background; launch 2 icon; open form 1", "a")
      + log_of("{on_form}; background; launch 2 icon; open home", "b")
      + log_of("{on_form}; background; launch 2 link offer; open offer", "c")
      + log_of("{on_form}; background; launch 2 icon", "d")
      + log_of("{on_form}; background; open home; background", "e")
    expect run_command("", input: log).stdout.starts_with("""
      5 devices, 4 process deaths inferred
      Returns: 1 to the right screen, 1 to the wrong one, 1 by a link to something else, 1 not judged
      Lost: 7 fields in 2 drafts (1 presumed lost, since the screen never came back)
      Not checked: 1 draft with no field count after the return
      Missing from the logs: 1 launch

      #  Screen  Fields lost  Drafts lost  Wrong screen  Returns  Visits  Devices
      1  form              7            2             1        2       5        2

      """)
  })
}

test "each screen has a path to reproduce it" with scenarios {
  with_tool(() => {
    log = log_of("{on_form}; save form 4; background; +95500 launch 2 recents; open form 0")
    expect run_command("", input: log).stdout.ends_with("""
      #1 form
        1. Open home > form.
        2. Fill in 4 fields.
        3. Send the app to the background, and kill its process.
        4. Return from recent apps.
        Expected: form with 4 fields filled in
        Actual:   form is empty
        State:    saved in full, but not restored
        Seen:     on a after 1m35.5s away, at -:7

      """)
  })
}

test "a reproduction tells a bug in saving from a bug in restoring" with scenarios {
  phones: List<List<Text>> = [
    [
      "{six_fields}; +5000 save form 6; +5000 background",
      "+5000 launch 2 icon; +300 open form#a 4; +5000 background",
    ],
    [
      "launch 1 icon; +400 open home; +5000 open address#c 0; +5000 fields address 2",
      "+5000 save address 2; +5000 fields address 5; +5000 background",
      "+5000 launch 2 recents; +300 open address#c 0; +100 rotate; +50 open address#c 0",
      "+5000 background",
    ],
  ]

  expect_report("", phones, """
    2 devices, 2 process deaths inferred
    Returns: 2 to the right screen, 0 to the wrong one
    Lost: 7 fields in 2 drafts

    #  Screen   Fields lost  Drafts lost  Wrong screen  Returns  Visits  Devices
    1  address            5            1             0        1       1        1
    2  form               2            1             0        1       1        1

    #1 address
      1. Open home > address.
      2. Fill in 5 fields.
      3. Send the app to the background, and kill its process.
      4. Return from recent apps.
      5. Rotate the phone at once.
      Expected: address with 5 fields filled in
      Actual:   address is empty
      State:    last saved with only 2 of 5 filled in
      Seen:     on b after 5s away, at -:17

    #2 form
      1. Open home > form.
      2. Fill in 6 fields.
      3. Send the app to the background, and kill its process.
      4. Return by the app's icon.
      Expected: form with 6 fields filled in
      Actual:   form has 4 of them
      State:    saved in full, but not restored
      Seen:     on a after 5s away, at -:7

    """)
}

test "a name in the logs can't drive the terminal" with scenarios {
  with_tool(() => {
    log = log_of(
      "launch 1 icon; open \u{1b}[2J 4; background; launch 2 icon; open \u{1b}c",
      "\u{1b}",
    )
    expect not run_command("", input: log).stdout.contains("\u{1b}")
  })
}

test "--json gives the report's totals, screens and reproductions" with scenarios {
  with_tool(() => {
    log = log_of("{on_form}; background; launch 2 icon; open home")
    report = json.parse(run_command("--json", input: log).stdout)
    expect report.at("totals").at("process_deaths").int() == 1
    expect report.at("screens").json()
      == `[{"screen":"form","fields_lost":4,"drafts_lost":1,`
        + `"wrong_screens":1,"returns":1,"visits":1,"devices":1,"reproduction":{"steps":[`
        + `"Open home > form.","Fill in 4 fields.",`
        + `"Send the app to the background, and kill its process.","Return by the app's icon."],`
        + `"expected":"form with 4 fields filled in","actual":"it opens on home, and form is gone",`
        + `"saved_state":"never saved"},"seen":{"device":"a","time":"1970-01-01T00:01:00.000Z",`
        + `"away_ms":10000,"process":"killed","file":"-","line":6}}]`
    expect run_command("--json --timeline a", input: log).exit_code == 2
  })
}

test "phones don't affect each other, however their lines are mixed" with scenarios {
  with_tool(() => {
    first =
      log_of("{on_form}; background; launch 2 icon; open home", "a").lines().map(line => "{line}\n")
    second = log_of("{on_form}; submit form; background; launch 1 link; quit", "b")
      .lines()
      .map(line => "{line}\n")
    mixed = (first + second).sorted().reversed().join("")
    expect run_command("--timeline a", input: mixed)
      == run_command("--timeline a", input: first.join(""))
    expect run_command("", input: mixed).stdout.contains("Lost: 4 fields in 1 draft")
  })
}

// Deals two phones' lines into one log, taking the first phone's next line for each true turn. The
// other two logs each have one phone's lines blanked out, so that the line numbers stay the same.
fn mix(first: [Line], second: [Line], turns: [Bool]) -> (Text, Text, Text) {
  var a = events_from(first).reversed(), b = events_from(second).reversed()
  var both = "", only_a = "", only_b = ""
  for turn in 0..a.size + b.size {
    if (turns.get(turn) == true or b.is_empty()) and a.pop() is some(event) {
      (both, only_a, only_b) =
        (both + line_of("a", event), only_a + line_of("a", event), only_b + "\n")
    } else {
      line = if b.pop() is some(event) { line_of("b", event) } else { panic("no lines are left") }
      (both, only_a, only_b) = (both + line, only_a + "\n", only_b + line)
    }
  }

  (both, only_a, only_b)
}

test "any two phones' report is the sum of their own" (
  first: List<Line>,
  second: List<Line>,
  turns: List<Bool>,
) with scenarios {
  (both, only_a, only_b) = mix(first, second, turns)
  with_tool(() => {
    for (device, own) in [("a", only_a), ("b", only_b)] {
      expect run_command("--timeline {device}", input: both)
        == run_command("--timeline {device}", input: own)
    }

    outputs = [both, only_a, only_b].map(log => run_command("--json", input: log).stdout)
    (whole, a, b) = (json.parse(outputs[0]), json.parse(outputs[1]), json.parse(outputs[2]))
    for total in whole.at("totals").entries() {
      expect total.value.int()
        == a.at("totals").at(total.name).int() + b.at("totals").at(total.name).int()
    }

    own_entries = a.at("screens").items().list() + b.at("screens").items().list()
    names = whole.at("screens").list(entry => entry.at("screen").text())
    expect Set.of(names) == Set.of(own_entries.map(entry => entry.at("screen").text()))
    for entry in whole.at("screens").items() {
      parts = own_entries.filter(part => part.at("screen").equals(entry.at("screen")))
      for key in ["fields_lost", "drafts_lost", "wrong_screens", "devices"] {
        expect entry.at(key).int() == parts.sum(part => part.at(key).int())
      }
    }
  })
}

test "each screen's numbers are real, and its steps, counts and line are one real failure's" (
  app: App,
  first: List<Step>,
  second: List<Step>,
) with scenarios {
  drafts: List<Step> = [:go_deeper, :type_in(2), :go_deeper, :type_in(3)]
  phones = [("a", simulate_app(app, drafts + first)), ("b", simulate_app(app, drafts + second))]

  // The lines are dealt into two files, last line first.
  lines = phones
    .flat_map(((device, world)) => log_of(world.script, device).lines().map(line => Text(line)))
    .reversed()
  var files: List<Text> = ["", ""], failures = List<Failure>(), later_lines = lines.size
  for index, line in lines { files[index % 2].add("{line}\n") }
  for (device, world) in phones {
    for failure in failures_of(device, world, line => {
      index = later_lines - 1 - line
      ("log{index % 2}", index / 2 + 1)
    }) {
      failures.push(failure)
    }

    later_lines -= world.script.count(";") + 1
  }

  scenarios.run(main, autostart: false, files: [("log0", files[0]), ("log1", files[1])], () => {
    text = run_command("--ignore pin log0 log1").stdout
    report = json.parse(run_command("--ignore pin --json log0 log1").stdout)
    expected_report.check_report(text, report.at("screens"), failures)
  })
}

const example_log: [u8] = embed "../examples/agency.jsonl"
const example_report: [u8] = embed "../examples/agency.txt"

test "the README's example prints the report that it shows" with scenarios {
  scenarios.run(main, autostart: false, files: [("examples/agency.jsonl", example_log)], () => {
    expect run_command("examples/agency.jsonl").stdout.bytes == example_report
  })
}

const releases_log: [u8] = embed "../examples/releases.jsonl"
const releases_report: [u8] = embed "../examples/releases.txt"

test "the README's comparison prints the report that it shows" with scenarios {
  scenarios.run(main, autostart: false, files: [("examples/releases.jsonl", releases_log)], () => {
    expect run_command("--release 4.2 --against 4.1 examples/releases.jsonl").stdout.bytes
      == releases_report
  })
}
