// These tests run the real main on a simulated machine.
import server/scenarios { CommandResult, run_command }
import ./shorthand { log_of }

const quit = `{"time":0,"device":"a","event":"quit"}`

fn with_tool(scene: fn()) {
  scenarios.run(main, autostart: false, files: [("good", quit), ("cut", quit + "\n\{\"ti")], scene)
}

test "logs are read from files or standard input" with scenarios {
  with_tool(() => {
    expect run_command("good") == CommandResult { stdout: "a: 1 events\n" }
    expect run_command("", input: quit) == run_command("good")
    expect run_command("good -", input: quit) == run_command("good good")
    expect run_command("x")
      == CommandResult { exit_code: 2, stderr: "forgot: \"x\": no such file or folder\n" }
  })
}

test "a bad line stops the report, unless it may be skipped" with scenarios {
  with_tool(() => {
    problem = "forgot: cut:2: must be JSON, but ends too soon\n"
    expect run_command("cut") == CommandResult {
      exit_code: 1,
      stderr: problem + "forgot: stopped at 1 bad line; --skip-bad-lines reports on the rest\n",
    }

    expect run_command("cut --skip-bad-lines") == CommandResult {
      stdout: run_command("good").stdout,
      stderr: problem + "forgot: skipped 1 bad line\n",
    }
  })
}

test "a timeline shows the stack after each event" with scenarios {
  with_tool(() => {
    log = log_of("launch 1 icon; open home; open splash; open form#7 0; rotate; +50 open form#7")
    expect run_command("--timeline a --ignore splash", input: log).stdout == """
      Time                      Event             Stack
      1970-01-01T00:00:10.000Z  launch from icon  -
      1970-01-01T00:00:20.000Z  open home         home
      1970-01-01T00:00:30.000Z  open splash       home
      1970-01-01T00:00:40.000Z  open form#7 (0)   home > form#7
      1970-01-01T00:00:50.000Z  rotate            home > form#7
      1970-01-01T00:00:50.050Z  open form#7       home > form#7

      """
    expect run_command("--timeline b", input: log)
      == CommandResult { exit_code: 2, stderr: "forgot: the logs have no device named b\n" }
    expect run_command("--settle 0s", input: log).exit_code == 2
  })
}
