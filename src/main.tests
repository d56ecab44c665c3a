// These tests run the real main on a simulated machine.
import server/scenarios { CommandResult, run_command }

const quit = `{"time":0,"device":"a","event":"quit"}`

fn with_tool(scene: fn()) {
  scenarios.run(main, autostart: false, files: [("good", quit), ("cut", quit + "\n\{\"ti")], scene)
}

test "logs are read from files or standard input" with scenarios {
  with_tool(() => {
    expect run_command("good") == CommandResult { stdout: "a: 1 event\n" }
    expect run_command("", input: quit) == run_command("good")
    expect run_command("good -", input: quit) == run_command("good good")
    expect run_command("x")
      == CommandResult { exit_code: 2, stderr: "forgot: \"x\": no such file or folder\n" }
  })
}

test "a bad line stops the report, unless it may be skipped" with scenarios {
  with_tool(() => {
    problem = "forgot: cut:2: must be JSON, but ends too soon\n"
    expect run_command("cut") == CommandResult {
      exit_code: 1,
      stderr: problem + "forgot: stopped at 1 bad line; --skip-bad-lines reports on the rest\n",
    }

    expect run_command("cut --skip-bad-lines") == CommandResult {
      stdout: run_command("good").stdout,
      stderr: problem + "forgot: skipped 1 bad line\n",
    }
  })
}
