// The command line, and all reading and printing.
import cli
import io
import system
import ./events { Source }

// Finds the tasks that came back on the wrong screen or lost their drafts, in a phone app's logs.
data Options {
  logs: List<cli.FileOrDash>,  // JSON Lines; standard input if there are none
  skip_bad_lines: Bool,        // report on the rest, though a skipped submit looks like lost work
}

Options is cli.Cli { logs as "LOG" }

const exit_bad_lines: u8 = 1
const exit_cannot_run: u8 = 2
const bad_lines_shown = 10

// All that has been read so far.
type Input { log: events.Log = events.Log {}, file_names: List<Text> = [], bad_lines: Int = 0 }

fn Input.read(edit self, name: Str, path: Path?) {
  file = @file_names.size
  @file_names.push(name)
  var line_number = 0
  io.reader_or_stdin(path).each_line(line => {
    line_number += 1
    @log.add_line(line, Source { file, line: line_number }) catch e {
      @bad_lines += 1
      if @bad_lines <= bad_lines_shown { warn("{name}:{line_number}: {e}") }
    }
  })
}

fn read_logs(logs: [cli.FileOrDash]) -> Input {
  var input = Input {}
  if logs.is_empty() { input.read("-", none) }
  for log in logs { input.read(log.text(), log.path()) }
  input
}

fn warn(message: Str) { Log.line("forgot: {system.unquoted_line(message)}") }

fn stop(exit_code: u8, message: Str) -> u8 {
  warn(message)
  exit_code
}

fn main() -> u8 {
  options = cli.read<Options>("forgot") catch e { return cli.report(e) }
  Input { log, bad_lines, .. } = read_logs(options.logs) catch e {
    return stop(exit_cannot_run, "{e}")
  }

  if bad_lines > 0 {
    lines = bad_lines.with_noun("bad line", "bad lines")
    if not options.skip_bad_lines {
      return stop(exit_bad_lines, "stopped at {lines}; --skip-bad-lines reports on the rest")
    }

    warn("skipped {lines}")
  }

  for history in log.into_histories() {
    Console.print("{history.device}: {history.events.size.with_noun("event", "events")}")
  }

  0
}
