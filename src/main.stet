// The command line, and all reading and printing.
import cli
import io
import system
import ./comparison { Comparison }
import ./events { History, Source }
import ./export
import ./ranking { Tally }
import ./replay { Settings }
import ./report
import ./timeline

// Finds the tasks that came back on the wrong screen or lost their drafts, in a phone app's logs.
data Options {
  logs: List<cli.FileOrDash>,  // JSON Lines; standard input if there are none
  ignore: List<Text>,  // leave out a screen that isn't a destination, like a splash or a PIN lock
  settle: Period = 3s,  // how long the app may take to rebuild its screens
  max_away: Period?,  // after longer away than this, only expect a screen back if there's a draft
  release: Text?,  // report on this release alone
  against: Text?,  // compare how often each screen failed in this release and in R
  json: Bool,  // print the report as JSON
  timeline: Text?,  // print this device's stack after each event, in place of the report
  skip_bad_lines: Bool,  // report on the rest, though a skipped submit looks like lost work
}
  where not json or timeline is none, "--timeline has no JSON form",
    release is none or timeline is none, "--timeline can't be limited to a release",
    max_away is none or timeline is none, "--max-away doesn't apply to --timeline",
    against is none or release is not none, "--against needs --release",
    against is none or against != release,
    "--against has to name a different release from --release"

Options is cli.Cli {
  logs as "LOG",
  ignore as "--ignore SCREEN",
  release as "--release R",
  against as "--against OLD",
  timeline as "--timeline DEVICE"
}

type Period = Duration where it > 0s, "must be above zero"

const exit_bad_lines: u8 = 1
const exit_cannot_run: u8 = 2
const bad_lines_shown = 10

// All that has been read so far.
type Input { log: events.Log, file_names: List<Text> = [], bad_lines: Int = 0 }

fn Input.read(edit self, name: Str, path: Path?) {
  file = @file_names.size
  @file_names.push(name)
  var line_number = 0
  io.reader_or_stdin(path).each_line(line => {
    line_number += 1
    @log.add_line(line, Source { file, line: line_number }) catch e {
      @bad_lines += 1
      if @bad_lines <= bad_lines_shown { warn("{name}:{line_number}: {e}") }
    }
  })
}

fn read_logs(logs: [cli.FileOrDash], reads_releases: Bool) -> Input {
  var input = Input { log: events.Log { reads_releases } }
  if logs.is_empty() { input.read("-", none) }
  for log in logs { input.read(log.text(), log.path()) }
  input
}

// What to say if no launch names this release.
fn complaint_about(release: Text?, histories: [History]) -> Text? {
  name = try release
  known = events.releases_in(histories)
  if known.has(name) { return none }
  others = if known.is_empty() { "none" } else { known.join(", ") }
  "the logs have no release named {name}; they have {others}"
}

fn warn(message: Str) { Log.line("forgot: {system.unquoted_line(message)}") }

fn stop(exit_code: u8, message: Str) -> u8 {
  warn(message)
  exit_code
}

fn print(output: Str) -> u8 {
  io.with_stdout(add => add(output)) catch e {
    return stop(exit_cannot_run, "the output is incomplete: {e}")
  }

  0
}

fn main() -> u8 {
  options = cli.read<Options>("forgot") catch e { return cli.report(e) }
  Input { log, file_names, bad_lines } = read_logs(
    options.logs,
    options.release is not none,
  ) catch e {
    return stop(exit_cannot_run, "{e}")
  }

  if bad_lines > 0 {
    lines = bad_lines.with_noun("bad line", "bad lines")
    if not options.skip_bad_lines {
      return stop(exit_bad_lines, "stopped at {lines}; --skip-bad-lines reports on the rest")
    }

    warn("skipped {lines}")
  }

  histories = log.into_histories()
  settings = Settings { settle: options.settle, ignored: options.ignore }
  if options.timeline is some(device) {
    history = histories.first_where(history => history.device == device)
      else return stop(exit_cannot_run, "the logs have no device named {device}")

    return print(timeline.render(history.events, settings))
  }

  complaint =
    complaint_about(options.release, histories) else complaint_about(options.against, histories)
  if complaint is some(message) { return stop(exit_cannot_run, message) }

  tally = Tally.of(histories, settings, options.release, options.max_away)
  compared = options.against.map(against => Comparison {
    against,
    rows: comparison.compare(Tally.of(histories, settings, against, options.max_away), tally),
  })

  if options.json { return print(export.render(tally, compared, file_names)) }
  print(report.render(tally, compared, file_names))
}
