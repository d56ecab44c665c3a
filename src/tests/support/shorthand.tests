// A shorthand for logs, as in "launch 1 icon; open form#7 0; +50 fields form 4". Events are ten
// seconds apart, unless one begins with its delay in milliseconds. A launch names its release as
// in "launch 1 icon @4.1".
import json
import ../../events { Event, Source }

pub fn log_of(script: Str, device: Str = "a") -> Text {
  var log = "", now = 0
  for step in script.split(';') {
    var words = step.words().list(), delay = 10_000
    if words[0].starts_with("+") { delay = words.remove(0).to_int() else panic("not a delay") }
    now += delay

    var line = json.object().put("time", now).put("device", device).put("event", words[0])
    is_launch = words[0] == "launch"
    if is_launch { line = line.put("process", words[1]).put("via", words[2]) }
    for word in words[if is_launch { 3 } else { 1 }..] {
      if word.strip_prefix("@") is some(release) {
        line = line.put("release", release)
      } else if word.to_int() is some(filled) {
        line = line.put("filled", filled)
      } else {
        (screen, task) = word.cut('#')
        line = line.put("screen", screen)
        if task is some(name) { line = line.put("task", name) }
      }
    }

    log.add("{line.finish()}\n")
  }

  log
}

pub fn events_of(script: Str) -> List<Event> {
  var parsed = List<Event>()
  for index, line in log_of(script).lines() {
    parsed.push(events.parse(line, Source { file: 0, line: index + 1 }, reads_release: true).1)
  }

  parsed
}
