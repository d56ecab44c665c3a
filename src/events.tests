const first_line = Source { file: 0, line: 1 }
const form = Place { screen: "form" }

fn action_of(members: Str) -> Action {
  parse(`{"time":0,"device":"a",` + members + "}", first_line, reads_release: true).1.action
}

test "each kind of event is read" {
  expect action_of(`"event":"launch","process":41,"via":"icon"`) == :launch("41", :icon, none)
  expect action_of(`"event":"launch","process":"x","via":"recents"`) == :launch("x", :recents, none)
  expect action_of(`"event":"launch","process":1,"via":"link"`) == :launch("1", :link(none), none)
  expect action_of(`"event":"launch","process":1,"via":"link","screen":"form"`)
    == :launch("1", :link(form), none)
  expect action_of(`"event":"background","battery":12`) == :background
  expect action_of(`"event":"quit"`) == :quit
  expect action_of(`"event":"rotate"`) == :rotate
  expect action_of(`"event":"open","screen":"form","task":null`) == :open(form, none)
  expect action_of(`"event":"open","screen":"form","task":7,"filled":2`)
    == :open(Place { screen: "form", task: "7" }, 2)
  expect action_of(`"event":"close","screen":"form"`) == :close(form)
  expect action_of(`"event":"fields","screen":"form","filled":3`) == :fields(form, 3)
  expect action_of(`"event":"save","screen":"form","filled":0`) == :save(form, 0)
  expect action_of(`"event":"submit","screen":"form"`) == :submit(form)
  expect action_of(`"event":"discard","screen":"form"`) == :discard(form)
}

const launch = `"event":"launch","process":1,"via":"icon"`

test "a launch names its release as it would a task" {
  expect action_of(launch + `,"release":"4.10"`) == :launch("1", :icon, "4.10")
  expect action_of(launch + `,"release":42`) == :launch("1", :icon, "42")
  expect action_of(launch + `,"release":null`) == :launch("1", :icon, none)
  expect action_of(`"event":"quit","release":[]`) == :quit
}

test "a malformed release is only a mistake if releases are asked for" {
  members = launch + `,"release":` + each("4.1", `""`, "true", `{"name":"4.1"}`)
  expect action_of(members) fails json.Error { path: "release", .. }
  expect parse(`{"time":0,"device":"a",` + members + "}", first_line).1.action
    == :launch("1", :icon, none)
}

test "a mistake is refused, by the name of its member" {
  (members, path) = each(
    (`"event":"sumbit","screen":"form"`, "event"),
    (`"event":"launch","via":"icon"`, "process"),
    (`"event":"launch","process":1`, "via"),
    (`"event":"launch","process":1,"via":"lnik"`, "via"),
    (`"event":"open","screen":""`, "screen"),
    (`"event":"fields","screen":"form"`, "filled"),
    (`"event":"fields","screen":"form","filled":-1`, "filled"),
    (`"event":"open","screen":"form","filled":2147483648`, "filled"),
  )

  _ = action_of(members) catch e {
    expect e.path == path
    return
  }

  expect false
}

fn time_of(written: Str) -> Moment {
  parse(`{"device":"a","event":"quit","time":` + written + "}", first_line).1.time
}

expect time_of("1500") == Moment.from_ms(1500)
expect time_of(`"1970-01-01T01:00:01.5+01:00"`) == Moment.from_ms(1500)
expect time_of(`"yesterday"`) fails json.Error { path: "time", .. }
expect time_of("9000000000000000000") fails json.Error { path: "time", .. }

test "events are grouped by device and sorted by time, and ties keep their order" {
  var log = Log {}
  lines = [
    `{"time":9,"device":"b","event":"quit"}`,
    `{"time":5,"device":"a","event":"rotate"}`,
    "  ",
    `{"time":5,"device":"a","event":"background"}`,
    `{"time":1,"device":"a","event":"quit"}`,
  ]

  for index, line in lines { log.add_line(line, Source { file: 0, line: index + 1 }) }
  histories = log.into_histories()
  expect histories.map(history => history.device) == ["a", "b"]
  expect histories[0].events.map(event => event.source.line) == [5, 2, 4]
}
