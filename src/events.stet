// The log's format: one JSON object on each line.
import json
import time

// How many of a screen's fields are filled in. Apps count in 32-bit integers.
pub type Count = Int where 0 <= it <= max_count

const max_count = 2_147_483_647

// A screen, and the piece of work that it's open for, if the app names one.
pub data Place { screen: Text, task: Text? = none }

pub fn Place.label(self) -> Text {
  if @task is some(task) { "{@screen}#{task}" } else { @screen }
}

// A line about an open screen may leave out the task.
pub fn Place.refers_to(self, open: Place) -> Bool {
  @screen == open.screen and (@task is none or @task == open.task)
}

// Two screens may be steps of one task, unless the log names different tasks for them.
pub fn Place.may_share_task(self, other: Place) -> Bool {
  @task is none or other.task is none or @task == other.task
}

// How the user brought the app to the front. A link holds its target, if the log gives it.
pub type Via = icon | recents | link(Place?)

pub type Action =
  | launch(process: Text, via: Via, release: Text?)
  | background
  | quit
  | rotate
  | open(Place, filled: Count?)
  | close(Place)
  | fields(Place, filled: Count)
  | save(Place, filled: Count)
  | submit(Place)
  | discard(Place)

// Where an event was read. `file` is a position on the command line.
pub data Source { file: Size, line: Int }
pub data Event { time: Moment, action: Action, source: Source }

// Returns the device's name and its event. Unless it's asked for, a launch's release is ignored
// like any unknown member, since an app may already log something else by that name.
pub fn parse(line: [u8], source: Source, reads_release: Bool = false) -> (Text, Event) {
  document = json.parse(line)
  record = document.root()
  device = read_id(record.at("device"))
  at = read_time(record.at("time"))
  (device, Event { time: at, action: read_action(record, reads_release), source })
}

fn read_action(record: json.Node, reads_release: Bool) -> Action {
  filled = record.at("filled")
  match record.at("event").text() {
    "launch" => :launch(
      read_id(record.at("process")),
      read_via(record),
      if reads_release { read_optional_id(record.at("release")) } else { none },
    )
    "background" => :background
    "quit" => :quit
    "rotate" => :rotate
    "open" => :open(read_place(record), filled.opt_int(0, max_count))
    "close" => :close(read_place(record))
    "fields" => :fields(read_place(record), filled.int(0, max_count))
    "save" => :save(read_place(record), filled.int(0, max_count))
    "submit" => :submit(read_place(record))
    "discard" => :discard(read_place(record))
    // Skipping a misspelled "submit" would turn finished work into lost work.
    else => fail record.at("event").error(
      "must be launch, background, quit, rotate, open, close, fields, save, submit or discard"
    )
  }
}

fn read_via(record: json.Node) -> Via {
  match record.at("via").text() {
    "icon" => :icon
    "recents" => :recents
    "link" => :link(if record.at("screen").has_value() { read_place(record) } else { none })
    else => fail record.at("via").error("must be icon, recents or link")
  }
}

fn read_place(record: json.Node) -> Place {
  Place { screen: record.at("screen").text(min: 1), task: read_optional_id(record.at("task")) }
}

fn read_optional_id(value: json.Node) -> Text? {
  if value.has_value() { read_id(value) } else { none }
}

fn read_id(value: json.Node) -> Text {
  if value.as_int() is some(number) { "{number}" } else { value.text(min: 1) }
}

fn read_time(value: json.Node) -> Moment {
  text = value.as_text() else return value.moment_ms()
  time.parse(text) else fail value.error("must be a time such as 2027-01-08T09:30:00.250Z")
}

// Each device's events, in the order that they were read.
pub data Log { devices: Map<Text, List<Event>> = Map(), reads_releases: Bool = false }

pub fn Log.add_line(edit self, line: [u8], source: Source) {
  // A line is added to the device that it names, and to no other.
  claim if succeeds
      and not line.trim().is_empty()
      and parse(line, source, @reads_releases) returns (device, event) {
    @devices.get(device) == ((old @devices).get(device) else []) + [event] and every other: Text {
      other == device or @devices.get(other) == (old @devices).get(other)
    }
  }

  if line.trim().is_empty() { return }
  (device, event) = parse(line, source, @reads_releases)
  @devices.get_or_insert(device, []).push(event)
}

pub data History { device: Text, events: List<Event> }

// Phones upload late and in batches, so this sorts by time. Ties keep the order of their lines.
pub fn Log.into_histories(take self) -> List<History> {
  var histories = List<History>()
  for device, events in take @devices { histories.push(History { device, events }) }
  for edit history in histories { history.events.sort_by(event => event.time) }
  histories.sort_by(history => history.device[..])
  histories
}

// Every release that a launch names, in order.
pub fn releases_in(histories: [History]) -> List<Text> {
  var releases = Set<Text>()
  for history in histories {
    for event in history.events {
      if event.action is :launch(_, _, some(release)) { releases.add(release) }
    }
  }

  releases.keys().sorted()
}
