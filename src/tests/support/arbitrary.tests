// Arbitrary events, for generated tests. There are few screens, processes and delays, so that they
// often concern each other.
import json
import ../../events { Action, Event, History, Place, Source }
import ../../findings { Findings }
import ../../ranking { Incident, Tally }
import ../../replay { Phone, Settings }

pub const settings = Settings { ignored: ["pin"] }

pub const places: List<Place> = [
  Place { screen: "home" },
  Place { screen: "form" },
  Place { screen: "form", task: "7" },
  Place { screen: "code", task: "7" },
  Place { screen: "form", task: "8" },
  Place { screen: "pin" },
]

// Two of the middle ones add up to a time on either side of the settling time.
const delays = [0ms, 100ms, 1s, 10s, 2950ms]

type Small = Int where 0 <= it <= 3
pub type PlaceIndex = Int where 0 <= it <= 5
type DelayIndex = Int where 0 <= it <= 4

type Kind =
  | launch
  | link
  | restart
  | background
  | quit
  | rotate
  | rebuild
  | rebuild_top
  | open
  | close
  | go_back
  | fields
  | save
  | submit
  | discard

pub type Line { kind: Kind, place: PlaceIndex, number: Small, delay: DelayIndex }

fn Line.actions(self, index: Int, previous: Place) -> List<Action> {
  place = places[@place]
  match @kind {
    :launch => [:launch("{@number}", :icon, none)]
    :link => [:launch("{@number}", :link(place), none)]
    // A whole return, which single lines would seldom add up to.
    :restart => [:background, :launch("new {index}", :recents, none), :open(place, @number)]
    :background => [:background]
    :quit => [:quit]
    :rotate => [:rotate]
    :rebuild => [:rotate, :close(place), :open(place, @number)]
    // A rotation on a screen that has just opened, which closes every one and rebuilds only that.
    :rebuild_top => [Action.open(place, @number), Action.rotate]
      + places[..5].reversed().map(open => Action.close(open))
      + [Action.open(place, @number)]
    :open => [:open(place, if @number == 0 { none } else { @number })]
    :close => [:close(place)]
    :go_back => [:close(previous), :open(place, none)]
    :fields => [:fields(place, @number)]
    :save => [:save(place, @number)]
    :submit => [:submit(place)]
    :discard => [:discard(place)]
  }
}

// The log begins with a draft, so that there's something to lose.
pub fn events_from(lines: [Line]) -> List<Event> {
  opening: List<Line> = [
    Line { kind: :launch, place: 0, number: 0, delay: 0 },
    Line { kind: :open, place: 0, number: 0, delay: 3 },
    Line { kind: :open, place: 1, number: 3, delay: 3 },
  ]

  var made = List<Event>(), time = Moment.epoch(), previous = places[0]
  for index, line in opening + lines {
    time = time + delays[line.delay]
    for action in line.actions(index, previous) {
      made.push(Event { time, action, source: Source { file: 0, line: made.size + 1 } })
    }

    previous = places[line.place]
  }

  made
}

// The event as a line of the log.
pub fn line_of(device: Str, event: Event) -> Text {
  (name, place, filled): (Str, Place?, Int?) = match event.action {
    :launch(_, :link(target), _) => ("launch", target, none)
    :launch(_, _, _) => ("launch", none, none)
    :background => ("background", none, none)
    :quit => ("quit", none, none)
    :rotate => ("rotate", none, none)
    :open(place, filled) => ("open", place, filled)
    :close(place) => ("close", place, none)
    :fields(place, filled) => ("fields", place, filled)
    :save(place, filled) => ("save", place, filled)
    :submit(place) => ("submit", place, none)
    :discard(place) => ("discard", place, none)
  }

  var line = json.object().put("time", event.time.ms()).put("device", device).put("event", name)
  if place is some(named) {
    line = line.put("screen", named.screen).put("task", named.task)
  }

  if event.action is :launch(process, via, release) {
    line = line.put("process", process).put("release", release).put("via", match via {
      :icon => "icon"
      :recents => "recents"
      :link(_) => "link"
    })
  }

  "{line.put("filled", filled).finish()}\n"
}

pub fn open_screens(phone: Phone) -> List<Place> {
  phone.stack.visits.filter(visit => visit.presence is :live | :dormant).map(visit => visit.place)
}

pub fn replayed(made: [Event]) -> Findings { replay.replay(made, settings) }

pub fn tally(made: [Event], release: Text? = none, max_away: Duration? = none) -> Tally {
  Tally.of([History { device: "a", events: made }], settings, release, max_away)
}

pub fn failures(counted: Tally) -> List<Incident> {
  counted.ranked().flat_map(screen => screen.incidents)
}

test "an arbitrary event reads back from its line" (lines: List<Line>) {
  for event in events_from(lines) {
    expect events.parse(line_of("a", event), event.source, reads_release: true) == ("a", event)
  }
}
