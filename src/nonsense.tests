// Real logs have lines missing, doubled and out of order. These rules hold for any events at all.
import ./events { Action, Event, Place, Source, Via }
import ./findings { Findings }
import ./ranking { Tally }
import ./replay { Settings }
import ./reproduction

// There are few screens, processes and delays, so that events often concern each other.
type Small = Int where 0 <= it <= 3

const places: List<Place> = [
  Place { screen: "home" },
  Place { screen: "form" },
  Place { screen: "form", task: "7" },
  Place { screen: "code", task: "7" },
]

const delays = [0ms, 100ms, 1s, 10s]

type Kind = launch | link | restart | background | quit | rotate | open | close | fields | submit

data Line { kind: Kind, place: Small, number: Small, delay: Small }

fn Line.actions(self, index: Int) -> List<Action> {
  place = places[@place]
  match @kind {
    :launch => [:launch("{@number}", :icon)]
    :link => [:launch("{@number}", :link(place))]
    // A whole return, which single lines would seldom add up to.
    :restart => [:background, :launch("new {index}", :recents), :open(place, @number)]
    :background => [:background]
    :quit => [:quit]
    :rotate => [:rotate]
    :open => [:open(place, if @number == 0 { none } else { @number })]
    :close => [:close(place)]
    :fields => [:fields(place, @number)]
    :submit => [:submit(place)]
  }
}

fn events_from(lines: [Line]) -> List<Event> {
  opening: List<Line> = [
    Line { kind: :launch, place: 0, number: 0, delay: 0 },
    Line { kind: :open, place: 0, number: 0, delay: 3 },
    Line { kind: :open, place: 1, number: 3, delay: 3 },
  ]

  var made = List<Event>(), time = Moment.epoch()
  for index, line in opening + lines {
    time = time + delays[line.delay]
    for action in line.actions(index) {
      made.push(Event { time, action, source: Source { file: 0, line: made.size + 1 } })
    }
  }

  made
}

fn found(made: [Event]) -> Findings { replay.replay(made, Settings {}) }

test "any log can be reported, and no draft is lost twice" (lines: List<Line>) {
  result = found(events_from(lines))
  expect Set.of(result.losses.map(loss => (loss.stake.return_id, loss.place))).size
    == result.losses.size
  expect result.losses.all(loss => 1 <= loss.fields <= loss.stake.fields <= 3)

  var tally = Tally {}
  tally.add("a", result)
  ranked = ranking.rank(tally.screens.values())
  expect ranked.sum(screen => screen.fields_lost) == result.losses.sum(loss => Int(loss.fields))
  for screen in ranked {
    for incident in screen.incidents { expect reproduction.describe(incident).steps.size >= 3 }
  }
}

test "rotations change no count of deaths" (lines: List<Line>) {
  made = events_from(lines)
  expect found(made).deaths == found(made.filter(event => event.action is not :rotate)).deaths
}

test "if every launch is a link to something else, nothing has failed" (lines: List<Line>) {
  var made = events_from(lines)
  for edit event in made {
    if edit event.action is :launch(_, via) { via = Via.link(Place { screen: "offer" }) }
  }

  result = found(made)
  expect result.losses.is_empty() and result.returns.all(back => back.outcome is :elsewhere)
}

test "if every count is submitted at once, nothing is lost" (lines: List<Line>) {
  var made = List<Event>()
  for event in events_from(lines) {
    made.push(event)
    if event.action is :open(place, _) | :fields(place, _) {
      made.push(Event { ..event, action: :submit(place) })
    }
  }

  expect found(made).losses.is_empty()
}
