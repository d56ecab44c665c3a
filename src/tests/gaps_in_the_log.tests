// A log may start partway through a process, or lack a launch. Only the next launch goes unjudged.
import ../events { Action, Event, Place, Source, Via }
import ../findings { Findings }
import ./support/arbitrary { Line, events_from, replayed }
import ./support/drawing { Fields }

type Hole = first_launch | later_launch
type WayBack = icon | link_to_top

// What happens after the unjudged launch, before any screen opens.
type Move = types(Fields) | goes_back_and_types | unlocks_and_types | leaves | crashes

data Trip { form: Fields, code: Fields, hole: Hole, way_back: WayBack, move: Move }

const form = Place { screen: "form", task: "7" }
const code = Place { screen: "code", task: "7" }
const pin = Place { screen: "pin" }

// The actions up to the unjudged launch.
fn Trip.before(self, is_whole: Bool) -> List<Action> {
  launch = Action.launch("0", :icon, none)
  hole: List<Action> = if is_whole { [launch] } else { [] }
  open_home = Action.open(Place { screen: "home" }, none)
  opening: List<Action> = match @hole {
    :first_launch => hole + [open_home]
    :later_launch => [launch, open_home, :background] + hole
  }

  via: Via = if @way_back is :icon { :icon } else { :link(code) }
  opening + [:open(form, @form), :open(code, @code), :background, :launch("0", via, none)]
}

fn Trip.after(self) -> List<Action> {
  goes_on: List<Action> = [:open(Place { screen: "help" }, none), :background]
  match @move {
    :types(count) => [Action.fields(code, count)] + goes_on
    :goes_back_and_types => [Action.close(code), :fields(form, 3)] + goes_on
    :unlocks_and_types => [Action.open(pin, 1), :close(pin), :fields(code, 3)] + goes_on
    :leaves => [:background]
    :crashes => [:launch("1", :icon, none)]
  }
}

// The unjudged launch is on line 0.
fn Trip.found(self, is_whole: Bool, later: [Line]) -> Findings {
  before = @before(is_whole)
  var made = List<Event>()
  for at, action in before + @after() {
    line = at + 1 - before.size
    made.push(Event { time: Moment.epoch() + 10s * line, action, source: Source { file: 0, line } })
  }

  // This leaves out the draft that an arbitrary log begins with.
  for event in events_from(later)[events_from([]).size..] {
    made.push(Event { ..event, time: event.time + 1h })
  }

  replayed(made)
}

// Each return after line 0, with its verdict and what it lost.
fn verdicts(found: Findings) -> List<Text> {
  var listed = List<Text>()
  for id, back in found.returns {
    if back.source.line <= 0 { continue }
    lost = found.losses.filter(loss => loss.stake.return_id == id)
    listed.push("{back} {lost.map(loss => (loss.place, loss.fields, loss.was_seen))}")
  }

  listed
}

test "unless that launch opens a screen first, later returns are judged as in the whole log" (
  trip: Trip,
  later: List<Line>,
) {
  (whole, partial) = (trip.found(true, later), trip.found(false, later))
  expect verdicts(partial) == verdicts(whole)
  expect (partial.visits, partial.deaths) == (whole.visits, whole.deaths)
  expect partial.returns.all(back => back.source.line > 0)
}
