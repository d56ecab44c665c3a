// A log may start partway through a process, or lack a launch. Only the next launch goes unjudged.
import server/scenarios
import ../events { Action, Event, Place, Source, Via }
import ../findings { Findings }
import ../main { expect_report }
import ./support/arbitrary { Line, events_from, replayed }
import ./support/cases { findings_of, losses, outcomes, start, typed }
import ./support/drawing { Fields }

test "a return isn't judged across a gap in the log" {
  expect outcomes("open form; background; launch 2 icon; open home") == []
  gap = findings_of("{start}; background; open home; open other; background; launch 2 icon")
  expect (gap.missing_launches, gap.deaths, gap.returns.size) == (1, 1, 0)
}

const partway = "open home; open form 4; open code; background; launch 1"
const emptied_later = "background; launch 2 icon; open code; close code; +5 open form 0"

test "the launch after a gap is a fresh start if it opens a screen before the user types" {
  expect losses("{partway} icon; fields code 1; open code; {emptied_later}") == "form 4/4"
  expect losses("{partway} icon; open code 1; {emptied_later}") == ""
  expect outcomes("{partway} icon; open code 1; {emptied_later}") == [:right]
}

test "a link to something else after a gap excuses the drafts, but not their screens" {
  expect losses("{partway} link {each("code", "form")}; {emptied_later}") == "form 4/4"
  expect losses("{partway} link offer; {emptied_later}") == ""
  expect outcomes("{partway} link offer; {emptied_later}") == [:right]
}

test "the launch after a gap is blamed for nothing, and leaves an earlier death's draft checked" {
  expect losses("open form 4; background; fields form 0; launch 1 icon; background; launch 1 icon")
    == ""

  gap = "{typed}; open code; background; launch 2 icon; open code; background; open help"
  back = "{gap}; background; launch 2 icon; fields help 1; close help; close code; open form 0"
  expect findings_of(back).losses.map(loss => loss.stake.return_id) == [0]
}

test "a log that starts partway through a process only leaves its first launch unjudged"
    with scenarios {
  phones: List<List<Text>> = [
    [
      "open home; +5000 open form#a 0; +5000 background",
      "+5000 launch 1 icon; +5000 fields form 6; +5000 background",
      "+5000 launch 2 recents; +50 open form#a 0; +5000 background",
    ],
    [
      "open home; +5000 open form#a 0; +5000 fields form 6; +5000 background",
      "+5000 launch 1 icon; +5000 background",
      "+5000 launch 2 recents; +50 open form#a 6; +5000 background",
    ],
    [
      "open home; +5000 open form#a 0; +5000 fields form 6; +5000 background",
      "+5000 launch 1 icon; +400 open home; +5000 background",
      "+5000 launch 2 recents; +400 open home; +5000 background",
    ],
  ]

  expect_report("", phones, """
    3 devices, 3 process deaths inferred
    Returns: 3 to the right screen, 0 to the wrong one
    Lost: 6 fields in 1 draft

    #  Screen  Fields lost  Drafts lost  Wrong screen  Returns  Visits  Devices
    1  form              6            1             0        2       3        1

    #1 form
      1. Open home > form.
      2. Fill in 6 fields.
      3. Send the app to the background, and kill its process.
      4. Return from recent apps.
      Expected: form with 6 fields filled in
      Actual:   form is empty
      State:    never saved
      Seen:     on a after 5s away, at -:7

    """)
}

test "a missing launch only leaves the next one unjudged" with scenarios {
  phones: List<List<Text>> = [
    [
      "launch 1 icon; +400 open home; +5000 background; +5000 open form#a 0; +5000 background",
      "+5000 launch 1 icon; +5000 fields form 6; +5000 open code#b 0; +5000 background",
      "+5000 launch 2 recents; +50 open code#b 0; +5000 close code; +30 open form#a 0",
      "+5000 background",
    ],
  ]

  expect_report("", phones, """
    1 device, 1 process death inferred
    Returns: 1 to the right screen, 0 to the wrong one
    Lost: 6 fields in 1 draft
    Missing from the logs: 1 launch

    #  Screen  Fields lost  Drafts lost  Wrong screen  Returns  Visits  Devices
    1  form              6            1             0        1       1        1

    #1 form
      1. Open home > form.
      2. Fill in 6 fields.
      3. Go on to code.
      4. Send the app to the background, and kill its process.
      5. Return from recent apps.
      6. Go back to form.
      Expected: form with 6 fields filled in
      Actual:   form is empty
      State:    never saved
      Seen:     on a after 5s away, at -:10

    """)
}

// Drawn logs, each beside the same log with no gap.

type Hole = first_launch | later_launch
type WayBack = icon | link_to_top

// What happens after the unjudged launch, before any screen opens.
type Move = types(Fields) | goes_back_and_types | unlocks_and_types | leaves | crashes

data Trip { form: Fields, code: Fields, hole: Hole, way_back: WayBack, move: Move }

const form = Place { screen: "form", task: "7" }
const code = Place { screen: "code", task: "7" }
const pin = Place { screen: "pin" }

// The actions up to the unjudged launch.
fn Trip.before(self, is_whole: Bool) -> List<Action> {
  launch = Action.launch("0", :icon, none)
  hole: List<Action> = if is_whole { [launch] } else { [] }
  open_home = Action.open(Place { screen: "home" }, none)
  opening: List<Action> = match @hole {
    :first_launch => hole + [open_home]
    :later_launch => [launch, open_home, :background] + hole
  }

  via: Via = if @way_back is :icon { :icon } else { :link(code) }
  opening + [:open(form, @form), :open(code, @code), :background, :launch("0", via, none)]
}

fn Trip.after(self) -> List<Action> {
  goes_on: List<Action> = [:open(Place { screen: "help" }, none), :background]
  match @move {
    :types(count) => [Action.fields(code, count)] + goes_on
    :goes_back_and_types => [Action.close(code), :fields(form, 3)] + goes_on
    :unlocks_and_types => [Action.open(pin, 1), :close(pin), :fields(code, 3)] + goes_on
    :leaves => [:background]
    :crashes => [:launch("1", :icon, none)]
  }
}

// The unjudged launch is on line 0.
fn Trip.found(self, is_whole: Bool, later: [Line]) -> Findings {
  before = @before(is_whole)
  var made = List<Event>()
  for at, action in before + @after() {
    line = at + 1 - before.size
    made.push(Event { time: Moment.epoch() + 10s * line, action, source: Source { file: 0, line } })
  }

  // This leaves out the draft that an arbitrary log begins with.
  for event in events_from(later)[events_from([]).size..] {
    made.push(Event { ..event, time: event.time + 1h })
  }

  replayed(made)
}

// Each return after line 0, with its verdict and what it lost.
fn verdicts(found: Findings) -> List<Text> {
  var listed = List<Text>()
  for id, back in found.returns {
    if back.source.line <= 0 { continue }
    lost = found.losses.filter(loss => loss.stake.return_id == id)
    listed.push("{back} {lost.map(loss => (loss.place, loss.fields, loss.was_seen))}")
  }

  listed
}

test "unless the launch after a gap opens a screen first, later returns are judged as with no gap" (
  trip: Trip,
  later: List<Line>,
) {
  (whole, partial) = (trip.found(true, later), trip.found(false, later))
  expect verdicts(partial) == verdicts(whole)
  expect (partial.visits, partial.deaths) == (whole.visits, whole.deaths)
  expect partial.returns.all(back => back.source.line > 0)
}
