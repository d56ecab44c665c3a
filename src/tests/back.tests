// What the user leaves by Back after a wrong return is theirs to leave, whether the app logs its
// `close` before or after the next screen's `open`.
import server/scenarios
import ../events { Action, Event, Place }
import ../main { expect_report }
import ./support/arbitrary { Line, events_from, replayed }
import ./support/cases { findings_of, losses, on_code, typed }
import ./support/drawing { Form, Glance, form_at, open_line, process_after }

test "backing out of a restored step discards it, even on the wrong screen" {
  wrong = "{typed}; open code; background; launch 2 icon; open form"
  expect losses("{wrong}; +900 close form; +5 open list") == ""
}

test "backing out of a restored step just after a rotation discards it" {
  wrong = "{typed}; open code; background; launch 2 icon; open form 4"
  rebuild = each("", "; +5 open form 4", "; +5 close form; +5 open form 4")
  expect losses("{wrong}; +1000 rotate{rebuild}; +1500 close form; +5 open list") == ""
}

const on_step = "{typed}; open code; background; launch 2 icon; open form 4"

test "Back may log the next screen's open first, after half a second with no rotation" {
  next = each("open list", "open menu")
  expect losses("{on_step}; +500 {next}; +20 close form") == ""
  expect losses("{on_step}; +499 {next}; +20 close form") == "form 4/4"
  expect losses("{on_step}; +900 rotate; +500 {next}; +20 close form") == ""
  expect losses("{on_step}; +900 rotate; +499 {next}; +20 close form") == "form 4/4"
  expect losses("{on_step}; +500 {next}; +5 open form 4; +5 close form; +5 open list") == "form 4/4"
}

test "a step that never closes has still gone missing, and is checked afresh if it turns up" {
  expect losses("{on_step}; +500 open list") == "form 4/4"
  expect losses("{on_step}; +500 open list; open form 3") == "form 1/4"
  expect losses("{on_step}; +500 open list; fields form 1") == "form 3/4"
}

test "a form that survived is checked if Back uncovers it just as a wrong return settles" {
  wrong = "{typed}; open help; open code; background; launch 1 icon; +0 open help"
  expect losses("{wrong}; +{each(2000, 2999, 4000)} close help; +5 open form 0") == "form 4/4"
}

test "a form that's left by Back isn't lost, even if home opens before it closes" with scenarios {
  phones: List<List<Text>> = [
    [
      "{on_code}; +5000 background",
      "+5000 launch 2 recents; +100 open form#a 6; +500 open home; +20 close form",
      "+5000 background",
    ],
    [
      "{on_code}; +5000 background",
      "+6000 launch 2 recents; +100 open form#a 6; +499 open home; +0 close form",
      "+5000 background",
    ],
  ]

  expect_report("", phones, """
    2 devices, 2 process deaths inferred
    Returns: 0 to the right screen, 2 to the wrong one
    Lost: 6 fields in 1 draft (1 presumed lost, since the screen never came back)

    #  Screen  Fields lost  Drafts lost  Wrong screen  Returns  Visits  Devices
    1  form              6            1             0        2       2        1
    2  code              0            0             2        2       2        2

    #1 form
      1. Open home > form.
      2. Fill in 6 fields.
      3. Go on to code.
      4. Send the app to the background, and kill its process.
      5. Return from recent apps.
      Expected: form with 6 fields filled in
      Actual:   it opens on home, and form is gone
      State:    never saved
      Seen:     on b after 6s away, at -:18

    #2 code
      1. Open home > form > code.
      2. Send the app to the background, and kill its process.
      3. Return from recent apps.
      Expected: code
      Actual:   it opens on home
      Seen:     on a after 5s away, at -:7

    """)
}

// Drawn trips, and then any events at all.

type Depth = Int where 0 <= it <= 2
type Stay = Int where 500 <= it <= 3500  // in milliseconds

// `closes_after` is the time from the next screen's `open`, or none if the `close` comes first.
data Stop { form: Form, stay: Stay, closes_after: Glance? }

// The user leaves a code screen over three forms, comes back to one of those, and backs out.
data Trip {
  stops: [Stop; 3],
  // They're one screen, open for three tasks, and only an `open` says which.
  are_twins: Bool,
  is_killed: Bool,
  landing: Depth,
  // The last Back leads to a screen that wasn't open before.
  ends_on_menu: Bool,
}

fn Trip.place(self, at: Int) -> Place { form_at(at, @are_twins) }

fn Trip.reopen(self, at: Int) -> Text { open_line(@place(at), @stops[at].form.comes_back_with) }

fn Trip.script(self) -> Text {
  var script = "launch 1 icon; open home"
  for at, stop in @stops { script.add("; {open_line(@place(at), stop.form.had)}") }
  script.add("; open code#c; background; launch {process_after(@is_killed)} recents")
  script.add("; +50 {@reopen(@landing)}")
  for at in reverse 0..=@landing {
    (stop, place) = (@stops[at], @place(at))
    next = if at > 0 { @reopen(at - 1) } else if @ends_on_menu { "open menu" } else { "open home" }
    script += match stop.closes_after {
      none => "; +{stop.stay} close {place.screen}; +5 {next}"
      // Once the return has settled, a line with no task is about the top visit.
      some(delay) => "; +{stop.stay} {next}; +{delay} close {place.label()}"
    }
  }

  script
}

test "a form that the user saw and left only loses the fields that it came back without" (
  trip: Trip,
) {
  found = findings_of(trip.script())
  for at, stop in trip.stops {
    was_seen = at <= trip.landing
    fields = stop.form.had - if was_seen { stop.form.comes_back_with } else { 0 }
    expect found.losses
        .filter(loss => loss.place == trip.place(at))
        .map(loss => (Int(loss.fields), loss.was_seen))
      == if fields > 0 { [(fields, was_seen)] } else { [] }
  }
}

test "a screen that the user has looked at and backed out of never goes missing" (
  lines: List<Line>,
  tears_down: List<Bool>,
  closes_first: Bool,
) {
  place = each(arbitrary.places[..5])
  var made = events_from(lines)
  last = made[made.size - 1]

  // The user does something each second, so the return is still settling when they leave.
  var seconds: List<List<Action>> = [
    [:background, :launch("last", :icon, none), :open(place, none)],
  ]
  for closes in tears_down {
    seconds.push(if closes { [:rotate, :close(place), :open(place, none)] } else { [:rotate] })
  }

  back: List<Action> = [:close(place), :open(Place { screen: "menu" }, none)]
  seconds.push(if closes_first { back } else { back.reversed() })
  for second, actions in seconds {
    for action in actions {
      made.push(Event { ..last, time: last.time + 1s * second, action })
    }
  }

  expect replayed(made).losses.all(loss => loss.place != place or loss.was_seen)
}
