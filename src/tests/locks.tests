// A return is judged by what the user gets once they're past an ignored lock, however long that
// takes.
import ../events { Action, Event, Place }
import ../findings { Outcome }
import ./support/arbitrary { Line, events_from, replayed }
import ./support/cases { findings_of }
import ./support/drawing { Glance, Pause }

type View = home | empty_form | whole_form

// One launch, up to the moment when the user gets past the lock or leaves.
data Attempt { is_killed: Bool, beneath: View?, lock_after: Glance, time_on_lock: Pause }

fn View.script(self) -> Text {
  match self {
    :home => "close form; +0 open home"
    :empty_form => "open form#7 0"
    :whole_form => "open form#7 4"
  }
}

fn script_of(attempts: [Attempt]) -> Text {
  var script = "launch 0 icon; open home; open form#7 4; +0", process = 0
  for attempt in attempts {
    if attempt.is_killed { process += 1 }
    script.add(" background; launch {process} icon")
    if attempt.beneath is some(view) { script.add("; +0 {view.script()}") }
    script.add("; +{attempt.lock_after} open pin; +{attempt.time_on_lock}")
  }

  script
}

test "only what's shown after the lock is judged" (
  given_up: List<Attempt>,
  last: Attempt,
  shown: View,
  delay: Glance,
) {
  script = "{script_of(given_up + [last])} close pin; +{delay} {shown.script()}"
  found = findings_of(script)
  verdict: Outcome = if shown is :home { :wrong(Place { screen: "home" }) } else { :right }
  expect found.returns.map(back => back.outcome) == given_up.map(_ => Outcome.unseen) + [verdict]
  expect found.losses.map(loss => (loss.stake.return_id, Int(loss.fields)))
    == if shown is :whole_form { [] } else { [(given_up.size, 4)] }
  expect found.visits.get("form") == 1
}

test "if the user never gets past the lock, nothing is judged" (attempts: List<Attempt>) {
  end = each("background", "quit", "save pin 0")
  found = findings_of("{script_of(attempts)} {end}")
  expect found.losses.is_empty()
  expect found.returns.map(back => back.outcome) == attempts.map(_ => Outcome.unseen)
}

test "whatever the app does before, beneath and after the lock, its length changes nothing" (
  earlier: List<Line>,
  at_launch: List<Line>,
  beneath: List<Line>,
  later: List<Line>,
  is_killed: Bool,
  pauses: (Pause, Pause),
) {
  made = events_from(earlier + at_launch + beneath + later)
  launched = events_from(earlier).size
  locked = events_from(earlier + at_launch).size
  unlocked = events_from(earlier + at_launch + beneath).size
  (start, pin) = (made[launched - 1], Place { screen: "pin" })

  var actions: List<Action> = [:launch("last", :icon, none), :open(Place { screen: "form" }, 3)]
  actions += [:background, :launch(if is_killed { "next" } else { "last" }, :icon, none)]
  actions += made[launched..locked]
    .map(event => event.action)
    .filter(action => action is :open(_, _) | :close(_) | :fields(_, _) | :rotate)
  actions.push(:open(pin, none))

  // The lock stays up through these.
  hidden = made[locked..unlocked]
    .map(event => event.action)
    .filter(action => action is :close(_) | :fields(_, _) | :rotate and action != :close(pin))

  verdicts = [(0, 0), pauses].map(((first, second)) => {
    midway = start.time + Duration.from_ms(first)
    end = midway + Duration.from_ms(second)
    log = made[..launched]
      + actions.map(action => Event { ..start, action })
      + hidden.map(action => Event { ..start, time: midway, action })
      + [Event { ..start, time: end, action: :close(pin) }]
      + made[unlocked..].map(event => Event {
        ..event,
        time: end + (event.time - made[unlocked - 1].time),
      })

    found = replayed(log)
    (found.returns.map(back => (back.outcome, back.rotation)), found.losses, found.visits)
  })

  expect verdicts[0] == verdicts[1]
}
