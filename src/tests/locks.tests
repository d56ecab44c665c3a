// A return is judged by what the user gets once they're past an ignored lock, however long that
// takes.
import server/scenarios
import ../events { Action, Event, Place }
import ../findings { Outcome }
import ../main { expect_report }
import ./support/arbitrary { Line, events_from, replayed }
import ./support/cases {
  findings_of, home, killed, login, losses, outcomes, restarted, six_fields, stack_after, typed,
}
import ./support/drawing { Glance, Pause }

test "the settling time and the half second start again after a lock" {
  unlocked = "{killed}; open home; +2900 open pin; close pin"
  expect outcomes("{unlocked}; +3000 open form") == [:right]
  expect outcomes("{unlocked}; +3001 open form") == [home]

  shown = "{killed}; open form; +499 open pin; close pin"
  expect outcomes("{shown}; +499 open login") == [login]
  expect outcomes("{shown}; +500 open login") == [:right]

  empty = "{restarted}; open form 0; +3000 open pin; close pin"
  expect losses("{empty}; +3000 fields form 4") == ""
  expect losses("{empty}; +3001 fields form 4") == "form 4/4"
}

test "a lock ends when another screen opens, but not when another closes" {
  locked = "{killed}; open home; +50 open pin"
  expect outcomes("{locked}; open list; +3001 open form") == [:wrong(Place { screen: "list" })]
  expect outcomes("{locked}; close home; open form") == [:right]
}

test "a lock that comes after everything has settled changes nothing" {
  expect outcomes("{killed}; open home; +3001 open pin; close pin; +5 open form") == [home]
  expect losses("{restarted}; open form 0; +3001 open pin; close pin; +5 fields form 4")
    == "form 4/4"
  expect outcomes("launch 1 icon; open home; +50 open pin; background; launch 1 icon") == [:right]
}

test "a launch that's left at a lock waits, even if the lock goes in the background" {
  left = "{restarted}; open home; +50 open pin; background; close pin"
  expect outcomes(left) == [:unseen]
  expect outcomes("{left}; launch 2 icon; +900 open form") == [:unseen, :right]
  expect outcomes("{left}; launch 2 icon; background") == [:unseen, home]
  expect outcomes("{left}; open other; background; launch 2 icon") == [:unseen]
}

test "a process that ends at a lock leaves the stack as the user left it" {
  died = "{typed}; open code; background; launch 2 icon; open login; +5 close form; +5 open pin"
  back = "{died}; launch 3 icon; open code"
  expect outcomes(back) == [:unseen, :right]
  expect stack_after(back) == "home list form code"
  expect losses("{back}; close code; +5 open form 0") == "form 4/4"
}

test "only the drafts that the user left are at stake, however many launches show nothing" {
  died = "{restarted}; open home; +5 open other 1; +5 open pin; launch 3 icon"
  expect losses("{died}; background; launch 4 icon; open home") == "form 4/4"
}

test "a draft that's left at a lock waits too, though its return has settled" {
  left = "{restarted}; open form 0; +900 open pin; background"
  expect (outcomes(left), losses(left)) == ([:right], "")

  back = each("launch 2 icon; close pin", "launch 3 icon; open form 0")
  expect losses("{left}; {back}; +3000 fields form 4") == ""
  expect findings_of("{left}; {back}; background").losses.map(loss => loss.stake.return_id) == [0]
}

test "a form that's wiped while the user is away from its lock is lost once" {
  wiped = "{restarted}; open form 4; +50 open pin; background; fields form 0; launch 2 icon"
  expect losses("{wiped}; close pin; background; launch 2 icon") == "form 4/4"
}

test "a missing draft's first count means the same after any time at a lock" {
  locked = "{restarted}; +5 open home; +5 background; +5 launch 2 icon; +5 open pin"
  expect losses("{locked}; +{each(5, 6000)} close pin; +900 fields form 3") == ""
  expect losses("{restarted}; +5 open home; +5 background; +900 fields form 3") == "form 1/4"
}

test "finished work isn't lost behind a lock" {
  refilled = "{typed}; submit form; background; launch 2 icon; open form 0; +900 open pin"
  expect losses("{refilled}; close pin; +5 fields form 4; background; launch 3 icon; open form 0")
    == ""

  closed = "{typed}; open code; background; launch 2 icon; open form 4; +900 close form"
  expect losses("{closed}; +5 open pin; background; launch {each(2, 3)} icon; open home") == ""
}

test "a link to something else still isn't judged if the user leaves at its lock" {
  left = "{typed}; background; launch 1 link offer; +50 open pin; background"
  expect outcomes("{left}; launch 1 icon; close pin; +30 open offer") == [:elsewhere]

  // The link is gone with its process.
  expect losses("{left}; launch 2 icon; open form 0") == "form 4/4"
}

test "an app that goes home after the PIN is reported" with scenarios {
  phones: List<List<Text>> = [
    [
      "{six_fields}; +5000 background",
      "+5000 launch 2 recents; +400 open form#a 6; +50 open pin; +6000 close pin",
      "+30 close form; +30 open home; +5000 background",
    ],
  ]

  expect_report("--ignore pin", phones, """
    1 device, 1 process death inferred
    Returns: 0 to the right screen, 1 to the wrong one
    Lost: 6 fields in 1 draft (1 presumed lost, since the screen never came back)

    #  Screen  Fields lost  Drafts lost  Wrong screen  Returns  Visits  Devices
    1  form              6            1             1        1       1        1

    #1 form
      1. Open home > form.
      2. Fill in 6 fields.
      3. Send the app to the background, and kill its process.
      4. Return from recent apps.
      Expected: form with 6 fields filled in
      Actual:   it opens on home, and form is gone
      State:    never saved
      Seen:     on a after 5s away, at -:6

    """)
}

test "an app that restores the form or its fields after the PIN isn't reported" with scenarios {
  phones: List<List<Text>> = [
    [
      "{six_fields}; +5000 background",
      "+5000 launch 2 recents; +400 open home; +50 open pin; +6000 close pin",
      "+30 open form#a 6; +5000 background",
    ],
    [
      "{six_fields}; +5000 background",
      "+5000 launch 2 recents; +400 open form#a 0; +900 open pin; +6000 close pin",
      "+2500 fields form 6; +5000 background",
    ],
  ]

  expect_report("--ignore pin", phones, """
    2 devices, 2 process deaths inferred
    Returns: 2 to the right screen, 0 to the wrong one
    Lost: 0 fields in 0 drafts

    No task was seen to come back on the wrong screen or lose its draft.

    """)
}

test "a launch that's left at the PIN isn't judged, and the next one is" with scenarios {
  phones: List<List<Text>> = [
    [
      "{six_fields}; +5000 background",
      "+5000 launch 2 recents; +400 open home; +50 open pin; +5000 background",
      "+5000 launch 2 icon; +4000 close pin; +30 open form#a 6; +5000 background",
    ],
  ]

  expect_report("--ignore pin", phones, """
    1 device, 1 process death inferred
    Returns: 1 to the right screen, 0 to the wrong one, 1 not judged
    Lost: 0 fields in 0 drafts

    No task was seen to come back on the wrong screen or lose its draft.

    """)
}

// Drawn trips, and then any events at all.

type View = home | empty_form | whole_form

// One launch, up to the moment when the user gets past the lock or leaves.
data Attempt { is_killed: Bool, beneath: View?, lock_after: Glance, time_on_lock: Pause }

fn View.script(self) -> Text {
  match self {
    :home => "close form; +0 open home"
    :empty_form => "open form#7 0"
    :whole_form => "open form#7 4"
  }
}

fn script_of(attempts: [Attempt]) -> Text {
  var script = "launch 0 icon; open home; open form#7 4; +0", process = 0
  for attempt in attempts {
    if attempt.is_killed { process += 1 }
    script.add(" background; launch {process} icon")
    if attempt.beneath is some(view) { script.add("; +0 {view.script()}") }
    script.add("; +{attempt.lock_after} open pin; +{attempt.time_on_lock}")
  }

  script
}

test "only what's shown after the lock is judged" (
  given_up: List<Attempt>,
  last: Attempt,
  shown: View,
  delay: Glance,
) {
  script = "{script_of(given_up + [last])} close pin; +{delay} {shown.script()}"
  found = findings_of(script)
  verdict: Outcome = if shown is :home { :wrong(Place { screen: "home" }) } else { :right }
  expect found.returns.map(back => back.outcome) == given_up.map(_ => Outcome.unseen) + [verdict]
  expect found.losses.map(loss => (loss.stake.return_id, Int(loss.fields)))
    == if shown is :whole_form { [] } else { [(given_up.size, 4)] }
  expect found.visits.get("form") == 1
}

test "if the user never gets past the lock, nothing is judged" (attempts: List<Attempt>) {
  end = each("background", "quit", "save pin 0")
  found = findings_of("{script_of(attempts)} {end}")
  expect found.losses.is_empty()
  expect found.returns.map(back => back.outcome) == attempts.map(_ => Outcome.unseen)
}

test "whatever the app does before, beneath and after the lock, its length changes nothing" (
  earlier: List<Line>,
  at_launch: List<Line>,
  beneath: List<Line>,
  later: List<Line>,
  is_killed: Bool,
  pauses: (Pause, Pause),
) {
  made = events_from(earlier + at_launch + beneath + later)
  launched = events_from(earlier).size
  locked = events_from(earlier + at_launch).size
  unlocked = events_from(earlier + at_launch + beneath).size
  (start, pin) = (made[launched - 1], Place { screen: "pin" })

  var actions: List<Action> = [:launch("last", :icon, none), :open(Place { screen: "form" }, 3)]
  actions += [:background, :launch(if is_killed { "next" } else { "last" }, :icon, none)]
  actions += made[launched..locked]
    .map(event => event.action)
    .filter(action => action is :open(_, _) | :close(_) | :fields(_, _) | :rotate)
  actions.push(:open(pin, none))

  // The lock stays up through these.
  hidden = made[locked..unlocked]
    .map(event => event.action)
    .filter(action => action is :close(_) | :fields(_, _) | :rotate and action != :close(pin))

  verdicts = [(0, 0), pauses].map(((first, second)) => {
    midway = start.time + Duration.from_ms(first)
    end = midway + Duration.from_ms(second)
    log = made[..launched]
      + actions.map(action => Event { ..start, action })
      + hidden.map(action => Event { ..start, time: midway, action })
      + [Event { ..start, time: end, action: :close(pin) }]
      + made[unlocked..].map(event => Event {
        ..event,
        time: end + (event.time - made[unlocked - 1].time),
      })

    found = replayed(log)
    (found.returns.map(back => (back.outcome, back.rotation)), found.losses, found.visits)
  })

  expect verdicts[0] == verdicts[1]
}
