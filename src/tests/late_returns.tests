// Which returns come after too long away, and what a limit may change for any events at all.
import ../events { Event }
import ../ranking { Totals }
import ./support/arbitrary { Line, events_from, failures, replayed, tally }
import ./support/cases { findings_of }

const limit = 30m
const idle = "launch 1 icon; open home; open help"
const typed = "launch 1 icon; open home; open form#a 4"
const next_day = "+86400000"

// Whether the log's last return is late.
fn is_late(script: Str) -> Bool {
  returns = findings_of(script).returns
  returns[returns.size - 1].is_late(limit)
}

test "a return is late after more than the limit, whether or not the process died" {
  process = each(1, 2)
  expect is_late("{idle}; background; +1800001 launch {process} icon; open home")
  expect not is_late("{idle}; background; +1800000 launch {process} icon; open home")
  expect not is_late("{idle}; {next_day} background; launch {process} icon; open home")
}

test "nothing that's logged in the background shortens the time away" {
  line = each("background", "rotate; +10 close help; +10 open help", "save help 0")
  expect is_late("{idle}; background; {next_day} {line}; launch 2 icon; open home")
}

test "a return after a crash isn't late" {
  expect not is_late("{idle}; {next_day} launch 2 icon; open home")
  expect not is_late("{idle}; launch 2 icon; background; {next_day} launch 3 icon; open home")
  expect not is_late("{idle}; background; launch 2 icon; {next_day} launch 3 icon; open home")
}

test "nor is one to an unfinished draft, wherever it is and whatever the app has done to it" {
  left = each(
    "background",
    "open code#b; background",
    "open code#b 1; submit code; background",
    "submit form; fields form 5; background",
    "background; fields form 0",
    "background; rotate; +10 close form",
    "background; rotate; +10 close form; +10 open form#a 0",
    "open code#b; background; launch 3 icon; open code#b; background",
    "background; launch 1 link news; open news; background",
  )

  expect not is_late("{typed}; {left}; {next_day} launch {each(1, 2)} icon; open home")
}

test "a draft that's finished, emptied, missing or excused doesn't keep a return from being late" {
  left = each(
    "submit form; open receipt; background",
    "discard form; open help#b; background",
    "close form; background",
    "background; close form",
    "open help#b; background; submit form",
    "fields form 0; background",
    "background; launch 3 icon; open form#a 0; +100 background",
    "background; launch 3 icon; open home; background",
    "background; launch 3 link news; open news; background",
  )

  expect is_late("{typed}; {left}; {next_day} launch 2 icon; open home")
}

test "a launch that takes over from another adds up the times in the background" {
  stall = each("", "open pin;", "open help; +50 open pin;")
  for (first, in_front, second, is_too_long) in [
    (86_400_000, 5000, 5000, true),
    (5000, 5000, 86_400_000, true),
    (900_000, 5000, 900_001, true),
    (900_000, 5000, 900_000, false),
    (5000, 86_400_000, 5000, false),
  ] {
    stalled = "{idle}; background; +{first} launch 2 icon; {stall} +{in_front} background"
    expect is_late("{stalled}; +{second} launch 2 icon; close pin; +30 open home") == is_too_long
  }
}

test "it isn't late if a draft was open at either launch" {
  again = "background; {next_day} launch 3 icon; open home"
  expect not is_late("{typed}; background; launch 2 icon; open pin; {again}")
  expect not is_late("{idle}; background; launch 2 icon; fields help 2; {again}")
}

test "a crash at startup doesn't undo a long absence" {
  expect is_late("{idle}; background; {next_day} launch 2 icon; launch 3 icon; open home")
}

// Arbitrary events are at most ten seconds apart, so these are on either side of many absences.
const short_limits = [1ms, 100ms, 10s]

// An arbitrary log begins with a draft, which an idle one leaves out.
fn absences_from(lines: [Line], is_idle: Bool) -> List<Event> {
  var made = events_from(lines)
  if is_idle { made[2].action = :open(arbitrary.places[1], none) }

  // A whole return comes all at once, so give each `background` some time away.
  var delay = 0s
  for edit event in made {
    event.time = event.time + delay
    if event.action is :background { delay = delay + 100ms }
  }

  made
}

test "a limit only moves right and wrong returns, and changes no other total" (
  lines: List<Line>,
  is_idle: Bool,
) {
  made = absences_from(lines, is_idle)
  (all, limited) = (tally(made).totals, tally(made, max_away: each(short_limits)).totals)
  expect limited == Totals {
    ..all,
    right_screen: limited.right_screen,
    wrong_screen: limited.wrong_screen,
    too_long_away: all.right_screen
      + all.wrong_screen
      - limited.right_screen
      - limited.wrong_screen,
  }
}

test "a limit hides no loss and no failure within it, and a late return gives no reproduction" (
  lines: List<Line>,
  is_idle: Bool,
) {
  (made, max_away) = (absences_from(lines, is_idle), each(short_limits))
  (all, kept) = (failures(tally(made)), failures(tally(made, max_away: max_away)))
  expect kept.all(incident => all.has(incident) and not incident.back.is_late(max_away))
  for incident in all {
    back = incident.back
    has_lost_work = all.any(other => other.back == back and other.loss is not none)
    if has_lost_work or back.away <= max_away or back.absence is :crashed {
      expect kept.has(incident)
    }
  }
}

test "a limit that no absence is over changes nothing on any screen" (
  lines: List<Line>,
  is_idle: Bool,
) {
  made = absences_from(lines, is_idle)
  longest = replayed(made).returns.map(back => back.away).max() else return
  expect tally(made, max_away: longest).screens == tally(made).screens
}
