// Work that's submitted or discarded is never lost, and finishing it never hides another task's
// loss.
import server/scenarios
import ../events { Event, Place }
import ../findings { Outcome }
import ../main { expect_report }
import ./support/arbitrary { Line, events_from, replayed }
import ./support/cases {
  continued, drafts_after, findings_of, home, killed, losses, on_code, outcomes, restarted,
  six_fields, start, typed,
}
import ./support/drawing { WholeOrEmpty, losses_on, open_line, place_at, process_after }

test "finishing a task finishes all of its steps, and no other task's" {
  end = each("submit", "discard")
  expect drafts_after("open one 3; open two 2") == [3, 2]
  expect drafts_after("open one 3; open two 2; {end} two") == [0, 0]
  expect drafts_after("open one 3; open two 2; close two; {end} two") == [0]
  expect drafts_after("open one#a 3; open two#a 2; {end} two") == [0, 0]
  expect drafts_after("open one#a 3; open two#b 2; {end} two") == [3, 0]
  expect drafts_after("open one#a 3; open pin; {end} pin") == [3]
  expect drafts_after("open one#a 3; open pin; {end} pin#a") == [0]
}

test "a finished task needn't come back" {
  end = each("submit form", "discard form")
  expect outcomes("{start}; {end}; background; launch 2 icon; open home") == []
  expect outcomes("{start}; background; {end}; launch 2 icon; open home") == []
  expect outcomes("{killed}; open home; +50 {end}") == [:finished]
  expect outcomes("{killed}; open form; +50 {end}; +5 open home") == [:right]
}

test "the draft beneath a finished screen still has to come back" {
  left = "launch 1 icon; open form#a 3; open code#b 1; submit code; background; launch 2 icon"
  expect outcomes("{left}; open form#a") == [:right]
  expect outcomes("{left}; open code#b") == [:right]
  expect outcomes("{left}; open home") == [home]
}

test "a return is judged until its last draft is finished too" {
  left = "launch 1 icon; open home; open form#a 3; open code#b; background; launch 2 icon"
  sent = "+50 submit code#b"
  expect outcomes("{left}; open home; {sent}") == [home]
  expect outcomes("{left}; open home; {sent}; +50 submit form#a") == [:finished]
  expect outcomes("{left}; open form#a; {sent}; +50 submit form#a; +5 open home") == [:right]
  expect outcomes("{left}; open form#a; +900 close form; +5 open home; {sent}") == [:finished]
  expect outcomes("{left}; {sent}; background; launch 3 icon; open form#a") == [:unseen, :right]
}

test "a return is still judged after finishing a linked draft, or a screen that was finished already" {
  two = "launch 1 icon; open home; open one#a 3; open two#b 2; open code#c"
  linked = "{two}; background; launch 2 link two#b; open home; +50 discard two#b"
  expect (outcomes(linked), losses(linked)) == ([home], "one#a 3/3")

  again = "{two}; submit code; background; launch 2 icon; open home; +50 submit code#c"
  expect (outcomes(again), losses(again)) == ([home], "one#a 3/3, two#b 2/2")
}

test "finished work isn't lost" {
  end = each("submit form", "discard form", "close form", "quit")
  expect losses("{typed}; {end}; background; launch 2 icon; open form 0") == ""
  expect losses("{typed}; background; {end}; launch 2 icon; open form 0") == ""
  expect losses("{restarted}; open form; {end}; open form 0") == ""
}

test "finished fields aren't new work when a screen that was rebuilt with no count logs them" {
  launch = each("icon", "link offer")
  rebuilt = "{typed}; submit form; background; launch 2 {launch}; open form; fields form 4"
  expect losses("{rebuilt}; background; launch 3 icon; open form 0") == ""
  expect losses("{rebuilt}; fields form 5; background; launch 3 icon; open form 0") == "form 1/1"
}

test "a finished task's fields aren't new work when its screen is opened again" {
  end = each("submit form", "discard form")
  away = each("close form", "quit; launch 2 icon", "background; launch 2 icon; open login#9")
  refill = each("open form#7 4", "open form#7 0; +200 fields form 4")
  again = "launch 1 icon; open home; open form#7 4; {end}; {away}; {refill}"
  lost = "background; launch 3 icon; open form#7 0"
  expect losses("{again}; {lost}") == ""
  expect losses("{again}; fields form 5; {lost}") == "form#7 1/1"
}

test "a new draft that's begun just after the form was cleared can be lost" {
  again = "{typed}; discard form; +5 fields form 0; +2000 fields form 1; fields form 3"
  expect losses("{again}; background; launch 2 icon; open form 0") == "form 2/2"
}

test "if finished and new fields are mixed, the finished ones are taken to have gone first" {
  mixed = "{typed}; submit form; fields form 6; background; launch 2 icon"
  expect losses("{mixed}; open form 2") == ""
  expect losses("{mixed}; open form 1") == "form 1/2"
}

test "a form that's emptied as it's finished isn't lost" {
  end = each("submit form", "discard form")
  expect losses("{continued}; +900 fields form 0; +5 {end}") == ""
  expect losses("{continued}; +2999 fields form 0; +5 {end}") == ""
  expect losses("{restarted}; open form; fields form 0; +5 {end}") == ""
  expect losses("{typed}; background; fields form 0; +5 {end}; launch 1 icon") == ""
}

test "a form that's emptied and then finished isn't lost, even if it closes or is left in between" {
  end = each("submit form", "discard form")
  between = each("close form", "open home", "quit", "background; +5 launch 2 icon")
  emptied = "{restarted}; open form; fields form 0; +5 {between}"
  expect losses("{emptied}; +2000 {end}") == ""
  expect losses("{emptied}; +3000 {end}") == "form 4/4"
}

test "finishing another task doesn't cancel a loss" {
  emptied = "launch 1 icon; open one#a 3; background; launch 2 icon; open one#a 0; +900 close one"
  expect losses("{emptied}; +5 submit one#b") == "one#a 3/3"
}

test "the saved state of finished work isn't taken for a new draft's" {
  sent = "{typed}; save form 4; submit form"
  lost = "background; launch 2 icon; open form 0"
  expect findings_of("{sent}; fields form 0; fields form 3; {lost}").losses[0].stake.saved is none
  expect findings_of(
    "{sent}; fields form 5; save form 5; fields form 7; {lost}"
  ).losses[0].stake.saved == 1
}

test "sending a code or signing in just after a wrong return doesn't hide the form's loss"
    with scenarios {
  phones: List<List<Text>> = [
    [
      "{on_code}; +5000 background",
      "+5000 launch 2 recents; +100 open home; +1000 submit code#b; +5000 open form#a 0",
      "+5000 background",
    ],
    [
      "{on_code}; +5000 background",
      "+5000 launch 2 recents; +100 open home; +1000 submit code#b; +100 open form#a 6",
      "+5000 background",
    ],
    [
      "{six_fields}; +5000 open help; +5000 background",
      "+6000 launch 2 recents; +100 open login#s; +1000 submit login#s; +50 close login",
      "+50 open home; +5000 open form#a 0; +5000 background",
    ],
  ]

  expect_report("", phones, """
    3 devices, 3 process deaths inferred
    Returns: 1 to the right screen, 2 to the wrong one
    Lost: 12 fields in 2 drafts

    #  Screen  Fields lost  Drafts lost  Wrong screen  Returns  Visits  Devices
    1  form             12            2             0        3       5        2
    2  code              0            0             1        2       2        1
    3  help              0            0             1        1       1        1

    #1 form
      1. Open home > form.
      2. Fill in 6 fields.
      3. Go on to code.
      4. Send the app to the background, and kill its process.
      5. Return from recent apps.
      6. Open form again.
      Expected: form with 6 fields filled in
      Actual:   it opens on home, and form is empty
      State:    never saved
      Seen:     on a after 5s away, at -:7

    #2 code
      1. Open home > form > code.
      2. Send the app to the background, and kill its process.
      3. Return from recent apps.
      Expected: code
      Actual:   it opens on home
      Seen:     on a after 5s away, at -:7

    #3 help
      1. Open home > form > help.
      2. Send the app to the background, and kill its process.
      3. Return from recent apps.
      Expected: help
      Actual:   it opens on home
      Seen:     on c after 6s away, at -:29

    """)
}

// Drawn trips, in which a task ends just after a return.

type Depth = Int where 0 <= it <= 4
type Delay = Int where 0 <= it <= 3000       // in milliseconds
type ShortGlance = Int where 0 <= it <= 200  // so that two take under half a second

// With fewer counts to draw from, more forms have no draft, so the top draft is often lower down.
type SmallForm = WholeOrEmpty where it.had <= 2

// How the top screen's task ends.
table Ending | line: Text {
  submit     | "submit code#4"
  discard    | "discard code"
  sign_in    | "submit login#s"  // The top screen has no task.
}

// When it ends.
type Timing = before_any_screen | on_top_screen(ShortGlance) | after_landing(Delay)

// Home is at depth 0, with three forms above it and then the top screen. Each has its own task.
data Trip { forms: [SmallForm; 3], is_killed: Bool, ending: Ending, timing: Timing, landing: Depth }

const top = 4

fn Trip.place(self, depth: Int) -> Place {
  if depth < top { return place_at(depth) }
  Place { screen: "code", task: if @ending is :sign_in { none } else { "4" } }
}

fn Trip.reopen(self, depth: Int) -> Text {
  open_line(@place(depth), @forms.get(depth - 1)?.comes_back_with() else 0)
}

fn Trip.script(self) -> Text {
  var lines: List<Text> = ["launch 1 icon", @reopen(0)]
  for at, form in @forms { lines.push(open_line(@place(at + 1), form.had)) }
  lines += [@reopen(top), "background", "launch {process_after(@is_killed)} recents"]

  (end, land) = (@ending.line, @reopen(@landing))
  lines.push(match @timing {
    :before_any_screen => "+50 {end}; +50 {land}"
    :on_top_screen(delay) => "+50 {@reopen(top)}; +{delay} {end}; +{delay} {land}"
    // In a process that survived, the settling time runs from the launch.
    :after_landing(delay) => "+0 {land}; +{delay} {end}"
  })

  // The user backs out as far as home, and never looks for the forms that the app left out.
  for depth in reverse 1..=@landing {
    lines.push("close {@place(depth).label()}; +5 {@reopen(depth - 1)}")
  }

  lines.join("; ")
}

test "once the top screen is finished, the top draft decides the return, and every draft is checked" (
  trip: Trip,
) {
  top_draft = 1 + (trip.forms.find_last_where(form => form.had > 0) else return)
  found = findings_of(trip.script())

  [back] = found.returns else panic("not one return")
  verdict: Outcome = if trip.landing >= top_draft {
    :right
  } else {
    :wrong(back.path[trip.landing])
  }

  expect (back.expected(), back.outcome) == ("code", verdict)

  for at, form in trip.forms {
    is_lost = form.had > 0 and (form.comes_back_empty or at + 1 > trip.landing)
    expect losses_on(trip.place(at + 1), found) == if is_lost { [Int(form.had)] } else { [] }
  }
}

// Any events at all.

test "if every count is submitted at once, nothing is lost" (lines: List<Line>) {
  var made = List<Event>()
  for event in events_from(lines) {
    made.push(event)
    if event.action is :open(place, _) | :fields(place, _) {
      made.push(Event { ..event, action: :submit(place) })
    }
  }

  expect replayed(made).losses.is_empty()
}

test "a finished task loses nothing more, wherever the user goes, unless they type in it" (
  earlier: List<Line>,
  later: List<Line>,
  is_submitted: Bool,
) {
  cut = events_from(earlier).size
  made = events_from(earlier + later)
  form = Place { screen: "form", task: "7" }
  end = Event { ..made[cut - 1], action: if is_submitted { :submit(form) } else { :discard(form) } }
  finished = made[..cut] + [end]
  untyped = made[cut..].filter(
    event => not (event.action is :fields(place, _) and place.may_share_task(form))
  )

  expect replayed(finished + untyped).losses.count(loss => loss.place.task == form.task)
    == replayed(finished).losses.count(loss => loss.place.task == form.task)
}
