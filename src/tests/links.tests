// A link may name any screen in the stack. The user's own work is judged, and nothing else is.
import server/scenarios
import ../events { Place, Via }
import ../findings { Outcome }
import ../main { expect_report }
import ../ranking { Tally }
import ../reproduction
import ./support/arbitrary { Line, events_from, replayed }
import ./support/cases { findings_of, home, losses, outcomes, restarted, six_fields, start, typed }
import ./support/drawing { WholeOrEmpty, form_at, open_line, process_after }

test "a link to something else isn't a failed restoration" {
  process = each(1, 2)
  launch = each("link", "link offer", "link home", "link form#9", "icon; +50 launch {process} link")
  expect outcomes("{start}; background; launch {process} {launch}; +50 open home") == [:elsewhere]
}

test "a link to a buried visit of the top screen is only judged if that visit holds a draft" {
  linked = "open item#2 2; background; launch 2 link item#1; open item#1 0"
  expect outcomes("launch 1 icon; open item#1 0; {linked}") == [:elsewhere]
  expect losses("launch 1 icon; open item#1 0; {linked}") == ""
  expect outcomes("launch 1 icon; open item#1 3; {linked}") == [:right]
  expect losses("launch 1 icon; open item#1 3; {linked}") == "item#1 3/3"
}

test "a link to the interrupted screen is a return like any other" {
  expect outcomes("{start}; background; launch 2 link form; open form") == [:right]
  expect outcomes("{start}; background; launch 2 link form; open home") == [home]
}

test "a link that's delivered late isn't blamed for a form that was shown before it" {
  shown = "{typed}; open code; background; launch 2 icon; open form 0; +900 close form"
  expect losses(shown) == "form 4/4"
  expect outcomes("{shown}; +50 launch 2 link offer") == [:elsewhere]
  expect losses("{shown}; +50 launch 2 link offer") == ""
}

test "a link doesn't undo the loss that an earlier return was seen to cause" {
  expect losses("{restarted}; open form 0; +900 background; +5 launch 2 link offer") == "form 4/4"
}

test "a draft isn't lost to a link, or to the return after it" {
  linked = "{typed}; open code; background; launch 2 link offer; open code"
  expect losses("{linked}; close code; +5 open form 0") == ""
  expect losses("{linked}; background; launch 3 icon; open code; close code; +5 open form 0") == ""

  // The form was wiped, but the user saw no screen until the link.
  wiped = "{typed}; background; fields form 0; launch 2 icon"
  expect losses("{wiped}; launch 3 link offer; open offer") == ""
}

test "a link excuses a draft while the return from its death is settling, and not after" {
  back = "{typed}; open code; background; launch 2 icon; open code"
  emptied = "launch 2 link offer; close code; +5 open form 0"
  expect losses("{back}; +499 {emptied}") == ""
  expect losses("{back}; +500 {emptied}") == "form 4/4"
  expect losses("{back}; +5 open pin; {emptied}") == ""
}

test "a link still excuses a draft that has been through no death, or has been seen since" {
  survived = "{typed}; open code; background; launch 1 icon"
  expect losses("{survived}; launch 1 link offer; close code; +5 open form 0") == ""
  expect losses("{restarted}; open form 0; +900 launch 2 link offer") == ""
}

const buried = "launch 1 icon; open home; open form#a 4; open help#h; open code#b 2"

test "a link to a buried screen is only judged for an unfinished draft of the same task" {
  expect outcomes("{buried}; background; launch 2 link form; open home") == [:elsewhere]
  expect outcomes("{buried}; submit form; background; launch 2 link form#a; open home")
    == [:elsewhere]
  expect outcomes("{buried}; background; launch 2 link form#a; open help#h")
    == [:wrong(Place { screen: "help", task: "h" })]
}

test "a linked draft is still expected if the screen above it is discarded" {
  linked = "{buried}; background; launch 2 link form#a; open home"
  expect outcomes("{linked}; +5 discard code#b") == [home]
  expect outcomes("{linked}; +5 discard form#a") == [:finished]
}

test "a link to a buried draft is judged behind a lock, and when the user comes back to that" {
  left = "{buried}; background; launch 2 link form#a; open form#a 0; +50 open pin; background"
  back = "{left}; launch 2 {each("icon", "link form#a")}; close pin"
  expect (outcomes(back), losses(back)) == ([:unseen, :right], "form#a 4/4")
}

test "a link to a buried draft that comes while the app is in front doesn't excuse it" {
  back = "{buried}; background; launch 2 icon; open code#b 2"
  expect losses("{back}; launch 2 link form#a; +50 open form#a 0") == "form#a 4/4"
}

test "a link to the form beneath the code screen is judged" with scenarios {
  phones: List<List<Text>> = [
    [
      "{six_fields}; +5000 open code#b 0; +5000 background",
      "+5000 launch 2 link form#a; +400 open form#a 0; +5000 background",
    ],
  ]

  expect_report("", phones, """
    1 device, 1 process death inferred
    Returns: 1 to the right screen, 0 to the wrong one
    Lost: 6 fields in 1 draft

    #  Screen  Fields lost  Drafts lost  Wrong screen  Returns  Visits  Devices
    1  form              6            1             0        1       1        1

    #1 form
      1. Open home > form.
      2. Fill in 6 fields.
      3. Go on to code.
      4. Send the app to the background, and kill its process.
      5. Return by a link to form.
      Expected: form with 6 fields filled in
      Actual:   form is empty
      State:    never saved
      Seen:     on a after 5s away, at -:7

    """)
}

test "a link to home or another task isn't judged, and a draft above a linked form is excused"
    with scenarios {
  phones: List<List<Text>> = [
    [
      "{six_fields}; +5000 open code#b 0; +5000 background",
      "+5000 launch 2 link home; +400 open home; +5000 background",
    ],
    [
      "{six_fields}; +5000 open code#b 0; +5000 background",
      "+5000 launch 2 link form#z; +400 open form#z 0; +5000 background",
    ],
    [
      "{six_fields}; +5000 open code#b 0; +5000 fields code 2; +5000 background",
      "+5000 launch 2 link form#a; +400 open form#a 6; +5000 background",
    ],
  ]

  expect_report("", phones, """
    3 devices, 3 process deaths inferred
    Returns: 1 to the right screen, 0 to the wrong one, 2 by a link to something else
    Lost: 0 fields in 0 drafts

    No task was seen to come back on the wrong screen or lose its draft.

    """)
}

test "a later link doesn't hide the loss at an earlier death" with scenarios {
  phones: List<List<Text>> = [
    [
      "{six_fields}; +5000 open code#b 0; +5000 background",
      "+5000 launch 2 recents; +500 open code#b 0; +5000 background",
      "+5000 launch 2 link news; +100 open news; +5000 close news; +5000 close code",
      "+30 open form#a 0; +5000 background",
    ],
  ]

  expect_report("", phones, """
    1 device, 1 process death inferred
    Returns: 1 to the right screen, 0 to the wrong one, 1 by a link to something else
    Lost: 6 fields in 1 draft

    #  Screen  Fields lost  Drafts lost  Wrong screen  Returns  Visits  Devices
    1  form              6            1             0        1       1        1

    #1 form
      1. Open home > form.
      2. Fill in 6 fields.
      3. Go on to code.
      4. Send the app to the background, and kill its process.
      5. Return from recent apps.
      6. Go back to form.
      Expected: form with 6 fields filled in
      Actual:   form is empty
      State:    never saved
      Seen:     on a after 5s away, at -:7

    """)
}

// Drawn trips, and then any events at all.

type Position = Int where 0 <= it <= 3

type Landing = linked_screen | interrupted_screen | home

// The user leaves with four forms open over home, and comes back by a link to one of them.
data Trip {
  forms: [WholeOrEmpty; 4],
  target: Position,
  is_killed: Bool,
  is_late: Bool,
  landing: Landing,
}

const top = 3

// The forms that the user sees as they back out after the return, from the top down.
fn Trip.seen(self) -> List<Int> {
  count = match @landing {
    :linked_screen => @target + 1
    :interrupted_screen => top + 1
    :home => 0
  }

  List.filled_by(count, at => at).reversed()
}

fn Trip.script(self) -> Text {
  var script = "launch 1 icon; open home"
  for at, form in @forms { script.add("; {open_line(form_at(at), form.had)}") }

  launch = "launch {process_after(@is_killed)}"
  script.add("; background")
  if @is_late { script.add("; {launch} icon") }
  script.add("; +50 {launch} link {form_at(@target).label()}")
  if @landing is :home { script.add("; +50 open home") }
  for at in @seen() {
    place = form_at(at)
    script.add("; +50 {open_line(place, @forms[at].comes_back_with())}; close {place.screen}")
  }

  script
}

test "a link to the top screen or to a draft is judged, down from that screen" (trip: Trip) {
  found = findings_of(trip.script())
  if trip.target < top and trip.forms[trip.target].had == 0 {
    expect found.returns.map(back => back.outcome) == [:elsewhere] and found.losses.is_empty()
    return
  }

  is_wrong = trip.landing is :home
  verdict: Outcome = if is_wrong { :wrong(Place { screen: "home" }) } else { :right }
  expect found.returns.map(back => back.outcome) == [verdict]

  var tally = Tally {}
  tally.add("a", found)
  for at, form in trip.forms {
    screen = tally.screens[form_at(at).screen]
    is_lost = at <= trip.target and (is_wrong or form.comes_back_empty)
    expect screen.fields_lost == if is_lost { form.had } else { 0 }
    expect screen.wrong_screens == if is_wrong and at == trip.target { 1 } else { 0 }

    for incident in screen.incidents {
      example = reproduction.describe(incident)
      expect example.expected.starts_with(screen.name)
      expect example.steps.has("Return by a link to form{trip.target}.")
        == (trip.target < top or not trip.is_late)
      expect example.steps.has("Go back to {screen.name}.")
        == (trip.seen().has(at) and trip.seen()[0] != at)
    }
  }
}

// What the user does with the code screen on top, before they go back to the form.
type Errand = returns | dies | link_in_front | link_from_background | link_at_lock | link_restarts

test "an emptied form is put down to the first death, unless a link started a process" (
  errands: List<Errand>,
  are_links_late: Bool,
) {
  var script = "launch 0 icon; open home; open form#7 4; open code#c 0", process = 0
  for errand in [Errand.dies] + errands {
    if errand is :dies | :link_restarts { process += 1 }
    launch = "launch {process}"
    link = (if are_links_late { "{launch} icon; +50 " } else { "" }) + "{launch} link offer"
    offer = "+50 open offer; close offer"
    script += match errand {
      :returns => "; background; {launch} icon"
      :dies => "; background; {launch} icon; +50 open code#c 0"
      :link_in_front => "; {link}; {offer}"
      :link_from_background => "; background; {link}; {offer}"
      :link_at_lock => "; background; {link}; +50 open pin; background; {launch} icon; {offer}"
      :link_restarts => "; background; {link}; +50 open code#c 0; {offer}"
    }
  }

  script.add("; close code; +50 open form#7 0")
  found = findings_of(script)
  expect found.losses.map(loss => (loss.stake.return_id, Int(loss.fields)))
    == if errands.has(:link_restarts) { [] } else { [(0, 4)] }
}

test "if every launch is a link to something else, nothing has failed" (lines: List<Line>) {
  var made = events_from(lines)
  for edit event in made {
    if edit event.action is :launch(_, via, _) { via = Via.link(Place { screen: "offer" }) }
  }

  result = replayed(made)
  expect result.losses.is_empty() and result.returns.all(back => back.outcome is :elsewhere)
}
