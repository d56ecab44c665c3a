// A link may name any screen in the stack. The user's own work is judged, and nothing else is.
import ../events { Place }
import ../findings { Outcome }
import ../ranking { Tally }
import ../reproduction
import ./support/cases { findings_of }
import ./support/drawing { WholeOrEmpty, form_at, open_line, process_after }

type Position = Int where 0 <= it <= 3

type Landing = linked_screen | interrupted_screen | home

// The user leaves with four forms open over home, and comes back by a link to one of them.
data Trip {
  forms: [WholeOrEmpty; 4],
  target: Position,
  is_killed: Bool,
  is_late: Bool,
  landing: Landing,
}

const top = 3

// The forms that the user sees as they back out after the return, from the top down.
fn Trip.seen(self) -> List<Int> {
  count = match @landing {
    :linked_screen => @target + 1
    :interrupted_screen => top + 1
    :home => 0
  }

  List.filled_by(count, at => at).reversed()
}

fn Trip.script(self) -> Text {
  var script = "launch 1 icon; open home"
  for at, form in @forms { script.add("; {open_line(form_at(at), form.had)}") }

  launch = "launch {process_after(@is_killed)}"
  script.add("; background")
  if @is_late { script.add("; {launch} icon") }
  script.add("; +50 {launch} link {form_at(@target).label()}")
  if @landing is :home { script.add("; +50 open home") }
  for at in @seen() {
    place = form_at(at)
    script.add("; +50 {open_line(place, @forms[at].comes_back_with())}; close {place.screen}")
  }

  script
}

test "a link to the top screen or to a draft is judged, down from that screen" (trip: Trip) {
  found = findings_of(trip.script())
  if trip.target < top and trip.forms[trip.target].had == 0 {
    expect found.returns.map(back => back.outcome) == [:elsewhere] and found.losses.is_empty()
    return
  }

  is_wrong = trip.landing is :home
  verdict: Outcome = if is_wrong { :wrong(Place { screen: "home" }) } else { :right }
  expect found.returns.map(back => back.outcome) == [verdict]

  var tally = Tally {}
  tally.add("a", found)
  for at, form in trip.forms {
    screen = tally.screens[form_at(at).screen]
    is_lost = at <= trip.target and (is_wrong or form.comes_back_empty)
    expect screen.fields_lost == if is_lost { form.had } else { 0 }
    expect screen.wrong_screens == if is_wrong and at == trip.target { 1 } else { 0 }

    for incident in screen.incidents {
      example = reproduction.describe(incident)
      expect example.expected.starts_with(screen.name)
      expect example.steps.has("Return by a link to form{trip.target}.")
        == (trip.target < top or not trip.is_late)
      expect example.steps.has("Go back to {screen.name}.")
        == (trip.seen().has(at) and trip.seen()[0] != at)
    }
  }
}

// What the user does with the code screen on top, before they go back to the form.
type Errand = returns | dies | link_in_front | link_from_background | link_at_lock | link_restarts

test "an emptied form is put down to the first death, unless a link started a process" (
  errands: List<Errand>,
  are_links_late: Bool,
) {
  var script = "launch 0 icon; open home; open form#7 4; open code#c 0", process = 0
  for errand in [Errand.dies] + errands {
    if errand is :dies | :link_restarts { process += 1 }
    launch = "launch {process}"
    link = (if are_links_late { "{launch} icon; +50 " } else { "" }) + "{launch} link offer"
    offer = "+50 open offer; close offer"
    script += match errand {
      :returns => "; background; {launch} icon"
      :dies => "; background; {launch} icon; +50 open code#c 0"
      :link_in_front => "; {link}; {offer}"
      :link_from_background => "; background; {link}; {offer}"
      :link_at_lock => "; background; {link}; +50 open pin; background; {launch} icon; {offer}"
      :link_restarts => "; background; {link}; +50 open code#c 0; {offer}"
    }
  }

  script.add("; close code; +50 open form#7 0")
  found = findings_of(script)
  expect found.losses.map(loss => (loss.stake.return_id, Int(loss.fields)))
    == if errands.has(:link_restarts) { [] } else { [(0, 4)] }
}
