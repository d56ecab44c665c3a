// Real logs have lines missing, doubled and out of order. These rules hold for any events at all.
import ../events { Action, Event, Place }
import ../ranking { Tally }
import ../reproduction
import ./support/arbitrary { Line, events_from, replayed }

test "any log can be reported, and no draft is lost twice" (lines: List<Line>) {
  result = replayed(events_from(lines))
  expect Set.of(result.losses.map(loss => (loss.stake.return_id, loss.place))).size
    == result.losses.size
  expect result.losses.all(loss => 1 <= loss.fields <= loss.stake.fields <= 3)

  var tally = Tally {}
  tally.add("a", result)
  ranked = ranking.rank(tally.screens.values())
  expect ranked.sum(screen => screen.fields_lost) == result.losses.sum(loss => Int(loss.fields))
  for screen in ranked {
    for incident in screen.incidents { expect reproduction.describe(incident).steps.size >= 3 }
  }
}

test "if every count is submitted at once, nothing is lost" (lines: List<Line>) {
  var made = List<Event>()
  for event in events_from(lines) {
    made.push(event)
    if event.action is :open(place, _) | :fields(place, _) {
      made.push(Event { ..event, action: :submit(place) })
    }
  }

  expect replayed(made).losses.is_empty()
}

test "a finished task loses nothing more, wherever the user goes, unless they type in it" (
  earlier: List<Line>,
  later: List<Line>,
  is_submitted: Bool,
) {
  cut = events_from(earlier).size
  made = events_from(earlier + later)
  form = Place { screen: "form", task: "7" }
  end = Event { ..made[cut - 1], action: if is_submitted { :submit(form) } else { :discard(form) } }
  finished = made[..cut] + [end]
  untyped = made[cut..].filter(
    event => not (event.action is :fields(place, _) and place.may_share_task(form))
  )

  expect replayed(finished + untyped).losses.count(loss => loss.place.task == form.task)
    == replayed(finished).losses.count(loss => loss.place.task == form.task)
}

test "a screen that the user has looked at and backed out of never goes missing" (
  lines: List<Line>,
  tears_down: List<Bool>,
  closes_first: Bool,
) {
  place = each(arbitrary.places[..5])
  var made = events_from(lines)
  last = made[made.size - 1]

  // The user does something each second, so the return is still settling when they leave.
  var seconds: List<List<Action>> = [
    [:background, :launch("last", :icon, none), :open(place, none)],
  ]
  for closes in tears_down {
    seconds.push(if closes { [:rotate, :close(place), :open(place, none)] } else { [:rotate] })
  }

  back: List<Action> = [:close(place), :open(Place { screen: "menu" }, none)]
  seconds.push(if closes_first { back } else { back.reversed() })
  for second, actions in seconds {
    for action in actions {
      made.push(Event { ..last, time: last.time + 1s * second, action })
    }
  }

  expect replayed(made).losses.all(loss => loss.place != place or loss.was_seen)
}

test "a screen never loses more fields than were filled in on it" (lines: List<Line>) {
  made = events_from(lines)
  losses = replayed(made).losses
  for place in arbitrary.places {
    // A rise in the count may be typing, and so may a screen's whole count once it's been built
    // anew.
    var typed = 0, latest = 0
    for event in made {
      if event.action is :open(opened, _) and opened == place { latest = 0 }
      if event.action is :open(named, some(filled)) | :fields(named, filled)
          and named.screen == place.screen {
        typed += max(filled - latest, 0)

        // Only a line with a task is certain to be about this visit.
        is_certain = named == place and place.task is not none
        latest = if is_certain { filled } else { min(latest, filled) }
      }
    }

    expect losses.sum(loss => if loss.place == place { Int(loss.fields) } else { 0 }) <= typed
  }
}
