// Real logs have lines missing, doubled and out of order. These rules hold for any events at all.
import ../events { Action, Event, Place }
import ./support/arbitrary { Line, events_from, replayed }

test "a screen that the user has looked at and backed out of never goes missing" (
  lines: List<Line>,
  tears_down: List<Bool>,
  closes_first: Bool,
) {
  place = each(arbitrary.places[..5])
  var made = events_from(lines)
  last = made[made.size - 1]

  // The user does something each second, so the return is still settling when they leave.
  var seconds: List<List<Action>> = [
    [:background, :launch("last", :icon, none), :open(place, none)],
  ]
  for closes in tears_down {
    seconds.push(if closes { [:rotate, :close(place), :open(place, none)] } else { [:rotate] })
  }

  back: List<Action> = [:close(place), :open(Place { screen: "menu" }, none)]
  seconds.push(if closes_first { back } else { back.reversed() })
  for second, actions in seconds {
    for action in actions {
      made.push(Event { ..last, time: last.time + 1s * second, action })
    }
  }

  expect replayed(made).losses.all(loss => loss.place != place or loss.was_seen)
}
