// A rotation at the end of any log at all, beside the same log without it.
import ../../events { Action, Event, Place }
import ../../findings { Findings }
import ../../replay { Phone }
import ../support/arbitrary { Line, PlaceIndex, events_from, open_screens, replayed, settings }
import ../support/drawing { Fields }

test "rotations change no count of deaths" (lines: List<Line>) {
  made = events_from(lines)
  expect replayed(made).deaths == replayed(made.filter(event => event.action is not :rotate)).deaths
}

fn rotation_of(phone: Phone, tears_down: Bool, rebuilds_all: Bool) -> List<Action> {
  built =
    phone.stack.visits.filter_map(visit => if visit.presence is :live { visit.place } else { none })
  rebuilt = if rebuilds_all { built } else { built.last_items(1) }
  var actions: List<Action> = [:rotate]
  if tears_down {
    actions += rebuilt.reversed().map(place => Action.close(place))
  }

  actions + rebuilt.map(place => Action.open(place, none))
}

// Plays the actions a minute after the last event, and gives the app time to settle on either side.
fn settled_after(take phone: Phone, last: Event, actions: [Action]) -> Phone {
  wait = Action.save(Place { screen: "pin" }, 0)
  var later = phone
  for minute, batch in [[wait], actions, [wait]] {
    for action in batch {
      later.take_event(Event { ..last, time: last.time + 1m * (minute + 1), action })
    }
  }

  later
}

test "screens that a rotation rebuilds keep their visits and their stack" (
  lines: List<Line>,
  tears_down: Bool,
  rebuilds_all: Bool,
) {
  made = events_from(lines)
  var phone = Phone(settings)
  for event in made { phone.take_event(event) }

  actions = rotation_of(phone, tears_down, rebuilds_all)

  // A minute in the background settles whatever is still undecided.
  last = made[made.size - 1]
  var turned = copy phone
  for action in actions + [:background] { turned.take_event(Event { ..last, action }) }
  phone.take_event(Event { ..last, action: :background })
  (turned, phone) = (settled_after(turned, last, []), settled_after(phone, last, []))
  expect turned.findings.visits == phone.findings.visits
  expect turned.stack.path() == phone.stack.path()
}

test "leaving and returning partway through a rotation changes no visit, screen or verdict" (
  lines: List<Line>,
  tears_down: Bool,
  rebuilds_all: Bool,
) {
  made = events_from(lines)
  last = made[made.size - 1]
  var phone = Phone(settings)
  for event in made { phone.take_event(event) }

  back = Action.launch("last", :icon, none)
  phone =
    settled_after(phone, last, [back] + phone.stack.path().map(place => Action.open(place, none)))
  now = Event { ..last, time: last.time + 1h }
  still = settled_after(phone, now, [:background, back])

  turn = rotation_of(phone, tears_down, rebuilds_all)
  for leaves in 0..=turn.size {
    for returns in leaves..=turn.size {
      actions = turn[..leaves] + [:background] + turn[leaves..returns] + [back] + turn[returns..]
      turned = settled_after(phone, now, actions)
      expect turned.findings.visits == still.findings.visits
      expect turned.stack.path() == still.stack.path()
      expect turned.findings.returns.map(one => one.outcome)
        == still.findings.returns.map(one => one.outcome)
    }
  }
}

test "a rotation that rebuilds nothing changes no verdict or screen, whatever closes once it's left" (
  lines: List<Line>,
  is_killed: Bool,
  shown_at: PlaceIndex,
  closed: List<PlaceIndex>,
) {
  shown = arbitrary.places[shown_at]
  made = events_from(lines)
  last = made[made.size - 1]
  var phone = Phone(settings)
  for event in made { phone.take_event(event) }

  opens = phone.stack.path().map(place => Action.open(place, none))
  phone = settled_after(phone, last, [Action.launch("last", :icon, none)] + opens)
  now = Event { ..last, time: last.time + 1h }
  back = Action.launch(if is_killed { "next" } else { "last" }, :icon, none)
  for action in [:background, back, :open(shown, none)] {
    phone.take_event(Event { ..now, action })
  }

  var twins = [phone, phone]
  twins[0].take_event(Event { ..now, action: :rotate })
  for edit twin in twins {
    twin.take_event(Event { ..now, action: :background })
    for at in closed {
      twin.take_event(Event { ..now, time: now.time + 1s, action: :close(arbitrary.places[at]) })
    }

    twin = settled_after(twin, now, [])
  }

  expect open_screens(twins[0]) == open_screens(twins[1])
  expect twins[0].findings.returns.map(one => one.outcome)
    == twins[1].findings.returns.map(one => one.outcome)
}

fn found_after_an_hour(phone: Phone, last: Event, away: [Action], back: [Action]) -> Findings {
  left = settled_after(phone, Event { ..last, time: last.time + 1h }, [Action.background] + away)
  var returned = settled_after(left, Event { ..last, time: last.time + 2h }, back)
  returned.end_log()
  returned.findings
}

test "a rotation while the user is away changes nothing, whenever its screens are rebuilt" (
  lines: List<Line>,
  tears_down: Bool,
  rebuilds_all: Bool,
  is_killed: Bool,
  filled: Fields,
) {
  made = events_from(lines)
  last = made[made.size - 1]
  var phone = Phone(settings)
  for event in made { phone.take_event(event) }

  shown = phone.stack.path().map(place => Action.open(place, none))
  phone = settled_after(phone, last, [Action.launch("last", :icon, none)] + shown)
  top = phone.stack.front_place() else return

  back: List<Action> = [
    :launch(if is_killed { "next" } else { "last" }, :icon, none),
    :open(top, filled),
  ]
  still = found_after_an_hour(phone, last, [], back)
  turn = rotation_of(phone, tears_down, rebuilds_all)
  for done in 1..=turn.size {
    turned = found_after_an_hour(phone, last, turn[..done], back)
    expect (turned.visits, turned.losses) == (still.visits, still.losses)
    expect turned.returns.map(one => (one.path, one.outcome))
      == still.returns.map(one => (one.path, one.outcome))
  }
}
