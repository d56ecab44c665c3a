// Real logs have lines missing, doubled and out of order. These rules hold for any events at all.
import ../events { Action, Event, Place, Via }
import ../findings { Findings }
import ../ranking { Tally }
import ../replay { Phone }
import ../reproduction
import ./support/arbitrary { Line, PlaceIndex, events_from, open_screens, replayed, settings }
import ./support/drawing { Fields }

test "any log can be reported, and no draft is lost twice" (lines: List<Line>) {
  result = replayed(events_from(lines))
  expect Set.of(result.losses.map(loss => (loss.stake.return_id, loss.place))).size
    == result.losses.size
  expect result.losses.all(loss => 1 <= loss.fields <= loss.stake.fields <= 3)

  var tally = Tally {}
  tally.add("a", result)
  ranked = ranking.rank(tally.screens.values())
  expect ranked.sum(screen => screen.fields_lost) == result.losses.sum(loss => Int(loss.fields))
  for screen in ranked {
    for incident in screen.incidents { expect reproduction.describe(incident).steps.size >= 3 }
  }
}

test "rotations change no count of deaths" (lines: List<Line>) {
  made = events_from(lines)
  expect replayed(made).deaths == replayed(made.filter(event => event.action is not :rotate)).deaths
}

fn rotation_of(phone: Phone, tears_down: Bool, rebuilds_all: Bool) -> List<Action> {
  built =
    phone.stack.visits.filter_map(visit => if visit.presence is :live { visit.place } else { none })
  rebuilt = if rebuilds_all { built } else { built.last_items(1) }
  var actions: List<Action> = [:rotate]
  if tears_down {
    actions += rebuilt.reversed().map(place => Action.close(place))
  }

  actions + rebuilt.map(place => Action.open(place, none))
}

test "screens that a rotation rebuilds keep their visits and their stack" (
  lines: List<Line>,
  tears_down: Bool,
  rebuilds_all: Bool,
) {
  made = events_from(lines)
  var phone = Phone(settings)
  for event in made { phone.take_event(event) }

  actions = rotation_of(phone, tears_down, rebuilds_all)

  // A minute in the background settles whatever is still undecided.
  last = made[made.size - 1]
  var turned = copy phone
  for action in actions + [:background] { turned.take_event(Event { ..last, action }) }
  phone.take_event(Event { ..last, action: :background })
  (turned, phone) = (settled_after(turned, last, []), settled_after(phone, last, []))
  expect turned.findings.visits == phone.findings.visits
  expect turned.stack.path() == phone.stack.path()
}

// Plays the actions a minute after the last event, and gives the app time to settle on either side.
fn settled_after(take phone: Phone, last: Event, actions: [Action]) -> Phone {
  wait = Action.save(Place { screen: "pin" }, 0)
  var later = phone
  for minute, batch in [[wait], actions, [wait]] {
    for action in batch {
      later.take_event(Event { ..last, time: last.time + 1m * (minute + 1), action })
    }
  }

  later
}

test "the same, and every return is judged the same, if the user leaves and returns partway" (
  lines: List<Line>,
  tears_down: Bool,
  rebuilds_all: Bool,
) {
  made = events_from(lines)
  last = made[made.size - 1]
  var phone = Phone(settings)
  for event in made { phone.take_event(event) }

  back = Action.launch("last", :icon, none)
  phone =
    settled_after(phone, last, [back] + phone.stack.path().map(place => Action.open(place, none)))
  now = Event { ..last, time: last.time + 1h }
  still = settled_after(phone, now, [:background, back])

  turn = rotation_of(phone, tears_down, rebuilds_all)
  for leaves in 0..=turn.size {
    for returns in leaves..=turn.size {
      actions = turn[..leaves] + [:background] + turn[leaves..returns] + [back] + turn[returns..]
      turned = settled_after(phone, now, actions)
      expect turned.findings.visits == still.findings.visits
      expect turned.stack.path() == still.stack.path()
      expect turned.findings.returns.map(one => one.outcome)
        == still.findings.returns.map(one => one.outcome)
    }
  }
}

test "a rotation that rebuilds nothing changes no verdict or screen, whatever closes once it's left" (
  lines: List<Line>,
  is_killed: Bool,
  shown_at: PlaceIndex,
  closed: List<PlaceIndex>,
) {
  shown = arbitrary.places[shown_at]
  made = events_from(lines)
  last = made[made.size - 1]
  var phone = Phone(settings)
  for event in made { phone.take_event(event) }

  opens = phone.stack.path().map(place => Action.open(place, none))
  phone = settled_after(phone, last, [Action.launch("last", :icon, none)] + opens)
  now = Event { ..last, time: last.time + 1h }
  back = Action.launch(if is_killed { "next" } else { "last" }, :icon, none)
  for action in [:background, back, :open(shown, none)] {
    phone.take_event(Event { ..now, action })
  }

  var twins = [phone, phone]
  twins[0].take_event(Event { ..now, action: :rotate })
  for edit twin in twins {
    twin.take_event(Event { ..now, action: :background })
    for at in closed {
      twin.take_event(Event { ..now, time: now.time + 1s, action: :close(arbitrary.places[at]) })
    }

    twin = settled_after(twin, now, [])
  }

  expect open_screens(twins[0]) == open_screens(twins[1])
  expect twins[0].findings.returns.map(one => one.outcome)
    == twins[1].findings.returns.map(one => one.outcome)
}

fn found_after_an_hour(phone: Phone, last: Event, away: [Action], back: [Action]) -> Findings {
  left = settled_after(phone, Event { ..last, time: last.time + 1h }, [Action.background] + away)
  var returned = settled_after(left, Event { ..last, time: last.time + 2h }, back)
  returned.end_log()
  returned.findings
}

test "a rotation while the user is away changes nothing, whenever its screens are rebuilt" (
  lines: List<Line>,
  tears_down: Bool,
  rebuilds_all: Bool,
  is_killed: Bool,
  filled: Fields,
) {
  made = events_from(lines)
  last = made[made.size - 1]
  var phone = Phone(settings)
  for event in made { phone.take_event(event) }

  shown = phone.stack.path().map(place => Action.open(place, none))
  phone = settled_after(phone, last, [Action.launch("last", :icon, none)] + shown)
  top = phone.stack.front_place() else return

  back: List<Action> = [
    :launch(if is_killed { "next" } else { "last" }, :icon, none),
    :open(top, filled),
  ]
  still = found_after_an_hour(phone, last, [], back)
  turn = rotation_of(phone, tears_down, rebuilds_all)
  for done in 1..=turn.size {
    turned = found_after_an_hour(phone, last, turn[..done], back)
    expect (turned.visits, turned.losses) == (still.visits, still.losses)
    expect turned.returns.map(one => (one.path, one.outcome))
      == still.returns.map(one => (one.path, one.outcome))
  }
}

test "if every launch is a link to something else, nothing has failed" (lines: List<Line>) {
  var made = events_from(lines)
  for edit event in made {
    if edit event.action is :launch(_, via, _) { via = Via.link(Place { screen: "offer" }) }
  }

  result = replayed(made)
  expect result.losses.is_empty() and result.returns.all(back => back.outcome is :elsewhere)
}

test "if every count is submitted at once, nothing is lost" (lines: List<Line>) {
  var made = List<Event>()
  for event in events_from(lines) {
    made.push(event)
    if event.action is :open(place, _) | :fields(place, _) {
      made.push(Event { ..event, action: :submit(place) })
    }
  }

  expect replayed(made).losses.is_empty()
}

test "a finished task loses nothing more, wherever the user goes, unless they type in it" (
  earlier: List<Line>,
  later: List<Line>,
  is_submitted: Bool,
) {
  cut = events_from(earlier).size
  made = events_from(earlier + later)
  form = Place { screen: "form", task: "7" }
  end = Event { ..made[cut - 1], action: if is_submitted { :submit(form) } else { :discard(form) } }
  finished = made[..cut] + [end]
  untyped = made[cut..].filter(
    event => not (event.action is :fields(place, _) and place.may_share_task(form))
  )

  expect replayed(finished + untyped).losses.count(loss => loss.place.task == form.task)
    == replayed(finished).losses.count(loss => loss.place.task == form.task)
}

test "a screen that the user has looked at and backed out of never goes missing" (
  lines: List<Line>,
  tears_down: List<Bool>,
  closes_first: Bool,
) {
  place = each(arbitrary.places[..5])
  var made = events_from(lines)
  last = made[made.size - 1]

  // The user does something each second, so the return is still settling when they leave.
  var seconds: List<List<Action>> = [
    [:background, :launch("last", :icon, none), :open(place, none)],
  ]
  for closes in tears_down {
    seconds.push(if closes { [:rotate, :close(place), :open(place, none)] } else { [:rotate] })
  }

  back: List<Action> = [:close(place), :open(Place { screen: "menu" }, none)]
  seconds.push(if closes_first { back } else { back.reversed() })
  for second, actions in seconds {
    for action in actions {
      made.push(Event { ..last, time: last.time + 1s * second, action })
    }
  }

  expect replayed(made).losses.all(loss => loss.place != place or loss.was_seen)
}

test "a screen never loses more fields than were filled in on it" (lines: List<Line>) {
  made = events_from(lines)
  losses = replayed(made).losses
  for place in arbitrary.places {
    // A rise in the count may be typing, and so may a screen's whole count once it's been built
    // anew.
    var typed = 0, latest = 0
    for event in made {
      if event.action is :open(opened, _) and opened == place { latest = 0 }
      if event.action is :open(named, some(filled)) | :fields(named, filled)
          and named.screen == place.screen {
        typed += max(filled - latest, 0)

        // Only a line with a task is certain to be about this visit.
        is_certain = named == place and place.task is not none
        latest = if is_certain { filled } else { min(latest, filled) }
      }
    }

    expect losses.sum(loss => if loss.place == place { Int(loss.fields) } else { 0 }) <= typed
  }
}
