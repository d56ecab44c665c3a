// Real logs have lines missing, doubled and out of order. These rules hold for any events at all.
import ./support/arbitrary { Line, PlaceIndex, events_from, settings }
import ../events { Action, Event, Place, Via }
import ../findings { Findings }
import ../ranking { Tally }
import ../replay { Lock, Phone }
import ../reproduction
import ../stack { Stack }

fn found(made: [Event]) -> Findings { replay.replay(made, settings) }

test "any log can be reported, and no draft is lost twice" (lines: List<Line>) {
  result = found(events_from(lines))
  expect Set.of(result.losses.map(loss => (loss.stake.return_id, loss.place))).size
    == result.losses.size
  expect result.losses.all(loss => 1 <= loss.fields <= loss.stake.fields <= 3)

  var tally = Tally {}
  tally.add("a", result)
  ranked = ranking.rank(tally.screens.values())
  expect ranked.sum(screen => screen.fields_lost) == result.losses.sum(loss => Int(loss.fields))
  for screen in ranked {
    for incident in screen.incidents { expect reproduction.describe(incident).steps.size >= 3 }
  }
}

test "rotations change no count of deaths" (lines: List<Line>) {
  made = events_from(lines)
  expect found(made).deaths == found(made.filter(event => event.action is not :rotate)).deaths
}

// What a log has shown of its rotations so far.
data Turns {
  is_away: Bool = false,
  settles_at: Moment? = none,
  // Half a second after the latest.
  tears_down_until: Moment = Moment.epoch(),
  // The latest came in the background, and the user is still away.
  is_unseen: Bool = false,
  // One came in the background or just before a return, or left a return with nothing to show, so
  // its screens are kept indefinitely.
  keeps_screens: Bool = false,
  // The screen that the user was on, and whether it has been rebuilt since the latest.
  front: Place? = none,
  is_rebuilt: Bool = true,
  // For each screen, when one beneath it last opened.
  approached: Map<Place, Moment> = Map(),
}

fn Turns.note(edit self, event: Event, stack: Stack) {
  now = event.time
  match event.action {
    :rotate => {
      if now >= @tears_down_until { @front = stack.front_place() }
      @is_rebuilt = false
      (@settles_at, @tears_down_until) = (now + settings.settle, now + 500ms)
      if @is_away { (@is_unseen, @keeps_screens) = (true, true) }
    }
    :background => @is_away = true
    :launch(_, _, _) => {
      if @is_away and now < @tears_down_until { @keeps_screens = true }
      (@is_away, @is_unseen) = (false, false)
    }
    :open(place, _) => if stack.find(place) is some(at) {
      if @front == place { @is_rebuilt = true }
      for above in stack.visits[at + 1..] { @approached[above.place] = now }
    }
    else => {}
  }
}

// A lock that comes or goes in front ends the half second, or starts it again if it was turned.
fn Turns.note_lock(edit self, event: Event, before: Lock?, after: Lock?) {
  if @is_away or before == after or event.action is not :open(_, _) | :close(_) { return }
  is_restarted = after is none and before?.was_rotated == true
  @tears_down_until = event.time + if is_restarted { 500ms } else { 0ms }
}

fn Turns.owns(self, event: Event) -> Bool {
  match event.action {
    :rotate => true
    // In front, a lock's `close` always ends it.
    :close(place) => event.time < @tears_down_until and (@is_away or place.screen != "pin")
    else => false
  }
}

// A rotation may rebuild its screens in any order in its half second, until it has got to the one
// that the user was on, and while they're away.
fn Turns.may_rebuild(self, stack: Stack, event: Event) -> Bool {
  :open(place, _) = event.action else return false
  if @is_away and stack.is_blank() { return true }
  is_torn_down(stack, place)
    and (event.time < @tears_down_until or not @is_rebuilt or (@is_away and @is_unseen))
}

// A lock starts the settling time again, and the half second to build upward.
fn Turns.restart_clocks(edit self, lock: Lock?, now: Moment) {
  since = lock?.since else return
  if @settles_at is some(end) and since <= end { @settles_at = now + settings.settle }
  for place, time in copy @approached {
    if since - time < 500ms { @approached[place] = now }
  }
}

// A screen that a rotation closed opens less than half a second after one beneath it.
fn Turns.is_built_up_to(self, stack: Stack, event: Event) -> Bool {
  :open(place, _) = event.action else return false
  is_torn_down(stack, place) and @approached.get(place) is some(time) and event.time - time < 500ms
}

fn is_torn_down(stack: Stack, place: Place) -> Bool {
  stack.visits.any(visit => visit.place == place and visit.is_torn_down)
}

fn open_screens(phone: Phone) -> List<Place> {
  phone.stack.visits.filter(visit => visit.presence is :live | :dormant).map(visit => visit.place)
}

fn counted(phone: Phone, place: Place) -> Place? {
  phone.stack.visits[try phone.stack.find_standing(place)].place
}

// Two rules let a rotation change what the next launch has to bring back. A torn-down screen shows
// nothing, so the last launch's task still waits. And a form that it empties is still a draft.
fn leaves_other_task(turned: Phone, still: Phone) -> Bool {
  is_waiting = turned.arrival?.has_shown_a_screen() == false
  (is_waiting and still.arrival?.has_shown_a_screen() != false)
    or turned.stack.visits.any(visit => {
      visit.draft.left_behind() > visit.draft.unfinished()
        and not still.stack.has_work_at(visit.place)
    })
}

// Whether a launch is being judged, and the screens that would be right.
fn expectation(phone: Phone) -> (Bool, List<Place>?, Place?) {
  (phone.arrival?.return_id is not none, phone.arrival?.goals, phone.arrival?.linked)
}

test "the first difference that rotations make to the visits is to spare a rebuilt screen" (
  lines: List<Line>,
) {
  var turned = Phone(settings), still = Phone(settings), turns = Turns {}
  for event in events_from(lines) {
    // This one would give a return longer to settle, and so may fairly change what came back.
    if event.action is :rotate and turned.arrival is not none { continue }

    // So would an earlier one's `close`, since what the return has shown then has to be rebuilt.
    is_shown = turned.arrival?.has_shown_a_screen() == true and not turns.is_away
    if is_shown and turns.owns(event) { continue }

    // A count skips a torn-down visit, and may be from one that has closed and is reopening.
    if event.action is :fields(place, _) and counted(turned, place) != counted(still, place) {
      continue
    }

    is_rebuild = turns.may_rebuild(turned.stack, event)
    turns.restart_clocks(turned.lock, event.time)
    is_built_up_to = turns.is_built_up_to(turned.stack, event)
    may_expect_otherwise = event.action is :launch(_, _, _) and leaves_other_task(turned, still)
    turns.note(event, turned.stack)
    if not turns.owns(event) { still.take_event(event) }
    lock = turned.lock
    turned.take_event(event)
    turns.note_lock(event, lock, turned.lock)

    // A return that has only uncovered a torn-down screen has shown nothing, so it goes on
    // settling.
    if turned.stack.is_blank() and turned.arrival?.has_shown_a_screen() == false {
      turns.keeps_screens = true
    }

    // A count may be from a screen that's being torn down, or else from a missing one that's back.
    if event.action is :fields(_, _) and turned.stack.path() != still.stack.path() { return }

    if may_expect_otherwise and expectation(turned) != expectation(still) { return }

    // In the background, a screen that opens with no rotation means that a launch is missing.
    if turned.findings.missing_launches < still.findings.missing_launches { return }

    if turned.findings.visits == still.findings.visits {
      // Without its rotation, a screen that's rebuilt closes those above it.
      if turns.is_unseen and turned.stack.path() != still.stack.path() { return }
      if is_rebuild and open_screens(turned) != open_screens(still) { return }

      // Any other that the user opens is the one that they're on.
      if event.action is :open(place, _) and place.screen != "pin" and not turns.is_away {
        expect turned.stack.front_place() == place
      }

      continue
    }

    expect turned.findings.visits.values().sum() == still.findings.visits.values().sum() - 1

    // A return that's left in the middle of a rotation goes on settling.
    is_prolonged = turned.arrival is not none and still.arrival is none
    expect turns.keeps_screens
      or is_built_up_to
      or is_prolonged
      or (turns.settles_at is some(end) and event.time <= end)
    return
  }
}

fn rotation_of(phone: Phone, tears_down: Bool, rebuilds_all: Bool) -> List<Action> {
  built =
    phone.stack.visits.filter_map(visit => if visit.presence is :live { visit.place } else { none })
  rebuilt = if rebuilds_all { built } else { built.last_items(1) }
  var actions: List<Action> = [:rotate]
  if tears_down {
    actions += rebuilt.reversed().map(place => Action.close(place))
  }

  actions + rebuilt.map(place => Action.open(place, none))
}

test "screens that a rotation rebuilds keep their visits and their stack" (
  lines: List<Line>,
  tears_down: Bool,
  rebuilds_all: Bool,
) {
  made = events_from(lines)
  var phone = Phone(settings)
  for event in made { phone.take_event(event) }

  actions = rotation_of(phone, tears_down, rebuilds_all)

  // A minute in the background settles whatever is still undecided.
  last = made[made.size - 1]
  var turned = copy phone
  for action in actions + [:background] { turned.take_event(Event { ..last, action }) }
  phone.take_event(Event { ..last, action: :background })
  (turned, phone) = (settled_after(turned, last, []), settled_after(phone, last, []))
  expect turned.findings.visits == phone.findings.visits
  expect turned.stack.path() == phone.stack.path()
}

// Plays the actions a minute after the last event, and gives the app time to settle on either side.
fn settled_after(take phone: Phone, last: Event, actions: [Action]) -> Phone {
  wait = Action.save(Place { screen: "pin" }, 0)
  var later = phone
  for minute, batch in [[wait], actions, [wait]] {
    for action in batch {
      later.take_event(Event { ..last, time: last.time + 1m * (minute + 1), action })
    }
  }

  later
}

test "the same, and every return is judged the same, if the user leaves and returns partway" (
  lines: List<Line>,
  tears_down: Bool,
  rebuilds_all: Bool,
) {
  made = events_from(lines)
  last = made[made.size - 1]
  var phone = Phone(settings)
  for event in made { phone.take_event(event) }

  back = Action.launch("last", :icon, none)
  phone =
    settled_after(phone, last, [back] + phone.stack.path().map(place => Action.open(place, none)))
  now = Event { ..last, time: last.time + 1h }
  still = settled_after(phone, now, [:background, back])

  turn = rotation_of(phone, tears_down, rebuilds_all)
  for leaves in 0..=turn.size {
    for returns in leaves..=turn.size {
      actions = turn[..leaves] + [:background] + turn[leaves..returns] + [back] + turn[returns..]
      turned = settled_after(phone, now, actions)
      expect turned.findings.visits == still.findings.visits
      expect turned.stack.path() == still.stack.path()
      expect turned.findings.returns.map(one => one.outcome)
        == still.findings.returns.map(one => one.outcome)
    }
  }
}

test "a rotation that rebuilds nothing changes no verdict or screen, whatever closes once it's left" (
  lines: List<Line>,
  is_killed: Bool,
  shown_at: PlaceIndex,
  closed: List<PlaceIndex>,
) {
  shown = arbitrary.places[shown_at]
  made = events_from(lines)
  last = made[made.size - 1]
  var phone = Phone(settings)
  for event in made { phone.take_event(event) }

  opens = phone.stack.path().map(place => Action.open(place, none))
  phone = settled_after(phone, last, [Action.launch("last", :icon, none)] + opens)
  now = Event { ..last, time: last.time + 1h }
  back = Action.launch(if is_killed { "next" } else { "last" }, :icon, none)
  for action in [:background, back, :open(shown, none)] {
    phone.take_event(Event { ..now, action })
  }

  var twins = [phone, phone]
  twins[0].take_event(Event { ..now, action: :rotate })
  for edit twin in twins {
    twin.take_event(Event { ..now, action: :background })
    for at in closed {
      twin.take_event(Event { ..now, time: now.time + 1s, action: :close(arbitrary.places[at]) })
    }

    twin = settled_after(twin, now, [])
  }

  expect open_screens(twins[0]) == open_screens(twins[1])
  expect twins[0].findings.returns.map(one => one.outcome)
    == twins[1].findings.returns.map(one => one.outcome)
}

fn found_after_an_hour(phone: Phone, last: Event, away: [Action], back: [Action]) -> Findings {
  left = settled_after(phone, Event { ..last, time: last.time + 1h }, [Action.background] + away)
  var returned = settled_after(left, Event { ..last, time: last.time + 2h }, back)
  returned.end_log()
  returned.findings
}

type Number = Int where 0 <= it <= 3

test "a rotation while the user is away changes nothing, whenever its screens are rebuilt" (
  lines: List<Line>,
  tears_down: Bool,
  rebuilds_all: Bool,
  is_killed: Bool,
  filled: Number,
) {
  made = events_from(lines)
  last = made[made.size - 1]
  var phone = Phone(settings)
  for event in made { phone.take_event(event) }

  shown = phone.stack.path().map(place => Action.open(place, none))
  phone = settled_after(phone, last, [Action.launch("last", :icon, none)] + shown)
  top = phone.stack.front_place() else return

  back: List<Action> = [
    :launch(if is_killed { "next" } else { "last" }, :icon, none),
    :open(top, filled),
  ]
  still = found_after_an_hour(phone, last, [], back)
  turn = rotation_of(phone, tears_down, rebuilds_all)
  for done in 1..=turn.size {
    turned = found_after_an_hour(phone, last, turn[..done], back)
    expect (turned.visits, turned.losses) == (still.visits, still.losses)
    expect turned.returns.map(one => (one.path, one.outcome))
      == still.returns.map(one => (one.path, one.outcome))
  }
}

test "if every launch is a link to something else, nothing has failed" (lines: List<Line>) {
  var made = events_from(lines)
  for edit event in made {
    if edit event.action is :launch(_, via, _) { via = Via.link(Place { screen: "offer" }) }
  }

  result = found(made)
  expect result.losses.is_empty() and result.returns.all(back => back.outcome is :elsewhere)
}

test "if every count is submitted at once, nothing is lost" (lines: List<Line>) {
  var made = List<Event>()
  for event in events_from(lines) {
    made.push(event)
    if event.action is :open(place, _) | :fields(place, _) {
      made.push(Event { ..event, action: :submit(place) })
    }
  }

  expect found(made).losses.is_empty()
}

test "a finished task loses nothing more, wherever the user goes, unless they type in it" (
  earlier: List<Line>,
  later: List<Line>,
  is_submitted: Bool,
) {
  cut = events_from(earlier).size
  made = events_from(earlier + later)
  form = Place { screen: "form", task: "7" }
  end = Event { ..made[cut - 1], action: if is_submitted { :submit(form) } else { :discard(form) } }
  finished = made[..cut] + [end]
  untyped = made[cut..].filter(
    event => not (event.action is :fields(place, _) and place.may_share_task(form))
  )

  expect found(finished + untyped).losses.count(loss => loss.place.task == form.task)
    == found(finished).losses.count(loss => loss.place.task == form.task)
}

test "a screen that the user has looked at and backed out of never goes missing" (
  lines: List<Line>,
  tears_down: List<Bool>,
  closes_first: Bool,
) {
  place = each(arbitrary.places[..5])
  var made = events_from(lines)
  last = made[made.size - 1]

  // The user does something each second, so the return is still settling when they leave.
  var seconds: List<List<Action>> = [
    [:background, :launch("last", :icon, none), :open(place, none)],
  ]
  for closes in tears_down {
    seconds.push(if closes { [:rotate, :close(place), :open(place, none)] } else { [:rotate] })
  }

  back: List<Action> = [:close(place), :open(Place { screen: "menu" }, none)]
  seconds.push(if closes_first { back } else { back.reversed() })
  for second, actions in seconds {
    for action in actions {
      made.push(Event { ..last, time: last.time + 1s * second, action })
    }
  }

  expect found(made).losses.all(loss => loss.place != place or loss.was_seen)
}

test "a screen never loses more fields than were filled in on it" (lines: List<Line>) {
  made = events_from(lines)
  losses = found(made).losses
  for place in arbitrary.places {
    // A rise in the count may be typing, and so may a screen's whole count once it's been built
    // anew.
    var typed = 0, latest = 0
    for event in made {
      if event.action is :open(opened, _) and opened == place { latest = 0 }
      if event.action is :open(named, some(filled)) | :fields(named, filled)
          and named.screen == place.screen {
        typed += max(filled - latest, 0)

        // Only a line with a task is certain to be about this visit.
        is_certain = named == place and place.task is not none
        latest = if is_certain { filled } else { min(latest, filled) }
      }
    }

    expect losses.sum(loss => if loss.place == place { Int(loss.fields) } else { 0 }) <= typed
  }
}
