// The tests' own record of a log's rotations, for the comparison in unrotated.tests. It's kept
// apart from rotation.stet, however alike they look, so that one slip can't change both.
import ../../events { Event, Place }
import ../../replay { Lock }
import ../../stack { Stack }
import ../support/arbitrary { settings }

// What a log has shown of its rotations so far.
pub data Turns {
  is_away: Bool = false,
  settles_at: Moment? = none,
  // Half a second after the latest.
  tears_down_until: Moment = Moment.epoch(),
  // The latest came in the background, and the user is still away.
  is_unseen: Bool = false,
  // One came in the background or just before a return, or left a return with nothing to show, so
  // its screens are kept indefinitely.
  keeps_screens: Bool = false,
  // The screen that the user was on, and whether it has been rebuilt since the latest.
  front: Place? = none,
  is_rebuilt: Bool = true,
  // For each screen, when one beneath it last opened.
  approached: Map<Place, Moment> = Map(),
}

pub fn Turns.note(edit self, event: Event, stack: Stack) {
  now = event.time
  match event.action {
    :rotate => {
      if now >= @tears_down_until { @front = stack.front_place() }
      @is_rebuilt = false
      (@settles_at, @tears_down_until) = (now + settings.settle, now + 500ms)
      if @is_away { (@is_unseen, @keeps_screens) = (true, true) }
    }
    :background => @is_away = true
    :launch(_, _, _) => {
      if @is_away and now < @tears_down_until { @keeps_screens = true }
      (@is_away, @is_unseen) = (false, false)
    }
    :open(place, _) => if stack.find(place) is some(at) {
      if @front == place { @is_rebuilt = true }
      for above in stack.visits[at + 1..] { @approached[above.place] = now }
    }
    else => {}
  }
}

// A lock that comes or goes in front ends the half second, or starts it again if the phone was
// rotated at it.
pub fn Turns.note_lock(edit self, event: Event, before: Lock?, after: Lock?) {
  if @is_away or before == after or event.action is not :open(_, _) | :close(_) { return }
  is_restarted = after is none and before?.was_rotated == true
  @tears_down_until = event.time + if is_restarted { 500ms } else { 0ms }
}

// A lock starts the settling time again, and the half second to build upward.
pub fn Turns.restart_clocks(edit self, lock: Lock?, now: Moment) {
  since = lock?.since else return
  if @settles_at is some(end) and since <= end { @settles_at = now + settings.settle }
  for place, time in copy @approached {
    if since - time < 500ms { @approached[place] = now }
  }
}

pub fn Turns.owns(self, event: Event) -> Bool {
  match event.action {
    :rotate => true
    // In front, a lock's `close` always ends it.
    :close(place) => event.time < @tears_down_until and (@is_away or place.screen != "pin")
    else => false
  }
}

// A rotation may rebuild its screens in any order in its half second, until it has got to the one
// that the user was on, and while they're away.
pub fn Turns.may_rebuild(self, stack: Stack, event: Event) -> Bool {
  :open(place, _) = event.action else return false
  if @is_away and stack.is_blank() { return true }
  is_torn_down(stack, place)
    and (event.time < @tears_down_until or not @is_rebuilt or (@is_away and @is_unseen))
}

// A screen that a rotation closed opens less than half a second after one beneath it.
pub fn Turns.is_built_up_to(self, stack: Stack, event: Event) -> Bool {
  :open(place, _) = event.action else return false
  is_torn_down(stack, place) and @approached.get(place) is some(time) and event.time - time < 500ms
}

fn is_torn_down(stack: Stack, place: Place) -> Bool {
  stack.visits.any(visit => visit.place == place and visit.is_torn_down)
}
