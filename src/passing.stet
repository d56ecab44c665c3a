// Going back to a screen, past those above it, and telling that from the work of a rotation.
part of replay

// What has become of the screen that the user was on when the phone was last turned.
data TurnedScreen {
  is_rebuilt: Bool = false,
  // It has closed for good, and may have uncovered others that the rotation tore down.
  is_left: Bool = false,
}

// A screen in the stack has opened again. For half a second, the app may be building its way up.
data Reopening {
  place: Place,
  time: Moment,
  // The screen that stayed in front of it, since it was taken for a rotation's work.
  beneath: Place? = none,
}

// Whether opening this screen is only the work of a rotation, and not a move back to it.
fn Phone.is_rebuilt_by_rotation(self, place: Place, now: Moment) -> Bool {
  at = @stack.find(place) else return false
  is_torn_down = @stack.visits[at].is_torn_down
  TurnedScreen { is_rebuilt, is_left } = @turned_screen

  // A user who's away can't go back, so there it takes a `close` to show that the rotation is over.
  if @away is some(away) and (away.was_rotated or @stack.is_blank()) {
    return (is_torn_down or @rotating_until is not none) and not (is_rebuilt and is_left)
  }

  // A return is judged by what it opens, even if that had been torn down.
  is_interrupted = @stack.is_blank() and not is_rebuilt and not is_left
  @arrival is none and is_torn_down and (is_interrupted or @has_just_rotated(now))
}

fn Phone.reopen(edit self, at: Int, now: Moment) {
  // Once a rotation is done, a user who opens a screen is on it, and has left every one above it.
  claim if old @turned_screen.is_rebuilt
      and not (old self).has_just_rotated(now)
      and old @away is none
      and old @arrival is none {
    @stack.visits[at].is_built()
      and every above in @stack.visits[at + 1..] { above.presence is :passed | :closed }
  }

  place = copy @stack.visits[at].place
  is_torn_down = @stack.visits[at].is_torn_down
  is_rotated = @is_rebuilt_by_rotation(place, now)
  if is_rotated { @stack.tear_down_twins_above(at) } else { @go_back_to(at, now) }
  if @away is not none and (is_rotated or is_torn_down) {
    @stack.visits[at].draft.rotate_in_background()
  }

  @stack.build(at)
  is_buried = @stack.front() != at and not @has_just_rotated(now)
  beneath = if is_buried { @stack.front_place() } else { none }
  @reopening = Reopening { place, time: now, beneath }
}

fn Phone.go_back_to(edit self, at: Int, now: Moment) {
  claim if old @turned_screen.is_rebuilt
      and not (old self).has_just_rotated(now)
      and old @arrival is none {
    every above in at + 1..@stack.visits.size { @stack.visits[above].presence is :passed | :closed }
  }

  for above in @stack.visits[at + 1..] {
    if above.presence is :live {
      @departures[above.place.screen] = Departure { place: above.place, time: now }
    }
  }

  // A return has its settling time to build upward, and so has a rotation that isn't yet done.
  is_turn_done = @turned_screen.is_rebuilt and not @has_just_rotated(now)
  if @arrival is not none or (@rotating_until is not none and not is_turn_done) {
    return @stack.displace_from(at + 1)
  }

  for edit visit in @stack.visits[at + 1..] {
    if visit.presence is :closed { visit.abandon(edit @findings) } else { visit.presence = :passed }
  }
}

// The screen in front has closed for good. If one beneath it has only just opened, that was Back.
fn Phone.leave_front(edit self, front: Visit, now: Moment) {
  if front.is_torn_down and not @turned_screen.is_rebuilt { return }
  @turned_screen.is_left = true
  if @turned_screen.is_rebuilt
      and @reopening is some(latest)
      and latest.beneath == front.place
      and @stack.find(latest.place) is some(at) {
    @go_back_to(at, now)
  }
}

// The app didn't go on upward, so the user has left the screens that they went back past.
fn Phone.end_reopening(edit self) {
  claim @stack.keeps_built(old @stack) and @stack.is_within(old @stack)
  claim if (old self).is_rebuilding() { @stack.covers(old @stack) }
  claim every was in old @stack.visits {
    if was.presence is :passed {
      every visit in @stack.visits {
        if visit.place == was.place {
          visit.presence is :closed and visit.draft.has_nothing_to_lose()
        }
      }
    }
  }

  @reopening = none
  for edit visit in @stack.visits {
    if visit.presence is :passed { visit.abandon(edit @findings) }
  }

  @tidy()
}
