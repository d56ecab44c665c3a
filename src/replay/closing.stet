// A `close`: Back, the app's own doing, or a rotation tearing its screens down.
part of replay

// When a screen was closed, or the user went back to one beneath it.
data Departure { place: Place, time: Moment }

fn Phone.close(edit self, place: Place, now: Moment) {
  claim if not (old self).is_ambiguous(place, place) and not (old @rotation).is_tearing_down(now) {
    @has_closed(place)
  }

  // A rotation's own close leaves every screen where it was, with its draft, and settles nothing.
  claim if (old @rotation).is_tearing_down(now) {
    @stack.is_arranged_as(old @stack)
      and (every at, was in old @stack.visits { identical(@stack.visits[at].draft, was.draft) })
      and identical(self, Phone { ..old self, stack: @stack })
  }

  if @rotation.is_tearing_down(now) {
    if @stack.find_standing(place) is some(at) { @stack.visits[at].is_torn_down = true }
    return
  }

  at = @find_closing(place, now) else return @close_missing(place, now)
  is_back_candidate =
    @arrival is some(arrival) and arrival.back_candidates.has(@stack.visits[at].place)
  is_front = @stack.front() == at
  if is_back_candidate or (is_front and @is_front_steady(now)) { @back_out_of(at) }
  if is_front { @leave_front(@stack.visits[at], now) }

  edit visit = @stack.visits[at]
  if visit.presence is :passed_by_user {
    visit.abandon(edit @findings)
  } else {
    visit.presence = :closed
  }

  @departures[place.screen] = Departure { place: visit.place, time: now }
}

spec fn Phone.has_closed(self, place: Place) -> Bool {
  not @strays.waiting.has(place)
    and every visit in @stack.visits { visit.place != place or visit.presence is :closed }
}

// If the user has just gone back from one visit of a screen to another, it's the first that closes.
fn Phone.find_closing(self, place: Place, now: Moment) -> Int? {
  arrival = @arrival else return @stack.find_mentioned(place)
  candidate = @stack.visits.find_last_where(visit => {
    visit.presence is :passed_by_app
      and place.refers_to(visit.place)
      and arrival.back_candidates.has(visit.place)
  })

  if candidate is none or arrival.is_steady(now) { @stack.find_mentioned(place) } else { candidate }
}

// Whether a return has shown the screen in front for long enough, with no rotation, that it's the
// user who leaves it.
fn Phone.is_front_steady(self, now: Moment) -> Bool {
  @arrival is some(arrival) and arrival.is_steady(now) and not @rotation.is_tearing_down(now)
}

// The user has seen this screen and is leaving it, so its draft mustn't go astray. Those beneath it
// have been hidden until now, and may yet be rebuilt.
fn Phone.back_out_of(edit self, at: Int) {
  claim @stack.is_arranged_as(old @stack) and @stack.is_within(old @stack)

  @stack.cover_drafts()
  @stack.visits[at].conclude(edit @findings)
}

// This discards a missing draft, but doesn't undo a loss that the user saw before they left it.
fn Phone.close_missing(edit self, place: Place, now: Moment) {
  if @departed(place, now) is not none { return }
  var visit = @strays.remove_mentioned(place) else return
  if visit.draft.watch?.fate() is some(:lost(_)) { visit.conclude(edit @findings) }
}

// The closed visit that a line with no task is about, when its screen is no longer in the stack. If
// the screen has a missing draft too, the line is about that, unless it comes at once.
fn Phone.departed(self, named: Place, now: Moment) -> Place? {
  if named.task is not none or @strays.waiting.has(named) { return none }
  departure = try @departures.get(named.screen)
  if @strays.waiting.has(departure.place) { return none }
  if @strays.latest(named.screen) is not none and now - departure.time >= glance { return none }
  departure.place
}
