// An `open`: a new visit, or one in the stack that's built again.
part of replay

fn Phone.open(edit self, place: Place, now: Moment) {
  claim @stack.covers(old @stack)
  claim every end: Moment {
    if (old self).is_rotating_until(end) and end <= @settled(now) { @is_rotating_until(end) }
  }

  // Building a screen again isn't a new visit.
  claim if (old @stack.visits).any(visit => visit.place == place) {
    identical(@findings.visits, old @findings.visits)
  }

  claim every pledge: Pledge {
    if (old self).keeps(pledge) and place != pledge.place { @keeps(pledge) }
  }

  claim every pledge: Pledge {
    if (old self).keeps(pledge) and place == pledge.place and (old @stack).holds(place) {
      @keeps(pledge.rebuilt(@settled(now)))
    }
  }

  claim if not (old @stack).holds(place) { @findings.counts_a_visit(old @findings, place) }

  claim every visit in @stack.visits { visit.place == place or (old @stack).holds(visit.place) }

  @start_afresh()
  @note_open_while_away()
  @note_open_on_arrival(place, now)
  departure = @departures.swap_remove(place.screen)
  if @stack.find(place) is some(at) {
    if departure is some(last) { @end_check_if_left_whole(at, last, now) }
    @reopen(at, now)
    settled = @settled(now)
    @stack.visits[at].draft.rebuild(settled)
  } else {
    @begin_visit(place, now)
  }
}

// The user got their draft back and left it, so they're starting afresh.
fn Phone.end_check_if_left_whole(edit self, at: Int, departure: Departure, now: Moment) {
  edit visit = @stack.visits[at]
  if departure.place == visit.place
      and now - departure.time >= glance
      and visit.draft.watch?.was_seen_whole() == true {
    visit.conclude(edit @findings)
  }
}

fn Phone.reopen(edit self, at: Int, now: Moment) {
  // Once a rotation is done, a user who opens a screen is on it, and has left every one above it.
  claim if (old @rotation).is_done(now) and old @away is none and old @arrival is none {
    @stack.visits[at].is_built()
      and every above in @stack.visits[at + 1..] { above.presence is :passed_by_user | :closed }
  }

  place = copy @stack.visits[at].place
  is_torn_down = @stack.visits[at].is_torn_down
  is_rotated = @is_rebuilt_by_rotation(place, now)
  if is_rotated { @stack.tear_down_twins_above(at) } else { @go_back_to(at, now) }
  if @away is not none and (is_rotated or is_torn_down) {
    @stack.visits[at].draft.rotate_in_background()
  }

  @stack.build(at)
  @rotation.note_reopened(@stack, at, now)
}

// If the screen's draft had gone missing, the new visit takes it up.
fn Phone.begin_visit(edit self, place: Place, now: Moment) {
  proved require not @stack.holds(place)
  claim every visit in @stack.visits { visit.place == place or (old @stack).holds(visit.place) }
  claim every pledge: Pledge {
    if (old self).keeps(pledge) and place != pledge.place { @keeps(pledge) }
  }

  @record_visit(place.screen)
  var visit = @strays.remove(place) else Visit { place }
  visit.draft.forget_counts()
  visit.draft.rebuild(@settled(now))
  @push(visit)
}

// It goes beneath the screens that may yet be restored, or rebuilt by a rotation.
fn Phone.push(edit self, take visit: Visit) {
  proved require if visit.draft.watch is some(watch) { @findings.may_blame(watch.stake) }
  proved require not @stack.holds(visit.place) and not @strays.waiting.has(visit.place)

  at = if @arrival?.has_user_left_app == false {
    @stack.size_to_front()
  } else {
    @stack.size_with_dormant()
  }

  @stack.visits.insert(at, visit)
}
