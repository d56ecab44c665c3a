// Going back to a screen, past those above it.
part of replay

fn Phone.go_back_to(edit self, at: Int, now: Moment) {
  claim if (old @rotation).is_done(now) and old @arrival is none {
    every above in at + 1..@stack.visits.size {
      @stack.visits[above].presence is :passed_by_user | :closed
    }
  }

  for above in @stack.visits[at + 1..] {
    if above.presence is :live {
      @departures[above.place.screen] = Departure { place: above.place, time: now }
    }
  }

  // A return has its settling time to build upward, and so has a rotation that isn't yet done.
  if @arrival is not none or (@rotation.is_settling() and not @rotation.is_done(now)) {
    return @stack.pass_by_app_from(at + 1)
  }

  for edit visit in @stack.visits[at + 1..] {
    if visit.presence is :closed {
      visit.abandon(edit @findings)
    } else {
      visit.presence = :passed_by_user
    }
  }
}

// The screen in front has closed for good. If one beneath it has only just opened, that was Back.
fn Phone.leave_front(edit self, front: Visit, now: Moment) {
  beneath = @rotation.note_front_closed(front) else return
  if @stack.find(beneath) is some(at) { @go_back_to(at, now) }
}

// The app didn't go on upward, so the user has left the screens that they went back past.
fn Phone.end_building_upward(edit self) {
  claim @stack.keeps_built(old @stack) and @stack.is_within(old @stack)
  claim if (old self).is_rebuilding() { @stack.covers(old @stack) }
  claim every was in old @stack.visits {
    if was.presence is :passed_by_user {
      every visit in @stack.visits {
        if visit.place == was.place {
          visit.presence is :closed and visit.draft.has_nothing_to_lose()
        }
      }
    }
  }

  @rotation.end_building_upward()
  for edit visit in @stack.visits {
    if visit.presence is :passed_by_user { visit.abandon(edit @findings) }
  }

  @tidy()
}
