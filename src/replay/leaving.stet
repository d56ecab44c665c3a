// The user leaves the app, by a `background` or a `quit`.
part of replay

// The time since the app went to the background.
data Away {
  since: Moment,
  was_rotated: Bool = false,
  has_opened_a_screen: Bool = false,
  // A launch is missing before it, so the stack can't be trusted.
  follows_gap: Bool = false,
}

fn Phone.time_away(self, now: Moment) -> Duration { now - (@away?.since else now) }

fn Phone.background(edit self, now: Moment) {
  claim every end: Moment {
    if (old self).is_rotating_until(end) { @is_rotating_until(end) }
  }

  @resume_screens()
  if @away?.has_opened_a_screen == true { @abandon_lock() }

  // An app that's being rotated finishes that in the background.
  if @rotation.is_settling() { @leave_rotating_screen() } else { @leave_screen() }
  @release_intact_drafts()
  if @away is some(away) {
    if not away.has_opened_a_screen { return }

    // The app has been in use since it last left, so a launch is missing from the log.
    @record_missing_launch()
  }

  @away = Away {
    since: now,
    was_rotated: @away?.was_rotated == true,
    follows_gap: @away is not none,
  }
}

// With no rotation to explain it, a screen that opens shows that the app is in use.
fn Phone.note_open_while_away(edit self) {
  if edit @away is some(away) and not @rotation.is_settling() { away.has_opened_a_screen = true }
}

// The user stops looking, so whatever is on the screen now is what they got, unless it's locked.
fn Phone.leave_screen(edit self) {
  claim if old @arrival is none {
    @arrival is none and every visit in @stack.visits { (old @stack).holds(visit.place) }
  }

  @settle_rotation()
  if @lock is none and @arrival is some(arrival) and arrival.has_shown_a_screen() { @end_arrival() }
}

// The user stops looking while a rotation may yet build upward. Whatever closes from now on, the
// screens beneath the one that the user saw stay.
fn Phone.leave_rotating_screen(edit self) {
  edit arrival = @arrival else return
  if @lock is not none or arrival.has_user_left_app or not arrival.has_shown_a_screen() { return }
  arrival.has_user_left_app = true
  @stack.pass_by_app_from(@stack.size_to_front())
}

fn Phone.quit(edit self) {
  claim not @is_rebuilding() and every visit in @stack.visits { visit.presence is :closed }

  @abandon_lock()
  @settle_rotation()
  @end_arrival()
  @stack.close_all()
  @live_process = none
}
