// A `rotate`, and what it means for the rest of the phone. Its stages are in rotation.stet.
part of replay

fn Phone.rotate(edit self, now: Moment) {
  end = @settled(now)
  @rotation.begin(@stack, now, end)
  if edit @arrival is some(arrival) { arrival.deadline = end }
  if edit @away is some(away) {
    away.was_rotated = true
  } else if edit @findings.returns.last() is some(latest)
      and now - latest.shown <= @settings.settle {
    latest.rotation = latest.rotation else :on_return
  } else if @arrival is none {
    @release_intact_drafts()
  }
}

fn Phone.settle_rotation(edit self) {
  if not @rotation.is_settling() { return }
  @rotation.end_settling()
  @tidy()
}

// Whether opening this screen is only the work of a rotation, and not a move back to it.
fn Phone.is_rebuilt_by_rotation(self, place: Place, now: Moment) -> Bool {
  at = @stack.find(place) else return false
  @rotation.owns_reopening(@stack.visits[at], @scene(), now)
}

fn Phone.scene(self) -> Scene {
  is_blank = @stack.is_blank()
  if @away is some(away) and (away.was_rotated or is_blank) { return :unseen }
  if @arrival is not none { :arriving } else if is_blank { :blank } else { :showing }
}
