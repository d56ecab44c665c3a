// An ignored screen, such as a PIN lock, that covers the app while something is settling.
part of replay

pub data Lock {
  screen: Text,
  since: Moment,
  // It went while the user was away. The return that they left still waits for their next launch.
  is_lifted: Bool = false,
  // The user has rotated the phone at it, so its `close` may be the first of the rotation's.
  was_rotated: Bool = false,
}

// How long the user takes over a lock mustn't decide whether a `close` is a rotation's own. So in
// front, the lock's `close` always ends it, and a rotation's half second never runs across its
// coming or going.
fn Phone.follow_lock(edit self, event: Event) {
  claim identical(self, Phone { ..old self, lock: @lock, rotation: @rotation })
    and @rotation.differs_only_in_teardown(old @rotation)
  claim if event.action is :close(_) and not @settings.ignores(event) {
    @rotation.teardown_began == old @rotation.teardown_began
  }

  (now, is_in_front) = (event.time, @away is none)
  match event.action {
    :open(place, _) => if not @settings.ignores(event) {
      if is_in_front or not @is_rebuilt_by_rotation(place, now) { @lift_lock(now) }
    } else if @lock is not none or @is_settling(now) {
      @lock = Lock { screen: place.screen, since: now }
      if is_in_front { @rotation.end_teardown() }
    }
    :close(place) => if @settings.ignores(event) and @lock?.screen == place.screen {
      if is_in_front or not @rotation.is_tearing_down(now) { @lift_lock(now) }
    }
    :rotate => if edit @lock is some(lock) { lock.was_rotated = is_in_front }
    else => {}
  }
}

fn Phone.is_settling(self, now: Moment) -> Bool {
  @arrival?.is_return == true
    or @stack.visits.any(visit => visit.draft.watch is some(watch) and now <= watch.deadline)
}

fn Phone.lift_lock(edit self, now: Moment) {
  if @away is none and @lock is some(lock) {
    if lock.was_rotated { @rotation.restart_teardown(now) } else { @rotation.end_teardown() }
  }

  if @away is none or @arrival is none { @lock = none }
  if edit @lock is some(lock) { lock.is_lifted = true }
}

// Starts again every time that was still running when the lock came up. This is done at each event
// beneath the lock, including the one that ends it.
fn Phone.restart_clocks(edit self, since: Moment, now: Moment) {
  claim @stack.is_arranged_as(old @stack) and @stack.is_within(old @stack)

  settled = @settled(now)
  @last_locked = now
  if edit @arrival is some(arrival) {
    arrival.deadline = max(arrival.deadline, settled)
    arrival.front_since = now
  }

  @rotation.restart_clocks(now, settled)
  if edit @findings.returns.last() is some(latest) and since - latest.shown <= @settings.settle {
    latest.shown = now
  }

  for edit doubt in @findings.doubts {
    if doubt.until >= since { doubt.until = settled }
  }

  for edit visit in @stack.visits {
    visit.draft.restart_clocks(since, settled)
    if edit @departures.get(visit.place.screen) is some(departure)
        and since - departure.time < glance {
      departure.time = now
    }
  }
}

// The user is back, after leaving while the lock was up. It ends with its process.
fn Phone.return_to_lock(edit self, has_survived: Bool) {
  claim (old @stack).covers(@stack)
  claim identical(@arrival, old @arrival)
  claim if (old @stack).is_unbuilt() { @stack.is_unbuilt() }

  if not has_survived and @arrival?.return_id is some(id) {
    @stack.rewind(@findings.returns[id].path)
  }

  for edit visit in @stack.visits { visit.draft.resume_watch(visit.presence is :live) }
  if not has_survived or @lock?.is_lifted == true { @lock = none }
}

// The log doesn't show the user getting past the lock, so what lay beneath it isn't judged.
fn Phone.abandon_lock(edit self) {
  claim @stack.is_arranged_as(old @stack)

  if @lock.take() is none { return }
  if edit @arrival is some(arrival) { arrival.return_id = none }
  for edit visit in @stack.visits { visit.draft.forget_low_count() }
}
