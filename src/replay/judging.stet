// Judging a return by the screen that it settles on, and the drafts that came through it.
part of replay

fn Phone.note_open_on_arrival(edit self, place: Place, now: Moment) {
  (settled, is_steady) = (@settled(now), @is_front_steady(now))
  edit arrival = @arrival else return

  // However long the app took to start, its time to settle runs from its first screen.
  if not arrival.has_shown_a_screen() {
    arrival.deadline = settled
    if arrival.return_id is some(id) { @findings.returns[id].shown = now }
  }

  arrival.note_open(place, is_steady)
}

// A screen that's torn down shows nothing, but that can't undo what the user saw before they left.
fn Phone.observe_front(edit self, now: Moment) {
  claim identical(@stack, old @stack) and @arrival?.return_id == old @arrival?.return_id

  edit arrival = @arrival else return
  if not @stack.is_blank() {
    arrival.observe(@stack.front_place(), now)
  } else if @away is none {
    arrival.observe_blank(@stack.front_place(), now)
  }
}

fn Phone.end_arrival(edit self) {
  claim @arrival is none and @rotation.settles_at == old @rotation.settles_at
  claim @stack.keeps_built(old @stack)
  claim if (old @rotation).is_settling()
      and old @arrival is some(arrival)
      and arrival.is_on_goal() {
    @stack.covers(old @stack)
  }

  claim @stack.is_within(old @stack)

  arrival = @arrival else return
  if not arrival.has_user_left_app { @stack.close_above_front() }
  @stack.cover_drafts()
  @decide(arrival.outcome())
  @arrival = none
  if arrival.outcome() is :wrong(_) and arrival.return_id is some(id) {
    @strand_drafts(id, arrival.goals, arrival.back_candidates)
  }

  @tidy()
}

// Records the outcome of the return that's being judged, if there is one. The first outcome stands.
fn Phone.decide(edit self, outcome: Outcome) {
  proved require outcome is not :elsewhere

  edit arrival = @arrival else return
  id = arrival.return_id.take() else return
  edit back = @findings.returns[id]
  back.outcome = outcome
  if edit back.link is some(link) { link.was_opened = arrival.front == link.target }
}

// The app closed these screens or never rebuilt them, so their drafts weren't discarded.
fn Phone.strand_drafts(edit self, return_id: Int, goals: [Place], back_candidates: [Place]) {
  proved require @arrival is none
  proved require 0 <= return_id < @findings.returns.size
    and @findings.returns[return_id].outcome is :wrong(_)
  claim @stack.keeps_built(old @stack)
  claim @stack.is_within(old @stack)

  watched = @stack.visits.filter_map(visit => visit.draft.watch.map(_ => visit.place))
  companions = watched + goals
  var closed = @stack.sweep()
  closed.retain(visit => visit.draft.watch is not none)
  prove every pledge: Pledge {
    if (old self).keeps(pledge) {
      every visit in closed { visit.place != pledge.place }
    }
  }

  for edit visit in closed {
    // An older watch moves to this return, unless its screen was only opened after the launch.
    was_open = @findings.returns[return_id].path.has(visit.place)
    visit.draft.go_astray(if was_open { return_id } else { none }, back_candidates.has(visit.place))
    (visit.presence, visit.is_torn_down) = (:live, false)
    @strays.add(Stray { visit, companions })
  }
}

fn Phone.settle_drafts(edit self, now: Moment) {
  proved require @arrival is none
  claim @stack.keeps_built(old @stack)
    and @stack.covers(old @stack)
    and @stack.is_within(old @stack)

  @conclude_watches(watch => watch.is_decided(now))
  @findings.confirm_doubts(doubt => now > doubt.until)
}

fn Phone.conclude_watches(edit self, is_due: fn(Watch) -> Bool) {
  claim @stack.keeps_built(old @stack)
  claim @stack.covers(old @stack)
  claim @stack.is_within(old @stack)

  for edit visit in @stack.visits {
    if visit.draft.watch is some(watch) and is_due(watch) { visit.conclude(edit @findings) }
  }
}

// These drafts came through the last return, so it isn't to blame for what happens to them next.
fn Phone.release_intact_drafts(edit self) {
  if @arrival is some(arrival) and (@lock is not none or arrival.was_left_locked) { return }
  @conclude_watches(watch => watch.fate() is :intact)
}
