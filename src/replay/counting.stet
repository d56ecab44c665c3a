// The lines that count a screen's fields: `fields`, `save`, and an `open` with a count.
part of replay

fn Phone.count(edit self, place: Place, filled: Count, now: Moment) {
  // A user who's away can't move to another screen.
  claim if old @away is not none and (old @stack).front_place() is some(front) {
    @stack.front_place() == front
  }

  claim @stack.covers(old @stack)
  claim every pledge: Pledge {
    if (old self).keeps(pledge) and not place.refers_to(pledge.place) { @keeps(pledge) }
  }

  claim every pledge: Pledge {
    if (old self).keeps(pledge)
        and place.refers_to(pledge.place)
        and not (old self).is_ambiguous(place, pledge.place)
        and pledge.counted(filled, now) is some(next) {
      @keeps(next)
    }
  }

  if @stack.find_mentioned(place) is none { @uncover_missing(place, now) }
  at = @find_counted(place) else return
  @note_counted(at)
  @count_draft(at, filled, now)
}

// A screen that had only been covered isn't opened again when the user goes back to it, so it's a
// count that brings its missing draft back. While they're away, it's still covered.
fn Phone.uncover_missing(edit self, place: Place, now: Moment) {
  if @departed(place, now) is not none { return }
  var visit = @strays.remove_mentioned(place) else return
  visit.draft.forget_counts()

  // A lock can't restart every missing draft's settling time, so however brief it is, it ends them.
  if @last_locked is some(time) { visit.draft.stop_clocks(@settled(time)) }
  if @away is not none and @stack.front() is some(front) {
    @stack.visits.insert(front, visit)
  } else {
    @push(visit)
  }
}

// A torn-down screen logs nothing, but a return may show one by logging its count.
fn Phone.find_counted(self, place: Place) -> Int? {
  is_arriving = @away is none and @arrival is not none
  if is_arriving { @stack.find_mentioned(place) } else { @stack.find_standing(place) }
}

// In front, a count shows that its screen is standing. But if the user has gone back past it, it
// shows nothing about a return.
fn Phone.note_counted(edit self, at: Int) {
  edit visit = @stack.visits[at]
  if visit.presence is :passed_by_user {
    visit.conclude(edit @findings)
  } else if @away is none {
    visit.is_torn_down = false
  }
}

// A finished task stays finished, even on a new visit, until a count shows new work.
fn Phone.count_draft(edit self, at: Int, filled: Count, now: Moment) {
  settled = @settled(now)
  task = @stack.visits[at].place.task
  edit draft = @stack.visits[at].draft
  if task is some(name) and @finished_tasks.has(name) { draft.expect_finished(filled, now) }
  if @away is none {
    draft.count_in_front(filled, now, settled)
  } else {
    draft.count_in_background(filled, now, settled)
  }

  if task is some(name) and draft.unfinished() > 0 { _ = @finished_tasks.swap_remove(name) }
}

fn Phone.save(edit self, place: Place, filled: Count) {
  at = @stack.find_mentioned(place) else return
  @stack.visits[at].draft.save(filled)
}
