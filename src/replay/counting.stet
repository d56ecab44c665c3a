// The lines that count a screen's fields: `fields`, `save`, and an `open` with a count.
part of replay

fn Phone.count(edit self, place: Place, filled: Count, now: Moment) {
  // A user who's away can't move to another screen.
  claim if old @away is not none and (old @stack).front_place() is some(front) {
    @stack.front_place() == front
  }

  claim @stack.covers(old @stack)
  claim every pledge: Pledge {
    if (old self).keeps(pledge) and not place.refers_to(pledge.place) { @keeps(pledge) }
  }

  claim every pledge: Pledge {
    if (old self).keeps(pledge)
        and place.refers_to(pledge.place)
        and not (old self).is_ambiguous(place, pledge.place)
        and pledge.counted(filled, now) is some(next) {
      @keeps(next)
    }
  }

  // A screen that had only been covered isn't opened again when the user goes back to it. While
  // they're away, it's still covered.
  if @stack.find_mentioned(place) is none {
    if @departed(place, now) is not none { return }
    var visit = @strays.remove_mentioned(place) else return
    visit.draft.forget_counts()

    // A lock can't restart every missing draft's settling time, so however brief it is, it ends
    // them.
    if @last_locked is some(time) { visit.draft.stop_clocks(@settled(time)) }
    if @away is not none and @stack.front() is some(front) {
      @stack.visits.insert(front, visit)
    } else {
      @push(visit)
    }
  }

  // A return may show a torn-down screen by logging its count.
  is_arriving = @away is none and @arrival is not none
  found = if is_arriving { @stack.find_mentioned(place) } else { @stack.find_standing(place) }
  at = found else return
  settled = @settled(now)
  task = @stack.visits[at].place.task
  if @stack.visits[at].presence is :passed {
    // The user has left it, so its count shows nothing about a return.
    @stack.visits[at].conclude(edit @findings)
  } else if @away is none {
    @stack.visits[at].is_torn_down = false
  }

  edit draft = @stack.visits[at].draft
  if task is some(name) and @finished_tasks.has(name) { draft.expect_finished(filled, now) }
  if @away is none {
    draft.count_in_front(filled, now, settled)
  } else {
    draft.count_in_background(filled, now, settled)
  }

  if task is some(name) and draft.unfinished() > 0 { _ = @finished_tasks.swap_remove(name) }
}

fn Phone.save(edit self, place: Place, filled: Count) {
  at = @stack.find_mentioned(place) else return
  @stack.visits[at].draft.save(filled)
}
