// A `launch`: inferring a death, and joining the return to the task that was interrupted.
part of replay

fn Phone.launch(edit self, process: Str, via: Via, event: Event) {
  // After a link to none of the screens that were left, there's nothing to judge, and no draft to
  // check but for an earlier death.
  claim if via is :link(target)
      and old @arrival is none
      and every visit in old @stack.visits { target != visit.place } {
    @arrival?.return_id is none and @only_watches_deaths()
  }

  claim if (old @findings).excuses_links() { @findings.excuses_links() }

  claim if old @live_process != process { @is_excused_by(via) }

  claim @live_process == process
  claim @release() == (old self).release_after(event)
  claim @findings.deaths
    == old @findings.deaths
      + if old @live_process is some(known) and known != process { 1 } else { 0 }
  claim every id in (old @findings.returns.size)..@findings.returns.size {
    @findings.returns[id].via == via and @findings.returns[id].source == event.source
  }

  claim if (old @away is not none or old @live_process != process)
      and @arrival?.return_id is some(id) {
    id >= old @findings.returns.size
  }

  claim if old @live_process == process
      and old @away is none
      and old @arrival?.return_id is some(id)
      and (old self).is_led_elsewhere(via) {
    @findings.returns[id].outcome is :elsewhere
  }

  is_known = @live_process is not none and @away?.follows_gap != true
  has_died = @live_process is some(known) and known != process
  if has_died { @findings.deaths += 1 }
  @live_process = process

  if has_died or @away is not none or not is_known {
    @come_to_front(is_known, is_known and not has_died, via, event)
  }

  @follow_release(process, has_died, event)

  // A link can also be delivered just after the launch that it caused.
  @follow_link(via)
}

fn Phone.come_to_front(edit self, is_known: Bool, has_survived: Bool, via: Via, launch: Event) {
  claim @adds_return(old self, via, launch)
  claim @arrival is not none
  claim if not has_survived { @stack.is_unbuilt() and @arrival?.is_in_new_process == true }
  claim if old @arrival is none {
    (every visit in @stack.visits { (old @stack).holds(visit.place) })
      and @arrival is some(arrival)
      and every goal in arrival.goals { (old @stack).holds(goal) }
  }

  @resume_screens()

  // A process that survived may be partway through a rotation, which goes on after the launch.
  if has_survived and @rotation.is_tearing_down(launch.time) { @stack.reinstate(@rotation.path) }
  settles_at = @rotation.settles_at

  // A lock with no return to judge behind it has no task to hand on to a new process.
  if not has_survived and @arrival is some(arrival) and arrival.return_id is none {
    @abandon_lock()
  }

  @leave_screen()
  if @arrival is none { @begin_arrival(is_known, via, launch) } else { @retry_return(via, launch) }
  if has_survived { @rotation.resume_settling(settles_at) } else { @lose_process() }
  @away = none
  if @lock is not none or @arrival?.was_left_locked == true { @return_to_lock(has_survived) }
  @watch_drafts(launch.time)
}

// Either nothing is being judged, or it's one new return, for this launch.
spec fn Phone.adds_return(self, before: Phone, via: Via, launch: Event) -> Bool {
  id = before.findings.returns.size
  (@findings.returns.size == id and @arrival?.return_id is none)
    or (@findings.returns.size == id + 1
      and @arrival is some(arrival)
      and arrival.return_id == id
      and @findings.returns[id].via == via
      and @findings.returns[id].source == launch.source
      and if @findings.returns[id].is_by_other_link() { leads_elsewhere(via, arrival.goals) })
}

// Nothing is judged unless the log shows how the user got here.
fn Phone.begin_arrival(edit self, is_known: Bool, via: Via, launch: Event) {
  proved require @arrival is none and not @rotation.is_settling()
  claim @adds_return(old self, via, launch)
  claim @arrival is some(arrival) and every goal in arrival.goals { (old @stack).holds(goal) }
  claim (old @stack).covers(@stack)

  // Screens that were never rebuilt can't have been what the user was looking at.
  @stack.close_above_front()
  @tidy()
  is_locked = @lock is not none
  @conclude_watches(watch => match watch.fate() {
    :intact => true
    :lost(_) => not is_locked
    :unchecked => false
  })

  prove every visit in @stack.visits { visit.presence is not :closed }

  now = launch.time
  goals = @stack.goals()
  var return_id: Int? = none
  if is_known and goals.first() is some(goal) {
    return_id = @findings.returns.size
    @findings.returns.push(Return {
      path: @stack.path(),
      screen: goal.screen,
      buried_drafts: @stack.buried_drafts(),
      has_draft: @stack.has_work(),
      time: now,
      shown: now,
      away: @time_away(now),
      in_background: @time_away(now),
      via,
      source: launch.source,
      left_in: @release(),
      came_back_in: @release_after(launch),
      rotation: if @away?.was_rotated == true { :while_away } else { none },
    })
  }

  prove if return_id is some(id) { @findings.returns[id].is_aimed_at(goals) }

  @arrival = Arrival {
    is_return: is_known,
    resumable: if is_known { [] } else { @stack.live_places() },
    return_id,
    goals,
    deadline: @settled(now),
    front_since: now,
  }
}

// The last launch showed nothing but perhaps a lock, so it stays unjudged and this one takes over
// its task.
fn Phone.retry_return(edit self, via: Via, launch: Event) {
  claim @adds_return(old self, via, launch)
  claim @arrival?.goals == old @arrival?.goals

  is_rotated = @away?.was_rotated == true
  came_back_in = @release_after(launch)
  time_away = @time_away(launch.time)
  edit arrival = @arrival else return
  (arrival.front, arrival.landing, arrival.back_candidates, arrival.has_user_left_app) =
    (none, none, [], false)
  if @lock is not none { arrival.was_left_locked = true }
  earlier_id = arrival.return_id else return
  earlier = @findings.returns[earlier_id]
  (id, now) = (@findings.returns.size, launch.time)
  @findings.returns.push(Return {
    ..earlier,
    has_draft: earlier.has_draft or @stack.has_work(),
    time: now,
    shown: now,
    away: earlier.away + (now - earlier.time),
    in_background: earlier.in_background + time_away,
    via,
    link: none,
    source: launch.source,
    came_back_in,
    rotation: if is_rotated or earlier.rotation is not none { :while_away } else { none },
  })

  arrival.return_id = id
  for edit visit in @stack.visits { visit.draft.move_watch(earlier_id, id) }
}

// A return that was retried keeps the way that its process first ended.
fn Phone.lose_process(edit self) {
  claim @stack.is_unbuilt() and (old @stack).covers(@stack)
  claim if old @arrival is not none { @arrival?.is_in_new_process == true }

  @stack.suspend()
  edit arrival = @arrival else return
  arrival.is_in_new_process = true
  id = arrival.return_id else return
  edit absence = @findings.returns[id].absence
  if absence is :survived {
    absence = if @away is none { :crashed } else { :killed }
  }
}

fn Phone.watch_drafts(edit self, now: Moment) {
  claim @stack.is_arranged_as(old @stack)
  claim identical(@arrival, old @arrival)

  id = @arrival?.return_id else return @excuse_drafts(may_be_standing: @may_resume_screens())
  if @arrival?.was_left_locked != true {
    @stack.begin_watches(id, @findings.returns[id].path, @settled(now))
  }
}

// A launch that isn't judged may have cleared any draft. But if it found the process alive, one
// that's been unseen since a death is still that death's to answer for. The counts of screens that
// may yet be resumed stay trusted.
fn Phone.excuse_drafts(edit self, may_be_standing: Bool = false) {
  has_survived = may_be_standing or @arrival?.is_in_new_process != true
  for edit visit in @stack.visits {
    if has_survived
        and visit.draft.watch is some(watch)
        and @findings.is_unseen_since_death(watch) {
      continue
    }

    visit.draft.excuse(may_be_standing or visit.presence is :live)
  }
}

fn Phone.may_resume_screens(self) -> Bool {
  @arrival is some(arrival) and not arrival.resumable.is_empty()
}

// A launch that can't be judged has opened nothing, so it found the screens as they were left.
fn Phone.resume_screens(edit self) {
  arrival = @arrival else return
  if arrival.resumable.is_empty() { return }
  @stack.resume(arrival.resumable)
  @arrival = none
}

// Or else it opens a screen first, and may have cleared any draft.
fn Phone.start_afresh(edit self) {
  claim @stack.is_arranged_as(old @stack)
  claim @arrival?.deadline == old @arrival?.deadline

  edit arrival = @arrival else return
  if arrival.resumable.is_empty() { return }
  (arrival.resumable, arrival.goals) = ([], [])
  @excuse_drafts()
}
