// Follows one phone through its events.
part replay/judging, replay/launching, replay/leaving, replay/linking, replay/locking
part replay/passing, replay/pledge, replay/rotating, replay/rotation_proof, replay/updating

import ./arrival { Arrival, glance, leads_elsewhere }
import ./draft { Sent }
import ./events { Count, Event, Place, Via }
import ./findings { DraftLink, Findings, Loss, Outcome, Return }
import ./rotation { Rotation, Scene }
import ./stack { Stack, Visit }
import ./strays { Stray, Strays }
import ./watch { Watch }

pub data Settings {
  // How long an app may take to rebuild its screens and fill them in.
  settle: Duration = 3s,
  // Screens that only stand in the way for a moment, such as a splash or a PIN lock.
  ignored: List<Text> = [],
}

// When a screen was closed, or the user went back to one beneath it.
data Departure { place: Place, time: Moment }

pub type Phone {
  settings: Settings,
  pub readonly stack: Stack = Stack {},
  pub readonly findings: Findings = Findings {},
  // None if it isn't known, or the user quit.
  process: Text? = none,
  // This outlasts a quit, which the process may too.
  run: Run? = none,
  away: Away? = none,
  strays: Strays = Strays(),
  // The latest for each screen, unless it has been opened since.
  departures: Map<Text, Departure> = Map(),
  // The tasks that were submitted or discarded, and have had no new work since.
  finished_tasks: Set<Text> = Set(),
  pub readonly arrival: Arrival? = none,
  // Nothing settles while there's one.
  pub readonly lock: Lock? = none,
  last_locked: Moment? = none,
  rotation: Rotation = Rotation(),
}
  // Only a return with no outcome is being judged.
  claim if @arrival?.return_id is some(id) {
    0 <= id < @findings.returns.size and @findings.returns[id].outcome is :unseen
  }
  claim if @arrival is some(arrival) and arrival.return_id is some(id) {
    @findings.returns[id].is_aimed_at(arrival.goals)
  }
  claim if @arrival is some(arrival) and arrival.return_id is some(id) {
    @findings.returns[id].absence is :survived or arrival.is_in_new_process
  }
  claim if @is_in_doubt() { @arrival?.return_id is none }
  // No draft is lost to a link to something else, or is being watched for one.
  claim every visit in @stack.visits {
    if visit.draft.watch is some(watch) { @findings.may_blame(watch.stake) }
  }
  claim every doubt in @findings.doubts { @findings.may_blame(doubt.loss.stake) }
  // What a link can't take back is only put down to a return that has been judged.
  claim every _, stray in @strays.waiting {
    if stray.visit.draft.watch is some(watch) {
      @findings.may_blame(watch.stake) and @arrival?.return_id != watch.stake.return_id
    }
  }
  claim every loss in @findings.losses {
    @findings.may_blame(loss.stake) and @arrival?.return_id != loss.stake.return_id
  }
  claim every loss in @findings.losses { loss.is_within_stake() }
  claim every doubt in @findings.doubts { doubt.loss.is_within_stake() }
  // A draft is only followed once: no screen is in the stack twice, or both there and missing.
  claim @stack.has_no_repeats()
  claim every visit in @stack.visits { not @strays.waiting.has(visit.place) }
  // Nothing but a count or a new visit can give a screen something to lose.
  claim every method except [take_event, apply, open, push, count, finish] {
    every pledge: Pledge {
      if (old self).keeps(pledge) { @keeps(pledge) }
    }
  }
  claim every method { @settings == old @settings }
  // A return keeps its facts, and its outcome once it has one.
  claim every method { @findings.keeps_returns(old @findings) }

pub fn Phone.new(settings: Settings) -> Phone { Phone { settings } }

pub fn replay(events: [Event], settings: Settings) -> Findings {
  // A return by a link to something else is never the wrong screen, and no draft is lost to it,
  // whatever comes before or after it.
  claim result.excuses_links()
  claim every loss in result.losses { not result.returns[loss.stake.return_id].is_by_other_link() }

  // Every loss is of at least one field, and at most what was at stake. None is left in doubt.
  claim every loss in result.losses { loss.is_within_stake() }
  claim result.doubts.is_empty()

  // Each return is a launch in the log, and has its line.
  claim every back in result.returns {
    any event in events { back.is_launched_by(event) }
  }

  var phone = Phone(settings)
  for event in events { phone.take_event(event) }

  phone.end_log()
  phone.findings
}

pub fn Phone.take_event(edit self, event: Event) {
  // A death is a launch in a different process, and nothing else is.
  claim @findings.deaths
    == old @findings.deaths + match event.action {
      :launch(process, _, _) if old @process is some(known) and known != process => 1
      else => 0
    }

  claim if event.action is :launch(process, _, _) { @process == process }

  // A launch runs the release that it names, or else keeps the last one's in the same process.
  claim @release() == match event.action {
    :launch(_, _, some(named)) => named
    :launch(process, _, none) if old @run?.process != process => none
    else => (old self).release()
  }

  // Only opening a screen can be a visit.
  claim if event.action is not :open(_, _) { identical(@findings.visits, old @findings.visits) }

  // A rotation can't make the next launch look like a death either.
  claim if event.action is :rotate { @process == old @process }

  // The screens that are built outlast a rotation, and its settling time.
  claim if event.action is :rotate {
    @is_rotating_until(@settled(event.time)) and @stack.keeps_built(old @stack)
  }

  claim @keeps_rotating(old self, event)

  claim if (old @findings).excuses_links() { @findings.excuses_links() }
  claim every id in (old @findings.returns.size)..@findings.returns.size {
    @findings.returns[id].is_launched_by(event)
  }

  // When the app comes to the front, it's that launch that gets judged, and never an earlier one.
  claim if event.action is :launch(process, _, _)
      and (old @away is not none or old @process != process)
      and @arrival?.return_id is some(id) {
    @findings.returns[id].is_launched_by(event)
  }

  // A screen with nothing to lose stays that way, unless this is new work on it.
  claim @keeps_pledges(old self, event)

  // A submit or a discard leaves nothing to lose, on its screen or on any other step of its task.
  claim @makes_pledges(old self, event)

  // Quitting discards every open draft. So does Back, unless the app may be rebuilding the screen.
  claim if event.action is :quit { @stack.visits.is_empty() }
  claim if event.action is :close(place)
      and not (old self).is_rebuilding()
      and not (old @rotation).is_tearing_down(event.time)
      and not @settings.ignores(event)
      and not (old self).is_ambiguous(place, place) {
    not @stack.holds(place) and not @strays.waiting.has(place)
  }

  // A link to something else that starts a new process leaves no open screen with anything to lose.
  claim if event.action is :launch(process, via, _) and old @process != process {
    @is_excused_by(via)
  }

  // A link to something else that's delivered while a launch is settling belongs to that launch.
  claim if event.action is :launch(process, via, _)
      and old @process == process
      and old @away is none
      and old @arrival is some(arrival)
      and not arrival.is_over(event.time)
      and arrival.return_id is some(id)
      and (old self).is_led_elsewhere(via) {
    @findings.returns[id].outcome is :elsewhere
  }

  @pass_time(event.time)
  prove every pledge: Pledge {
    if (old self).is_pledged_by(event, pledge) { @is_pledged_by(event, pledge) }
  }

  @follow_lock(event)
  if not @settings.ignores(event) { @apply(event) }
  @tidy()
  if @arrival?.is_left != true or event.action is :open(_, _) { @observe_front(event.time) }
}

pub fn Phone.end_log(edit self) {
  claim @findings.doubts.is_empty()

  @abandon_lock()
  @end_arrival()
  @conclude_watches(_ => true)
  @findings.confirm_doubts(_ => true)
  for visit in @strays.remove_all() {
    watch = visit.draft.watch else panic("only a watched draft goes astray")
    @findings.losses.push(Loss {
      place: visit.place,
      stake: watch.stake,
      fields: watch.stake.fields,
      was_seen: false,
    })
  }
}

fn Settings.ignores(self, event: Event) -> Bool {
  match event.action {
    :open(place, _) | :close(place) | :fields(place, _) | :save(place, _) =>
      @ignored.has(place.screen)
    // Submitting a PIN doesn't finish the form beneath it, but naming the form's task does.
    :submit(place) | :discard(place) => @ignored.has(place.screen) and place.task is none
    :launch(_, _, _) | :background | :quit | :rotate => false
  }
}

fn Phone.apply(edit self, event: Event) {
  proved require not @settings.ignores(event)
  claim if event.action is :rotate {
    @is_rotating_until(@settled(event.time)) and @stack.keeps_built(old @stack)
  }

  claim @keeps_rotating(old self, event)
  claim if event.action is :launch(process, via, _) and old @process != process {
    @is_excused_by(via)
  }

  claim if event.action is :launch(process, via, _)
      and (old @away is not none or old @process != process)
      and @arrival?.return_id is some(id) {
    @findings.returns[id].via == via and @findings.returns[id].source == event.source
  }

  claim if event.action is :quit {
    not @is_rebuilding() and every visit in @stack.visits { visit.presence is :closed }
  }

  claim if event.action is :close(place)
      and not (old @rotation).is_tearing_down(event.time)
      and not (old self).is_ambiguous(place, place) {
    @is_rebuilding() == (old self).is_rebuilding() and @has_closed(place)
  }

  claim @makes_pledges(old self, event)

  claim @keeps_pledges(old self, event)
  claim @release() == (old self).release_after(event)

  now = event.time
  match event.action {
    :launch(process, via, _) => @launch(process, via, event)
    :background => @background(now)
    :quit => @quit()
    :rotate => @rotate(now)
    :open(place, filled) => {
      @open(place, now)
      if filled is some(count) { @count(place, count, now) }
    }
    :close(place) => @close(place, now)
    :fields(place, filled) => {
      @resume_screens()
      @count(place, filled, now)
    }
    :save(place, filled) => @save(place, filled)
    :submit(place) | :discard(place) => @finish(place, now)
  }
}

// Draws the conclusions that only needed time to pass.
fn Phone.pass_time(edit self, now: Moment) {
  claim @stack.keeps_built(old @stack)
  claim every end: Moment {
    if (old self).is_rotating_until(end) and now <= end {
      @is_rotating_until(end) and @stack.covers(old @stack)
    }
  }

  claim if old @arrival is none { @arrival is none and identical(@strays, old @strays) }
  claim @stack.is_within(old @stack)

  claim if not (old self).is_rebuilding() { not @is_rebuilding() }
  claim if old @arrival is some(arrival) and not arrival.is_over(now) {
    @arrival?.return_id == arrival.return_id and @arrival?.goals == arrival.goals
  }

  // However long a lock stays up, the return beneath it doesn't settle.
  claim if old @lock is not none and old @arrival is not none and @settled(now) >= now {
    @arrival is not none and @arrival?.return_id == old @arrival?.return_id
  }

  if @lock?.since is some(since) { @restart_clocks(since, now) }
  prove every end: Moment {
    if (old self).is_rotating_until(end) { @is_rotating_until(end) }
  }

  if @rotation.is_upward_step_overdue(now) { @end_building_upward() }
  if @rotation.is_settling_due(now) { @settle_rotation() }
  if @arrival is some(arrival) and arrival.is_over(now) { @end_arrival() }

  if @arrival is none { @settle_drafts(now) }
}

fn Phone.settled(self, now: Moment) -> Moment { now + @settings.settle }

fn Phone.is_rebuilding(self) -> Bool { @rotation.is_settling() or @arrival is not none }

fn Phone.tidy(edit self) {
  claim if not (old self).is_rebuilding() {
    every visit in @stack.visits {
      any was in old @stack.visits { was.place == visit.place and was.presence is not :closed }
    }
  }

  claim @stack.keeps_built(old @stack)
  claim if (old self).is_rebuilding() { identical(self, old self) }

  claim @stack.is_within(old @stack)

  if @is_rebuilding() { return }
  var closed = @stack.sweep(spares_torn_down: @rotation.is_building_upward())
  for edit visit in closed { visit.conclude(edit @findings) }
}

fn Phone.open(edit self, place: Place, now: Moment) {
  claim @stack.covers(old @stack)
  claim every end: Moment {
    if (old self).is_rotating_until(end) and end <= @settled(now) { @is_rotating_until(end) }
  }

  // Building a screen again isn't a new visit.
  claim if (old @stack.visits).any(visit => visit.place == place) {
    identical(@findings.visits, old @findings.visits)
  }

  claim every pledge: Pledge {
    if (old self).keeps(pledge) and place != pledge.place { @keeps(pledge) }
  }

  claim every pledge: Pledge {
    if (old self).keeps(pledge) and place == pledge.place and (old @stack).holds(place) {
      @keeps(pledge.rebuilt(@settled(now)))
    }
  }

  claim if not (old @stack).holds(place) { @findings.counts_a_visit(old @findings, place) }

  claim every visit in @stack.visits { visit.place == place or (old @stack).holds(visit.place) }

  @start_afresh()
  settled = @settled(now)
  if edit @away is some(away) and not @rotation.is_settling() { away.has_opened_a_screen = true }

  // However long the app took to start, its time to settle runs from its first screen.
  if edit @arrival is some(arrival) and not arrival.has_shown_a_screen() {
    arrival.deadline = settled
    if arrival.return_id is some(id) { @findings.returns[id].shown = now }
  }

  is_steady = @is_front_steady(now)
  if edit @arrival is some(arrival) { arrival.note_open(place, is_steady) }

  left = @departures.swap_remove(place.screen)
  if @stack.find(place) is some(at) {
    // The user got their draft back and left it, so they're starting afresh.
    if left is some(departure)
        and departure.place == place
        and now - departure.time >= glance
        and @stack.visits[at].draft.watch?.was_seen_whole() == true {
      @stack.visits[at].conclude(edit @findings)
    }

    @reopen(at, now)
    @stack.visits[at].draft.rebuild(settled)
  } else {
    @findings.visits.increment(place.screen)
    if @run?.release is some(name) { @findings.usage_of(name).visits.increment(place.screen) }

    var visit = @strays.remove(place) else Visit { place }
    visit.draft.forget_counts()
    visit.draft.rebuild(settled)
    @push(visit)
  }
}

// It goes beneath the screens that may yet be restored, or rebuilt by a rotation.
fn Phone.push(edit self, take visit: Visit) {
  proved require if visit.draft.watch is some(watch) { @findings.may_blame(watch.stake) }
  proved require not @stack.holds(visit.place) and not @strays.waiting.has(visit.place)

  at = if @arrival?.is_left == false { @stack.depth() } else { @stack.height() }
  @stack.visits.insert(at, visit)
}

// The closed visit that a line with no task is about, when its screen is no longer in the stack. If
// the screen has a missing draft too, the line is about that, unless it comes at once.
fn Phone.departed(self, named: Place, now: Moment) -> Place? {
  if named.task is not none or @strays.waiting.has(named) { return none }
  left = try @departures.get(named.screen)
  if @strays.waiting.has(left.place) { return none }
  if @strays.latest(named.screen) is not none and now - left.time >= glance { return none }
  left.place
}

spec fn Phone.has_closed(self, place: Place) -> Bool {
  not @strays.waiting.has(place)
    and every visit in @stack.visits { visit.place != place or visit.presence is :closed }
}

fn Phone.close(edit self, place: Place, now: Moment) {
  claim if not (old self).is_ambiguous(place, place) and not (old @rotation).is_tearing_down(now) {
    @has_closed(place)
  }

  // A rotation's own close leaves every screen where it was, with its draft, and settles nothing.
  claim if (old @rotation).is_tearing_down(now) {
    @stack.is_arranged_as(old @stack)
      and (every at, was in old @stack.visits { identical(@stack.visits[at].draft, was.draft) })
      and identical(self, Phone { ..old self, stack: @stack })
  }

  if @rotation.is_tearing_down(now) {
    if @stack.find_standing(place) is some(at) { @stack.visits[at].is_torn_down = true }
    return
  }

  at = @find_closing(place, now) else return @close_missing(place, now)
  was_left = @arrival is some(arrival) and arrival.left.has(@stack.visits[at].place)
  is_front = @stack.front() == at
  if was_left or (is_front and @is_front_steady(now)) { @back_out_of(at) }
  if is_front { @leave_front(@stack.visits[at], now) }

  edit visit = @stack.visits[at]
  if visit.presence is :passed { visit.abandon(edit @findings) } else { visit.presence = :closed }
  @departures[place.screen] = Departure { place: visit.place, time: now }
}

// The user has seen this screen and is leaving it, so its draft mustn't go astray. Those beneath it
// have been hidden until now, and may yet be rebuilt.
fn Phone.back_out_of(edit self, at: Int) {
  claim @stack.is_arranged_as(old @stack) and @stack.is_within(old @stack)

  @stack.cover_drafts()
  @stack.visits[at].conclude(edit @findings)
}

// Whether a return has shown the screen in front for long enough, with no rotation, that it's the
// user who leaves it.
fn Phone.is_front_steady(self, now: Moment) -> Bool {
  @arrival is some(arrival) and arrival.is_steady(now) and not @rotation.is_tearing_down(now)
}

// If the user has just gone back from one visit of a screen to another, it's the first that closes.
fn Phone.find_closing(self, place: Place, now: Moment) -> Int? {
  arrival = @arrival else return @stack.find_mentioned(place)
  left = @stack.visits.find_last_where(visit => {
    visit.presence is :displaced and place.refers_to(visit.place) and arrival.left.has(visit.place)
  })

  if left is none or arrival.is_steady(now) { @stack.find_mentioned(place) } else { left }
}

// This discards a missing draft, but doesn't undo a loss that the user saw before they left it.
fn Phone.close_missing(edit self, place: Place, now: Moment) {
  if @departed(place, now) is not none { return }
  var visit = @strays.remove_mentioned(place) else return
  if visit.draft.watch?.fate() is some(:lost(_)) { visit.conclude(edit @findings) }
}

fn Phone.count(edit self, place: Place, filled: Count, now: Moment) {
  // A user who's away can't move to another screen.
  claim if old @away is not none and (old @stack).front_place() is some(front) {
    @stack.front_place() == front
  }

  claim @stack.covers(old @stack)
  claim every pledge: Pledge {
    if (old self).keeps(pledge) and not place.refers_to(pledge.place) { @keeps(pledge) }
  }

  claim every pledge: Pledge {
    if (old self).keeps(pledge)
        and place.refers_to(pledge.place)
        and not (old self).is_ambiguous(place, pledge.place)
        and pledge.counted(filled, now) is some(next) {
      @keeps(next)
    }
  }

  // A screen that had only been covered isn't opened again when the user goes back to it. While
  // they're away, it's still covered.
  if @stack.find_mentioned(place) is none {
    if @departed(place, now) is not none { return }
    var visit = @strays.remove_mentioned(place) else return
    visit.draft.forget_counts()

    // A lock can't restart every missing draft's settling time, so however brief it is, it ends
    // them.
    if @last_locked is some(time) { visit.draft.stop_clocks(@settled(time)) }
    if @away is not none and @stack.front() is some(front) {
      @stack.visits.insert(front, visit)
    } else {
      @push(visit)
    }
  }

  // A return may show a torn-down screen by logging its count.
  is_arriving = @away is none and @arrival is not none
  found = if is_arriving { @stack.find_mentioned(place) } else { @stack.find_standing(place) }
  at = found else return
  settled = @settled(now)
  task = @stack.visits[at].place.task
  if @stack.visits[at].presence is :passed {
    // The user has left it, so its count shows nothing about a return.
    @stack.visits[at].conclude(edit @findings)
  } else if @away is none {
    @stack.visits[at].is_torn_down = false
  }

  edit draft = @stack.visits[at].draft
  if task is some(name) and @finished_tasks.has(name) { draft.expect_finished(filled, now) }
  if @away is none {
    draft.count_in_front(filled, now, settled)
  } else {
    draft.count_in_background(filled, now, settled)
  }

  if task is some(name) and draft.unfinished() > 0 { _ = @finished_tasks.swap_remove(name) }
}

fn Phone.save(edit self, place: Place, filled: Count) {
  at = @stack.find_mentioned(place) else return
  @stack.visits[at].draft.save(filled)
}

fn Phone.finish(edit self, mentioned: Place, now: Moment) {
  // Finishing work never records a loss.
  claim every place: Place {
    @findings.losses_on(place) <= (old @findings).losses_on(place)
  }

  claim every place: Place {
    if (old self).is_ended_by(mentioned, place) {
      not @strays.waiting.has(place) and every at, visit in @stack.visits {
        if visit.place == place {
          visit.draft.is_only(Sent {
            shown: (old @stack).visits[at].draft.filled,
            echo_until: @settled(now),
          })
        }
      }
    }
  }

  // It doesn't end the check on another task's draft, or the judging of a return that has one.
  claim every at, was in old @stack.visits {
    if was.place.task is some(one) and mentioned.task is some(other) and one != other {
      identical(@stack.visits[at], was)
    }
  }

  claim if old @arrival?.return_id is some(id) {
    every visit in @stack.visits {
      if visit.draft.watch is not none and (old @findings).returns[id].path.has(visit.place) {
        @arrival?.return_id == id
      }
    }
  }

  claim @stack.visits.size == old @stack.visits.size
  claim every pledge: Pledge {
    if (old self).keeps(pledge)
        and not (pledge.sent is some(sent) and @settled(now) < sent.echo_until) {
      @keeps(pledge)
    }
  }

  place = if @find_finishing(mentioned, now) is some(at) {
    @stack.visits[at].place
  } else {
    @departed(mentioned, now) else mentioned
  }

  // A draft that has been seen whole came back, however soon it's finished.
  for visit in @stack.visits {
    if visit.place.may_share_task(place) and visit.draft.watch is some(watch) {
      @findings.note_if_whole(visit.place, watch)
    }
  }

  @stack.finish(place, @settled(now))
  if place.task is some(name) { @finished_tasks.add(name) }
  @findings.doubts.retain(doubt => now > doubt.until or not doubt.loss.place.may_share_task(place))
  @strays.finish(place, @stack.path().filter(step => step.may_share_task(place)))

  if @arrival is some(arrival) and arrival.is_ended_by(place) { @expect_other_draft() }
}

// A rotation keeps the visits that the user has left, but a line is still about the last to close.
fn Phone.find_finishing(self, place: Place, now: Moment) -> Int? {
  at = try @stack.find_mentioned(place)
  if @arrival is not none or @stack.visits[at].presence.stays() { return at }
  left = @departed(place, now) else return at
  @stack.visits.find_where(visit => visit.place == left and place.refers_to(left)) else at
}

// The task that the app was coming back to is over. Unless that leaves another's draft, there's no
// screen left to expect.
fn Phone.expect_other_draft(edit self) {
  edit arrival = @arrival else return
  id = arrival.return_id else return
  fallbacks = @stack.from_top_draft(@findings.returns[id].path)
  if fallbacks.is_empty() {
    @decide(if arrival.is_on_goal() { :right } else { :finished })
  } else {
    arrival.fallbacks = fallbacks
  }
}
