// Follows one phone through its events. `Phone.apply` hands each to the part that has its rule.
part replay/closing, replay/counting, replay/finishing, replay/going_back, replay/judging
part replay/launching, replay/leaving, replay/linking, replay/locking, replay/opening, replay/pledge
part replay/rotating, replay/rotation_proof, replay/updating

import ./arrival { Arrival, glance, leads_elsewhere }
import ./draft { Sent }
import ./events { Count, Event, Place, Via }
import ./findings { DraftLink, Findings, Loss, Outcome, Return }
import ./rotation { Rotation, Scene }
import ./stack { Stack, Visit }
import ./strays { Stray, Strays }
import ./watch { Watch }

pub data Settings {
  // How long an app may take to rebuild its screens and fill them in.
  settle: Duration = 3s,
  // Screens that only stand in the way for a moment, such as a splash or a PIN lock.
  ignored: List<Text> = [],
}

pub type Phone {
  settings: Settings,
  pub readonly stack: Stack = Stack {},
  pub readonly findings: Findings = Findings {},
  // The process whose end would be a death. None if it isn't known, or the user quit.
  live_process: Text? = none,
  // This only decides the release. It outlasts a quit, which its process may too.
  last_launch: Launch? = none,
  away: Away? = none,
  strays: Strays = Strays(),
  // The latest for each screen, unless it has been opened since.
  departures: Map<Text, Departure> = Map(),
  // The tasks that were submitted or discarded, and have had no new work since.
  finished_tasks: Set<Text> = Set(),
  pub readonly arrival: Arrival? = none,
  // Nothing settles while there's one.
  pub readonly lock: Lock? = none,
  last_locked: Moment? = none,
  rotation: Rotation = Rotation(),
}
  // Only a return with no outcome is being judged.
  claim if @arrival?.return_id is some(id) {
    0 <= id < @findings.returns.size and @findings.returns[id].outcome is :unseen
  }
  claim if @arrival is some(arrival) and arrival.return_id is some(id) {
    @findings.returns[id].is_aimed_at(arrival.goals)
  }
  claim if @arrival is some(arrival) and arrival.return_id is some(id) {
    @findings.returns[id].absence is :survived or arrival.is_in_new_process
  }
  claim if @may_resume_screens() { @arrival?.return_id is none }
  // No draft is lost to a link to something else, or is being watched for one.
  claim every visit in @stack.visits {
    if visit.draft.watch is some(watch) { @findings.may_blame(watch.stake) }
  }
  claim every doubt in @findings.doubts { @findings.may_blame(doubt.loss.stake) }
  // What a link can't take back is only put down to a return that has been judged.
  claim every _, stray in @strays.waiting {
    if stray.visit.draft.watch is some(watch) {
      @findings.may_blame(watch.stake) and @arrival?.return_id != watch.stake.return_id
    }
  }
  claim every loss in @findings.losses {
    @findings.may_blame(loss.stake) and @arrival?.return_id != loss.stake.return_id
  }
  claim every loss in @findings.losses { loss.is_within_stake() }
  claim every doubt in @findings.doubts { doubt.loss.is_within_stake() }
  // A draft is only followed once: no screen is in the stack twice, or both there and missing.
  claim @stack.has_no_repeats()
  claim every visit in @stack.visits { not @strays.waiting.has(visit.place) }
  // Nothing but a count or a new visit can give a screen something to lose.
  claim every method except [
    take_event,
    apply,
    open,
    begin_visit,
    push,
    count,
    count_draft,
    finish,
  ] {
    every pledge: Pledge {
      if (old self).keeps(pledge) { @keeps(pledge) }
    }
  }
  claim every method { @settings == old @settings }
  // A return keeps its facts, and its outcome once it has one.
  claim every method { @findings.keeps_returns(old @findings) }

pub fn Phone.new(settings: Settings) -> Phone { Phone { settings } }

pub fn replay(events: [Event], settings: Settings) -> Findings {
  // A return by a link to something else is never the wrong screen, and no draft is lost to it,
  // whatever comes before or after it.
  claim result.excuses_links()
  claim every loss in result.losses { not result.returns[loss.stake.return_id].is_by_other_link() }

  // Every loss is of at least one field, and at most what was at stake. None is left in doubt.
  claim every loss in result.losses { loss.is_within_stake() }
  claim result.doubts.is_empty()

  // Each return is a launch in the log, and has its line.
  claim every back in result.returns {
    any event in events { back.is_launched_by(event) }
  }

  var phone = Phone(settings)
  for event in events { phone.take_event(event) }

  phone.end_log()
  phone.findings
}

pub fn Phone.take_event(edit self, event: Event) {
  // A death is a launch in a different process, and nothing else is.
  claim @findings.deaths
    == old @findings.deaths + match event.action {
      :launch(process, _, _) if old @live_process is some(known) and known != process => 1
      else => 0
    }

  claim if event.action is :launch(process, _, _) { @live_process == process }

  // A launch runs the release that it names, or else keeps the last one's in the same process.
  claim @release() == match event.action {
    :launch(_, _, some(named)) => named
    :launch(process, _, none) if old @last_launch?.process != process => none
    else => (old self).release()
  }

  // Only opening a screen can be a visit.
  claim if event.action is not :open(_, _) { identical(@findings.visits, old @findings.visits) }

  // A rotation can't make the next launch look like a death either.
  claim if event.action is :rotate { @live_process == old @live_process }

  // The screens that are built outlast a rotation, and its settling time.
  claim if event.action is :rotate {
    @is_rotating_until(@settled(event.time)) and @stack.keeps_built(old @stack)
  }

  claim @keeps_rotating(old self, event)

  claim if (old @findings).excuses_links() { @findings.excuses_links() }
  claim every id in (old @findings.returns.size)..@findings.returns.size {
    @findings.returns[id].is_launched_by(event)
  }

  // When the app comes to the front, it's that launch that gets judged, and never an earlier one.
  claim if event.action is :launch(process, _, _)
      and (old @away is not none or old @live_process != process)
      and @arrival?.return_id is some(id) {
    @findings.returns[id].is_launched_by(event)
  }

  // A screen with nothing to lose stays that way, unless this is new work on it.
  claim @keeps_pledges(old self, event)

  // A submit or a discard leaves nothing to lose, on its screen or on any other step of its task.
  claim @makes_pledges(old self, event)

  // Quitting discards every open draft. So does Back, unless the app may be rebuilding the screen.
  claim if event.action is :quit { @stack.visits.is_empty() }
  claim if event.action is :close(place)
      and not (old self).is_rebuilding()
      and not (old @rotation).is_tearing_down(event.time)
      and not @settings.ignores(event)
      and not (old self).is_ambiguous(place, place) {
    not @stack.holds(place) and not @strays.waiting.has(place)
  }

  // A link to something else that starts a new process leaves no open screen with anything to lose.
  claim if event.action is :launch(process, via, _) and old @live_process != process {
    @is_excused_by(via)
  }

  // A link to something else that's delivered while a launch is settling belongs to that launch.
  claim if event.action is :launch(process, via, _)
      and old @live_process == process
      and old @away is none
      and old @arrival is some(arrival)
      and not arrival.is_over(event.time)
      and arrival.return_id is some(id)
      and (old self).is_led_elsewhere(via) {
    @findings.returns[id].outcome is :elsewhere
  }

  @pass_time(event.time)
  prove every pledge: Pledge {
    if (old self).is_pledged_by(event, pledge) { @is_pledged_by(event, pledge) }
  }

  @follow_lock(event)
  if not @settings.ignores(event) { @apply(event) }
  @tidy()
  if @arrival?.has_user_left_app != true or event.action is :open(_, _) {
    @observe_front(event.time)
  }
}

pub fn Phone.end_log(edit self) {
  claim @findings.doubts.is_empty()

  @abandon_lock()
  @end_arrival()
  @conclude_watches(_ => true)
  @findings.confirm_doubts(_ => true)
  for visit in @strays.remove_all() {
    watch = visit.draft.watch else panic("only a watched draft goes astray")
    @findings.losses.push(Loss {
      place: visit.place,
      stake: watch.stake,
      fields: watch.stake.fields,
      was_seen: false,
    })
  }
}

fn Settings.ignores(self, event: Event) -> Bool {
  match event.action {
    :open(place, _) | :close(place) | :fields(place, _) | :save(place, _) =>
      @ignored.has(place.screen)
    // Submitting a PIN doesn't finish the form beneath it, but naming the form's task does.
    :submit(place) | :discard(place) => @ignored.has(place.screen) and place.task is none
    :launch(_, _, _) | :background | :quit | :rotate => false
  }
}

fn Phone.apply(edit self, event: Event) {
  proved require not @settings.ignores(event)
  claim if event.action is :rotate {
    @is_rotating_until(@settled(event.time)) and @stack.keeps_built(old @stack)
  }

  claim @keeps_rotating(old self, event)
  claim if event.action is :launch(process, via, _) and old @live_process != process {
    @is_excused_by(via)
  }

  claim if event.action is :launch(process, via, _)
      and (old @away is not none or old @live_process != process)
      and @arrival?.return_id is some(id) {
    @findings.returns[id].via == via and @findings.returns[id].source == event.source
  }

  claim if event.action is :quit {
    not @is_rebuilding() and every visit in @stack.visits { visit.presence is :closed }
  }

  claim if event.action is :close(place)
      and not (old @rotation).is_tearing_down(event.time)
      and not (old self).is_ambiguous(place, place) {
    @is_rebuilding() == (old self).is_rebuilding() and @has_closed(place)
  }

  claim @makes_pledges(old self, event)

  claim @keeps_pledges(old self, event)
  claim @release() == (old self).release_after(event)

  now = event.time
  match event.action {
    :launch(process, via, _) => @launch(process, via, event)
    :background => @background(now)
    :quit => @quit()
    :rotate => @rotate(now)
    :open(place, filled) => {
      @open(place, now)
      if filled is some(count) { @count(place, count, now) }
    }
    :close(place) => @close(place, now)
    :fields(place, filled) => {
      @resume_screens()
      @count(place, filled, now)
    }
    :save(place, filled) => @save(place, filled)
    :submit(place) | :discard(place) => @finish(place, now)
  }
}

// Draws the conclusions that only needed time to pass.
fn Phone.pass_time(edit self, now: Moment) {
  claim @stack.keeps_built(old @stack)
  claim every end: Moment {
    if (old self).is_rotating_until(end) and now <= end {
      @is_rotating_until(end) and @stack.covers(old @stack)
    }
  }

  claim if old @arrival is none { @arrival is none and identical(@strays, old @strays) }
  claim @stack.is_within(old @stack)

  claim if not (old self).is_rebuilding() { not @is_rebuilding() }
  claim if old @arrival is some(arrival) and not arrival.is_over(now) {
    @arrival?.return_id == arrival.return_id and @arrival?.goals == arrival.goals
  }

  // However long a lock stays up, the return beneath it doesn't settle.
  claim if old @lock is not none and old @arrival is not none and @settled(now) >= now {
    @arrival is not none and @arrival?.return_id == old @arrival?.return_id
  }

  if @lock?.since is some(since) { @restart_clocks(since, now) }
  prove every end: Moment {
    if (old self).is_rotating_until(end) { @is_rotating_until(end) }
  }

  if @rotation.is_upward_step_overdue(now) { @end_building_upward() }
  if @rotation.is_settling_due(now) { @settle_rotation() }
  if @arrival is some(arrival) and arrival.is_over(now) { @end_arrival() }

  if @arrival is none { @settle_drafts(now) }
}

fn Phone.settled(self, now: Moment) -> Moment { now + @settings.settle }

fn Phone.is_rebuilding(self) -> Bool { @rotation.is_settling() or @arrival is not none }

fn Phone.tidy(edit self) {
  claim if not (old self).is_rebuilding() {
    every visit in @stack.visits {
      any was in old @stack.visits { was.place == visit.place and was.presence is not :closed }
    }
  }

  claim @stack.keeps_built(old @stack)
  claim if (old self).is_rebuilding() { identical(self, old self) }

  claim @stack.is_within(old @stack)

  if @is_rebuilding() { return }
  var closed = @stack.sweep(spares_torn_down: @rotation.is_building_upward())
  for edit visit in closed { visit.conclude(edit @findings) }
}
