// The promise that a screen has no work left to lose, and the proofs that a whole log keeps it.
// The program doesn't run any of this.
part of replay

// The screen at `place` has nothing to lose, and hasn't lost more than `losses` drafts.
data Pledge {
  place: Place,
  losses: Int,
  // None if its work wasn't finished, but excused by a link. Then any field is new work.
  sent: Sent? = none,
}

spec fn Phone.keeps(self, pledge: Pledge) -> Bool {
  @findings.losses_on(pledge.place) <= pledge.losses
    and not @strays.waiting.has(pledge.place)
    and every visit in @stack.visits {
      if visit.place == pledge.place { visit.draft.is_only(pledge.sent) }
    }
}

spec fn Phone.keeps_pledges(self, before: Phone, event: Event) -> Bool {
  every pledge: Pledge {
    if before.keeps(pledge)
        and before.pledge_after(event, pledge) is some(next)
        and not @is_new_visit(before, event, pledge.place) {
      @keeps(next)
    }
  }
}

spec fn Phone.makes_pledges(self, before: Phone, event: Event) -> Bool {
  every pledge: Pledge {
    if before.is_pledged_by(event, pledge) and @findings.losses_on(pledge.place) <= pledge.losses {
      @keeps(pledge)
    }
  }
}

spec fn Phone.is_excused_by(self, via: Via) -> Bool {
  @arrival is some(arrival)
    and if leads_elsewhere(via, arrival.goals) and not @leads_to_work(via) {
      every visit in @stack.visits { visit.draft.has_nothing_to_lose() }
    }
}

fn Phone.leads_to_work(self, via: Via) -> Bool {
  via is :link(some(target)) and @stack.has_work_at(target)
}

// Whether a submit or a discard that names one screen is certain to finish another.
fn Phone.surely_finishes(self, named: Place, place: Place) -> Bool {
  (named.task is not none and named.task == place.task)
    or (named.refers_to(place)
      and not @is_ambiguous(named, place)
      and not (@may_be_missing(place) and @has_departed_twin(place)))
    or (place.task is none and not @may_be_missing(place))
}

// While a return is settling, an open screen may be about to go missing.
fn Phone.may_be_missing(self, place: Place) -> Bool {
  @arrival is not none or @strays.waiting.has(place)
}

// The screen was last closed for another task, so a line with no task may be about that one.
fn Phone.has_departed_twin(self, place: Place) -> Bool {
  @departures.get(place.screen) is some(departure) and departure.place != place
}

// The event is a submit or a discard that finishes the work which the pledge's screen shows.
fn Phone.is_pledged_by(self, event: Event, pledge: Pledge) -> Bool {
  event.action is :submit(named) | :discard(named)
    and not @settings.ignores(event)
    and @surely_finishes(named, pledge.place)
    and pledge.sent is some(sent)
    and sent.echo_until == @settled(event.time)
    and @stack.visits.all(visit => visit.place != pledge.place or visit.draft.filled == sent.shown)
}

// What's left of a pledge after an event. It's none if the user may have begun new work.
fn Phone.pledge_after(self, event: Event, pledge: Pledge) -> Pledge? {
  settled = @settled(event.time)
  if pledge.sent is some(sent) and settled < sent.echo_until { return none }  // It's out of order.
  if @settings.ignores(event) { return pledge }

  match event.action {
    :open(named, filled) if named == pledge.place => {
      rebuilt = pledge.rebuilt(settled)
      count = filled else return rebuilt
      if @is_ambiguous(named, pledge.place) { none } else { rebuilt.counted(count, event.time) }
    }
    :open(named, some(_)) if named.refers_to(pledge.place) => none
    :fields(named, count) if named.refers_to(pledge.place) => {
      if @is_ambiguous(named, pledge.place) { return none }
      pledge.counted(count, event.time)
    }
    else => pledge
  }
}

spec fn Phone.is_new_visit(self, before: Phone, event: Event, place: Place) -> Bool {
  event.action is :open(named, _)
    and named == place
    and @findings.counts_a_visit(before.findings, place)
}

// The line has no task, and the screen is open for another one too.
fn Phone.is_ambiguous(self, named: Place, place: Place) -> Bool {
  named.task is none
    and @stack.visits.any(visit => visit.place.screen == place.screen and visit.place != place)
}

fn Pledge.rebuilt(self, settled: Moment) -> Pledge {
  sent = @sent else return self
  Pledge { ..self, sent: Sent { ..sent, echo_until: settled } }
}

// A count is only new work if it's a rise, and comes too long after the submit or a rebuild.
fn Pledge.counted(self, count: Count, now: Moment) -> Pledge? {
  sent = @sent else return if count == 0 { self } else { none }
  if count > sent.shown and now > sent.echo_until { return none }
  Pledge { ..self, sent: Sent { ..sent, shown: count } }
}

// Follows the rest of a log, and says whether the pledge held for as long as there was no new work.
fn Phone.holds_to(take self, first: Pledge, later: [Event]) -> Bool {
  proved require @keeps(first)
  claim result

  var phone = self, pledge = first
  for event in later {
    invariant phone.keeps(pledge) and pledge.place == first.place and pledge.losses == first.losses

    pledge = phone.pledge_after(event, pledge) else return true
    visits = phone.findings.visits_to(first.place)
    phone.take_event(event)

    // A new visit has a draft of its own.
    if event.action is :open(named, _)
        and named == first.place
        and phone.findings.visits_to(first.place) == visits.saturating_add(1) {
      return true
    }

    if phone.findings.losses_on(first.place) > first.losses { return false }
  }

  phone.end_log()
  phone.findings.losses.count(loss => loss.place == first.place) <= first.losses
}

// Whatever follows a submit or a discard, its screens lose nothing more until there's new work.
pub fn finished_work_stays_finished(
  take before: Phone,
  end: Event,
  place: Place,
  later: [Event],
) -> Bool {
  claim result

  (:submit(named) | :discard(named)) = end.action else return true
  if before.settings.ignores(end) or not before.surely_finishes(named, place) { return true }
  shown = before.stack.visits.first_where(visit => visit.place == place)?.draft.filled else 0
  sent = Sent { shown, echo_until: before.settled(end.time) }

  var phone = before
  phone.take_event(end)
  phone.holds_to(Pledge { place, losses: phone.findings.losses_on(place), sent }, later)
}

// If a link to something else starts a new process, no later return is blamed for a draft that was
// open before it, until that screen has fields again or a new visit.
pub fn linked_work_stays_excused(
  take before: Phone,
  link: Event,
  place: Place,
  later: [Event],
) -> Bool {
  claim result

  :launch(process, via, _) = link.action else return true
  if before.live_process == process { return true }

  var phone = before
  phone.take_event(link)
  arrival = phone.arrival else return false

  if not leads_elsewhere(via, arrival.goals) or phone.leads_to_work(via) { return true }

  // A draft that's missing was lost by an earlier return.
  if phone.strays.waiting.has(place) { return true }
  phone.holds_to(Pledge { place, losses: phone.findings.losses_on(place) }, later)
}
