// The proof that the stack outlasts a rotation. The program doesn't run any of this.
part of replay

// Until `end`, nothing is swept from the stack.
spec fn Phone.is_rotating_until(self, end: Moment) -> Bool {
  @rotation.settles_at is some(until)
    and end <= until
    and if @arrival is some(arrival) { end <= arrival.deadline }
}

// The event comes in the settling time that runs until `end`, and doesn't start the app or stop it.
fn Phone.is_part_of_rotation(self, event: Event, end: Moment) -> Bool {
  event.time <= end <= @settled(event.time) and event.action is not :launch(_, _, _) | :quit
}

spec fn Phone.keeps_rotating(self, before: Phone, event: Event) -> Bool {
  every end: Moment {
    if before.is_rotating_until(end) and before.is_part_of_rotation(event, end) {
      @is_rotating_until(end)
        and @stack.covers(before.stack)
        and if event.action is :open(place, _) and before.stack.holds(place) {
          identical(@findings.visits, before.findings.visits)
        }
    }
  }
}

// However the app tears its screens down and builds them again in the settling time after a
// rotation, there's no death, and no new visit to a screen that was built.
pub fn rotation_is_no_visit(
  take before: Phone,
  rotate: Event,
  place: Place,
  later: [Event],
) -> Bool {
  claim result

  was_built = before.stack.visits.any(visit => visit.place == place and visit.presence is :live)
  if rotate.action is not :rotate or not was_built { return true }
  (end, deaths) = (before.settled(rotate.time), before.findings.deaths)

  var phone = before
  phone.take_event(rotate)
  for event in later {
    invariant phone.is_rotating_until(end)
      and phone.stack.holds(place)
      and phone.findings.deaths == deaths

    if not phone.is_part_of_rotation(event, end) { break }
    visits = phone.findings.visits_to(place)
    phone.take_event(event)
    if event.action is :open(named, _)
        and named == place
        and phone.findings.visits_to(place) != visits {
      return false
    }
  }

  phone.findings.deaths == deaths
}
