// Follows one phone through its events.
import ./events { Event, Place }
import ./findings { Findings }
import ./stack { Stack, Visit }

pub data Settings {
  // How long an app may take to rebuild its screens and fill them in.
  settle: Duration = 3s,
  // Screens that only stand in the way for a moment, such as a splash or a PIN lock.
  ignored: List<Text> = [],
}

pub type Phone {
  settings: Settings,
  pub readonly stack: Stack = Stack {},
  pub readonly findings: Findings = Findings {},
  // Until then, a screen that closes and opens again is only being turned around.
  rotating_until: Moment? = none,
}

pub fn Phone.new(settings: Settings) -> Phone { Phone { settings } }

pub fn replay(events: [Event], settings: Settings) -> Findings {
  var phone = Phone(settings)
  for event in events { phone.take_event(event) }
  phone.findings
}

pub fn Phone.take_event(edit self, event: Event) {
  @pass_time(event.time)
  if not @settings.ignores(event) { @apply(event) }
  @tidy()
}

fn Settings.ignores(self, event: Event) -> Bool {
  match event.action {
    :open(place, _) | :close(place) | :fields(place, _) | :save(place, _) =>
      @ignored.has(place.screen)
    // Submitting a PIN doesn't finish the form beneath it, but naming the form's task does.
    :submit(place) | :discard(place) => @ignored.has(place.screen) and place.task is none
    :launch(_, _) | :background | :quit | :rotate => false
  }
}

fn Phone.apply(edit self, event: Event) {
  match event.action {
    :launch(_, _) | :background => @end_rotation()
    :quit => @quit()
    :rotate => @rotating_until = event.time + @settings.settle
    :open(place, _) => @open(place)
    :close(place) => @close(place)
    :fields(_, _) | :save(_, _) | :submit(_) | :discard(_) => {}
  }
}

// Draws the conclusions that only needed time to pass.
fn Phone.pass_time(edit self, now: Moment) {
  if @rotating_until is some(end) and now > end { @end_rotation() }
}

fn Phone.is_rebuilding(self) -> Bool { @rotating_until is not none }

fn Phone.end_rotation(edit self) {
  if @rotating_until.take() is none { return }
  @stack.close_above_front()
  @tidy()
}

fn Phone.tidy(edit self) {
  if not @is_rebuilding() { _ = @stack.sweep() }
}

fn Phone.open(edit self, place: Place) {
  if @stack.find(place) is some(at) {
    @stack.show(at)
    if not @is_rebuilding() { @stack.close_above_front() }
  } else {
    @findings.visits.increment(place.screen)
    @stack.visits.push(Visit { place })
  }
}

fn Phone.close(edit self, place: Place) {
  at = @stack.find_mentioned(place) else return
  @stack.visits[at].presence = :closed
}

fn Phone.quit(edit self) {
  @end_rotation()
  @stack.close_all()
}
