// What the user leaves by Back after a wrong return is theirs to leave, whether the app logs its
// `close` before or after the next screen's `open`.
import ../replay { Settings }
import ./support/shorthand { events_of }

type Fields = Int where 0 <= it <= 3
type Depth = Int where 0 <= it <= 2
type Stay = Int where 500 <= it <= 3500  // in milliseconds
type Glance = Int where 0 <= it <= 499

// `closes_after` is the time from the next screen's `open`, or none if the `close` comes first.
data Form { had: Fields, comes_back_with: Fields, stay: Stay, closes_after: Glance? }

// The user leaves a code screen over three forms, comes back to one of those, and backs out.
data Trip {
  forms: [Form; 3],
  // They're one screen, open for three tasks, and only an `open` says which.
  are_twins: Bool,
  is_killed: Bool,
  landing: Depth,
  // The last Back leads to a screen that wasn't open before.
  ends_on_menu: Bool,
}

fn Trip.screen(self, at: Int) -> Text {
  if @are_twins { "form" } else { "form{at}" }
}

fn Trip.label(self, at: Int) -> Text { "{@screen(at)}#{at}" }

fn Trip.reopen(self, at: Int) -> Text { "open {@label(at)} {@forms[at].comes_back_with}" }

fn Trip.script(self) -> Text {
  var script = "launch 1 icon; open home"
  for at, form in @forms { script.add("; open {@label(at)} {form.had}") }
  script.add("; open code#c; background; launch {if @is_killed { 2 } else { 1 }} recents")
  script.add("; +50 {@reopen(@landing)}")
  for at in reverse 0..=@landing {
    form = @forms[at]
    next = if at > 0 { @reopen(at - 1) } else if @ends_on_menu { "open menu" } else { "open home" }
    script += match form.closes_after {
      none => "; +{form.stay} close {@screen(at)}; +5 {next}"
      // Once the return has settled, a line with no task is about the top visit.
      some(delay) => "; +{form.stay} {next}; +{delay} close {@label(at)}"
    }
  }

  script
}

test "a form that the user saw and left only loses the fields that it came back without" (
  trip: Trip,
) {
  found = replay.replay(events_of(trip.script()), Settings {})
  for at, form in trip.forms {
    was_seen = at <= trip.landing
    fields = form.had - if was_seen { form.comes_back_with } else { 0 }
    expect found.losses
        .filter(loss => loss.place.label() == trip.label(at))
        .map(loss => (Int(loss.fields), loss.was_seen))
      == if fields > 0 { [(fields, was_seen)] } else { [] }
  }
}
