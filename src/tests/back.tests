// What the user leaves by Back after a wrong return is theirs to leave, whether the app logs its
// `close` before or after the next screen's `open`.
import ../events { Place }
import ./support/cases { findings_of }
import ./support/drawing { Form, Glance, form_at, open_line, process_after }

type Depth = Int where 0 <= it <= 2
type Stay = Int where 500 <= it <= 3500  // in milliseconds

// `closes_after` is the time from the next screen's `open`, or none if the `close` comes first.
data Stop { form: Form, stay: Stay, closes_after: Glance? }

// The user leaves a code screen over three forms, comes back to one of those, and backs out.
data Trip {
  stops: [Stop; 3],
  // They're one screen, open for three tasks, and only an `open` says which.
  are_twins: Bool,
  is_killed: Bool,
  landing: Depth,
  // The last Back leads to a screen that wasn't open before.
  ends_on_menu: Bool,
}

fn Trip.place(self, at: Int) -> Place { form_at(at, @are_twins) }

fn Trip.reopen(self, at: Int) -> Text { open_line(@place(at), @stops[at].form.comes_back_with) }

fn Trip.script(self) -> Text {
  var script = "launch 1 icon; open home"
  for at, stop in @stops { script.add("; {open_line(@place(at), stop.form.had)}") }
  script.add("; open code#c; background; launch {process_after(@is_killed)} recents")
  script.add("; +50 {@reopen(@landing)}")
  for at in reverse 0..=@landing {
    (stop, place) = (@stops[at], @place(at))
    next = if at > 0 { @reopen(at - 1) } else if @ends_on_menu { "open menu" } else { "open home" }
    script += match stop.closes_after {
      none => "; +{stop.stay} close {place.screen}; +5 {next}"
      // Once the return has settled, a line with no task is about the top visit.
      some(delay) => "; +{stop.stay} {next}; +{delay} close {place.label()}"
    }
  }

  script
}

test "a form that the user saw and left only loses the fields that it came back without" (
  trip: Trip,
) {
  found = findings_of(trip.script())
  for at, stop in trip.stops {
    was_seen = at <= trip.landing
    fields = stop.form.had - if was_seen { stop.form.comes_back_with } else { 0 }
    expect found.losses
        .filter(loss => loss.place == trip.place(at))
        .map(loss => (Int(loss.fields), loss.was_seen))
      == if fields > 0 { [(fields, was_seen)] } else { [] }
  }
}
