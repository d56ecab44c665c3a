// Finishing one task never hides the loss of another's draft, however soon after a return it comes.
import ../findings { Outcome }
import ../replay { Settings }
import ./support/shorthand { events_of }

type Fields = Int where 0 <= it <= 2
type Depth = Int where 0 <= it <= 4
type Delay = Int where 0 <= it <= 3000  // in milliseconds
type Glance = Int where 0 <= it <= 200  // so that two take under half a second

data Form { had: Fields, comes_back_empty: Bool }

// How the top screen's task ends.
table Ending | line: Text {
  submit     | "submit code#4"
  discard    | "discard code"
  sign_in    | "submit login#s"  // The top screen has no task.
}

// When it ends.
type Timing = before_any_screen | on_top_screen(Glance) | after_landing(Delay)

// Home is at depth 0, with three forms above it and then the top screen. Each has its own task.
data Trip { forms: [Form; 3], is_killed: Bool, ending: Ending, timing: Timing, landing: Depth }

const top = 4

fn Trip.label(self, depth: Int) -> Text {
  if depth == 0 { return "home#0" }
  if depth < top { return "form{depth}#{depth}" }
  if @ending is :sign_in { "code" } else { "code#4" }
}

fn Trip.reopen(self, depth: Int) -> Text {
  filled = if @forms.get(depth - 1) is some(form) and not form.comes_back_empty {
    form.had
  } else {
    0
  }

  "open {@label(depth)} {filled}"
}

fn Trip.script(self) -> Text {
  var lines: List<Text> = ["launch 1 icon", @reopen(0)]
  for at, form in @forms { lines.push("open {@label(at + 1)} {form.had}") }
  lines += [@reopen(top), "background", "launch {if @is_killed { 2 } else { 1 }} recents"]

  (end, land) = (@ending.line, @reopen(@landing))
  lines.push(match @timing {
    :before_any_screen => "+50 {end}; +50 {land}"
    :on_top_screen(delay) => "+50 {@reopen(top)}; +{delay} {end}; +{delay} {land}"
    // In a process that survived, the settling time runs from the launch.
    :after_landing(delay) => "+0 {land}; +{delay} {end}"
  })

  // The user backs out as far as home, and never looks for the forms that the app left out.
  for depth in reverse 1..=@landing { lines.push("close {@label(depth)}; +5 {@reopen(depth - 1)}") }
  lines.join("; ")
}

test "the return is judged by the top draft that's left, and every draft is checked" (trip: Trip) {
  top_draft = 1 + (trip.forms.find_last_where(form => form.had > 0) else return)
  found = replay.replay(events_of(trip.script()), Settings {})

  [back] = found.returns else panic("not one return")
  verdict: Outcome = if trip.landing >= top_draft {
    :right
  } else {
    :wrong(back.path[trip.landing])
  }

  expect (back.expected(), back.outcome) == ("code", verdict)

  for at, form in trip.forms {
    is_lost = form.had > 0 and (form.comes_back_empty or at + 1 > trip.landing)
    lost = found.losses.filter(loss => loss.place.label() == trip.label(at + 1))
    expect lost.map(loss => Int(loss.fields)) == if is_lost { [Int(form.had)] } else { [] }
  }
}
