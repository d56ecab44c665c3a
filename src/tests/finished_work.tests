// Finishing one task never hides the loss of another's draft, however soon after a return it comes.
import ../events { Place }
import ../findings { Outcome }
import ./support/cases { findings_of }
import ./support/drawing { WholeOrEmpty, losses_on, open_line, place_at, process_after }

type Depth = Int where 0 <= it <= 4
type Delay = Int where 0 <= it <= 3000       // in milliseconds
type ShortGlance = Int where 0 <= it <= 200  // so that two take under half a second

// With fewer counts to draw from, more forms have no draft, so the top draft is often lower down.
type SmallForm = WholeOrEmpty where it.had <= 2

// How the top screen's task ends.
table Ending | line: Text {
  submit     | "submit code#4"
  discard    | "discard code"
  sign_in    | "submit login#s"  // The top screen has no task.
}

// When it ends.
type Timing = before_any_screen | on_top_screen(ShortGlance) | after_landing(Delay)

// Home is at depth 0, with three forms above it and then the top screen. Each has its own task.
data Trip { forms: [SmallForm; 3], is_killed: Bool, ending: Ending, timing: Timing, landing: Depth }

const top = 4

fn Trip.place(self, depth: Int) -> Place {
  if depth < top { return place_at(depth) }
  Place { screen: "code", task: if @ending is :sign_in { none } else { "4" } }
}

fn Trip.reopen(self, depth: Int) -> Text {
  open_line(@place(depth), @forms.get(depth - 1)?.comes_back_with() else 0)
}

fn Trip.script(self) -> Text {
  var lines: List<Text> = ["launch 1 icon", @reopen(0)]
  for at, form in @forms { lines.push(open_line(@place(at + 1), form.had)) }
  lines += [@reopen(top), "background", "launch {process_after(@is_killed)} recents"]

  (end, land) = (@ending.line, @reopen(@landing))
  lines.push(match @timing {
    :before_any_screen => "+50 {end}; +50 {land}"
    :on_top_screen(delay) => "+50 {@reopen(top)}; +{delay} {end}; +{delay} {land}"
    // In a process that survived, the settling time runs from the launch.
    :after_landing(delay) => "+0 {land}; +{delay} {end}"
  })

  // The user backs out as far as home, and never looks for the forms that the app left out.
  for depth in reverse 1..=@landing {
    lines.push("close {@place(depth).label()}; +5 {@reopen(depth - 1)}")
  }

  lines.join("; ")
}

test "the return is judged by the top draft that's left, and every draft is checked" (trip: Trip) {
  top_draft = 1 + (trip.forms.find_last_where(form => form.had > 0) else return)
  found = findings_of(trip.script())

  [back] = found.returns else panic("not one return")
  verdict: Outcome = if trip.landing >= top_draft {
    :right
  } else {
    :wrong(back.path[trip.landing])
  }

  expect (back.expected(), back.outcome) == ("code", verdict)

  for at, form in trip.forms {
    is_lost = form.had > 0 and (form.comes_back_empty or at + 1 > trip.landing)
    expect losses_on(trip.place(at + 1), found) == if is_lost { [Int(form.had)] } else { [] }
  }
}
