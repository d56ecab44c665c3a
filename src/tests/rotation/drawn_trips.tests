// However an app tears its screens down for a rotation, and wherever that's interrupted,
// the user's forms are still theirs to come back to.
import ../../events { Place }
import ../../findings { Absence, Outcome }
import ../support/cases { findings_of }
import ../support/drawing {
  Fields, Form, Glance, Pause, losses_on, open_line, place_at, process_after,
}

type Gap = Int where 0 <= it <= 55  // so that nine lines take under half a second
type LineCount = Int where 0 <= it <= 8

// The screens that the app closes and opens, and in what order.
type Style = top_only | all_then_top | all_then_all | each_upward | each_downward

// The user has three forms open over home when the phone turns.
data Trip {
  forms: [Form; 3],
  // They're one screen, open for three tasks, and only an `open` says which.
  are_twins: Bool,
  style: Style,
  gap: Gap,
  // How many of the rotation's lines come at all, and how many before the user leaves.
  lines_logged: LineCount,
  lines_in_front: LineCount,
  time_to_leave: Pause,
  absence: Absence,
  time_away: Pause,
  lands_on_home: Bool,
}

// Home is at depth 0.
const depths: List<Int> = [0, 1, 2, 3]
const top = 3

fn Trip.place(self, depth: Int) -> Place { place_at(depth, @are_twins) }

fn Trip.screen(self, depth: Int) -> Text { @place(depth).screen }

fn Trip.label(self, depth: Int) -> Text { @place(depth).label() }

fn Trip.open(self, depth: Int) -> Text {
  open_line(@place(depth), @forms.get(depth - 1)?.had else 0)
}

fn Trip.reopen(self, depth: Int) -> Text {
  open_line(@place(depth), @forms[depth - 1].comes_back_with)
}

fn Trip.rotation(self) -> List<Text> {
  closes = depths.reversed().map(depth => "close {@screen(depth)}")
  in_turn = depths.map(depth => ["close {@label(depth)}", @open(depth)]).map(pair => copy pair[..])
  match @style {
    :top_only => [closes[0], @open(top)]
    :all_then_top => closes + [@open(top)]
    :all_then_all => closes + depths.map(depth => @open(depth))
    :each_upward => in_turn.flat_map(pair => pair)
    :each_downward => in_turn.reversed().flat_map(pair => pair)
  }
}

fn Trip.script(self) -> Text {
  var turn = @rotation().first_items(@lines_logged).map(line => "+{@gap} {line}")
  if @absence is not :crashed {
    delay = if @lines_in_front < turn.size { @gap } else { @time_to_leave }
    turn.insert(min(@lines_in_front, turn.size), "+{delay} background")
  }

  var lines: List<Text> = ["launch 1 icon"] + depths.map(depth => @open(depth))
  lines += ["rotate"] + turn
  lines.push("+{500 + @time_away} launch {process_after(@absence is not :survived)} recents")
  if @lands_on_home { lines += ["+50 {@open(0)}", "save home 0"] }

  // The user goes back through the forms, or opens each from home.
  for depth in reverse 1..=top {
    lines.push("+50 {@reopen(depth)}")
    lines.push("close {@screen(depth)}")
  }

  lines.join("; ")
}

test "the screens that a rotation closes keep their places, their drafts and their visits" (
  trip: Trip,
) {
  found = findings_of(trip.script())
  verdict: Outcome = if trip.lands_on_home { :wrong(trip.place(0)) } else { :right }

  [back] = found.returns else panic("not one return")
  expect back.path.map(place => place.label()) == depths.map(depth => trip.label(depth))
  expect (back.outcome, back.has_draft) == (verdict, trip.forms.any(form => form.had > 0))

  // Only a form that the user has to open again from home has a second visit.
  expect found.visits.values().sum() == depths.size + if trip.lands_on_home { top } else { 0 }
  for at, form in trip.forms {
    expect losses_on(trip.place(at + 1), found)
      == if form.comes_back_with < form.had { [form.had - form.comes_back_with] } else { [] }
  }
}

test "with no return, a rotation's screens are the same visits however late, and lose nothing" (
  trip: Trip,
  time_to_build: Pause,
) {
  var lines: List<Text> = ["launch 1 icon"] + depths.map(depth => trip.open(depth))
  lines += ["rotate"] + trip.rotation().first_items(trip.lines_logged).map(line => "+5 {line}")
  for depth in reverse 1..=top {
    lines.push("+{time_to_build} {trip.reopen(depth)}")
    lines.push("close {trip.screen(depth)}")
  }

  found = findings_of(lines.join("; "))
  expect found.visits.values().sum() == depths.size and found.losses.is_empty()
}

test "a rotation that's interrupted just after a return hides nothing that either death lost" (
  had: Fields,
  first: Fields,
  second: Fields,
  gap: Gap,
  is_left: Bool,
) {
  shown = "launch 1 icon; open home; open form#7 {had}; launch 2 icon; open form#7 {first}"
  back = "{if is_left { "+{gap} background;" } else { "" }} launch 3 icon; open form#7 {second}"
  turned = "{shown}; +{gap} rotate; +{gap} close form; {back}"

  found = findings_of(turned)
  expect found.returns.map(one => (one.screen, one.outcome)) == [("form", :right), ("form", :right)]
  expect found.visits.get("form") == 1
  expect found.losses.map(loss => Int(loss.fields))
    == [had - first, first - second].filter(fields => fields > 0)
}

// One more than `Fields`, so that more forms come back with only some of theirs.
type Some = Int where 0 <= it <= 4

test "a form that a rotation tears down in the background loses what doesn't come back" (
  had: Some,
  left: Some,
  closes_after: Glance,
  is_rebuilt_away: Bool,
  fills_in_late: Bool,
  is_killed: Bool,
  time_away: Pause,
  time_to_build: Pause,
) {
  rebuild = if fills_in_late {
    "open form#7 0; +200 fields form {left}"
  } else {
    "open form#7 {left}"
  }

  var script = "launch 1 icon; open home; open form#7 {had}; background"
  script.add("; rotate; +{closes_after} close form")
  if is_rebuilt_away { script.add("; +5 {rebuild}") }
  script.add("; +{time_away} launch {process_after(is_killed)} recents")
  if is_killed or not is_rebuilt_away { script.add("; +{time_to_build} {rebuild}") }

  found = findings_of(script)
  expect found.returns.map(back => (back.screen, back.outcome)) == [("form", :right)]
  expect found.visits.get("form") == 1
  expect found.losses.map(loss => Int(loss.fields)) == if left < had { [had - left] } else { [] }
}

type Depth = Int where 0 <= it <= 2
type Moments = Int where 0 <= it <= 4000  // in milliseconds, on either side of the settling time

// Where the user is when the phone turns, and when they go back.
type Setting = in_front | left_at_once | turned_while_away | all_while_away

// The order in which going back is logged.
type Order = close_first | open_first | open_only

// A whole rotation, after which the user goes straight back from the top form to a lower screen.
data Retreat { trip: Trip, setting: Setting, order: Order, wait: Moments, depth: Depth }

fn Retreat.lines(self) -> List<Text> {
  var lines: List<Text> = ["launch 1 icon"] + depths.map(depth => @trip.open(depth))
  if @setting is :turned_while_away | :all_while_away { lines.push("background") }
  lines.push("rotate")
  if @setting is :left_at_once { lines.push("+0 background") }
  lines += @trip.rotation().map(line => "+{@trip.gap} {line}")
  if @setting is :left_at_once | :turned_while_away {
    lines += ["+{500 + @trip.time_away} launch 1 recents", "+50 {@trip.open(top)}"]
  }

  (wait, close, open) = (500 + @wait, "close {@trip.label(top)}", @trip.open(@depth))
  match @order {
    :close_first => lines + ["+{wait} {close}", "+{@trip.gap} {open}"]
    // In the background, it takes a `close` to tell this from the rest of the rotation.
    :open_only if @setting is not :all_while_away => lines + ["+{wait} {open}"]
    :open_first | :open_only => lines + ["+{wait} {open}", "+{@trip.gap} {close}"]
  }
}

test "the forms that the user goes back past after a rotation are closed, and never lost" (
  retreat: Retreat,
  time_to_leave: Moments,
) {
  (trip, depth) = (retreat.trip, retreat.depth)
  var lines = retreat.lines()
  if retreat.setting is not :all_while_away { lines.push("+{time_to_leave} background") }
  lines.push("+{trip.time_away} launch {process_after(trip.absence is not :survived)} recents")

  // Every form is empty now, but only those that were still open have lost anything.
  lines.push("+50 open {trip.label(depth)} 0")
  lines += depths.reversed().filter(at => at < depth).map(at => "open {trip.label(at)} 0")
  lines += depths.filter(at => at > depth).map(at => "open {trip.label(at)} 0")

  found = findings_of(lines.join("; "))
  back = found.returns.last() else panic("no return")
  expect back.path.map(place => place.label()) == depths[..=depth].map(at => trip.label(at))
  expect found.returns.all(one => one.outcome is :right)
  expect back.has_draft == trip.forms[..depth].any(form => form.had > 0)
  expect found.losses.sum(loss => Int(loss.fields))
    == trip.forms[..depth].sum(form => Int(form.had))
}

test "a form that the user goes back past and opens again has no draft, however soon after a rotation" (
  retreat: Retreat,
  time_to_reopen: Moments,
  skips_ahead: Bool,
) {
  (trip, depth) = (retreat.trip, retreat.depth)
  reopened = trip.label(if skips_ahead and depth == 0 { 2 } else { depth + 1 })
  lines =
    retreat.lines() + ["+{500 + time_to_reopen} open {reopened}", "launch 2 icon", "open menu"]

  found = findings_of(lines.join("; "))
  back = found.returns.last() else panic("no return")
  expect back.path.map(place => place.label())
    == depths[..=depth].map(at => trip.label(at)) + [reopened]
  expect found.losses.sum(loss => Int(loss.fields))
    == trip.forms[..depth].sum(form => Int(form.had))
}

type Step = Int where 0 <= it <= 600  // in milliseconds, on either side of half a second

test "an app may build its way up to a form that a rotation closed, at under half a second a step" (
  trip: Trip,
  closes_top: Bool,
  steps: [Step; 2],
) {
  var lines: List<Text> = ["launch 1 icon"] + depths.map(depth => trip.open(depth))
  lines += ["rotate"] + Trip { ..trip, style: :all_then_top }.rotation().map(line => "+5 {line}")
  if closes_top { lines.push("close {trip.label(top)}") }
  lines.push(trip.open(0))
  for at, step in steps { lines.push("+{step} open {trip.label(at + 1)}") }
  lines += ["launch 2 icon", "open menu"]

  kept = steps.find_where(step => step >= 500) else steps.size
  found = findings_of(lines.join("; "))
  expect found.visits.values().sum() == depths.size + (steps.size - kept) + 1
  expect found.losses.sum(loss => Int(loss.fields)) == trip.forms[..kept].sum(form => Int(form.had))
}
