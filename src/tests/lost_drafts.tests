// However the user comes back to an emptied form, it's reported, once, against that return.
import server/scenarios
import ../main { expect_report }
import ../ranking { Tally }
import ../reproduction
import ./support/arbitrary { Line, events_from, replayed }
import ./support/cases {
  continued, findings_of, losses, on_code, restarted, six_fields, start, typed,
}
import ./support/drawing { Glance, Pause, process_after }

test "a rebuilt screen is compared with the draft that was left" {
  back = each(restarted, continued)
  expect losses("{back}; +50 open form 0") == "form 4/4"
  expect losses("{back}; +50 open form 3") == "form 1/4"
  expect losses("{back}; +50 open form 4") == ""
  expect losses("{back}; +50 open form 4; +3001 fields form 0") == ""
  expect losses("{back}; +50 open form 0; +3000 fields form 4") == ""
  expect losses("{back}; +50 open form 0; +3001 fields form 4") == "form 4/4"
  expect losses("{back}; +50 open form 0; +900 close form") == "form 4/4"
}

test "a form that's restored, and then wiped before it has settled, is lost" {
  shown = "{each(restarted, continued)}; +50 open form 4"
  wipe = each("+900 fields form 0", "+50 open form 0", "+900 rotate; +5 close form; +5 open form 0")
  expect losses("{shown}; {wipe}") == "form 4/4"
  expect losses("{shown}; {wipe}; +2000 fields form 4") == ""
  expect losses("{shown}; {wipe}; +5 discard form") == ""
}

test "a restored form that the user empties or leaves isn't lost" {
  shown = "{restarted}; +50 open form 4"
  expect losses("{shown}; +900 fields form 3; +900 fields form 0") == ""
  expect losses("{restarted}; open form; fields form 4; +900 fields form 0") == ""

  leave = each("close form", "open home")
  expect losses("{shown}; +600 rotate; +5 open form 4; +900 {leave}; +900 open form 0") == ""
}

test "a screen that logs no count when it's rebuilt is judged by the first edit" {
  expect losses("{restarted}; open form; fields form 1") == "form 3/4"
  expect losses("{restarted}; open form; fields form 3") == ""
  expect losses("{restarted}; open form") == ""
  expect findings_of("{restarted}; open form").unchecked_drafts.size == 1
  expect findings_of(continued).unchecked_drafts.size == 0
}

test "a form that survived is only lost if it's wiped" {
  expect losses("{continued}; +50 fields form 0") == "form 4/4"
  expect losses("{continued}; +900 fields form 3; +900 fields form 0") == ""
  expect losses("{continued}; fields form 0") == ""
  expect losses("{typed}; background; fields form 0; launch 1 icon") == "form 4/4"
  expect losses("{typed}; background; fields form 0; launch 1 icon; +50 fields form 4") == ""
  expect losses("{typed}; background; +50 fields form 3; launch 1 icon") == ""
}

test "counts only fall at once in the background, and less than half a second apart" {
  falling = "{typed}; background; fields form 3; +499 fields form 1"
  expect losses("{falling}; +499 fields form 0; launch 1 icon") == "form 4/4"
  expect losses("{falling}; +5 fields form 1; +5 fields form 0; launch 1 icon") == "form 4/4"
  expect losses("{falling}; +500 fields form 0; launch 1 icon") == ""
  expect losses("{falling}; +5 fields form 2; +5 fields form 0; launch 1 icon") == "form 2/2"
  expect losses("{falling}; +5 discard form; +5 fields form 0; launch 1 icon") == ""
  expect losses("{typed}; fields form 1; +5 background; +5 fields form 0; launch 1 icon") == ""
}

test "a form that's wiped beneath a finished screen is lost too" {
  left = "launch 1 icon; open form#a 3; open code#b 1; submit code; background"
  expect losses("{left}; fields form 0; launch 1 icon") == "form#a 3/3"
}

test "a form beneath the code screen is checked when the user goes back to it" {
  back =
    "{typed}; open code; background; launch 2 icon; open code; background; launch 3 icon; open code"
  expect losses("{back}; close code; +5 open form 0") == "form 4/4"
  expect losses("{back}; close code; +5 open form 4") == ""
  expect losses(back) == ""
}

test "a buried form whose process survived is checked if it's rebuilt" {
  back = each(
    "{typed}; open code; background; launch 1 icon",
    "{typed}; background; launch 1 icon; +80 open code",
  )

  expect losses("{back}; close code; +5 open form 0") == "form 4/4"
  expect losses("{back}; close code; +5 open form 4") == ""
  expect losses("{back}; close code; fields form 0") == ""
  expect losses("{back}; rotate; +5 open code; close code; +5 open form 0") == ""
  expect findings_of(back).unchecked_drafts.size == 0

  later = findings_of("{back}; background; fields form 0; launch 1 icon")
  expect later.losses.map(loss => loss.stake.return_id) == [1]
}

test "a loss is counted once, and retyping doesn't undo it" {
  lost = "{restarted}; open form 0"
  expect losses("{lost}; +900 background; +900 launch 3 icon; open form 0") == "form 4/4"
  expect losses("{lost}; fields form 4; submit form") == "form 4/4"
  expect losses("{lost}; fields form 2; background; launch 3 icon; open form 0")
    == "form 4/4, form 2/2"
}

test "a form that's wiped in the background while it's still being checked is lost once" {
  wiped = "+900 background; +5 fields form 0; launch 3 icon; open form 0"
  expect losses("{restarted}; open form; {wiped}") == "form 4/4"
  expect losses("{restarted}; open form 4; {wiped}") == "form 4/4"
  expect losses("{restarted}; open form 3; {wiped}") == "form 1/4, form 3/3"
}

test "a loss remembers the state that was saved" {
  lost = findings_of(
    "{start}; fields form 2; save form 2; fields form 4; background; launch 2 icon; open form 2"
  )
  expect lost.losses[0].stake.saved == 2
}

test "a form that's cleared field by field in the background is lost" with scenarios {
  phones: List<List<Text>> = [
    [
      "launch 1 icon; +400 open home; +5000 open form#a 0; +5000 fields form 4",
      "+5000 background; +20 fields form 3; +54978 fields form 2; +1 fields form 1",
      "+1 fields form 0",
      "+5000 launch 1 recents; +5000 background",
    ],
  ]

  expect_report("", phones, """
    1 device, 0 process deaths inferred
    Returns: 1 to the right screen, 0 to the wrong one
    Lost: 3 fields in 1 draft

    #  Screen  Fields lost  Drafts lost  Wrong screen  Returns  Visits  Devices
    1  form              3            1             0        1       1        1

    #1 form
      1. Open home > form.
      2. Fill in 3 fields.
      3. Send the app to the background.
      4. Return from recent apps.
      Expected: form with 3 fields filled in
      Actual:   form is empty
      State:    never saved
      Seen:     on a after 1m0s away, at -:10

    """)
}

test "--settle gives a form exactly that long to be filled in again" with scenarios {
  phones: List<List<Text>> = [
    [
      "{six_fields}; +5000 background",
      "+5000 launch 2 recents; +300 open form#a 0; +10000 fields form 6; +5000 background",
    ],
    [
      "{six_fields}; +5000 background",
      "+5000 launch 2 recents; +300 open form#a 0; +10001 fields form 6; +5000 background",
    ],
  ]

  expect_report("--settle 10s", phones, """
    2 devices, 2 process deaths inferred
    Returns: 2 to the right screen, 0 to the wrong one
    Lost: 6 fields in 1 draft

    #  Screen  Fields lost  Drafts lost  Wrong screen  Returns  Visits  Devices
    1  form              6            1             0        2       2        1

    #1 form
      1. Open home > form.
      2. Fill in 6 fields.
      3. Send the app to the background, and kill its process.
      4. Return from recent apps.
      Expected: form with 6 fields filled in
      Actual:   form is empty
      State:    never saved
      Seen:     on b after 5s away, at -:15

    """)
}

test "a form isn't lost after a quit, and isn't checked if Back leads home past it" with scenarios {
  phones: List<List<Text>> = [
    [
      "{six_fields}; +5000 background; +5000 quit",
      "+5000 launch 2 icon; +300 open home; +5000 background",
    ],
    [
      "{on_code}; +5000 background",
      "+5000 launch 2 recents; +300 open code#b 0; +5000 close code; +30 open home",
      "+5000 background",
    ],
  ]

  expect_report("", phones, """
    2 devices, 1 process death inferred
    Returns: 1 to the right screen, 0 to the wrong one
    Lost: 0 fields in 0 drafts
    Not checked: 1 draft with no field count after the return

    No task was seen to come back on the wrong screen or lose its draft.

    """)
}

// Drawn trips, and then any events at all.

// It takes two fields to tell a wipe from an edit.
type Several = Int where 2 <= it <= 9
type Settling = Int where 0 <= it <= 3000  // in milliseconds

// What's on top of the form when the user leaves.
type Cover = nothing | code_screen | submitted_code

type Fault =
  | rebuilds_with_fewer(missing: Several)
  | restores_then_wipes(after: Settling, by_rebuilding: Bool)
  | wipes_in_background(field_by_field: Glance?)

data Trip { had: Several, cover: Cover, is_killed: Bool, time_on_cover: Pause, fault: Fault }

fn Trip.fields_lost(self) -> Int {
  match @fault {
    :rebuilds_with_fewer(missing) => min(missing, @had)
    :restores_then_wipes(_, _) | :wipes_in_background(_) => @had
  }
}

fn Trip.script(self) -> Text {
  var script = "launch 1 icon; open home; open form#7 {@had}"
  if @cover is not :nothing { script.add("; open code#c 0") }
  if @cover is :submitted_code { script.add("; submit code") }
  script.add("; background")
  if @fault is :wipes_in_background(field_by_field) {
    if field_by_field is some(gap) {
      for left in reverse 0..@had { script.add("; +{gap} fields form {left}") }
    } else {
      script.add("; fields form 0")
    }
  }

  script.add("; launch {process_after(@is_killed)} recents")
  if @cover is not :nothing {
    script.add("; +50 open code#c 0; +{@time_on_cover} close code")
  }

  script + match @fault {
    :rebuilds_with_fewer(_) => "; +50 open form#7 {@had - @fields_lost()}"
    :restores_then_wipes(after, by_rebuilding) =>
      "; +50 open form#7 {@had}; +{after} {if by_rebuilding { "open" } else { "fields" }} form#7 0"
    :wipes_in_background(_) => if @is_killed { "; +50 open form#7 0" } else { "" }
  }
}

test "however a form loses its fields, those that didn't come back are found" (trip: Trip) {
  found = findings_of(trip.script())
  expect found.losses.map(loss => (loss.place.label(), loss.stake.return_id, Int(loss.fields)))
    == [("form#7", 0, trip.fields_lost())]
}

// What the form has been through when the user leaves it, with nine fields showing.
table Past        | script: Text {
  typed           | "fields form 9"
  submitted       | "fields form 9; submit form"
  added_to        | "fields form 5; submit form; fields form 9"
  restored        | "fields form 9; background; launch 2 icon; open form#7 9"
  partly_restored | "fields form 12; background; launch 2 icon; open form#7 9"
  not_counted     | "fields form 9; background; launch 2 icon; open form#7"
  buried          | "fields form 9; open code#c; background; launch 2 icon; open code#c"
  missing         | "fields form 9; background; launch 2 icon; open home"
  excused         | "fields form 9; background; launch 2 link offer; open form#7"
}

type Lower = Int where 0 <= it <= 8

test "counts that fall at once in the background are judged as one drop" (
  past: Past,
  is_soon: Bool,
  counts: List<Lower>,
  gap: Glance,
  is_killed: Bool,
) {
  falling = Set.of(counts).keys().sorted().reversed()
  last = falling.last() else return
  left = "launch 1 icon; open home; open form#7; {past.script}"
    + "; +{if is_soon { 900 } else { 9000 }} background"
  process = if is_killed { 3 } else if past.script.contains("launch") { 2 } else { 1 }
  back = "launch {process} icon; +50 open form#7 {last}; background"

  steps = falling.map(count => "+{gap} fields form {count}").join("; ")
  by_steps = findings_of("{left}; {steps}; {back}")
  at_once = findings_of("{left}; +{gap} fields form {last}; {back}")
  expect by_steps.losses == at_once.losses
}

test "any log can be reported, and no draft is lost twice" (lines: List<Line>) {
  result = replayed(events_from(lines))
  expect Set.of(result.losses.map(loss => (loss.stake.return_id, loss.place))).size
    == result.losses.size
  expect result.losses.all(loss => 1 <= loss.fields <= loss.stake.fields <= 3)

  var tally = Tally {}
  tally.add("a", result)
  ranked = ranking.rank(tally.screens.values())
  expect ranked.sum(screen => screen.fields_lost) == result.losses.sum(loss => Int(loss.fields))
  for screen in ranked {
    for incident in screen.incidents { expect reproduction.describe(incident).steps.size >= 3 }
  }
}

test "a screen never loses more fields than were filled in on it" (lines: List<Line>) {
  made = events_from(lines)
  all_lost = replayed(made).losses
  for place in arbitrary.places {
    // A rise in the count may be typing, and so may a screen's whole count once it's been built
    // anew.
    var filled_in = 0, latest = 0
    for event in made {
      if event.action is :open(opened, _) and opened == place { latest = 0 }
      if event.action is :open(named, some(filled)) | :fields(named, filled)
          and named.screen == place.screen {
        filled_in += max(filled - latest, 0)

        // Only a line with a task is certain to be about this visit.
        is_certain = named == place and place.task is not none
        latest = if is_certain { filled } else { min(latest, filled) }
      }
    }

    expect all_lost.sum(loss => if loss.place == place { Int(loss.fields) } else { 0 }) <= filled_in
  }
}
