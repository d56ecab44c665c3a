// However the user comes back to an emptied form, it's reported, once, against that return.
import ./support/cases { findings_of, typed }
import ./support/drawing { Glance, Pause, process_after }

// It takes two fields to tell a wipe from an edit.
type Several = Int where 2 <= it <= 9
type Settling = Int where 0 <= it <= 3000  // in milliseconds

// What's on top of the form when the user leaves.
type Cover = nothing | code_screen | submitted_code

type Fault =
  | rebuilds_with_fewer(missing: Several)
  | restores_then_wipes(after: Settling, by_rebuilding: Bool)
  | wipes_in_background(field_by_field: Glance?)

data Trip { had: Several, cover: Cover, is_killed: Bool, time_on_cover: Pause, fault: Fault }

fn Trip.fields_lost(self) -> Int {
  match @fault {
    :rebuilds_with_fewer(missing) => min(missing, @had)
    :restores_then_wipes(_, _) | :wipes_in_background(_) => @had
  }
}

fn Trip.script(self) -> Text {
  var script = "launch 1 icon; open home; open form#7 {@had}"
  if @cover is not :nothing { script.add("; open code#c 0") }
  if @cover is :submitted_code { script.add("; submit code") }
  script.add("; background")
  if @fault is :wipes_in_background(field_by_field) {
    if field_by_field is some(gap) {
      for left in reverse 0..@had { script.add("; +{gap} fields form {left}") }
    } else {
      script.add("; fields form 0")
    }
  }

  script.add("; launch {process_after(@is_killed)} recents")
  if @cover is not :nothing {
    script.add("; +50 open code#c 0; +{@time_on_cover} close code")
  }

  script + match @fault {
    :rebuilds_with_fewer(_) => "; +50 open form#7 {@had - @fields_lost()}"
    :restores_then_wipes(after, by_rebuilding) =>
      "; +50 open form#7 {@had}; +{after} {if by_rebuilding { "open" } else { "fields" }} form#7 0"
    :wipes_in_background(_) => if @is_killed { "; +50 open form#7 0" } else { "" }
  }
}

test "the fields that didn't come back are found" (trip: Trip) {
  found = findings_of(trip.script())
  expect found.losses.map(loss => (loss.place.label(), loss.stake.return_id, Int(loss.fields)))
    == [("form#7", 0, trip.fields_lost())]
}

// What the form has been through when the user leaves it, with nine fields showing.
table Past        | script: Text {
  typed           | "fields form 9"
  submitted       | "fields form 9; submit form"
  added_to        | "fields form 5; submit form; fields form 9"
  restored        | "fields form 9; background; launch 2 icon; open form#7 9"
  partly_restored | "fields form 12; background; launch 2 icon; open form#7 9"
  not_counted     | "fields form 9; background; launch 2 icon; open form#7"
  buried          | "fields form 9; open code#c; background; launch 2 icon; open code#c"
  missing         | "fields form 9; background; launch 2 icon; open home"
  excused         | "fields form 9; background; launch 2 link offer; open form#7"
}

type Lower = Int where 0 <= it <= 8

test "counts that fall at once in the background are judged as one drop" (
  past: Past,
  is_soon: Bool,
  counts: List<Lower>,
  gap: Glance,
  is_killed: Bool,
) {
  falling = Set.of(counts).keys().sorted().reversed()
  last = falling.last() else return
  left = "launch 1 icon; open home; open form#7; {past.script}"
    + "; +{if is_soon { 900 } else { 9000 }} background"
  process = if is_killed { 3 } else if past.script.contains("launch") { 2 } else { 1 }
  back = "launch {process} icon; +50 open form#7 {last}; background"

  steps = falling.map(count => "+{gap} fields form {count}").join("; ")
  by_steps = findings_of("{left}; {steps}; {back}")
  at_once = findings_of("{left}; +{gap} fields form {last}; {back}")
  expect by_steps.losses == at_once.losses
}
