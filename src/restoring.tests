// However the user comes back to an emptied form, it's reported, once, against that return.
import ./replay { Settings }
import ./shorthand { events_of }

type Fields = Int where 2 <= it <= 9
type Pause = Int where 0 <= it <= 600_000  // in milliseconds
type Settling = Int where 0 <= it <= 3000

// What's on top of the form when the user leaves.
type Cover = nothing | code_screen | submitted_code

type Fault =
  | rebuilds_with_fewer(missing: Fields)
  | restores_then_wipes(after: Settling, by_rebuilding: Bool)
  | wipes_in_background

data Trip { had: Fields, cover: Cover, is_killed: Bool, time_on_cover: Pause, fault: Fault }

fn Trip.fields_lost(self) -> Int {
  match @fault {
    :rebuilds_with_fewer(missing) => min(missing, @had)
    :restores_then_wipes(_, _) | :wipes_in_background => @had
  }
}

fn Trip.script(self) -> Text {
  var script = "launch 1 icon; open home; open form#7 {@had}"
  if @cover is not :nothing { script.add("; open code#c 0") }
  if @cover is :submitted_code { script.add("; submit code") }
  script.add("; background")
  if @fault is :wipes_in_background { script.add("; fields form 0") }
  script.add("; launch {if @is_killed { 2 } else { 1 }} recents")
  if @cover is not :nothing {
    script.add("; +50 open code#c 0; +{@time_on_cover} close code")
  }

  script + match @fault {
    :rebuilds_with_fewer(_) => "; +50 open form#7 {@had - @fields_lost()}"
    :restores_then_wipes(after, by_rebuilding) =>
      "; +50 open form#7 {@had}; +{after} {if by_rebuilding { "open" } else { "fields" }} form#7 0"
    :wipes_in_background => if @is_killed { "; +50 open form#7 0" } else { "" }
  }
}

test "the fields that didn't come back are found" (trip: Trip) {
  found = replay.replay(events_of(trip.script()), Settings {})
  expect found.losses.map(loss => (loss.place.label(), loss.stake.return_id, Int(loss.fields)))
    == [("form#7", 0, trip.fields_lost())]
}
