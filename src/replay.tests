import ./tests/support/cases { losses, typed }
import ./tests/support/shorthand { events_of }

test "backing out of a restored step discards it, even on the wrong screen" {
  wrong = "{typed}; open code; background; launch 2 icon; open form"
  expect losses("{wrong}; +900 close form; +5 open list") == ""
}

test "the same, just after a rotation" {
  wrong = "{typed}; open code; background; launch 2 icon; open form 4"
  rebuild = each("", "; +5 open form 4", "; +5 close form; +5 open form 4")
  expect losses("{wrong}; +1000 rotate{rebuild}; +1500 close form; +5 open list") == ""
}

const on_step = "{typed}; open code; background; launch 2 icon; open form 4"

test "the same, if the next screen opens first, after half a second with no rotation" {
  next = each("open list", "open menu")
  expect losses("{on_step}; +500 {next}; +20 close form") == ""
  expect losses("{on_step}; +499 {next}; +20 close form") == "form 4/4"
  expect losses("{on_step}; +900 rotate; +500 {next}; +20 close form") == ""
  expect losses("{on_step}; +900 rotate; +499 {next}; +20 close form") == "form 4/4"
  expect losses("{on_step}; +500 {next}; +5 open form 4; +5 close form; +5 open list") == "form 4/4"
}

test "a step that never closes has still gone missing, and is checked afresh if it turns up" {
  expect losses("{on_step}; +500 open list") == "form 4/4"
  expect losses("{on_step}; +500 open list; open form 3") == "form 1/4"
  expect losses("{on_step}; +500 open list; fields form 1") == "form 3/4"
}

test "a form that survived is checked if Back uncovers it just as a wrong return settles" {
  wrong = "{typed}; open help; open code; background; launch 1 icon; +0 open help"
  expect losses("{wrong}; +{each(2000, 2999, 4000)} close help; +5 open form 0") == "form 4/4"
}

// Whether the proofs in pledge.stet still cover the form after these events.
fn is_pledged_after(script: Str) -> Bool {
  made = events_of("{typed}; submit form; {script}")
  var phone = Phone(Settings {}), pledge: Pledge? = none
  for event in made {
    if pledge is some(held) {
      next = phone.pledge_after(event, held) else return false
      pledge = next
    } else if event.action is :submit(place) {
      pledge = Pledge {
        place,
        losses: 0,
        sent: Sent { shown: 4, echo_until: phone.settled(event.time) },
      }

      expect phone.is_pledged_by(event, pledge else panic("it was just made"))
    }

    phone.take_event(event)
  }

  true
}

test "the proofs cover counts, rebuilds and returns, and only stop at new work" {
  expect is_pledged_after("+50 fields form 5; fields form 5; fields form 2; fields form 0")
  expect is_pledged_after(
    "rotate; +5 close form; +5 open form 0; +200 fields form 4; fields form 4"
  )
  expect is_pledged_after("background; launch 2 icon; open form; fields form 4; open code 9")
  expect not is_pledged_after("fields form 5")
  expect not is_pledged_after("fields form 0; fields form 1")
}
