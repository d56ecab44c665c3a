// These need the replay's private parts. Its other tests are in tests/, by subject.
import ./tests/support/cases { typed }
import ./tests/support/shorthand { events_of }

// Whether the proofs in replay/pledge.stet still cover the form after these events.
fn is_pledged_after(script: Str) -> Bool {
  made = events_of("{typed}; submit form; {script}")
  var phone = Phone(Settings {}), pledge: Pledge? = none
  for event in made {
    if pledge is some(held) {
      next = phone.pledge_after(event, held) else return false
      pledge = next
    } else if event.action is :submit(place) {
      pledge = Pledge {
        place,
        losses: 0,
        sent: Sent { shown: 4, echo_until: phone.settled(event.time) },
      }

      expect phone.is_pledged_by(event, pledge else panic("it was just made"))
    }

    phone.take_event(event)
  }

  true
}

test "the proofs cover counts, rebuilds and returns, and only stop at new work" {
  expect is_pledged_after("+50 fields form 5; fields form 5; fields form 2; fields form 0")
  expect is_pledged_after(
    "rotate; +5 close form; +5 open form 0; +200 fields form 4; fields form 4"
  )
  expect is_pledged_after("background; launch 2 icon; open form; fields form 4; open code 9")
  expect not is_pledged_after("fields form 5")
  expect not is_pledged_after("fields form 0; fields form 1")
}
