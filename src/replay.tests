import ./tests/support/cases {
  continued, drafts_after, findings_of, home, killed, losses, outcomes, restarted, start, typed,
}
import ./tests/support/shorthand { events_of }

test "finishing a task finishes all of its steps, and no other task's" {
  end = each("submit", "discard")
  expect drafts_after("open one 3; open two 2") == [3, 2]
  expect drafts_after("open one 3; open two 2; {end} two") == [0, 0]
  expect drafts_after("open one 3; open two 2; close two; {end} two") == [0]
  expect drafts_after("open one#a 3; open two#a 2; {end} two") == [0, 0]
  expect drafts_after("open one#a 3; open two#b 2; {end} two") == [3, 0]
  expect drafts_after("open one#a 3; open pin; {end} pin") == [3]
  expect drafts_after("open one#a 3; open pin; {end} pin#a") == [0]
}

test "a finished task needn't come back" {
  end = each("submit form", "discard form")
  expect outcomes("{start}; {end}; background; launch 2 icon; open home") == []
  expect outcomes("{start}; background; {end}; launch 2 icon; open home") == []
  expect outcomes("{killed}; open home; +50 {end}") == [:finished]
  expect outcomes("{killed}; open form; +50 {end}; +5 open home") == [:right]
}

test "the draft beneath a finished screen still has to come back" {
  left = "launch 1 icon; open form#a 3; open code#b 1; submit code; background; launch 2 icon"
  expect outcomes("{left}; open form#a") == [:right]
  expect outcomes("{left}; open code#b") == [:right]
  expect outcomes("{left}; open home") == [home]
}

test "a return is judged until its last draft is finished too" {
  left = "launch 1 icon; open home; open form#a 3; open code#b; background; launch 2 icon"
  sent = "+50 submit code#b"
  expect outcomes("{left}; open home; {sent}") == [home]
  expect outcomes("{left}; open home; {sent}; +50 submit form#a") == [:finished]
  expect outcomes("{left}; open form#a; {sent}; +50 submit form#a; +5 open home") == [:right]
  expect outcomes("{left}; open form#a; +900 close form; +5 open home; {sent}") == [:finished]
  expect outcomes("{left}; {sent}; background; launch 3 icon; open form#a") == [:unseen, :right]
}

test "the same, if the screen that's finished was a linked draft, or had been finished already" {
  two = "launch 1 icon; open home; open one#a 3; open two#b 2; open code#c"
  linked = "{two}; background; launch 2 link two#b; open home; +50 discard two#b"
  expect (outcomes(linked), losses(linked)) == ([home], "one#a 3/3")

  again = "{two}; submit code; background; launch 2 icon; open home; +50 submit code#c"
  expect (outcomes(again), losses(again)) == ([home], "one#a 3/3, two#b 2/2")
}

test "finished work isn't lost" {
  end = each("submit form", "discard form", "close form", "quit")
  expect losses("{typed}; {end}; background; launch 2 icon; open form 0") == ""
  expect losses("{typed}; background; {end}; launch 2 icon; open form 0") == ""
  expect losses("{restarted}; open form; {end}; open form 0") == ""
}

test "finished fields aren't new work when a screen that was rebuilt with no count logs them" {
  launch = each("icon", "link offer")
  rebuilt = "{typed}; submit form; background; launch 2 {launch}; open form; fields form 4"
  expect losses("{rebuilt}; background; launch 3 icon; open form 0") == ""
  expect losses("{rebuilt}; fields form 5; background; launch 3 icon; open form 0") == "form 1/1"
}

test "a finished task's fields aren't new work when its screen is opened again" {
  end = each("submit form", "discard form")
  away = each("close form", "quit; launch 2 icon", "background; launch 2 icon; open login#9")
  refill = each("open form#7 4", "open form#7 0; +200 fields form 4")
  again = "launch 1 icon; open home; open form#7 4; {end}; {away}; {refill}"
  lost = "background; launch 3 icon; open form#7 0"
  expect losses("{again}; {lost}") == ""
  expect losses("{again}; fields form 5; {lost}") == "form#7 1/1"
}

test "a new draft that's begun just after the form was cleared can be lost" {
  again = "{typed}; discard form; +5 fields form 0; +2000 fields form 1; fields form 3"
  expect losses("{again}; background; launch 2 icon; open form 0") == "form 2/2"
}

test "if finished and new fields are mixed, the finished ones are taken to have gone first" {
  mixed = "{typed}; submit form; fields form 6; background; launch 2 icon"
  expect losses("{mixed}; open form 2") == ""
  expect losses("{mixed}; open form 1") == "form 1/2"
}

test "a form that's emptied as it's finished isn't lost" {
  end = each("submit form", "discard form")
  expect losses("{continued}; +900 fields form 0; +5 {end}") == ""
  expect losses("{continued}; +2999 fields form 0; +5 {end}") == ""
  expect losses("{restarted}; open form; fields form 0; +5 {end}") == ""
  expect losses("{typed}; background; fields form 0; +5 {end}; launch 1 icon") == ""
}

test "the same, if the screen closes or the user leaves in between" {
  end = each("submit form", "discard form")
  between = each("close form", "open home", "quit", "background; +5 launch 2 icon")
  emptied = "{restarted}; open form; fields form 0; +5 {between}"
  expect losses("{emptied}; +2000 {end}") == ""
  expect losses("{emptied}; +3000 {end}") == "form 4/4"
}

test "finishing another task doesn't cancel a loss" {
  emptied = "launch 1 icon; open one#a 3; background; launch 2 icon; open one#a 0; +900 close one"
  expect losses("{emptied}; +5 submit one#b") == "one#a 3/3"
}

test "the saved state of finished work isn't taken for a new draft's" {
  sent = "{typed}; save form 4; submit form"
  lost = "background; launch 2 icon; open form 0"
  expect findings_of("{sent}; fields form 0; fields form 3; {lost}").losses[0].stake.saved is none
  expect findings_of(
    "{sent}; fields form 5; save form 5; fields form 7; {lost}"
  ).losses[0].stake.saved == 1
}

test "backing out of a restored step discards it, even on the wrong screen" {
  wrong = "{typed}; open code; background; launch 2 icon; open form"
  expect losses("{wrong}; +900 close form; +5 open list") == ""
}

test "the same, just after a rotation" {
  wrong = "{typed}; open code; background; launch 2 icon; open form 4"
  rebuild = each("", "; +5 open form 4", "; +5 close form; +5 open form 4")
  expect losses("{wrong}; +1000 rotate{rebuild}; +1500 close form; +5 open list") == ""
}

const on_step = "{typed}; open code; background; launch 2 icon; open form 4"

test "the same, if the next screen opens first, after half a second with no rotation" {
  next = each("open list", "open menu")
  expect losses("{on_step}; +500 {next}; +20 close form") == ""
  expect losses("{on_step}; +499 {next}; +20 close form") == "form 4/4"
  expect losses("{on_step}; +900 rotate; +500 {next}; +20 close form") == ""
  expect losses("{on_step}; +900 rotate; +499 {next}; +20 close form") == "form 4/4"
  expect losses("{on_step}; +500 {next}; +5 open form 4; +5 close form; +5 open list") == "form 4/4"
}

test "a step that never closes has still gone missing, and is checked afresh if it turns up" {
  expect losses("{on_step}; +500 open list") == "form 4/4"
  expect losses("{on_step}; +500 open list; open form 3") == "form 1/4"
  expect losses("{on_step}; +500 open list; fields form 1") == "form 3/4"
}

test "a form that survived is checked if Back uncovers it just as a wrong return settles" {
  wrong = "{typed}; open help; open code; background; launch 1 icon; +0 open help"
  expect losses("{wrong}; +{each(2000, 2999, 4000)} close help; +5 open form 0") == "form 4/4"
}

// Whether the proofs in pledge.stet still cover the form after these events.
fn is_pledged_after(script: Str) -> Bool {
  made = events_of("{typed}; submit form; {script}")
  var phone = Phone(Settings {}), pledge: Pledge? = none
  for event in made {
    if pledge is some(held) {
      next = phone.pledge_after(event, held) else return false
      pledge = next
    } else if event.action is :submit(place) {
      pledge = Pledge {
        place,
        losses: 0,
        sent: Sent { shown: 4, echo_until: phone.settled(event.time) },
      }

      expect phone.is_pledged_by(event, pledge else panic("it was just made"))
    }

    phone.take_event(event)
  }

  true
}

test "the proofs cover counts, rebuilds and returns, and only stop at new work" {
  expect is_pledged_after("+50 fields form 5; fields form 5; fields form 2; fields form 0")
  expect is_pledged_after(
    "rotate; +5 close form; +5 open form 0; +200 fields form 4; fields form 4"
  )
  expect is_pledged_after("background; launch 2 icon; open form; fields form 4; open code 9")
  expect not is_pledged_after("fields form 5")
  expect not is_pledged_after("fields form 0; fields form 1")
}
