// A rotation while the user is away.
import server/scenarios
import ../../events { Place }
import ../../main { expect_report }
import ../support/cases {
  continued, findings_of, home, losses, outcomes, restarted, six_fields, stack_after, start, typed,
  visits_to,
}

test "a rotation in the background doesn't change the count of deaths" {
  rotation = each("", "rotate;")
  expect findings_of(
    "{start}; background; {rotation} +5 open home; background; launch 2 icon"
  ).deaths == 1
}

const torn_down = "{typed}; background; rotate; +499 close form"

test "a screen that a rotation closes in the background has to come back" {
  back = "{torn_down}; launch {each(1, 2)} icon"
  expect losses("{typed}; background; rotate; +300 close form; +900 launch 1 icon; open form 0")
    == "form 4/4"
  expect (outcomes("{back}; open home"), losses("{back}; open home")) == ([home], "form 4/4")
  expect outcomes("{back}; background; launch 3 icon; open form") == [:unseen, :right]
  expect stack_after("{torn_down}; launch 1 link offer; +50 open offer; close offer")
    == "home list form"
}

test "a screen that a rotation has torn down can still be finished" {
  end = each("submit form", "discard form", "quit", "close form")
  expect losses("{torn_down}; {end}; launch {each(1, 2)} icon; open form 0") == ""
}

test "a torn-down screen that went missing is seen when it's opened again" {
  missing = "{torn_down}; launch 2 icon; open home"
  expect outcomes("{missing}; background; launch 3 icon; open form")[1]
    == :wrong(Place { screen: "form" })
}

test "a draft that turns up while a torn-down screen is awaited isn't at stake in that return" {
  awaited = "{continued}; +80 open home; background; rotate; +5 close home; launch 1 icon"
  back = "{awaited}; background; fields form 4; background; launch 2 icon; open form 0"
  expect findings_of(back).losses
    .all(loss => findings_of(back).returns[loss.stake.return_id].path.has(loss.place))
}

test "a rotation's own close is still its own across a gap in the log" {
  gap = "{start}; background; open other; rotate; +5 background"
  expect visits_to("other", "{gap}; +5 close other; open other") == 1
}

test "a rotation in the background doesn't discard a missing draft, or lift a lock" {
  expect losses("{continued}; +80 open home; background; rotate; +5 close form") == "form 4/4"

  turned = "rotate; +5 close pin; +5 close form; +5 open form 0"
  locked = "{restarted}; open form 0; +900 open pin; background; {turned}"
  expect losses("{locked}; launch 2 icon; +50 open pin; close pin; +50 fields form 4") == ""
}

test "a form that a rotation emptied in the background is still a draft, for a link or a return" {
  away = "{start}; fields form 1; open code; background"
  back = "launch 2 link form; +5 open form 0"
  expect outcomes("{away}; rotate; +5 open form 0; {back}") == [:right]
  expect outcomes("{away}; fields form 0; {back}") == [:elsewhere]

  sent = "launch 1 icon; open form#7 1; open code#c; submit code#c; background"
  expect outcomes("{sent}; rotate; +5 open form#7 0; launch 2 icon; open home") == [home]
  expect outcomes("{sent}; fields form 0; launch 2 icon; open home") == []
}

test "a launch isn't judged if it takes over from an unjudged one that a rotation left blank" {
  linked = "launch 1 link offer; launch 2 icon; open home"
  expect outcomes("{torn_down}; {linked}") == [:elsewhere]
  expect outcomes("{typed}; background; {linked}") == [:elsewhere, home]
  expect outcomes("{torn_down}; launch 1 icon; discard form; launch 2 icon; open home")
    == [:finished]
}

test "a form that's closed by a rotation in the background is still expected back" with scenarios {
  phones: List<List<Text>> = [
    [
      "{six_fields}; +5000 background; +5000 rotate; +10 close form",
      "+54990 launch 2 recents; +100 open form#a 0; +5000 background",
    ],
    [
      "{six_fields}; +5000 background; +5000 rotate; +10 close form",
      "+54990 launch 1 recents; +100 open form#a 6; +5000 background",
    ],
  ]

  expect_report("", phones, """
    2 devices, 1 process death inferred
    Returns: 2 to the right screen, 0 to the wrong one
    Lost: 6 fields in 1 draft

    #  Screen  Fields lost  Drafts lost  Wrong screen  Returns  Visits  Devices
    1  form              6            1             0        2       2        1

    #1 form
      1. Open home > form.
      2. Fill in 6 fields.
      3. Send the app to the background, and kill its process.
      4. Rotate the phone.
      5. Return from recent apps.
      Expected: form with 6 fields filled in
      Actual:   form is empty
      State:    never saved
      Seen:     on a after 1m0s away, at -:8

    """)
}
