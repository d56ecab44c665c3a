// A rotation while the user is in the app, which may be interrupted by leaving or by a crash.
import server/scenarios
import ../../main { expect_report }
import ../../replay { Settings }
import ../support/cases {
  findings_of, losses, on_code, six_fields, stack_after, start, typed, visits_to,
}
import ../support/shorthand { events_of }

// The ways that apps log a rotation.
const rotations: List<Text> = [
  "rotate",
  "rotate; +50 open form",
  "rotate; +20 close form; +50 open form",
  "rotate; +50 open home; +5 open list; +5 open form",
  "rotate; +5 close form; +5 close list; +5 close home; +5 open home; +5 open list; +5 open form",
]

test "a rotation isn't a death or a new visit" {
  script = "{start}; {rotations[each(0..rotations.size)]}; background"
  expect stack_after(script) == "home list form"
  expect findings_of(script) == findings_of("{start}; background")
}

test "a screen that's left after a rotation stays closed" {
  expect visits_to("form", "{start}; rotate; +900 close form; open form") == 2
  expect visits_to("form", "{start}; rotate; +900 open home; open form") == 2
}

test "a screen that's left after a rotation doesn't stay beneath the next one" {
  away = "{typed}; rotate; +900 open home; +900 open other; background"
  expect stack_after(away) == "home other"
  expect losses("{away}; launch 2 icon; open home") == ""
}

test "a rotation's own close keeps the visit in front, and across a quick trip to the background" {
  turn = each("rotate; +499", "rotate; +5 background; +5 launch 1 icon; +489")
  expect visits_to("form", "{typed}; {turn} close form; open form 4") == 1
  expect losses("{typed}; {turn} close form; launch 2 icon; open form 1") == "form 3/4"
}

test "a rotation's half second doesn't depend on the settling time" {
  log = events_of("{typed}; rotate; +499 close form; launch 2 icon; open form 0")
  expect replay.replay(log, Settings { settle: 100ms }).losses.size == 1
}

test "a rotation in front only keeps a screen that's closed in the background for half a second" {
  (left, back) = ("{typed}; rotate; +5 background", "launch 2 icon; open form 0")
  expect losses("{left}; +494 close form; {back}") == "form 4/4"
  expect losses("{left}; +495 close form; {back}") == ""
}

test "a form that a rotation closes in front, and rebuilds in the background, has to be whole" {
  turned = "{typed}; rotate; +5 close form; +{each(5, 900)} background"
  expect losses("{turned}; +5 open form 3; launch 1 icon") == "form 1/4"
  expect losses("{turned}; +5 open form 4; launch 1 icon") == ""
}

test "a form that a rotation closes beneath the code screen keeps its draft and its visit"
    with scenarios {
  phones: List<List<Text>> = [
    [
      "{on_code}; +5000 rotate; +20 close code; +20 close form; +50 open code#b 0",
      "+5000 background",
      "+5000 launch 2 recents; +300 open code#b 0; +5000 close code; +50 open form#a 0",
      "+5000 background",
    ],
    [
      "{on_code}; +5000 rotate; +20 close code; +20 close form; +50 open code#b 0",
      "+5000 close code; +50 open form#a 6; +5000 background",
      "+5000 launch 1 recents; +5000 background",
    ],
  ]

  expect_report("", phones, """
    2 devices, 1 process death inferred
    Returns: 2 to the right screen, 0 to the wrong one
    Lost: 6 fields in 1 draft

    #  Screen  Fields lost  Drafts lost  Wrong screen  Returns  Visits  Devices
    1  form              6            1             0        2       2        1

    #1 form
      1. Open home > form.
      2. Fill in 6 fields.
      3. Go on to code.
      4. Send the app to the background, and kill its process.
      5. Return from recent apps.
      6. Go back to form.
      Expected: form with 6 fields filled in
      Actual:   form is empty
      State:    never saved
      Seen:     on a after 5s away, at -:11

    """)
}

test "a return to a form that a rotation closed is never late" with scenarios {
  phones: List<List<Text>> = [
    [
      "{on_code}; +5000 rotate; +20 close code; +20 close form; +50 open code#b 0",
      "+5000 background",
      "+86400000 launch 2 recents; +400 open home; +5000 background",
    ],
  ]

  expect_report("--max-away 30m", phones, """
    1 device, 1 process death inferred
    Returns: 0 to the right screen, 1 to the wrong one
    Lost: 6 fields in 1 draft (1 presumed lost, since the screen never came back)

    #  Screen  Fields lost  Drafts lost  Wrong screen  Returns  Visits  Devices
    1  form              6            1             0        1       1        1
    2  code              0            0             1        1       1        1

    #1 form
      1. Open home > form.
      2. Fill in 6 fields.
      3. Go on to code.
      4. Send the app to the background, and kill its process.
      5. Return from recent apps.
      Expected: form with 6 fields filled in
      Actual:   it opens on home, and form is gone
      State:    never saved
      Seen:     on a after 24h0m0s away, at -:11

    #2 code
      1. Open home > form > code.
      2. Send the app to the background, and kill its process.
      3. Return from recent apps.
      Expected: code
      Actual:   it opens on home
      Seen:     on a after 24h0m0s away, at -:11

    """)
}

test "a form is expected back after a crash halfway through a rotation" with scenarios {
  phones: List<List<Text>> = [
    [
      "{six_fields}; +5000 rotate; +50 close form",
      "+5000 launch 2 recents; +300 open home; +5000 background",
    ],
    [
      "{six_fields}; +5000 rotate; +50 close form",
      "+5000 launch 2 recents; +300 open form#a 6; +5000 background",
    ],
  ]

  expect_report("", phones, """
    2 devices, 2 process deaths inferred
    Returns: 1 to the right screen, 1 to the wrong one
    Lost: 6 fields in 1 draft (1 presumed lost, since the screen never came back)

    #  Screen  Fields lost  Drafts lost  Wrong screen  Returns  Visits  Devices
    1  form              6            1             1        2       2        1

    #1 form
      1. Open home > form.
      2. Fill in 6 fields.
      3. Kill the app's process while it's in front, as a crash would.
      4. Return from recent apps.
      Expected: form with 6 fields filled in
      Actual:   it opens on home, and form is gone
      State:    never saved
      Seen:     on a, at -:7

    """)
}

test "a form is expected back if the user leaves mid-rotation, but not after Back at half a second"
    with scenarios {
  phones: List<List<Text>> = [
    [
      "{six_fields}; +5000 rotate; +10 background; +489 close form",
      "+8511 launch 2 recents; +300 open form#a 0; +5000 background",
    ],
    [
      "{six_fields}; +5000 rotate; +10 close form; +20 background",
      "+5000 launch 1 recents; +300 open form#a 6; +5000 background",
    ],
    [
      "{six_fields}; +5000 rotate; +500 close form; +5000 background",
      "+5000 launch 2 recents; +300 open home; +5000 background",
    ],
  ]

  expect_report("", phones, """
    3 devices, 2 process deaths inferred
    Returns: 3 to the right screen, 0 to the wrong one
    Lost: 6 fields in 1 draft

    #  Screen  Fields lost  Drafts lost  Wrong screen  Returns  Visits  Devices
    1  form              6            1             0        2       3        1

    #1 form
      1. Open home > form.
      2. Fill in 6 fields.
      3. Send the app to the background, and kill its process.
      4. Return from recent apps.
      Expected: form with 6 fields filled in
      Actual:   form is empty
      State:    never saved
      Seen:     on a after 9s away, at -:8

    """)
}
