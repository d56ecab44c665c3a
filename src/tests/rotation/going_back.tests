// Going back to a screen after a rotation, and telling that from the app's building its way up.
import server/scenarios
import ../../main { expect_report }
import ../support/cases { losses, on_code, outcomes, six_fields, stack_after, typed, visits_to }

test "going back past a screen that a rotation closed still closes it" {
  expect stack_after("{typed}; rotate; +300 close form; +20 open list; background") == "home list"

  turned = "{typed}; open code; rotate; +5 close code; +5 close form; +5 close list; +5 open code"
  expect stack_after("{turned}; +500 open list; background") == "home list"
}

const tear_down = "rotate; +5 close code; +5 close form; +5 close list; +5 close home"
const code_rebuilt = "{typed}; open code; {tear_down}; +5 open code"

test "opening a screen beneath is only going back once the rotation's half second is over" {
  expect stack_after("{code_rebuilt}; +474 open home; background") == "home list form code"
  expect stack_after("{code_rebuilt}; +475 open home; background") == "home"
}

test "until the user's screen is rebuilt, a rotation keeps every screen however long it takes" {
  turned = "{typed}; open code; {tear_down}"
  expect stack_after("{turned}; open home; open list; background") == "home list form code"
  expect stack_after("{turned}; close code; +5 open home; background") == "home list form"
  expect stack_after("{code_rebuilt}; {tear_down}; open home; background") == "home list form code"

  anew = "open home; rotate; +5 quit; +5 open home; +5 open form; +5 close form; +5 close home"
  expect stack_after("{anew}; open home; background") == "home form"
}

test "the user can go back from a screen that a rotation left standing, or that only logs a count" {
  turn = each("rotate; +5 close form; +5 close home", "{tear_down}; +5 fields code 1")
  expect stack_after("{typed}; open code; {turn}; close code; +5 open home; background") == "home"
  expect stack_after("{typed}; open code; {tear_down}; +5 open wide; close wide; +5 open home")
    == "home"
}

test "after a rotation, going back a step and then past the rest closes them all" {
  expect stack_after("{code_rebuilt}; close code; +5 open form 4; close form; +5 open home")
    == "home"
}

test "a rotation in the background is still rebuilding a screen beneath, unless the top one closes" {
  turned = "{typed}; open code; background; {tear_down}; +5 open code"
  expect stack_after("{turned}; open home") == "home list form code"
  expect stack_after("{turned}; open home; +499 close code") == "home"
  expect stack_after("{turned}; open home; +500 close code") == "home list form"
  expect stack_after("{turned}; +5 open home; +480 close code") == "home list form"
}

test "a form that's built up to in the background has to be whole" {
  back = "{code_rebuilt}; close code; +5 open home; +5 background"
  expect losses("{back}; +5 open form 3; launch 1 icon") == "form 1/4"
}

const unseen_form =
  "{typed}; open code; background; launch 2 icon; open code; {tear_down}; +5 open code"

test "a form that's unseen since a death is checked if it's built up to, and not if it's left" {
  back = "{unseen_form}; +{each(600, 2800, 9000)} close code; +5 open home"
  expect losses("{back}; +499 open form 0") == "form 4/4"
  expect losses("{back}; +5 close home; +5 open form 0") == "form 4/4"
  expect losses("{back}; +500 open form 0") == ""
  expect losses("{back}; +5 fields form 0") == ""
}

test "the half second to build upward starts again after a lock" {
  back = "launch 1 icon; open list 2; open form 4; open code; background; launch 2 icon; open code"
  locked = "{back}; {tear_down}; +5 open code; close code; +5 open list 2; +5 open pin"
  expect losses("{locked}; +{each(5, 9000)} close pin; +5 open form 0") == "form 4/4"
}

test "a return that only uncovers a screen that a rotation closed has shown nothing" {
  back = "{code_rebuilt}; background; launch 1 icon; +5 close code"
  expect outcomes("{back}; launch 2 icon; open code") == [:unseen, :right]
  expect visits_to("form", "{back}; +5 close form; launch 2 icon; open form") == 1
}

const all_torn_down = "{on_code}; +5000 rotate; +20 close code; +20 close form; +20 close home"
const top_rebuilt = "{all_torn_down}; +50 open code#b 0"

test "going home after a rotation loses nothing, whichever line comes first" with scenarios {
  phones: List<List<Text>> = [
    [
      "{top_rebuilt}; +5000 close code; +30 open home; +5000 background",
      "+5000 launch 2 recents; +300 open home; +5000 background",
    ],
    [
      "{top_rebuilt}; +5000 open home; +30 close code; +5000 background",
      "+5000 launch 2 recents; +300 open home; +5000 background",
    ],
    [
      "{top_rebuilt}; +600000 close code; +30 open home; +5000 open news; +5000 close news",
      "+5000 background",
      "+5000 launch 1 icon; +5000 background",
      "+5000 launch 2 recents; +300 open home; +5000 background",
    ],
  ]

  expect_report("", phones, """
    3 devices, 3 process deaths inferred
    Returns: 4 to the right screen, 0 to the wrong one
    Lost: 0 fields in 0 drafts

    No task was seen to come back on the wrong screen or lose its draft.

    """)
}

test "going home loses nothing after a rotation in the background, or one that the user left"
    with scenarios {
  phones: List<List<Text>> = [
    [
      "launch 1 icon; +400 open home; +5000 open list; +5000 open item; +5000 background",
      "+5000 rotate; +20 close item; +20 close list; +20 close home",
      "+5000 launch 1 recents; +50 open item; +5000 close item; +30 open home; +5000 background",
      "+5000 launch 2 recents; +300 open home; +5000 background",
    ],
    [
      "launch 1 icon; +400 open home; +5000 open list; +5000 open item; +5000 rotate",
      "+20 close item; +20 close list; +20 close home; +20 background",
      "+5000 launch 1 recents; +50 open item; +5000 close item; +30 open home; +5000 background",
      "+5000 launch 2 recents; +300 open home; +5000 background",
    ],
  ]

  expect_report("", phones, """
    2 devices, 2 process deaths inferred
    Returns: 4 to the right screen, 0 to the wrong one
    Lost: 0 fields in 0 drafts

    No task was seen to come back on the wrong screen or lose its draft.

    """)
}

test "a form that was submitted after a rotation isn't among the next one's steps" with scenarios {
  phones: List<List<Text>> = [
    [
      "{six_fields}; +5000 open code#a 0; +5000 rotate; +20 close code; +20 close form",
      "+20 close home; +50 open code#a 0; +5000 submit code; +50 close code; +30 open home",
      "+5000 open form#z 0; +5000 fields form 6; +5000 background",
      "+5000 launch 2 recents; +300 open form#z 0; +5000 background",
    ],
  ]

  expect_report("", phones, """
    1 device, 1 process death inferred
    Returns: 1 to the right screen, 0 to the wrong one
    Lost: 6 fields in 1 draft

    #  Screen  Fields lost  Drafts lost  Wrong screen  Returns  Visits  Devices
    1  form              6            1             0        1       2        1

    #1 form
      1. Open home > form.
      2. Fill in 6 fields.
      3. Send the app to the background, and kill its process.
      4. Return from recent apps.
      Expected: form with 6 fields filled in
      Actual:   form is empty
      State:    never saved
      Seen:     on a after 5s away, at -:17

    """)
}

test "going back to a form after a rotation closes those above, and keeps its draft"
    with scenarios {
  phones: List<List<Text>> = [
    [
      "{six_fields}; +5000 open help; +5000 open code#b 0; +5000 rotate; +20 close code",
      "+20 close help; +20 close form; +20 close home; +50 open code#b 0; +5000 close code",
      "+30 open form#a 6; +5000 background",
      "+5000 launch 2 recents; +300 open form#a 0; +5000 background",
    ],
  ]

  expect_report("", phones, """
    1 device, 1 process death inferred
    Returns: 1 to the right screen, 0 to the wrong one
    Lost: 6 fields in 1 draft

    #  Screen  Fields lost  Drafts lost  Wrong screen  Returns  Visits  Devices
    1  form              6            1             0        1       1        1

    #1 form
      1. Open home > form.
      2. Fill in 6 fields.
      3. Send the app to the background, and kill its process.
      4. Return from recent apps.
      Expected: form with 6 fields filled in
      Actual:   form is empty
      State:    never saved
      Seen:     on a after 5s away, at -:16

    """)
}

test "a return can be late once the user has gone back past a rotated form" with scenarios {
  phones: List<List<Text>> = [
    [
      "{top_rebuilt}; +5000 close code; +30 open home; +5000 background",
      "+86400000 launch 2 icon; +300 open home; +5000 background",
    ],
  ]

  expect_report("--max-away 30m", phones, """
    1 device, 1 process death inferred
    Returns: 0 to the right screen, 0 to the wrong one, 1 after too long away
    Lost: 0 fields in 0 drafts

    No task was seen to come back on the wrong screen or lose its draft.

    """)
}

test "a rotated form is the same visit if the app builds up to it in half a second" with scenarios {
  phones: List<List<Text>> = [
    [
      "{top_rebuilt}; +5000 close code; +10 open home; +499 open form#a 6; +5000 background",
      "+5000 launch 2 recents; +300 open form#a 0; +5000 background",
    ],
    [
      "{top_rebuilt}; +5000 close code; +10 open home; +500 open form#a 6; +5000 background",
      "+5000 launch 2 recents; +300 open form#a 6; +5000 background",
    ],
  ]

  expect_report("", phones, """
    2 devices, 2 process deaths inferred
    Returns: 2 to the right screen, 0 to the wrong one
    Lost: 6 fields in 1 draft

    #  Screen  Fields lost  Drafts lost  Wrong screen  Returns  Visits  Devices
    1  form              6            1             0        2       3        1

    #1 form
      1. Open home > form.
      2. Fill in 6 fields.
      3. Send the app to the background, and kill its process.
      4. Return from recent apps.
      Expected: form with 6 fields filled in
      Actual:   form is empty
      State:    never saved
      Seen:     on a after 5s away, at -:15

    """)
}

test "a rotation that's interrupted before the top is rebuilt keeps every screen" with scenarios {
  phones: List<List<Text>> = [
    [
      "{all_torn_down}; +50 open home; +20 background",
      "+5000 launch 2 recents; +300 open home; +5000 background",
    ],
  ]

  expect_report("", phones, """
    1 device, 1 process death inferred
    Returns: 0 to the right screen, 1 to the wrong one
    Lost: 6 fields in 1 draft (1 presumed lost, since the screen never came back)

    #  Screen  Fields lost  Drafts lost  Wrong screen  Returns  Visits  Devices
    1  form              6            1             0        1       1        1
    2  code              0            0             1        1       1        1

    #1 form
      1. Open home > form.
      2. Fill in 6 fields.
      3. Go on to code.
      4. Send the app to the background, and kill its process.
      5. Return from recent apps.
      Expected: form with 6 fields filled in
      Actual:   it opens on home, and form is gone
      State:    never saved
      Seen:     on a after 5s away, at -:12

    #2 code
      1. Open home > form > code.
      2. Send the app to the background, and kill its process.
      3. Return from recent apps.
      Expected: code
      Actual:   it opens on home
      Seen:     on a after 5s away, at -:12

    """)
}

test "after a rotation in the background, an open is only going back if the top screen closes too"
    with scenarios {
  phones: List<List<Text>> = [
    [
      "{on_code}; +5000 background; +5000 rotate; +20 close code; +20 close form; +20 close home",
      "+50 open code#b 0; +5000 open home",
      "+4890 launch 2 recents; +300 open code#b 0; +5000 close code; +30 open form#a 0",
      "+5000 background",
    ],
    [
      "{on_code}; +5000 background; +5000 rotate; +20 close code; +20 close form; +20 close home",
      "+50 open code#b 0; +5000 open home; +30 close code",
      "+5000 launch 2 recents; +300 open home; +5000 background",
    ],
  ]

  expect_report("", phones, """
    2 devices, 2 process deaths inferred
    Returns: 2 to the right screen, 0 to the wrong one
    Lost: 6 fields in 1 draft

    #  Screen  Fields lost  Drafts lost  Wrong screen  Returns  Visits  Devices
    1  form              6            1             0        1       2        1

    #1 form
      1. Open home > form.
      2. Fill in 6 fields.
      3. Go on to code.
      4. Send the app to the background, and kill its process.
      5. Rotate the phone.
      6. Return from recent apps.
      7. Go back to form.
      Expected: form with 6 fields filled in
      Actual:   form is empty
      State:    never saved
      Seen:     on a after 15s away, at -:13

    """)
}

test "a form that's gone back past and reopened as a rotation settles keeps its visit, not its draft"
    with scenarios {
  phones: List<List<Text>> = [
    [
      "{top_rebuilt}; +600 close code; +30 open home; +1000 open form#a 0; +5000 fields form 2",
      "+5000 background; +5000 launch 2 recents; +300 open form#a 0; +5000 background",
    ],
  ]

  expect_report("", phones, """
    1 device, 1 process death inferred
    Returns: 1 to the right screen, 0 to the wrong one
    Lost: 2 fields in 1 draft

    #  Screen  Fields lost  Drafts lost  Wrong screen  Returns  Visits  Devices
    1  form              2            1             0        1       1        1

    #1 form
      1. Open home > form.
      2. Fill in 2 fields.
      3. Send the app to the background, and kill its process.
      4. Return from recent apps.
      Expected: form with 2 fields filled in
      Actual:   form is empty
      State:    never saved
      Seen:     on a after 5s away, at -:16

    """)
}
