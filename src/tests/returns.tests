// Inferring a death, and judging the screen that the user comes back to.
import ../events { Place }
import ./support/cases {
  findings_of, home, killed, login, outcomes, resumed, stack_after, start, visits_to,
}

test "a death is inferred from a launch in another process" {
  expect findings_of(start).deaths == 0
  expect findings_of(resumed).deaths == 0
  expect findings_of(killed).deaths == 1
  expect findings_of("{start}; background; quit; launch 2 icon").deaths == 0
  expect findings_of(resumed).returns[0].absence == :survived
  expect findings_of(killed).returns[0].absence == :killed
  expect findings_of("{start}; launch 2 icon").returns[0].absence == :crashed
}

test "a return is joined to the stack that was left" {
  [back] = findings_of("{killed}; open home").returns else panic("not one return")
  expect back.path.map(place => place.screen) == ["home", "list", "form"]
  expect (back.screen, back.away, back.source.line, back.outcome) == ("form", 10s, 6, home)
}

test "a restored screen is the same visit, with its stack beneath it" {
  restore = each(
    "open form",
    "open splash; +900 close splash; +5 open form",
    "open home; +50 open list; +50 open form",
    "open pin; close pin; open form",
    "open form; +50 rotate; +5 close form; +5 open form",
  )

  script = "{killed}; {restore}; background"
  expect outcomes(script) == [:right]
  expect stack_after(script) == "home list form"
  expect visits_to("form", script) == 1
  expect visits_to("list", "{killed}; {restore}; close form; +5 open list") == 1
}

test "the screen that the app settles on is judged" {
  expect outcomes("{killed}; open home; open list; open form") == [home]
  expect outcomes("{killed}; open home; +3000 open form") == [:right]
  expect outcomes("{killed}; open home; +3001 open form") == [home]
  expect outcomes("{killed}; open home; +900 close home; +5 background") == [home]
  expect outcomes("{killed}; open form; +499 close form; +5 open login") == [login]
  expect outcomes("{killed}; open form; +500 close form; +5 open login") == [:right]
  expect outcomes("{killed}; open form#9") == [:wrong(Place { screen: "form", task: "9" })]
  expect stack_after("{killed}; open login; background") == "login"
}

test "a process that survived can come back wrong too" {
  expect outcomes(resumed) == [:right]
  expect outcomes("{resumed}; +900 open next") == [:right]
  expect outcomes("{resumed}; +80 open home") == [home]
  expect outcomes("{resumed}; +80 open login") == [login]
}

test "a launch that shows nothing leaves the task waiting" {
  expect outcomes(killed) == [:unseen]
  expect outcomes("{killed}; background; launch 2 icon; open home") == [:unseen, home]
  expect outcomes("{killed}; launch 3 icon; open form") == [:unseen, :right]
}

test "there's nothing to judge if the user had left every screen" {
  leave = each("quit", "background; quit", "open home; close home; background")
  expect outcomes("{start}; {leave}; launch 2 icon; open login") == []
}
