// A rotation that overlaps a return.
import ../../events { Place }
import ../support/cases {
  continued, findings_of, home, killed, losses, outcomes, restarted, resumed, stack_after, start,
  typed, visits_to,
}

test "a rotation that overlaps leaving or coming back is no new visit, and no wrong screen" {
  turn = each(
    "rotate; +5 background; +5 close form; +5 open form; launch 1 icon",
    "rotate; +5 close form; +5 background; +5 open form; launch 1 icon",
    "background; rotate; +5 close form; +5 launch 1 icon; +5 open form",
    "background; rotate; +5 launch 1 icon; +600 close form; +5 open form",
    "background; launch 1 icon; +100 rotate; +5 close form; +5 background; +5 open form",
  )

  expect visits_to("form", "{start}; {turn}") == 1
  expect outcomes("{start}; {turn}") == [:right]
}

test "a rotation around a return is remembered" {
  expect findings_of("{start}; background; rotate; launch 1 icon").returns[0].rotation
    == :while_away
  expect findings_of("{resumed}; +900 rotate").returns[0].rotation == :on_return
  expect findings_of("{resumed}; rotate").returns[0].rotation is none
}

test "a rotation is part of a return for as long after its first screen as after its launch" {
  lost = findings_of("{restarted}; +2500 open form 4; +1000 rotate; +50 open form 0")
  expect (lost.losses.size, lost.returns[0].rotation) == (1, :on_return)
  expect losses("{restarted}; +2500 open form 4; +3001 rotate; +50 open form 0") == ""
}

test "a rotation gives a return longer to settle" {
  expect outcomes("{killed}; open home; +2000 rotate; +2000 open form") == [:right]
  expect visits_to("form", "{killed}; open home; +2000 rotate; +2000 open form") == 1
}

test "a rotation doesn't close the screens that are waiting to be rebuilt" {
  expect visits_to("list", "{killed}; open form; rotate; +2999 close form; +5 open list") == 1
}

test "a screen that's left between a rotation and a return stays closed" {
  leave = each(
    "rotate; +900 close form; +500 background",
    "rotate; +900 close form; +500 background; +900 rotate",
  )

  expect losses("{typed}; {leave}; +100 launch 1 icon; +900 open form 0") == ""
  expect losses("{typed}; background; rotate; +500 close form; +900 launch 1 icon; open form 0")
    == ""
}

test "the right screen has to stay, even if the one beneath it is torn down" {
  back = "{typed}; open code; background; rotate; +5 close code; +5 close form; launch 1 icon"
  expect outcomes("{back}; +50 open code; +50 close code; +900 open home") == [home]
}

test "a return that a rotation sends to another screen is still wrong" {
  turned = "{continued}; +100 rotate; +5 close form; +5 close list; +5 close home"
  back = "{turned}; +{each(5, 900)} open home"
  expect (outcomes(back), losses(back)) == ([home], "form 4/4")
}

test "a rotation's own close keeps a return settling, even if the rotation came before the launch" {
  back = "{typed}; rotate; +5 launch 2 icon; +5 open form 4"
  expect outcomes("{back}; +5 close form; +900 open home") == [home]
  expect outcomes("{back}; +905 open home") == [:right]
}

test "a rotation at a lock keeps the screens beneath it, and the lock's close still ends it" {
  locked = "{typed}; open code; background; launch 1 icon; +50 open pin; rotate"
  turned = "{locked}; +5 close pin; +5 close code; +5 close form; +5 open pin; close pin"
  expect losses("{turned}; +5 open code; close code; +5 open form 0") == "form 4/4"
  expect stack_after("{turned}; +5 close code; background") == "home list form"
  expect outcomes("{locked}; +{each(200, 6000)} close pin; background") == [:right]
}

const left_rotating =
  "{typed}; launch 2 icon; open form 4; rotate; +900 background; +5 launch 2 icon"

test "a return that's left while a rotation settles isn't judged by what closes afterward" {
  closed = "{left_rotating}; +5 background; +5 close form"
  expect outcomes(
    "{start}; rotate; +900 background; +5 launch 1 icon; +5 background; +5 close form"
  ) == [:right]
  expect visits_to("list", "{closed}; open list") == 1
  expect stack_after("{closed}; +5 open news; save news 0") == "home list news"
}

test "a wrong return that's left while a rotation settles keeps the screens beneath" {
  wrong =
    "{typed}; open code; launch 2 icon; open form 4; +100 rotate; +900 background; +5 close form"
  expect outcomes(wrong) == [:wrong(Place { screen: "form" })]
  expect visits_to("list", "{wrong}; open list") == 1
}
