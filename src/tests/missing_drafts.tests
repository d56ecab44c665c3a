// A draft whose screen went missing at a wrong return is presumed lost, until the log shows more.
import ./support/cases { continued, findings_of, home, losses, outcomes, restarted, start, typed }

test "a draft that went missing with its screen is lost, unless the user finds it again" {
  astray = each(
    "{restarted}; open home",
    "{continued}; +80 open home",
    "{restarted}; open form 4; +50 close form; +5 open home",
  )
  expect losses(astray) == "form 4/4"
  expect not findings_of(astray).losses[0].was_seen
  expect losses("{astray}; open form 0") == "form 4/4"
  expect findings_of("{astray}; open form 0").losses[0].was_seen
  expect losses("{astray}; open form 0; +900 fields form 4") == ""
  expect losses("{astray}; background; launch 3 icon; open home; open form 4") == ""
  expect losses("{astray}; background; launch 3 icon; open home; open form 0") == "form 4/4"
  expect losses("{astray}; open login; submit login; quit") == "form 4/4"
}

test "a form that was only covered isn't lost" {
  expect losses("{continued}; +80 open login") == ""
  expect losses("{continued}; +80 open home; close home; fields form 5") == ""
  expect losses("{continued}; +80 open home; close home; close form") == ""
}

test "a covered form that's wiped in the background isn't the screen that should come back" {
  wiped = "{continued}; +80 open home; background; fields form 0; launch 2 icon; open home"
  expect outcomes(wiped) == [home, :right]
  expect losses(wiped) == "form 4/4"
}

test "a missing draft that's finished after all isn't lost" {
  end = each("submit", "discard")
  back = "background; launch 2 icon; open home"
  expect losses("{typed}; {back}; {end} form") == ""
  expect losses("{start}; open one#a 3; {back}; {end} one") == ""
  expect losses("{start}; open one#a 3; {back}; open drafts; {end} drafts#a") == ""
  expect losses("{start}; open one#a 3; {back}; open one#b 3; {end} one") == "one#a 3/3"
  expect losses("{start}; open one 3; open two 2; {back}; open two 2; open three; {end} three")
    == ""
}

test "a buried draft is blamed on the return that lost it" {
  lost = findings_of(
    "{typed}; open code; background; launch 2 icon; open code; background; launch 3 icon; open home"
  )
  expect lost.losses.map(loss => loss.stake.return_id) == [1]
}
