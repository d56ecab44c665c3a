import ./shorthand { events_of }

const start = "launch 1 icon; open home; open list; open form 0"

fn found(script: Str) -> Findings { replay(events_of(script), Settings { ignored: ["pin"] }) }

fn stack_after(script: Str) -> Text {
  var phone = Phone(Settings { ignored: ["pin"] })
  for event in events_of(script) { phone.take_event(event) }
  phone.stack.path().map(place => place.label()).join(" ")
}

fn visits_to(screen: Str, script: Str) -> Int { found(script).visits.get(screen) else 0 }

test "screens are pushed and popped" {
  expect stack_after(start) == "home list form"
  expect stack_after("{start}; close form") == "home list"
  expect stack_after("{start}; close list") == "home form"
  expect stack_after("{start}; close other") == "home list form"
  expect stack_after("{start}; open pin") == "home list form"
  expect stack_after("{start}; quit") == ""
}

test "opening a screen that's already open goes back to it" {
  expect stack_after("{start}; open home") == "home"
  expect stack_after("{start}; open list; +5 close form") == "home list"
  expect visits_to("form", "{start}; open home; open form") == 2
}

test "a task tells two visits to one screen apart" {
  two = "launch 1 icon; open item#1; open item#2"
  expect stack_after(two) == "item#1 item#2"
  expect stack_after("{two}; close item") == "item#1"
  expect stack_after("{two}; close item#1") == "item#2"
}

// The ways that apps log a rotation.
const rotations: List<Text> = [
  "rotate",
  "rotate; +50 open form",
  "rotate; +20 close form; +50 open form",
  "rotate; +50 open home; +5 open list; +5 open form",
  "rotate; +5 close form; +5 close list; +5 close home; +5 open home; +5 open list; +5 open form",
]

test "a rotation isn't a new visit" {
  script = "{start}; {rotations[each(0..rotations.size)]}; background"
  expect stack_after(script) == "home list form"
  expect found(script) == found("{start}; background")
}

test "a screen that's left after a rotation stays closed" {
  expect visits_to("form", "{start}; rotate; +900 close form; open form") == 2
  expect visits_to("form", "{start}; rotate; +900 open home; open form") == 2
}
