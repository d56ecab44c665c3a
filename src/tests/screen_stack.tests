// The stack of open screens, as the user moves through the app.
import ./support/cases { stack_after, start, visits_to }

test "screens are pushed and popped" {
  expect stack_after(start) == "home list form"
  expect stack_after("{start}; close form") == "home list"
  expect stack_after("{start}; close list") == "home form"
  expect stack_after("{start}; close other") == "home list form"
  expect stack_after("{start}; open pin") == "home list form"
  expect stack_after("{start}; quit") == ""
}

test "opening a screen that's already open goes back to it" {
  expect stack_after("{start}; open home") == "home"
  expect stack_after("{start}; open list; +5 close form") == "home list"
  expect visits_to("form", "{start}; open home; open form") == 2
}

test "a task tells two visits to one screen apart" {
  two = "launch 1 icon; open item#1; open item#2"
  expect stack_after(two) == "item#1 item#2"
  expect stack_after("{two}; close item") == "item#1"
  expect stack_after("{two}; close item#1") == "item#2"
}
