// Only an `open` has to name its task. These show which visit any other line is then about.
import ../findings { Findings }
import ./support/cases { drafts_after, findings_of, losses, stack_after, start }

test "a line with no task is about the screen that's showing, before one that's hidden or closed" {
  two = "launch 1 icon; open home; open item#1 3; open item#2 2"
  lost = "background; launch 2 icon; open home"
  expect losses("{two}; rotate; +900 close item; +900 close item; {lost}") == ""
  expect losses("{two}; rotate; +900 close item; +900 submit item; {lost}") == ""

  refill = "open item#1 0; +5 fields item 3; +5 open item#2 0; +5 fields item 2"
  expect losses("{two}; background; launch 2 icon; {refill}") == ""
  expect drafts_after("open item 1; open item#2 2; open item 3") == [3]
}

test "a line with no task is about the screen that has just closed, and no other task" {
  form = "launch 1 icon; open home; open form#7 4"
  emptied = "background; launch 2 icon; open form#7 0"
  expect losses("{form}; open code#c 1; close code; +5 submit code; {emptied}") == "form#7 4/4"

  again = "{form}; background; launch 2 icon; open home; open form#8 2"
  expect losses("{again}; close form; +5 submit form") == "form#7 4/4"
  expect losses("{again}; open home; +5 close form") == "form#7 4/4"
  expect stack_after("{again}; close form; +5 fields form 0") == "home"
}

test "backing out of two covered visits to one screen discards both" {
  two = "launch 1 icon; open home; open item#1 3; open item#2 2"
  covered = "{two}; background; launch 1 icon; +80 open home; close home"
  expect losses("{covered}; close item") == "item#1 3/3"
  expect losses("{covered}; close item; close item") == ""
}

test "a close with no task is about the visit that the user has just gone back from" {
  two = "launch 1 icon; open item#1 3; open item#2 2; open code; background; launch 2 icon"
  back = "{two}; open item#2 2; +900 open item#1 3; +20 close item"
  expect (losses(back), stack_after(back)) == ("", "item#1")
}

test "a line with no task is about the visit that a rotation in the background has just rebuilt" {
  two = "launch 1 icon; open item#1 3; open item#2 2; background; rotate"
  refill = "+5 open item#1 0; +5 fields item 3; +5 open item#2 0; +5 fields item 2"
  expect losses("{two}; {refill}; launch 1 icon") == ""

  sent = "launch 1 icon; open item 3; open item#1 0; submit item#1; background; rotate"
  expect drafts_after("{sent}; +5 open item 3") == [0, 0]
}

test "a line with no task that ends a visit is about the top one, even if it's torn down" {
  two = "launch 1 icon; open item#1 3; open item#2 2; background; rotate; +5 close item"
  expect stack_after("{two}; launch 1 icon; close item") == "item#1"
  expect drafts_after("{two}; submit item") == [3, 0]
}

test "a count with no task skips a torn-down visit, and one that's about to reopen keeps its own" {
  two = "launch 1 icon; open item#1; open item#2; rotate"
  expect drafts_after("{two}; +5 close item; +5 fields item 1") == [1, 0]
  expect drafts_after("{start}; rotate; +900 close form; +5 fields form 1; +5 open form")
    == [0, 0, 1]
}

test "a line with no task is about the visit that closed last, even while a rotation settles" {
  two = "launch 1 icon; open home; open item#1; open item#2; {each("save home 0", "rotate")}"
  ended = "{two}; +50 open item#2; +900 open item#1; +5 close item#1; +5 discard item"
  expect losses("{ended}; open item#2 1; launch 2 icon; open item#2 0") == "item#2 1/1"
}

// Drawn logs: one that leaves out the tasks has to give the same findings as one that doesn't.

type Screen = form | code
type Ending = submit | discard | clear

type Move =
  | open(Screen)  // for a task of its own
  | finish(Ending, closes_first: Bool)
  | back
  | go_home  // and the app closes the top screen afterward
  | restart
  // The app comes back with home on top, and the user backs out of everything.
  | cover(edits_first: Bool)

data Opened { screen: Screen, task: Int }

data User {
  names_tasks: Bool,
  script: Text = "launch 0 icon; open home",
  stack: List<Opened> = [],
  process: Int = 0,
}

fn User.log(edit self, line: Str) { @script.add("; {line}") }

fn User.mention(self, form: Opened) -> Text {
  if @names_tasks { "{form.screen.name}#{form.task}" } else { form.screen.name }
}

fn User.make(edit self, move: Move, id: Int) {
  match move {
    :open(screen) => {
      @stack.push(Opened { screen, task: id })
      @log("open {screen.name}#{id} 2")
    }
    :finish(ending, closes_first) => @finish(ending, closes_first)
    :back => if @stack.pop() is some(top) { @log("close {@mention(top)}") }
    :go_home => if @stack.last() is some(top) {
      @log("open home; +5 close {@mention(top)}")
      @stack.clear()
    }
    :restart => {
      @process += 1
      @log("background; launch {@process} icon; open home")
      @stack.clear()
    }
    :cover(edits_first) => if not @stack.is_empty() {
      @log("background; launch {@process} icon; +80 open home; close home")
      while @stack.pop() is some(top) {
        if edits_first { @log("fields {@mention(top)} 3") }
        @log("close {@mention(top)}")
      }

      @log("open home")
    }
  }
}

fn User.finish(edit self, ending: Ending, closes_first: Bool) {
  top = @stack.pop() else return
  named = @mention(top)
  line = if ending is :clear { "fields {named} 0" } else { "{ending.name} {named}" }

  // With the same screen beneath it, a line after the close is about that one.
  if closes_first and @stack.all(below => below.screen != top.screen) {
    @log("close {named}; +5 {line}")
  } else {
    @log("{line}; +5 close {named}")
  }
}

fn found(moves: [Move], names_tasks: Bool) -> Findings {
  var user = User { names_tasks }
  for id, move in moves { user.make(move, id) }

  // This brings out the drafts that are still open.
  user.make(:restart, moves.size)
  findings_of(user.script)
}

test "naming tasks only on `open` lines changes no finding" (moves: List<Move>) {
  expect found(moves, names_tasks: false) == found(moves, names_tasks: true)
}
