// Only an `open` has to name its task. So a log that leaves it out everywhere else has to give the
// same findings as one that doesn't.
import ../findings { Findings }
import ../replay { Settings }
import ./support/shorthand { events_of }

type Screen = form | code
type Ending = submit | discard | clear

type Move =
  | open(Screen)  // for a task of its own
  | finish(Ending, closes_first: Bool)
  | back
  | go_home  // and the app closes the top screen afterward
  | restart
  // The app comes back with home on top, and the user backs out of everything.
  | cover(edits_first: Bool)

data Form { screen: Screen, task: Int }

data User {
  names_tasks: Bool,
  script: Text = "launch 0 icon; open home",
  stack: List<Form> = [],
  process: Int = 0,
}

fn User.log(edit self, line: Str) { @script.add("; {line}") }

fn User.mention(self, form: Form) -> Text {
  if @names_tasks { "{form.screen.name}#{form.task}" } else { form.screen.name }
}

fn User.make(edit self, move: Move, id: Int) {
  match move {
    :open(screen) => {
      @stack.push(Form { screen, task: id })
      @log("open {screen.name}#{id} 2")
    }
    :finish(ending, closes_first) => @finish(ending, closes_first)
    :back => if @stack.pop() is some(top) { @log("close {@mention(top)}") }
    :go_home => if @stack.last() is some(top) {
      @log("open home; +5 close {@mention(top)}")
      @stack.clear()
    }
    :restart => {
      @process += 1
      @log("background; launch {@process} icon; open home")
      @stack.clear()
    }
    :cover(edits_first) => if not @stack.is_empty() {
      @log("background; launch {@process} icon; +80 open home; close home")
      while @stack.pop() is some(top) {
        if edits_first { @log("fields {@mention(top)} 3") }
        @log("close {@mention(top)}")
      }

      @log("open home")
    }
  }
}

fn User.finish(edit self, ending: Ending, closes_first: Bool) {
  top = @stack.pop() else return
  named = @mention(top)
  line = if ending is :clear { "fields {named} 0" } else { "{ending.name} {named}" }

  // With the same screen beneath it, a line after the close is about that one.
  if closes_first and @stack.all(below => below.screen != top.screen) {
    @log("close {named}; +5 {line}")
  } else {
    @log("{line}; +5 close {named}")
  }
}

fn found(moves: [Move], names_tasks: Bool) -> Findings {
  var user = User { names_tasks }
  for id, move in moves { user.make(move, id) }

  // This brings out the drafts that are still open.
  user.make(:restart, moves.size)
  replay.replay(events_of(user.script), Settings {})
}

test "leaving out the tasks changes nothing" (moves: List<Move>) {
  expect found(moves, names_tasks: false) == found(moves, names_tasks: true)
}
