// A simulated user and app write a log, and keep their own record of what really happened. The
// replay, which sees only the log, has to arrive at the same record.
import ../events { Place }
import ../findings { Absence, Outcome }
import ../replay { Settings }
import ./support/shorthand { events_of }

pub type Step =
  | go_deeper
  | go_back
  | type_in(Fields)
  | erase
  | finish(by_submitting: Bool, Aftermath)
  | rotate(logs_teardown: Bool)
  | leave(Comeback, Trip)
  | tap_link  // to something else, while the app is in front
  | tap_link_home

pub type Fields = Int where 1 <= it <= 3

pub type Aftermath = keeps_fields | clears | clears_and_user_types_at_once

// How a rebuilt screen logs its fields. Only one with nothing to lose may keep quiet about them.
pub type Refill = at_once | late | quietly

pub type Comeback =
  | survives
  | restores(Refill)
  | restores_every_screen
  | restores_empty
  | restarts(keeps_drafts: Bool)
  | follows_link(is_late: Bool)  // to something else, in a new process
  | takes_link(is_late: Bool)    // the same, in the living process
  | quits

// What shouldn't make any difference to what's lost.
pub data Trip {
  saves_state: Bool = false,
  crashes: Bool = false,
  rotates_while_away: Bool = false,
  // The user doesn't come back until the next day.
  stays_away: Bool = false,
  way_back: WayBack = :icon,
  asks_for_pin: Bool = false,
  // A new process runs the next release.
  updates: Bool = false,
}

// The app goes round these in turn.
const releases: List<Text?> = ["1", "2", none]

pub type WayBack = icon | recents | link_to_task

fn leave(comeback: Comeback) -> Step { :leave(comeback, Trip {}) }

// The app's screens, from the bottom up. Those with the same task, or with none, are one piece of
// work.
pub table App | screens: Text {
  own_tasks   | "home#h list#l form#f code#c"
  wizard      | "home#h list#w form#w code#c"
  no_tasks    | "home list form code"
  twins       | "home#h item#1 item#2 code#c"
}

const max_depth = 3

fn App.label(self, depth: Int) -> Text { @screens.words().list()[depth] }

fn App.name(self, depth: Int) -> Text { @label(depth).cut('#').0 }

fn App.task(self, depth: Int) -> Text? { @label(depth).cut('#').1 }

fn App.place(self, depth: Int) -> Place { Place { screen: @name(depth), task: @task(depth) } }

pub data RealScreen {
  filled: Int = 0,
  // How many of those were submitted or discarded.
  sent: Int = 0,
  // The unsent fields that the user expects to find there.
  remembered: Int = 0,
  is_built: Bool = true,
  // It hasn't been built since its process died.
  is_unchecked: Bool = false,
  is_finished: Bool = false,
  // The unsent fields in its saved state.
  saved: Int? = none,
  // The return to blame if its draft turns out to be lost: the first since it was last seen, or the
  // one at which it went missing.
  blame: Int? = none,
}

fn RealScreen.empty(edit self) { (@filled, @sent) = (0, 0) }

pub data MissingDraft {
  screen: RealScreen,
  // The depth of the lowest screen that the user was working on when it went missing.
  worked_from: Int,
}

pub data RealReturn {
  path: List<Text>,
  goal: Int,  // the depth of the screen that should have come back
  trip: Trip,
  absence: Absence,
  outcome: Outcome,
  line: Int,  // the launch's position in the log, from 0
  away: Duration,
  // They stayed away, with no unfinished work and no crash.
  is_late: Bool,
  left_in: Text?,
  came_back_in: Text?,
}

pub data RealLoss {
  blame: Int,
  depth: Int,
  had: Int,
  left: Int?,  // none if the screen was never seen again
  saved: Int?,
}

pub fn RealLoss.fields(self) -> Int { @had - (@left else 0) }

pub data World {
  app: App,
  script: Text,
  process: Int = 0,
  stack: List<RealScreen> = [RealScreen {}],
  // Drafts whose screens went missing in a restart, by depth.
  missing: Map<Int, MissingDraft> = Map(),
  deaths: Int = 0,
  returns: List<RealReturn> = [],
  losses: List<RealLoss> = [],
  // The return and the depth of each draft that was all there after a death.
  survivors: List<(Int, Int)> = [],
  updates: Int = 0,
  // The release that was running, for each visit and for each death that wasn't an update.
  visits_in: List<Text?> = [releases[0]],
  deaths_in: List<Text?> = [],
}

fn World.new(app: App) -> World {
  World { app, script: "launch 0 icon @1; open {app.label(0)} 0" }
}

fn World.log(edit self, line: Str) { @script.add("; {line}") }

fn World.release(self) -> Text? { releases[@updates % releases.size] }

fn World.count_visit(edit self) { @visits_in.push(@release()) }

fn World.top(self) -> Text { @app.label(@stack.size - 1) }

// How a line that isn't an `open` names the top screen. One of the apps leaves out the task.
fn World.mention(self) -> Text {
  if @app is :twins { @app.name(@stack.size - 1) } else { @top() }
}

fn World.take_step(edit self, step: Step) {
  depth = @stack.size - 1
  match step {
    :go_deeper => if depth < max_depth {
      @stack.push(@missing.swap_remove(depth + 1)?.screen else RealScreen {})
      @count_visit()
      @build_top("")
    }
    :go_back => if depth > 0 {
      @log("close {@mention()}")
      _ = @stack.pop()
      if not @stack[depth - 1].is_built { @build_top("+20") }
    }
    :type_in(fields) => for _ in 0..fields { @edit_top(1) }
    :erase => if @stack[depth].filled > 0 { @edit_top(-1) }
    // Home has nothing to submit.
    :finish(by_submitting, aftermath) => if depth > 0 { @finish(by_submitting, aftermath) }
    :rotate(logs_teardown) => {
      @log("rotate")
      if logs_teardown { @log("+10 close {@mention()}") }
      for edit screen in @stack { screen.is_built = false }
      @build_top("+20", :late)
    }
    :leave(comeback, trip) => @leave(comeback, trip)
    :tap_link => {
      @log("launch {@process} link offer")
      @show_offer()
    }
    :tap_link_home => {
      @log("launch {@process} link {@app.label(0)}")
      @stack.truncate(1)
      @build_top("+50")
    }
  }
}

fn World.finish(edit self, by_submitting: Bool, aftermath: Aftermath) {
  top = @stack.size - 1
  @log("{if by_submitting { "submit" } else { "discard" }} {@mention()}")
  task = @app.task(top)
  for depth, edit screen in @stack {
    if @app.task(depth) != task { continue }
    screen.is_finished = true
    screen.sent = screen.filled
    screen.saved = none
    screen.remembered = 0
  }

  if aftermath is not :keeps_fields {
    @stack[top].empty()
    @log("+5 fields {@mention()} 0")
  }

  // So soon after, one field can't be told from old work that was logged late.
  if aftermath is :clears_and_user_types_at_once {
    (@stack[top].filled, @stack[top].sent) = (1, 1)
    @log("+2000 fields {@mention()} 1")
  }

  // With no task to go by, a missing draft belongs with the screens that were being worked on.
  @missing.retain((depth, draft) => if task is none {
    top < draft.worked_from
  } else {
    @app.task(depth) != task
  })
}

// The home screen has no fields.
fn World.edit_top(edit self, change: Int) {
  depth = @stack.size - 1
  if depth == 0 { return }
  edit screen = @stack[depth]
  screen.filled += change
  if screen.filled == 0 { screen.empty() }
  screen.remembered = max(screen.filled - screen.sent, 0)
  if screen.remembered > 0 { screen.is_finished = false }
  @log("fields {@mention()} {@stack[depth].filled}")
}

// This is when the user finds out what's left of their draft.
fn World.build_top(edit self, delay: Str, refill: Refill = :at_once) {
  var screen = @stack[@stack.size - 1]
  @log(
    "{delay} open {@top()} " + match refill {
      :late => "0; +200 fields {@mention()} {screen.filled}"
      :quietly if screen.filled > 0 and screen.remembered == 0 => ""
      :at_once | :quietly => "{screen.filled}"
    }
  )

  if screen.remembered > screen.filled {
    @record_loss(@stack.size - 1, screen, left: screen.filled)
  } else if screen.remembered > 0 and screen.blame is some(blame) {
    @survivors.push((blame, @stack.size - 1))
  }

  screen.remembered = max(screen.filled - screen.sent, 0)
  (screen.is_built, screen.is_unchecked, screen.blame) = (true, false, none)
  @stack[@stack.size - 1] = screen
}

fn World.record_loss(edit self, depth: Int, screen: RealScreen, left: Int?) {
  blame = screen.blame else panic("a draft is only lost at a return")
  @losses.push(RealLoss { blame, depth, had: screen.remembered, left, saved: screen.saved })
}

fn World.leave(edit self, comeback: Comeback, trip: Trip) {
  goal = @goal()
  absence: Absence = match comeback {
    :survives | :takes_link(_) => :survived
    else => if trip.crashes { :crashed } else { :killed }
  }

  if trip.saves_state {
    edit top = @stack[@stack.size - 1]
    top.saved = top.remembered
    @log("save {@mention()} {@stack[@stack.size - 1].filled}")
  }

  if absence is not :crashed { @log("background") }
  is_rotated = absence is not :crashed and trip.rotates_while_away
  if is_rotated { @log("rotate") }
  if comeback is :quits { @log("quit") }
  left_in = @release()
  if absence is not :survived {
    @process += 1
    if trip.updates { @updates += 1 }
    if comeback is not :quits { @deaths += 1 }
    if comeback is not :quits and not trip.updates { @deaths_in.push(left_in) }
    for edit screen in @stack { (screen.is_built, screen.is_unchecked) = (false, true) }
  }

  line = @script.count(";") + 1
  delay = if trip.stays_away { 24h } else { 10s }
  away = if is_rotated { delay + 10s } else { delay }
  @launch(comeback, trip, delay)
  if goal is some(depth) and comeback is not :quits {
    outcome: Outcome = match comeback {
      :follows_link(_) | :takes_link(_) => :elsewhere
      :restarts(_) if depth > 0 => :wrong(@app.place(0))
      else => :right
    }

    for edit screen in @stack {
      is_at_stake = screen.is_unchecked and screen.remembered > 0
      if is_at_stake and (screen.blame is none or outcome is :wrong(_)) {
        screen.blame = @returns.size
      }
    }

    path = List.filled_by(@stack.size, at => @app.name(at))
    @returns.push(RealReturn {
      path,
      goal: depth,
      trip,
      absence,
      outcome,
      line,
      away,
      is_late: trip.stays_away and absence is not :crashed and not @has_draft(),
      left_in,
      came_back_in: @release(),
    })
  }

  @come_back(comeback)
}

fn World.has_draft(self) -> Bool { @stack.any(screen => screen.remembered > 0) }

// The depth of the screen that the user expects to come back to.
fn World.goal(self) -> Int? {
  if not @has_draft() and @stack[@stack.size - 1].is_finished { return none }
  @stack.find_last_where(screen => not screen.is_finished)
}

fn World.launch(edit self, comeback: Comeback, trip: Trip, delay: Duration) {
  launch = "+{delay.ms()} launch {@process}"

  // The app only names its release when a process starts.
  is_new = comeback is not :survives | :takes_link(_)
  release = if is_new and @release() is some(name) { "@{name}" } else { "" }
  match comeback {
    :follows_link(is_late) | :takes_link(is_late) => {
      if is_late { @log("{launch} icon {release}") }
      link_delay = if trip.stays_away and not is_late { delay } else { 50ms }
      @log("+{link_delay.ms()} launch {@process} link offer {if is_late { "" } else { release }}")
    }
    else => @log(match trip.way_back {
      :icon => "{launch} icon {release}"
      :recents => "{launch} recents {release}"
      :link_to_task => "{launch} link {@top()} {release}"
    })
  }

  if trip.asks_for_pin {
    @log("+100 open pin 0; fields pin 1; submit pin; +5 close pin")
  }
}

fn World.come_back(edit self, comeback: Comeback) {
  match comeback {
    :survives => {}
    :restores(refill) => @build_top("+800", refill)
    :restores_every_screen => for screen in replace(edit @stack, []) {
      @stack.push(screen)
      @build_top("+20", :late)
    }
    :restores_empty => {
      for edit screen in @stack { screen.empty() }
      @build_top("+800")
    }
    :restarts(keeps_drafts) => {
      @strand(keeps_drafts)
      @stack.truncate(1)
      @build_top("+800")
    }
    :follows_link(_) => {
      @show_offer()
      @start_over("+20")
    }
    :takes_link(_) => @show_offer()
    :quits => @start_over("+800")
  }
}

fn World.show_offer(edit self) {
  @log("+800 open offer; close offer")
  @count_visit()
}

fn World.strand(edit self, keeps_drafts: Bool) {
  worked_from = @stack.find_where(screen => screen.remembered > 0) else return
  for depth, screen in @stack {
    if screen.remembered == 0 { continue }
    var draft = MissingDraft { screen, worked_from }
    if not keeps_drafts { draft.screen.empty() }
    @missing[depth] = draft
  }
}

// The user has left the old stack behind, so even home is a new visit.
fn World.start_over(edit self, delay: Str) {
  @count_visit()
  @stack = [RealScreen {}]
  @build_top(delay)
}

pub fn simulate_app(app: App, steps: [Step]) -> World {
  var world = World(app)
  for step in steps { world.take_step(step) }
  for depth, draft in copy world.missing { world.record_loss(depth, draft.screen, left: none) }
  world
}

fn check(app: App, steps: [Step]) {
  world = simulate_app(app, steps)
  found = replay.replay(events_of(world.script), Settings { ignored: ["pin"] })
  expect found.deaths == world.deaths
  expect found.visits.values().sum() == world.visits_in.size
  expect found.returns.map(back => (back.screen, back.absence, back.outcome))
    == world.returns.map(back => (back.path[back.goal], back.absence, back.outcome))
  expect found.returns.map(back => back.is_late(30m)) == world.returns.map(back => back.is_late)
  expect found.losses
      .map(loss => (loss.stake.return_id, loss.place.label(), Int(loss.fields)))
      .sorted()
    == world.losses.map(loss => (loss.blame, app.label(loss.depth), loss.fields())).sorted()
  expect found.returns.map(back => (back.left_in, back.came_back_in))
    == world.returns.map(back => (back.left_in, back.came_back_in))
  for name, usage in found.releases {
    expect usage.visits.values().sum() == world.visits_in.count(running => running == name)
  }

  expect found.survivors().map(draft => (draft.return_id, draft.place.label())).sorted()
    == world.survivors.map(((blame, depth)) => (blame, app.label(depth))).sorted()
}

test "the replay finds what really happened" (app: App, steps: List<Step>) { check(app, steps) }

test "the replay finds what really happened, from a stack with two drafts in it" (
  app: App,
  steps: List<Step>,
) {
  typed: List<Step> = [:go_deeper, :type_in(2), :go_deeper, :type_in(3), :go_deeper]
  check(app, typed + steps)
}

test "the replay finds what really happened, for every pair of interruptions and reactions" {
  app = each(App.all)
  trip = each(
    Trip {},
    Trip { crashes: true, way_back: :link_to_task, asks_for_pin: true, updates: true },
  )
  comebacks: List<Comeback> = [
    :survives,
    :restores(:late),
    :restores_every_screen,
    :restores_empty,
    :restarts(true),
    :restarts(false),
    :follows_link(false),
    :takes_link(true),
    :quits,
  ]

  reactions: List<Step> = [
    :go_deeper,
    :go_back,
    :type_in(1),
    :finish(true, :keeps_fields),
    :rotate(true),
  ]
  for first in comebacks {
    for second in comebacks {
      for reaction in reactions {
        for last in reactions {
          typed: List<Step> = [:go_deeper, :type_in(2), :go_deeper, :type_in(3)]
          check(app, typed + [:leave(first, trip), reaction, leave(second), last, :go_back])
        }
      }
    }
  }
}

test "the replay finds what really happened, however the user goes on with a finished form" {
  (app, aftermath) = (each(App.all), each(Aftermath.all))
  moves: List<Step> = [
    :type_in(1),
    :erase,
    :rotate(true),
    leave(:restores(:late)),
    leave(:restores(:quietly)),
    leave(:restarts(true)),
  ]

  for first in moves {
    for second in moves {
      for last in [Comeback.restores_empty, :restarts(false)] {
        finished: List<Step> = [:go_deeper, :type_in(3), :finish(true, aftermath)]
        check(app, finished + [first, second, :type_in(1), leave(last)])
      }
    }
  }
}
