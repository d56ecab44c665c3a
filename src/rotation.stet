// The phone's latest rotation, and how far the app has got with it.
//
// After a `rotate`, an app logs the same `close` and `open` lines as it does for the user's own
// moves. Four stages tell them apart. They overlap, and another `rotate` starts the first three
// again.
//
// 1. Tearing down. A screen that closes keeps its place and its draft. This ends after half a
//    second, or when a lock comes or goes in front. If the phone was rotated at the lock, it starts
//    again as the lock goes.
// 2. Awaiting the user's screen. Opening a torn-down screen beneath it isn't going back. This ends
//    when the user's screen is rebuilt, or when one that's showing in front closes.
// 3. Settling. A screen that closes and opens again is the same visit. This ends after the settling
//    time, at a `quit`, or at a launch that starts a new process or follows a gap in the log. A
//    lock starts its time again.
// 4. Building upward. When a screen in the stack opens again, the torn-down ones above it are kept
//    in case they're next. This begins at each such `open`, however long after the `rotate`, and
//    ends after half a second. A lock starts its time again.
import ./arrival { glance }
import ./events { Place }
import ./stack { Stack, Visit }

// What has become of the screen that the user was on.
type UsersScreen =
  | awaited
  | given_up  // It wasn't rebuilt, and a screen that was showing in front has closed.
  | rebuilt
  | rebuilt_then_closed  // It was rebuilt, and the screen in front has closed since.

// The latest screen in the stack to open again.
data UpwardStep {
  place: Place,
  time: Moment,
  // The screen that stayed in front of it, since it was taken for the rotation's work.
  beneath: Place?,
}

pub type Rotation {
  // The way to the user's screen.
  pub readonly path: List<Place> = [],
  pub readonly teardown_began: Moment? = none,
  users_screen: UsersScreen = :awaited,
  pub readonly settles_at: Moment? = none,
  upward_step: UpwardStep? = none,
}

pub fn Rotation.new() -> Rotation { Rotation {} }

pub fn Rotation.begin(edit self, stack: Stack, now: Moment, settled: Moment) {
  if not @is_tearing_down(now) { @path = stack.path() }
  @teardown_began = now
  @users_screen = :awaited
  @settles_at = settled
}

// A lock is up, so the times that are still running start again.
pub fn Rotation.restart_clocks(edit self, now: Moment, settled: Moment) {
  if edit @settles_at is some(end) { end = max(end, settled) }
  if edit @upward_step is some(step) { step.time = now }
}

// Stage 1: tearing down.

pub fn Rotation.is_tearing_down(self, now: Moment) -> Bool {
  @teardown_began is some(time) and now - time < glance
}

pub fn Rotation.end_teardown(edit self) { @teardown_began = none }

pub fn Rotation.restart_teardown(edit self, now: Moment) { @teardown_began = now }

pub spec fn Rotation.differs_only_in_teardown(self, before: Rotation) -> Bool {
  identical(self, Rotation { ..before, teardown_began: @teardown_began })
}

// Stage 2: awaiting the user's screen.

fn Rotation.has_rebuilt_users_screen(self) -> Bool {
  @users_screen is :rebuilt | :rebuilt_then_closed
}

// The first two stages are over, and the user has had their screen back.
pub fn Rotation.is_done(self, now: Moment) -> Bool {
  @has_rebuilt_users_screen() and not @is_tearing_down(now)
}

// The visit at this position has just been built again. That also begins stage 4.
pub fn Rotation.note_reopened(edit self, stack: Stack, at: Int, now: Moment) {
  place = stack.visits[at].place
  if place == @path.last() { @users_screen = :rebuilt }
  is_buried = stack.front() != at and not @is_tearing_down(now)
  beneath = if is_buried { stack.front_place() } else { none }
  @upward_step = UpwardStep { place, time: now, beneath }
}

// The screen in front has closed for good. If one beneath it has only just opened, that was Back
// after all, and this returns it.
pub fn Rotation.note_front_closed(edit self, front: Visit) -> Place? {
  if not @has_rebuilt_users_screen() {
    if not front.is_torn_down { @users_screen = :given_up }
    return none
  }

  @users_screen = :rebuilt_then_closed
  if @upward_step is some(step) and step.beneath == front.place { step.place } else { none }
}

// Stage 3: settling.

pub fn Rotation.is_settling(self) -> Bool { @settles_at is not none }

pub fn Rotation.is_settling_due(self, now: Moment) -> Bool {
  @settles_at is some(end) and now > end
}

pub fn Rotation.end_settling(edit self) { @settles_at = none }

// A return to the same process takes up the settling time that it interrupted, if there was one.
pub fn Rotation.resume_settling(edit self, settles_at: Moment?) { @settles_at = settles_at }

// Stage 4: building upward.

pub fn Rotation.is_building_upward(self) -> Bool { @upward_step is not none }

pub fn Rotation.is_upward_step_overdue(self, now: Moment) -> Bool {
  @upward_step is some(step) and now - step.time >= glance
}

pub fn Rotation.end_building_upward(edit self) { @upward_step = none }

// Telling the rotation's work from going back.

// What's going on as a screen in the stack opens again.
pub type Scene =
  | unseen    // The user is away, and the phone has been rotated since or shows nothing.
  | arriving  // A launch is settling.
  | blank     // The screen in front is torn down.
  | showing

type Unfinished = any_screen | torn_down_screens | nothing

// The screens that the rotation may have yet to rebuild.
table unfinished(
  scene: Scene,
  users_screen: UsersScreen,
  is_tearing_down: Bool,
  is_settling: Bool,
) -> Unfinished {
  // A user who's away can't go back, so there it takes a `close` to show that the rotation is over.
  :unseen   | :rebuilt_then_closed | _    | _     => :nothing
  :unseen   | _                    | _    | true  => :any_screen
  :unseen   | _                    | _    | false => :torn_down_screens
  // A return is judged by what it opens, even if that had been torn down.
  :arriving | _                    | _    | _     => :nothing
  // An app may rebuild in any order in its half second, and for as long as the user sees nothing.
  _         | _                    | true | _     => :torn_down_screens
  :blank    | :awaited             | _    | _     => :torn_down_screens
  _         | _                    | _    | _     => :nothing
}

// Whether opening this visit again is only the rotation's work, and not a move back to it.
pub fn Rotation.owns_reopening(self, visit: Visit, scene: Scene, now: Moment) -> Bool {
  match unfinished(scene, @users_screen, @is_tearing_down(now), @is_settling()) {
    :any_screen => true
    :torn_down_screens => visit.is_torn_down
    :nothing => false
  }
}
