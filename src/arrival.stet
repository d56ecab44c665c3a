// The moments after a launch, while the app is still choosing what to show.
import ./events { Place, Via }
import ./findings { Outcome }

// Nobody sees a screen and taps it this quickly, so a screen that lasts less was changed by the
// app.
pub const glance = 500ms

pub data Arrival {
  // False for a fresh start, or if the log doesn't show what came before.
  is_return: Bool,
  is_in_new_process: Bool = false,
  // If it can't be judged, the screens that were built before it, which may still be there. There
  // are none once it has opened a screen.
  resumable: List<Place> = [],
  // The user left an earlier launch at a lock, and its drafts are still being watched.
  was_left_locked: Bool = false,
  // The user has left, and it only goes on so that a rotation can finish opening its screens.
  has_user_left_app: Bool = false,
  // The return that this will decide, if there's one to judge.
  return_id: Int?,
  // The screens that it would be right to come back to.
  goals: List<Place>,
  // A buried draft that a link has asked for. It's right to come back to that too.
  linked: Place? = none,
  // Once the expected screen is finished, the top draft that's left and the screens above it are
  // right too.
  fallbacks: List<Place> = [],
  deadline: Moment,
  front: Place? = none,
  front_since: Moment,
  // A rotation has torn that screen down since the user saw it.
  is_blank: Bool = false,
  // The latest other screen that was in front.
  landing: Place? = none,
  // The screens that the user had time to act on before the next one opened. An app may log Back
  // that way, with the `close` still to come.
  back_candidates: List<Place> = [],
}

// A link with no known target can't be shown to lead back to the task, so it leads elsewhere.
pub fn leads_elsewhere(via: Via, goals: [Place]) -> Bool {
  claim result == (via is :link(target) and every goal in goals { target != goal })

  match via {
    :icon | :recents => false
    :link(none) => true
    :link(some(target)) => not goals.has(target)
  }
}

pub fn Arrival.observe(edit self, front: Place?, now: Moment) {
  if front == @front and not @is_blank { return }
  (@front, @front_since, @is_blank) = (front, now, false)
  if not @is_on_goal() and front is not none { @landing = front }
}

// The screen in front is torn down. If the user had seen it, it's still what they got.
pub fn Arrival.observe_blank(edit self, front: Place?, now: Moment) {
  if front == @front { @is_blank = true } else { @observe(none, now) }
}

pub fn Arrival.note_open(edit self, place: Place, is_front_steady: Bool) {
  if is_front_steady and @front is some(front) { @back_candidates.push(front) }
  @back_candidates.retain(screen => screen != place)
}

pub fn Arrival.has_shown_a_screen(self) -> Bool { @front is not none or @landing is not none }

pub fn Arrival.is_on_goal(self) -> Bool {
  @front is some(place) and (@goals.has(place) or @linked == place or @fallbacks.has(place))
}

// Whether finishing this screen's task may leave no screen to expect.
pub fn Arrival.expects_task_of(self, finished: Place) -> Bool {
  if @fallbacks.any(place => place.may_share_task(finished)) { return true }
  if @linked is some(place) { return place.may_share_task(finished) }
  @goals.any(goal => goal.may_share_task(finished))
}

// Whether the screen in front has been there long enough for the user to act on it.
pub fn Arrival.is_steady(self, now: Moment) -> Bool {
  not @is_blank and now - @front_since >= glance
}

pub fn Arrival.is_over(self, now: Moment) -> Bool {
  (@is_on_goal() and @is_steady(now)) or (@has_shown_a_screen() and now > @deadline)
}

pub fn Arrival.outcome(self) -> Outcome {
  if @is_on_goal() { :right } else if @landing is some(place) { :wrong(place) } else { :unseen }
}
