// The screens that are open on one phone.
import ./draft { Draft, Sent }
import ./events { Place }
import ./findings { Findings }

pub type Presence =
  | live     // It has been built in this process.
  | dormant  // It isn't built now, but may be built again.
  // The app has built a screen beneath it, while a launch or a rotation is settling. It's closed,
  // unless the app builds its way up to it in the settling time.
  | passed_by_app
  // The user has gone back to a screen beneath it, so the app only has half a second to build up.
  | passed_by_user
  | closed  // It goes at the next sweep, unless it's built again first.

pub fn Presence.stays(self) -> Bool { self is :live | :dormant }

// One stay on a screen, which lasts however often the screen is rebuilt.
pub data Visit {
  place: Place,
  presence: Presence = :live,
  // A rotation closed it. It keeps its place, but can't be seen until it's rebuilt.
  is_torn_down: Bool = false,
  draft: Draft = Draft(),
}

pub fn Visit.is_built(self) -> Bool { @presence is :live and not @is_torn_down }

// A rotation closed it, and the app may be building its way up to it.
fn Visit.may_be_built_up_to(self) -> Bool {
  @is_torn_down and @presence is :passed_by_app | :passed_by_user
}

// It holds work that the user hasn't left. One that the app has closed is still being watched.
fn Visit.is_at_stake(self) -> Bool {
  @draft.watch is not none or (@presence.stays() and @draft.holds_work())
}

// Records what the log has shown of this screen's draft, if it was being watched.
pub fn Visit.conclude(edit self, edit findings: Findings) {
  if @draft.end_watch() is some(watch) { findings.conclude(@place, watch) }
}

// The user has gone back past it. That doesn't undo a loss that they'd already seen.
pub fn Visit.abandon(edit self, edit findings: Findings) {
  @conclude(edit findings)
  @draft.abandon()
  @presence = :closed
}

// The bottom comes first. No place is in it twice.
pub data Stack { visits: List<Visit> = [] }

pub spec fn Stack.holds(self, place: Place) -> Bool {
  any visit in @visits { visit.place == place }
}

// No screen has been added, and no count has changed.
pub spec fn Stack.is_within(self, before: Stack) -> Bool {
  every visit in @visits {
    any was in before.visits {
      was.place == visit.place and was.draft.filled == visit.draft.filled
    }
  }
}

pub spec fn Stack.is_arranged_as(self, before: Stack) -> Bool {
  @visits.size == before.visits.size and every at, was in before.visits {
    @visits[at].place == was.place and @visits[at].presence == was.presence
  }
}

pub spec fn Stack.covers(self, before: Stack) -> Bool {
  every visit in before.visits { @holds(visit.place) }
}

pub spec fn Stack.keeps_built(self, before: Stack) -> Bool {
  every was in before.visits {
    if was.presence is :live {
      any visit in @visits { visit.place == was.place and visit.presence is :live }
    }
  }
}

pub spec fn Stack.is_unbuilt(self) -> Bool {
  every visit in @visits { visit.presence is not :live }
}

pub spec fn Stack.has_no_repeats(self) -> Bool {
  every at, visit in @visits {
    every below in 0..at { @visits[below].place != visit.place }
  }
}

// The position of the screen that the user sees.
pub fn Stack.front(self) -> Int? { @visits.find_last_where(visit => visit.presence is :live) }

pub fn Stack.front_place(self) -> Place? { @visits[try @front()].place }

// The screen in front has been torn down, so the user sees nothing.
pub fn Stack.is_blank(self) -> Bool { @front() is some(at) and @visits[at].is_torn_down }

pub fn Stack.find(self, place: Place) -> Int? { @visits.find_where(visit => visit.place == place) }

// A line with no task may fit several visits. It's about the top one that's built, if there is one.
pub fn Stack.find_mentioned(self, place: Place) -> Int? {
  @visits.find_last_where(visit => visit.presence is :live and place.refers_to(visit.place))
    else @visits.find_last_where(
      visit => visit.presence is :dormant and place.refers_to(visit.place)
    )
    else @visits.find_last_where(visit => place.refers_to(visit.place))
}

// The same, for a line that a visit logs about itself, which one that's torn down can't.
pub fn Stack.find_standing(self, place: Place) -> Int? {
  @visits.find_last_where(visit => visit.is_built() and place.refers_to(visit.place))
    else @find_mentioned(place)
}

// How many visits lie at or beneath the front.
pub fn Stack.size_to_front(self) -> Int {
  if @front() is some(at) { at + 1 } else { 0 }
}

// The same, but counting the dormant visits above the front, which the user may be going back to.
pub fn Stack.size_with_dormant(self) -> Int {
  if @visits.find_last_where(visit => visit.presence.stays()) is some(at) { at + 1 } else { 0 }
}

// The way from the bottom of the stack to the front.
pub fn Stack.path(self) -> List<Place> {
  claim if every visit in @visits { visit.presence is not :closed } {
    result.size == @size_to_front() and every at, step in result { step == @visits[at].place }
  }

  @visits[..@size_to_front()].filter_map(visit => if visit.presence is :closed {
    none
  } else {
    visit.place
  })
}

// The screens that it would be right to come back to: the top one that's unfinished, and any
// finished ones above it. There are none if the user had just finished, and left no other draft.
pub fn Stack.goals(self) -> List<Place> {
  claim every goal in result { @holds(goal) }
  claim result.size <= @size_to_front()
  claim every at, goal in result { goal == @visits[@size_to_front() - result.size + at].place }

  shown = @visits[..@size_to_front()]
  top = shown.last() else return []
  if top.draft.is_finished and not shown.any(visit => visit.draft.holds_work()) { return [] }
  first = shown.find_last_where(visit => not visit.draft.is_finished) else return []
  shown[first..].map(visit => visit.place)
}

// The end of a path, from the top screen whose draft is still at stake. It's empty if none is.
pub fn Stack.from_top_draft(self, path: [Place]) -> List<Place> {
  drafts = @visits.filter_map(visit => if visit.is_at_stake() { visit.place } else { none })
  first = path.find_last_where(place => drafts.has(place)) else return []
  path[first..]
}

pub fn Stack.has_work(self) -> Bool { @visits.any(visit => visit.draft.holds_work()) }

pub fn Stack.has_work_at(self, place: Place) -> Bool {
  @visits.any(visit => visit.place == place and visit.draft.holds_work())
}

pub fn Stack.buried_drafts(self) -> List<Place> {
  claim every place in result {
    any visit in @visits {
      visit.place == place and not visit.draft.has_nothing_to_lose()
    }
  }

  front = @front() else return []
  @visits[..front].filter_map(visit => if visit.draft.holds_work() { visit.place } else { none })
}

// Finishes every screen that may be a step of this screen's task.
pub fn Stack.finish(edit self, place: Place, settled: Moment) {
  claim @visits.size == old @visits.size
  claim every at, before in old @visits { @visits[at].place == before.place }
  claim every at, before in old @visits {
    if before.place.task is some(one) and place.task is some(other) and one != other {
      identical(@visits[at], before)
    } else {
      @visits[at].draft.has_nothing_to_lose()
        and @visits[at].draft.is_only(Sent { shown: before.draft.filled, echo_until: settled })
    }
  }

  for edit visit in @visits {
    if visit.place.may_share_task(place) { visit.draft.finish(settled) }
  }
}

// Only the path that the user left is at stake. A return that's retried may have gained other
// visits.
pub fn Stack.begin_watches(edit self, return_id: Int, path: [Place], settled: Moment) {
  has_gained = @visits.size > path.size
  for edit visit in @visits {
    if has_gained and not path.has(visit.place) { continue }
    visit.draft.begin_watch(return_id, visit.presence is :live, settled)
  }
}

// Marks the drafts that the user can't see until they go back to them.
pub fn Stack.cover_drafts(edit self) {
  front = @front() else return
  for at, edit visit in @visits {
    if at < front { visit.draft.cover() }
  }
}

pub fn Stack.excuse_drafts_above(edit self, at: Int) {
  for edit visit in @visits[at + 1..] { visit.draft.excuse(visit.presence is :live) }
}

// Clears the way back to a lower visit. These wait, since an app may rebuild from the bottom up.
pub fn Stack.pass_by_app_from(edit self, first: Int) {
  for edit visit in @visits[first..] {
    if visit.presence.stays() { visit.presence = :passed_by_app }
  }
}

// A rotation is rebuilding this visit, so those above it stay. Any that are on the same screen have
// yet to be rebuilt, and mustn't be given its counts.
pub fn Stack.tear_down_twins_above(edit self, at: Int) {
  screen = @visits[at].place.screen
  for edit visit in @visits[at + 1..] {
    if visit.place.screen == screen { visit.is_torn_down = true }
  }
}

pub fn Stack.build(edit self, at: Int) {
  claim every above in 0..@visits.size {
    if above > at { @visits[above].presence == (old @visits)[above].presence }
  }

  for position, edit visit in @visits {
    if position == at {
      visit.presence = :live
      visit.is_torn_down = false
    } else if position < at and visit.presence is :passed_by_app | :passed_by_user {
      visit.presence = :dormant
    }
  }
}

// Puts back the screens on a path that the app has torn down, and is about to build again.
pub fn Stack.reinstate(edit self, path: [Place]) {
  claim (old self).covers(self)

  for edit visit in @visits {
    if not visit.presence.stays() and path.has(visit.place) {
      visit.presence = if visit.place == path.last() { :live } else { :dormant }
    }
  }
}

// The process has ended, and its screens with it.
pub fn Stack.suspend(edit self) {
  for edit visit in @visits {
    if visit.presence is :live { visit.presence = :dormant }
    visit.draft.lose_process()
  }
}

pub fn Stack.live_places(self) -> List<Place> {
  @visits.filter_map(visit => if visit.presence is :live { visit.place } else { none })
}

// These screens were suspended, but their process hadn't ended after all.
pub fn Stack.resume(edit self, places: [Place]) {
  for edit visit in @visits {
    if visit.presence is :dormant and places.has(visit.place) { visit.presence = :live }
  }
}

// Goes back to the path that the user left, after a process that only changed it beneath a lock.
pub fn Stack.rewind(edit self, path: [Place]) {
  for edit visit in @visits {
    if not path.has(visit.place) {
      visit.presence = :closed
    } else if visit.draft.watch is not none {
      visit.presence = :dormant
    }
  }
}

pub fn Stack.close_above_front(edit self) {
  above = @size_to_front()
  for edit visit in @visits[above..] { visit.presence = :closed }
}

pub fn Stack.close_all(edit self) {
  for edit visit in @visits { visit.presence = :closed }
}

fn Visit.outlasts_sweep(self, spares_torn_down: Bool) -> Bool {
  @presence.stays() or (spares_torn_down and @may_be_built_up_to())
}

// Removes the visits that have closed or been gone back past, and returns them.
pub fn Stack.sweep(edit self, spares_torn_down: Bool = false) -> List<Visit> {
  closed = @visits.filter(visit => not visit.outlasts_sweep(spares_torn_down))
  @visits.retain(visit => visit.outlasts_sweep(spares_torn_down))
  closed
}
