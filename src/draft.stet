// The work on one screen, as far as its field counts show it.
import ./arrival { glance }
import ./events { Count }
import ./watch { Stake, Watch, is_wipe }

// Counts that fall in the background, each within a glance of the last. They're judged as one drop.
data Fall {
  fields: Count,  // the unfinished fields before the first
  // The watch's deadline before the first, if it was waiting for a count.
  awaited_until: Moment?,
  latest: Moment,
}

// The fields that the app has to put back, because of what it did while the user was away.
data Owed {
  // Those that it cleared.
  wiped: Count = 0,
  // Those that the form had when a rotation rebuilt it, until they're all back.
  before_rotation: Count = 0,
}

fn Owed.fields(self) -> Count { max(@wiped, @before_rotation) }

fn Owed.note_count(edit self, filled: Count) {
  if filled > 0 { @wiped = 0 }
  if filled >= @before_rotation { @before_rotation = 0 }
}

pub type Draft {
  // The latest count.
  pub readonly filled: Count = 0,
  // A return that wasn't judged may have cleared those fields, so there's nothing to lose until
  // they're counted again.
  is_stale: Bool = false,
  // How many of those were submitted or discarded, though the screen may still show them.
  finished: Count = 0,
  // True from a submit or a discard until the user fills in something more.
  pub readonly is_finished: Bool = false,
  // Until then a count may only repeat old work: it was logged late, or the screen is being
  // refilled.
  echo_until: Moment? = none,
  // What the form held before it was emptied, while the app may still put that back.
  emptied_from: Count? = none,
  // How many unfinished fields were in the last saved state.
  saved: Count? = none,
  owed: Owed = Owed {},
  fall: Fall? = none,
  pub readonly watch: Watch? = none,
}
  claim if @watch is some(watch) { watch.stake.fields >= 1 }

pub fn Draft.new() -> Draft { Draft {} }

// The number of fields that the user would have to fill in again.
pub fn Draft.unfinished(self) -> Count {
  if @is_stale { 0 } else { max(@filled - @finished, 0) }
}

// The number that the user expects to find, even if the app has cleared them while they were away.
pub fn Draft.left_behind(self) -> Count { max(@unfinished(), @owed.fields()) }

// The user has work here, even if the screen has come up empty and is yet to settle.
pub fn Draft.holds_work(self) -> Bool { @left_behind() > 0 or @watch is not none }

spec fn Draft.has_nothing_to_watch(self) -> Bool {
  (@is_stale or @filled <= @finished) and @owed == Owed {} and @watch is none
}

pub spec fn Draft.has_nothing_to_lose(self) -> Bool {
  @has_nothing_to_watch() and if @fall is some(fall) { fall.fields == 0 }
}

// Finished work that a screen still shows, and how long a count may be taken to repeat it.
pub data Sent { shown: Count, echo_until: Moment }

// It has nothing to lose, and if `sent` is given, it remembers that as finished.
pub spec fn Draft.is_only(self, sent: Sent?) -> Bool {
  @has_nothing_to_lose()
    and if sent is some(work) {
      @is_finished
        and work.shown <= @filled <= @finished
        and @echo_until is some(end)
        and work.echo_until <= end
    }
}

fn Draft.is_settling(self, now: Moment) -> Bool { @echo_until is some(end) and now <= end }

// `settled` is when the app will have had time to finish whatever it's doing now.
pub fn Draft.count(edit self, filled: Count, now: Moment, settled: Moment) {
  if edit @watch is some(watch) { watch.count(filled, now, settled) }
  @owed.note_count(filled)
  if @is_settling(now) {
    if @is_finished { @finished = max(@finished, filled) }
  } else if @emptied_from.take() is not none {
    // What the app didn't put back is gone, so any more is the start of a new draft.
    @finished = min(@finished, @filled)
  }

  if filled == 0 {
    @emptied_from = @emptied_from else @filled
  } else if @emptied_from is some(before) and filled >= before {
    @emptied_from = none
  }

  @filled = filled
  @is_stale = false
  if filled > @finished { @is_finished = false }
}

pub fn Draft.count_in_front(edit self, filled: Count, now: Moment, settled: Moment) {
  // Fields that are wiped as the screen settles didn't come back, unless the user had got to them.
  is_wiped = @watch?.best == @filled and is_wipe(@filled, filled) and @is_settling(now)
  if is_wiped and edit @watch is some(watch) { watch.best = none }

  @fall = none
  @count(filled, now, settled)
}

pub fn Draft.count_in_background(edit self, filled: Count, now: Moment, settled: Moment) {
  if filled > @filled { @fall = none }
  if filled < @filled {
    fall = @continue_fall(now)
      else Fall { fields: @unfinished(), awaited_until: @awaited_until(), latest: now }

    // A watch that's waiting for its first count will report this one, so the next return mustn't.
    if is_wipe(fall.fields, filled) and @awaited_until() is none { @owed.wiped = fall.fields }
    @fall = fall
  }

  @count(filled, now, settled)
}

fn Draft.awaited_until(self) -> Moment? {
  if @watch is some(watch) and watch.best is none { watch.deadline } else { none }
}

// If a fall is still going on, this takes back what its earlier counts told the watch.
fn Draft.continue_fall(edit self, now: Moment) -> Fall? {
  fall = try @fall
  if now - fall.latest >= glance { return none }
  if fall.awaited_until is some(deadline) {
    edit watch = @watch else return none
    (watch.best, watch.deadline) = (none, deadline)
  }

  Fall { ..fall, latest: now }
}

// The screen's task is over, so any fields that it's built with are the ones that were finished.
pub fn Draft.expect_finished(edit self, filled: Count, now: Moment) {
  if filled > 0 and @is_settling(now) { @is_finished = true }
}

pub fn Draft.save(edit self, filled: Count) { @saved = max(filled - @finished, 0) }

pub fn Draft.rebuild(edit self, settled: Moment) {
  @echo_until = settled
  if edit @watch is some(watch) { watch.rebuild(settled) }
}

// A rotation is rebuilding the screen while the user is away, so it has to put every field back.
pub fn Draft.rotate_in_background(edit self) {
  if @awaited_until() is none { @owed.before_rotation = @left_behind() }
}

// Returns whether the app took any fields while the user was away.
fn Draft.end_absence(edit self) -> Bool {
  has_shrunk = @owed.wiped > 0 or @filled < @owed.before_rotation
  @owed = Owed {}
  has_shrunk
}

// The user has come back. A draft that's still unseen since an earlier return keeps that watch.
pub fn Draft.begin_watch(edit self, return_id: Int, has_survived: Bool, settled: Moment) {
  // Only a watched draft can be reported, and it's watched exactly when there's something to lose.
  claim (@watch is none) == (old self).has_nothing_to_watch()

  fields = @left_behind()
  has_shrunk = @end_absence()
  if @watch is not none or fields == 0 { return }
  @watch = Watch {
    stake: Stake { return_id, fields, saved: @saved },
    needs_refill: not has_survived,
    deadline: settled,
    best: if has_shrunk and (has_survived or @filled == 0) { @filled } else { none },
  }
}

// The same, for a draft that was still being watched beneath a lock when they left.
pub fn Draft.resume_watch(edit self, has_survived: Bool) {
  if @watch is none { return }
  has_shrunk = @end_absence()
  edit watch = @watch else return
  if not has_survived {
    watch.forget_counts()
  } else if watch.was_seen_whole() and not has_shrunk {
    (watch.best, watch.needs_refill) = (none, false)
  } else if watch.best is not none {
    watch.best = @filled
  }
}

// Whatever was still settling at `since` has until `settled`.
pub fn Draft.restart_clocks(edit self, since: Moment, settled: Moment) {
  if edit @echo_until is some(end) and end >= since { end = max(end, settled) }
  if edit @watch is some(watch) and watch.deadline >= since { watch.deadline = settled }
}

// Ends a settling time that would have run out by then.
pub fn Draft.stop_clocks(edit self, by: Moment) {
  edit watch = @watch else return
  if watch.deadline > by { return }
  watch.is_overdue = true
  @echo_until = none
}

pub fn Draft.forget_low_count(edit self) {
  if edit @watch is some(watch) and watch.fate() is :lost(_) { watch.forget_counts() }
}

pub fn Draft.forget_counts(edit self) {
  if edit @watch is some(watch) { watch.forget_counts() }
}

// If the user may have left it by Back, what they saw of it is kept, in case its `close` comes.
pub fn Draft.go_astray(edit self, return_id: Int?, is_back_candidate: Bool) {
  edit watch = @watch else return
  if not is_back_candidate { watch.forget_counts() }
  if return_id is some(id) { watch.stake.return_id = id }
}

pub fn Draft.move_watch(edit self, from_return: Int, to_return: Int) {
  if edit @watch is some(watch) and watch.stake.return_id == from_return {
    watch.stake.return_id = to_return
  }
}

pub fn Draft.lose_process(edit self) {
  if edit @watch is some(watch) { watch.is_counted = false }
}

pub fn Draft.cover(edit self) {
  if edit @watch is some(watch) { watch.is_covered = true }
}

pub fn Draft.end_watch(edit self) -> Watch? { @watch.take() }

// The user has come back, but not in a way that can be judged. If the screen didn't survive, its
// count is no longer trusted, so that a later return isn't blamed for it.
pub fn Draft.excuse(edit self, has_survived: Bool) {
  @watch = none
  @owed = Owed {}
  @fall = none
  if not has_survived { @is_stale = true }
}

// The user went back past it. If its screen opens again, only what's counted then is at stake.
pub fn Draft.abandon(edit self) {
  @excuse(has_survived: false)
  @saved = none
}

// The user submitted it or threw it away.
pub fn Draft.finish(edit self, settled: Moment) {
  claim @has_nothing_to_lose()
  claim @is_only(Sent { shown: old @filled, echo_until: settled })

  @finished = @filled
  @is_finished = true
  @emptied_from = none
  @saved = none
  @owed = Owed {}
  @fall = none
  @watch = none
  @echo_until = settled
}
