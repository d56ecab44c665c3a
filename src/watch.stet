// A draft that has been through an interruption, until the log shows whether it came back.
import ./events { Count }

// What the user had when they left.
pub data Stake {
  return_id: Int,
  fields: Count,
  saved: Count?,  // how many of them were in the screen's last saved state
}

pub data Watch {
  stake: Stake,
  // Whether the fields have to be put back. On a screen that survived, they're simply still there.
  needs_refill: Bool,
  // Another screen was on top once the user could act, so this one may yet be rebuilt.
  is_covered: Bool = false,
  // Its settling time has been cut short, until it's rebuilt.
  is_overdue: Bool = false,
  // The app has until then to put them back.
  deadline: Moment,
  // The most fields seen since the return, or since a wipe. Forms often open empty, and fill in a
  // moment later.
  best: Count? = none,
  // It has logged a count in this process, and hasn't gone missing since.
  is_counted: Bool = false,
}

pub type Fate = intact | lost(fields: Count) | unchecked

// People clear a form one field at a time, so when several go at once, the app did it.
pub fn is_wipe(before: Count, after: Count) -> Bool { before >= 2 and after == 0 }

pub fn Watch.rebuild(edit self, settled: Moment) {
  @needs_refill = true
  @is_overdue = false
  @deadline = settled
}

// The screen has gone, or the user never saw it, so whatever it showed no longer counts.
pub fn Watch.forget_counts(edit self) {
  @best = none
  @is_counted = false
  @needs_refill = true
}

pub fn Watch.count(edit self, filled: Count, now: Moment, settled: Moment) {
  @is_counted = true
  if @best is some(best) {
    @best = max(best, filled)
  } else {
    @best = if @may_be_an_edit(filled, now) { @stake.fields } else { filled }

    // This also leaves time for the discard that follows a "clear all".
    @deadline = settled
  }
}

// Whether the first count since the return could be the user's own change to an intact draft.
fn Watch.may_be_an_edit(self, filled: Count, now: Moment) -> Bool {
  if not @needs_refill {
    return not is_wipe(@stake.fields, filled) or (@is_covered and now > @deadline)
  }

  // A screen that logged no count when it was built first logs one at an edit.
  (@is_overdue or now > @deadline) and filled >= @stake.fields - 1
}

pub fn Watch.is_decided(self, now: Moment) -> Bool {
  now > @deadline and (@best is not none or not (@needs_refill or @is_covered))
}

pub fn Watch.was_seen_whole(self) -> Bool { @best is some(seen) and seen >= @stake.fields }

pub fn Watch.fate(self) -> Fate {
  // Nobody loses more than they had, and a draft isn't lost if its best count was whole.
  claim if result is :lost(fields) { 1 <= fields <= @stake.fields }
  claim (result is :lost(_)) == (@best is some(seen) and seen < @stake.fields)

  best = @best else return if @needs_refill { :unchecked } else { :intact }
  if best < @stake.fields { :lost(@stake.fields - best) } else { :intact }
}

// A draft on a screen that survived is taken to be intact, but only a count shows that it is.
pub fn Watch.is_found_whole(self) -> Bool { @is_counted and @fate() is :intact }
