// The work on one screen, as far as its field counts show it.
import ./events { Count }

pub type Draft {
  filled: Count = 0,
  // How many of those were submitted or discarded, though the screen may still show them.
  finished: Count = 0,
  // True from a submit or a discard until the user fills in something more.
  pub readonly is_finished: Bool = false,
  // Until then a count may only repeat old work: it was logged late, or the screen is being
  // refilled.
  echo_until: Moment? = none,
}

pub fn Draft.new() -> Draft { Draft {} }

// The number of fields that the user would have to fill in again.
pub fn Draft.unfinished(self) -> Count { max(@filled - @finished, 0) }

pub fn Draft.count(edit self, filled: Count, now: Moment) {
  if @echo_until is some(end) and now <= end {
    if @is_finished { @finished = max(@finished, filled) }
  } else if @filled == 0 {
    @finished = 0  // The form had been emptied, so this is the start of a new draft.
  }

  @filled = filled
  if filled > @finished { @is_finished = false }
}

pub fn Draft.rebuild(edit self, settled: Moment) { @echo_until = settled }

// The user submitted it or threw it away.
pub fn Draft.finish(edit self, settled: Moment) {
  @finished = @filled
  @is_finished = true
  @echo_until = settled
}
