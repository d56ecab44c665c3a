fn at(seconds: Int) -> Moment { Moment.from_seconds(seconds) }

// Four fields were submitted at second 10.
fn submitted() -> Draft {
  var draft = Draft()
  draft.count(4, at(0))
  expect draft.unfinished() == 4
  draft.finish(at(13))
  draft
}

test "submitted fields stay finished while the screen shows them" {
  var draft = submitted()
  draft.count(each(0..=4), at(60))
  expect draft.is_finished and draft.unfinished() == 0
}

test "a count that's logged just after the submit belongs to it" {
  var draft = submitted()
  draft.count(5, at(11))
  expect draft.unfinished() == 0
}

test "refilling a rebuilt screen isn't new work" {
  var draft = submitted()
  draft.rebuild(at(63))
  draft.count(0, at(60))
  draft.count(4, at(61))
  expect draft.unfinished() == 0
}

test "more fields are new work" {
  var draft = submitted()
  draft.count(6, at(60))
  expect not draft.is_finished and draft.unfinished() == 2
}

test "an emptied form begins a new draft" {
  var draft = submitted()
  draft.count(0, at(11))
  draft.count(3, at(60))
  expect draft.unfinished() == 3
}
