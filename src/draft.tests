fn at(seconds: Int) -> Moment { Moment.from_seconds(seconds) }

fn Draft.count_at(edit self, filled: Count, second: Int) {
  @count(filled, at(second), at(second + 3))
}

// Four fields were submitted at second 10.
fn submitted() -> Draft {
  var draft = Draft()
  draft.count_at(4, 0)
  expect draft.unfinished() == 4
  draft.finish(at(13))
  draft
}

test "submitted fields stay finished while the screen shows them" {
  var draft = submitted()
  draft.count_at(each(0..=4), 60)
  expect draft.is_finished and draft.unfinished() == 0
}

test "a count that's logged just after the submit belongs to it" {
  var draft = submitted()
  draft.count_at(5, 11)
  expect draft.unfinished() == 0
}

test "refilling a rebuilt screen isn't new work" {
  var draft = submitted()
  draft.rebuild(at(63))
  draft.count_at(0, 60)
  draft.count_at(4, 61)
  expect draft.unfinished() == 0
}

test "more fields are new work" {
  var draft = submitted()
  draft.count_at(6, 60)
  expect not draft.is_finished and draft.unfinished() == 2
}

test "an emptied form begins a new draft" {
  var draft = submitted()
  draft.count_at(0, 11)
  draft.count_at(3, 60)
  expect draft.unfinished() == 3
}

test "a form that's refilled in full hasn't begun a new draft" {
  var draft = submitted()
  draft.count_at(2, 30)
  draft.rebuild(at(63))
  draft.count_at(0, 60)
  draft.count_at(2, 61)
  draft.count_at(4, 90)
  expect draft.unfinished() == 0
}
