// The rules on releases hold for any events at all, whichever releases the launches name.
import ../events { Event }
import ../ranking { Totals }
import ../report
import ./support/arbitrary { Line, events_from, failures, replayed, tally }

type Named = one | two | nothing

// The launches take these names in turn.
fn labeled(lines: [Line], names: [Named]) -> List<Event> {
  var made = events_from(lines), launches = 0
  for edit event in made {
    if edit event.action is :launch(_, _, release) and not names.is_empty() {
      name = names[launches % names.size]
      release = if name is :nothing { none } else { name.name }
      launches += 1
    }
  }

  made
}

test "naming releases changes nothing in the whole log's report" (
  lines: List<Line>,
  names: List<Named>,
) {
  expect report.render(tally(labeled(lines, names)), none, ["log"])
    == report.render(tally(events_from(lines)), none, ["log"])
}

test "a log with only one release has the same report for it" (lines: List<Line>) {
  made = labeled(lines, [:one])
  expect report.render(tally(made, "one"), none, ["log"])
    == "Release one\n" + report.render(tally(made), none, ["log"])
}

// The release that's running at a line: the last that a launch has named in this process.
fn release_at(made: [Event], line: Int) -> Text? {
  launches = made[..line].filter(event => event.action is :launch(_, _, _))
  :launch(process, _, _) = (try launches.last()).action else panic("it's a launch")
  for launch in reverse launches {
    :launch(own, _, named) = launch.action else panic("it's a launch")
    if own != process { break }
    if named is not none { return named }
  }

  none
}

test "a return has the releases on either side of its launch" (
  lines: List<Line>,
  names: List<Named>,
) {
  made = labeled(lines, names)
  returns = replayed(made).returns
  for id, back in returns {
    expect back.came_back_in == release_at(made, back.source.line)

    // Only a launch that wasn't judged can hand its task on to the next.
    is_handed_on =
      id > 0 and returns[id - 1].outcome is :unseen and returns[id - 1].left_in == back.left_in
    expect back.left_in == release_at(made, back.source.line - 1) or is_handed_on
  }
}

test "a failure is in one release's report once, unless it's across an update or in no release" (
  lines: List<Line>,
  names: List<Named>,
) {
  made = labeled(lines, names)
  all = failures(tally(made))
  for release in ["one", "two"] {
    own = failures(tally(made, release))
    expect own.all(incident => all.has(incident))
    for incident in all {
      back = incident.back
      is_own = back.left_in == release and back.came_back_in == release
      expect own.count(other => other == incident) == if is_own { 1 } else { 0 }
    }
  }
}

fn returns_in(totals: Totals) -> Int {
  totals.right_screen + totals.wrong_screen + totals.linked_elsewhere + totals.not_judged
}

test "each return to a release is either counted or left out" (
  lines: List<Line>,
  names: List<Named>,
) {
  made = labeled(lines, names)
  returns = replayed(made).returns
  for release in ["one", "two"] {
    totals = tally(made, release).totals
    expect totals.across_updates
      == returns.count(back => release_at(made, back.source.line) == release) - returns_in(totals)
  }
}

test "no draft is found whole twice for one death, or both whole and lost" (lines: List<Line>) {
  found = replayed(events_from(lines))
  survivors = found.survivors()
  expect Set.of(survivors.map(draft => (draft.death_id, draft.place))).size == survivors.size
  expect Set.of(survivors.map(draft => draft.death_id)).size <= found.deaths
  for draft in survivors {
    expect not found.losses.any(
      loss => loss.place == draft.place and loss.stake.return_id == draft.return_id
    )
  }
}

test "if no form logs any fields once its process has died, no draft is found whole" (
  lines: List<Line>,
) {
  var made = events_from(lines), has_died = false
  for edit event in made {
    match edit event.action {
      :launch(process, _, _) => if process != "0" { has_died = true }
      :open(_, filled) => if has_died { filled = none }
      :fields(place, filled) => if has_died { event.action = :save(place, filled) }
      else => {}
    }
  }

  expect replayed(made).survivors().is_empty()
}
