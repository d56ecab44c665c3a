// What the report should say about a simulated app. It's worked out from the app's own record, and
// shares no code with the report.
import json
import ../../findings { Absence }
import ../simulation { RealLoss, RealReturn, World }

pub data Failure {
  screen: Text,
  device: Text,
  file: Text,
  line: Int,
  back: RealReturn,
  loss: RealLoss?,
}

// `locate` gives the file and the line number for a position in the phone's own log.
pub fn failures_of(device: Str, world: World, locate: fn(Int) -> (Text, Int)) -> List<Failure> {
  var failures = List<Failure>()
  for id, back in world.returns {
    (file, line) = locate(back.line)
    wrong = Failure { screen: back.path[back.goal], device, file, line, back, loss: none }
    if back.outcome is :wrong(_) { failures.push(wrong) }
    for loss in world.losses {
      if loss.blame == id {
        failures.push(Failure { ..wrong, screen: back.path[loss.depth], loss })
      }
    }
  }

  failures
}

fn Failure.fields(self) -> Int { @loss?.fields() else 0 }

fn Failure.is_rotated(self) -> Bool { @back.trip.rotates_while_away and @back.absence is :killed }

fn Failure.length(self) -> Int {
  @back.path.size + if @is_rotated() { 1 } else { 0 }
}

fn fields(count: Int) -> Text {
  if count == 1 { "1 field" } else { "{count} fields" }
}

// The simulated user is away for some seconds, or for a day and some seconds.
fn spell(away: Duration) -> Text {
  if away < 24h { "{away.seconds()}s" } else { "24h0m{(away - 24h).seconds()}s" }
}

fn Failure.steps(self) -> List<Text> {
  path = @back.path
  depth = @loss?.depth else path.size - 1
  var steps: List<Text> = ["Open {path[..depth + 1].join(" > ")}."]
  if @loss is some(loss) { steps.push("Fill in {fields(loss.had)}.") }
  if depth + 1 < path.size { steps.push("Go on to {path[depth + 1..].join(" > ")}.") }
  steps.push(
    if @back.absence is :killed {
      "Send the app to the background, and kill its process."
    } else {
      "Kill the app's process while it's in front, as a crash would."
    }
  )

  if @is_rotated() { steps.push("Rotate the phone.") }
  steps.push(match @back.trip.way_back {
    :icon => "Return by the app's icon."
    :recents => "Return from recent apps."
    :link_to_task => "Return by a link to {path[path.size - 1]}."
  })

  if @loss?.left is none { return steps }
  if @back.outcome is :wrong(_) {
    steps.push("Open {@screen} again.")
  } else if depth + 1 < path.size {
    steps.push("Go back to {@screen}.")
  }

  steps
}

// What was expected, what happened, and the state that had been saved.
fn Failure.verdict(self) -> (Text, Text, Text?) {
  loss = @loss else return (@screen, "it opens on home", none)
  landing = if @back.outcome is :wrong(_) { "it opens on home, and " } else { "" }
  state = match loss.saved {
    none => "never saved"
    some(saved) if saved >= loss.had => "saved in full, but not restored"
    some(saved) => "last saved with only {saved} of {loss.had} filled in"
  }

  // The simulated app loses a whole draft or none of it.
  found = if loss.left is none { "gone" } else { "empty" }
  ("{@screen} with {fields(loss.had)} filled in", "{landing}{@screen} is {found}", state)
}

fn Failure.as_text(self) -> Text {
  var text = ""
  for index, step in @steps() { text.add("  {index + 1}. {step}\n") }
  (wanted, actual, state) = @verdict()
  text.add("  Expected: {wanted}\n  Actual:   {actual}\n")
  if state is some(saved) { text.add("  State:    {saved}\n") }
  away = if @back.absence is :killed { " after {spell(@back.away)} away" } else { "" }
  text + "  Seen:     on {@device}{away}, at {@file}:{@line}\n"
}

fn Failure.is_shown_by(self, entry: json.Node) -> Bool {
  (example, seen) = (entry.at("reproduction"), entry.at("seen"))
  verdict = (
    example.at("expected").text(),
    example.at("actual").text(),
    example.at("saved_state").opt_text(),
  )

  example.at("steps").list(step => step.text()) == @steps()
    and verdict == @verdict()
    and (seen.at("device").text(), seen.at("file").text()) == (@device, @file)
    and seen.at("line").int() == @line
    and seen.at("process").text() == @back.absence.name
    and seen.at("away_ms").int() == if @back.absence is :killed { @back.away.ms() } else { 0 }
}

// The fields lost, the drafts lost and the wrong screens.
fn harm(failures: [Failure]) -> (Int, Int, Int) {
  drafts = failures.count(failure => failure.loss is not none)
  (failures.sum(failure => failure.fields()), drafts, failures.size - drafts)
}

fn fields_lost_by(absence: Absence, failures: [Failure]) -> Int {
  harm(failures.filter(failure => failure.back.absence == absence)).0
}

// `entries` is the JSON report's list of screens.
pub fn check_report(text: Str, entries: json.Node, failures: [Failure]) {
  by_screen = failures.group_by(failure => failure.screen)
  ranked = by_screen.keys().sorted().reversed().sorted_by(name => harm(by_screen[name])).reversed()
  expect entries.list(entry => entry.at("screen").text()) == ranked

  rows = text.lines().map(line => line.words().list().join(" "))
  for index, name in ranked {
    (entry, own) = (entries.item(index), by_screen[name])
    (lost, drafts, wrong) = harm(own)
    devices = Set.of(own.map(failure => failure.device)).size
    expect ["fields_lost", "drafts_lost", "wrong_screens", "devices"].map(
      key => entry.at(key).int()
    ) == [lost, drafts, wrong, devices]
    (returns, visits) = (entry.at("returns").int(), entry.at("visits").int())
    expect rows.has("{index + 1} {name} {lost} {drafts} {wrong} {returns} {visits} {devices}")

    shown = own.first_where(failure => failure.is_shown_by(entry))
      else panic("{name}'s reproduction isn't one of its failures")

    expect text.contains("#{index + 1} {name}\n{shown.as_text()}")

    // It's the shortest of the kind that lost the most, and has a lost draft if any does.
    absence = shown.back.absence
    expect (shown.loss is not none) == (drafts > 0)
    expect Absence.all.all(other => fields_lost_by(other, own) <= fields_lost_by(absence, own))
    for other in own {
      if other.back.absence == absence and (other.loss is none) == (shown.loss is none) {
        expect shown.length() <= other.length()
      }
    }
  }
}

fn RealReturn.is_within(self, release: Text) -> Bool {
  @left_in == release and @came_back_in == release
}

fn RealReturn.is_let_off(self, has_limit: Bool) -> Bool {
  has_limit and @is_late and @outcome is :right | :wrong(_)
}

// The screen of each lost draft or each wrong screen in a release, and of each that was right.
fn trials(world: World, release: Text, failure: Str, has_limit: Bool) -> (List<Text>, List<Text>) {
  var failed = List<Text>(), passed = List<Text>()
  for id, back in world.returns {
    if not back.is_within(release) { continue }
    if failure == "draft lost" {
      for loss in world.losses {
        if loss.blame == id { failed.push(back.path[loss.depth]) }
      }

      for (blame, depth) in world.survivors {
        if blame == id { passed.push(back.path[depth]) }
      }
    } else if back.is_let_off(has_limit) {
      continue
    } else if back.outcome is :wrong(_) {
      failed.push(back.path[back.goal])
    } else if back.outcome is :right and back.absence is not :survived {
      passed.push(back.path[back.goal])
    }
  }

  (failed, passed)
}

// `report` is the JSON for one phone's release, against another. `has_limit` is whether it was made
// with a --max-away of under a day.
pub fn check_comparison(
  report: json.Node,
  world: World,
  release: Text,
  against: Text,
  has_limit: Bool,
) {
  own = world.returns.filter(back => back.is_within(release))
  judged = own.filter(back => not back.is_let_off(has_limit))
  expect report.at("totals").at("too_long_away").opt_int()
    == if has_limit { own.size - judged.size } else { none }

  totals = ["process_deaths", "right_screen", "wrong_screen", "fields_lost", "across_updates"]
  expect totals.map(key => report.at("totals").at(key).int()) == [
    world.deaths_in.count(running => running == release),
    judged.count(back => back.outcome is :right),
    judged.count(back => back.outcome is :wrong(_)),
    world.losses.sum(loss => if world.returns[loss.blame].is_within(release) {
      loss.fields()
    } else {
      0
    }),
    world.returns.count(back => back.came_back_in == release and back.left_in != release),
  ]

  var rows = List<(Text, Text, List<Int>)>()
  for screen in Set.of(world.returns.flat_map(back => back.path)) {
    for failure in ["draft lost", "wrong screen"] {
      var counts = List<Int>()
      for name in [against, release] {
        (failed, passed) = trials(world, name, failure, has_limit)
        counts += [
          failed.count(one => one == screen),
          (failed + passed).count(one => one == screen),
        ]
      }

      if counts[0] + counts[2] > 0 { rows.push((screen, failure, counts)) }
    }
  }

  shown = report.at("comparison").list(row => {
    var counts = List<Int>()
    for side in ["before", "after"] {
      counts += [row.at(side).at("failed").int(), row.at(side).at("out_of").int()]
    }

    (Text(row.at("screen").text()), Text(row.at("failure").text()), counts)
  })

  expect shown.sorted() == rows.sorted()
}
