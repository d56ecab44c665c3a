// The report, as text for a terminal.
import printf
import time
import unicode { Align }
import ./change { Rate }
import ./comparison { Comparison }
import ./ranking { Screen, Tally, Totals }
import ./reproduction

pub fn render(tally: Tally, compared: Comparison?, file_names: [Text]) -> Text {
  ranked = tally.ranked()
  title = tally.release.map(name => "Release {printf.replace_control_chars(name)}\n") else ""
  var sections: List<Text> = [title + summary(tally.totals)]
  if ranked.is_empty() {
    sections.push("No task was seen to come back on the wrong screen or lose its draft.\n")
  } else {
    sections.push(league_table(ranked))
  }

  for index, screen in ranked { sections.push(details(index + 1, screen, file_names)) }
  if compared is some(both) {
    release = tally.release else panic("only one release is compared with another")
    sections.push(comparison_table(both, release))
  }

  sections.join("\n")
}

fn summary(totals: Totals) -> Text {
  devices = totals.devices.with_noun("device", "devices")
  deaths = totals.process_deaths.with_noun("process death", "process deaths")
  var text = "{devices}, {deaths} inferred\n"

  text.add(
    "Returns: {totals.right_screen.with_commas()} to the right screen, {totals.wrong_screen.with_commas()} to the wrong one"
  )
  if totals.linked_elsewhere > 0 {
    text.add(", {totals.linked_elsewhere.with_commas()} by a link to something else")
  }

  if totals.not_judged > 0 { text.add(", {totals.not_judged.with_commas()} not judged") }
  if totals.too_long_away is some(count) and count > 0 {
    text.add(", {count.with_commas()} after too long away")
  }

  fields = totals.fields_lost.with_noun("field", "fields")
  text.add("\nLost: {fields} in {totals.drafts_lost.with_noun("draft", "drafts")}")
  if totals.drafts_never_seen_again > 0 {
    text.add(
      " ({totals.drafts_never_seen_again.with_commas()} presumed lost, since the screen never came back)"
    )
  }

  if totals.drafts_unchecked > 0 {
    drafts = totals.drafts_unchecked.with_noun("draft", "drafts")
    text.add("\nNot checked: {drafts} with no field count after the return")
  }

  if totals.missing_launches > 0 {
    launches = totals.missing_launches.with_noun("launch", "launches")
    text.add("\nMissing from the logs: {launches}")
  }

  if totals.across_updates is some(count) and count > 0 {
    text.add("\nLeft out: {count.with_noun("return", "returns")} across an update")
  }

  text + "\n"
}

fn league_table(ranked: [Screen]) -> Text {
  var rows: List<List<Text>> = [
    ["#", "Screen", "Fields lost", "Drafts lost", "Wrong screen", "Returns", "Visits", "Devices"],
  ]

  for index, screen in ranked {
    numbers = [
      screen.fields_lost,
      screen.drafts_lost,
      screen.wrong_screens,
      screen.returns,
      screen.visits,
      screen.devices_affected(),
    ]

    rows.push(["{index + 1}", screen.name] + numbers.map(number => number.with_commas()))
  }

  unicode.format_table(rows, [:right, :left] + List.filled(6, Align.right))
}

fn details(rank: Int, screen: Screen, file_names: [Text]) -> Text {
  incident = reproduction.choose(screen.incidents) else panic("a ranked screen has an incident")
  example = reproduction.describe(incident)
  var lines: List<Text> = ["#{rank} {screen.name}"]
  for index, step in example.steps { lines.push("  {index + 1}. {step}") }
  lines.push("  Expected: {example.expected}")
  lines.push("  Actual:   {example.actual}")
  if example.saved_state is some(state) { lines.push("  State:    {state}") }

  back = incident.back
  away = if back.absence is :crashed { "" } else { " after {time.format_duration(back.away)} away" }
  line = "{file_names[back.source.file]}:{back.source.line}"
  lines.push("  Seen:     on {incident.device}{away}, at {line}")

  // Names come from the logs, and mustn't be able to drive the terminal.
  lines.map(text => printf.replace_control_chars(text) + "\n").join("")
}

fn comparison_table(compared: Comparison, release: Text) -> Text {
  if compared.rows.is_empty() { return "Neither release was seen to fail.\n" }
  var rows: List<List<Text>> = [["Screen", "Failure", compared.against, release, "Change"]]
  for row in compared.rows {
    rows.push([
      row.screen,
      row.failure.label,
      describe(row.before),
      describe(row.after),
      row.change.label,
    ])
  }

  unicode.format_table(rows, [:left, :left, :right, :right, :left])
}

fn describe(rate: Rate) -> Text {
  counts = "{rate.failed.with_commas()} of {rate.out_of.with_commas()}"
  if rate.percent() is some(percent) { "{counts} ({percent}%)" } else { counts }
}
