// The report, as text for a terminal.
import unicode { Align }
import ./ranking { Screen, Totals }

pub fn render(totals: Totals, ranked: [Screen]) -> Text {
  var sections: List<Text> = [summary(totals)]
  if ranked.is_empty() {
    sections.push("No task was seen to come back on the wrong screen or lose its draft.\n")
  } else {
    sections.push(league_table(ranked))
  }

  sections.join("\n")
}

fn summary(totals: Totals) -> Text {
  devices = totals.devices.with_noun("device", "devices")
  deaths = totals.process_deaths.with_noun("process death", "process deaths")
  var text = "{devices}, {deaths} inferred\n"

  text.add(
    "Returns: {totals.right_screen} to the right screen, {totals.wrong_screen} to the wrong one"
  )
  if totals.linked_elsewhere > 0 {
    text.add(", {totals.linked_elsewhere} by a link to something else")
  }

  if totals.not_judged > 0 { text.add(", {totals.not_judged} not judged") }

  fields = totals.fields_lost.with_noun("field", "fields")
  text.add("\nLost: {fields} in {totals.drafts_lost.with_noun("draft", "drafts")}")
  if totals.drafts_never_seen_again > 0 {
    text.add(" ({totals.drafts_never_seen_again} presumed lost, since the screen never came back)")
  }

  if totals.drafts_unchecked > 0 {
    drafts = totals.drafts_unchecked.with_noun("draft", "drafts")
    text.add("\nNot checked: {drafts} with no field count after the return")
  }

  if totals.missing_launches > 0 {
    launches = totals.missing_launches.with_noun("launch", "launches")
    text.add("\nMissing from the logs: {launches}")
  }

  text + "\n"
}

fn league_table(ranked: [Screen]) -> Text {
  var rows: List<List<Text>> = [
    ["#", "Screen", "Fields lost", "Drafts lost", "Wrong screen", "Returns", "Visits", "Devices"],
  ]

  for index, screen in ranked {
    numbers = [
      screen.fields_lost,
      screen.drafts_lost,
      screen.wrong_screens,
      screen.returns,
      screen.visits,
      screen.devices_affected(),
    ]

    rows.push(["{index + 1}", screen.name] + numbers.map(number => "{number}"))
  }

  unicode.format_table(rows, [:right, :left] + List.filled(6, Align.right))
}
