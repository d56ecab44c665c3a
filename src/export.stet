// The report, as JSON for a dashboard or a script.
import json { Json }
import ./change { Rate }
import ./comparison { Comparison, Row }
import ./findings { Absence }
import ./ranking { Screen, Tally, Totals }
import ./reproduction { Reproduction }

data Report is Json {
  release: Text?,
  against: Text?,
  totals: Totals,
  screens: List<Entry>,
  comparison: List<RowEntry>?,
}

data Entry {
  screen: Text,
  fields_lost: Int,
  drafts_lost: Int,
  wrong_screens: Int,
  returns: Int,
  visits: Int,
  devices: Int,
  reproduction: Reproduction,
  seen: Sighting,
}

// The return that the reproduction was taken from.
data Sighting { device: Text, time: Moment, away_ms: Int, process: Absence, file: Text, line: Int }

data RowEntry { screen: Text, failure: Text, before: Rate, after: Rate, change: Text }

pub fn render(tally: Tally, compared: Comparison?, file_names: [Text]) -> Text {
  report = Report {
    release: tally.release,
    against: compared?.against,
    totals: tally.totals,
    screens: tally.ranked().map(screen => entry(screen, file_names)),
    comparison: compared?.rows.map(row => row_entry(row)),
  }

  json.pretty(json.encode(report)) + "\n"
}

fn entry(screen: Screen, file_names: [Text]) -> Entry {
  incident = reproduction.choose(screen.incidents) else panic("a ranked screen has an incident")
  back = incident.back
  Entry {
    screen: screen.name,
    fields_lost: screen.fields_lost,
    drafts_lost: screen.drafts_lost,
    wrong_screens: screen.wrong_screens,
    returns: screen.returns,
    visits: screen.visits,
    devices: screen.devices_affected(),
    reproduction: reproduction.describe(incident),
    seen: Sighting {
      device: incident.device,
      time: back.time,
      away_ms: back.away.ms(),
      process: back.absence,
      file: file_names[back.source.file],
      line: back.source.line,
    },
  }
}

fn row_entry(row: Row) -> RowEntry {
  RowEntry {
    screen: row.screen,
    failure: row.failure.label,
    before: row.before,
    after: row.after,
    change: row.change.label,
  }
}
