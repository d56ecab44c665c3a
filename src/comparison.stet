// Sets two releases' failures side by side, screen by screen.
import ./change { Change, Rate, change_between }
import ./ranking { Screen, Tally }

pub table Failure | label: Str {
  draft_lost      | "draft lost"
  wrong_screen    | "wrong screen"
}

pub data Row { screen: Text, failure: Failure, before: Rate, after: Rate, change: Change }

// `against` names the earlier release.
pub data Comparison { against: Text, rows: List<Row> }

spec fn is_mended(screen: Screen, failure: Failure) -> Bool {
  match failure {
    :draft_lost => screen.drafts_lost == 0 and screen.deaths_with_whole_drafts >= 10
    :wrong_screen => screen.wrong_screens == 0 and screen.right_after_death >= 10
  }
}

// Screens come as the later release ranks them, and then the rest as the earlier one does.
pub fn compare(before: Tally, after: Tally) -> List<Row> {
  // Nothing is called fixed while the later release still fails that way, or before ten deaths.
  claim every row in result {
    if row.change is :fixed {
      after.screens.get(row.screen) is some(screen) and is_mended(screen, row.failure)
    }
  }

  names = Set.of((after.ranked() + before.ranked()).map(screen => screen.name))
  var rows = List<Row>()
  for name in names {
    for failure in Failure.all {
      row = row_for(name, failure, before, after)
      if row.before.failed > 0 or row.after.failed > 0 { rows.push(row) }
    }
  }

  rows
}

fn row_for(name: Text, failure: Failure, earlier: Tally, later: Tally) -> Row {
  (before, _) = record_of(earlier, name, failure)
  (after, deaths) = record_of(later, name, failure)
  Row { screen: name, failure, before, after, change: change_between(before, after, deaths) }
}

// How often the screen failed in this way, and how many deaths it came through without doing so.
fn record_of(tally: Tally, name: Text, failure: Failure) -> (Rate, Int) {
  screen = tally.screens.get(name) else return (Rate { failed: 0, out_of: 0 }, 0)
  (failed, passed, deaths) = match failure {
    :draft_lost => (screen.drafts_lost, screen.whole_drafts, screen.deaths_with_whole_drafts)
    :wrong_screen => (screen.wrong_screens, screen.right_after_death, screen.right_after_death)
  }

  (Rate { failed, out_of: failed + passed }, deaths)
}
