// What the hand-written cases share: the logs that they begin with, and what they ask of a replay.
import ../../events { Place }
import ../../findings { Findings, Outcome }
import ../../replay { Phone, Settings }
import ./shorthand { events_of }

pub const start = "launch 1 icon; open home; open list; open form 0"
pub const killed = "{start}; background; launch 2 recents"
pub const resumed = "{start}; background; launch 1 icon"
pub const typed = "{start}; fields form 4"
pub const restarted = "{typed}; background; launch 2 recents"
pub const continued = "{typed}; background; launch 1 recents"

// The cases that check a whole report give their own delays.
pub const six_fields = "launch 1 icon; +400 open home; +5000 open form#a 0; +5000 fields form 6"
pub const on_code = "{six_fields}; +5000 open code#b 0"

pub fn six_fields_in(release: Str) -> Text {
  "launch 1 icon @{release}; +400 open home; +5000 open form#a 0; +5000 fields form 6"
}

// The wrong screens that an app often comes back on.
pub const home = Outcome.wrong(Place { screen: "home" })
pub const login = Outcome.wrong(Place { screen: "login" })

const ignores_pin = Settings { ignored: ["pin"] }

pub fn findings_of(script: Str) -> Findings { replay.replay(events_of(script), ignores_pin) }

pub fn outcomes(script: Str) -> List<Outcome> {
  findings_of(script).returns.map(back => back.outcome)
}

// Each is shown with the fields that it lost, and those that it had, as in "form#7 1/4".
pub fn losses(script: Str) -> Text {
  findings_of(script).losses
    .map(loss => "{loss.place.label()} {loss.fields}/{loss.stake.fields}")
    .join(", ")
}

pub fn visits_to(screen: Str, script: Str) -> Int { findings_of(script).visits.get(screen) else 0 }

fn phone_after(script: Str) -> Phone {
  var phone = Phone(ignores_pin)
  for event in events_of(script) { phone.take_event(event) }
  phone
}

pub fn stack_after(script: Str) -> Text {
  phone_after(script).stack.path().map(place => place.label()).join(" ")
}

pub fn drafts_after(script: Str) -> List<Int> {
  phone_after(script).stack.visits.map(visit => Int(visit.draft.unfinished()))
}

// A phone that opens a screen, and has its process killed before each of the comebacks.
fn killed_often(release: Str, opening: Str, comebacks: [Text]) -> List<Text> {
  var pieces: List<Text> = ["launch 0 icon @{release}; +400 open home; +5000 {opening}"]
  for index, comeback in comebacks {
    pieces.push("+5000 background; +5000 launch {index + 1} recents @{release}; +400 {comeback}")
  }

  pieces
}

// The form comes back empty at the first few deaths, and is filled in again.
pub fn loses_drafts(release: Str, form: Str, failures: Int, deaths: Int) -> List<Text> {
  emptied = List.filled(failures, "open {form} 0; +5000 fields {form} 6")
  restored = List.filled(deaths - failures, "open {form} 6")
  killed_often(release, "open {form} 0; +5000 fields {form} 6", emptied + restored)
}

pub fn goes_home(release: Str, screen: Str, failures: Int, deaths: Int) -> List<Text> {
  wrong = List.filled(failures, "open home; +5000 open {screen}")
  killed_often(release, "open {screen}", wrong + List.filled(deaths - failures, "open {screen}"))
}

pub const compared = "--release 4.2 --against 4.1"
