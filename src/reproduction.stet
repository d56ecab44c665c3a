// Turns one of a screen's real failures into steps that a developer can follow.
import ./events { Via }
import ./findings { Absence, Loss, Return }
import ./ranking { Incident }

// The shortest incident of the kind that did the most harm. It has a lost draft if any does.
pub fn choose(incidents: [Incident]) -> read Incident? {
  claim (result is none) == incidents.is_empty()
  claim if result is some(chosen) {
    incidents.has(chosen)
      and (chosen.loss is not none or every other in incidents { other.loss is none })
  }

  harm = Absence.all.map(absence => harm_of(incidents, absence))
  incidents.min_by(incident => {
    (fields, times) = harm[Int(incident.back.absence)]
    is_presumed = incident.loss?.was_seen == false
    (incident.loss is none, -fields, -times, length(incident.back), is_presumed, incident.back.time)
  })
}

fn harm_of(incidents: [Incident], absence: Absence) -> (Int, Int) {
  (
    incidents.sum(incident => if incident.back.absence == absence {
      incident.fields_lost()
    } else {
      0
    }),
    incidents.count(incident => incident.back.absence == absence),
  )
}

fn length(back: Return) -> Int {
  back.path.size + if back.rotation is none { 0 } else { 1 }
}

pub data Reproduction { steps: List<Text>, expected: Text, actual: Text, saved_state: Text? = none }

pub fn describe(incident: Incident) -> Reproduction {
  back = incident.back
  if incident.loss is some(loss) { return describe_loss(back, loss) }
  Reproduction {
    steps: ["Open {route(back, 0, back.path.size)}."] + interruption(back),
    expected: back.expected(),
    actual: wrong_landing(back) else panic("an incident without a loss is a wrong screen"),
  }
}

fn describe_loss(back: Return, loss: Loss) -> Reproduction {
  screen = loss.place.screen
  had = loss.stake.fields
  depth = 1 + (back.path.find(loss.place) else panic("a watched draft was open when the user left"))
  is_buried = depth < back.path.size
  fields = had.with_noun("field", "fields")

  var steps: List<Text> = ["Open {route(back, 0, depth)}.", "Fill in {fields}."]
  if is_buried { steps.push("Go on to {route(back, depth, back.path.size)}.") }
  steps += interruption(back)

  landing = wrong_landing(back)
  was_opened_by_link = back.link is some(link) and link.was_opened and link.target == loss.place
  if loss.was_seen and landing is not none {
    steps.push("Open {screen} again.")
  } else if loss.was_seen and is_buried and not was_opened_by_link {
    steps.push("Go back to {screen}.")
  }

  found = if not loss.was_seen {
    "{screen} is gone"
  } else if loss.fields == had {
    "{screen} is empty"
  } else {
    "{screen} has {had - loss.fields} of them"
  }

  Reproduction {
    steps,
    expected: "{screen} with {fields} filled in",
    actual: if landing is some(text) { "{text}, and {found}" } else { found },
    saved_state: describe_saved_state(loss),
  }
}

// Task ids are left out, since they're one user's.
fn route(back: Return, from: Int, to: Int) -> Text {
  back.path[from..to].map(place => place.screen).join(" > ")
}

fn interruption(back: Return) -> List<Text> {
  var steps: List<Text> = match back.absence {
    :survived => ["Send the app to the background."]
    :killed => ["Send the app to the background, and kill its process."]
    :crashed => ["Kill the app's process while it's in front, as a crash would."]
  }

  if back.rotation is some(:while_away) { steps.push("Rotate the phone.") }
  via: Via = if back.link is some(link) { :link(link.target) } else { back.via }
  steps.push(match via {
    :icon => "Return by the app's icon."
    :recents => "Return from recent apps."
    :link(some(target)) => "Return by a link to {target.screen}."
    :link(none) => "Return by a link."
  })

  if back.rotation is some(:on_return) { steps.push("Rotate the phone at once.") }
  steps
}

fn wrong_landing(back: Return) -> Text? {
  :wrong(landing) = back.outcome else return none
  "it opens on {landing.screen}"
    + if landing.screen == back.expected() { " for another task" } else { "" }
}

// Tells a bug in saving from a bug in restoring.
fn describe_saved_state(loss: Loss) -> Text {
  saved = loss.stake.saved else return "never saved"
  had = loss.stake.fields
  if saved < had {
    "last saved with only {saved} of {had} filled in"
  } else {
    "saved in full, but not restored"
  }
}
