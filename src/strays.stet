// Drafts whose screens went missing when the app came back on the wrong one. The user may still
// find them again, so they only count as lost once they're seen empty, or the log ends.
import ./events { Place }
import ./stack { Visit }

pub data Stray {
  visit: Visit,
  // The screens that the user was working on at the time, including this one.
  companions: List<Place>,
}

pub data Strays { waiting: List<Stray> = [] }

pub fn Strays.take_where(edit self, matches: fn(Place) -> Bool) -> Visit? {
  at = try @waiting.find_last_where(stray => matches(stray.visit.place))
  @waiting.remove(at).visit
}

// Forgets the drafts that may have been steps of a task that's now finished. `steps` are the task's
// screens. Signing in on the wrong screen finishes none, since it wasn't one of their companions.
pub fn Strays.finish(edit self, place: Place, steps: [Place]) {
  @waiting.retain(stray => not stray.is_finished_by(place, steps))
}

fn Stray.is_finished_by(self, place: Place, steps: [Place]) -> Bool {
  if not @visit.place.may_share_task(place) { return false }
  if place.task is not none and place.task == @visit.place.task { return true }
  @companions.any(companion => place.refers_to(companion) or steps.has(companion))
}
